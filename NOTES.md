# Notes

## Open questions
None.

## Rules that must always hold
`State.rules`, in src/state.stet, refers to these by number. README.md explains the words.
1. A certificate's allocated kilograms never exceed its weight, however often it is uploaded.
2. A confirmed order stays confirmed and fully supported, however allocations are rearranged, unless
   an auditor revokes that very order. A revoked order never has cotton again.
3. Buyers never learn the names or quantities of other buyers' orders.
4. An order is supported only by certificates that it cites and that are valid on its date.
5. A confirmation, a correction, a union or a separation is refused for lack of cotton only if no
   arrangement of the confirmed orders would allow it.
6. Auditors see every group of orders that claims more than exists, and no group that doesn't.
7. Evidence that was accepted is never changed or lost.
8. No order becomes confirmed while it's held.
9. A certificate counts once. Orders that cite one file compete for one weight, but for README.md's
   exception in old data. So do orders that cite united certificates, until an auditor separates
   that very alias, and no upload can make a union final. A union or a separation changes no
   order's status, and no terms but the alias's.

## Other rules
### Uploads
- Two uploads name the same certificate if their issuers and numbers have the same letters and
  digits, ignoring case, accents, spaces, punctuation and the script of the digits. A number, but
  not an issuer, then loses the zeros that begin a run of digits, though a run that's all zeros
  keeps one. So "TC-008" is "TC-8", and "TC-000" is "TC-0" but not "TC".
- A new file belongs to the certificate that it names, even an alias. A saved file stays with its
  own, and gets 409 `document_reused` unless it names that one or one that's united with it.
- An earlier release may have saved one name, or one file, as several certificates. Every new file
  under that name joins the same one of them, which is an alias if any is. Of the certificates that
  a file is saved as, a new upload of it belongs to the one that it names, or else to the kept one
  of that union, or else to its alias with the lowest id.
- An upload is disputed while its weight or dates differ from those in force, either way.
- Files aren't redacted. A buyer gets only the copies that the factory cited for their order.

### Orders
- An order cites 1 to 50 uploads, each of a different certificate, or it gets 400. It can't be
  edited, and withdrawing it deletes it.
- An order is eligible for a certificate that it cites if its date is within the dates in force,
  both ends included. Today's date plays no part. It may cite others, but gets nothing from them.
- Only a pending order is held, and only by an upload of a certificate that it's eligible for.
  Confirming it gets 409 `disputed`, whether or not there's cotton for it.
- A pending order reserves nothing, but counts in the auditors' groups, even if it's held.
- A revoked order has no shares, a `supportable` of 0 and no group, but stays in the lists.
  Withdrawing it gets 409 `revoked`, and revoking it again gets the same 200.

### Auditing
- A group leaves out an order that its other certificates could support. An order that's eligible
  for no certificate is a group by itself.
- A correction, a union or a separation that would leave a confirmed order short changes nothing,
  even if it's true. Its 409 has the `shortfall` and the `orders`, newest first, of all the groups
  that there would be after it if only confirmed orders counted.
- United certificates are one in every rule, reply and request, with the kept one's id and terms.
  Only a separation's path takes an alias's id to mean the alias itself. An order that already cited
  two of them has both documents and at most one share, and either upload can hold it. An upload
  still shows what it stated, and its download is named by the id of its own certificate.
- A certificate that becomes an alias brings its own aliases along, and they stay behind if it's
  separated. The uploads that belong to it leave with it, even those made during the union, and
  orders go with their uploads.
- Uniting two that are already one, or separating one that isn't an alias, changes nothing and gets
  200. A union's `into` that's unknown or missing gets 400, and so does a separation's body that a
  correction would refuse as malformed, even `{}`. Both come after any 403 or 404.
- `/lookalikes` has a set for each value that two or more certificates share. For `terms`, that's
  the weight and both dates in force. For `digits`, it's the number as it's compared above, less its
  letters, whatever the issuer. So "A1-B02" matches "12", "0A7" doesn't match "7", and a number with
  no digits matches nothing. An alias's number counts for the kept certificate. A set lists each of
  its certificates once, by id.

### Members and sizes
- An auditor can't change their own role. A member whose role is taken away sees nothing, and their
  uploads and orders stay. Accounts can't be deleted or renamed, and a name can't have an @.
- A weight is from 0.01 to 10,000,000 kg, with at most two decimal places. An issuer, a number and
  an order's name have at most 200 bytes, and a document at most 10 MB.
- A factory may have 100,000 orders, counting revoked ones, 100,000 uploads and 10 GiB of documents.

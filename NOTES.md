# Notes

## Open questions
None.

## Rules that must always hold
1. A certificate's allocated kilograms never exceed its weight, however often it is uploaded.
2. A confirmed order stays confirmed and fully supported, however allocations are rearranged, unless
   an auditor revokes that very order. A revoked order never holds cotton again.
3. Buyers never learn the names or quantities of other buyers' orders.
4. An order is supported only by certificates that it cites and that are valid on its date.
5. A confirmation is refused for lack of cotton only if no rearrangement could support it.
6. Auditors see every group of orders that claims more than exists, and no group that doesn't.
7. Evidence that was accepted is never changed or lost.
8. No order becomes confirmed while it's held.
9. United certificates stay united, and count once, until an auditor separates that very alias. All
   the orders that cite any of them are together allocated no more of them than the kept one's
   weight, whatever is uploaded or united later.
10. A union changes no order's status, leaves every confirmed order fully supported, and loses no
    evidence. It's refused for lack of cotton only if no arrangement would do.
11. A separation changes no other certificate's terms, and loses no evidence.
12. Orders that cite one file compete for one weight, whatever is united or separated, and no upload
    can make a union final. README.md gives the exception in an earlier release's data.

## Other rules
- Two uploads name the same certificate if their issuers and numbers have the same letters and
  digits. Case, accents, Bengali vowel signs, spaces, punctuation and the script of the digits are
  ignored. Then, in a number but not an issuer, so are the zeros that begin a run of digits, though
  a run that's all zeros keeps one. So "TC-008" is "TC-8", and "TC-000" is "TC-0" but not "TC".
- If an earlier release saved two spellings as two certificates, each keeps its weight and its
  orders until they're united. Every new file joins the same one of them, which is an alias if
  either is, and a file that's saved as one stays with it. An upload stays with the one that it
  joined if that's separated.
- A file that's been uploaded is accepted again only under the name of a certificate that it's
  already saved as, or of one that's now united with such a one. Under any other, it gets 409
  `document_reused`. The upload belongs to the certificate that the file is saved as, and keeps the
  issuer, number and terms that it stated. A new file belongs to the one that it names.
- If an earlier release saved a file as several certificates, a new upload of it belongs to the one
  that it names, or else to the kept one, or else to the alias with the lowest id, among those.
- An upload is disputed while its weight or dates differ from those in force. One that states more
  holds no order.
- Any factory may upload any certificate, and all who cite it share its one weight.
- Files aren't read or redacted. A buyer gets only the copies that the factory cited for their
  order, and what's in them is up to the factory.
- A weight is from 0.01 to 10,000,000 kg, with at most two decimal places.
- An issuer, a number and an order's name have at most 200 bytes, and a document at most 10 MB.
- An order cites 1 to 50 uploads, each of a different certificate, or it gets 400. United
  certificates are one.
- An order is eligible for a certificate that it cites if its date is within the dates in force,
  both ends included. Today's date plays no part. It may cite others, but gets nothing from them.
- An order can't be edited. Withdraw it, which deletes it, and place another.
- A pending order is held while any certificate that it's eligible for is cited through an upload
  that states a smaller weight than is in force, or dates that leave out the order's date.
  Confirming it gets 409 `disputed`, whether or not there's cotton for it, and its `supportable` is
  0. It counts in the groups, and can be withdrawn. A confirmed order is never held.
- A pending order reserves nothing, but counts in the auditors' groups. Its factory is told the most
  that it could get, and so what's left of its certificates.
- A group leaves out an order that its other certificates could support. An order that's eligible
  for no certificate is a group by itself.
- A correction that would leave a confirmed order short changes nothing, even if it's true. Its 409
  has the `shortfall` and the `orders`, newest first, of all the groups that there would be under
  its terms if only confirmed orders counted. A union or a separation is refused in the same way,
  and only if no arrangement would do.
- `/lookalikes` has a set for each value that two or more certificates share. For `terms`, that's
  the weight and both dates in force. For `digits`, it's the number as it's compared above, less its
  letters, whatever the issuer. So "A1-B02" matches "12", "0A7" doesn't match "7", and a number with
  no digits matches nothing. A set holds or refuses nothing.
- Sets with the most `allocated` in total come first, and a set's certificates go by id. A kept
  certificate also matches by its aliases' numbers, and is in a set once. An alias is never listed.
- A union keeps the `into` certificate's id, issuer, number and terms. The other becomes its alias,
  along with any aliases of its own, and their weights and dates no longer count. Uniting two that
  are already one changes nothing, and gets 200.
- An alias's id stands for the kept certificate in `into`, in the uploads' filter and in any path
  but a separation's. An unknown `:id` gets 404, and after that an unknown or missing `into` gets
  400.
- Uploads, evidence, shares and groups give the kept certificate's id and terms, and disputes,
  eligibility and holds go by those terms. An upload keeps its own issuer, number, stated terms,
  `is_repeat` and file, down to the file's name. A new one under any spelling of an alias is a
  repeat of the kept certificate.
- An order that cited two certificates before they were united keeps both documents. It has at most
  one share of the kept one, and while pending is held if either upload falls short.
- A separation makes an alias a certificate of its own again, with its id, issuer and number. It has
  the terms in the request's body, or with no body, those that were in force for it just before it
  became an alias. A refusal is worked out under those terms, and saves none of them. Only that
  alias leaves, so any that it brought along stay with the kept one.
- A separation's body gets 400 if a correction would refuse it as malformed, even `{}`, but only
  after any 403 or 404. Otherwise, separating a certificate that isn't an alias changes nothing, and
  gets 200, whatever terms are sent.
- After a separation, each upload goes with the certificate that it belongs to, even if it was made
  during the union, and keeps its `is_repeat`. An order goes with its uploads, and keeps its status,
  though confirmed orders' shares may move. The two can be united again.
- A revoked order has no shares, a `supportable` of 0 and no group. It stays in the lists, keeps its
  evidence and counts toward its factory's quota. Confirming or withdrawing it gets 409 `revoked`,
  and revoking it again gets the same 200.
- A factory may have 100,000 orders, 100,000 uploads and 10 GiB of documents.
- An auditor can't change their own role. A member whose role is taken away sees nothing, and their
  uploads and orders stay.
- Accounts can't be deleted or renamed, and a name can't have an @.

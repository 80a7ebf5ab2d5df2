# Notes

## Open questions
- **Which upload is right when two disagree?** The first one's weight and dates stand. The others
  are kept and shown to auditors as disputed, and they can correct the certificate. A
  factory can block another's
  certificate, by uploading its number first with 1 kg. The alternative is to hold confirmations
  while an upload is disputed, but then any factory could hold up any certificate.
- **Are "1-23" and "12-3" one certificate?** Here they are, as are issuers that differ only in
  Bengali vowel signs, such as "তুলা" and "তেল". Nobody can separate them. The alternative is
  to keep the breaks between digits, but then "TC-2027-01" and "TC202701" would count twice.
- **What if a certificate goes by two names?** A fresh scan counts again, unseen, under "CU" and
  "Control Union", a mistyped number, or letters that only look alike, such as
  a Cyrillic "ТС". Changing one byte makes a fresh scan. Nobody can merge the two, and a file that
  went in under a wrong number is refused under the right one. Catching those needs a register of
  issuers, or a way for auditors to merge certificates.
- **Can a buyer learn nothing at all?** A confirmation has to say whether the cotton is there. That
  yes or no is all that a buyer gets, but it can be enough. One who is refused 364 kg of a ton, and
  then confirms 363 kg, knows that others hold about 637 kg, though not who or in how many orders.
  A factory that uploads the same number is told just what's left. The alternative is for auditors
  to confirm orders, in batches.
- **Who confirms an order?** The spec doesn't say. Here its buyer does, so a factory can't tie up a
  certificate with orders that nobody placed.
- **What if a document names other buyers?** Files aren't read or redacted. A buyer gets only the
  copies that the factory cited for their order, and what's in them is up to the factory.
- **Which orders are eligible?** Those that cite the certificate, and whose date is within its
  dates, both ends included. Today's date plays no part.
- **Who says that someone is a factory or a buyer?** An auditor. Otherwise a stranger could use up
  any certificate, or take a buyer's name. The auditor goes by the name alone, and anyone can sign
  up with one that looks like another's.

## Rules that must always hold
1. A certificate's allocated kilograms never exceed its weight, however often it is uploaded.
2. A confirmed order stays confirmed and fully supported, however allocations are rearranged, unless
   an auditor revokes that very order. A revoked order never holds cotton again.
3. Buyers never learn the names or quantities of other buyers' orders.
4. An order is supported only by certificates that it cites and that are valid on its date.
5. A confirmation is refused for lack of cotton only if no rearrangement could support it.
6. Auditors see every group of orders that claims more than exists, and no group that doesn't.
7. Evidence that was accepted is never changed or lost.
8. No order becomes confirmed while it's held.

## Other rules
- Two uploads are the same certificate if their issuers and numbers have the same letters and
  digits. Case, accents, Bengali vowel signs, spaces, punctuation and the script of the digits are
  ignored. Then, in a number but not an issuer, so are the zeros that begin a run of digits, though
  a run that's all zeros keeps one. So "TC-008" is "TC-8", and "TC-000" is "TC-0" but not "TC".
- If an earlier release saved two spellings as two certificates, each keeps its weight and its
  orders, and every new file joins the same one of them. A file that's saved as one stays with it.
- A file that was uploaded as one certificate is refused as any other, with 409 `document_reused`.
- An upload is disputed while its weight or dates differ from those in force.
- Any factory may upload any certificate, and all who cite it share its one weight.
- A weight is from 0.01 to 10,000,000 kg, with at most two decimal places.
- An issuer, a number and an order's name have at most 200 bytes, and a document at most 10 MB.
- An order cites 1 to 50 uploads, each of a different certificate, or it gets 400.
- An order may cite a certificate that isn't valid on its date, but gets nothing from it.
- An order can't be edited. Withdraw it, which deletes it, and place another.
- A pending order is held while any certificate that it's eligible for is cited through an upload
  that states a smaller weight than is in force, or dates that leave out the order's date.
  Confirming it gets 409 `disputed`, whether or not there's cotton for it, and its `supportable` is
  0. It counts in the groups, and can be withdrawn. A confirmed order is never held.
- A pending order reserves nothing, but counts in the auditors' groups.
- A group leaves out an order that its other certificates could support. An order that's eligible
  for no certificate is a group by itself.
- A correction that would leave a confirmed order short changes nothing, even if it's true. Its 409
  has the `shortfall` and the `orders`, newest first, of all the groups that there would be under
  its terms if only confirmed orders counted.
- A revoked order has no shares, a `supportable` of 0 and no group. It stays in the lists, keeps its
  evidence and counts toward its factory's quota. Confirming or withdrawing it gets 409 `revoked`,
  and revoking it again gets the same 200.
- A factory may have 100,000 orders, 100,000 uploads and 10 GiB of documents.
- An auditor can't change their own role. A member whose role is taken away sees nothing, and their
  uploads and orders stay.
- Accounts can't be deleted or renamed, and a name can't have an @.

# Notes

## Open questions
- **Who confirms an order?** The spec doesn't say. Here its buyer does, so a factory can't tie up a
  certificate with orders that nobody placed. A confirmation is final.
- **Can a buyer learn nothing at all?** A refused confirmation has to say that the cotton isn't
  there, which puts a bound on what other orders hold. That yes or no is all that a buyer gets: no
  allocated, remaining or missing kilograms.
- **Which upload is right when two disagree?** The first one's weight and dates stand. The others
  are kept and shown to auditors, who can correct the certificate. A correction that would leave a
  confirmed order short is refused, even if the correction is true.
- **Which orders are eligible?** Those that cite the certificate, and whose date is within its
  dates, both ends included. Today's date plays no part.
- **Who says that someone is a factory or a buyer?** An auditor. Otherwise a stranger could use up
  any certificate, or take a buyer's name.

## Rules that must always hold
1. A certificate's allocated kilograms never exceed its weight, however often it is uploaded.
2. An order already confirmed stays fully supported when allocations are rearranged.
3. Buyers never learn the names or quantities of other buyers' orders.
4. An order is supported only by certificates that it cites and that are valid on its date.
5. A confirmation is refused for lack of cotton only if no rearrangement could support it.
6. Auditors see every group of orders that claims more than exists, and no group that doesn't.
7. Evidence that was accepted is never changed or lost.

# Reviews

## 2027-01-09, at aef966b

One bug, and no wrong allocation or leak. Everything was tried through the built server.

### Bug: a large `/overclaims` gets 500, and one factory can bring that about

**Input.** Either of these, each within the limits in NOTES.md:
- Six factories each upload CU "TC-1" with 1,000 kg for 2027, and each place 100,000 orders of 10 kg
  on it, with names like "PO-000001 organic cotton T-shirts, navy, sizes S to XL".
- One factory makes 50,000 uploads of 1 kg, and places an order of 2 kg on each. The issuer is "CU",
  the numbers count up from 0 and each order's name is "x", and all three end in 190 U+0001
  characters. That takes about a minute.

Then an auditor calls `GET /overclaims` on an idle server.

**Right answer.** 200, with one group that's 5,999,000 kg short, or with 50,000 groups that are each
1 kg short. Auditors see every group (NOTES.md, rule 6). README.md gives 18 s for 700,000 orders, and
says that the report fails only after a minute or for lack of memory.

**What it did.** After 1 to 2 s, 500 `over_cpu`: "this needs more CPU time than a request's limit of
250 ms: ask for less at a time". The first input got that in every try at 600,000 and 700,000
orders, and in one of two at 500,000. The second got it in every try from 50,000 to 100,000, and
not at 25,000. The thresholds will vary with the machine.

Auditors then see no group of any factory, and have no way out. The route has no pages or filter,
and they can't withdraw or revoke a pending order. A restart didn't help, and nor did taking away
the factory's role.

### Named gaps that could hurt, for the owner to decide

Each was tried, and does what README.md or NOTES.md says. The worst come first.
1. **One file can count twice after a separation.** Unite Q (5,000 kg) into P (1,000 kg). Mill
   uploads P's file again as Q, stating 5,000 kg. Separate Q. Mill's order of 6,000 kg, citing that
   one file twice, is confirmed, and the upload is no longer listed as disputed.
2. **"TC-2027-008" and "TC-2027-8" are two certificates,** though "TC-008" is "TC-8". A ton was
   confirmed on each. With one stated as 1,000.01 kg, `/lookalikes` and `/overclaims` were both
   empty. A year and then a padded serial is an ordinary way to number things.
3. **A hold trusts what the factory types.** Loom uploads a number first as 1,001 kg, and mill's
   orders on its true 1,000 kg are held. Mill sends the same file again as 1,001 kg, and an order
   of 1,001 kg is confirmed. If loom states 1 kg, mill can't even get 10 kg until a correction.
4. **A confirmed order can come to rest on more than its evidence states.** An order of 5,000 kg
   cites A (5,000 kg) and B (100 kg). B is united into C (10,000 kg), and another order takes A. The
   first now has all 5,000 kg through an upload that states 100 kg.
5. **Undoing a union can cost an honest order.** Q is entered as 1 kg by mistake and united into P.
   An order of 500 kg is confirmed on a new upload of Q. The separation gets 409, and a correction
   sent to Q's id changes P. The order has to be revoked.
6. **A file under a wrong number shuts out the right one,** for every factory, with 409
   `document_reused`. There's no certificate to unite it with until someone uploads another scan.
7. **"1-23" and "12-3" can't be parted.** After a "1-23" of 100 kg, an order of 500 kg on a "12-3"
   of 5,000 kg is refused, and separating changes nothing.
8. **On an earlier release's data, one spelling can draw on two weights.** With "TC-7" (700 kg, 600
   confirmed) and "TC-007" saved as two, a fresh scan of "TC-7" joined "TC-007", and 400 kg more
   were confirmed on it. `/lookalikes` does list the pair.
9. **A buyer can work out the others' total.** Being refused 364 kg of a ton and confirming 363 put
   the one other order, of 637 kg, within a kilogram. The owner has allowed this.
10. **Anyone can sign up as "bо" with a Cyrillic "о",** beside the buyer "bo".

### Tried, and nothing found
- 30,000 random uploads, orders, confirmations, withdrawals, revocations, corrections, unions,
  separations and restarts, against a separate model with its own flow. Shares, `supportable`,
  holds, groups, refusals' figures, pages and documents all agreed.
- Thirteen callers at once for 50 s, with six kills. None got 500, no confirmation was lost, and no
  certificate was overdrawn.
- Strangers, members with no role, and other buyers and factories. Idempotency keys, repeated and
  reused for another request. A stranger who takes the first auditor's name.
- Odd weights, dates, labels, names and queries. A file of exactly 10 MB, an upload cut short, and
  a stored file that was cut short or altered, which gets 503.
- Both quotas of 100,000, the uploads' filter on 200,000 under load, `/lookalikes` on 200,000
  certificates, and README.md's examples.

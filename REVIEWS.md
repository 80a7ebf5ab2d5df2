# Reviews

## 2027-01-09, at aef966b

One bug, and no wrong allocation or leak. Everything was tried through the built server.

### Bug: a large `/overclaims` gets 500, and one factory can bring that about

**Input.** Either of these, each within the limits in NOTES.md:
- Six factories each upload CU "TC-1" with 1,000 kg for 2027, and each place 100,000 orders of 10 kg
  on it, with names like "PO-000001 organic cotton T-shirts, navy, sizes S to XL".
- One factory makes 50,000 uploads of 1 kg, and places an order of 2 kg on each. The issuer is "CU",
  the numbers count up from 0 and each order's name is "x", and all three end in 190 U+0001
  characters. That takes about a minute.

Then an auditor calls `GET /overclaims` on an idle server.

**Right answer.** 200, with one group that's 5,999,000 kg short, or with 50,000 groups that are each
1 kg short. Auditors see every group (NOTES.md, rule 6). README.md gives 18 s for 700,000 orders, and
says that the report fails only after a minute or for lack of memory.

**What it did.** After 1 to 2 s, 500 `over_cpu`: "this needs more CPU time than a request's limit of
250 ms: ask for less at a time". The first input got that in every try at 600,000 and 700,000
orders, and in one of two at 500,000. The second got it in every try from 50,000 to 100,000, and
not at 25,000. The thresholds will vary with the machine.

Auditors then see no group of any factory, and have no way out. The route has no pages or filter,
and they can't withdraw or revoke a pending order. A restart didn't help, and nor did taking away
the factory's role.

### Named gaps that could hurt, for the owner to decide

Each was tried, and does what README.md or NOTES.md says. The worst come first.
1. **One file can count twice after a separation.** Unite Q (5,000 kg) into P (1,000 kg). Mill
   uploads P's file again as Q, stating 5,000 kg. Separate Q. Mill's order of 6,000 kg, citing that
   one file twice, is confirmed, and the upload is no longer listed as disputed.
2. **"TC-2027-008" and "TC-2027-8" are two certificates,** though "TC-008" is "TC-8". A ton was
   confirmed on each. With one stated as 1,000.01 kg, `/lookalikes` and `/overclaims` were both
   empty. A year and then a padded serial is an ordinary way to number things.
3. **A hold trusts what the factory types.** Loom uploads a number first as 1,001 kg, and mill's
   orders on its true 1,000 kg are held. Mill sends the same file again as 1,001 kg, and an order
   of 1,001 kg is confirmed. If loom states 1 kg, mill can't even get 10 kg until a correction.
4. **A confirmed order can come to rest on more than its evidence states.** An order of 5,000 kg
   cites A (5,000 kg) and B (100 kg). B is united into C (10,000 kg), and another order takes A. The
   first now has all 5,000 kg through an upload that states 100 kg.
5. **Undoing a union can cost an honest order.** Q is entered as 1 kg by mistake and united into P.
   An order of 500 kg is confirmed on a new upload of Q. The separation gets 409, and a correction
   sent to Q's id changes P. The order has to be revoked.
6. **A file under a wrong number shuts out the right one,** for every factory, with 409
   `document_reused`. There's no certificate to unite it with until someone uploads another scan.
7. **"1-23" and "12-3" can't be parted.** After a "1-23" of 100 kg, an order of 500 kg on a "12-3"
   of 5,000 kg is refused, and separating changes nothing.
8. **On an earlier release's data, one spelling can draw on two weights.** With "TC-7" (700 kg, 600
   confirmed) and "TC-007" saved as two, a fresh scan of "TC-7" joined "TC-007", and 400 kg more
   were confirmed on it. `/lookalikes` does list the pair.
9. **A buyer can work out the others' total.** Being refused 364 kg of a ton and confirming 363 put
   the one other order, of 637 kg, within a kilogram. The owner has allowed this.
10. **Anyone can sign up as "bо" with a Cyrillic "о",** beside the buyer "bo".

### Tried, and nothing found
- 30,000 random uploads, orders, confirmations, withdrawals, revocations, corrections, unions,
  separations and restarts, against a separate model with its own flow. Shares, `supportable`,
  holds, groups, refusals' figures, pages and documents all agreed.
- Thirteen callers at once for 50 s, with six kills. None got 500, no confirmation was lost, and no
  certificate was overdrawn.
- Strangers, members with no role, and other buyers and factories. Idempotency keys, repeated and
  reused for another request. A stranger who takes the first auditor's name.
- Odd weights, dates, labels, names and queries. A file of exactly 10 MB, an upload cut short, and
  a stored file that was cut short or altered, which gets 503.
- Both quotas of 100,000, the uploads' filter on 200,000 under load, `/lookalikes` on 200,000
  certificates, and README.md's examples.

## 2027-01-09, at a00a2c8

A second look at the same code, in places that the review above left out. One more bug, and no wrong
allocation or leak. The times are from the built server, idle, on four cores.

### Bug: on some ledgers, an order that fits can't be confirmed, and `/overclaims` times out

The work takes over a minute, where nearly the same request takes seconds or less. Both inputs are
one factory's, within its quotas. The issuer is CU, everything is dated in 2027, and each upload is
a different file.

**Input 1: each order cites a run of 50 certificates.**
- Upload TC-0 to TC-98999 with 1,000 kg each, and TC-99000 with 1,000,000 kg.
- For each i up to 98,999, place and confirm an order of 1,000 kg that cites TC-i and the next 49,
  or as many as there are.
- An auditor corrects TC-0 to 1 kg, which gets 200 in about a second.
- Place an order of 48,001 kg that cites TC-1 to TC-50, and confirm it. Do the same with 49,000 kg.

**Right answer.** 200 for 48,001 kg, since the others can all move along toward TC-99000. For
49,000 kg, 409 `unsupported`, and a `supportable` of 48,001. Before the correction, that order's
`/support` takes 3 s.

**What it did.** Both confirmations got 503 after 60 s, and `/support` got 504. With 30,000 orders in
place of 99,000, `/support` gave 48,001, but took 21 s after the correction and 0.9 s before it.

**Input 2: a chain of orders that also share one certificate.**
- Upload SHARED with n kg, and TC-0 to TC-n with 50,000 kg each.
- For each i below n, place an order of 50,001 kg that cites TC-i, SHARED and TC-(i+1), in that
  order. Confirm them all, except in the last row below.
- Place one more, of n/2 kg, that cites only SHARED.

**Right answer.** That order fits, and so does a correction of SHARED to n/2 kg. These orders make
no group. An order for all of SHARED has to move twice as much, and at n = 50,000 its `/support`
takes 0.2 s.

**What it did.**

| n | The last order | Correcting SHARED to n/2 kg | `/overclaims` |
|-|-|-|-|
| 10,000 | `/support` took 1.3 s | 1.4 s | 1.3 s |
| 25,000 | Confirmed in 11 s | 422 `over_cpu` after 10 s | 10 s |
| 50,000 | Confirming got 503, and `/support` 504 | 422 `over_cpu` after 11 s | 504 after 60 s |
| 80,000, all pending | | | 504 after 60 s |

The last row needs no buyer or auditor, so one factory can hide every group from the auditors.
Another factory's order of ten tons on a one-ton certificate was reported in 0.35 s, until that one
last order was placed. A restart didn't help, and nor did taking away the factory's role. Uneven
weights, with SHARED cited first, did the same at 50,000. While a correction ran, another upload
waited 10 s.

README.md warns that some shape could be slow, but gives 5 s for chains of 100,000, and names no time
limit for a confirmation or a correction. This isn't the 500 above, as the replies here are tiny.
Both inputs are contrived: runs of 3, 10 and 50 with random weights took at most 4 s at 30,000.

### Gaps that could hurt, for the owner to decide
1. **After a crash, a log that's been cut short is taken as whole.** Confirm 100 orders, kill the
   server, and cut the larger of `state.0` and `state.1` in half, as an unfinished copy would. It
   starts with 47 orders, and logs only that it dropped about 100 bytes. After a clean stop, it
   refuses to start instead. This is the store library's way, and README.md doesn't mention backups.
2. **Some marks count as letters, so honest typing can make a second certificate.** These pairs are
   two each: "Nº5" and "N°5", "CU" and "CU™", "Łódź" and "Lodz", "O'Neil" and "OʼNeil" (U+02BC), and
   Bengali "ৎ" and its older spelling (U+09A4 U+09CD U+200D). README.md names look-alike letters,
   but NOTES.md says that accents and punctuation are ignored.

### Tried, and nothing found
- Upgrades from data that four earlier releases wrote (ef8d064, f3dff6a, 00586f0 and 12b9491), each
  killed first. Uploads, orders, shares, evidence, groups, files and sessions were all the same.
- The 10 GiB quota, to the byte and across a kill. A 10 MB upload and a download that each took over
  two minutes. A role taken away, and a union made, in the middle of an upload.
- Chunked, compressed and partial uploads, PDFs with a byte order mark, resumed downloads, and HEAD
  by another factory. One file sent 16 times at once, under one key and under 16 numbers.
- Two auditors removing each other at once, a restart after the first auditor lost the role, a new
  `AUDITOR_NAME`, a logout and then a kill, and members' names in Bengali or with `&`, `%` or `?`.
- Each of the store's files removed, cut or altered, with no loss but gap 1. A second server on the
  same folder, and a folder reached through a link.
- 10,000 orders of about 10,000,000 kg, paging through 30,000 orders while others come and go, and a
  confirmation that moves 99,000 orders on certificates with labels of nearly 200 bytes.

# Certificates Stretched Too Far

An HTTP evidence store that recognizes reused cotton certificates, and checks whether the
quantities that they certify can support all the orders citing them.

Factories upload certificates and cite them for orders. Repeated uploads count as one certificate.
A buyer can confirm an order only if a maximum flow finds its whole weight, which may move other
confirmed orders to their other certificates. An order is held, and can't be confirmed, while its
own uploads fall short of the weight or dates in force. Buyers download the evidence behind their
own orders. Auditors see the groups of orders that claim more than exists, correct certificates,
find and unite those that are one under two names, separate those that were united by mistake, and
revoke the confirmations that are in the way.

## Running it

    stet build
    AUDITOR_NAME=audra AUDITOR_PASSWORD='a long password' tmp/main

Those two settings add the first auditor. It listens on `HOST` and `PORT` (127.0.0.1:8080), and
keeps its data in the folder `DATA` (data/). In another shell, cite one ton for two orders of 600 kg:

```sh
api=http://127.0.0.1:8080
field() { python3 -c "import json, sys; print(json.load(sys.stdin)['$1'])"; }
token() { curl -s $api/$1 -d "name=$2" -d 'password=a long password' | field token; }
as() { who=$1 route=$2; shift 2; curl -s -w '\n' -H "Authorization: Bearer $who" "$api$route" "$@"; }

audra=$(token login audra) mill=$(token join mill) bo=$(token join bo)
as $audra /members/mill/role -X PUT --json '{"role": "factory"}'
as $audra /members/bo/role -X PUT --json '{"role": "buyer"}'

terms='kilograms=1000&valid_from=2027-01-01&valid_until=2027-12-31'
for number in TC-1 tc1; do
  upload=$(echo "%PDF-1.7 a scan of $number" |
    as $mill "/uploads?issuer=CU&number=$number&$terms" --data-binary @- | field id)
  order=$(as $mill /orders --json '{"buyer": "bo", "name": "Shirts", "kilograms": 600,
    "date": "2027-06-01", "uploads": ["'$upload'"]}' | field id)
  as $bo /orders/$order/confirm -X POST  # The first is confirmed, and the second is refused.
done

as $bo /orders/$order  # the evidence
as $audra /overclaims  # one group: 1,200 kg claimed, and 1,000 kg available
```

A look-alike letter gets the same ton counted again, until the auditor unites the two:

```sh
scan() { echo "%PDF-1.7 $1" | as $mill "/uploads?issuer=CU&number=$1&$terms" --data-binary @-; }
kept=$(scan TC-1 | field certificate) alias=$(scan TC-I | field certificate)

as $audra /lookalikes                   # one set: the two have the same terms
as $audra "/uploads?certificate=$alias" # its uploads, whose documents are there to compare
as $audra /certificates/$alias/unite --json '{"into": "'$kept'"}'  # TC-1, with the alias TC-I
```

If they turn out to be two certificates after all, the auditor separates them:

```sh
as $audra /certificates/$alias/separate -X POST  # TC-I, with its own 1,000 kg and its own uploads
```

If its terms were wrong too, the auditor sends the right ones as the body, as for a correction.

## Routes

| Route | Who | What it does |
|-|-|-|
| `POST /join`, `/login`, `/logout` | anyone | The first two take `name` and `password`, and return a bearer `token` |
| `PUT /members/:name/role` | auditor | Sets `role` to `factory`, `buyer`, `auditor` or null |
| `POST /uploads` | factory | The body is a PDF, PNG or JPEG. The query has `issuer`, `number`, `kilograms`, `valid_from` and `valid_until` |
| `GET /uploads` | factory, auditor | Lists uploads. Filter with `certificate=ID` or `disputed=true` |
| `GET /uploads/:id/document` | factory, auditor | Downloads an upload's file |
| `POST /orders` | factory | Takes `buyer`, `name`, `kilograms`, `date` and the ids of the `uploads` that it cites |
| `GET /orders` | any role | Lists orders |
| `GET /orders/:id` | any role | The evidence: the order, its certificates, and each document's hash and path |
| `GET /orders/:id/documents/:upload` | any role | Downloads a cited document |
| `POST /orders/:id/confirm` | buyer | Confirms the order, or answers 409: `unsupported` if there's no cotton for it, `disputed` if it's held, or `revoked` |
| `POST /orders/:id/revoke` | auditor | Undoes a confirmation for good, and frees its cotton. A pending order gets 409 `pending` |
| `DELETE /orders/:id` | factory, buyer | Withdraws a pending order |
| `GET /orders/:id/support` | factory, auditor | A confirmed order's shares, or the most that a pending one could get, which is 0 while it's held |
| `GET /overclaims` | auditor | The groups of orders that claim more than exists, worst first |
| `GET /lookalikes` | auditor | The `sets` of certificates that share their numbers' `digits` or their `terms`, with the most allocated first |
| `PUT /certificates/:id/terms` | auditor | Corrects `kilograms`, `valid_from` and `valid_until`, or answers 409 `unsupported` with the `shortfall` and the confirmed `orders` in its way |
| `POST /certificates/:id/unite` | auditor | Makes it an alias of the certificate `into`, and returns that one with its `aliases`, or answers 409 as a correction does. An alias's id then stands for the kept one |
| `POST /certificates/:id/separate` | auditor | Makes that alias a certificate of its own again, and returns it, or answers 409 as a correction does. It has the terms that it had, or those in a body like a correction's |
| `GET /healthz` | anyone | Says that the server is up |

Factories and buyers reach only their own uploads and orders, and get 404 for others. Lists are
newest first. They take `limit`, and `from` with the previous page's `next`. To retry a write
safely, send an `idempotency-key` header.

### Time limits

| Route | Limit | Beyond it |
|-|-|-|
| `GET /overclaims`, `/lookalikes` and `/orders/:id/support` | 60 s | 504 |
| `POST /orders/:id/confirm` | 60 s in all, and 10 s of CPU time to save its moves | 503, or 422 `over_cpu` for the second |
| `PUT /certificates/:id/terms`, `POST /certificates/:id/unite` and `/separate` | 60 s in all, and 10 s of CPU time to find and save their moves | 503, or 422 `over_cpu` for the second |
| `POST /join` and `/login` | 60 s | 503 |
| `POST /uploads`, and both downloads of a document | None, but 60 s of silence from the client | 408, or the connection is closed |
| Every other `GET` | 30 s | 504 |
| Every other write | 30 s in all, and 1 s of CPU time to save | 503, or 422 `over_cpu` for the second |

A 422 has changed nothing. After a 503, send the write again with the same `idempotency-key`. Writes
are saved one at a time, so the others wait for a long one.

## Limits

- **The first upload's terms stand until an auditor corrects them.** Nothing compares them with the
  document. So a factory can inflate a certificate, or block another's by uploading its number first
  with 1 kg. If a correction holds an order, its factory uploads the certificate again with the
  right terms, and places a new order.
- **Breaks between digits and Bengali vowel signs don't tell certificates apart.** "1-23" and "12-3"
  are one number, and "তুলা" and "তেল" are one issuer. That's no union, so nobody can separate them.
- **Zeros after a break between digits do.** "TC-2027-008" and "TC-2027-8" are two certificates,
  though "TC-008" is "TC-8".
- **Some marks count as letters,** so "Łódź" and "Lodz" are two issuers.
- **Look-alike letters, an issuer's other name or a mistyped number make another certificate.** A
  fresh scan counts again under a Cyrillic "ТС", or under "CU" and "Control Union". Until an auditor
  unites the two, a file that went in under a wrong number is refused under the right one.
- **`/lookalikes` can miss a duplicate, or list honest certificates.** It misses one whose digits
  and terms both differ, and lists any two that happen to share either.
- **A separation can be refused, so compare the documents before a union.** Orders that are
  confirmed meanwhile draw on the kept certificate's weight and dates. If they wouldn't fit once the
  two are apart, the auditor has to revoke some first. A correction that's sent to an alias changes
  the kept certificate, so send the alias's own terms with its separation.
- **A file that an earlier release took under both names of a union stays with both.** Those uploads
  still go by their names, so once the two are separated, orders that cite that file can draw on
  both weights, and only the uploads' `sha256` shows it. The file is accepted again under either.
- **A buyer learns whether their own order fits, which bounds the others' total.** That is allowed.
  One who is refused 364 kg of a ton, and then confirms 363, knows that others hold about 637 kg,
  though not who, or in how many orders.
- **An auditor has to check who is behind a name before giving it a role.** Anyone can sign up, with
  a name that looks like another's.
- **After a crash, a data file that's been cut short is taken as whole.** So copy the data only
  after a clean stop.

## How sure each rule is

These gaps apply to all the rules below:
- The proofs take it that the store and sign-in libraries work as documented.
- Those about saved data start from an empty store, and rows on the disk aren't checked again. If an
  earlier release saved "TC-7" and "TC-007" as two certificates, orders that cite either spelling
  can draw on both weights until an auditor unites them. The same goes for a file that it saved as
  two certificates.
- A certificate's weight and dates are those in force, which nothing compares with its document. To
  cite an alias is to cite the certificate that was kept.
- It's only tested that a route acts for the real caller, on the order or certificate that was named
  and with the values that were sent, and that it replies with what it found.

**Checked on every call, with a proof that the check is enough.** The flow itself isn't proved. The
ledger tests what it proposes, and if that's wrong, the request gets 500 and nothing is saved.
- All orders' shares of a certificate add up to no more than its weight. No route gets around this
  check or the next (src/ledger.stet and src/soundness.stet).
- A confirmed order has its whole weight, from certificates that it cites and that are valid on its
  date.
- United certificates count once. All orders' shares of them together are no more than the kept
  one's weight (src/soundness.stet).
- A union or a separation changes no order's status (src/ledger.stet).
- No order becomes confirmed while it's held. So when it's confirmed, each of its shares is within
  the weight and dates that its own upload states (src/state.stet and src/holds.stet). A later
  correction, union, separation or rearrangement can change that.
- A confirmation, a correction, a union or a separation is refused for lack of cotton only if no
  arrangement of the confirmed orders would allow it (src/refusals.stet).
- The orders in each group that auditors see claim more than all their eligible certificates weigh,
  and both totals are right (src/tally.stet). That these are the right groups is only tested.

**Proved of every route** (src/state.stet and src/identity.stet):
- A confirmed order is never changed or withdrawn, and stays confirmed unless it's revoked.
- A revoked order stays revoked, is never changed or withdrawn, and never holds cotton again.
- Orders that cite the same file, byte for byte, compete for one weight, whatever is united or
  separated.
- Orders that cite the same issuer and number compete for one weight too, unless one's file has also
  been uploaded under another certificate's name. Which spellings count as the same is only tested.
- An upload is accepted only for the certificate that it names, or one that's united with it. A
  saved file never gets another certificate.
- United certificates stay united until a separation, which takes out only the alias that it names
  (src/main.stet and src/audit_routes.stet).
- A separation with no body gives the alias the terms that it had just before it became one. With
  or without, no other certificate's terms change.
- An upload's record is never changed or removed. A certificate is never removed, and keeps its
  issuer and number.

**Proved of the functions that the routes call:**
- A first upload sets its certificate's terms, and a repeat changes neither those nor any order's
  shares (src/upload_routes.stet).
- A new file belongs to the certificate that it names. An upload gets `document_reused` only if its
  file is already saved, and never if it's saved as that certificate or one that's united with it
  (src/recognition.stet).
- Revoking one order changes no other's status or shares (src/ledger.stet).
- A buyer who looks up or lists orders gets only their own, and none of the shares. Keeping buyers
  out of the other routes, which would tell them how much cotton is taken, is only tested.
- The evidence and the documents that a buyer gets for an order are the same whatever is uploaded,
  and however other orders are placed, withdrawn, confirmed or revoked (src/privacy.stet). A union
  or a separation shows in the evidence, but not how it rearranged the orders. A correction shows
  too, and this proof doesn't cover it.
- A buyer's list has all of their own orders and no others, and says no more of each than its
  evidence does. Cutting it into pages is only tested.  **Checked as each change is saved**
  (src/state.stet): an order cites only its factory's uploads, only
its parties withdraw it, only its buyer confirms it, and only auditors revoke orders, unite or
separate certificates, and change roles and terms.

**Only tested:**
- Which roles may read from each route, and that a factory sees only its own uploads and orders.
- Which spellings count as the same issuer and number. Every printable character is tried in upper
  and lower case, and numbers are drawn with zeros in front.
- That a repeat finds a certificate that an earlier release saved under another id. The scenes start
  on a data folder that such a release wrote.
- That `/lookalikes` has the right sets in the right order, which is compared with a plain version.
- That replies give the kept certificate's id, terms and aliases, that an order has at most one
  share of it, and that a new order can't cite it twice. That after a separation they give each
  upload's own certificate.
- That confirming one of a buyer's orders confirms none of their others.
- That the search always finds an arrangement or a reason to refuse, and never ends in a 500. That
  `supportable` is right, that the groups leave out no order and have none to spare, and that a
  refused correction, union or separation has the right orders and shortfall. These are compared
  with a model that tries every subset of 7 orders, and with a plain flow in hundredths of a
  kilogram, on 360 orders below the routes and 140 through them.
- That an order is held only when its uploads fall short, which is compared with the same model.
- That a stored file's bytes come back.
- That a buyer's pages, cursors and refusals, and their replies to a confirmation or a withdrawal,
  tell them nothing of other orders but whether their own fits. That does put a bound on the others'
  total. How long a reply takes is neither proved nor tested.
- That the flow is quick, on about 380 shapes of 10,000 to 30,000 orders. Some other shape could
  still be slow.
- That a large reply is sent. It's proved only that an auditor's is encoded where it may take long
  (src/audit_routes.stet).
- Requests at the same time, crashes and disk faults.

With 100,000 orders that all cite the same certificates, most requests took at most 0.6 s at 3
citations each, and 1.2 s at 50, when the server peaked at 1 GB. A refused correction that named
them all took 1.5 s, or 4.5 s for 300,000, and other writes wait for it. On chains of 100,000
certificates, the flow took up to 5 s, and a confirmation that moved 99,000 orders of 50 citations
took 6 s. The auditors' report took 18 s for 700,000 orders of 50 citations, and 15 s for a reply of
1.5 GB, when the server peaked at 5 GB. It gets 503 or 507 if the server hasn't the memory for it.

A union rewrites the shares of every confirmed order that draws on the alias, and other writes wait
for it. That took 2 s for 100,000 orders of 50 citations, and 9 s for 800,000 of one. At 900,000 it
ran out of time, got 422 and changed nothing. `/lookalikes` took 0.6 s for 100,000 certificates.

A separation reads every confirmed order that draws on the kept certificate, and rewrites those that
cite it only through the alias. Other writes wait for that too. It took 2 s to move 100,000 orders
of 50 citations, and 8 s for 700,000 of one, or under 1 s if none had to move.

The scripts in slow/ try the 99,000 orders and the 1.5 GB report. They take minutes, so
`stet test --scripts` leaves them out. Build one with `stet build`, and run it as test/helpers/driver.stet
says.

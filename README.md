# Certificates Stretched Too Far

One certificate for a ton of organic cotton can end up attached to ten tons of shirts. This HTTP
service stores certificates, recognizes those that are reused, and checks whether their weights can
support all the orders that cite them.

- **Factories** upload certificates and cite them for orders. Any factory may upload any
  certificate, and all the uploads of one share its weight. The first upload's weight and dates are
  the certificate's **terms in force**, until an auditor corrects them.
- **Buyers** download the evidence behind their own orders, and confirm them. An order is confirmed
  only if it can be given its whole weight in **shares** of its certificates. To find room, a
  maximum flow may move other confirmed orders to their other certificates. An order is **held**,
  and can't be confirmed, while one of its own uploads states less weight than is in force, or dates
  that leave the order out.
- **Auditors** see the groups of orders that claim more than exists, and can revoke a confirmation.
  If one certificate went in under two names, they **unite** the two. One is **kept**, and the other
  becomes its **alias**, whose own terms no longer count. A **separation** undoes that.

NOTES.md has the finer rules.

## Running it

    stet build
    AUDITOR_NAME=audra AUDITOR_PASSWORD='a long password' tmp/main

Those two settings add the first auditor. The server listens on `HOST` and `PORT` (127.0.0.1:8080),
and keeps its data in the folder `DATA` (data/). In another shell, cite one ton for two orders of
600 kg:

```sh
api=http://127.0.0.1:8080
field() { python3 -c "import json, sys; print(json.load(sys.stdin)['$1'])"; }
token() { curl -s $api/$1 -d "name=$2" -d 'password=a long password' | field token; }
as() { who=$1 route=$2; shift 2; curl -s -w '\n' -H "Authorization: Bearer $who" "$api$route" "$@"; }

audra=$(token login audra) mill=$(token join mill) bo=$(token join bo)
as $audra /members/mill/role -X PUT --json '{"role": "factory"}'
as $audra /members/bo/role -X PUT --json '{"role": "buyer"}'

terms='kilograms=1000&valid_from=2027-01-01&valid_until=2027-12-31'
for number in TC-1 tc1; do
  upload=$(echo "%PDF-1.7 a scan of $number" |
    as $mill "/uploads?issuer=CU&number=$number&$terms" --data-binary @- | field id)
  order=$(as $mill /orders --json '{"buyer": "bo", "name": "Shirts", "kilograms": 600,
    "date": "2027-06-01", "uploads": ["'$upload'"]}' | field id)
  as $bo /orders/$order/confirm -X POST  # The first is confirmed, and the second is refused.
done

as $bo /orders/$order  # the evidence
as $audra /overclaims  # one group: 1,200 kg claimed, and 1,000 kg available
```

## Routes

| Route | Who | What it does |
|-|-|-|
| `POST /join`, `/login`, `/logout` | anyone | The first two take `name` and `password`, and return a bearer `token` |
| `PUT /members/:name/role` | auditor | Sets `role` to `factory`, `buyer`, `auditor` or null |
| `POST /uploads` | factory | The body is a PDF, PNG or JPEG. The query has `issuer`, `number`, `kilograms`, `valid_from` and `valid_until` |
| `GET /uploads` | factory, auditor | Lists uploads. Filter with `certificate=ID` or `disputed=true` |
| `GET /uploads/:id/document` | factory, auditor | Downloads an upload's file |
| `POST /orders` | factory | Takes `buyer`, `name`, `kilograms`, `date` and the ids of the `uploads` that it cites |
| `GET /orders` | any role | Lists orders |
| `GET /orders/:id` | any role | The evidence: the order, its certificates, and each document's hash and path |
| `GET /orders/:id/documents/:upload` | any role | Downloads a cited document |
| `POST /orders/:id/confirm` | buyer | Confirms the order, or answers 409: `unsupported` if there's no cotton for it, `disputed` if it's held, or `revoked` |
| `POST /orders/:id/revoke` | auditor | Undoes a confirmation for good, and frees its cotton. A pending order gets 409 `pending` |
| `DELETE /orders/:id` | factory, buyer | Withdraws a pending order |
| `GET /orders/:id/support` | factory, auditor | A confirmed order's shares, or the most that a pending one could get, which is 0 while it's held |
| `GET /overclaims` | auditor | The groups of orders that claim more than exists, worst first |
| `GET /lookalikes` | auditor | The `sets` of certificates that share their numbers' `digits` or their `terms`, with the most allocated first |
| `PUT /certificates/:id/terms` | auditor | Corrects `kilograms`, `valid_from` and `valid_until`, or answers 409 `unsupported` with the `shortfall` and the confirmed `orders` in its way |
| `POST /certificates/:id/unite` | auditor | Makes it an alias of the certificate `into`, and returns that one with its `aliases`, or answers 409 as a correction does |
| `POST /certificates/:id/separate` | auditor | Makes that alias a certificate again, and returns it, or answers 409 as a correction does. It has the terms that it had before the union, or those in a body like a correction's |
| `GET /healthz` | anyone | Says that the server is up |

Factories and buyers reach only their own uploads and orders, and get 404 for others. Lists are
newest first. They take `limit`, and `from` with the previous page's `next`. To retry a write
safely, send an `idempotency-key` header.

### Time limits

| Route | Limit | Beyond it |
|-|-|-|
| `GET /overclaims`, `/lookalikes` and `/orders/:id/support` | 60 s | 504 |
| `POST /orders/:id/confirm` | 60 s in all, and 10 s of CPU time to save its moves | 503, or 422 `over_cpu` for the second |
| `PUT /certificates/:id/terms`, `POST /certificates/:id/unite` and `/separate` | 60 s in all, and 10 s of CPU time to find and save their moves | 503, or 422 `over_cpu` for the second |
| `POST /join` and `/login` | 60 s | 503 |
| `POST /uploads`, and both downloads of a document | None, but 60 s of silence from the client | 408, or the connection is closed |
| Every other `GET` | 30 s | 504 |
| Every other write | 30 s in all, and 1 s of CPU time to save | 503, or 422 `over_cpu` for the second |

A 422 has changed nothing. After a 503, send the write again with the same `idempotency-key`. Writes
are saved one at a time, so the others wait for a long one.

### Sizes

With 100,000 orders that cite the same 50 certificates, most requests took about a second, a union
or a separation took 2 s, and the server needed 1 GB of memory. These sizes are its limits:
- **A confirmation that has to move 99,000 orders of 50 citations** takes about all of its 10 s, and
  may get 422. So may a union that moves 800,000 orders of one citation, or a separation that moves
  700,000.
- **An auditors' report of 1.5 GB** needs 5 GB of memory, and gets 503 or 507 without it.

## Limits

- **Nothing compares an upload's terms with its document.** So a factory can inflate a certificate,
  or block another's by uploading its number first with 1 kg. If a correction holds an order, its
  factory has to upload the certificate again with the right terms, and place a new order.
- **Some different names count as one.** "1-23" and "12-3" are one number, and since Bengali vowel
  signs are ignored, "তুলা" and "তেল" are one issuer. Nobody can separate them.
- **Some spellings of one name count as two,** such as "TC-2027-008" and "TC-2027-8", "Łódź" and
  "Lodz", or "TC" and a Cyrillic "ТС". So do an issuer's other name and a mistyped number. Until an
  auditor unites the two, a fresh scan counts again, and a file that went in under the wrong name is
  refused under the right one.
- **`/lookalikes` can miss a duplicate, or list honest certificates.** It goes only by their digits
  and terms.
- **A separation can be refused, so compare the documents before a union.** If the orders that were
  confirmed meanwhile wouldn't fit once the two are apart, the auditor has to revoke some first. A
  correction that's sent to an alias changes the kept certificate, so send the alias's own terms
  with its separation.
- **Old data can count a certificate twice.** An earlier release may have saved "TC-7" and "TC-007"
  as two, or one file under both names of a union. Orders can draw on both weights unless the two
  are united, and for a file, only the uploads' `sha256` shows it.
- **A buyer learns whether their own order fits, which bounds the others' total.** One who is
  refused 364 kg of a ton, and then confirms 363, knows that others have about 637 kg, though not
  who, or in how many orders.
- **Anyone can sign up with a name that looks like another's,** so an auditor has to check who is
  behind a name before giving it a role.
- **After a crash, a data file that's been cut short is taken as whole.** So copy the data only
  after a clean stop.

## What is proved, and what is only tested

`stet prove` checks the proofs, and `stet test --scripts` runs the tests. The scripts in slow/ try
the largest sizes, and take minutes. Build one with `stet build`, and run it as
test/helpers/driver.stet says.

These gaps apply to all the proofs:
- They take it that the store and sign-in libraries work as documented.
- They start from an empty store. Saved rows aren't checked again, so old data is an exception.
- Weights and dates are those in force, whatever the documents say.
- It's only tested that a route acts for the real caller, on the order or certificate that was named
  and with the values that were sent, and that it replies with what it found.

### Proved of every route
- A confirmed order is never changed or withdrawn, and stays confirmed unless it's revoked. A
  revoked one stays as it is, and never has cotton again.
- Orders that cite the same file, byte for byte, compete for one weight, whatever is united or
  separated. So do those that cite the same issuer and number, unless one's file also went in under
  another certificate's name.
- An upload is accepted only for the certificate that it names, or one that's united with it. A
  saved file never gets another certificate.
- United certificates stay united until a separation, which takes out only the alias that it names
  and changes no other's terms. With no body, it gives the alias the terms that it had before.
- An upload's record is never changed or removed. A certificate is never removed, and keeps its
  issuer and number.

### Proved of the functions that the routes call
- A first upload sets its certificate's terms, and a repeat changes neither those nor any shares.
- A new file belongs to the certificate that it names. An upload gets `document_reused` only if its
  file is already saved, and never if it's saved as that certificate or one that's united with it.
- Revoking one order changes no other's status or shares.
- A buyer who looks up or lists orders gets only their own, and none of the shares. Their list has
  all of those orders, and says no more of each than its evidence does.
- A buyer's evidence and documents are the same whatever is uploaded, and however other orders are
  placed, withdrawn, confirmed or revoked. A union or a separation shows in the evidence, but not
  how it moved the orders. A correction shows too, and this proof doesn't cover it.

### Checked on every call, with a proof that the check is enough
The flow itself isn't proved. Its answer is checked, and if it's wrong, the request gets 500 and
nothing is saved.
- All orders' shares of a certificate and its aliases add up to no more than its weight. No route
  gets around this check or the next.
- A confirmed order has its whole weight, from certificates that it cites, or their kept ones, that
  are valid on its date.
- A union or a separation changes no order's status.
- No order becomes confirmed while it's held. So each of its shares starts within the weight and
  dates that its own upload states, though a later change or move can take it beyond them.
- A confirmation, a correction, a union or a separation is refused for lack of cotton only if no
  arrangement of the confirmed orders would allow it.
- The orders in each group that auditors see claim more than all their eligible certificates weigh,
  and both totals are right.

### Checked as each change is saved
An order cites only its factory's uploads, only its factory or buyer withdraws it, and only its
buyer confirms it. Only auditors revoke orders, unite or separate certificates, and change roles and
terms.

### Only tested
- Each route admits only its roles, so buyers can't ask how much cotton is taken, and a factory sees
  only its own uploads and orders.
- The right spellings count as one name, and a repeat finds a certificate that an earlier release
  saved under another id.
- The search always finds an arrangement or a reason to refuse. The groups, `supportable`, holds,
  `/lookalikes` and a refusal's orders and shortfall agree with slow, plain models.
- Replies give the kept certificate's id, terms and aliases, or after a separation each upload's
  own. An order has at most one share of a kept certificate, and a new one can't cite it twice.
- Confirming one of a buyer's orders confirms none of their others.
- Lists are cut into pages correctly. A buyer's pages, cursors and refusals, and their replies to a
  confirmation or a withdrawal, tell them nothing of other orders but whether their own fits. How
  long a reply takes is neither proved nor tested.
- A stored file's bytes come back, and a large reply is sent.
- The flow is quick on about 380 shapes of 10,000 to 30,000 orders. Another could still be slow.
- The rules hold through requests at the same time, crashes and disk faults.

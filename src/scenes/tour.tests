// One server's exact answers as each kind of request follows the last.
import server/scenarios { TestClient, anonymous, kill, start, wait }
import ../certificate { Kilograms }
import ./steps {
  Cast, SentSet, SentShare, Uploaded, by_id, confirmed, correct, expect_in_the_way, expect_kept,
  ids_at, is_in_force, log_in, pdf, separate, sets, shares, terms, unite, upload, with_cast,
}

with scenarios

const png: [u8] = [0x89, 'P', 'N', 'G', '\r', '\n', 0x1a, '\n', 0, 0, 0, 13, 'I', 'H', 'D', 'R']
const jpeg: [u8] = [0xff, 0xd8, 0xff, 0xe0, 0, 16, 'J', 'F', 'I', 'F', 0]

test "a tour of refusals, documents, unions, corrections, filters, look-alikes and sessions" {
  with_cast(cast => {
    (p, q) = (upload(cast.mill, "P-1"), upload(cast.mill, "Q-2", 300, file: png))
    try_the_order_of_refusals(cast, p)
    a = try_documents_after_a_union(cast, p, q)
    try_a_repeated_separation(cast, p, q, a)
    s = try_corrections_that_move_an_order(cast)
    try_filters_and_limits(cast)
    try_lookalikes(cast, p, s)
    try_logging_out(cast.bo)
  })
}

// A correction reads its body first, and a union or a separation reads it last.
fn try_the_order_of_refusals(cast: Cast, p: Uploaded) {
  Cast { audra, mill, .. } = cast
  asked = [(mill, p.certificate[..]), (audra, "unknown"), (audra, p.certificate)]
  expect asked.map(((client, id)) => client.put("/certificates/{id}/terms", `{}`).status())
    == [400, 400, 400]
  expect asked[..2].map(((client, id)) => correct(client, id, 1000).status()) == [403, 404]
  for action in ["unite", "separate"] {
    expect asked.map(((client, id)) => client.post("/certificates/{id}/{action}", `{}`).status())
      == [403, 404, 400]
  }
}

fn expect_document(reader: TestClient, path: Str, file: [u8], media_type: Str, name: Str) {
  reply = reader.get(path)
  expect reply.bytes() == file and reply.header("content-type") == media_type
  expect reply.header("content-disposition").contains("filename=\"{name}\"")
}

// Returns the path of an order on Q, which is now an alias of P.
fn try_documents_after_a_union(cast: Cast, p: Uploaded, q: Uploaded) -> Text {
  Cast { audra, mill, bo, .. } = cast
  a = confirmed(mill, bo, 100, [q])
  expect unite(audra, q.certificate, p.certificate).status() == 200
  evidence = bo.get(a)
  expect ids_at(evidence, "certificates") == [p.certificate]
  document = evidence.text_at("certificates.0.document")
  expect_document(bo, document, png, "image/png", "{q.certificate}.png")

  j = upload(mill, "J-3", 7, file: jpeg)
  expect_document(mill, "/uploads/{j.id}/document", jpeg, "image/jpeg", "{j.certificate}.jpeg")
  a
}

fn try_a_repeated_separation(cast: Cast, p: Uploaded, q: Uploaded, a: Str) {
  Cast { audra, bo, .. } = cast
  keyed = audra.with_header("idempotency-key", "first")
  first = separate(keyed, q.certificate, terms(450))
  expect_kept(first, q, "100.00", [])
  expect is_in_force(first, "450.00")

  expect unite(audra, q.certificate, p.certificate).status() == 200
  again = separate(keyed, q.certificate, terms(450))
  expect again.status() == 200 and again.body == first.body
  expect ids_at(bo.get(a), "certificates") == [p.certificate]

  kill()
  start([])
  last = separate(audra, q.certificate)
  expect last.status() == 200 and is_in_force(last, "450.00")
}

// Returns S, whose terms are still those that it was uploaded with.
fn try_corrections_that_move_an_order(cast: Cast) -> Uploaded {
  Cast { audra, loom, bo, .. } = cast
  (r, s) = (upload(loom, "R-4"), upload(loom, "S-5"))
  order = confirmed(loom, bo, 800, [r, s])
  expect shares(loom, order) == [SentShare { certificate: r.certificate, kilograms: 800 }]

  for kilograms in [500, 1000] {
    expect correct(audra, r.certificate, Kilograms(kilograms)).status() == 200
    expect shares(loom, order) == [
      SentShare { certificate: r.certificate, kilograms: 500 },
      SentShare { certificate: s.certificate, kilograms: 300 },
    ]
  }

  expect correct(audra, r.certificate, 1000, until: "2027-05-31").status() == 200
  expect shares(loom, order) == [SentShare { certificate: s.certificate, kilograms: 800 }]
  expect_in_the_way(correct(audra, s.certificate, 799.99), "0.01", [order])
  s
}

fn try_filters_and_limits(cast: Cast) {
  Cast { audra, mill, loom, .. } = cast
  (first, larger) = (upload(loom, "T-6", 50), upload(loom, "t6", 60))
  wait(1s)
  mills = upload(mill, "T 06", 50)

  filter = "/uploads?certificate={first.certificate}"
  expect ids_at(audra.get("{filter}&disputed=false"), "items") == [mills.id, first.id]
  expect ids_at(loom.get("{filter}&disputed=false"), "items") == [first.id]
  for reader in [audra, loom] {
    expect ids_at(reader.get("{filter}&disputed=true"), "items") == [larger.id]
  }

  unknown = audra.get("/uploads?certificate=unknown")
  expect unknown.status() == 200 and unknown.json_at("items") == "[]"
  for list in ["/uploads", "/orders"] {
    expect [1, 200, 0, 201].map(limit => audra.get("{list}?limit={limit}").status())
      == [200, 200, 400, 400]
  }
}

fn try_lookalikes(cast: Cast, p: Uploaded, s: Uploaded) {
  Cast { audra, mill, .. } = cast
  serials = [upload(mill, "TC-2027-008", 11), upload(mill, "TC-2027-8", 12)]
  towns = [
    upload(mill, "L-77", 13, issuer: "Łódź", file: pdf("from Łódź")),
    upload(mill, "L-77", 14, issuer: "Lodz", file: pdf("from Lodz")),
  ]

  for pair in [serials, towns] {
    expect pair.all(one => one.reply.json_at("is_repeat") == "false")
  }

  expect sets(audra) == [
    SentSet { reason: "terms", certificates: by_id([p, s]) },
    SentSet { reason: "digits", certificates: by_id(towns) },
  ]
}

fn try_logging_out(first: TestClient) {
  second = log_in(first.name)
  expect first.post("/logout", "").status() == 204
  expect [first, second].map(client => client.get("/orders").status()) == [401, 200]
  kill()
  start([])
  expect [first, second].map(client => client.get("/orders").status()) == [401, 200]
  expect anonymous().get("/healthz").status() == 200
}

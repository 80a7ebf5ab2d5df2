// The helpers that the scenes share: a server and its members, their requests, and ways to read the
// replies. A scene runs the real server on a simulated network, disk and clock.
import json
import server/scenarios { Reply, TestClient, anonymous, as_user, wait }
import ../certificate { Kilograms }
import ../main

// Starts a server whose first auditor is Audra.
pub fn with_server(scene: fn()) {
  scenarios.run(
    main.main,
    settings: ["AUDITOR_NAME=audra", "AUDITOR_PASSWORD=audra password"],
    scene,
  )
}

fn credentials(name: Str) -> Text { "name={name}&password={name}+password" }

pub fn sign_up(name: Str) -> TestClient {
  as_user(name).with_login(anonymous().post("/join", credentials(name), :form))
}

pub fn log_in(name: Str) -> TestClient {
  as_user(name).with_login(anonymous().post("/login", credentials(name), :form))
}

pub fn set_role(auditor: TestClient, name: Str, role: Str) -> Reply {
  auditor.put("/members/{name}/role", "\{\"role\":\"{role}\"}")
}

// Signs someone up, and has the auditor give them a role.
pub fn admit(auditor: TestClient, name: Str, role: Str) -> TestClient {
  client = sign_up(name)
  expect set_role(auditor, name, role).status() == 204
  client
}

// An auditor, two factories and two buyers.
pub data Cast {
  audra: TestClient,
  mill: TestClient,
  loom: TestClient,
  bo: TestClient,
  cy: TestClient,
}

pub fn with_cast(scene: fn(Cast)) {
  with_server(() => {
    audra = log_in("audra")
    (mill, loom) = (admit(audra, "mill", "factory"), admit(audra, "loom", "factory"))
    scene(Cast {
      audra,
      mill,
      loom,
      bo: admit(audra, "bo", "buyer"),
      cy: admit(audra, "cy", "buyer"),
    })
  })
}

// Starts a server on a data folder that an earlier release wrote. The scene is given an auditor, a
// factory and a buyer. They're new members, because a scene can't check a password that a real
// server hashed.
pub fn with_saved_data(saved: [(Str, [u8])], scene: fn(TestClient, TestClient, TestClient)) {
  paths = saved.map(((name, _)) => "data/{name}")
  files = List.filled_by(paths.size, i => (paths[i][..], saved[i].1[..]))
  settings = ["AUDITOR_NAME=alex", "AUDITOR_PASSWORD=alex password"]
  scenarios.run(main.main, settings: settings, files: files, () => {
    alex = log_in("alex")
    scene(alex, admit(alex, "gin", "factory"), admit(alex, "di", "buyer"))
  })
}

pub fn pdf(text: Str) -> Text { "%PDF-1.7\n{text}\n%%EOF\n" }

const first_day = "2027-01-01"
const last_day = "2027-12-31"
const order_day = "2027-06-01"

// Sends a certificate. Unless it's given a file, that's the factory's own scan of the number.
pub fn post_upload(
  factory: TestClient,
  number: Str,
  kilograms: Kilograms = 1000,
  issuer: Str = "CU",
  file: [u8]? = none,
  from: Str = first_day,
  until: Str = last_day,
) -> Reply {
  labels = "issuer={issuer.percent_encode()}&number={number.percent_encode()}"
  stated = "kilograms={typed(kilograms)}&valid_from={from}&valid_until={until}"
  scan = pdf("{factory.name}'s scan of {number}")
  factory.call_with_bytes("POST", "/uploads?{labels}&{stated}", file else scan.bytes)
}

// An upload's id, its certificate's as it was then, and the reply that they came in.
pub data Uploaded { id: Text, certificate: Text, reply: Reply }

// Like `post_upload`, for one that has to be accepted.
pub fn upload(
  factory: TestClient,
  number: Str,
  kilograms: Kilograms = 1000,
  issuer: Str = "CU",
  file: [u8]? = none,
  from: Str = first_day,
  until: Str = last_day,
) -> Uploaded {
  reply = post_upload(factory, number, kilograms, issuer, file, from, until)
  expect reply.status() == 201
  Uploaded { id: reply.text_at("id"), certificate: reply.text_at("certificate"), reply }
}

// A weight as someone would type it, so a whole one has no decimal places.
fn typed(kilograms: Kilograms) -> Text { kilograms.text().trim_suffix(".00") }

pub fn post_order(
  factory: TestClient,
  buyer: Str,
  kilograms: Kilograms,
  cited: [Uploaded],
  date: Str = order_day,
  name: Str? = none,
) -> Reply {
  order = json.object()
    .put("buyer", buyer)
    .put("name", name else "shirts for {buyer}")
    .raw("kilograms", typed(kilograms))
    .put("date", date)
    .put("uploads", cited.map(one => one.id))
  factory.post("/orders", order.finish())
}

// Places an order, and returns its path.
pub fn place(
  factory: TestClient,
  buyer: TestClient,
  kilograms: Kilograms,
  cited: [Uploaded],
  date: Str = order_day,
) -> Text {
  "/orders/{post_order(factory, buyer.name, kilograms, cited, date).text_at("id")}"
}

pub fn confirm(buyer: TestClient, order: Str) -> Reply { buyer.post("{order}/confirm", "") }

// Places and confirms an order, a second after the last one, and returns its path.
pub fn confirmed(
  factory: TestClient,
  buyer: TestClient,
  kilograms: Kilograms,
  cited: [Uploaded],
) -> Text {
  wait(1s)
  order = place(factory, buyer, kilograms, cited)
  expect confirm(buyer, order).status() == 200
  order
}

pub fn revoke(auditor: TestClient, order: Str) -> Reply { auditor.post("{order}/revoke", "") }

// The body of a correction or a separation.
pub fn terms(kilograms: Kilograms, from: Str = first_day, until: Str = last_day) -> Text {
  json.object()
    .raw("kilograms", typed(kilograms))
    .put("valid_from", from)
    .put("valid_until", until)
    .finish()
}

pub fn correct(
  auditor: TestClient,
  certificate: Str,
  kilograms: Kilograms,
  from: Str = first_day,
  until: Str = last_day,
) -> Reply {
  auditor.put("/certificates/{certificate}/terms", terms(kilograms, from, until))
}

pub fn unite(auditor: TestClient, certificate: Str, into: Str) -> Reply {
  auditor.post("/certificates/{certificate}/unite", json.object().put("into", into).finish())
}

pub fn separate(auditor: TestClient, certificate: Str, body: Str = "") -> Reply {
  auditor.post("/certificates/{certificate}/separate", body)
}

// Follows the cursors through a client's list of orders, and returns each page's reply.
pub fn pages(client: TestClient, limit: Int) -> List<Reply> {
  var replies = List<Reply>(), from = ""
  loop {
    reply = client.get("/orders?limit={limit}&from={from}")
    replies.push(reply)
    if reply.json_at("next") == "null" { return replies }
    from = reply.text_at("next")
  }
}

pub fn is_refused(reply: Reply, status: Int, code: Str) -> Bool {
  reply.status() == status and reply.text_at("error") == code
}

pub data SentId is json.Json { id: Text }
pub data SentShare is json.Json { certificate: Text, kilograms: Kilograms }
pub data SentSet is json.Json { reason: Text, certificates: List<SentId> }

pub fn sets(auditor: TestClient) -> List<SentSet> {
  json.decode<List<SentSet>>(auditor.get("/lookalikes").json_at("sets"))
}

pub fn shares(reader: TestClient, order: Str) -> List<SentShare> {
  json.decode<List<SentShare>>(reader.get("{order}/support").json_at("shares"))
}

pub fn is_in_force(reply: Reply, kilograms: Str) -> Bool {
  reply.json_at("in_force.kilograms") == kilograms
}

pub fn by_id(uploads: [Uploaded]) -> List<SentId> {
  uploads.map(one => one.certificate).sorted().map(id => SentId { id })
}

// Expects a refusal that names these orders, in this order.
pub fn expect_in_the_way(reply: Reply, shortfall: Str, orders: [Text]) {
  expect is_refused(reply, 409, "unsupported") and reply.json_at("shortfall") == shortfall
  expect orders_at(reply, "orders") == orders
}

pub fn ids_at(reply: Reply, path: Str) -> List<Text> {
  json.decode<List<SentId>>(reply.json_at(path)).map(item => item.id)
}

// The paths of the orders in one of a reply's lists.
pub fn orders_at(reply: Reply, path: Str) -> List<Text> {
  ids_at(reply, path).map(id => "/orders/{id}")
}

pub fn expect_kept(reply: Reply, kept: Uploaded, allocated: Str, aliases: [Uploaded]) {
  expect reply.status() == 200 and reply.text_at("id") == kept.certificate
  expect reply.json_at("allocated") == allocated
  expect ids_at(reply, "aliases") == aliases.map(alias => alias.certificate).sorted()
}

pub fn is_repeat_of(sent: Uploaded, kept: Uploaded) -> Bool {
  sent.reply.json_at("is_repeat") == "true" and sent.certificate == kept.certificate
}

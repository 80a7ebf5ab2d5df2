// Steps that the scenes of unions and separations share.
import json
import server/scenarios { Reply, TestClient, wait }
import ../certificate { Kilograms }
import ./steps { all_year, confirm, is_refused, pdf, place, post_upload, upload }

// An upload's id, and its certificate's as it was then.
pub data Scan { upload: Text, certificate: Text }

pub fn scan_in(reply: Reply) -> Scan {
  Scan { upload: reply.text_at("id"), certificate: reply.text_at("certificate") }
}

pub fn scan(factory: TestClient, number: Str, kilograms: Int = 1000) -> Scan {
  scan_in(upload(factory, number, kilograms))
}

// Sends a file as a certificate for all of 2027.
pub fn send(
  factory: TestClient,
  issuer: Str,
  number: Str,
  file: Str,
  kilograms: Int = 1000,
) -> Reply {
  labels = "issuer={issuer.percent_encode()}&number={number.percent_encode()}"
  post_upload(factory, "{labels}&kilograms={kilograms}&{all_year}", pdf(file))
}

// Places and confirms an order, a second after the last one, and returns its path.
pub fn confirmed(factory: TestClient, buyer: TestClient, kilograms: Int, scans: [Scan]) -> Text {
  wait(1s)
  order = place(factory, buyer, kilograms, scans.map(cited => cited.upload))
  expect confirm(buyer, order).status() == 200
  order
}

pub data SentId is json.Json { id: Text }
pub data SentShare is json.Json { certificate: Text, kilograms: Kilograms }
pub data SentSet is json.Json { reason: Text, certificates: List<SentId> }

pub fn sets(auditor: TestClient) -> List<SentSet> {
  json.decode<List<SentSet>>(auditor.get("/lookalikes").json_at("sets"))
}

pub fn shares(reader: TestClient, order: Str) -> List<SentShare> {
  json.decode<List<SentShare>>(reader.get("{order}/support").json_at("shares"))
}

pub fn is_in_force(reply: Reply, kilograms: Str) -> Bool {
  reply.json_at("in_force.kilograms") == kilograms
}

pub fn by_id(scans: [Scan]) -> List<SentId> {
  scans.map(one => one.certificate).sorted().map(id => SentId { id })
}

// Expects a refusal that names these orders, in this order.
pub fn expect_in_the_way(reply: Reply, shortfall: Str, orders: [Text]) {
  expect is_refused(reply, 409, "unsupported") and reply.json_at("shortfall") == shortfall
  expect ids_at(reply, "orders").map(id => "/orders/{id}") == orders
}

pub fn ids_at(reply: Reply, path: Str) -> List<Text> {
  json.decode<List<SentId>>(reply.json_at(path)).map(item => item.id)
}

pub fn expect_kept(reply: Reply, kept: Scan, allocated: Str, aliases: [Scan]) {
  expect reply.status() == 200 and reply.text_at("id") == kept.certificate
  expect reply.json_at("allocated") == allocated
  expect ids_at(reply, "aliases") == aliases.map(alias => alias.certificate).sorted()
}

pub fn is_repeat_of(reply: Reply, kept: Scan) -> Bool {
  reply.json_at("is_repeat") == "true" and reply.text_at("certificate") == kept.certificate
}

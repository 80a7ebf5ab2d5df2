import json
import server/scenarios { Reply, TestClient, wait }
import ./steps { Cast, all_year, confirm, pdf, place, post_upload, upload, with_cast }

with scenarios

// An upload's id, and its certificate's as it was then.
data Scan { upload: Text, certificate: Text }

fn scan_in(reply: Reply) -> Scan {
  Scan { upload: reply.text_at("id"), certificate: reply.text_at("certificate") }
}

fn scan(factory: TestClient, number: Str, kilograms: Int = 1000) -> Scan {
  scan_in(upload(factory, number, kilograms))
}

// Sends a file as a certificate for all of 2027.
fn send(factory: TestClient, issuer: Str, number: Str, file: Str, kilograms: Int = 1000) -> Reply {
  labels = "issuer={issuer.percent_encode()}&number={number.percent_encode()}"
  post_upload(factory, "{labels}&kilograms={kilograms}&{all_year}", pdf(file))
}

// Places and confirms an order, a second after the last one, and returns its path.
fn confirmed(factory: TestClient, buyer: TestClient, kilograms: Int, scans: [Scan]) -> Text {
  wait(1s)
  order = place(factory, buyer, kilograms, scans.map(cited => cited.upload))
  expect confirm(buyer, order).status() == 200
  order
}

data SentId is json.Json { id: Text }
data SentSet is json.Json { reason: Text, certificates: List<SentId> }

fn sets(auditor: TestClient) -> List<SentSet> {
  json.decode<List<SentSet>>(auditor.get("/lookalikes").json_at("sets"))
}

fn by_id(scans: [Scan]) -> List<SentId> {
  scans.map(one => one.certificate).sorted().map(id => SentId { id })
}

// One ton under three names, with a confirmed order on each.
data Stretched { p: Scan, q: Scan, r: Scan, a: Text, b: Text, c: Text }

fn stretch(cast: Cast) -> Stretched {
  Cast { mill, loom, bo, cy, .. } = cast
  p = scan(mill, "TC-5512")
  _ = (scan(mill, "TC", 5), scan(mill, "Lot", 6))
  q = scan_in(send(loom, "CU Ltd", "No. 05512", "Q's file"))
  r = scan_in(send(loom, "CU", "TC-55I2", "R's file"))
  (a, b) = (confirmed(mill, bo, 600, [p]), confirmed(loom, cy, 600, [q]))
  Stretched { p, q, r, a, b, c: confirmed(loom, bo, 300, [r]) }
}

test "an auditor finds one ton under three names" {
  with_cast(cast => {
    Cast { audra, mill, bo, .. } = cast
    expect audra.get("/lookalikes").body == `{"sets":[]}`
    Stretched { p, q, r, .. } = stretch(cast)
    expect sets(audra) == [
      SentSet { reason: "terms", certificates: by_id([p, q, r]) },
      SentSet { reason: "digits", certificates: by_id([p, q]) },
    ]

    expect audra.get("/lookalikes").json_at("sets.1.certificates.0.allocated") == "600.00"
    for outsider in [bo, mill] { expect outsider.get("/lookalikes").status() == 403 }
  })
}

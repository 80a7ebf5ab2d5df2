// Tries the built server at its largest sizes. Each step builds on what the last one left.
import exec
import tasks
import web
import ./helpers/driver {
  Cast, Uploaded, admit_cast, certify, confirm, correct, place, revoke, separate, start, stop,
  unite,
}

const max_document_bytes = 10_000_000
const max_citations = 50
const alias_count = 1000

// There are this many orders of 1 kg, and each of the 50 certificates could support them all.
const small_orders = 10_000

// What's left of the 50 once the small orders and the large one are confirmed.
const spare_kilograms = small_orders * (max_citations - 2)

fn main() {
  var server = start()
  cast = admit_cast()
  cited = upload_all(cast.mill)
  large = try_confirming(cast, cited)

  _ = exec.stop(server, :kill, 0s)
  server = start()
  try_the_largest_document(cast, large, cited[0])
  try_the_report(cast, cited)

  rest = place(cast.mill, spare_kilograms, ids_of(cited))
  confirm(cast.bo, rest)
  try_correcting(cast, cited[1].certificate, to_revoke: large)
  kept = try_uniting(cast, cited, rest)
  try_many_aliases(cast, kept)
  try_separating(cast, cited, kept)
  stop(edit server)
}

fn largest_document() -> Text { "%PDF-1.7\n".pad_end(max_document_bytes, '.') }

// As many certificates as an order may cite. The first has the largest document.
fn upload_all(mill: web.Client) -> List<Uploaded> {
  var cited: List<Uploaded> = [certify(mill, "CU", "0", small_orders, file: largest_document())]
  for number in 1..max_citations { cited.push(certify(mill, "CU", "{number}", small_orders)) }
  cited
}

fn ids_of(uploads: [Uploaded]) -> List<Text> { uploads.map(upload => upload.id) }

fn expect_in_the_way(refusal: web.Response, order_count: Int) {
  if refusal.json().at("orders").items().count() != order_count { panic("a refusal is wrong") }
}

// The small orders fill the first certificate, and then a large one moves them all off it. Returns
// the large one.
fn try_confirming(cast: Cast, cited: [Uploaded]) -> Text {
  Cast { mill, bo, .. } = cast
  uploads = ids_of(cited)
  _ = tasks.map_index(10, _ => {
    for _ in 0..small_orders / 10 { confirm(bo, place(mill, 1, uploads)) }
  })

  large = place(mill, small_orders, uploads[..1])
  confirm(bo, large)
  large
}

// After a crash, this shows that the order and its document are really on the disk.
fn try_the_largest_document(cast: Cast, order: Str, upload: Uploaded) {
  if cast.bo.get("/orders/{order}/documents/{upload.id}").body != largest_document().bytes {
    panic("the document is damaged")
  }
}

// One kilogram more than is left is refused, and puts every order in one group.
fn try_the_report(cast: Cast, cited: [Uploaded]) {
  Cast { auditor, mill, bo } = cast
  confirm(bo, place(mill, spare_kilograms + 1, ids_of(cited)), status: 409)
  report = auditor.get("/overclaims").json()
  if report.at("shortfall").float() != 1.0
      or report.at("groups").item(0).at("orders").items().count() != small_orders + 2 {
    panic("the report is wrong")
  }
}

// With all the cotton confirmed, every order is in a correction's way until one is revoked.
fn try_correcting(cast: Cast, certificate: Str, to_revoke: Str) {
  expect_in_the_way(correct(cast.auditor, certificate, 1, status: 409), small_orders + 2)
  revoke(cast.auditor, to_revoke)
  _ = correct(cast.auditor, certificate, 1)
}

// A union with no room names every order. With room, it moves every share of its alias. Returns the
// certificate that all 50 are united into, which `order` then draws on alone.
fn try_uniting(cast: Cast, cited: [Uploaded], order: Str) -> Text {
  Cast { auditor, mill, .. } = cast
  refusal = unite(auditor, cited[0].certificate, cited[1].certificate, status: 409)
  expect_in_the_way(refusal, small_orders + 1)

  kept = certify(mill, "Kept", "999", small_orders * max_citations).certificate
  for alias in cited { _ = unite(auditor, alias.certificate, kept) }
  support = auditor.get("/orders/{order}/support").json()
  if support.at("shares").items().count() != 1 { panic("an alias still has shares") }
  kept
}

// Each alias's number matches another certificate, so the kept one is shown, with all its aliases,
// in as many sets as it has aliases.
fn try_many_aliases(cast: Cast, kept: Str) {
  Cast { auditor, mill, .. } = cast
  _ = tasks.map_index(10, part => {
    for at in part..alias_count by 10 {
      _ = unite(auditor, certify(mill, "Alias", "{1000 + at}", 1).certificate, kept)
      _ = certify(mill, "Other", "{1000 + at}", 1 + at)
    }
  })

  listed = auditor.request("/lookalikes", web.Request { max_body: 1 << 30 })
  reasons = listed.json().at("sets").items().map(set => set.at("reason").text())
  if reasons.count(reason => reason == "digits") != alias_count {
    panic("the look-alikes are wrong")
  }
}

// Nothing has to move until the last of the 50 leaves. With a kilogram more confirmed than they
// have of their own, every order is in its way. Without, it moves them all.
fn try_separating(cast: Cast, cited: [Uploaded], kept: Str) {
  Cast { auditor, mill, bo } = cast
  extra = place(mill, 2, [certify(mill, "CU", "0", small_orders * max_citations).id])
  confirm(bo, extra)
  for alias in cited[1..] { _ = separate(auditor, alias.certificate) }

  last = cited[0].certificate
  expect_in_the_way(separate(auditor, last, status: 409), small_orders + 2)
  revoke(auditor, extra)
  _ = separate(auditor, last)
  if separate(auditor, kept).json().at("allocated").float() != 0.0 {
    panic("the kept certificate still has shares")
  }
}

// Tries the built server at its largest sizes.
import exec
import json
import tasks
import web
import ./driver { Created, admit, certify, client, confirm, place, start, stop, unite }

const max_document_bytes = 10_000_000
const max_citations = 50
const small_orders = 10_000
const alias_count = 1000

fn document(number: Int, size: Int) -> Text { "%PDF-1.7\n{number}".pad_end(size, '.') }

fn upload(factory: web.Client, number: Int, size: Int, kilograms: Int = small_orders) -> Text {
  path: Url = "/uploads?issuer=CU&number={number}&kilograms={kilograms}&valid_from=2027-01-01&valid_until=2027-12-31"
  factory.post(path, :bytes("application/pdf", document(number, size))).parse_json<Created>().id
}

fn separate(auditor: web.Client, alias: Str) -> web.Response {
  :response(reply) = auditor.send("/certificates/{alias}/separate", web.Request { method: "POST" })
    else panic("the separation got no reply")
  reply
}

// Each alias's number matches another certificate, so the kept one is shown, with all its aliases,
// in as many sets as it has aliases.
fn try_many_aliases(auditor: web.Client, factory: web.Client, kept: Str) {
  _ = tasks.map_index(10, part => {
    for at in part..alias_count by 10 {
      unite(auditor, certify(factory, "Alias", "{1000 + at}", 1).certificate, kept)
      _ = certify(factory, "Other", "{1000 + at}", 1 + at)
    }
  })

  listed = auditor.request("/lookalikes", web.Request { max_body: 1 << 30 })
  reasons = listed.json().at("sets").items().map(set => set.at("reason").text())
  if reasons.count(reason => reason == "digits") != alias_count {
    panic("the look-alikes are wrong")
  }
}

fn main() {
  var server = start()
  auditor = client("/login", "audra")
  (factory, buyer) = (admit(auditor, "mill", "factory"), admit(auditor, "bo", "buyer"))

  var uploads: List<Text> = [upload(factory, 0, max_document_bytes)]
  for number in 1..max_citations { uploads.push(upload(factory, number, 100)) }

  // The small orders fill the first certificate, and then a large one moves them all off it.
  _ = tasks.map_index(10, _ => {
    for _ in 0..small_orders / 10 { confirm(buyer, place(factory, 1, uploads)) }
  })

  large = place(factory, small_orders, uploads[..1])
  confirm(buyer, large)

  // It's all really on the disk.
  _ = exec.stop(server, :kill, 0s)
  server = start()
  if buyer.get("/orders/{large}/documents/{uploads[0]}").body
      != document(0, max_document_bytes).bytes {
    panic("the document is damaged")
  }

  // One kilogram more than is left puts every order in one group.
  too_much = place(factory, small_orders * (max_citations - 2) + 1, uploads)
  refusal = buyer.send("/orders/{too_much}/confirm", web.Request { method: "POST" })
  if refusal is not :response(web.Response { status: 409, .. }) {
    panic("an order was confirmed beyond its certificates")
  }

  report = auditor.get("/overclaims").json()
  if report.at("shortfall").float() != 1.0
      or report.at("groups").item(0).at("orders").items().count() != small_orders + 2 {
    panic("the report is wrong")
  }

  // With all the cotton confirmed, every order is in a correction's way until one is revoked.
  rest = place(factory, small_orders * (max_citations - 2), uploads)
  confirm(buyer, rest)
  second = auditor.get("/orders/{rest}").json().at("certificates").item(1).at("id").text()
  terms = `{"kilograms":1,"valid_from":"2027-01-01","valid_until":"2027-12-31"}`
  correction = web.Request { method: "PUT", body: :json(terms) }
  :response(refused) = auditor.send("/certificates/{second}/terms", correction)
    else panic("the correction got no reply")
  in_the_way = refused.json().at("orders").items().count()
  if refused.status != 409 or in_the_way != small_orders + 2 { panic("the refusal is wrong") }

  _ = auditor.post("/orders/{large}/revoke", :empty)
  _ = auditor.request("/certificates/{second}/terms", correction)

  // A union with no room names every order. With room, it moves all that its alias held.
  first = auditor.get("/orders/{rest}").json().at("certificates").item(0).at("id").text()
  union = web.Request { method: "POST", body: :json(json.object().put("into", second).finish()) }
  :response(no_room) =
    auditor.send("/certificates/{first}/unite", union) else panic("the union got no reply")
  if no_room.status != 409 or no_room.json().at("orders").items().count() != small_orders + 1 {
    panic("the union's refusal is wrong")
  }

  kept = certify(factory, "Kept", "999", small_orders * max_citations).certificate
  evidence = auditor.get("/orders/{rest}").json()
  aliases = evidence.at("certificates").items().map(cited => cited.at("id").text())
  for alias in aliases { unite(auditor, alias, kept) }

  shares = auditor.get("/orders/{rest}/support").json()
  if shares.at("shares").items().count() != 1 { panic("an alias still holds cotton") }
  try_many_aliases(auditor, factory, kept)

  // Nothing has to move until the last of the 50 leaves. With a kilogram more confirmed than they
  // have of their own, every order is in its way. Without, it moves them all.
  extra = place(factory, 2, [upload(factory, 0, 100, kilograms: small_orders * max_citations)])
  confirm(buyer, extra)
  for alias in aliases[1..] {
    if separate(auditor, alias).status != 200 { panic("a separation was refused") }
  }

  stuck = separate(auditor, first)
  if stuck.status != 409 or stuck.json().at("orders").items().count() != small_orders + 2 {
    panic("the separation's refusal is wrong")
  }

  _ = auditor.post("/orders/{extra}/revoke", :empty)
  if separate(auditor, first).status != 200
      or separate(auditor, kept).json().at("allocated").float() != 0.0 {
    panic("the kept certificate still holds cotton")
  }

  stop(edit server)
}

// Times the built server on ledgers whose orders are linked by slivers of cotton. Each gets a
// server of its own.
import error
import io
import json
import web
import ../test/driver { admit, certify, client, confirm, in_bulk, place, start, stop }

data Cast { auditor: web.Client, mill: web.Client, loom: web.Client, bo: web.Client }

fn with_cast(scene: fn(Cast) fails error.Error | json.Error) {
  var server = start()
  auditor = client("/login", "audra")
  (mill, loom) = (admit(auditor, "mill", "factory"), admit(auditor, "loom", "factory"))
  scene(Cast { auditor, mill, loom, bo: admit(auditor, "bo", "buyer") })
  stop(edit server)
  io.remove_tree("data")
}

// Returns a reply's JSON, which has to come in time and with this status.
fn ask(
  caller: web.Client,
  path: Url,
  request: web.Request,
  limit: Duration,
  status: Int = 200,
) -> json.Doc {
  began = Clock.monotonic()
  :response(reply) = caller.send(path, web.Request { ..request, timeout: limit })
    else panic("a reply didn't come in time")
  Log.line("{reply.status} in {Clock.monotonic() - began}")
  if reply.status != status { panic("a reply has the wrong status") }
  reply.json()
}

const get = web.Request {}
const post = web.Request { method: "POST" }

fn correct(auditor: web.Client, certificate: Str, kilograms: Int, limit: Duration) {
  terms = json.object().put("kilograms", kilograms).put("valid_from", "2027-01-01")
  body = terms.put("valid_until", "2027-12-31").finish()
  correction = web.Request { method: "PUT", body: :json(body) }
  _ = ask(auditor, "/certificates/{certificate}/terms", correction, limit)
}

fn try_shared_chain(cast: Cast, links: Int, is_confirmed: Bool) {
  Cast { auditor, mill, loom, bo } = cast
  hub = certify(mill, "CU", "SHARED", links)
  uploads = in_bulk(links + 1, number => certify(mill, "CU", "TC-{number}", 50_000).id)
  _ = in_bulk(links, link => {
    order = place(mill, 50_001, [uploads[link], hub.id, uploads[link + 1]])
    if is_confirmed { confirm(bo, order) }
  })

  _ = place(loom, 10_000, [certify(loom, "CU", "L-1", 1000).id])
  last = place(mill, links / 2, [hub.id])
  report = ask(auditor, "/overclaims", get, 10s)
  if report.at("groups").items().count() != 1 or report.at("shortfall").float() != 9000.0 {
    panic("the report is wrong")
  }

  if not is_confirmed { return }
  if ask(mill, "/orders/{last}/support", get, 10s).at("supportable").float() != F64(links / 2) {
    panic("the support is wrong")
  }

  correct(auditor, hub.certificate, links / 2, 10s)
  _ = ask(bo, "/orders/{last}/confirm", post, 10s)
}

fn try_runs_of_50(cast: Cast, size: Int, limit: Duration) {
  Cast { auditor, mill, bo, .. } = cast
  uploaded = in_bulk(size + 1, number => {
    certify(mill, "CU", "TC-{number}", if number < size { 1000 } else { 1_000_000 })
  })

  uploads = uploaded.map(one => one.id)
  _ = in_bulk(size, number => confirm(bo, place(mill, 1000, uploads[number..].first_items(50))))
  correct(auditor, uploaded[0].certificate, 1, limit)

  too_much = place(mill, 49_000, uploads[1..51])
  if ask(mill, "/orders/{too_much}/support", get, limit).at("supportable").float() != 48_001.0 {
    panic("the support is wrong")
  }

  _ = ask(bo, "/orders/{too_much}/confirm", post, limit, status: 409)
  _ = ask(bo, "/orders/{place(mill, 48_001, uploads[1..51])}/confirm", post, limit)
}

fn main() {
  with_cast(cast => try_shared_chain(cast, 80_000, is_confirmed: false))
  with_cast(cast => try_shared_chain(cast, 25_000, is_confirmed: true))
  with_cast(cast => try_runs_of_50(cast, 30_000, 10s))
  with_cast(cast => try_runs_of_50(cast, 99_000, 30s))
}

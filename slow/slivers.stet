// Times the built server on ledgers whose orders are linked by slivers of cotton. Each gets a
// server of its own.
import io
import web
import ../test/helpers/driver {
  Cast, admit, admit_cast, certify, confirm, correct, in_bulk, place, start, stop,
}

fn with_cast<E>(scene: fn(Cast) fails E) {
  var server = start()
  scene(admit_cast())
  stop(edit server)
  io.remove_tree("data")
}

// Takes a step whose reply has to come within the limit, and logs how long it took.
fn timed<T: Owned, E>(caller: web.Client, limit: Duration, step: fn(web.Client) -> T fails E) -> T {
  began = Clock.monotonic()
  outcome = step(web.Client { ..caller, timeout: limit })
  Log.line("answered in {Clock.monotonic() - began}")
  outcome
}

fn expect_supportable(factory: web.Client, order: Str, kilograms: Int, limit: Duration) {
  support = timed(factory, limit, caller => caller.get("/orders/{order}/support")).json()
  if support.at("supportable").float() != F64(kilograms) { panic("the support is wrong") }
}

fn try_shared_chain(cast: Cast, links: Int, is_confirmed: Bool) {
  Cast { auditor, mill, bo } = cast
  hub = certify(mill, "CU", "SHARED", links)
  uploads = in_bulk(links + 1, number => certify(mill, "CU", "TC-{number}", 50_000).id)
  _ = in_bulk(links, link => {
    order = place(mill, 50_001, [uploads[link], hub.id, uploads[link + 1]])
    if is_confirmed { confirm(bo, order) }
  })

  loom = admit(auditor, "loom", "factory")
  _ = place(loom, 10_000, [certify(loom, "CU", "L-1", 1000).id])
  last = place(mill, links / 2, [hub.id])
  report = timed(auditor, 10s, caller => caller.get("/overclaims")).json()
  if report.at("groups").items().count() != 1 or report.at("shortfall").float() != 9000.0 {
    panic("the report is wrong")
  }

  if not is_confirmed { return }
  expect_supportable(mill, last, links / 2, 10s)
  _ = timed(auditor, 10s, caller => correct(caller, hub.certificate, links / 2))
  timed(bo, 10s, caller => confirm(caller, last))
}

fn try_runs_of_50(cast: Cast, size: Int, limit: Duration) {
  Cast { auditor, mill, bo } = cast
  uploaded = in_bulk(size + 1, number => {
    certify(mill, "CU", "TC-{number}", if number < size { 1000 } else { 1_000_000 })
  })

  uploads = uploaded.map(one => one.id)
  _ = in_bulk(size, number => confirm(bo, place(mill, 1000, uploads[number..].first_items(50))))
  _ = timed(auditor, limit, caller => correct(caller, uploaded[0].certificate, 1))

  too_much = place(mill, 49_000, uploads[1..51])
  expect_supportable(mill, too_much, 48_001, limit)
  timed(bo, limit, caller => confirm(caller, too_much, status: 409))
  just_enough = place(mill, 48_001, uploads[1..51])
  timed(bo, limit, caller => confirm(caller, just_enough))
}

fn main() {
  with_cast(cast => try_shared_chain(cast, 80_000, is_confirmed: false))
  with_cast(cast => try_shared_chain(cast, 25_000, is_confirmed: true))
  with_cast(cast => try_runs_of_50(cast, 30_000, 10s))

  // This is the limit that README.md gives. On a slow or busy machine, its last step gets 422.
  with_cast(cast => try_runs_of_50(cast, 99_000, 30s))
}

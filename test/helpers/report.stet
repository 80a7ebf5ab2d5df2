// Fills the built server with overclaiming orders, and checks the auditors' report of them.
import json { Json }
import web
import ./driver { Cast, admit, admit_cast, certify, in_bulk, place, start, stop }

// JSON takes six bytes for each of these characters.
const padding = "\u{1}".repeat(190)

data Group is Json { shortfall: F64 }
data Report is Json { shortfall: F64, groups: List<Group> }

// Each order is a group by itself, with labels that are as long as can be.
pub fn try_report(factory_count: Int, orders_each: Int) {
  var server = start()
  Cast { auditor, .. } = admit_cast()
  for at in 0..factory_count {
    factory = admit(auditor, "mill{at}", "factory")
    _ = in_bulk(orders_each, number => {
      uploaded = certify(factory, "CU{padding}", "{at * orders_each + number}{padding}", 1)
      place(factory, 2, [uploaded.id], name: "x{padding}")
    })
  }

  whole = web.Request { max_body: 2 << 30, timeout: 60s }
  report = auditor.request("/overclaims", whole).parse_json<Report>()
  count = factory_count * orders_each
  if report.groups.size != count or report.shortfall != F64(count) { panic("the report is wrong") }
  stop(edit server)
}

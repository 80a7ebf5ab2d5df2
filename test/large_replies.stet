// Asks the built server for replies of over 100 MB.
import json { Json }
import web
import ./driver { admit, certify, client, in_bulk, place, start, stop }

const count = 50_000

// JSON takes six bytes for each of these characters.
const padding = "\u{1}".repeat(190)

data Group is Json { shortfall: F64 }
data Report is Json { shortfall: F64, groups: List<Group> }

fn main() {
  var server = start()
  auditor = client("/login", "audra")
  (mill, _) = (admit(auditor, "mill", "factory"), admit(auditor, "bo", "buyer"))
  _ = in_bulk(count, number => {
    filed = certify(mill, "CU{padding}", "{number}{padding}", 1)
    place(mill, 2, [filed.id], name: "x{padding}")
  })

  whole = web.Request { max_body: 1 << 30, timeout: 60s }
  report = auditor.request("/overclaims", whole).parse_json<Report>()
  if report.groups.size != count or report.shortfall != F64(count) { panic("the report is wrong") }
  stop(edit server)
}

// The flow's time and memory on large ledgers. The limits are several times what it needs.
import random { Rng }
import tasks
import ./ledger { Ledger }
import ./order { Order }
import ./overclaims
import ./samples

fn within(limits: tasks.Limits, work: fn() -> Bool) -> Bool {
  tasks.isolated(limits: limits, work) catch tasks.StopReport(report) { panic("stopped: {report}") }
}

// Orders are walked by id, and the routes make those at random.
fn new_id(edit rng: Rng) -> Text { "{rng.below(1 << 53)}" }

test "auditors get their report when each order spills over into the next certificate" {
  set_time_limit(120s)
  links = 20_000
  var ledger = Ledger(), rng = random.new(1)
  for link in 0..=links { ledger.register("{link}", "CU", "1", samples.terms(1000)) }
  for link in 0..links {
    order = samples.order(1000, ["{link}", "{link + 1}"])
    ledger.place(new_id(edit rng), Order { ..order, kilograms: 1000.01 })
  }

  expect within(tasks.Limits { cpu: :total(5s) }, () => overclaims.find(ledger).is_empty())
}

// Three factories at their quota have 15 million citations, and the route has 2 GiB. This is a
// fiftieth of each.
test "auditors get their report when factories cite all that they may" {
  set_time_limit(120s)
  var ledger = Ledger()
  for factory in 0..3 {
    cited = List.filled_by(50, number => "{factory}-{number}")
    for id in cited { ledger.register(id, "CU", "1", samples.terms(20)) }
    order = samples.order(1, cited.map(id => id[..]))
    for number in 0..2000 { ledger.place("{factory}-{number}", order) }
  }

  expect within(tasks.Limits { memory: (2 << 30) / 50 }, () => overclaims.find(ledger).size == 3)
}

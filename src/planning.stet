// Finds room for an order, by moving confirmed orders to their other certificates. It's not
// trusted: `State.rules` checks whatever it comes up with before that's saved.
import ./allocation { Allocation }
import ./certificate { Certificate, Kilograms, Terms }
import ./ledger { Ledger }
import ./pool { Pool }

// Confirmed orders hold too much of what's needed, however they're arranged.
pub data Unsupported {}

// The most that an order could be given while every confirmed order stays fully supported.
pub fn supportable(ledger: Ledger, order_id: Str) -> Kilograms {
  var pool = Pool()
  pool.add(ledger, order_id)
  fill(edit pool, ledger)
  pool.sharing.demands[0].wanted - pool.missing()
}

// New allocations that give some orders their whole weight. `certificates` has the ones that they
// draw on, as they were when the plan was made.
pub type Plan { moves: List<Move>, certificates: Map<Text, Certificate> }

data Move { order_id: Text, from: Allocation?, to: Allocation }

// Works out how to confirm an order, or fails with `Unsupported`. The search can be long, so this
// is apart from `confirm`, which other writers have to wait for.
pub fn plan_for(ledger: Ledger, order_id: Str) -> Plan {
  var pool = Pool()
  pool.add(ledger, order_id)
  solve(pool, ledger)
}

// Confirms an order by a plan that `plan_for` made for it earlier. If that's out of date, it plans
// again, and may fail with `Unsupported` and change nothing.
pub fn confirm(edit ledger: Ledger, order_id: Str, plan: Plan) {
  if plan.is_current(ledger) {
    plan.apply(edit ledger)
  } else {
    plan_for(ledger, order_id).apply(edit ledger)
  }
}

// Gives a certificate new terms and finds room again for the orders that hold it, or fails with
// `Unsupported` and leaves it as it was.
pub fn correct(edit ledger: Ledger, certificate_id: Str, terms: Terms) {
  previous = ledger.certificate(certificate_id).terms
  ledger.set_terms(certificate_id, terms)
  plan = solve(Pool.releasing(ledger, certificate_id), ledger) catch failure {
    ledger.set_terms(certificate_id, previous)
    fail failure
  }

  plan.apply(edit ledger)
}

// Most orders fit without moving anyone, so the pool grows only while something is missing. It
// grows by a factor, so all the rounds together cost little more than the last.
fn fill(edit pool: Pool, ledger: Ledger) {
  loop {
    _ = pool.maximize()
    if pool.missing() == 0 or not pool.widen(ledger, pool.order_ids.size * 8) { return }
  }
}

fn solve(take pool: Pool, ledger: Ledger) -> Plan {
  fill(edit pool, ledger)
  if pool.missing() > 0 { fail Unsupported {} }

  var plan = Plan { moves: [], certificates: Map() }
  for position, order_id in pool.order_ids {
    (from, to) = (ledger.all_allocations().get(order_id), pool.allocation_at(position))
    if from == to { continue }
    for share in to.shares {
      plan.certificates[share.certificate] = ledger.certificate(share.certificate)
    }

    plan.moves.push(Move { order_id, from, to })
  }

  plan
}

fn Plan.is_current(self, ledger: Ledger) -> Bool {
  @moves.all(move => ledger.all_allocations().get(move.order_id) == move.from)
    and @certificates.all((id, seen) => ledger.certificate(id) == seen)
}

fn Plan.apply(self, edit ledger: Ledger) {
  for move in @moves { ledger.allocate(move.order_id, move.to) }
}

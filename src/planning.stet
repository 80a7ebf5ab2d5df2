// Finds room for an order, by moving confirmed orders to their other certificates. It's not
// trusted: `State.rules` checks whatever it comes up with before that's saved.
import ./certificate { Kilograms, Terms }
import ./ledger { Ledger }
import ./pool { Pool }

// Confirmed orders hold too much of what's needed, however they're arranged.
pub data Unsupported {}

// The most that an order could be given while every confirmed order stays fully supported.
pub fn supportable(ledger: Ledger, order_id: Str) -> Kilograms {
  var pool = Pool()
  pool.add(ledger, order_id)
  fill(edit pool, ledger)
  pool.sharing.demands[0].wanted - pool.missing()
}

// Confirms an order, or fails with `Unsupported` and changes nothing.
pub fn confirm(edit ledger: Ledger, order_id: Str) {
  var pool = Pool()
  pool.add(ledger, order_id)
  settle(pool, edit ledger)
}

// Gives a certificate new terms and finds room again for the orders that hold it, or fails with
// `Unsupported` and leaves it as it was.
pub fn correct(edit ledger: Ledger, certificate_id: Str, terms: Terms) {
  previous = ledger.certificate(certificate_id).terms
  ledger.set_terms(certificate_id, terms)
  settle(Pool.releasing(ledger, certificate_id), edit ledger) catch failure {
    ledger.set_terms(certificate_id, previous)
    fail failure
  }
}

// Most orders fit without moving anyone, so the pool grows only while something is missing. It
// grows by a factor, so all the rounds together cost little more than the last.
fn fill(edit pool: Pool, ledger: Ledger) {
  loop {
    _ = pool.maximize()
    if pool.missing() == 0 or not pool.widen(ledger, pool.order_ids.size * 8) { return }
  }
}

// Saves an allocation that gives every order in the pool its whole weight, if there is one.
fn settle(take pool: Pool, edit ledger: Ledger) {
  fill(edit pool, ledger)
  if pool.missing() > 0 { fail Unsupported {} }

  for position, order_id in pool.order_ids {
    allocation = pool.allocation_at(position)
    if ledger.all_allocations().get(order_id) != allocation {
      ledger.allocate(order_id, allocation)
    }
  }
}

// Finds room for an order, by moving confirmed orders to their other certificates. It's not
// trusted: the ledger checks whatever it comes up with, before that's saved or anyone is refused.
import ./allocation { Allocation }
import ./certificate { Certificate, Kilograms, Terms }
import ./ledger { Ledger, Move, Tally }
import ./pool { Pool }

// Confirmed orders hold too much of what's needed, however they're arranged.
pub data Unsupported {}

// The confirmed orders that would claim more than exists after a correction, a union or a
// separation.
pub data Overclaimed { tally: Tally }

// The most that an order could be given while every confirmed order stays fully supported.
pub fn supportable(ledger: Ledger, order_id: Str) -> Kilograms {
  if ledger.is_revoked(order_id) { return 0 }
  var pool = Pool()
  pool.add(ledger, order_id)
  _ = fill(edit pool, ledger)
  pool.sharing.demands[0].wanted - pool.missing()
}

// Moves that give some orders their whole weight, and the rows that they depend on, as they were
// when the plan was made.
pub type Plan {
  moves: List<Move> = [],
  allocations: Map<Text, Allocation?> = Map(),
  certificates: Map<Text, Certificate> = Map(),
  aliases: Map<Text, Text> = Map(),  // what each one stood for
}

// Works out how to confirm an order, or fails with `Unsupported`. The search can be long, so this
// is apart from `confirm`, which other writers have to wait for.
pub fn plan_for(ledger: Ledger, order_id: Str) -> Plan {
  claim if fails { not ledger.can_confirm(order_id) }

  var pool = Pool()
  pool.add(ledger, order_id)
  if fill(edit pool, ledger) is some(rivals) {
    if not ledger.rules_out_order(order_id, rivals) { panic("the search gave up too soon") }
    fail Unsupported {}
  }

  plan_from(pool, ledger)
}

// Confirms an order by a plan that `plan_for` made for it earlier. If that's out of date, it plans
// again, and may fail with `Unsupported` and change nothing.
pub fn confirm(edit ledger: Ledger, order_id: Str, plan: Plan) {
  claim if (old ledger).is_sound() { succeeds == (old ledger).can_confirm(order_id) }
  claim if succeeds { ledger.is_confirmed(order_id) } else { identical(ledger, old ledger) }

  if plan.is_current(ledger) {
    ledger.rearrange(plan.moves)
  } else {
    ledger.rearrange(plan_for(ledger, order_id).moves)
  }

  if not ledger.is_confirmed(order_id) { panic("the plan left out its order") }
}

// Gives a certificate new terms and finds room again for the orders that hold it, or fails with
// `Overclaimed` and leaves it as it was.
pub fn correct(edit ledger: Ledger, certificate_id: Str, terms: Terms) {
  claim if (old ledger).is_sound() { succeeds == (old ledger).can_correct(certificate_id, terms) }
  claim if fails { identical(ledger, old ledger) }

  // The new weight or dates could rule out any share of it, so they're all given out again.
  moves = moves_for(ledger.as_if_corrected(certificate_id, terms), certificate_id, _ => true)
  ledger.correct(certificate_id, terms, moves)
}

// Makes one certificate an alias of another and finds room again for the orders that hold it, or
// fails with `Overclaimed` and leaves them apart.
pub fn unite(edit ledger: Ledger, alias: Str, kept: Str) {
  claim if (old ledger).is_sound() { succeeds == (old ledger).can_unite(alias, kept) }
  claim if succeeds {
    ledger.has_union(old ledger, alias, kept)
  } else {
    identical(ledger, old ledger)
  }

  claim every id: Text { ledger.status(id) == (old ledger).status(id) }

  // Every share of the alias has to move. The kept one's terms are the same, so its own can stay.
  moves = moves_for(ledger.as_if_united(alias, kept), alias, _ => true)
  ledger.unite(alias, kept, moves)
}

// Makes an alias a certificate of its own, with new terms if it's given any, and finds room again
// for the orders that drew on the kept one through it. Or it fails with `Overclaimed` and leaves
// them as they were.
pub fn separate(edit ledger: Ledger, alias: Str, terms: Terms? = none) {
  claim if (old ledger).is_sound() { succeeds == (old ledger).can_separate(alias, terms) }
  claim if succeeds {
    ledger.has_separation(old ledger, alias, terms)
  } else {
    identical(ledger, old ledger)
  }

  claim every id: Text { ledger.status(id) == (old ledger).status(id) }

  // The alias has no shares yet, and the kept one's terms are the same. So only the orders that no
  // longer cite the kept one have to move, which may be few of its many.
  (separated, kept) = (ledger.as_if_separated(alias, terms), ledger.kept_id(alias))
  union = Set.of(separated.aliases_of(kept) + [kept])
  moves = moves_for(separated, kept, order_id => not cites_any(separated, order_id, union))
  ledger.separate(alias, terms, moves)
}

fn cites_any(ledger: Ledger, order_id: Str, certificate_ids: Set<Text>) -> Bool {
  order = ledger.all_orders().get(order_id) else panic("only saved orders have shares")
  order.citations.any(cited => certificate_ids.has(cited.certificate))
}

// The moves that a correction, a union or a separation needs, or `Overclaimed` if none would do.
// `changed` is a copy of the ledger that has the change. The three differ only in which orders have
// to give back their shares of which certificate. Others move only to make room for those.
fn moves_for(changed: Ledger, certificate_id: Str, is_displaced: fn(Str) -> Bool) -> List<Move> {
  claim if fails { not changed.can_rearrange() }

  var pool = Pool.displaced(changed, certificate_id, is_displaced)
  if fill(edit pool, changed) is some(rivals) {
    tally = changed.overclaim_by(rivals) else panic("the search gave up too soon")
    fail Overclaimed { tally }
  }

  plan_from(pool, changed).moves
}

// Gives the pool's orders all that it can. If one is still short, returns the orders that together
// want more than there is.
//
// Most orders fit without moving anyone, so the pool grows only while something is missing. It
// grows by a factor, so all the rounds together cost little more than the last.
fn fill(edit pool: Pool, ledger: Ledger) -> Set<Text>? {
  loop {
    is_contested = pool.maximize()
    if pool.missing() == 0 { return none }
    if not pool.widen(ledger, pool.order_ids.size * 8) { return pool.orders_where(is_contested) }
  }
}

fn plan_from(pool: Pool, ledger: Ledger) -> Plan {
  var plan = Plan { aliases: pool.aliases }
  for position, order_id in pool.order_ids {
    (previous, allocation) = (ledger.all_allocations().get(order_id), pool.allocation_at(position))
    if previous == allocation { continue }
    for share in allocation.shares {
      plan.certificates[share.certificate] = ledger.certificate(share.certificate)
    }

    plan.allocations[order_id] = previous
    plan.moves.push(Move { order_id, allocation })
  }

  plan
}

fn Plan.is_current(self, ledger: Ledger) -> Bool {
  @allocations.all((id, seen) => ledger.all_allocations().get(id) == seen)
    and @certificates.all(
      (id, seen) => ledger.certificate(id) == seen and not ledger.aliases.has(id)
    )
    and @aliases.all((id, kept) => ledger.kept_id(id) == kept)
}

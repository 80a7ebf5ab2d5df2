// A working copy of some orders and the certificates that they're eligible for, to run the flow on.
// Confirmed orders that are outside the pool keep what they have.
import time { Date }
import ./allocation { Allocation, Share }
import ./certificate { Certificate, Kilograms, Weight }
import ./flow { Demand, Draw, Sharing }
import ./ledger { Ledger }

// An order's position in `order_ids` is that of its demand in `sharing`, and a certificate's in
// `certificates` is that of its supply. An alias has the supply of the certificate that was kept.
pub type Pool {
  pub readonly order_ids: List<Text> = [],
  pub readonly certificates: List<(Text, Certificate)> = [],
  pub readonly sharing: Sharing = Sharing {},
  pub readonly aliases: Map<Text, Text> = Map(),  // the kept id for each one that's been cited
  known_orders: Set<Text> = Set(),
  supplies: Map<Text, Size> = Map(),
  last_demands: List<Size?> = [],  // the latest to draw on each supply
}

pub fn Pool.new() -> Pool { Pool {} }

// A pool of the orders that have to look for room again after a change to a certificate, which the
// ledger already has. `is_displaced` picks them from those that have a share of it, and they give
// that share back. The others keep what they have.
pub fn Pool.displaced(ledger: Ledger, certificate_id: Str, is_displaced: fn(Str) -> Bool) -> Pool {
  var pool = Pool {}

  // An alias has no weight of its own, so what's given back to it is gone.
  supply = if ledger.aliases.has(certificate_id) {
    none
  } else {
    some(pool.add_supply(certificate_id, ledger.certificate(certificate_id)))
  }

  for holder in ledger.all_allocations().all_with_key(it => it.certificate, certificate_id) {
    if not is_displaced(holder.key()) { continue }
    pool.add(ledger, holder.key())
    released = supply else continue
    pool.sharing.spare[released] += holder.value().share_of(certificate_id)
    for edit draw in pool.sharing.demands[pool.order_ids.size - 1].draws {
      if draw.supply == released { draw.kilograms = 0 }
    }
  }

  pool
}

// Adds an order with what it holds now, unless it's already here. A share of a certificate that
// it isn't eligible for, such as an alias, is left out.
pub fn Pool.add(edit self, ledger: Ledger, order_id: Str) {
  if not @known_orders.add(order_id) { return }
  order = ledger.all_orders().get(order_id) else panic("only saved orders are pooled")
  allocation = ledger.all_allocations().get(order_id) else Allocation { shares: [] }

  position = @order_ids.size
  var draws = List<Draw>()
  for cited in order.citations {
    supply = @supply_for(ledger, cited.certificate, order.date) else continue

    // An order that cites two certificates that were united has just one draw on them.
    if replace(edit @last_demands[supply], position) == position { continue }
    draws.push(Draw { supply, kilograms: allocation.share_of(@certificates[supply].0) })
  }

  @order_ids.push(order_id)
  @sharing.demands.push(Demand { wanted: order.kilograms, draws })
}

// Returns the certificate's position, adding it if it's new, or none if it doesn't cover the date.
fn Pool.supply_for(edit self, ledger: Ledger, certificate_id: Str, date: Date) -> Size? {
  supply = try (@supplies.get(certificate_id) else @look_up(ledger, certificate_id, date))
  if @certificates[supply].1.terms.covers(date) { supply } else { none }
}

// Finds the supply for an id that's new to the pool. It adds none that doesn't cover the date.
fn Pool.look_up(edit self, ledger: Ledger, certificate_id: Str, date: Date) -> Size? {
  kept = ledger.kept_id(certificate_id)
  supply = @supplies.get(kept) else {
    certificate = ledger.certificate(kept)
    if not certificate.terms.covers(date) { return none }
    @add_supply(kept, certificate)
  }

  if kept != certificate_id { @aliases[certificate_id] = kept }
  @supplies[certificate_id] = supply
  supply
}

fn Pool.add_supply(edit self, certificate_id: Str, take certificate: Certificate) -> Size {
  supply = @certificates.size
  @supplies[certificate_id] = supply
  @last_demands.push(none)
  @sharing.spare.push(certificate.terms.kilograms - certificate.allocated)
  @certificates.push((certificate_id, certificate))
  supply
}

// Adds the confirmed orders that hold the pool's certificates, nearest first, until it has `size`
// orders. Returns false if there were none to add.
pub fn Pool.widen(edit self, ledger: Ledger, size: Int) -> Bool {
  size_before = @order_ids.size
  var supply = 0
  while supply < @certificates.size {
    certificate_id = copy @certificates[supply].0
    for holder in ledger.all_allocations().all_with_key(it => it.certificate, certificate_id) {
      @add(ledger, holder.key())
      if @order_ids.size >= size { return true }
    }

    supply += 1
  }

  @order_ids.size > size_before
}

// See `Sharing.maximize`.
pub fn Pool.maximize(edit self) -> List<Bool> { @sharing.maximize() }

// The ids of the orders that `maximize` marked.
pub fn Pool.orders_where(self, is_marked: [Bool]) -> Set<Text> {
  var ids = Set<Text>()
  for position, id in @order_ids {
    if is_marked[position] { ids.add(id) }
  }

  ids
}

pub fn Pool.missing(self) -> Kilograms { @sharing.demands.sum(demand => demand.missing()) }

pub fn Pool.allocation_at(self, position: Size) -> Allocation {
  shares = @sharing.demands[position].draws.filter(draw => draw.kilograms != 0).map(draw => {
    Share { certificate: @certificates[draw.supply].0, kilograms: Weight(draw.kilograms) }
  })

  Allocation { shares }
}

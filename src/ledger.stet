// The certificates, the orders that cite them, and what each confirmed order has been allocated.
// Only this module can edit them, so that each certificate's total stays right.
import server/store
import ./allocation { Allocation, Allocations, Share }
import ./certificate { Certificate, Kilograms, Label, Terms }
import ./order { Order, Orders }

pub type Ledger {
  pub readonly certificates: store.Table<Text, Certificate> = store.Table(),
  orders: Orders = store.Table(),
  allocations: Allocations = store.Table(),  // by order id, for confirmed orders only
}

pub Ledger is store.Tables

pub fn Ledger.new() -> Ledger { Ledger {} }

// All orders' shares of a certificate, added up afresh, in hundredths of a kilogram.
pub spec fn Ledger.drawn(self, certificate_id: Text) -> Int {
  @allocations.sum(allocation => units_of(allocation.shares, certificate_id))
}

spec fn units_of(shares: [Share], certificate_id: Text) -> Int {
  shares.sum(share => if share.certificate == certificate_id { share.kilograms.units } else { 0 })
}

spec fn Ledger.total(self, certificate_id: Text) -> Int {
  if @certificates.row(certificate_id) is some(certificate) {
    certificate.allocated.units
  } else {
    0
  }
}

// Each certificate's stored total is right, and nobody has a share of one that doesn't exist.
pub spec fn Ledger.is_balanced(self) -> Bool {
  every id: Text { @total(id) == @drawn(id) }
}

// These two have every buyer's rows, so package.stet says which modules may call them.
pub fn Ledger.all_orders(self) -> read Orders { @orders }

pub fn Ledger.all_allocations(self) -> read Allocations { @allocations }

pub fn Ledger.is_confirmed(self, order_id: Str) -> Bool { @allocations.has(order_id) }

// Returns a certificate that a saved row refers to.
pub fn Ledger.certificate(self, id: Str) -> Certificate {
  @certificates.get(id) else panic("a certificate is never removed")
}

// Adds a certificate, unless it's already known. A repeat changes nothing, whatever its terms.
pub fn Ledger.register(edit self, id: Str, issuer: Label, number: Label, terms: Terms) {
  claim if (old @certificates).row(id) is not none { identical(self, old self) }
  claim if (old self).is_balanced() { @is_balanced() }

  if not @certificates.has(id) {
    @certificates.insert(id, Certificate { issuer, number, terms })
  }
}

pub fn Ledger.set_terms(edit self, certificate_id: Str, terms: Terms) {
  claim if (old self).is_balanced() { @is_balanced() }

  @certificates.put(certificate_id, Certificate { ..@certificate(certificate_id), terms })
}

pub fn Ledger.place(edit self, id: Str, take order: Order) { @orders.insert(id, order) }

pub fn Ledger.withdraw(edit self, id: Str) { @orders.remove(id) }

// Confirms an order, or rearranges one that's already confirmed. This may overdraw a certificate
// until other orders have moved off it, and `State.rules` refuses a change that ends that way.
pub fn Ledger.allocate(edit self, order_id: Str, allocation: Allocation) {
  claim if (old self).is_balanced() { @is_balanced() }

  if @allocations.get(order_id) is some(previous) { @add_to_totals(previous.shares, sign: -1) }
  @add_to_totals(allocation.shares, sign: 1)
  @allocations.put(order_id, allocation)
}

fn Ledger.add_to_totals(edit self, shares: [Share], sign: Int) {
  claim every id: Text {
    @total(id) == (old self).total(id) + sign * units_of(shares, id)
  }

  for done, share in shares {
    invariant every id: Text {
      @total(id) == (old self).total(id) + sign * units_of(shares[..done], id)
    }

    var certificate = @certificate(share.certificate)
    certificate.allocated += share.kilograms * sign
    @certificates.put(share.certificate, certificate)
  }
}

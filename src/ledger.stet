// The certificates, the orders that cite them, and what each confirmed order has been allocated.
// Only this module can edit them, so that each certificate's total stays right.
import server/store
import ./allocation { Allocation, Allocations }
import ./certificate { Certificate, Kilograms, Label, Terms }
import ./order { Order, Orders }

pub type Ledger {
  pub readonly certificates: store.Table<Text, Certificate> = store.Table(),
  orders: Orders = store.Table(),
  allocations: Allocations = store.Table(),  // by order id, for confirmed orders only
}

pub Ledger is store.Tables

pub fn Ledger.new() -> Ledger { Ledger {} }

// These two have every buyer's rows, so package.stet says which modules may call them.
pub fn Ledger.all_orders(self) -> read Orders { @orders }

pub fn Ledger.all_allocations(self) -> read Allocations { @allocations }

pub fn Ledger.is_confirmed(self, order_id: Str) -> Bool { @allocations.has(order_id) }

// Returns a certificate that a saved row refers to.
pub fn Ledger.certificate(self, id: Str) -> Certificate {
  @certificates.get(id) else panic("a certificate is never removed")
}

// Adds a certificate, unless it's already known. A repeat changes nothing, whatever its terms.
pub fn Ledger.register(edit self, id: Str, issuer: Label, number: Label, terms: Terms) {
  claim if (old @certificates).row(id) is not none { identical(self, old self) }

  if not @certificates.has(id) {
    @certificates.insert(id, Certificate { issuer, number, terms })
  }
}

pub fn Ledger.set_terms(edit self, certificate_id: Str, terms: Terms) {
  @certificates.put(certificate_id, Certificate { ..@certificate(certificate_id), terms })
}

pub fn Ledger.place(edit self, id: Str, take order: Order) { @orders.insert(id, order) }

pub fn Ledger.withdraw(edit self, id: Str) { @orders.remove(id) }

// Confirms an order, or rearranges one that's already confirmed. This may overdraw a certificate
// until other orders have moved off it, and `State.rules` refuses a change that ends that way.
pub fn Ledger.allocate(edit self, order_id: Str, allocation: Allocation) {
  if @allocations.get(order_id) is some(previous) {
    for share in previous.shares { @add_to_total(share.certificate, -share.kilograms) }
  }

  for share in allocation.shares { @add_to_total(share.certificate, share.kilograms) }
  @allocations.put(order_id, allocation)
}

fn Ledger.add_to_total(edit self, certificate_id: Str, kilograms: Kilograms) {
  var certificate = @certificate(certificate_id)
  certificate.allocated += kilograms
  @certificates.put(certificate_id, certificate)
}

// The certificates and the orders that cite them. Only this module can edit them.
import server/store
import ./certificate { Certificate, Label, Terms }
import ./order { Order, Orders }

pub type Ledger {
  pub readonly certificates: store.Table<Text, Certificate> = store.Table(),
  orders: Orders = store.Table(),
}

pub Ledger is store.Tables

pub fn Ledger.new() -> Ledger { Ledger {} }

// Every buyer's orders. package.stet says which modules may call this.
pub fn Ledger.all_orders(self) -> read Orders { @orders }

// Returns a certificate that a saved row refers to.
pub fn Ledger.certificate(self, id: Str) -> Certificate {
  @certificates.get(id) else panic("a certificate is never removed")
}

// Adds a certificate, unless it's already known. A repeat changes nothing, whatever its terms.
pub fn Ledger.register(edit self, id: Str, issuer: Label, number: Label, terms: Terms) {
  claim if (old @certificates).row(id) is not none { identical(self, old self) }

  if not @certificates.has(id) {
    @certificates.insert(id, Certificate { issuer, number, terms })
  }
}

pub fn Ledger.place(edit self, id: Str, take order: Order) { @orders.insert(id, order) }

pub fn Ledger.withdraw(edit self, id: Str) { @orders.remove(id) }

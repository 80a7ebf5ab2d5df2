// An order for cotton goods, and the certificates that its factory cites for it.
import time { Date }
import server/store
import ./certificate { Weight }
import ./upload { Party, auditors }

pub type OrderName = Text
  where not it.is_blank() and it.size <= 200, "can't be blank, or over 200 bytes"

pub const max_citations = 50

// An order names one upload of each certificate, so its buyer sees no copy that was made for
// another order. `certificate` is the upload's, which may be an alias.
pub data Citation { certificate: Text, upload: Text }

pub data Order {
  factory: Party,
  buyer: Party,
  name: OrderName,
  kilograms: Weight,
  date: Date,
  citations: List<Citation>,
  placed_at: Moment,
}

// Buyers have an index of their own. In `reader`, one who used to be a factory would be walked past
// other buyers' orders.
pub data OrderIndexes {
  buyer: store.Index<(Text, Moment)>,
  reader: store.Index<(Text, Moment)>,
  factory: store.Index<Text>,
}

pub OrderIndexes is store.Indexes<Text, Order> {
  fn add_keys(edit self, _id: Text, order: Order) {
    @buyer.add((order.buyer.id, order.placed_at))
    @reader.add((order.factory.id, order.placed_at))
    @reader.add((auditors, order.placed_at))
    @factory.add(order.factory.id)
  }
}

pub type Orders = store.Table<Text, Order, store.InMemory, OrderIndexes>

// A pending order is confirmed by its buyer, and a confirmed one is revoked by an auditor, for
// good.
pub type Status = pending | confirmed | revoked

pub data Revocation {}
pub type Revocations = store.Table<Text, Revocation>

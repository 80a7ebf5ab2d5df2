// The kilograms that support a confirmed order.
import server/store
import ./certificate { Kilograms, Weight }

pub data Share { certificate: Text, kilograms: Weight }
pub data Allocation { shares: List<Share> }

pub fn Allocation.share_of(self, certificate: Str) -> Kilograms {
  @shares.sum(share => if share.certificate == certificate {
    share.kilograms
  } else {
    Kilograms(0)
  })
}

pub data AllocationIndexes { certificate: store.Index<Text> }

pub AllocationIndexes is store.Indexes<Text, Allocation> {
  fn add_keys(edit self, _order_id: Text, allocation: Allocation) {
    claim every key: Text {
      @certificate.has(key)
        == ((old @certificate).has(key)
          or any share in allocation.shares { share.certificate == key })
    }

    for share in allocation.shares { @certificate.add(share.certificate) }
  }
}

pub type Allocations = store.Table<Text, Allocation, store.InMemory, AllocationIndexes>

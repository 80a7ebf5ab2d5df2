// The store cuts a list into pages, and no proof sees how. So this follows a buyer's cursors, in a
// world with other buyers' orders and in one without.
import ./order_routes { OrderView }
import ./paging { Page }
import ./samples
import ./upload { Party }

// Bo's id starts Bob's, and Bo has been a factory too. With so few times, orders often tie.
type Member = bo | bob | cy
type Second = Int where 0 <= it < 4
type Limit = Int where 1 <= it <= 3
type Fate = pending | confirmed | revoked | withdrawn
data Placed { buyer: Member, factory: Member, second: Second, fate: Fate }

fn state_with(orders: [Placed], keeps: fn(Placed) -> Bool) -> State {
  var state = State {}
  state.ledger.register("a", "CU", "a", samples.terms(1000))
  for number, placed in orders {
    if not keeps(placed) { continue }
    id = number.zero_pad(2)
    state.ledger.place(id, Order {
      ..samples.order(1, ["a"]),
      buyer: Party { id: placed.buyer.name, name: placed.buyer.name },
      factory: Party { id: placed.factory.name, name: placed.factory.name },
      placed_at: Moment.epoch() + 1s * placed.second,
    })

    match placed.fate {
      :pending => {}
      :confirmed => state.ledger.rearrange([samples.move(id, [("a", 1)])])
      :revoked => {
        state.ledger.rearrange([samples.move(id, [("a", 1)])])
        state.ledger.revoke(id)
      }
      :withdrawn => expect state.ledger.withdraw(id)
    }
  }

  state
}

fn pages(state: State, viewer: Viewer, limit: Limit) -> List<Page<OrderView>> {
  var found = List<Page<OrderView>>(), from = ""
  loop {
    page = order_routes.page_for(state, viewer, from, limit)
    found.push(page)
    from = page.next else return found
  }
}

test "a buyer's pages have each of their orders once, whatever becomes of others'" (
  orders: [Placed; 16],
  limit: Limit,
) {
  bo = Viewer { id: "bo", role: :buyer }
  (crowded, alone) = (state_with(orders, _ => true), state_with(orders, it => it.buyer is :bo))
  expect pages(crowded, bo, limit) == pages(alone, bo, limit)

  var own = List<(Int, Text)>()
  for number, placed in orders {
    if placed.buyer is :bo and placed.fate is not :withdrawn {
      own.push((placed.second, number.zero_pad(2)))
    }
  }

  listed = pages(crowded, bo, limit).flat_map(page => page.items)
  expect listed.map(item => item.id) == own.sorted().reversed().map(((_, id)) => id)

  // Someone else's cursor tells him nothing either.
  for other in [
    Viewer { id: "bob", role: :buyer },
    Viewer { id: "bo", role: :factory },
    Viewer { id: "audra", role: :auditor },
  ] {
    for from in pages(crowded, other, 1).filter_map(page => page.next) {
      expect order_routes.page_for(crowded, bo, from, limit)
        == order_routes.page_for(alone, bo, from, limit)
    }
  }
}

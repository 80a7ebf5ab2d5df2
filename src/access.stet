// Who may do what. Handlers don't test the caller themselves.
import error
import server/http
import server/store
import ./allocation { Share }
import ./order { Order }
import ./state { Role, State }
import ./upload { Upload, auditors }

// Who is asking, with the role that they have in the state being read or changed.
pub check Viewer { pub readonly id: Text, pub readonly role: Role }

pub type Action =
  | admit
  | upload
  | see_uploads
  | place_order
  | see_orders
  | withdraw_order
  | confirm_order
  | see_support
  | audit

table may(role: Role, action: Action) -> Bool {
  _                    | :see_orders                  => true
  :auditor or :factory | :see_uploads or :see_support => true
  :factory or :buyer   | :withdraw_order              => true
  :auditor             | :admit or :audit             => true
  :factory             | :upload or :place_order      => true
  :buyer               | :confirm_order               => true
  _                    | _                            => false
}

// Fails with 403 unless the caller's role allows the action.
pub fn permit(state: State, caller: http.SignedIn<Text>, action: Action) -> Viewer {
  claim if succeeds {
    result.id == caller.id and state.roles.row(caller.id) == result.role
  }

  role = state.roles.get(caller.id)
    else fail error.forbidden("an auditor has to give you a role first", code: "no_role")
  if not may(role, action) {
    fail error.forbidden("your role can't do that", code: "wrong_role")
  }

  Viewer { id: caller.id, role }
}

// The key that the viewer's rows have in a `reader` index.
pub fn Viewer.reader(self) -> Str {
  if @role is :auditor { auditors } else { @id }
}

// A buyer reaches an upload only through an order that cites it.
pub fn Viewer.sees_upload(self, upload: Upload) -> Bool {
  match @role {
    :auditor => true
    :factory => upload.factory.id == @id
    :buyer => false
  }
}

// Someone else's upload is none, as if it didn't exist.
pub fn find_upload(state: State, viewer: Viewer, id: Str) -> Upload? {
  upload = try state.uploads.get(id)
  if viewer.sees_upload(upload) { upload } else { none }
}

fn Viewer.sees_order(self, order: Order) -> Bool {
  match @role {
    :auditor => true
    :factory => order.factory.id == @id
    :buyer => order.buyer.id == @id
  }
}

// Someone else's order is none, as if it didn't exist.
pub fn find_order(state: State, viewer: Viewer, id: Str) -> Order? {
  claim if viewer.role is :buyer and result is some(order) { order.buyer.id == viewer.id }

  order = try state.ledger.all_orders().get(id)
  if viewer.sees_order(order) { order } else { none }
}

pub type OrderWalk = store.Iter<Text, Order, store.InMemory, store.ByIndex<(Text, Moment)>>

// The rows that the viewer's pages are cut from.
pub fn orders_for(state: State, viewer: Viewer) -> OrderWalk {
  orders = state.ledger.all_orders()
  if viewer.role is :buyer {
    return orders.all_by(it => it.buyer).under(viewer.id).reversed()
  }

  orders.all_by(it => it.reader).under(viewer.reader()).reversed()
}

// The viewer's orders with their ids, newest first.
pub fn page_of_orders(
  state: State,
  viewer: Viewer,
  from: Str,
  limit: Int,
) -> store.Page<(Text, Order)> {
  claim if viewer.role is :buyer {
    every item in result.items { item.1.buyer.id == viewer.id }
  }

  claim every (id, order) in result.items { state.ledger.all_orders().row(id) == order }

  newest_first = orders_for(state, viewer)
  newest_first.page<(Text, Order)>(from, limit, (id, order) => if viewer.sees_order(order) {
    some((id, order))
  } else {
    none
  })
}

// What each certificate gives an order. How it's split depends on other buyers' quantities.
pub fn shares_of(state: State, viewer: Viewer, order_id: Str) -> List<Share> {
  claim if viewer.role is :buyer { result.is_empty() }

  if not may(viewer.role, :see_support) or find_order(state, viewer, order_id) is none { return [] }
  state.ledger.all_allocations().get(order_id)?.shares else []
}

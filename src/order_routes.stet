// Placing, listing and withdrawing orders.
import error
import json { Json }
import time { Date }
import server/http { Created, Reply, Request, Response, SignedIn }
import server/saved_state
import server/verbs { Verbs }
import ./access { Viewer }
import ./certificate { Weight }
import ./ids
import ./order { Citation, Order, OrderName, max_citations }
import ./paging { Page, PageSize }
import ./state { database, State }
import ./upload { Party }

pub fn add_routes(edit router: http.Router<Text>) {
  router.write("POST /orders", place)
  router.read("GET /orders", list)
  router.write("DELETE /orders/:id", withdraw)
}

// Buyers are sent this, so it has nothing that depends on another order.
pub data OrderView is Json {
  id: Text,
  name: Text,
  factory: Text,
  buyer: Text,
  kilograms: Weight,
  date: Date,
  placed_at: Moment,
}

pub fn view(id: Str, order: Order) -> OrderView {
  OrderView {
    id,
    name: order.name,
    factory: order.factory.name,
    buyer: order.buyer.name,
    kilograms: order.kilograms,
    date: order.date,
    placed_at: order.placed_at,
  }
}

type UploadIds = List<Text> where 1 <= it.size <= max_citations, "must have 1 to 50 ids"

data NewOrder is Json {
  buyer: Text,
  name: OrderName,
  kilograms: Weight,
  date: Date,
  uploads: UploadIds,
}

fn place(caller: SignedIn<Text>, request: Request, new: NewOrder) -> Response {
  database.write(request, caller, (state, tx) => {
    viewer = access.permit(state, caller, :place_order)
    factory = error.found(tx.members.get(viewer.id))
    buyer = error.check_field("buyer", buyer_named(state, tx, new.buyer), "isn't a buyer's name")
    order = Order {
      factory: Party { id: factory.id, name: factory.name },
      buyer,
      name: new.name,
      kilograms: new.kilograms,
      date: new.date,
      citations: citations_of(state, viewer, new.uploads),
      placed_at: tx.now,
    }

    id = ids.random()
    state.ledger.place(id, order)
    Created(view(id, order)).respond()
  })
}

fn buyer_named(state: State, tx: saved_state.Tx, name: Str) -> Party? {
  member = try tx.members.by_name(name)
  if state.roles.get(member.id) == :buyer {
    Party { id: member.id, name: member.name }
  } else {
    none
  }
}

fn citations_of(state: State, factory: Viewer, upload_ids: [Text]) -> List<Citation> {
  var citations = List<Citation>()
  for id in upload_ids {
    upload = error.check_field(
      "uploads",
      access.find_upload(state, factory, id),
      "has an id that isn't one of your uploads",
    )
    is_new = not citations.any(earlier => earlier.certificate == upload.certificate)
    error.check(is_new, "two of the uploads are the same certificate", code: "cited_twice")
    citations.push(Citation { certificate: upload.certificate, upload: id })
  }

  citations
}

data Wanted is http.Query { from: Text = "", limit: PageSize = 50 }

fn list(caller: SignedIn<Text>, request: Request, wanted: Wanted) -> Page<OrderView> {
  database.read(request, state => {
    viewer = access.permit(state, caller, :see_orders)
    page = access.page_of_orders(state, viewer, wanted.from, wanted.limit)
    Page { items: page.items.map(((id, order)) => view(id, order)), next: page.next }
  })
}

fn withdraw(caller: SignedIn<Text>, request: Request, id: Str) -> Response {
  database.write(request, caller, (state, _) => {
    _ = error.found(access.find_order(state, access.permit(state, caller, :withdraw_order), id))
    state.ledger.withdraw(id)
    http.empty(204)
  })
}

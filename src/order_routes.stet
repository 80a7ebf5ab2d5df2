// Placing, listing, confirming and withdrawing orders.
import error
import json { Json }
import time { Date }
import server/http { Created, Reply, Request, Response, SignedIn }
import server/saved_state
import server/verbs { Verbs }
import ./access { Viewer }
import ./allocation { Share }
import ./certificate { Kilograms, Weight }
import ./ids
import ./order { Citation, Order, OrderName, Status, max_citations }
import ./paging { Page, PageSize }
import ./planning { Unsupported }
import ./state { database, State }
import ./upload { Party }

// For a route that may run the flow on all of the orders.
pub const flow_limits = http.Options { time_limit: 60s, memory: 2 << 30 }

pub fn add_routes(edit router: http.Router<Text>) {
  router.write("POST /orders", place)
  router.read("GET /orders", list)
  router.write("DELETE /orders/:id", withdraw)

  // These may search through every order that's linked to this one by its certificates.
  router.with(flow_limits, group => {
    group.write("POST /orders/:id/confirm", confirm)
    group.read("GET /orders/:id/support", show_support)
  })
}

// Buyers are sent this, so it has nothing that depends on another order.
pub data OrderView is Json {
  id: Text,
  name: Text,
  factory: Text,
  buyer: Text,
  kilograms: Weight,
  date: Date,
  placed_at: Moment,
  status: Status,
}

pub fn view(state: State, id: Str, order: Order) -> OrderView {
  OrderView {
    id,
    name: order.name,
    factory: order.factory.name,
    buyer: order.buyer.name,
    kilograms: order.kilograms,
    date: order.date,
    placed_at: order.placed_at,
    status: state.ledger.status(id),
  }
}

type UploadIds = List<Text> where 1 <= it.size <= max_citations, "must have 1 to 50 ids"

data NewOrder is Json {
  buyer: Text,
  name: OrderName,
  kilograms: Weight,
  date: Date,
  uploads: UploadIds,
}

fn place(caller: SignedIn<Text>, request: Request, new: NewOrder) -> Response {
  database.write(request, caller, (state, tx) => {
    viewer = access.permit(state, caller, :place_order)
    factory = tx.members.get(viewer.id) else panic("an account is never deleted")
    buyer = error.check_field("buyer", buyer_named(state, tx, new.buyer), "isn't a buyer's name")
    order = Order {
      factory: Party { id: factory.id, name: factory.name },
      buyer,
      name: new.name,
      kilograms: new.kilograms,
      date: new.date,
      citations: citations_of(state, viewer, new.uploads),
      placed_at: tx.now,
    }

    id = ids.random()
    state.ledger.place(id, order)
    Created(view(state, id, order)).respond()
  })
}

fn buyer_named(state: State, tx: saved_state.Tx, name: Str) -> Party? {
  member = try tx.members.by_name(name)
  if state.roles.get(member.id) == :buyer {
    Party { id: member.id, name: member.name }
  } else {
    none
  }
}

fn citations_of(state: State, factory: Viewer, upload_ids: [Text]) -> List<Citation> {
  var citations = List<Citation>(), kept_ids = Set<Text>()
  for id in upload_ids {
    upload = error.check_field(
      "uploads",
      access.find_upload(state, factory, id),
      "has an id that isn't one of your uploads",
    )
    is_new = kept_ids.add(state.ledger.kept_id(upload.certificate))
    error.check(is_new, "two of the uploads are the same certificate", code: "cited_twice")
    citations.push(Citation { certificate: upload.certificate, upload: id })
  }

  citations
}

data Wanted is http.Query { from: Text = "", limit: PageSize = 50 }

fn list(caller: SignedIn<Text>, request: Request, wanted: Wanted) -> Page<OrderView> {
  database.read(request, state => {
    page_for(state, access.permit(state, caller, :see_orders), wanted.from, wanted.limit)
  })
}

pub fn page_for(state: State, viewer: Viewer, from: Str, limit: PageSize) -> Page<OrderView> {
  // An item says no more than that order's evidence does.
  claim if viewer.role is :buyer {
    every item in result.items {
      access.find_order(state, viewer, item.id) is some(order)
        and item == view(state, item.id, order)
    }
  }

  page = access.page_of_orders(state, viewer, from, limit)
  Page { items: page.items.map(((id, order)) => view(state, id, order)), next: page.next }
}

fn withdraw(caller: SignedIn<Text>, request: Request, id: Str) -> Response {
  database.write(request, caller, (state, _) => {
    _ = error.found(access.find_order(state, access.permit(state, caller, :withdraw_order), id))
    refuse_revoked(state, id)
    if not state.ledger.withdraw(id) {
      fail error.conflict("a confirmed order can't be withdrawn", code: "confirmed")
    }

    http.empty(204)
  })
}

// Confirming an order a second time changes nothing, and gets the same reply.
fn confirm(caller: SignedIn<Text>, request: Request, id: Str) -> Response {
  plan = database.read(request, state => {
    _ = order_to_confirm(state, caller, id)
    planning.plan_for(state.ledger, id) catch Unsupported(_) { fail unsupported() }
  })

  database.write(request, caller, (state, _) => {
    order = order_to_confirm(state, caller, id)
    planning.confirm(edit state.ledger, id, plan) catch Unsupported(_) { fail unsupported() }
    http.json_of(200, view(state, id, order))
  })
}

fn order_to_confirm(state: State, caller: SignedIn<Text>, id: Str) -> Order {
  order = error.found(access.find_order(state, access.permit(state, caller, :confirm_order), id))
  refuse_revoked(state, id)
  if state.is_held(id, order) {
    fail error.conflict(
      "an upload that it cites falls short of the terms in force",
      code: "disputed",
    )
  }

  order
}

fn refuse_revoked(state: State, id: Str) {
  if state.ledger.is_revoked(id) {
    fail error.conflict("an auditor has revoked this order", code: "revoked")
  }
}

// This mustn't say how much is missing, since that would give away other buyers' quantities.
fn unsupported() -> error.Error {
  error.conflict("its certificates can't support this order", code: "unsupported")
}

// A pending order has no shares yet. Its `supportable` is the most that it could be given now.
data Support is Json {
  status: Status,
  kilograms: Weight,
  supportable: Kilograms,
  shares: List<Share>,
}

fn show_support(caller: SignedIn<Text>, request: Request, id: Str) -> Support {
  database.read(request, state => {
    viewer = access.permit(state, caller, :see_support)
    order = error.found(access.find_order(state, viewer, id))
    Support {
      status: state.ledger.status(id),
      kilograms: order.kilograms,
      supportable: if state.is_held(id, order) {
        0
      } else {
        planning.supportable(state.ledger, id)
      },
      shares: access.shares_of(state, viewer, id),
    }
  })
}

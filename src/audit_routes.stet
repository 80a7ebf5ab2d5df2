// What only auditors may do.
import error
import json { Json }
import system
import server/http { Request, Response, SignedIn }
import server/saved_state
import server/verbs { Verbs }
import ./access { Viewer }
import ./certificate { Kilograms, Terms }
import ./ledger { Tally }
import ./lookalikes { Reason }
import ./order_routes { OrderView }
import ./overclaims { Group }
import ./planning { Overclaimed }
import ./state { database, State }

pub fn add_routes(edit router: http.Router<Text>) {
  // An auditor's reply can grow with the ledger, so it's encoded inside the read or the write.
  // Those share the core and may take long, but a handler's own work gets 500 after 250 ms.
  claim before http.answers(_, _, answer) {
    if answer is :passed(reply) {
      (any saved_state.Database<State>.read<Response>(_, _, _) returned made {
        identical(made, reply)
      })
        or any saved_state.Database<State>.write(_, _, _, _) returned made {
          identical(made, reply)
        }
    }
  }

  router.write("POST /orders/:id/revoke", revoke)
  router.with(order_routes.flow_limits, group => {
    group.write("PUT /certificates/:id/terms", correct)
    group.write("POST /certificates/:id/unite", unite)
    group.write("POST /certificates/:id/separate", separate)
  })

  // These take in every factory's rows, so only the server's own memory limits them. Freeing or
  // copying a huge reply is one step that can't pause, and may need more than the usual `cpu`.
  report_limits = http.Options { ..order_routes.flow_limits, memory: system.no_limit, cpu: 60s }
  router.with(report_limits, group => {
    group.read("GET /overclaims", report)
    group.read("GET /lookalikes", list_lookalikes)
  })
}

data Report is Json { shortfall: Kilograms, groups: List<GroupView> }

data GroupView is Json {
  claimed: Kilograms,
  available: Kilograms,
  shortfall: Kilograms,
  certificates: List<CertificateView>,
  orders: List<OrderView>,
}

data CertificateView is Json {
  id: Text,
  issuer: Text,
  number: Text,
  in_force: Terms,
  allocated: Kilograms,
  aliases: List<AliasView>,
}

data AliasView is Json { id: Text, issuer: Text, number: Text }

fn report(caller: SignedIn<Text>, request: Request) -> Response {
  database.read(request, state => {
    auditor = access.permit(state, caller, :audit)
    groups = overclaims.find(state.ledger).map(group => group_view(state, auditor, group))
    http.json_of(200, Report { shortfall: groups.sum(group => group.shortfall), groups })
  })
}

fn order_views(state: State, auditor: Viewer, ids: [Text]) -> List<OrderView> {
  ids.map(id => {
    order = access.find_order(state, auditor, id) else panic("an auditor sees every order")
    order_routes.view(state, id, order)
  })
}

fn group_view(state: State, auditor: Viewer, group: Group) -> GroupView {
  GroupView {
    claimed: group.claimed,
    available: group.available,
    shortfall: group.shortfall(),
    certificates: group.certificates.map(id => certificate_view(state, id)),
    orders: order_views(state, auditor, group.orders),
  }
}

fn certificate_view(state: State, id: Str) -> CertificateView {
  found = state.ledger.certificate(id)
  CertificateView {
    id,
    issuer: found.issuer,
    number: found.number,
    in_force: found.terms,
    allocated: found.allocated,
    aliases: state.ledger.aliases_of(id).map(alias => alias_view(state, alias)),
  }
}

fn alias_view(state: State, id: Str) -> AliasView {
  found = state.ledger.certificate(id)
  AliasView { id, issuer: found.issuer, number: found.number }
}

data SetList is Json { sets: List<SetView> }
data SetView is Json { reason: Reason, certificates: List<CertificateView> }

// A certificate's aliases are repeated in each of its sets, so the reply can be very large.
fn list_lookalikes(caller: SignedIn<Text>, request: Request) -> Response {
  database.read(request, state => {
    _ = access.permit(state, caller, :audit)
    sets = lookalikes.find(state.ledger).map(set => SetView {
      reason: set.reason,
      certificates: set.certificates.map(id => certificate_view(state, id)),
    })

    http.json(200, json.encode(SetList { sets }))
  })
}

fn correct(caller: SignedIn<Text>, request: Request, id: Str, terms: Terms) -> Response {
  database.write(request, caller, (state, _) => {
    auditor = access.permit(state, caller, :audit)
    kept = error.found(find_kept(state, id))
    planning.correct(edit state.ledger, kept, terms) catch Overclaimed(overclaimed) {
      return refusal(state, auditor, overclaimed.tally)
    }

    http.json_of(200, certificate_view(state, kept))
  })
}

// The certificate that a caller's id stands for, or none if it's unknown.
fn find_kept(state: State, id: Str) -> Text? {
  if state.ledger.certificates.has(id) { state.ledger.kept_id(id) } else { none }
}

data Union is Json { into: Text }

// Uniting two that are already one changes nothing, and gets the same reply.
fn unite(caller: SignedIn<Text>, request: Request, id: Str, body: http.Later<Union>) -> Response {
  database.write(request, caller, (state, _) => {
    auditor = access.permit(state, caller, :audit)
    alias = error.found(find_kept(state, id))
    kept = error.check_field("into", find_kept(state, body.read().into), "isn't a certificate's id")
    if alias != kept {
      planning.unite(edit state.ledger, alias, kept) catch Overclaimed(overclaimed) {
        return refusal(state, auditor, overclaimed.tally)
      }
    }

    http.json_of(200, certificate_view(state, kept))
  })
}

// Here an alias's id means the alias itself. Any other certificate is left as it is, and gets the
// same reply. The body may be empty, and the alias then has the terms that it had.
fn separate(
  caller: SignedIn<Text>,
  request: Request,
  id: Str,
  body: http.Body,
  stated: http.Later<Terms>,
) -> Response {
  claim before ledger.Ledger.separate(_, alias, terms, _) {
    alias == id and (terms is none) == body.bytes.is_empty()
  }

  database.write(request, caller, (state, _) => {
    auditor = access.permit(state, caller, :audit)
    _ = error.found(state.ledger.certificates.get(id))
    terms = if body.bytes.is_empty() { none } else { some(stated.read()) }
    if state.ledger.aliases.has(id) {
      planning.separate(edit state.ledger, id, terms) catch Overclaimed(overclaimed) {
        return refusal(state, auditor, overclaimed.tally)
      }
    }

    http.json_of(200, certificate_view(state, id))
  })
}

// It has the fields of any other error, and the confirmed orders that are in the way.
data Refusal is Json { error: Text, message: Text, shortfall: Kilograms, orders: List<OrderView> }

fn refusal(state: State, auditor: Viewer, tally: Tally) -> Response {
  var orders = order_views(state, auditor, tally.orders)
  orders.sort_by(order => (order.placed_at, order.id[..]))
  orders.reverse()
  http.json(409, json.encode(Refusal {
    error: "unsupported",
    message: "that would leave a confirmed order short",
    shortfall: tally.shortfall(),
    orders,
  }))
}

// Revoking an order a second time changes nothing, and gets the same reply.
fn revoke(caller: SignedIn<Text>, request: Request, id: Str) -> Response {
  database.write(request, caller, (state, _) => {
    order = error.found(access.find_order(state, access.permit(state, caller, :audit), id))
    if state.ledger.status(id) is :pending {
      fail error.conflict("only a confirmed order can be revoked", code: "pending")
    }

    state.ledger.revoke(id)
    http.json_of(200, order_routes.view(state, id, order))
  })
}

// The evidence behind an order, which its buyer, its factory and auditors can download.
import error
import json { Json }
import server/http { Request, SignedIn }
import server/verbs { Verbs }
import ./access { Viewer }
import ./certificate { Terms }
import ./order { Citation, Order }
import ./order_routes { OrderView }
import ./state { database, State }
import ./upload { Upload }
import ./upload_routes

pub fn add_routes(edit router: http.Router<Text>) {
  router.read("GET /orders/:id", show)
  router.stream("GET /orders/:id/documents/:upload", download)
}

// This leaves out how much each certificate gives the order. If Bo's 600 kg were 400 from a 1,000
// kg certificate and 200 from the next, he would know that someone else has ordered 600.
pub data Evidence is Json { order: OrderView, certificates: List<CitedCertificate> }

pub data CitedCertificate is Json {
  id: Text,
  issuer: Text,
  number: Text,
  stated: Terms,
  in_force: Terms,
  covers_order_date: Bool,
  sha256: Text,
  document: Text,  // the path to download it from
}

// Returns none if there's no such order, or the viewer may not see it.
pub fn evidence_for(state: State, viewer: Viewer, id: Str) -> Evidence? {
  order = try access.find_order(state, viewer, id)
  Evidence {
    order: order_routes.view(state, id, order),
    certificates: order.citations.map(cited => describe(state, id, order, cited)),
  }
}

fn describe(state: State, order_id: Str, order: Order, cited: Citation) -> CitedCertificate {
  upload = state.upload_of(cited)
  in_force = state.ledger.in_force(cited.certificate)
  CitedCertificate {
    id: state.ledger.kept_id(cited.certificate),
    issuer: upload.issuer,
    number: upload.number,
    stated: upload.terms,
    in_force,
    covers_order_date: in_force.covers(order.date),
    sha256: upload.document.sha256,
    document: "/orders/{order_id}/documents/{cited.upload}",
  }
}

// Returns none unless the viewer may see the order, and it cites this upload.
pub fn cited_upload(state: State, viewer: Viewer, order_id: Str, upload_id: Str) -> Upload? {
  claim if access.find_order(state, viewer, order_id) is some(order)
      and order.citations.any(cited => cited.upload == upload_id) {
    identical(result, state.uploads.row(upload_id))
  } else {
    result is none
  }

  order = try access.find_order(state, viewer, order_id)
  state.upload_of(try order.citations.first_where(cited => cited.upload == upload_id))
}

fn show(caller: SignedIn<Text>, request: Request, id: Str) -> Evidence {
  database.read(request, state => {
    error.found(evidence_for(state, access.permit(state, caller, :see_orders), id))
  })
}

fn download(caller: SignedIn<Text>, edit out: http.Stream, request: Request, id: Str, upload: Str) {
  found = database.read(request, state => {
    error.found(cited_upload(state, access.permit(state, caller, :see_orders), id, upload))
  })

  upload_routes.send_document(request, found, edit out)
}

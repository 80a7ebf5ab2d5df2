// A proof that other buyers' orders make no difference to what a buyer is sent. Nothing calls these
// functions.
import ./access { Viewer }
import ./certificate { Terms }
import ./evidence
import ./ledger { Move }
import ./order { Order }
import ./state { State }
import ./upload { Upload }
import ./upload_routes

// Each way that a route changes orders or uploads. Add a case for a new one. A union and a
// separation have proofs of their own.
pub type Event =
  | uploaded(Text, Upload)
  | placed(Text, Order)
  | withdrawn(Text)
  | revoked(Text)
  | rearranged(List<Move>)

// Whatever order a buyer asks for, they get the same evidence after an event that isn't theirs.
pub fn evidence_is_unchanged(edit state: State, buyer: Viewer, asked: Str, event: Event) -> Bool
    fails nothing {
  claim result

  before = evidence.evidence_for(state, buyer, asked)
  not happens_unseen(edit state, buyer, asked, event)
    or evidence.evidence_for(state, buyer, asked) == before
}

// The same for any document that they ask for.
pub fn document_is_unchanged(
  edit state: State,
  buyer: Viewer,
  asked: Str,
  upload: Str,
  event: Event,
) -> ProofOnly<Bool> fails nothing {
  claim result

  before = evidence.cited_upload(state, buyer, asked, upload)
  if not happens_unseen(edit state, buyer, asked, event) { return proof_only(true) }
  after = evidence.cited_upload(state, buyer, asked, upload)
  proof_only(identical(before, after))
}

// A union does show in the evidence, but not which moves it took, which depends on other orders.
pub fn a_union_hides_its_moves(
  state: State,
  buyer: Viewer,
  asked: Str,
  alias: Str,
  kept: Str,
  moves: [Move],
  other_moves: [Move],
) -> Bool fails nothing {
  claim result

  var one = copy state, other = copy state

  // allow(lost-edit): the copies are only compared.
  one.ledger.unite(alias, kept, moves)

  // allow(lost-edit): the copies are only compared.
  other.ledger.unite(alias, kept, other_moves)
  evidence.evidence_for(one, buyer, asked) == evidence.evidence_for(other, buyer, asked)
}

// The same for a separation.
pub fn a_separation_hides_its_moves(
  state: State,
  buyer: Viewer,
  asked: Str,
  alias: Str,
  terms: Terms?,
  moves: [Move],
  other_moves: [Move],
) -> Bool fails nothing {
  claim result

  var one = copy state, other = copy state

  // allow(lost-edit): the copies are only compared.
  one.ledger.separate(alias, terms, moves)

  // allow(lost-edit): the copies are only compared.
  other.ledger.separate(alias, terms, other_moves)
  evidence.evidence_for(one, buyer, asked) == evidence.evidence_for(other, buyer, asked)
}

// A buyer's pages are cut from all of their own orders and no others, so no page is short, and no
// cursor is made, because of someone else's.
pub fn list_has_just_own_orders(state: State, buyer: Viewer, id: Text) -> Bool {
  claim result

  if buyer.role is not :buyer { return true }
  access.orders_for(state, buyer).keys().has(id) == is_buyer_of(state, buyer, id)
}

// Applies the event, and returns whether it has to be hidden from a buyer who asks about this
// order. It does unless the order is theirs, and the event placed, withdrew, revoked or confirmed
// it.
fn happens_unseen(edit state: State, buyer: Viewer, asked: Str, event: Event) -> Bool {
  was_own = is_buyer_of(state, buyer, asked)
  was_confirmed = state.ledger.is_confirmed(asked)
  is_theirs = match event {
    :uploaded(id, upload) => {
      upload_routes.save(edit state, id, upload)
      false
    }
    :placed(id, order) => {
      state.ledger.place(id, order)
      id == asked and order.buyer.id == buyer.id
    }
    :withdrawn(id) => {
      _ = state.ledger.withdraw(id)
      id == asked and was_own
    }
    :revoked(id) => {
      state.ledger.revoke(id)
      id == asked and was_own
    }
    :rearranged(moves) => {
      state.ledger.rearrange(moves)
      was_own and not was_confirmed and state.ledger.is_confirmed(asked)
    }
  }

  buyer.role is :buyer and not is_theirs
}

// This doesn't ask src/access, or a mistake there would change the rule along with the code.
fn is_buyer_of(state: State, buyer: Viewer, order_id: Str) -> Bool {
  state.ledger.all_orders().get(order_id)?.buyer.id == buyer.id
}

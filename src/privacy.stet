// A proof that other buyers' orders make no difference to the evidence that a buyer is sent.
// Nothing calls these functions.
import ./access { Viewer }
import ./evidence { evidence_for }
import ./ledger { Move }
import ./order { Order }
import ./state { State }

// Whatever a buyer asks for, they get the same answer after another buyer's order is placed.
pub fn placing_is_hidden(
  edit state: State,
  viewer: Viewer,
  asked: Str,
  id: Str,
  order: Order,
) -> Bool {
  claim result

  if viewer.role is not :buyer or order.buyer.id == viewer.id { return true }
  before = evidence_for(state, viewer, asked)
  state.ledger.place(id, order)
  evidence_for(state, viewer, asked) == before
}

// The same after any rearrangement, unless that confirms the very order that they ask for.
pub fn rearranging_is_hidden(edit state: State, viewer: Viewer, asked: Str, moves: [Move]) -> Bool {
  claim result

  was_confirmed = state.ledger.is_confirmed(asked)
  is_own = access.find_order(state, viewer, asked) is not none
  before = evidence_for(state, viewer, asked)
  state.ledger.rearrange(moves)
  if is_own and not was_confirmed and state.ledger.is_confirmed(asked) { return true }
  evidence_for(state, viewer, asked) == before
}

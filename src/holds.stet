// An order's own uploads may state less than the terms in force, which can come from someone
// else's. Then it's held, since its evidence doesn't back what it would be given.
part of state

pub fn State.is_held(self, order_id: Str, order: Order) -> Bool {
  @ledger.status(order_id) is :pending and @evidence_falls_short(order)
}

// Whether the order is eligible for a certificate that it cites through an upload with a smaller
// weight than is in force, or with dates that leave it out.
fn State.evidence_falls_short(self, order: Order) -> Bool {
  order.citations.any(cited => {
    in_force = @ledger.in_force(cited.certificate)
    stated = @upload_of(cited).terms
    in_force.covers(order.date)
      and (stated.kilograms < in_force.kilograms or not stated.covers(order.date))
  })
}

pub fn State.upload_of(self, cited: Citation) -> Upload {
  @uploads.get(cited.upload) else panic("an upload is never removed")
}

// The harm that a hold prevents. `State.rules` checks an order's evidence as it's confirmed.
pub proof fn a_share_is_backed_unless_the_evidence_falls_short(
  state: State,
  order_id: Text,
  order: Order,
  share: Share,
) {
  require state.ledger.is_sound(), state.ledger.all_orders().row(order_id) == order
  require state.ledger.all_allocations().row(order_id) is some(given) and given.shares.has(share)

  // A check that never returned would have saved nothing.
  claim if state.evidence_falls_short(order) returns falls_short {
    falls_short or any cited in order.citations {
      state.ledger.stands_for(cited.certificate) == share.certificate
        and state.uploads.row(cited.upload) is some(upload)
        and share.kilograms <= upload.terms.kilograms
        and upload.terms.valid_from <= order.date <= upload.terms.valid_until
    }
  }

  ledger.a_share_is_within_the_terms(state.ledger, order_id, order, share)
}

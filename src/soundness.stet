// What has to be true of the whole ledger, in the spec's terms. None of this runs. Each of the
// ledger's methods is proved to keep it true, and `State.rules` has that proved of every route.
part of ledger

pub spec fn Ledger.is_sound(self) -> Bool {
  @is_balanced()
    and (every id: Text { @drawn(id) <= @weight(id) })
    and (every id: Text { @is_supported(id) })
}

pub proof fn a_new_ledger_is_sound() { claim Ledger.new().is_sound() }

pub proof fn a_share_is_within_the_terms(
  ledger: Ledger,
  order_id: Text,
  order: Order,
  share: Share,
) {
  require ledger.is_sound(), ledger.all_orders().row(order_id) == order
  require ledger.all_allocations().row(order_id) is some(given) and given.shares.has(share)

  claim any cited in order.citations { cited.certificate == share.certificate }
  claim ledger.certificates.row(share.certificate) is some(found)
    and share.kilograms <= found.terms.kilograms
    and found.terms.valid_from <= order.date <= found.terms.valid_until

  some_hold_no_more_than_all(ledger, [order_id], share.certificate)
}

// Each order that was confirmed is still confirmed, and is the same order.
pub spec fn Ledger.keeps_confirmed(self, before: Ledger) -> Bool {
  every id: Text {
    if before.allocations.row(id) is not none {
      @allocations.row(id) is not none and @orders.row(id) == before.orders.row(id)
    }
  }
}

// Each order that was confirmed or revoked is the same order, and still has that status, unless it
// went from confirmed to revoked.
pub spec fn Ledger.keeps_or_revokes(self, before: Ledger) -> Bool {
  every id: Text {
    if before.orders.row(id) is some(order) and before.status(id) is not :pending {
      @orders.row(id) == order and (@status(id) == before.status(id) or @status(id) is :revoked)
    }
  }
}

// No certificate was added or removed, or given another issuer or number.
pub spec fn Ledger.has_same_certificates(self, before: Ledger) -> Bool {
  every id: Text {
    @certificates.row(id)?.issuer == before.certificates.row(id)?.issuer
      and @certificates.row(id)?.number == before.certificates.row(id)?.number
  }
}

// If the order holds anything, it was never revoked, and it has its whole weight, from certificates
// that it's eligible for.
spec fn Ledger.is_supported(self, order_id: Text) -> Bool {
  if @allocations.row(order_id) is some(allocation) {
    @revocations.row(order_id) is none
      and @orders.row(order_id) is some(order)
      and allocation.shares.sum(share => share.kilograms) == order.kilograms
      and every share in allocation.shares { @is_eligible(order, share.certificate) }
  } else {
    true
  }
}

spec fn Ledger.is_eligible(self, order: Order, certificate_id: Text) -> Bool {
  (any cited in order.citations { cited.certificate == certificate_id })
    and @terms(certificate_id) is some(terms)
    and terms.valid_from <= order.date <= terms.valid_until
}

spec fn Ledger.terms(self, certificate_id: Text) -> Terms? {
  @certificates.row(certificate_id)?.terms
}

// Each certificate's stored total is right.
spec fn Ledger.is_balanced(self) -> Bool {
  every id: Text { @total(id) == @drawn(id) }
}

// The amounts below are in hundredths of a kilogram, and a certificate that doesn't exist has none.
spec fn Ledger.weight(self, certificate_id: Text) -> Int {
  if @terms(certificate_id) is some(terms) { terms.kilograms.units } else { 0 }
}

spec fn Ledger.total(self, certificate_id: Text) -> Int {
  if @certificates.row(certificate_id) is some(certificate) {
    certificate.allocated.units
  } else {
    0
  }
}

// All orders' shares of a certificate, added up afresh.
spec fn Ledger.drawn(self, certificate_id: Text) -> Int {
  @allocations.sum(allocation => units_of(allocation.shares, certificate_id))
}

spec fn units_of(shares: [Share], certificate_id: Text) -> Int {
  claim result >= 0
  claim result == 0 or any share in shares { share.certificate == certificate_id }

  shares.sum(share => if share.certificate == certificate_id { share.kilograms.units } else { 0 })
}

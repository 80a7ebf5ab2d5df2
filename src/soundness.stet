// What has to be true of the whole ledger, in the spec's terms. None of this runs. Each of the
// ledger's methods is proved to keep it true, and `State.rules` has that proved of every route.
part of ledger

pub spec fn Ledger.is_sound(self) -> Bool {
  @is_balanced()
    and @aliases_are_direct()
    and (every id: Text { @drawn(id) <= @weight(id) })
    and (every id: Text { @is_supported(id) })
}

pub proof fn a_new_ledger_is_sound() { claim Ledger.new().is_sound() }

pub proof fn a_share_is_within_the_terms(
  ledger: Ledger,
  order_id: Text,
  order: Order,
  share: Share,
) {
  require ledger.is_sound(), ledger.all_orders().row(order_id) == order
  require ledger.all_allocations().row(order_id) is some(given) and given.shares.has(share)

  claim any cited in order.citations { ledger.stands_for(cited.certificate) == share.certificate }
  claim ledger.certificates.row(share.certificate) is some(found)
    and share.kilograms <= found.terms.kilograms
    and found.terms.valid_from <= order.date <= found.terms.valid_until

  some_hold_no_more_than_all(ledger, [order_id], share.certificate)
}

// All orders' shares of these certificates come to no more than the kept one's weight.
pub proof fn united_certificates_count_once(ledger: Ledger, united: [Text], kept: Text) {
  require ledger.is_sound(), has_no_repeats(united)
  require every id in united { ledger.stands_for(id) == kept }

  claim united.sum(id => ledger.drawn(id)) <= if united.has(kept) { ledger.weight(kept) } else { 0 }

  if united.last() is some(last) {
    united_certificates_count_once(ledger, united[..united.size - 1], kept)
    if last != kept { an_alias_holds_nothing(ledger, last) }
  }
}

proof fn an_alias_holds_nothing(ledger: Ledger, id: Text) {
  require ledger.is_sound(), ledger.aliases.row(id) is not none
  claim ledger.drawn(id) == 0

  prove every entry in ledger.allocations.contents().entry_list() {
    units_of(entry.value.shares, id) == 0
  } by {
    prove ledger.drawn_by(entry.key, id) == 0
  }
}

pub spec fn Ledger.stands_for(self, id: Text) -> Text {
  if @aliases.row(id) is some(alias) { alias.kept } else { id }
}

// Each alias stands for a certificate that isn't one.
spec fn Ledger.aliases_are_direct(self) -> Bool {
  every id: Text {
    if @aliases.row(id) is some(alias) {
      @aliases.row(alias.kept) is none and @certificates.row(alias.kept) is not none
    }
  }
}

// Any two certificates that were one are still one.
pub spec fn Ledger.keeps_unions(self, before: Ledger) -> Bool {
  every id: Text { @stands_for(before.stands_for(id)) == @stands_for(id) }
}

// Whatever stood for `alias` now stands for `kept`, and nothing else has changed what it stands
// for.
pub spec fn Ledger.has_union(self, before: Ledger, alias: Text, kept: Text) -> Bool {
  every id: Text {
    @stands_for(id) == if before.stands_for(id) == alias { kept } else { before.stands_for(id) }
  }
}

// `alias` now stands for itself, with these terms if there are any. Nothing else has changed its
// terms or what it stands for.
pub spec fn Ledger.has_separation(self, before: Ledger, alias: Text, terms: Terms?) -> Bool {
  every id: Text {
    @stands_for(id) == if id == alias { alias } else { before.stands_for(id) }
      and @terms(id) == if id == alias and terms is not none { terms } else { before.terms(id) }
  }
}

// A certificate's own terms don't change as it becomes an alias, or while it's one.
pub spec fn Ledger.keeps_aliases_terms(self, before: Ledger) -> Bool {
  every id: Text {
    if @aliases.row(id) is not none { before.terms(id) is none or @terms(id) == before.terms(id) }
  }
}

// Each order that was confirmed is still confirmed, and is the same order.
pub spec fn Ledger.keeps_confirmed(self, before: Ledger) -> Bool {
  every id: Text {
    if before.allocations.row(id) is not none {
      @allocations.row(id) is not none and @orders.row(id) == before.orders.row(id)
    }
  }
}

// Each order that was confirmed or revoked is the same order, and still has that status, unless it
// went from confirmed to revoked.
pub spec fn Ledger.keeps_or_revokes(self, before: Ledger) -> Bool {
  every id: Text {
    if before.orders.row(id) is some(order) and before.status(id) is not :pending {
      @orders.row(id) == order and (@status(id) == before.status(id) or @status(id) is :revoked)
    }
  }
}

// No certificate was added or removed, or given another issuer or number.
pub spec fn Ledger.has_same_certificates(self, before: Ledger) -> Bool {
  every id: Text {
    @certificates.row(id)?.issuer == before.certificates.row(id)?.issuer
      and @certificates.row(id)?.number == before.certificates.row(id)?.number
  }
}

// If the order holds anything, it was never revoked, and it has its whole weight, from certificates
// that it's eligible for.
spec fn Ledger.is_supported(self, order_id: Text) -> Bool {
  if @allocations.row(order_id) is some(allocation) {
    @revocations.row(order_id) is none
      and @orders.row(order_id) is some(order)
      and allocation.shares.sum(share => share.kilograms) == order.kilograms
      and every share in allocation.shares { @is_eligible(order, share.certificate) }
  } else {
    true
  }
}

spec fn Ledger.is_eligible(self, order: Order, certificate_id: Text) -> Bool {
  (any cited in order.citations { @stands_for(cited.certificate) == certificate_id })
    and @terms(certificate_id) is some(terms)
    and terms.valid_from <= order.date <= terms.valid_until
}

spec fn Ledger.terms(self, certificate_id: Text) -> Terms? {
  @certificates.row(certificate_id)?.terms
}

// Each certificate's stored total is right.
spec fn Ledger.is_balanced(self) -> Bool {
  every id: Text { @total(id) == @drawn(id) }
}

// The amounts below are in hundredths of a kilogram, and a certificate that doesn't exist has none.
spec fn Ledger.weight(self, certificate_id: Text) -> Int {
  if @terms(certificate_id) is some(terms) { terms.kilograms.units } else { 0 }
}

spec fn Ledger.total(self, certificate_id: Text) -> Int {
  if @certificates.row(certificate_id) is some(certificate) {
    certificate.allocated.units
  } else {
    0
  }
}

// All orders' shares of a certificate, added up afresh.
spec fn Ledger.drawn(self, certificate_id: Text) -> Int {
  @allocations.sum(allocation => units_of(allocation.shares, certificate_id))
}

spec fn units_of(shares: [Share], certificate_id: Text) -> Int {
  claim result >= 0
  claim result == 0 or any share in shares { share.certificate == certificate_id }

  shares.sum(share => if share.certificate == certificate_id { share.kilograms.units } else { 0 })
}

// The check that comes before a refusal, and a proof that it passes only if no arrangement would
// do.
part of ledger

// Whether these rivals, which may include the order itself, show that it can't be confirmed.
pub fn Ledger.rules_out_order(self, order_id: Str, rivals: Set<Text>) -> Bool {
  claim if result { not @can_confirm(order_id) }

  if not rivals.all(id => id == order_id or @is_confirmed(id)) { return false }
  tally = @tally(rivals)
  prove every other: Ledger {
    if other.is_rearranged_from(self) and other.is_confirmed(order_id) {
      tally.claimed <= tally.available
    }
  } by {
    a_shortfall_is_final(self, tally, other)
  }

  tally.shortfall() > 0
}

// A correction, a union or a separation is tried on one of these three copies. It has the change,
// but no order has been moved yet, so it can't be saved. If the change can be made at all, there's
// a way to rearrange the copy. Copying is cheap in the server, however many rows are saved.
pub fn Ledger.as_if_corrected(self, certificate_id: Str, terms: Terms) -> Ledger {
  claim if @can_correct(certificate_id, terms) { result.can_rearrange() }

  var corrected = copy self
  corrected.set_terms(certificate_id, terms)
  corrected
}

pub fn Ledger.as_if_united(self, alias: Str, kept: Str) -> Ledger {
  claim if @can_unite(alias, kept) { result.can_rearrange() }

  var united = copy self
  united.add_alias(alias, kept)
  united
}

pub fn Ledger.as_if_separated(self, alias: Str, terms: Terms?) -> Ledger {
  claim if @can_separate(alias, terms) { result.can_rearrange() }

  var separated = copy self
  separated.remove_alias(alias, terms)
  separated
}

// If these rivals are all confirmed and claim more than exists, returns their tally. Asked of one
// of the copies above, that shows that its change has to be refused.
pub fn Ledger.overclaim_by(self, rivals: Set<Text>) -> Tally? {
  claim if result is not none { not @can_rearrange() }

  if not rivals.all(id => @is_confirmed(id)) { return none }
  tally = @tally(rivals)
  prove every other: Ledger {
    if other.is_rearranged_from(self) { tally.claimed <= tally.available }
  } by {
    a_shortfall_is_final(self, tally, other)
  }

  if tally.shortfall() > 0 { tally } else { none }
}

// None of the rest runs.
pub spec fn Ledger.can_rearrange(self) -> Bool {
  any other: Ledger { other.is_rearranged_from(self) }
}

pub spec fn Ledger.can_confirm(self, order_id: Text) -> Bool {
  any other: Ledger {
    other.is_rearranged_from(self) and other.is_confirmed(order_id)
  }
}

pub spec fn Ledger.can_correct(self, certificate_id: Text, terms: Terms) -> Bool {
  any other: Ledger { other.is_corrected_from(self, certificate_id, terms) }
}

pub spec fn Ledger.can_unite(self, alias: Text, kept: Text) -> Bool {
  any other: Ledger { other.is_united_from(self, alias, kept) }
}

pub spec fn Ledger.can_separate(self, alias: Text, terms: Terms?) -> Bool {
  any other: Ledger { other.is_separated_from(self, alias, terms) }
}

pub spec fn Ledger.is_rearranged_from(self, before: Ledger) -> Bool {
  @supports_orders_of(before) and every id: Text {
    @terms(id) == before.terms(id) and @stands_for(id) == before.stands_for(id)
  }
}

pub spec fn Ledger.is_corrected_from(
  self,
  before: Ledger,
  certificate_id: Text,
  terms: Terms,
) -> Bool {
  @supports_orders_of(before) and every id: Text {
    @terms(id) == if id == certificate_id { some(terms) } else { before.terms(id) }
      and @stands_for(id) == before.stands_for(id)
  }
}

pub spec fn Ledger.is_united_from(self, before: Ledger, alias: Text, kept: Text) -> Bool {
  @supports_orders_of(before)
    and @has_union(before, alias, kept)
    and every id: Text { @terms(id) == before.terms(id) }
}

pub spec fn Ledger.is_separated_from(self, before: Ledger, alias: Text, terms: Terms?) -> Bool {
  @supports_orders_of(before) and @has_separation(before, alias, terms)
}

// It has the same orders and revocations, gives each confirmed one its whole weight, and overdraws
// nothing.
spec fn Ledger.supports_orders_of(self, before: Ledger) -> Bool {
  @is_sound() and @keeps_confirmed(before) and every id: Text {
    @orders.row(id) == before.orders.row(id) and @is_revoked(id) == before.is_revoked(id)
  }
}

// If a sound ledger has confirmed all of a tally's orders, they claim no more than is available.
// Add up what they hold by order, and then by certificate.
proof fn a_shortfall_is_final(ledger: Ledger, tally: Tally, other: Ledger) {
  require ledger.adds_up_to(tally), other.is_sound()
  require every id: Text {
    other.orders.row(id) == ledger.orders.row(id)
      and other.terms(id) == ledger.terms(id)
      and other.stands_for(id) == ledger.stands_for(id)
  }

  require every id in tally.orders { other.allocations.row(id) is not none }

  claim tally.claimed <= tally.available

  prove every id in tally.orders {
    ledger.wanted(id) <= tally.certificates.sum(c => other.drawn_by(id, c))
  } by {
    if other.allocations.row(id) is some(allocation) {
      shares_add_up(allocation.shares, tally.certificates)
    }
  }

  prove every c in tally.certificates {
    tally.orders.sum(id => other.drawn_by(id, c)) <= ledger.weight(c)
  } by {
    some_hold_no_more_than_all(other, tally.orders, c)
  }

  sum_by_rows_or_columns(
    tally.orders,
    tally.certificates,
    (id, c) => other.drawn_by(id, c),
    id => tally.certificates.sum(c => other.drawn_by(id, c)),
    c => tally.orders.sum(id => other.drawn_by(id, c)),
  )
  sum_le(
    tally.orders,
    id => ledger.wanted(id),
    id => tally.certificates.sum(c => other.drawn_by(id, c)),
  )
  sum_le(
    tally.certificates,
    c => tally.orders.sum(id => other.drawn_by(id, c)),
    c => ledger.weight(c),
  )
}

// One order's share of a certificate, in hundredths of a kilogram.
spec fn Ledger.drawn_by(self, order_id: Text, certificate_id: Text) -> Int {
  if @allocations.row(order_id) is some(allocation) {
    units_of(allocation.shares, certificate_id)
  } else {
    0
  }
}

proof fn shares_add_up(shares: [Share], certificate_ids: [Text]) {
  require every share in shares { certificate_ids.has(share.certificate) }
  claim shares.sum(share => share.kilograms).units
    <= certificate_ids.sum(id => units_of(shares, id))

  sum_by_rows_or_columns(
    shares,
    certificate_ids,
    (share, id) => if share.certificate == id { share.kilograms.units } else { 0 },
    share => certificate_ids.sum(id => if share.certificate == id {
      share.kilograms.units
    } else {
      0
    }),
    id => units_of(shares, id),
  )
}

proof fn some_hold_no_more_than_all(ledger: Ledger, order_ids: [Text], certificate_id: Text) {
  require has_no_repeats(order_ids)
  claim order_ids.sum(id => ledger.drawn_by(id, certificate_id)) <= ledger.drawn(certificate_id)

  some_rows_at_most_all(ledger.allocations.contents(), order_ids, certificate_id)
}

proof fn some_rows_at_most_all(
  rows: SpecMap<Text, Allocation>,
  order_ids: [Text],
  certificate_id: Text,
) {
  require has_no_repeats(order_ids)
  claim order_ids.sum(id => if rows.get(id) is some(row) {
    units_of(row.shares, certificate_id)
  } else {
    0
  }) <= rows.entry_list().sum(entry => units_of(entry.value.shares, certificate_id))

  if order_ids.last() is some(last) {
    some_rows_at_most_all(rows.without(last), order_ids[..order_ids.size - 1], certificate_id)
  }
}

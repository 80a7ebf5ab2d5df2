// What some orders claim, and what exists for them. The flow only proposes which orders are short.
// Nobody is refused or reported until this has added up the ledger's own rows.
part of ledger

// `certificates` has every one that any of the orders is eligible for, and `available` is their
// total weight. Both lists have ids, and the certificates' are in ascending order.
pub data Tally {
  orders: List<Text>,
  certificates: List<Text>,
  claimed: Kilograms,
  available: Kilograms,
}

pub fn Tally.shortfall(self) -> Kilograms { @claimed - @available }

pub fn Ledger.tally(self, order_ids: Set<Text>) -> Tally {
  claim every id: Text { result.orders.has(id) == order_ids.has(id) }
  claim @adds_up_to(result)

  orders = order_ids.keys()
  var claimed = Kilograms(0), eligible = Set<Text>()
  for done, id in orders {
    invariant claimed.units == orders[..done].sum(earlier => @wanted(earlier))
    invariant every certificate: Text {
      eligible.has(certificate) == any earlier in orders[..done] { @may_draw(earlier, certificate) }
    }

    order = @orders.get(id) else panic("only saved orders are tallied")
    claimed += order.kilograms
    @add_eligible(order, edit eligible)
  }

  certificates = eligible.keys().sorted()
  Tally { orders, certificates, claimed, available: @total_weight(certificates) }
}

fn Ledger.add_eligible(self, order: Order, edit found: Set<Text>) {
  proved require every id: Text {
    if found.has(id) { @aliases.row(id) is none }
  }

  claim every id: Text {
    if found.has(id) { @aliases.row(id) is none }
  }

  claim every id: Text {
    found.has(id) == ((old found).has(id) or @is_eligible(order, id))
  }

  for cited in order.citations {
    if found.has(cited.certificate) { continue }
    id = @kept_id(cited.certificate)
    if @aliases.has(id) { panic("an alias never stands for another") }
    if @certificate(id).terms.covers(order.date) { found.add(id) }
  }
}

fn Ledger.total_weight(self, certificate_ids: [Text]) -> Kilograms {
  claim result.units == certificate_ids.sum(id => @weight(id))

  var total = Kilograms(0)
  for done, id in certificate_ids {
    invariant total.units == certificate_ids[..done].sum(earlier => @weight(earlier))

    total += @certificate(id).terms.kilograms
  }

  total
}

// None of the rest runs.
pub spec fn Ledger.adds_up_to(self, tally: Tally) -> Bool {
  has_no_repeats(tally.orders)
    and has_no_repeats(tally.certificates)
    and (every id: Text {
      tally.certificates.has(id) == any order_id in tally.orders { @may_draw(order_id, id) }
    })
    and tally.claimed.units == tally.orders.sum(id => @wanted(id))
    and tally.available.units == tally.certificates.sum(id => @weight(id))
}

spec fn has_no_repeats(ids: [Text]) -> Bool {
  every j in 0..ids.size {
    every i in 0..j { ids[i] != ids[j] }
  }
}

spec fn Ledger.wanted(self, order_id: Text) -> Int {
  if @orders.row(order_id) is some(order) { order.kilograms.units } else { 0 }
}

spec fn Ledger.may_draw(self, order_id: Text, certificate_id: Text) -> Bool {
  @orders.row(order_id) is some(order) and @is_eligible(order, certificate_id)
}

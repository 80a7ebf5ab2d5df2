// The certificates, the orders that cite them, and what each confirmed order has been allocated.
// Only this module can edit them, and it checks every allocation that it's given.
part refusals, soundness, tally

import server/store
import ./alias { Alias, Aliases }
import ./allocation { Allocation, Allocations, Share }
import ./certificate { Certificate, Kilograms, Label, Terms }
import ./order { Order, Orders, Revocation, Revocations, Status }

pub type Ledger {
  pub readonly certificates: store.Table<Text, Certificate> = store.Table(),
  pub readonly aliases: Aliases = store.Table(),  // by certificate id
  orders: Orders = store.Table(),
  allocations: Allocations = store.Table(),  // by order id, for confirmed orders only
  revocations: Revocations = store.Table(),  // by order id
}

pub Ledger is store.Tables

pub fn Ledger.new() -> Ledger { Ledger {} }

// These three have every buyer's rows, so package.stet says which modules may call them.
pub fn Ledger.all_orders(self) -> read Orders { @orders }

pub fn Ledger.all_allocations(self) -> read Allocations { @allocations }

pub fn Ledger.all_revocations(self) -> read Revocations { @revocations }

pub fn Ledger.is_confirmed(self, order_id: Str) -> Bool { @allocations.has(order_id) }

pub fn Ledger.is_revoked(self, order_id: Str) -> Bool { @revocations.has(order_id) }

pub fn Ledger.status(self, order_id: Str) -> Status {
  if @is_confirmed(order_id) {
    :confirmed
  } else if @is_revoked(order_id) {
    :revoked
  } else {
    :pending
  }
}

// Returns a certificate that a saved row refers to.
pub fn Ledger.certificate(self, id: Str) -> Certificate {
  @certificates.get(id) else panic("a certificate is never removed")
}

// The certificate that an id stands for, which is its own unless it's an alias.
pub fn Ledger.kept_id(self, id: Str) -> Text { @aliases.get(id)?.kept else id }

// The terms that count for a certificate that a saved row refers to.
pub fn Ledger.in_force(self, id: Str) -> Terms { @certificate(@kept_id(id)).terms }

// The ids of a certificate's aliases, in ascending order.
pub fn Ledger.aliases_of(self, id: Str) -> List<Text> {
  claim every other: Text { result.has(other) == (@aliases.row(other)?.kept == id) }

  @aliases.all_with_key(it => it.kept, id).keys()
}

// Adds a certificate, unless it's already known. A repeat changes nothing, whatever its terms.
pub fn Ledger.register(edit self, id: Str, issuer: Label, number: Label, terms: Terms) {
  claim if (old @certificates).row(id) is not none {
    identical(self, old self)
  } else {
    @certificates.row(id)?.terms == terms
  }

  claim if (old self).is_sound() { @is_sound() and @keeps_confirmed(old self) }

  if not @certificates.has(id) {
    @certificates.insert(id, Certificate { issuer, number, terms })
  }
}

pub fn Ledger.place(edit self, id: Str, take order: Order) {
  claim if (old self).is_sound() { @is_sound() and @keeps_confirmed(old self) }

  @orders.insert(id, order)
}

// Returns false, and changes nothing, unless the order is pending.
pub fn Ledger.withdraw(edit self, id: Str) -> Bool {
  claim if (old self).is_sound() { @is_sound() and @keeps_confirmed(old self) }

  if @status(id) is not :pending { return false }
  @orders.remove(id)
  true
}

// Frees what a confirmed order holds, for good. Any other order is left as it is.
pub fn Ledger.revoke(edit self, id: Str) {
  claim if (old self).is_sound() { @is_sound() }
  claim if (old self).is_confirmed(id) {
    @status(id) is :revoked
  } else {
    identical(self, old self)
  }

  claim @allocations.differs_only_at(old @allocations, id)
    and @revocations.differs_only_at(old @revocations, id)
  claim @has_same_certificates(old self)
  claim every other: Text { @terms(other) == (old self).terms(other) }

  allocation = @allocations.get(id) else return
  @add_to_totals(allocation.shares, sign: -1)
  @allocations.remove(id)
  @revocations.insert(id, Revocation {})
}

// A new allocation for an order, which confirms it if it wasn't already.
pub data Move { order_id: Text, allocation: Allocation }

// Makes the moves together, so one may take what a later one gives up. Moves that leave an order
// short or a certificate overdrawn, or that give a revoked order anything, can only come from a
// bug, so it panics and nothing is saved.
pub fn Ledger.rearrange(edit self, moves: [Move]) {
  claim if (old self).is_sound() { @is_sound() }
  claim @keeps_confirmed(old self)
  claim @has_same_certificates(old self)
  claim every id: Text { @terms(id) == (old self).terms(id) }

  @make_moves(moves)
}

// Like `rearrange`, but it first gives a certificate new terms, which the moves have to allow for.
pub fn Ledger.correct(edit self, certificate_id: Str, terms: Terms, moves: [Move]) {
  claim if (old self).is_sound() { @is_sound() and @keeps_confirmed(old self) }
  claim @has_same_certificates(old self)
  claim if (old self).is_sound() { @is_corrected_from(old self, certificate_id, terms) }

  @set_terms(certificate_id, terms)
  @make_moves(moves)

  if @is_overdrawn(certificate_id) { panic("a certificate would be overdrawn") }
  if not @supports_holders(certificate_id) { panic("an order would be short") }
}

// Makes one certificate an alias of another. The moves have to find other room for every share of
// it, and can't confirm an order.
pub fn Ledger.unite(edit self, alias: Str, kept: Str, moves: [Move]) {
  claim if (old self).is_sound() { @is_sound() and @is_united_from(old self, alias, kept) }
  claim @keeps_confirmed(old self) and @has_same_certificates(old self)
  claim @has_union(old self, alias, kept)
  claim every id: Text {
    @status(id) == (old self).status(id) and @terms(id) == (old self).terms(id)
  }

  if not moves.all(move => @is_confirmed(move.order_id)) { panic("an order would be confirmed") }
  @add_alias(alias, kept)
  @make_moves(moves)

  if @allocations.count_by(it => it.certificate, alias) > 0 { panic("an alias would hold cotton") }
}

// Makes an alias a certificate of its own again, with new terms if it's given any. The moves have
// to find other room for each order that drew on the kept one only by citing the alias, and can't
// confirm an order.
pub fn Ledger.separate(edit self, alias: Str, terms: Terms?, moves: [Move]) {
  claim if (old self).is_sound() { @is_sound() and @is_separated_from(old self, alias, terms) }
  claim @keeps_confirmed(old self) and @has_same_certificates(old self)
  claim @has_separation(old self, alias, terms)
  claim every id: Text { @status(id) == (old self).status(id) }

  if not moves.all(move => @is_confirmed(move.order_id)) { panic("an order would be confirmed") }
  kept = @kept_id(alias)
  prove if @is_sound() and @aliases.row(alias) is not none { @drawn(alias) == 0 } by {
    an_alias_holds_nothing(self, alias)
  }

  @remove_alias(alias, terms)
  @make_moves(moves)

  if not @supports_holders(kept) { panic("an order would be short") }
}

// Whether these are two different certificates, and neither is an alias.
pub fn Ledger.are_apart(self, one: Str, other: Str) -> Bool {
  one != other
    and @certificates.has(one)
    and @certificates.has(other)
    and not @aliases.has(one)
    and not @aliases.has(other)
}

fn Ledger.add_alias(edit self, alias: Str, kept: Str) {
  require @are_apart(alias, kept)
  claim @has_union(old self, alias, kept)
  claim if (old self).aliases_are_direct() { @aliases_are_direct() }

  brought = @aliases_of(alias)
  for done, next in brought {
    invariant every id: Text {
      @aliases.row(id)?.kept
        == if brought[..done].has(id) { some(kept) } else { (old @aliases).row(id)?.kept }
    }

    @aliases.put(next, Alias { kept })
  }

  @aliases.insert(alias, Alias { kept })
}

fn Ledger.remove_alias(edit self, alias: Str, terms: Terms?) {
  claim @has_separation(old self, alias, terms)
  claim if (old self).aliases_are_direct() { @aliases_are_direct() }

  if not @aliases.has(alias) { panic("only an alias is separated") }
  @aliases.remove(alias)
  if terms is some(given) { @set_terms(alias, given) }
}

fn Ledger.set_terms(edit self, certificate_id: Str, terms: Terms) {
  @certificates.put(certificate_id, Certificate { ..@certificate(certificate_id), terms })
}

fn Ledger.make_moves(edit self, moves: [Move]) {
  claim if (old self).is_balanced() { @is_balanced() }
  claim @keeps_confirmed(old self)
  claim @has_same_certificates(old self)
  claim every id: Text { @terms(id) == (old self).terms(id) }
  claim every id: Text {
    @total(id) <= (old self).total(id) or @total(id) <= @weight(id)
  }

  claim every id: Text {
    if (old self).is_supported(id) { @is_supported(id) }
  }

  claim every id: Text {
    @is_confirmed(id) == ((old self).is_confirmed(id) or any move in moves { move.order_id == id })
  }

  claim every id: Text {
    @allocations.row(id) == (old @allocations).row(id) or @is_supported(id)
  }

  var drawn_on = Set<Text>()
  for move in moves {
    invariant every id: Text { @total(id) <= (old self).total(id) or drawn_on.has(id) }
    invariant every id: Text {
      @allocations.row(id) == (old @allocations).row(id) or @is_supported(id)
    }

    @allocate(move.order_id, move.allocation)
    if not @has_full_support(move.order_id) { panic("an order would be short") }
    drawn_on.extend(move.allocation.shares.map(share => share.certificate))
  }

  if drawn_on.any(id => @is_overdrawn(id)) { panic("a certificate would be overdrawn") }
}

fn Ledger.is_overdrawn(self, certificate_id: Str) -> Bool {
  certificate = @certificate(certificate_id)
  certificate.allocated > certificate.terms.kilograms
}

// Whether each order that has a share of the certificate is fully supported.
fn Ledger.supports_holders(self, certificate_id: Str) -> Bool {
  holders = @allocations.all_with_key(it => it.certificate, certificate_id).keys()
  holders.all(order_id => @has_full_support(order_id))
}

fn Ledger.has_full_support(self, order_id: Str) -> Bool {
  claim if result { @is_supported(order_id) }

  order = @orders.get(order_id) else return false
  allocation = @allocations.get(order_id) else return false
  not @is_revoked(order_id)
    and allocation.shares.sum(share => share.kilograms) == order.kilograms
    and allocation.shares.all(share => {
      order.citations.any(cited => @kept_id(cited.certificate) == share.certificate)
        and @certificate(share.certificate).terms.covers(order.date)
    })
}

fn Ledger.allocate(edit self, order_id: Str, allocation: Allocation) {
  claim if (old self).is_balanced() { @is_balanced() }
  claim @allocations.differs_only_at(old @allocations, order_id)
    and @allocations.row(order_id) is not none
  claim @has_same_certificates(old self)
  claim every id: Text { @terms(id) == (old self).terms(id) }
  claim every id: Text {
    @total(id) <= (old self).total(id) + units_of(allocation.shares, id)
  }

  if @allocations.get(order_id) is some(previous) { @add_to_totals(previous.shares, sign: -1) }
  @add_to_totals(allocation.shares, sign: 1)
  @allocations.put(order_id, allocation)
}

fn Ledger.add_to_totals(edit self, shares: [Share], sign: Int) {
  claim @has_same_certificates(old self)
  claim every id: Text { @terms(id) == (old self).terms(id) }
  claim every id: Text {
    @total(id) == (old self).total(id) + sign * units_of(shares, id)
  }

  for done, share in shares {
    invariant every id: Text {
      @total(id) == (old self).total(id) + sign * units_of(shares[..done], id)
    }

    var certificate = @certificate(share.certificate)
    certificate.allocated += share.kilograms * sign
    @certificates.put(share.certificate, certificate)
  }
}

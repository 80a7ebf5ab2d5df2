// Finds certificates that may be one under several names. It's a hint for auditors, and nothing
// else depends on it.
import json { Json }
import ./certificate { Kilograms, Terms, digits_of }
import ./ledger { Ledger }

pub type Reason = digits | terms
pub Reason is Json

// `certificates` has their ids in ascending order, and `allocated` is their total.
pub data Lookalikes { reason: Reason, certificates: List<Text>, allocated: Kilograms }

// Returns a set for each value that certificates share, with the most allocated first. An alias's
// number counts for the certificate that was kept, and its terms don't count.
pub fn find(ledger: Ledger) -> List<Lookalikes> {
  var by_digits = Map<Text, List<Text>>(), by_terms = Map<Terms, List<Text>>()
  for row in ledger.certificates.all() {
    (id, found) = (row.key(), row.value())
    kept = ledger.kept_id(id)
    if kept == id { by_terms.get_or_insert(found.terms, []).push(kept) }
    if digits_of(found.number) is some(digits) { by_digits.get_or_insert(digits, []).push(kept) }
  }

  sets = by_digits.filter_map((_, ids) => set_of(ledger, :digits, ids))
    + by_terms.filter_map((_, ids) => set_of(ledger, :terms, ids))
  sets.sorted_by(set => -set.allocated)
}

fn set_of(ledger: Ledger, reason: Reason, matches: [Text]) -> Lookalikes? {
  var ids = matches.sorted()
  ids.dedup()
  if ids.size < 2 { return none }
  Lookalikes {
    reason,
    certificates: ids,
    allocated: ids.sum(id => ledger.certificate(id).allocated),
  }
}

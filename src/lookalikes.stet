// Finds certificates that may be one under several names. It's a hint for auditors, and nothing
// else depends on it.
import json { Json }
import ./certificate { Kilograms, Terms, digits_of }
import ./ledger { Ledger }

pub type Reason = digits | terms
pub Reason is Json

// `certificates` has their ids in ascending order, and `allocated` is their total.
pub data Lookalikes { reason: Reason, certificates: List<Text>, allocated: Kilograms }

// Returns a set for each value that certificates share, with the most allocated first.
pub fn find(ledger: Ledger) -> List<Lookalikes> {
  var by_digits = Map<Text, List<Text>>(), by_terms = Map<Terms, List<Text>>()
  for row in ledger.certificates.all() {
    (id, found) = (row.key(), row.value())
    by_terms.get_or_insert(found.terms, []).push(id)
    if digits_of(found.number) is some(digits) { by_digits.get_or_insert(digits, []).push(id) }
  }

  sets = by_digits.filter_map((_, ids) => set_of(ledger, :digits, ids))
    + by_terms.filter_map((_, ids) => set_of(ledger, :terms, ids))
  sets.sorted_by(set => -set.allocated)
}

fn set_of(ledger: Ledger, reason: Reason, ids: List<Text>) -> Lookalikes? {
  if ids.size < 2 { return none }
  Lookalikes {
    reason,
    certificates: ids,
    allocated: ids.sum(id => ledger.certificate(id).allocated),
  }
}

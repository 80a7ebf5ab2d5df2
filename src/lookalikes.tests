import ./certificate { Label }
import ./planning
import ./samples

// Each number's digits were worked out by hand.
table Number | typed: Str  | digits: Str {
  plain      | "TC-5512"   | "5512"
  padded     | "No. 05512" | "5512"
  bengali    | "৫৫-১২"     | "5512"
  misread    | "TC-55I2"   | "552"
  inner_zero | "55x02"     | "552"
  zero       | "TC-000"    | "0"
  zero_first | "0x552"     | "0552"
  letters    | "TC"        | ""
  word       | "Lot"       | ""
}

type Choice = Int where 0 <= it <= 1
type Allocated = Int where 0 <= it <= 3
data Drawn { number: Number, heavier: Choice, later: Choice, longer: Choice, allocated: Allocated }

fn Drawn.terms(self) -> Terms { samples.terms(50 + @heavier, 1 + @later, 30 + @longer) }

// Each certificate has its position as its id, and an issuer of its own.
fn ledger_of(drawn: [Drawn]) -> Ledger {
  var ledger = Ledger()
  for at, one in reverse drawn {
    id = "{at}"
    ledger.register(id, Label(id), Label(one.number.typed), one.terms())
    if one.allocated == 0 { continue }
    ledger.place(id, samples.order(one.allocated, [id]))
    ledger.rearrange([samples.move(id, [(id, one.allocated)])])
  }

  ledger
}

test "an empty ledger has no sets" { expect find(Ledger()).is_empty() }

type Position = Int where 0 <= it < 7

test "there's one set for each shared value, with the most allocated first" (
  drawn: [Drawn; 7],
  unions: [(Position, Position)?; 4],
) {
  all = List.filled_by(drawn.size, at => Size(at))
  var ledger = ledger_of(drawn), names = all.map(at => copy [drawn[at]][..])
  for (alias, kept) in unions.filter_map(union => union) {
    if alias == kept or names[alias].is_empty() or names[kept].is_empty() { continue }
    planning.unite(edit ledger, "{alias}", "{kept}")
    brought = replace(edit names[alias], [])
    names[kept].append(brought)
  }

  listed = all.filter(at => not names[at].is_empty())
  var expected = List<(Text, List<Size>)>()
  for digits in ["5512", "552", "0", "0552"] {
    expected.push(
      ("digits", listed.filter(at => names[at].any(name => name.number.digits == digits)))
    )
  }

  for one in drawn {
    expected.push_unique(("terms", listed.filter(at => drawn[at].terms() == one.terms())))
  }

  found = find(ledger).map(set => {
    (copy set.reason.name, set.certificates.map(id => Size(id.to_int() else panic("not an id"))))
  })

  expect found.sorted() == expected.filter(((_, members)) => members.size >= 2).sorted()
  expect found
    .map(((_, members)) => -members.sum(at => names[at].sum(name => name.allocated)))
    .is_sorted()
}

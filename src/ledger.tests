// The planner never proposes a bad move or a needless refusal, so these tests do.
import sim
import tasks
import ./samples { move, order, terms }

fn sample() -> Ledger {
  var ledger = Ledger()
  ledger.register("a", "CU", "a", terms(100))
  ledger.register("b", "CU", "b", terms(100, until: 20))
  ledger.place("pending", order(60, ["a"]))
  ledger.place("late", order(5, ["b"], on: 21))
  ledger.place("confirmed", order(50, ["a", "b"]))
  ledger.rearrange([move("confirmed", [("a", 50)])])
  ledger
}

fn panics(change: concurrent fn(edit Ledger)) -> Bool {
  sim.allow_panics(1)
  tasks.isolated(() => {
    var ledger = sample()
    change(edit ledger)
    false
  }) catch _ {
    true
  }
}

test "a move may take what a later one gives up" {
  var ledger = sample()
  ledger.rearrange([move("pending", [("a", 60)]), move("confirmed", [("a", 40), ("b", 10)])])
  expect ledger.certificate("a").allocated == 100 and ledger.certificate("b").allocated == 10
}

test "a certificate's allocated kilograms never exceed its weight" {
  bad = each(move("pending", [("a", 60)]), move("pending", [("a", 30), ("a", 30)]))
  expect panics(ledger => ledger.rearrange([bad]))
}

test "a confirmed order stays fully supported" {
  var unchanged = sample()
  expect not unchanged.withdraw("confirmed")
  bad = each(
    move("confirmed", [("a", 49)]),
    move("confirmed", []),
    move("pending", [("b", 60)]),  // It doesn't cite this certificate.
    move("late", [("b", 5)]),      // It's dated after this one ends.
  )
  expect panics(ledger => ledger.rearrange([bad]))
}

test "a revoked order frees its shares, and never gets any again" {
  var revoked = sample()
  revoked.revoke("confirmed")
  expect revoked.certificate("a").allocated == 0 and not revoked.withdraw("confirmed")
  expect panics(ledger => {
    ledger.revoke("confirmed")
    ledger.rearrange([move("confirmed", [("a", 50)])])
  })
}

test "a correction can't harm a confirmed order" {
  expect not panics(ledger => ledger.correct("a", terms(50, from: 15, until: 15), []))
  harmful = each(terms(49), terms(100, until: 14))
  expect panics(ledger => ledger.correct("a", harmful, []))
}

test "a union moves the shares of an alias, and brings along its own aliases" {
  var ledger = sample()
  ledger.register("c", "CU", "c", terms(50))
  ledger.unite("a", "b", [move("confirmed", [("b", 50)])])
  ledger.unite("b", "c", [move("confirmed", [("c", 50)])])
  expect ["a", "b", "c"].map(id => ledger.kept_id(id)) == ["c", "c", "c"]
  expect ["a", "b", "c"].map(id => ledger.certificate(id).allocated) == [0, 0, 50]
  expect ledger.aliases_of("c") == ["a", "b"] and ledger.aliases_of("b").is_empty()
}

test "a union can't leave an order short, leave cotton on an alias or confirm an order" {
  expect panics(ledger => ledger.unite("a", "b", []))
  expect panics(ledger => ledger.unite("a", "b", [move("confirmed", [("b", 49)])]))
  expect panics(ledger => ledger.unite("b", "a", [move("late", [("a", 5)])]))
}

test "an alias's weight doesn't count" {
  is_refused = panics(ledger => {
    ledger.unite("a", "b", [move("confirmed", [("b", 50)])])
    ledger.rearrange([move("pending", [("a", 60)])])
  })

  expect is_refused
}

test "aliases never form a chain or a ring" {
  (alias, kept) = each(("a", "a"), ("a", "b"), ("b", "a"), ("a", "unknown"))
  expect panics(ledger => {
    ledger.unite("b", "a", [])
    ledger.unite(alias, kept, [])
  })
}

test "a separation takes out just that alias, with the orders that cite it" {
  var ledger = sample()
  ledger.register("c", "CU", "c", terms(50))
  ledger.unite("a", "b", [move("confirmed", [("b", 50)])])
  ledger.unite("b", "c", [move("confirmed", [("c", 50)])])

  // The order cites both, so it can stay until the second one leaves.
  ledger.separate("b", none, [])
  expect ["a", "b", "c"].map(id => ledger.kept_id(id)) == ["c", "b", "c"]
  expect ledger.in_force("b") == terms(100, until: 20) and ledger.in_force("a") == terms(50)
  ledger.separate("a", none, [move("confirmed", [("a", 50)])])
  expect ["a", "b", "c"].map(id => ledger.certificate(id).allocated) == [50, 0, 0]
}

// "b" becomes an alias of "a", which lets the late order be confirmed, on "a".
fn confirm_late(edit ledger: Ledger) {
  ledger.unite("b", "a", [])
  ledger.rearrange([move("late", [("a", 5)])])
}

test "a separation can't leave an order short or confirm one, and needs an alias" {
  expect not panics(ledger => confirm_late(edit ledger))
  moves = each<List<Move>>([], [move("late", [("a", 5)])], [move("late", [("b", 5)])])
  expect panics(ledger => {
    confirm_late(edit ledger)
    ledger.separate("b", none, moves)
  })

  expect panics(ledger => {
    ledger.unite("b", "a", [])
    ledger.separate("b", none, [move("pending", [("a", 60)]), move("confirmed", [("b", 50)])])
  })

  expect panics(ledger => ledger.separate("a", none, []))
}

test "a separation's new terms are the alias's alone, and its moves have to keep within them" {
  var ledger = sample()
  confirm_late(edit ledger)
  moves = [move("late", [("b", 5)])]
  ledger.separate("b", terms(5), moves)
  expect ledger.in_force("b") == terms(5) and ledger.in_force("a") == terms(100)

  too_little = each(terms(4), terms(5, until: 20))
  expect panics(other => {
    confirm_late(edit other)
    other.separate("b", too_little, moves)
  })
}

fn ids(names: [Str]) -> Set<Text> { Set.of(names.map(name => copy name)) }

test "an order is ruled out only by confirmed orders that have nowhere else to go" {
  var ledger = sample()
  ledger.place("rigid", order(41, ["a"]))
  expect ledger.rules_out_order("late", ids(["late"]))
  expect not ledger.rules_out_order("pending", ids(["pending", "confirmed"]))
  expect not ledger.rules_out_order("pending", ids(["pending", "rigid"]))

  ledger.rearrange([move("rigid", [("a", 41)])])
  expect ledger.rules_out_order("pending", ids(["pending", "rigid"]))
}

test "new terms are ruled out only if confirmed orders wouldn't fit" {
  var ledger = sample()
  ledger.place("rigid", order(41, ["a"]))
  ledger.rearrange([move("rigid", [("a", 41)])])
  expect ledger.as_if_corrected("a", terms(40)).overclaim_by(ids(["rigid"]))?.shortfall() == 1
  expect ledger.as_if_corrected("a", terms(100, until: 14))
      .overclaim_by(ids(["rigid"]))
      ?.shortfall()
    == 41
  rivals = ids(each(["rigid"][..], ["rigid", "confirmed"], ["rigid", "pending"]))
  expect ledger.as_if_corrected("a", terms(41)).overclaim_by(rivals) is none
  expect ledger.certificate("a").terms == terms(100)
}

test "a union is ruled out only if confirmed orders wouldn't fit" {
  var ledger = sample()
  ledger.place("rigid", order(51, ["b"]))
  expect ledger.as_if_united("a", "b").overclaim_by(ids(["confirmed", "rigid"])) is none

  ledger.rearrange([move("rigid", [("b", 51)])])
  expect ledger.as_if_united("a", "b").overclaim_by(ids(["confirmed", "rigid"]))?.shortfall() == 1
  expect ledger.as_if_united("a", "b").overclaim_by(ids(["rigid"])) is none
}

test "a separation is ruled out only if confirmed orders wouldn't fit" {
  var ledger = sample()
  ledger.unite("b", "a", [])
  expect ledger.as_if_separated("b", none).overclaim_by(ids(["late"])) is none

  ledger.rearrange([move("late", [("a", 5)])])
  expect ledger.as_if_separated("b", none).overclaim_by(ids(["late"]))?.shortfall() == 5
  expect ledger.as_if_separated("b", none).overclaim_by(ids(["late", "confirmed"])) is none
}

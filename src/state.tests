// These tests break each rule in `State.rules` on purpose. The routes never do, so nothing else
// would notice if a rule were weakened.

import ./samples { upload_by }
import ./upload { Upload }

fn sample_state() -> State {
  var state = State {}
  state.roles.put("audra", :auditor)
  state.roles.put("mill", :factory)
  state.roles.put("bo", :buyer)
  state.ledger.register("a", "CU", "a", samples.terms(100))
  state.ledger.register("alias", "CU", "alias", samples.terms(100))
  state.ledger.unite("alias", "a", [])
  state.uploads.put("a", upload_by("mill"))
  state.ledger.place("pending", samples.order(60, ["a"]))
  state.uploads.put("small", Upload { ..upload_by("mill"), terms: samples.terms(99) })
  state.ledger.place("held", Order {
    ..samples.order(1, []),
    citations: [Citation { certificate: "a", upload: "small" }],
  })

  state.ledger.place("confirmed", samples.order(10, ["a"]))
  state.ledger.rearrange([samples.move("confirmed", [("a", 10)])])
  state
}

// Returns the name of the rule that stops this member's edit of the sample, or none if it's
// allowed.
fn broken_rule(member: Str, make_edit: fn(edit State)) -> Text? {
  before = sample_state()
  var after = copy before, tx = saved_state.fake_tx(member, Moment.epoch())
  make_edit(edit after)
  saved_state.run_rules(before, after, edit tx)
  failure = try tx.broken_rule
  "{failure}"
}

test "a role is changed only by an auditor, and not their own" {
  rule = "a role is changed only by an auditor, and not their own"
  expect broken_rule("audra", state => state.roles.put("new", :buyer)) is none
  expect broken_rule("mill", state => state.roles.remove("bo")) == rule
  expect broken_rule("new", state => state.roles.put("new", :auditor)) == rule
  expect broken_rule("audra", state => state.roles.remove("audra")) == rule
}

test "an upload is never changed or removed" {
  rule = "an upload is never changed or removed"
  expect broken_rule("mill", state => state.uploads.remove("a")) == rule
  expect broken_rule("mill", state => state.uploads.put("a", Upload {
    ..upload_by("mill"),
    number: "b",
  })) == rule
}

test "an upload belongs to the factory that made it" {
  rule = "an upload belongs to the factory that made it"
  expect broken_rule("mill", state => state.uploads.put("b", upload_by("mill"))) is none
  expect broken_rule("mill", state => state.uploads.put("b", upload_by("other"))) == rule
  expect broken_rule("bo", state => state.uploads.put("b", upload_by("bo"))) == rule
}

test "an order is placed by its factory, and withdrawn by it or its buyer" {
  rule = "an order is placed by its factory, and withdrawn by it or its buyer"
  expect broken_rule("mill", state => state.ledger.place("new", samples.order(5, ["a"]))) is none
  expect broken_rule("bo", state => state.ledger.place("new", samples.order(5, ["a"]))) == rule
  expect broken_rule(each("mill", "bo"), state => { _ = state.ledger.withdraw("pending") }) is none
  expect broken_rule("audra", state => { _ = state.ledger.withdraw("pending") }) == rule

  // Putting another order under its id would change what a buyer is about to confirm.
  expect broken_rule("mill", state => {
    _ = state.ledger.withdraw("pending")
    state.ledger.place("pending", samples.order(61, ["a"]))
  }) == rule
}

test "an order cites only its factory's uploads" {
  rule = "an order cites only its factory's uploads"
  expect broken_rule("mill", state => state.ledger.place("new", samples.order(5, ["a", "z"])))
    == rule

  var copied = samples.order(5, ["a"])
  copied.factory.id = "loom"
  expect broken_rule("loom", state => state.ledger.place("new", copied)) == rule
}

test "only its buyer confirms an order" {
  moves = [samples.move("pending", [("a", 60)])]
  expect broken_rule("bo", state => state.ledger.rearrange(moves)) is none
  expect broken_rule(each("mill", "audra"), state => state.ledger.rearrange(moves))
    == "only its buyer confirms an order"
}

test "no order becomes confirmed while it's held" {
  expect broken_rule("bo", state => state.ledger.rearrange([samples.move("held", [("a", 1)])]))
    == "no order becomes confirmed while it's held"
}

test "only an auditor revokes an order" {
  expect broken_rule("audra", state => state.ledger.revoke("confirmed")) is none
  expect broken_rule(each("mill", "bo"), state => state.ledger.revoke("confirmed"))
    == "only an auditor revokes an order"
}

test "only an auditor changes a certificate's terms" {
  expect broken_rule("audra", state => state.ledger.correct("a", samples.terms(900), [])) is none
  expect broken_rule("mill", state => state.ledger.correct("a", samples.terms(900), []))
    == "only an auditor changes a certificate's terms"
}

test "only an auditor unites or separates certificates" {
  member = each("audra", "mill", "bo")
  rule = "only an auditor unites or separates certificates"
  expected = if member == "audra" { none } else { some(rule) }
  broken = broken_rule(member, state => {
    state.ledger.register("b", "CU", "b", samples.terms(100))
    state.ledger.unite("b", "a", [])
  })

  expect broken == expected
  expect broken_rule(member, state => state.ledger.separate("alias", none, [])) == expected
}

fn place_orders(edit state: State, count: Int) {
  for number in 0..count { state.ledger.place("{number}", samples.order(1, ["a"])) }
}

test "a factory has at most 100,000 orders" {
  set_time_limit(120s)
  expect broken_rule("mill", state => place_orders(edit state, 99_997)) is none
  expect broken_rule("mill", state => place_orders(edit state, 99_998))
    == "You have too many orders."
}

// These tests break each rule in `State.rules` on purpose. The routes never do, so nothing else
// would notice if a rule were weakened.

import server/attachments
import ./allocation { Allocation, Share }
import ./samples
import ./upload { Party, Upload }

fn upload_by(factory: Str) -> Upload {
  Upload {
    certificate: "a",
    factory: Party { id: factory, name: factory },
    issuer: "CU",
    number: "a",
    terms: samples.terms(100),
    is_repeat: false,
    document: attachments.fake_file(),
    media_type: "application/pdf",
    uploaded_at: Moment.epoch(),
  }
}

fn shares(amounts: [(Str, Int)]) -> Allocation {
  Allocation {
    shares: amounts.map(((certificate, kilograms)) => Share {
      certificate,
      kilograms: samples.weight(kilograms),
    }),
  }
}

fn sample_state() -> State {
  var state = State {}
  state.roles.put("audra", :auditor)
  state.roles.put("mill", :factory)
  state.roles.put("bo", :buyer)
  state.ledger.register("a", "CU", "a", samples.terms(100))
  state.ledger.register("b", "CU", "b", samples.terms(100, until: 20))
  state.uploads.put("a", upload_by("mill"))
  state.ledger.place("pending", samples.order(60, ["a"]))
  state.ledger.place("late", samples.order(5, ["b"], on: 21))
  state.ledger.place("confirmed", samples.order(50, ["a", "b"]))
  state.ledger.allocate("confirmed", shares([("a", 50)]))
  state
}

// Returns the name of the rule that stops this member's edit of the sample, or none if it's
// allowed.
fn broken_rule(member: Str, make_edit: fn(edit State)) -> Text? {
  before = sample_state()
  var after = copy before, tx = saved_state.fake_tx(member, Moment.epoch())
  make_edit(edit after)
  saved_state.run_rules(before, after, edit tx)
  failure = try tx.broken_rule
  "{failure}"
}

test "a role is changed only by an auditor, and not their own" {
  rule = "a role is changed only by an auditor, and not their own"
  expect broken_rule("audra", state => state.roles.put("new", :buyer)) is none
  expect broken_rule("mill", state => state.roles.remove("bo")) == rule
  expect broken_rule("new", state => state.roles.put("new", :auditor)) == rule
  expect broken_rule("audra", state => state.roles.remove("audra")) == rule
}

test "an upload is never changed or removed" {
  rule = "an upload is never changed or removed"
  expect broken_rule("mill", state => state.uploads.remove("a")) == rule
  expect broken_rule("mill", state => state.uploads.put("a", Upload {
    ..upload_by("mill"),
    number: "b",
  })) == rule
}

test "an upload belongs to the factory that made it" {
  rule = "an upload belongs to the factory that made it"
  expect broken_rule("mill", state => state.uploads.put("b", upload_by("mill"))) is none
  expect broken_rule("mill", state => state.uploads.put("b", upload_by("other"))) == rule
  expect broken_rule("bo", state => state.uploads.put("b", upload_by("bo"))) == rule
}

test "an order is placed by its factory, and withdrawn by it or its buyer" {
  rule = "an order is placed by its factory, and withdrawn by it or its buyer"
  expect broken_rule("mill", state => state.ledger.place("new", samples.order(5, ["a"]))) is none
  expect broken_rule("bo", state => state.ledger.place("new", samples.order(5, ["a"]))) == rule
  expect broken_rule(each("mill", "bo"), state => state.ledger.withdraw("pending")) is none
  expect broken_rule("audra", state => state.ledger.withdraw("pending")) == rule
}

test "an order cites only its factory's uploads" {
  rule = "an order cites only its factory's uploads"
  expect broken_rule("mill", state => state.ledger.place("new", samples.order(5, ["a", "z"])))
    == rule

  var copied = samples.order(5, ["a"])
  copied.factory.id = "loom"
  expect broken_rule("loom", state => state.ledger.place("new", copied)) == rule
}

fn confirm_pending(edit state: State) {
  state.ledger.allocate("pending", shares([("a", 60)]))
  state.ledger.allocate("confirmed", shares([("a", 40), ("b", 10)]))
}

test "a certificate's allocated kilograms never exceed its weight" {
  rule = "a certificate's allocated kilograms never exceed its weight"
  expect broken_rule("bo", state => state.ledger.allocate("pending", shares([("a", 60)]))) == rule
  expect broken_rule("bo", state => state.ledger.allocate("pending", shares([
    ("a", 30),
    ("a", 30),
  ]))) == rule
  expect broken_rule("bo", state => confirm_pending(edit state)) is none
}

test "a confirmed order stays fully supported" {
  rule = "a confirmed order stays fully supported"
  expect broken_rule("bo", state => state.ledger.withdraw("confirmed")) == rule
  expect broken_rule("bo", state => state.ledger.allocate("confirmed", shares([("a", 49)]))) == rule
  expect broken_rule("bo", state => state.ledger.allocate("confirmed", shares([]))) == rule

  // The first order doesn't cite this certificate, and the second is dated after it ends.
  expect broken_rule("bo", state => state.ledger.allocate("pending", shares([("b", 60)]))) == rule
  expect broken_rule("bo", state => state.ledger.allocate("late", shares([("b", 5)]))) == rule
}

test "only its buyer confirms an order" {
  expect broken_rule(each("mill", "audra"), state => confirm_pending(edit state))
    == "only its buyer confirms an order"
}

test "only an auditor changes a certificate's terms, and not to a confirmed order's harm" {
  expect broken_rule(
    "audra",
    state => state.ledger.set_terms("a", samples.terms(50, from: 15, until: 15)),
  ) is none
  expect broken_rule("mill", state => state.ledger.set_terms("a", samples.terms(900)))
    == "only an auditor changes a certificate's terms"
  expect broken_rule("audra", state => state.ledger.set_terms("a", samples.terms(49)))
    == "a certificate's allocated kilograms never exceed its weight"
  expect broken_rule("audra", state => state.ledger.set_terms("a", samples.terms(100, until: 14)))
    == "a confirmed order stays fully supported"
}

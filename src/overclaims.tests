import random
import ./crowd
import ./model { Model, World }
import ./plain_flow
import ./planning { Unsupported }
import ./samples

fn numbers(ids: [Text]) -> List<Size> {
  ids.map(id => Size(id.to_int() else panic("not a number")))
}

fn expect_groups(groups: [Group], model: Model, expected: List<List<Size>>) {
  expect groups.all(group => group.orders.is_sorted() and group.certificates.is_sorted())
  expect groups.map(group => numbers(group.orders).sorted()).sorted() == expected
  expect groups.map(group => -group.shortfall()).is_sorted()
  for group in groups {
    purchases = numbers(group.orders)
    papers = List.filled_by(model.papers.size, paper => Size(paper))
    eligible = papers.filter(paper => purchases.any(purchase => model.is_eligible(purchase, paper)))
    expect numbers(group.certificates).sorted() == eligible
    expect group.claimed == purchases.sum(purchase => model.purchases[purchase].kilograms)
    expect group.shortfall() == model.excess(purchases)
  }
}

test "an empty ledger has no groups" { expect find(Ledger()).is_empty() }

test "the groups are the model's, whichever orders are confirmed or revoked" (
  world: World,
  to_confirm: List<model.PurchaseNumber>,
  to_revoke: List<model.PurchaseNumber>,
) {
  var expected = world.model()
  var ledger = samples.ledger_of(expected)
  groups = find(ledger)
  expect_groups(groups, expected, expected.overclaiming_groups())

  for number in to_confirm {
    planning.confirm(
      edit ledger,
      "{number}",
      planning.plan_for(ledger, "{number}"),
    ) catch Unsupported(_) {}
  }

  expect find(ledger) == groups

  for number in to_revoke {
    if ledger.is_confirmed("{number}") { expected.purchases[number].status = :revoked }
    ledger.revoke("{number}")
  }

  expect_groups(find(ledger), expected, expected.overclaiming_groups())
}

test "the groups are the model's after any unions" (
  world: World,
  unions: [(model.PaperNumber, model.PaperNumber); 3],
) {
  var expected = world.model()
  var ledger = samples.ledger_of(expected)
  for (paper, into) in unions {
    (alias, kept) = (ledger.kept_id("{paper}"), ledger.kept_id("{into}"))
    if alias != kept { planning.unite(edit ledger, alias, kept) }
    expected.unite(paper, into)
    expect_groups(find(ledger), expected, expected.overclaiming_groups())
  }
}

test "a crowd's groups are the plain flow's, before and after its orders are confirmed" (
  seed: u64,
) {
  set_time_limit(120s)
  var rng = random.new(seed)
  expected = crowd.model(edit rng, papers: 30, purchases: 360)
  var ledger = samples.ledger_of(expected)
  groups = find(ledger)
  expect_groups(groups, expected, plain_flow.overclaiming_groups(expected))

  for number in 0..expected.purchases.size {
    plan = planning.plan_for(ledger, "{number}") catch Unsupported(_) { continue }
    planning.confirm(edit ledger, "{number}", plan)
  }

  expect find(ledger) == groups
}

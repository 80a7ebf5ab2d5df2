import ./model { World }
import ./planning { Unsupported }
import ./samples
import ./certificate { Kilograms }

fn numbers(ids: [Text]) -> List<Size> {
  ids.map(id => Size(id.to_int() else panic("not a number")))
}

test "an empty ledger has no groups" { expect find(Ledger()).is_empty() }

test "the groups are the model's, whichever orders are confirmed" (
  world: World,
  to_confirm: List<model.PurchaseNumber>,
) {
  expected = world.model()
  var ledger = samples.ledger_of(expected)
  groups = find(ledger)

  expect groups.map(group => numbers(group.orders)).sorted() == expected.overclaiming_groups()
  expect groups.map(group => -group.shortfall()).is_sorted()
  for group in groups {
    purchases = numbers(group.orders)
    papers: List<Size> = [0, 1, 2, 3]
    eligible =
      papers.filter(paper => purchases.any(purchase => expected.is_eligible(purchase, paper)))
    expect numbers(group.certificates) == eligible
    expect group.claimed
      == Kilograms(purchases.sum(purchase => expected.purchases[purchase].kilograms))
    expect group.shortfall() == Kilograms(expected.excess(purchases))
  }

  for number in to_confirm {
    planning.confirm(
      edit ledger,
      "{number}",
      planning.plan_for(ledger, "{number}"),
    ) catch Unsupported(_) {}
  }

  expect find(ledger) == groups
}

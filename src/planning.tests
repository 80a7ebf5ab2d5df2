import ./model { AnyPaper, Model, Paper, PaperNumber, Purchase, PurchaseNumber, World }
import ./samples { ledger_of }

// Adds up the ledger's shares afresh, and holds them against the model.
fn expect_sound(ledger: Ledger, model: Model) {
  var drawn = List.filled(model.papers.size, Kilograms(0))
  for number, purchase in model.purchases {
    expect ledger.is_confirmed("{number}") == purchase.is_confirmed
    allocation = ledger.all_allocations().get("{number}") else continue
    expect allocation.shares.sum(share => share.kilograms) == Kilograms(purchase.kilograms)
    for share in allocation.shares {
      paper = Size(share.certificate.to_int() else panic("not a paper"))
      expect model.is_eligible(number, paper)
      drawn[paper] += share.kilograms
    }
  }

  for number, paper in model.papers {
    expect ledger.certificate("{number}").allocated == drawn[number]
    expect ledger.certificate("{number}").terms
      == samples.terms(paper.kilograms, paper.from, paper.until)
    expect drawn[number] <= Kilograms(paper.kilograms)
  }
}

// A plan that was made ahead is used when its order is confirmed, whatever has happened since.
type Action =
  | plan_ahead(PurchaseNumber)
  | confirm_order(PurchaseNumber)
  | correct_terms(PaperNumber, AnyPaper)

test "a confirmation or a correction is accepted just when the model allows it" (
  world: World,
  actions: [Action; 32],
) {
  var expected = world.model(), ledger = ledger_of(expected), plans = Map<Int, Plan>()
  for action in actions {
    var hoped = copy expected
    match action {
      :plan_ahead(number) => plans[number] = plan_for(ledger, "{number}") catch Unsupported(_) {
        continue
      }
      :confirm_order(number) => {
        hoped.purchases[number].is_confirmed = true
        most = hoped.purchases[number].kilograms - hoped.confirmed_shortfall()
        expect supportable(ledger, "{number}") == Kilograms(most)
        confirm(
          edit ledger,
          "{number}",
          plans.swap_remove(number) else plan_for(ledger, "{number}"),
        ) catch Unsupported(_) {
          expect hoped.confirmed_shortfall() > 0
          hoped = copy expected
        }
      }
      :correct_terms(number, drawn) => {
        paper = drawn.paper()
        hoped.papers[number] = paper
        correct(
          edit ledger,
          "{number}",
          samples.terms(paper.kilograms, paper.from, paper.until),
        ) catch Unsupported(_) {
          expect hoped.confirmed_shortfall() > 0
          hoped = copy expected
        }
      }
    }

    expected = hoped
    expect_sound(ledger, expected)
  }
}

test "an order at the end of a long chain moves every order in it" {
  links = 700
  var chain = Model { papers: List.filled(links + 1, Paper { kilograms: 5, from: 1, until: 1 }) }
  for link in 0..links {
    chain.purchases.push(Purchase { kilograms: 5, day: 1, cites: [link, link + 1] })
  }

  for _ in 0..2 {
    chain.purchases.push(Purchase { kilograms: 5, day: 1, cites: [0] })
  }

  var ledger = ledger_of(chain)
  for number in 0..=links {
    if number == links { expect ledger.certificate("{links}").allocated == 0 }
    confirm(edit ledger, "{number}", plan_for(ledger, "{number}"))
    chain.purchases[number].is_confirmed = true
  }

  expect plan_for(ledger, "{links + 1}") fails Unsupported {}
  expect_sound(ledger, chain)
}

import random
import ./crowd
import ./model { AnyPaper, Model, Paper, PaperNumber, Purchase, PurchaseNumber, World }
import ./plain_flow
import ./samples { ledger_of }
import ./order { Order }

// Adds up the ledger's shares afresh, and holds them against the model.
fn expect_sound(ledger: Ledger, model: Model) {
  var drawn = List.filled(model.papers.size, Kilograms(0))
  for number, purchase in model.purchases {
    expect ledger.status("{number}").name == purchase.status.name
    allocation = ledger.all_allocations().get("{number}") else continue
    expect allocation.shares.sum(share => share.kilograms) == purchase.kilograms
    expect Set.of(allocation.shares.map(share => share.certificate)).size == allocation.shares.size
    for share in allocation.shares {
      paper = Size(share.certificate.to_int() else panic("not a paper"))
      expect model.is_eligible(number, paper)
      drawn[paper] += share.kilograms
    }
  }

  for number, paper in model.papers {
    expect ledger.certificate("{number}").allocated == drawn[number]
    expect ledger.certificate("{number}").terms == samples.terms_of(paper)
    expect ledger.kept_id("{number}") == "{model.kept(number)}"
    expect drawn[number] <= paper.kilograms
  }
}

fn expect_in_the_way(tally: Tally, corrected: Model) {
  expect tally.shortfall() == plain_flow.confirmed_shortfall(corrected)
  expect tally.orders.sorted()
    == plain_flow.confirmed_overclaimers(corrected).map(number => "{number}").sorted()
}

// Unites two papers in both the ledger and the model, if there's room, or else in neither.
fn compare_union(edit ledger: Ledger, edit expected: Model, paper: Size, into: Size) {
  var hoped = copy expected
  hoped.unite(paper, into)
  (alias, kept) = (ledger.kept_id("{paper}"), ledger.kept_id("{into}"))
  if alias == kept { return }
  unite(edit ledger, alias, kept) catch Overclaimed(refusal) {
    expect plain_flow.confirmed_shortfall(hoped) > 0
    return expect_in_the_way(refusal.tally, hoped)
  }

  expected = hoped
}

// The same for a separation.
fn compare_separation(edit ledger: Ledger, edit expected: Model, paper: Size, restated: Paper?) {
  var hoped = copy expected
  hoped.separate(paper, restated)
  if not ledger.aliases.has("{paper}") { return }
  terms = restated.map(given => samples.terms_of(given))
  separate(edit ledger, "{paper}", terms) catch Overclaimed(refusal) {
    expect plain_flow.confirmed_shortfall(hoped) > 0
    return expect_in_the_way(refusal.tally, hoped)
  }

  expected = hoped
}

// A plan that was made ahead is used when its order is confirmed, whatever has happened since.
type Action =
  | plan_ahead(PurchaseNumber)
  | confirm_order(PurchaseNumber)
  | revoke_order(PurchaseNumber)
  | correct_terms(PaperNumber, AnyPaper)

// There are only a few unions, or the papers would soon all be one.
type Step = Int where 0 <= it < 44
data Union { before: Step, paper: PaperNumber, into: PaperNumber }
data Separation { before: Step, paper: PaperNumber, restated: AnyPaper? }

test "a confirmation, correction, union or separation is accepted just when the model allows it" (
  world: World,
  actions: [Action; 44],
  unions: [Union?; 5],
  separations: [Separation?; 8],
) {
  var expected = world.model(), ledger = ledger_of(expected), plans = Map<Int, Plan>()
  for step, action in actions {
    for union in unions.filter_map(union => union).filter(union => union.before == step) {
      compare_union(edit ledger, edit expected, union.paper, union.into)
      expect_sound(ledger, expected)
    }

    for separation in separations.filter_map(it => it).filter(it => it.before == step) {
      restated = separation.restated.map(drawn => drawn.paper())
      compare_separation(edit ledger, edit expected, separation.paper, restated)
      expect_sound(ledger, expected)
    }

    var hoped = copy expected
    match action {
      :plan_ahead(number) => plans[number] = plan_for(ledger, "{number}") catch Unsupported(_) {
        continue
      }
      :revoke_order(number) => {
        ledger.revoke("{number}")
        if hoped.is_confirmed(number) { hoped.purchases[number].status = :revoked }
      }
      // The route refuses this before it plans.
      :confirm_order(number) if hoped.is_revoked(number) =>
        expect supportable(ledger, "{number}") == 0
      :confirm_order(number) => {
        hoped.purchases[number].status = :confirmed
        most = hoped.purchases[number].kilograms - hoped.confirmed_shortfall()
        expect supportable(ledger, "{number}") == most
        confirm(
          edit ledger,
          "{number}",
          plans.swap_remove(number) else plan_for(ledger, "{number}"),
        ) catch Unsupported(_) {
          expect hoped.confirmed_shortfall() > 0
          hoped = copy expected
        }
      }
      :correct_terms(named, drawn) => {
        (number, paper) = (hoped.kept(named), drawn.paper())
        hoped.papers[number] = paper
        correct(edit ledger, "{number}", samples.terms_of(paper)) catch Overclaimed(refusal) {
          expect hoped.confirmed_shortfall() > 0
          expect_in_the_way(refusal.tally, hoped)
          hoped = copy expected
        }
      }
    }

    expected = hoped
    expect_sound(ledger, expected)
  }
}

// Orders are confirmed while papers are united, so they may not fit once those are apart.
test "a separation that follows confirmations is accepted just when the model allows it" (
  world: World,
  rounds: [((PaperNumber, PaperNumber), [PurchaseNumber; 3], PaperNumber, AnyPaper?); 6],
) {
  var expected = world.model(), ledger = ledger_of(expected)
  for ((paper, into), to_confirm, to_separate, restated) in rounds {
    compare_union(edit ledger, edit expected, paper, into)
    for number in to_confirm {
      if try_confirm(edit ledger, "{number}") { expected.purchases[number].status = :confirmed }
    }

    compare_separation(
      edit ledger,
      edit expected,
      to_separate,
      restated.map(drawn => drawn.paper()),
    )
    expect_sound(ledger, expected)
  }
}

test "what a separation frees can make room for the order that it moves" {
  var ledger = Ledger()
  for (id, weight) in [("kept", 100), ("alias", 40), ("third", 60)] {
    ledger.register(id, "CU", "1", samples.terms(weight))
  }

  unite(edit ledger, "alias", "kept")
  ledger.place("stranded", samples.order(100, ["alias", "third"]))
  ledger.place("flexible", samples.order(60, ["third", "kept"]))
  ledger.rearrange([
    samples.move("stranded", [("kept", 100)]),
    samples.move("flexible", [("third", 60)]),
  ])

  separate(edit ledger, "alias")
  expect ["kept", "alias", "third"].map(id => ledger.certificate(id).allocated) == [60, 40, 60]
}

test "a plan that drew on a certificate is made again once that's an alias" {
  var ledger = Ledger()
  for id in ["a", "b"] { ledger.register(id, "CU", "1", samples.terms(100)) }
  ledger.place("order", samples.order(60, ["a"]))
  plan = plan_for(ledger, "order")
  unite(edit ledger, "a", "b")
  confirm(edit ledger, "order", plan)
  expect ledger.certificate("b").allocated == 60
}

// The separation changes no row that the plan draws on.
test "a plan that drew through an alias is made again once that's separated" {
  var ledger = Ledger()
  for id in ["a", "b", "c"] { ledger.register(id, "CU", "1", samples.terms(100)) }
  unite(edit ledger, "a", "b")
  ledger.place("flexible", samples.order(60, ["c", "a"]))
  ledger.rearrange([samples.move("flexible", [("c", 60)])])

  // Either the order itself cites the alias, or one that has to make way for it does.
  ledger.place("order", samples.order(100, [each("a", "c")]))
  plan = plan_for(ledger, "order")
  separate(edit ledger, "a")
  confirm(edit ledger, "order", plan)
  expect ledger.is_confirmed("order") and ledger.certificate("b").allocated == 0
}

test "an order at the end of a long chain moves every order in it" {
  links = 700
  var chain = Model { papers: List.filled(links + 1, Paper { kilograms: 5, from: 1, until: 1 }) }
  for link in 0..links {
    chain.purchases.push(Purchase { kilograms: 5, day: 1, cites: [link, link + 1] })
  }

  for _ in 0..2 {
    chain.purchases.push(Purchase { kilograms: 5, day: 1, cites: [0] })
  }

  var ledger = ledger_of(chain)
  for number in 0..=links {
    if number == links { expect ledger.certificate("{links}").allocated == 0 }
    confirm(edit ledger, "{number}", plan_for(ledger, "{number}"))
    chain.purchases[number].status = :confirmed
  }

  expect plan_for(ledger, "{links + 1}") fails Unsupported {}
  expect_sound(ledger, chain)
}

fn try_confirm(edit ledger: Ledger, order_id: Str) -> Bool {
  confirm(edit ledger, order_id, plan_for(ledger, order_id)) catch Unsupported(_) { return false }
  true
}

// The search stops to try what it has at 8, 64 and 512 orders, which here is partway through one
// certificate's holders. Only one of them can move, and by no more than a hundredth of a kilogram.
test "the one order that can make room is found, wherever the search pauses" {
  (holders, movable) = (600, each(0, 6, 7, 8, 62, 63, 64, 510, 511, 512, 599))
  var ledger = Ledger()
  ledger.register("full", "CU", "1", samples.terms(holders))
  ledger.register("spare", "CU", "2", samples.terms_of(Paper {
    kilograms: 0.01,
    from: 1,
    until: 31,
  }))

  for number in 0..holders {
    id = number.zero_pad(3)
    ledger.place(
      id,
      samples.order(1, if number == movable { ["full", "spare"][..] } else { ["full"] }),
    )
    ledger.rearrange([samples.move(id, [("full", 1)])])
  }

  ledger.place("too much", Order { ..samples.order(1, ["full"]), kilograms: 0.02 })
  ledger.place("just enough", Order { ..samples.order(1, ["full"]), kilograms: 0.01 })
  expect supportable(ledger, "too much") == 0.01
  expect not try_confirm(edit ledger, "too much") and try_confirm(edit ledger, "just enough")
}

// Confirms a crowd's orders in turn, with a correction, a union or a separation now and then.
// Returns the most orders that a search had to take in before it found room.
fn compare_crowd(seed: u64) -> Int {
  var rng = random.new(seed), expected = crowd.model(edit rng, papers: 30, purchases: 360)
  var ledger = ledger_of(expected), widest = 0
  for number in 0..expected.purchases.size {
    var pool = Pool()
    pool.add(ledger, "{number}")
    if fill(edit pool, ledger) is none { widest = max(widest, pool.order_ids.size) }

    most = plain_flow.supportable(expected, number)
    fits = most == expected.purchases[number].kilograms
    expect supportable(ledger, "{number}") == most
    expect try_confirm(edit ledger, "{number}") == fits
    if fits { expected.purchases[number].status = :confirmed }

    if rng.below(10) == 0 {
      (paper, corrected) = crowd.correction(edit rng, expected)
      is_accepted = {
        correct(edit ledger, "{paper}", samples.terms_of(corrected.papers[paper]))
        true
      } catch Overclaimed(refusal) {
        expect_in_the_way(refusal.tally, corrected)
        false
      }

      expect is_accepted == (plain_flow.confirmed_shortfall(corrected) == 0)
      if is_accepted { expected = corrected }
    }

    if number % 40 == 39 {
      (paper, into) = crowd.union(edit rng, expected)
      compare_union(edit ledger, edit expected, paper, into)
    }

    if number % 80 == 69 and crowd.alias(edit rng, expected) is some(paper) {
      restated = crowd.parting_terms(edit rng, expected.papers[paper])
      compare_separation(edit ledger, edit expected, paper, restated)
    }
  }

  expect_sound(ledger, expected)
  widest
}

test "a crowd's confirmations, corrections, unions and separations succeed just when there's room" (
  seed: u64,
) {
  set_time_limit(120s)
  _ = compare_crowd(seed)
}

test "crowds are tight enough that room is only found in a search's fourth round" {
  expect compare_crowd(each(1, 2, 3)) > 64
}

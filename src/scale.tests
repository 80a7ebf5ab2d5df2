// The flow's time and memory on large ledgers. A test counts CPU time in steps, so the limits
// don't depend on the machine.
import random { Rng }
import tasks
import ./certificate { Kilograms, Weight }
import ./flow { Demand, Draw, Sharing }
import ./ledger { Ledger }
import ./order { Order }
import ./overclaims
import ./planning
import ./samples

// Orders are walked by id, and the routes make those at random.
fn new_id(edit rng: Rng) -> Text { "{rng.below(1 << 53)}" }

test "auditors get their report when each order spills over into the next certificate" {
  set_time_limit(120s)
  links = 20_000
  var ledger = Ledger(), rng = random.new(1)
  for link in 0..=links { ledger.register("{link}", "CU", "1", samples.terms(1000)) }
  for link in 0..links {
    order = samples.order(1000, ["{link}", "{link + 1}"])
    ledger.place(new_id(edit rng), Order { ..order, kilograms: 1000.01 })
  }

  limits = tasks.Limits { cpu: :total(5s) }
  expect tasks.isolated(limits: limits, () => overclaims.find(ledger)).is_empty()
}

// Three factories at their quota have 15 million citations, and the route has 2 GiB. This is a
// fiftieth of each.
test "auditors get their report when factories cite all that they may" {
  set_time_limit(120s)
  var ledger = Ledger()
  for factory in 0..3 {
    cited = List.filled_by(50, number => "{factory}-{number}")
    for id in cited { ledger.register(id, "CU", "1", samples.terms(20)) }
    order = samples.order(1, cited.map(id => id[..]))
    for number in 0..2000 { ledger.place("{factory}-{number}", order) }
  }

  limits = tasks.Limits { memory: (2 << 30) / 50 }
  expect tasks.isolated(limits: limits, () => overclaims.find(ledger)).size == 3
}

// Where a row of supplies has its extra demand, or its extra room.
type Spread = first | last | everywhere | first_half | last_half | scattered

// The hundredths of a kilogram that fall at a place in the row. They come to about `size` in all.
fn Spread.at(self, place: Int, size: Int, edit rng: Rng) -> Kilograms {
  Kilograms.units(match self {
    :first => if place == 0 { size } else { 0 }
    :last => if place == size - 1 { size } else { 0 }
    :everywhere => 1
    :first_half => if place < size / 2 { 2 } else { 0 }
    :last_half => if place < size / 2 { 0 } else { 2 }
    :scattered => if rng.below(50) == 0 { rng.below(100) } else { 0 }
  })
}

// A ton is wanted and a ton exists at each place, besides the extras. A demand may use the supplies
// that are these steps further on. If `is_confirmed`, it starts with its own ton.
fn row(size: Int, steps: [Int], wants: Spread, has: Spread, is_confirmed: Bool) -> Sharing {
  var sharing = Sharing {}, rng = random.new(1)
  share = Kilograms(if is_confirmed { 1000 } else { 0 })
  for place in 0..size {
    draws = steps.filter(step => 0 <= place + step < size).map(step => {
      Draw { supply: Size(place + step), kilograms: if step == 0 { share } else { 0 } }
    })

    sharing.demands.push(Demand { wanted: Weight(wants.at(place, size, edit rng) + 1000), draws })
    sharing.spare.push(has.at(place, size, edit rng) + 1000 - share)
  }

  rng.shuffle(edit sharing.demands)
  sharing
}

// No sharing could do better, since all that's missing is what the contested demands want beyond
// everything that they may use.
fn expect_best(before: Sharing, after: Sharing, is_contested: [Bool]) {
  var weights = copy before.spare
  for draw in before.demands.flat_map(demand => demand.draws) {
    weights[draw.supply] += draw.kilograms
  }

  var left = copy weights, wanted = Kilograms(0), usable = Set<Size>()
  for position, demand in after.demands {
    expect 0 <= demand.missing() <= before.demands[position].missing()
    expect demand.draws.all(draw => draw.kilograms >= 0)
    for draw in demand.draws { left[draw.supply] -= draw.kilograms }
    if is_contested[position] {
      wanted += demand.wanted
      usable.extend(demand.draws.map(draw => draw.supply))
    }
  }

  expect left == after.spare and left.all(spare => spare >= 0)
  expect after.demands.sum(demand => demand.missing())
    == wanted - usable.keys().sum(supply => weights[supply])
}

// The report, a confirmation and a correction all wait for this.
fn expect_quick_and_best(before: Sharing, memory: Int) {
  limits = tasks.Limits { cpu: :total(5s), memory }
  (after, is_contested) = tasks.isolated(limits: limits, () => {
    var sharing = copy before
    is_marked = sharing.maximize()
    (sharing, is_marked)
  })

  expect_best(before, after, is_contested)
}

test "sharing is quick and small, however far the room is from the orders that need it" {
  set_time_limit(120s)
  size = 20_000
  chain: List<Int> = [0, 1]
  steps = each(chain, [1, 0, -1], [0, 1, 2, 3], [0, 1, 100])
  before = row(size, steps, each(Spread.all), each(Spread.all), is_confirmed: each(false, true))
  expect_quick_and_best(before, memory: size * (steps.size * 60 + 300))
}

// A row in which each demand wants a large supply of its own, and may use the next few. It also
// wants a sliver of a hub, which it shares with many others. One more demand for each hub wants a
// part of that, which only the far end of the row can make up for.
fn row_with_hubs(size: Int, run: Int, hubs: Int, is_uneven: Bool, is_confirmed: Bool) -> Sharing {
  var rng = random.new(1), sharing = Sharing { spare: List.filled(size + run + hubs, Kilograms(0)) }
  for place in size..size + run { sharing.spare[place] = 50_000 }
  for place in 0..size {
    sliver = Kilograms.units(if is_uneven { 1 + rng.below(199) } else { 100 })
    var draws = List.filled_by(run, step => Draw { supply: Size(place + step) })
    draws[0].kilograms = 50_000
    hub = Draw { supply: Size(size + run + place % hubs), kilograms: sliver }
    draws.insert(if is_uneven { rng.below(run + 1) } else { 1 }, hub)
    for edit draw in draws {
      if not is_confirmed {
        sharing.spare[draw.supply] += replace(edit draw.kilograms, 0)
      }
    }

    sharing.demands.push(Demand { wanted: Weight(sliver + 50_000), draws })
  }

  part = samples.weight(size / hubs * each(1, 2, 3) / 4)
  for hub in 0..hubs {
    sharing.demands.push(Demand { wanted: part, draws: [Draw { supply: Size(size + run + hub) }] })
  }

  rng.shuffle(edit sharing.demands)
  sharing
}

test "sharing is quick, though slivers of a few supplies link every order to the far end" {
  set_time_limit(120s)
  (size, run) = (20_000, each(2, 4))
  before =
    row_with_hubs(size, run, each(1, 3, 100), each(false, true), is_confirmed: each(false, true))
  expect_quick_and_best(before, memory: size * (run * 60 + 400))
}

// A row in which each demand holds its own ton, and may use a run of the next ones. The room is all
// at the far end. Some of the first supplies are then cut, which splits shares all along the row.
fn row_after_cuts(size: Int, run: Int, cuts: Int) -> Sharing {
  var sharing = Sharing { spare: List.filled(size, Kilograms(0)) }, rng = random.new(1)
  sharing.spare.push(1_000_000)
  for place in 0..size {
    draws = List.filled_by(min(run, size + 1 - place), step => {
      Draw { supply: Size(place + step), kilograms: if step == 0 { 1000 } else { 0 } }
    })

    sharing.demands.push(Demand { wanted: 1000, draws })
  }

  for cut in 0..cuts {
    for edit draw in sharing.demands[cut].draws { draw.kilograms = 0 }
    sharing.spare[cut] = Kilograms.units(1 + rng.below(300))
  }

  _ = sharing.maximize()
  sharing
}

test "sharing is quick, though earlier moves have left slivers all along the way" {
  set_time_limit(120s)
  (size, run, cuts) = (10_000, each(5, 10, 25), each(1, 2, 3))
  var before = row_after_cuts(size, run, cuts)

  // This fits, or else is just too much.
  before.demands.insert(0, Demand {
    wanted: samples.weight(1000 * (run - cuts - each(1, 0))),
    draws: List.filled_by(run, step => Draw { supply: Size(1 + step) }),
  })

  expect_quick_and_best(before, memory: size * (run * 60 + 400))
}

fn within_seconds<T: Copy + Owned>(seconds: Int, work: concurrent fn() -> T) -> T {
  tasks.isolated(limits: tasks.Limits { cpu: :total(1s * seconds) }, work)
}

test "an order and a correction find their way along a chain that shares one certificate" {
  set_time_limit(120s)
  links = 25_000
  var ledger = Ledger(), rng = random.new(1)
  ledger.register("shared", "CU", "1", samples.terms(links))
  for link in 0..=links { ledger.register("{link}", "CU", "1", samples.terms(50_000)) }
  is_confirmed = each(false, true)
  for link in 0..links {
    id = new_id(edit rng)
    ledger.place(id, samples.order(50_001, ["{link}", "shared", "{link + 1}"]))
    if is_confirmed {
      ledger.rearrange([samples.move(id, [("{link}", 50_000), ("shared", 1)])])
    }
  }

  ledger.register("small", "CU", "1", samples.terms(1000))
  ledger.place("stretched", samples.order(10_000, ["small"]))
  ledger.place("last", samples.order(links / 2, ["shared"]))
  expect within_seconds(10, () => overclaims.find(ledger)).map(group => group.orders)
    == [["stretched"]]
  expect within_seconds(10, () => planning.supportable(ledger, "last")) == 12_500
  expect within_seconds(10, () => {
    var corrected = copy ledger
    planning.correct(edit corrected, "shared", samples.terms(12_500)) catch _ { return false }
    planning.confirm(edit corrected, "last", planning.plan_for(corrected, "last")) catch _ {}
    corrected.is_confirmed("last")
  })
}

test "an order finds its way along runs of 50 certificates, after a correction has split shares" {
  set_time_limit(120s)
  size = 30_000
  var ledger = Ledger(), rng = random.new(1)
  ids = List.filled_by(size + 1, number => "{number}")
  for number, id in ids {
    ledger.register(id, "CU", "1", samples.terms(if number < size { 1000 } else { 1_000_000 }))
  }

  for number in 0..size {
    id = new_id(edit rng)
    ledger.place(id, samples.order(1000, ids[number..].first_items(50).map(cited => cited[..])))
    ledger.rearrange([samples.move(id, [(ids[number], 1000)])])
  }

  planning.correct(edit ledger, "0", samples.terms(1))
  ledger.place("last", samples.order(49_000, ids[1..51].map(cited => cited[..])))
  expect within_seconds(10, () => planning.supportable(ledger, "last")) == 48_001
}

import ./samples { weight }

fn demand(kilograms: Int, supplies: [Size]) -> Demand {
  Demand { wanted: weight(kilograms), draws: supplies.map(supply => Draw { supply }) }
}

test "an earlier demand moves aside for one that has no other supply" {
  var sharing = Sharing { demands: [demand(10, [0, 1])], spare: [10, 10] }
  expect sharing.maximize() == [false]
  for supply in [0, 1] {
    var crowded = copy sharing
    crowded.demands.push(demand(10, [Size(supply)]))
    expect crowded.maximize() == [false, false] and crowded.spare == [0, 0]
    expect crowded.demands[0].draws[1 - supply].kilograms == 10
  }
}

test "the largest weights fit in the network" {
  var sharing = Sharing {
    demands: List.filled(9, demand(10_000_000, [0, 1])),
    spare: [10_000_000, 10_000_000],
  }

  expect sharing.maximize() == List.filled(9, true)
  expect sharing.demands.sum(each_demand => each_demand.missing()) == 70_000_000
}

type Small = Int where 1 <= it <= 9
data Wish { kilograms: Small, may_use: [Bool; 4] }

// By how much the wishes whose bits are set in `subset` exceed all the supplies that they may use.
fn excess(wishes: [Wish], supplies: [Small; 4], subset: Int) -> Int {
  var total = 0, is_used = [false; 4]
  for i, wish in wishes {
    if (subset >> i) & 1 == 0 { continue }
    total += wish.kilograms
    for s in 0..4 { is_used[s] = is_used[s] or wish.may_use[s] }
  }

  for s in 0..4 {
    if is_used[s] { total -= supplies[s] }
  }

  total
}

// By Hall's theorem, the least that can be missing is the worst excess of any subset.
test "what's missing is the worst subset's excess, and that subset is contested" (
  wishes: [Wish; 6],
  supplies: [Small; 4],
) {
  var sharing = Sharing { spare: supplies.map(kilograms => Kilograms(kilograms)) }
  for count, wish in wishes {
    before = sharing.demands.map(earlier => earlier.missing())
    usable: List<Size> = [0, 1, 2, 3]
    sharing.demands.push(demand(wish.kilograms, usable.filter(s => wish.may_use[s])))
    is_contested = sharing.maximize()

    // The smallest of the worst subsets is inside all the others, so it comes first.
    var worst = 0
    for subset in 0..(2 << count) {
      if excess(wishes, supplies, subset) > excess(wishes, supplies, worst) { worst = subset }
    }

    expect sharing.demands.sum(one => one.missing()) == Kilograms(excess(wishes, supplies, worst))
    for i in 0..=count { expect is_contested[i] == ((worst >> i) & 1 == 1) }
    for i, missing in before { expect 0 <= sharing.demands[i].missing() <= missing }

    draws = sharing.demands.flat_map(one => one.draws)
    expect draws.all(draw => draw.kilograms >= 0)
    for s, spare in sharing.spare {
      drawn = draws.filter(draw => draw.supply == s).sum(draw => draw.kilograms)
      expect spare >= 0 and spare + drawn == Kilograms(supplies[s])
    }
  }
}

// Shares supplies among demands by maximum flow. It knows nothing of certificates or orders.
import ./certificate { Kilograms, Weight }
import ./network { Network }

// A supply that a demand may use, and how much it takes from it now.
pub data Draw { supply: Size, kilograms: Kilograms = 0 }

pub data Demand { wanted: Weight, draws: List<Draw> }

pub fn Demand.missing(self) -> Kilograms { @wanted - @draws.sum(draw => draw.kilograms) }

// `spare` is what nobody draws from each supply.
pub data Sharing { demands: List<Demand> = [], spare: List<Kilograms> = [] }

// Meets as much of the demand as possible. It may move a demand from one supply to another, but
// never leaves it with less in all.
//
// Returns whether each demand is contested, which means that it's short, or that it holds something
// that a short one could use, directly or by moving others. Together the contested demands want
// more than all of their supplies have, by just the amount that's missing.
pub fn Sharing.maximize(edit self) -> List<Bool> {
  // What's missing is carried toward what's spare, in hundredths of a kilogram.
  var network = @network()
  missing = @demands.map(demand => demand.missing().units)
  var balances = missing + @spare.map(spare => -spare.units)
  network.settle(edit balances)
  is_reached = network.reach_of_surpluses(balances)

  // What found nothing may have stopped anywhere, so it goes back to the demands that were short.
  for node, edit balance in balances {
    balance = if node < missing.size { balance - missing[node] } else { max(balance, 0) }
  }

  network.settle(edit balances)

  for node, edit demand in @demands {
    for link, edit draw in demand.draws {
      drawn = Kilograms.units(network.room_into(node, link))
      @spare[draw.supply] -= drawn - draw.kilograms
      draw.kilograms = drawn
    }
  }

  copy is_reached[..@demands.size]
}

// The nodes are the demands, and then the supplies. Each draw is a link, along which a demand can
// take more, or give back what it has.
fn Sharing.network(self) -> Network {
  first_supply = @demands.size
  var link_counts: List<Size> = @demands.map(demand => demand.draws.size)
  link_counts.grow_by(@spare.size, 0)
  for demand in @demands {
    for draw in demand.draws { link_counts[first_supply + draw.supply] += 1 }
  }

  // There's always room to take more, because no weight comes near the limit.
  var network = Network(link_counts)
  for node, demand in @demands {
    for draw in demand.draws {
      drawn = u32(draw.kilograms.units)
      network.link(node, first_supply + draw.supply, u32.max_value() - drawn, room_back: drawn)
    }
  }

  network
}

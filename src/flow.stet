// Shares supplies among demands by maximum flow. It knows nothing of certificates or orders.
import graph
import ./certificate { Kilograms, Weight }

// A supply that a demand may use, and how much it takes from it now.
pub data Draw { supply: Size, kilograms: Kilograms = 0 }

pub data Demand { wanted: Weight, draws: List<Draw> }

pub fn Demand.missing(self) -> Kilograms { @wanted - @draws.sum(draw => draw.kilograms) }

// `spare` is what nobody draws from each supply.
pub data Sharing { demands: List<Demand> = [], spare: List<Kilograms> = [] }

// Meets as much of the demand as possible. It may move a demand from one supply to another, but
// never leaves it with less in all.
//
// Returns whether each demand is contested, which means that it's short, or that it holds something
// that a short one could use, directly or by moving others. Together the contested demands want
// more than all of their supplies have, by just the amount that's missing.
pub fn Sharing.maximize(edit self) -> List<Bool> {
  // The nodes are the demands, then the supplies, and then the source and the sink.
  first_supply = @demands.size
  source = first_supply + @spare.size
  sink = source + 1

  // Each draw has two edges, to take more and to give some back. The first never fills up, because
  // no weight comes near its capacity.
  var edges = Edges {}
  for node, demand in @demands {
    for draw in demand.draws {
      edges.add(node, first_supply + draw.supply, u32.max_value())
      edges.add(first_supply + draw.supply, node, u32(draw.kilograms.units))
    }
  }

  for node, demand in @demands { edges.add(source, node, u32(demand.missing().units)) }
  for supply, spare in @spare { edges.add(first_supply + supply, sink, u32(spare.units)) }

  network = graph.Network.from_edges(sink + 1, edges.ends) else panic("the network is too large")
  flow = network.max_flow(source, sink, edges.capacities)

  var edge = 0
  for edit demand in @demands {
    for edit draw in demand.draws {
      gain = Kilograms.units(Int(flow.edge_flows[edge]) - Int(flow.edge_flows[edge + 1]))
      draw.kilograms += gain
      @spare[draw.supply] -= gain
      edge += 2
    }
  }

  copy flow.is_source_side[..first_supply]
}

type Edges { ends: List<(Int, Int)> = [], capacities: List<u32> = [] }

fn Edges.add(edit self, from: Int, to: Int, capacity: u32) {
  @ends.push((from, to))
  @capacities.push(capacity)
}

// Finds the groups of orders that together claim more than their certificates certify.
import graph
import ./certificate { Kilograms }
import ./ledger { Ledger }
import ./pool { Pool }

// `certificates` has every one that any of the orders is eligible for, and `available` is their
// total weight. Both lists have ids, in ascending order.
pub data Group {
  orders: List<Text>,
  certificates: List<Text>,
  claimed: Kilograms,
  available: Kilograms,
} where claimed > available

pub fn Group.shortfall(self) -> Kilograms { @claimed - @available }

// Returns the groups among all orders, pending or confirmed, with the worst first. They're the
// connected pieces of the minimum cut's contested side. That's the same for every maximum flow, so
// it doesn't matter which orders happen to be confirmed.
pub fn find(ledger: Ledger) -> List<Group> {
  var pool = Pool()
  for row in ledger.all_orders().all() { pool.add(ledger, row.key()) }
  is_contested = pool.maximize()

  // The nodes are the pool's orders, and then its certificates.
  order_count = pool.order_ids.size
  var links = List<(Int, Int)>()
  for position, demand in pool.sharing.demands {
    if not is_contested[position] { continue }
    for draw in demand.draws { links.push((position, order_count + draw.supply)) }
  }

  contest = graph.Graph.from_edges(order_count + pool.certificates.size, links)
    else panic("the graph is too large")
  pieces = contest.connected_components().to_lists()

  // A piece's nodes are in ascending order, so it starts with an order if it has one.
  groups = pieces
    .filter(nodes => nodes[0] < order_count and is_contested[nodes[0]])
    .map(nodes => group_of(pool, nodes))
  groups.sorted_by(group => -group.shortfall())
}

fn group_of(pool: Pool, nodes: [Int]) -> Group {
  order_count = pool.order_ids.size
  positions = nodes.filter(node => node < order_count)
  certificates = nodes[positions.size..].map(node => pool.certificates[node - order_count])
  Group {
    orders: positions.map(position => pool.order_ids[position]),
    certificates: certificates.map(((id, _)) => id).sorted(),
    claimed: positions.sum(position => pool.sharing.demands[position].wanted),
    available: certificates.sum(((_, certificate)) => certificate.terms.kilograms),
  }
}

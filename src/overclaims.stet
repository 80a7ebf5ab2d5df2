// Finds the groups of orders that together claim more than their certificates certify.
import graph
import ./ledger { Ledger, Tally }
import ./pool { Pool }

pub type Group = Tally where it.claimed > it.available

// Returns the groups among the pending and confirmed orders, with the worst first. They're the
// connected pieces of the minimum cut's contested side. That's the same for every maximum flow, so
// it doesn't matter which orders happen to be confirmed.
pub fn find(ledger: Ledger) -> List<Group> {
  claim every group in result { ledger.adds_up_to(group) and group.claimed > group.available }

  var pool = Pool()
  for row in ledger.all_orders().all() {
    if not ledger.is_revoked(row.key()) { pool.add(ledger, row.key()) }
  }

  is_contested = pool.maximize()

  // The nodes are the pool's orders, and then its certificates.
  order_count = pool.order_ids.size
  var links = List<(Int, Int)>()
  for position, demand in pool.sharing.demands {
    if not is_contested[position] { continue }
    for draw in demand.draws { links.push((position, order_count + draw.supply)) }
  }

  contest = graph.Graph.from_edges(order_count + pool.certificates.size, links)
    else panic("the graph is too large")
  pieces = contest.connected_components().to_lists()

  // A piece's nodes are in ascending order, so it starts with an order if it has one.
  groups = pieces
    .filter(nodes => nodes[0] < order_count and is_contested[nodes[0]])
    .map(nodes => group_of(ledger, pool, nodes))
  groups.sorted_by(group => -group.shortfall())
}

fn group_of(ledger: Ledger, pool: Pool, nodes: [Int]) -> Group {
  claim ledger.adds_up_to(result)

  order_ids = nodes.filter(node => node < pool.order_ids.size).map(node => pool.order_ids[node])
  Group.of(ledger.tally(Set.of(order_ids))) else panic("a group claims no more than exists")
}

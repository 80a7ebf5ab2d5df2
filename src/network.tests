type Node = Int where 0 <= it < 6
type Amount = Int where 0 <= it <= 20
type Balance = Int where -20 <= it <= 20
data AnyLink { from: Node, to: Node, room: Amount, room_back: Amount }

// `settle` relies on the first to stop no sooner than it should, and on the second to stop at all.
test "ranking by width finds every node that can reach a deficit, and a round uses some surplus" (
  drawn: [AnyLink; 8],
  before: [Balance; 6],
) {
  links = drawn.filter(link => link.from != link.to)
  counts = List.filled_by(6, node => Size(links.count(link => [link.from, link.to].has(node))))
  var network = Network(counts), balances = before.map(balance => Int(balance))
  for link in links {
    network.link(link.from, link.to, u32(link.room), u32(link.room_back))
  }

  (_, nearest_first) =
    network.search(node => balances[node] < 0, arc => network.arcs[arc.back].room > 0)
  (ranks, ranked) = network.rank_by_width(balances)
  expect ranked.sorted() == nearest_first.sorted()

  holders = ranked.filter(node => balances[node] > 0)
  network.run_downhill(edit balances, ranks, holders)
  expect balances.sum() == before.sum(balance => Int(balance))
  expect (balances.sum(balance => max(balance, 0)) < before.sum(balance => max(balance, 0)))
    != holders.is_empty()
}

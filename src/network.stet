// Carries surpluses to deficits through a network, by the push-relabel method. It moves all that
// has gathered at a node in one step. `graph.Network.max_flow` follows one path at a time, which
// takes minutes when a long chain of orders each need a little from its far end.

// How often a node may be raised while nothing arrives at a deficit. With more, a surplus that has
// no way through wanders about, and splits what it passes into slivers that slow the later rounds.
const max_raises = 2

// One direction of a link. `back` is the position of the other.
data Arc { to: u32 = 0, back: u32 = 0, room: u32 = 0 }

// A node's arcs are together, from its start up to its end, in the order that they were linked.
pub type Network { arcs: List<Arc>, starts: List<Size>, ends: List<Size> }

// Makes a network with no links yet, and space for exactly this many at each node.
pub fn Network.new(link_counts: [Size]) -> Network {
  var starts = List<Size>(), total: Size = 0
  for count in link_counts {
    starts.push(total)
    total += count
  }

  Network { arcs: List.filled(total, Arc {}), starts, ends: starts }
}

pub fn Network.link(edit self, from: Size, to: Size, room: u32, room_back: u32) {
  (out, back) = (@ends[from], @ends[to])
  @arcs[out] = Arc { to: u32(to), back: u32(back), room }
  @arcs[back] = Arc { to: u32(from), back: u32(out), room: room_back }
  @ends[from] += 1
  @ends[to] += 1
}

// How much could now be carried to a node along one of its links, which are numbered from 0.
pub fn Network.room_into(self, node: Size, link: Size) -> u32 {
  @arcs[@arcs[@starts[node] + link].back].room
}

// Carries until no surplus can reach a deficit. Each node has a balance, which is negative for a
// deficit. A surplus that isn't used may be left at any node that it could reach.
pub fn Network.settle(edit self, edit balances: [Int]) {
  // The shortest way is usually best. But if it's by a sliver, a round carries next to nothing and
  // the next finds another, so every other round goes by the widest way.
  var goes_by_width = false
  while balances.any(balance => balance > 0) {
    (heights, reached) = if goes_by_width {
      @rank_by_width(balances)
    } else {
      @search(node => balances[node] < 0, arc => @arcs[arc.back].room > 0)
    }

    holders = reached.filter(node => balances[node] > 0)
    if holders.is_empty() { return }
    @run_downhill(edit balances, heights, holders)
    goes_by_width = not goes_by_width
  }
}

// Whether each node has a surplus, or could be sent some of one.
pub fn Network.reach_of_surpluses(self, balances: [Int]) -> List<Bool> {
  (distances, _) = @search(node => balances[node] > 0, arc => arc.room > 0)
  distances.map(distance => distance < @unreachable())
}

// A distance that's longer than any path.
fn Network.unreachable(self) -> Size { @starts.size }

// Returns each node's distance from the nearest origin, and those that were reached, nearest first.
fn Network.search(
  self,
  is_origin: fn(Size) -> Bool,
  follows: fn(Arc) -> Bool,
) -> (List<Size>, List<Size>) {
  var distances = List.filled(@starts.size, @unreachable()), reached = List<Size>()
  for node in 0..@starts.size {
    if not is_origin(node) { continue }
    distances[node] = 0
    reached.push(node)
  }

  var done = 0
  while done < reached.size {
    node = reached[done]
    for arc in @arcs[@starts[node]..@ends[node]] {
      if distances[arc.to] == @unreachable() and follows(arc) {
        distances[arc.to] = distances[node] + 1
        reached.push(arc.to)
      }
    }

    done += 1
  }

  (distances, reached)
}

// Ranks the nodes that can reach a deficit by how much one path could carry there, with the widest
// first, and the nearest among equals. A width is a number of bits, so it's only within a factor of
// two. Returns each node's rank, and the nodes in that order.
fn Network.rank_by_width(self, balances: [Int]) -> (List<Size>, List<Size>) {
  // A node waits under the width of the best path that's been seen, until that width's turn.
  var waiting = List.filled(64, List<Size>()), widths = List.filled(@starts.size, 0)
  for node, balance in balances {
    if balance >= 0 { continue }
    widths[node] = (-balance).bit_width()
    waiting[widths[node]].push(node)
  }

  var ranks = List.filled(@starts.size, @unreachable()), ranked = List<Size>()
  for width in reverse 1..waiting.size {
    var done = 0
    while done < waiting[width].size {
      node = waiting[width][done]
      done += 1
      if ranks[node] < @unreachable() { continue }
      ranks[node] = ranked.size
      ranked.push(node)
      for arc in @arcs[@starts[node]..@ends[node]] {
        if widths[arc.to] >= width { continue }
        through = min(width, Int(@arcs[arc.back].room).bit_width())
        if through > widths[arc.to] {
          widths[arc.to] = through
          waiting[through].push(arc.to)
        }
      }
    }
  }

  (ranks, ranked)
}

// Each node that has a height has a way down to a deficit, so some of the holders' surplus always
// arrives. A node passes its surplus to lower ones, or is raised if it can't. The highest goes
// first, so surpluses merge on their way. The heights go stale, so a node that's raised too often
// sits out the rest of the round.
fn Network.run_downhill(
  edit self,
  edit balances: [Int],
  take heights: List<Size>,
  holders: [Size],
) {
  var waiting = Waiting {}
  for node in holders { waiting.push(node, heights[node]) }

  // Arrivals stop counting once the round has cost as much as a few searches for new heights.
  var arrivals = 0, steps_left = 4 * (@arcs.size + @starts.size)
  var next_arcs = copy @starts, raises = List.filled(@starts.size, Raises {})
  while waiting.pop_highest() is some(node) {
    while balances[node] > 0 and heights[node] < @unreachable() {
      steps_left -= 1
      if next_arcs[node] == @ends[node] {
        if raises[node].arrivals < arrivals { raises[node] = Raises { arrivals } }
        raises[node].count += 1
        is_out = raises[node].count > max_raises
        heights[node] = if is_out { @unreachable() } else { @lowest_exit(node, heights) + 1 }
        next_arcs[node] = @starts[node]
        continue
      }

      arc = @arcs[next_arcs[node]]
      if arc.room == 0 or heights[arc.to] >= heights[node] {
        next_arcs[node] += 1
        continue
      }

      (amount, had) = (u32(min(balances[node], Int(arc.room))), balances[arc.to])
      @arcs[next_arcs[node]].room -= amount
      @arcs[arc.back].room += amount
      balances[node] -= amount
      balances[arc.to] += amount
      if had < 0 and steps_left > 0 { arrivals += 1 }
      if had <= 0 < balances[arc.to] { waiting.push(arc.to, heights[arc.to]) }
    }
  }
}

// How often a node has been raised since there were this many arrivals.
data Raises { arrivals: Int = 0, count: Int = 0 }

// The nodes that have a surplus. Each shares a number with its height, which is quicker than a
// pair.
type Waiting { heap: Heap<Int> = Heap() }

fn Waiting.push(edit self, node: Size, height: Size) {
  @heap.push((height << 32) | node, (a, b) => a > b)
}

fn Waiting.pop_highest(edit self) -> Size? {
  @heap.pop((a, b) => a > b).map(packed => Size(u32.wrap(packed)))
}

// The height of the lowest neighbor that a node has room to send to.
fn Network.lowest_exit(self, node: Size, heights: [Size]) -> Size {
  var lowest = @unreachable()
  for arc in @arcs[@starts[node]..@ends[node]] {
    if arc.room > 0 { lowest = min(lowest, heights[arc.to]) }
  }

  lowest
}

// Carries surpluses to deficits through a network, by the push-relabel method. It moves all that
// has gathered at a node in one step. `graph.Network.max_flow` follows one path at a time, which
// takes minutes when a long chain of orders each need a little from its far end.

// One direction of a link. `back` is the position of the other.
data Arc { to: u32 = 0, back: u32 = 0, room: u32 = 0 }

// A node's arcs are together, from its start up to its end, in the order that they were linked.
pub type Network { arcs: List<Arc>, starts: List<Size>, ends: List<Size> }

// Makes a network with no links yet, and space for exactly this many at each node.
pub fn Network.new(link_counts: [Size]) -> Network {
  var starts = List<Size>(), total: Size = 0
  for count in link_counts {
    starts.push(total)
    total += count
  }

  Network { arcs: List.filled(total, Arc {}), starts, ends: starts }
}

pub fn Network.link(edit self, from: Size, to: Size, room: u32, room_back: u32) {
  (out, back) = (@ends[from], @ends[to])
  @arcs[out] = Arc { to: u32(to), back: u32(back), room }
  @arcs[back] = Arc { to: u32(from), back: u32(out), room: room_back }
  @ends[from] += 1
  @ends[to] += 1
}

// How much could now be carried to a node along one of its links, which are numbered from 0.
pub fn Network.room_into(self, node: Size, link: Size) -> u32 {
  @arcs[@arcs[@starts[node] + link].back].room
}

// Carries until no surplus can reach a deficit. Each node has a balance, which is negative for a
// deficit. A surplus that isn't used may be left at any node that it could reach.
pub fn Network.settle(edit self, edit balances: [Int]) {
  loop {
    (heights, nearest_first) = @search(node => balances[node] < 0, arc => @arcs[arc.back].room > 0)
    if not nearest_first.any(node => balances[node] > 0) { return }
    @run_downhill(edit balances, heights, nearest_first)
  }
}

// Whether each node has a surplus, or could be sent some of one.
pub fn Network.reach_of_surpluses(self, balances: [Int]) -> List<Bool> {
  (distances, _) = @search(node => balances[node] > 0, arc => arc.room > 0)
  distances.map(distance => distance < @unreachable())
}

// A distance that's longer than any path.
fn Network.unreachable(self) -> Size { @starts.size }

// Returns each node's distance from the nearest origin, and those that were reached, nearest first.
fn Network.search(
  self,
  is_origin: fn(Size) -> Bool,
  follows: fn(Arc) -> Bool,
) -> (List<Size>, List<Size>) {
  var distances = List.filled(@starts.size, @unreachable()), reached = List<Size>()
  for node in 0..@starts.size {
    if not is_origin(node) { continue }
    distances[node] = 0
    reached.push(node)
  }

  var done = 0
  while done < reached.size {
    node = reached[done]
    for arc in @arcs[@starts[node]..@ends[node]] {
      if distances[arc.to] == @unreachable() and follows(arc) {
        distances[arc.to] = distances[node] + 1
        reached.push(arc.to)
      }
    }

    done += 1
  }

  (distances, reached)
}

// A node's height is at most its distance from a deficit. Each passes its surplus one step down, or
// is raised if it can't. The farthest go first, so surpluses merge on their way. The heights go
// stale, so this stops once it has cost as much as a few searches for new ones.
fn Network.run_downhill(
  edit self,
  edit balances: [Int],
  take heights: List<Size>,
  nearest_first: [Size],
) {
  var waiting = Deque<Size>(), is_waiting = List.filled(@starts.size, false)
  for node in reverse nearest_first {
    waiting.push_back(node)
    is_waiting[node] = true
  }

  var next_arcs = copy @starts, steps_left = 4 * (@arcs.size + @starts.size)
  while steps_left > 0 and waiting.pop_front() is some(node) {
    is_waiting[node] = false
    while balances[node] > 0 and heights[node] < @unreachable() {
      steps_left -= 1
      if next_arcs[node] == @ends[node] {
        heights[node] = @lowest_exit(node, heights) + 1
        next_arcs[node] = @starts[node]
        continue
      }

      arc = @arcs[next_arcs[node]]
      if arc.room == 0 or heights[arc.to] >= heights[node] {
        next_arcs[node] += 1
        continue
      }

      amount = u32(min(balances[node], Int(arc.room)))
      @arcs[next_arcs[node]].room -= amount
      @arcs[arc.back].room += amount
      balances[node] -= amount
      balances[arc.to] += amount
      if not replace(edit is_waiting[arc.to], true) { waiting.push_back(arc.to) }
    }
  }
}

// The height of the lowest neighbor that a node has room to send to.
fn Network.lowest_exit(self, node: Size, heights: [Size]) -> Size {
  var lowest = @unreachable()
  for arc in @arcs[@starts[node]..@ends[node]] {
    if arc.room > 0 { lowest = min(lowest, heights[arc.to]) }
  }

  lowest
}

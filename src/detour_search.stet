// Finds the moves between a place's neighbors a few at a time, so that it can stop when it has
// enough. A move that's found is never found again, unless it's put back.

import ./layout { Layout }

pub type Search {
  pub readonly layout: ProofOnly<Layout>,
  // Each move waits at one of its ends, in a queue that holds its other end.
  queues: List<Deque<Size>>,
  // The place whose neighbors are being searched.
  pub readonly via: Size = 0,
  // The latest `via` that each place was a neighbor of. This is far quicker than looking up a move.
  beside: List<Size?>,
  pending: List<Pending> = [],
}
  claim are_open(@queues, @layout) and @beside.size == @queues.size
  claim every place, mark in @beside {
    if mark is some(via) { @layout.is_open(place, via) }
  }
  claim every neighbor in @pending { @layout.is_open(neighbor.place, @via) }

// A neighbor, and how many moves at the front of its queue don't lead to another.
data Pending { place: Size, passed: Size }

spec fn are_open(queues: [Deque<Size>], layout: Layout) -> Bool {
  queues.size == layout.places.size and every a, queue in queues {
    every b in queue.items() { layout.is_open(a, b) }
  }
}

// Open moves join each of the three places to the other two.
pub spec fn is_triangle(layout: Layout, a: Size, b: Size, via: Size) -> Bool {
  layout.is_open(a, b) and layout.is_open(a, via) and layout.is_open(b, via)
}

// Moves that are earlier in the list tend to be found first.
pub fn Search.new(layout: Layout, moves: [(Size, Size)]) -> Search {
  proved require every move in moves { layout.is_open(move.0, move.1) }
  claim identical(result.layout, layout)

  var queues = List.filled(layout.places.size, Deque<Size>())
  for (a, b) in moves {
    invariant are_open(queues, layout)

    // Joining the shorter queue keeps a hub's moves from being searched for each of its neighbors.
    if queues[a].size < queues[b].size { queues[a].push_back(b) } else { queues[b].push_back(a) }
  }

  Search { layout: proof_only(layout), beside: List.filled<Size?>(queues.size, none), queues }
}

pub fn Search.start_at(edit self, via: Size, neighbors: [Size]) {
  proved require every place in neighbors { @layout.is_open(place, via) }
  claim identical(@layout, old @layout) and @via == via

  @via = via
  for place in neighbors { @beside[place] = via }
  @pending = neighbors.map(place => Pending { place, passed: 0 })
}

// Takes out and returns a move to another neighbor, from each neighbor's queue that still has one.
pub fn Search.next_round(edit self) -> List<(Size, Size)> {
  claim identical(@layout, old @layout) and @via == old @via
  claim every move in result { is_triangle(@layout, move.0, move.1, @via) }

  var found = List<(Size, Size)>()
  for Pending { place, passed } in replace(edit @pending, []) {
    at = @find_neighbor(@queues[place], passed) else continue
    found.push((place, take_out(edit @queues[place], at)))
    @pending.push(Pending { place, passed: at })
  }

  found
}

// Each place may pass over the same moves again, so this has to stay a tight loop.
fn Search.find_neighbor(self, queue: Deque<Size>, from: Size) -> Size? {
  proved require every place in queue.items() { place < @beside.size }
  claim if result is some(at) { at < queue.size and @beside[queue[at]] == @via }

  for at in from..queue.size {
    if @beside[queue[at]] == @via { return at }
  }

  none
}

// Removes an item in constant time, by filling its gap with the first.
fn take_out(edit queue: Deque<Size>, at: Size) -> Size {
  proved require at < queue.size
  claim result == (old queue)[at]
  claim every item in queue.items() { (old queue).items().has(item) }

  item = queue[at]
  queue[at] = queue[0]
  queue.pop_front()
  item
}

// Lets a later place find a move again, after those that haven't been drawn on.
pub fn Search.put_back(edit self, a: Size, b: Size) {
  proved require @layout.is_open(a, b)
  claim identical(@layout, old @layout) and @via == old @via

  @queues[a].push_back(b)
}

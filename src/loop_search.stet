// Finds long loops, using each move at most once.

import ./layout { Layout }
import ./tickets { Count, is_loop }

// The search chooses among at most this many of a place's moves, so that a pass takes linear time.
const lookahead = 8

// A path that grows until it has to meet itself.
pub type Search {
  pub readonly layout: ProofOnly<Layout>,
  // Where each place may still go.
  unused: List<Set<Size>>,
  pub readonly unused_count: Count,
  path: List<Size> = [],
  // Each place's position on the path, if it's there.
  positions: List<Size?>,
}
  claim are_open(@unused, @layout) and @positions.size == @unused.size
  claim @unused_count == @unused.sum(set => set.size)
  claim every at, place in @path { place < @positions.size and @positions[place] == at }
  claim every place, position in @positions {
    if position is some(at) { at < @path.size and @path[at] == place }
  }
  claim every at in 1..@path.size { @layout.is_open(@path[at - 1], @path[at]) }

pub spec fn are_open(exits: [Set<Size>], layout: Layout) -> Bool {
  exits.size == layout.places.size and every from, set in exits {
    every to in set { layout.is_open(from, to) }
  }
}

pub spec fn Search.is_idle(self) -> Bool { @path.is_empty() }

pub fn Search.new(take exits: List<Set<Size>>, layout: ProofOnly<Layout>) -> Search {
  proved require are_open(exits, layout)
  claim identical(result.layout, layout) and result.is_idle()

  positions = List.filled<Size?>(exits.size, none)
  var unused_count: Count = 0
  for set in exits { unused_count += set.size }
  Search { layout, unused: exits, unused_count, positions }
}

pub fn Search.start_at(edit self, place: Size) {
  proved require @is_idle() and place < @layout.places.size
  claim identical(@layout, old @layout)

  @go_to(place)
}

// Returns the places of the next loop in order, or none when the path's first place has no more.
pub fn Search.next_loop(edit self) -> List<Size>? {
  claim identical(@layout, old @layout)
  claim if result is some(places) { is_loop(places, @layout) } else { @is_idle() }
  claim result is none or @unused_count < old @unused_count

  while @path.last() is some(from) {
    invariant @unused_count <= old @unused_count
    decreases (@unused_count, @path.size)

    to = @best_step(from) else {
      _ = @cut_to(@path.size - 1)
      continue
    }

    @use_up(from, to)
    if @positions[to] is some(position) { return [to] + @cut_to(position + 1) }

    @go_to(to)
  }

  none
}

// Prefers a place that's off the path, and failing that, the one that closes the longest loop.
fn Search.best_step(self, from: Size) -> Size? {
  proved require from < @unused.size
  claim if result is some(to) { @unused[from].has(to) }

  var on_path = List<Size>()
  for to in @unused[from] {
    invariant every place in on_path {
      @unused[from].has(place) and place < @positions.size and @positions[place] is not none
    }

    if @positions[to] is none { return to }
    on_path.push(to)
    if on_path.size == lookahead { break }
  }

  on_path.min_by(to => @positions[to] else never)
}

fn Search.use_up(edit self, from: Size, to: Size) {
  proved require from < @unused.size and @unused[from].has(to)
  claim identical(@layout, old @layout) and @path == old @path and @positions == old @positions
  claim @unused_count < old @unused_count

  _ = @unused[from].swap_remove(to)
  @unused_count -= if @unused[to].swap_remove(from) { 2 } else { 1 }
}

fn Search.go_to(edit self, place: Size) {
  proved require place < @positions.size and @positions[place] is none
  proved require if @path.last() is some(last) { @layout.is_open(last, place) }
  claim identical(@layout, old @layout) and identical(@unused, old @unused)

  @positions[place] = @path.size
  @path.push(place)
}

// Shortens the path to this size, and returns the places that were cut off.
fn Search.cut_to(edit self, size: Size) -> List<Size> {
  proved require size <= @path.size
  claim identical(@layout, old @layout) and identical(@unused, old @unused)
  claim @path.size == size
  claim @path == (old @path)[..size] and result == (old @path)[size..]

  removed = @path.split_off(size)
  for done, place in removed {
    invariant every other, position in old @positions {
      @positions[other]
        == if position is some(at) and size <= at < size + done { none } else { position }
    }

    @positions[place] = none
  }

  removed
}

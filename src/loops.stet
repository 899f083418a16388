// Tuning that gives loops a direction, so that the walker turns back less and gets around sooner.
//
// Each place on a loop shifts the same number of tickets from the place behind it to the place
// ahead. Any set of loops keeps the shares, and makes no round trip longer. Long loops help most,
// and the weakest move on a loop limits it, so the search looks for long loops of strong moves.

import ./tickets { Count, Tickets }

// Each direction of a move keeps at least one part in this many of the move's traffic. With none
// kept, a ring would be a fixed patrol.
const kept_part = 8

// Each pass accepts moves that are this many times weaker than the last did.
const weakening = 4

// The search chooses among at most this many of a place's moves, so that a pass takes linear time.
const lookahead = 8

pub fn turn_loops(edit tickets: Tickets) {
  claim identical(tickets.layout, old tickets.layout)

  spares = tickets.layout.open_moves().map(((a, b)) => spare(tickets, a, b))
  weakest = spares.min() else return
  var least: Count = spares.max() else return
  while least > 0 and least >= weakest {
    decreases least

    least /= weakening
    turn_strong_loops(edit tickets, least)
  }
}

// Returns the tickets that a move can shift to this direction from the other. A move that already
// leans the other way has none, so that one loop never undoes another.
fn spare(tickets: Tickets, from: Size, to: Size) -> Count {
  forward = tickets.count(from, to)
  backward = tickets.count(to, from)
  kept = (forward + backward + kept_part - 1) / kept_part
  if forward >= backward { backward - kept } else { 0 }
}

// Turns loops of moves that each have more than `least` to spare, using each move at most once.
fn turn_strong_loops(edit tickets: Tickets, least: Count) {
  claim identical(tickets.layout, old tickets.layout)

  size = tickets.layout.places.size
  unused = List.filled_by(
    size,
    from => Set.of(tickets.neighbors(from).filter(to => spare(tickets, from, to) > least)),
  )
  var search = Search { unused, positions: List.filled(size, none) }
  for start in 0..size {
    search.go_to(start)
    while search.next_loop() is some(places) {
      narrowest = List
        .filled_by(places.size, at => spare(tickets, places[at], places[(at + 1) % places.size]))
        .min()
      tickets.turn(places, narrowest else panic("a loop has places"))
    }
  }
}

// A path that grows until it has to meet itself.
type Search {
  // Where each place may still go.
  unused: List<Set<Size>>,
  path: List<Size> = [],
  // Each place's position on the path, if it's there.
  positions: List<Size?>,
}

// Returns the places of the next loop in order, or none when the path's first place has no more.
fn Search.next_loop(edit self) -> List<Size>? {
  while @path.last() is some(from) {
    to = @best_step(from) else {
      _ = @cut_to(@path.size - 1)
      continue
    }

    _ = @unused[from].swap_remove(to)
    _ = @unused[to].swap_remove(from)
    if @positions[to] is some(position) { return [to] + @cut_to(position + 1) }
    @go_to(to)
  }

  none
}

// Prefers a place that's off the path, and failing that, the one that closes the longest loop.
fn Search.best_step(self, from: Size) -> Size? {
  var on_path = List<Size>()
  for to in @unused[from] {
    if @positions[to] is none { return to }
    on_path.push(to)
    if on_path.size == lookahead { break }
  }

  on_path.min_by(to => @positions[to] else panic("it's on the path"))
}

fn Search.go_to(edit self, place: Size) {
  @positions[place] = @path.size
  @path.push(place)
}

// Shortens the path to this size, and returns the places that were cut off.
fn Search.cut_to(edit self, size: Size) -> List<Size> {
  removed = @path.split_off(size)
  for place in removed { @positions[place] = none }
  removed
}

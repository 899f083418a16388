// Turns a loop, by shifting tickets from one direction of its moves to the other.

part of tickets

// Returns the place that leads to this position on a loop. The last place leads to the first.
pub fn place_before(places: [Size], at: Size) -> Size {
  require at < places.size

  places[if at == 0 { places.size - 1 } else { at - 1 }]
}

// The places are all different, and an open move leads to each from the one before it.
pub spec fn is_loop(places: [Size], layout: Layout) -> Bool {
  places.size > 0
    and (every j in 0..places.size {
      every i in 0..j { places[i] != places[j] }
    })
    and every at, to in places { layout.is_open(place_before(places, at), to) }
}

// One of a loop's first `count` moves goes from one place to the other.
pub spec fn goes(places: [Size], count: Int, from: Int, to: Int) -> Bool {
  opaque
  any at, place in places {
    at < count and place == to and place_before(places, at) == from
  }
}

// What the count from one place to another gains when a loop's first `count` moves are turned.
pub spec fn turned(places: [Size], count: Int, amount: Int, from: Int, to: Int) -> Int {
  (if goes(places, count, from, to) { amount } else { 0 })
    - (if goes(places, count, to, from) { amount } else { 0 })
}

// Shifts `amount` of each move on a loop from the backward direction to the forward one.
pub fn Tickets.turn(edit self, places: [Size], amount: Count) {
  require not places.is_empty()
  proved require is_loop(places, @layout)
  proved require every at, to in places { amount < @exact_count(to, place_before(places, at)) }
  claim identical(@layout, old @layout) and @per_share == old @per_share
  claim every a in 0..@layout.places.size {
    every b in 0..@layout.places.size {
      @exact_count(a, b) == (old self).exact_count(a, b) + turned(places, places.size, amount, a, b)
    }
  }

  last = places[places.size - 1]
  var from = last
  for at, to in places {
    // The moves so far are turned, and none is opened or closed.
    invariant from == if at == 0 { last } else { places[at - 1] }
    invariant is_turned_up_to(old @tallies, @tallies, places, at, amount)
    invariant has_just_open_moves(@tallies, @layout)

    // This is why a whole loop keeps the shares: at the end, `from` is `last` again.
    invariant is_shifted(old @tallies, @tallies, last, from, amount)

    // No earlier move took this one's tickets back, so it still has them to give.
    proof next_move_can_lean(old self, @tallies, places, at, amount)
    spec before = @tallies
    lean(edit @tallies, @layout, from, to, amount)

    // Leaning this move turns the loop one move further.
    proof one_more_is_turned(old @tallies, before, @tallies, @layout, places, at, amount)
    from = to
  }

  // The two ends of the shift have met, so every place's sums are as they were.
  proof whole_loop_is_balanced(old @tallies, @tallies, @layout, @per_share, last, amount)
}

// The only change is that a loop's first `count` moves are turned.
spec fn is_turned_up_to(
  was: [Tally],
  now: [Tally],
  places: [Size],
  count: Int,
  amount: Int,
) -> Bool {
  now.size == was.size and every a in 0..now.size {
    every b in 0..now.size {
      count_in(now, a, b) == count_in(was, a, b) + turned(places, count, amount, a, b)
    }
  }
}

// Tickets take each open move in both directions, and take no other move.
spec fn has_just_open_moves(tallies: [Tally], layout: Layout) -> Bool {
  tallies.size == layout.places.size
    and uses_only_moves(tallies, layout)
    and every move in layout.moves { is_kept(tallies, layout, move.0, move.1) }
}

// Part of a loop is turned, so the sums are off at just its two ends, and by opposite amounts.
spec fn is_shifted(was: [Tally], now: [Tally], start: Size, end: Size, amount: Int) -> Bool {
  every place in 0..was.size {
    held_by(now, place) == held_by(was, place) + gain(place, start, end, amount)
      and naming(now, place) == naming(was, place) - gain(place, start, end, amount)
  }
}

// What the count from a to b gains when one move leans by `amount`.
spec fn leaned(from: Int, to: Int, amount: Int, a: Int, b: Int) -> Int {
  if a == from and b == to { amount } else if a == to and b == from { -amount } else { 0 }
}

spec fn is_leaned(was: [Tally], now: [Tally], from: Size, to: Size, amount: Int) -> Bool {
  now.size == was.size and every a in 0..now.size {
    every b in 0..now.size {
      count_in(now, a, b) == count_in(was, a, b) + leaned(from, to, amount, a, b)
    }
  }
}

// Shifts some of one move's traffic to this direction from the other.
fn lean(edit tallies: List<Tally>, layout: Layout, from: Size, to: Size, amount: Count) {
  require layout.is_open(from, to), amount < (tallies[to].get(from) else 0)
  proved require has_just_open_moves(tallies, layout)
  proved require count_in(tallies, from, to) + amount < 1 << 127
  claim never panics
  claim has_just_open_moves(tallies, layout)
  claim is_shifted(old tallies, tallies, from, to, amount)
  claim is_leaned(old tallies, tallies, from, to, amount)

  add(edit tallies, from, to, amount)
  add(edit tallies, to, from, -amount)
}

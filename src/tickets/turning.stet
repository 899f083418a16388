// Turns a loop, by shifting tickets from one direction of its moves to the other.

part of tickets

// Returns the place that leads to this position on a loop. The last place leads to the first.
pub fn place_before(places: [Size], at: Size) -> Size {
  require at < places.size

  places[if at == 0 { places.size - 1 } else { at - 1 }]
}

// The places are all different, and an open move leads to each from the one before it.
pub spec fn is_loop(places: [Size], layout: Layout) -> Bool {
  places.size > 0
    and (every j in 0..places.size {
      every i in 0..j { places[i] != places[j] }
    })
    and every at, to in places { layout.is_open(place_before(places, at), to) }
}

// One of a loop's first `count` moves goes from one place to the other.
pub spec fn goes(places: [Size], count: Int, from: Int, to: Int) -> Bool {
  opaque
  any at, place in places {
    at < count and place == to and place_before(places, at) == from
  }
}

// What the count from one place to another gains when a loop's first `count` moves are turned.
pub spec fn turned(places: [Size], count: Int, amount: Int, from: Int, to: Int) -> Int {
  (if goes(places, count, from, to) { amount } else { 0 })
    - (if goes(places, count, to, from) { amount } else { 0 })
}

// Shifts `amount` of each move on a loop from the backward direction to the forward one.
pub fn Tickets.turn(edit self, places: [Size], amount: Count) {
  require not places.is_empty()
  proved require is_loop(places, @layout)
  proved require every at, to in places { amount < @exact_count(to, place_before(places, at)) }
  claim identical(@layout, old @layout) and @per_share == old @per_share
  claim every a in 0..@layout.places.size {
    every b in 0..@layout.places.size {
      @exact_count(a, b) == (old self).exact_count(a, b) + turned(places, places.size, amount, a, b)
    }
  }

  proof counts_fit(@rows, @layout, @per_share)
  last = places[places.size - 1]
  var from = last
  for at, to in places {
    invariant from == if at == 0 { last } else { places[at - 1] }
    invariant @rows.size == @layout.places.size and uses_only_moves(@rows, @layout)

    // Turning never closes a move.
    invariant every move in @layout.moves { is_kept(@rows, @layout, move.0, move.1) }
    invariant every a in 0..@rows.size {
      every b in 0..@rows.size {
        count_in(@rows, a, b) == count_in(old @rows, a, b) + turned(places, at, amount, a, b)
      }
    }

    // This is why a whole loop keeps the shares: at the end, `from` is `last` again.
    invariant is_shifted(old @rows, @rows, last, from, amount)

    proof turns_one_more(places, @layout, at, amount)
    prove from == place_before(places, at) and @layout.is_open(from, to)
    prove turned(places, at, amount, from, to) <= amount < count_in(old @rows, to, from) < 1 << 126
    prove count_in(@rows, to, from)
      == count_in(old @rows, to, from) + turned(places, at, amount, to, from)
    prove amount < count_in(@rows, to, from)
    lean(edit @rows, @layout, from, to, amount)
    from = to
  }

  proof whole_loop_is_balanced(old @rows, @rows, @layout, @per_share, last, amount)
}

// Part of a loop is turned, so the sums are off at just its two ends, and by opposite amounts.
spec fn is_shifted(was: [Row], now: [Row], start: Size, end: Size, amount: Int) -> Bool {
  every place in 0..was.size {
    held_by(now, place) == held_by(was, place) + gain(place, start, end, amount)
      and naming(now, place) == naming(was, place) - gain(place, start, end, amount)
  }
}

// What the count from a to b gains when one move leans by `amount`.
spec fn leaned(from: Int, to: Int, amount: Int, a: Int, b: Int) -> Int {
  if a == from and b == to { amount } else if a == to and b == from { -amount } else { 0 }
}

// Shifts some of one move's traffic to this direction from the other.
fn lean(edit rows: List<Row>, layout: Layout, from: Size, to: Size, amount: Count) {
  require layout.is_open(from, to), amount < (rows[to].get(from) else 0)
  proved require rows.size == layout.places.size and uses_only_moves(rows, layout)
  proved require every move in layout.moves { is_kept(rows, layout, move.0, move.1) }
  proved require count_in(rows, from, to) + amount < 1 << 127
  claim never panics
  claim rows.size == layout.places.size and uses_only_moves(rows, layout)
  claim every move in layout.moves { is_kept(rows, layout, move.0, move.1) }
  claim is_shifted(old rows, rows, from, to, amount)
  claim every a in 0..rows.size {
    every b in 0..rows.size {
      count_in(rows, a, b) == count_in(old rows, a, b) + leaned(from, to, amount, a, b)
    }
  }

  add(edit rows, from, to, amount)
  add(edit rows, to, from, -amount)
}

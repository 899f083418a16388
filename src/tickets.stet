// A walk's chances as whole numbers, so that nothing is ever rounded.
//
// Each place holds tickets in proportion to its share. A ticket names where to go next, which may
// be the place itself, and a step draws one. The shares are preserved exactly when each place is
// named by as many tickets as it holds.
//
// This file has the counts and the ways to read them. Each job that needs them is a part.

part tickets/metropolis, tickets/trading, tickets/turning, tickets/drawing
part proofs/tickets, proofs/metropolis, proofs/trading, proofs/turning, proofs/drawing

import random { Rng }
import ./layout { Layout, is_end }
import ./rules { is_reversible }

// A share may be any Int, and a place holds many tickets for each unit of it.
pub type Count = i128 where it >= 0

// The number of a place's tickets that name each destination.
type Tally = Map<Size, Count>

pub type Tickets { pub readonly layout: Layout, pub readonly per_share: Int, tallies: List<Tally> }
  claim @per_share > 0 and @tallies.size == @layout.places.size
  claim is_balanced(@tallies, @layout, @per_share)
  claim uses_only_moves(@tallies, @layout)
  claim every move in @layout.moves { is_kept(@tallies, @layout, move.0, move.1) }

spec fn count_in(tallies: [Tally], from: Int, to: Int) -> Int {
  if 0 <= from < tallies.size and 0 <= to < tallies.size { tallies[from].get(to) else 0 } else { 0 }
}

spec fn held_by(tallies: [Tally], from: Int) -> Int {
  range_list(0, tallies.size).sum(to => count_in(tallies, from, to))
}

spec fn naming(tallies: [Tally], to: Int) -> Int {
  range_list(0, tallies.size).sum(from => count_in(tallies, from, to))
}

spec fn is_balanced(tallies: [Tally], layout: Layout, per_share: Int) -> Bool {
  every number, place in layout.places {
    held_by(tallies, number) == place.share * per_share
      and naming(tallies, number) == place.share * per_share
  }
}

spec fn uses_only_moves(tallies: [Tally], layout: Layout) -> Bool {
  every from, tally in tallies {
    every to, _ in tally { to == from or layout.is_open(from, to) }
  }
}

// If this move is open, some ticket takes it in each direction.
spec fn is_kept(tallies: [Tally], layout: Layout, a: Size, b: Size) -> Bool {
  if layout.is_open(a, b) {
    count_in(tallies, a, b) > 0 and count_in(tallies, b, a) > 0
  } else {
    true
  }
}

// What a place gains when `amount` passes from one place to another.
spec fn gain(place: Int, receiver: Int, giver: Int, amount: Int) -> Int {
  (if place == receiver { amount } else { 0 }) - (if place == giver { amount } else { 0 })
}

fn add(edit tallies: List<Tally>, from: Size, to: Size, change: i128) {
  require from < tallies.size, to < tallies.size
  proved require 0 <= count_in(tallies, from, to) + change < 1 << 127
  claim never panics
  claim only_count_changes(old tallies, tallies, from, to, change)
  claim every place in 0..tallies.size {
    sums_follow(old tallies, tallies, from, to, change, place)
  }

  claim every a in 0..tallies.size {
    every b: Size {
      tallies[a].has(b) == ((old tallies)[a].has(b) or (a == from and b == to))
    }
  }

  tallies[from].get_or_insert(to, 0) += change

  prove every place in 0..tallies.size {
    sums_follow(old tallies, tallies, from, to, change, place)
  } by {
    sums_of_one_change(old tallies, tallies, from, to, change, place)
  }
}

spec fn only_count_changes(was: [Tally], now: [Tally], from: Int, to: Int, change: Int) -> Bool {
  now.size == was.size and every a in 0..was.size {
    every b in 0..was.size {
      count_in(now, a, b) == count_in(was, a, b) + if a == from and b == to { change } else { 0 }
    }
  }
}

spec fn sums_follow(
  was: [Tally],
  now: [Tally],
  from: Int,
  to: Int,
  change: Int,
  place: Int,
) -> Bool {
  held_by(now, place) == held_by(was, place) + (if place == from { change } else { 0 })
    and naming(now, place) == naming(was, place) + (if place == to { change } else { 0 })
}

// Returns the number of tickets that a place holds.
pub fn Tickets.total(self, place: Size) -> Count {
  require place < @layout.places.size

  i128(@layout.places[place].share) * @per_share
}

// Returns the number of `from`'s tickets that name `to`.
pub fn Tickets.count(self, from: Size, to: Size) -> Count {
  require from < @layout.places.size
  claim never panics
  claim result == @exact_count(from, to)
  claim result == 0 or to == from or @layout.is_open(from, to)
  claim result <= @layout.places[from].share * @per_share < (1 << 126) - 4

  proof counts_fit(@tallies, @layout, @per_share)
  @tallies[from].get(to) else 0
}

// The same, for claims.
pub spec fn Tickets.exact_count(self, from: Int, to: Int) -> Int { count_in(@tallies, from, to) }

// Returns the number of a place's tickets that stand still.
pub fn Tickets.stays(self, place: Size) -> Count {
  require place < @layout.places.size

  @count(place, place)
}

// Returns the places that an open move joins to this one.
pub fn Tickets.open_neighbors(self, place: Size) -> List<Size> {
  proved require place < @layout.places.size
  claim result.all_distinct(other => other)
  claim every other in result { @layout.is_open(place, other) }
  claim every other in 0..@layout.places.size {
    if @layout.is_open(place, other) { result.has(other) }
  }

  prove every other in 0..@layout.places.size {
    if @layout.is_open(place, other) { other != place and @tallies[place].keys().has(other) }
  } by {
    @open_move_is_kept(place, other)
  }

  @tallies[place].keys().filter(to => to != place)
}

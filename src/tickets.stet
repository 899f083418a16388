// A walk's chances as whole numbers, so that nothing is ever rounded.
//
// Each place holds tickets in proportion to its share. A ticket names where to go next, which may
// be the place itself, and a step draws one. The shares are preserved exactly when each place is
// named by as many tickets as it holds.

part proofs/tickets

import random { Rng }
import ./layout { Layout, is_end }
import ./rules { is_reversible }

// A share may be any Int, and a place holds many tickets for each unit of it.
pub type Count = i128 where it >= 0

// The number of a place's tickets that name each destination.
type Row = Map<Size, Count>

// Tuning moves whole tickets, so each proposal is split into this many. The number has many small
// factors, which keeps the fractions short.
const tickets_per_proposal = 240

pub type Tickets { pub readonly layout: Layout, pub readonly per_share: Int, rows: List<Row> }
  claim @per_share > 0 and @rows.size == @layout.places.size
  claim is_balanced(@rows, @layout, @per_share)
  claim uses_only_moves(@rows, @layout)
  claim every move in @layout.moves { is_kept(@rows, @layout, move.0, move.1) }

spec fn count_in(rows: [Row], from: Int, to: Int) -> Int {
  if 0 <= from < rows.size and 0 <= to < rows.size { rows[from].get(to) else 0 } else { 0 }
}

spec fn held_by(rows: [Row], from: Int) -> Int {
  range_list(0, rows.size).sum(to => count_in(rows, from, to))
}

spec fn naming(rows: [Row], to: Int) -> Int {
  range_list(0, rows.size).sum(from => count_in(rows, from, to))
}

spec fn is_balanced(rows: [Row], layout: Layout, per_share: Int) -> Bool {
  every number, place in layout.places {
    held_by(rows, number) == place.share * per_share
      and naming(rows, number) == place.share * per_share
  }
}

spec fn uses_only_moves(rows: [Row], layout: Layout) -> Bool {
  every from, row in rows {
    every to, _ in row { to == from or layout.is_open(from, to) }
  }
}

// If this move is open, some ticket takes it in each direction.
spec fn is_kept(rows: [Row], layout: Layout, a: Size, b: Size) -> Bool {
  if layout.is_open(a, b) { count_in(rows, a, b) > 0 and count_in(rows, b, a) > 0 } else { true }
}

// The chance of a move is 1 / `most_neighbors`, times the ratio of the shares if that's below one.
pub spec fn Tickets.is_metropolis(self) -> Bool {
  spec places = @layout.places
  any most_neighbors: Size {
    @layout.has_most_neighbors(most_neighbors) and every a, from in places {
      every b, to in places {
        a == b
          or @exact_count(a, b) * max(most_neighbors, 1)
            == if @layout.is_open(a, b) { min(from.share, to.share) * @per_share } else { 0 }
      }
    }
  }
}

// Builds the walk that the Metropolis rule gives. It proposes each neighbor with the same chance
// everywhere, and accepts with the ratio of the two shares if that's below one. So each direction
// of a move gets tickets in proportion to the smaller share, and the rest stand still.
pub fn Tickets.metropolis(take layout: Layout) -> Tickets {
  claim identical(result.layout, old layout) and result.is_metropolis() and is_reversible(result)
  claim every a in 0..result.layout.places.size {
    every b in 0..result.layout.places.size {
      a == b
        or result.exact_count(a, b)
          == if result.layout.is_open(a, b) { untuned_count(result.layout, a, b) } else { 0 }
    }
  }

  moves = layout.open_moves()
  most_neighbors = layout.moves_at_each_place(moves).max() else never
  per_share = max(most_neighbors, 1) * tickets_per_proposal
  var rows = standing_still(layout, per_share)
  for done, (a, b) in moves {
    invariant is_balanced(rows, layout, per_share) and uses_only_moves(rows, layout)

    // Just the moves so far have tickets.
    invariant rows.size == layout.places.size and has_untuned(rows, layout, moves[..done])

    // Each move that's still to come can have a whole proposal's tickets.
    invariant every number, place in layout.places {
      count_in(rows, number, number)
        >= place.share * tickets_per_proposal * moves[done..].count(move => is_end(move, number))
    }

    prove every place in 0..rows.size {
      moves[done..].count(move => is_end(move, place))
        == moves[done + 1..].count(move => is_end(move, place)) + Int(place == a or place == b)
    }

    prove not moves[..done].has((a, b))
    spec was = rows
    trade_stays(edit rows, layout, per_share, a, b, metropolis_count(layout, a, b))
    proof one_more_is_untuned(was, rows, layout, moves[..done], a, b)
  }

  prove every place in 0..rows.size {
    layout.neighbor_count(place) == moves.count(move => is_end(move, place))
  } by {
    layout.counts_neighbors(moves, place)
  }

  prove layout.has_most_neighbors(most_neighbors)
  proof untuned_are_kept(rows, layout, moves)
  tickets = Tickets { layout, per_share, rows }
  proof follows_the_rule(tickets, moves, most_neighbors)
  tickets
}

// Returns the tickets that the Metropolis rule gives to each direction of an open move.
pub fn metropolis_count(layout: Layout, a: Size, b: Size) -> Count {
  proved require max(a, b) < layout.places.size
  claim never panics
  claim result == untuned_count(layout, a, b)

  i128(min(layout.places[a].share, layout.places[b].share)) * tickets_per_proposal
}

// The same, for claims.
pub spec fn untuned_count(layout: Layout, a: Size, b: Size) -> Int {
  if a >= layout.places.size or b >= layout.places.size { return 0 }
  min(layout.places[a].share, layout.places[b].share) * tickets_per_proposal
}

fn standing_still(layout: Layout, per_share: Int) -> List<Row> {
  require per_share > 0
  claim result.size == layout.places.size
  claim is_balanced(result, layout, per_share) and uses_only_moves(result, layout)
  claim every from, place in layout.places {
    every to in 0..result.size {
      count_in(result, from, to) == if from == to { place.share * per_share } else { 0 }
    }
  }

  var rows = List.filled(layout.places.size, Row())
  for number, place in layout.places {
    invariant rows.size == layout.places.size and uses_only_moves(rows, layout)
    invariant every other in 0..rows.size {
      spec total = if other < number { layout.places[other].share * per_share } else { 0 }
      held_by(rows, other) == total and naming(rows, other) == total
    }

    invariant every from in 0..rows.size {
      every to in 0..rows.size {
        count_in(rows, from, to)
          == if from == to and from < number { layout.places[from].share * per_share } else { 0 }
      }
    }

    add(edit rows, number, number, i128(place.share) * per_share)
  }

  rows
}

// What the count from one place to another gains when a and b trade `amount` of their stays.
pub spec fn traded(a: Int, b: Int, amount: Int, from: Int, to: Int) -> Int {
  if (from != a and from != b) or (to != a and to != b) {
    0
  } else if from == to {
    -amount
  } else {
    amount
  }
}

// Has two neighbors send each other the same number of the tickets that stood still.
fn trade_stays(
  edit rows: List<Row>,
  layout: Layout,
  per_share: Int,
  a: Size,
  b: Size,
  amount: Count,
) {
  require layout.is_open(a, b)
  proved require rows.size == layout.places.size
  proved require is_balanced(rows, layout, per_share) and uses_only_moves(rows, layout)
  proved require amount <= min(count_in(rows, a, a), count_in(rows, b, b))
  claim never panics
  claim rows.size == layout.places.size
  claim is_balanced(rows, layout, per_share) and uses_only_moves(rows, layout)
  claim if amount > 0 { is_kept(rows, layout, a, b) }
  claim every from in 0..rows.size {
    every to in 0..rows.size {
      count_in(rows, from, to) == count_in(old rows, from, to) + traded(a, b, amount, from, to)
    }
  }

  proof counts_fit(rows, layout, per_share)
  redirect(edit rows, a, a, b, amount)
  redirect(edit rows, b, b, a, amount)
}

// What a place gains when `amount` passes from one place to another.
spec fn gain(place: Int, receiver: Int, giver: Int, amount: Int) -> Int {
  (if place == receiver { amount } else { 0 }) - (if place == giver { amount } else { 0 })
}

// Has some of a place's tickets name another destination.
fn redirect(edit rows: List<Row>, from: Size, old_to: Size, new_to: Size, amount: Count) {
  proved require from < rows.size, old_to < rows.size, new_to < rows.size, old_to != new_to
  proved require amount <= count_in(rows, from, old_to),
    count_in(rows, from, new_to) + amount < 1 << 127
  claim never panics
  claim rows.size == (old rows).size
  claim every a in 0..rows.size {
    every b in 0..rows.size {
      count_in(rows, a, b)
        == count_in(old rows, a, b) + if a == from { gain(b, new_to, old_to, amount) } else { 0 }
    }
  }

  claim every place in 0..rows.size {
    held_by(rows, place) == held_by(old rows, place)
      and naming(rows, place) == naming(old rows, place) + gain(place, new_to, old_to, amount)
  }

  claim every a in 0..rows.size {
    every b: Size {
      rows[a].has(b) == ((old rows)[a].has(b) or (a == from and (b == old_to or b == new_to)))
    }
  }

  add(edit rows, from, old_to, -amount)
  add(edit rows, from, new_to, amount)
}

fn add(edit rows: List<Row>, from: Size, to: Size, change: i128) {
  require from < rows.size, to < rows.size
  proved require 0 <= count_in(rows, from, to) + change < 1 << 127
  claim never panics
  claim only_count_changes(old rows, rows, from, to, change)
  claim every place in 0..rows.size { sums_follow(old rows, rows, from, to, change, place) }
  claim every a in 0..rows.size {
    every b: Size {
      rows[a].has(b) == ((old rows)[a].has(b) or (a == from and b == to))
    }
  }

  rows[from].get_or_insert(to, 0) += change

  prove every place in 0..rows.size { sums_follow(old rows, rows, from, to, change, place) } by {
    sums_of_one_change(old rows, rows, from, to, change, place)
  }
}

spec fn only_count_changes(was: [Row], now: [Row], from: Int, to: Int, change: Int) -> Bool {
  now.size == was.size and every a in 0..was.size {
    every b in 0..was.size {
      count_in(now, a, b) == count_in(was, a, b) + if a == from and b == to { change } else { 0 }
    }
  }
}

spec fn sums_follow(was: [Row], now: [Row], from: Int, to: Int, change: Int, place: Int) -> Bool {
  held_by(now, place) == held_by(was, place) + (if place == from { change } else { 0 })
    and naming(now, place) == naming(was, place) + (if place == to { change } else { 0 })
}

proof fn sums_of_one_change(was: [Row], now: [Row], from: Int, to: Int, change: Int, place: Int) {
  require 0 <= from < was.size, 0 <= to < was.size, 0 <= place < was.size
  require only_count_changes(was, now, from, to, change)
  claim sums_follow(was, now, from, to, change, place)

  places = range_list(0, was.size)
  sum_differs_at(places, to, b => count_in(was, place, b), b => count_in(now, place, b))
  sum_differs_at(places, from, a => count_in(was, a, place), a => count_in(now, a, place))
}

// Returns the number of tickets that a place holds.
pub fn Tickets.total(self, place: Size) -> Count {
  require place < @layout.places.size

  i128(@layout.places[place].share) * @per_share
}

// Returns the number of `from`'s tickets that name `to`.
pub fn Tickets.count(self, from: Size, to: Size) -> Count {
  require from < @layout.places.size
  claim never panics
  claim result == @exact_count(from, to)
  claim result == 0 or to == from or @layout.is_open(from, to)
  claim result <= @layout.places[from].share * @per_share < (1 << 126) - 4

  proof counts_fit(@rows, @layout, @per_share)
  @rows[from].get(to) else 0
}

// The same, for claims.
pub spec fn Tickets.exact_count(self, from: Int, to: Int) -> Int { count_in(@rows, from, to) }

// Returns the number of a place's tickets that stand still.
pub fn Tickets.stays(self, place: Size) -> Count {
  require place < @layout.places.size

  @count(place, place)
}

// Returns the places that an open move joins to this one.
pub fn Tickets.neighbors(self, place: Size) -> List<Size> {
  proved require place < @layout.places.size
  claim result.all_distinct(other => other)
  claim every other in result { @layout.is_open(place, other) }
  claim every other in 0..@layout.places.size {
    if @layout.is_open(place, other) { result.has(other) }
  }

  prove every other in 0..@layout.places.size {
    if @layout.is_open(place, other) { other != place and @rows[place].keys().has(other) }
  } by {
    @open_move_is_kept(place, other)
  }

  @rows[place].keys().filter(to => to != place)
}

// A place's tickets are numbered from 0, a destination at a time. This is the place that one names.
pub spec fn Tickets.name_on(self, from: Size, ticket: Int) -> Int {
  require from < @rows.size

  name_among(@rows[from].entry_list(), 0, ticket)
}

spec fn name_among(entries: [MapEntry<Size, Count>], first_ticket: Int, ticket: Int) -> Int {
  if entries.is_empty() { return -1 }
  end = first_ticket + entries[0].value
  if ticket < end { entries[0].key } else { name_among(entries[1..], end, ticket) }
}

// Says whether a ticket was drawn fairly: its number's two digits, in the base `per_share`, are the
// generator's next two draws, each from that digit's whole range.
pub spec fn Tickets.is_drawn(self, from: Size, ticket: Int, before: Rng, after: Rng) -> Bool {
  if from >= @rows.size or @layout.places[from].share <= 0 { return false }
  (high, low, rest) = two_draws(before, @layout.places[from].share, @per_share)
  ticket == high * @per_share + low and identical(after, rest)
}

// Only claims use this, since they can't call `below` themselves.
fn two_draws(take rng: Rng, first_range: Int, second_range: Int) -> (Int, Int, Rng) {
  require first_range > 0, second_range > 0

  first = rng.below(first_range)
  second = rng.below(second_range)
  (first, second, rng)
}

// The tickets from the end of the run before this one, up to `end`, all name the place `to`.
pub data Run { to: Size, end: Count }

// The runs are a place's tickets in order, and cover them all.
pub spec fn Tickets.has_runs(self, from: Size, runs: [Run]) -> Bool {
  from < @rows.size
    and start_of(runs, runs.size) == @layout.places[from].share * @per_share
    and every at, run in runs { @has_run(from, start_of(runs, at), run) }
}

spec fn Tickets.has_run(self, from: Size, start: Int, run: Run) -> Bool {
  require from < @rows.size

  (run.to == from or @layout.is_open(from, run.to))
    and every ticket in start..run.end { @name_on(from, ticket) == run.to }
}

spec fn start_of(runs: [Run], at: Int) -> Int {
  if 0 < at <= runs.size { runs[at - 1].end } else { 0 }
}

// Returns a place's tickets in a form that's quick to draw from.
pub fn Tickets.runs(self, from: Size) -> List<Run> {
  proved require from < @layout.places.size
  claim @has_runs(from, result)
  claim never panics

  proof row_adds_up(self, from)
  entries = @rows[from].entry_list()
  var runs = List<Run>(), end: Count = 0
  for done, entry in entries {
    invariant runs.size == done and end == start_of(runs, done)
    invariant end == entries[..done].sum(earlier => earlier.value)

    // Each run so far has just the tickets that name its place.
    invariant every at, run in runs { @has_run(from, start_of(runs, at), run) }

    prove end + entry.value <= entries.sum(other => other.value) < 1 << 126
    prove every ticket in end..end + entry.value { @name_on(from, ticket) == entry.key } by {
      names_its_entry(entries, 0, done, ticket)
    }

    end += entry.value
    runs.push(Run { to: entry.key, end })
  }

  runs
}

// Draws one of a place's tickets, each as likely as any other, and returns the place that it names.
pub fn Tickets.draw(self, from: Size, runs: [Run], edit rng: Rng) -> Size {
  require from < @layout.places.size, @layout.has_share(from)
  proved require @has_runs(from, runs)
  claim result == from or @layout.is_open(from, result)
  claim any ticket: Count {
    @is_drawn(from, ticket, old rng, rng) and result == @name_on(from, ticket)
  }

  named_by(runs, @random_ticket(from, edit rng))
}

fn Tickets.random_ticket(self, from: Size, edit rng: Rng) -> Count {
  proved require from < @rows.size and @layout.has_share(from)
  claim @is_drawn(from, result, old rng, rng)
  claim result < @layout.places[from].share * @per_share

  // The total may not fit in an Int, but its two factors do.
  unit = rng.below(@layout.places[from].share)
  i128(unit) * @per_share + rng.below(@per_share)
}

fn named_by(runs: [Run], ticket: Count) -> Size {
  proved require ticket < start_of(runs, runs.size)
  claim any at, run in runs { result == run.to and start_of(runs, at) <= ticket < run.end }

  runs[runs.partition_point(run => run.end <= ticket)].to
}

// Has two neighbors each give `amount` of the tickets that stand still to the move between them.
pub fn Tickets.visit_each_other(edit self, a: Size, b: Size, amount: Count) {
  proved require @layout.is_open(a, b), amount <= min(@exact_count(a, a), @exact_count(b, b))
  claim if is_reversible(old self) { is_reversible(self) }
  claim identical(@layout, old @layout) and @per_share == old @per_share
  claim every from in 0..@layout.places.size {
    every to in 0..@layout.places.size {
      @exact_count(from, to) == (old self).exact_count(from, to) + traded(a, b, amount, from, to)
    }
  }

  trade_stays(edit @rows, @layout, @per_share, a, b, amount)
}

// Takes `amount` from each direction of the move between a and b. Each end trades visits with
// another neighbor instead, which stands still that much less. Those two may be the same place.
pub fn Tickets.divert(edit self, a: Size, beside_a: Size, b: Size, beside_b: Size, amount: Count) {
  proved require @layout.is_open(a, b), amount < min(@exact_count(a, b), @exact_count(b, a))
  proved require @layout.is_open(a, beside_a),
    @layout.is_open(b, beside_b),
    beside_a != b,
    beside_b != a
  proved require amount <= min(@exact_count(beside_a, beside_a), @exact_count(beside_b, beside_b))
  proved require beside_a != beside_b or 2 * amount <= @exact_count(beside_a, beside_a)
  claim identical(@layout, old @layout) and @per_share == old @per_share
  claim if is_reversible(old self) { is_reversible(self) }
  claim @exact_count(a, b) == (old self).exact_count(a, b) - amount
  claim @exact_count(b, a) == (old self).exact_count(b, a) - amount
  claim every from in 0..@layout.places.size {
    every to in 0..@layout.places.size {
      from == to
        or (from == a and to == b)
        or (from == b and to == a)
        or @exact_count(from, to) >= (old self).exact_count(from, to)
    }
  }

  claim every place in 0..@layout.places.size {
    @exact_count(place, place)
      == (old self).exact_count(place, place)
        - (if place == beside_a { amount } else { 0 })
        - (if place == beside_b { amount } else { 0 })
  }

  @stay_apart(a, b, amount)
  spec apart = self
  @visit_each_other(a, beside_a, amount)
  spec halfway = self
  @visit_each_other(b, beside_b, amount)
  prove every place in 0..@layout.places.size {
    @exact_count(place, place)
      == (old self).exact_count(place, place)
        - (if place == beside_a { amount } else { 0 })
        - (if place == beside_b { amount } else { 0 })
  } by {
    prove apart.exact_count(place, place)
      == (old self).exact_count(place, place) - traded(a, b, amount, place, place)
    prove halfway.exact_count(place, place)
      == apart.exact_count(place, place) + traded(a, beside_a, amount, place, place)
    prove @exact_count(place, place)
      == halfway.exact_count(place, place) + traded(b, beside_b, amount, place, place)
    stays_are_diverted(a, beside_a, b, beside_b, amount, place)
  }
}

// The reverse of `visit_each_other`.
fn Tickets.stay_apart(edit self, a: Size, b: Size, amount: Count) {
  require max(a, b) < @layout.places.size, @layout.is_open(a, b)
  require amount < @count(a, b), amount < @count(b, a)
  claim if is_reversible(old self) { is_reversible(self) }
  claim identical(@layout, old @layout) and @per_share == old @per_share
  claim every from in 0..@layout.places.size {
    every to in 0..@layout.places.size {
      @exact_count(from, to) == (old self).exact_count(from, to) - traded(a, b, amount, from, to)
    }
  }

  proof counts_fit(@rows, @layout, @per_share)
  redirect(edit @rows, a, b, a, amount)
  prove uses_only_moves(@rows, @layout)
  spec halfway = @rows
  redirect(edit @rows, b, a, b, amount)
  prove uses_only_moves(@rows, @layout)
  prove every place in 0..@rows.size {
    held_by(@rows, place) == held_by(old @rows, place)
      and naming(@rows, place) == naming(old @rows, place)
  }

  prove is_balanced(@rows, @layout, @per_share)
  proof redirects_are_a_trade(old @rows, halfway, @rows, a, b, amount)
  proof trade_keeps_moves(old @rows, @rows, @layout, a, b, -amount)
  proof trade_is_reversible(old self, self, a, b, -amount)
}

// Returns the place that leads to this position on a loop. The last place leads to the first.
pub fn place_before(places: [Size], at: Size) -> Size {
  require at < places.size

  places[if at == 0 { places.size - 1 } else { at - 1 }]
}

// The places are all different, and an open move leads to each from the one before it.
pub spec fn is_loop(places: [Size], layout: Layout) -> Bool {
  places.size > 0
    and (every j in 0..places.size {
      every i in 0..j { places[i] != places[j] }
    })
    and every at, to in places { layout.is_open(place_before(places, at), to) }
}

// One of a loop's first `count` moves goes from one place to the other.
pub spec fn goes(places: [Size], count: Int, from: Int, to: Int) -> Bool {
  opaque
  any at, place in places {
    at < count and place == to and place_before(places, at) == from
  }
}

// What the count from one place to another gains when a loop's first `count` moves are turned.
pub spec fn turned(places: [Size], count: Int, amount: Int, from: Int, to: Int) -> Int {
  (if goes(places, count, from, to) { amount } else { 0 })
    - (if goes(places, count, to, from) { amount } else { 0 })
}

// Shifts `amount` of each move on a loop from the backward direction to the forward one.
pub fn Tickets.turn(edit self, places: [Size], amount: Count) {
  require not places.is_empty()
  proved require is_loop(places, @layout)
  proved require every at, to in places { amount < @exact_count(to, place_before(places, at)) }
  claim identical(@layout, old @layout) and @per_share == old @per_share
  claim every a in 0..@layout.places.size {
    every b in 0..@layout.places.size {
      @exact_count(a, b) == (old self).exact_count(a, b) + turned(places, places.size, amount, a, b)
    }
  }

  proof counts_fit(@rows, @layout, @per_share)
  last = places[places.size - 1]
  var from = last
  for at, to in places {
    invariant from == if at == 0 { last } else { places[at - 1] }
    invariant @rows.size == @layout.places.size and uses_only_moves(@rows, @layout)

    // Turning never closes a move.
    invariant every move in @layout.moves { is_kept(@rows, @layout, move.0, move.1) }
    invariant every a in 0..@rows.size {
      every b in 0..@rows.size {
        count_in(@rows, a, b) == count_in(old @rows, a, b) + turned(places, at, amount, a, b)
      }
    }

    // This is why a whole loop keeps the shares: at the end, `from` is `last` again.
    invariant is_shifted(old @rows, @rows, last, from, amount)

    proof turns_one_more(places, @layout, at, amount)
    prove from == place_before(places, at) and @layout.is_open(from, to)
    prove turned(places, at, amount, from, to) <= amount < count_in(old @rows, to, from) < 1 << 126
    prove count_in(@rows, to, from)
      == count_in(old @rows, to, from) + turned(places, at, amount, to, from)
    prove amount < count_in(@rows, to, from)
    lean(edit @rows, @layout, from, to, amount)
    from = to
  }

  proof whole_loop_is_balanced(old @rows, @rows, @layout, @per_share, last, amount)
}

// Part of a loop is turned, so the sums are off at just its two ends, and by opposite amounts.
spec fn is_shifted(was: [Row], now: [Row], start: Size, end: Size, amount: Int) -> Bool {
  every place in 0..was.size {
    held_by(now, place) == held_by(was, place) + gain(place, start, end, amount)
      and naming(now, place) == naming(was, place) - gain(place, start, end, amount)
  }
}

// What the count from a to b gains when one move leans by `amount`.
spec fn leaned(from: Int, to: Int, amount: Int, a: Int, b: Int) -> Int {
  if a == from and b == to { amount } else if a == to and b == from { -amount } else { 0 }
}

// Shifts some of one move's traffic to this direction from the other.
fn lean(edit rows: List<Row>, layout: Layout, from: Size, to: Size, amount: Count) {
  require layout.is_open(from, to), amount < (rows[to].get(from) else 0)
  proved require rows.size == layout.places.size and uses_only_moves(rows, layout)
  proved require every move in layout.moves { is_kept(rows, layout, move.0, move.1) }
  proved require count_in(rows, from, to) + amount < 1 << 127
  claim never panics
  claim rows.size == layout.places.size and uses_only_moves(rows, layout)
  claim every move in layout.moves { is_kept(rows, layout, move.0, move.1) }
  claim is_shifted(old rows, rows, from, to, amount)
  claim every a in 0..rows.size {
    every b in 0..rows.size {
      count_in(rows, a, b) == count_in(old rows, a, b) + leaned(from, to, amount, a, b)
    }
  }

  add(edit rows, from, to, amount)
  add(edit rows, to, from, -amount)
}

// Lemmas about the sums of tickets.

part of tickets

pub proof fn counts_add_up(tickets: Tickets, place: Size) {
  spec places = range_list(0, tickets.layout.places.size)

  require place < places.size

  claim places.sum(to => tickets.exact_count(place, to))
    == tickets.layout.places[place].share * tickets.per_share
  claim places.sum(from => tickets.exact_count(from, place))
    == tickets.layout.places[place].share * tickets.per_share
}

// Each destination is named by just as many of a place's tickets as its count says.
pub proof fn names_match_counts(tickets: Tickets, from: Size, to: Size) {
  require from < tickets.layout.places.size, to < tickets.layout.places.size
  claim range_list(0, tickets.layout.places[from].share * tickets.per_share)
      .count(ticket => tickets.name_on(from, ticket) == to)
    == tickets.exact_count(from, to)

  entries = tickets.rows[from].entry_list()
  row_adds_up(tickets, from)
  names_match_entries(entries, 0, to)
  lookup_is_a_sum(tickets.rows[from], to)
}

spec fn value_if(entry: MapEntry<Size, Count>, to: Int) -> Int {
  if entry.key == to { entry.value } else { 0 }
}

proof fn names_match_entries(entries: [MapEntry<Size, Count>], first: Int, to: Int) {
  claim entries.sum(entry => entry.value) >= 0
  claim range_list(first, first + entries.sum(entry => entry.value))
      .count(ticket => name_among(entries, first, ticket) == to)
    == entries.sum(entry => value_if(entry, to))

  if not entries.is_empty() {
    middle = first + entries[0].value
    end = first + entries.sum(entry => entry.value)
    names_match_entries(entries[1..], middle, to)
    count_same(
      range_list(middle, end),
      ticket => name_among(entries, first, ticket) == to,
      ticket => name_among(entries[1..], middle, ticket) == to,
    )
    prove range_list(first, middle).count(ticket => name_among(entries, first, ticket) == to)
      == value_if(entries[0], to)
  }
}

proof fn names_its_entry(entries: [MapEntry<Size, Count>], first: Int, at: Int, ticket: Int) {
  require 0 <= at < entries.size
  require 0 <= ticket - first - entries[..at].sum(entry => entry.value) < entries[at].value
  claim name_among(entries, first, ticket) == entries[at].key

  if at > 0 {
    names_its_entry(entries[1..], first + entries[0].value, at - 1, ticket)
  }
}

proof fn lookup_is_a_sum(row: Row, to: Size) {
  claim row.entry_list().sum(entry => value_if(entry, to)) == (row.get(to) else 0)
}

proof fn row_adds_up(tickets: Tickets, from: Size) {
  require from < tickets.rows.size
  claim tickets.rows[from].entry_list().sum(entry => entry.value)
    == tickets.layout.places[from].share * tickets.per_share

  entries = tickets.rows[from].entry_list()
  places = range_list(0, tickets.rows.size)
  prove every entry in entries { places.sum(to => value_if(entry, to)) == entry.value } by {
    sum_differs_at(places, entry.key, to => value_if(entry, to), _ => 0)
  }

  sum_by_rows_or_columns(
    entries,
    places,
    (entry, to) => value_if(entry, to),
    entry => entry.value,
    to => count_in(tickets.rows, from, to),
  )
}

// These moves have the tickets that the Metropolis rule gives them, and no others have any.
spec fn has_untuned(rows: [Row], layout: Layout, moves: [(Size, Size)]) -> Bool {
  every from in 0..layout.places.size {
    every to in 0..layout.places.size {
      from == to
        or count_in(rows, from, to)
          == if moves.has((min(from, to), max(from, to))) {
            untuned_count(layout, from, to)
          } else {
            0
          }
    }
  }
}

proof fn one_more_is_untuned(
  was: [Row],
  now: [Row],
  layout: Layout,
  moves: [(Size, Size)],
  a: Size,
  b: Size,
) {
  require was.size == layout.places.size,
    a < b,
    has_untuned(was, layout, moves),
    not moves.has((a, b))
  require is_traded(was, now, a, b, untuned_count(layout, a, b))
  claim has_untuned(now, layout, moves + [(a, b)])
}

proof fn untuned_are_kept(rows: [Row], layout: Layout, moves: [(Size, Size)]) {
  require layout.has_open_moves(moves), has_untuned(rows, layout, moves)
  claim every move in layout.moves { is_kept(rows, layout, move.0, move.1) }
}

// Once every open move has its tickets, the walk is the Metropolis rule's.
proof fn follows_the_rule(tickets: Tickets, moves: [(Size, Size)], most_neighbors: Size) {
  spec layout = tickets.layout

  require layout.has_open_moves(moves), has_untuned(tickets.rows, layout, moves)
  require layout.has_most_neighbors(most_neighbors)
  require tickets.per_share == max(most_neighbors, 1) * tickets_per_proposal

  claim every a in 0..layout.places.size {
    every b in 0..layout.places.size {
      a == b
        or tickets.exact_count(a, b)
          == if layout.is_open(a, b) { untuned_count(layout, a, b) } else { 0 }
    }
  }

  claim tickets.is_metropolis() and is_reversible(tickets)
}

// The only change is that a and b traded `amount` of their stays.
spec fn is_traded(was: [Row], now: [Row], a: Size, b: Size, amount: Int) -> Bool {
  now.size == was.size and every from in 0..was.size {
    every to in 0..was.size {
      count_in(now, from, to) == count_in(was, from, to) + traded(a, b, amount, from, to)
    }
  }
}

// The only change is the one that `redirect` makes.
spec fn is_redirected(
  was: [Row],
  now: [Row],
  from: Size,
  old_to: Size,
  new_to: Size,
  amount: Int,
) -> Bool {
  now.size == was.size and every a in 0..now.size {
    every b in 0..now.size {
      count_in(now, a, b)
        == count_in(was, a, b) + if a == from { gain(b, new_to, old_to, amount) } else { 0 }
    }
  }
}

proof fn redirects_are_a_trade(
  was: [Row],
  halfway: [Row],
  now: [Row],
  a: Size,
  b: Size,
  amount: Int,
) {
  require a != b,
    is_redirected(was, halfway, a, b, a, amount),
    is_redirected(halfway, now, b, a, b, amount)
  claim is_traded(was, now, a, b, -amount)
}

// The ends of a diverted move spend just the stays that it gave them, so only their neighbors'
// change.
proof fn stays_are_diverted(
  a: Size,
  beside_a: Size,
  b: Size,
  beside_b: Size,
  amount: Int,
  place: Int,
) {
  require a != b, a != beside_a, b != beside_b
  claim traded(a, b, amount, place, place)
      - traded(a, beside_a, amount, place, place)
      - traded(b, beside_b, amount, place, place)
    == (if place == beside_a { amount } else { 0 }) + (if place == beside_b { amount } else { 0 })
}

proof fn trade_keeps_moves(was: [Row], now: [Row], layout: Layout, a: Size, b: Size, amount: Int) {
  require is_traded(was, now, a, b, amount), was.size == layout.places.size
  require count_in(was, a, b) + amount > 0, count_in(was, b, a) + amount > 0
  require every move in layout.moves { is_kept(was, layout, move.0, move.1) }
  claim every move in layout.moves { is_kept(now, layout, move.0, move.1) }
}

proof fn trade_is_reversible(was: Tickets, now: Tickets, a: Size, b: Size, amount: Int) {
  require is_traded(was.rows, now.rows, a, b, amount)
  claim if is_reversible(was) { is_reversible(now) }
}

proof fn turns_one_more(places: [Size], layout: Layout, at: Size, amount: Count) {
  require at < places.size <= Size.max_items(), is_loop(places, layout)
  claim turned(places, at, amount, places[at], place_before(places, at)) >= 0
  claim every a in 0..layout.places.size {
    every b in 0..layout.places.size {
      turned(places, at + 1, amount, a, b)
        == turned(places, at, amount, a, b)
          + leaned(place_before(places, at), places[at], amount, a, b)
    }
  }
}

proof fn whole_loop_is_balanced(
  was: [Row],
  now: [Row],
  layout: Layout,
  per_share: Int,
  start: Size,
  amount: Int,
) {
  require was.size == layout.places.size, is_balanced(was, layout, per_share)
  require is_shifted(was, now, start, start, amount)
  claim is_balanced(now, layout, per_share)
}

pub proof fn Tickets.open_move_is_kept(self, a: Size, b: Size) {
  require @layout.is_open(a, b)
  claim @exact_count(a, b) > 0
}

// No count is over its place's total, which is the product of two Ints. So two add up in an i128.
proof fn counts_fit(rows: [Row], layout: Layout, per_share: Int) {
  require rows.size == layout.places.size, is_balanced(rows, layout, per_share), per_share < 1 << 63
  claim every from, place in layout.places {
    every to in 0..rows.size {
      count_in(rows, from, to) <= place.share * per_share < (1 << 126) - 4
    }
  }
}

pub proof fn Tickets.count_fits(self, from: Int, to: Int) {
  spec places = @layout.places

  claim @exact_count(from, to) >= 0
  claim @exact_count(from, to) == 0 or from == to or @layout.are_neighbors(from, to)
  claim if 0 <= from < places.size { @exact_count(from, to) <= places[from].share * @per_share }
  claim if 0 <= to < places.size { @exact_count(from, to) <= places[to].share * @per_share }

  if 0 <= from < places.size and 0 <= to < places.size {
    term_fits(places.size, to, other => count_in(@rows, from, other))
    term_fits(places.size, from, other => count_in(@rows, other, to))
  }
}

pub proof fn Tickets.two_counts_fit(self, from: Size, a: Int, b: Int) {
  spec size = @layout.places.size

  require from < size, 0 <= a < size, a != b

  claim @exact_count(from, a) + @exact_count(from, b) <= @layout.places[from].share * @per_share

  @count_fits(from, a)
  if 0 <= b < size {
    term_fits(size, b, to => if to == a { 0 } else { count_in(@rows, from, to) })
    sum_differs_at(
      range_list(0, size),
      a,
      to => count_in(@rows, from, to),
      to => if to == a { 0 } else { count_in(@rows, from, to) },
    )
  }
}

proof fn term_fits(size: Int, at: Int, term: fn(Int) -> Int) {
  require 0 <= at < size, every other in 0..size { term(other) >= 0 }
  claim term(at) <= range_list(0, size).sum(term)
}

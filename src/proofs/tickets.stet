// Lemmas about the sums of tickets.

part of tickets

pub proof fn counts_add_up(tickets: Tickets, place: Size) {
  spec places = range_list(0, tickets.layout.places.size)

  require place < places.size

  claim places.sum(to => tickets.exact_count(place, to))
    == tickets.layout.places[place].share * tickets.per_share
  claim places.sum(from => tickets.exact_count(from, place))
    == tickets.layout.places[place].share * tickets.per_share
}

proof fn sums_of_one_change(
  was: [Tally],
  now: [Tally],
  from: Int,
  to: Int,
  change: Int,
  place: Int,
) {
  require 0 <= from < was.size, 0 <= to < was.size, 0 <= place < was.size
  require only_count_changes(was, now, from, to, change)
  claim sums_follow(was, now, from, to, change, place)

  places = range_list(0, was.size)
  sum_differs_at(places, to, b => count_in(was, place, b), b => count_in(now, place, b))
  sum_differs_at(places, from, a => count_in(was, a, place), a => count_in(now, a, place))
}

pub proof fn Tickets.open_move_is_kept(self, a: Size, b: Size) {
  require @layout.is_open(a, b)
  claim @exact_count(a, b) > 0
}

// No count is over its place's total, which is the product of two Ints. So two add up in an i128.
proof fn counts_fit(tallies: [Tally], layout: Layout, per_share: Int) {
  require tallies.size == layout.places.size,
    is_balanced(tallies, layout, per_share),
    per_share < 1 << 63
  claim every from, place in layout.places {
    every to in 0..tallies.size {
      count_in(tallies, from, to) <= place.share * per_share < (1 << 126) - 4
    }
  }
}

pub proof fn Tickets.count_fits(self, from: Int, to: Int) {
  spec places = @layout.places

  claim @exact_count(from, to) >= 0
  claim @exact_count(from, to) == 0 or from == to or @layout.are_open_neighbors(from, to)
  claim if 0 <= from < places.size { @exact_count(from, to) <= places[from].share * @per_share }
  claim if 0 <= to < places.size { @exact_count(from, to) <= places[to].share * @per_share }

  if 0 <= from < places.size and 0 <= to < places.size {
    term_fits(places.size, to, other => count_in(@tallies, from, other))
    term_fits(places.size, from, other => count_in(@tallies, other, to))
  }
}

pub proof fn Tickets.two_counts_fit(self, from: Size, a: Int, b: Int) {
  spec size = @layout.places.size

  require from < size, 0 <= a < size, a != b

  claim @exact_count(from, a) + @exact_count(from, b) <= @layout.places[from].share * @per_share

  @count_fits(from, a)
  if 0 <= b < size {
    term_fits(size, b, to => if to == a { 0 } else { count_in(@tallies, from, to) })
    sum_differs_at(
      range_list(0, size),
      a,
      to => count_in(@tallies, from, to),
      to => if to == a { 0 } else { count_in(@tallies, from, to) },
    )
  }
}

proof fn term_fits(size: Int, at: Int, term: fn(Int) -> Int) {
  require 0 <= at < size, every other in 0..size { term(other) >= 0 }
  claim term(at) <= range_list(0, size).sum(term)
}

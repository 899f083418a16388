// Lemmas about the sums of tickets.

part of tickets

pub proof fn counts_add_up(tickets: Tickets, place: Size) {
  spec places = range_list(0, tickets.layout.places.size)

  require place < places.size

  claim places.sum(to => tickets.exact_count(place, to))
    == tickets.layout.places[place].share * tickets.per_share
  claim places.sum(from => tickets.exact_count(from, place))
    == tickets.layout.places[place].share * tickets.per_share
}

// Each destination is named by just as many of a place's tickets as its count says.
pub proof fn names_match_counts(tickets: Tickets, from: Size, to: Size) {
  require from < tickets.layout.places.size, to < tickets.layout.places.size
  claim range_list(0, tickets.layout.places[from].share * tickets.per_share)
      .count(ticket => tickets.name_on(from, ticket) == to)
    == tickets.exact_count(from, to)

  entries = tickets.rows[from].entry_list()
  row_adds_up(tickets, from)
  names_match_entries(entries, 0, to)
  lookup_is_a_sum(tickets.rows[from], to)
}

spec fn value_if(entry: MapEntry<Size, Count>, to: Int) -> Int {
  if entry.key == to { entry.value } else { 0 }
}

proof fn names_match_entries(entries: [MapEntry<Size, Count>], first: Int, to: Int) {
  claim entries.sum(entry => entry.value) >= 0
  claim range_list(first, first + entries.sum(entry => entry.value))
      .count(ticket => name_among(entries, first, ticket) == to)
    == entries.sum(entry => value_if(entry, to))

  if not entries.is_empty() {
    middle = first + entries[0].value
    end = first + entries.sum(entry => entry.value)
    names_match_entries(entries[1..], middle, to)
    count_same(
      range_list(middle, end),
      ticket => name_among(entries, first, ticket) == to,
      ticket => name_among(entries[1..], middle, ticket) == to,
    )
    prove range_list(first, middle).count(ticket => name_among(entries, first, ticket) == to)
      == value_if(entries[0], to)
  }
}

proof fn names_its_entry(entries: [MapEntry<Size, Count>], first: Int, at: Int, ticket: Int) {
  require 0 <= at < entries.size
  require 0 <= ticket - first - entries[..at].sum(entry => entry.value) < entries[at].value
  claim name_among(entries, first, ticket) == entries[at].key

  if at > 0 {
    names_its_entry(entries[1..], first + entries[0].value, at - 1, ticket)
  }
}

proof fn lookup_is_a_sum(row: Row, to: Size) {
  claim row.entry_list().sum(entry => value_if(entry, to)) == (row.get(to) else 0)
}

proof fn row_adds_up(tickets: Tickets, from: Size) {
  require from < tickets.rows.size
  claim tickets.rows[from].entry_list().sum(entry => entry.value)
    == tickets.layout.places[from].share * tickets.per_share

  entries = tickets.rows[from].entry_list()
  places = range_list(0, tickets.rows.size)
  prove every entry in entries { places.sum(to => value_if(entry, to)) == entry.value } by {
    sum_differs_at(places, entry.key, to => value_if(entry, to), _ => 0)
  }

  sum_by_rows_or_columns(
    entries,
    places,
    (entry, to) => value_if(entry, to),
    entry => entry.value,
    to => count_in(tickets.rows, from, to),
  )
}

proof fn turns_one_more(places: [Size], layout: Layout, at: Size, amount: Count) {
  require at < places.size <= Size.max_items(), is_loop(places, layout)
  claim turned(places, at, amount, places[at], place_before(places, at)) >= 0
  claim every a in 0..layout.places.size {
    every b in 0..layout.places.size {
      turned(places, at + 1, amount, a, b)
        == turned(places, at, amount, a, b)
          + leaned(place_before(places, at), places[at], amount, a, b)
    }
  }
}

pub proof fn Tickets.open_move_is_kept(self, a: Size, b: Size) {
  require @layout.is_open(a, b)
  claim @exact_count(a, b) > 0
}

// No count is over its place's total, which is the product of two Ints. So two add up in an i128.
proof fn counts_fit(rows: [Row], layout: Layout, per_share: Int) {
  require rows.size == layout.places.size, is_balanced(rows, layout, per_share), per_share < 1 << 63
  claim every from, place in layout.places {
    every to in 0..rows.size {
      count_in(rows, from, to) <= place.share * per_share < (1 << 126) - 4
    }
  }
}

pub proof fn Tickets.count_fits(self, from: Int, to: Int) {
  spec places = @layout.places

  claim @exact_count(from, to) >= 0
  claim @exact_count(from, to) == 0 or from == to or @layout.are_neighbors(from, to)
  claim if 0 <= from < places.size { @exact_count(from, to) <= places[from].share * @per_share }
  claim if 0 <= to < places.size { @exact_count(from, to) <= places[to].share * @per_share }

  if 0 <= from < places.size and 0 <= to < places.size {
    term_fits(places.size, to, other => count_in(@rows, from, other))
    term_fits(places.size, from, other => count_in(@rows, other, to))
  }
}

pub proof fn Tickets.two_counts_fit(self, from: Size, a: Int, b: Int) {
  spec size = @layout.places.size

  require from < size, 0 <= a < size, a != b

  claim @exact_count(from, a) + @exact_count(from, b) <= @layout.places[from].share * @per_share

  @count_fits(from, a)
  if 0 <= b < size {
    term_fits(size, b, to => if to == a { 0 } else { count_in(@rows, from, to) })
    sum_differs_at(
      range_list(0, size),
      a,
      to => count_in(@rows, from, to),
      to => if to == a { 0 } else { count_in(@rows, from, to) },
    )
  }
}

proof fn term_fits(size: Int, at: Int, term: fn(Int) -> Int) {
  require 0 <= at < size, every other in 0..size { term(other) >= 0 }
  claim term(at) <= range_list(0, size).sum(term)
}

// Why a draw names each place as often as its count says.

part of tickets

// Each destination is named by just as many of a place's tickets as its count says.
pub proof fn names_match_counts(tickets: Tickets, from: Size, to: Size) {
  require from < tickets.layout.places.size, to < tickets.layout.places.size
  claim range_list(0, tickets.layout.places[from].share * tickets.per_share)
      .count(ticket => tickets.name_on(from, ticket) == to)
    == tickets.exact_count(from, to)

  entries = tickets.tallies[from].entry_list()
  tally_adds_up(tickets, from)
  names_match_entries(entries, 0, to)
  lookup_is_a_sum(tickets.tallies[from], to)
}

spec fn value_if(entry: MapEntry<Size, Count>, to: Int) -> Int {
  if entry.key == to { entry.value } else { 0 }
}

proof fn names_match_entries(entries: [MapEntry<Size, Count>], first: Int, to: Int) {
  claim entries.sum(entry => entry.value) >= 0
  claim range_list(first, first + entries.sum(entry => entry.value))
      .count(ticket => name_among(entries, first, ticket) == to)
    == entries.sum(entry => value_if(entry, to))

  if not entries.is_empty() {
    middle = first + entries[0].value
    end = first + entries.sum(entry => entry.value)
    names_match_entries(entries[1..], middle, to)
    count_same(
      range_list(middle, end),
      ticket => name_among(entries, first, ticket) == to,
      ticket => name_among(entries[1..], middle, ticket) == to,
    )
    prove range_list(first, middle).count(ticket => name_among(entries, first, ticket) == to)
      == value_if(entries[0], to)
  }
}

proof fn names_its_entry(entries: [MapEntry<Size, Count>], first: Int, at: Int, ticket: Int) {
  require 0 <= at < entries.size
  require 0 <= ticket - first - entries[..at].sum(entry => entry.value) < entries[at].value
  claim name_among(entries, first, ticket) == entries[at].key

  if at > 0 {
    names_its_entry(entries[1..], first + entries[0].value, at - 1, ticket)
  }
}

proof fn lookup_is_a_sum(tally: Tally, to: Size) {
  claim tally.entry_list().sum(entry => value_if(entry, to)) == (tally.get(to) else 0)
}

proof fn tally_adds_up(tickets: Tickets, from: Size) {
  require from < tickets.tallies.size
  claim tickets.tallies[from].entry_list().sum(entry => entry.value)
    == tickets.layout.places[from].share * tickets.per_share

  entries = tickets.tallies[from].entry_list()
  places = range_list(0, tickets.tallies.size)
  prove every entry in entries { places.sum(to => value_if(entry, to)) == entry.value } by {
    sum_differs_at(places, entry.key, to => value_if(entry, to), _ => 0)
  }

  sum_by_rows_or_columns(
    entries,
    places,
    (entry, to) => value_if(entry, to),
    entry => entry.value,
    to => count_in(tickets.tallies, from, to),
  )
}

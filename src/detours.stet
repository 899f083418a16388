// Tuning that shifts tickets from standing still onto loops of three places.
//
// A place may linger because none of its neighbors has any standing still left to trade. But if two
// of them are neighbors too, some of the traffic between them can go by way of it.

import random
import ./detour_search { Search, is_triangle }
import ./rules { is_reversible, keeps_part, lingers_no_more }
import ./tickets { Count, Tickets, metropolis_count }

// A move keeps at least one part in this many of the tickets that the Metropolis rule gave it.
const kept_part = 8

// A place with up to this many neighbors that have a share draws on all the moves between them. One
// with more is crowded: doing that would take cubic time on a dense map.
const few_neighbors = 30

// A move between two of a place's neighbors, and the tickets that it can give up in each direction.
data Bypass { a: Size, b: Size, spare: Count }

data Crowded { via: Size, open_neighbor_count: Int }

pub fn add_detours(edit tickets: Tickets) {
  proved require is_reversible(tickets) and keeps_part(tickets, 8)
  claim is_detoured_from(tickets, old tickets)

  neighbors = tickets.layout.neighbors()
  var crowded = List<Crowded>()
  for via in 0..neighbors.size {
    if tickets.stays(via) == 0 { continue }
    open_neighbor_count = neighbors[via].count(other => tickets.layout.has_share(other))
    if open_neighbor_count > few_neighbors {
      crowded.push(Crowded { via, open_neighbor_count })
    } else {
      draw_evenly(edit tickets, via, bypasses(tickets, neighbors, via))
    }
  }

  if not crowded.is_empty() { add_crowded_detours(edit tickets, crowded) }
}

fn add_crowded_detours(edit tickets: Tickets, crowded: [Crowded]) {
  proved require is_reversible(tickets) and keeps_part(tickets, 8)
  proved require every place in crowded { place.via < tickets.layout.places.size }
  claim is_detoured_from(tickets, old tickets)

  var search = Search.new(tickets.layout, least_wanted_first(tickets))

  // Places with fewer neighbors have fewer moves to choose from, so they go first.
  for place in crowded.sorted_by(place => place.open_neighbor_count) {
    draw_in_rounds(edit tickets, edit search, place.via)
  }
}

data Ranked { move: (Size, Size), rank: F64 }

// Returns the moves that detours could draw on. Those with less lingering around them tend to come
// first, so that a place leaves what others need. A strict order would send all of one neighbor's
// traffic by way of the same place, so it's blurred, in the same way each time.
fn least_wanted_first(tickets: Tickets) -> List<(Size, Size)> {
  claim every move in result { tickets.layout.is_open(move.0, move.1) }

  stays_beside = List.filled_by(tickets.layout.places.size, place => {
    tickets.open_neighbors(place).sum(neighbor => F64(tickets.stays(neighbor)))
  })

  var rng = random.new(0), ranked = List<Ranked>()
  for (a, b) in tickets.layout.open_moves() {
    invariant every item in ranked { tickets.layout.is_open(item.move.0, item.move.1) }

    demand = min(stays_beside[a], stays_beside[b])
    if demand > 0.0 {
      ranked.push(Ranked { move: (a, b), rank: demand * (1.0 + rng.float()) })
    }
  }

  ranked.sorted_by(item => item.rank).map(item => item.move)
}

// All of a place's rounds but the last use up their moves, which no place then finds again. So the
// number of detours is in proportion to the map's moves.
fn draw_in_rounds(edit tickets: Tickets, edit search: Search, via: Size) {
  proved require is_reversible(tickets) and keeps_part(tickets, 8)
  proved require identical(search.layout, tickets.layout), via < tickets.layout.places.size
  claim is_detoured_from(tickets, old tickets) and identical(search.layout, tickets.layout)

  neighbors = tickets.open_neighbors(via)
  search.start_at(via, neighbors)

  // This is enough rounds to find every move between two neighbors.
  for _ in 0..neighbors.size {
    moves = search.next_round()
    found = moves.map(((a, b)) => Bypass { a, b, spare: spare(tickets, a, b) })
    draw_evenly(edit tickets, via, found)
    for (a, b) in moves {
      if spare(tickets, a, b) > 0 { search.put_back(a, b) }
    }

    // A detour takes stays in pairs.
    if moves.is_empty() or tickets.stays(via) < 2 { break }
  }
}

// Takes the same from each move, or all that it can spare, until the place no longer stands still.
fn draw_evenly(edit tickets: Tickets, via: Size, found: [Bypass]) {
  proved require is_reversible(tickets) and keeps_part(tickets, 8)
  proved require every bypass in found { is_triangle(tickets.layout, bypass.a, bypass.b, via) }
  claim is_detoured_from(tickets, old tickets)

  // The weakest come first, so that the others can share what those can't give.
  for done, bypass in found.sorted_by(bypass => bypass.spare) {
    invariant is_detoured_from(tickets, old tickets)

    fair_part = tickets.stays(via) / 2 / (found.size - done)
    amount = min(spare(tickets, bypass.a, bypass.b), fair_part)
    tickets.divert(bypass.a, via, bypass.b, via, amount)
  }
}

pub spec fn is_detoured_from(after: Tickets, before: Tickets) -> Bool {
  lingers_no_more(after, before) and is_reversible(after) and keeps_part(after, 8)
}

fn bypasses(tickets: Tickets, neighbors: [List<Size>], via: Size) -> List<Bypass> {
  spec layout = tickets.layout

  proved require layout.has_neighbors(neighbors), via < neighbors.size, keeps_part(tickets, 8)
  claim every bypass in result { is_triangle(layout, bypass.a, bypass.b, via) }

  var found = List<Bypass>()
  for a in neighbors[via] {
    if not tickets.layout.has_share(a) { continue }

    // Searching the shorter list keeps a hub from being searched once for each of its neighbors.
    quieter = if neighbors[a].size < neighbors[via].size { a } else { via }
    for b in neighbors[quieter] {
      if a < b and tickets.layout.is_open(a, b) and tickets.layout.is_open(via, b) {
        found.push(Bypass { a, b, spare: spare(tickets, a, b) })
      }
    }
  }

  found
}

fn spare(tickets: Tickets, a: Size, b: Size) -> Count {
  proved require tickets.layout.is_open(a, b), keeps_part(tickets, 8)

  tickets.count(a, b) - metropolis_count(tickets.layout, a, b) / kept_part
}

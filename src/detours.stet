// Tuning that shifts tickets from standing still onto loops of three places.
//
// A place may linger because none of its neighbors has any standing still left to trade. But if two
// of them are neighbors too, some of the traffic between them can go by way of it.

import ./rules { is_reversible, keeps_part, lingers_no_more }
import ./tickets { Count, Tickets, metropolis_count }

// A move keeps at least one part in this many of the tickets that the Metropolis rule gave it.
const kept_part = 8

// A move between two of a place's neighbors, and the tickets that it can give up in each direction.
data Bypass { a: Size, b: Size, spare: Count }

pub fn add_detours(edit tickets: Tickets) {
  proved require is_reversible(tickets) and keeps_part(tickets, 8)
  claim is_detoured_from(tickets, old tickets)

  neighbors = tickets.layout.neighbors()
  for via in 0..neighbors.size {
    invariant is_detoured_from(tickets, old tickets)

    if tickets.stays(via) == 0 { continue }

    // The weakest come first, so that the others can share what those can't give.
    found = bypasses(tickets, neighbors, via).sorted_by(bypass => bypass.spare)
    for done, bypass in found {
      invariant is_detoured_from(tickets, old tickets)

      fair_part = tickets.stays(via) / 2 / (found.size - done)
      amount = min(spare(tickets, bypass.a, bypass.b), fair_part)
      tickets.divert(bypass.a, via, bypass.b, via, amount)
    }
  }
}

pub spec fn is_detoured_from(after: Tickets, before: Tickets) -> Bool {
  lingers_no_more(after, before) and is_reversible(after) and keeps_part(after, 8)
}

fn bypasses(tickets: Tickets, neighbors: [List<Size>], via: Size) -> List<Bypass> {
  spec layout = tickets.layout

  proved require layout.has_neighbors(neighbors), via < neighbors.size, keeps_part(tickets, 8)
  claim every bypass in result {
    layout.is_open(bypass.a, bypass.b)
      and layout.is_open(bypass.a, via)
      and layout.is_open(bypass.b, via)
  }

  var found = List<Bypass>()
  for a in neighbors[via] {
    if not tickets.layout.has_share(a) { continue }

    // Searching the shorter list keeps a hub from being searched once for each of its neighbors.
    quieter = if neighbors[a].size < neighbors[via].size { a } else { via }
    for b in neighbors[quieter] {
      if a < b and tickets.layout.is_open(a, b) and tickets.layout.is_open(via, b) {
        found.push(Bypass { a, b, spare: spare(tickets, a, b) })
      }
    }
  }

  found
}

fn spare(tickets: Tickets, a: Size, b: Size) -> Count {
  proved require tickets.layout.is_open(a, b), keeps_part(tickets, 8)

  tickets.count(a, b) - metropolis_count(tickets.layout, a, b) / kept_part
}

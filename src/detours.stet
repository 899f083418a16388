// Tuning that shifts tickets from standing still onto loops of three places.
//
// A place may linger because none of its neighbors has any standing still left to trade. But if two
// of them are neighbors too, some of the traffic between them can go by way of it.

import ./tickets { Count, Tickets, metropolis_count }

// A move keeps at least one part in this many of the tickets that the Metropolis rule gave it.
const kept_part = 8

// A move between two of a place's neighbors, and the tickets that it can give up in each direction.
data Bypass { a: Size, b: Size, spare: Count }

// This needs every move to have the same tickets in both directions, and leaves it so.
pub fn add_detours(edit tickets: Tickets) {
  claim identical(tickets.layout, old tickets.layout)

  neighbors = tickets.layout.neighbors()
  for via in 0..neighbors.size {
    if tickets.stays(via) == 0 { continue }

    // The weakest come first, so that the others can share what those can't give.
    found = bypasses(tickets, neighbors, via).sorted_by(bypass => bypass.spare)
    for done, bypass in found {
      fair_part = tickets.stays(via) / 2 / (found.size - done)
      tickets.divert(bypass.a, via, bypass.b, via, min(bypass.spare, fair_part))
    }
  }
}

fn bypasses(tickets: Tickets, neighbors: [List<Size>], via: Size) -> List<Bypass> {
  var found = List<Bypass>()
  for a in neighbors[via] {
    // Searching the shorter list keeps a hub from being searched once for each of its neighbors.
    quieter = if neighbors[a].size < neighbors[via].size { a } else { via }
    for b in neighbors[quieter] {
      if a < b and tickets.layout.is_open(a, b) and tickets.layout.is_open(via, b) {
        kept = metropolis_count(tickets.layout, a, b) / kept_part
        found.push(Bypass { a, b, spare: tickets.count(a, b) - kept })
      }
    }
  }

  found
}

// What the stages of tuning promise, and rely on from each other.

import ./tickets { Tickets, untuned_count }

// Each move has the same tickets in both directions.
pub spec fn is_reversible(tickets: Tickets) -> Bool {
  opaque
  every a in 0..tickets.layout.places.size {
    every b in 0..tickets.layout.places.size {
      tickets.exact_count(a, b) == tickets.exact_count(b, a)
    }
  }
}

// Each open move has at least one part in `part` of the tickets that the Metropolis rule gave it.
pub spec fn keeps_part(tickets: Tickets, part: Int) -> Bool {
  every a in 0..tickets.layout.places.size {
    every b in 0..tickets.layout.places.size {
      if tickets.layout.is_open(a, b) {
        tickets.exact_count(a, b) * part >= untuned_count(tickets.layout, a, b)
      }
    }
  }
}

// The places are the same and hold the same tickets, and none of them stands still more.
pub spec fn lingers_no_more(after: Tickets, before: Tickets) -> Bool {
  identical(after.layout, before.layout)
    and after.per_share == before.per_share
    and every place in 0..after.layout.places.size {
      after.exact_count(place, place) <= before.exact_count(place, place)
    }
}

pub spec fn no_neighbors_both_linger(tickets: Tickets) -> Bool {
  every a in 0..tickets.layout.places.size {
    every b in 0..tickets.layout.places.size {
      if tickets.layout.is_open(a, b) {
        tickets.exact_count(a, a) == 0 or tickets.exact_count(b, b) == 0
      }
    }
  }
}

// Tuning that shifts tickets from standing still onto moves.

import ./tickets { Count, Tickets, metropolis_count }

// After this many rounds of equal offers, little is left to share. Finishing that way could take a
// round for each place.
const equal_rounds = 16

// Wherever two neighbors both stand still, has them visit each other instead, until one of them
// never stands still. No move loses a ticket.
pub fn fill_moves(edit tickets: Tickets) {
  claim identical(tickets.layout, old tickets.layout)

  var moves = tickets.layout.open_moves()
  for _ in 0..equal_rounds {
    moves.retain(((a, b)) => tickets.stays(a) > 0 and tickets.stays(b) > 0)
    offers = equal_offers(tickets, moves)
    for (a, b) in moves { tickets.visit_each_other(a, b, min(offers[a], offers[b])) }
  }

  for (a, b) in moves {
    tickets.visit_each_other(a, b, min(tickets.stays(a), tickets.stays(b)))
  }
}

// Returns how many tickets each place can give to each of these moves, if all get the same. Offers
// are even, since a detour takes stays in pairs and would leave an odd one behind.
fn equal_offers(tickets: Tickets, moves: [(Size, Size)]) -> List<Count> {
  proved require every move in moves { move.0 < move.1 and tickets.layout.is_open(move.0, move.1) }

  takers = tickets.layout.moves_at_each_place(moves)
  List.filled_by(takers.size, place => {
    if takers[place] == 0 { 0 } else { tickets.stays(place) / takers[place] / 2 * 2 }
  })
}

// Two neighbors may have spent their stays on each other, when each has another neighbor that's
// left lingering. This has them visit those instead, with tickets that `fill_moves` gave their
// move.
pub fn share_with_lingerers(edit tickets: Tickets) {
  claim identical(tickets.layout, old tickets.layout)

  var lingering_beside = List.filled_by(
    tickets.layout.places.size,
    place => Set.of(tickets.neighbors(place).filter(neighbor => tickets.stays(neighbor) > 0)),
  )
  for (a, b) in tickets.layout.open_moves() {
    // A move keeps half, since choking it would trap the walker on either side. The half is rounded
    // down to an even number, as offers are.
    kept = max(metropolis_count(tickets.layout, a, b), tickets.count(a, b) / 4 * 2)
    while tickets.count(a, b) > kept {
      (beside_a, beside_b) = different_pair(lingering_beside[a], lingering_beside[b]) else break
      amount =
        min(tickets.count(a, b) - kept, min(tickets.stays(beside_a), tickets.stays(beside_b)))
      tickets.divert(a, beside_a, b, beside_b, amount)
      for place in [beside_a, beside_b] {
        if tickets.stays(place) > 0 { continue }
        for neighbor in tickets.neighbors(place) {
          _ = lingering_beside[neighbor].swap_remove(place)
        }
      }
    }
  }
}

fn different_pair(firsts: Set<Size>, seconds: Set<Size>) -> (Size, Size)? {
  if seconds.is_empty() { return none }  // This saves a pass over a hub's neighbors.
  for first in firsts {
    for second in seconds {
      if first != second { return (first, second) }
    }
  }

  none
}

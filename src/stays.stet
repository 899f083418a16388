// Tuning that shifts tickets from standing still onto moves.

import ./tickets { Count, Tickets }

// After this many rounds of equal offers, little is left to share. Finishing that way could take a
// round for each place.
const equal_rounds = 16

// Wherever two neighbors both stand still, has them visit each other instead, until one of them
// never stands still. No move loses a ticket.
pub fn fill_moves(edit tickets: Tickets) {
  claim identical(tickets.layout, old tickets.layout)

  var moves = tickets.layout.open_moves()
  for _ in 0..equal_rounds {
    moves.retain(((a, b)) => tickets.stays(a) > 0 and tickets.stays(b) > 0)
    offers = equal_offers(tickets, moves)
    for (a, b) in moves { tickets.visit_each_other(a, b, min(offers[a], offers[b])) }
  }

  for (a, b) in moves {
    tickets.visit_each_other(a, b, min(tickets.stays(a), tickets.stays(b)))
  }
}

// Returns how many tickets each place can give to each of these moves, if all get the same. Offers
// are even, since a detour takes stays in pairs and would leave an odd one behind.
fn equal_offers(tickets: Tickets, moves: [(Size, Size)]) -> List<Count> {
  takers = tickets.layout.moves_at_each_place(moves)
  List.filled_by(takers.size, place => {
    if takers[place] == 0 { 0 } else { tickets.stays(place) / takers[place] / 2 * 2 }
  })
}

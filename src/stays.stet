// Tuning that shifts tickets from standing still onto moves.

import ./tickets { Count, Tickets }

// After this many rounds of even sharing, little is left to share. Finishing evenly could take a
// round for each place.
const even_rounds = 16

// Wherever two neighbors both stand still, has them visit each other instead, until one of them
// never stands still. No move loses a ticket.
pub fn fill_moves(edit tickets: Tickets) {
  claim identical(tickets.layout, old tickets.layout)

  var moves = tickets.layout.open_moves()
  for _ in 0..even_rounds {
    moves.retain(((a, b)) => tickets.stays(a) > 0 and tickets.stays(b) > 0)
    offers = even_offers(tickets, moves)
    for (a, b) in moves { tickets.visit_each_other(a, b, min(offers[a], offers[b])) }
  }

  for (a, b) in moves {
    tickets.visit_each_other(a, b, min(tickets.stays(a), tickets.stays(b)))
  }
}

// Returns how many tickets each place can give to each of these moves, if all get the same.
fn even_offers(tickets: Tickets, moves: [(Size, Size)]) -> List<Count> {
  takers = tickets.layout.moves_at_each_place(moves)
  List.filled_by(takers.size, place => if takers[place] == 0 {
    0
  } else {
    tickets.stays(place) / takers[place]
  })
}

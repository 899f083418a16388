// Tuning that shifts tickets from standing still onto moves.

import ./layout { is_end }
import ./rules { is_reversible, keeps_part, lingers_no_more, no_neighbors_both_linger }
import ./tickets { Count, Tickets, metropolis_count }

// After this many rounds of equal offers, little is left to share. Finishing that way could take a
// round for each place.
const equal_rounds = 16

// Wherever two neighbors both stand still, has them visit each other instead, until one of them
// never stands still. No move loses a ticket.
pub fn fill_moves(edit tickets: Tickets) {
  claim is_filled_from(tickets, old tickets) and no_neighbors_both_linger(tickets)

  var moves = tickets.layout.open_moves()
  for _ in 0..equal_rounds {
    moves = lingering_pairs(moves, tickets)
    trade_equal_offers(edit tickets, moves)
  }

  for done, (a, b) in moves {
    invariant is_filled_from(tickets, old tickets)
    invariant has_every_lingering_pair(moves, tickets)
    invariant every at in 0..done {
      tickets.exact_count(moves[at].0, moves[at].0) == 0
        or tickets.exact_count(moves[at].1, moves[at].1) == 0
    }

    tickets.visit_each_other(a, b, min(tickets.stays(a), tickets.stays(b)))
  }
}

fn lingering_pairs(moves: [(Size, Size)], tickets: Tickets) -> List<(Size, Size)> {
  proved require every move in moves { move.0 < move.1 < tickets.layout.places.size }
  claim every move in result { moves.has(move) }
  claim every move in moves {
    if tickets.exact_count(move.0, move.0) > 0 and tickets.exact_count(move.1, move.1) > 0 {
      result.has(move)
    }
  }

  moves.filter(((a, b)) => tickets.stays(a) > 0 and tickets.stays(b) > 0)
}

fn trade_equal_offers(edit tickets: Tickets, moves: [(Size, Size)]) {
  proved require every move in moves { move.0 < move.1 and tickets.layout.is_open(move.0, move.1) }
  claim is_filled_from(tickets, old tickets)

  offers = equal_offers(tickets, moves)
  for done, (a, b) in moves {
    invariant is_filled_from(tickets, old tickets)
    invariant every place, offer in offers {
      offer * moves[done..].count(move => is_end(move, place)) <= tickets.exact_count(place, place)
    }

    prove every place in 0..offers.size {
      moves[done..].count(move => is_end(move, place))
        == moves[done + 1..].count(move => is_end(move, place)) + Int(place == a or place == b)
    }

    tickets.visit_each_other(a, b, min(offers[a], offers[b]))
  }
}

// No move has lost a ticket, and each has gained the same number in both directions.
pub spec fn is_filled_from(after: Tickets, before: Tickets) -> Bool {
  lingers_no_more(after, before)
    and (is_reversible(after) or not is_reversible(before))
    and every a in 0..after.layout.places.size {
      every b in 0..after.layout.places.size {
        a == b or after.exact_count(a, b) >= before.exact_count(a, b)
      }
    }
}

// These are open moves, and include each one whose ends both stand still.
spec fn has_every_lingering_pair(moves: [(Size, Size)], tickets: Tickets) -> Bool {
  (every move in moves { move.0 < move.1 and tickets.layout.is_open(move.0, move.1) })
    and every move in tickets.layout.moves {
      if tickets.layout.is_open(move.0, move.1)
          and tickets.exact_count(move.0, move.0) > 0
          and tickets.exact_count(move.1, move.1) > 0 {
        moves.has(move)
      }
    }
}

// Returns how many tickets each place can give to each of these moves, if all get the same. Offers
// are even, since a detour takes stays in pairs and would leave an odd one behind.
fn equal_offers(tickets: Tickets, moves: [(Size, Size)]) -> List<Count> {
  proved require every move in moves { move.0 < move.1 and tickets.layout.is_open(move.0, move.1) }
  claim result.size == tickets.layout.places.size
  claim every place, offer in result {
    offer * moves.count(move => is_end(move, place)) <= tickets.exact_count(place, place)
  }

  takers = tickets.layout.moves_at_each_place(moves)
  List.filled_by(takers.size, place => {
    if takers[place] == 0 { 0 } else { tickets.stays(place) / takers[place] / 2 * 2 }
  })
}

// Two neighbors may have spent their stays on each other, when each has another neighbor that's
// left lingering. This has them visit those instead, with tickets that `fill_moves` gave their
// move.
pub fn share_with_lingerers(edit tickets: Tickets) {
  proved require is_reversible(tickets)
    and keeps_part(tickets, 1)
    and no_neighbors_both_linger(tickets)
  claim is_shared_from(tickets, old tickets)

  var lingering_beside =
    List.filled_by(tickets.layout.places.size, place => lingering_neighbors(tickets, place))
  for (a, b) in tickets.layout.open_moves() {
    invariant is_shared_from(tickets, old tickets) and are_lingering(lingering_beside, tickets)

    share_move(edit tickets, edit lingering_beside, a, b)
  }
}

fn lingering_neighbors(tickets: Tickets, place: Size) -> Set<Size> {
  proved require place < tickets.layout.places.size
  claim every neighbor in result {
    tickets.layout.is_open(place, neighbor) and tickets.exact_count(neighbor, neighbor) > 0
  }

  Set.of(tickets.open_neighbors(place).filter(neighbor => tickets.stays(neighbor) > 0))
}

fn share_move(edit tickets: Tickets, edit lingering_beside: List<Set<Size>>, a: Size, b: Size) {
  proved require is_reversible(tickets)
    and keeps_part(tickets, 1)
    and no_neighbors_both_linger(tickets)
  proved require tickets.layout.is_open(a, b) and are_lingering(lingering_beside, tickets)
  claim is_shared_from(tickets, old tickets) and are_lingering(lingering_beside, tickets)
  claim tickets.exact_count(a, b) >= (old tickets).exact_count(a, b) / 4 * 2

  // A move keeps half, since choking it would trap the walker on either side. The half is rounded
  // down to an even number, as offers are.
  kept = max(metropolis_count(tickets.layout, a, b), tickets.count(a, b) / 4 * 2)
  var spare = tickets.count(a, b) - kept
  while spare > 0 {
    invariant is_shared_from(tickets, old tickets) and are_lingering(lingering_beside, tickets)
    invariant tickets.exact_count(a, b) == kept + spare
    decreases spare

    (beside_a, beside_b) = different_pair(lingering_beside[a], lingering_beside[b]) else break
    amount = min(spare, min(tickets.stays(beside_a), tickets.stays(beside_b)))
    if amount <= 0 { never }  // Both places still linger.
    spare -= amount
    spec before = lingering_beside
    spec was = tickets
    tickets.divert(a, beside_a, b, beside_b, amount)
    forget_if_spent(edit lingering_beside, tickets, beside_a)
    forget_if_spent(edit lingering_beside, tickets, beside_b)
    prove every place, beside in lingering_beside {
      every neighbor in beside {
        tickets.layout.is_open(place, neighbor) and tickets.exact_count(neighbor, neighbor) > 0
      }
    } by {
      prove before[place].has(neighbor)
      prove tickets.layout.is_open(neighbor, place) and was.exact_count(neighbor, neighbor) > 0
    }
  }
}

pub spec fn is_shared_from(after: Tickets, before: Tickets) -> Bool {
  lingers_no_more(after, before) and is_reversible(after) and keeps_part(after, 1)
}

// Each place's set only has neighbors that still linger.
spec fn are_lingering(lingering_beside: [Set<Size>], tickets: Tickets) -> Bool {
  lingering_beside.size == tickets.layout.places.size and every place, beside in lingering_beside {
    every neighbor in beside {
      tickets.layout.is_open(place, neighbor) and tickets.exact_count(neighbor, neighbor) > 0
    }
  }
}

// Takes a place out of its neighbors' sets, if it no longer stands still.
fn forget_if_spent(edit lingering_beside: List<Set<Size>>, tickets: Tickets, place: Size) {
  proved require place < tickets.layout.places.size,
    lingering_beside.size == tickets.layout.places.size
  claim lingering_beside.size == tickets.layout.places.size
  claim every other, beside in lingering_beside {
    every neighbor in beside {
      (old lingering_beside)[other].has(neighbor)
        and not (neighbor == place
          and tickets.layout.is_open(place, other)
          and tickets.exact_count(place, place) == 0)
    }
  }

  if tickets.stays(place) > 0 { return }
  neighbors = tickets.open_neighbors(place)
  for done, neighbor in neighbors {
    invariant every other, beside in lingering_beside {
      every member in beside {
        (old lingering_beside)[other].has(member)
          and not (member == place and neighbors[..done].has(other))
      }
    }

    _ = lingering_beside[neighbor].swap_remove(place)
  }
}

fn different_pair(firsts: Set<Size>, seconds: Set<Size>) -> (Size, Size)? {
  claim if result is some((first, second)) {
    firsts.has(first) and seconds.has(second) and first != second
  }

  if seconds.is_empty() { return none }  // This saves a pass over a hub's neighbors.
  for first in firsts {
    for second in seconds {
      if first != second { return (first, second) }
    }
  }

  none
}

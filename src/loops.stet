// Tuning that gives loops a direction, so that the walker turns back less and gets around sooner.
//
// Each place on a loop shifts the same number of tickets from the place behind it to the place
// ahead. Any set of loops keeps the shares, and makes no round trip longer. Long loops help most,
// and the weakest move on a loop limits it, so the search looks for long loops of strong moves.

import ./loop_search { Search }
import ./rules { lingers_no_more }
import ./tickets { Count, Tickets, goes, is_loop, place_before, turned }

// Each direction of a move keeps at least one part in this many of the move's traffic. With none
// kept, a ring would be a fixed patrol.
const kept_part = 8

// Each pass accepts moves that are this many times weaker than the last did.
const weakening = 4

// Neither direction of any move has over seven times the other's tickets.
pub spec fn is_within_seven_to_one(tickets: Tickets) -> Bool {
  every a in 0..tickets.layout.places.size {
    every b in 0..tickets.layout.places.size {
      tickets.exact_count(a, b) <= 7 * tickets.exact_count(b, a)
    }
  }
}

// Each move has the same traffic in all, and one that had a direction leans that way no less.
pub spec fn is_turned_from(after: Tickets, before: Tickets) -> Bool {
  lingers_no_more(after, before)
    and is_within_seven_to_one(after)
    and every a in 0..after.layout.places.size {
      every b in 0..after.layout.places.size { is_move_turned_from(after, before, a, b) }
    }
}

spec fn is_move_turned_from(after: Tickets, before: Tickets, a: Int, b: Int) -> Bool {
  after.exact_count(a, b) + after.exact_count(b, a)
      == before.exact_count(a, b) + before.exact_count(b, a)
    and (before.exact_count(a, b) <= before.exact_count(b, a)
      or after.exact_count(a, b) >= before.exact_count(a, b))
}

pub fn turn_loops(edit tickets: Tickets) {
  proved require is_within_seven_to_one(tickets)
  claim is_turned_from(tickets, old tickets)

  spares = tickets.layout.open_moves().map(((a, b)) => spare(tickets, a, b))
  weakest = spares.min() else return
  var least: Count = spares.max() else return
  while least > 0 and least >= weakest {
    decreases least

    least /= weakening
    turn_strong_loops(edit tickets, least)
  }
}

// Returns the tickets that a move can shift to this direction from the other. A move that already
// leans the other way has none, so that one loop never undoes another.
fn spare(tickets: Tickets, from: Size, to: Size) -> Count {
  proved require is_within_seven_to_one(tickets), max(from, to) < tickets.layout.places.size
  claim can_shift(tickets, from, to, result)

  forward = tickets.count(from, to)
  backward = tickets.count(to, from)
  kept = (forward + backward + (kept_part - 1)) / kept_part
  if forward >= backward { backward - kept } else { 0 }
}

spec fn can_shift(tickets: Tickets, from: Int, to: Int, amount: Int) -> Bool {
  spec forward = tickets.exact_count(from, to)
  spec backward = tickets.exact_count(to, from)
  amount == 0 or (forward >= backward and forward + amount <= 7 * (backward - amount))
}

// Turns loops of moves that each have more than `least` to spare, using each move at most once.
fn turn_strong_loops(edit tickets: Tickets, least: Count) {
  proved require is_within_seven_to_one(tickets)
  claim is_turned_from(tickets, old tickets)

  size = tickets.layout.places.size
  strong = List.filled_by(size, from => strong_neighbors(tickets, from, least))
  var search = Search.new(strong, proof_only(tickets.layout))
  for start in 0..size {
    invariant is_turned_from(tickets, old tickets)

    search.start_at(start)
    while search.next_loop() is some(places) {
      decreases search.unused_count

      turn_fully(edit tickets, places)
    }
  }
}

fn strong_neighbors(tickets: Tickets, from: Size, least: Count) -> Set<Size> {
  proved require is_within_seven_to_one(tickets), from < tickets.layout.places.size
  claim every to in result { tickets.layout.is_open(from, to) }

  Set.of(tickets.open_neighbors(from).filter(to => spare(tickets, from, to) > least))
}

// Turns a loop by all that its narrowest move can spare.
fn turn_fully(edit tickets: Tickets, places: [Size]) {
  proved require is_within_seven_to_one(tickets) and is_loop(places, tickets.layout)
  claim is_turned_from(tickets, old tickets)

  spares = List.filled_by(places.size, at => spare(tickets, place_before(places, at), places[at]))
  narrowest = spares.min() else never
  prove every at, to in places { can_shift(tickets, place_before(places, at), to, narrowest) } by {
    prove narrowest <= spares[at]
  }

  prove every at, to in places {
    narrowest < tickets.exact_count(to, place_before(places, at))
  } by {
    tickets.open_move_is_kept(to, place_before(places, at))
  }

  prove every a in 0..tickets.layout.places.size {
    every b in 0..tickets.layout.places.size {
      if goes(places, places.size, a, b) { can_shift(tickets, a, b, narrowest) }
    }
  }

  tickets.turn(places, narrowest)
}

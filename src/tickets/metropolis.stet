// Deals out the tickets by the Metropolis rule, which gives the untuned walk.

part of tickets

// Tuning moves whole tickets, so each proposal is split into this many. The number has many small
// factors, which keeps the fractions short.
const tickets_per_proposal = 240

// The chance of a move is 1 / `most_neighbors`, times the ratio of the shares if that's below one.
pub spec fn Tickets.is_metropolis(self) -> Bool {
  spec places = @layout.places
  any most_neighbors: Size {
    @layout.has_most_open_neighbors(most_neighbors) and every a, from in places {
      every b, to in places {
        a == b
          or @exact_count(a, b) * max(most_neighbors, 1)
            == if @layout.is_open(a, b) { min(from.share, to.share) * @per_share } else { 0 }
      }
    }
  }
}

// Builds the walk that the Metropolis rule gives. It proposes each neighbor with the same chance
// everywhere, and accepts with the ratio of the two shares if that's below one. So each direction
// of a move gets tickets in proportion to the smaller share, and the rest stand still.
pub fn Tickets.metropolis(take layout: Layout) -> Tickets {
  claim identical(result.layout, old layout) and result.is_metropolis() and is_reversible(result)
  claim every a in 0..result.layout.places.size {
    every b in 0..result.layout.places.size {
      a == b
        or result.exact_count(a, b)
          == if result.layout.is_open(a, b) { untuned_count(result.layout, a, b) } else { 0 }
    }
  }

  moves = layout.open_moves()
  most_neighbors = layout.moves_at_each_place(moves).max() else never
  per_share = max(most_neighbors, 1) * tickets_per_proposal
  var tallies = standing_still(layout, per_share)
  for done, (a, b) in moves {
    // Each trade keeps the shares.
    invariant is_balanced(tallies, layout, per_share) and uses_only_moves(tallies, layout)

    // Just the moves so far have tickets.
    invariant tallies.size == layout.places.size and has_untuned(tallies, layout, moves[..done])

    // Each move that's still to come can have a whole proposal's tickets.
    invariant every number, place in layout.places {
      count_in(tallies, number, number)
        >= place.share * tickets_per_proposal * moves[done..].count(move => is_end(move, number))
    }

    prove every place in 0..tallies.size {
      moves[done..].count(move => is_end(move, place))
        == moves[done + 1..].count(move => is_end(move, place)) + Int(place == a or place == b)
    }

    prove not moves[..done].has((a, b))
    spec was = tallies
    trade_stays(edit tallies, layout, per_share, a, b, metropolis_count(layout, a, b))
    proof one_more_is_untuned(was, tallies, layout, moves[..done], a, b)
  }

  prove every place in 0..tallies.size {
    layout.open_neighbor_count(place) == moves.count(move => is_end(move, place))
  } by {
    layout.counts_open_neighbors(moves, place)
  }

  prove layout.has_most_open_neighbors(most_neighbors)
  proof untuned_are_kept(tallies, layout, moves)
  tickets = Tickets { layout, per_share, tallies }
  proof follows_the_rule(tickets, moves, most_neighbors)
  tickets
}

// Returns the tickets that the Metropolis rule gives to each direction of an open move.
pub fn metropolis_count(layout: Layout, a: Size, b: Size) -> Count {
  proved require max(a, b) < layout.places.size
  claim never panics
  claim result == untuned_count(layout, a, b)

  i128(min(layout.places[a].share, layout.places[b].share)) * tickets_per_proposal
}

// The same, for claims.
pub spec fn untuned_count(layout: Layout, a: Size, b: Size) -> Int {
  if a >= layout.places.size or b >= layout.places.size { return 0 }
  min(layout.places[a].share, layout.places[b].share) * tickets_per_proposal
}

fn standing_still(layout: Layout, per_share: Int) -> List<Tally> {
  require per_share > 0
  claim result.size == layout.places.size
  claim is_balanced(result, layout, per_share) and uses_only_moves(result, layout)
  claim every from, place in layout.places {
    every to in 0..result.size {
      count_in(result, from, to) == if from == to { place.share * per_share } else { 0 }
    }
  }

  var tallies = List.filled(layout.places.size, Tally())
  for number, place in layout.places {
    invariant tallies.size == layout.places.size and uses_only_moves(tallies, layout)
    invariant every other in 0..tallies.size {
      spec total = if other < number { layout.places[other].share * per_share } else { 0 }
      held_by(tallies, other) == total and naming(tallies, other) == total
    }

    invariant every from in 0..tallies.size {
      every to in 0..tallies.size {
        count_in(tallies, from, to)
          == if from == to and from < number { layout.places[from].share * per_share } else { 0 }
      }
    }

    add(edit tallies, number, number, i128(place.share) * per_share)
  }

  tallies
}

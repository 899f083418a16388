// Why the untuned tickets are the Metropolis rule's.

part of tickets

// These moves have the tickets that the Metropolis rule gives them, and no others have any.
spec fn has_untuned(tallies: [Tally], layout: Layout, moves: [(Size, Size)]) -> Bool {
  every from in 0..layout.places.size {
    every to in 0..layout.places.size {
      from == to
        or count_in(tallies, from, to)
          == if moves.has((min(from, to), max(from, to))) {
            untuned_count(layout, from, to)
          } else {
            0
          }
    }
  }
}

proof fn one_more_is_untuned(
  was: [Tally],
  now: [Tally],
  layout: Layout,
  moves: [(Size, Size)],
  a: Size,
  b: Size,
) {
  require was.size == layout.places.size,
    a < b,
    has_untuned(was, layout, moves),
    not moves.has((a, b))
  require is_traded(was, now, a, b, untuned_count(layout, a, b))
  claim has_untuned(now, layout, moves + [(a, b)])
}

proof fn untuned_are_kept(tallies: [Tally], layout: Layout, moves: [(Size, Size)]) {
  require layout.has_open_moves(moves), has_untuned(tallies, layout, moves)
  claim every move in layout.moves { is_kept(tallies, layout, move.0, move.1) }
}

// Once every open move has its tickets, the walk is the Metropolis rule's.
proof fn follows_the_rule(tickets: Tickets, moves: [(Size, Size)], most_neighbors: Size) {
  spec layout = tickets.layout

  require layout.has_open_moves(moves), has_untuned(tickets.tallies, layout, moves)
  require layout.has_most_open_neighbors(most_neighbors)
  require tickets.per_share == max(most_neighbors, 1) * tickets_per_proposal

  claim every a in 0..layout.places.size {
    every b in 0..layout.places.size {
      a == b
        or tickets.exact_count(a, b)
          == if layout.is_open(a, b) { untuned_count(layout, a, b) } else { 0 }
    }
  }

  claim tickets.is_metropolis() and is_reversible(tickets)
}

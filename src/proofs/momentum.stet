// Lemmas about the chances with momentum.

part of momentum

// A sum over all the places is a sum over the slots, if only the neighbors add anything.
proof fn sum_by_slots(
  neighbors: [Size],
  size: Size,
  of_place: fn(Int) -> Int,
  of_slot: fn(Int) -> Int,
) {
  spec places = range_list(0, size)
  spec slots = range_list(0, neighbors.size)

  require neighbors.all_distinct(other => other)
  require every slot, other in neighbors { other < size and of_place(other) == of_slot(slot) }
  require every place in 0..size { neighbors.has(place) or of_place(place) == 0 }

  claim places.sum(of_place) == slots.sum(of_slot)

  prove every slot in slots {
    of_slot(slot) == places.sum(place => term_of(neighbors, slot, place, of_slot(slot)))
  } by {
    sum_differs_at(
      places,
      neighbors[slot],
      place => term_of(neighbors, slot, place, of_slot(slot)),
      _ => 0,
    )
  }

  prove every place in places {
    of_place(place) == slots.sum(slot => term_of(neighbors, slot, place, of_slot(slot)))
  } by {
    if neighbors.find_where(other => other == place) is some(own) {
      sum_differs_at(slots, own, slot => term_of(neighbors, slot, place, of_slot(slot)), _ => 0)
    } else {
      sum_bounds(slots, slot => term_of(neighbors, slot, place, of_slot(slot)), 0, 0)
    }
  }

  sum_by_rows_or_columns(
    slots,
    places,
    (slot, place) => term_of(neighbors, slot, place, of_slot(slot)),
    of_slot,
    of_place,
  )
}

spec fn term_of(neighbors: [Size], slot: Int, place: Int, term: Int) -> Int {
  if 0 <= slot < neighbors.size and neighbors[slot] == place { term } else { 0 }
}

// The tickets that arrive from one place, or 0 for the place itself.
pub spec fn traffic(tickets: Tickets, from: Int, to: Int) -> Int {
  if from == to { 0 } else { tickets.exact_count(from, to) }
}

// All the traffic that arrives is the tickets that don't stand still.
proof fn traffic_adds_up(tickets: Tickets, at: Size) {
  spec places = range_list(0, tickets.layout.places.size)

  require at < places.size

  claim places.sum(from => traffic(tickets, from, at))
    == held_by(tickets, at) - tickets.exact_count(at, at)

  counts_add_up(tickets, at)
  sum_differs_at(
    places,
    at,
    from => traffic(tickets, from, at),
    from => tickets.exact_count(from, at),
  )
}

spec fn arriving_at(tickets: Tickets, at: Size, neighbors: [Size], slot: Int) -> Int {
  if 0 <= slot < neighbors.size { tickets.exact_count(neighbors[slot], at) } else { 0 }
}

proof fn traffic_fits(tickets: Tickets, at: Size, neighbors: [Size]) {
  spec slots = range_list(0, neighbors.size)

  require at < tickets.layout.places.size
  require are_neighbors_of(neighbors, at, tickets.layout), neighbors.all_distinct(other => other)

  claim slots.sum(slot => arriving_at(tickets, at, neighbors, slot)) <= held_by(tickets, at)
  claim every other in neighbors {
    0 < tickets.exact_count(other, at) <= held_by(tickets, at)
      and 0 < tickets.exact_count(at, other) <= held_by(tickets, at)
  }

  claim if neighbors.size > 0
      and (every other in neighbors {
        tickets.exact_count(other, at) == tickets.exact_count(neighbors[0], at)
      }) {
    tickets.exact_count(neighbors[0], at) * neighbors.size <= held_by(tickets, at)
  }

  traffic_adds_up(tickets, at)
  prove every other in neighbors {
    0 < tickets.exact_count(other, at) <= held_by(tickets, at)
      and 0 < tickets.exact_count(at, other) <= held_by(tickets, at)
  } by {
    tickets.open_move_is_kept(other, at)
    tickets.open_move_is_kept(at, other)
    tickets.count_fits(other, at)
    tickets.count_fits(at, other)
  }

  prove every other in 0..tickets.layout.places.size {
    neighbors.has(other) or traffic(tickets, other, at) == 0
  } by {
    tickets.count_fits(other, at)
  }

  sum_by_slots(
    neighbors,
    tickets.layout.places.size,
    from => traffic(tickets, from, at),
    slot => arriving_at(tickets, at, neighbors, slot),
  )

  if neighbors.size > 0
      and (every other in neighbors {
        tickets.exact_count(other, at) == tickets.exact_count(neighbors[0], at)
      }) {
    spec each_way = tickets.exact_count(neighbors[0], at)
    sum_bounds(slots, slot => arriving_at(tickets, at, neighbors, slot), each_way, each_way)
  }
}

proof fn widths_fit(tickets: Tickets, at: Size, neighbors: [Size], widths: [Count]) {
  spec slots = range_list(0, neighbors.size)

  require at < tickets.layout.places.size, held_by(tickets, at) <= most_tickets
  require are_neighbors_of(neighbors, at, tickets.layout), neighbors.all_distinct(other => other)
  require widths.size == neighbors.size,
    every slot, other in neighbors {
      widths[slot] == tickets.exact_count(other, at) * tickets.exact_count(at, other)
    }

  claim widths.sum() <= longest_wheel

  traffic_fits(tickets, at, neighbors)
  prove every slot in slots {
    widths[slot] <= most_tickets * arriving_at(tickets, at, neighbors, slot)
  }

  prove every done in 0..=widths.size {
    widths[..done].sum()
      <= most_tickets * range_list(0, done).sum(slot => arriving_at(tickets, at, neighbors, slot))
  }
}

proof fn arc_is_the_way_back(momentum: Momentum, from: Int, at: Size) {
  require momentum.chain.layout().are_neighbors(at, from)
  claim 0 <= momentum.junctions[at].slot(from) < momentum.junctions[at].neighbors.size
  claim momentum.junctions[at].neighbors[momentum.junctions[at].slot(from)] == from
  claim momentum.junctions[at].wheel.arc_length(momentum.junctions[at].slot(from))
    == momentum.chain.ways(at, from) * momentum.exact_parts(from, at)
  claim 0 < momentum.exact_parts(from, at) <= momentum.chain.all_ways(at) <= most_tickets
  claim 0 < momentum.chain.ways(at, from) <= momentum.chain.all_ways(at)

  momentum.chain.tickets.open_move_is_kept(at, from)
  momentum.chain.tickets.count_fits(at, from)
}

proof fn redrawn_fits(momentum: Momentum, from: Int, at: Size, to: Int) {
  require momentum.chain.layout().are_neighbors(at, from)
  claim 0
    <= momentum.redrawn(from, at, to)
    <= momentum.chain.ways(at, from) * momentum.exact_parts(from, at)

  arc_is_the_way_back(momentum, from, at)
  if momentum.chain.layout().are_neighbors(at, to) {
    spec junction = momentum.junctions[at]
    arc_is_the_way_back(momentum, to, at)
    wheel.overlap_fits(junction.wheel, junction.slot(from), junction.slot(to))
  }
}

proof fn ways_fit(momentum: Momentum, from: Int, at: Size, to: Int) {
  spec parts = momentum.exact_parts(from, at)

  require momentum.chain.layout().are_neighbors(at, from)

  claim 0 <= momentum.redrawn(from, at, to)
  claim 0 <= momentum.chain.ways(at, to) * parts <= momentum.chain.all_ways(at) * parts
  claim momentum.redrawn(from, at, to)
      + (if to == from { 0 } else { momentum.chain.ways(at, to) * parts })
    <= momentum.chain.all_ways(at) * parts
    <= most_tickets * most_tickets
  claim 0 <= momentum.ways(from, at, to) <= momentum.all_ways(from, at)

  arc_is_the_way_back(momentum, from, at)
  redrawn_fits(momentum, from, at, to)
  momentum.chain.tickets.count_fits(at, to)
  if to != from { momentum.chain.tickets.two_counts_fit(at, from, to) }
}

proof fn opens_no_way(momentum: Momentum, from: Int, at: Size, to: Int) {
  claim momentum.ways(from, at, to) >= 0
  claim momentum.chain.ways(at, to) > 0 or momentum.ways(from, at, to) == 0

  if momentum.chain.layout().are_neighbors(at, from) {
    ways_fit(momentum, from, at, to)
    if momentum.chain.layout().are_neighbors(at, to) { arc_is_the_way_back(momentum, to, at) }
  }
}

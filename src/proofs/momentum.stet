// Lemmas about the chances with momentum.

part of momentum

// A sum over all the places is a sum over the slots, if only the neighbors add anything.
proof fn sum_by_slots(
  neighbors: [Size],
  size: Size,
  of_place: fn(Int) -> Int,
  of_slot: fn(Int) -> Int,
) {
  spec places = range_list(0, size)
  spec slots = range_list(0, neighbors.size)

  require neighbors.all_distinct(other => other)
  require every slot, other in neighbors { other < size and of_place(other) == of_slot(slot) }
  require every place in 0..size { neighbors.has(place) or of_place(place) == 0 }

  claim places.sum(of_place) == slots.sum(of_slot)

  prove every slot in slots {
    of_slot(slot) == places.sum(place => term_of(neighbors, slot, place, of_slot(slot)))
  } by {
    sum_differs_at(
      places,
      neighbors[slot],
      place => term_of(neighbors, slot, place, of_slot(slot)),
      _ => 0,
    )
  }

  prove every place in places {
    of_place(place) == slots.sum(slot => term_of(neighbors, slot, place, of_slot(slot)))
  } by {
    if neighbors.find_where(other => other == place) is some(own) {
      sum_differs_at(slots, own, slot => term_of(neighbors, slot, place, of_slot(slot)), _ => 0)
    }
  }

  sum_by_rows_or_columns(
    slots,
    places,
    (slot, place) => term_of(neighbors, slot, place, of_slot(slot)),
    of_slot,
    of_place,
  )
}

spec fn term_of(neighbors: [Size], slot: Int, place: Int, term: Int) -> Int {
  if 0 <= slot < neighbors.size and neighbors[slot] == place { term } else { 0 }
}

// The tickets that arrive from one place, or 0 for the place itself.
pub spec fn traffic(tickets: Tickets, from: Int, to: Int) -> Int {
  if from == to { 0 } else { tickets.exact_count(from, to) }
}

// All the traffic that arrives is the tickets that don't stand still.
proof fn traffic_adds_up(tickets: Tickets, at: Size) {
  spec places = range_list(0, tickets.layout.places.size)

  require at < places.size

  claim places.sum(from => traffic(tickets, from, at))
    == held_by(tickets, at) - tickets.exact_count(at, at)

  counts_add_up(tickets, at)
  sum_differs_at(
    places,
    at,
    from => traffic(tickets, from, at),
    from => tickets.exact_count(from, at),
  )
}

spec fn arriving_at(tickets: Tickets, at: Size, neighbors: [Size], slot: Int) -> Int {
  if 0 <= slot < neighbors.size { tickets.exact_count(neighbors[slot], at) } else { 0 }
}

proof fn traffic_fits(tickets: Tickets, at: Size, neighbors: [Size]) {
  spec slots = range_list(0, neighbors.size)

  require at < tickets.layout.places.size
  require are_open_neighbors_of(neighbors, at, tickets.layout),
    neighbors.all_distinct(other => other)

  claim slots.sum(slot => arriving_at(tickets, at, neighbors, slot)) <= held_by(tickets, at)
  claim every other in neighbors {
    0 < tickets.exact_count(other, at) <= held_by(tickets, at)
      and 0 < tickets.exact_count(at, other) <= held_by(tickets, at)
  }

  claim if neighbors.size > 0
      and (every other in neighbors {
        tickets.exact_count(other, at) == tickets.exact_count(neighbors[0], at)
      }) {
    tickets.exact_count(neighbors[0], at) * neighbors.size <= held_by(tickets, at)
  }

  traffic_adds_up(tickets, at)
  prove every other in neighbors {
    0 < tickets.exact_count(other, at) <= held_by(tickets, at)
      and 0 < tickets.exact_count(at, other) <= held_by(tickets, at)
  } by {
    tickets.open_move_is_kept(other, at)
    tickets.count_fits(other, at)
    tickets.count_fits(at, other)
  }

  prove every other in 0..tickets.layout.places.size {
    neighbors.has(other) or traffic(tickets, other, at) == 0
  } by {
    tickets.count_fits(other, at)
  }

  sum_by_slots(
    neighbors,
    tickets.layout.places.size,
    from => traffic(tickets, from, at),
    slot => arriving_at(tickets, at, neighbors, slot),
  )

  if neighbors.size > 0
      and (every other in neighbors {
        tickets.exact_count(other, at) == tickets.exact_count(neighbors[0], at)
      }) {
    spec each_way = tickets.exact_count(neighbors[0], at)
    sum_bounds(slots, slot => arriving_at(tickets, at, neighbors, slot), each_way, each_way)
  }
}

proof fn widths_fit(tickets: Tickets, at: Size, neighbors: [Size], widths: [Count]) {
  spec slots = range_list(0, neighbors.size)

  require at < tickets.layout.places.size, held_by(tickets, at) <= most_tickets
  require are_open_neighbors_of(neighbors, at, tickets.layout),
    neighbors.all_distinct(other => other)
  require widths.size == neighbors.size,
    every slot, other in neighbors {
      widths[slot] == tickets.exact_count(other, at) * tickets.exact_count(at, other)
    }

  claim widths.sum() <= longest_wheel

  traffic_fits(tickets, at, neighbors)
  prove every slot in slots {
    widths[slot] <= most_tickets * arriving_at(tickets, at, neighbors, slot)
  } by {
    spec other = neighbors[slot]
    mul_monotonic(tickets.exact_count(at, other), most_tickets, tickets.exact_count(other, at))
  }

  prove every done in 0..=widths.size {
    widths[..done].sum()
      <= most_tickets * range_list(0, done).sum(slot => arriving_at(tickets, at, neighbors, slot))
  }
}

proof fn arc_is_the_way_back(momentum: Momentum, from: Int, at: Size) {
  require momentum.chain.layout().are_open_neighbors(at, from)
  claim 0 <= momentum.junctions[at].slot(from) < momentum.junctions[at].open_neighbors.size
  claim momentum.junctions[at].open_neighbors[momentum.junctions[at].slot(from)] == from
  claim momentum.junctions[at].wheel.arc_length(momentum.junctions[at].slot(from))
    == momentum.chain.ways(at, from) * momentum.exact_parts(from, at)
  claim 0 < momentum.exact_parts(from, at) <= momentum.chain.all_ways(at) <= most_tickets
  claim 0 < momentum.chain.ways(at, from) <= momentum.chain.all_ways(at)

  momentum.chain.tickets.open_move_is_kept(at, from)
  momentum.chain.tickets.count_fits(at, from)
}

proof fn redrawn_fits(momentum: Momentum, from: Int, at: Size, to: Int) {
  require momentum.chain.layout().are_open_neighbors(at, from)
  claim 0
    <= momentum.redrawn(from, at, to)
    <= momentum.chain.ways(at, from) * momentum.exact_parts(from, at)

  arc_is_the_way_back(momentum, from, at)
}

proof fn ways_fit(momentum: Momentum, from: Int, at: Size, to: Int) {
  spec parts = momentum.exact_parts(from, at)

  require momentum.chain.layout().are_open_neighbors(at, from)

  claim 0 <= momentum.redrawn(from, at, to)
  claim 0 <= momentum.chain.ways(at, to) * parts <= momentum.chain.all_ways(at) * parts
  claim momentum.redrawn(from, at, to)
      + (if to == from { 0 } else { momentum.chain.ways(at, to) * parts })
    <= momentum.chain.all_ways(at) * parts
    <= most_tickets * most_tickets
  claim 0 <= momentum.ways(from, at, to) <= momentum.all_ways(from, at)

  arc_is_the_way_back(momentum, from, at)
  redrawn_fits(momentum, from, at, to)
  momentum.chain.tickets.count_fits(at, to)  // No step has more than all the tickets.
  if to != from { momentum.chain.tickets.two_counts_fit(at, from, to) }

  // Each bound holds of whole tickets, and so of their parts. Without these steps, an importer's
  // search is long.
  mul_monotonic(momentum.chain.ways(at, to), momentum.chain.all_ways(at), parts)

  // The way back and any one other step share the place's tickets.
  spec kept = if to == from { 0 } else { momentum.chain.ways(at, to) }
  mul_monotonic(momentum.chain.ways(at, from) + kept, momentum.chain.all_ways(at), parts)

  // Neither factor is over the limit on tickets.
  product_grows(momentum.chain.all_ways(at), parts, most_tickets, most_tickets)
}

proof fn opens_no_way(momentum: Momentum, from: Int, at: Size, to: Int) {
  claim momentum.ways(from, at, to) >= 0
  claim momentum.chain.ways(at, to) > 0 or momentum.ways(from, at, to) == 0

  if momentum.chain.layout().are_open_neighbors(at, from) {
    ways_fit(momentum, from, at, to)
    if momentum.chain.layout().are_open_neighbors(at, to) { arc_is_the_way_back(momentum, to, at) }
  }
}

pub proof fn row_adds_up(momentum: Momentum, from: Int, at: Size) {
  spec chain = momentum.chain.value
  spec places = range_list(0, chain.layout().places.size)

  require at < places.size

  claim every to in places { momentum.ways(from, at, to) >= 0 }
  claim places.sum(to => momentum.ways(from, at, to)) == momentum.all_ways(from, at)

  prove every to in places { momentum.ways(from, at, to) >= 0 } by {
    opens_no_way(momentum, from, at, to)
  }

  ways_add_up(chain, at)
  if chain.layout().are_open_neighbors(at, from) {
    spec parts = momentum.exact_parts(from, at)
    spec percent = momentum.percent
    redraws_add_up(momentum, from, at)
    sum_of_multiples(
      places,
      to => chain.ways(at, to) * (parts * 100) + momentum.redrawn(from, at, to) * percent,
      to => chain.ways(at, to),
      parts * 100,
      to => momentum.redrawn(from, at, to),
      percent,
    )
    sum_differs_at(
      places,
      from,
      to => momentum.ways(from, at, to),
      to => chain.ways(at, to) * (parts * 100) + momentum.redrawn(from, at, to) * percent,
    )
  } else {
    sum_same(places, to => momentum.ways(from, at, to), to => chain.ways(at, to))
  }
}

proof fn redraws_add_up(momentum: Momentum, from: Int, at: Size) {
  spec size = momentum.chain.layout().places.size

  require momentum.chain.layout().are_open_neighbors(at, from)

  claim range_list(0, size).sum(to => momentum.redrawn(from, at, to))
    == momentum.chain.ways(at, from) * momentum.exact_parts(from, at)

  spec junction = momentum.junctions[at]
  arc_is_the_way_back(momentum, from, at)
  wheel.arc_is_dealt_out(junction.wheel, junction.slot(from))
  sum_by_slots(
    junction.open_neighbors,
    size,
    to => momentum.redrawn(from, at, to),
    slot => junction.wheel.exact_overlap(junction.slot(from), slot),
  )
}

proof fn sum_of_multiples<T: Exact>(
  items: [T],
  term: fn(T) -> Int,
  first: fn(T) -> Int,
  first_factor: Int,
  second: fn(T) -> Int,
  second_factor: Int,
) {
  require every item in items {
    term(item) == first(item) * first_factor + second(item) * second_factor
  }

  claim items.sum(term) == items.sum(first) * first_factor + items.sum(second) * second_factor
}

// A walker from a neighbor has this many ways for each of the place's tickets and each ticket of
// the traffic that it came by.
pub spec fn Momentum.scale(self, at: Size) -> Int {
  if at < @junctions.size { @junctions[at].wheel.spread * 100 } else { 0 }
}

// The same as `ways`, but only counting the walkers that came along an open move.
pub spec fn Momentum.departures(self, from: Int, at: Size, to: Int) -> Int {
  if @chain.layout().are_open_neighbors(at, from) { @ways(from, at, to) } else { 0 }
}

spec fn Momentum.redrawn_from(self, from: Int, at: Size, to: Int) -> Int {
  if @chain.layout().are_open_neighbors(at, from) { @redrawn(from, at, to) } else { 0 }
}

proof fn redraws_refill(momentum: Momentum, at: Size, to: Int) {
  spec size = momentum.chain.layout().places.size

  require at < size

  claim range_list(0, size).sum(from => momentum.redrawn_from(from, at, to))
    == if momentum.chain.layout().are_open_neighbors(at, to) {
      momentum.chain.ways(at, to) * momentum.exact_parts(to, at)
    } else {
      0
    }

  if momentum.chain.layout().are_open_neighbors(at, to) {
    spec junction = momentum.junctions[at]
    arc_is_the_way_back(momentum, to, at)
    wheel.slot_is_refilled(junction.wheel, junction.slot(to))
    sum_by_slots(
      junction.open_neighbors,
      size,
      from => momentum.redrawn_from(from, at, to),
      slot => junction.wheel.exact_overlap(slot, junction.slot(to)),
    )
  }
}

pub proof fn departures_add_up(momentum: Momentum, at: Size, to: Size) {
  spec chain = momentum.chain.value
  spec places = range_list(0, chain.layout().places.size)

  require at < places.size, to < places.size, chain.layout().has_share(at)

  claim places.sum(from => momentum.departures(from, at, to))
    == (chain.all_ways(at) - chain.ways(at, at)) * momentum.scale(at) * chain.ways(at, to)

  spec by_table = momentum.scale(at) * chain.ways(at, to)
  spec percent = momentum.percent
  traffic_adds_up(chain.tickets, at)
  redraws_refill(momentum, at, to)
  sum_of_multiples(
    places,
    from => traffic(chain.tickets, from, at) * by_table
      + momentum.redrawn_from(from, at, to) * percent,
    from => traffic(chain.tickets, from, at),
    by_table,
    from => momentum.redrawn_from(from, at, to),
    percent,
  )

  prove places.sum(from => traffic(chain.tickets, from, at)) * by_table
    == (chain.all_ways(at) - chain.ways(at, at)) * momentum.scale(at) * chain.ways(at, to)
  prove every from in places {
    momentum.departures(from, at, to)
      == traffic(chain.tickets, from, at) * by_table
        + momentum.redrawn_from(from, at, to) * percent
        - if from == to and chain.layout().are_open_neighbors(at, to) {
          chain.ways(at, to) * momentum.exact_parts(to, at) * percent
        } else {
          0
        }
  } by {
    chain.tickets.count_fits(from, at)
  }

  sum_differs_at(
    places,
    to,
    from => momentum.departures(from, at, to),
    from => traffic(chain.tickets, from, at) * by_table
      + momentum.redrawn_from(from, at, to) * percent,
  )
}

pub proof fn only_turning_back_loses(momentum: Momentum, from: Size, at: Size, to: Size) {
  spec with_momentum = momentum.ways(from, at, to) * momentum.chain.all_ways(at)
  spec by_table = momentum.chain.ways(at, to) * momentum.all_ways(from, at)

  require at < momentum.chain.layout().places.size

  claim if to == from { with_momentum <= by_table } else { with_momentum >= by_table }
  claim if to == at { with_momentum == by_table }

  if momentum.chain.layout().are_open_neighbors(at, from) {
    redrawn_fits(momentum, from, at, to)
    spec unchanged = momentum.chain.ways(at, to) * momentum.exact_parts(from, at) * 100
    prove by_table == unchanged * momentum.chain.all_ways(at)
  }
}

// The number of offsets that lead to a place with this roll.
pub spec fn Momentum.offsets_to(self, from: Int, at: Size, roll: Int, to: Int) -> Int {
  range_list(0, @chain.ways(at, from) * @exact_parts(from, at))
    .count(offset => @redraw_ends_at(from, at, roll, offset, to))
}

proof fn offsets_are_counted(momentum: Momentum, from: Int, at: Size, roll: Int, to: Int) {
  spec length = momentum.chain.ways(at, from) * momentum.exact_parts(from, at)

  require momentum.chain.layout().are_open_neighbors(at, from)

  claim momentum.offsets_to(from, at, roll, to)
    == if roll < momentum.percent {
      momentum.redrawn(from, at, to)
    } else if to == from {
      length
    } else {
      0
    }

  arc_is_the_way_back(momentum, from, at)
  if roll < momentum.percent and momentum.chain.layout().are_open_neighbors(at, to) {
    spec junction = momentum.junctions[at]
    wheel.landings_match_overlap(junction.wheel, junction.slot(from), junction.slot(to))
    count_same(
      range_list(0, length),
      offset => momentum.redraw_ends_at(from, at, roll, offset, to),
      offset => junction.wheel.lands(junction.slot(from), offset, junction.slot(to)),
    )
  }
}

pub proof fn redraws_are_counted(momentum: Momentum, from: Size, at: Size, to: Size) {
  spec rolls = range_list(0, 100)
  spec parts = momentum.exact_parts(from, at)

  require momentum.chain.layout().are_open_neighbors(at, from)

  claim momentum.ways(from, at, to)
    == rolls.sum(roll => momentum.offsets_to(from, at, roll, to))
      + if to == from { 0 } else { momentum.chain.ways(at, to) * parts * 100 }

  spec percent = momentum.percent
  spec redrawn = momentum.redrawn(from, at, to)
  spec kept = if to == from { momentum.chain.ways(at, from) * parts } else { 0 }
  prove every roll in rolls {
    momentum.offsets_to(from, at, roll, to) == if roll < percent { redrawn } else { kept }
  } by {
    offsets_are_counted(momentum, from, at, roll, to)
  }

  sum_bounds(
    range_list(0, percent),
    roll => momentum.offsets_to(from, at, roll, to),
    redrawn,
    redrawn,
  )
  sum_bounds(range_list(percent, 100), roll => momentum.offsets_to(from, at, roll, to), kept, kept)
}

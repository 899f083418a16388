// The finished walk, by place number. Tickets only cover the places that have a share. From any
// other place, the walk takes a shortest way to one that does, and never comes back.

import random { Rng }
import ./chance { Chance }
import ./distances { Ways }
import ./layout { Layout }
import ./problem { Problem }
import ./tickets { Count, Run, Tickets }
import ./ways_out {
  are_allowed_stops, are_distances_out, are_shortest_ways, has_way_out, leaves_within,
}

pub type Chain {
  pub readonly tickets: Tickets,
  // Where the walk goes from each place with no share. It's the place itself if there's no way out.
  next_stops: List<Size>,
  // The fewest moves from each place to one that has a share.
  pub readonly distances_out: List<Size?>,
  // Each place's tickets, ready to draw from.
  runs: List<List<Run>>,
}
  claim are_allowed_stops(@next_stops, @tickets.layout)
  claim are_shortest_ways(@next_stops, @tickets.layout)
  claim @distances_out.size == @next_stops.size
    and are_distances_out(@distances_out, @tickets.layout)
  claim @runs.size == @next_stops.size
    and every from, runs in @runs { @tickets.has_runs(from, runs) }

pub fn Chain.new(take tickets: Tickets) -> Chain {
  claim identical(result.tickets, old tickets)

  Ways { distances, next_stops } = ways_out.find(tickets.layout)
  runs = List.filled_by(next_stops.size, from => tickets.runs(from))
  Chain { tickets, next_stops, distances_out: distances, runs }
}

pub fn Chain.layout(self) -> read Layout { @tickets.layout }

// The chance of a step is exactly `@ways(from, to) / @all_ways(from)`.
pub spec fn Chain.ways(self, from: Int, to: Int) -> Int {
  if not 0 <= from < @next_stops.size { return 0 }
  if @tickets.layout.has_share(from) {
    @tickets.exact_count(from, to)
  } else {
    Int(to == @next_stops[from])
  }
}

pub spec fn Chain.all_ways(self, from: Size) -> Int {
  require from < @next_stops.size

  max(@tickets.layout.places[from].share * @tickets.per_share, 1)
}

// The same as `ways`, but a place with no share sends nobody.
pub spec fn Chain.arrivals(self, from: Int, to: Int) -> Int {
  if 0 <= from < @next_stops.size and @tickets.layout.has_share(from) { @ways(from, to) } else { 0 }
}

pub fn Chain.chance(self, from: Size, to: Size) -> Chance {
  require from < @layout().places.size, to < @layout().places.size
  claim result.numerator * @all_ways(from) == @ways(from, to) * result.denominator
  claim result.numerator == 0 or to == from or @layout().has_move(from, to)

  if @layout().has_share(from) {
    Chance.of(@tickets.count(from, to), @tickets.total(from))
  } else {
    Chance.of(Int(to == @next_stops[from]), 1)
  }
}

// A place that a step may lead to, and the chance that it does.
pub data Step { to: Size, chance: Chance }

// Each place that a step may lead to is here once. That step's chance is `ways(to) / all_ways`.
pub spec fn are_steps(
  steps: [Step],
  place_count: Int,
  ways: fn(Int) -> Int,
  all_ways: Int,
) -> Bool {
  steps.all_distinct(step => step.to)
    and (every step in steps {
      step.to < place_count and is_positive_chance(step.chance, ways(step.to), all_ways)
    })
    and every to in 0..place_count {
      ways(to) == 0 or any step in steps { step.to == to }
    }
}

pub spec fn is_positive_chance(chance: Chance, ways: Int, all_ways: Int) -> Bool {
  ways > 0 and chance.numerator * all_ways == ways * chance.denominator
}

// Returns the steps that may be taken from a place, in order.
pub fn Chain.steps(self, from: Size) -> List<Step> {
  proved require from < @layout().places.size
  claim are_steps(result, @layout().places.size, to => @ways(from, to), @all_ways(from))

  if not @layout().has_share(from) {
    return [Step { to: @next_stops[from], chance: Chance.of(1, 1) }]
  }

  @destinations(from).map(to => Step { to, chance: @chance(from, to) })
}

// Returns the places that a step may lead to from one that has a share, in order.
pub fn Chain.destinations(self, from: Size) -> List<Size> {
  proved require from < @layout().places.size and @layout().has_share(from)
  claim every to in result { to < @layout().places.size and @ways(from, to) > 0 }
  claim every to in 0..@layout().places.size { @ways(from, to) == 0 or result.has(to) }
  claim result.all_distinct(to => to)

  // No open move is ever closed, so only standing still may be impossible.
  var possible = @tickets.open_neighbors(from)
  prove every to in possible { to != from and @ways(from, to) > 0 } by {
    @tickets.open_move_is_kept(from, to)
  }

  if @tickets.stays(from) > 0 { possible.push(from) }
  possible.sort()
  possible
}

// A step takes one of the `all_ways` from a place, which are numbered from 0. This is where it
// ends.
pub spec fn Chain.end_of_way(self, from: Size, way: Int) -> Int {
  require from < @next_stops.size

  if @layout().has_share(from) { @tickets.name_on(from, way) } else { @next_stops[from] }
}

// The step took the way that the generator drew, or else the only way from a place with no share.
pub spec fn Chain.is_step(self, from: Size, to: Size, before: Rng, after: Rng) -> Bool {
  require from < @next_stops.size

  if not @layout().has_share(from) { return to == @end_of_way(from, 0) }
  any way: Count {
    @tickets.is_drawn(from, way, before, after) and to == @end_of_way(from, way)
  }
}

// Takes one step at random, and returns where it ends.
pub fn Chain.step(self, from: Size, edit rng: Rng) -> Size {
  require from < @layout().places.size
  claim result < @layout().places.size
  claim result == from or @layout().has_move(from, result)
  claim @is_step(from, result, old rng, rng)

  if @layout().has_share(from) {
    @tickets.draw(from, @runs[from], edit rng)
  } else {
    @next_stops[from]
  }
}

// Returns where the walk goes from a place that has no share.
pub fn Chain.next_stop(self, place: Size) -> Size {
  proved require place < @layout().places.size

  @next_stops[place]
}

// Says whether this is a place with no share, from which no place with a share can be reached.
pub fn Chain.is_stranded(self, place: Size) -> Bool {
  proved require place < @layout().places.size
  claim result == not any steps: Size { leaves_within(@layout(), place, steps) }

  not @layout().has_share(place) and @next_stops[place] == place
}

// Returns the number of the place with this name, if a walker may start there.
pub inline fn Chain.starting_place(self, name: Str) -> Size fails Problem {
  claim succeeds == has_way_out(@layout(), name)
  claim if succeeds {
    result < @layout().places.size
      and @layout().places[result].name == name
      and not @is_stranded(result)
  }

  place = @layout().number_of(name)
  if @is_stranded(place) { fail :stranded(name) }
  place
}

// The chance is each place's chance of standing still, weighted by its share.
pub spec fn Chain.is_lingering(self, chance: Chance) -> Bool {
  spec places = @layout().places
  chance.numerator * places.sum(place => place.share) * @tickets.per_share
    == range_list(0, places.size).sum(place => @arrivals(place, place)) * chance.denominator
}

pub fn Chain.lingering(self) -> Chance {
  claim @is_lingering(result)

  var stays: Count = 0, total: Count = 0
  for place in 0..@layout().places.size {
    invariant stays <= total
    invariant stays == range_list(0, place).sum(earlier => @arrivals(earlier, earlier))
    invariant total == @layout().places[..place].sum(earlier => earlier.share) * @tickets.per_share
    invariant total > 0 or every earlier in 0..place { not @layout().has_share(earlier) }

    total = total.checked_add(@tickets.total(place)) else panic("over 2^28 places")
    stays += @tickets.stays(place)
  }

  Chance.of(stays, total)
}

pub proof fn ways_add_up(chain: Chain, from: Size) {
  spec places = range_list(0, chain.layout().places.size)

  require from < places.size

  claim places.sum(to => chain.ways(from, to)) == chain.all_ways(from)

  if chain.layout().has_share(from) {
    tickets.counts_add_up(chain.tickets, from)
    sum_same(places, to => chain.ways(from, to), to => chain.tickets.exact_count(from, to))
  } else {
    sum_differs_at(places, chain.next_stops[from], to => chain.ways(from, to), _ => 0)
  }
}

pub proof fn arrivals_add_up(chain: Chain, to: Size) {
  spec places = range_list(0, chain.layout().places.size)

  require to < places.size

  claim places.sum(from => chain.arrivals(from, to))
    == chain.layout().places[to].share * chain.tickets.per_share

  tickets.counts_add_up(chain.tickets, to)

  sum_same(places, from => chain.arrivals(from, to), from => chain.tickets.exact_count(from, to))
}

pub proof fn ways_are_counted(chain: Chain, from: Size, to: Size) {
  require from < chain.layout().places.size, to < chain.layout().places.size
  claim range_list(0, chain.all_ways(from)).count(way => chain.end_of_way(from, way) == to)
    == chain.ways(from, to)

  if chain.layout().has_share(from) { tickets.names_match_counts(chain.tickets, from, to) }
}

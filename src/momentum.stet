// A walk that remembers where it came from, by place number.
//
// The table's tickets that would turn back are redrawn on the place's wheel, `percent` times in a
// hundred. All the others stay as they are. A walker that hasn't moved came from its own place.

part proofs/momentum

import random { Rng }
import ./chain { Chain, Step, are_steps, is_positive_chance, ways_add_up }
import ./chance { Chance }
import ./layout { Layout }
import ./problem { Problem }
import ./tickets { Count, Tickets, counts_add_up }
import ./wheel { Wheel, longest_wheel }

// A chance's denominator can be 100 times the square of a place's tickets, and has to fit an i128.
const most_tickets = 1_200_000_000_000_000_000

pub type Percent = Int where 0 <= it <= 100

pub type Momentum {
  pub readonly chain: Frozen<Chain>,
  pub readonly percent: Percent,
  junctions: List<Junction>,
}
  claim @junctions.size == @chain.layout().places.size
    and every at, junction in @junctions { junction.is_at(at, @chain.tickets) }

// The places that an open move joins to one place, in order. Each has that slot on the wheel.
type Junction { open_neighbors: List<Size>, wheel: Wheel }
  claim @wheel.slots() == @open_neighbors.size
  claim every j in 0..@open_neighbors.size {
    every i in 0..j { @open_neighbors[i] < @open_neighbors[j] }
  }

spec fn Junction.is_at(self, at: Size, tickets: Tickets) -> Bool {
  at < tickets.layout.places.size
    and held_by(tickets, at) <= most_tickets
    and are_open_neighbors_of(@open_neighbors, at, tickets.layout)
    and every slot, other in @open_neighbors {
      @wheel.width(slot) == tickets.exact_count(other, at) * tickets.exact_count(at, other)
        and 0 < tickets.exact_count(other, at) * @wheel.spread <= held_by(tickets, at)
    }
}

spec fn held_by(tickets: Tickets, at: Size) -> Int {
  require at < tickets.layout.places.size

  tickets.layout.places[at].share * tickets.per_share
}

spec fn are_open_neighbors_of(neighbors: [Size], at: Size, layout: Layout) -> Bool {
  (every other in neighbors { layout.are_open_neighbors(at, other) })
    and every other in 0..layout.places.size {
      if layout.are_open_neighbors(at, other) { neighbors.has(other) }
    }
}

pub fn Momentum.new(take chain: Frozen<Chain>, momentum: Int) -> Momentum fails Problem {
  claim succeeds == (0 <= momentum <= 100 and fits_momentum((old chain).value))
  claim if succeeds {
    identical(result.chain, old chain) and result.percent == momentum
  }

  percent = Percent.of(momentum) else fail :bad_momentum(momentum)
  places = chain.layout().places
  limit = most_tickets / chain.tickets.per_share
  if places.first_where(place => place.share > limit) is some(place) {
    fail :share_too_large(place.name, limit)
  }

  junctions = List.filled_by(places.size, at => Junction.new(chain.tickets, at))
  Momentum { chain, percent, junctions }
}

pub spec fn fits_momentum(chain: Chain) -> Bool {
  every place in chain.layout().places { place.share * chain.tickets.per_share <= most_tickets }
}

fn Junction.new(tickets: Tickets, at: Size) -> Junction {
  proved require at < tickets.layout.places.size and held_by(tickets, at) <= most_tickets
  claim result.is_at(at, tickets)

  neighbors = tickets.open_neighbors(at).sorted()
  proof traffic_fits(tickets, at, neighbors)
  widths = neighbors.map(other => slot_width(tickets, at, other))
  is_even = neighbors.all(other => {
    traffic = tickets.count(at, neighbors[0])
    tickets.count(other, at) == traffic and tickets.count(at, other) == traffic
  })

  prove widths.sum() <= longest_wheel by { widths_fit(tickets, at, neighbors, widths) }
  Junction { open_neighbors: neighbors, wheel: Wheel.new(widths, is_even) }
}

// By the table, the traffic that turns back along a move is in proportion to the product of its
// traffic each way.
fn slot_width(tickets: Tickets, at: Size, other: Size) -> Count {
  proved require max(at, other) < tickets.layout.places.size
    and held_by(tickets, at) <= most_tickets
  claim result == tickets.exact_count(other, at) * tickets.exact_count(at, other)

  proof tickets.count_fits(other, at)
  i128(Int(tickets.count(other, at))) * Int(tickets.count(at, other))
}

fn Junction.slot_of(self, place: Size) -> Size? {
  claim (result is not none) == @open_neighbors.has(place)
  claim if result is some(slot) {
    slot < @open_neighbors.size and @open_neighbors[slot] == place
  }

  claim if result is some(slot) { slot == @slot(place) }

  slot = @open_neighbors.partition_point(neighbor => neighbor < place)
  if @open_neighbors.get(slot) == place { slot } else { none }
}

// The same, for claims about a neighbor.
spec fn Junction.slot(self, place: Int) -> Int {
  @open_neighbors.find_where(neighbor => neighbor == place) else 0
}

// Returns the places that an open move joins to this one, in order.
pub fn Momentum.open_neighbors(self, at: Size) -> [Size] {
  proved require at < @chain.layout().places.size
  claim every other in result { other < @chain.layout().places.size }

  @junctions[at].open_neighbors
}

// For a walker that came from `from`, the chance that a step from `at` ends at `to` is exactly
// `@ways(from, at, to) / @all_ways(from, at)`.
pub spec fn Momentum.ways(self, from: Int, at: Size, to: Int) -> Int {
  if not @chain.layout().are_open_neighbors(at, from) { return @chain.ways(at, to) }

  spec by_table = @chain.ways(at, to) * @exact_parts(from, at)
  spec at_full = @redrawn(from, at, to) + if to == from { 0 } else { by_table }
  at_full * @percent + by_table * (100 - @percent)
}

pub spec fn Momentum.all_ways(self, from: Int, at: Size) -> Int {
  require at < @chain.layout().places.size

  if not @chain.layout().are_open_neighbors(at, from) { return @chain.all_ways(at) }
  @chain.all_ways(at) * @exact_parts(from, at) * 100
}

// How much of the arc for walkers from one neighbor lies over another's slot.
spec fn Momentum.redrawn(self, from: Int, at: Size, to: Int) -> Int {
  if not @chain.layout().are_open_neighbors(at, to) { return 0 }
  spec junction = @junctions[at]
  junction.wheel.exact_overlap(junction.slot(from), junction.slot(to))
}

pub spec fn Momentum.exact_parts(self, from: Int, at: Size) -> Int {
  if at >= @junctions.size { return 0 }
  @chain.tickets.exact_count(from, at) * @junctions[at].wheel.spread
}

// Returns the steps that may be taken from `at` by a walker that came from `from`, in order.
pub fn Momentum.steps(self, from: Size, at: Size) -> List<Step> {
  proved require at < @chain.layout().places.size
  claim are_steps(
    result,
    @chain.layout().places.size,
    to => @ways(from, at, to),
    @all_ways(from, at),
  )

  if not @chain.layout().has_share(at) { return @chain.steps(at) }
  prove every to in 0..@chain.layout().places.size {
    @ways(from, at, to) >= 0 and (@chain.ways(at, to) > 0 or @ways(from, at, to) == 0)
  } by {
    opens_no_way(self, from, at, to)
  }

  by_table = @chain.destinations(at)
  var steps = List<Step>()
  for done, to in by_table {
    // Of the places so far, each that a step may lead to is kept once.
    invariant steps.all_distinct(step => step.to)
    invariant every step in steps {
      by_table[..done].has(step.to)
        and is_positive_chance(step.chance, @ways(from, at, step.to), @all_ways(from, at))
    }

    invariant every earlier in by_table[..done] {
      @ways(from, at, earlier) == 0 or any step in steps { step.to == earlier }
    }

    if @count(from, at, to) > 0 { steps.push(Step { to, chance: @chance(from, at, to) }) }
  }

  steps
}

fn Momentum.chance(self, from: Size, at: Size, to: Size) -> Chance {
  proved require at < @chain.layout().places.size and @chain.layout().has_share(at)
  claim result.numerator * @all_ways(from, at) == @ways(from, at, to) * result.denominator

  Chance.of(@count(from, at, to), @total(from, at))
}

// At a place with a share, the chance is `@count(from, at, to) / @total(from, at)`.
pub fn Momentum.count(self, from: Size, at: Size, to: Size) -> Count {
  proved require at < @chain.layout().places.size and @chain.layout().has_share(at)
  claim result == @ways(from, at, to) and result <= @all_ways(from, at)

  junction = @junctions[at]
  slot = junction.slot_of(from) else return @chain.tickets.count(at, to)
  proof ways_fit(self, from, at, to)
  by_table = @chain.tickets.count(at, to) * @parts(from, at)
  redrawn = junction.slot_of(to).map(other => junction.wheel.overlap(slot, other)) else 0
  prove redrawn == @redrawn(from, at, to)
  prove by_table == @chain.ways(at, to) * @exact_parts(from, at)
  at_full = if to == from { redrawn } else { by_table + redrawn }
  mix(at_full, by_table, @percent)
}

fn mix(at_full: Count, by_table: Count, percent: Percent) -> Count {
  proved require max(at_full, by_table) <= most_tickets * most_tickets
  claim result == at_full * percent + by_table * (100 - percent)

  prove -100 * by_table <= (at_full - by_table) * percent <= 100 * max(at_full - by_table, 0)
  by_table * 100 + (at_full - by_table) * percent
}

pub fn Momentum.total(self, from: Size, at: Size) -> Count {
  proved require at < @chain.layout().places.size and @chain.layout().has_share(at)
  claim result == @all_ways(from, at) and result > 0

  if @junctions[at].slot_of(from) is none { return @chain.tickets.total(at) }
  @chain.tickets.total(at) * @parts(from, at) * 100
}

// With each ticket split into this many parts, those that turn back are the points of the arc.
fn Momentum.parts(self, from: Size, at: Size) -> Int {
  proved require @chain.layout().are_open_neighbors(at, from)
  claim result == @exact_parts(from, at) and 0 < result <= most_tickets

  proof arc_is_the_way_back(self, from, at)
  Int(@chain.tickets.count(from, at)) * @junctions[at].wheel.spread
}

// The step is the table's, unless that would turn back along an open move. Then it's redrawn.
pub spec fn Momentum.is_step(
  self,
  from: Size,
  at: Size,
  to: Size,
  before: Rng,
  after: Rng,
) -> Bool {
  require at < @chain.layout().places.size

  if not @chain.layout().are_open_neighbors(at, from) {
    return @chain.is_step(at, to, before, after)
  }

  (to != from and @chain.is_step(at, to, before, after)) or any between: Rng {
    @chain.is_step(at, from, before, between) and @is_redrawn(from, at, to, between, after)
  }
}

// The roll and the offset's two digits are the generator's next three draws, each from its whole
// range.
spec fn Momentum.is_redrawn(self, from: Size, at: Size, to: Size, before: Rng, after: Rng) -> Bool {
  spec (back, parts) = (@chain.ways(at, from), @exact_parts(from, at))
  if not (0 < back <= most_tickets and 0 < parts <= most_tickets) { return false }
  (roll, high, low, rest) = three_draws(before, back, parts)
  @redraw_ends_at(from, at, roll, high * parts + low, to) and identical(after, rest)
}

// Only claims use this, since they can't call `below` themselves.
fn three_draws(take rng: Rng, second_range: Int, third_range: Int) -> (Int, Int, Int, Rng) {
  require second_range > 0, third_range > 0

  first = rng.below(100)
  second = rng.below(second_range)
  third = rng.below(third_range)
  (first, second, third, rng)
}

pub spec fn Momentum.redraw_ends_at(
  self,
  from: Int,
  at: Size,
  roll: Int,
  offset: Int,
  to: Int,
) -> Bool {
  if roll >= @percent { return to == from }
  if not @chain.layout().are_open_neighbors(at, to) { return false }
  spec junction = @junctions[at]
  junction.wheel.lands(junction.slot(from), offset, junction.slot(to))
}

// Takes one step at random from `at`, for a walker that came from `from`, and returns where it
// ends.
pub fn Momentum.step(self, from: Size, at: Size, edit rng: Rng) -> Size {
  proved require at < @chain.layout().places.size
  claim result < @chain.layout().places.size
  claim result == at or @chain.layout().has_move(at, result)
  claim @is_step(from, at, result, old rng, rng)

  to = @chain.step(at, edit rng)
  if to != from { return to }
  slot = @junctions[at].slot_of(from) else return to
  @redraw(from, at, slot, edit rng)
}

fn Momentum.redraw(self, from: Size, at: Size, slot: Size, edit rng: Rng) -> Size {
  proved require @chain.layout().are_open_neighbors(at, from) and slot == @junctions[at].slot(from)
  claim @chain.layout().are_open_neighbors(at, result)
    and @is_redrawn(from, at, result, old rng, rng)

  proof arc_is_the_way_back(self, from, at)
  junction = @junctions[at]
  parts = @parts(from, at)
  roll = rng.below(100)

  // The arc's length may not fit in an Int, but its two factors do.
  offset = i128(rng.below(Int(@chain.tickets.count(at, from)))) * parts + rng.below(parts)
  if roll < @percent {
    junction.open_neighbors[junction.wheel.landing(slot, offset)]
  } else {
    from
  }
}

// Returns the part of all steps that turn back, in the long run.
pub fn Momentum.turning_back(self) -> F64 {
  size = @junctions.size
  turning = accurate_sum(List.filled_by(size, at => @tickets_turning_back(at)))
  turning / accurate_sum(List.filled_by(size, at => F64(@chain.tickets.total(at))))
}

// Returns how many of a place's tickets turn back, on average over where its walkers came from.
fn Momentum.tickets_turning_back(self, at: Size) -> F64 {
  proved require at < @junctions.size

  wheel = @junctions[at].wheel
  if wheel.length() == 0 { return 0.0 }

  turning = F64(wheel.forced_back()) * F64(@percent) + F64(wheel.length()) * F64(100 - @percent)
  turning / (F64(@chain.tickets.total(at) - @chain.tickets.stays(at)) * 100.0)
}

// This is Kahan's sum. A plain one is good to fewer than 12 digits on a large map.
fn accurate_sum(terms: [F64]) -> F64 {
  var sum = 0.0, excess = 0.0
  for term in terms {
    corrected = term - excess
    next = sum + corrected
    excess = (next - sum) - corrected
    sum = next
  }

  sum
}

expect accurate_sum(List.filled(1_000_000, 0.1)) == 100_000.0

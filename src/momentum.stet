// A walk that remembers where it came from, by place number.
//
// The table's tickets that would turn back are redrawn on the place's wheel, `percent` times in a
// hundred. All the others stay as they are. A walker that hasn't moved came from its own place.

import random { Rng }
import ./chain { Chain }
import ./chance { Chance }
import ./layout { Problem }
import ./tickets { Count, Tickets }
import ./wheel { Wheel }

// A chance's denominator can be 100 times the square of a place's tickets, and has to fit an i128.
const most_tickets = 1_200_000_000_000_000_000

pub type Percent = Int where 0 <= it <= 100

pub type Momentum {
  pub readonly chain: Frozen<Chain>,
  pub readonly percent: Percent,
  junctions: List<Junction>,
}

// The places that an open move joins to one place, in order. Each has that slot on the wheel.
type Junction { neighbors: List<Size>, wheel: Wheel }

pub fn Momentum.new(take chain: Frozen<Chain>, momentum: Int) -> Momentum fails Problem {
  percent = Percent.of(momentum) else fail :bad_momentum(momentum)
  places = chain.layout().places
  limit = most_tickets / chain.tickets.per_share
  if places.first_where(place => place.share > limit) is some(place) {
    fail :share_too_large(place.name, limit)
  }

  junctions = List.filled_by(places.size, at => Junction.new(chain.tickets, at))
  Momentum { chain, percent, junctions }
}

// By the table, the traffic that turns back along a move is in proportion to the product of its
// traffic each way.
fn Junction.new(tickets: Tickets, at: Size) -> Junction {
  neighbors = tickets.neighbors(at).sorted()
  widths = neighbors.map(other => Count(tickets.count(other, at) * tickets.count(at, other)))
  is_even = neighbors.all(other => {
    traffic = tickets.count(at, neighbors[0])
    tickets.count(other, at) == traffic and tickets.count(at, other) == traffic
  })

  Junction { neighbors, wheel: Wheel.new(widths, is_even) }
}

fn Junction.slot_of(self, place: Size) -> Size? {
  slot = @neighbors.partition_point(neighbor => neighbor < place)
  if @neighbors.get(slot) == place { slot } else { none }
}

// Returns the places that an open move joins to this one, in order.
pub fn Momentum.neighbors(self, at: Size) -> [Size] { @junctions[at].neighbors }

// Returns the chance that a step from `at` ends at `to`, for a walker that came from `from`.
pub fn Momentum.chance(self, from: Size, at: Size, to: Size) -> Chance {
  if not @chain.layout().has_share(at) { return @chain.chance(at, to) }
  Chance.of(@count(from, at, to), @total(from, at))
}

// At a place with a share, that chance is `@count(from, at, to) / @total(from, at)`.
pub fn Momentum.count(self, from: Size, at: Size, to: Size) -> Count {
  junction = @junctions[at]
  slot = junction.slot_of(from) else return @chain.tickets.count(at, to)
  by_table = @chain.tickets.count(at, to) * @parts(from, at)
  redrawn = junction.slot_of(to).map(other => junction.wheel.overlap(slot, other)) else 0
  at_full = if to == from { redrawn } else { by_table + redrawn }
  at_full * @percent + by_table * (100 - @percent)
}

pub fn Momentum.total(self, from: Size, at: Size) -> Count {
  if @junctions[at].slot_of(from) is none { return @chain.tickets.total(at) }
  @chain.tickets.total(at) * @parts(from, at) * 100
}

// With each ticket split into this many parts, those that turn back are the points of the arc.
fn Momentum.parts(self, from: Size, at: Size) -> Int {
  Int(@chain.tickets.count(from, at)) * @junctions[at].wheel.spread
}

// Takes one step at random from `at`, for a walker that came from `from`, and returns where it
// ends.
pub fn Momentum.step(self, from: Size, at: Size, edit rng: Rng) -> Size {
  to = @chain.step(at, edit rng)
  if to != from { return to }

  junction = @junctions[at]
  slot = junction.slot_of(from) else return to
  roll = rng.below(100)

  // The arc's length may not fit in an Int, but its two factors do.
  parts = @parts(from, at)
  offset = i128(rng.below(Int(@chain.tickets.count(at, from)))) * parts + rng.below(parts)
  if roll < @percent { junction.neighbors[junction.wheel.landing(slot, offset)] } else { from }
}

// Returns the part of all steps that turn back, in the long run.
pub fn Momentum.turning_back(self) -> F64 {
  size = @junctions.size
  turning = accurate_sum(List.filled_by(size, at => @tickets_turning_back(at)))
  turning / accurate_sum(List.filled_by(size, at => F64(@chain.tickets.total(at))))
}

// Returns how many of a place's tickets turn back, on average over where its walkers came from.
fn Momentum.tickets_turning_back(self, at: Size) -> F64 {
  wheel = @junctions[at].wheel
  if wheel.length() == 0 { return 0.0 }

  turning = F64(wheel.forced_back()) * F64(@percent) + F64(wheel.length()) * F64(100 - @percent)
  turning / (F64(@chain.tickets.total(at) - @chain.tickets.stays(at)) * 100.0)
}

// This is Kahan's sum. A plain one is good to fewer than 12 digits on a large map.
fn accurate_sum(terms: [F64]) -> F64 {
  var sum = 0.0, excess = 0.0
  for term in terms {
    corrected = term - excess
    next = sum + corrected
    excess = (next - sum) - corrected
    sum = next
  }

  sum
}

expect accurate_sum(List.filled(1_000_000, 0.1)) == 100_000.0

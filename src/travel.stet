// Expected travel times, by state reduction. It takes places out of the walk one at a time, and
// sends the traffic into each on to where it would go next.
//
// Nothing is ever subtracted, so a time keeps its relative accuracy however uneven the shares are.
// The usual matrix inverse loses a digit for each factor of ten between them.

import ./chain { Chain }
import ./tickets { Tickets }
import ./trails { Trail }

pub type Times {
  pub readonly chain: Frozen<Chain>,
  // Each place that has a share has a row and a column in `steps`.
  positions: Map<Size, Size>,
  steps: Matrix,
  trails: List<Trail>,
}
  claim @trails.size == @chain.layout().places.size
  claim has_shape(@steps, @positions.size, @positions.size)
  claim every _, position in @positions { position < @positions.size }
  claim every number, place in @chain.layout().places {
    @positions.has(number) == (place.share > 0)
  }

type Matrix = List<List<F64>>

spec fn has_shape(matrix: [List<F64>], height: Int, width: Int) -> Bool {
  matrix.size == height and every row in matrix { row.size == width }
}

// A walk on some of the places. `flows[a][b]` is the traffic from a to b, and `costs[a]` is the
// steps that all the traffic from a takes, counting those through the places that were taken out.
data Traffic { flows: Matrix, costs: List<F64> }

// The first `count` places are still in the walk, and the rest were taken out, last first.
spec fn Traffic.has_left(self, count: Int) -> Bool {
  @flows.size == @costs.size and every place, row in @flows {
    row.size == if place < count { @costs.size } else { place }
  }
}

pub fn Times.new(take chain: Frozen<Chain>) -> Times {
  layout = chain.layout()
  var positions = Map<Size, Size>()
  for place in 0..layout.places.size {
    invariant every number, position in positions { number < place and position < positions.size }
    invariant every number in 0..place { positions.has(number) == layout.has_share(number) }

    if layout.has_share(place) { positions[place] = positions.size }
  }

  steps = all_times(Traffic.among(positions.keys(), chain.tickets))
  Times { trails: trails.find(chain), chain, positions, steps }
}

fn Traffic.among(places: [Size], tickets: Tickets) -> Traffic {
  proved require every place in places { place < tickets.layout.places.size }
  claim result.costs.size == places.size and result.has_left(places.size)

  Traffic {
    flows: places.map(from => flows_from(from, places, tickets)),
    costs: places.map(place => F64(tickets.total(place))),
  }
}

fn flows_from(from: Size, places: [Size], tickets: Tickets) -> List<F64> {
  require from < tickets.layout.places.size

  places.map(to => F64(tickets.count(from, to)))
}

// Returns the expected steps until the walk first gets to `to`, or none if it never would.
pub fn Times.between(self, from: Size, to: Size) -> F64? {
  proved require max(from, to) < @chain.layout().places.size
  claim never panics

  trail = @trails[from]
  if trail.passes(@trails[to]) { return F64(trail.steps - @trails[to].steps) }
  F64(trail.steps) + @steps[try @positions.get(trail.root)][try @positions.get(to)]
}

// Returns the times from each place to each place. Half of the targets share the work of taking out
// the other half, so all the targets together take cubic time, as one would by itself.
fn all_times(traffic: Traffic) -> Matrix {
  proved require traffic.costs.size > 0 and traffic.has_left(traffic.costs.size)
  claim has_shape(result, traffic.costs.size, traffic.costs.size)
  decreases traffic.costs.size

  size = traffic.costs.size
  if size <= 1 { return [[0.0]] }
  var times = List.filled(size, List.filled(size, 0.0))
  for (first, target_count) in [(0, size / 2), (size / 2, size - size / 2)] {
    var rotated = traffic.starting_at(first)
    for place in reverse target_count..size { rotated.take_out(place) }

    // allow(deep-input): each call has half as many places.
    var to_targets = all_times(rotated.first_places(target_count))
    for place in target_count..size { to_targets.push(rotated.times_from(place, to_targets)) }

    for row, found in to_targets {
      times[(first + row) % size][first..first + target_count].copy_from(found)
    }
  }

  times
}

// Renumbers the places so that `first` is 0, and those before it come last.
fn Traffic.starting_at(self, first: Size) -> Traffic {
  proved require first <= @costs.size and @has_left(@costs.size)
  claim result.costs.size == @costs.size and result.has_left(@costs.size)

  Traffic {
    flows: (@flows[first..] + @flows[..first]).map(row => row[first..] + row[..first]),
    costs: @costs[first..] + @costs[..first],
  }
}

fn Traffic.first_places(self, count: Size) -> Traffic {
  proved require count <= @costs.size and @has_left(count)
  claim result.costs.size == count and result.has_left(count)

  Traffic { flows: @flows[..count].map(row => copy row[..count]), costs: copy @costs[..count] }
}

// Takes out the last place that's left. Its own row becomes the chance that each earlier place is
// the first that it reaches, and its cost becomes the expected steps until then.
fn Traffic.take_out(edit self, place: Size) {
  proved require place < @costs.size and @has_left(place + 1)
  claim @costs.size == (old @costs).size and @has_left(place)

  leaving = @flows[place][..place].sum()
  exits = @flows[place][..place].map(flow => flow / leaving)
  @costs[place] /= leaving
  for from in 0..place {
    arriving = @flows[from][place]
    add_multiple(edit @flows[from][..place], arriving, exits)
    @costs[from] += arriving * @costs[place]
  }

  @flows[place] = exits
}

// Returns the times to the targets from a place that was taken out, given those from earlier
// places.
fn Traffic.times_from(self, place: Size, earlier: Matrix) -> List<F64> {
  proved require 0 < place < @costs.size
    and @flows.size == @costs.size
    and @flows[place].size == place
  proved require earlier.size == place and has_shape(earlier, place, earlier[0].size)
  claim result.size == earlier[0].size

  var times = List.filled(earlier[0].size, @costs[place])
  for next, chance in @flows[place] { add_multiple(edit times, chance, earlier[next]) }
  times
}

simd fn add_multiple(edit totals: [F64], factor: F64, terms: [F64]) {
  require totals.size == terms.size

  if factor == 0.0 { return }  // Most are, on a map with few moves.
  for at in 0..totals.size { totals[at] += factor * terms[at] }
}

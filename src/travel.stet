// Expected travel times, by state reduction. It takes states out of the walk one at a time, and
// sends the traffic into each on to where it would go next. Each place with a share is a state, and
// with momentum it has one more for each neighbor that a walker may have come from.
//
// Nothing is ever subtracted, so a time keeps its relative accuracy however uneven the shares are.
// The usual matrix inverse loses a digit for each factor of ten between them.

import ./chain { Chain }
import ./layout { Layout }
import ./momentum { Momentum }
import ./tickets { Tickets }
import ./trails { Trail }

pub type Times {
  pub readonly chain: Frozen<Chain>,
  // Each place that has a share has a row and a column in `steps`.
  positions: Map<Size, Size>,
  steps: Matrix,
  trails: List<Trail>,
}
  claim @trails.size == @chain.layout().places.size
  claim has_shape(@steps, @positions.size, @positions.size)
  claim every _, position in @positions { position < @positions.size }
  claim every number, place in @chain.layout().places {
    @positions.has(number) == (place.share > 0)
  }

type Matrix = List<List<F64>>

spec fn has_shape(matrix: [List<F64>], height: Int, width: Int) -> Bool {
  matrix.size == height and every row in matrix { row.size == width }
}

// A walk on some of the states. `flows[a][b]` is the traffic from a to b, and `costs[a]` is the
// steps that all the traffic from a takes, counting those through the states that were taken out.
data Traffic { flows: Matrix, costs: List<F64> }

// The first `count` states are still in the walk, and the rest were taken out, last first.
spec fn Traffic.has_left(self, count: Int) -> Bool {
  @flows.size == @costs.size and every state, row in @flows {
    row.size == if state < count { @costs.size } else { state }
  }
}

pub fn Times.new(take chain: Frozen<Chain>) -> Times {
  positions = positions_in(chain.layout())
  steps = all_times(Traffic.among(positions.keys(), chain.tickets), List.filled(positions.size, 1))
  Times { trails: trails.find(chain), chain, positions, steps }
}

// A walker that hasn't moved came from its own place. One that has only moved from places with no
// share follows the table too, so a way out ends in that same state.
data State { from: Size, at: Size }

spec fn State.is_in(self, momentum: Momentum) -> Bool {
  @at < momentum.chain.layout().places.size and momentum.chain.layout().has_share(@at)
}

pub fn Times.with_momentum(momentum: Momentum) -> Times {
  positions = positions_in(momentum.chain.layout())
  var states = List<State>(), targets = List<Size>(), starts = List<Size>()
  for done, at in positions.keys() {
    // Each place so far is a target, made of a run of states that begins at its start.
    invariant targets.size == done and starts.size == done and targets.sum() == states.size
    invariant (every start in starts { start < states.size }) and every size in targets { size > 0 }
    invariant every state in states { state.is_in(momentum) }

    starts.push(states.size)
    origins = [at] + momentum.open_neighbors(at)
    states.extend(origins.map(from => State { from, at }))
    targets.push(origins.size)
  }

  times = all_times(Traffic.with_momentum(states, momentum), targets)
  steps = starts.map(start => copy times[start])
  Times { trails: trails.find(momentum.chain), chain: momentum.chain, positions, steps }
}

// Numbers the places that have a share.
fn positions_in(layout: Layout) -> Map<Size, Size> {
  claim result.size > 0
  claim every number, position in result { number < layout.places.size and position < result.size }
  claim every number, place in layout.places { result.has(number) == (place.share > 0) }

  var positions = Map<Size, Size>()
  for place in 0..layout.places.size {
    invariant every number, position in positions { number < place and position < positions.size }
    invariant every number in 0..place { positions.has(number) == layout.has_share(number) }

    if layout.has_share(place) { positions[place] = positions.size }
  }

  positions
}

fn Traffic.among(places: [Size], tickets: Tickets) -> Traffic {
  proved require every place in places { place < tickets.layout.places.size }
  claim result.costs.size == places.size and result.has_left(places.size)

  Traffic {
    flows: places.map(from => flows_from(from, places, tickets)),
    costs: places.map(place => F64(tickets.total(place))),
  }
}

fn flows_from(from: Size, places: [Size], tickets: Tickets) -> List<F64> {
  require from < tickets.layout.places.size

  places.map(to => F64(tickets.count(from, to)))
}

// Standing still is left out of the flows, since the times never depend on a state's flow to
// itself.
fn Traffic.with_momentum(states: [State], momentum: Momentum) -> Traffic {
  proved require every state in states { state.is_in(momentum) }
  claim result.costs.size == states.size and result.has_left(states.size)

  Traffic {
    flows: states.map(state => state.flows_to(states, momentum)),
    costs: states.map(state => F64(momentum.total(state.from, state.at))),
  }
}

fn State.flows_to(self, states: [State], momentum: Momentum) -> List<F64> {
  proved require @is_in(momentum)
  claim result.size == states.size

  states.map(next => {
    is_move = next.from == @at and next.at != @at
    if is_move { F64(momentum.count(@from, @at, next.at)) } else { 0.0 }
  })
}

// Returns the expected steps until the walk first gets to `to`, or none if it never would.
pub fn Times.between(self, from: Size, to: Size) -> F64? {
  proved require max(from, to) < @chain.layout().places.size
  claim never panics

  trail = @trails[from]
  if trail.passes(@trails[to]) { return F64(trail.steps - @trails[to].steps) }
  F64(trail.steps) + @steps[try @positions.get(trail.root)][try @positions.get(to)]
}

// Returns the times from each state to each target. A target is a run of states, of the given size,
// and is reached at any of them. Half of the targets share the work of taking out the other half,
// so all the targets together take cubic time, as one would by itself.
fn all_times(traffic: Traffic, targets: [Size]) -> Matrix {
  proved require traffic.has_left(traffic.costs.size) and targets.sum() == traffic.costs.size
  proved require targets.size > 0 and every states in targets { states > 0 }
  claim has_shape(result, traffic.costs.size, targets.size)
  claim terminates
  decreases targets.size

  size = traffic.costs.size
  if targets.size <= 1 { return List.filled(size, [0.0]) }
  middle = middle_target(targets, size)
  var times = List.filled(size, List.filled(targets.size, 0.0))
  for (start, end) in [(0, middle), (middle, targets.size)] {
    (first, kept) = (targets[..start].sum(), targets[start..end].sum())
    var rotated = traffic.starting_at(first)
    for state in reverse kept..size { rotated.take_out(state) }

    // allow(deep-input): any two calls in a row halve the states.
    var to_targets = all_times(rotated.first_states(kept), targets[start..end])
    for state in kept..size { to_targets.push(rotated.times_from(state, to_targets)) }

    for row, found in to_targets { times[(first + row) % size][start..end].copy_from(found) }
  }

  times
}

// Returns where to split the targets, so that each side has about half of the states.
fn middle_target(targets: [Size], states: Size) -> Size {
  // With a `proved require`, an importer's `must terminate` can't see that `all_times` ends.
  require targets.size > 1
  claim 0 < result < targets.size

  var room = states / 2 - targets[0]
  for middle in 1..targets.size {
    if targets[middle] > room { return middle }
    room -= targets[middle]
  }

  targets.size - 1
}

// Renumbers the states so that `first` is 0, and those before it come last.
fn Traffic.starting_at(self, first: Size) -> Traffic {
  proved require first <= @costs.size and @has_left(@costs.size)
  claim result.costs.size == @costs.size and result.has_left(@costs.size)

  Traffic {
    flows: (@flows[first..] + @flows[..first]).map(row => row[first..] + row[..first]),
    costs: @costs[first..] + @costs[..first],
  }
}

fn Traffic.first_states(self, count: Size) -> Traffic {
  proved require count <= @costs.size and @has_left(count)
  claim result.costs.size == count and result.has_left(count)

  Traffic { flows: @flows[..count].map(row => copy row[..count]), costs: copy @costs[..count] }
}

// Takes out the last state that's left. Its own row becomes the chance that each earlier state is
// the first that it reaches, and its cost becomes the expected steps until then.
fn Traffic.take_out(edit self, state: Size) {
  proved require state < @costs.size and @has_left(state + 1)
  claim @costs.size == (old @costs).size and @has_left(state)

  leaving = @flows[state][..state].sum()
  exits = @flows[state][..state].map(flow => flow / leaving)
  @costs[state] /= leaving
  for from in 0..state {
    arriving = @flows[from][state]
    add_multiple(edit @flows[from][..state], arriving, exits)
    @costs[from] += arriving * @costs[state]
  }

  @flows[state] = exits
}

// Returns the times to the targets from a state that was taken out, given those from earlier
// states.
fn Traffic.times_from(self, state: Size, earlier: Matrix) -> List<F64> {
  proved require 0 < state < @costs.size
    and @flows.size == @costs.size
    and @flows[state].size == state
  proved require earlier.size == state and has_shape(earlier, state, earlier[0].size)
  claim result.size == earlier[0].size

  var times = List.filled(earlier[0].size, @costs[state])
  for next, chance in @flows[state] { add_multiple(edit times, chance, earlier[next]) }
  times
}

simd fn add_multiple(edit totals: [F64], factor: F64, terms: [F64]) {
  require totals.size == terms.size

  if factor == 0.0 { return }  // Most are, on a map with few moves.
  for at in 0..totals.size { totals[at] += factor * terms[at] }
}

test "a target is reached at any of its states" {
  // Each state leads to the next, round a ring, and a step from the last takes twice as long.
  flows = List.filled_by(4, from => List.filled_by(4, to => F64(Int(to == (from + 1) % 4))))
  times = all_times(Traffic { flows, costs: [1.0, 1.0, 1.0, 2.0] }, [1, 2, 1])
  expect times == [[0.0, 1.0, 3.0], [4.0, 0.0, 2.0], [3.0, 0.0, 1.0], [2.0, 3.0, 0.0]]
}

test middle_target {
  [1, 1, 1, 1, 1], 5 => 2
  [9, 1, 1], 11      => 1
  [1, 1, 9], 11      => 2
  [2, 1, 1, 1, 3], 8 => 3
}

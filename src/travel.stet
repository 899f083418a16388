// Expected travel times, by state reduction. It takes places out of the walk one at a time, and
// sends the traffic into each on to where it would go next.
//
// Nothing is ever subtracted, so a time keeps its relative accuracy however uneven the shares are.
// The usual matrix inverse loses a digit for each factor of ten between them.

import ./chain { Chain }

pub type Times {
  pub readonly chain: Frozen<Chain>,
  // Each place that has a share has a row and a column in `steps`.
  positions: Map<Size, Size>,
  steps: Matrix,
}

type Matrix = List<List<F64>>

// A walk on some of the places. `flows[a][b]` is the traffic from a to b, and `costs[a]` is the
// steps that all the traffic from a takes, counting those through the places that were taken out.
data Traffic { flows: Matrix, costs: List<F64> }

pub fn Times.new(take chain: Frozen<Chain>) -> Times {
  layout = chain.layout()
  var positions = Map<Size, Size>()
  for place in 0..layout.places.size {
    if layout.has_share(place) { positions[place] = positions.size }
  }

  places = positions.keys()
  steps = all_times(Traffic {
    flows: places.map(from => places.map(to => F64(chain.tickets.count(from, to)))),
    costs: places.map(place => F64(chain.tickets.total(place))),
  })

  Times { chain, positions, steps }
}

// Returns the expected steps until the walk first gets to `to`, or none if it never would.
pub fn Times.between(self, from: Size, to: Size) -> F64? {
  proved require from < @chain.layout().places.size

  var at = from
  for taken in 0..@chain.layout().places.size {
    if at == to { return F64(taken) }
    if @positions.get(at) is some(row) { return F64(taken) + @steps[row][try @positions.get(to)] }
    if @chain.is_stranded(at) { return none }
    at = @chain.next_stop(at)
  }

  panic("a shortest way out never repeats a place")
}

// Returns the times from each place to each place. Half of the targets share the work of taking out
// the other half, so all the targets together take cubic time, as one would by itself.
fn all_times(traffic: Traffic) -> Matrix {
  decreases traffic.costs.size

  size = traffic.costs.size
  if size <= 1 { return [[0.0]] }
  var times = List.filled(size, List.filled(size, 0.0))
  for (first, target_count) in [(0, size / 2), (size / 2, size - size / 2)] {
    var rotated = traffic.starting_at(first)
    for place in reverse target_count..size { rotated.take_out(place) }

    // allow(deep-input): each call has half as many places.
    var to_targets = all_times(rotated.first_places(target_count))
    for place in target_count..size { to_targets.push(rotated.times_from(place, to_targets)) }
    for row, found in to_targets {
      times[(first + row) % size][first..first + target_count].copy_from(found)
    }
  }

  times
}

// Renumbers the places so that `first` is 0, and those before it come last.
fn Traffic.starting_at(self, first: Size) -> Traffic {
  Traffic {
    flows: (@flows[first..] + @flows[..first]).map(row => row[first..] + row[..first]),
    costs: @costs[first..] + @costs[..first],
  }
}

fn Traffic.first_places(self, count: Size) -> Traffic {
  claim result.costs.size == count

  Traffic { flows: @flows[..count].map(row => copy row[..count]), costs: copy @costs[..count] }
}

// Takes out the last place that's left. Its own row becomes the chance that each earlier place is
// the first that it reaches, and its cost becomes the expected steps until then.
fn Traffic.take_out(edit self, place: Size) {
  leaving = @flows[place][..place].sum()
  exits = @flows[place][..place].map(flow => flow / leaving)
  @costs[place] /= leaving
  for from in 0..place {
    arriving = @flows[from][place]
    add_multiple(edit @flows[from][..place], arriving, exits)
    @costs[from] += arriving * @costs[place]
  }

  @flows[place] = exits
}

// Returns the times to the targets from a place that was taken out, given those from earlier
// places.
fn Traffic.times_from(self, place: Size, earlier: Matrix) -> List<F64> {
  var times = List.filled(earlier[0].size, @costs[place])
  for next, chance in @flows[place] { add_multiple(edit times, chance, earlier[next]) }
  times
}

simd fn add_multiple(edit totals: [F64], factor: F64, terms: [F64]) {
  require totals.size == terms.size

  if factor == 0.0 { return }  // Most are, on a map with few moves.
  for at in 0..totals.size { totals[at] += factor * terms[at] }
}

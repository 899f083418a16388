import big { Integer }
import wander { Chance, Row, TravelTimes, Tuning, Walk }
import ../test/helpers { is_close }
import ./maps { Sample, Sketch, lettered, named, scattered }

// The equation for one state, with whole coefficients: its time is one step, plus the mean of the
// times from where that step leads. The last number is the right-hand side.
fn equation(from: Size, chances: [Chance?]) -> List<Integer> {
  var whole = Integer.from_int(1)
  for chance in chances.filter_map(chance => chance) {
    denominator = Integer.from_i128(chance.denominator)
    whole = divided(whole.mul(denominator), whole.magnitude.gcd(denominator.magnitude).to_integer())
  }

  var row = chances.map(found => {
    chance = found else return Integer.from_int(0)
    divided(whole, Integer.from_i128(chance.denominator)).mul(Integer.from_i128(-chance.numerator))
  })

  row[from] = row[from].add(whole)
  row + [whole]
}

// The equation for a state that's at the target, whose time is 0.
fn arrival(at: Size, size: Size) -> List<Integer> {
  List.filled_by(size + 1, k => Integer.from_int(Int(k == at)))
}

fn divided(a: Integer, b: Integer) -> Integer {
  (a.div_rem_floor(b) else panic("division by zero")).quotient
}

// Solves the equations exactly, by Gauss-Jordan elimination without fractions.
fn solve(take rows: List<List<Integer>>) -> List<F64> {
  size = rows.size
  var previous = Integer.from_int(1)
  for at in 0..size {
    pivot = copy rows[at]
    for other in 0..size {
      if other == at { continue }
      row = copy rows[other]
      rows[other] = List.filled_by(
        size + 1,
        k => divided(row[k].mul(pivot[at]).sub(pivot[k].mul(row[at])), previous),
      )
    }

    previous = pivot[at]
  }

  List.filled_by(size, at => rows[at][size].divide_to_float(rows[at][at]) else panic("no time"))
}

fn exact_times(walk: Walk, names: [Text], target: Str) -> List<F64> {
  solve(List.filled_by(names.size, at => {
    if names[at] == target { return arrival(at, names.size) }
    equation(at, names.map(to => some(walk.chance(names[at], to))))
  }))
}

// Returns the places from which the table's steps can lead to the target, which is among them.
fn leading_to(walk: Walk, target: Str) -> List<Text> {
  rows = walk.table()
  var names: List<Text> = [target]
  for _ in rows {
    for row in rows {
      if row.exits.any(exit => names.has(exit.to)) { names.push_unique(row.place) }
    }
  }

  names
}

fn expect_exact_times(sample: Sample, target: Str) {
  walk = sample.build()
  names = leading_to(walk, target)
  times = walk.travel_times()
  for at, expected in exact_times(walk, names, target) {
    expect is_close(times.between(names[at], target), expected)
  }

  has_share = sample.places.any(place => place.name == target and place.share > 0)
  for from in sample.places.filter(place => not names.has(place.name)) {
    expect times.between(from.name, target) is none
    expect from.share == 0 or not has_share
  }
}

test "travel times match an exact solution from the table" (sketch: Sketch, choice: u8) {
  sample = sketch.sample()
  targets = sample.places.filter(place => place.share > 0)
  expect_exact_times(sample, targets[choice % targets.size].name)
}

test "so do those from and to places with no share" (sketch: Sketch, seed: Int, choice: u8) {
  sample = sketch.sample().with_outskirts(7, seed)
  expect_exact_times(sample, sample.places[choice % sample.places.size].name)
}

test "the time to a place on the way out is the steps that the table takes" (seed: Int) {
  sample = lettered([1, 2], "ab").with_outskirts(24, seed)
  walk = sample.build()
  times = walk.travel_times()
  rows = Map.of(walk.table(), row => (row.place, row))
  for from in sample.places {
    var taken = Map<Text, F64>(), at = copy from.name
    while at != "a" and at != "b" and not taken.has(at) {
      taken[at] = F64(taken.size)
      at = rows[at].exits[0].to
    }

    for to in sample.places.filter(place => place.share == 0) {
      expect times.between(from.name, to.name) == taken.get(to.name)
    }
  }
}

test "each step of a long way out is counted" {
  times = lettered([0, 0, 0, 0, 0, 1, 1], "ab bc cd de ef fg").build().travel_times()
  expect ["b", "c", "d", "e", "f", "g"].map(to => times.between("a", to))
    == [1.0, 2.0, 3.0, 4.0, 5.0, 6.0]
}

test "short trips stay accurate beside trips of 10^19 steps" {
  most = Int.max_value()
  sample = lettered([most, 1, 2, 1, most, 3], "ab bc cd de ef bd")
  expect_exact_times(sample, each("a", "b", "c", "d", "e", "f"))
}

test "the ends of a corridor of n equal places are n(n - 1) steps apart" {
  times = lettered([1, 1, 1, 1, 1], "ab bc cd de").build().travel_times()
  expect is_close(times.between("a", "e"), 20.0) and is_close(times.between("e", "a"), 20.0)
  expect times.between("c", "c") == 0.0
}

test "a place with no share is only reached on the way out" {
  times = lettered([0, 0, 1, 1, 0], "ab bc cd").build().travel_times()
  expect times.between("a", "b") == 1.0 and times.between("a", "d") == 3.0
  expect times.between("b", "a") is none and times.between("c", "b") is none
  expect times.between("e", "c") is none and times.between("c", "e") is none
  expect times.between("e", "e") == 0.0
  expect times.between("a", "z") fails :unknown_place("z")
}

test "of equally short ways out, the table's leads to the place that was given first" {
  (names, taken, other) =
    each(("a b x y z", ["y", "a", "b"], "x"), ("b a x y z", ["x", "b", "a"], "y"))
  walk = named(names, [1, 1, 0, 0, 0], "ab bx ay zx zy").build()
  expect "{walk.table()[4]}" == "z -> {taken[0]} 1"

  times = walk.travel_times()
  for at, to in taken { expect times.between("z", to) == F64(at + 1) }
  expect times.between("z", other) is none
}

test "the limit only counts places with a share" {
  walk = lettered([1, 1, 1, 0], "ab bc cd").build()
  times = walk.travel_times(limit: 3)
  expect times.between("a", "c") == 6.0 and times.between("d", "a") == 7.0
  expect times.between("a", "d") is none
  expect walk.travel_times(limit: 2) fails :too_many_places(3, 2)
  expect walk.travel_times(limit: 0) fails :too_many_places(3, 0)
}

test "a refusal says how many places have a share, and the limit" {
  expect lettered([1, 1, 1], "ab bc").build().travel_times(2) fails problem
    and "{problem}" == "too many places have a share for travel times: 3, with a limit of 2"
}

test "a limit either refuses a walk or changes nothing" (sketch: Sketch) {
  sample = sketch.sample()
  walk = sample.build()
  count = sample.places.count(place => place.share > 0)
  for limit in [count - 1, 0, -1, Int.min_value()] {
    expect walk.travel_times(limit) fails problem and problem == :too_many_places(count, limit)
  }

  usual = walk.travel_times()
  times = walk.travel_times(each(count, Int.max_value()))
  for a in sample.places {
    for b in sample.places {
      expect times.between(a.name, b.name) == usual.between(a.name, b.name)
    }
  }
}

// A walker that hasn't moved came from nowhere.
data State { at: Text, came_from: Text? }

fn State.after(self, to: Str) -> State {
  if to == @at { self } else { State { at: to, came_from: @at } }
}

// Solves for every state that the rows lead to, from the places that can reach the target.
fn expect_exact_times_with_momentum(sample: Sample, tuning: Tuning, momentum: Int, target: Str) {
  plain = sample.build(tuning)
  walk = plain.with_momentum(momentum)
  table = Map.of(plain.table(), row => (row.place, row))
  names = leading_to(plain, target)
  var states = names.map(at => State { at, came_from: none }), rows = List<Row>()
  while rows.size < states.size {
    state = copy states[rows.size]
    row = if state.came_from is some(from) { walk.row(state.at, from) } else { table[state.at] }
    if state.at != target {
      for exit in row.exits { states.push_unique(state.after(exit.to)) }
    }

    rows.push(row)
  }

  expected = solve(List.filled_by(states.size, at => {
    if states[at].at == target { return arrival(at, states.size) }
    exits = rows[at].exits
    equation(
      at,
      states.map(next => exits.first_where(exit => states[at].after(exit.to) == next)?.chance),
    )
  }))

  times = walk.travel_times()
  for at, from in names { expect is_close(times.between(from, target), expected[at]) }
  for from in sample.places.filter(place => not names.has(place.name)) {
    expect times.between(from.name, target) is none
  }
}

// The exact solution is slow, so these maps are smaller than most sketches.
type SmallSketch = Sketch where it.sprouts.size <= 5 and it.other_moves.size <= 4

test "travel times with momentum match an exact solution from its rows" (
  sketch: SmallSketch,
  tuning: Tuning,
  seed: u16,
) {
  sample = sketch.sample().within_momentum_limit().with_outskirts(3, seed)
  target = sample.places[seed % sample.places.size].name
  expect_exact_times_with_momentum(sample, tuning, each(100, seed % 100), target)
}

test "so do those of rings, where a walker may never turn round" {
  shares = each([1, 1, 1, 1], [2, 1, 2, 1], [3, 2, 2, 1])
  ring = lettered(shares, "ab bc cd da")
  expect_exact_times_with_momentum(ring, each(Tuning.all), each(99, 100), each("a", "b", "d"))
}

test "so do those of maps with many loops" {
  sample = scattered(6, 8, each(1, 4), each(0..2))
  expect_exact_times_with_momentum(sample, :loops, 100, each("a", "d", "f"))
}

test "short trips with momentum stay accurate beside trips of 10^15 steps" {
  most = 5_000_000_000_000_000 / 3
  sample = lettered([most, 1, 2, 1, most, 3], "ab bc cd de ef bd")
  expect_exact_times_with_momentum(sample, :loops, each(90, 100), each("a", "c", "f"))
}

test "momentum shortens the trips along a corridor" {
  corridor = lettered([1, 1, 1, 1, 1], "ab bc cd de").build()
  times = corridor.with_momentum(100).travel_times()
  expect is_close(times.between("a", "e"), 5.0) and is_close(times.between("c", "e"), 4.5)
  expect is_close(corridor.with_momentum().travel_times().between("a", "e"), 110.0 / 19.0)
  expect is_close(corridor.with_momentum(0).travel_times().between("a", "e"), 20.0)
}

test "momentum lengthens the trip to the next place on a ring of 20" {
  var ring = lettered(List.filled(20, 1), "")
  for at, place in ring.places {
    ring.moves.push((place.name, ring.places[(at + 1) % 20].name))
  }

  walk = ring.build()
  expect walk.travel_times().between("a", "b")?.to_fixed(2) == "1.33"
  expect walk.with_momentum().travel_times().between("a", "b")?.to_fixed(2) == "2.96"
  expect walk.with_momentum(100).travel_times().between("a", "b")?.to_fixed(2) == "3.25"
}

test "trips with momentum where some walkers have to turn back" {
  uneven = lettered([1, 3, 2], "ab bc").build(:untuned).with_momentum(100).travel_times()
  expect is_close(uneven.between("b", "a"), 22.0 / 3.0) and is_close(uneven.between("c", "a"), 8.0)
  triangle = lettered([3, 2, 2], "ab bc ca").build().with_momentum(100).travel_times()
  expect is_close(triangle.between("b", "a"), 23.0 / 16.0)
}

test "with full momentum, any trip round a ring of six takes three steps" {
  ring = lettered([1, 1, 1, 1, 1, 1], "ab bc cd de ef fa")
  times = ring.build(:untuned).with_momentum(100).travel_times()
  for a in ring.places {
    for b in ring.places {
      expect is_close(times.between(a.name, b.name), if a == b { 0.0 } else { 3.0 })
    }
  }
}

test "with momentum, the limit also counts each move between places with a share twice" {
  walk = lettered([1, 1, 1, 1, 1, 0], "ab bc cd de fc ba cc").build().with_momentum(100)
  times = walk.travel_times(limit: 13)
  expect is_close(times.between("f", "e"), 5.5) and times.between("e", "f") is none
  expect times.between("f", "f") == 0.0 and times.between("a", "z") fails :unknown_place("z")
  expect walk.travel_times(limit: 12) fails problem
    and problem == :too_many_states(13, 12)
    and "{problem}"
      == "too many places and moves for travel times with momentum: 13, with a limit of 12"

  alone = lettered([1], "").build().with_momentum()
  expect alone.travel_times(limit: 1).between("a", "a") == 0.0
  expect alone.travel_times(limit: 0) fails :too_many_states(1, 0)
}

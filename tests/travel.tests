import big { Integer }
import wander { TravelTimes, Walk }
import ./maps { Sample, Sketch, lettered }

fn is_close(found: F64?, expected: F64) -> Bool {
  found is some(steps) and (steps - expected).abs() <= expected * 1e-12
}

// The equation for one place, with whole coefficients: its time is one step, plus the mean of the
// times from where that step leads. The last number is the right-hand side.
fn equation(walk: Walk, names: [Text], from: Str, target: Str) -> List<Integer> {
  if from == target {
    return names.map(to => Integer.from_int(Int(to == from))) + [Integer.from_int(0)]
  }

  chances = names.map(to => walk.chance(from, to))
  var whole = Integer.from_int(1)
  for chance in chances {
    denominator = Integer.from_i128(chance.denominator)
    whole = divided(whole.mul(denominator), whole.magnitude.gcd(denominator.magnitude).to_integer())
  }

  var row = chances.map(
    chance => divided(whole, Integer.from_i128(chance.denominator))
      .mul(Integer.from_i128(-chance.numerator))
  )

  for at, name in names {
    if name == from { row[at] = row[at].add(whole) }
  }

  row + [whole]
}

fn divided(a: Integer, b: Integer) -> Integer {
  (a.div_rem_floor(b) else panic("division by zero")).quotient
}

// Solves the equations exactly, by Gauss-Jordan elimination without fractions.
fn exact_times(walk: Walk, names: [Text], target: Str) -> List<F64> {
  size = names.size
  var rows = names.map(from => equation(walk, names, from, target)), previous = Integer.from_int(1)
  for at in 0..size {
    pivot = copy rows[at]
    for other in 0..size {
      if other == at { continue }
      row = copy rows[other]
      rows[other] = List.filled_by(
        size + 1,
        k => divided(row[k].mul(pivot[at]).sub(pivot[k].mul(row[at])), previous),
      )
    }

    previous = pivot[at]
  }

  List.filled_by(size, at => rows[at][size].divide_to_float(rows[at][at]) else panic("no time"))
}

// Returns the places from which the table's steps can lead to the target, which is among them.
fn leading_to(walk: Walk, target: Str) -> List<Text> {
  rows = walk.table()
  var names: List<Text> = [target]
  for _ in rows {
    for row in rows {
      if row.exits.any(exit => names.has(exit.to)) { names.push_unique(row.place) }
    }
  }

  names
}

fn expect_exact_times(sample: Sample, target: Str) {
  walk = sample.build()
  names = leading_to(walk, target)
  times = walk.travel_times()
  for at, expected in exact_times(walk, names, target) {
    expect is_close(times.between(names[at], target), expected)
  }

  has_share = sample.places.any(place => place.name == target and place.share > 0)
  for from in sample.places.filter(place => not names.has(place.name)) {
    expect times.between(from.name, target) is none
    expect from.share == 0 or not has_share
  }
}

test "travel times match an exact solution from the table" (sketch: Sketch, choice: u8) {
  sample = sketch.sample()
  targets = sample.places.filter(place => place.share > 0)
  expect_exact_times(sample, targets[choice % targets.size].name)
}

test "so do those from and to places with no share" (sketch: Sketch, seed: Int, choice: u8) {
  sample = sketch.sample().with_outskirts(7, seed)
  expect_exact_times(sample, sample.places[choice % sample.places.size].name)
}

test "the time to a place on the way out is the steps that the table takes" (seed: Int) {
  sample = lettered([1, 2], "ab").with_outskirts(24, seed)
  walk = sample.build()
  times = walk.travel_times()
  rows = Map.of(walk.table(), row => (row.place, row))
  for from in sample.places {
    var taken = Map<Text, F64>(), at = copy from.name
    while at != "a" and at != "b" and not taken.has(at) {
      taken[at] = F64(taken.size)
      at = rows[at].exits[0].to
    }

    for to in sample.places.filter(place => place.share == 0) {
      expect times.between(from.name, to.name) == taken.get(to.name)
    }
  }
}

test "each step of a long way out is counted" {
  times = lettered([0, 0, 0, 0, 0, 1, 1], "ab bc cd de ef fg").build().travel_times()
  expect ["b", "c", "d", "e", "f", "g"].map(to => times.between("a", to))
    == [1.0, 2.0, 3.0, 4.0, 5.0, 6.0]
}

test "short trips stay accurate beside trips of 10^19 steps" {
  most = Int.max_value()
  sample = lettered([most, 1, 2, 1, most, 3], "ab bc cd de ef bd")
  expect_exact_times(sample, each("a", "b", "c", "d", "e", "f"))
}

test "the ends of a corridor of n equal places are n(n - 1) steps apart" {
  times = lettered([1, 1, 1, 1, 1], "ab bc cd de").build().travel_times()
  expect is_close(times.between("a", "e"), 20.0) and is_close(times.between("e", "a"), 20.0)
  expect times.between("c", "c") == 0.0
}

test "a place with no share is only reached on the way out" {
  times = lettered([0, 0, 1, 1, 0], "ab bc cd").build().travel_times()
  expect times.between("a", "b") == 1.0 and times.between("a", "d") == 3.0
  expect times.between("b", "a") is none and times.between("c", "b") is none
  expect times.between("e", "c") is none and times.between("c", "e") is none
  expect times.between("e", "e") == 0.0
  expect times.between("a", "z") fails :unknown_place("z")
}

test "the limit only counts places with a share" {
  walk = lettered([1, 1, 1, 0], "ab bc cd").build()
  times = walk.travel_times(limit: 3)
  expect times.between("a", "c") == 6.0 and times.between("d", "a") == 7.0
  expect times.between("a", "d") is none
  expect walk.travel_times(limit: 2) fails :too_many_places(3, 2)
  expect walk.travel_times(limit: 0) fails :too_many_places(3, 0)
}

test "a refusal says how many places have a share, and the limit" {
  expect lettered([1, 1, 1], "ab bc").build().travel_times(2) fails problem
    and "{problem}" == "too many places have a share for travel times: 3, with a limit of 2"
}

test "a limit either refuses a walk or changes nothing" (sketch: Sketch) {
  sample = sketch.sample()
  walk = sample.build()
  count = sample.places.count(place => place.share > 0)
  for limit in [count - 1, 0, -1, Int.min_value()] {
    expect walk.travel_times(limit) fails problem and problem == :too_many_places(count, limit)
  }

  usual = walk.travel_times()
  times = walk.travel_times(each(count, Int.max_value()))
  for a in sample.places {
    for b in sample.places {
      expect times.between(a.name, b.name) == usual.between(a.name, b.name)
    }
  }
}

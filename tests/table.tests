import big { Integer }
import random
import wander { Chance, Tuning, Walk }
import ./maps { Sample, Sketch, lettered }

fn shown(walk: Walk) -> List<Text> { walk.table().map(row => "{row}") }

// Says whether some multiples of chances add up to a whole number, with no rounding.
fn adds_up_to(terms: [(Int, Chance)], expected: Int) -> Bool {
  var top = Integer.from_int(0), bottom = Integer.from_int(1)
  for (factor, chance) in terms {
    denominator = Integer.from_i128(chance.denominator)
    term = Integer.from_i128(chance.numerator).mul_int(factor)
    top = top.mul(denominator).add(term.mul(bottom))
    bottom = bottom.mul(denominator)
  }

  top == bottom.mul_int(expected)
}

fn expect_promises(sample: Sample, walk: Walk) {
  rows = walk.table()
  expect rows.map(row => row.place) == sample.places.map(place => place.name)
  for row in rows {
    expect adds_up_to(row.exits.map(exit => (1, exit.chance)), 1)
    for exit in row.exits {
      expect exit.chance.numerator > 0 and sample.allows(row.place, exit.to)
      expect exit.chance == walk.chance(row.place, exit.to)
    }
  }

  for place in sample.places {
    expect adds_up_to(sample.places.map(to => (1, walk.chance(place.name, to.name))), 1)
    arrivals = sample.places.map(from => (from.share, walk.chance(from.name, place.name)))
    expect adds_up_to(arrivals, place.share)
  }
}

test "chances add up to one, keep the shares and use only listed moves" (sketch: Sketch) {
  sample = sketch.sample()
  expect_promises(sample, sample.build(each(Tuning.all)))
}

test "the promises hold on maps of 26 places, from sparse to dense" {
  var rng = random.new(each(0..10))
  largest = each(3, 1000, Int.max_value())
  var sample = lettered(List.filled_by(26, _ => 1 + rng.below(largest)), "")
  names = sample.places.map(place => place.name)
  for at in 1..26 { sample.moves.push((names[at], names[rng.below(at)])) }
  for _ in 0..each(5, 30, 300) {
    sample.moves.push((names[rng.below(26)], names[rng.below(26)]))
  }

  expect_promises(sample, sample.build())
}

test "the largest shares are exact beside the smallest" {
  most = Int.max_value()
  sample = lettered([most, 1, most - 1, most], "ab bc cd da ac")
  expect_promises(sample, sample.build(each(Tuning.all)))
}

test "the Metropolis rule accepts a move by the ratio of the shares" {
  expect shown(lettered([1, 3, 2], "ab bc").build(:untuned))
    == ["a -> a 1/2, b 1/2", "b -> a 1/6, b 1/2, c 1/3", "c -> b 1/2, c 1/2"]
}

test "a place with no share leads out by a shortest way, if it has one" {
  expect shown(lettered([0, 0, 0, 1, 0], "ab bc cd ac").build()) == [
    "a -> c 1",
    "b -> c 1",
    "c -> d 1",
    "d -> d 1",
    "e -> e 1",
  ]
}

test "groups that are cut off are reported, and so is an unknown name" {
  expect lettered([1, 2, 3, 4], "ac db").build() fails :cut_off([["a", "c"], ["b", "d"]])
  expect lettered([1], "").build().chance("a", "z") fails :unknown_place("z")
}

import wander { Tuning, Walk }
import ../test/helpers { shown_table }
import ./fractions { exact, ratio, total }
import ./maps { Sample, Sketch, crowded, lettered, named, scattered }

fn expect_promises(sample: Sample, walk: Walk) {
  rows = walk.table()
  expect rows.map(row => row.place) == sample.places.map(place => place.name)
  for row in rows {
    expect total(row.exits.map(exit => exact(exit.chance))).equals(ratio(1))
    for exit in row.exits {
      expect exit.chance.numerator > 0 and sample.allows(row.place, exit.to)
      expect exit.chance == walk.chance(row.place, exit.to)
    }
  }

  for place in sample.places {
    expect total(sample.places.map(to => exact(walk.chance(place.name, to.name)))).equals(ratio(1))
    arrivals =
      sample.places.map(from => ratio(from.share).times(exact(walk.chance(from.name, place.name))))
    expect total(arrivals).equals(ratio(place.share))
  }
}

test "chances add up to one, keep the shares and use only listed moves" (sketch: Sketch) {
  sample = sketch.sample()
  expect_promises(sample, sample.build(each(Tuning.all)))
}

test "the promises hold on maps of 26 places, from sparse to dense" {
  sample = scattered(26, each(5, 30, 300), each(3, 1000, Int.max_value()), each(0..10))
  expect_promises(sample, sample.build())
}

test "the promises hold where places have over 30 neighbors" {
  sample = crowded(each(5, Int.max_value()), each(0..3))
  expect_promises(sample, sample.build())
}

test "the largest shares are exact beside the smallest" {
  most = Int.max_value()
  sample = lettered([most, 1, most - 1, most], "ab bc cd da ac")
  expect_promises(sample, sample.build(each(Tuning.all)))
}

test "the Metropolis rule accepts a move by the ratio of the shares" {
  expect shown_table(lettered([1, 3, 2], "ab bc").build(:untuned))
    == ["a -> a 1/2, b 1/2", "b -> a 1/6, b 1/2, c 1/3", "c -> b 1/2, c 1/2"]
}

test "the untuned chances are those of the Metropolis rule" (sketch: Sketch) {
  sample = sketch.sample()
  walk = sample.build(:untuned)
  places = sample.places.filter(place => place.share > 0)
  most_neighbors = places
      .map(from => places.count(to => to != from and sample.allows(from.name, to.name)))
      .max()
    else panic("a sketch has a place with a share")

  for from in places {
    for to in sample.places.filter(to => to != from) {
      // This is proposed one time in `most_neighbors`, and accepted `accepted` times in the share.
      accepted = if sample.allows(from.name, to.name) { min(from.share, to.share) } else { 0 }
      expected = ratio(1, most_neighbors).times(ratio(accepted, from.share))
      expect exact(walk.chance(from.name, to.name)).equals(expected)
    }
  }
}

test "a place with no share leads out by a shortest way, if it has one" {
  expect shown_table(lettered([0, 0, 0, 1, 0], "ab bc cd ac").build()) == [
    "a -> c 1",
    "b -> c 1",
    "c -> d 1",
    "d -> d 1",
    "e -> e 1",
  ]
}

test "each side of a ring leads out its own way" {
  expect shown_table(lettered([1, 0, 0, 0, 0, 0], "ab bc cd de ef fa").build())
    == ["a -> a 1", "b -> a 1", "c -> b 1", "d -> c 1", "e -> f 1", "f -> a 1"]
}

// Returns the fewest moves to a place with a share, from each place that can reach one.
fn distances_out(sample: Sample) -> Map<Text, Int> {
  var distances = Map<Text, Int>()
  for distance in 0..sample.places.size {
    for place in sample.places.filter(place => not distances.has(place.name)) {
      if place.share > 0
          or distances.any((to, rest) => rest == distance - 1 and sample.allows(place.name, to)) {
        distances[place.name] = distance
      }
    }
  }

  distances
}

test "each step from a place with no share is one nearer to a share" (sketch: Sketch, seed: Int) {
  sample = sketch.sample().with_outskirts(12, seed)
  walk = sample.build()
  distances = distances_out(sample)
  for at, row in walk.table() {
    if sample.places[at].share > 0 { continue }
    expect row.exits.size == 1
    to = row.exits[0].to
    if distances.get(row.place) is some(distance) {
      expect sample.allows(row.place, to) and distances[to] == distance - 1
      var walker = walk.walker(row.place, seed)
      expect walker.step() == to
    } else {
      expect to == row.place
      expect walk.walker(row.place, seed) fails :stranded(name) and name == row.place
    }
  }
}

test "groups that are cut off are reported, and so is an unknown name" {
  expect lettered([1, 2, 3, 4], "ac db").build() fails :cut_off([["a", "c"], ["b", "d"]])
  expect lettered([1], "").build().chance("a", "z") fails :unknown_place("z")
}

test "a map with several faults fails with the first that's found" {
  (sample, message) = each(
    (named("a b a", [1, -1, 1], ""), "the place b has a negative share"),
    (named("a a", [1, -1], ""), "the place a is listed twice"),
    (lettered([0], "ax"), "no place has a positive share"),
    (lettered([1, 1], "xy"), "there's no place named x"),
  )

  expect sample.build() fails problem and "{problem}" == message
}

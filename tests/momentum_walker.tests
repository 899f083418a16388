import wander { MomentumWalker, Row }
import ../test/helpers { path }
import ./maps { Sample, Sketch, lettered }

// Counts the steps to each place, by where the walker came from and where it was.
fn steps_taken(take walker: MomentumWalker, steps: Size) -> Map<(Text, Text), Map<Text, Int>> {
  var taken = Map<(Text, Text), Map<Text, Int>>(), came_from: Text? = none
  for _ in 0..steps {
    at = copy walker.place()
    to = walker.step()
    if came_from is some(from) { taken.get_or_insert((from, at), Map()).increment(to) }
    if to != at { came_from = at }
  }

  taken
}

fn expect_to_follow(counts: Map<Text, Int>, row: Row) {
  steps = F64(counts.values().sum())
  expect counts.all((to, _) => row.exits.any(exit => exit.to == to))
  for exit in row.exits {
    chance = exit.chance.to_float()
    deviation = (chance * (1.0 - chance) / steps).sqrt()
    expect (F64(counts.get(exit.to) else 0) / steps - chance).abs() <= 4.0 * deviation
  }
}

test "a walker only takes steps that its row allows" (sketch: Sketch, seed: Int) {
  sample = sketch.sample().within_momentum_limit()
  walk = sample.build().with_momentum(100)
  for start in sample.places {
    walker = walk.walker(start.name, seed) catch :stranded(_) {
      expect sample.build().walker(start.name, seed) fails :stranded(_)
      continue
    }

    for (from, at), counts in steps_taken(walker, 30) {
      expect counts.all((to, _) => walk.row(at, from).exits.any(exit => exit.to == to))
    }
  }
}

// The first has a loop, a dead end and lingering. The second has a hub whose moves are all alike.
fn busy_maps(scale: Int) -> List<Sample> {
  [
    lettered([1, 2, 7, 3, 2].map(share => share * scale), "ab bc cd da ac de"),
    lettered([1, 1, 1, 1, 6].map(share => share * scale), "ea eb ec ed"),
  ]
}

test "a long walk follows its rows, and spends the shares" {
  steps = 100_000
  sample = busy_maps(each(1, 1 << 47))[each(0, 1)]
  walk = sample.build().with_momentum(each(60, 100))
  taken = steps_taken(walk.walker("a", 1), steps)
  expect taken.size == 2 * sample.moves.size

  var visits = Map<Text, Int>()
  for (from, at), counts in taken {
    expect_to_follow(counts, walk.row(at, from))
    visits.get_or_insert(at, 0) += counts.values().sum()
  }

  for place in sample.places {
    promised = F64(place.share) / F64(sample.places.sum(other => other.share))
    expect (F64(visits[place.name]) / F64(steps) - promised).abs() < 0.01
  }
}

test "a walker that hasn't moved, or came from a place with no share, follows the table" {
  plain = lettered([1, 3, 2, 0], "ab bc db").build(:untuned)
  walk = plain.with_momentum(100)
  start = each("b", "d")
  var counts = Map<Text, Int>()
  for seed in 0..3000 {
    var walker = walk.walker(start, seed)
    if start == "d" { expect walker.step() == "b" }

    // Standing still changes nothing, so each step counts until the walker leaves.
    while walker.place() == "b" { counts.increment(walker.step()) }
  }

  expect_to_follow(counts, plain.table()[1])
}

test "a walker remembers where it came from, however long it stands still" {
  walk = lettered([1, 3, 2], "ab bc").build(:untuned).with_momentum(100)
  taken = steps_taken(walk.walker("a", 1), 5000)[("a", "b")]
  expect taken.keys().sorted() == ["b", "c"]
}

test "a walker circles a ring the way that it first moves" {
  walk = lettered([1, 1, 1, 1, 1, 1], "ab bc cd de ef fa").build(:untuned).with_momentum(100)
  paths = Set.of(List.filled_by(20, seed => path(walk.walker("a", seed), 60)))
  expect paths.keys().sorted() == ["bcdefa".repeat(10), "fedcba".repeat(10)]
}

test "the seed decides the steps, and a copy takes the same ones" {
  walk = busy_maps(1)[0].build().with_momentum()
  expect path(walk.walker("a", 7), 50) == path(walk.walker("a", 7), 50)
  expect path(walk.walker("a", 7), 50) != path(walk.walker("a", 8), 50)

  var walker = walk.walker("a", 7)
  for _ in 0..10 { _ = walker.step() }
  expect path(copy walker, 40) == path(walk.walker("a", 7), 50)[10..]
  expect path(walker, 40) == path(walk.walker("a", 7), 50)[10..]
}

test "a walker leaves the places with no share, and can't start where it never could" {
  walk = lettered([0, 0, 1, 0, 0], "ab bc de").build().with_momentum()
  expect walk.walker("a", 1).place() == "a" and path(walk.walker("a", 1), 4) == "bccc"
  expect walk.walker("d", 1) fails :stranded("d")
  expect walk.walker("z", 1) fails :unknown_place("z")
}

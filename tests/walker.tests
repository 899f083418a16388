import ../test/helpers { path }
import ./maps { Sketch, lettered }

test "a walker only takes steps that are listed and in the table" (sketch: Sketch, seed: Int) {
  sample = sketch.sample()
  walk = sample.build()
  for start in sample.places {
    var walker = walk.walker(start.name, seed) catch :stranded(_) {
      expect start.share == 0
      continue
    }

    for _ in 0..30 {
      from = copy walker.place()
      to = walker.step()
      expect sample.allows(from, to) and walk.chance(from, to).numerator > 0
    }
  }
}

test "a long walk follows the table, and spends the shares" {
  steps = 200_000
  scale = each(1, 1 << 60)
  sample = lettered([1, 2, 7, 3, 2].map(share => share * scale), "ab bc cd da ac de")
  walk = sample.build()

  var walker = walk.walker("a", 1), visits = Map<Text, Int>(), taken = Map<(Text, Text), Int>()
  for _ in 0..steps {
    from = copy walker.place()
    visits.increment(from)
    taken.increment((from, walker.step()))
  }

  for from in sample.places {
    spent = F64(visits[from.name]) / F64(steps)
    expect (spent - F64(from.share / scale) / 15.0).abs() < 0.01
    for to in sample.places {
      seen = F64(taken.get((from.name, to.name)) else 0) / F64(visits[from.name])
      chance = walk.chance(from.name, to.name).to_float()
      deviation = (chance * (1.0 - chance) / F64(visits[from.name])).sqrt()
      expect (seen - chance).abs() <= min(4.0 * deviation, 0.015)
    }
  }
}

test "the seed decides the steps" {
  walk = lettered([1, 2, 3], "ab bc").build()
  expect path(walk.walker("a", 7), 50) == path(walk.walker("a", 7), 50)
  expect path(walk.walker("a", 7), 50) != path(walk.walker("a", 8), 50)
}

test "a walker leaves the places with no share, and can't start where it never could" {
  walk = lettered([0, 0, 1, 0, 0], "ab bc de").build()
  expect path(walk.walker("a", 1), 4) == "bccc"
  expect walk.walker("d", 1) fails :stranded("d")
  expect walk.walker("z", 1) fails :unknown_place("z")
}

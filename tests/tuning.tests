import wander { TravelTimes, Tuning, Walk }
import ../test/helpers { shown_table }
import ./fractions { exact }
import ./maps { Sample, Sketch, lettered }

// Returns the listed moves between two different places that both have a share.
fn open_moves(sample: Sample) -> List<(Text, Text)> {
  names = sample.places.filter(place => place.share > 0).map(place => place.name)
  sample.moves.filter(((a, b)) => a != b and names.has(a) and names.has(b))
}

test "no place stands still more for being tuned" (sketch: Sketch) {
  sample = sketch.sample()
  walks = Tuning.all.map(tuning => sample.build(tuning))
  for level in 1..walks.size {
    (before, after) = (walks[level - 1], walks[level])
    expect exact(after.lingering()).is_at_most(exact(before.lingering()))
    for place in sample.places {
      at = place.name
      expect exact(after.chance(at, at)).is_at_most(exact(before.chance(at, at)))
    }
  }
}

test "tuning closes no move, and leaves no two neighbors both lingering" (sketch: Sketch) {
  sample = sketch.sample()
  walk = sample.build(each(Tuning.moves, Tuning.detours, Tuning.loops))
  for (a, b) in open_moves(sample) {
    expect walk.chance(a, b).numerator > 0 and walk.chance(b, a).numerator > 0
    expect walk.chance(a, a).numerator == 0 or walk.chance(b, b).numerator == 0
  }
}

test "lingering is the chance of standing still, weighted by the shares" (sketch: Sketch) {
  sample = sketch.sample()
  walk = sample.build(each(Tuning.all))
  total = sample.places.sum(place => F64(place.share))
  still =
    sample.places.sum(place => F64(place.share) * walk.chance(place.name, place.name).to_float())
  expect (walk.lingering().to_float() - still / total).abs() < 1e-12
}

test "a hub that has half of the time never needs to stand still" {
  sample = lettered([6, 1, 2, 3], "ab ac ad")
  expect "{sample.build(:untuned).lingering()}" == "2/3"
  expect shown_table(sample.build())
    == ["a -> b 1/6, c 1/3, d 1/2", "b -> a 1", "c -> a 1", "d -> a 1"]
}

test "a place spreads its spare time evenly over neighbors that can take it" {
  expect shown_table(lettered([3, 6, 6, 6], "ab ac ad").build())[0] == "a -> b 1/3, c 1/3, d 1/3"
  expect shown_table(lettered([4, 3, 3], "ab ac").build())[0] == "a -> b 1/2, c 1/2"
}

test "what one neighbor can't take is spread evenly over the others" {
  expect shown_table(lettered([12, 1, 60, 60], "ab ac ad").build())[0]
    == "a -> b 1/12, c 11/24, d 11/24"
}

test "a corridor isn't split into pairs, though they would never linger" {
  expect shown_table(lettered([1, 1, 1, 1], "ab bc cd").build())[1] == "b -> a 1/2, c 1/2"
}

test "traffic between two neighbors of a lingering place takes a detour through it" {
  sample = lettered([3, 2, 2], "ab bc ca")
  expect "{sample.build(:moves).lingering()}" == "1/7"
  expect shown_table(sample.build(:detours))
    == ["a -> b 1/2, c 1/2", "b -> a 3/4, c 1/4", "c -> a 3/4, b 1/4"]
}

test "a detour leaves a move an eighth of its chance" {
  sample = lettered([9, 1, 1], "ab bc ca")
  expect "{sample.build(:untuned).chance("b", "c")}" == "1/2"
  expect "{sample.build(:detours).chance("b", "c")}" == "1/16"
}

test "a display that can show any slide next needn't repeat one" {
  sample = lettered([5, 3, 2, 1, 1], "ab ac ad ae bc bd be cd ce de")
  expect sample.build(:moves).lingering().numerator > 0
  expect sample.build(:detours).lingering().numerator == 0
}

test "lingering isn't shifted around a loop of five" {
  walk = lettered([3, 2, 2, 2, 2], "ab bc cd de ea").build(each(Tuning.all))
  expect "{walk.lingering()}" == "1/11"
}

test "two equal places simply alternate" {
  expect shown_table(lettered([1, 1], "ab").build(each(Tuning.all))) == ["a -> b 1", "b -> a 1"]
}

test "a ring gets a direction, but the walker may still turn back" {
  walk = lettered([1, 1, 1, 1], "ab bc cd da").build()
  expect shown_table(walk)
    == ["a -> b 7/8, d 1/8", "b -> a 1/8, c 7/8", "c -> b 1/8, d 7/8", "d -> a 7/8, c 1/8"]
}

test "a faint loop is turned beside a busy one" {
  most = Int.max_value()
  walk = lettered([most, most, most, 1, 1, 1], "ab bc ca cd de ef fc").build()
  for (a, b) in [("a", "b"), ("d", "e")] { expect walk.chance(a, b) != walk.chance(b, a) }
}

test "turning loops keeps each move's traffic, and an eighth of it each way" (sketch: Sketch) {
  sample = sketch.sample()
  before = sample.build(:detours)
  after = sample.build(:loops)
  for a in sample.places.filter(place => place.share > 0) {
    for b in sample.places.filter(place => place.share > 0) {
      each_way = F64(a.share) * before.chance(a.name, b.name).to_float()
      forward = F64(a.share) * after.chance(a.name, b.name).to_float()
      backward = F64(b.share) * after.chance(b.name, a.name).to_float()
      expect (forward + backward - 2.0 * each_way).abs() <= each_way * 1e-12
      expect forward >= (forward + backward) / 8.0 * (1.0 - 1e-12)
    }
  }
}

test "neither filling moves nor turning loops makes a round trip longer" (sketch: Sketch) {
  sample = sketch.sample()
  (earlier, later) = each((Tuning.untuned, Tuning.moves), (Tuning.detours, Tuning.loops))
  before = sample.build(earlier).travel_times()
  after = sample.build(later).travel_times()
  names = sample.places.filter(place => place.share > 0).map(place => place.name)
  for a in names {
    for b in names {
      expect round_trip(after, a, b) <= round_trip(before, a, b) * (1.0 + 1e-12)
    }
  }
}

fn round_trip(times: TravelTimes, a: Str, b: Str) -> F64 {
  there = times.between(a, b) else panic("{b} can't be reached")
  back = times.between(b, a) else panic("{a} can't be reached")
  there + back
}

test "the middle of a corridor gives its stays to the ends, which have no other neighbor" {
  // Equal offers alone would give the middle move 1/8 more, and leave the ends lingering.
  walk = lettered([2, 4, 4, 2], "ab bc cd").build(:moves)
  expect shown_table(walk) == ["a -> b 1", "b -> a 1/2, c 1/2", "c -> b 1/2, d 1/2", "d -> c 1"]
}

test "shifting stays onto moves makes no move less likely" (sketch: Sketch) {
  sample = sketch.sample()
  untuned = sample.build(:untuned)
  tuned = sample.build(:moves)
  for (a, b) in open_moves(sample) {
    expect exact(untuned.chance(a, b)).is_at_most(exact(tuned.chance(a, b)))
    expect exact(untuned.chance(b, a)).is_at_most(exact(tuned.chance(b, a)))
  }
}

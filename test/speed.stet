// Times calls on the maps that are hardest for them. Each is compared with easier work in the same
// run, so that the machine's speed doesn't matter.

import random
import wander { Tuning, Walk }
import ./numbered { Moves, build, corridor, moves_where, named_moves, named_places, star }

// Returns the best of three times, since other work on the machine can only add to one.
fn time_of<E>(work: fn() fails E) -> Duration fails E {
  var best = 24h
  for _ in 0..3 {
    start = Clock.monotonic()
    work()
    best = min(best, Clock.monotonic() - start)
  }

  best
}

fn check_time(what: Str, found: Duration, limit: Duration) {
  Console.print("{what}: {found}, with a limit of {limit}")
  if found > limit { panic("{what} took too long") }
}

fn time_to_walk(walk: Walk) -> Duration {
  var walker = walk.walker("0", seed: 1)
  time_of(() => {
    for _ in 0..100_000 { _ = walker.step() }
  })
}

// The hub has half of all the shares, so every other step starts there. It's large enough that even
// a tight loop over its neighbors is several times over the limit.
fn check_steps_from_a_hub() {
  size = 300_000
  hub = build([size] + List.filled(size, 1), star(size))
  easy = time_to_walk(build(List.filled(size, 1), corridor(size)))
  check_time("100,000 steps around a hub", time_to_walk(hub), easy * 300)
}

fn time_to_ask(walk: Walk, size: Int, to: Str) -> Duration {
  times = walk.travel_times()
  time_of(() => {
    for from in 0..size { _ = times.between("{from}", to) }
  })
}

// Only the first place has a share. The others are either all beside it, or in one long corridor.
fn check_times_along_a_way_out() {
  size = 30_000
  shares = [1] + List.filled(size - 1, 0)
  easy = time_to_ask(build(shares, star(size - 1)), size, "0")
  long = build(shares, corridor(size))
  for to in ["0", "1", "{size - 1}"] {
    check_time("30,000 travel times to place {to}", time_to_ask(long, size, to), easy * 20)
  }

  if long.travel_times().between("29999", "0") != 29_999.0 { panic("the way out was miscounted") }
}

data Build { shares: List<Int>, tuning: Tuning = :loops }

fn Build.time(self, moves: Moves) -> Duration {
  start = Clock.monotonic()
  _ = build(@shares, moves, @tuning)
  Clock.monotonic() - start
}

// Builds are slow, so a pair is only timed again if it's over the limit.
fn check_build(what: Str, moves: Moves, hard: Build, easy: Build, factor: Int) {
  for attempt in 1..=3 {
    (found, limit) = (hard.time(moves), easy.time(moves) * factor)
    if found <= limit or attempt == 3 { return check_time(what, found, limit) }
  }
}

// There are four kinds of slide, and any slide may follow one of another kind.
fn check_displays(size: Int) {
  moves = moves_where(size, (a, b) => a % 4 != b % 4)
  for (share, most_lingering) in [(2, 0.005), (5, 0.287)] {
    what = "{size} slides, with a share of {share} for one kind"
    shares = List.filled_by(size, at => if at % 4 == 0 { share } else { 1 })
    check_build(what, moves, Build { shares }, Build { shares: List.filled(size, 1) }, 10)
    lingering = build(shares, moves).lingering()
    if lingering.to_float() > most_lingering { panic("{what} stand still on {lingering} of steps") }
  }
}

// The first kind has the largest share, so its places are left lingering. That takes up to twice as
// long as equal shares, where cubic time would take about eight times.
fn check_drawn_dense_map(seed: Int) {
  var rng = random.new(seed)
  shares = [3 + rng.below(8)] + List.filled_by(2 + rng.below(3), _ => 1 + rng.below(2))
  var kinds = List.filled_by(800, _ => rng.below(shares.size))
  if seed % 2 == 1 { kinds.sort() }
  percent = 70 + rng.below(31)
  moves = moves_where(kinds.size, (a, b) => kinds[a] != kinds[b] and rng.below(100) < percent)
  uneven = Build { shares: kinds.map(kind => shares[kind]) }
  equal = Build { shares: List.filled(kinds.size, 1) }
  check_build("the dense map of seed {seed}", moves, uneven, equal, 4)
}

// The kinds make a row, so the search for detours goes through many moves and finds none. The ends
// would linger with equal shares too, so this is compared with a tuning that doesn't search.
fn check_dense_map_without_detours() {
  shares = List.filled_by(1600, at => [5, 1, 1, 5][at % 4])
  moves = moves_where(1600, (a, b) => (a % 4 - b % 4).abs() == 1)
  easy = Build { shares, tuning: :moves }
  check_build("a row of four kinds", moves, Build { shares, tuning: :detours }, easy, 4)
}

// Nearly all the moves lead to places with no share, so tuning should add little.
fn check_dense_outskirts() {
  shares = List.filled(1000, 0) + List.filled_by(1000, at => [5, 1][at % 2])
  moves = moves_where(2000, (a, b) => a < 1000 <= b or b == a + 1)
  easy = Build { shares, tuning: :untuned }
  check_build("a corridor beside 1,000 places with no share", moves, Build { shares }, easy, 10)
}

// Momentum is timed against the same walk without it. Names are made beforehand, to keep that out
// of the time to build.
fn check_momentum(what: Str, shares: [Int], moves: Moves) {
  places = named_places(shares)
  named = named_moves(moves, places)
  start = Clock.monotonic()
  walk = wander.build(places, named)
  building = Clock.monotonic() - start
  check_time("adding momentum to {what}", time_of(() => { _ = walk.with_momentum() }), building * 5)

  var walker = walk.with_momentum().walker("0", seed: 1)
  walking = time_of(() => {
    for _ in 0..100_000 { _ = walker.step() }
  })

  check_time("100,000 steps with momentum on {what}", walking, time_to_walk(walk) * 10)
}

fn check_momentum_on_large_maps() {
  size = 300_000
  spokes = star(size)
  check_momentum("a hub", [size] + List.filled(size, 1), spokes)
  check_momentum("an uneven hub", [1_000_000] + List.filled_by(size, at => 1 + at % 5), spokes)

  shares = List.filled_by(1000, at => if at % 4 == 0 { 1_000_000 } else { 199_999 })
  check_momentum("1,000 slides", shares, moves_where(1000, (a, b) => a % 4 != b % 4))
}

// Sends a walker from the last place to the first, and compares that with building the walk.
fn check_send(what: Str, shares: [Int], moves: Moves, length: Int) {
  start = Clock.monotonic()
  walk = build(shares, moves, :untuned)
  building = Clock.monotonic() - start
  sending = time_of(() => {
    var walker = walk.walker("{shares.size - 1}", seed: 1)
    if walker.send_to("0").size != length { panic("the trip {what} has the wrong length") }
  })

  check_time("a send {what}", sending, building * 2)
}

fn check_sends_on_large_maps() {
  size = 200_000
  equal = List.filled(size, 1)
  check_send("along a corridor", equal, corridor(size), size - 1)
  check_send("along a way out", [1] + List.filled(size - 1, 0), corridor(size), size - 1)
  check_send("through a hub", equal, corridor(2) + List.filled_by(size - 2, at => (1, at + 2)), 2)
  check_send("among 1,000 slides", equal[..1000], moves_where(1000, (a, b) => a % 3 != b % 3), 2)
}

fn main() {
  check_steps_from_a_hub()
  check_times_along_a_way_out()
  check_displays(1000)
  for seed in 0..4 { check_drawn_dense_map(seed) }
  check_dense_map_without_detours()
  check_dense_outskirts()
  check_momentum_on_large_maps()
  check_sends_on_large_maps()
}

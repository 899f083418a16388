// Times calls on the maps that are hardest for them. Each is compared with easier work in the same
// run, so that the machine's speed doesn't matter.

import wander { Place, Tuning, Walk }

type Moves = List<(Int, Int)>

// Names the places by their numbers.
fn numbered(shares: [Int], moves: Moves, tuning: Tuning = :loops) -> Walk {
  places = List.filled_by(shares.size, at => Place { name: "{at}", share: shares[at] })
  wander.build(places, moves.map(((a, b)) => (places[a].name[..], places[b].name[..])), tuning)
}

fn corridor(size: Int) -> Moves { List.filled_by(size - 1, at => (Int(at), at + 1)) }

// Returns the best of three times, since other work on the machine can only add to one.
fn time_of<E>(work: fn() fails E) -> Duration fails E {
  var best = 24h
  for _ in 0..3 {
    start = Clock.monotonic()
    work()
    best = min(best, Clock.monotonic() - start)
  }

  best
}

fn check_time(what: Str, found: Duration, limit: Duration) {
  Console.print("{what}: {found}, with a limit of {limit}")
  if found > limit { panic("{what} took too long") }
}

fn time_to_walk(walk: Walk) -> Duration {
  var walker = walk.walker("0", seed: 1)
  time_of(() => {
    for _ in 0..100_000 { _ = walker.step() }
  })
}

// The hub has half of all the shares, so every other step starts there. It's large enough that even
// a tight loop over its neighbors is several times over the limit.
fn check_steps_from_a_hub() {
  size = 300_000
  star = numbered([size] + List.filled(size, 1), List.filled_by(size, at => (0, at + 1)))
  easy = time_to_walk(numbered(List.filled(size, 1), corridor(size)))
  check_time("100,000 steps around a hub", time_to_walk(star), easy * 300)
}

fn time_to_ask(walk: Walk, size: Int, to: Str) -> Duration {
  times = walk.travel_times()
  time_of(() => {
    for from in 0..size { _ = times.between("{from}", to) }
  })
}

// Only the first place has a share. The others are either all beside it, or in one long corridor.
fn check_times_along_a_way_out() {
  size = 30_000
  shares = [1] + List.filled(size - 1, 0)
  easy = time_to_ask(numbered(shares, List.filled_by(size - 1, at => (0, at + 1))), size, "0")
  long = numbered(shares, corridor(size))
  for to in ["0", "1", "{size - 1}"] {
    check_time("30,000 travel times to place {to}", time_to_ask(long, size, to), easy * 20)
  }

  if long.travel_times().between("29999", "0") != 29_999.0 { panic("the way out was miscounted") }
}

fn moves_where(size: Int, is_joined: fn(Int, Int) -> Bool) -> Moves {
  var moves = Moves()
  for a in 0..size {
    for b in a + 1..size {
      if is_joined(a, b) { moves.push((a, b)) }
    }
  }

  moves
}

fn time_to_build(shares: [Int], moves: Moves, tuning: Tuning = :loops) -> Duration {
  time_of(() => { _ = numbered(shares, moves, tuning) })
}

// There are four kinds of slide, and any slide may follow one of another kind.
fn check_displays(size: Int) {
  moves = moves_where(size, (a, b) => a % 4 != b % 4)
  easy = time_to_build(List.filled(size, 1), moves)
  for (share, most_lingering) in [(2, 0.005), (5, 0.287)] {
    what = "{size} slides, with a share of {share} for one kind"
    shares = List.filled_by(size, at => if at % 4 == 0 { share } else { 1 })
    check_time(what, time_to_build(shares, moves), easy * 10)
    lingering = numbered(shares, moves).lingering()
    if lingering.to_float() > most_lingering { panic("{what} stand still on {lingering} of steps") }
  }
}

fn main() {
  check_steps_from_a_hub()
  check_times_along_a_way_out()
  check_displays(1000)
}

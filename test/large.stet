// Builds and walks large maps of the shapes that strain each part of the package.

import random
import wander { Place, Walk }

type Moves = List<(Int, Int)>

fn grid(width: Int) -> Moves {
  var moves = Moves()
  for at in 0..width * width {
    has_right = at % width < width - 1
    has_below = at / width < width - 1
    if has_right { moves.push((at, at + 1)) }
    if has_below { moves.push((at, at + width)) }
    if has_right and has_below { moves.push((at, at + width + 1)) }
  }

  moves
}

fn corridor(size: Int) -> Moves { List.filled_by(size - 1, at => (Int(at), at + 1)) }

fn ring(size: Int) -> Moves { List.filled_by(size, at => (Int(at), (at + 1) % size)) }

fn wheel(size: Int) -> Moves {
  ring(size - 1) + List.filled_by(size - 1, at => (size - 1, Int(at)))
}

fn all_pairs(size: Int) -> Moves {
  var moves = Moves()
  for a in 0..size {
    for b in 0..a { moves.push((a, b)) }
  }

  moves
}

// Shares run from 1 to 2^bits, with as many of each order of magnitude.
fn uneven_places(size: Int, bits: Int) -> List<Place> {
  var rng = random.new(1)
  List.filled_by(size, at => Place { name: "{at}", share: 1 + rng.below(2 << rng.below(bits)) })
}

fn equal_places(size: Int) -> List<Place> {
  List.filled_by(size, at => Place { name: "{at}", share: 1 })
}

fn build_and_walk(title: Str, places: [Place], moves: Moves) -> Walk {
  named = moves.map(((a, b)) => (places[a].name[..], places[b].name[..]))
  start = Clock.monotonic()
  walk = wander.build(places, named)
  built = Clock.monotonic()
  var walker = walk.walker("0", seed: 1)
  for _ in 0..100_000 { _ = walker.step() }
  Console.print("{title}: built in {built - start}, 100,000 steps in {Clock.monotonic() - built}")

  check_shares(places, walk)
  walk
}

fn check_shares(places: [Place], walk: Walk) {
  var arrivals = Map<Text, F64>()
  for at, row in walk.table() {
    for exit in row.exits {
      arrivals.get_or_insert(exit.to, 0.0) += F64(places[at].share) * exit.chance.to_float()
    }
  }

  for place in places {
    check_close(arrivals[place.name], F64(place.share), "the share of {place.name}")
  }
}

// The mean time between visits to a place is one over its part of all the shares.
fn check_return_times(places: [Place], walk: Walk) {
  start = Clock.monotonic()
  times = walk.travel_times()
  Console.print("  travel times in {Clock.monotonic() - start}")

  total = places.sum(place => F64(place.share))
  for at, row in walk.table() {
    var steps = 1.0
    for exit in row.exits {
      back = times.between(exit.to, row.place) else panic("{row.place} can't be reached")
      steps += exit.chance.to_float() * back
    }

    check_close(steps, total / F64(places[at].share), "the return time of {row.place}")
  }
}

fn path(walk: Walk) -> List<Text> {
  var walker = walk.walker("0", seed: 1)
  List.filled_by(1000, _ => walker.step())
}

// The default limit refuses the map at once, and its walk is as good as before.
fn check_refusal(title: Str, size: Int, moves: Moves) {
  walk = build_and_walk(title, equal_places(size), moves)
  before = path(walk)
  start = Clock.monotonic()
  _ = walk.travel_times() catch problem {
    if Clock.monotonic() - start > 1s { panic("the refusal took over a second") }
    if problem != :too_many_places(size, 10_000) { panic("the refusal was wrong: {problem}") }
    if path(walk) != before { panic("the refusal changed the walker's steps") }
    return
  }

  panic("the travel times of {title} weren't refused")
}

fn check_close(found: F64, expected: F64, what: Str) {
  if not (found - expected).abs() <= expected * 1e-9 { panic("{what} is {found}, not {expected}") }
}

fn main() {
  bits = 62
  _ = build_and_walk("a grid of 90,000", uneven_places(90_000, 6), grid(300))
  _ = build_and_walk("a ring of 100,000", uneven_places(100_000, bits), ring(100_000))
  _ = build_and_walk("a wheel of 100,000", uneven_places(100_000, bits), wheel(100_000))
  _ = build_and_walk("all pairs of 500", uneven_places(500, bits), all_pairs(500))

  places = uneven_places(900, bits)
  check_return_times(places, build_and_walk("a grid of 900", places, grid(30)))
  check_refusal("a corridor of 10,001", 10_001, corridor(10_001))
  check_refusal(
    "a grid of 40,000 with no diagonals",
    40_000,
    grid(200).filter(((a, b)) => b - a <= 200),
  )
}

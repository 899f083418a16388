// Builds and walks large maps of the shapes that strain each part of the package.

import random
import wander { Place, Walk }
import ./helpers { is_close, path }

type Moves = List<(Int, Int)>

fn grid(width: Int) -> Moves {
  var moves = Moves()
  for at in 0..width * width {
    has_right = at % width < width - 1
    has_below = at / width < width - 1
    if has_right { moves.push((at, at + 1)) }
    if has_below { moves.push((at, at + width)) }
    if has_right and has_below { moves.push((at, at + width + 1)) }
  }

  moves
}

fn corridor(size: Int) -> Moves { List.filled_by(size - 1, at => (Int(at), at + 1)) }

fn ring(size: Int) -> Moves { List.filled_by(size, at => (Int(at), (at + 1) % size)) }

fn wheel(size: Int) -> Moves {
  ring(size - 1) + List.filled_by(size - 1, at => (size - 1, Int(at)))
}

fn all_pairs(size: Int) -> Moves {
  var moves = Moves()
  for a in 0..size {
    for b in 0..a { moves.push((a, b)) }
  }

  moves
}

// Shares run from 1 to 2^bits, with as many of each order of magnitude.
fn uneven_places(size: Int, bits: Int) -> List<Place> {
  var rng = random.new(1)
  List.filled_by(size, at => Place { name: "{at}", share: 1 + rng.below(2 << rng.below(bits)) })
}

fn equal_places(size: Int) -> List<Place> {
  List.filled_by(size, at => Place { name: "{at}", share: 1 })
}

fn build(places: [Place], moves: Moves) -> Walk {
  wander.build(places, moves.map(((a, b)) => (places[a].name[..], places[b].name[..])))
}

fn build_and_walk(title: Str, places: [Place], moves: Moves) -> Walk {
  start = Clock.monotonic()
  walk = build(places, moves)
  built = Clock.monotonic()
  var walker = walk.walker("0", seed: 1)
  for _ in 0..100_000 { _ = walker.step() }
  Console.print("{title}: built in {built - start}, 100,000 steps in {Clock.monotonic() - built}")

  check_shares(places, walk)
  walk
}

fn check_shares(places: [Place], walk: Walk) {
  var arrivals = Map<Text, F64>()
  for at, row in walk.table() {
    for exit in row.exits {
      arrivals.get_or_insert(exit.to, 0.0) += F64(places[at].share) * exit.chance.to_float()
    }
  }

  for place in places {
    check_close(arrivals[place.name], F64(place.share), "the share of {place.name}")
  }
}

// The mean time between visits to a place is one over its part of all the shares.
fn check_return_times(places: [Place], walk: Walk) {
  start = Clock.monotonic()
  times = walk.travel_times()
  Console.print("  travel times in {Clock.monotonic() - start}")

  total = places.sum(place => F64(place.share))
  for at, row in walk.table() {
    var steps = 1.0
    for exit in row.exits {
      back = times.between(exit.to, row.place) else panic("{row.place} can't be reached")
      steps += exit.chance.to_float() * back
    }

    check_close(steps, total / F64(places[at].share), "the return time of {row.place}")
  }
}

// The default limit refuses the map at once, and its walk is as good as before.
fn check_refusal(title: Str, size: Int, moves: Moves) {
  walk = build_and_walk(title, equal_places(size), moves)
  before = path(walk.walker("0", seed: 1), 1000, " ")
  start = Clock.monotonic()
  _ = walk.travel_times() catch problem {
    if Clock.monotonic() - start > 1s { panic("the refusal took over a second") }
    if problem != :too_many_places(size, 10_000) { panic("the refusal was wrong: {problem}") }
    if path(walk.walker("0", seed: 1), 1000, " ") != before {
      panic("the refusal changed the walker's steps")
    }

    return
  }

  panic("the travel times of {title} weren't refused")
}

// The default limit refuses the grid at once, and a walker with momentum still steps.
fn check_refusal_with_momentum() {
  moves = grid(200).filter(((a, b)) => b - a <= 200)
  walk = build(equal_places(40_000), moves).with_momentum(100)
  start = Clock.monotonic()
  _ = walk.travel_times() catch problem {
    if Clock.monotonic() - start > 1s { panic("the refusal took over a second") }
    if problem != :too_many_states(199_200, 10_000) { panic("the refusal was wrong: {problem}") }

    var walker = walk.walker("0", seed: 1)
    if Set.of(List.filled_by(1000, _ => walker.step())).size < 100 { panic("the walker is stuck") }
    return
  }

  panic("the travel times with momentum weren't refused")
}

// A walker turns back at each leaf, and at the hub on what momentum leaves of the table's chance.
fn check_turning_back_at_a_hub(size: Int) {
  var places = equal_places(size + 1)
  places[0].share = size
  walk = build(places, List.filled_by(size, at => (0, at + 1))).with_momentum()
  check_close(walk.turning_back(), 0.5 + 0.05 / F64(size), "turning back at a hub", within: 1e-12)

  exits = walk.row("0", came_from: "1").exits
  if exits.size != size or "{exits[0].chance}" != "1/{10 * size}" {
    panic("the hub's row is wrong")
  }
}

// Along a corridor of n equal places, a walker that turns back with the chance q takes
// n + n(n - 2) q / (1 - q) steps. For five places, that's the ticket's 5, 110/19 and 20.
fn check_corridor_with_momentum(size: Int) {
  walk = build(equal_places(size), corridor(size))
  for momentum in [0, 90, 100] {
    turning = F64(100 - momentum) / F64(100 + momentum)
    found = walk.with_momentum(momentum).travel_times().between("0", "{size - 1}") else 0.0
    expected = F64(size) + F64(size * (size - 2)) * turning
    check_close(found, expected, "a corridor at a momentum of {momentum}", within: 1e-12)
  }
}

// Every shortest way between two corners ties, so the order of the places decides each move.
fn check_trip_across_a_grid() {
  walk = build(equal_places(250_000), grid(500).filter(((a, b)) => b - a <= 500))
  along_first_row = List.filled_by(499, at => "{at + 1}")
  down_last_column = List.filled_by(499, at => "{(at + 1) * 500 + 499}")
  expected = along_first_row + down_last_column
  var plain = walk.walker("0", seed: 1), steady = walk.with_momentum().walker("0", seed: 1)
  for has_momentum in [false, true] {
    start = Clock.monotonic()
    entered = if has_momentum { steady.send_to("249999") } else { plain.send_to("249999") }
    time = Clock.monotonic() - start
    Console.print("a grid of 250,000: sent across it in {time}")
    if time > 1s { panic("the send took over a second") }
    if entered != expected { panic("the trip across the grid is wrong") }
  }
}

fn check_close(found: F64, expected: F64, what: Str, within: F64 = 1e-9) {
  if not is_close(found, expected, within) { panic("{what} is {found}, not {expected}") }
}

fn main() {
  bits = 62
  _ = build_and_walk("a grid of 90,000", uneven_places(90_000, 6), grid(300))
  _ = build_and_walk("a ring of 100,000", uneven_places(100_000, bits), ring(100_000))
  _ = build_and_walk("a wheel of 100,000", uneven_places(100_000, bits), wheel(100_000))
  _ = build_and_walk("all pairs of 500", uneven_places(500, bits), all_pairs(500))

  places = uneven_places(900, bits)
  check_return_times(places, build_and_walk("a grid of 900", places, grid(30)))
  check_refusal("a corridor of 10,001", 10_001, corridor(10_001))
  check_refusal(
    "a grid of 40,000 with no diagonals",
    40_000,
    grid(200).filter(((a, b)) => b - a <= 200),
  )

  check_refusal_with_momentum()
  check_turning_back_at_a_hub(300_000)
  check_corridor_with_momentum(700)
  check_trip_across_a_grid()
}

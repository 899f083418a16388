// Builds and walks large maps of the shapes that strain each part of the package.

import random
import wander { Problem, Walk }
import ./helpers { is_close, path }
import ./numbered { Moves, all_pairs, build, corridor, grid, ring, star, wheel }

// Shares run from 1 to 2^bits, with as many of each order of magnitude.
fn uneven_shares(size: Int, bits: Int) -> List<Int> {
  var rng = random.new(1)
  List.filled_by(size, _ => 1 + rng.below(2 << rng.below(bits)))
}

fn build_and_walk(title: Str, shares: [Int], moves: Moves) -> Walk {
  start = Clock.monotonic()
  walk = build(shares, moves)
  built = Clock.monotonic()
  var walker = walk.walker("0", seed: 1)
  for _ in 0..100_000 { _ = walker.step() }
  Console.print("{title}: built in {built - start}, 100,000 steps in {Clock.monotonic() - built}")

  check_shares(shares, walk)
  walk
}

fn check_shares(shares: [Int], walk: Walk) {
  var arrivals = Map<Text, F64>()
  for at, row in walk.table() {
    for exit in row.exits {
      arrivals.get_or_insert(exit.to, 0.0) += F64(shares[at]) * exit.chance.to_float()
    }
  }

  for at, share in shares {
    check_close(arrivals["{at}"], F64(share), "the share of {at}")
  }
}

// The mean time between visits to a place is one over its part of all the shares.
fn check_return_times(shares: [Int], walk: Walk) {
  start = Clock.monotonic()
  times = walk.travel_times()
  Console.print("  travel times in {Clock.monotonic() - start}")

  total = shares.sum(share => F64(share))
  for at, row in walk.table() {
    var steps = 1.0
    for exit in row.exits {
      back = times.between(exit.to, row.place) else panic("{row.place} can't be reached")
      steps += exit.chance.to_float() * back
    }

    check_close(steps, total / F64(shares[at]), "the return time of {row.place}")
  }
}

// The call fails at once, with this problem.
fn check_refusal(expected: Problem, travel_times: fn() fails Problem) {
  start = Clock.monotonic()
  travel_times() catch problem {
    if Clock.monotonic() - start > 1s { panic("the refusal took over a second") }
    if problem != expected { panic("the refusal was wrong: {problem}") }
    return
  }

  panic("the travel times weren't refused with: {expected}")
}

// The default limit refuses the map, and its walk is as good as before.
fn check_too_many_places(title: Str, size: Int, moves: Moves) {
  walk = build_and_walk(title, List.filled(size, 1), moves)
  before = path(walk.walker("0", seed: 1), 1000, " ")
  check_refusal(:too_many_places(size, 10_000), () => { _ = walk.travel_times() })
  after = path(walk.walker("0", seed: 1), 1000, " ")
  if after != before { panic("the refusal changed the walker's steps") }
}

// The default limit refuses the grid, and a walker with momentum still steps.
fn check_too_many_states() {
  walk = build(List.filled(40_000, 1), grid(200, has_diagonals: false)).with_momentum(100)
  check_refusal(:too_many_states(199_200, 10_000), () => { _ = walk.travel_times() })

  var walker = walk.walker("0", seed: 1)
  if Set.of(List.filled_by(1000, _ => walker.step())).size < 100 { panic("the walker is stuck") }
}

// A walker turns back at each leaf, and at the hub on what momentum leaves of the table's chance.
fn check_turning_back_at_a_hub(size: Int) {
  walk = build([size] + List.filled(size, 1), star(size)).with_momentum()
  check_close(walk.turning_back(), 0.5 + 0.05 / F64(size), "turning back at a hub", within: 1e-12)

  exits = walk.row("0", came_from: "1").exits
  if exits.size != size or "{exits[0].chance}" != "1/{10 * size}" {
    panic("the hub's row is wrong")
  }
}

// Along a corridor of n equal places, a walker that turns back with the chance q takes
// n + n(n - 2) q / (1 - q) steps. For five places, that's 20, 110/19 and 5 at these momentums.
fn check_corridor_with_momentum(size: Int) {
  walk = build(List.filled(size, 1), corridor(size))
  for momentum in [0, 90, 100] {
    turning = F64(100 - momentum) / F64(100 + momentum)
    found = walk.with_momentum(momentum).travel_times().between("0", "{size - 1}") else 0.0
    expected = F64(size) + F64(size * (size - 2)) * turning
    check_close(found, expected, "a corridor at a momentum of {momentum}", within: 1e-12)
  }
}

// Every shortest way between two corners ties, so the order of the places decides each move.
fn check_trip_across_a_grid() {
  walk = build(List.filled(250_000, 1), grid(500, has_diagonals: false))
  along_first_row = List.filled_by(499, at => "{at + 1}")
  down_last_column = List.filled_by(499, at => "{(at + 1) * 500 + 499}")
  expected = along_first_row + down_last_column
  var plain = walk.walker("0", seed: 1), steady = walk.with_momentum().walker("0", seed: 1)
  for has_momentum in [false, true] {
    start = Clock.monotonic()
    entered = if has_momentum { steady.send_to("249999") } else { plain.send_to("249999") }
    time = Clock.monotonic() - start
    Console.print("a grid of 250,000: sent across it in {time}")
    if time > 1s { panic("the send took over a second") }
    if entered != expected { panic("the trip across the grid is wrong") }
  }
}

fn check_close(found: F64, expected: F64, what: Str, within: F64 = 1e-9) {
  if not is_close(found, expected, within) { panic("{what} is {found}, not {expected}") }
}

fn main() {
  bits = 62
  _ = build_and_walk("a grid of 90,000", uneven_shares(90_000, 6), grid(300, has_diagonals: true))
  _ = build_and_walk("a ring of 100,000", uneven_shares(100_000, bits), ring(100_000))
  _ = build_and_walk("a wheel of 100,000", uneven_shares(100_000, bits), wheel(100_000))
  _ = build_and_walk("all pairs of 500", uneven_shares(500, bits), all_pairs(500))

  shares = uneven_shares(900, bits)
  check_return_times(shares, build_and_walk("a grid of 900", shares, grid(30, has_diagonals: true)))
  check_too_many_places("a corridor of 10,001", 10_001, corridor(10_001))
  check_too_many_places("a grid of 40,000", 40_000, grid(200, has_diagonals: false))
  check_too_many_states()
  check_turning_back_at_a_hub(300_000)
  check_corridor_with_momentum(700)
  check_trip_across_a_grid()
}

import wander { MomentumWalk, Row, Tuning, Walk }
import ../test/helpers { is_close, shown_row }
import ./fractions { Ratio, exact, ratio, total }
import ./maps { Sample, Sketch, lettered, named, scattered }

test "in a corridor, a walker only turns back at the ends" {
  walk = lettered([1, 1, 1, 1, 1], "ab bc cd de").build()
  expect shown_row(walk.with_momentum(100), "b", "a") == "b -> c 1"
  expect shown_row(walk.with_momentum(100), "a", "b") == "a -> a 1/2, b 1/2"
  expect shown_row(walk.with_momentum(), "b", "a") == "b -> a 1/20, c 19/20"
  expect shown_row(walk.with_momentum(0), "b", "a") == "b -> a 1/2, c 1/2"
}

test "the busier side of a corridor has to turn some walkers back" {
  walk = lettered([1, 3, 2], "ab bc").build(:untuned).with_momentum(100)
  expect shown_row(walk, "b", "a") == "b -> b 1/2, c 1/2"
  expect shown_row(walk, "b", "c") == "b -> a 1/4, b 1/2, c 1/4"
}

test "a loop that has a direction keeps its traffic" {
  // These are the hall, the lab and the store.
  walk = lettered([3, 2, 2], "ab bc ca").build().with_momentum(100)
  expect shown_row(walk, "a", "b") == "a -> c 1"
  expect shown_row(walk, "b", "a") == "b -> a 8/15, c 7/15"
  expect shown_row(walk, "c", "a") == "c -> a 8/9, b 1/9"
}

test "a hub's ways on are equally likely if they have the same traffic" {
  even = lettered([1, 1, 1, 1, 4], "ea eb ec ed").build().with_momentum(100)
  expect shown_row(even, "e", "a") == "e -> b 1/3, c 1/3, d 1/3"
  expect shown_row(even, "a", "e") == "a -> e 1"

  uneven = lettered([2, 1, 1, 4], "da db dc").build().with_momentum(100)
  expect shown_row(uneven, "d", "a") == "d -> a 1/4, b 3/8, c 3/8"
  expect shown_row(uneven, "d", "b") == "d -> a 3/4, c 1/4"
}

test "where their traffic differs, the order of the places decides which way on gains" {
  (names, row) = each(("h a b c", "h -> b 3/5, c 2/5"), ("h a c b", "h -> c 3/5, b 2/5"))
  walk = named(names, [5, 1, 2, 2], "ha hb hc").build().with_momentum(100)
  expect shown_row(walk, "h", "a") == row
}

test "a walker that's at or came from a place with no share follows the table" {
  walk = lettered([1, 1, 1, 1, 1, 0], "ab bc cd de fc").build().with_momentum(100)
  expect shown_row(walk, "c", "f") == "c -> b 1/2, d 1/2"
  expect shown_row(walk, "f", "c") == "f -> c 1"
}

test "a row is only given for two places that a move joins" {
  walk = lettered([1, 1, 1, 1, 1, 0], "ab bc cd de fc cc").build().with_momentum(100)
  expect walk.row("c", "a") fails problem
    and problem == :no_move("a", "c")
    and "{problem}" == "there's no move from a to c"
  expect walk.row("c", "c") fails :no_move("c", "c")
  expect walk.row("f", "a") fails :no_move("a", "f")
  expect walk.row("y", "z") fails :unknown_place("y")
  expect walk.row("c", "z") fails :unknown_place("z")
}

test "a momentum is from 0 to 100" {
  walk = lettered([1, Int.max_value()], "ab").build()
  momentum = each(101, -1, Int.max_value(), Int.min_value())
  expect walk.with_momentum(momentum) fails problem
    and problem == :bad_momentum(momentum)
    and "{problem}" == "the momentum is {momentum}, but has to be from 0 to 100"
}

test "a share times the most neighbors may be up to 5 * 10^15" {
  limit = 5_000_000_000_000_000 / 3
  sample = lettered([limit, 1, limit - 1, limit, 0], "ab bc cd da ac ae")
  expect_rules(sample, each(Tuning.all), 99)

  over = lettered([limit, 1, limit + 1, limit + 2, 0], "ab bc cd da ac ae").build()
  expect over.with_momentum(0) fails problem
    and problem == :share_too_large("c", limit)
    and "{problem}"
      == "the share of c is too large for momentum, whose limit on this map is {limit}"

  expect_rules(lettered([5_000_000_000_000_000, 5_000_000_000_000_000], "ab"), :loops, 99)
}

fn chance_in(row: Row, to: Str) -> Ratio {
  exit = row.exits.first_where(exit => exit.to == to) else return ratio(0)
  exact(exit.chance)
}

// A move, as it's seen from one of its ends.
data Side { name: Text, arriving: Ratio, leaving: Ratio }

fn sides(sample: Sample, walk: Walk, at: Str, share: Int) -> List<Side> {
  sample.places
    .filter(other => other.name != at and other.share > 0 and sample.allows(at, other.name))
    .map(other => Side {
      name: other.name,
      arriving: ratio(other.share).times(exact(walk.chance(other.name, at))),
      leaving: ratio(share).times(exact(walk.chance(at, other.name))),
    })
}

// Checks what README.md says of a momentum of 100, for one place: each row adds up to one, stands
// still as the table does and makes no way on less likely, each move keeps its traffic, and walkers
// turn back as seldom as that allows.
fn expect_full_momentum(walk: MomentumWalk, table: Row, share: Int, sides: [Side]) {
  at = table.place
  rows = sides.map(side => walk.row(at, side.name))
  moving = total(sides.map(side => side.leaving))
  traffic = sides.flat_map(side => [side.arriving, side.leaving])
  is_even = traffic.all(amount => amount.equals(traffic[0]))

  for slot, side in sides {
    row = rows[slot]
    expect total(row.exits.map(exit => exact(exit.chance))).equals(ratio(1))
    expect chance_in(row, at).equals(chance_in(table, at))
    ways_on = table.exits.filter(exit => exit.to != at and exit.to != side.name)
    for exit in ways_on {
      expect not chance_in(row, exit.to).is_under(exact(exit.chance))
      if is_even {
        expect chance_in(row, exit.to).equals(chance_in(row, ways_on[0].to))
      }
    }

    // Walkers stay for `share / moving` steps, so all the traffic here is scaled by the inverse.
    flows = List.filled_by(sides.size, k => sides[k].arriving.times(chance_in(rows[k], side.name)))
    expect total(flows).times(ratio(share)).equals(side.leaving.times(moving))

    // The traffic that comes from this side can only go on where there's room, since each move
    // keeps its traffic and no way on gets less likely. Each other side has its leaving traffic,
    // less the table's part of what comes from the third sides.
    room = total(sides.filter(other => other.name != side.name).map(other => {
      from_third_sides = moving.minus(side.arriving).minus(other.arriving)
      other.leaving.times(moving.minus(from_third_sides))
    }))

    excess = side.arriving.times(moving).minus(room)
    expect flows[slot].times(ratio(share))
      .equals(if excess.is_under(ratio(0)) { ratio(0) } else { excess })
  }
}

fn expect_rules(sample: Sample, tuning: Tuning, momentum: Int) {
  walk = sample.build(tuning)
  (full, partial) = (walk.with_momentum(100), walk.with_momentum(momentum))
  for number, table in walk.table() {
    (at, share) = (table.place, sample.places[number].share)
    if share > 0 {
      expect_full_momentum(full, table, share, sides(sample, walk, at, share))
    }

    for from in sample.places.filter(from => from.name != at and sample.allows(at, from.name)) {
      (row, full_row) = (partial.row(at, from.name), full.row(at, from.name))
      if share == 0 or from.share == 0 { expect row == table and full_row == table }

      kept = table.exits.filter(exit => chance_in(row, exit.to).top.sign() > 0)
      expect row.place == at and row.exits.map(exit => exit.to) == kept.map(exit => exit.to)
      for exit in table.exits {
        mixed = chance_in(full_row, exit.to)
          .times(ratio(momentum, 100))
          .plus(exact(exit.chance).times(ratio(100 - momentum, 100)))
        expect chance_in(row, exit.to).equals(mixed)
      }
    }
  }
}

test "the chances keep the rules of momentum" (sketch: Sketch, tuning: Tuning, momentum: u8) {
  expect_rules(sketch.sample().within_momentum_limit(), tuning, momentum % 101)
}

test "the rules hold on maps of 12 places, from sparse to dense" {
  expect_rules(scattered(12, each(3, 15, 150), each(1, 3, 1_000_000), each(0..3)), :loops, 90)
}

test "the part of all steps that turn back" {
  corridor = lettered([1, 1, 1, 1, 1], "ab bc cd de").build()
  expect is_close(corridor.with_momentum(100).turning_back(), 0.2)
  expect is_close(corridor.with_momentum().turning_back(), 0.23)
  expect is_close(corridor.with_momentum(0).turning_back(), 0.5)

  uneven = lettered([1, 3, 2], "ab bc").build(:untuned)
  expect is_close(uneven.with_momentum(100).turning_back(), 1.0 / 3.0)
  triangle = lettered([3, 2, 2], "ab bc ca").build()
  expect is_close(triangle.with_momentum(100).turning_back(), 2.0 / 7.0)

  ring = lettered([1, 1, 1, 1, 1, 1], "ab bc cd de ef fa").build(:untuned)
  expect ring.with_momentum(100).turning_back() == 0.0
  expect lettered([1, 0], "ab").build().with_momentum().turning_back() == 0.0
}

test "that part is the rows' own, weighted by traffic" (sketch: Sketch, tuning: Tuning, seed: u8) {
  sample = sketch.sample().within_momentum_limit()
  plain = sample.build(tuning)
  walk = plain.with_momentum(each(100, seed % 100))
  var turning = ratio(0)
  for place in sample.places.filter(place => place.share > 0) {
    arrivals = sides(sample, plain, place.name, place.share)
    if arrivals.is_empty() { continue }

    moving = total(arrivals.map(side => side.arriving))
    back = arrivals.map(
      side => side.arriving.times(chance_in(walk.row(place.name, side.name), side.name))
    )
    stay_length = ratio(place.share).divided_by(moving)
    turning = turning.plus(total(back).times(stay_length))
  }

  part = turning.times(ratio(1, sample.places.sum(place => place.share)))
  expect is_close(walk.turning_back(), part.to_float())
}

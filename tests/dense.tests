import codec
import random
import sha256
import wander { Walk }
import ../test/helpers { path, shown_table }
import ./maps { crowded, slides }

// Sums up the table and some seeded steps. Callers rely on those staying the same wherever no place
// has over 30 neighbors with a share, so the fingerprints below mustn't be updated.
fn fingerprint(walk: Walk) -> Text {
  lines = shown_table(walk) + [path(walk.walker("0", seed: 1), 100, "\n")]
  codec.hex(sha256.sha256(lines.join("\n"))[..8])
}

// Every fourth slide has a share of 5, and the rest have 1.
fn display(size: Size) -> Walk {
  slides(List.filled_by(size, at => at % 4), [5, 1, 1, 1]).build()
}

test "slides with 30 neighbors each keep their table and steps" {
  walk = display(40)
  expect "{walk.lingering()}" == "9/32"
  expect fingerprint(walk) == "486fd9737bb129a6"
}

// Returns the chance that each slide with a share of 5 stands still.
fn stays_of_large_shares(walk: Walk) -> Text {
  rows = walk.table()
  List.filled_by(rows.size / 4, at => "{walk.chance("{4 * at}", "{4 * at}")}").join(" ")
}

test "slides that look alike can be left lingering very differently, on a small map too" {
  walk = display(44)
  expect "{walk.lingering()}" == "9/32"
  expect stays_of_large_shares(walk) == "0 0 0 0 3/20 4/5 4/5 4/5 4/5 4/5 4/5"
  expect path(walk.walker("0", seed: 1), 8, " ") == "33 12 29 8 39 32 27 28"

  expect stays_of_large_shares(display(8)) == "1/10 4/5"
}

test "neighbors with no share don't count toward the 30" {
  var sample = slides(List.filled_by(80, at => at % 8), [2, 1, 1, 1, 0, 0, 0, 0])
  var rng = random.new(1)
  rng.shuffle(edit sample.moves)
  sample.moves.truncate(2600)
  expect fingerprint(sample.build()) == "2102c448ae646889"
}

test "a dense map gives the same walk each time" {
  sample = crowded(1000, 1)
  expect fingerprint(sample.build()) == fingerprint(sample.build())
}

// The last two slides both linger. One is beside kinds 0 and 1, and the other beside kinds 0 and 2,
// so that it can only draw on the moves within kind 0.
test "a crowded place leaves the moves that another one needs" {
  kinds = List.filled(20, 0) + List.filled(20, 1) + List.filled(30, 2) + [3, 4]
  joined = [(0, 0), (0, 1), (1, 1), (0, 3), (1, 3), (0, 4), (2, 4)]
  var sample = slides(kinds, [100, 100, 100, 1860, 4720])
  sample.moves.clear()
  for a in 0..kinds.size {
    for b in a + 1..kinds.size {
      if joined.has((kinds[a], kinds[b])) { sample.moves.push(("{a}", "{b}")) }
    }
  }

  // The last slide should get all that those moves have, beyond an eighth of their untuned 1/50.
  (before, after) = (sample.build(:moves), sample.build(:detours))
  var stays = 4720.0 * before.chance("71", "71").to_float()
  for a in 0..20 {
    for b in 0..20 {
      if a != b {
        stays -= 100.0 * (before.chance("{a}", "{b}").to_float() - 1.0 / 400.0)
      }
    }
  }

  expect (4720.0 * after.chance("71", "71").to_float() - stays).abs() < 1e-9
  expect before.chance("70", "70").numerator > 0 and after.chance("70", "70").numerator == 0
}

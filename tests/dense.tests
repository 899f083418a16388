import codec
import random
import sha256
import wander { Walk }
import ./maps { slides }

// Sums up the table and some seeded steps. Callers rely on those staying the same wherever no place
// has over 30 neighbors with a share, so the fingerprints below mustn't be updated.
fn fingerprint(walk: Walk) -> Text {
  var walker = walk.walker("0", seed: 1)
  lines = walk.table().map(row => "{row}") + List.filled_by(100, _ => walker.step())
  codec.hex(sha256.sha256(lines.join("\n"))[..8])
}

test "slides with 30 neighbors each keep their table and steps" {
  walk = slides(List.filled_by(40, at => at % 4), [5, 1, 1, 1]).build()
  expect "{walk.lingering()}" == "9/32"
  expect fingerprint(walk) == "486fd9737bb129a6"
}

test "neighbors with no share don't count toward the 30" {
  var sample = slides(List.filled_by(80, at => at % 8), [2, 1, 1, 1, 0, 0, 0, 0])
  var rng = random.new(1)
  rng.shuffle(edit sample.moves)
  sample.moves.truncate(2600)
  expect fingerprint(sample.build()) == "2102c448ae646889"
}

// Tickets for the tests of each stage of tuning.

import ../tests/maps { Sample }
import ./layout { Layout }
import ./tickets { Tickets }

pub fn untuned(sample: Sample) -> Tickets {
  moves = sample.moves.map(move => (move.0[..], move.1[..]))
  Tickets.metropolis(Layout.new(sample.places, moves))
}

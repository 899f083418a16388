// Maps for the tests to walk on.

import random
import wander { Place, Tuning, Walk }

pub data Sample { places: List<Place>, moves: List<(Text, Text)> }

// Names the places "a", "b" and so on. The moves are pairs of letters, as in "ab bc".
pub fn lettered(shares: [Int], moves: Str) -> Sample {
  Sample {
    places: List.filled_by(shares.size, at => Place { name: letter(at), share: shares[at] }),
    moves: moves.words().map(pair => (copy pair[..1], copy pair[1..])),
  }
}

// Gives the places in the order of these names, with a share for each.
pub fn named(names: Str, shares: [Int], moves: Str) -> Sample {
  var sample = lettered(shares, moves)
  for at, name in names.words().list() { sample.places[at].name = name }
  sample
}

fn letter(number: Size) -> Text { "abcdefghijklmnopqrstuvwxyz"[number..number + 1] }

pub fn Sample.build(self, tuning: Tuning = :loops) -> Walk {
  wander.build(@places, @moves.map(move => (move.0[..], move.1[..])), tuning)
}

pub fn Sample.allows(self, from: Str, to: Str) -> Bool {
  from == to or @moves.any(((a, b)) => (a == from and b == to) or (a == to and b == from))
}

pub type Share = small(SmallShare) | any_size(AnyShare)
pub type SmallShare = Int where 1 <= it <= 6
pub type AnyShare = Int where it >= 1
pub type Few = Int where 0 <= it <= 2

// A generated place, with a move to one that's before it.
pub data Sprout { share: Share, parent: u8 }
pub type Sprouts = List<Sprout> where 1 <= it.size <= 9

// Any small map that can be built: a tree of places with shares, some places with none, and any
// other moves, which may repeat or go nowhere.
pub data Sketch { sprouts: Sprouts, without_share: Few, other_moves: List<(u8, u8)> }

pub fn Sketch.sample(self) -> Sample {
  var shares = @sprouts.map(sprout => match sprout.share {
    :small(share) => Int(share)
    :any_size(share) => Int(share)
  })

  shares.grow_by(@without_share, 0)
  var sample = lettered(shares, "")
  for at in 1..@sprouts.size {
    sample.moves.push((letter(at), letter(@sprouts[at].parent % at)))
  }

  for (a, b) in @other_moves {
    sample.moves.push((letter(a % shares.size), letter(b % shares.size)))
  }

  // Places with no share come first as well as last.
  if @other_moves.size % 2 == 1 { sample.places.reverse() }
  sample
}

// Returns a map with about `extra` more moves than a tree has. Tuning has more to do on these than
// on most sketches.
pub fn scattered(size: Size, extra: Size, largest_share: Int, seed: Int) -> Sample {
  var rng = random.new(seed)
  var sample = lettered(List.filled_by(size, _ => 1 + rng.below(largest_share)), "")
  for at in 1..size { sample.moves.push((letter(at), letter(rng.below(at)))) }
  for _ in 0..extra {
    sample.moves.push((letter(rng.below(size)), letter(rng.below(size))))
  }

  sample
}

// Cuts the shares that momentum might refuse, on a map where up to ten places have one.
pub fn Sample.within_momentum_limit(take self) -> Sample {
  for edit place in @places { place.share = min(place.share, 5_000_000_000_000_000 / 9) }

  self
}

// Adds places with no share, and enough moves from them for long ways out, rings and dead ends.
pub fn Sample.with_outskirts(take self, count: Size, seed: Int) -> Sample {
  var rng = random.new(seed)
  first = @places.size
  for at in first..first + count { @places.push(Place { name: letter(at), share: 0 }) }
  for _ in 0..count + count / 2 {
    to = if rng.below(5) == 0 { rng.below(first) } else { first + rng.below(count) }
    @moves.push((letter(first + rng.below(count)), letter(to)))
  }

  rng.shuffle(edit @places)
  self
}

// Names the slides by their numbers. Any slide may follow one of another kind, and each has the
// share of its kind.
pub fn slides(kinds: [Int], shares: [Int]) -> Sample {
  var sample = Sample { places: [], moves: [] }
  for a, kind in kinds {
    sample.places.push(Place { name: "{a}", share: shares[kind] })
    for b in a + 1..kinds.size {
      if kinds[b] != kind { sample.moves.push(("{a}", "{b}")) }
    }
  }

  sample
}

// Returns a map of a few kinds of place, of which many have over 30 neighbors and some have fewer.
// The first kind has larger shares, so it's left lingering.
pub fn crowded(largest_share: Int, seed: Int) -> Sample {
  var rng = random.new(seed), sample = Sample { places: [], moves: [] }
  (size, kind_count, ratio) = (56 + rng.below(16), 3 + rng.below(3), 2 + rng.below(4))
  for a in 0..size {
    most = if a % kind_count == 0 { largest_share } else { largest_share / ratio }
    sample.places.push(Place { name: "{a}", share: most - rng.below(most.ceil_div(2)) })
    percent = 50 + rng.below(51)
    for b in a + 1..size {
      if b == a + 1 or (a % kind_count != b % kind_count and rng.below(100) < percent) {
        sample.moves.push(("{a}", "{b}"))
      }
    }
  }

  sample
}

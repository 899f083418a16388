// Large maps for the scripts here, whose places are named by their numbers.

import wander { Place, Tuning, Walk }

pub type Moves = List<(Int, Int)>

pub fn build(shares: [Int], moves: Moves, tuning: Tuning = :loops) -> Walk {
  places = named_places(shares)
  wander.build(places, named_moves(moves, places), tuning)
}

pub fn named_places(shares: [Int]) -> List<Place> {
  List.filled_by(shares.size, at => Place { name: "{at}", share: shares[at] })
}

pub fn named_moves(moves: Moves, places: [Place]) -> List<(Str, Str)> {
  from places

  moves.map(((a, b)) => (places[a].name[..], places[b].name[..]))
}

pub fn corridor(size: Int) -> Moves { List.filled_by(size - 1, at => (Int(at), at + 1)) }

pub fn ring(size: Int) -> Moves { List.filled_by(size, at => (Int(at), (at + 1) % size)) }

// The hub is place 0.
pub fn star(leaves: Int) -> Moves { List.filled_by(leaves, at => (0, at + 1)) }

// The hub is the last place.
pub fn wheel(size: Int) -> Moves {
  ring(size - 1) + List.filled_by(size - 1, at => (size - 1, Int(at)))
}

// A square, numbered by rows. Diagonals split each cell in two, which makes loops of three.
pub fn grid(width: Int, has_diagonals: Bool) -> Moves {
  var moves = Moves()
  for at in 0..width * width {
    has_right = at % width < width - 1
    has_below = at / width < width - 1
    if has_right { moves.push((at, at + 1)) }
    if has_below { moves.push((at, at + width)) }
    if has_diagonals and has_right and has_below { moves.push((at, at + width + 1)) }
  }

  moves
}

// Each move has its higher number first, unlike those of `moves_where`.
pub fn all_pairs(size: Int) -> Moves {
  var moves = Moves()
  for a in 0..size {
    for b in 0..a { moves.push((a, b)) }
  }

  moves
}

pub fn moves_where(size: Int, is_joined: fn(Int, Int) -> Bool) -> Moves {
  var moves = Moves()
  for a in 0..size {
    for b in a + 1..size {
      if is_joined(a, b) { moves.push((a, b)) }
    }
  }

  moves
}

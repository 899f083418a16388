// The caller's places and moves, checked and numbered. The rest of the package knows a place by its
// number, which is its position in the caller's list.

import ./groups { are_the_groups, is_connected }
import ./problem { Problem }

// A place gets `share` steps out of every so many as all the shares add up to.
pub data Place { name: Text, share: Int }

pub type Layout {
  pub readonly places: List<Place>,
  // Each move is here once, with its lower number first.
  pub readonly moves: Set<(Size, Size)>,
  numbers: Map<Text, Size>,
}
  claim every place in @places { place.share >= 0 }
  claim any place in @places { place.share > 0 }
  claim every move in @moves { move.0 < move.1 < @places.size }
  claim is_index_of(@numbers, @places)

// Each name leads to its own place's number, and there are no other names.
spec fn is_index_of(numbers: Map<Text, Size>, places: [Place]) -> Bool {
  (every name, number in numbers { number < places.size and places[number].name == name })
    and (every number, place in places { numbers.get(place.name) == number })
}

// The caller listed a move between these two places, in either order.
pub spec fn is_listed(moves: [(Str, Str)], a: Str, b: Str) -> Bool {
  any move in moves {
    (move.0 == a and move.1 == b) or (move.0 == b and move.1 == a)
  }
}

// The layout has every move that the caller listed between two different places, and no others.
pub spec fn Layout.has_just(self, moves: [(Str, Str)]) -> Bool {
  (every move in @moves { is_listed(moves, @places[move.0].name, @places[move.1].name) })
    and every move in moves { is_numbered(move, @numbers, @moves) }
}

spec fn is_numbered(
  move: (Str, Str),
  numbers: Map<Text, Size>,
  numbered: Set<(Size, Size)>,
) -> Bool {
  numbers.get(move.0) is some(a)
    and numbers.get(move.1) is some(b)
    and (a == b or numbered.has((min(a, b), max(a, b))))
}

spec fn is_numbered_as(move: (Str, Str), numbers: Map<Text, Size>, pair: (Size, Size)) -> Bool {
  numbers.get(move.0) is some(a)
    and numbers.get(move.1) is some(b)
    and pair == (min(a, b), max(a, b))
}

// The names are all different, no share is negative and some are positive, and each move is between
// two of the places.
pub spec fn is_well_formed(places: [Place], moves: [(Str, Str)]) -> Bool {
  are_distinct_places(places)
    and (any place in places { place.share > 0 })
    and every move in moves { has_place(places, move.0) and has_place(places, move.1) }
}

spec fn are_distinct_places(places: [Place]) -> Bool {
  every at, place in places {
    place.share >= 0 and every earlier in 0..at { places[earlier].name != place.name }
  }
}

pub spec fn has_place(places: [Place], name: Str) -> Bool {
  any place in places { place.name == name }
}

pub fn Layout.new(places: [Place], moves: [(Str, Str)]) -> Layout fails Problem {
  claim succeeds == (is_well_formed(places, moves) and is_connected(places, moves))
  claim if succeeds { result.places == places and result.has_just(moves) }
  claim if fails and is_well_formed(places, moves) { fails :cut_off(_) }
  claim if fails :cut_off(found) { found.size > 1 and are_the_groups(found, places, moves) }

  layout = Layout.numbered(places, moves)
  found = groups.find(layout, proof_only(moves))
  if found.size > 1 { fail :cut_off(found) }
  layout
}

fn Layout.numbered(places: [Place], moves: [(Str, Str)]) -> Layout fails Problem {
  claim succeeds == is_well_formed(places, moves)
  claim if succeeds { identical(result.places, places) and result.has_just(moves) }
  claim never fails :cut_off(_)

  numbers = number_places(places)
  if not places.any(place => place.share > 0) { fail :no_shares }
  Layout { places: copy places, moves: number_moves(moves, numbers), numbers }
}

fn number_places(places: [Place]) -> Map<Text, Size> fails Problem {
  claim succeeds == are_distinct_places(places)
  claim never fails :cut_off(_)
  claim if succeeds {
    is_index_of(result, places) and every place in places { place.share >= 0 }
  }

  var numbers = Map<Text, Size>()
  for number, place in places {
    if numbers.has(place.name) { fail :repeated_place(place.name) }
    if place.share < 0 { fail :negative_share(place.name) }
    numbers[place.name] = number
  }

  numbers
}

fn number_moves(moves: [(Str, Str)], numbers: Map<Text, Size>) -> Set<(Size, Size)> fails Problem {
  claim succeeds == every move in moves { numbers.has(move.0) and numbers.has(move.1) }
  claim never fails :cut_off(_)
  claim if succeeds {
    every move in moves { is_numbered(move, numbers, result) }
  }

  claim if succeeds {
    every pair in result {
      pair.0 < pair.1 and any move in moves { is_numbered_as(move, numbers, pair) }
    }
  }

  var numbered = Set<(Size, Size)>()
  for (first, second) in moves {
    a = numbers.get(first) else fail :unknown_place(first)
    b = numbers.get(second) else fail :unknown_place(second)

    // Standing still is always allowed, so a move from a place to itself adds nothing.
    if a != b { numbered.add((min(a, b), max(a, b))) }
  }

  numbered
}

pub fn Layout.number_of(self, name: Str) -> Size fails Problem {
  claim fails == not has_place(@places, name)
  claim if succeeds { result < @places.size and @places[result].name == name }
  claim every number, place in @places {
    if place.name == name { succeeds and result == number }
  }

  @numbers.get(name) else fail :unknown_place(name)
}

pub fn Layout.has_share(self, place: Size) -> Bool {
  require place < @places.size

  @places[place].share > 0
}

pub fn Layout.has_move(self, a: Size, b: Size) -> Bool { @moves.has((min(a, b), max(a, b))) }

// Each place's list has just the places that a move joins to it.
pub spec fn Layout.has_neighbors(self, lists: [List<Size>]) -> Bool {
  lists.size == @places.size
    and (every place, neighbors in lists {
      every neighbor in neighbors { neighbor < @places.size and @has_move(place, neighbor) }
    })
    and every move in @moves { lists[move.0].has(move.1) and lists[move.1].has(move.0) }
}

// Returns each place's neighbors, whether or not they have a share. Its *open* neighbors are just
// those that an open move joins to it.
pub fn Layout.neighbors(self) -> List<List<Size>> {
  claim @has_neighbors(result)

  var lists = List.filled(@places.size, List<Size>())
  for (a, b) in @moves {
    lists[a].push(b)
    lists[b].push(a)
  }

  lists
}

// A move is open if both its ends have a share. A walk that keeps the shares uses no others.
pub fn Layout.is_open(self, a: Size, b: Size) -> Bool {
  @has_move(a, b) and @has_share(a) and @has_share(b)
}

// The list has each open move once, with its lower number first.
pub spec fn Layout.has_open_moves(self, list: [(Size, Size)]) -> Bool {
  (every move in list { move.0 < move.1 and @is_open(move.0, move.1) })
    and (every move in @moves {
      if @is_open(move.0, move.1) { list.has(move) }
    })
    and list.all_distinct(move => move)
}

pub fn Layout.open_moves(self) -> List<(Size, Size)> {
  claim @has_open_moves(result)

  @moves.keys().filter(((a, b)) => @is_open(a, b))
}

// The same as `is_open`, for any numbers.
pub spec fn Layout.are_open_neighbors(self, a: Int, b: Int) -> Bool {
  0 <= a < @places.size and 0 <= b < @places.size and @is_open(a, b)
}

pub spec fn Layout.open_neighbor_count(self, place: Size) -> Int {
  range_list(0, @places.size).count(other => @are_open_neighbors(place, other))
}

pub spec fn Layout.has_most_open_neighbors(self, count: Int) -> Bool {
  (every place in 0..@places.size { @open_neighbor_count(place) <= count })
    and any place in 0..@places.size { @open_neighbor_count(place) == count }
}

pub spec fn is_end(move: (Size, Size), place: Int) -> Bool { move.0 == place or move.1 == place }

// Returns how many of these moves each place is an end of.
pub fn Layout.moves_at_each_place(self, moves: [(Size, Size)]) -> List<Int> {
  proved require every move in moves { move.0 < move.1 < @places.size }
  claim result.size == @places.size
  claim every place, count in result { count == moves.count(move => is_end(move, place)) }

  var counts = List.filled(@places.size, 0)
  for (a, b) in moves {
    counts[a] += 1
    counts[b] += 1
  }

  counts
}

pub proof fn Layout.counts_open_neighbors(self, moves: [(Size, Size)], place: Size) {
  require @has_open_moves(moves), place < @places.size
  claim @open_neighbor_count(place) == moves.count(move => is_end(move, place))

  ends_are_neighbors(moves, @places.size, place)
  count_same(
    range_list(0, @places.size),
    other => is_among(moves, place, other),
    other => @are_open_neighbors(place, other),
  )
}

spec fn is_among(moves: [(Size, Size)], a: Int, b: Int) -> Bool {
  any move in moves { move.0 == min(a, b) and move.1 == max(a, b) }
}

proof fn ends_are_neighbors(moves: [(Size, Size)], size: Size, place: Size) {
  require moves.all_distinct(move => move), every move in moves { move.0 < move.1 < size }
  claim moves.count(move => is_end(move, place))
    == range_list(0, size).count(other => is_among(moves, place, other))

  if moves.last() is some(last) {
    earlier = moves[..moves.size - 1]
    ends_are_neighbors(earlier, size, place)
    far_end = if last.0 == place { last.1 } else { last.0 }
    count_differs_at(
      range_list(0, size),
      far_end,
      other => is_among(earlier, place, other),
      other => is_among(moves, place, other),
    )
  }
}

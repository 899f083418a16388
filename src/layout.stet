// The caller's places and moves, checked and numbered. The rest of the package knows a place by its
// number, which is its position in the caller's list.

import graph { Graph }

// A place gets `share` steps out of every so many as all the shares add up to.
pub data Place { name: Text, share: Int }

pub type Problem =
  | repeated_place(Text)
  | negative_share(Text)
  | unknown_place(Text)
  | no_shares
  | cut_off(List<List<Text>>)
  | stranded(Text)

Problem is Shown {
  fn text(self) -> Text {
    match self {
      :repeated_place(name) => "the place {name} is listed twice"
      :negative_share(name) => "the place {name} has a negative share"
      :unknown_place(name) => "there's no place named {name}"
      :no_shares => "no place has a positive share"
      :cut_off(groups) => {
        listed = groups.map(group => "({group.join(", ")})").join(", ")
        "these groups of places are cut off from each other: {listed}"
      }
      :stranded(name) => "no place with a share can be reached from {name}"
    }
  }
}

pub type Layout {
  pub readonly places: List<Place>,
  // Each move is here once, with its lower number first.
  pub readonly moves: Set<(Size, Size)>,
  numbers: Map<Text, Size>,
}
  claim every place in @places { place.share >= 0 }
  claim every move in @moves { move.0 < move.1 < @places.size }
  claim is_index_of(@numbers, @places)

// Each name leads to its own place's number, and there are no other names.
spec fn is_index_of(numbers: Map<Text, Size>, places: [Place]) -> Bool {
  (every name, number in numbers { number < places.size and places[number].name == name })
    and (every number, place in places { numbers.get(place.name) == number })
}

// The caller listed a move between these two places, in either order.
pub spec fn is_listed(moves: [(Str, Str)], a: Str, b: Str) -> Bool {
  any move in moves {
    (move.0 == a and move.1 == b) or (move.0 == b and move.1 == a)
  }
}

// The layout has every move that the caller listed between two different places, and no others.
pub spec fn Layout.has_just(self, moves: [(Str, Str)]) -> Bool {
  (every move in @moves { is_listed(moves, @places[move.0].name, @places[move.1].name) })
    and every move in moves { is_numbered(move, @numbers, @moves) }
}

spec fn is_numbered(
  move: (Str, Str),
  numbers: Map<Text, Size>,
  numbered: Set<(Size, Size)>,
) -> Bool {
  numbers.get(move.0) is some(a)
    and numbers.get(move.1) is some(b)
    and (a == b or numbered.has((min(a, b), max(a, b))))
}

pub fn Layout.new(places: [Place], moves: [(Str, Str)]) -> Layout fails Problem {
  claim if succeeds { result.places == places and result.has_just(moves) }

  numbers = number_places(places)
  if not places.any(place => place.share > 0) { fail :no_shares }

  layout = Layout { places: copy places, moves: number_moves(moves, numbers), numbers }
  groups = layout.groups()
  if groups.size > 1 { fail :cut_off(groups) }
  layout
}

fn number_places(places: [Place]) -> Map<Text, Size> fails Problem {
  claim if succeeds {
    is_index_of(result, places) and every place in places { place.share >= 0 }
  }

  var numbers = Map<Text, Size>()
  for number, place in places {
    if numbers.has(place.name) { fail :repeated_place(place.name) }
    if place.share < 0 { fail :negative_share(place.name) }
    numbers[place.name] = number
  }

  numbers
}

fn number_moves(moves: [(Str, Str)], numbers: Map<Text, Size>) -> Set<(Size, Size)> fails Problem {
  var numbered = Set<(Size, Size)>()
  for (first, second) in moves {
    a = numbers.get(first) else fail :unknown_place(first)
    b = numbers.get(second) else fail :unknown_place(second)

    // Standing still is always allowed, so a move from a place to itself adds nothing.
    if a != b { numbered.add((min(a, b), max(a, b))) }
  }

  numbered
}

pub spec fn Layout.has_place(self, name: Str) -> Bool { @places.any(place => place.name == name) }

pub fn Layout.number_of(self, name: Str) -> Size fails Problem {
  claim fails == not @has_place(name)
  claim if succeeds { result < @places.size and @places[result].name == name }
  claim every number, place in @places {
    if place.name == name { succeeds and result == number }
  }

  @numbers.get(name) else fail :unknown_place(name)
}

pub fn Layout.has_share(self, place: Size) -> Bool { @places[place].share > 0 }

pub fn Layout.has_move(self, a: Size, b: Size) -> Bool { @moves.has((min(a, b), max(a, b))) }

// Returns each place's neighbors, whether or not they have a share.
pub fn Layout.neighbors(self) -> List<List<Size>> {
  claim result.size == @places.size
  claim every place, neighbors in result {
    every neighbor in neighbors { @has_move(place, neighbor) }
  }

  var lists = List.filled(@places.size, List<Size>())
  for (a, b) in @moves {
    lists[a].push(b)
    lists[b].push(a)
  }

  lists
}

// A move is open if both its ends have a share. A walk that keeps the shares uses no others.
pub fn Layout.is_open(self, a: Size, b: Size) -> Bool {
  @has_move(a, b) and @has_share(a) and @has_share(b)
}

pub fn Layout.open_moves(self) -> List<(Size, Size)> {
  claim every move in result { @is_open(move.0, move.1) }
  claim every move in @moves {
    if @is_open(move.0, move.1) { result.has(move) }
  }

  @moves.keys().filter(((a, b)) => @is_open(a, b))
}

// Returns how many of these moves each place is an end of.
pub fn Layout.moves_at_each_place(self, moves: [(Size, Size)]) -> List<Int> {
  var counts = List.filled(@places.size, 0)
  for (a, b) in moves {
    counts[a] += 1
    counts[b] += 1
  }

  counts
}

// Returns the names of the places that have a share, grouped by which can reach each other.
fn Layout.groups(self) -> List<List<Text>> {
  edges = @open_moves().map(((a, b)) => (Int(a), Int(b)))
  links = Graph.from_edges(@places.size, edges) else panic("over 2^30 places or moves")

  // A place with no share has no open move, so it's in a component of its own.
  links.connected_components()
    .to_lists()
    .filter(members => @has_share(members[0]))
    .map(members => members.map(member => @places[member].name))
}

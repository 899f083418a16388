import random

fn place(name: Str, share: Int = 1) -> Place { Place { name, share } }

test "bad places and moves are refused by name" {
  expect Layout.new([place("a"), place("a")], []) fails :repeated_place("a")
  expect Layout.new([place("a"), place("b", -1)], []) fails :negative_share("b")
  expect Layout.new([place("a")], [each(("a", "x"), ("x", "a"))]) fails :unknown_place("x")
  expect Layout.new([], []) fails :no_shares
  expect Layout.new([place("a", 0)], []) fails :no_shares
}

test "a move counts once, and standing still isn't a move" {
  layout = Layout.new([place("a"), place("b")], [("b", "a"), ("a", "b"), ("a", "a")])
  expect layout.moves.keys() == [(0, 1)]
}

test "a place with no share doesn't join two groups" {
  places = [place("a"), place("b"), place("gap", 0), place("c")]
  _ = Layout.new(places, [("a", "gap"), ("gap", "b"), ("c", "a")]) catch problem {
    expect problem == :cut_off([["a", "c"], ["b"]])
    expect "{problem}" == "these groups of places are cut off from each other: (a, c), (b)"
    return
  }

  panic("the groups weren't reported")
}

// Finds the groups by giving both ends of each move the lower of their labels, again and again.
fn plain_groups(places: [Place], moves: [(Int, Int)]) -> List<List<Text>> {
  var labels = List.filled_by(places.size, number => Int(number))
  for _ in places {
    for (a, b) in moves {
      if places[a].share == 0 or places[b].share == 0 { continue }
      lower = min(labels[a], labels[b])
      labels[a] = lower
      labels[b] = lower
    }
  }

  var groups = Map<Int, List<Text>>()
  for number, each_place in places {
    if each_place.share > 0 {
      groups.get_or_insert(labels[number], []).push(each_place.name)
    }
  }

  groups.values()
}

fn expect_groups(places: [Place], moves: [(Int, Int)]) {
  groups = plain_groups(places, moves)
  named = moves.map(((a, b)) => (places[a].name[..], places[b].name[..]))
  if groups.size == 1 {
    expect Layout.new(places, named).places == places
  } else {
    expect Layout.new(places, named) fails :cut_off(reported) and reported == groups
  }
}

test "the groups are right on every map of five places" {
  names = ["a", "b", "c", "d", "e"]
  pairs = [(0, 1), (0, 2), (0, 3), (0, 4), (1, 2), (1, 3), (1, 4), (2, 3), (2, 4), (3, 4)]

  for share_bits in 1..32 {
    places = List.filled_by(5, number => place(names[number], (share_bits >> number) & 1))
    for move_bits in 0..1024 {
      var moves = List<(Int, Int)>()
      for bit, pair in pairs {
        if (move_bits >> bit) & 1 == 1 { moves.push(pair) }
      }

      expect_groups(places, moves)
    }
  }
}

test "the groups are right on maps of 60 places" (seed: Int) {
  var rng = random.new(seed)
  places = List.filled_by(60, number => place("{number}", max(rng.below(12), Int(number == 59))))
  expect_groups(places, List.filled_by(each(30, 70, 250), _ => (rng.below(60), rng.below(60))))
}

import wander { Place, Problem, Tuning, Walker }
import ./maps { Sample, Sketch, lettered, scattered }

fn corridor() -> Sample { lettered([1, 1, 1, 1, 1], "ab bc cd de") }

// Adds places with no share, and moves that are written as for `lettered`.
fn Sample.beside(take self, names: Str, moves: Str) -> Sample {
  for name in names.words() { @places.push(Place { name, share: 0 }) }
  @moves.extend(lettered([], moves).moves)
  self
}

fn path(take walker: Walker, steps: Size) -> Text {
  var visited = ""
  for _ in 0..steps { visited.add(walker.step()) }
  visited
}

// Returns the places that a new walker enters when it's sent.
fn trip(sample: Sample, from: Str, to: Str, tuning: Tuning = :loops, seed: Int = 1) -> Text {
  var walker = sample.build(tuning).walker(from, seed)
  entered = walker.send_to(to)
  expect walker.place() == to
  entered.join(" ")
}

test "a walker is sent along a corridor, back, and to where it is" {
  var walker = corridor().build().walker("a", 1)
  expect walker.send_to("d") == ["b", "c", "d"] and walker.place() == "d"
  expect walker.send_to("b") == ["c", "b"] and walker.place() == "b"
  expect walker.send_to("b").is_empty() and walker.place() == "b"
}

test "trips between the demo's rooms are the same at every tuning" {
  shares = [("dock", 1), ("hall", 4), ("lab", 6), ("workshop", 4), ("store", 2), ("office", 3)]
  rooms = Sample {
    places: shares.map(((name, share)) => Place { name, share }),
    moves: [
      ("dock", "hall"),
      ("hall", "lab"),
      ("hall", "workshop"),
      ("hall", "office"),
      ("lab", "workshop"),
      ("workshop", "store"),
      ("store", "office"),
    ],
  }

  tuning = each(Tuning.all)
  expect trip(rooms, "dock", "store", tuning) == "hall workshop store"
  expect trip(rooms, "store", "dock", tuning) == "workshop hall dock"
  expect trip(rooms, "office", "lab", tuning) == "hall lab"
}

test "of equally short ways, each move goes to the place that was given first" {
  var ring = lettered([], each("ab bc cd de ef fa", "af fe ed dc cb ba", "de ba fe cd af bc"))
  ring.places = "a f b c e d".words().map(name => Place { name, share: 1 })
  expect trip(ring, "a", "d") == "f e d"
  expect trip(ring, "d", "a") == "c b a"
}

test "a send uses up no draws, and leaves a copy where it was" {
  walk = corridor().build()
  var walker = walk.walker("a", 7)
  before = copy walker
  _ = walker.send_to("d")
  expect path(walker, 100) == path(walk.walker("d", 7), 100)
  expect before.place() == "a"
}

test "a walker is sent from a place with no share" {
  expect trip(corridor().beside("z", "zc"), "z", "e") == "c d e"
}

test "a send that fails changes nothing" {
  var walker = corridor().beside("z", "zc").build().walker(each("a", "z"), 7)
  for _ in 0..each(0, 3) { _ = walker.step() }
  before = copy walker
  expect walker.send_to("z") fails :place_without_share("z")
  expect path(copy walker, 100) == path(copy before, 100)
  expect walker.send_to("q") fails :unknown_place("q")
  expect path(walker, 100) == path(before, 100)
}

expect "{Problem.place_without_share("z")}" == "a walker can't be sent to z, which has no share"

test "a trip takes no short cut through a place with no share" {
  expect trip(corridor().beside("z", "za ze"), "a", "e") == "b c d e"
  expect trip(corridor().beside("y z", "ya za ze"), "y", "e") == "a b c d e"
}

test "a trip leaves places with no share by the shortest way out that suits it best" {
  expect trip(corridor().beside("y z", "za zy ye"), "z", "e") == "a b c d e"

  between = corridor().beside("z", "za ze")
  expect trip(between, "z", "b") == "a b"
  expect trip(between, "z", "d") == "e d"
  expect trip(between, "z", "c") == "a b c"
}

// Adds a move to each of these ways, trying the places in the order that they were given.
// Only the first way to each place is kept, since any other would lose a tie to it.
fn longer_ways(sample: Sample, ways: [List<Place>]) -> List<List<Place>> {
  var longer = List<List<Place>>()
  for way in ways {
    last = way[way.size - 1]
    for next in sample.places {
      is_move = next != last and sample.allows(last.name, next.name)
      is_first = longer.all(other => other[way.size] != next)
      if is_move and is_first and (last.share == 0 or next.share > 0) { longer.push(way + [next]) }
    }
  }

  longer
}

// Tries ways of each length from the start, and returns the first that gets to each place. Once any
// way is out of the places with no share, those that aren't are dropped.
fn plain_trips(sample: Sample, start: Place) -> Map<Text, Text> {
  var trips = Map<Text, Text>(), ways: List<List<Place>> = [[start]]
  for moves in 0..sample.places.size {
    if ways.any(way => way[moves].share > 0) { ways.retain(way => way[moves].share > 0) }
    for way in ways {
      end = way[moves]
      if end.share > 0 and not trips.has(end.name) {
        trips[end.name] = way[1..].map(place => place.name).join(" ")
      }
    }

    ways = longer_ways(sample, ways)
  }

  trips
}

fn expect_plain_trips(sample: Sample, tuning: Tuning, seed: Int) {
  walk = sample.build(tuning)
  for start in sample.places {
    trips = plain_trips(sample, start)
    if trips.is_empty() {
      expect walk.walker(start.name, seed) fails :stranded(_)
      continue
    }

    for end in sample.places {
      var walker = walk.walker(start.name, seed)
      if end.share == 0 {
        expect walker.send_to(end.name) fails :place_without_share(name) and name == end.name
      } else {
        expect walker.send_to(end.name).join(" ") == trips[end.name] and walker.place() == end.name
      }
    }
  }
}

test "trips match a plain search on any small map" (sketch: Sketch, tuning: Tuning, seed: Int) {
  expect_plain_trips(sketch.sample(), tuning, seed)
}

test "trips match a plain search on maps with many places that have no share" (seed: Int) {
  expect_plain_trips(scattered(8, 2, 5, seed).with_outskirts(7, seed), :loops, seed)
}

import wander { MomentumWalker, Place, Problem, Tuning, Walk, Walker }
import ../test/helpers { Walking }
import ./maps { Sample, Sketch, lettered, named, scattered }

fn corridor() -> Sample { lettered([1, 1, 1, 1, 1], "ab bc cd de") }

// Adds places with no share, and moves that are written as for `lettered`.
fn Sample.beside(take self, names: Str, moves: Str) -> Sample {
  for name in names.words() { @places.push(Place { name, share: 0 }) }
  @moves.extend(lettered([], moves).moves)
  self
}

// Lets one test try a walker of either kind.
type Robot = plain(Walker) | steady(MomentumWalker)

fn robot(walk: Walk, momentum: Int?, start: Str, seed: Int = 1) -> Robot {
  percent = momentum else return :plain(walk.walker(start, seed))
  :steady(walk.with_momentum(percent).walker(start, seed))
}

fn each_momentum() -> Int? { each(none, 0, 90, 100) }

// Returns the places that it entered.
fn Robot.send_to(edit self, place: Str) -> Text {
  entered = match edit self {
    :plain(walker) => walker.send_to(place)
    :steady(walker) => walker.send_to(place)
  }

  expect @place() == place
  entered.join(" ")
}

fn Robot.place(self) -> Str {
  match self {
    :plain(walker) => walker.place()
    :steady(walker) => walker.place()
  }
}

Robot is Walking {
  fn take_step(edit self) -> Text {
    match edit self {
      :plain(walker) => walker.step()
      :steady(walker) => walker.step()
    }
  }
}

// Returns the places that a new walker enters when it's sent.
fn trip(sample: Sample, from: Str, to: Str, tuning: Tuning = :loops) -> Text {
  var walker = robot(sample.build(tuning), each_momentum(), from)
  walker.send_to(to)
}

test "a walker is sent along a corridor, back, and to where it is" {
  var walker = robot(corridor().build(), each_momentum(), "a")
  expect walker.send_to("d") == "b c d"
  expect walker.send_to("b") == "c b"
  expect walker.send_to("b") == ""
}

test "trips between the demo's rooms are the same at every tuning" {
  shares = [("dock", 1), ("hall", 4), ("lab", 6), ("workshop", 4), ("store", 2), ("office", 3)]
  rooms = Sample {
    places: shares.map(((name, share)) => Place { name, share }),
    moves: [
      ("dock", "hall"),
      ("hall", "lab"),
      ("hall", "workshop"),
      ("hall", "office"),
      ("lab", "workshop"),
      ("workshop", "store"),
      ("store", "office"),
    ],
  }

  tuning = each(Tuning.all)
  expect trip(rooms, "dock", "store", tuning) == "hall workshop store"
  expect trip(rooms, "store", "dock", tuning) == "workshop hall dock"
  expect trip(rooms, "office", "lab", tuning) == "hall lab"
}

test "of equally short ways, each move goes to the place that was given first" {
  var ring = lettered([], each("ab bc cd de ef fa", "af fe ed dc cb ba", "de ba fe cd af bc"))
  ring.places = "a f b c e d".words().map(name => Place { name, share: 1 })
  expect trip(ring, "a", "d") == "f e d"
  expect trip(ring, "d", "a") == "c b a"
}

test "the table breaks a tie by the order of the moves, and a send by that of the places" {
  (moves, way_out) = each(("ay ax zx zy", "y"), ("ax ay zx zy", "x"))
  sample = named("a x y z", [1, 0, 0, 0], moves)
  expect "{sample.build().table()[3]}" == "z -> {way_out} 1"
  expect trip(sample, "z", "a") == "x a"
}

test "a send uses up no draws, and leaves a copy where it was" {
  walk = corridor().build()
  var walker = robot(walk, none, "a", 7), fresh = robot(walk, none, "d", 7)
  before = copy walker
  _ = walker.send_to("d")
  expect walker.wander(100) == fresh.wander(100)
  expect before.place() == "a"
}

test "with momentum, a walker carries on from the trip's last move" (seed: Int) {
  walk = corridor().build()
  var onward = robot(walk, 100, "a", seed)
  expect onward.send_to("c") == "b c" and onward.send_to("c") == ""
  expect onward.wander(2) == "de"

  var back = robot(walk, 100, "e", seed)
  expect back.send_to("c") == "d c" and back.wander(2) == "ba"

  var turned = robot(walk, 100, "a", seed)
  expect turned.send_to("c") == "b c" and turned.send_to("a") == "b a"

  // A trip of one move came from its start.
  expect turned.send_to("d") == "b c d" and turned.send_to("c") == "c" and turned.wander(2) == "ba"
}

// From a place with no share, a step has only one way to go, and draws nothing.
test "with momentum, a send leaves a walker just as steps along the same way would" (seed: Int) {
  walk = corridor().beside("y z", "yz zc").build()
  var sent = robot(walk, 90, "y", seed), walked = copy sent
  expect sent.send_to("c") == "z c" and walked.wander(2) == "zc"
  expect sent.wander(100) == walked.wander(100)
}

test "a seed gives the same steps before and after a send as it always has" {
  walk = lettered([1, 2, 7, 3, 2], "ab bc cd da ac de").build()
  var plain = robot(walk, none, "a", 7), steady = robot(walk, 90, "a", 7)
  expect plain.wander(10) == "cdeeedeeee" and plain.send_to("b") == "d a b"
  expect plain.wander(10) == "cdeeeedeed"
  expect steady.wander(10) == "cdeeedcbcd" and steady.send_to("b") == "a b"
  expect steady.wander(10) == "cccdeedccb"
}

test "a walker is sent from a place with no share" {
  expect trip(corridor().beside("z", "zc"), "z", "e") == "c d e"
}

test "a send that fails changes nothing" {
  var walker = robot(corridor().beside("z", "zc").build(), each_momentum(), each("a", "z"), 7)
  _ = walker.wander(each(0, 3))
  var before = copy walker
  (name, problem) = each(("z", Problem.place_without_share("z")), ("q", :unknown_place("q")))
  expect walker.send_to(name) fails found and found == problem
  expect walker.place() == before.place() and walker.wander(100) == before.wander(100)
}

test "a send to where the walker is changes nothing" {
  var walker = robot(corridor().build(), each_momentum(), "c", 7)
  _ = walker.wander(each(0, 3))
  var before = copy walker
  expect walker.send_to(before.place()) == ""
  expect walker.wander(100) == before.wander(100)
}

expect "{Problem.place_without_share("z")}" == "a walker can't be sent to z, which has no share"

test "a trip takes no short cut through a place with no share" {
  expect trip(corridor().beside("z", "za ze"), "a", "e") == "b c d e"
  expect trip(corridor().beside("y z", "ya za ze"), "y", "e") == "a b c d e"
}

test "it takes none even where that would save 998 moves" {
  names = List.filled_by(1001, at => "{at}")
  long = Sample {
    places: names.map(name => Place { name, share: 1 }) + [Place { name: "z", share: 0 }],
    moves: List.filled_by(1000, at => ("{at}", "{at + 1}")) + [("z", "0"), ("z", "1000")],
  }

  expect trip(long, "0", "1000") == names[1..].join(" ")
}

test "a trip leaves places with no share by the shortest way out that suits it best" {
  expect trip(corridor().beside("y z", "za zy ye"), "z", "e") == "a b c d e"

  between = corridor().beside("z", "za ze")
  expect trip(between, "z", "b") == "a b"
  expect trip(between, "z", "d") == "e d"
  expect trip(between, "z", "c") == "a b c"
}

// Adds a move to each of these ways, trying the places in the order that they were given.
// Only the first way to each place is kept, since any other would lose a tie to it.
fn longer_ways(sample: Sample, ways: [List<Place>]) -> List<List<Place>> {
  var longer = List<List<Place>>()
  for way in ways {
    last = way[way.size - 1]
    for next in sample.places {
      is_move = next != last and sample.allows(last.name, next.name)
      is_first = longer.all(other => other[way.size] != next)
      if is_move and is_first and (last.share == 0 or next.share > 0) { longer.push(way + [next]) }
    }
  }

  longer
}

// Tries ways of each length from the start, and returns the first that gets to each place. Once any
// way is out of the places with no share, those that aren't are dropped.
fn plain_trips(sample: Sample, start: Place) -> Map<Text, Text> {
  var trips = Map<Text, Text>(), ways: List<List<Place>> = [[start]]
  for moves in 0..sample.places.size {
    if ways.any(way => way[moves].share > 0) { ways.retain(way => way[moves].share > 0) }
    for way in ways {
      end = way[moves]
      if end.share > 0 and not trips.has(end.name) {
        trips[end.name] = way[1..].map(place => place.name).join(" ")
      }
    }

    ways = longer_ways(sample, ways)
  }

  trips
}

fn expect_plain_trips(sample: Sample, tuning: Tuning, momentum: Int?, seed: Int) {
  walk = sample.build(tuning)
  for start in sample.places {
    trips = plain_trips(sample, start)
    if trips.is_empty() {
      expect walk.walker(start.name, seed) fails :stranded(_)
      continue
    }

    for end in sample.places {
      var walker = robot(walk, momentum, start.name, seed)
      if end.share == 0 {
        expect walker.send_to(end.name) fails :place_without_share(name) and name == end.name
      } else {
        expect walker.send_to(end.name) == trips[end.name]
      }
    }
  }
}

test "trips match a plain search on any small map" (sketch: Sketch, tuning: Tuning, seed: Int) {
  expect_plain_trips(sketch.sample(), tuning, none, seed)
  expect_plain_trips(sketch.sample().within_momentum_limit(), tuning, seed.floor_mod(101), seed)
}

test "trips match a plain search on maps with many places that have no share" (seed: Int) {
  expect_plain_trips(
    scattered(8, 2, 5, seed).with_outskirts(7, seed),
    :loops,
    each(none, 100),
    seed,
  )
}

// A maintenance robot has to divide its time among six rooms:
//
//            lab
//           /   \
//   dock - hall - workshop
//           |       |
//         office - store

import unicode
import wander { Place, Tuning, Walk }

const rooms: List<Place> = [
  Place { name: "dock", share: 1 },
  Place { name: "hall", share: 4 },
  Place { name: "lab", share: 6 },
  Place { name: "workshop", share: 4 },
  Place { name: "store", share: 2 },
  Place { name: "office", share: 3 },
]

fn plan(tuning: Tuning) -> Walk {
  doors = [
    ("dock", "hall"),
    ("hall", "lab"),
    ("hall", "workshop"),
    ("hall", "office"),
    ("lab", "workshop"),
    ("workshop", "store"),
    ("store", "office"),
  ]

  wander.build(rooms, doors, tuning)
}

fn percent(part: F64) -> Text { "{(part * 100.0).to_fixed(1)}%" }

fn print_table(title: Str, rows: [List<Text>]) {
  alignments = List.filled_by(rows[0].size, at => if at == 0 { unicode.Align.left } else { :right })
  Console.print("\n{title}\n{unicode.format_table(rows, alignments).trim_end()}")
}

fn print_travel_times(walk: Walk) {
  times = walk.travel_times()
  var rows: List<List<Text>> = [["from \\ to"] + rooms.map(room => room.name)]
  for from in rooms {
    var row: List<Text> = [from.name]
    for to in rooms {
      row.push(times.between(from.name, to.name)?.to_fixed(1) else "never")
    }

    rows.push(row)
  }

  print_table("Expected steps between rooms", rows)
}

fn print_time_spent(walk: Walk) {
  steps = 100_000
  var robot = walk.walker("dock", seed: 2), visits = Map<Text, Int>()
  for _ in 0..steps { visits.increment(robot.step()) }

  total = rooms.sum(room => room.share)
  var rows: List<List<Text>> = [["room", "promised", "spent"]]
  for room in rooms {
    promised = F64(room.share) / F64(total)
    spent = F64(visits.get(room.name) else 0) / F64(steps)
    rows.push([room.name, percent(promised), percent(spent)])
  }

  print_table("Time in {steps.with_commas()} steps", rows)
}

fn print_momentum(walk: Walk) {
  Console.print("")
  for momentum in [0, 90, 100] {
    steady = walk.with_momentum(momentum)
    var robot = steady.walker("dock", seed: 1)
    trip = steady.travel_times().between("dock", "store")?.to_fixed(1) else "never"
    turning = percent(steady.turning_back())
    Console.print(
      "momentum {momentum}: turns back on {turning} of steps, dock to store takes {trip}"
    )
    Console.print("  {List.filled_by(14, _ => robot.step()).join(" ")}")
  }

  Console.print("\nThe chances in the hall, with the default momentum")
  steady = walk.with_momentum()
  for room in ["dock", "lab", "workshop", "office"] {
    Console.print("from the {room}: {steady.row("hall", came_from: room)}")
  }
}

fn print_trip(walk: Walk) {
  var robot = walk.with_momentum().walker("store", seed: 1)
  Console.print("\nsent from the store to the dock: {robot.send_to("dock").join(" ")}")
  Console.print("  {List.filled_by(14, _ => robot.step()).join(" ")}")
}

fn main() {
  for tuning in Tuning.all {
    walk = plan(tuning)
    var robot = walk.walker("dock", seed: 1)
    Console.print("{tuning.name}: stands still {percent(walk.lingering().to_float())} of the time")
    Console.print("  {List.filled_by(14, _ => robot.step()).join(" ")}")
  }

  tuned = plan(:loops)
  Console.print("\nThe chances of each step")
  for row in tuned.table() { Console.print("{row}") }
  print_travel_times(tuned)
  print_time_spent(tuned)
  print_momentum(tuned)
  print_trip(tuned)
}

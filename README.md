# wander

A random walk that keeps its promises. Give it places, two-way moves and whole-number shares, and
it builds a walk that spends exactly those shares of its time in each place, in the long run. It
starts from the Metropolis rule, and then tunes the walk to linger less. It suits a roaming
character, a rotating display or a maintenance robot.

Add it to a Stet project with `stet add PATH_TO_THIS_FOLDER local/wander`.

```stet
import local/wander { Place }

fn main() {
  places = [
    Place { name: "hall", share: 3 },
    Place { name: "lab", share: 2 },
    Place { name: "store", share: 2 },
  ]

  walk = wander.build(places, [("hall", "lab"), ("lab", "store"), ("store", "hall")])
  for row in walk.table() { Console.print("{row}") }

  var robot = walk.walker("hall", seed: 3)
  Console.print(List.filled_by(6, _ => robot.step()).join(" "))

  times = walk.travel_times()
  if times.between("lab", "hall") is some(steps) { Console.print("{steps.to_fixed(2)} steps") }
}
```
```text
hall -> lab 5/8, store 3/8
lab -> hall 9/16, store 7/16
store -> hall 15/16, lab 1/16
store hall lab hall store hall
1.48 steps
```

demo/main.stet is a longer example. Build it with `stet build demo/main.stet -o tmp/demo`, and run
`tmp/demo`.

| Call | What it gives |
|-|-|
| `wander.build(places, moves, tuning)` | A `Walk`. The tuning is optional. |
| `walk.table()` | A row for each place, with the exact chance of each step that it may take. |
| `walk.chance(from, to)` | One `Chance`, with a `numerator`, a `denominator` and `to_float()`. |
| `walk.lingering()` | The part of all steps that stand still, as a `Chance`. |
| `walk.walker(start, seed)` | A `Walker`, with `step()` and `place()`. Many can share one walk. |
| `walk.travel_times()` | `TravelTimes`, whose `between(from, to)` is the expected steps, as a float. |

If places with positive shares can't all reach each other, `build` fails with `:cut_off(groups)`,
which lists the names in each group. The other failures are `:repeated_place`, `:negative_share`,
`:no_shares`, `:unknown_place` and `:stranded`.

A place whose share is 0 is never entered from one that has a share, so it doesn't join two groups.
A walker that starts there leaves by a shortest way. If there's none, `walker` fails with
`:stranded`.

## Tuning
Each level includes the ones above it. The last column is for the demo's six rooms.

| Tuning | What it does | Stands still |
|-|-|-:|
| `:untuned` | The Metropolis rule alone. | 50% |
| `:moves` | Neighbors that both stand still visit each other instead. | 15% |
| `:detours` | Traffic between two neighbors of a lingering place goes by way of it. | 6% |
| `:loops`, the default | Loops get a direction, by up to 7 to 1, so the walker turns back less. | 6% |

Tuning doesn't seek the least lingering possible, which can trap a walker between two places. Some
is unavoidable, as when a place has a larger share than all its neighbors together. Detours may
lengthen some trips, while the other two levels make no round trip longer.

A share may be any Int from 0 up. A grid of a million places took 14 s and 1.2 GB to build. Travel
times take cubic time, and are only worked out on request: 4 s for a grid of 4,900 places.

## What's proved
For every walk that `build` returns, at every tuning (proved.stet):
- The chances that `walk.chance` gives from a place are never negative, and add up to exactly one.
- A step by those chances preserves the requested shares exactly.
- A walker's step either stands still or makes a listed move.

## What's checked as it runs
Each change that tuning makes is checked to use listed moves, to take no more chance than is there,
and to leave each move between two places with shares possible in both directions. A bug in tuning
would panic, and can't return a walk that breaks these rules.

## What's only tested
- That `build` accepts every valid map, and reports the right groups. Those are compared with a
  plain model on every map of five places.
- That `table()` agrees with `chance`, and that a walker draws its steps by those chances.
- That the untuned chances follow the Metropolis rule, that tuning never adds lingering, the rest
  of what Tuning says above, and the value of `lingering()`.
- Travel times. On generated maps they match an exact solution to 12 digits, even with shares of 1
  beside 2^63 - 1.

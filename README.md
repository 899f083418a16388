# wander

This Stet package makes something wander at random, while it spends a promised share of its time in
each place. It suits a roaming character, a rotating display or a maintenance robot.

You give it the places, a whole-number share for each, and the two-way moves between them. It builds
a walk that makes only those moves, and that spends exactly those shares of its time in each place,
in the long run. It starts from the Metropolis rule, and then tunes the walk to linger less. You get
walkers that follow it, its table of chances, and the expected travel times between places.

## Getting started
Make a project, and add this package to it:

```sh
stet new robot tool empty
cd robot
stet add PATH_TO_THIS_FOLDER local/wander
```

Put this program in src/main.stet, and run it with `stet run`. It has a robot spend 3/7 of its time
in the hall, and 2/7 in each of the other rooms.

```stet
import local/wander { Place }

fn main() {
  places = [
    Place { name: "hall", share: 3 },
    Place { name: "lab", share: 2 },
    Place { name: "store", share: 2 },
  ]

  walk = wander.build(places, [("hall", "lab"), ("lab", "store"), ("store", "hall")])
  for row in walk.table() { Console.print("{row}") }

  var robot = walk.walker("hall", seed: 3)
  Console.print(List.filled_by(6, _ => robot.step()).join(" "))

  times = walk.travel_times()
  if times.between("lab", "hall") is some(steps) { Console.print("{steps.to_fixed(2)} steps") }
}
```

It prints each place's chances for the next step, then the robot's first six steps, and then the
expected steps from the lab to the hall:

```text
hall -> lab 5/8, store 3/8
lab -> hall 9/16, store 7/16
store -> hall 15/16, lab 1/16
store hall lab hall store hall
1.48 steps
```

For a longer example, run `stet run demo/main.stet` in this package's folder.

## The calls
| Call | What it gives |
|-|-|
| `wander.build(places, moves, tuning)` | A `Walk`. The tuning is optional. |
| `walk.table()` | A row for each place, with the exact chance of each step that it may take. |
| `walk.chance(from, to)` | One `Chance`, with a `numerator`, a `denominator` and `to_float()`. |
| `walk.lingering()` | The part of all steps that stand still, as a `Chance`. |
| `walk.walker(start, seed)` | A `Walker`, with `step()` and `place()`. Many can share one walk. |
| `walker.send_to(place)` | The places that it entered on its way there. See "Sending a walker" below. |
| `walk.travel_times(limit)` | `TravelTimes`, whose `between(from, to)` is the expected steps, as a float. The limit is optional. |
| `walk.with_momentum(momentum)` | A `MomentumWalk`, which turns back less. See "Momentum" below. |

If places with positive shares can't all reach each other, `build` fails with `:cut_off(groups)`,
which lists the names in each group. The other failures are `:repeated_place`, `:negative_share`,
`:no_shares`, `:unknown_place`, `:stranded` and `:too_many_places`. Momentum has four more, and
sending has one.

A place whose share is 0 is never entered from one that has a share, so it doesn't join two groups.
A walker that starts there leaves by a shortest way. If there's none, `walker` fails with
`:stranded`.

## Tuning
To *linger* is to stand still for a step, which the Metropolis rule alone does often. Tuning cuts
that down, and keeps the shares. Each level includes the ones above it. The last column is for the
demo's six rooms.

| Tuning | What it does | Stands still |
|-|-|-:|
| `:untuned` | The Metropolis rule alone. | 50% |
| `:moves` | Neighbors that both stand still visit each other instead. | 15% |
| `:detours` | Traffic between two neighbors of a lingering place goes by way of it. | 6% |
| `:loops`, the default | Loops get a direction, by up to 7 to 1, so the walker turns back less. | 6% |

Tuning doesn't seek the least lingering possible, which can trap a walker between two places. Some
is unavoidable, as when a place has a larger share than all its neighbors together.

- **Lingering isn't shifted around loops of more than three places.** A ring of five with the shares
  3, 2, 2, 2, 2 stands still on 1/11 of steps at every tuning, though some walk on it never would.
- **Places that look alike can be left lingering very differently,** on small maps too. Take eight
  slides in a display, numbered 0 to 7, where each may follow any other but the one four away. Give
  slides 0 and 4 a share of 5, and the rest 1. Slide 0 then stands still with chance 1/10, and slide
  4 with 4/5, though both get their share.
- **Tuning may lengthen a trip.** Any level may do so one way, and only detours may lengthen a round
  trip.
- **A walk may be periodic.** Two neighbors with equal shares simply alternate, so if you look at
  every second step, you see only one of them.

## Momentum
A plain walker forgets where it came from, so it dithers. Momentum makes it turn back less, while
each move keeps exactly the same traffic, and so each place keeps its share. It's a whole number
from 0 to 100, and 90 by default. In a corridor of 20 equal places, that cuts an average trip from
133 steps to 19.

**Momentum can also lengthen a trip,** since a walker that sets off the wrong way keeps going. On a
ring of 20 equal places, the trip to the next place takes 1.33 steps without momentum, 2.96 at the
default and 3.25 at 100.

These lines carry on from the first example:

```stet
steady = walk.with_momentum(100)
Console.print("{steady.row("lab", came_from: "hall")}")
Console.print("turns back on {steady.turning_back().to_fixed(3)} of steps")

var rover = steady.walker("hall", seed: 3)
Console.print(List.filled_by(6, _ => rover.step()).join(" "))

trips = steady.travel_times()
if trips.between("lab", "hall") is some(steps) { Console.print("{steps.to_fixed(2)} steps") }
```
```text
lab -> hall 8/15, store 7/15
turns back on 0.286 of steps
store hall lab store hall lab
1.44 steps
```

| Call | What it gives |
|-|-|
| `steady.row(at, came_from)` | A row like the table's, with the exact chances of a walker that's at one place and came from another. |
| `steady.turning_back()` | The part of all steps that turn back, in the long run, as a float. |
| `steady.walker(start, seed)` | A `MomentumWalker`, with `step()`, `place()` and `send_to(place)`. It fails just as `walk.walker` does. |
| `steady.travel_times(limit)` | `TravelTimes` for a walker that hasn't moved yet. The limit is optional. |

A walker *came from* the place that its last move left, however long it has stood still since. To
*turn back* is to move there. A move's *traffic*, each way, is the share of the place that it leaves
times its chance in the table.

At 100, a walker stands still with the table's chance, and no step but the one back is less likely
than in the table. Within that, and with the same traffic, it turns back as seldom as possible. It
still has to at a dead end, or where one move is much busier than the rest. If all of a place's
moves have the same traffic both ways, the ways on are equally likely. At a momentum of m, each
chance is m% of its chance at 100, plus the rest of its chance in the table.

- **At 100, a walker may circle a ring one way forever.** Under 100, it turns round now and then.
- A walker that hasn't moved yet follows the table. So does one that's at, or came from, a place
  with no share.
- **With momentum, a share may be at most 5 × 10^15 divided by D,** where D is the most neighbors
  with a share that any place with a share has, or 1 if that's more. So a million works until a
  place has five billion neighbors. Larger shares might make chances too long to keep exact.

| Failure | When |
|-|-|
| `:bad_momentum(momentum)` | The momentum isn't from 0 to 100. |
| `:share_too_large(place, limit)` | A share is over the limit for this map. |
| `:no_move(from, to)` | `row` was given the same place twice, or two that no listed move joins. |
| `:too_many_states(count, limit)` | The map is too large for travel times with momentum. |

## Sending a walker
`send_to` takes a walker, with or without momentum, to a place at once. It returns the places that
the walker entered, in order, ending with that one. These lines use the first example's places:

```stet
rooms = places[..] + [Place { name: "dock", share: 1 }]
doors = [("dock", "hall"), ("hall", "lab"), ("lab", "store")]
var cleaner = wander.build(rooms, doors).walker("store", seed: 3)
Console.print(cleaner.send_to("dock").join(" "))
Console.print(List.filled_by(6, _ => cleaner.step()).join(" "))
```
```text
lab hall dock
hall hall dock hall lab store
```

- It takes the fewest listed moves. Where ways are equally short, each move goes to the place that
  you gave first. Tuning, momentum and the seed make no difference.
- **It takes no short cut through a place with no share.** If it starts at one, it leaves by a
  shortest way out, and of those it takes the one that makes the trip shortest.
- Sent to where it already is, it enters no places, and nothing changes.
- It then wanders on from there. With momentum, it came from the place that the trip's last move
  left.
- A trip doesn't go by the chances, may turn back, and uses up no random draws. **The shares are
  only promised for the steps that a walker picks itself.**

It fails with `:unknown_place(name)`, or with `:place_without_share(name)` if the place's share is
0, even if the walker is there. A send that fails changes nothing.

## Limits
Without momentum, a share may be any Int from 0 up. "Momentum" above gives the limit with it.

### Travel times
Travel times are only worked out on request. They take cubic time and square memory in the places
that have a share, so `travel_times` has a limit on the number of those. **It's 10,000 by default,**
which takes about 3 GB, and can take minutes. The limit has no bearing on building, the table or
walkers.
- Over it, the call fails at once with `:too_many_places(count, limit)`.
- You may set it higher or lower, as in `walk.travel_times(limit: 2000)`. One under 1 refuses every
  walk. If you raise it, allow 32 bytes times the count squared.

With momentum, the limit counts **the places with a share plus twice the moves between them,** and
the failure is `:too_many_states(count, limit)`. The default and the memory are the same.

### Dense maps
To build quickly, a dense map gives up some **evenness**. A lingering place with up to 30 neighbors
that have a share takes its detours evenly from all the moves between them. One with more takes all
that some of those moves can spare, and stops when it has enough. So on such a map:
- Moves that look alike can get different chances. One may be down to an eighth of its untuned
  chance while another is untouched. The same input still always gives the same walk.
- The walk may linger a little more or less than it would with even detours. In a trial of over
  2,600 generated maps, it lingered less on average, and at worst on 1 more step in 100.

Every promise under "What's proved" holds on dense maps too.

## Time and memory
Building takes time roughly in proportion to the moves, even on a dense map. Shares of many
different sizes can take up to five times as long. One part of the search for detours can still
outgrow the moves, where lingering places have many neighbors with few moves between them. On such a
map of 7 million moves, it was a quarter of the time.

Adding momentum takes time and memory roughly in proportion to the moves, even at a hub or on a
dense map. A send searches the whole map, however short the trip, in time and memory roughly in
proportion to the places and moves. How long travel times take depends on the map and its order.

These were measured on one machine.

| Job | Map | Time | Memory |
|-|-|-:|-:|
| Building | A grid of a million places | 9 s | 1.1 GB |
| | A display of 1,000 slides and 375,000 moves | 1 s | |
| | A display of 2,000 slides and 1.5 million moves | 5 s | |
| Adding momentum | A grid of a million places | 0.3 s | |
| A send | A grid of a million places | 0.15 s | |
| Travel times | A grid of 4,900 places, listed by rows | 3 s | 750 MB |
| | The same grid, shuffled | 12 s | 750 MB |
| | A star of 4,900 places, whose hub is listed last | 80 s | 750 MB |
| Travel times with momentum, at the limit | A grid of 45 by 45 | 12 s | 2.5 GB |
| | A hub with 3,333 neighbors | 200 s | |
| | 100 places that are all joined | 200 s | |

## What's proved
These hold for every input and at every tuning. The claims are in wander.stet and proved.stet.

**Building**
- `build` never panics, and always ends.
- It returns a walk just when the map is valid: the names differ, no share is negative and some are
  positive, each move is between two of the places, and the places with shares can all reach each
  other without passing through one that has none.
- If only the last of those is false, it fails with `:cut_off`. Each place with a share is then in
  exactly one group, and a group has just the places that its members can reach.

**The chances**
- Those that `walk.chance` gives from a place are never negative, and add up to exactly one.
- A step by those chances preserves the requested shares exactly.
- `table()` lists each possible step once, with its chance, and no other step.
- `lingering()` is the chance of standing still, weighted by the shares.
- The untuned chances are those of the Metropolis rule, as NOTES.md words it.

**Tuning**
- No place stands still more than it does untuned, and each listed move between two places with
  shares can still be made both ways.
- From `:moves` on, no two neighbors with shares both stand still.
- Each direction of a move keeps at least its untuned chance at `:moves`, an eighth of it at
  `:detours`, and 1/32 of it at `:loops`.
- At `:loops`, a move has at most seven times as much traffic one way as the other. At the other
  tunings, it has the same both ways.

**The walker**
- A step either stands still or makes a listed move, and never panics.
- It takes each step with exactly the table's chance.
- From a place with no share, it follows a shortest way to one that has a share. `walker` refuses a
  known place just when there's no such way.

**Travel times** are refused just when more places have a share than the limit allows. The failure
gives both numbers, and comes before any time is worked out.

**Momentum**
- `with_momentum` never panics, and is refused just when the momentum isn't from 0 to 100 or a share
  is too large. That "too large" means over 5 × 10^15 divided by D is only tested.
- `row` answers just for two different places that a listed move joins. It lists each possible step
  once, and their chances add up to exactly one.
- If walkers arrive at a place with the table's traffic, they leave it with exactly the table's
  traffic, and stand still with the table's chance. So the shares are exactly preserved.
- No step back is more likely than in the table, and no other step is less likely. How much less a
  walker turns back is only tested.
- A walker stands still or makes a listed move, never panics, and remembers the place that its last
  move left. It takes each step with exactly its row's chance.
- It has the table's chances until it moves, and when it's at or came from a place with no share.
  `walker` refuses the same starts as without momentum.
- Travel times are refused just when the places with a share, plus twice the moves between them, are
  more than the limit. The failure gives both numbers, and comes before any time is worked out.

**Sending,** with or without momentum
- `send_to` never panics, and succeeds just when the name is that of a place with a share. Otherwise
  it fails as described above, with that name, and the walker is unchanged.
- The places that it returns make a way along listed moves, from where the walker was to the place
  that you named, and the walker is then there.
- That way never leads from a place with a share to one with none, and it leaves places with no
  share by a shortest way. No other way that keeps those two rules has fewer moves. Where ways are
  equally short, each move goes to the place that you gave first.
- The walker's random draws are untouched. Sent to where it is, it's unchanged. Otherwise, with
  momentum, it came from the place that the last move left.

**The whole package:** every loop ends, no index is out of range, and no integer overflows, apart
from the total in `lingering()` that the next section describes.

The proofs assume that memory and the stack don't run out, that std and `random` keep their own
claims, and that `random`'s draws are uniform and independent. Nothing is proved about how long a
call takes.

## What's checked as it runs
`lingering()` panics if its total doesn't fit in 127 bits, which takes over 2^28 places. The other
checks, such as that tuning takes no more chance than a move has, are proved never to fail.

## What's only tested
These are checked by tests, and aren't proved:
- The travel times themselves. On generated maps they match an exact solution from the table to 12
  digits, from and to places with no share too, and even with shares of 1 beside 2^63 - 1. With
  momentum, they match an exact solution from its rows just as well.
- That a momentum of 100 turns back as seldom as possible, that ways on with the same traffic are
  equally likely, and that a lower momentum mixes those chances with the table's. These are checked
  in exact fractions on generated maps.
- `turning_back()`, which matches an exact sum over the rows to 12 digits.
- That adding momentum takes at most five times as long as building, and its steps at most ten times
  as long as plain ones, at a hub of 300,000 and on 1,000 slides.
- What tuning gains: how much lingering it removes, how evenly it spreads stays, which loops it
  turns, and that `:moves` and `:loops` make no round trip longer.
- That a step stays quick however many neighbors the place has, and that `between` does however long
  the way out from a place with no share is. test/speed.stet times both.
- How long dense maps take to build, that they linger about as little as with even detours, and that
  detours stay even up to 30 neighbors.
- That a send across a grid of 500 by 500 takes under a second, and that one takes at most twice as
  long as building on a corridor, a long way out, a hub and a dense map.
- That the default limit on travel times is 10,000, and that a refusal takes under a second.
- Which failure an invalid map, momentum or share gets, and the name in it.
- The order of groups, of their names and of exits, and that a group names no place twice.
- That a `Chance` is in lowest terms, how it's printed, and `to_float()`.
- That the seed decides the steps, that a copy takes the same ones, and that a long walk spends the
  shares.
- How the table chooses among equally short ways out of a place with no share.
- That a program that imports the package can be released.

## Releasing a program that uses it
Once you've added the package, `stet release` needs nothing more. The first release takes about a
minute, since it proves the package's claims again for the calls that you use.

`stet add` reports four unproved guards, which are checks made as the code runs. Two are on
arithmetic, and the proofs that `build` and `with_momentum` never panic cover them. The other two
are on the stack, in reducing a fraction and in working out travel times. Each should go under 200
calls deep, but that isn't proved. So a program that says `must not panic` may be refused a release.

## Working on the package
Run these in the package's folder. NOTES.md has the rules that a change has to keep.

| Command | What it does |
|-|-|
| `stet test` | It runs the tests, in a few seconds. |
| `sh .ci/run` | It runs all that a change has to pass, in a few minutes: `stet prove --thorough`, `stet test --thorough --scripts` and `grade notes`. |
| `slow/releases.sh` | It releases programs that import the package, with no cache, which takes about 20 minutes. Run it after changing a claim or a proof. |

| Where | What it holds |
|-|-|
| wander.stet | It has the public types and calls, with their claims. |
| proved.stet | It has the promises about whole walks. |
| src/ | It has the code behind those calls, with each module's own tests beside it. The lemmas are in src/proofs/. |
| tests/ | It has the tests of the public calls, with the maps and exact fractions that they share. |
| test/ | It has the scripts that `--scripts` runs, and their helpers. large.stet checks large maps, speed.stet times the calls, and release.sh releases a program that makes every call. |
| slow/ | It has releases.sh, which is too slow to run with those. That releases each call by itself, and checks that the examples on this page print what's shown. |
| proofs/found/ | It has the proofs that took a long search. `stet prove` writes them, and they're committed. |
| demo/ | It has the longer example. |

# Reviews

## 2027-01-09, at 5868ac9 (after sending was added)
**No bug found.**

### What I tried
All of it went through a separate program that imports the package.
- About 50,000 generated maps of up to 12 places, at every tuning, against a model in exact
  fractions. They had ties, rings, repeated moves, places with no share, and shares of 1 beside
  2^63 - 1. The groups, tables, momentum's rows, `turning_back()`, travel times with and without
  momentum, and the trip between every two places all matched.
- Twelve shapes of large map, such as hubs, ladders, a band and a clique, each with five kinds of
  share. I grew one to 2.4 million moves, and its time to build grew in proportion, to 50 s.
- Travel times at the default limit and just over it. They took at most 3.1 GB, and a corridor of
  10,000 matched its known answer.
- Odd names (empty, blank, a NUL, two spellings of é), the largest and smallest seeds, invalid maps,
  and the edges of momentum's two limits.
- README.md's examples, which print what it shows.

### For the owner to decide
These aren't bugs, but could hurt a user.
1. **A walker that's sent can take a far longer way than the fewest listed moves.** Take a corridor
   of 1,001 places with share 1, and a place with no share that joins its ends. Sent from one end to
   the other, a walker makes 1,000 moves where 2 would do, which a robot with a low battery may not
   manage. This is the open question in NOTES.md.
2. **Momentum can lengthen a trip,** and README.md says that only of tuning. On a ring of 20 equal
   places, the trip to the next place in the ring's direction takes 1.33 steps without momentum,
   2.96 at the default, and 3.25 at 100.

I also saw these gaps, which the owner has accepted already:
- Travel times within the limit can take minutes: 95 s with momentum at a hub with 3,333 neighbors.
- A send of one move searches the whole map: about 60 ms on a grid of a million places.
- Tuning made one trip 1.7 times as long, and the ring of five in README.md still lingers.

## 2027-01-09, at 2bc5381 (a second review of the same code)
**One bug: a program that imports the package can't be released.** I found no wrong answer.

### The bug
**Input.** With stet 20270105-b000e3838, and a clean checkout in the folder `wander`:
```sh
stet new app tool && cd app
rm src/main.tests src/rules.stet test/run.sh
stet add ../wander local/wander
# Replace src/main.stet with README.md's first example.
stet release
```

**The right answer** is a release in out/. SPEC.md asks for "a package that other programs import",
this is how README.md says to add it, and `stet release` is how a Stet program is shipped.

**What it did.** It built nothing, and ended with:
```text
release: FAILED: 2 claims aren't proved (deps/local.wander/src/proofs/tickets.stet:89, deps/local.wander/wander.stet:75).
```
For the first, it couldn't prove `places.size <= 1 << 48` for `place_before(places, at)`. For the
second, it couldn't prove that `members.has(via)` fits its type, at src/proofs/groups.stet:58.

- The program has no claims or `must` lines of its own. Its `stet prove` fails in the same way, and
  so does the release of one that only builds a map of one place and prints its lingering.
- One that also uses momentum and sending failed on three more: src/momentum.stet:80,
  src/trips.stet:162 and src/proofs/trips.stet:144. I ran that one once, on a busy machine.
- It still fails with `--thorough`, with `--fresh`, after `stet prove deps` (which passes), and with
  the package's proofs/found/ copied into the program's.
- `stet run` and `stet build` work, and print the right answers. A program without the package
  releases.
- Nothing in the package's own folder shows it. There `stet prove --thorough`, `stet release` and
  `stet release demo/main.stet` all pass. So the toolchain may be partly at fault.
- It isn't new with momentum or sending. The package at 1a1183d fails on the same two claims.

### What else I tried
- **Earlier versions.** Tables and seeded steps are the same as before the dense build (1,470 maps
  with up to 30 neighbors), and as before momentum and sending (1,000 maps of 32 to 135 places).
  Building and stepping on a grid of 500 by 500 are no slower than before sending.
- **Dense maps against even detours,** on 1,700 maps. The worst lingered on 0.7 more steps in 100.
- **The steps that walkers really take,** on 300 maps with shares up to 2^63 - 1. They fit the
  table, as did first steps over 50,000 seeds in a row. With momentum they fit the rows, with a
  send, good or failed, after every six steps.
- **Travel times on 74 maps of 20 to 200 places,** against a solution in 120 digits, for a few
  targets on each. They matched to 14 digits, as did those with momentum on 53 of the maps.
- **Other ways to run it.** One map gave the same output as JavaScript, as Wasm, in a development
  build and without AVX-512. Walkers in 32 tasks that shared a walk took the steps that they take
  alone.
- **More large shapes,** of up to 200,000 places: that many cut-off groups, two hubs that share all
  their neighbors, wheels, cubes and scale-free maps. I also timed `table()`, `chance`, `row` and a
  walker at every place. The slowest was a scale-free map with 800,000 moves and shares up to 2^62,
  which took 38 s to build.

I have nothing to add to the first review's list for the owner to decide.

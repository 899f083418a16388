# Reviews

## 2027-01-09, at 5868ac9 (after sending was added)
**No bug found.**

### What I tried
All of it went through a separate program that imports the package.
- About 50,000 generated maps of up to 12 places, at every tuning, against a model in exact
  fractions. They had ties, rings, repeated moves, places with no share, and shares of 1 beside
  2^63 - 1. The groups, tables, momentum's rows, `turning_back()`, travel times with and without
  momentum, and the trip between every two places all matched.
- Twelve shapes of large map, such as hubs, ladders, a band and a clique, each with five kinds of
  share. I grew one to 2.4 million moves, and its time to build grew in proportion, to 50 s.
- Travel times at the default limit and just over it. They took at most 3.1 GB, and a corridor of
  10,000 matched its known answer.
- Odd names (empty, blank, a NUL, two spellings of é), the largest and smallest seeds, invalid maps,
  and the edges of momentum's two limits.
- README.md's examples, which print what it shows.

### For the owner to decide
These aren't bugs, but could hurt a user.
1. **A walker that's sent can take a far longer way than the fewest listed moves.** Take a corridor
   of 1,001 places with share 1, and a place with no share that joins its ends. Sent from one end to
   the other, a walker makes 1,000 moves where 2 would do, which a robot with a low battery may not
   manage. This is the open question in NOTES.md.
2. **Momentum can lengthen a trip,** and README.md says that only of tuning. On a ring of 20 equal
   places, the trip to the next place in the ring's direction takes 1.33 steps without momentum,
   2.96 at the default, and 3.25 at 100.

I also saw these gaps, which the owner has accepted already:
- Travel times within the limit can take minutes: 95 s with momentum at a hub with 3,333 neighbors.
- A send of one move searches the whole map: about 60 ms on a grid of a million places.
- Tuning made one trip 1.7 times as long, and the ring of five in README.md still lingers.

# Notes

## Open questions about the spec
- **Which Metropolis rule?** The original one, whose proposals are symmetric. Each neighbor is
  proposed with the chance 1/D, where D is the most neighbors that any place has, and is accepted
  with the chance min(1, its share / this place's share). Only places with a share are counted.
- **Is a report of separate groups a failure?** Yes. No one walk could keep the shares, so none is
  returned. Each group can be built by itself.
- **May the walker pass through a place whose share is 0?** No, since that would spend time there.
  So such a place doesn't join two groups.
- **How little lingering is enough?** The least possible can trap the walker: in a corridor of four
  equal places, it would bounce between two of them forever. So tuning never closes a move.
- **Should lingering be shifted around loops of more than three places?** It isn't. A ring with the
  shares 3, 2, 2, 2, 2 stands still 1/11 of the time at every tuning, though it could keep every
  move open and never stand still. Longer loops are only given a direction.
- **May tuning lengthen a trip?** It may, since the spec asks only for less lingering. On small
  random maps, the default made one trip 4.8 times as long as untuned, and one round trip 1.4 times.
- **May a walk be periodic?** Yes, since shares are of time in the long run. Two equal places simply
  alternate, so a caller who looks at every second step sees only one. Keeping a little lingering
  would prevent that.
- **Should a dense map build faster, or spread its detours evenly?** Evenly: a lingering place draws
  on every move between two of its neighbors, which takes cubic time. Drawing on only some would be
  faster, but would change the chances, and could leave more lingering.
- **Are travel times needed on maps of far over 5,000 places?** They're taken not to be. All pairs
  are worked out at once, so 30,000 places would need about 28 GB, and nothing refuses to try. A
  call for just one destination could need much less.

## Rules that must always hold
1. Each place's outgoing chances add up to exactly one, and none is negative.
2. A step preserves the shares that I asked for, exactly.
3. The walker never makes a move that I didn't list.
4. If places with positive shares are cut off from each other, I'm told the groups.
5. Tuning never adds lingering, and never cuts the walker off from a place that has a share.
6. The walker follows the table that I'm shown, and the travel times are that table's.
7. A walker leaves places with no share by a shortest way.
8. Building a walk never panics or runs forever, and a valid map is never refused.
9. Taking a step or looking up a travel time stays quick, however large the map is.

## Other rules
- A move that's listed twice, in either order, counts once. A move from a place to itself changes
  nothing, since standing still is always allowed.
- Names are compared exactly. Groups, and the names in each, are in the order the places were given.
- The travel time from a place to itself is 0. It's none if the walker would never arrive, which
  only happens when one of the two places has no share.
- A place with no share and no way out stands still with chance one in the table.
- When `:moves` hands part of a move's traffic on to lingering neighbors, the move keeps about half.
- One loop never undoes the direction that another gave to a move.
- A detour leaves a move at least an eighth of its Metropolis chance.
- The order of the places and moves can change the tuned chances, such as which way a loop turns.
  The same input always gives the same walk.

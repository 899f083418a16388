# Notes

## Rules that must always hold
1. The chances from each place add up to exactly one, none is negative, and a step preserves the
   shares that I asked for, exactly. That holds with momentum too, where every move keeps exactly
   the table's traffic.
2. The walker never makes a move that I didn't list, even when it's sent.
3. A walker that's sent ends at the place that I named. A send that fails changes nothing.
4. A share of 0 means "keep out". A walker leaves places with no share by a shortest way, and never
   passes through one on its way between places that have a share, however many moves that would
   save. Both hold even when it's sent.
5. The steps that a walker picks itself follow the chances that I'm shown, with or without momentum,
   and the travel times are those of the same chances.
6. If places with positive shares are cut off from each other, I'm told the groups.
7. Tuning never adds lingering. It never closes a move, even where that would leave less lingering,
   so it never cuts the walker off from a place that has a share. Each tuning keeps every promise
   that README.md lists for it, on every map, dense or not.
8. Momentum makes no step more likely to turn back, and no other step less likely.
9. Building a walk never panics or runs forever, and a valid map is never refused.
10. Taking a step or looking up a travel time stays quick, however large the map is.
11. Travel times are refused just when more places have a share than the limit allows. With
    momentum, each move between two of them counts as two more.
12. A program that imports the package can be released at the first try, whichever calls it uses,
    with no step beyond adding the package.

## Other rules
**Maps**
- Names are compared exactly.
- A move that's listed twice, in either order, counts once. A move from a place to itself changes
  nothing, since standing still is always allowed.
- A map with several faults fails with the first that's found. Each place is checked in turn, for a
  repeated name and then a negative share. Next comes having no positive share, then each move's
  names in turn, and last the groups.
- Groups that are cut off, and the names in each, are in the order that the places were given. Each
  group can be built by itself.

**The table**
- The Metropolis rule is the original one, whose proposals are symmetric. Each neighbor is proposed
  with the chance 1/D, where D is the most neighbors that any place has, and is accepted with the
  chance min(1, its share / this place's share). Only places with a share are counted.
- When `:moves` hands part of a move's traffic on to lingering neighbors, the move keeps about half.
- One loop never undoes the direction that another gave to a move.
- The order of the places and moves can change the tuned chances, such as which way a loop turns.
- Where a place with no share has equally short ways out, the table's leads to whichever of the
  nearest places with a share I gave first. Between ways to that place, the order of the moves
  decides. A walker that's sent breaks ties differently, so it may leave by another way.
- A place with no share and no way out stands still with chance one.
- The travel time from a place to itself is 0. It's none if the walker would never arrive, which
  only happens when one of the two places has no share.

**Momentum**
- Where a place's moves don't all have the same traffic, the chance that momentum takes from turning
  back may all go to one way on. The order of the places decides which.
- Momentum refuses a share that's too large at every momentum, even 0, and names the first such
  place. A momentum that's out of range is reported before that, and an unknown name before a
  missing move.
- At a momentum of 0 the chances are the table's, but a seed needn't give the same steps as it does
  without momentum.

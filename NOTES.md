# Notes

## Rules that must always hold
1. Each place's outgoing chances add up to exactly one, and none is negative.
2. A step preserves the shares that I asked for, exactly.
3. The walker never makes a move that I didn't list.
4. If places with positive shares are cut off from each other, I'm told the groups.
5. Tuning never adds lingering, and never cuts the walker off from a place that has a share.
6. The steps that a walker without momentum picks itself follow the table that I'm shown, and the
   travel times are that table's.
7. A walker leaves places with no share by a shortest way, even when it's sent.
8. Building a walk never panics or runs forever, and a valid map is never refused.
9. Taking a step or looking up a travel time stays quick, however large the map is.
10. The walker never passes through a place with no share on its way between places that have one,
    even when it's sent, however many moves that would save. A share of 0 means "keep out".
11. Tuning never closes a move, even where that would leave less lingering.
12. Travel times are refused just when more places have a share than the limit allows. With
    momentum, each move between two of them counts as two more.
13. Each tuning keeps every promise that README.md lists for it, on every map, dense or not.
14. With momentum, the chances add up to exactly one, and every move keeps exactly the table's
    traffic, so the shares are exactly preserved.
15. Momentum makes no step more likely to turn back, and no other step less likely.
16. The steps that a walker with momentum picks itself follow the chances that I'm shown, and its
    travel times are theirs.
17. A walker that's sent makes only listed moves, and ends at the place that I named.
18. A send that fails changes nothing.
19. A program that imports the package can be released at the first try, whichever calls it uses,
    with no step beyond adding the package.

## Other rules
- The Metropolis rule is the original one, whose proposals are symmetric. Each neighbor is proposed
  with the chance 1/D, where D is the most neighbors that any place has, and is accepted with the
  chance min(1, its share / this place's share). Only places with a share are counted.
- Groups that are cut off are a failure, and no walk is returned. Each group can be built by itself.
- Lingering needn't be shifted around loops of more than three places. Those only get a direction.
- Tuning may lengthen a trip, and so may momentum.
- A walk may be periodic, since shares are of time in the long run.
- A move that's listed twice, in either order, counts once. A move from a place to itself changes
  nothing, since standing still is always allowed.
- Names are compared exactly. Groups, and the names in each, are in the order the places were given.
- The travel time from a place to itself is 0. It's none if the walker would never arrive, which
  only happens when one of the two places has no share.
- A place with no share and no way out stands still with chance one in the table.
- When `:moves` hands part of a move's traffic on to lingering neighbors, the move keeps about half.
- One loop never undoes the direction that another gave to a move.
- A dense map builds in time roughly in proportion to its moves. Only a map where some place has
  over 30 neighbors with a share gives anything up for that. Any other keeps its exact tables and
  seeded steps.
- A detour leaves a move at least an eighth of its Metropolis chance.
- The order of the places and moves can change the tuned chances, such as which way a loop turns.
  The same input always gives the same walk.
- Adding momentum takes time and memory roughly in proportion to the moves, even at a hub.
- Where a place's moves don't all have the same traffic, the chance that momentum takes from turning
  back may all go to one way on. The order of the places decides which.
- Momentum refuses a share that's too large at every momentum, even 0, and names the first such
  place. A momentum that's out of range is reported before that, and an unknown name before a
  missing move.
- At a momentum of 0 the chances are the table's, but a seed needn't give the same steps as it does
  without momentum.
- A walker that's sent takes the fewest moves that rules 7 and 10 allow. Where ways are equally
  short, each move goes to the place that I gave first. So it may leave places with no share by
  another shortest way than the table's.
- A trip doesn't go by the chances, uses up no random draws, and isn't counted in the shares. With
  momentum, the walker then came from the place that the trip's last move left.
- Sending a walker to where it is changes nothing. Sending it to a place with no share fails, even
  if it's there.
- Sending takes time at most roughly in proportion to the places and moves.

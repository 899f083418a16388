# Notes

## Open questions about the spec
- **Which Metropolis rule?** The original one, whose proposals are symmetric. Each neighbor is
  proposed with the chance 1/D, where D is the most neighbors that any place has, and is accepted
  with the chance min(1, its share / this place's share). Only places with a share are counted.
- **Is a report of separate groups a failure?** Yes. No one walk could keep the shares, so none is
  returned. Each group can be built by itself.
- **May the walker pass through a place whose share is 0?** No, since that would spend time there.
  So such a place doesn't join two groups.
- **How little lingering is enough?** The least possible can trap the walker: in a corridor of four
  equal places, it would bounce between two of them forever. So tuning never closes a move.

## Rules that must always hold
1. Each place's outgoing chances add up to exactly one, and none is negative.
2. A step preserves the shares that I asked for, exactly.
3. The walker never makes a move that I didn't list.
4. If places with positive shares are cut off from each other, I'm told the groups.
5. Tuning never adds lingering, and never cuts the walker off from a place that has a share.
6. The walker follows the table that I'm shown, and the travel times are that table's.

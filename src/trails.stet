// Sums up each place's way out, so that a travel time needn't follow it.
//
// Ways out that meet go on together, so they make trees. Each has a root, which is a place that has
// a share or is stranded. The places are ranked depth first, so a branch's ranks are consecutive.

import ./chain { Chain }

// The way from a place to its root. The places whose ways pass through this one, counting itself,
// are those ranked from `rank` to `last_rank`.
pub data Trail { root: Size, steps: Size = 0, rank: Size = 0, last_rank: Size = 0 }

pub fn Trail.passes(self, other: Trail) -> Bool { other.rank <= @rank <= other.last_rank }

// Returns each place's trail.
pub fn find(chain: Chain) -> List<Trail> {
  claim result.size == chain.layout().places.size

  size = chain.layout().places.size
  var leading_to = List.filled(size, List<Size>()), pending = List<(Size, Trail)>()
  for place in 0..size {
    invariant every places in leading_to {
      every earlier in places { earlier < size }
    }

    if chain.layout().has_share(place) or chain.is_stranded(place) {
      pending.push((place, Trail { root: place }))
    } else {
      leading_to[chain.next_stop(place)].push(place)
    }
  }

  // Each place is pending once.
  var trails = List.filled_by(size, place => Trail { root: place }), ranked = List<Size>()
  for rank in 0..size {
    invariant every item in pending { item.0 < size and item.1.steps <= rank }

    (place, trail) = pending.pop() else break
    trails[place] = Trail { ..trail, rank, last_rank: rank }
    ranked.push(place)
    for earlier in leading_to[place] {
      invariant every item in pending { item.0 < size and item.1.steps <= rank + 1 }

      pending.push((earlier, Trail { root: trail.root, steps: trail.steps + 1 }))
    }
  }

  // A place's first branch was pending longest, so it was ranked last.
  for place in reverse ranked {
    if leading_to[place].first() is some(branch) {
      trails[place].last_rank = trails[branch].last_rank
    }
  }

  trails
}

// Why the search finds shortest ways out.

part of ways_out

// The search followed every move, and its goals were the places with a share.
spec fn are_ways_out(
  ways: Ways,
  layout: Layout,
  neighbors: [List<Size>],
  has_share: [Bool],
) -> Bool {
  layout.has_neighbors(neighbors)
    and are_ways(ways, neighbors, has_share)
    and every at, place in layout.places { has_share[at] == (place.share > 0) }
}

proof fn distance_is_least(
  layout: Layout,
  neighbors: [List<Size>],
  has_share: [Bool],
  ways: Ways,
  from: Size,
  steps: Int,
) {
  require are_ways_out(ways, layout, neighbors, has_share), from < layout.places.size
  claim leaves_within(layout, from, steps) == is_at_most(ways.distances, from, steps)
  decreases max(steps, 0)

  if steps > 0 {
    prove every to in 0..layout.places.size {
      leaves_within(layout, to, steps - 1) == is_at_most(ways.distances, to, steps - 1)
    } by {
      distance_is_least(layout, neighbors, has_share, ways, to, steps - 1)
    }
  }
}

proof fn distances_are_least(
  layout: Layout,
  neighbors: [List<Size>],
  has_share: [Bool],
  ways: Ways,
) {
  require are_ways_out(ways, layout, neighbors, has_share)
  claim are_distances_out(ways.distances, layout)

  prove every from in 0..layout.places.size {
    every steps: Size {
      leaves_within(layout, from, steps) == is_at_most(ways.distances, from, steps)
    }
  } by {
    distance_is_least(layout, neighbors, has_share, ways, from, steps)
  }
}

// The same as `are_distances_out`, for one place and number of steps.
pub proof fn leaves_within_its_distance(
  layout: Layout,
  distances: [Size?],
  from: Size,
  steps: Size,
) {
  require are_distances_out(distances, layout), from < layout.places.size
  claim distances.size == layout.places.size
  claim distances[from] is none or is_at_most(distances, from, distances.size - 1)
  claim leaves_within(layout, from, steps) == is_at_most(distances, from, steps)
}

// From a place with no share, the moves that start a shortest way out are those that lead one
// nearer.
pub proof fn shortest_ways_lead_nearer(layout: Layout, distances: [Size?], from: Size, to: Size) {
  require are_distances_out(distances, layout),
    layout.has_move(from, to),
    not layout.has_share(from)
  claim is_shortest_way(layout, from, to)
    == (distances[from] is some(distance) and distances[to] == distance - 1)

  leaves_within_its_distance(layout, distances, from, layout.places.size - 1)
  if distances[from] is some(distance) {
    leaves_within_its_distance(layout, distances, to, distance - 1)
  }

  prove every steps: Size {
    leaves_within(layout, from, steps) == is_at_most(distances, from, steps)
      and leaves_within(layout, to, steps - 1) == is_at_most(distances, to, steps - 1)
  } by {
    leaves_within_its_distance(layout, distances, from, steps)
  }
}

// Why the search finds shortest ways out.

part of ways_out

// The stops lead from each place that was reached to one with a share, in `distances` moves.
spec fn is_tree(layout: Layout, stops: [Size], is_reached: [Bool], distances: [Int]) -> Bool {
  spec size = layout.places.size
  stops.size == size
    and is_reached.size == size
    and distances.size == size
    and (every at in 0..size {
      not is_reached[at] or 0 <= distances[at] < is_reached.count(reached => reached)
    })
    and every from, to in stops {
      if layout.places[from].share > 0 {
        is_reached[from] and distances[from] == 0
      } else if is_reached[from] {
        to < size and is_reached[to] and distances[from] == distances[to] + 1
      } else {
        to == from
      }
    }
}

// The queue is nearest first, and no place that was reached is over a move further than its first.
spec fn is_in_order(queue: [Size], is_reached: [Bool], distances: [Int]) -> Bool {
  is_reached.size == distances.size
    and (every place in queue { place < is_reached.size and is_reached[place] })
    and (every j in 0..queue.size {
      every i in 0..j { distances[queue[i]] <= distances[queue[j]] }
    })
    and every place in queue {
      every at in 0..distances.size { not is_reached[at] or distances[at] <= distances[place] + 1 }
    }
}

spec fn is_explored(layout: Layout, place: Size, is_reached: [Bool], distances: [Int]) -> Bool {
  place < distances.size
    and is_reached.size == distances.size
    and every neighbor in 0..distances.size {
      if layout.has_move(place, neighbor) {
        is_reached[neighbor] and distances[neighbor] <= distances[place] + 1
      }
    }
}

spec fn is_finished(layout: Layout, stops: [Size], is_reached: [Bool], distances: [Int]) -> Bool {
  are_allowed_stops(stops, layout)
    and is_tree(layout, stops, is_reached, distances)
    and every at in 0..layout.places.size {
      not is_reached[at] or is_explored(layout, at, is_reached, distances)
    }
}

proof fn distance_is_least(
  layout: Layout,
  stops: [Size],
  is_reached: [Bool],
  distances: [Int],
  from: Size,
  steps: Int,
) {
  require is_finished(layout, stops, is_reached, distances), from < layout.places.size
  claim leaves_within(layout, from, steps) == (is_reached[from] and distances[from] <= steps)
  decreases max(steps, 0)

  if steps > 0 {
    prove every to in 0..layout.places.size {
      leaves_within(layout, to, steps - 1) == (is_reached[to] and distances[to] <= steps - 1)
    } by {
      distance_is_least(layout, stops, is_reached, distances, to, steps - 1)
    }
  }
}

proof fn stop_is_shortest(
  layout: Layout,
  stops: [Size],
  is_reached: [Bool],
  distances: [Int],
  from: Size,
) {
  require is_finished(layout, stops, is_reached, distances),
    from < layout.places.size,
    layout.places[from].share == 0
  claim is_shortest_way(layout, from, stops[from])

  distance_is_least(layout, stops, is_reached, distances, from, layout.places.size - 1)
  prove every steps: Size {
    if leaves_within(layout, from, steps) {
      stops[from] != from and leaves_within(layout, stops[from], steps - 1)
    }
  } by {
    distance_is_least(layout, stops, is_reached, distances, from, steps)
    distance_is_least(layout, stops, is_reached, distances, stops[from], steps - 1)
  }
}

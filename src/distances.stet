// Counts the fewest moves from each place to the nearest of some goals.

// Moves go one way here, and `leading_to` lists the places that have a move to each place. The
// distance is none if no goal can be reached.
pub fn find(leading_to: [List<Size>], is_goal: [Bool]) -> List<Size?> {
  var distances = List<Size?>.filled(is_goal.size, none), nearest = List<Size>()
  for place in 0..is_goal.size {
    if not is_goal[place] { continue }
    distances[place] = 0
    nearest.push(place)
  }

  // Each pass finds the places that are one move further than those of the pass before.
  for distance in 0..is_goal.size {
    if nearest.is_empty() { break }
    var further = List<Size>()
    for place in nearest {
      for from in leading_to[place] {
        if distances[from] is not none { continue }
        distances[from] = distance + 1
        further.push(from)
      }
    }

    nearest = further
  }

  distances
}

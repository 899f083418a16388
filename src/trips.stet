// Finds the way for a walker that's sent to a place.
//
// Like any step, a trip leaves the places with no share by a shortest way, and never goes back to
// them. Within that, it takes the fewest moves.

import ./distances
import ./layout { Layout, Problem }

// Returns the places that a walker enters on its way from `start` to the place with this name.
pub fn find(layout: Layout, start: Size, name: Str) -> List<Size> fails Problem {
  end = layout.number_of(name)
  if not layout.has_share(end) { fail :place_without_share(name) }
  if start == end { return [] }

  neighbors = layout.neighbors()
  depths = distances.find(neighbors, layout.places.map(place => place.share > 0))
  leading_to = List.filled_by(neighbors.size, to => {
    neighbors[to].filter(from => is_depth_allowed(depths[from], depths[to]))
  })

  moves_left = distances.find(leading_to, List.filled_by(neighbors.size, place => place == end))
  length = moves_left[start] else panic("a walker can reach every place with a share")
  var trip = List<Size>(), at = start
  for left in reverse 0..length {
    nearer = neighbors[at].filter(
      to => is_depth_allowed(depths[at], depths[to]) and moves_left[to] == left
    )
    at = nearer.min() else panic("some move leads nearer")
    trip.push(at)
  }

  trip
}

// A place's depth is the fewest moves from it to one that has a share. A move has to lessen that,
// or keep it at 0.
fn is_depth_allowed(from: Size?, to: Size?) -> Bool {
  from is some(depth) and to == max(depth - 1, 0)
}

test "a distance is to the nearest goal, along moves that go one way" {
  // The moves are 1 -> 0, 2 -> 1, 3 -> 2, 3 -> 4 and 4 -> 5.
  leading_to: List<List<Size>> = [[1], [2], [3], [], [3], [4]]
  to_first: List<Size?> = [0, 1, 2, 3, none, none]
  to_either: List<Size?> = [0, 1, 2, 1, 0, none]
  expect find(leading_to, List.filled_by(6, place => place == 0)).distances == to_first
  expect find(leading_to, List.filled_by(6, place => place == 0 or place == 4)).distances
    == to_either
  expect find(leading_to, List.filled(6, false)).distances.all(distance => distance is none)
}

test "the search reaches the far end of a corridor" {
  size = each(1, 2, 50)
  leading_to = List.filled_by(size, place => List<Size>.filled(1, min(place + 1, size - 1)))
  expect find(leading_to, List.filled_by(size, place => place == 0)).distances[size - 1] == size - 1
}

test "of equally near stops, a place's next is the one that the search came to first" {
  // Place 3 has a move to 1 and to 2, and each of those has one to 0. Place 4 has none.
  (first, second) = each((Size(1), Size(2)), (Size(2), Size(1)))
  leading_to: List<List<Size>> = [[first, second], [3], [3], [], []]
  expect find(leading_to, List.filled_by(5, place => place == 0)).next_stops == [0, 0, 0, first, 4]
}

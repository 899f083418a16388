import ../tests/maps { lettered, scattered }
import ./fixtures { untuned }

test "a move keeps half of its tickets, however much its neighbors linger" {
  // The star around f makes each proposal rare, so the move from b to c is filled far past that.
  var tickets =
    untuned(lettered([99, 2, 2, 99, 1, 1, 1, 1, 1, 1, 1], "ab bc cd de ef fg fh fi fj fk"))
  fill_moves(edit tickets)
  filled = tickets.count(1, 2)
  expect filled / 2 > metropolis_count(tickets.layout, 1, 2)
  share_with_lingerers(edit tickets)
  expect tickets.count(1, 2) == filled / 2 and tickets.stays(0) > 0 and tickets.stays(3) > 0
}

test "a move gives lingerers all that it can spare, and no more" (seed: Int) {
  var tickets = untuned(scattered(14, each(0, 4, 12), each(5, 1000), seed))
  fill_moves(edit tickets)
  filled = copy tickets
  share_with_lingerers(edit tickets)
  for (a, b) in tickets.layout.open_moves() {
    half = filled.count(a, b) / 2
    kept = max(half - half % 2, metropolis_count(tickets.layout, a, b))
    expect tickets.count(a, b) == tickets.count(b, a) >= kept
    for beside_a in tickets.open_neighbors(a).filter(place => tickets.stays(place) > 0) {
      for beside_b in tickets.open_neighbors(b).filter(place => tickets.stays(place) > 0) {
        expect beside_a == beside_b or tickets.count(a, b) == kept
      }
    }
  }
}

test "every count is left even, so that detours can use up a place's stays" (seed: Int) {
  var tickets = untuned(scattered(14, each(0, 4, 12), each(5, 1000), seed))
  fill_moves(edit tickets)
  share_with_lingerers(edit tickets)
  for from in 0..14 {
    for to in 0..14 { expect tickets.count(from, to) % 2 == 0 }
  }
}

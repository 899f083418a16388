import ../tests/maps { lettered, scattered }
import ./fixtures { untuned }

// Returns how many more tickets take a move in this direction than in the other.
fn lead(tickets: Tickets, from: Size, to: Size) -> i128 {
  i128(tickets.count(from, to)) - tickets.count(to, from)
}

test "a later pass never undoes the direction that a move was given" (seed: Int) {
  var tickets = untuned(scattered(10, each(5, 30), each(5, 1000), seed))
  for least in [50_000, 5000, 500, 0, 0] {
    before = copy tickets
    turn_strong_loops(edit tickets, least)
    for from in 0..10 {
      for to in tickets.open_neighbors(from).filter(to => lead(before, from, to) > 0) {
        expect lead(tickets, from, to) >= lead(before, from, to)
      }
    }
  }
}

test "a long loop is turned, and not the short ones across it" {
  // The search passes up a loop of three at e, and one of four at f.
  var tickets = untuned(lettered([1, 1, 1, 1, 1, 1], "ab bc cf ce cd ef de fa"))
  turn_loops(edit tickets)
  for from in 0..6 {
    expect tickets.count(from, (from + 1) % 6) == 7 * tickets.count((from + 1) % 6, from)
  }

  expect lead(tickets, 2, 4) == 0 and lead(tickets, 2, 5) == 0
}

import random
import ./layout { Place }

fn counts(tickets: Tickets) -> List<List<Count>> {
  size = tickets.layout.places.size
  List.filled_by(size, from => List.filled_by(size, to => tickets.count(from, to)))
}

test "each direction of a move gets tickets by the smaller share" {
  places = [
    Place { name: "a", share: 1 },
    Place { name: "b", share: 3 },
    Place { name: "c", share: 2 },
    Place { name: "closed", share: 0 },
  ]

  tickets = Tickets.metropolis(Layout.new(places, [("a", "b"), ("b", "c"), ("b", "closed")]))
  expect counts(tickets) == [[240, 240, 0, 0], [240, 720, 480, 0], [0, 480, 480, 0], [0, 0, 0, 0]]
  expect tickets.total(1) == 1440
}

test "a place by itself stands still" {
  tickets = Tickets.metropolis(Layout.new([Place { name: "a", share: Int.max_value() }], []))
  expect tickets.count(0, 0) == tickets.total(0) > 0
}

test "each destination is named by exactly its count of a place's tickets" {
  places = [
    Place { name: "a", share: 1 },
    Place { name: "b", share: 3 },
    Place { name: "c", share: 2 },
  ]
  tickets = Tickets.metropolis(Layout.new(places, [("a", "b"), ("b", "c"), ("c", "a")]))
  for from in 0..3 {
    var named = List.filled(3, Count(0))
    runs = tickets.runs(from)
    for ticket in 0..Int(tickets.total(from)) { named[named_by(runs, ticket)] += 1 }
    expect named == counts(tickets)[from]
  }
}

test "each of a place's tickets is drawn as often as any other" {
  tickets = Tickets.metropolis(Layout.new([Place { name: "a", share: each(1, 3) }], []))
  var rng = random.new(1), drawn = List.filled(Int(tickets.total(0)), 0)
  for _ in 0..400 * drawn.size { drawn[Int(tickets.random_ticket(0, edit rng))] += 1 }

  // That's five standard deviations each way.
  expect drawn.all(count => 300 <= count <= 500)
}

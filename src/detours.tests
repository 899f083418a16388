import ../tests/maps { Sample, crowded, scattered }
import ./chain { Chain }
import ./fixtures { untuned }
import ./stays

fn expect_no_detour_is_left(sample: Sample) {
  var tickets = untuned(sample)
  stays.fill_moves(edit tickets)
  add_detours(edit tickets)
  for (a, b) in tickets.layout.open_moves() {
    eighth = metropolis_count(tickets.layout, a, b) / 8
    expect tickets.count(a, b) == tickets.count(b, a) >= eighth
    for via in tickets.open_neighbors(a).filter(via => tickets.open_neighbors(b).has(via)) {
      expect tickets.stays(via) == 0 or tickets.count(a, b) == eighth
    }
  }
}

test "a place only lingers if the moves between its neighbors are down to an eighth" (seed: Int) {
  expect_no_detour_is_left(scattered(10, each(5, 30), each(5, 1000), seed))
}

test "so does a place that has over 30 neighbors" {
  expect_no_detour_is_left(crowded(each(5, 1000), each(0..10)))
}

test "a dense map lingers about as little as if each place drew on all the moves around it" {
  var tickets = untuned(crowded(each(5, 1000), each(0..20)))
  stays.fill_moves(edit tickets)
  var even = copy tickets
  neighbors = even.layout.neighbors()
  for via in 0..neighbors.size {
    if even.stays(via) > 0 { draw_evenly(edit even, via, bypasses(even, neighbors, via)) }
  }

  add_detours(edit tickets)
  expect Chain.new(tickets).lingering().to_float() <= Chain.new(even).lingering().to_float() + 0.005
}

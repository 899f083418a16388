import ../tests/maps { scattered }
import ./fixtures { untuned }
import ./stays

test "a place only lingers if the moves between its neighbors are down to an eighth" (seed: Int) {
  var tickets = untuned(scattered(10, each(5, 30), each(5, 1000), seed))
  stays.fill_moves(edit tickets)
  add_detours(edit tickets)
  for (a, b) in tickets.layout.open_moves() {
    eighth = metropolis_count(tickets.layout, a, b) / 8
    expect tickets.count(a, b) == tickets.count(b, a) >= eighth
    for via in tickets.neighbors(a).filter(via => tickets.neighbors(b).has(via)) {
      expect tickets.stays(via) == 0 or tickets.count(a, b) == eighth
    }
  }
}

// Runs the stages of tuning in order, and says what each level promises.

part of wander

fn tune(edit tickets: Tickets, tuning: Tuning) {
  proved require is_reversible(tickets) and keeps_part(tickets, 1)
  claim is_tuned_from(tickets, old tickets, tuning)

  if Int(tuning) >= Int(Tuning.moves) {
    stays.fill_moves(edit tickets)
    stays.share_with_lingerers(edit tickets)
  }

  if Int(tuning) >= Int(Tuning.detours) { detours.add_detours(edit tickets) }
  if Int(tuning) >= Int(Tuning.loops) { loops.turn_loops(edit tickets) }
}

// The walk keeps this level's promises, beside the one that the Metropolis rule gives.
pub spec fn Walk.is_tuned(self, tuning: Tuning) -> Bool {
  is_tuned_from(@chain.tickets, Tickets.metropolis(@chain.layout()), tuning)
}

spec fn is_tuned_from(tuned: Tickets, untuned: Tickets, tuning: Tuning) -> Bool {
  lingers_no_more(tuned, untuned) and match tuning {
    :untuned => identical(tuned, untuned)
    :moves => no_neighbors_both_linger(tuned) and is_reversible(tuned) and keeps_part(tuned, 1)
    :detours => no_neighbors_both_linger(tuned) and is_reversible(tuned) and keeps_part(tuned, 8)
    :loops => no_neighbors_both_linger(tuned)
      and loops.is_within_seven_to_one(tuned)
      and keeps_part(tuned, 32)
  }
}

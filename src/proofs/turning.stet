// Why turning a loop keeps the shares.
//
// A lemma's lists have no size limit, but `place_before` is ordinary code, whose lists do. The
// prover assumes that limit in this package's folder, and not in an importer's. So an importer's
// release depends on each `Size.max_items()` here, though our own proof would pass without it.
// test/release.sh finds one that's missing.

part of tickets

proof fn next_move_can_lean(was: Tickets, now: [Tally], places: [Size], at: Size, amount: Count) {
  require places.size <= Size.max_items()  // For importers, as the top of this file says.
  require at < places.size, is_loop(places, was.layout)
  require amount < was.exact_count(places[at], place_before(places, at))
  require is_turned_up_to(was.tallies, now, places, at, amount)
  claim was.layout.is_open(place_before(places, at), places[at])
  claim amount < count_in(now, places[at], place_before(places, at))
  claim count_in(now, place_before(places, at), places[at]) + amount < 1 << 127

  counts_fit(was.tallies, was.layout, was.per_share)
  turns_one_more(places, was.layout, at, amount)
}

proof fn one_more_is_turned(
  was: [Tally],
  before: [Tally],
  now: [Tally],
  layout: Layout,
  places: [Size],
  at: Size,
  amount: Count,
) {
  require places.size <= Size.max_items()  // For importers, as the top of this file says.
  require at < places.size, is_loop(places, layout), was.size == layout.places.size
  require is_turned_up_to(was, before, places, at, amount)
  require is_leaned(before, now, place_before(places, at), places[at], amount)
  claim is_turned_up_to(was, now, places, at + 1, amount)

  turns_one_more(places, layout, at, amount)
}

proof fn turns_one_more(places: [Size], layout: Layout, at: Size, amount: Count) {
  require places.size <= Size.max_items()  // For importers, as the top of this file says.
  require at < places.size, is_loop(places, layout)
  claim turned(places, at, amount, places[at], place_before(places, at)) >= 0
  claim every a in 0..layout.places.size {
    every b in 0..layout.places.size {
      turned(places, at + 1, amount, a, b)
        == turned(places, at, amount, a, b)
          + leaned(place_before(places, at), places[at], amount, a, b)
    }
  }
}

proof fn whole_loop_is_balanced(
  was: [Tally],
  now: [Tally],
  layout: Layout,
  per_share: Int,
  start: Size,
  amount: Int,
) {
  require was.size == layout.places.size, is_balanced(was, layout, per_share)
  require is_shifted(was, now, start, start, amount)
  claim is_balanced(now, layout, per_share)
}

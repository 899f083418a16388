// Why turning a loop keeps the shares.

part of tickets

proof fn turns_one_more(places: [Size], layout: Layout, at: Size, amount: Count) {
  require at < places.size <= Size.max_items(), is_loop(places, layout)
  claim turned(places, at, amount, places[at], place_before(places, at)) >= 0
  claim every a in 0..layout.places.size {
    every b in 0..layout.places.size {
      turned(places, at + 1, amount, a, b)
        == turned(places, at, amount, a, b)
          + leaned(place_before(places, at), places[at], amount, a, b)
    }
  }
}

proof fn whole_loop_is_balanced(
  was: [Row],
  now: [Row],
  layout: Layout,
  per_share: Int,
  start: Size,
  amount: Int,
) {
  require was.size == layout.places.size, is_balanced(was, layout, per_share)
  require is_shifted(was, now, start, start, amount)
  claim is_balanced(now, layout, per_share)
}

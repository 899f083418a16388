// Why a trade of stays keeps the shares and the moves.

part of tickets

// What the first redirect takes from the tickets that name a place, the second gives back.
proof fn redirects_are_a_trade(
  was: [Tally],
  halfway: [Tally],
  now: [Tally],
  layout: Layout,
  per_share: Int,
  a: Size,
  b: Size,
  amount: Int,
) {
  require was.size == layout.places.size, layout.is_open(a, b)
  require is_balanced(was, layout, per_share), uses_only_moves(was, layout)
  require is_redirected(was, halfway, a, a, b, amount), is_redirected(halfway, now, b, b, a, amount)
  claim is_traded(was, now, a, b, amount)
  claim is_balanced(now, layout, per_share) and uses_only_moves(now, layout)
}

proof fn stays_are_diverted(
  was: Tickets,
  apart: [Tally],
  halfway: [Tally],
  now: Tickets,
  a: Size,
  beside_a: Size,
  b: Size,
  beside_b: Size,
  amount: Int,
) {
  require a != b, a != beside_a, b != beside_b
  require is_traded(was.tallies, apart, a, b, -amount)
  require is_traded(apart, halfway, a, beside_a, amount)
  require is_traded(halfway, now.tallies, b, beside_b, amount)
  claim now.has_spent_stays(was, beside_a, beside_b, amount)
}

proof fn trade_keeps_moves(
  was: [Tally],
  now: [Tally],
  layout: Layout,
  a: Size,
  b: Size,
  amount: Int,
) {
  require is_traded(was, now, a, b, amount), was.size == layout.places.size
  require count_in(was, a, b) + amount > 0, count_in(was, b, a) + amount > 0
  require every move in layout.moves { is_kept(was, layout, move.0, move.1) }
  claim every move in layout.moves { is_kept(now, layout, move.0, move.1) }
}

proof fn trade_is_reversible(was: Tickets, now: Tickets, a: Size, b: Size, amount: Int) {
  require is_traded(was.tallies, now.tallies, a, b, amount)
  claim if is_reversible(was) { is_reversible(now) }
}

// Why a trade of stays keeps the shares and the moves.

part of tickets

// The only change is that a and b traded `amount` of their stays.
spec fn is_traded(was: [Row], now: [Row], a: Size, b: Size, amount: Int) -> Bool {
  now.size == was.size and every from in 0..was.size {
    every to in 0..was.size {
      count_in(now, from, to) == count_in(was, from, to) + traded(a, b, amount, from, to)
    }
  }
}

// The only change is the one that `redirect` makes.
spec fn is_redirected(
  was: [Row],
  now: [Row],
  from: Size,
  old_to: Size,
  new_to: Size,
  amount: Int,
) -> Bool {
  now.size == was.size and every a in 0..now.size {
    every b in 0..now.size {
      count_in(now, a, b)
        == count_in(was, a, b) + if a == from { gain(b, new_to, old_to, amount) } else { 0 }
    }
  }
}

proof fn redirects_are_a_trade(
  was: [Row],
  halfway: [Row],
  now: [Row],
  a: Size,
  b: Size,
  amount: Int,
) {
  require a != b,
    is_redirected(was, halfway, a, b, a, amount),
    is_redirected(halfway, now, b, a, b, amount)
  claim is_traded(was, now, a, b, -amount)
}

// The ends of a diverted move spend just the stays that it gave them, so only their neighbors'
// change.
proof fn stays_are_diverted(
  a: Size,
  beside_a: Size,
  b: Size,
  beside_b: Size,
  amount: Int,
  place: Int,
) {
  require a != b, a != beside_a, b != beside_b
  claim traded(a, b, amount, place, place)
      - traded(a, beside_a, amount, place, place)
      - traded(b, beside_b, amount, place, place)
    == (if place == beside_a { amount } else { 0 }) + (if place == beside_b { amount } else { 0 })
}

proof fn trade_keeps_moves(was: [Row], now: [Row], layout: Layout, a: Size, b: Size, amount: Int) {
  require is_traded(was, now, a, b, amount), was.size == layout.places.size
  require count_in(was, a, b) + amount > 0, count_in(was, b, a) + amount > 0
  require every move in layout.moves { is_kept(was, layout, move.0, move.1) }
  claim every move in layout.moves { is_kept(now, layout, move.0, move.1) }
}

proof fn trade_is_reversible(was: Tickets, now: Tickets, a: Size, b: Size, amount: Int) {
  require is_traded(was.rows, now.rows, a, b, amount)
  claim if is_reversible(was) { is_reversible(now) }
}

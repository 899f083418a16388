// Trades tickets between standing still and moves. Each trade is the same in both directions.

part of tickets

// Has two neighbors each give `amount` of the tickets that stand still to the move between them.
pub fn Tickets.visit_each_other(edit self, a: Size, b: Size, amount: Count) {
  proved require @layout.is_open(a, b), amount <= min(@exact_count(a, a), @exact_count(b, b))
  claim if is_reversible(old self) { is_reversible(self) }
  claim identical(@layout, old @layout) and @per_share == old @per_share
  claim is_traded(old @tallies, @tallies, a, b, amount)

  // This follows from the trade, but without it an importer's search in stays.stet is long.
  claim @has_spent_stays(old self, a, b, amount)

  trade_stays(edit @tallies, @layout, @per_share, a, b, amount)
}

// Takes `amount` from each direction of the move between a and b. Each end trades visits with
// another neighbor instead, which stands still that much less. Those two may be the same place.
pub fn Tickets.divert(edit self, a: Size, beside_a: Size, b: Size, beside_b: Size, amount: Count) {
  proved require @layout.is_open(a, b), amount < min(@exact_count(a, b), @exact_count(b, a))
  proved require @layout.is_open(a, beside_a),
    @layout.is_open(b, beside_b),
    beside_a != b,
    beside_b != a
  proved require amount <= min(@exact_count(beside_a, beside_a), @exact_count(beside_b, beside_b))
  proved require beside_a != beside_b or 2 * amount <= @exact_count(beside_a, beside_a)
  claim identical(@layout, old @layout) and @per_share == old @per_share
  claim if is_reversible(old self) { is_reversible(self) }
  claim @exact_count(a, b) == (old self).exact_count(a, b) - amount
  claim @exact_count(b, a) == (old self).exact_count(b, a) - amount
  claim every from in 0..@layout.places.size {
    every to in 0..@layout.places.size {
      from == to
        or (from == a and to == b)
        or (from == b and to == a)
        or @exact_count(from, to) >= (old self).exact_count(from, to)
    }
  }

  claim @has_spent_stays(old self, beside_a, beside_b, amount)

  @stay_apart(a, b, amount)
  spec apart = @tallies
  @visit_each_other(a, beside_a, amount)
  spec halfway = @tallies
  @visit_each_other(b, beside_b, amount)

  // The move's ends spend just the stays that it gave them.
  proof stays_are_diverted(old self, apart, halfway, self, a, beside_a, b, beside_b, amount)
}

// Each of two places stands still `amount` less than before, and the others just as much.
pub spec fn Tickets.has_spent_stays(self, before: Tickets, a: Size, b: Size, amount: Int) -> Bool {
  every place in 0..@layout.places.size {
    @exact_count(place, place)
      == before.exact_count(place, place)
        - (if place == a { amount } else { 0 })
        - (if place == b { amount } else { 0 })
  }
}

// The reverse of `visit_each_other`.
fn Tickets.stay_apart(edit self, a: Size, b: Size, amount: Count) {
  require max(a, b) < @layout.places.size, @layout.is_open(a, b)
  require amount < @count(a, b), amount < @count(b, a)
  claim if is_reversible(old self) { is_reversible(self) }
  claim identical(@layout, old @layout) and @per_share == old @per_share
  claim is_traded(old @tallies, @tallies, a, b, -amount)

  proof counts_fit(@tallies, @layout, @per_share)  // So neither redirect overflows.
  redirect(edit @tallies, a, b, a, amount)
  spec halfway = @tallies
  redirect(edit @tallies, b, a, b, amount)

  // Together they're a trade in reverse, which leaves the move some tickets, the same each way.
  proof redirects_are_a_trade(old @tallies, halfway, @tallies, @layout, @per_share, a, b, -amount)
  proof trade_keeps_moves(old @tallies, @tallies, @layout, a, b, -amount)
  proof trade_is_reversible(old self, self, a, b, -amount)
}

// The only change is that a and b traded `amount` of their stays.
spec fn is_traded(was: [Tally], now: [Tally], a: Size, b: Size, amount: Int) -> Bool {
  now.size == was.size and every from in 0..was.size {
    every to in 0..was.size {
      count_in(now, from, to) == count_in(was, from, to) + traded(a, b, amount, from, to)
    }
  }
}

// What the count from one place to another gains when a and b trade `amount` of their stays.
spec fn traded(a: Int, b: Int, amount: Int, from: Int, to: Int) -> Int {
  if (from != a and from != b) or (to != a and to != b) {
    0
  } else if from == to {
    -amount
  } else {
    amount
  }
}

// Has two neighbors send each other the same number of the tickets that stood still.
fn trade_stays(
  edit tallies: List<Tally>,
  layout: Layout,
  per_share: Int,
  a: Size,
  b: Size,
  amount: Count,
) {
  require layout.is_open(a, b)
  proved require tallies.size == layout.places.size
  proved require is_balanced(tallies, layout, per_share) and uses_only_moves(tallies, layout)
  proved require amount <= min(count_in(tallies, a, a), count_in(tallies, b, b))
  claim never panics
  claim is_traded(old tallies, tallies, a, b, amount)
  claim is_balanced(tallies, layout, per_share) and uses_only_moves(tallies, layout)
  claim if amount > 0 { is_kept(tallies, layout, a, b) }

  proof counts_fit(tallies, layout, per_share)  // So neither redirect overflows.
  redirect(edit tallies, a, a, b, amount)
  spec halfway = tallies
  redirect(edit tallies, b, b, a, amount)

  // Together they're a trade, which keeps the shares.
  proof redirects_are_a_trade(old tallies, halfway, tallies, layout, per_share, a, b, amount)
}

// Has some of a place's tickets name another destination.
fn redirect(edit tallies: List<Tally>, from: Size, old_to: Size, new_to: Size, amount: Count) {
  proved require from < tallies.size, old_to < tallies.size, new_to < tallies.size, old_to != new_to
  proved require amount <= count_in(tallies, from, old_to),
    count_in(tallies, from, new_to) + amount < 1 << 127
  claim never panics
  claim is_redirected(old tallies, tallies, from, old_to, new_to, amount)

  add(edit tallies, from, old_to, -amount)
  add(edit tallies, from, new_to, amount)
}

// The only change is that `amount` of a place's tickets name `new_to` in place of `old_to`. The
// sums follow, and no other destination gains an entry.
spec fn is_redirected(
  was: [Tally],
  now: [Tally],
  from: Size,
  old_to: Size,
  new_to: Size,
  amount: Int,
) -> Bool {
  now.size == was.size
    and (every a in 0..now.size {
      every b in 0..now.size {
        count_in(now, a, b)
          == count_in(was, a, b) + if a == from { gain(b, new_to, old_to, amount) } else { 0 }
      }
    })
    and (every place in 0..now.size {
      held_by(now, place) == held_by(was, place)
        and naming(now, place) == naming(was, place) + gain(place, new_to, old_to, amount)
    })
    and every a in 0..now.size {
      every b: Size {
        now[a].has(b) == (was[a].has(b) or (a == from and (b == old_to or b == new_to)))
      }
    }
}

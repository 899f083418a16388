// Decides where the walkers that would have turned back at a place go instead.
//
// Each of the place's moves has a slot on a wheel, as wide as the traffic that would turn back
// along it. Those walkers go to the slots under an arc, which starts one widest slot further round
// than their own. The arcs cover the wheel evenly, so each move gets as much traffic as it lost.
//
// An arc only reaches its own slot if that's over half of the wheel. The other slots then have no
// room for the rest, so no way of dealing them out could turn back less.

part proofs/wheel

import ./tickets { Count }

// Two laps of a wheel have to fit in a Count.
pub const longest_wheel: i128 = 1 << 125

pub type Wheel {
  // Slot i runs from `bounds[i]` to `bounds[i + 1]`.
  bounds: List<Count>,
  widest: Count,
  // Each arc is this many times as long as its slot.
  pub readonly spread: Size,
}
  claim are_bounds(@bounds) and @widest <= @bounds[@bounds.size - 1] <= longest_wheel
  claim every slot in 0..@bounds.size - 1 { @bounds[slot + 1] - @bounds[slot] <= @widest }
  claim @spread == 1 or is_even_spread(@bounds, @widest, @spread)

spec fn are_bounds(bounds: [Count]) -> Bool {
  bounds.size > 0 and bounds[0] == 0 and every j in 0..bounds.size {
    every i in 0..j { bounds[i] <= bounds[j] }
  }
}

spec fn is_even_spread(bounds: [Count], width: Int, spread: Int) -> Bool {
  spread > 0
    and spread == bounds.size - 2
    and width * spread == bounds[bounds.size - 1] - width
    and every slot in 0..bounds.size - 1 { bounds[slot + 1] - bounds[slot] == width }
}

pub spec fn Wheel.slots(self) -> Int { @bounds.size - 1 }

spec fn Wheel.bound(self, at: Int) -> Int {
  if 0 <= at < @bounds.size { @bounds[at] } else { 0 }
}

pub spec fn Wheel.width(self, slot: Int) -> Int { @bound(slot + 1) - @bound(slot) }

pub spec fn Wheel.arc_length(self, slot: Int) -> Int { @width(slot) * @spread }

// On an even wheel, whose widths are all the same, each arc covers all the other slots.
pub fn Wheel.new(widths: [Count], is_even: Bool) -> Wheel {
  proved require widths.sum() <= longest_wheel
  proved require not is_even or every width in widths { width == widths[0] }
  claim result.slots() == widths.size
    and every slot, width in widths { result.width(slot) == width }
  claim result.spread == if is_even and widths.size > 1 { widths.size - 1 } else { 1 }

  var bounds: List<Count> = [0]
  for slot, width in widths {
    invariant bounds.size == slot + 1 and are_bounds(bounds)
    invariant bounds[slot] == widths[..slot].sum()
    invariant every earlier in 0..slot { bounds[earlier + 1] - bounds[earlier] == widths[earlier] }
    invariant not is_even or slot == 0 or bounds[slot] == slot * widths[0]

    bounds.push(bounds[slot] + width)
  }

  spread = if is_even and widths.size > 1 { widths.size - 1 } else { 1 }
  Wheel { bounds, widest: widths.max() else 0, spread }
}

pub fn Wheel.length(self) -> Count { @bounds[@bounds.size - 1] }

// Returns how much of all the arcs lies over their own slots.
pub fn Wheel.forced_back(self) -> Count { max(@widest - (@length() - @widest), 0) }

// Returns how much of one slot's arc lies over another slot.
pub fn Wheel.overlap(self, from: Size, to: Size) -> Count {
  proved require max(from, to) < @slots()
  claim result == @exact_overlap(from, to)

  start = @bounds[from] + @widest
  end = start + (@bounds[from + 1] - @bounds[from]) * @spread
  @part_before(end, to) - @part_before(start, to)
}

// The same, for claims.
pub spec fn Wheel.exact_overlap(self, from: Int, to: Int) -> Int {
  spec start = @bound(from) + @widest
  @exact_part_before(start + @arc_length(from), to) - @exact_part_before(start, to)
}

// Returns how much of a slot is passed on the way to a point, which may be on the second lap.
fn Wheel.part_before(self, point: Count, slot: Size) -> Count {
  proved require slot < @slots()
  claim result == @exact_part_before(point, slot)

  (start, end) = (@bounds[slot], @bounds[slot + 1])
  (point.clamp(start, end) - start) + ((point - @length()).clamp(start, end) - start)
}

spec fn Wheel.exact_part_before(self, point: Int, slot: Int) -> Int {
  @covered(point, slot + 1) - @covered(point, slot)
}

// How much of the first `slots` slots is passed on the way to a point.
spec fn Wheel.covered(self, point: Int, slots: Int) -> Int {
  min(point, @bound(slots)) + min(max(point - @bound(@slots()), 0), @bound(slots))
}

// Returns the slot that lies under a point of another slot's arc.
pub fn Wheel.landing(self, from: Size, offset: Count) -> Size {
  proved require from < @slots() and offset < @arc_length(from)
  claim result < @slots() and every to in 0..@slots() { @lands(from, offset, to) == (to == result) }

  ahead = @bounds[from] + @widest + offset
  point = if ahead < @length() { ahead } else { ahead - @length() }
  @bounds.partition_point(bound => bound <= point) - 1
}

// That point is in this slot, on the first lap or the second.
pub spec fn Wheel.lands(self, from: Int, offset: Int, to: Int) -> Bool {
  spec point = @bound(from) + @widest + offset
  @bound(to) <= point < @bound(to + 1) or @bound(to) <= point - @bound(@slots()) < @bound(to + 1)
}

// Decides where the walkers that would have turned back at a place go instead.
//
// Each of the place's moves has a slot on a wheel, as wide as the traffic that would turn back
// along it. Those walkers go to the slots under an arc, which starts one widest slot further round
// than their own. The arcs cover the wheel evenly, so each move gets as much traffic as it lost.
//
// An arc only reaches its own slot if that's over half of the wheel. The other slots then have no
// room for the rest, so no way of dealing them out could turn back less.

import ./tickets { Count }

pub type Wheel {
  // Slot i runs from `bounds[i]` to `bounds[i + 1]`.
  bounds: List<Count>,
  widest: Count,
  // Each arc is this many times as long as its slot.
  pub readonly spread: Size,
}

// On an even wheel, whose widths are all the same, each arc covers all the other slots.
pub fn Wheel.new(widths: [Count], is_even: Bool) -> Wheel {
  var bounds: List<Count> = [0]
  for slot, width in widths { bounds.push(bounds[slot] + width) }

  spread = if is_even and widths.size > 1 { widths.size - 1 } else { 1 }
  Wheel { bounds, widest: widths.max() else 0, spread }
}

pub fn Wheel.length(self) -> Count { @bounds[@bounds.size - 1] }

// Returns how much of all the arcs lies over their own slots.
pub fn Wheel.forced_back(self) -> Count { max(@widest - (@length() - @widest), 0) }

// Returns how much of one slot's arc lies over another slot.
pub fn Wheel.overlap(self, from: Size, to: Size) -> Count {
  start = @bounds[from] + @widest
  end = start + (@bounds[from + 1] - @bounds[from]) * @spread
  @part_before(end, to) - @part_before(start, to)
}

// Returns how much of a slot is passed on the way to a point, which may be on the second lap.
fn Wheel.part_before(self, point: Count, slot: Size) -> Count {
  (start, end) = (@bounds[slot], @bounds[slot + 1])
  (point.clamp(start, end) - start) + ((point - @length()).clamp(start, end) - start)
}

// Returns the slot that lies under a point of another slot's arc.
pub fn Wheel.landing(self, from: Size, offset: Count) -> Size {
  ahead = @bounds[from] + @widest + offset
  point = if ahead < @length() { ahead } else { ahead - @length() }
  @bounds.partition_point(bound => bound <= point) - 1
}

// Lemmas about how a wheel's arcs cover its slots.

part of wheel

// Every point of an arc lies over some slot.
pub proof fn arc_is_dealt_out(wheel: Wheel, from: Int) {
  require 0 <= from < wheel.slots()
  claim range_list(0, wheel.slots()).sum(to => wheel.exact_overlap(from, to))
    == wheel.arc_length(from)

  spec start = wheel.bound(from) + wheel.widest
  spec end = start + wheel.arc_length(from)
  differences_add_up(
    wheel.slots(),
    to => wheel.exact_overlap(from, to),
    slots => wheel.covered(end, slots) - wheel.covered(start, slots),
  )
}

// A slot gets as much from all the arcs as its own arc gives out.
pub proof fn slot_is_refilled(wheel: Wheel, to: Int) {
  spec slots = range_list(0, wheel.slots())

  require 0 <= to < wheel.slots()

  claim slots.sum(from => wheel.exact_overlap(from, to)) == wheel.arc_length(to)

  if wheel.spread == 1 {
    differences_add_up(
      wheel.slots(),
      from => wheel.exact_overlap(from, to),
      from => wheel.exact_part_before(wheel.bound(from) + wheel.widest, to),
    )
  } else {
    prove every from in slots {
      wheel.exact_overlap(from, to) == if from == to { 0 } else { wheel.widest }
    }

    sum_differs_at(slots, to, from => wheel.exact_overlap(from, to), _ => wheel.widest)
  }
}

proof fn differences_add_up(size: Int, term: fn(Int) -> Int, running: fn(Int) -> Int) {
  require size >= 0, every at in 0..size { term(at) == running(at + 1) - running(at) }
  claim range_list(0, size).sum(term) == running(size) - running(0)
  decreases size

  if size > 0 { differences_add_up(size - 1, term, running) }
}

// The points of an arc that land in a slot are just as many as their overlap.
pub proof fn landings_match_overlap(wheel: Wheel, from: Int, to: Int) {
  require 0 <= from < wheel.slots(), 0 <= to < wheel.slots()
  claim range_list(0, wheel.arc_length(from)).count(offset => wheel.lands(from, offset, to))
    == wheel.exact_overlap(from, to)

  landings_so_far(wheel, from, to, wheel.arc_length(from))
}

proof fn landings_so_far(wheel: Wheel, from: Int, to: Int, length: Int) {
  spec start = wheel.bound(from) + wheel.widest

  require 0 <= to < wheel.slots(), length >= 0

  claim range_list(0, length).count(offset => wheel.lands(from, offset, to))
    == wheel.exact_part_before(start + length, to) - wheel.exact_part_before(start, to)

  decreases length

  if length > 0 { landings_so_far(wheel, from, to, length - 1) }
}

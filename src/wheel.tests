type Width = Int where 1 <= it <= 12
type Widths = List<Width> where 1 <= it.size <= 7

fn overlaps(wheel: Wheel, size: Size) -> List<List<Count>> {
  List.filled_by(size, from => List.filled_by(size, to => wheel.overlap(from, to)))
}

// Counts where each point of each arc lands.
fn landings(wheel: Wheel, widths: [Count]) -> List<List<Count>> {
  var landed = List.filled(widths.size, List.filled(widths.size, Count(0)))
  for from, width in widths {
    for offset in 0..Int(width) * wheel.spread { landed[from][wheel.landing(from, offset)] += 1 }
  }

  landed
}

test "each arc starts one widest slot further round" {
  expect overlaps(Wheel.new([2, 3, 2], false), 3) == [[0, 2, 0], [1, 0, 2], [1, 1, 0]]
  expect overlaps(Wheel.new([1, 5, 2], false), 3) == [[0, 1, 0], [1, 2, 2], [0, 2, 0]]
}

test "each slot gets what it gave, and keeps only what the others can't take" (sizes: Widths) {
  widths = sizes.map(size => Count(size))
  wheel = Wheel.new(widths, false)
  found = overlaps(wheel, widths.size)
  expect found == landings(wheel, widths)
  for slot, width in widths {
    expect found[slot].sum() == width and found.sum(row => row[slot]) == width
    expect found[slot][slot] == max(width - (widths.sum() - width), 0)
  }
}

test "on an even wheel, an arc covers each of the other slots once" {
  widths = List.filled(each(1..6), Count(each(1, 6)))
  wheel = Wheel.new(widths, true)
  found = overlaps(wheel, widths.size)
  expect found == landings(wheel, widths)
  for from, row in found {
    for to, overlap in row {
      expect overlap == if from != to or widths.size == 1 { widths[0] } else { 0 }
    }
  }
}

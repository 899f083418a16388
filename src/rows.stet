// Builds the rows that callers are shown, with or without momentum.

part of wander

// The row is the table's for this place.
pub spec fn Walk.has_row(self, from: Size, row: Row) -> Bool {
  spec places = @chain.layout().places
  from < places.size
    and is_row(row, places, from, to => @chain.ways(from, to), @chain.all_ways(from))
}

// The row is that of a walker that's at one place and came from another.
pub spec fn MomentumWalk.has_row(self, from: Size, at: Size, row: Row) -> Bool {
  spec places = @momentum.chain.layout().places
  at < places.size
    and is_row(row, places, at, to => @momentum.ways(from, at, to), @momentum.all_ways(from, at))
}

// The row has one exit for each place that a step may lead to. That step's chance is
// `ways(to) / all_ways`.
spec fn is_row(row: Row, places: [Place], at: Size, ways: fn(Int) -> Int, all_ways: Int) -> Bool {
  require at < places.size

  row.place == places[at].name
    and row.exits.all_distinct(exit => exit.to)
    and (every exit in row.exits {
      any to, place in places {
        place.name == exit.to and is_positive_chance(exit.chance, ways(to), all_ways)
      }
    })
    and every to, place in places {
      ways(to) == 0 or any exit in row.exits { exit.to == place.name }
    }
}

fn Walk.row(self, from: Size) -> Row {
  require from < @chain.layout().places.size
  claim @has_row(from, result)

  named_row(@chain.layout().places, from, @chain.steps(from))
}

fn MomentumWalk.numbered_row(self, from: Size, at: Size) -> Row {
  proved require at < @momentum.chain.layout().places.size
  claim @has_row(from, at, result)

  named_row(@momentum.chain.layout().places, at, @momentum.steps(from, at))
}

// Gives names to a place and its steps.
fn named_row(places: [Place], at: Size, steps: [Step]) -> Row {
  proved require at < places.size and every step in steps { step.to < places.size }
  claim result.place == places[at].name and result.exits.size == steps.size
  claim every number, step in steps {
    result.exits[number].to == places[step.to].name and result.exits[number].chance == step.chance
  }

  exits = steps.map(step => Exit { to: places[step.to].name, chance: step.chance })
  Row { place: places[at].name, exits }
}

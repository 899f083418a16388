// Builds a random walk over allowed moves that spends a requested share of time in each place.

pub module

import ./src/chain { Chain }
import ./src/chance
import ./src/layout { Layout }
import ./src/tickets { Tickets }

pub type Place = layout.Place
pub type Problem = layout.Problem
pub type Chance = chance.Chance

// The chances of every step from every place. A Walk never changes, and is cheap to copy.
pub type Walk { chain: Frozen<Chain> }

// One place's part of the table. Its exits' chances are positive, and add up to exactly one.
pub data Row { place: Text, exits: List<Exit> }

// An exit that leads to the row's own place is the chance of standing still.
pub data Exit { to: Text, chance: Chance }

Row is Shown {
  fn text(self) -> Text {
    "{@place} -> {@exits.map(exit => "{exit.to} {exit.chance}").join(", ")}"
  }
}

// Builds a walk that keeps the places' shares. Each move can be made in either direction. If the
// places with positive shares can't all reach each other, it fails with `:cut_off` and the groups.
pub fn build(places: [Place], moves: [(Str, Str)]) -> Walk fails Problem {
  tickets = Tickets.metropolis(Layout.new(places, moves))
  Walk { chain: Frozen.of(Chain.new(tickets)) }
}

// Returns the chance that a step from one place ends in the other.
pub fn Walk.chance(self, from: Str, to: Str) -> Chance fails Problem {
  @chain.chance(@chain.layout().number_of(from), @chain.layout().number_of(to))
}

// Returns a row for each place. Rows and exits are in the order that the places were given.
pub fn Walk.table(self) -> List<Row> {
  places = @chain.layout().places
  List.filled_by(places.size, from => {
    exits = @chain.destinations(from)
      .map(to => Exit { to: places[to].name, chance: @chain.chance(from, to) })

    Row { place: places[from].name, exits }
  })
}

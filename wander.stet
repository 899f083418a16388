// Builds a random walk over allowed moves that spends a requested share of time in each place.

pub module

must only panic explicitly
must terminate

// This file has the public types and calls. What they lean on is in these parts.
part proved, src/rows, src/tuning

import random { Rng }
import ./src/chain { Chain, Step, is_positive_chance }
import ./src/chance
import ./src/detours
import ./src/groups { are_the_groups, is_connected }
import ./src/layout { Layout, has_place, is_listed, is_well_formed }
import ./src/loops
import ./src/momentum { Momentum, fits_momentum }
import ./src/problem
import ./src/rules { is_reversible, keeps_part, lingers_no_more, no_neighbors_both_linger }
import ./src/stays
import ./src/tickets { Tickets }
import ./src/travel { Times }
import ./src/trips { is_in_one_piece, is_last_left, is_named_trip, is_refusal }
import ./src/ways_out { has_way_out, leaves_within }

pub type Place = layout.Place
pub type Problem = problem.Problem
pub type Chance = chance.Chance

// How far to tune a walk. Each does all that the one before it does.
pub type Tuning =
  // The Metropolis rule alone.
  | untuned
  // Shifts chances from standing still onto moves.
  | moves
  // Also sends some traffic through places that still linger, around loops of three.
  | detours
  // Also gives loops a direction. Before this, each move is taken as often one way as the other.
  | loops

// The chances of every step from every place. A Walk never changes, and is cheap to copy.
pub type Walk { chain: Frozen<Chain> }
  claim is_in_one_piece(@chain.layout())

// One place's part of the table. Its exits' chances are positive, and add up to exactly one.
pub data Row { place: Text, exits: List<Exit> }

// An exit that leads to the row's own place is the chance of standing still.
pub data Exit { to: Text, chance: Chance }

Row is Shown {
  fn text(self) -> Text {
    "{@place} -> {@exits.map(exit => "{exit.to} {exit.chance}").join(", ")}"
  }
}

// Builds a walk that keeps the places' shares. Each move can be made in either direction. If the
// places with positive shares can't all reach each other, it fails with `:cut_off` and the groups.
pub fn build(places: [Place], moves: [(Str, Str)], tuning: Tuning = :loops) -> Walk fails Problem {
  claim succeeds == (is_well_formed(places, moves) and is_connected(places, moves))
  claim if succeeds { result.is_on(places, moves) }
  claim if fails and is_well_formed(places, moves) { fails :cut_off(_) }
  claim if fails :cut_off(groups) { groups.size > 1 and are_the_groups(groups, places, moves) }
  claim if succeeds and tuning is :untuned { result.chain.tickets.is_metropolis() }
  claim if succeeds { result.is_tuned(tuning) }
  claim never panics
  claim terminates

  var tickets = Tickets.metropolis(Layout.new(places, moves))
  tune(edit tickets, tuning)
  proof trips.connected_is_in_one_piece(tickets.layout, moves)
  Walk { chain: Frozen.of(Chain.new(tickets)) }
}

// Returns the chance that a step from one place ends in the other.
pub fn Walk.chance(self, from: Str, to: Str) -> Chance fails Problem {
  spec known = @chain.layout()
  claim fails == not (has_place(known.places, from) and has_place(known.places, to))
  claim every a, first in known.places {
    every b, second in known.places {
      if first.name == from and second.name == to {
        succeeds and result.numerator * @chain.all_ways(a) == @chain.ways(a, b) * result.denominator
      }
    }
  }

  @chain.chance(@chain.layout().number_of(from), @chain.layout().number_of(to))
}

// Returns a row for each place. Rows and exits are in the order that the places were given.
pub fn Walk.table(self) -> List<Row> {
  claim result.size == @chain.layout().places.size
  claim every from, row in result { @has_row(from, row) }

  List.filled_by(@chain.layout().places.size, from => @row(from))
}

// Returns the part of all steps that are spent standing still, in the long run.
pub fn Walk.lingering(self) -> Chance {
  claim @chain.is_lingering(result)

  @chain.lingering()
}

// Something that follows a Walk. A copy goes on to take the same steps as the original.
pub type Walker { pub readonly walk: Walk, at: Size, rng: Rng }
  claim @at < @walk.chain.layout().places.size and not @walk.chain.is_stranded(@at)

// Returns a walker that stands at `start`. The same seed gives the same steps. It fails with
// `:stranded` if no place with a share can be reached from there.
pub fn Walk.walker(self, start: Str, seed: Int) -> Walker fails Problem {
  claim succeeds == has_way_out(@chain.layout(), start)
  claim if succeeds { result.place() == start and identical(result.walk, self) }
  claim never panics

  Walker { walk: self, at: @chain.starting_place(start), rng: random.new(seed) }
}

// Returns the name of the place where the walker is.
pub fn Walker.place(self) -> Str { @walk.chain.layout().places[@at].name }

// Takes one step, which may be to stand still, and returns the place where it ends.
pub fn Walker.step(edit self) -> Text {
  claim result == @place() and identical(@walk, old @walk)
  claim @at == old @at or @walk.chain.layout().has_move(old @at, @at)
  claim @walk.chain.is_step(old @at, @at, old @rng, @rng)
  claim never panics

  @at = @walk.chain.step(@at, edit @rng)
  @place()
}

// Goes to a place at once, and returns the places that it entered, ending with that one. It takes
// the fewest moves, but leaves places with no share by a shortest way, and never goes back to them.
// It fails with `:place_without_share` if the place has none.
pub fn Walker.send_to(edit self, place: Str) -> List<Text> fails Problem {
  spec known = (old @walk).chain.layout()
  claim succeeds == has_share(known.places, place)
  claim if succeeds {
    @place() == place and is_named_trip(known, old @at, @at, result)
  }

  claim if fails problem { is_refusal(problem, known, place) }
  claim if fails or (old self).place() == place { identical(self, old self) }
  claim identical(@walk, old @walk) and identical(@rng, old @rng)
  claim never panics

  trip = trips.find(@walk.chain, @at, place)
  @at = trip.end
  trip.entered
}

// The expected number of steps between every two places.
pub type TravelTimes { times: Times }

// Works out all the travel times, so keep the result. For n places with a share, it takes time in
// proportion to n cubed, and memory to n squared, which is about 3 GB for 10,000. If n is over the
// limit, it fails at once with `:too_many_places`.
pub fn Walk.travel_times(self, limit: Int = 10_000) -> TravelTimes fails Problem {
  spec with_share = @chain.layout().places.count(place => place.share > 0)
  claim fails == (with_share > limit)
  claim if fails {
    fails :too_many_places(found, allowed) and found == with_share and allowed == limit
  }

  claim if limit < 1 { fails }

  // The memory is never spent on a walk that's over the limit.
  claim before Times.new(_) { with_share <= limit }

  count = @chain.layout().places.count(place => place.share > 0)
  if count > limit { fail :too_many_places(count, limit) }
  TravelTimes { times: Times.new(@chain) }
}

// Returns the expected number of steps until a walker at `from` first gets to `to`, which is 0 if
// they're the same. Returns none if it never would, which takes a place with no share.
pub fn TravelTimes.between(self, from: Str, to: Str) -> F64? fails Problem {
  @times.between(@times.chain.layout().number_of(from), @times.chain.layout().number_of(to))
}

// A walk whose chances also depend on the place that the walker's last move left. Each move has the
// same traffic as in the walk that it was made from. It never changes, and is cheap to copy.
pub type MomentumWalk { momentum: Frozen<Momentum> }
  claim is_in_one_piece(@momentum.chain.layout())

// Returns a walk that turns back less. At a momentum of 100 it does so as seldom as it can, and at
// 0 as often as this one. It fails with `:bad_momentum` outside that range, and with
// `:share_too_large` if the chances might not be exact.
pub fn Walk.with_momentum(self, momentum: Int = 90) -> MomentumWalk fails Problem {
  claim succeeds == (0 <= momentum <= 100 and fits_momentum(@chain.value))
  claim if succeeds {
    identical(result.momentum.chain, @chain) and result.momentum.percent == momentum
  }

  claim never panics

  MomentumWalk { momentum: Frozen.of(Momentum.new(@chain, momentum)) }
}

// Returns the chances of a walker that's at one place and came from another, as a row like the
// table's. It fails with `:no_move` unless they're two different places that a listed move joins.
pub fn MomentumWalk.row(self, at: Str, came_from: Str) -> Row fails Problem {
  spec known = @momentum.chain.layout()
  claim if not (has_place(known.places, at) and has_place(known.places, came_from)) { fails }
  claim every a, first in known.places {
    every b, second in known.places {
      if first.name == came_from and second.name == at {
        if known.has_move(a, b) {
          succeeds and @has_row(a, b, result)
        } else {
          fails :no_move(_, _)
        }
      }
    }
  }

  layout = @momentum.chain.layout()
  (here, from) = (layout.number_of(at), layout.number_of(came_from))
  if not layout.has_move(from, here) { fail :no_move(came_from, at) }
  @numbered_row(from, here)
}

// Returns the part of all steps that go back to where the walker came from, in the long run.
pub fn MomentumWalk.turning_back(self) -> F64 { @momentum.turning_back() }

// Something that follows a MomentumWalk. A copy goes on to take the same steps as the original.
// Until it moves, `came_from` is its own place.
pub type MomentumWalker { pub readonly walk: MomentumWalk, came_from: Size, at: Size, rng: Rng }
  claim @at < @walk.momentum.chain.layout().places.size
    and not @walk.momentum.chain.is_stranded(@at)

// Returns a walker that stands at `start` and hasn't moved yet. The same seed gives the same steps.
// It fails with `:stranded` if no place with a share can be reached from there.
pub fn MomentumWalk.walker(self, start: Str, seed: Int) -> MomentumWalker fails Problem {
  claim succeeds == has_way_out(@momentum.chain.layout(), start)
  claim if succeeds {
    result.place() == start and result.came_from == result.at and identical(result.walk, self)
  }

  claim never panics

  at = @momentum.chain.starting_place(start)
  MomentumWalker { walk: self, came_from: at, at, rng: random.new(seed) }
}

// Returns the name of the place where the walker is.
pub fn MomentumWalker.place(self) -> Str { @walk.momentum.chain.layout().places[@at].name }

// Takes one step, which may be to stand still, and returns the place where it ends.
pub fn MomentumWalker.step(edit self) -> Text {
  claim result == @place() and identical(@walk, old @walk)
  claim @at == old @at or @walk.momentum.chain.layout().has_move(old @at, @at)
  claim @walk.momentum.is_step(old @came_from, old @at, @at, old @rng, @rng)
  claim @came_from == if @at == old @at { old @came_from } else { old @at }
  claim never panics

  to = @walk.momentum.step(@came_from, @at, edit @rng)
  if to != @at {
    @came_from = @at
    @at = to
  }

  @place()
}

// Makes the same trip as Walker.send_to, and fails as it does. The walker then came from the place
// that the trip's last move left.
pub fn MomentumWalker.send_to(edit self, place: Str) -> List<Text> fails Problem {
  spec known = (old @walk).momentum.chain.layout()
  claim succeeds == has_share(known.places, place)
  claim if succeeds {
    @place() == place and is_named_trip(known, old @at, @at, result)
  }

  claim if fails problem { is_refusal(problem, known, place) }
  claim if fails or (old self).place() == place { identical(self, old self) }
  claim identical(@walk, old @walk) and identical(@rng, old @rng)
  claim if succeeds and result.size > 0 { is_last_left(@came_from, known, old @at, result) }
  claim never panics

  trip = trips.find(@walk.momentum.chain, @at, place)
  @came_from = trip.last_left else @came_from
  @at = trip.end
  trip.entered
}

// Works out all the travel times for a walker that hasn't moved yet, so keep the result. It costs
// what Walk.travel_times does for n places, where n is the places with a share plus twice the moves
// between them. If n is over the limit, it fails at once with `:too_many_states`.
pub fn MomentumWalk.travel_times(self, limit: Int = 10_000) -> TravelTimes fails Problem {
  spec known = @momentum.chain.layout()
  spec states = known.places.count(place => place.share > 0)
    + 2 * known.moves.keys()
      .count(((a, b)) => known.places[a].share > 0 and known.places[b].share > 0)
  claim fails == (states > limit)
  claim if fails {
    fails :too_many_states(found, allowed) and found == states and allowed == limit
  }

  // The memory is never spent on a walk that's over the limit.
  claim before Times.with_momentum(_) { states <= limit }

  layout = @momentum.chain.layout()
  count = layout.places.count(place => place.share > 0)
    + 2 * layout.moves.keys().count(((a, b)) => layout.has_share(a) and layout.has_share(b))
  if count > limit { fail :too_many_states(count, limit) }
  TravelTimes { times: Times.with_momentum(@momentum.value) }
}

// The package's promises, stated of whole walks.

part of wander

// The walk has just these places and shares, and just these moves.
pub spec fn Walk.is_on(self, places: [Place], moves: [(Str, Str)]) -> Bool {
  @chain.layout().places == places and @chain.layout().has_just(moves)
}

// The place with this name has a share.
pub spec fn has_share(places: [Place], name: Str) -> Bool {
  any place in places { place.name == name and place.share > 0 }
}

// The chance of a step is `chain.ways(from, to) / chain.all_ways(from)`, as Walk.chance claims. So
// this says that a place's chances add up to one.
pub proof fn chances_add_up_to_one(walk: Walk, from: Size) {
  spec size = walk.chain.layout().places.size

  require from < size

  claim range_list(0, size).sum(to => walk.chain.ways(from, to)) == walk.chain.all_ways(from)

  chain.ways_add_up(walk.chain.value, from)
}

// Put `per_share` walkers on each place for each unit of its share. Then that many walkers arrive
// at each place in a step, on average, since `ways(from, to)` of those at `from` go to `to`.
pub proof fn a_step_preserves_the_shares(walk: Walk, to: Size) {
  spec places = walk.chain.layout().places
  spec per_share = walk.chain.tickets.per_share

  require to < places.size

  claim per_share > 0
  claim every from, place in places {
    place.share == 0 or walk.chain.all_ways(from) == place.share * per_share
  }

  claim range_list(0, places.size).sum(from => walk.chain.arrivals(from, to))
    == places[to].share * per_share

  chain.arrivals_add_up(walk.chain.value, to)
}

// Walker.step claims to draw one of the `all_ways` from its place, and to go to that way's end. So
// this says that a walker takes each step with just the chance that Walk.chance gives.
pub proof fn the_walker_follows_the_table(walk: Walk, from: Size, to: Size) {
  require from < walk.chain.layout().places.size, to < walk.chain.layout().places.size
  claim range_list(0, walk.chain.all_ways(from))
      .count(way => walk.chain.end_of_way(from, way) == to)
    == walk.chain.ways(from, to)

  chain.ways_are_counted(walk.chain.value, from, to)
}

// Takes a step, to show that it stands still or makes a move that was given to `build`.
fn step_is_listed(edit walker: Walker, places: [Place], moves: [(Str, Str)]) -> Text {
  proved require walker.walk.is_on(places, moves)
  claim walker.walk.is_on(places, moves)
  claim result == (old walker).place() or is_listed(moves, (old walker).place(), result)

  walker.step()
}

// Takes a step from a place with no share, to show that it's along a shortest way: if some number
// of moves could lead to a place with a share, one fewer is now enough.
fn step_leads_out(edit walker: Walker, steps: Size) {
  spec known = (old walker).walk.chain.layout()

  proved require not known.has_share(walker.at) and leaves_within(known, walker.at, steps)
  claim steps > 0 and leaves_within(known, walker.at, steps - 1)

  _ = walker.step()
}

// However a walk was tuned, a listed move between two places with shares can be made both ways.
pub proof fn no_move_is_closed(walk: Walk, places: [Place], moves: [(Str, Str)], a: Size, b: Size) {
  require walk.is_on(places, moves), a < places.size, b < places.size, a != b
  require places[a].share > 0, places[b].share > 0, is_listed(moves, places[a].name, places[b].name)
  claim walk.chain.ways(a, b) > 0 and walk.chain.ways(b, a) > 0
}

// With momentum, the chance of a step is `ways(from, at, to) / all_ways(from, at)`, as
// MomentumWalk.row claims. So this says that a row's chances add up to one.
pub proof fn chances_with_momentum_add_up_to_one(walk: MomentumWalk, from: Size, at: Size) {
  spec places = range_list(0, walk.momentum.chain.layout().places.size)

  require at < places.size

  claim walk.momentum.all_ways(from, at) > 0
  claim every to in places { walk.momentum.ways(from, at, to) >= 0 }
  claim places.sum(to => walk.momentum.ways(from, at, to)) == walk.momentum.all_ways(from, at)

  momentum.row_adds_up(walk.momentum.value, from, at)
}

// Put `all_ways(from, at)` walkers on a place for each neighbor that they came from, which is in
// proportion to the table's traffic. Then each step is taken by just the table's part of them all.
// So every move keeps the table's traffic, and the shares are preserved as they are by the table.
pub proof fn momentum_keeps_the_traffic(walk: MomentumWalk, at: Size, to: Size) {
  spec table = walk.momentum.chain.value
  spec places = range_list(0, table.layout().places.size)
  spec scale = walk.momentum.scale(at)

  require at < places.size, to < places.size, table.layout().has_share(at)

  claim scale > 0
  claim every from in places {
    if table.layout().are_open_neighbors(at, from) {
      walk.momentum.all_ways(from, at) == table.ways(from, at) * scale * table.all_ways(at)
    }
  }

  claim places.sum(from => walk.momentum.departures(from, at, to))
    == (table.all_ways(at) - table.ways(at, at)) * scale * table.ways(at, to)

  momentum.departures_add_up(walk.momentum.value, at, to)
}

// This compares a step's chance with the table's, with both over the same denominator.
pub proof fn momentum_only_takes_from_turning_back(
  walk: MomentumWalk,
  from: Size,
  at: Size,
  to: Size,
) {
  spec table = walk.momentum.chain.value
  spec with_momentum = walk.momentum.ways(from, at, to) * table.all_ways(at)
  spec by_table = table.ways(at, to) * walk.momentum.all_ways(from, at)

  require max(from, at) < table.layout().places.size

  claim if to == from { with_momentum <= by_table } else { with_momentum >= by_table }
  claim if to == at or from == at { with_momentum == by_table }
  claim if not (table.layout().has_share(at) and table.layout().has_share(from)) {
    with_momentum == by_table
  }

  momentum.only_turning_back_loses(walk.momentum.value, from, at, to)
}

// MomentumWalker.step claims to take the table's step, and if that would turn back along an open
// move, to draw one of 100 rolls and one of `parts` offsets for each ticket back. So each ticket
// stands for `parts * 100` equally likely ways, and this says that they give just the row's
// chances.
pub proof fn a_walker_with_momentum_follows_its_row(
  walk: MomentumWalk,
  from: Size,
  at: Size,
  to: Size,
) {
  spec table = walk.momentum.chain.value
  spec parts = walk.momentum.exact_parts(from, at)

  require table.layout().are_open_neighbors(at, from)

  claim walk.momentum.all_ways(from, at) == table.all_ways(at) * parts * 100
  claim walk.momentum.ways(from, at, to)
    == range_list(0, 100).sum(roll => walk.momentum.offsets_to(from, at, roll, to))
      + if to == from { 0 } else { table.ways(at, to) * parts * 100 }

  momentum.redraws_are_counted(walk.momentum.value, from, at, to)
}

// The places make a way along the moves that were given to `build`, from `start` to `end`.
spec fn is_listed_way(moves: [(Str, Str)], start: Str, entered: [Text], end: Str) -> Bool {
  if entered.is_empty() { return start == end }
  is_listed(moves, start, entered[0])
    and (every at in 1..entered.size { is_listed(moves, entered[at - 1], entered[at]) })
    and entered[entered.size - 1] == end
}

// No move of the way leads from a place with a share to one with none.
spec fn keeps_to_shares(places: [Place], start: Str, entered: [Text]) -> Bool {
  every at, name in entered {
    if has_share(places, if at == 0 { start } else { entered[at - 1] }) { has_share(places, name) }
  }
}

// A walker of either kind, so that one proof covers both.
type EitherWalker = plain(Walker) | with_momentum(MomentumWalker)

spec fn EitherWalker.walk(self) -> Walk {
  match self {
    :plain(walker) => walker.walk
    :with_momentum(walker) => Walk { chain: walker.walk.momentum.chain }
  }
}

fn EitherWalker.place(self) -> Str {
  match self {
    :plain(walker) => walker.place()
    :with_momentum(walker) => walker.place()
  }
}

// Sends a walker, to show that it gets there by listed moves, and takes no short cut through a
// place with no share.
fn send_is_listed(
  edit walker: EitherWalker,
  to: Str,
  places: [Place],
  moves: [(Str, Str)],
) -> List<Text> fails Problem {
  proved require walker.walk().is_on(places, moves)
  claim if succeeds { is_listed_way(moves, (old walker).place(), result, to) }
  claim if succeeds { keeps_to_shares(places, (old walker).place(), result) }

  match edit walker {
    :plain(plain) => plain.send_to(to)
    :with_momentum(steady) => steady.send_to(to)
  }
}

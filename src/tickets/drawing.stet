// Draws one of a place's tickets, to take a step.

part of tickets

// A place's tickets are numbered from 0, a destination at a time. This is the place that one names.
pub spec fn Tickets.name_on(self, from: Size, ticket: Int) -> Int {
  require from < @tallies.size

  name_among(@tallies[from].entry_list(), 0, ticket)
}

spec fn name_among(entries: [MapEntry<Size, Count>], first_ticket: Int, ticket: Int) -> Int {
  if entries.is_empty() { return -1 }
  end = first_ticket + entries[0].value
  if ticket < end { entries[0].key } else { name_among(entries[1..], end, ticket) }
}

// Says whether a ticket was drawn fairly: its number's two digits, in the base `per_share`, are the
// generator's next two draws, each from that digit's whole range.
pub spec fn Tickets.is_drawn(self, from: Size, ticket: Int, before: Rng, after: Rng) -> Bool {
  if from >= @tallies.size or @layout.places[from].share <= 0 { return false }
  (high, low, rest) = two_draws(before, @layout.places[from].share, @per_share)
  ticket == high * @per_share + low and identical(after, rest)
}

// Only claims use this, since they can't call `below` themselves.
fn two_draws(take rng: Rng, first_range: Int, second_range: Int) -> (Int, Int, Rng) {
  require first_range > 0, second_range > 0

  first = rng.below(first_range)
  second = rng.below(second_range)
  (first, second, rng)
}

// The tickets from the end of the run before this one, up to `end`, all name the place `to`.
pub data Run { to: Size, end: Count }

// The runs are a place's tickets in order, and cover them all.
pub spec fn Tickets.has_runs(self, from: Size, runs: [Run]) -> Bool {
  from < @tallies.size
    and start_of(runs, runs.size) == @layout.places[from].share * @per_share
    and every at, run in runs { @has_run(from, start_of(runs, at), run) }
}

spec fn Tickets.has_run(self, from: Size, start: Int, run: Run) -> Bool {
  require from < @tallies.size

  (run.to == from or @layout.is_open(from, run.to))
    and every ticket in start..run.end { @name_on(from, ticket) == run.to }
}

spec fn start_of(runs: [Run], at: Int) -> Int {
  if 0 < at <= runs.size { runs[at - 1].end } else { 0 }
}

// Returns a place's tickets in a form that's quick to draw from.
pub fn Tickets.runs(self, from: Size) -> List<Run> {
  proved require from < @layout.places.size
  claim @has_runs(from, result)
  claim never panics

  proof tally_adds_up(self, from)
  entries = @tallies[from].entry_list()
  var runs = List<Run>(), end: Count = 0
  for done, entry in entries {
    invariant runs.size == done and end == start_of(runs, done)
    invariant end == entries[..done].sum(earlier => earlier.value)

    // Each run so far has just the tickets that name its place.
    invariant every at, run in runs { @has_run(from, start_of(runs, at), run) }

    prove end + entry.value <= entries.sum(other => other.value) < 1 << 126
    prove every ticket in end..end + entry.value { @name_on(from, ticket) == entry.key } by {
      names_its_entry(entries, 0, done, ticket)
    }

    end += entry.value
    runs.push(Run { to: entry.key, end })
  }

  runs
}

// Draws one of a place's tickets, each as likely as any other, and returns the place that it names.
pub fn Tickets.draw(self, from: Size, runs: [Run], edit rng: Rng) -> Size {
  require from < @layout.places.size, @layout.has_share(from)
  proved require @has_runs(from, runs)
  claim result == from or @layout.is_open(from, result)
  claim any ticket: Count {
    @is_drawn(from, ticket, old rng, rng) and result == @name_on(from, ticket)
  }

  named_by(runs, @random_ticket(from, edit rng))
}

fn Tickets.random_ticket(self, from: Size, edit rng: Rng) -> Count {
  proved require from < @tallies.size and @layout.has_share(from)
  claim @is_drawn(from, result, old rng, rng)
  claim result < @layout.places[from].share * @per_share

  // The total may not fit in an Int, but its two factors do.
  unit = rng.below(@layout.places[from].share)
  i128(unit) * @per_share + rng.below(@per_share)
}

fn named_by(runs: [Run], ticket: Count) -> Size {
  proved require ticket < start_of(runs, runs.size)
  claim any at, run in runs { result == run.to and start_of(runs, at) <= ticket < run.end }

  runs[runs.partition_point(run => run.end <= ticket)].to
}

// What the scripts here and the tests in tests/ share. It has no main, so it isn't a script.

import wander { MomentumWalk, MomentumWalker, Walk, Walker }

// `within` is a part of the expected value.
pub fn is_close(found: F64?, expected: F64, within: F64 = 1e-12) -> Bool {
  found is some(value) and (value - expected).abs() <= expected * within
}

pub fn shown_table(walk: Walk) -> List<Text> { walk.table().map(row => "{row}") }

pub fn shown_row(walk: MomentumWalk, at: Str, came_from: Str) -> Text {
  "{walk.row(at, came_from)}"
}

// A walker of any kind.
pub trait Walking { take_step(edit self) -> Text }

pub Walker is Walking {
  fn take_step(edit self) -> Text { @step() }
}

pub MomentumWalker is Walking {
  fn take_step(edit self) -> Text { @step() }
}

// Takes some steps, and returns the name of the place where each ends.
pub fn Walking.wander(edit self, steps: Size, separator: Str = "") -> Text {
  List.filled_by(steps, _ => @take_step()).join(separator)
}

// The same, for a walker that's not needed afterward.
pub fn path<W: Walking>(take walker: W, steps: Size, separator: Str = "") -> Text {
  walker.wander(steps, separator)
}

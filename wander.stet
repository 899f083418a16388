// Builds a random walk over allowed moves that spends a requested share of time in each place.

pub module

import ./src/layout

pub type Place = layout.Place
pub type Problem = layout.Problem

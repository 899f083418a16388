# wander

Builds a random walk over allowed moves that spends a requested share of time in each place, and
tunes it to linger less.

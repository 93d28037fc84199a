// Chooses which pump head to try next, in the search for the least one that serves.
//
// A guess from the slopes usually finds it in about five tries. Where a guess is no use, the
// bracket is halved instead. A huge maximum head can make the guesses useless, and halving its
// meters would take over 300 tries to get from 1e99 m to a real head. Halving the count of floats
// in the bracket closes any bracket in 64, so that's done while it's huge, and as a last resort.

// Above this, a bracket is halved by its floats.
const huge_head_m = 1e6

// After this many tries the guesses are given up, and every bracket is halved by its floats.
const max_guesses = 60

// A float has 64 bits, so the tries can't run out before the least head is found.
pub const max_tries = max_guesses + 64

// The least head is between these. `too_low_m` is none until a head has failed to serve.
pub data Bracket { too_low_m: F64?, enough_m: F64 }

// Returns none if no head is left to try.
pub fn Bracket.next_head(self, guess_m: F64, tries: Int, min_head_m: F64) -> F64? {
  low_m = @too_low_m else min_head_m
  is_guessing = tries < max_guesses
  if is_guessing and low_m < guess_m < @enough_m { return guess_m }
  if @too_low_m is none { return min_head_m }

  middle_m = if is_guessing and @enough_m <= huge_head_m {
    (low_m + @enough_m) / 2.0
  } else {
    middle_float(low_m, @enough_m)
  }

  if low_m < middle_m < @enough_m { middle_m } else { none }
}

// There are as many floats from `low` to this as from this to `high`. For 1 and 1e100, it's about
// 1e50.
fn middle_float(low: F64, high: F64) -> F64 {
  F64.from_ordered_bits(low.ordered_bits() / 2 + high.ordered_bits() / 2)
}

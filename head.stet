// The best pump head for one hour, at a given supply temperature.
//
// More head costs more pumping, and keeps the water hotter along the pipes, which loses more heat.
// So the best head is the least one that serves every substation.

import ./limits { BoundedLimits, Degrees, Limits, required_c }
import ./physics { Arrival, Load, Sloped, per_kelvin, per_meter }

// The search ends once the tightest substation has no more than this to spare, and this share of
// the head is worth at least as much to it.
const close_enough_k = 1e-7
const close_enough_share = 1e-4

// It usually takes about five guesses. If they run out, each further try halves the floats that are
// left, and a float has 64 bits. So the tries can't run out before the least head is found.
const max_guesses = 60
const max_tries = max_guesses + 64

// From a head above this, it would take too many tries to get to a real one by halving it.
const far_too_high_m = 1e6

// An hour's best head, and its heat loss plus pumping. The slope is how that cost changes with the
// supply temperature, if the head is kept at its best.
pub data Tuning { head_m: F64, cost_kw: F64, slope_kw_per_k: F64 }

// The substations that a setting doesn't have to serve, by their positions in the network.
pub type Excused = Set<Int>

// A head that has been tried. `slack_k` is what the tightest substation has to spare, and `guess_m`
// is the head that would use that up.
type Trial { head_m: F64, serves: Bool, cost_kw: Sloped, slack_k: Sloped, guess_m: F64 }

fn Trial.is_close_enough(self) -> Bool {
  @slack_k.v <= close_enough_k <= close_enough_share * @head_m * per_meter(@slack_k)
}

pub fn is_hygienic(arrival: Arrival, limits: BoundedLimits) -> Bool {
  arrival.temperature_c.v >= required_c(limits)
}

pub fn is_served(arrival: Arrival, limits: BoundedLimits) -> Bool {
  is_hygienic(arrival, limits) and arrival.meets_demand()
}

// Returns none if the plant can't supply this temperature, or if its full head isn't enough.
pub fn tune(load: Load, limits: BoundedLimits, supply_c: Degrees, excused: Excused) -> Tuning? {
  proved require limits.has_possible_pump()
  proved require limits.is_on_step(supply_c)  // Testing it would slow the search by a division.

  claim (result is not none)
    == is_usable_without(excused, load, limits, supply_c, limits.max_head_m)
  claim if result is some(tuning) {
    is_usable_without(excused, load, limits, supply_c, tuning.head_m)
  }

  if not limits.is_in_supply_range(supply_c) { return none }
  var best = try_head(load, limits, supply_c, limits.max_head_m, excused)
  if not best.serves { return none }

  var latest = best, too_low: F64? = none
  for tries in 0..max_tries {
    // Only a head that was tried is returned, so a poor guess can't break a limit.
    invariant is_usable_without(excused, load, limits, supply_c, best.head_m)
    invariant if too_low is some(low) { low >= limits.min_head_m }

    if best.head_m == limits.min_head_m or best.is_close_enough() { break }
    guess_m: F64? = if tries < max_guesses { latest.guess_m } else { none }
    head_m = next_head(guess_m, too_low, best.head_m, limits.min_head_m) else break
    latest = try_head(load, limits, supply_c, head_m, excused)
    if latest.serves { best = latest } else { too_low = head_m }
  }

  // With no head nothing flows, whatever the supply. The slopes of its square root aren't numbers.
  if best.head_m == 0.0 {
    return Tuning { head_m: best.head_m, cost_kw: best.cost_kw.v, slope_kw_per_k: 0.0 }
  }

  // Above its minimum, the head moves with the temperature so as to leave the slack unchanged.
  meters_per_kelvin = if best.head_m == limits.min_head_m {
    0.0
  } else {
    -per_kelvin(best.slack_k) / per_meter(best.slack_k)
  }

  slope_kw_per_k = per_kelvin(best.cost_kw) + per_meter(best.cost_kw) * meters_per_kelvin
  Tuning { head_m: best.head_m, cost_kw: best.cost_kw.v, slope_kw_per_k }
}

inline fn try_head(
  load: Load,
  limits: BoundedLimits,
  supply_c: Degrees,
  head_m: F64,
  excused: Excused,
) -> Trial {
  claim identical(result.head_m, head_m)
  claim result.serves == serves_all_but(excused, load, limits, supply_c, head_m)

  outcome = load.outcome(F64(supply_c), head_m)
  var serves = true, slack_k = Sloped { v: F64.infinity(), d: [0.0, 0.0] }
  for i, arrival in outcome.arrivals {
    // This loop is hot, so only those who fall short are looked up.
    if not is_served(arrival, limits) {
      if excused.has(i) { continue }
      serves = false
    }

    slack_k = tighter(slack_k, arrival.temperature_c - required_c(limits))
    if arrival.surplus_k is some(surplus) { slack_k = tighter(slack_k, surplus) }
  }

  cost_kw = outcome.heat_loss_kw + outcome.lift_kw / limits.pump_efficiency
  if not load.throttles {
    guess_m = head_without_slack(head_m, slack_k.v, per_meter(slack_k))
    return Trial { head_m, serves, cost_kw, slack_k, guess_m }
  }

  (tightest_k, guess_m) = tightest_by_head(outcome.arrivals, limits, head_m, excused)
  Trial { head_m, serves, cost_kw, slack_k: tightest_k, guess_m }
}

// This is `min`, with a shortcut for the usual case.
inline fn tighter(so_far: Sloped, next: Sloped) -> Sloped {
  if so_far.v <= next.v { so_far } else { so_far.min(next) }
}

// Where valves throttle, the least slack may not depend on the head at all. So the tightest
// substation is the one that needs the largest share of the head that's across it. This returns its
// slack, and the plant's head that would use that up.
fn tightest_by_head(
  arrivals: [Arrival],
  limits: BoundedLimits,
  head_m: F64,
  excused: Excused,
) -> (Sloped, F64) {
  var tightest = (Sloped { v: F64.infinity(), d: [0.0, 0.0] }, 0.0), largest_share = 0.0
  for i, arrival in arrivals {
    if not is_served(arrival, limits) and excused.has(i) { continue }
    (across_m, gain) = (arrival.head_m.v, per_meter(arrival.head_m))
    hygiene_k = arrival.temperature_c - required_c(limits)
    for slack_k in [hygiene_k, arrival.surplus_k else hygiene_k] {
      needed_m = head_without_slack(across_m, slack_k.v, per_meter(slack_k) / gain)
      if needed_m > largest_share * across_m {
        largest_share = needed_m / across_m

        // The friction hardly changes, so the head across it is nearly linear in the plant's.
        tightest = (slack_k, head_m + (needed_m - across_m) / gain)
      }
    }
  }

  tightest
}

// This is Newton's method in 1 / sqrt(head), in which the slack is nearly linear. It aims just
// above zero, so that it doesn't approach the limit from the wrong side forever.
fn head_without_slack(head_m: F64, slack_k: F64, slope_k_per_m: F64) -> F64 {
  excess_k = slack_k - close_enough_k / 2.0
  ratio = 1.0 + excess_k / (2.0 * head_m * slope_k_per_m)
  head_m / (ratio * ratio)
}

// Chooses a head below `enough`, and above any that was too low. Returns none if there's none left.
fn next_head(guess: F64?, too_low: F64?, enough: F64, min_head_m: F64) -> F64? {
  low = too_low else min_head_m
  if guess is some(head_m) and low < head_m < enough { return head_m }
  if too_low is none { return min_head_m }
  middle = if guess is none or enough > far_too_high_m {
    F64.from_ordered_bits(low.ordered_bits() / 2 + enough.ordered_bits() / 2)
  } else {
    (low + enough) / 2.0
  }

  if low < middle < enough { middle } else { none }
}

// The setting is within the plant's limits, and serves every substation.
pub spec fn is_usable(load: Load, limits: Limits, supply_c: Degrees, head_m: F64) -> Bool {
  is_allowed(limits, supply_c, head_m)
    and every arrival in load.outcome(F64(supply_c), head_m).arrivals { is_enough(arrival, limits) }
}

// The setting is within the plant's limits, and serves every substation that isn't excused.
pub spec fn is_usable_without(
  excused: Excused,
  load: Load,
  limits: Limits,
  supply_c: Degrees,
  head_m: F64,
) -> Bool {
  is_allowed(limits, supply_c, head_m) and serves_all_but(excused, load, limits, supply_c, head_m)
}

pub spec fn is_allowed(limits: Limits, supply_c: Degrees, head_m: F64) -> Bool {
  limits.min_supply_c <= supply_c <= limits.max_supply_c
    and limits.is_on_step(supply_c)
    and limits.min_head_m <= head_m <= limits.max_head_m
}

spec fn serves_all_but(
  excused: Excused,
  load: Load,
  limits: Limits,
  supply_c: Degrees,
  head_m: F64,
) -> Bool {
  every i, arrival in load.outcome(F64(supply_c), head_m).arrivals {
    excused.has(i) or is_enough(arrival, limits)
  }
}

// The water is hot enough, and can carry the demand.
pub spec fn is_enough(arrival: Arrival, limits: Limits) -> Bool {
  arrival.temperature_c.v >= F64(limits.hygiene_minimum_c + limits.margin_k)
    and if arrival.surplus_k is some(surplus) { surplus.v >= 0.0 }
}

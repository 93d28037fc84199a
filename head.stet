// The best pump head for one hour, at a given supply temperature.
//
// More head costs more pumping, and keeps the water hotter along the pipes, which loses more heat.
// So the best head is the least one that serves every substation.

import ./bracket { Bracket, max_tries }
import ./limits { BoundedLimits, Degrees, Limits, required_c }
import ./physics { Arrival, Load, Sloped, per_kelvin, per_meter }

// A slack that's no more than this counts as nothing to spare.
const close_enough_k = 1e-7

// A head counts as the least if lowering it by this share would use up such a slack.
const close_enough_share = 1e-4

// An hour's best head, and its heat loss plus pumping. The slope is how that cost changes with the
// supply temperature, if the head is kept at its best.
pub data Tuning { head_m: F64, cost_kw: F64, slope_kw_per_k: F64 }

// The substations that a setting doesn't have to serve, by their positions in the network.
pub type Excused = Set<Int>

// A head that has been tried. `slack_k` is what the tightest substation has to spare, and `guess_m`
// is the head that would use that up.
type Trial { head_m: F64, serves: Bool, cost_kw: Sloped, slack_k: Sloped, guess_m: F64 }

pub fn is_hygienic(arrival: Arrival, limits: BoundedLimits) -> Bool {
  arrival.temperature_c.v >= required_c(limits)
}

pub fn is_served(arrival: Arrival, limits: BoundedLimits) -> Bool {
  is_hygienic(arrival, limits) and arrival.meets_demand()
}

// Returns none if the plant can't supply this temperature, or if its full head isn't enough.
pub fn tune(load: Load, limits: BoundedLimits, supply_c: Degrees, excused: Excused) -> Tuning? {
  proved require limits.has_possible_pump()
  proved require limits.is_on_step(supply_c)  // Testing it would slow the search by a division.

  claim (result is not none)
    == is_usable_without(excused, load, limits, supply_c, limits.max_head_m)
  claim if result is some(tuning) {
    is_usable_without(excused, load, limits, supply_c, tuning.head_m)
  }

  if not limits.is_in_supply_range(supply_c) { return none }
  least = try least_head(load, limits, supply_c, excused)
  Tuning {
    head_m: least.head_m,
    cost_kw: least.cost_kw.v,
    slope_kw_per_k: least.slope_kw_per_k(limits.min_head_m),
  }
}

// Returns none if the full head doesn't serve.
inline fn least_head(
  load: Load,
  limits: BoundedLimits,
  supply_c: Degrees,
  excused: Excused,
) -> Trial? {
  proved require limits.has_possible_pump()

  claim (result is not none) == serves_all_but(excused, load, limits, supply_c, limits.max_head_m)
  claim if result is some(least) {
    limits.min_head_m <= least.head_m <= limits.max_head_m
      and serves_all_but(excused, load, limits, supply_c, least.head_m)
  }

  var best = try_head(load, limits, supply_c, limits.max_head_m, excused)
  if not best.serves { return none }

  var guess_m = best.guess_m, too_low_m: F64? = none
  for tries in 0..max_tries {
    // Only a head that was tried is returned, so a poor guess can't break a limit.
    invariant serves_all_but(excused, load, limits, supply_c, best.head_m)
    invariant limits.min_head_m <= best.head_m <= limits.max_head_m
    invariant if too_low_m is some(low_m) { low_m >= limits.min_head_m }

    if best.head_m == limits.min_head_m or best.only_just_serves() { break }
    bounds = Bracket { too_low_m, enough_m: best.head_m }
    head_m = bounds.next_head(guess_m, tries, limits.min_head_m) else break
    trial = try_head(load, limits, supply_c, head_m, excused)
    guess_m = trial.guess_m
    if trial.serves { best = trial } else { too_low_m = head_m }
  }

  best
}

// Having nothing to spare isn't enough. At a huge head the water hardly cools on its way, so a
// supply that's just hot enough has the same tiny slack at far lower heads too.
fn Trial.only_just_serves(self) -> Bool {
  lost_with_less_head_k = close_enough_share * @head_m * per_meter(@slack_k)
  @slack_k.v <= close_enough_k and lost_with_less_head_k >= close_enough_k
}

// How the cost changes with the supply temperature, if this is the least head and it's kept so.
fn Trial.slope_kw_per_k(self, min_head_m: F64) -> F64 {
  // With no head nothing flows, whatever the supply. The slopes of its square root aren't numbers.
  if @head_m == 0.0 { return 0.0 }

  // Above its minimum, the head moves with the temperature so as to leave the slack unchanged.
  meters_per_kelvin = if @head_m == min_head_m {
    0.0
  } else {
    -per_kelvin(@slack_k) / per_meter(@slack_k)
  }

  per_kelvin(@cost_kw) + per_meter(@cost_kw) * meters_per_kelvin
}

inline fn try_head(
  load: Load,
  limits: BoundedLimits,
  supply_c: Degrees,
  head_m: F64,
  excused: Excused,
) -> Trial {
  claim identical(result.head_m, head_m)
  claim result.serves == serves_all_but(excused, load, limits, supply_c, head_m)

  outcome = load.outcome(F64(supply_c), head_m)
  var serves = true, tightest = Tightest { throttles: load.throttles }
  for i, arrival in outcome.arrivals {
    // This loop is hot, so only those who fall short are looked up.
    if not is_served(arrival, limits) {
      if excused.has(i) { continue }
      serves = false
    }

    tightest.consider(arrival.temperature_c - required_c(limits), arrival.head_m)
    if arrival.surplus_k is some(surplus) { tightest.consider(surplus, arrival.head_m) }
  }

  cost_kw = outcome.heat_loss_kw + outcome.lift_kw / limits.pump_efficiency
  Trial { head_m, serves, cost_kw, slack_k: tightest.slack_k, guess_m: tightest.guess_m(head_m) }
}

// The slack that would run out first if the head were lowered, of those considered so far.
//
// If no valve throttles, that's the least one. Otherwise the least may not depend on the head at
// all, so it's the one whose substation needs the largest share of the head that's across it.
type Tightest {
  throttles: Bool,
  slack_k: Sloped = Sloped { v: F64.infinity(), d: [0.0, 0.0] },
  // Where valves throttle, these are that share, and the change in the plant's head that would
  // leave just that much.
  needed_share: F64 = 0.0,
  head_change_m: F64 = 0.0,
}

// `across_m` is the head across the substation that has this slack.
inline fn Tightest.consider(edit self, slack_k: Sloped, across_m: Sloped) {
  if not @throttles {
    if @slack_k.v <= slack_k.v { return }  // This is usual, and faster than `min`.
    @slack_k = @slack_k.min(slack_k)
    return
  }

  gain = per_meter(across_m)
  needed_m = head_without_slack(across_m.v, slack_k.v, per_meter(slack_k) / gain)
  if needed_m > @needed_share * across_m.v {
    @slack_k = slack_k
    @needed_share = needed_m / across_m.v

    // The friction hardly changes, so the head across it is nearly linear in the plant's.
    @head_change_m = (needed_m - across_m.v) / gain
  }
}

// The plant's head that would use up the slack, given the one that it has.
inline fn Tightest.guess_m(self, head_m: F64) -> F64 {
  if @throttles {
    head_m + @head_change_m
  } else {
    head_without_slack(head_m, @slack_k.v, per_meter(@slack_k))
  }
}

// This is Newton's method in 1 / sqrt(head), in which the slack is nearly linear. It aims just
// above zero, so that it doesn't approach the limit from the wrong side forever.
fn head_without_slack(head_m: F64, slack_k: F64, slope_k_per_m: F64) -> F64 {
  excess_k = slack_k - close_enough_k / 2.0
  ratio = 1.0 + excess_k / (2.0 * head_m * slope_k_per_m)
  head_m / (ratio * ratio)
}

// The setting is within the plant's limits, and serves every substation.
pub spec fn is_usable(load: Load, limits: Limits, supply_c: Degrees, head_m: F64) -> Bool {
  is_allowed(limits, supply_c, head_m)
    and every arrival in load.outcome(F64(supply_c), head_m).arrivals { is_enough(arrival, limits) }
}

// The setting is within the plant's limits, and serves every substation that isn't excused.
pub spec fn is_usable_without(
  excused: Excused,
  load: Load,
  limits: Limits,
  supply_c: Degrees,
  head_m: F64,
) -> Bool {
  is_allowed(limits, supply_c, head_m) and serves_all_but(excused, load, limits, supply_c, head_m)
}

pub spec fn is_allowed(limits: Limits, supply_c: Degrees, head_m: F64) -> Bool {
  limits.min_supply_c <= supply_c <= limits.max_supply_c
    and limits.is_on_step(supply_c)
    and limits.min_head_m <= head_m <= limits.max_head_m
}

spec fn serves_all_but(
  excused: Excused,
  load: Load,
  limits: Limits,
  supply_c: Degrees,
  head_m: F64,
) -> Bool {
  every i, arrival in load.outcome(F64(supply_c), head_m).arrivals {
    excused.has(i) or is_enough(arrival, limits)
  }
}

// The water is hot enough, and can carry the demand.
pub spec fn is_enough(arrival: Arrival, limits: Limits) -> Bool {
  arrival.temperature_c.v >= F64(limits.hygiene_minimum_c + limits.margin_k)
    and if arrival.surplus_k is some(surplus) { surplus.v >= 0.0 }
}

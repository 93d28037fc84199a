// Lowers a schedule's heat loss plus pumping, in ever smaller moves.
//
// It starts from the hottest schedule, and only makes moves that keep every limit, so it always
// holds a usable plan. A move shifts any set of hours by the same number of the plant's steps.
// Moving them one at a time would get stuck wherever the ramp ties an hour to its neighbors.

import ./head { Excused, Tuning, is_enough, is_served, is_usable, is_usable_without, tune }
import ./limits { BoundedLimits, Degrees, Difference, Limits, Liquid, finest_step_k }
import ./physics { Load }
import ./ramp

// An hour with substations that are excused is tuned for the others, which gives its fallback.
//
// An hour that can't be served even so has no tuning, and stays on the hottest schedule. That's its
// best effort, or as near to the plant's limits as the ramp can get. No move changes its cost, so
// it isn't counted.
pub data Draft {
  schedule: List<Liquid>,
  tunings: List<Tuning?>,
  excused: Frozen<List<Excused>>,  // No move changes it, so the drafts share it.
  cost_rank: u64,
} where schedule.size == tunings.size == excused.value.size

pub fn Draft.is_planned(self, hour: Size) -> Bool {
  require hour < @schedule.size

  @tunings[hour] is not none and @excused.value[hour].is_empty()
}

pub fn Draft.head_m(self, hour: Size, limits: Limits) -> F64 {
  require hour < @schedule.size

  @tunings[hour]?.head_m else limits.max_head_m
}

// What `tune` gave for each hour, at each supply that has been tried. About half of the search's
// tries are repeats. They're only kept where valves throttle, since a small network with none is
// tuned again faster than it's looked up.
type TuningCache = List<Map<Liquid, Tuning?>>

pub fn descend(loads: [Load], limits: BoundedLimits) -> Draft {
  proved require limits.has_possible_pump()

  claim result.schedule.size == result.tunings.size == loads.size
  claim result.keeps_limits(loads, limits)

  // No hour that the hottest schedule serves is given up.
  claim every hour, supply_c in ramp.hottest_schedule(limits, loads.size) {
    result.is_planned(hour) == is_usable(loads[hour], limits, supply_c, limits.max_head_m)
  }

  claim every hour, _ in result.tunings {
    result.is_planned(hour) == can_be_served(loads[hour], hour, limits)
  }

  claim result.is_never_worse_than_best_effort(loads, limits)

  schedule = ramp.hottest_schedule(limits, loads.size)
  excused = List.filled_by(loads.size, hour => excused_from(loads[hour], limits, schedule[hour]))
  tunings = List.filled_by(loads.size, hour => if limits.allows_supply(schedule[hour]) {
    tune(loads[hour], limits, schedule[hour], excused[hour])
  } else {
    none
  })

  prove every hour, supply_c in schedule {
    is_usable(loads[hour], limits, supply_c, limits.max_head_m)
      == can_be_served(loads[hour], hour, limits)
  } by {
    hottest_decides(loads[hour], hour, limits, supply_c)
  }

  spec hottest = schedule
  var draft = Draft {
    schedule,
    tunings,
    excused: Frozen.of(excused),
    cost_rank: cost_rank(tunings),
  }

  var multiple = ramp.largest_multiple(limits), cache: TuningCache = List.filled(loads.size, Map())
  while multiple > 0 {
    decreases (multiple, draft.cost_rank)
    invariant draft.keeps_limits(loads, limits)  // So stopping at any move would be safe.
    invariant cache.size == loads.size
      and holds_usable_tunings(cache, draft.excused.value, loads, limits)
    invariant every hour, tuned in draft.tunings {
      are_excused(draft.excused.value[hour], loads[hour], limits, hottest[hour])
        and if tuned is none {
          draft.schedule[hour] == hottest[hour]
        } else {
          is_usable_without(
            draft.excused.value[hour],
            loads[hour],
            limits,
            hottest[hour],
            limits.max_head_m,
          )
        }
    }

    move_k: Difference = limits.supply_step_k * multiple

    // A large move can overshoot, so a smaller one may have to go back up.
    next = cheaper_draft(draft, loads, limits, -move_k, edit cache)
      else cheaper_draft(draft, loads, limits, move_k, edit cache)
    if next is some(cheaper) { draft = cheaper } else { multiple /= 2 }
  }

  prove every hour, supply_c in draft.schedule {
    limits.allows_supply(supply_c) == ramp.can_reach_limits(hour, limits)
  } by {
    prove ramp.is_in_reach(hottest[hour], hour, limits) == limits.allows_supply(hottest[hour])
  }

  prove every hour, supply_c in draft.schedule {
    matches_best_effort(loads[hour], hour, limits, supply_c, draft.head_m(hour, limits))
  } by {
    excusing_costs_nobody(
      draft.excused.value[hour],
      loads[hour],
      hour,
      limits,
      hottest[hour],
      supply_c,
      draft.head_m(hour, limits),
    )
  }

  draft
}

// The standing substations that the full head doesn't serve at this supply. That's all of them,
// unless rounding lets one pass whose ground is within a hair of hot enough.
fn excused_from(load: Load, limits: BoundedLimits, hottest_c: Degrees) -> Excused {
  claim are_excused(result, load, limits, hottest_c)
  claim is_usable(load, limits, hottest_c, limits.max_head_m)
    == (result.is_empty() and is_usable_without(result, load, limits, hottest_c, limits.max_head_m))

  standing = load.standing()
  var excused = Excused()
  if not standing.has(true) { return excused }
  arrivals = load.outcome(F64(hottest_c), limits.max_head_m).arrivals
  for i, arrival in arrivals {
    invariant every j: Int {
      excused.has(j) == (0 <= j < i and standing[j] and not is_enough(arrivals[j], limits))
    }

    if standing[i] and not is_served(arrival, limits) { excused.add(i) }
  }

  excused
}

// Moves the hours that gain most by `move_k`, or returns none if nothing is gained.
fn cheaper_draft(
  draft: Draft,
  loads: [Load],
  limits: BoundedLimits,
  move_k: Difference,
  edit cache: TuningCache,
) -> Draft? {
  require draft.schedule.size == draft.tunings.size == loads.size == cache.size
  proved require limits.has_possible_pump() and draft.keeps_limits(loads, limits)
  proved require limits.is_on_step(move_k)
  proved require holds_usable_tunings(cache, draft.excused.value, loads, limits)

  claim cache.size == loads.size
  claim holds_usable_tunings(cache, draft.excused.value, loads, limits)
  claim if result is some(next) { next.schedule.size == next.tunings.size == loads.size }
  claim if result is some(next) { next.cost_rank < draft.cost_rank }
  claim if result is some(next) { identical(next.excused, draft.excused) }
  claim if result is some(next) {
    next.keeps_limits(loads, limits) and serve_the_same_hours(next.tunings, draft.tunings)
  }

  claim if result is some(next) {
    every hour, tuned in draft.tunings {
      if tuned is none { next.schedule[hour] == draft.schedule[hour] }
    }
  }

  choice = choose_hours(draft, loads, limits, move_k, edit cache)
  next = try moved(draft, choice.moves, choice.attempts, move_k)
  if next.cost_rank < draft.cost_rank { next } else { none }
}

// Whether each hour should move, and what came of trying it.
type Choice { moves: List<Bool>, attempts: List<Attempt> }

// The hours that are predicted to gain most are tried, and the choice is made again with what was
// learned, until it's only of hours that have been tried.
fn choose_hours(
  draft: Draft,
  loads: [Load],
  limits: BoundedLimits,
  move_k: Difference,
  edit cache: TuningCache,
) -> Choice {
  require draft.schedule.size == draft.tunings.size == loads.size == cache.size
  proved require limits.has_possible_pump() and draft.keeps_limits(loads, limits)
  proved require limits.is_on_step(move_k)
  proved require holds_usable_tunings(cache, draft.excused.value, loads, limits)

  claim result.moves.size == result.attempts.size == cache.size == loads.size
  claim holds_usable_tunings(cache, draft.excused.value, loads, limits)
  claim ramp.can_move_together(result.moves, draft.schedule, move_k, limits.ramp_k_per_hour)
  claim every hour, tried in result.attempts {
    is_usable_if_allowed(tried, draft, loads[hour], limits, hour, move_k)
  }

  var changes = predicted_changes(draft.tunings, move_k, limits)
  var attempts = List.filled(loads.size, Attempt.untried), untried_count = Int(loads.size)
  var moves = ramp.cheapest_moves(draft.schedule, changes, move_k, limits.ramp_k_per_hour)
  while untried_count > 0 {
    decreases untried_count
    invariant cache.size == loads.size
      and holds_usable_tunings(cache, draft.excused.value, loads, limits)

    count_before = untried_count
    for hour in 0..loads.size {
      if not moves[hour] or attempts[hour] is not :untried { continue }
      attempts[hour] = attempt(draft, loads[hour], limits, hour, move_k, edit cache[hour])
      changes[hour] = match attempts[hour] {
        :allowed(tuning) => cost_kw(tuning) - cost_kw(draft.tunings[hour])
        else => F64.infinity()
      }

      untried_count -= 1
    }

    if untried_count == count_before { break }
    moves = ramp.cheapest_moves(draft.schedule, changes, move_k, limits.ramp_k_per_hour)
  }

  Choice { moves, attempts }
}

// How each hour's cost is expected to change if it moves. It's infinite for an hour that can't.
fn predicted_changes(tunings: [Tuning?], move_k: Difference, limits: Limits) -> List<F64> {
  claim result.size == tunings.size

  if is_one_coarse_step(move_k, limits) {
    // Each hour is expected to save all that it costs, which gets it tried.
    tunings.map(tuned => tuned.map(tuning => -tuning.cost_kw) else F64.infinity())
  } else {
    tunings.map(
      tuned => tuned.map(tuning => tuning.slope_kw_per_k * F64(move_k)) else F64.infinity()
    )
  }
}

// Over such a move a slope can point the wrong way, and no smaller move follows to make up for it.
fn is_one_coarse_step(move_k: Difference, limits: Limits) -> Bool {
  limits.supply_step_k > finest_step_k and move_k.abs() == limits.supply_step_k
}

type Attempt = untried | breaks_limit | allowed(Tuning)

fn attempt(
  draft: Draft,
  load: Load,
  limits: BoundedLimits,
  hour: Size,
  move_k: Difference,
  edit cache: Map<Liquid, Tuning?>,
) -> Attempt {
  require hour < draft.schedule.size == draft.tunings.size
  proved require limits.has_possible_pump()
  proved require limits.is_on_step(move_k)
  proved require draft.tunings[hour] is none or limits.is_on_step(draft.schedule[hour])
  proved require are_usable_tunings(cache, draft.excused.value[hour], load, limits)

  claim is_usable_if_allowed(result, draft, load, limits, hour, move_k)
  claim are_usable_tunings(cache, draft.excused.value[hour], load, limits)

  supply_c = Liquid.of(draft.schedule[hour] + move_k) else return :breaks_limit
  if hour == 0 and not ramp.can_start_at(limits, supply_c) { return :breaks_limit }
  if draft.tunings[hour] is none { return :breaks_limit }
  excused = draft.excused.value[hour]
  tuned = if load.throttles {
    cache.get_or_insert_by(supply_c, () => tune(load, limits, supply_c, excused))
  } else {
    tune(load, limits, supply_c, excused)
  }

  if tuned is some(tuning) { :allowed(tuning) } else { :breaks_limit }
}

// Returns none if an hour that moves would break a limit.
fn moved(draft: Draft, moves: [Bool], attempts: [Attempt], move_k: Difference) -> Draft? {
  require moves.size == attempts.size == draft.schedule.size == draft.tunings.size

  claim if result is some(next) { next.schedule.size == next.tunings.size == moves.size }
  claim if result is some(next) { next.cost_rank == cost_rank(next.tunings) }
  claim if result is some(next) { identical(next.excused, draft.excused) }
  claim if result is some(next) { has_moved(next, draft, moves, attempts, move_k) }

  var next = copy draft
  for hour, attempt in attempts {
    if not moves[hour] { continue }
    :allowed(tuning) = attempt else return none
    next.schedule[hour] = try Liquid.of(draft.schedule[hour] + move_k)
    next.tunings[hour] = tuning
  }

  next.cost_rank = cost_rank(next.tunings)
  next
}

// A whole number that's in the same order as the total cost. It can't keep falling forever, which
// is why the descent ends.
fn cost_rank(tunings: [Tuning?]) -> u64 { tunings.sum(cost_kw).ordered_bits() }

fn cost_kw(tuning: Tuning?) -> F64 { tuning?.cost_kw else 0.0 }

// The schedule keeps to the ramp, and each hour that has a tuning has a usable setting.
pub spec fn Draft.keeps_limits(self, loads: [Load], limits: Limits) -> Bool {
  @schedule.size == loads.size
    and @tunings.size == loads.size
    and @cost_rank == cost_rank(@tunings)
    and ramp.keeps_ramp(@schedule, limits)
    and every hour, tuned in @tunings {
      if tuned is some(tuning) {
        is_usable_without(@excused.value[hour], loads[hour], limits, @schedule[hour], tuning.head_m)
      }
    }
}

// The plant's full head serves everyone, at the hottest supply that it can reach by this hour.
pub spec fn can_be_served(load: Load, hour: Int, limits: Limits) -> Bool {
  opaque

  any supply_c: Degrees {
    ramp.is_hottest_in_reach(supply_c, hour, limits)
      and is_usable(load, limits, supply_c, limits.max_head_m)
  }
}

// Each hour is inside the plant's limits if it can be, and does what the best effort would.
pub spec fn Draft.is_never_worse_than_best_effort(self, loads: [Load], limits: Limits) -> Bool {
  @schedule.size == loads.size and every hour, supply_c in @schedule {
    limits.allows_supply(supply_c) == ramp.can_reach_limits(hour, limits)
      and matches_best_effort(loads[hour], hour, limits, supply_c, @head_m(hour, limits))
  }
}

// The setting serves whoever the best effort would. If that would fail a substation that isn't
// standing, the setting is the best effort itself.
pub spec fn matches_best_effort(
  load: Load,
  hour: Int,
  limits: Limits,
  supply_c: Degrees,
  head_m: F64,
) -> Bool {
  opaque

  arrivals = load.outcome(F64(supply_c), head_m).arrivals
  every best_c: Degrees {
    if ramp.is_hottest_in_reach(best_c, hour, limits) {
      every i, best in load.outcome(F64(best_c), limits.max_head_m).arrivals {
        if is_enough(best, limits) {
          is_enough(arrivals[i], limits)
        } else {
          load.is_standing(i) or (supply_c == best_c and identical(head_m, limits.max_head_m))
        }
      }
    }
  }
}

proof fn excusing_costs_nobody(
  excused: Excused,
  load: Load,
  hour: Int,
  limits: BoundedLimits,
  hottest_c: Degrees,
  supply_c: Degrees,
  head_m: F64,
) {
  require every best_c: Degrees {
    if ramp.is_hottest_in_reach(best_c, hour, limits) { best_c == hottest_c }
  }

  require are_excused(excused, load, limits, hottest_c)
  require (supply_c == hottest_c and identical(head_m, limits.max_head_m))
    or (is_usable_without(excused, load, limits, hottest_c, limits.max_head_m)
      and is_usable_without(excused, load, limits, supply_c, head_m))

  claim matches_best_effort(load, hour, limits, supply_c, head_m)
}

proof fn hottest_decides(load: Load, hour: Int, limits: BoundedLimits, hottest_c: Degrees) {
  require ramp.is_best_effort(hottest_c, hour, limits)

  claim is_usable(load, limits, hottest_c, limits.max_head_m) == can_be_served(load, hour, limits)
}

// These are just the standing substations that the full head doesn't serve at this supply.
spec fn are_excused(excused: Excused, load: Load, limits: Limits, hottest_c: Degrees) -> Bool {
  opaque

  arrivals = load.outcome(F64(hottest_c), limits.max_head_m).arrivals
  every i: Int {
    excused.has(i) == (load.is_standing(i) and not is_enough(arrivals[i], limits))
  }
}

spec fn holds_usable_tunings(
  cache: TuningCache,
  excused: [Excused],
  loads: [Load],
  limits: Limits,
) -> Bool {
  cache.size == excused.size == loads.size and every hour, tunings in cache {
    are_usable_tunings(tunings, excused[hour], loads[hour], limits)
  }
}

spec fn are_usable_tunings(
  tunings: Map<Liquid, Tuning?>,
  excused: Excused,
  load: Load,
  limits: Limits,
) -> Bool {
  every supply_c, tuned in tunings {
    if tuned is some(tuning) {
      is_usable_without(excused, load, limits, supply_c, tuning.head_m)
    }
  }
}

spec fn serve_the_same_hours(a: [Tuning?], b: [Tuning?]) -> Bool {
  a.size == b.size and every hour in 0..a.size { (a[hour] is none) == (b[hour] is none) }
}

// If the attempt was allowed, the hour can make the move, as far as its own limits go.
spec fn is_usable_if_allowed(
  tried: Attempt,
  draft: Draft,
  load: Load,
  limits: Limits,
  hour: Int,
  move_k: Degrees,
) -> Bool {
  :allowed(tuning) = tried else return true
  if not (0 <= hour < draft.schedule.size) { return false }
  supply_c = draft.schedule[hour] + move_k
  draft.tunings[hour] is not none
    and is_usable_without(draft.excused.value[hour], load, limits, supply_c, tuning.head_m)
    and if hour == 0 and limits.previous_supply_c is some(previous) {
      ramp.is_within(supply_c, previous, limits.ramp_k_per_hour)
    }
}

// The chosen hours have made the move, and the others are as they were.
spec fn has_moved(
  next: Draft,
  draft: Draft,
  moves: [Bool],
  attempts: [Attempt],
  move_k: Degrees,
) -> Bool {
  moves.size
      == attempts.size
      == draft.schedule.size
      == draft.tunings.size
      == next.schedule.size
      == next.tunings.size
    and every hour, is_chosen in moves {
      if is_chosen {
        next.schedule[hour] == draft.schedule[hour] + move_k
          and attempts[hour] is :allowed(tuning)
          and next.tunings[hour] is some(kept)
          and identical(kept, tuning)
      } else {
        next.schedule[hour] == draft.schedule[hour]
          and identical(next.tunings[hour], draft.tunings[hour])
      }
    }
}

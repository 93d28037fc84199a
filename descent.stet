// Lowers a schedule's heat loss plus pumping, step by step.
//
// It starts from the hottest schedule, and only takes steps that keep every limit, so it always
// holds a usable plan. A step moves any set of hours at once. Moving them one at a time would get
// stuck wherever the ramp ties an hour to its neighbors.

import ./head { Tuning, tune }
import ./limits { Degrees, Limits }
import ./physics { Load }
import ./ramp

// An hour that can't be served has no tuning. It still has a supply temperature, which costs
// nothing and carries the ramp from the hour before it to the hour after.
pub data Draft { schedule: List<Degrees>, tunings: List<Tuning?> }

// Halving this ends at a hundredth of a kelvin.
const first_step: Degrees = 10.24

pub fn descend(loads: [Load], limits: Limits) -> Draft {
  schedule = ramp.hottest_schedule(limits, loads.size)
  tunings = List.filled_by(loads.size, hour => tune(loads[hour], limits, schedule[hour]))

  var draft = Draft { schedule, tunings }, step = first_step
  while step > 0 {
    // A large step can overshoot, so a smaller one may have to go back up.
    next = stepped(draft, loads, limits, -step) else stepped(draft, loads, limits, step)
    if next is some(cheaper) { draft = cheaper } else { step = step.div(2, :down) }
  }

  draft
}

// Moves the hours that gain most by `step`, or returns none if nothing is gained.
//
// The slopes predict what each hour would gain. The hours that look best are then tried, and the
// choice is made again with what was learned, until it's only of hours that have been tried.
fn stepped(draft: Draft, loads: [Load], limits: Limits, step: Degrees) -> Draft? {
  var changes = draft.tunings.map(tuning => (tuning?.slope_kw_per_k else 0.0) * F64(step))
  var attempts = List.filled(loads.size, Attempt.untried)
  loop {
    moves = ramp.cheapest_moves(draft.schedule, changes, step, limits.ramp_k_per_hour)
    var has_learned = false
    for hour in 0..loads.size {
      if not moves[hour] or attempts[hour] is not :untried { continue }
      attempts[hour] = attempt(draft, loads[hour], limits, hour, step)
      changes[hour] = match attempts[hour] {
        :allowed(tuning) => cost_kw(tuning) - cost_kw(draft.tunings[hour])
        else => F64.infinity()
      }

      has_learned = true
    }

    if has_learned { continue }
    next = try moved(draft, moves, attempts, step)
    return if next.tunings.sum(cost_kw) < draft.tunings.sum(cost_kw) { next } else { none }
  }
}

type Attempt = untried | breaks_limit | allowed(Tuning?)

fn attempt(draft: Draft, load: Load, limits: Limits, hour: Size, step: Degrees) -> Attempt {
  supply_c = draft.schedule[hour] + step
  if hour == 0 and not ramp.can_start_at(limits, supply_c) { return :breaks_limit }
  if draft.tunings[hour] is none { return :allowed(none) }
  if tune(load, limits, supply_c) is some(tuning) { :allowed(tuning) } else { :breaks_limit }
}

// Returns none if an hour that moves would break a limit.
fn moved(draft: Draft, moves: [Bool], attempts: [Attempt], step: Degrees) -> Draft? {
  var next = copy draft
  for hour, attempt in attempts {
    if not moves[hour] { continue }
    :allowed(tuning) = attempt else return none
    next.schedule[hour] += step
    next.tunings[hour] = tuning
  }

  next
}

fn cost_kw(tuning: Tuning?) -> F64 { tuning?.cost_kw else 0.0 }

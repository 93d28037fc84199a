// Schedules of supply temperatures, one for each hour, that keep to the ramp.

import ./limits {
  BoundedLimits, Degrees, Difference, Limits, Liquid, critical_point_c, highest_supply_c,
}

// The search starts with a move that's larger than this, so that a few cross a plant's range. The
// exact size isn't critical. It's 512 hundredths, so the default step doubles to a move of 10.24 K.
const first_move_above_k: Degrees = 5.12

// How many of the plant's steps make the search's first move, or 0 if one would leave the liquid
// range. It's a power of two, so that halving it gives whole steps, and ends at one.
pub fn largest_multiple(limits: BoundedLimits) -> Size {
  claim limits.supply_step_k * result <= critical_point_c

  if limits.supply_step_k > critical_point_c { return 0 }
  var multiple = 1
  while limits.supply_step_k * multiple <= first_move_above_k {
    decreases 1024 - multiple

    multiple *= 2
  }

  multiple
}

// Heads for the plant's highest supply as fast as the ramp allows, and stays there. Hotter water
// never serves worse, so this one schedule serves every hour that any schedule could.
pub fn hottest_schedule(limits: BoundedLimits, hour_count: Size) -> List<Liquid> {
  claim result.size == hour_count  // By itself, so that it removes the callers' guards.
  claim keeps_ramp(result, limits)

  // If the plant can supply anything in an hour, it can supply this, and nothing hotter.
  claim every hour, supply_c in result { is_best_effort(supply_c, hour, limits) }

  var schedule = List<Liquid>()
  var supply_c: Liquid = limits.previous_supply_c else highest_supply_c(limits)
  spec start_c = supply_c
  spec first_c = toward_highest(start_c, limits)
  for hour in 0..hour_count {
    invariant if hour == 0 {
      supply_c == start_c
    } else {
      is_nearest_to_highest(supply_c, first_c, hour - 1, limits)
    }

    supply_c = toward_highest(supply_c, limits)
    proof nearest_is_best(supply_c, start_c, hour, limits)
    schedule.push(supply_c)
  }

  schedule
}

// The multiple of the plant's step that's nearest to its highest supply, of those within one ramp.
// If there's none, or it's only further above the plant's limits, the supply is stuck where it is.
fn toward_highest(from_c: Liquid, limits: BoundedLimits) -> Liquid {
  claim is_within(result, from_c, limits.ramp_k_per_hour)
  claim limits.is_on_step(result) or result == from_c
  claim if limits.is_on_step(from_c) { is_nearest_to_highest(result, from_c, 1, limits) }
  claim every other_c: Degrees {
    if limits.is_on_step(other_c) and is_within(other_c, from_c, limits.ramp_k_per_hour) {
      if limits.is_on_step(result) {
        min(other_c, highest_supply_c(limits)) <= result <= max(other_c, highest_supply_c(limits))
      } else {
        other_c > highest_supply_c(limits) and limits.ramp_k_per_hour < limits.supply_step_k
      }
    }
  }

  (ramp, step) = (limits.ramp_k_per_hour, limits.supply_step_k)
  gap = highest_supply_c(limits) - from_c
  if gap >= 0 {
    furthest_c = from_c + min(gap, ramp)
    next_c = furthest_c - furthest_c % step
    if from_c - next_c <= ramp { next_c } else { from_c }
  } else {
    furthest_c = from_c - min(-gap, ramp)
    back_k = (step - furthest_c % step) % step
    if back_k <= from_c - furthest_c { furthest_c + back_k } else { from_c }
  }
}

pub fn can_start_at(limits: BoundedLimits, supply_c: Liquid) -> Bool {
  previous = limits.previous_supply_c else return true
  max(supply_c - previous, previous - supply_c) <= limits.ramp_k_per_hour
}

// Chooses the hours whose supply should move by `move_k`, so that the schedule keeps to the ramp
// and the sum of their `changes` in cost is least. An hour may move at a loss, to make way for
// others.
pub fn cheapest_moves(
  schedule: [Liquid],
  changes: [F64],
  move_k: Difference,
  ramp: Degrees,
) -> List<Bool> {
  require changes.size == schedule.size

  claim result.size == schedule.size
  claim can_move_together(result, schedule, move_k, ramp)

  // For each hour, the least sum up to it, if it stays and if it moves.
  var sums = List<Sums>()
  for hour, change in changes {
    if hour == 0 {
      sums.push(Sums { staying: 0.0, moving: change })
    } else {
      rise = schedule[hour] - schedule[hour - 1]
      before = sums[hour - 1]
      sums.push(Sums {
        staying: before.of(before.should_move(false, rise, move_k, ramp)),
        moving: before.of(before.should_move(true, rise, move_k, ramp)) + change,
      })
    }
  }

  var moves = List.filled(schedule.size, false)
  for hour in reverse 0..schedule.size {
    moves[hour] = if hour == schedule.size - 1 {
      sums[hour].moving < sums[hour].staying
    } else {
      sums[hour].should_move(moves[hour + 1], schedule[hour + 1] - schedule[hour], move_k, ramp)
    }
  }

  moves
}

type Sums { staying: F64, moving: F64 }

fn Sums.of(self, moves: Bool) -> F64 {
  if moves { @moving } else { @staying }
}

// Whether an hour should move, given whether the next one does and the rise between them. Doing as
// the next one does always keeps to the ramp.
fn Sums.should_move(
  self,
  next_moves: Bool,
  rise: Difference,
  move_k: Difference,
  ramp: Degrees,
) -> Bool {
  rise_if_apart = if next_moves { rise + move_k } else { rise - move_k }
  if max(rise_if_apart, -rise_if_apart) <= ramp { @moving < @staying } else { next_moves }
}

// No hour differs from the one before it by more than the ramp.
pub spec fn keeps_ramp(schedule: [Degrees], limits: Limits) -> Bool {
  (every hour in 1..schedule.size {
    is_within(schedule[hour], schedule[hour - 1], limits.ramp_k_per_hour)
  })
    and if schedule.size > 0 and limits.previous_supply_c is some(previous) {
      is_within(schedule[0], previous, limits.ramp_k_per_hour)
    }
}

// Wherever an hour moves and its neighbor doesn't, the two stay within the ramp.
pub spec fn can_move_together(
  moves: [Bool],
  schedule: [Degrees],
  move_k: Degrees,
  ramp: Degrees,
) -> Bool {
  moves.size == schedule.size and every hour in 1..schedule.size {
    moves[hour] == moves[hour - 1]
      or is_within(
        schedule[hour] + (if moves[hour] { move_k } else { -move_k }),
        schedule[hour - 1],
        ramp,
      )
  }
}

pub spec fn is_within(a: Degrees, b: Degrees, gap: Degrees) -> Bool {
  a - b <= gap and b - a <= gap
}

pub spec fn is_within_ramps(a: Degrees, b: Degrees, count: Int, limits: Limits) -> Bool {
  (a.units - b.units).abs() <= count * limits.ramp_k_per_hour.units
}

// The temperature is within the plant's limits, and the ramp can get there by this hour, by way of
// a multiple of the step in each hour.
pub spec fn is_in_reach(supply_c: Degrees, hour: Int, limits: Limits) -> Bool {
  opaque

  limits.min_supply_c <= supply_c <= limits.max_supply_c
    and limits.is_on_step(supply_c)
    and if limits.previous_supply_c is some(previous) {
      any first_c: Degrees {
        limits.is_on_step(first_c)
          and is_within(first_c, previous, limits.ramp_k_per_hour)
          and (supply_c.units - first_c.units).abs() <= reach(hour, limits)
      }
    }
}

// The ramp can bring the supply inside the plant's limits by this hour.
pub spec fn can_reach_limits(hour: Int, limits: Limits) -> Bool {
  opaque

  any supply_c: Degrees { is_in_reach(supply_c, hour, limits) }
}

// The temperature is in reach just if it's allowed. If anything is in reach, it's the hottest.
pub spec fn is_best_effort(supply_c: Degrees, hour: Int, limits: BoundedLimits) -> Bool {
  is_in_reach(supply_c, hour, limits) == limits.allows_supply(supply_c) and every other_c: Degrees {
    if is_in_reach(other_c, hour, limits) {
      other_c <= supply_c and is_in_reach(supply_c, hour, limits)
    }
  }
}

pub spec fn is_hottest_in_reach(supply_c: Degrees, hour: Int, limits: Limits) -> Bool {
  is_in_reach(supply_c, hour, limits) and every other_c: Degrees {
    if is_in_reach(other_c, hour, limits) { other_c <= supply_c }
  }
}

// How far the supply can get from one multiple of the step to another in some hours, in hundredths.
spec fn reach(hour_count: Int, limits: Limits) -> Int {
  if limits.supply_step_k <= 0 { return 0 }
  ramp = limits.ramp_k_per_hour.units
  hour_count * (ramp - ramp % limits.supply_step_k.units)
}

// This is as near to the plant's highest supply as `count` hours can get from `start_c`. If that
// isn't a multiple of the step, the supply is stuck there.
spec fn is_nearest_to_highest(
  supply_c: Degrees,
  start_c: Degrees,
  count: Int,
  limits: BoundedLimits,
) -> Bool {
  if not limits.is_on_step(start_c) { return supply_c == start_c }
  (low, high) = (start_c.units - reach(count, limits), start_c.units + reach(count, limits))
  limits.is_on_step(supply_c)
    and supply_c.units == max(low, min(highest_supply_c(limits).units, high))
}

proof fn nearest_is_best(supply_c: Degrees, start_c: Liquid, hour: Size, limits: BoundedLimits) {
  require start_c == (limits.previous_supply_c else highest_supply_c(limits))
  require is_nearest_to_highest(supply_c, toward_highest(start_c, limits), hour, limits)

  claim is_best_effort(supply_c, hour, limits)
}

pub proof fn ramps_add_up(schedule: [Degrees], limits: Limits) {
  require keeps_ramp(schedule, limits)

  claim every i in 0..schedule.size {
    every j in 0..i { is_within_ramps(schedule[i], schedule[j], i - j, limits) }
  }

  claim every i in 0..schedule.size {
    if limits.previous_supply_c is some(previous) {
      is_within_ramps(schedule[i], previous, i + 1, limits)
    }
  }

  if schedule.size > 0 { ramps_add_up(schedule[..schedule.size - 1], limits) }
}

// `is_in_reach` leaves out nothing that the plant could run, so it's no excuse for giving up an
// hour.
pub proof fn reach_covers_every_schedule(schedule: [Degrees], limits: BoundedLimits) {
  require keeps_ramp(schedule, limits)
    and every supply_c in schedule { limits.is_on_step(supply_c) }

  claim every hour, supply_c in schedule {
    (supply_c.units - schedule[0].units).abs() <= reach(hour, limits)
  }

  claim every hour, supply_c in schedule {
    if limits.is_in_supply_range(supply_c) { is_in_reach(supply_c, hour, limits) }
  }

  if schedule.size > 1 {
    last = schedule.size - 1
    reach_covers_every_schedule(schedule[..last], limits)
    moves_by_whole_steps(schedule[last], schedule[last - 1], limits)
  }
}

proof fn moves_by_whole_steps(a: Degrees, b: Degrees, limits: BoundedLimits) {
  require limits.is_on_step(a) and limits.is_on_step(b) and is_within(a, b, limits.ramp_k_per_hour)

  claim (a.units - b.units).abs() <= reach(1, limits)
}

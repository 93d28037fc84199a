import random
import ./samples { usual_limits }

test "the hottest schedule ramps to the maximum from either side" {
  expect hottest_schedule(usual_limits, 2) == [110, 110]
  expect hottest_schedule(Limits { ..usual_limits, previous_supply_c: 103 }, 4)
    == [106, 109, 110, 110]
  expect hottest_schedule(Limits { ..usual_limits, previous_supply_c: 114 }, 3) == [111, 110, 110]
}

test "the hottest schedule stays put with no ramp, and jumps to the maximum with a huge one" {
  from_70 = Limits { ..usual_limits, previous_supply_c: 70 }
  expect hottest_schedule(Limits { ..from_70, ramp_k_per_hour: 0 }, 2) == [70, 70]
  expect hottest_schedule(Limits { ..from_70, ramp_k_per_hour: Degrees.units(Int.max_value()) }, 2)
    == [110, 110]
}

test "the hottest schedule keeps to the step, and doesn't save up what's left of a ramp" {
  limits = Limits { ..usual_limits, max_supply_c: 110.9, ramp_k_per_hour: 2.5, supply_step_k: 1 }
  expect hottest_schedule(limits, 2) == [110, 110]
  expect hottest_schedule(Limits { ..limits, previous_supply_c: 102.5 }, 5)
    == [105, 107, 109, 110, 110]
  expect hottest_schedule(Limits { ..limits, previous_supply_c: 117.6 }, 4) == [116, 114, 112, 110]
}

test "the search starts with a doubling of the plant's step, unless there's no room for one" {
  (hundredths, multiple) = each((1, 1024), (30, 32), (500, 2), (4000, 1), (37_401, 0))
  limits = Limits { ..usual_limits, min_supply_c: 0, supply_step_k: Degrees.units(hundredths) }
  expect largest_multiple(limits) == multiple
}

test "a peak comes down if the valleys beside it gain enough together" {
  expect cheapest_moves([70, 73, 70], [-2.0, 3.0, -2.0], -1, 3) == [true, true, true]
  expect cheapest_moves([70, 73, 70], [-2.0, 5.0, -2.0], -1, 3) == [false, false, false]
  expect cheapest_moves([70, 72, 70], [-2.0, 5.0, -2.0], -1, 3) == [true, false, true]
}

// The sum of the chosen changes, or none if moving those hours would break a ramp of 2.
fn sum_if_allowed(schedule: [Degrees], changes: [F64], move_k: Degrees, moves: [Bool]) -> F64? {
  moved =
    List.filled_by(schedule.size, hour => schedule[hour] + if moves[hour] { move_k } else { 0 })
  var sum = 0.0
  for hour, change in changes {
    if hour > 0 and (moved[hour] - moved[hour - 1]).abs() > 2 { return none }
    if moves[hour] { sum += change }
  }

  sum
}

test "no other choice of hours is cheaper" (seed: u32) {
  var rng = random.new(seed), schedule = List<Liquid>(), changes = List<F64>()
  for _ in 0..rng.below(8) {
    schedule.push((schedule.last() else 80) + Degrees(rng.below(5) - 2))
    changes.push(if rng.below(6) == 0 { F64.infinity() } else { F64(rng.below(11) - 6) })
  }

  move_k = Degrees(rng.below(7) - 3)
  choices = List.filled_by(
    1 << schedule.size,
    bits => List.filled_by(schedule.size, hour => ((bits >> hour) & 1) == 1),
  )

  least =
    choices.filter_map(moves => sum_if_allowed(schedule, changes, move_k, moves)).min_by(sum => sum)
  expect sum_if_allowed(schedule, changes, move_k, cheapest_moves(schedule, changes, move_k, 2))
    == least
}

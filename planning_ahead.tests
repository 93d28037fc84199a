// Planning day after day, with each plan starting where the last one was left.
import random
import ./mill_street { free_limits, plan_school }
import ./readings { planned, setting_of }
import ./samples { plan_of, random_hours, random_limits, with_and_without_a_step }
import ./supply_tuner { Degrees, Limits, Plan }

// The school has a slow ramp, and a peak each morning.
fn plan_days(hour_count: Size, previous_supply_c: Degrees) -> Plan {
  demands_kw = List.filled_by(hour_count, hour => if 6 <= hour % 24 <= 9 { 750.0 } else { 120.0 })
  limits = Limits { ..free_limits, ramp_k_per_hour: 1, previous_supply_c }
  plan_school(demands_kw, limits)
}

test "planning one day at a time leaves the next morning short" {
  first = plan_days(24, 85)
  expect first.hours.all(hour => hour is :planned(_)) and planned(first, 23).supply_c == 66.49

  second = plan_days(24, 66.49)
  for hour, verdict in second.hours { expect (verdict is :planned(_)) == not (6 <= hour <= 9) }
  for i, unmet_kw in ["99.5", "82.4", "65.3", "48.2"] {
    expect second.hours[6 + i] is :reported(:ramp_too_slow, some(fallback))
      and fallback.deliveries[0].unmet_heat_kw.to_fixed(1) == unmet_kw
  }

  expect planned(second, 23).supply_c == 66.49
}

test "planning past the hours that are run keeps the next morning in reach" {
  made = plan_days(each(54, 72), each(Degrees(85), Degrees(72.31)))
  expect made.hours.all(hour => hour is :planned(_)) and planned(made, 23).supply_c == 72.31
}

test "planning ahead as README.md says loses no hour that one long plan serves" (seed: u32) {
  var rng = random.new(seed)
  hours = random_hours(edit rng, 24)
  var limits = with_and_without_a_step(edit rng, Limits {
    ..random_limits(edit rng),
    ramp_k_per_hour: Degrees(5 + rng.below(5)),
  })

  whole = plan_of(hours, limits).hours
  ramp_k = limits.ramp_k_per_hour - limits.ramp_k_per_hour % limits.supply_step_k
  ahead = (limits.max_supply_c - limits.min_supply_c).units.ceil_div(ramp_k.units)
  for start in 0..24 by 8 {
    made = plan_of(hours[start..min(start + 8 + ahead, 24)], limits)
    for i, verdict in made.hours[..8] {
      expect (verdict is :planned(_)) == (whole[start + i] is :planned(_))
    }

    last = setting_of(made.hours[7]) else panic("eight ramps reach the plant's limits")
    limits.previous_supply_c = last.supply_c
  }
}

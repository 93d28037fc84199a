// Plants that only take their supply in steps, at the school in README.md's example.
import ./mill_street {
  plain_school, plan_school, plan_with_shop, school_limits, throttling_school, throttling_shop,
}
import ./readings { bindings, costs, figures, planned, settings, supplies }
import ./supply_tuner { Degrees, Limits }

const in_halves = Limits { ..school_limits, supply_step_k: 0.5 }
const free_in_halves = Limits { ..in_halves, previous_supply_c: none }

const day_kw = [30.0, 120.0, 400.0, 650.0, 400.0, 60.0]

test "every hour is planned in the plant's steps, at the least head for that supply" {
  expect settings(plan_school(day_kw, in_halves)) == [
    "planned at 69.50 °C, 32.4 m",
    "planned at 69.00 °C, 8.1 m",
    "planned at 71.50 °C, 28.6 m",
    "planned at 74.00 °C, 59.1 m",  // It's 59.1497 m by hand.
    "planned at 71.50 °C, 28.6 m",
    "planned at 69.00 °C, 10.5 m",
  ]
}

test "the step is a hundredth of a kelvin unless it's given" {
  made = plan_school(day_kw, school_limits)
  expect planned(made, 3).supply_c == 73.72
  expect made == plan_school(day_kw, Limits { ..school_limits, supply_step_k: 0.01 })
}

test "an hour goes to the step below if that's cheaper, and its figures are for that setting" {
  limits = Limits { ..school_limits, previous_supply_c: none, ramp_k_per_hour: 3 }
  expect settings(plan_school([30.0], limits)) == ["planned at 69.35 °C, 33.9 m"]
  expect settings(plan_school([30.0], Limits { ..limits, supply_step_k: 0.5 }))
    == ["planned at 69.50 °C, 32.4 m"]

  made = plan_school([30.0], Limits { ..limits, supply_step_k: 1 })
  expect settings(made) == ["planned at 69.00 °C, 37.8 m"]
  expect figures(planned(made).deliveries).starts_with("school: 63.00 °C, 0.644 kg/s")
  expect bindings(planned(made)) == ["school: hygiene"]
  expect costs(planned(made)) == "16.19 + 0.34 kWh"
}

test "a substation that the step lifts clear of the hygiene minimum no longer binds on it" {
  hour = planned(plan_school([30.0], free_in_halves, throttling_school))
  expect hour.supply_c == 79.5 and hour.head_m.to_fixed(2) == "5.92"
  expect figures(hour.deliveries).starts_with("school: 63.08 °C, 0.255 kg/s")
  expect bindings(hour) == ["school: demand"]
}

test "a step may be several degrees" {
  limits = Limits { ..free_in_halves, ramp_k_per_hour: 5, supply_step_k: 5 }
  hour = planned(plan_school([30.0], limits, throttling_school))
  expect hour.supply_c == 80 and hour.head_m.to_fixed(2) == "5.82"
  expect hour.deliveries[0].temperature_c.to_fixed(2) == "63.34"
}

test "a step needn't divide a degree" {
  limits = Limits {
    ..free_in_halves,
    min_supply_c: 66,
    max_supply_c: 93,
    ramp_k_per_hour: 2.4,
    supply_step_k: 0.3,
  }

  hour = planned(plan_school([30.0], limits, throttling_school))
  expect hour.supply_c == 79.5 and hour.head_m.to_fixed(2) == "5.92"
}

test "a tuned fallback is in steps too" {
  made = plan_with_shop([30.0], [0.0], free_in_halves, throttling_school, throttling_shop)
  :reported(:too_cold([cold]), some(fallback)) = made.hours[0] else panic("just one is too cold")
  expect cold.substation == "shop"
  expect fallback.supply_c == 79.5 and fallback.head_m.to_fixed(2) == "5.92"
}

test "a plan that's already in steps doesn't change" {
  made = plan_school([120.0, 2000.0, 120.0], in_halves)
  expect made.hours[1] is :reported(:demand_unmet(_), _)
  expect settings(made) == [
    "planned at 74.50 °C, 6.1 m",
    "falls back to 77.00 °C, 60.0 m",
    "planned at 74.50 °C, 6.1 m",
  ]

  expect made == plan_school([120.0, 2000.0, 120.0], school_limits)
}

test "a step of zero or less is refused by its name" {
  limits = Limits { ..school_limits, supply_step_k: each(Degrees(0), Degrees(-0.5)) }
  expect plan_school([120.0], limits) fails :bad_limit("supply_step_k")
}

const in_degrees = Limits { ..school_limits, supply_step_k: 1 }

test "a ramp that isn't a multiple of the step is never stretched to one" {
  made = plan_school([120.0, 2000.0, 120.0], in_degrees, each(plain_school, throttling_school))
  expect supplies(made) == [74, 76, 74]
}

test "limits that aren't multiples of the step are never stretched to one" {
  limits = Limits {
    ..in_degrees,
    min_supply_c: 80.01,
    max_supply_c: 94.99,
    ramp_k_per_hour: 30,
    previous_supply_c: none,
  }

  expect supplies(plan_school([120.0, 2000.0], limits)) == [81, 94]
}

test "the first hour ramps from the previous supply as it's given, and not from a rounding of it" {
  (previous_supply_c, lowest_c, highest_c) = each(
    (Degrees(80.49), Degrees(78), Degrees(82)),
    (Degrees(80.5), Degrees(78), Degrees(83)),
    (Degrees(80.51), Degrees(79), Degrees(83)),
  )

  limits = Limits { ..in_degrees, previous_supply_c }
  expect supplies(plan_school([120.0], limits)) == [lowest_c]
  expect supplies(plan_school([2000.0], limits)) == [highest_c]
}

// The school needs 79.34 °C.
test "an hour that only a supply between the steps would serve is reported for the highest step" {
  limits = Limits { ..free_in_halves, max_supply_c: 79.49 }
  made = plan_school([30.0], limits, throttling_school)
  :reported(:too_cold(short), some(best)) = made.hours[0] else panic("the school is too cold")
  expect best.supply_c == 79 and best.head_m == 60.0 and short == best.deliveries
}

test "a plant that's outside its limits comes inside them in whole steps" {
  cold = plan_school([120.0; 4], Limits { ..in_degrees, previous_supply_c: 60 })
  expect supplies(cold) == [none, none, 66, 66]

  hot = plan_school([120.0; 4], Limits { ..in_degrees, previous_supply_c: 100 })
  expect supplies(hot) == [none, none, 94, 92]
}

test "a ramp that's smaller than the step holds one supply all day" {
  limits = Limits { ..school_limits, supply_step_k: 5 }
  expect supplies(plan_school([120.0, 650.0], limits)) == [70, 70]

  halfway = Limits { ..limits, previous_supply_c: 72.5 }
  expect supplies(plan_school([120.0, 400.0], halfway)) == [70, 70]
  expect supplies(plan_school([120.0, 650.0], halfway)) == [75, 75]

  free = Limits { ..limits, previous_supply_c: none }
  expect supplies(plan_school([120.0, 400.0], free)) == [65, 65]
  expect supplies(plan_school([120.0, 650.0], free)) == [75, 75]
}

test "if no multiple of the step is within one ramp of the previous supply, no hour has a setting" {
  limits = Limits {
    ..school_limits,
    ramp_k_per_hour: each(Degrees(0), Degrees(2.49)),
    previous_supply_c: each(Degrees(72.5), Degrees(97.5)),
    max_supply_c: 99,
    supply_step_k: 5,
  }

  expect plan_school([120.0; 3], limits).hours.all(hour => hour is :reported(:ramp_too_slow, none))
}

test "a step with no multiple within the plant's limits is refused by its name" {
  limits = Limits { ..in_degrees, min_supply_c: 70.01, max_supply_c: 70.99 }
  expect plan_school([120.0], limits) fails :bad_limit("supply_step_k")
}

test "a step may be as large as the limits leave room for" {
  limits = Limits {
    ..school_limits,
    min_supply_c: 0,
    max_supply_c: 374,
    ramp_k_per_hour: Degrees.units(Int.max_value()),
    previous_supply_c: each(some(Degrees(374)), none),
  }

  (supply_step_k, supply_c) = each(
    (Degrees(40), Degrees(80)),
    (Degrees(374), Degrees(374)),
    (Degrees(374.01), Degrees(0)),
    (Degrees.units(Int.max_value()), Degrees(0)),
  )

  expect supplies(plan_school([120.0], Limits { ..limits, supply_step_k })) == [supply_c]
}

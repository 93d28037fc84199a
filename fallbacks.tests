// Fallbacks, for the school and the limits in README.md's example.
import ./mill_street { free_limits, plan_school, plan_with_shop, school_limits, to_school }
import ./readings { setting_of, settings, supplies }
import ./samples { pipe }
import ./supply_tuner { Degrees, Delivery, Fallback, Limits, Network, Pipe, Substation, plan }

// Its pipe carries nothing, so it has the head that the school has.
fn standing_shop(school: Delivery) -> Delivery {
  Delivery {
    substation: "shop",
    temperature_c: 6.0,
    margin_k: -57.0,
    flow_kg_per_s: 0.0,
    valve_flow_kg_per_s: 0.0,
    head_m: school.head_m,
    unmet_heat_kw: 0.0,
  }
}

fn school_at_highest_setting(demand_kw: F64) -> Delivery {
  limits = Limits { ..free_limits, min_supply_c: 95, min_head_m: 60.0 }
  hour = plan_school([demand_kw], limits).hours[0]
  (setting_of(hour) else panic("the plant can start anywhere")).deliveries[0]
}

test "with a standing shop, the school's fallbacks are what's planned without the shop" {
  school_kw = [120.0, 400.0, 650.0]
  made = plan_with_shop(school_kw, [0.0, 0.0, 0.0], school_limits)
  expect settings(made) == [
    "falls back to 69.50 °C, 7.9 m",
    "falls back to 71.22 °C, 29.1 m",
    "falls back to 73.72 °C, 60.0 m",
  ]

  expect made.heat_loss_kwh == 0.0 and made.pumping_kwh == 0.0
  for hour, alone in plan_school(school_kw, school_limits).hours {
    :planned(planned) = alone else panic("the school alone can be served")
    shop = standing_shop(school_at_highest_setting(school_kw[hour]))
    expect made.hours[hour] == :reported(:too_cold([shop]), Fallback {
      supply_c: planned.supply_c,
      head_m: planned.head_m,
      heat_loss_kwh: planned.heat_loss_kwh,
      pumping_kwh: planned.pumping_kwh,
      deliveries: planned.deliveries + [standing_shop(planned.deliveries[0])],
    })
  }
}

test "planned hours ramp to and from a tuned fallback" {
  made = plan_with_shop([120.0, 650.0, 120.0], [40.0, 0.0, 40.0], school_limits)
  expect made.hours[1] is :reported(:too_cold(_), _)
  expect settings(made) == [
    "planned at 71.22 °C, 10.2 m",
    "falls back to 73.72 °C, 60.0 m",
    "planned at 71.22 °C, 10.2 m",
  ]
}

test "if every substation stands, the fallback has the least head and costs nothing" {
  made = plan_school([120.0, 400.0, 0.0], school_limits)
  expect settings(made)[..2] == ["planned at 69.50 °C, 7.9 m", "planned at 67.00 °C, 37.1 m"]
  :reported(:too_cold(_), some(idle)) = made.hours[2] else panic("the last hour has a fallback")
  expect idle.head_m == 5.0 and idle.heat_loss_kwh == 0.0 and idle.pumping_kwh == 0.0
  expect idle.supply_c == 69.5
}

test "the fallbacks of idle hours carry the ramp to the peak after them" {
  made = plan_school([300.0, 0.0, 0.0, 0.0, 650.0], Limits {
    ..school_limits,
    min_head_m: each(5.0, 0.0),
  })

  supplies_c = supplies(made).map(found => found else panic("every idle hour has a fallback"))
  expect supplies_c[0] == 69.5 and supplies_c[4] == 73.72
  for hour in 1..5 {
    expect (supplies_c[hour] - supplies_c[hour - 1]).abs() <= 2.5
  }
}

test "an hour that can't be served falls back to the best effort, and its neighbors ramp to it" {
  made = plan_school([120.0, 2000.0, 120.0], school_limits)
  expect settings(made) == [
    "planned at 74.50 °C, 6.1 m",
    "falls back to 77.00 °C, 60.0 m",
    "planned at 74.50 °C, 6.1 m",
  ]
  expect made.heat_loss_kwh.to_fixed(1) == "35.6"

  :reported(:demand_unmet([short]), some(best)) = made.hours[1] else panic("the school is short")
  expect short.substation == "school" and short.temperature_c.to_fixed(2) == "93.65"
  expect best.heat_loss_kwh.to_fixed(2) == "19.02" and best.pumping_kwh.to_fixed(2) == "3.55"
  [school] = best.deliveries else panic("there's one substation")
  expect school.temperature_c.to_fixed(2) == "75.92" and school.flow_kg_per_s.to_fixed(3) == "4.219"
  expect school.head_m.to_fixed(2) == "0.35"
}

test "a report's unmet heat is for the highest setting, and a fallback's is for its own" {
  verdict = plan_school([120.0, 2000.0, 120.0], school_limits).hours[1]
  :reported(:demand_unmet([short]), some(best)) = verdict else panic("the school is short")
  expect short.substation == "school" and short.unmet_heat_kw.to_fixed(1) == "963.1"
  expect best.supply_c == 77 and best.head_m == 60.0
  expect best.deliveries[0].unmet_heat_kw.to_fixed(1) == "1276.5"
}

test "with no hour to ramp from, the best effort is the plant's highest setting" {
  made = plan_school([120.0, 2000.0, 120.0], free_limits)
  expect settings(made) == [
    "planned at 92.50 °C, 5.0 m",
    "falls back to 95.00 °C, 60.0 m",
    "planned at 92.50 °C, 5.0 m",
  ]
}

test "a standing shop doesn't spare the plant its best effort for the school" {
  made = plan_with_shop([2000.0], [0.0], school_limits)
  shop = standing_shop(school_at_highest_setting(2000.0))
  expect made.hours[0] is :reported(why, _) and why == :too_cold([shop])
  expect settings(made) == ["falls back to 74.50 °C, 60.0 m"]
}

test "a cold plant has no fallback until it's inside its limits, and then warms at full ramp" {
  made = plan_school([600.0; 5], Limits { ..school_limits, previous_supply_c: 60 })
  expect made.hours[..4].all(hour => hour is :reported(:ramp_too_slow, _))
  expect settings(made) == [
    "no fallback",
    "falls back to 65.00 °C, 60.0 m",
    "falls back to 67.50 °C, 60.0 m",
    "falls back to 70.00 °C, 60.0 m",
    "planned at 71.58 °C, 58.0 m",
  ]
}

test "a plant that's too hot has no fallback until it's inside its limits" {
  made = plan_school([120.0, 120.0], Limits { ..school_limits, previous_supply_c: 100 })
  expect settings(made) == ["no fallback", "planned at 95.00 °C, 5.0 m"]
}

test "a plant that's outside its limits and can't ramp never has a fallback" {
  limits = Limits {
    ..school_limits,
    previous_supply_c: each(Degrees(64.99), Degrees(95.01)),
    ramp_k_per_hour: 0,
  }

  expect settings(plan_school([120.0, 0.0, 2000.0], limits)).all(each => each == "no fallback")
}

// Rounding lifts this ground to 63 °C at the hottest supply, and leaves it below at a cooler one.
test "a fallback still serves a standing substation that the best effort happens to serve" {
  warm = Pipe { ..pipe("plant", "warm"), ground_c: 63.0 - 1e-14 }
  network = Network.new(
    "plant",
    [to_school(), warm, pipe("plant", "cold")],
    [Substation { name: "school" }, Substation { name: "warm" }, Substation { name: "cold" }],
  )

  limits = Limits { ..school_limits, max_supply_c: 200, previous_supply_c: none }
  made = plan(network, limits, 1, (name, _) => if name == "school" { 120.0 } else { 0.0 })
  :reported(:too_cold([cold]), some(found)) = made.hours[0] else panic("just one is too cold")
  expect cold.substation == "cold" and found.deliveries[..2].all(each => each.margin_k >= 0.0)
}

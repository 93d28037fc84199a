// Fallbacks, for the school and the limits in README.md's example.
import ./network { Pipe }
import ./samples { pipe }
import ./supply_tuner { plan }

const school_limits = Limits {
  hygiene_minimum_c: 60,
  margin_k: 3,
  min_supply_c: 65,
  max_supply_c: 95,
  ramp_k_per_hour: 2.5,
  previous_supply_c: 72,
  min_head_m: 5.0,
  max_head_m: 60.0,
}

fn to_school() -> Pipe {
  Pipe { ..pipe("plant", "school", 900.0, 0.065), ground_c: 6.0 }
}

fn plan_school(school_kw: [F64], limits: Limits = school_limits) -> Plan {
  network = Network.new("plant", [to_school()], [Substation { name: "school" }])
  plan(network, limits, school_kw.size, (_, hour) => school_kw[hour])
}

fn plan_with_shop(school_kw: [F64], shop_kw: [F64]) -> Plan {
  network = Network.new(
    "plant",
    [to_school(), Pipe { ..pipe("school", "shop", 100.0, 0.04), ground_c: 6.0 }],
    [Substation { name: "school" }, Substation { name: "shop" }],
  )

  plan(network, school_limits, school_kw.size, (name, hour) => if name == "shop" {
    shop_kw[hour]
  } else {
    school_kw[hour]
  })
}

fn settings(made: Plan) -> List<Text> {
  made.hours.map(hour => match hour {
    :planned(planned) => "planned at {planned.supply_c} °C, {planned.head_m.to_fixed(1)} m"
    :reported(_, some(found)) => "falls back to {found.supply_c} °C, {found.head_m.to_fixed(1)} m"
    :reported(_, none) => "no fallback"
  })
}

const standing_shop = Delivery {
  substation: "shop",
  temperature_c: 6.0,
  margin_k: -57.0,
  flow_kg_per_s: 0.0,
}

test "with a standing shop, the school's fallbacks are what's planned without the shop" {
  made = plan_with_shop([120.0, 400.0, 650.0], [0.0, 0.0, 0.0])
  expect settings(made) == [
    "falls back to 69.50 °C, 7.9 m",
    "falls back to 71.22 °C, 29.1 m",
    "falls back to 73.72 °C, 60.0 m",
  ]

  expect made.heat_loss_kwh == 0.0 and made.pumping_kwh == 0.0
  for hour, alone in plan_school([120.0, 400.0, 650.0]).hours {
    :planned(planned) = alone else panic("the school alone can be served")
    expect made.hours[hour] == :reported(:too_cold([standing_shop]), Fallback {
      supply_c: planned.supply_c,
      head_m: planned.head_m,
      heat_loss_kwh: planned.heat_loss_kwh,
      pumping_kwh: planned.pumping_kwh,
      deliveries: planned.deliveries + [standing_shop],
    })
  }
}

test "planned hours ramp to and from a tuned fallback" {
  made = plan_with_shop([120.0, 650.0, 120.0], [40.0, 0.0, 40.0])
  expect made.hours[1] is :reported(:too_cold(_), _)
  expect settings(made) == [
    "planned at 71.22 °C, 10.2 m",
    "falls back to 73.72 °C, 60.0 m",
    "planned at 71.22 °C, 10.2 m",
  ]
}

test "if every substation stands, the fallback has the least head and costs nothing" {
  made = plan_school([120.0, 400.0, 0.0])
  expect settings(made)[..2] == ["planned at 69.50 °C, 7.9 m", "planned at 67.00 °C, 37.1 m"]
  :reported(:too_cold(_), some(idle)) = made.hours[2] else panic("the last hour has a fallback")
  expect idle.head_m == 5.0 and idle.heat_loss_kwh == 0.0 and idle.pumping_kwh == 0.0
  expect 65 <= idle.supply_c <= 69.5
}

test "the fallbacks of idle hours carry the ramp to the peak after them" {
  made = plan_school([300.0, 0.0, 0.0, 0.0, 650.0], Limits {
    ..school_limits,
    min_head_m: each(5.0, 0.0),
  })

  supplies = made.hours.map(hour => match hour {
    :planned(planned) => planned.supply_c
    :reported(_, found) => found?.supply_c else panic("every idle hour has a fallback")
  })

  expect supplies[0] == 69.5 and supplies[4] == 73.72
  for hour in 1..5 { expect (supplies[hour] - supplies[hour - 1]).abs() <= 2.5 }
}

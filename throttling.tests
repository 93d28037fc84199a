// Valves that throttle, mostly at the school in README.md's example.
import random
import ./limits { Limits }
import ./reference { is_near, predict }
import ./results { Delivery, PlannedHour, Plan }
import ./samples { random_town, school_limits, to_school, to_shop }
import ./supply_tuner { plan }

const school = Substation { name: "school", throttles: true }
const free_limits = Limits { ..school_limits, previous_supply_c: none }

fn held_at(head_m: F64) -> Limits {
  Limits {
    ..free_limits,
    min_supply_c: 80,
    max_supply_c: 80,
    min_head_m: head_m,
    max_head_m: head_m,
  }
}

fn plan_alone(substation: Substation, demands_kw: [F64], limits: Limits) -> Plan {
  network = Network.new("plant", [to_school()], [substation])
  plan(network, limits, demands_kw.size, (_, hour) => demands_kw[hour])
}

fn plan_with(shop: Substation, school_kw: F64, shop_kw: F64, limits: Limits) -> Plan {
  network = Network.new("plant", [to_school(), to_shop()], [school, shop])
  plan(network, limits, 1, (name, _) => if name == "shop" { shop_kw } else { school_kw })
}

fn planned(made: Plan, hour: Int = 0) -> PlannedHour {
  :planned(found) = made.hours[hour] else panic("the hour was reported")
  found
}

fn figures(deliveries: [Delivery]) -> Text {
  deliveries
    .map(each => {
      flow = each.flow_kg_per_s.to_fixed(3)
      "{each.substation}: {each.temperature_c.to_fixed(2)} °C, {flow} kg/s, {each.head_m.to_fixed(2)} m"
    })
    .join("; ")
}

fn costs(hour: PlannedHour) -> Text {
  "{hour.heat_loss_kwh.to_fixed(2)} + {hour.pumping_kwh.to_fixed(2)} kWh"
}

test "a valve takes only its needed flow, however much head it has" {
  low = planned(plan_alone(school, [120.0], held_at(30.0)))
  expect figures(low.deliveries) == "school: 73.81 °C, 0.738 kg/s, 28.18 m"
  expect costs(low) == "19.13 + 0.31 kWh" and low.binding.is_empty()

  high = planned(plan_alone(school, [120.0], held_at(60.0)))
  expect figures(high.deliveries) == "school: 73.81 °C, 0.738 kg/s, 58.18 m"
  expect costs(high) == "19.13 + 0.62 kWh"
}

test "a bypass doesn't throttle" {
  made = plan_alone(Substation { ..school, bypass_kg_per_s: 0.1 }, [120.0], held_at(30.0))
  expect figures(planned(made).deliveries) == "school: 75.13 °C, 0.946 kg/s, 27.00 m"
}

test "a valve is wide open if the water is no warmer than its return temperature" {
  made = plan_alone(Substation { ..school, return_c: 85.0 }, [120.0], held_at(30.0))
  :reported(:demand_unmet(short), some(fallback)) = made.hours[0] else panic("the school is short")
  unthrottled = planned(plan_alone(Substation { name: "school" }, [120.0], held_at(30.0)))
  for deliveries in [short, fallback.deliveries, unthrottled.deliveries] {
    expect figures(deliveries) == "school: 77.46 °C, 1.843 kg/s, 18.63 m"
  }
}

test "one network can have both kinds" {
  hour = planned(plan_with(Substation { name: "shop" }, 400.0, 40.0, held_at(30.0)))
  expect figures(hour.deliveries)
    == "school: 78.18 °C, 2.211 kg/s, 7.58 m; shop: 76.82 °C, 0.376 kg/s, 6.98 m"
  expect costs(hour) == "21.88 + 1.09 kWh" and hour.binding.is_empty()
}

// A valve that's on the point of opening wide has another slope on each side, so either will do.
test "the slopes allow for how the valves answer the setting" (seed: u32) {
  var rng = random.new(seed)
  town = random_town(edit rng).throttled(edit rng)
  network = town.network()
  outcome = Load.new(network, town.demands_kw).outcome(80.0, 20.0)
  [at, hotter, colder, higher, lower] = [
    (80.0, 20.0),
    (80.0001, 20.0),
    (79.9999, 20.0),
    (80.0, 20.0001),
    (80.0, 19.9999),
  ].map(((supply_c, head_m)) => {
    expected = predict(town, supply_c, head_m)
    expected.received.map(each => each.temperature_c) + [expected.heat_loss_kw, expected.lift_kw]
  }) else panic("there are five")

  found = outcome.arrivals.map(each => each.temperature_c) + [outcome.heat_loss_kw, outcome.lift_kw]
  for i, figure in found {
    expect [hotter[i] - at[i], at[i] - colder[i]].any(
      rise => is_near(per_kelvin(figure), rise / 1e-4, 1e-4)
    )
    expect [higher[i] - at[i], at[i] - lower[i]].any(
      rise => is_near(per_meter(figure), rise / 1e-4, 1e-4)
    )
  }
}

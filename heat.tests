// The heat that a substation gets, mostly at the school in README.md's example.
import ./mill_street {
  free_limits, held_at, plain_school, plan_school, plan_with_shop, throttling_shop, to_school,
}
import ./readings { bindings, figures, planned, settings }
import ./supply_tuner { Limits, Network, Pipe, Substation, plan }

test "a bypass's water doesn't count toward the demand" {
  school = Substation {
    name: "school",
    return_c: 45.0,
    bypass_kg_per_s: 0.3,
    throttles: each(false, true),
  }

  made = plan_school([120.0], free_limits, school)
  expect settings(made) == ["planned at 65.00 °C, 27.9 m"]
  hour = planned(made)
  expect figures(hour.deliveries).starts_with("school: 63.19 °C, 2.069 kg/s")
  expect hour.deliveries[0].valve_flow_kg_per_s.to_fixed(3) == "1.574"
  expect hour.deliveries[0].unmet_heat_kw == 0.0
  expect bindings(hour) == ["school: demand"]
}

test "a bypass keeps an idle shop's water hot, with nothing through its valve" {
  (throttles, setting, flow) =
    each((false, "70.29 °C, 24.9 m", "0.086"), (true, "70.11 °C, 36.6 m", "0.128"))
  school = Substation { name: "school", throttles }
  shop = Substation { name: "shop", bypass_kg_per_s: 0.05, throttles }
  made = plan_with_shop([120.0], [0.0], free_limits, school, shop)
  expect settings(made) == ["planned at {setting}"]
  expect bindings(planned(made)) == ["shop: hygiene"]

  at_shop = planned(made).deliveries[1]
  expect at_shop.flow_kg_per_s.to_fixed(3) == flow
  expect at_shop.valve_flow_kg_per_s == 0.0 and at_shop.unmet_heat_kw == 0.0
}

test "an hour is reported if it would take the bypass's water to carry the demand" {
  (throttles, demand_kw, whole, valve, unmet) = each(
    (true, 500.0, "school: 78.38 °C, 2.906 kg/s", "2.322", "77.9"),
    (false, 450.0, "school: 78.37 °C, 2.891 kg/s", "2.260", "39.3"),
  )

  school = Substation { name: "school", bypass_kg_per_s: 1.0, throttles }
  verdict = plan_school([demand_kw], held_at(30.0), school).hours[0]
  :reported(:demand_unmet(short), some(fallback)) = verdict else panic("the school is short")
  expect short == fallback.deliveries and figures(short).starts_with(whole)
  expect short[0].valve_flow_kg_per_s.to_fixed(3) == valve
  expect short[0].unmet_heat_kw.to_fixed(1) == unmet
}

test "a cool supply isn't chosen for a low head that would leave the valve short" {
  street = Pipe { ..to_school(), length_m: 30.0, diameter_m: 0.05, insulation_w_per_m_k: 0.08 }
  school = Substation {
    name: "school",
    rated_head_m: 40.0,
    rated_cooling_k: 70.0,
    return_c: 17.0,
    bypass_kg_per_s: 0.8,
    throttles: true,
  }

  network = Network.new("plant", [street], [school])
  limits = Limits { ..free_limits, min_head_m: 24.0 }
  cool = planned(plan(network, Limits { ..limits, max_supply_c: 80 }, 1, (_, _) => 280.0))
  expect cool.supply_c == 80 and cool.head_m.to_fixed(1) == "51.0"
  expect (cool.heat_loss_kwh + cool.pumping_kwh).to_fixed(3) == "1.571"

  hot = planned(plan(network, Limits { ..limits, max_supply_c: 120 }, 1, (_, _) => 280.0))
  expect F64(hot.supply_c).round() == 113.0 and hot.head_m.to_fixed(1) == "24.0"
  expect (hot.heat_loss_kwh + hot.pumping_kwh).to_fixed(3) == "0.696"
}

// A forecast that fades toward zero can end on any of these.
test "rounding doesn't leave a trace of demand unmet, where a bypass keeps the water hot" {
  school = Substation { name: "school", bypass_kg_per_s: 0.3, throttles: each(false, true) }
  demand_kw = each(1e-9, 1e-15, 1e-30, 1e-160, 1e-300, 1e-308, 1e-310, 1e-320, 5e-324)
  made = plan_school([demand_kw], free_limits, school)
  expect settings(made) == ["planned at 68.67 °C, 27.2 m"]
  expect planned(made).deliveries[0].valve_flow_kg_per_s <= demand_kw + 1e-300
}

test "a fallback shows who lacks heat, where the report only names a standing shop" {
  (school_kw, setting) = each((2000.0, "95.00 °C, 60.0 m"), (120.0, "66.49 °C, 10.4 m"))
  made = plan_with_shop([school_kw], [0.0], free_limits)
  :reported(:too_cold([cold]), some(fallback)) = made.hours[0] else panic("just one is too cold")
  expect cold.substation == "shop" and settings(made) == ["falls back to {setting}"]

  [school, shop] = fallback.deliveries else panic("there are two substations")
  expect shop.valve_flow_kg_per_s == 0.0 and shop.unmet_heat_kw == 0.0
  if school_kw == 120.0 {
    expect school.unmet_heat_kw == 0.0
  } else {
    expect school.valve_flow_kg_per_s.to_fixed(3) == "4.219"
    expect school.unmet_heat_kw.to_fixed(1) == "963.1"
  }
}

test "two hours can have the same report, though heat is unmet in just one" {
  made = plan_with_shop([120.0, 2000.0], [0.0, 0.0], free_limits)
  for hour, expected in ["", "school: 963.1"] {
    :reported(report, some(fallback)) = made.hours[hour] else panic("the shop stands")
    expect "{report}" == "no setting gets hot enough water to shop"
    short = fallback.deliveries.filter(each => each.unmet_heat_kw > 0.0)
    expect short.map(each => "{each.substation}: {each.unmet_heat_kw.to_fixed(1)}").join(", ")
      == expected
  }
}

test "a rough pipe takes the full head to carry the demand" {
  network = Network.new("plant", [Pipe { ..to_school(), friction_factor: 0.04 }], [plain_school])
  made = plan(network, free_limits, 1, (_, _) => 400.0)
  expect settings(made) == ["planned at 66.02 °C, 60.0 m"]
  expect figures(planned(made).deliveries) == "school: 64.82 °C, 3.201 kg/s, 5.06 m"
  expect bindings(planned(made)) == ["school: demand"]
}

test "a school that needs too much leaves the shop beyond it short of head, and so of heat" {
  made = plan_with_shop([2000.0], [40.0], free_limits, shop: throttling_shop)
  expect settings(made) == ["falls back to 95.00 °C, 60.0 m"]
  :reported(:demand_unmet(short), some(fallback)) = made.hours[0] else panic("heat is unmet")
  expect short == fallback.deliveries

  [school, shop] = short else panic("both are short")
  expect school.substation == "school" and school.unmet_heat_kw.to_fixed(1) == "982.5"
  expect shop.substation == "shop" and shop.unmet_heat_kw.to_fixed(1) == "23.0"
  expect shop.temperature_c.to_fixed(2) == "86.10" and shop.head_m.to_fixed(2) == "0.31"
}

test "with no head, all of the demand is unmet" {
  school = Substation { name: "school", bypass_kg_per_s: 0.3, throttles: each(false, true) }
  made = plan_school([120.0], held_at(0.0), Substation { ..school, return_c: each(0.0, 35.0) })
  :reported(:too_cold([cold]), _) = made.hours[0] else panic("the water stands")
  expect cold.valve_flow_kg_per_s == 0.0 and cold.unmet_heat_kw == 120.0
}

// It closes in on the largest demand that's met, until the next float isn't.
test "some heat is unmet in an hour that's reported for it, however little it's short by" {
  school = Substation {
    name: "school",
    bypass_kg_per_s: each(0.0, 0.3),
    throttles: each(false, true),
  }

  limits = held_at(each(20.0, 30.0, 45.0, 60.0))
  var met_kw = 100.0, too_much_kw = 2000.0
  while met_kw.nextafter(too_much_kw) < too_much_kw {
    demand_kw = (met_kw + too_much_kw) / 2.0
    match plan_school([demand_kw], limits, school).hours[0] {
      :planned(hour) => {
        expect hour.deliveries[0].unmet_heat_kw == 0.0
        met_kw = demand_kw
      }
      :reported(why, _) => {
        expect why is :demand_unmet([short]) and short.unmet_heat_kw > 0.0
        too_much_kw = demand_kw
      }
    }
  }
}

// Valves that throttle, mostly at the school in README.md's example.
import random
import ./limits { Limits }
import ./mill_street {
  free_limits, held_at, plan_school, plan_with_shop, school_limits, throttling_school,
  throttling_shop, to_school,
}
import ./readings { bindings, costs, figures, planned, settings }
import ./reference { bypass_flow, friction_m, is_near, predict, wide_open_flow }
import ./samples { Town, between, pipe, random_town, spread }
import ./supply_tuner { plan }

const bypassed_school = Substation { ..throttling_school, bypass_kg_per_s: 0.1 }

test "a valve takes only its needed flow, however much head it has" {
  low = planned(plan_school([120.0], held_at(30.0), throttling_school))
  expect figures(low.deliveries) == "school: 73.81 °C, 0.738 kg/s, 28.18 m"
  expect costs(low) == "19.13 + 0.31 kWh" and low.binding.is_empty()

  high = planned(plan_school([120.0], held_at(60.0), throttling_school))
  expect figures(high.deliveries) == "school: 73.81 °C, 0.738 kg/s, 58.18 m"
  expect costs(high) == "19.13 + 0.62 kWh"
}

test "a bypass doesn't throttle" {
  made = plan_school([120.0], held_at(30.0), bypassed_school)
  expect figures(planned(made).deliveries) == "school: 75.13 °C, 0.946 kg/s, 27.00 m"
  expect planned(made).deliveries[0].valve_flow_kg_per_s.to_fixed(3) == "0.714"
  expect planned(made).deliveries[0].unmet_heat_kw == 0.0 and planned(made).binding.is_empty()
}

test "a joint in the pipe, and a dead end from it, change nothing" {
  half = Pipe { ..to_school(), length_m: 450.0 }
  jointed: List<Pipe> = [
    Pipe { ..half, name: "far half", from: "joint" },
    Pipe { ..half, name: "near half", to: "joint" },
    pipe("joint", "dead end"),
  ]

  network = Network.new("plant", each(jointed, [to_school()]), [bypassed_school])
  made = plan(network, free_limits, 1, (_, _) => 120.0)
  expect settings(made) == ["planned at 66.35 °C, 10.0 m"]
  expect made.heat_loss_kwh.to_fixed(2) == "15.84"
  [school] = planned(made).deliveries else panic("there's one substation")
  expect school.flow_kg_per_s.to_fixed(3) == "1.130"
  expect school.valve_flow_kg_per_s.to_fixed(3) == "1.023"
}

test "a valve is wide open if the water is no warmer than its return temperature" {
  made = plan_school([120.0], held_at(30.0), Substation { ..throttling_school, return_c: 85.0 })
  :reported(:demand_unmet(short), some(fallback)) = made.hours[0] else panic("the school is short")
  unthrottled = planned(plan_school([120.0], held_at(30.0)))
  for deliveries in [short, fallback.deliveries, unthrottled.deliveries] {
    expect figures(deliveries) == "school: 77.46 °C, 1.843 kg/s, 18.63 m"
    expect deliveries[0].valve_flow_kg_per_s.to_fixed(3) == "1.843"
  }

  expect short[0].unmet_heat_kw == 120.0 and fallback.deliveries[0].unmet_heat_kw == 120.0
}

test "one network can have both kinds" {
  hour = planned(plan_with_shop([400.0], [40.0], held_at(30.0), throttling_school))
  expect figures(hour.deliveries)
    == "school: 78.18 °C, 2.211 kg/s, 7.58 m; shop: 76.82 °C, 0.376 kg/s, 6.98 m"
  expect costs(hour) == "21.88 + 1.09 kWh" and hour.binding.is_empty()
}

test "a plan for the wrong kind of valve leaves the water too cold, as README.md warns" {
  expect settings(plan_school([30.0], free_limits)) == ["planned at 69.35 °C, 33.9 m"]

  network = Network.new("plant", [to_school()], [throttling_school])
  really = Load.new(network, [30.0]).outcome(69.35, 33.9).arrivals[0]
  expect really.temperature_c.v.to_fixed(1) == "57.7"

  right = plan_school([30.0], free_limits, throttling_school)
  expect settings(right) == ["planned at 79.34 °C, 6.0 m"]
  expect planned(right).deliveries[0].head_m.to_fixed(1) == "5.7"
}

test "a supply that only just keeps the water hot has the head that only just meets the demand" {
  made = plan_school([30.0, 30.0, 30.0], school_limits, throttling_school)
  expect settings(made) == [
    "falls back to 74.50 °C, 60.0 m",
    "falls back to 77.00 °C, 60.0 m",
    "planned at 79.34 °C, 6.0 m",
  ]

  for hour, celsius in ["60.47", "61.79"] {
    :reported(:ramp_too_slow, some(fallback)) = made.hours[hour] else panic("the ramp is too slow")
    expect fallback.deliveries[0].temperature_c.to_fixed(2) == celsius
  }

  expect figures(planned(made, 2).deliveries) == "school: 63.00 °C, 0.256 kg/s, 5.74 m"
  expect bindings(planned(made, 2)) == ["school: hygiene", "school: demand"]
}

test "a demand that's too small to keep its water hot gets the best effort, and a bypass cures it" {
  made = plan_school([10.0], free_limits, throttling_school)
  :reported(:too_cold([cold]), _) = made.hours[0] else panic("the school is too cold")
  expect cold.temperature_c.to_fixed(1) == "56.2" and cold.flow_kg_per_s.to_fixed(3) == "0.113"
  expect settings(made) == ["falls back to 95.00 °C, 60.0 m"]

  cured = plan_school([10.0], free_limits, bypassed_school)
  expect settings(cured) == ["planned at 72.22 °C, 60.0 m"]
  expect planned(cured).deliveries[0].flow_kg_per_s.to_fixed(2) == "0.43"
  expect planned(cured).deliveries[0].head_m.to_fixed(1) == "59.4"
  expect bindings(planned(cured)) == ["school: hygiene"]
}

test "a valve that can't get enough is the same as one that doesn't throttle" {
  school = Substation { name: "school", throttles: each(true, false) }
  made = plan_school([120.0, 2000.0, 120.0], school_limits, school)
  expect settings(made) == [
    "planned at 74.50 °C, 6.1 m",
    "falls back to 77.00 °C, 60.0 m",
    "planned at 74.50 °C, 6.1 m",
  ]

  :reported(:demand_unmet(_), some(best)) = made.hours[1] else panic("the school is short")
  expect figures(best.deliveries) == "school: 75.92 °C, 4.219 kg/s, 0.35 m"
}

test "a valve that could open further doesn't bind on demand" {
  made = plan_with_shop([400.0], [10.0], free_limits, throttling_school, throttling_shop)
  expect settings(made) == ["planned at 69.36 °C, 35.5 m"]
  [at_school, at_shop] = planned(made).deliveries else panic("there are two substations")
  expect at_school.temperature_c.to_fixed(1) == "68.0"
    and at_school.flow_kg_per_s.to_fixed(2) == "2.89"
  expect at_shop.temperature_c.to_fixed(1) == "63.0"
    and at_shop.flow_kg_per_s.to_fixed(3) == "0.085"
  expect at_shop.head_m.to_fixed(2) == "5.74"
  expect bindings(planned(made)) == ["shop: hygiene", "shop: demand"]
}

test "a valve with no demand is shut, and its water stands" {
  made = plan_with_shop([30.0], [0.0], free_limits, throttling_school, throttling_shop)
  :reported(:too_cold([cold]), some(fallback)) = made.hours[0] else panic("just one is too cold")
  expect cold.substation == "shop" and settings(made) == ["falls back to 79.34 °C, 6.0 m"]
  expect figures(fallback.deliveries[1..]) == "shop: 6.00 °C, 0.000 kg/s, 5.74 m"
  expect fallback.deliveries[1].flow_kg_per_s == 0.0
}

// The water is within 1e-7 K of too cold at any head that lets the valve throttle.
test "water that's only just hot enough doesn't stop the head from being lowered" {
  kept = (-0.27 * 28.0 / 30.0).exp()  // The pipe leaks 0.27 kW/K, and 30 kW cool the water by 28 K.
  ground_c = (63.0 + each(1e-8, 9e-8) - 80.0 * kept) / (1.0 - kept)
  network = Network.new("plant", [Pipe { ..to_school(), ground_c }], [throttling_school])
  limits = Limits { ..held_at(60.0), min_head_m: 5.0 }
  hour = planned(plan(network, limits, 1, (_, _) => 30.0))
  expect hour.deliveries[0].margin_k < 1e-7 and hour.head_m.to_fixed(1) == "6.0"
}

test "a huge maximum head doesn't change the plan" {
  limits = Limits {
    ..free_limits,
    min_head_m: 0.0,
    max_head_m: each(60.0, 1e34, 1e50, 1e99, 1e199),
  }

  expect settings(plan_school([100.0], limits, throttling_school)) == ["planned at 67.48 °C, 8.2 m"]
}

test "a huge maximum head doesn't change a tuned fallback" {
  limits = Limits {
    ..free_limits,
    min_head_m: 0.0,
    max_head_m: each(60.0, 1e99),
    supply_step_k: 0.5,
  }

  made = plan_with_shop([120.0], [0.0], limits, bypassed_school)
  :reported(:too_cold([cold]), some(fallback)) = made.hours[0] else panic("just one is too cold")
  expect cold.substation == "shop" and settings(made) == ["falls back to 66.50 °C, 9.9 m"]

  school = fallback.deliveries[0]
  expect school.temperature_c.to_fixed(2) == "63.13"
  expect school.valve_flow_kg_per_s.to_fixed(3) == "1.018" and school.unmet_heat_kw == 0.0
}

test "a maximum head that may overflow is refused, or doesn't change the plan" {
  limits = Limits { ..free_limits, min_head_m: 0.0, max_head_m: each(1e250, 1.7e308) }
  made = plan_school([100.0], limits, throttling_school) catch :overflow(_) { return }
  expect settings(made) == ["planned at 67.48 °C, 8.2 m"]
}

test "pumping that only overflows at a cooler supply, where the valve opens further, is refused" {
  limits = Limits {
    ..held_at(30.0),
    max_supply_c: 374,
    ramp_k_per_hour: 0,
    pump_efficiency: 1e-308,
  }

  expect plan_school([120.0; 24], limits, throttling_school).pumping_kwh.is_finite()
  cooler = Limits { ..limits, previous_supply_c: 80 }
  expect plan_school([120.0; 24], cooler, throttling_school) fails :overflow(8)
}

// At 80 °C the valve would cool its water by 1e-11 K, of which a float keeps only three digits.
test "a state that's too extreme to find is refused, even if it's only a fallback's" {
  touchy = Substation { ..throttling_school, return_c: 80.0 - 1e-11, rated_cooling_k: 1e-14 }
  pipes = [Pipe { ..to_school(), length_m: 1e-20, insulation_w_per_m_k: 1e9 }]
  network = Network.new("plant", pipes, [touchy])
  limits = Limits { ..held_at(30.0), max_supply_c: 95, ramp_k_per_hour: 0 }
  expect plan(network, limits, 1, (_, _) => 1e-12).hours.size == 1
  expect plan(
    network,
    Limits { ..limits, previous_supply_c: 80 },
    1,
    (_, _) => 1e-12,
  ) fails :overflow(0)
}

// A valve that's on the point of opening wide has another slope on each side, so either will do.
test "the slopes allow for how the valves answer the setting" (seed: u32) {
  var rng = random.new(seed)
  town = random_town(edit rng, throttles: true)
  network = town.network()
  outcome = Load.new(network, town.demands_kw).outcome(80.0, 20.0)
  [at, hotter, colder, higher, lower] = [
    (80.0, 20.0),
    (80.0001, 20.0),
    (79.9999, 20.0),
    (80.0, 20.0001),
    (80.0, 19.9999),
  ].map(((supply_c, head_m)) => {
    expected = predict(town, supply_c, head_m)
    expected.received.map(each => each.temperature_c) + [expected.heat_loss_kw, expected.lift_kw]
  }) else panic("there are five")

  found = outcome.arrivals.map(each => each.temperature_c) + [outcome.heat_loss_kw, outcome.lift_kw]
  for i, figure in found {
    expect [hotter[i] - at[i], at[i] - colder[i]].any(
      rise => is_near(per_kelvin(figure), rise / 1e-4, 1e-4)
    )
    expect [higher[i] - at[i], at[i] - lower[i]].any(
      rise => is_near(per_meter(figure), rise / 1e-4, 1e-4)
    )
  }
}

// Works the pipes' physics out again from the substations' flows, so it needs no search of its own.
// Each pipe has to be listed after the one that feeds it.
fn expect_one_state(town: Town, supply_c: F64, head_m: F64) {
  network = town.network()
  outcome = Load.new(network, town.demands_kw).outcome(supply_c, head_m)
  var flows = Map<Text, F64>()
  for i, substation in town.substations {
    flows[substation.name] = outcome.arrivals[i].flow_kg_per_s
  }

  for pipe in town.pipes.reversed() {
    beyond = flows.get_or_insert(pipe.to, 0.0)
    flows.get_or_insert(pipe.from, 0.0) += beyond
  }

  var temperatures = Map.of_pairs([(Text("plant"), supply_c)])
  var heads = Map.of_pairs([(Text("plant"), head_m)])
  var heat_loss_kw = 0.0
  for pipe in town.pipes {
    watts_per_kelvin = 4190.0 * flows[pipe.to]
    kept = (-pipe.insulation_w_per_m_k * pipe.length_m / watts_per_kelvin).exp()
    temperatures[pipe.to] = pipe.ground_c + (temperatures[pipe.from] - pipe.ground_c) * kept
    heads[pipe.to] = heads[pipe.from] - 2.0 * friction_m(pipe, flows[pipe.to])
    heat_loss_kw += watts_per_kelvin * (temperatures[pipe.from] - temperatures[pipe.to]) / 1000.0
  }

  expect is_near(outcome.heat_loss_kw.v, heat_loss_kw, 1e-6)
  expect is_near(outcome.lift_kw.v, flows["plant"] * 9.81 * head_m / 1000.0, 1e-6)
  for i, substation in town.substations {
    got = outcome.arrivals[i]
    expect is_near(got.temperature_c.v, temperatures[substation.name], 1e-6)
    expect (got.head_m.v - heads[substation.name]).abs() <= 1e-7 * head_m

    wide_open = wide_open_flow(town, i, got.head_m.v)
    needed = reference.needed_flow(town, i, got.temperature_c.v)
    valve = if substation.throttles { min(needed, wide_open) } else { wide_open }
    flow = valve + bypass_flow(substation, got.head_m.v)

    // A head that's too small for a float can still drive a flow that isn't.
    expect (got.flow_kg_per_s - flow).abs() <= 1e-9 * flow + 1e-150
    expect (got.valve_flow_kg_per_s - valve).abs() <= 1e-9 * valve + 1e-150
    if substation.throttles and needed < wide_open * (1.0 - 1e-9) { expect got.meets_demand() }
  }
}

// A chain or a tree whose pipes may be far too thin or too leaky. Its ground may be warmer than its
// water, and its water colder than its return temperatures.
fn awkward_town(edit rng: random.Rng, most_pipes: Int) -> Town {
  count = 1 + rng.below(most_pipes)
  reach = [1, 3, count][rng.below(3)]
  (length_m, diameter_m) = (spread(edit rng, 2.0, 500.0), spread(edit rng, 0.02, 0.5))
  (peak_kw, bypass_share) = (spread(edit rng, 1e-3, 3000.0), max(between(edit rng, -1.0, 1.0), 0.0))
  (warmest_ground_c, oddness) = ([15.0, 64.0][rng.below(2)], spread(edit rng, 1.0, 30.0))
  var town = Town { pipes: [], substations: [], demands_kw: [] }
  for i in 1..=count {
    feeder = i - 1 - rng.below(min(reach, i))
    town.pipes.push(Pipe {
      ..pipe(
        if feeder == 0 { "plant" } else { "{feeder}" },
        "{i}",
        length_m * between(edit rng, 0.5, 1.5),
        diameter_m,
      ),
      ground_c: between(edit rng, -30.0, warmest_ground_c),
    })

    town.demands_kw.push(
      if rng.below(10) == 0 { 0.0 } else { peak_kw * spread(edit rng, 0.01, 1.0) }
    )
    town.substations.push(Substation {
      name: "{i}",
      rated_head_m: 5.0 * spread(edit rng, 1.0 / oddness, oddness),
      rated_cooling_k: 30.0 / spread(edit rng, 1.0, oddness),
      return_c: between(edit rng, 0.0, 90.0),
      bypass_kg_per_s: if rng.float() < bypass_share { spread(edit rng, 0.001, 0.1) } else { 0.0 },
      throttles: i == 1 or rng.below(10) > 0,
    })
  }

  town
}

test "the figures are of one state, however awkward the network and the setting" (seed: u32) {
  set_time_limit(120s)
  var rng = random.new(seed)
  town = awkward_town(edit rng, each(4, 12, 200))
  expect_one_state(town, between(edit rng, 0.0, 130.0), spread(edit rng, 1e-4, 1e4))
}

test "small demands, too little head and a long chain aren't extreme" {
  set_time_limit(120s)
  (demand_kw, head_m) =
    (each(1e-300, 1e-9, 0.1, 2.0, 50.0, 5000.0), each(0.0, 1e-200, 0.01, 5.0, 60.0))
  names = List.filled_by(2001, i => if i == 0 { "plant" } else { "{i}" })
  town = Town {
    pipes: List.filled_by(2000, i => pipe(names[i], names[i + 1], 20.0, 0.1)),
    substations: names[1..].map(name => Substation { name, throttles: true }),
    demands_kw: List.filled(2000, demand_kw),
  }

  expect_one_state(town, 80.0, head_m)
}

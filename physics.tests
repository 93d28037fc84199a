import random
import ./reference { is_near, is_standing, predict }
import ./samples { between, pipe, random_town }

// 251.4 kW takes 2 kg/s at the valve's rated 5 m. That runs at 0.4068 m/s, and loses 2.636 m of
// head out and back. The water keeps exp(-150 / 8380) of its 72 K above the ground.
test "one pipe agrees with a calculation by hand" {
  network = Network.new("plant", [pipe("plant", "a")], [Substation { name: "a" }])
  outcome = Load.new(network, [251.4]).outcome(80.0, 7.6363)
  [received] = outcome.arrivals else panic("there's one substation")
  expect is_near(received.flow_kg_per_s, 2.0, 1e-5)
  expect is_near(received.head_m.v, 5.0, 1e-5)
  expect is_near(received.temperature_c.v, 78.7227, 1e-5)
  expect received.surplus_k is some(surplus) and is_near(surplus.v, 13.7227, 1e-4)
  expect is_near(outcome.heat_loss_kw.v, 10.7039, 1e-5)
  expect is_near(outcome.lift_kw.v, 0.14982, 1e-5)
}

test "standing water is as cold as the ground, and loses nothing" {
  network = Network.new("plant", [pipe("plant", "a")], [Substation { name: "a" }])
  outcome = Load.new(network, [0.0]).outcome(80.0, 10.0)
  expect outcome.arrivals[0].temperature_c.v == 8.0 and outcome.arrivals[0].surplus_k is none
  expect outcome.heat_loss_kw.v == 0.0
}

test "a substation stands unless it, or one beyond it, has a demand or a bypass" {
  (demand_kw, bypass_kg_per_s) = each((100.0, 0.0), (5e-324, 0.0), (0.0, 0.1))
  network = Network.new(
    "plant",
    [pipe("plant", "a"), pipe("a", "fork"), pipe("fork", "b"), pipe("b", "c"), pipe("fork", "d")],
    [
      Substation { name: "a" },
      Substation { name: "b", bypass_kg_per_s },
      Substation { name: "c" },
      Substation { name: "d" },
    ],
  )

  expect Load.new(network, [0.0, demand_kw, 0.0, -0.0]).standing() == [false, false, true, true]
}

test "the same substations stand as in the plain model" (seed: u32) {
  var rng = random.new(seed)
  town = random_town(edit rng).partly_shut(edit rng)
  network = town.network()
  expect Load.new(network, town.demands_kw).standing()
    == town.substations.map(each => is_standing(town, each.name))
}

test "any tree agrees with the plain model" (seed: u32) {
  var rng = random.new(seed)
  town = random_town(edit rng, throttles: each(false, true))
  (supply_c, head_m) = (between(edit rng, 60.0, 120.0), between(edit rng, 1.0, 80.0))
  network = town.network()
  outcome = Load.new(network, town.demands_kw).outcome(supply_c, head_m)
  expected = predict(town, supply_c, head_m)

  expect is_near(outcome.heat_loss_kw.v, expected.heat_loss_kw)
  expect is_near(outcome.lift_kw.v, expected.lift_kw)
  for i, received in expected.received {
    expect is_near(outcome.arrivals[i].temperature_c.v, received.temperature_c)
    expect is_near(outcome.arrivals[i].flow_kg_per_s, received.flow_kg_per_s)
    expect is_near(outcome.arrivals[i].valve_flow_kg_per_s, received.valve_flow_kg_per_s)
    expect is_near(outcome.arrivals[i].head_m.v, received.head_m)
  }
}

test "the slopes agree with small changes to the setting" (seed: u32) {
  var rng = random.new(seed)
  town = random_town(edit rng)
  network = town.network()
  outcome = Load.new(network, town.demands_kw).outcome(80.0, 20.0)
  total = outcome.heat_loss_kw + outcome.lift_kw

  totals = [(80.001, 20.0), (79.999, 20.0), (80.0, 20.001), (80.0, 19.999)].map(
    ((supply, head)) => {
      expected = predict(town, supply, head)
      expected.heat_loss_kw + expected.lift_kw
    }
  )

  expect is_near(per_kelvin(total), (totals[0] - totals[1]) / 0.002, 1e-6)
  expect is_near(per_meter(total), (totals[2] - totals[3]) / 0.002, 1e-6)
}

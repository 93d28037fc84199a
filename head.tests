import random
import ./network { Network, Substation }
import ./readings { Setting, setting_of }
import ./reference { cost_kw, is_near, least_cost_kw, predict, serves, without_the_standing }
import ./samples {
  between, pipe, plan_of, random_hours, random_limits, random_town, spread, usual_limits,
  with_and_without_a_step,
}

test "the head serves, and costs what a bisection's does" (seed: u32) {
  var rng = random.new(seed)
  town = random_town(edit rng, throttles: each(false, true))
  network = town.network()
  limits = Limits { ..usual_limits, min_head_m: F64(rng.below(3)) * 3.0 }
  supply_c = Degrees.units(6500 + rng.below(3000))

  tuned = tune(Load.new(network, town.demands_kw), limits, supply_c, Set())
  expected = least_cost_kw(town, limits, F64(supply_c))
  expect (tuned is none) == (expected is none)
  tuning = tuned else return
  expect limits.min_head_m <= tuning.head_m <= limits.max_head_m
  expect serves(town, limits, F64(supply_c), tuning.head_m, tolerance: 1e-9)
  expect expected is some(least) and is_near(tuning.cost_kw, least, 1e-6)
}

test "a higher maximum doesn't change the least head" (seed: u32) {
  var rng = random.new(seed)
  throttles = each(false, true)
  for _ in 0..20 {
    town = random_town(edit rng, throttles)
    network = town.network()
    load = Load.new(network, town.demands_kw)
    limits = Limits { ..usual_limits, min_head_m: F64(rng.below(3)) * 3.0, max_head_m: 1000.0 }
    supply_c = Degrees.units(6500 + rng.below(3000))
    least = tune(load, limits, supply_c, Set()) else continue

    unlimited = Limits { ..limits, max_head_m: spread(edit rng, 1000.0, 1e199) }
    expect tune(load, unlimited, supply_c, Set()) is some(tuning)
      and is_near(tuning.head_m, least.head_m, 1e-4)
  }
}

// The package's own model is the judge, since the plain one can't settle its valves at such heads.
test "no setting would serve with less head, however high the maximum" (seed: u32) {
  var rng = random.new(seed)
  hours = random_hours(edit rng, 1 + rng.below(4))
  limits = with_and_without_a_step(edit rng, Limits {
    ..random_limits(edit rng),
    min_head_m: each(0.0, 5.0),
    max_head_m: spread(edit rng, 15.0, 1e199),
  })

  for hour, verdict in plan_of(hours, limits).hours {
    town = without_the_standing(hours[hour])
    Setting { supply_c, head_m, .. } = setting_of(verdict) else continue
    if head_m == limits.min_head_m { continue }
    network = town.network()
    lower = Load.new(network, town.demands_kw)
      .outcome(F64(supply_c), max(head_m * 0.9999, limits.min_head_m))
    expect not lower.arrivals.all(arrival => is_served(arrival, limits))
  }
}

// Only rounding lets this supply serve, from the head at which the water's cooling is lost in it.
test "a head isn't taken for the least just because there's nothing to spare at it" {
  substation = Substation { name: "a", bypass_kg_per_s: 0.1, throttles: each(false, true) }
  network = Network.new("plant", [pipe("plant", "a")], [substation])
  load = Load.new(network, [200.0])
  limits = Limits { ..usual_limits, max_head_m: 1e99 }
  tuning = tune(load, limits, 65, Set()) else panic("the full head serves")
  expect tune(load, Limits { ..limits, max_head_m: tuning.head_m * 0.9999 }, 65, Set()) is none
}

// The search, and every report that an hour can't be served, rest on this.
test "a hotter supply or more head still serves, and costs more" (seed: u32) {
  var rng = random.new(seed)
  town = random_town(edit rng, throttles: each(false, true))
  (supply_c, head_m) = (between(edit rng, 65.0, 100.0), between(edit rng, 1.0, 60.0))
  if not serves(town, usual_limits, supply_c, head_m) { return }

  cost = cost_kw(town, usual_limits, supply_c, head_m)
  loss_kw = predict(town, supply_c, head_m).heat_loss_kw
  extra = between(edit rng, 0.01, 20.0)
  for (hotter_c, higher_m) in [(supply_c + extra, head_m), (supply_c, head_m + extra)] {
    expect serves(town, usual_limits, hotter_c, higher_m)
    expect predict(town, hotter_c, higher_m).heat_loss_kw >= loss_kw * (1.0 - 1e-12)

    // Hotter water lets throttling valves close, which can save more pumping than it loses heat.
    if hotter_c > supply_c and town.substations.any(each => each.throttles) { continue }
    expect cost_kw(town, usual_limits, hotter_c, higher_m) > cost
  }
}

test "a hotter supply can cost less, if it lets a valve close" {
  pipes = [pipe("plant", "a", length_m: 10.0)]
  network = Network.new("plant", pipes, [Substation { name: "a", throttles: true }])
  load = Load.new(network, [400.0])
  limits = Limits { ..usual_limits, min_head_m: 30.0 }
  [cooler, hotter] = [Degrees(70), Degrees(80)].filter_map(
    celsius => tune(load, limits, celsius, Set())
  ) else panic("both can be served")
  expect hotter.cost_kw < cooler.cost_kw and cooler.slope_kw_per_k < 0.0
}

// It's proved that a reported hour fails at the highest setting in reach. This covers the others.
test "in the package's own model, whoever is served stays served at a higher setting" (seed: u32) {
  var rng = random.new(seed), town = random_town(edit rng, throttles: each(false, true))
  for edit one in town.pipes { one.ground_c = between(edit rng, -30.0, 64.0) }
  network = town.network()
  load = Load.new(network, town.demands_kw.map(kw => kw * between(edit rng, 0.0, 2.0).powi(3)))

  (supply_c, head_m) = (between(edit rng, 60.0, 110.0), between(edit rng, 0.0, 8.0).powi(2))
  extra = each(0.01, 1.0, 200.0)
  (hotter_c, higher_m) = each((supply_c + extra, head_m), (supply_c, head_m + extra))
  higher = load.outcome(hotter_c, higher_m).arrivals
  for i, arrival in load.outcome(supply_c, head_m).arrivals {
    if not is_hygienic(arrival, usual_limits) { continue }
    expect is_hygienic(higher[i], usual_limits)
    if arrival.meets_demand() { expect higher[i].meets_demand() }
  }
}

test "the slope follows the cost, whether hygiene, demand or the pump's minimum sets the head" {
  (demand_kw, supply_c) = each((40.0, Degrees(70)), (400.0, Degrees(70)), (200.0, Degrees(105)))
  network = Network.new("plant", [pipe("plant", "a")], [Substation { name: "a" }])
  load = Load.new(network, [demand_kw])
  [below, at, above] = [supply_c - 0.01, supply_c, supply_c + 0.01].filter_map(
    celsius => tune(load, usual_limits, celsius, Set())
  ) else panic("all three can be served")

  expect is_near(at.slope_kw_per_k, (above.cost_kw - below.cost_kw) / 0.02, 1e-4)
}

test "a temperature outside the plant's limits has no head" {
  network = Network.new("plant", [pipe("plant", "a")], [Substation { name: "a" }])
  load = Load.new(network, [200.0])
  limits = Limits { ..usual_limits, min_supply_c: 80 }
  expect tune(load, limits, 79.99, Set()) is none and tune(load, limits, 80, Set()) is not none
  expect tune(load, limits, 110.01, Set()) is none and tune(load, limits, 110, Set()) is not none
}

test "an excused substation has no say in the head" {
  pipes = [pipe("plant", "a"), pipe("a", "shut")]
  alone = Network.new("plant", pipes, [Substation { name: "a" }])
  both = Network.new("plant", pipes, [Substation { name: "shut" }, Substation { name: "a" }])
  load = Load.new(both, [0.0, 200.0])
  expect tune(load, usual_limits, 70, each(Set<Int>(), Set.of([1]))) is none

  expected = tune(Load.new(alone, [200.0]), usual_limits, 70, Set())
  expect expected is not none and tune(load, usual_limits, 70, Set.of([0])) == expected
}

// A slope that's NaN would spoil the search's choice of every later hour.
test "if no water moves, the head is the minimum, and the cost and its slope are zero" {
  network = Network.new("plant", [pipe("plant", "a")], [Substation { name: "a" }])
  (min_head_m, max_head_m) = each((2.0, 60.0), (0.0, 60.0), (0.0, 0.0))
  limits = Limits { ..usual_limits, min_head_m, max_head_m }
  expect tune(Load.new(network, [0.0]), limits, 70, Set.of([0]))
    == Tuning { head_m: min_head_m, cost_kw: 0.0, slope_kw_per_k: 0.0 }
}

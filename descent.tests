import random
import ./reference {
  Received, best_effort_c, can_ramp_to, is_near, least_cost_kw, most_heat_kw, multiples, predict,
  served, serves, unmet_heat_kw, without_the_standing,
}
import ./network { Pipe, Substation }
import ./mill_street { free_limits }
import ./readings { Setting, planned, setting_of }
import ./samples { Town, between, pipe, random_town, spread, usual_limits }
import ./supply_tuner { Delivery, Plan, plan }

// The same town in each hour, with other demands. The test runs with and without throttling valves.
fn random_hours(edit rng: random.Rng, count: Size) -> List<Town> {
  town = random_town(edit rng, throttles: each(false, true))
  List.filled_by(count, _ => {
    level = [0.0, 0.1, 0.3, 0.5, 1.0, 1.0, 2.0, 6.0][rng.below(8)]
    demands_kw = town.demands_kw.map(kw => kw * level * between(edit rng, 0.8, 1.2))
    busy = Town { ..town, demands_kw }
    if rng.below(3) == 0 { busy.partly_shut(edit rng) } else { busy }
  })
}

// The temperatures are whole degrees.
fn random_limits(edit rng: random.Rng) -> Limits {
  Limits {
    ..usual_limits,
    margin_k: Degrees(rng.below(6)),
    min_supply_c: Degrees(60 + rng.below(15)),
    max_supply_c: Degrees(74 + rng.below(30)),
    ramp_k_per_hour: Degrees(rng.below(6)),
    previous_supply_c: if rng.below(2) == 0 { Degrees(55 + rng.below(55)) } else { none },
    min_head_m: F64(rng.below(4)) * 5.0,
    max_head_m: between(edit rng, 15.0, 90.0),
    pump_efficiency: between(edit rng, 0.2, 1.0),
  }
}

const coarse_steps: List<Degrees> = [0.25, 0.3, 0.5, 0.7, 1, 2.5, 5]

// Gives the plant a step. The other temperatures are nudged, so that they often don't fit it, and
// the maximum is raised if need be to leave room for a multiple.
fn with_a_step(edit rng: random.Rng, limits: Limits) -> Limits {
  supply_step_k = coarse_steps[rng.below(coarse_steps.size)]
  [lower, higher, faster, warmer] =
    [0; 4].map(_ => Degrees.units(rng.below(2) * rng.below(100))) else panic("there are four")
  Limits {
    ..limits,
    min_supply_c: limits.min_supply_c - lower,
    max_supply_c: max(limits.max_supply_c, limits.min_supply_c + supply_step_k) + higher,
    ramp_k_per_hour: limits.ramp_k_per_hour + faster,
    previous_supply_c: limits.previous_supply_c.map(previous => previous + warmer),
    supply_step_k,
  }
}

fn with_and_without_a_step(edit rng: random.Rng, limits: Limits) -> Limits {
  if each(false, true) { with_a_step(edit rng, limits) } else { limits }
}

// Up to 24 hours and their limits, with and without throttling valves and a supply step.
fn random_day(seed: u32) -> (List<Town>, Limits) {
  var rng = random.new(seed)
  hours = random_hours(edit rng, 1 + rng.below(24))
  limits = Limits { ..random_limits(edit rng), ramp_k_per_hour: Degrees.units(rng.below(600)) }
  (hours, with_and_without_a_step(edit rng, limits))
}

fn plan_of(hours: [Town], limits: Limits) -> Plan {
  plan(hours[0].network(), limits, hours.size, (name, hour) => {
    i = hours[hour].substations.find_where(each => each.name == name) else panic("no such name")
    hours[hour].demands_kw[i]
  })
}

fn expect_figures_as_predicted(setting: Setting, town: Town, limits: Limits) {
  expected = predict(town, F64(setting.supply_c), setting.head_m)
  expect is_near(setting.heat_loss_kwh, expected.heat_loss_kw)
  expect is_near(setting.pumping_kwh * limits.pump_efficiency, expected.lift_kw)
  expect setting.deliveries.map(each => each.substation) == town.substations.map(each => each.name)
  for i, listed in setting.deliveries {
    expect_delivery_as_predicted(listed, expected.received[i], town, i, limits)
  }
}

// `i` is the substation's position in the town.
fn expect_delivery_as_predicted(
  listed: Delivery,
  expected: Received,
  town: Town,
  i: Int,
  limits: Limits,
) {
  expect is_near(listed.temperature_c, expected.temperature_c)
  expect is_near(listed.flow_kg_per_s, expected.flow_kg_per_s)
  expect is_near(listed.valve_flow_kg_per_s, expected.valve_flow_kg_per_s)
  expect is_near(listed.head_m, expected.head_m)
  expect is_near(listed.margin_k, listed.temperature_c - 60.0 - F64(limits.margin_k))

  // Unmet heat is a difference, so its error is a share of the demand, however little is left.
  expect (listed.unmet_heat_kw - unmet_heat_kw(town, i, expected)).abs()
    <= 1e-9 * town.demands_kw[i]
}

test "by the plain model, every planned hour keeps every limit and is as described" (seed: u32) {
  expect_planned_hours_as_described(seed)
}

// Friction magnifies what's left unsettled in these towns' heads.
test "a valve that's on the point of opening wide is settled as closely as any other" {
  expect_planned_hours_as_described(each(693, 5927, 59491))
}

fn expect_planned_hours_as_described(seed: u32) {
  (hours, limits) = random_day(seed)
  made = plan_of(hours, limits)
  expect made.hours.size == hours.size

  var last_supply_c = limits.previous_supply_c, last_hour = -1
  for hour, town in hours {
    if made.hours[hour] is not :planned(_) { continue }
    setting = setting_of(made.hours[hour]) else panic("a planned hour has one")
    expect limits.min_supply_c <= setting.supply_c <= limits.max_supply_c
    expect setting.supply_c % limits.supply_step_k == 0
    expect limits.min_head_m <= setting.head_m <= limits.max_head_m
    expect serves(town, limits, F64(setting.supply_c), setting.head_m, tolerance: 1e-9)
    if last_supply_c is some(last) {
      expect (setting.supply_c - last).abs() <= limits.ramp_k_per_hour * (hour - last_hour)
    }

    (last_supply_c, last_hour) = (setting.supply_c, hour)
    expect setting.deliveries.all(each => each.unmet_heat_kw == 0.0)
    expect_figures_as_predicted(setting, town, limits)
  }
}

test "by the plain model, a fallback is the best effort or serves all that it would" (seed: u32) {
  (hours, limits) = random_day(seed)
  for hour, verdict in plan_of(hours, limits).hours {
    if verdict is :planned(_) { continue }
    found = setting_of(verdict)
    expect (found is none) == (best_effort_c(limits, hour) is none)
    (fallback, best_c) = (found else continue, best_effort_c(limits, hour) else continue)
    town = hours[hour]
    supply_c = F64(fallback.supply_c)

    now_served = served(town, limits, supply_c, fallback.head_m, tolerance: 1e-9)
    for i, could_be in served(town, limits, F64(best_c), limits.max_head_m) {
      if could_be { expect now_served[i] }
    }

    rest = without_the_standing(town)
    cost = fallback.heat_loss_kwh + fallback.pumping_kwh
    if not serves(rest, limits, F64(best_c), limits.max_head_m) {
      expect fallback.supply_c == best_c and fallback.head_m == limits.max_head_m
    } else if rest.substations.is_empty() {
      expect fallback.head_m == limits.min_head_m and cost == 0.0
    } else {
      expect least_cost_kw(rest, limits, supply_c) is some(least) and is_near(cost, least, 1e-6)
    }

    expect_figures_as_predicted(fallback, town, limits)
  }
}

// The package's own model is the judge, since the plain one can't settle its valves at such heads.
test "no setting would serve with less head, however high the maximum" (seed: u32) {
  var rng = random.new(seed)
  hours = random_hours(edit rng, 1 + rng.below(4))
  limits = with_and_without_a_step(edit rng, Limits {
    ..random_limits(edit rng),
    min_head_m: each(0.0, 5.0),
    max_head_m: spread(edit rng, 15.0, 1e199),
  })

  for hour, verdict in plan_of(hours, limits).hours {
    town = without_the_standing(hours[hour])
    Setting { supply_c, head_m, .. } = setting_of(verdict) else continue
    if head_m == limits.min_head_m { continue }
    network = town.network()
    lower = Load.new(network, town.demands_kw)
      .outcome(F64(supply_c), max(head_m * 0.9999, limits.min_head_m))
    expect not lower.arrivals.all(arrival => is_served(arrival, limits))
  }
}

test "an operator who does as README.md says never breaks the ramp, or a limit once inside" (
  seed: u32,
) {
  (hours, limits) = random_day(seed)
  ramp_k = limits.ramp_k_per_hour
  var last_c = limits.previous_supply_c
  made = plan_of(hours, limits)
  for verdict in made.hours {
    Setting { supply_c, head_m, .. } = setting_of(verdict) else {
      last = last_c else panic("a plan that can start anywhere has every setting")
      if ramp_k < limits.supply_step_k {
        expect made.hours.all(hour => hour is :reported(_, none))
        return
      }

      next_c = multiples(limits, last - ramp_k, last + ramp_k)
          .min_by(celsius => max(limits.min_supply_c - celsius, celsius - limits.max_supply_c))
        else panic("a ramp of a step or more reaches a multiple")
      expect max(last, next_c) < limits.min_supply_c or min(last, next_c) > limits.max_supply_c
      last_c = next_c
      continue
    }

    expect limits.min_supply_c <= supply_c <= limits.max_supply_c
    expect supply_c % limits.supply_step_k == 0
    expect limits.min_head_m <= head_m <= limits.max_head_m
    if last_c is some(last) { expect (supply_c - last).abs() <= ramp_k }
    last_c = supply_c
  }
}

test "planning ahead as README.md says loses no hour that one long plan serves" (seed: u32) {
  var rng = random.new(seed)
  hours = random_hours(edit rng, 24)
  var limits = with_and_without_a_step(edit rng, Limits {
    ..random_limits(edit rng),
    ramp_k_per_hour: Degrees(5 + rng.below(5)),
  })

  whole = plan_of(hours, limits).hours
  ramp_k = limits.ramp_k_per_hour - limits.ramp_k_per_hour % limits.supply_step_k
  ahead = (limits.max_supply_c - limits.min_supply_c).units.ceil_div(ramp_k.units)
  for start in 0..24 by 8 {
    made = plan_of(hours[start..min(start + 8 + ahead, 24)], limits)
    for i, verdict in made.hours[..8] {
      expect (verdict is :planned(_)) == (whole[start + i] is :planned(_))
    }

    last = setting_of(made.hours[7]) else panic("eight ramps reach the plant's limits")
    limits.previous_supply_c = last.supply_c
  }
}

test "a substation binds just when slightly colder water would fail it" (seed: u32) {
  var rng = random.new(seed)
  town = random_town(edit rng, throttles: each(false, true))
  limits = with_and_without_a_step(edit rng, usual_limits)
  :planned(planned) = plan_of([town], limits).hours[0] else return
  for i, received in predict(town, F64(planned.supply_c), planned.head_m).received {
    substation = town.substations[i]
    colder_c = received.temperature_c - 0.05
    heat_kw = most_heat_kw(town, i, colder_c, received.head_m)
    needs =
      planned.binding.filter(each => each.substation == substation.name).map(each => each.need)
    expect needs.has(:hygiene) == (colder_c < 65.0)
    expect needs.has(:demand) == (heat_kw < town.demands_kw[i])
  }

  // With no ramp or step to hold it up, only a substation can have stopped the descent.
  if limits == usual_limits { expect not planned.binding.is_empty() }
}

// The multiples of the plant's step, or just the whole degrees if it was given no step.
fn grid(limits: Limits, low_c: Degrees, high_c: Degrees) -> List<Degrees> {
  multiples(limits, low_c, high_c)
    .filter(celsius => limits.supply_step_k > 0.01 or celsius % 1 == 0)
}

test "no setting within reach would serve a reported hour" (seed: u32) {
  var rng = random.new(seed)
  hours = random_hours(edit rng, 4)
  limits = with_and_without_a_step(edit rng, random_limits(edit rng))
  for hour, verdict in plan_of(hours, limits).hours {
    :reported(report, _) = verdict else continue
    var could_serve = false
    for supply_c in grid(limits, limits.min_supply_c, limits.max_supply_c) {
      heads = [limits.min_head_m, (limits.min_head_m + limits.max_head_m) / 2.0, limits.max_head_m]
      if not heads.any(head_m => serves(hours[hour], limits, F64(supply_c), head_m)) { continue }
      could_serve = true
      expect not can_ramp_to(limits, supply_c, hour)
    }

    expect could_serve == (report is :ramp_too_slow)
  }
}

test "a report lists those that the plain model leaves short at the highest setting" (seed: u32) {
  var rng = random.new(seed)
  hours = random_hours(edit rng, 12)
  limits = with_and_without_a_step(edit rng, random_limits(edit rng))
  highest_c = multiples(limits, limits.min_supply_c, limits.max_supply_c).last()
    else panic("the plant has a setting")
  required_c = 60.0 + F64(limits.margin_k)
  for hour, verdict in plan_of(hours, limits).hours {
    :reported(report, _) = verdict else continue
    town = hours[hour]
    received = predict(town, F64(highest_c), limits.max_head_m).received
    everyone = List.filled_by(received.size, i => i)
    cold = everyone.filter(i => received[i].temperature_c < required_c)
    starved = everyone.filter(i => {
      most_heat_kw(town, i, received[i].temperature_c, received[i].head_m) < town.demands_kw[i]
    })

    expect (report is :too_cold(_)) == not cold.is_empty()
    expect (report is :ramp_too_slow) == (cold.is_empty() and starved.is_empty())
    (:too_cold(listed) | :demand_unmet(listed)) = report else continue
    short = if cold.is_empty() { starved } else { cold }
    expect listed.map(each => each.substation) == short.map(i => town.substations[i].name)
    for at, i in short {
      expect_delivery_as_predicted(listed[at], received[i], town, i, limits)
      expect is_near(listed[at].margin_k, received[i].temperature_c - required_c)
    }
  }
}

// Searches every schedule on the grid. Each hour serves all who aren't standing, or else makes the
// best effort.
fn least_on_grid(hours: [Town], limits: Limits) -> F64 {
  choices = grid(limits, 55, 110)
  var befores: List<Degrees> = if limits.previous_supply_c is some(previous) {
    [previous]
  } else {
    choices
  }

  var totals = befores.map(_ => 0.0)
  for hour, town in hours.map(without_the_standing) {
    totals = choices.map(celsius => {
      var least = F64.infinity()
      for i, before in befores {
        if (celsius - before).abs() <= limits.ramp_k_per_hour { least = min(least, totals[i]) }
      }

      if not least.is_finite() { return least }
      best_c = best_effort_c(limits, hour) else return least
      if not serves(town, limits, F64(best_c), limits.max_head_m) {
        if celsius != best_c { return F64.infinity() }
        return least + reference.cost_kw(town, limits, F64(best_c), limits.max_head_m)
      }

      if not (limits.min_supply_c <= celsius <= limits.max_supply_c) { return F64.infinity() }
      least + (least_cost_kw(town, limits, F64(celsius)) else F64.infinity())
    })

    befores = choices
  }

  totals.min_by(total => total) else panic("the grid isn't empty")
}

fn cost_with_fallbacks_kwh(made: Plan) -> F64 {
  var total_kwh = made.heat_loss_kwh + made.pumping_kwh
  for hour in made.hours {
    if hour is :reported(_, some(fallback)) {
      total_kwh += fallback.heat_loss_kwh + fallback.pumping_kwh
    }
  }

  total_kwh
}

test "no schedule of whole degrees is cheaper" (seed: u32) {
  set_time_limit(120s)
  var rng = random.new(seed)
  hours = random_hours(edit rng, 1 + rng.below(5))
  limits = random_limits(edit rng)
  made = plan_of(hours, limits)
  least = least_on_grid(hours, limits)
  expect least.is_finite()
  expect cost_with_fallbacks_kwh(made) <= least * (1.0 + 1e-6)
}

test "a plan in steps costs what the cheapest schedule of such steps does" (seed: u32) {
  set_time_limit(120s)
  var rng = random.new(seed)
  hours = random_hours(edit rng, 1 + rng.below(4))
  limits = with_a_step(edit rng, random_limits(edit rng))
  made = plan_of(hours, limits)
  least = least_on_grid(hours, limits)
  if least.is_finite() {
    expect is_near(cost_with_fallbacks_kwh(made), least, 1e-6)
  } else {
    expect made.hours.all(hour => hour is :reported(_, none))
  }
}

test "a single hour's supply is best to a hundredth of a degree" (seed: u32) {
  var rng = random.new(seed)
  town = random_town(edit rng, throttles: each(false, true))
  :planned(planned) = plan_of([town], usual_limits).hours[0] else return
  for other_c in [planned.supply_c - 0.01, planned.supply_c + 0.01] {
    if not (65 <= other_c <= 110) { continue }
    other_kw = least_cost_kw(town, usual_limits, F64(other_c)) else continue
    expect planned.heat_loss_kwh + planned.pumping_kwh <= other_kw * (1.0 + 1e-6)
  }
}

// A substation and its demand, on a leaky pipe of its own from the plant.
data Spur {
  length_m: F64,
  diameter_m: F64,
  insulation_w_per_m_k: F64,
  demand_kw: F64,
  substation: Substation,
}

fn town_of(spurs: [Spur]) -> Town {
  Town {
    pipes: spurs.map(spur => Pipe {
      ..pipe("plant", spur.substation.name, spur.length_m, spur.diameter_m),
      insulation_w_per_m_k: spur.insulation_w_per_m_k,
      ground_c: 6.0,
    }),
    substations: spurs.map(spur => spur.substation),
    demands_kw: spurs.map(spur => spur.demand_kw),
  }
}

// The cost dips at about 74 °C and again just above 85 °C, where its slope points away from 80.
test "the next step is taken if it's cheaper, whatever the slope says" {
  throttling = Spur {
    length_m: 677.0,
    diameter_m: 0.124,
    insulation_w_per_m_k: 0.441,
    demand_kw: 29.2,
    substation: Substation {
      name: "throttling",
      rated_head_m: 2.0,
      rated_cooling_k: 21.8,
      return_c: 23.2,
      bypass_kg_per_s: 0.0608,
      throttles: true,
    },
  }

  plain = Spur {
    length_m: 533.0,
    diameter_m: 0.2,
    insulation_w_per_m_k: 0.383,
    demand_kw: 26.7,
    substation: Substation {
      name: "plain",
      rated_head_m: 3.48,
      rated_cooling_k: 17.4,
      return_c: 15.0,
      bypass_kg_per_s: 0.022,
    },
  }

  town = town_of([throttling, plain])
  limits = Limits { ..free_limits, max_supply_c: 115, min_head_m: 1.01, supply_step_k: 5 }
  made = plan_of([town], limits)
  expect planned(made).supply_c == 75
  expect is_near(cost_with_fallbacks_kwh(made), least_on_grid([town], limits), 1e-6)
}

// This is the worst case that a search for one found.
test "the wrong dip can cost 21% more, as README.md warns" {
  throttling = Spur {
    length_m: 989.0,
    diameter_m: 0.0995,
    insulation_w_per_m_k: 0.43,
    demand_kw: 20.8,
    substation: Substation {
      name: "throttling",
      rated_head_m: 2.43,
      rated_cooling_k: 12.2,
      return_c: 17.9,
      bypass_kg_per_s: 0.0565,
      throttles: true,
    },
  }

  plain = Spur {
    length_m: 702.0,
    diameter_m: 0.2,
    insulation_w_per_m_k: 0.598,
    demand_kw: 19.8,
    substation: Substation {
      name: "plain",
      rated_head_m: 2.91,
      rated_cooling_k: 19.6,
      return_c: 15.1,
      bypass_kg_per_s: 0.0459,
    },
  }

  town = town_of([throttling, plain])
  limits = Limits { ..free_limits, max_supply_c: 120, min_head_m: 1.0 }
  ratio = cost_with_fallbacks_kwh(plan_of([town], limits)) / least_on_grid([town], limits)
  expect ratio.to_fixed(2) == "1.21"
}

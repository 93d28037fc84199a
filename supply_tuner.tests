import random
import ./mill_street { free_limits, plain_school, plan_school, to_school }
import ./readings { planned, supplies }
import ./samples { pipe, usual_limits }

fn two_streets() -> Network {
  Network.new(
    "plant",
    [pipe("plant", "near"), pipe("near", "far", length_m: 1500.0, diameter_m: 0.05)],
    [Substation { name: "near" }, Substation { name: "far" }],
  )
}

// Plans with 200 kW at "near", and each hour's demand at "far".
fn plan_streets(far_kw: [F64], limits: Limits = usual_limits) -> Plan {
  plan(two_streets(), limits, far_kw.size, (name, hour) => if name == "far" {
    far_kw[hour]
  } else {
    200.0
  })
}

fn verdicts(made: Plan) -> List<Text> {
  made.hours.map(hour => match hour {
    :planned(_) => "planned"
    :reported(report, _) => "{report}"
  })
}

test "an hour with standing water is reported, and the totals leave it out" {
  made = plan_streets([100.0, 0.0, 80.0])
  :reported(:too_cold([far]), _) = made.hours[1] else panic("one substation is too cold")
  expect far == Delivery {
    substation: "far",
    temperature_c: 8.0,
    margin_k: -57.0,
    flow_kg_per_s: 0.0,
    valve_flow_kg_per_s: 0.0,
    head_m: far.head_m,
    unmet_heat_kw: 0.0,
  }

  expect far.head_m.to_fixed(2) == "44.99"  // Of 60 m, as at "near".

  (first, last) = (planned(made, 0), planned(made, 2))
  expect made.heat_loss_kwh == first.heat_loss_kwh + last.heat_loss_kwh
  expect made.pumping_kwh == first.pumping_kwh + last.pumping_kwh
}

test "a report says why, and for whom" {
  expect verdicts(plan_streets([2.0, 100.0, 2000.0]))
    == ["no setting gets hot enough water to far", "planned", "no setting meets the demand of far"]
}

// Each substation has a pipe of its own. 2 kW lets the water go cold, and 5 MW is too much for it.
test "a report lists all who fall short for its reason, in the caller's order, and nobody else" {
  names: List<Text> = ["d", "a", "c", "b"]
  network = Network.new(
    "plant",
    names.sorted().map(name => pipe("plant", name)),
    names.map(name => Substation { name }),
  )

  demands_kw = [
    [0.0, 100.0, 2.0, 0.0],
    [5000.0, 5000.0, 100.0, 5000.0],
    [5000.0, 0.0, 100.0, 2.0],
    [100.0, 100.0, 100.0, 100.0],
  ]

  made = plan(network, usual_limits, 4, (name, hour) => {
    demands_kw[hour][names.find(name) else panic("no such name")]
  })

  expect verdicts(made) == [
    "no setting gets hot enough water to d, c, b",
    "no setting meets the demand of d, a, b",
    "no setting gets hot enough water to a, b",
    "planned",
  ]
}

// For water at 62 °C, "far" needs a supply of about 67.6 °C.
test "hours are reported until the ramp gets the supply to where it can serve" {
  (previous_supply_c, late_hours) = each((Degrees(59), 3), (Degrees(60), 2), (Degrees(117), 2))
  limits = Limits { ..usual_limits, previous_supply_c, ramp_k_per_hour: 2.75, margin_k: 2 }
  for hour, verdict in verdicts(plan_streets([100.0; 4], limits)) {
    expect verdict == if hour < late_hours { "{Report.ramp_too_slow}" } else { "planned" }
  }
}

test "there may be no hours, or no substations" {
  expect plan_streets([]) == Plan { hours: [], heat_loss_kwh: 0.0, pumping_kwh: 0.0 }

  limits = Limits { ..usual_limits, min_head_m: each(0.0, 2.0) }
  made = plan(Network.new("plant", [], []), limits, 2, (_, _) => 0.0)
  expect verdicts(made) == ["planned", "planned"] and made.heat_loss_kwh == 0.0
}

test "an impossible demand or limit is refused" {
  expect plan_streets([100.0, each(-1.0, 0.0 / 0.0, F64.infinity())]) fails :bad_demand(BadDemand {
    substation: "far",
    hour: 1,
  })

  expect plan_streets([100.0], Limits { ..usual_limits, margin_k: -1 }) fails :bad_limit("margin_k")
  expect plan_streets([100.0], Limits { ..usual_limits, max_head_m: 1e300 }) fails :overflow(0)
}

test "of several faults, a limit is named first, then the ground, and then a demand" {
  school_kw = [120.0, -1.0]
  in_kelvins = Network.new("plant", [Pipe { ..to_school(), ground_c: 281.0 }], [plain_school])
  bad_margin = Limits { ..free_limits, margin_k: -1 }
  expect plan(in_kelvins, bad_margin, 2, (_, hour) => school_kw[hour]) fails :bad_limit("margin_k")
  expect plan(in_kelvins, free_limits, 2, (_, hour) => school_kw[hour]) fails :ground_too_warm(
    "plant-school"
  )
  expect plan_school(school_kw, free_limits) fails :bad_demand(BadDemand {
    substation: "school",
    hour: 1,
  })
}

test "a demand that overflows in a pipe is refused, and not taken for standing water" {
  expect plan_streets([100.0, F64.max_value()]) fails :overflow(1)
}

test "hours whose pumping only overflows when it's added up are refused" {
  limits = Limits { ..usual_limits, min_head_m: 1e206, max_head_m: 1e206 }
  expect plan_streets([100.0], limits).pumping_kwh.is_finite()
  expect plan_streets([100.0; 24], limits) fails :overflow(_)
}

test "a ground temperature in kelvins is refused" {
  network = Network.new(
    "plant",
    [Pipe { ..pipe("plant", "a"), ground_c: 281.0 }],
    [Substation { name: "a" }],
  )
  expect plan(network, usual_limits, 1, (_, _) => 0.0) fails :ground_too_warm("plant-a")
}

test "any pipe's ground may be just colder than the water has to be, and no warmer" {
  at = each(0, 1)
  var pipes: List<Pipe> = [pipe("plant", "a"), pipe("a", "b")]
  pipes[at].ground_c = 64.99
  made =
    plan(Network.new("plant", pipes, [Substation { name: "b" }]), usual_limits, 1, (_, _) => 0.0)
  expect verdicts(made) == ["no setting gets hot enough water to b"]

  pipes[at].ground_c = 65.0
  network = Network.new("plant", pipes, [Substation { name: "b" }])
  expect plan(network, usual_limits, 1, (_, _) => 0.0) fails :ground_too_warm(name)
    and name == pipes[at].name
}

port Forecasts {
  demand_kw(substation: Str, hour: Int) readonly -> F64?
}

type UpToHour { last: Int }

UpToHour is Forecasts {
  fn demand_kw(self, _substation: Str, hour: Int) -> F64? {
    if hour <= @last { 100.0 } else { none }
  }
}

data NoForecast { hour: Int }

fn plan_from_forecasts(hour_count: Size) -> Plan {
  plan(
    two_streets(),
    usual_limits,
    hour_count,
    (name, hour) => Forecasts.demand_kw(name, hour) else fail NoForecast { hour },
  )
}

test "the lookup can read a port, is asked each thing once, and can fail"
    with Forecasts = UpToHour { last: 2 } {
  expect plan_from_forecasts(3).hours.size == 3
  expect Forecasts.demand_kw.calls.size == 6
  expect plan_from_forecasts(4) fails NoForecast { hour: 3 }
}

test "the supply warms up ahead of a peak, and cools down after it" {
  made = plan_streets([100.0, 100.0, 100.0, 280.0, 100.0, 100.0])
  expect made.hours.all(hour => hour is :planned(_))
  peak = planned(made, 3).supply_c
  expect supplies(made) == [peak - 9, peak - 6, peak - 3, peak, peak - 3, peak - 6]
  expect planned(plan_streets([100.0])).supply_c < peak - 9
}

test "the ramp runs on through a reported hour, and from the hour before the plan" {
  made = plan_streets([100.0, 0.0, 100.0], Limits { ..usual_limits, previous_supply_c: 100 })
  expect planned(made, 0).supply_c == 97 and planned(made, 2).supply_c == 91
}

test "a reported hour doesn't hold the supply back from the bottom of the liquid range" {
  frozen = Pipe { ..pipe("plant", "a", length_m: 1.0), ground_c: -5.0 }
  network = Network.new("plant", [frozen], [Substation { name: "a", return_c: -40.0 }])
  limits = Limits {
    ..usual_limits,
    hygiene_minimum_c: 0,
    margin_k: 0,
    min_supply_c: 0,
    ramp_k_per_hour: each(Degrees(0), Degrees.units(1), Degrees(3)),
    min_head_m: 10.0,
  }

  made = plan(network, limits, 3, (_, hour) => if hour == 1 { 0.0 } else { 100.0 })
  expect planned(made, 0).supply_c == 0.01 and planned(made, 2).supply_c == 0.01
}

test "hygiene binds in a quiet hour, demand in a busy one, and nothing when the ramp does" {
  expect planned(plan_streets([30.0])).binding == [Binding { substation: "far", need: :hygiene }]
  expect planned(plan_streets([280.0])).binding == [Binding { substation: "far", need: :demand }]

  still_hot = Limits { ..usual_limits, previous_supply_c: 110, min_head_m: 30.0 }
  expect planned(plan_streets([100.0], still_hot)).binding.is_empty()
}

fn sometimes_extreme(edit rng: random.Rng, usual: F64) -> F64 {
  extremes = [5e-324, 1e-200, 1e-30, 1e-6, 1e6, 1e30, 1e200, F64.max_value()]
  if rng.below(5) == 0 { extremes[rng.below(extremes.size)] } else { usual }
}

test "extreme numbers overflow or give a plan, but never a NaN" (seed: u32) {
  var rng = random.new(seed)
  pipes = [pipe("plant", "a"), pipe("a", "b"), pipe("a", "spare")].map(usual => Pipe {
    ..usual,
    length_m: sometimes_extreme(edit rng, 500.0),
    diameter_m: sometimes_extreme(edit rng, 0.08),
    insulation_w_per_m_k: sometimes_extreme(edit rng, 0.3),
  })

  b = Substation {
    name: "b",
    rated_head_m: sometimes_extreme(edit rng, 5.0),
    rated_cooling_k: sometimes_extreme(edit rng, 30.0),
    bypass_kg_per_s: sometimes_extreme(edit rng, 0.0),
    throttles: each(false, true),
  }

  limits = Limits {
    ..usual_limits,
    ramp_k_per_hour: Degrees.units([0, 1, 300, Int.max_value()][rng.below(4)]),
    min_head_m: 0.0,
    max_head_m: sometimes_extreme(edit rng, 60.0),
  }

  demands_kw = List.filled_by(3, _ => sometimes_extreme(edit rng, 100.0))
  network = Network.new("plant", pipes, [Substation { name: "a" }, b])
  made = plan(network, limits, 3, (_, hour) => demands_kw[hour]) catch :overflow(_) { return }
  expect made.heat_loss_kwh >= 0.0 and made.pumping_kwh >= 0.0
  for hour in made.hours {
    if hour is :reported(_, some(found)) {
      expect (found.heat_loss_kwh + found.pumping_kwh).is_finite()
    }

    deliveries = match hour {
      :planned(found) => found.deliveries
      :reported(:too_cold(short) | :demand_unmet(short), found) =>
        short + (found?.deliveries else panic("the plant can start anywhere"))
      :reported(:ramp_too_slow, _) => panic("there's no earlier hour to ramp from")
    }

    expect deliveries.all(
      each => each.temperature_c.is_finite()
        and each.flow_kg_per_s.is_finite()
        and each.valve_flow_kg_per_s.is_finite()
        and each.head_m.is_finite()
        and 0.0 <= each.unmet_heat_kw <= F64.max_value()
    )
  }
}

// None of these can leave "far" with less water, so it has no reason to go cold.
test "however far a number is turned up, the plan is refused or makes sense" {
  knob = each(0..5)
  var factor = 1.0
  while factor.is_finite() {
    var factors = [1.0; 5]
    factors[knob] = factor
    [demand, bypass, valve, head, waste] = factors
    far = Substation { name: "far", bypass_kg_per_s: 0.1 * bypass, rated_cooling_k: 30.0 / valve }
    limits = Limits {
      ..usual_limits,
      min_head_m: 30.0 * head,
      max_head_m: 30.0 * head,
      pump_efficiency: 1.0 / waste,
    }

    network = Network.new("plant", [pipe("plant", "far", diameter_m: 0.3)], [far])
    made = plan(network, limits, 24, (_, _) => 1000.0 * demand) catch :overflow(_) { break }
    expect made.heat_loss_kwh.is_finite() and made.pumping_kwh.is_finite()
    expect not made.hours.any(hour => hour is :reported(:too_cold(_), _))
    factor *= 4.0
  }

  expect factor > 1e100  // Nothing near an ordinary number is refused.
}

test "a refusal's message names what's at fault" {
  expect "{NetworkError.repeated_pipe("P1")}" == "two pipes are named P1"
  expect "{NetworkError.repeated_substation("mill")}" == "two substations are named mill"
  expect "{NetworkError.cut_off("P1")}" == "pipe P1 starts at a place that no pipe leads to"
  expect "{NetworkError.no_pipe_to("mill")}" == "no pipe leads to substation mill"
  expect "{PlanError.bad_limit("margin_k")}" == "the limits have an impossible margin_k"
  expect "{PlanError.bad_demand(BadDemand { substation: "mill", hour: 7 })}"
    == "substation mill has an impossible demand in hour 7"
  expect "{PlanError.ground_too_warm("P1")}"
    == "the ground at pipe P1 is as warm as the water has to be"
  expect "{PlanError.overflow(7)}" == "the numbers for hour 7 are too extreme to compute with"
}

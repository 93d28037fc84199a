// How cheap the schedules are that the search ends on.
import random
import ./mill_street { free_limits, plan_school }
import ./network { Pipe, Substation }
import ./readings { bindings, planned, settings }
import ./reference { best_effort_c, grid, is_near, least_cost_kw, serves, without_the_standing }
import ./samples {
  Town, pipe, plan_of, random_hours, random_limits, random_town, usual_limits, with_a_step,
}
import ./supply_tuner { Plan }

// Searches every schedule on the grid. Each hour serves all who aren't standing, or else makes the
// best effort.
fn least_on_grid(hours: [Town], limits: Limits) -> F64 {
  choices = grid(limits, 55, 110)
  var befores: List<Degrees> = if limits.previous_supply_c is some(previous) {
    [previous]
  } else {
    choices
  }

  var totals = befores.map(_ => 0.0)
  for hour, town in hours.map(without_the_standing) {
    totals = choices.map(celsius => {
      var least = F64.infinity()
      for i, before in befores {
        if (celsius - before).abs() <= limits.ramp_k_per_hour { least = min(least, totals[i]) }
      }

      if not least.is_finite() { return least }
      best_c = best_effort_c(limits, hour) else return least
      if not serves(town, limits, F64(best_c), limits.max_head_m) {
        if celsius != best_c { return F64.infinity() }
        return least + reference.cost_kw(town, limits, F64(best_c), limits.max_head_m)
      }

      if not (limits.min_supply_c <= celsius <= limits.max_supply_c) { return F64.infinity() }
      least + (least_cost_kw(town, limits, F64(celsius)) else F64.infinity())
    })

    befores = choices
  }

  totals.min_by(total => total) else panic("the grid isn't empty")
}

fn cost_with_fallbacks_kwh(made: Plan) -> F64 {
  var total_kwh = made.heat_loss_kwh + made.pumping_kwh
  for hour in made.hours {
    if hour is :reported(_, some(fallback)) {
      total_kwh += fallback.heat_loss_kwh + fallback.pumping_kwh
    }
  }

  total_kwh
}

test "no schedule of whole degrees is cheaper" (seed: u32) {
  set_time_limit(120s)
  var rng = random.new(seed)
  hours = random_hours(edit rng, 1 + rng.below(5))
  limits = random_limits(edit rng)
  made = plan_of(hours, limits)
  least = least_on_grid(hours, limits)
  expect least.is_finite()
  expect cost_with_fallbacks_kwh(made) <= least * (1.0 + 1e-6)
}

test "a plan in steps costs what the cheapest schedule of such steps does" (seed: u32) {
  set_time_limit(120s)
  var rng = random.new(seed)
  hours = random_hours(edit rng, 1 + rng.below(4))
  limits = with_a_step(edit rng, random_limits(edit rng))
  made = plan_of(hours, limits)
  least = least_on_grid(hours, limits)
  if least.is_finite() {
    expect is_near(cost_with_fallbacks_kwh(made), least, 1e-6)
  } else {
    expect made.hours.all(hour => hour is :reported(_, none))
  }
}

test "a single hour's supply is best to a hundredth of a degree" (seed: u32) {
  var rng = random.new(seed)
  town = random_town(edit rng, throttles: each(false, true))
  :planned(planned) = plan_of([town], usual_limits).hours[0] else return
  for other_c in [planned.supply_c - 0.01, planned.supply_c + 0.01] {
    if not (65 <= other_c <= 110) { continue }
    other_kw = least_cost_kw(town, usual_limits, F64(other_c)) else continue
    expect planned.heat_loss_kwh + planned.pumping_kwh <= other_kw * (1.0 + 1e-6)
  }
}

test "a wasteful pump makes a hotter supply and less head the cheapest" {
  usual = plan_school([120.0], free_limits)
  expect settings(usual) == ["planned at 66.49 °C, 10.4 m"]
  expect planned(usual).pumping_kwh.to_fixed(3) == "0.158"
  expect bindings(planned(usual)) == ["school: hygiene"]

  wasteful = plan_school([120.0], Limits { ..free_limits, pump_efficiency: 0.2 })
  expect settings(wasteful) == ["planned at 66.71 °C, 9.2 m"]
  expect planned(wasteful).pumping_kwh.to_fixed(3) == "0.464"
  expect bindings(planned(wasteful)) == ["school: hygiene", "school: demand"]
}

// A substation and its demand, on a leaky pipe of its own from the plant.
data Spur {
  length_m: F64,
  diameter_m: F64,
  insulation_w_per_m_k: F64,
  demand_kw: F64,
  substation: Substation,
}

fn town_of(spurs: [Spur]) -> Town {
  Town {
    pipes: spurs.map(spur => Pipe {
      ..pipe("plant", spur.substation.name, spur.length_m, spur.diameter_m),
      insulation_w_per_m_k: spur.insulation_w_per_m_k,
      ground_c: 6.0,
    }),
    substations: spurs.map(spur => spur.substation),
    demands_kw: spurs.map(spur => spur.demand_kw),
  }
}

// The cost dips at about 74 °C and again just above 85 °C, where its slope points away from 80.
test "the next step is taken if it's cheaper, whatever the slope says" {
  throttling = Spur {
    length_m: 677.0,
    diameter_m: 0.124,
    insulation_w_per_m_k: 0.441,
    demand_kw: 29.2,
    substation: Substation {
      name: "throttling",
      rated_head_m: 2.0,
      rated_cooling_k: 21.8,
      return_c: 23.2,
      bypass_kg_per_s: 0.0608,
      throttles: true,
    },
  }

  plain = Spur {
    length_m: 533.0,
    diameter_m: 0.2,
    insulation_w_per_m_k: 0.383,
    demand_kw: 26.7,
    substation: Substation {
      name: "plain",
      rated_head_m: 3.48,
      rated_cooling_k: 17.4,
      return_c: 15.0,
      bypass_kg_per_s: 0.022,
    },
  }

  town = town_of([throttling, plain])
  limits = Limits { ..free_limits, max_supply_c: 115, min_head_m: 1.01, supply_step_k: 5 }
  made = plan_of([town], limits)
  expect planned(made).supply_c == 75
  expect is_near(cost_with_fallbacks_kwh(made), least_on_grid([town], limits), 1e-6)
}

// This is the worst case that a search for one found.
test "the wrong dip can cost 21% more, as README.md warns" {
  throttling = Spur {
    length_m: 989.0,
    diameter_m: 0.0995,
    insulation_w_per_m_k: 0.43,
    demand_kw: 20.8,
    substation: Substation {
      name: "throttling",
      rated_head_m: 2.43,
      rated_cooling_k: 12.2,
      return_c: 17.9,
      bypass_kg_per_s: 0.0565,
      throttles: true,
    },
  }

  plain = Spur {
    length_m: 702.0,
    diameter_m: 0.2,
    insulation_w_per_m_k: 0.598,
    demand_kw: 19.8,
    substation: Substation {
      name: "plain",
      rated_head_m: 2.91,
      rated_cooling_k: 19.6,
      return_c: 15.1,
      bypass_kg_per_s: 0.0459,
    },
  }

  town = town_of([throttling, plain])
  limits = Limits { ..free_limits, max_supply_c: 120, min_head_m: 1.0 }
  ratio = cost_with_fallbacks_kwh(plan_of([town], limits)) / least_on_grid([town], limits)
  expect ratio.to_fixed(2) == "1.21"
}

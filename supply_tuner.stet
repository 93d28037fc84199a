// Plans a district heating plant's supply temperature and pump head, hour by hour.

pub module

must not panic
must terminate

import ./descent
import ./limits { BoundedLimits, highest_supply_c, required_c }
import ./network
import ./physics { Load }
import ./ramp
import ./results

pub type Pipe = network.Pipe
pub type Substation = network.Substation
pub type Network = network.Network
pub type NetworkError = network.NetworkError
pub type BadNumber = network.BadNumber
pub type SecondPath = network.SecondPath
pub type Degrees = limits.Degrees
pub type Limits = limits.Limits
pub type Plan = results.Plan
pub type Hour = results.Hour
pub type PlannedHour = results.PlannedHour
pub type Fallback = results.Fallback
pub type Delivery = results.Delivery
pub type Binding = results.Binding
pub type Need = results.Need
pub type Report = results.Report

pub type PlanError =
  | bad_limit(Text)  // Holds the name of a field of Limits.
  | bad_demand(BadDemand)
  | ground_too_warm(Text)  // Holds the name of a pipe.
  // Holds an hour whose numbers, or the totals so far, overflow or are too extreme to solve.
  | overflow(Int)

// The lookup gave a demand that's negative, infinite or NaN.
pub data BadDemand { substation: Text, hour: Int }

PlanError is Shown {
  fn text(self) -> Text {
    match self {
      :bad_limit(field) => "the limits have an impossible {field}"
      :bad_demand(bad) => "substation {bad.substation} has an impossible demand in hour {bad.hour}"
      :ground_too_warm(pipe) => "the ground at pipe {pipe} is as warm as the water has to be"
      :overflow(hour) => "the numbers for hour {hour} are too extreme to compute with"
    }
  }
}

// Plans the hours from 0 up to `hour_count`. `demand_kw` is asked once for each substation and
// hour, and if it fails then so does this.
pub fn plan<E>(
  network: Network,
  limits: Limits,
  hour_count: Size,
  demand_kw: readonly fn(substation: Str, hour: Int) -> F64 fails E,
) -> Plan fails PlanError | E {
  claim if succeeds { result.hours.size == hour_count }
  claim if succeeds {
    every hour in result.hours {
      if hour is :planned(planned) {
        is_within_limits(planned.supply_c, planned.head_m, limits)
          and is_hygienic(planned, network, limits)
      }
    }
  }

  claim if succeeds { results.keeps_ramp(result.hours, limits) }

  // A planned hour lists what the model gives for that hour's demands.
  claim if succeeds {
    every hour, verdict in result.hours {
      if verdict is :planned(planned) {
        results.is_as_modeled(planned, Load.new(network, demands_in(hour, network, demand_kw)))
      }
    }
  }

  // The water that it lists for each substation's valve can carry the heat that the lookup asked
  // for.
  claim if succeeds {
    every hour, verdict in result.hours {
      if verdict is :planned(planned) {
        results.carries_demands(planned.deliveries, network, demands_in(hour, network, demand_kw))
      }
    }
  }

  // No throttling substation is listed with more than its needed flow and its bypass's.
  claim if succeeds {
    every hour, verdict in result.hours {
      results.lists_no_more_water_than_needed(
        verdict,
        network,
        demands_in(hour, network, demand_kw),
      )
    }
  }

  // Unmet heat is never negative, and is zero wherever the demand is met.
  claim if succeeds {
    every hour, verdict in result.hours {
      results.lists_consistent_unmet_heat(verdict, network, demands_in(hour, network, demand_kw))
    }
  }

  // An hour is only given up if the plant's best effort fails.
  claim if succeeds {
    every hour, verdict in result.hours {
      (verdict is :planned(_)) == descent.can_be_served(
        Load.new(network, demands_in(hour, network, demand_kw)),
        hour,
        limits,
      )
    }
  }

  // A report has the right reason, and lists the right substations.
  claim if succeeds {
    limits.is_bounded() and every hour, verdict in result.hours {
      if verdict is :reported(why, _) {
        results.is_explained(why, Load.new(network, demands_in(hour, network, demand_kw)), limits)
      }
    }
  }

  // The plant has something to run in a reported hour, whenever any setting keeps its limits and
  // the ramp.
  claim if succeeds {
    every hour, verdict in result.hours {
      if verdict is :reported(_, found) {
        (found is not none) == ramp.can_reach_limits(hour, limits)
          and if found is some(fallback) {
            is_within_limits(fallback.supply_c, fallback.head_m, limits)
          }
      }
    }
  }

  // A fallback lists what the model gives for that hour's demands.
  claim if succeeds {
    every hour, verdict in result.hours {
      if verdict is :reported(_, some(fallback)) {
        results.is_fallback_as_modeled(
          fallback,
          Load.new(network, demands_in(hour, network, demand_kw)),
        )
      }
    }
  }

  // It leaves nobody short whom the plant could have served.
  claim if succeeds {
    every hour, verdict in result.hours {
      if verdict is :reported(_, some(fallback)) {
        results.is_as_good_as_best_effort(
          fallback,
          Load.new(network, demands_in(hour, network, demand_kw)),
          hour,
          limits,
        )
      }
    }
  }

  checked = checked_limits(network, limits)
  loads = checked_loads(network, checked, hour_count, demand_kw)
  made = results.write_up(descent.descend(loads, checked), loads, checked)
  check_costs(made.hours)

  // Each hour was planned for its own demands. Without this step the proof takes a long search.
  prove every hour, _ in made.hours {
    is_load_of(loads[hour], network, demands_in(hour, network, demand_kw))
  }

  made
}

fn checked_loads<E>(
  network: read Network,
  limits: BoundedLimits,
  hour_count: Size,
  demand_kw: readonly fn(substation: Str, hour: Int) -> F64 fails E,
) -> List<Load> fails PlanError | E {
  claim if succeeds {
    result.size == hour_count and every load in result { identical(load.network, network) }
  }

  claim if succeeds {
    every hour, load in result {
      is_load_of(load, network, demands_in(hour, network, demand_kw))
    }
  }

  var loads = List<Load>(), most_kwh = 0.0
  for hour in 0..hour_count {
    invariant loads.size == hour and every load in loads { identical(load.network, network) }

    load = checked_load(network, hour, demands_in(hour, network, demand_kw))
    most_kwh += highest_cost_kw(load, limits)
    if not most_kwh.is_finite() { fail :overflow(hour) }
    loads.push(load)
  }

  loads
}

// Any NaN in the model reaches this sum. If no valve throttles, it's largest at the highest
// setting.
fn highest_cost_kw(load: Load, limits: BoundedLimits) -> F64 {
  highest = load.outcome(F64(highest_supply_c(limits)), limits.max_head_m)
  highest.heat_loss_kw.v + highest.lift_kw.v / limits.pump_efficiency
}

// Where valves throttle, a cooler supply draws more water than the highest setting does. So its
// pumping may overflow, or its state be too extreme to find, though the highest setting's wasn't.
fn check_costs(hours: [Hour]) fails PlanError {
  var total_kwh = 0.0
  for hour, verdict in hours {
    total_kwh += match verdict {
      :planned(planned) => planned.heat_loss_kwh + planned.pumping_kwh
      :reported(_, some(fallback)) => fallback.heat_loss_kwh + fallback.pumping_kwh
      :reported(_, none) => 0.0
    }

    if not total_kwh.is_finite() { fail :overflow(hour) }
  }
}

fn demands_in<E>(
  hour: Size,
  network: Network,
  demand_kw: readonly fn(substation: Str, hour: Int) -> F64 fails E,
) -> List<F64> fails E {
  claim if succeeds { result.size == network.outlets.size }
  claim if succeeds {
    every i, outlet in network.outlets {
      identical(result[i], demand_kw(outlet.substation.name, hour))
    }
  }

  network.outlets.map(outlet => demand_kw(outlet.substation.name, hour))
}

fn checked_limits(network: Network, limits: Limits) -> BoundedLimits fails PlanError {
  // Water that has stood in a pipe is as warm as the ground, and mustn't pass for hygienic.
  claim succeeds
    == (limits.is_possible() and every branch in network.branches {
      is_too_cold_for_hygiene(branch.pipe.ground_c, limits)
    })

  claim if fails :bad_limit(_) { not limits.is_possible() }
  claim if fails :ground_too_warm(name) {
    any branch in network.branches {
      branch.pipe.name == name and not is_too_cold_for_hygiene(branch.pipe.ground_c, limits)
    }
  }

  if limits.bad_field() is some(field) { fail :bad_limit(field) }

  // Such ground is probably in kelvins.
  for branch in network.branches {
    if not (branch.pipe.ground_c < required_c(limits)) { fail :ground_too_warm(branch.pipe.name) }
  }

  limits
}

fn checked_load(network: read Network, hour: Int, take demands_kw: List<F64>) -> Load
    fails PlanError {
  require demands_kw.size == network.outlets.size

  claim if succeeds { identical(result.network, network) }
  claim if succeeds { is_load_of(result, network, old demands_kw) }
  claim succeeds == every kw in old demands_kw { is_possible_demand(kw) }
  claim if fails :bad_demand(bad) {
    bad.hour == hour and any i, kw in old demands_kw {
      network.outlets[i].substation.name == bad.substation and not is_possible_demand(kw)
    }
  }

  if demands_kw.find_where(kw => not (kw.is_finite() and kw >= 0.0)) is some(i) {
    fail :bad_demand(BadDemand { substation: network.outlets[i].substation.name, hour })
  }

  Load.new(network, demands_kw)
}

spec fn is_load_of(load: Load, network: Network, demands_kw: List<F64>) -> Bool {
  identical(load.demands_kw, demands_kw) and identical(load, Load.new(network, demands_kw))
}

spec fn is_too_cold_for_hygiene(celsius: F64, limits: Limits) -> Bool {
  limits.is_bounded() and celsius < F64(limits.hygiene_minimum_c + limits.margin_k)
}

spec fn is_possible_demand(kw: F64) -> Bool { 0.0 <= kw <= F64.max_value() }

spec fn is_within_limits(supply_c: Degrees, head_m: F64, limits: Limits) -> Bool {
  limits.min_supply_c <= supply_c <= limits.max_supply_c
    and limits.is_on_step(supply_c)
    and limits.min_head_m <= head_m <= limits.max_head_m
}

// Every substation is listed, with water that's hot enough.
spec fn is_hygienic(hour: PlannedHour, network: Network, limits: Limits) -> Bool {
  hour.deliveries.size == network.outlets.size and every i, delivery in hour.deliveries {
    delivery.substation == network.outlets[i].substation.name
      and delivery.temperature_c >= F64(limits.hygiene_minimum_c + limits.margin_k)
  }
}

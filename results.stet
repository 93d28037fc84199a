// What a plan says about each hour.

import ./descent { Draft }
import ./head { is_allowed, is_hygienic, is_usable }
import ./limits { BoundedLimits, Degrees, Limits, highest_supply_c, required_c }
import ./network { Network, Substation }
import ./physics {
  Arrival, Load, Outcome, carries, is_consistent_unmet_heat, is_no_more_than_needed,
}
import ./ramp

// `hours` has an entry for every hour, in order. The totals are of the planned hours.
pub data Plan { hours: List<Hour>, heat_loss_kwh: F64, pumping_kwh: F64 }

// A reported hour has a fallback, unless the ramp can't yet bring the supply inside the plant's
// limits.
pub type Hour = planned(PlannedHour) | reported(Report, Fallback?)

// `deliveries` has an entry for every substation, in the order that the network was given them.
pub data PlannedHour {
  supply_c: Degrees,
  head_m: F64,
  heat_loss_kwh: F64,
  pumping_kwh: F64,
  deliveries: List<Delivery>,
  binding: List<Binding>,
}

// What the plant can run in a reported hour. It leaves somebody short, so it has a type of its own.
// `deliveries` has an entry for every substation, as a planned hour's does.
pub data Fallback {
  supply_c: Degrees,
  head_m: F64,
  heat_loss_kwh: F64,
  pumping_kwh: F64,
  deliveries: List<Delivery>,
}

// `margin_k` is how far the water is above the hygiene minimum plus the caller's margin. `head_m`
// is the head across the substation, which is what the pipes' friction leaves of the plant's.
// `unmet_heat_kw` is the part of its demand that its valve's flow doesn't carry, and is exactly 0
// if the demand is met.
pub data Delivery {
  substation: Text,
  temperature_c: F64,
  margin_k: F64,
  flow_kg_per_s: F64,  // Through its valve and its bypass together.
  valve_flow_kg_per_s: F64,
  head_m: F64,
  unmet_heat_kw: F64,
}

// A substation that's at a limit, and so stops the hour's setting from going lower. If an hour has
// none, it's the ramp, or the plant's own minimums or supply step, that hold it up.
pub data Binding { substation: Text, need: Need }

pub type Need = hygiene | demand

// A substation binds if it has no more than this to spare. It's a few of the smallest supply
// steps that a plant can have, and doesn't grow with a larger one.
const binds_within_k = 0.05

// Why an hour has no plan. The lists have the substations that fall short, with what they'd get at
// the plant's highest temperature and head.
pub type Report =
  | too_cold(List<Delivery>)
  | demand_unmet(List<Delivery>)  // The water can be hot enough, but can't carry enough heat.
  | ramp_too_slow                 // A setting would do, but the supply can't get there in time.

Report is Shown {
  fn text(self) -> Text {
    match self {
      :too_cold(short) => "no setting gets hot enough water to {names(short)}"
      :demand_unmet(short) => "no setting meets the demand of {names(short)}"
      :ramp_too_slow => "the ramp can't reach a usable supply temperature in time"
    }
  }
}

fn names(short: [Delivery]) -> Text { short.map(each => each.substation).join(", ") }

pub fn write_up(draft: Draft, loads: [Load], limits: BoundedLimits) -> Plan {
  require draft.schedule.size == draft.tunings.size == loads.size
  proved require limits.has_possible_pump() and draft.keeps_limits(loads, limits)
  proved require draft.is_never_worse_than_best_effort(loads, limits)

  claim result.hours.size == loads.size and keeps_ramp(result.hours, limits)
  claim every i, hour in result.hours {
    (hour is :planned(_)) == draft.is_planned(i)
      and if hour is :planned(planned) {
        planned.supply_c == draft.schedule[i]
          and is_usable(loads[i], limits, planned.supply_c, planned.head_m)
          and is_as_modeled(planned, loads[i])
          and carries_demands(planned.deliveries, loads[i].network, loads[i].demands_kw)
      }
  }

  claim every i, hour in result.hours {
    if hour is :reported(why, _) { is_explained(why, loads[i], limits) }
  }

  claim every i, hour in result.hours {
    if hour is :reported(_, found) {
      (found is not none) == ramp.can_reach_limits(i, limits)
        and if found is some(setting) {
          setting.supply_c == draft.schedule[i]
            and is_allowed(limits, setting.supply_c, setting.head_m)
            and is_fallback_as_modeled(setting, loads[i])
            and is_as_good_as_best_effort(setting, loads[i], i, limits)
        }
    }
  }

  claim every i, hour in result.hours {
    lists_no_more_water_than_needed(hour, loads[i].network, loads[i].demands_kw)
  }

  claim every i, hour in result.hours {
    lists_consistent_unmet_heat(hour, loads[i].network, loads[i].demands_kw)
  }

  proof ramp.ramps_add_up(draft.schedule, limits)

  with_totals(List.filled_by(loads.size, hour => verdict(draft, hour, loads[hour], limits)))
}

fn verdict(draft: Draft, hour: Size, load: Load, limits: BoundedLimits) -> Hour {
  require hour < draft.schedule.size

  supply_c = draft.schedule[hour]
  if not limits.allows_supply(supply_c) { return :reported(report(load, limits), none) }

  head_m = draft.head_m(hour, limits)
  Figures { heat_loss_kwh, pumping_kwh, deliveries, arrivals } =
    figures_at(load, limits, supply_c, head_m)
  if draft.is_planned(hour) {
    binding = those_binding(load.network, arrivals, limits)
    :planned(PlannedHour { supply_c, head_m, heat_loss_kwh, pumping_kwh, deliveries, binding })
  } else {
    fallback = Fallback { supply_c, head_m, heat_loss_kwh, pumping_kwh, deliveries }
    :reported(report(load, limits), fallback)
  }
}

// What an hour at one setting comes to, whether it's planned or a fallback.
type Figures {
  heat_loss_kwh: F64,
  pumping_kwh: F64,
  deliveries: List<Delivery>,
  arrivals: List<Arrival>,
}

fn figures_at(load: Load, limits: BoundedLimits, supply_c: Degrees, head_m: F64) -> Figures {
  claim result.arrivals.size == load.network.outlets.size
  claim lists_everyone(result.deliveries, load, supply_c, head_m)
  claim have_no_more_water_than_needed(result.deliveries, load.network, load.demands_kw)
  claim have_consistent_unmet_heat(result.deliveries, load.network, load.demands_kw)
  claim if is_usable(load, limits, supply_c, head_m) {
    carries_demands(result.deliveries, load.network, load.demands_kw)
  }

  Outcome { arrivals, heat_loss_kw, lift_kw } = load.outcome(F64(supply_c), head_m)
  Figures {
    heat_loss_kwh: heat_loss_kw.v,
    pumping_kwh: lift_kw.v / limits.pump_efficiency,
    deliveries: List.filled_by(arrivals.size, i => delivery(load, i, arrivals[i], limits)),
    arrivals,
  }
}

fn those_binding(network: Network, arrivals: [Arrival], limits: BoundedLimits) -> List<Binding> {
  require arrivals.size == network.outlets.size

  var found = List<Binding>()
  for i, arrival in arrivals {
    substation = network.outlets[i].substation.name
    if arrival.temperature_c.v - required_c(limits) <= binds_within_k {
      found.push(Binding { substation, need: :hygiene })
    }

    if arrival.surplus_k is some(surplus) and surplus.v <= binds_within_k {
      found.push(Binding { substation, need: :demand })
    }
  }

  found
}

// Explains an hour that the hottest schedule couldn't serve.
fn report(load: Load, limits: BoundedLimits) -> Report {
  claim is_explained(result, load, limits)
  claim if result is :too_cold(short) | :demand_unmet(short) {
    have_no_more_water_than_needed(short, load.network, load.demands_kw)
      and have_consistent_unmet_heat(short, load.network, load.demands_kw)
  }

  arrivals = load.outcome(F64(highest_supply_c(limits)), limits.max_head_m).arrivals
  var cold = List<Delivery>(), starved = List<Delivery>()
  for i, arrival in arrivals {
    // Each list has just those who fall short so far.
    invariant lists_those_short_of(:hygiene, cold, arrivals[..i], load.network, limits)
    invariant lists_those_short_of(:demand, starved, arrivals[..i], load.network, limits)

    if not is_hygienic(arrival, limits) { cold.push(delivery(load, i, arrival, limits)) }
    if not arrival.meets_demand() { starved.push(delivery(load, i, arrival, limits)) }
  }

  if not cold.is_empty() { return :too_cold(cold) }
  if not starved.is_empty() { return :demand_unmet(starved) }
  :ramp_too_slow
}

fn delivery(load: Load, i: Size, arrival: Arrival, limits: BoundedLimits) -> Delivery {
  require i < load.network.outlets.size

  substation = load.network.outlets[i].substation
  Delivery {
    substation: substation.name,
    temperature_c: arrival.temperature_c.v,
    margin_k: arrival.temperature_c.v - required_c(limits),
    flow_kg_per_s: arrival.flow_kg_per_s,
    valve_flow_kg_per_s: arrival.valve_flow_kg_per_s,
    head_m: arrival.head_m.v,
    unmet_heat_kw: arrival.unmet_heat_kw(load.demands_kw[i], substation),
  }
}

fn with_totals(take hours: List<Hour>) -> Plan {
  var heat_loss_kwh = 0.0, pumping_kwh = 0.0
  for hour in hours {
    :planned(planned) = hour else continue
    heat_loss_kwh += planned.heat_loss_kwh
    pumping_kwh += planned.pumping_kwh
  }

  Plan { hours, heat_loss_kwh, pumping_kwh }
}

pub spec fn is_as_modeled(hour: PlannedHour, load: Load) -> Bool {
  lists_everyone(hour.deliveries, load, hour.supply_c, hour.head_m)
}

pub spec fn is_fallback_as_modeled(found: Fallback, load: Load) -> Bool {
  opaque

  lists_everyone(found.deliveries, load, found.supply_c, found.head_m)
}

pub spec fn is_as_good_as_best_effort(
  found: Fallback,
  load: Load,
  hour: Int,
  limits: Limits,
) -> Bool {
  opaque

  descent.matches_best_effort(load, hour, limits, found.supply_c, found.head_m)
}

// The list has every substation, with the temperature, flows and head that the model gives for the
// setting.
spec fn lists_everyone(all: [Delivery], load: Load, supply_c: Degrees, head_m: F64) -> Bool {
  arrivals = load.outcome(F64(supply_c), head_m).arrivals
  all.size == arrivals.size == load.network.outlets.size and every i, listed in all {
    listed.substation == load.network.outlets[i].substation.name
      and identical(listed.temperature_c, arrivals[i].temperature_c.v)
      and identical(listed.flow_kg_per_s, arrivals[i].flow_kg_per_s)
      and identical(listed.valve_flow_kg_per_s, arrivals[i].valve_flow_kg_per_s)
      and identical(listed.head_m, arrivals[i].head_m.v)
  }
}

// Nobody is short of heat, going by the temperatures, valve flows and unmet heat that are listed.
pub spec fn carries_demands(all: [Delivery], network: Network, demands_kw: [F64]) -> Bool {
  opaque

  all.size == demands_kw.size == network.outlets.size and every i, listed in all {
    listed.unmet_heat_kw == 0.0
      and carries(
        listed.temperature_c,
        listed.valve_flow_kg_per_s,
        demands_kw[i],
        network.outlets[i].substation,
      )
  }
}

// Wherever the hour lists a throttling substation, it has at most its needed flow and its bypass's.
pub spec fn lists_no_more_water_than_needed(
  hour: Hour,
  network: Network,
  demands_kw: [F64],
) -> Bool {
  opaque

  have_no_more_water_than_needed(deliveries_of_setting(hour), network, demands_kw)
    and have_no_more_water_than_needed(deliveries_of_report(hour), network, demands_kw)
}

spec fn have_no_more_water_than_needed(
  deliveries: [Delivery],
  network: Network,
  demands_kw: [F64],
) -> Bool {
  demands_kw.size == network.outlets.size and every listed in deliveries {
    any i, outlet in network.outlets {
      outlet.substation.name == listed.substation
        and is_no_more_than_needed(
          listed.temperature_c,
          listed.flow_kg_per_s,
          listed.head_m,
          demands_kw[i],
          outlet.substation,
        )
    }
  }
}

// Wherever the hour lists a substation, its unmet heat fits its other figures.
pub spec fn lists_consistent_unmet_heat(hour: Hour, network: Network, demands_kw: [F64]) -> Bool {
  opaque

  have_consistent_unmet_heat(deliveries_of_setting(hour), network, demands_kw)
    and have_consistent_unmet_heat(deliveries_of_report(hour), network, demands_kw)
}

spec fn have_consistent_unmet_heat(
  deliveries: [Delivery],
  network: Network,
  demands_kw: [F64],
) -> Bool {
  demands_kw.size == network.outlets.size and every listed in deliveries {
    any i, outlet in network.outlets {
      outlet.substation.name == listed.substation
        and is_consistent_unmet_heat(
          listed.unmet_heat_kw,
          listed.temperature_c,
          listed.valve_flow_kg_per_s,
          demands_kw[i],
          outlet.substation,
        )
    }
  }
}

spec fn deliveries_of_setting(hour: Hour) -> [Delivery] {
  match hour {
    :planned(planned) => planned.deliveries
    :reported(_, some(fallback)) => fallback.deliveries
    :reported(_, none) => []
  }
}

spec fn deliveries_of_report(hour: Hour) -> [Delivery] {
  if hour is :reported(:too_cold(short) | :demand_unmet(short), _) { short } else { [] }
}

// The report gives the first need that the plant's highest setting leaves unmet, and for whom.
pub spec fn is_explained(why: Report, load: Load, limits: BoundedLimits) -> Bool {
  opaque

  arrivals = load.outcome(F64(highest_supply_c(limits)), limits.max_head_m).arrivals
  nobody_is_cold = every arrival in arrivals { not is_short_of(:hygiene, arrival, limits) }
  match why {
    :too_cold(short) =>
      short.size > 0 and lists_those_short_of(:hygiene, short, arrivals, load.network, limits)
    :demand_unmet(short) => nobody_is_cold
      and short.size > 0
      and lists_those_short_of(:demand, short, arrivals, load.network, limits)
    :ramp_too_slow => nobody_is_cold
      and every arrival in arrivals { not is_short_of(:demand, arrival, limits) }
  }
}

// The list has just the substations that fall short, in order, with what each would get.
spec fn lists_those_short_of(
  need: Need,
  listed: [Delivery],
  arrivals: [Arrival],
  network: Network,
  limits: BoundedLimits,
) -> Bool {
  claim if result {
    (listed.size == 0) == every arrival in arrivals { not is_short_of(need, arrival, limits) }
  }

  if arrivals.size == 0 { return listed.size == 0 }
  i = arrivals.size - 1
  if not is_short_of(need, arrivals[i], limits) {
    return lists_those_short_of(need, listed, arrivals[..i], network, limits)
  }

  last = listed.last() else return false
  i < network.outlets.size
    and last.substation == network.outlets[i].substation.name
    and identical(last.temperature_c, arrivals[i].temperature_c.v)
    and identical(last.flow_kg_per_s, arrivals[i].flow_kg_per_s)
    and identical(last.valve_flow_kg_per_s, arrivals[i].valve_flow_kg_per_s)
    and identical(last.head_m, arrivals[i].head_m.v)
    and lists_those_short_of(need, listed[..listed.size - 1], arrivals[..i], network, limits)
}

spec fn is_short_of(need: Need, arrival: Arrival, limits: BoundedLimits) -> Bool {
  match need {
    :hygiene => not (arrival.temperature_c.v >= F64(limits.hygiene_minimum_c + limits.margin_k))
    :demand => arrival.surplus_k is some(surplus) and not (surplus.v >= 0.0)
  }
}

// A setting, planned or fallback, is at most n ramps from one that's n hours earlier, even the one
// before the plan.
pub spec fn keeps_ramp(hours: [Hour], limits: Limits) -> Bool {
  every i, hour in hours {
    if supply_of(hour) is some(later_c) {
      (if limits.previous_supply_c is some(previous) {
        ramp.is_within_ramps(later_c, previous, i + 1, limits)
      })
        and every j in 0..i {
          if supply_of(hours[j]) is some(earlier_c) {
            ramp.is_within_ramps(later_c, earlier_c, i - j, limits)
          }
        }
    }
  }
}

spec fn supply_of(hour: Hour) -> Degrees? {
  match hour {
    :planned(planned) => planned.supply_c
    :reported(_, found) => found?.supply_c
  }
}

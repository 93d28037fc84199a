// A plain model to compare the package with. It works from the caller's description, by recursion
// over names, and shares no code with the package.
import math { pi }
import ./limits { Degrees, Limits }
import ./network { Pipe, Substation }
import ./samples { Town }

pub data Received { temperature_c: F64, flow_kg_per_s: F64, valve_flow_kg_per_s: F64, head_m: F64 }

// `received` is in the order of the town's substations.
pub data Prediction { received: List<Received>, heat_loss_kw: F64, lift_kw: F64 }

// A valve that's partly closed passes what a wide open one would for a smaller demand. Each is
// moved part of the way toward what its rule asks for, and by less each time that it overshoots.
pub fn predict(town: Town, supply_c: F64, head_m: F64) -> Prediction {
  var as_set = copy town
  var paces = town.demands_kw.map(_ => 0.5)
  var gaps = town.demands_kw.map(_ => 0.0)
  for _ in 0..100_000 {
    prediction = predict_wide_open(as_set, supply_c, head_m)
    var is_settled = true
    for i, received in prediction.received {
      if not town.substations[i].throttles or town.demands_kw[i] == 0.0 { continue }
      wide_open = wide_open_flow(town, i, received.head_m)
      needed = needed_flow(town, i, received.temperature_c)
      opening = if needed < wide_open { needed / wide_open } else { 1.0 }
      gap = town.demands_kw[i] * opening - as_set.demands_kw[i]
      if gap.abs() > 1e-13 * as_set.demands_kw[i] { is_settled = false }
      paces[i] = if gap * gaps[i] < 0.0 { paces[i] / 2.0 } else { min(paces[i] * 1.1, 1.0) }
      gaps[i] = gap
      as_set.demands_kw[i] += paces[i] * gap
    }

    if is_settled { return prediction }
  }

  panic("the valves never settled")
}

// It's infinite if no flow would do.
pub fn needed_flow(town: Town, i: Int, celsius: F64) -> F64 {
  if town.demands_kw[i] == 0.0 { return 0.0 }
  town.demands_kw[i] / 4.19 / max(celsius - town.substations[i].return_c, 0.0)
}

pub fn wide_open_flow(town: Town, i: Int, head_m: F64) -> F64 {
  substation = town.substations[i]
  at_head(town.demands_kw[i] / 4.19 / substation.rated_cooling_k, substation, head_m)
}

// The heat that a wide open valve's water carries. A bypass's goes around the heat exchanger.
pub fn most_heat_kw(town: Town, i: Int, celsius: F64, head_m: F64) -> F64 {
  wide_open_flow(town, i, head_m) * 4.19 * max(celsius - town.substations[i].return_c, 0.0)
}

pub fn unmet_heat_kw(town: Town, i: Int, received: Received) -> F64 {
  cooling_k = max(received.temperature_c - town.substations[i].return_c, 0.0)
  max(town.demands_kw[i] - received.valve_flow_kg_per_s * 4.19 * cooling_k, 0.0)
}

pub fn bypass_flow(substation: Substation, head_m: F64) -> F64 {
  at_head(substation.bypass_kg_per_s, substation, head_m)
}

fn at_head(rated_flow: F64, substation: Substation, head_m: F64) -> F64 {
  rated_flow * (head_m / substation.rated_head_m).sqrt()
}

fn predict_wide_open(town: Town, supply_c: F64, head_m: F64) -> Prediction {
  var prediction = Prediction {
    received: town.substations.map(_ => Received {
      temperature_c: 0.0,
      flow_kg_per_s: 0.0,
      valve_flow_kg_per_s: 0.0,
      head_m: 0.0,
    }),
    heat_loss_kw: 0.0,
    lift_kw: flow_beyond(town, "plant", head_m) * 9.81 * head_m / 1000.0,
  }

  follow(town, "plant", supply_c, head_m, edit prediction)
  prediction
}

fn follow(town: Town, place: Str, celsius: F64, head_m: F64, edit prediction: Prediction) {
  for i, substation in town.substations {
    if substation.name != place { continue }
    prediction.received[i] = Received {
      temperature_c: celsius,
      flow_kg_per_s: most_flow(town, i, head_m),
      valve_flow_kg_per_s: wide_open_flow(town, i, head_m),
      head_m,
    }
  }

  for pipe in town.pipes {
    if pipe.from != place { continue }
    head_left = head_after(town, pipe, head_m)
    watts_per_kelvin = flow_beyond(town, pipe.to, head_left) * 4190.0
    kept = (-pipe.insulation_w_per_m_k * pipe.length_m / watts_per_kelvin).exp()
    outlet_c = pipe.ground_c + (celsius - pipe.ground_c) * kept
    prediction.heat_loss_kw += watts_per_kelvin * (celsius - outlet_c) / 1000.0
    follow(town, pipe.to, outlet_c, head_left, edit prediction)
  }
}

// What a substation takes with its valve wide open.
fn most_flow(town: Town, i: Int, head_m: F64) -> F64 {
  wide_open_flow(town, i, head_m) + bypass_flow(town.substations[i], head_m)
}

// The flow that's taken at a place and beyond it, given the head there.
fn flow_beyond(town: Town, place: Str, head_m: F64) -> F64 {
  var flow = 0.0
  for i, substation in town.substations {
    if substation.name == place { flow += most_flow(town, i, head_m) }
  }

  for pipe in town.pipes {
    if pipe.from == place {
      flow += flow_beyond(town, pipe.to, head_after(town, pipe, head_m))
    }
  }

  flow
}

// Supposes a meter of head at the pipe's end, adds the friction out and back, and scales to fit.
fn head_after(town: Town, pipe: Pipe, head_before: F64) -> F64 {
  head_before / (1.0 + 2.0 * friction_m(pipe, flow_beyond(town, pipe.to, 1.0)))
}

// The head that's lost one way.
pub fn friction_m(pipe: Pipe, flow_kg_per_s: F64) -> F64 {
  speed = flow_kg_per_s / 978.0 / (pi * (pipe.diameter_m / 2.0).powi(2))
  pipe.friction_factor * (pipe.length_m / pipe.diameter_m) * speed * speed / (2.0 * 9.81)
}

// Whether nothing at this place or beyond it has a demand or a bypass.
pub fn is_standing(town: Town, place: Str) -> Bool {
  for i, substation in town.substations {
    is_idle = town.demands_kw[i] == 0.0 and substation.bypass_kg_per_s == 0.0
    if substation.name == place and not is_idle { return false }
  }

  town.pipes.all(pipe => pipe.from != place or is_standing(town, pipe.to))
}

// Whether each substation gets water that's hot enough, and its heat, give or take `tolerance`.
pub fn served(
  town: Town,
  limits: Limits,
  supply_c: F64,
  head_m: F64,
  tolerance: F64 = 0.0,
) -> List<Bool> {
  received = predict(town, supply_c, head_m).received
  List.filled_by(received.size, i => {
    celsius = received[i].temperature_c + tolerance
    celsius >= F64(limits.hygiene_minimum_c) + F64(limits.margin_k)
      and most_heat_kw(town, i, celsius, received[i].head_m) >= town.demands_kw[i]
  })
}

pub fn serves(
  town: Town,
  limits: Limits,
  supply_c: F64,
  head_m: F64,
  tolerance: F64 = 0.0,
) -> Bool {
  not served(town, limits, supply_c, head_m, tolerance).has(false)
}

// Every multiple of the plant's step in a range, in order.
pub fn multiples(limits: Limits, low_c: Degrees, high_c: Degrees) -> List<Degrees> {
  step = limits.supply_step_k
  first = low_c.units.ceil_div(step.units)
  count = high_c.units.floor_div(step.units) - first + 1
  List.filled_by(max(count, 0), i => step * (first + i))
}

// The multiples of the plant's step, or just the whole degrees if it was given no step.
pub fn grid(limits: Limits, low_c: Degrees, high_c: Degrees) -> List<Degrees> {
  multiples(limits, low_c, high_c)
    .filter(celsius => limits.supply_step_k > 0.01 or celsius % 1 == 0)
}

// Whether the plant can be at this multiple of its step by this hour, by way of one in each hour.
pub fn can_ramp_to(limits: Limits, supply_c: Degrees, hour: Int) -> Bool {
  previous = limits.previous_supply_c else return true
  (step, ramp) = (limits.supply_step_k.units, limits.ramp_k_per_hour.units)
  var low = previous.units, high = previous.units
  for _ in 0..=hour {
    (low, high) = ((low - ramp).ceil_div(step) * step, (high + ramp).floor_div(step) * step)
    if low > high { return false }
  }

  low <= supply_c.units <= high
}

// The hottest supply that the limits and the ramp allow by this hour, if they allow any.
pub fn best_effort_c(limits: Limits, hour: Int) -> Degrees? {
  multiples(limits, limits.min_supply_c, limits.max_supply_c)
    .last_where(supply_c => can_ramp_to(limits, supply_c, hour))
}

// They take no water, so the others get the same without them.
pub fn without_the_standing(town: Town) -> Town {
  var rest = Town { pipes: town.pipes, substations: [], demands_kw: [] }
  for i, substation in town.substations {
    if is_standing(town, substation.name) { continue }
    rest.substations.push(substation)
    rest.demands_kw.push(town.demands_kw[i])
  }

  rest
}

// The heat loss plus pumping at the least head that serves, which is found by bisection.
pub fn least_cost_kw(town: Town, limits: Limits, supply_c: F64) -> F64? {
  var low = limits.min_head_m, high = limits.max_head_m
  if not serves(town, limits, supply_c, high) { return none }
  for _ in 0..36 {
    middle = (low + high) / 2.0
    if serves(town, limits, supply_c, middle) { high = middle } else { low = middle }
  }

  cost_kw(town, limits, supply_c, high)
}

pub fn cost_kw(town: Town, limits: Limits, supply_c: F64, head_m: F64) -> F64 {
  prediction = predict(town, supply_c, head_m)
  prediction.heat_loss_kw + prediction.lift_kw / limits.pump_efficiency
}

pub fn is_near(a: F64, b: F64, tolerance: F64 = 1e-9) -> Bool {
  (a - b).abs() <= tolerance * (1.0 + b.abs())
}

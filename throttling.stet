// The state of a network in which some valves throttle.
//
// What one valve takes changes the head and the temperature that the others get, so the proportions
// of the flows depend on the setting. The unknowns are the valves' openings, from 0 (shut) to 1
// (wide open). Any openings give a state that obeys the pipes' physics, and Newton's method moves
// them until each valve obeys its own rule too.

part of physics

// The search ends once no valve's opening is off by more than this share.
const settled_within = 1e-11

// If rounding keeps it from getting that close, this will do.
const nearly_settled_within = 1e-8

// It usually takes about five rounds, and a few hundred for the oddest networks that were tried.
const max_rounds = 1000

// A valve passes this much of its needed flow, so that rounding can't leave its demand unmet.
const rounding_allowance = 1.000000000001

// A substation under one hour's demand.
type Valve {
  fixed: F64,       // The conductance that never throttles.
  adjustable: F64,  // What else it has when it's wide open.
  return_c: F64,
  // Wide open, it meets its demand if the cooling times the head's square root is this much.
  rating: F64,
}

// A number that's zero when a valve obeys its rule. Its slopes are over a relative change in the
// opening, a relative change in the head's square root, and the temperature.
type Imbalance = Dual<F64, 3>

// What some openings lead to.
type State {
  openings: List<F64>,
  imbalances: List<Imbalance>,
  split: Split,
  warmings: List<Warming>,
  squared_imbalance: F64,
  worst_error: F64,  // The largest share by which an opening is off.
} where openings.size == imbalances.size, warmings.size == split.shares.size

// How the temperature at a pipe's end changes with that at its start, and with a relative change in
// its flow.
type Warming { per_kelvin: F64, per_flow: F64 }

// A small change at a node: a relative one in the head's square root, and one in the temperature.
// The values come from the valves' next step, and the slopes from the plant's setting.
type Shift { root_head: Sloped, temperature_k: Sloped }

// How something at a node changes with a shift there, once the valves have taken their next step.
type Response { step: F64 = 0.0, per_root_head: F64 = 0.0, per_kelvin: F64 = 0.0 }

// The square root of the head at each node, and the flow into it.
type Flows { root_heads: List<Sloped>, inflows: List<Sloped> } where root_heads.size == inflows.size

// If the numbers are too extreme to find the state, every figure is NaN.
fn Load.throttled_outcome(self, supply_c: F64, head_m: F64) -> Outcome {
  claim result.arrivals.size == @network.outlets.size

  [supply, head] = Dual.variables([supply_c, head_m])
  Flows { root_heads, inflows } = @throttled_flows(supply, head)
  Cooling { temperatures, heat_loss_kw } = cool(@network, supply, i => inflows[i + 1])
  arrivals = List.filled_by(@network.outlets.size, i => {
    outlet = @network.outlets[i]
    throttled_arrival(
      outlet.substation,
      @demands_kw[i],
      temperatures[outlet.node],
      root_heads[outlet.node],
    )
  })

  Outcome { arrivals, heat_loss_kw, lift_kw: gravity_m_per_s2 / 1000.0 * inflows[0] * head }
}

// The flow is worked out from the temperature and head that are listed with it, so what the search
// left unsettled can't break the valve's rule.
fn throttled_arrival(
  substation: Substation,
  demand_kw: F64,
  temperature_c: Sloped,
  root_head: Sloped,
) -> Arrival {
  head = root_head * root_head
  open_flow = valve_conductance(substation, demand_kw) * root_head
  wide_open = arrival(substation, demand_kw, temperature_c, open_flow, head)
  if not substation.throttles { return wide_open }

  var flow = substation.bypass_kg_per_s * (head / substation.rated_head_m).sqrt()
  if demand_kw != 0.0 {
    if not (temperature_c.v > substation.return_c) { return wide_open }
    needed = demand_kw / (specific_heat_kj_per_kg_k * (temperature_c - substation.return_c))
    flow += needed * rounding_allowance
  }

  if not (open_flow.v > flow.v) { return wide_open }
  throttled = arrival(substation, demand_kw, temperature_c, flow, head)
  if not (throttled.meets_demand() and wide_open.meets_demand()) { return throttled }
  Arrival { ..throttled, surplus_k: wide_open.surplus_k }
}

fn Load.throttled_flows(self, supply: Sloped, head: Sloped) -> Flows {
  claim result.inflows.size == @network.branches.size + 1

  node_count = @network.branches.size + 1
  valves =
    List.filled_by(@demands_kw.size, i => Valve.new(@network.outlets[i].substation, @demands_kw[i]))
  root_head = head.sqrt()
  state = settle(@network, valves, supply.v, root_head.v) else {
    unknown = List.filled(node_count, Sloped { v: F64.nan(), d: [F64.nan(); 2] })
    return Flows { root_heads: unknown, inflows: unknown }
  }

  // The values are the state's. The slopes allow for how the valves would answer another setting.
  responses = state.responses(@network, valves, 0.0)
  shifts = state.shifts(@network, responses, Shift {
    root_head: Sloped { v: 0.0, d: root_head.d } / root_head.v,
    temperature_k: Sloped { v: 0.0, d: supply.d },
  })

  Flows {
    root_heads: List.filled_by(node_count, node => {
      Sloped { v: 1.0, d: shifts[node].root_head.d } * (state.split.root_heads[node] * root_head.v)
    }),
    inflows: List.filled_by(node_count, node => {
      Sloped { v: state.split.conductances[node], d: responses[node].to(shifts[node]).d }
        * (state.split.root_heads[node] * root_head.v)
    }),
  }
}

// Returns none if the numbers are too extreme.
//
// Newton's steps alone can go round in circles, as valves flip between shut and wide open. So a
// step that doesn't turn out as predicted is tried again with more damping, which moves the valves
// more nearly as slow, real ones would. That also gets past a valve whose water gets colder as it
// opens, in ground that's warmer than the water, where halving the step doesn't.
fn settle(network: Network, valves: [Valve], supply_c: F64, root_head: F64) -> State? {
  require valves.size == network.outlets.size

  claim if result is some(state) { state.fits(network) }

  openings = valves.map(valve => valve.opening_for(supply_c, root_head))
  var state = State.new(network, valves, openings, supply_c, root_head), caution = 0.0
  for _ in 0..max_rounds {
    invariant state.fits(network)

    if state.worst_error <= settled_within { return state }
    if not state.squared_imbalance.is_finite() { return none }

    damping = caution * state.squared_imbalance.sqrt()
    steps = state.steps(network, valves, damping)
    moved = List.filled_by(steps.size, i => opened_by(steps[i], state.openings[i]))
    next = State.new(network, valves, moved, supply_c, root_head)
    if next.squared_surprise(steps, damping) < state.squared_imbalance / 2.0 {
      state = next
      caution /= 4.0
    } else {
      if state.worst_error <= nearly_settled_within { return state }
      caution = max(caution * 4.0, 0.25)
    }
  }

  none
}

// However large the relative step is, the valve stays between shut and wide open.
fn opened_by(step: F64, opening: F64) -> F64 {
  if step > 0.0 { min(opening * (1.0 + step), 1.0) } else { opening / (1.0 - step) }
}

fn Valve.new(substation: Substation, demand_kw: F64) -> Valve {
  adjustable_kw = if substation.throttles { demand_kw } else { 0.0 }
  root_head = substation.rated_head_m.sqrt()
  rating = substation.rated_cooling_k * root_head
  Valve {
    fixed: valve_conductance(substation, demand_kw - adjustable_kw),
    adjustable: adjustable_kw / (specific_heat_kj_per_kg_k * rating),
    return_c: substation.return_c,
    rating,
  }
}

// The opening that the valve's rule asks for.
fn Valve.opening_for(self, temperature_c: F64, root_head: F64) -> F64 {
  available = (temperature_c - @return_c) * root_head
  if available > @rating { @rating / available } else { 1.0 }
}

// The valve is wide open or has just the heat that it needs, and never has more of either. Fischer
// and Burmeister's function says that without the corner that a `min` has. It's above zero if the
// valve should open.
fn Valve.imbalance(self, opening: F64, temperature_c: F64, root_head: F64) -> Imbalance {
  [more_open, more_root_head, celsius] = Dual.variables([1.0, 1.0, temperature_c])
  room = 1.0 - opening * more_open

  // The share by which the water is too cold for this flow to carry the demand. It's counted from
  // absolute zero, so that more flow lowers it even if the water is below the return temperature.
  per_cooling_k = opening * root_head / @rating * more_open * more_root_head
  shortfall =
    (1.0 - (celsius - @return_c) * per_cooling_k) / (1.0 + (@return_c + 273.15) * per_cooling_k)

  // The root has no slope at zero.
  room + shortfall - (room * room + shortfall * shortfall + F64.smallest_normal()).sqrt()
}

fn State.new(
  network: Network,
  valves: [Valve],
  take openings: List<F64>,
  supply_c: F64,
  root_head: F64,
) -> State {
  require valves.size == openings.size == network.outlets.size

  claim result.fits(network)

  shared = split(
    network,
    List.filled_by(valves.size, i => valves[i].fixed + valves[i].adjustable * openings[i]),
  )

  var temperatures = List.filled(network.branches.size + 1, supply_c)
  var warmings = List.filled(network.branches.size, Warming { per_kelvin: 0.0, per_flow: 0.0 })
  for i, branch in network.branches {
    flow = shared.conductances[i + 1] * shared.root_heads[i + 1] * root_head
    decay = leak_kw_per_k(branch.pipe) / (specific_heat_kj_per_kg_k * flow)
    kept = (-decay).exp()
    above_ground = (temperatures[branch.from_node] - branch.pipe.ground_c) * kept
    temperatures[i + 1] = branch.pipe.ground_c + above_ground
    if kept > 0.0 {
      warmings[i] = Warming { per_kelvin: kept, per_flow: above_ground * decay }
    }
  }

  var imbalances = List.filled(valves.size, Imbalance { v: 0.0, d: [-1.0, 0.0, 0.0] })
  var squared_imbalance = 0.0, worst_error = 0.0
  for i, outlet in network.outlets {
    if valves[i].adjustable == 0.0 { continue }
    temperature_c = temperatures[outlet.node]
    root_head_left = shared.root_heads[outlet.node] * root_head
    imbalances[i] = valves[i].imbalance(openings[i], temperature_c, root_head_left)
    squared_imbalance += imbalances[i].v * imbalances[i].v
    error = openings[i] / valves[i].opening_for(temperature_c, root_head_left) - 1.0
    worst_error = max(worst_error, error.abs())
  }

  State { openings, imbalances, split: shared, warmings, squared_imbalance, worst_error }
}

fn State.fits(self, network: Network) -> Bool {
  @openings.size == network.outlets.size and @warmings.size == network.branches.size
}

// The relative change in each opening that would leave its imbalance at `damping` times that
// change, if everything were linear.
fn State.steps(self, network: Network, valves: [Valve], damping: F64) -> List<F64> {
  require @fits(network) and valves.size == network.outlets.size

  claim result.size == valves.size

  responses = @responses(network, valves, damping)
  shifts = @shifts(network, responses, Shift { root_head: 0.0, temperature_k: 0.0 })
  List.filled_by(valves.size, i => {
    opening_response(@imbalances[i], damping).to(shifts[network.outlets[i].node]).v
  })
}

// How far the imbalances are from what the steps that led here predicted.
fn State.squared_surprise(self, steps: [F64], damping: F64) -> F64 {
  require steps.size == @imbalances.size

  var total = 0.0
  for i, step in steps { total += (@imbalances[i].v - damping * step).powi(2) }
  total
}

// The response of the flow into each node, over the square root of the head there. It's worked out
// from the far ends toward the plant.
fn State.responses(self, network: Network, valves: [Valve], damping: F64) -> List<Response> {
  require @fits(network) and valves.size == network.outlets.size

  claim result.size == network.branches.size + 1

  var responses = List.filled(network.branches.size + 1, Response {})
  for i, outlet in network.outlets {
    passing = valves[i].adjustable * @openings[i]
    responses[outlet.node].per_root_head += valves[i].fixed + passing
    responses[outlet.node].add(opening_response(@imbalances[i], damping), passing)
  }

  for i, branch in reverse network.branches {
    flow = @flow_response(i, responses[i + 1])
    responses[branch.from_node].add(flow, @split.conductances[i + 1] * @split.shares[i])
  }

  responses
}

// The shift at each node. It's worked out from the plant toward the far ends.
fn State.shifts(self, network: Network, responses: [Response], at_plant: Shift) -> List<Shift> {
  require @fits(network) and responses.size == network.branches.size + 1

  claim result.size == responses.size

  var shifts = List.filled(responses.size, at_plant)
  for i, branch in network.branches {
    start = shifts[branch.from_node]
    flow = @flow_response(i, responses[i + 1]).to(start)
    shifts[i + 1] = Shift {
      root_head: start.root_head + friction_ratio(@split.shares[i]) * (start.root_head - flow),
      temperature_k: @warmings[i].per_kelvin * start.temperature_k + @warmings[i].per_flow * flow,
    }
  }

  shifts
}

// The relative change in a branch's flow, for a shift at its start. More flow leaves less head at
// its end and warmer water, and `beyond` says how the flow answers those.
fn State.flow_response(self, branch: Size, beyond: Response) -> Response {
  require branch < @warmings.size

  conductance = @split.conductances[branch + 1]
  if conductance < F64.smallest_normal() { return Response {} }

  friction = friction_ratio(@split.shares[branch])
  warming = @warmings[branch]
  scale =
    1.0 / (conductance + beyond.per_root_head * friction - beyond.per_kelvin * warming.per_flow)
  Response {
    step: beyond.step * scale,
    per_root_head: beyond.per_root_head * (1.0 + friction) * scale,
    per_kelvin: beyond.per_kelvin * warming.per_kelvin * scale,
  }
}

// The head that a pipe loses, over the head that's left at its end.
fn friction_ratio(share: F64) -> F64 { 1.0 / (share * share) - 1.0 }

// The relative change in a valve's opening.
fn opening_response(imbalance: Imbalance, damping: F64) -> Response {
  [per_opening, per_root_head, per_kelvin] = imbalance.d
  scale = 1.0 / (damping - per_opening)
  Response {
    step: imbalance.v * scale,
    per_root_head: per_root_head * scale,
    per_kelvin: per_kelvin * scale,
  }
}

fn Response.to(self, shift: Shift) -> Sloped {
  @step + @per_root_head * shift.root_head + @per_kelvin * shift.temperature_k
}

fn Response.add(edit self, other: Response, weight: F64) {
  @step += weight * other.step
  @per_root_head += weight * other.per_root_head
  @per_kelvin += weight * other.per_kelvin
}

// The state of a network in which some valves throttle.
//
// What one valve takes changes the head and the temperature that the others get, so the proportions
// of the flows depend on the setting. The unknowns are the valves' openings, from 0 (shut) to 1
// (wide open). Any openings give a state that obeys the pipes' physics, and Newton's method moves
// them until each valve obeys its own rule too.

part of physics

// The search ends once no valve's opening is off by more than this share.
const settled_within = 1e-11

// If rounding keeps it from getting that close, this will do.
const nearly_settled_within = 1e-8

// It usually takes about five rounds, and a few hundred for the oddest networks that were tried.
const max_rounds = 1000

// How many more corrections are tried before a state that's only nearly settled will do.
const polishing_rounds = 6

// Water that's this far below a return temperature, or further, only tells its valve to open. Any
// value leads to the same state, but one that's near a real cooling gets there soonest.
const far_too_cold_k = 60.0

// `value` is zero when a valve obeys its rule, and above zero if it should open. The slopes are
// over relative changes in the opening and in the head's square root, and over the temperature.
type Imbalance { value: F64, per_opening: F64, per_root_head: F64, per_kelvin: F64 }

// What some openings lead to.
type State {
  openings: List<F64>,
  imbalances: List<Imbalance>,
  split: Split,
  warmings: List<Warming>,
  squared_imbalance: F64,
  worst_error: F64,  // The largest share by which an opening is off.
} where openings.size == imbalances.size, warmings.size == split.shares.size

// How the temperature at a pipe's end changes with that at its start, and with a relative change in
// its flow.
type Warming { per_kelvin: F64, per_flow: F64 }

// A small change at a node. Those in the head's square root and in the flow into it are relative.
type Shift { root_head: F64 = 0.0, temperature_k: F64 = 0.0, inflow: F64 = 0.0 }

// How something changes with the valves' next correction alone, and with a shift at its node.
type Response { by_correction: F64 = 0.0, per_root_head: F64 = 0.0, per_kelvin: F64 = 0.0 }

// The relative changes that a round of Newton's method is expected to make in a valve's opening,
// and in the square root of its head.
type Correction { opening: F64, root_head: F64 }

// The square root of the head at each node, and the flow in each branch.
type Flows { root_heads: List<Sloped>, in_branches: List<Sloped> }
  where root_heads.size == in_branches.size + 1

// If the numbers are too extreme to find the state, every figure is NaN.
fn Load.throttled_outcome(self, supply_c: F64, head_m: F64) -> Outcome {
  claim result.arrivals.size == @network.outlets.size
  claim every i, arrival in result.arrivals {
    arrival.has_true_surplus(@demands_kw[i], @network.outlets[i].substation)
      and arrival.has_no_excess(@demands_kw[i], @network.outlets[i].substation)
  }

  [supply, head] = Dual.variables([supply_c, head_m])
  Flows { root_heads, in_branches } = @throttled_flows(supply_c, head_m)
  Cooling { temperatures, heat_loss_kw } = cool(@network, supply, i => in_branches[i])
  arrivals = List.filled_by(@network.outlets.size, i => {
    outlet = @network.outlets[i]
    throttled_arrival(
      outlet.substation,
      @demands_kw[i],
      temperatures[outlet.node],
      root_heads[outlet.node],
    )
  })

  var plant_flow: Sloped = 0.0
  for i, branch in @network.branches {
    if branch.from_node == 0 { plant_flow += in_branches[i] }
  }

  Outcome { arrivals, heat_loss_kw, lift_kw: gravity_m_per_s2 / 1000.0 * plant_flow * head }
}

// The flow is worked out from the temperature and head that are listed with it, so what the search
// left unsettled can't break the valve's rule.
fn throttled_arrival(
  substation: Substation,
  demand_kw: F64,
  temperature_c: Sloped,
  root_head: Sloped,
) -> Arrival {
  claim result.has_true_surplus(demand_kw, substation)
    and result.has_no_excess(demand_kw, substation)

  head_m = root_head * root_head
  wide_open = WideOpen.new(substation, demand_kw).intake(root_head)
  intake = if substation.throttles {
    throttled_intake(substation, demand_kw, temperature_c, head_m.v, wide_open)
  } else {
    wide_open
  }

  surplus_k = surplus_in_reserve(
    intake.surplus_k(substation, demand_kw, temperature_c),
    wide_open.surplus_k(substation, demand_kw, temperature_c),
  )

  Arrival.new(temperature_c, head_m, intake, surplus_k)
}

// A valve that throttles has next to no surplus, however much further it could open. So it's
// credited with what it would have wide open, which tells the search how far the head can fall. But
// only the water that it really passes decides whether its demand is met.
inline fn surplus_in_reserve(as_set_k: Sloped?, wide_open_k: Sloped?) -> Sloped? {
  if is_demand_met(as_set_k) and is_demand_met(wide_open_k) { wide_open_k } else { as_set_k }
}

fn Load.throttled_flows(self, supply_c: F64, head_m: F64) -> Flows {
  claim result.in_branches.size == @network.branches.size

  count = @network.branches.size
  valves =
    List.filled_by(@demands_kw.size, i => Valve.new(@network.outlets[i].substation, @demands_kw[i]))
  root_head = head_m.sqrt()
  state = settle(@network, valves, supply_c, root_head) else {
    unknown = Sloped { v: F64.nan(), d: [F64.nan(); 2] }
    return Flows {
      root_heads: List.filled(count + 1, unknown),
      in_branches: List.filled(count, unknown),
    }
  }

  // The slopes allow for how the valves would answer another setting.
  var responses = state.responses(@network, valves, 0.0)
  for edit response in responses { response.by_correction = 0.0 }
  hotter = state.shifts(@network, responses, Shift { temperature_k: 1.0 })
  higher = state.shifts(@network, responses, Shift { root_head: 0.5 / head_m })
  Flows {
    root_heads: List.filled_by(count + 1, node => {
      left = state.split.root_heads[node] * root_head
      left * Sloped { v: 1.0, d: [hotter[node].root_head, higher[node].root_head] }
    }),
    in_branches: List.filled_by(count, i => {
      flow = state.split.conductances[i + 1] * state.split.root_heads[i + 1] * root_head
      flow * Sloped { v: 1.0, d: [hotter[i + 1].inflow, higher[i + 1].inflow] }
    }),
  }
}

// Returns none if the numbers are too extreme.
//
// Newton's corrections alone can go round in circles, as valves flip between shut and wide open. So
// a correction that doesn't turn out as predicted is tried again with more damping, which moves the
// valves more nearly as slow, real ones would. That also gets past a valve whose water gets colder
// as it opens, in ground that's warmer than the water, where halving the correction doesn't.
fn settle(network: Network, valves: [Valve], supply_c: F64, root_head: F64) -> State? {
  require valves.size == network.outlets.size

  claim if result is some(state) { state.fits(network) }

  openings = valves.map(valve => 1.0 / max(valve.share_met(supply_c, root_head), 1.0))
  var state = State.new(network, valves, openings, supply_c, root_head), caution = 0.0
  for _ in 0..max_rounds {
    if state.worst_error <= settled_within { return state }
    if not state.squared_imbalance.is_finite() { return none }

    damping = caution * state.squared_imbalance.sqrt()
    corrections = state.corrections(network, valves, damping)
    next = State.new(network, valves, state.openings_after(corrections), supply_c, root_head)
    if next.squared_surprise(corrections, damping) < state.squared_imbalance / 2.0 {
      state = next
      caution /= 4.0
    } else {
      if state.worst_error <= nearly_settled_within {
        return polished(state, network, valves, supply_c, root_head)
      }

      caution = max(caution * 4.0, 0.25)
    }
  }

  none
}

// The least head leaves a valve on the point of opening wide, where its rule has a corner.
// Corrections don't turn out as predicted there, but a few more undamped ones still settle it.
fn polished(
  take start: State,
  network: Network,
  valves: [Valve],
  supply_c: F64,
  root_head: F64,
) -> State {
  require start.fits(network) and valves.size == network.outlets.size

  claim result.fits(network)

  var best = start, state = best
  for _ in 0..polishing_rounds {
    corrections = state.corrections(network, valves, 0.0)
    state = State.new(network, valves, state.openings_after(corrections), supply_c, root_head)
    if state.worst_error <= settled_within { return state }
    if state.worst_error < best.worst_error { best = state }
  }

  best
}

fn State.openings_after(self, corrections: [Correction]) -> List<F64> {
  require corrections.size == @openings.size

  claim result.size == corrections.size

  List.filled_by(corrections.size, i => opened_by(corrections[i], @openings[i]))
}

// The flow and the head change nearly linearly, and the opening doesn't, so it's worked out from
// them. However large the correction is, the valve stays between shut and wide open.
fn opened_by(correction: Correction, opening: F64) -> F64 {
  more_flow = correction.opening + correction.root_head
  head_factor = max(1.0 + 2.0 * correction.root_head, 0.01)
  min(
    opening * (1.0 + max(more_flow, 0.0)) / ((1.0 - min(more_flow, 0.0)) * head_factor.sqrt()),
    1.0,
  )
}

// By its rule, a valve has no room left to open or no shortfall, and neither is negative. Fischer
// and Burmeister's function says that without the corner that a `min` has.
fn Valve.imbalance(self, opening: F64, temperature_c: F64, root_head: F64) -> Imbalance {
  room = 1.0 - opening

  // The shortfall is scaled so that more flow lowers it, even if the water is somewhat too cold.
  cooling_k = max(temperature_c - @return_c, -far_too_cold_k)
  met_per_k = @capacity * root_head * opening
  scale = 1.0 / (1.0 + far_too_cold_k * met_per_k)
  shortfall = (1.0 - met_per_k * cooling_k) * scale

  // The length is kept from zero, where it has no slope.
  length = (room * room + shortfall * shortfall + F64.smallest_normal()).sqrt()
  (per_room, per_shortfall) = (1.0 - room / length, 1.0 - shortfall / length)
  per_cooling = -per_shortfall * met_per_k * scale
  per_flow = per_cooling * (cooling_k + far_too_cold_k) * scale
  Imbalance {
    value: room + shortfall - length,
    per_opening: per_flow - per_room * opening,
    per_root_head: per_flow,
    per_kelvin: if cooling_k > -far_too_cold_k { per_cooling } else { 0.0 },
  }
}

fn State.new(
  network: Network,
  valves: [Valve],
  take openings: List<F64>,
  supply_c: F64,
  root_head: F64,
) -> State {
  require valves.size == openings.size == network.outlets.size

  claim result.fits(network)

  shared = split(
    network,
    List.filled_by(valves.size, i => valves[i].fixed + valves[i].adjustable * openings[i]),
  )

  var temperatures = List.filled(network.branches.size + 1, supply_c)
  var warmings = List.filled(network.branches.size, Warming { per_kelvin: 0.0, per_flow: 0.0 })
  for i, branch in network.branches {
    flow = shared.conductances[i + 1] * shared.root_heads[i + 1] * root_head
    decay = leak_kw_per_k(branch.pipe) / (specific_heat_kj_per_kg_k * flow)
    kept = (-decay).exp()
    above_ground = (temperatures[branch.from_node] - branch.pipe.ground_c) * kept
    temperatures[i + 1] = branch.pipe.ground_c + above_ground
    if kept > 0.0 {
      warmings[i] = Warming { per_kelvin: kept, per_flow: above_ground * decay }
    }
  }

  var squared_imbalance = 0.0, worst_error = 0.0
  imbalances = List.filled_by(valves.size, i => {
    (valve, opening, node) = (valves[i], openings[i], network.outlets[i].node)
    if valve.adjustable == 0.0 {
      return Imbalance { value: 0.0, per_opening: -1.0, per_root_head: 0.0, per_kelvin: 0.0 }
    }

    root_head_left = shared.root_heads[node] * root_head
    error = opening * max(valve.share_met(temperatures[node], root_head_left), 1.0) - 1.0
    worst_error = max(worst_error, error.abs())
    imbalance = valve.imbalance(opening, temperatures[node], root_head_left)
    squared_imbalance += imbalance.value * imbalance.value
    imbalance
  })

  State { openings, imbalances, split: shared, warmings, squared_imbalance, worst_error }
}

fn State.fits(self, network: Network) -> Bool {
  @openings.size == network.outlets.size and @warmings.size == network.branches.size
}

// The corrections that would leave each imbalance at `damping` times its change of opening, if
// everything were linear.
fn State.corrections(self, network: Network, valves: [Valve], damping: F64) -> List<Correction> {
  require @fits(network) and valves.size == network.outlets.size

  claim result.size == valves.size

  shifts = @shifts(network, @responses(network, valves, damping), Shift {})
  List.filled_by(valves.size, i => {
    shift = shifts[network.outlets[i].node]
    Correction {
      opening: opening_response(@imbalances[i], damping).to(shift),
      root_head: shift.root_head,
    }
  })
}

// How far the imbalances are from what the corrections that led here predicted.
fn State.squared_surprise(self, corrections: [Correction], damping: F64) -> F64 {
  require corrections.size == @imbalances.size

  var total = 0.0
  for i, correction in corrections {
    total += (@imbalances[i].value - damping * correction.opening).powi(2)
  }

  total
}

// The relative change in each branch's flow, for a shift at its start. It's worked out from the far
// ends toward the plant.
fn State.responses(self, network: Network, valves: [Valve], damping: F64) -> List<Response> {
  require @fits(network) and valves.size == network.outlets.size

  claim result.size == network.branches.size

  // The change in what's drawn at each node and beyond it, over the square root of the head there.
  var drawn = List.filled(network.branches.size + 1, Response {})
  for i, outlet in network.outlets {
    passing = valves[i].adjustable * @openings[i]
    drawn[outlet.node].per_root_head += valves[i].fixed + passing
    drawn[outlet.node].add(opening_response(@imbalances[i], damping), passing)
  }

  var responses = List.filled(network.branches.size, Response {})
  for i, branch in reverse network.branches {
    conductance = @split.conductances[i + 1]
    if conductance < F64.smallest_normal() { continue }

    // More flow leaves less head and warmer water at the branch's end, and what's drawn answers
    // both.
    (beyond, warming, friction) = (drawn[i + 1], @warmings[i], friction_ratio(@split.shares[i]))
    scale =
      1.0 / (conductance + beyond.per_root_head * friction - beyond.per_kelvin * warming.per_flow)
    responses[i] = Response {
      by_correction: beyond.by_correction * scale,
      per_root_head: beyond.per_root_head * (1.0 + friction) * scale,
      per_kelvin: beyond.per_kelvin * warming.per_kelvin * scale,
    }

    drawn[branch.from_node].add(responses[i], conductance * @split.shares[i])
  }

  responses
}

// The shift at each node. It's worked out from the plant toward the far ends.
fn State.shifts(self, network: Network, responses: [Response], at_plant: Shift) -> List<Shift> {
  require @fits(network) and responses.size == network.branches.size

  claim result.size == responses.size + 1

  var shifts = List.filled(responses.size + 1, at_plant)
  for i, branch in network.branches {
    start = shifts[branch.from_node]
    inflow = responses[i].to(start)
    shifts[i + 1] = Shift {
      root_head: start.root_head + friction_ratio(@split.shares[i]) * (start.root_head - inflow),
      temperature_k: @warmings[i].per_kelvin * start.temperature_k + @warmings[i].per_flow * inflow,
      inflow,
    }
  }

  shifts
}

// The head that a pipe loses, over the head that's left at its end.
fn friction_ratio(share: F64) -> F64 { 1.0 / (share * share) - 1.0 }

// The relative change in a valve's opening.
fn opening_response(imbalance: Imbalance, damping: F64) -> Response {
  scale = 1.0 / (damping - imbalance.per_opening)
  Response {
    by_correction: imbalance.value * scale,
    per_root_head: imbalance.per_root_head * scale,
    per_kelvin: imbalance.per_kelvin * scale,
  }
}

fn Response.to(self, shift: Shift) -> F64 {
  @by_correction + @per_root_head * shift.root_head + @per_kelvin * shift.temperature_k
}

fn Response.add(edit self, other: Response, weight: F64) {
  @by_correction += weight * other.by_correction
  @per_root_head += weight * other.per_root_head
  @per_kelvin += weight * other.per_kelvin
}

// The flow that a pump head drives through the network, and how the water cools on its way.
//
// Every pipe and valve loses head with the square of its flow. So all flows grow with the square
// root of the pump head, and their proportions only have to be worked out once for each hour.
// That isn't so if a valve throttles, which throttling.stet deals with.

part throttling, valve

import math { pi }
import extra/dual { Dual }
import ./network { Network, Pipe, Substation }

const gravity_m_per_s2 = 9.81
const density_kg_per_m3 = 978.0  // Water at 70 °C.
const specific_heat_kj_per_kg_k = 4.19

// A number, with its slopes over the supply temperature and over the pump head.
pub type Sloped = Dual<F64, 2>

pub fn per_kelvin(x: Sloped) -> F64 { x.d[0] }

pub fn per_meter(x: Sloped) -> F64 { x.d[1] }

// The network under one hour's demands. The flows and heads are those that one meter of pump head
// gives, if no valve throttles.
pub type Load {
  pub readonly network: read Network,
  pub readonly demands_kw: List<F64>,
  pub readonly throttles: Bool,  // Whether any substation does.
  branch_flows: List<F64>,
  outlet_flows: List<WideOpen>,
  outlet_heads: List<F64>,
  plant_flow: F64,
}
  where demands_kw.size == outlet_flows.size == outlet_heads.size == network.outlets.size,
    branch_flows.size == network.branches.size
  // A list has room for an item for each node, so proofs know that `outcome` returns.
  claim @network.branches.size < 1 << 48
  claim @throttles == any outlet in @network.outlets { outlet.substation.throttles }

// What one substation receives.
pub data Arrival {
  temperature_c: Sloped,
  flow_kg_per_s: F64,  // Its valve's and its bypass's together.
  valve_flow_kg_per_s: F64,
  head_m: Sloped,  // The head across it.
  // How much warmer the water is than its valve's flow needs to carry the demand, with the valve
  // wide open. None if there's no demand. A bypass goes around the heat exchanger, so it's no help.
  surplus_k: Sloped?,
}

inline fn Arrival.new(
  temperature_c: Sloped,
  head_m: Sloped,
  intake: Intake,
  surplus_k: Sloped?,
) -> Arrival {
  Arrival {
    temperature_c,
    flow_kg_per_s: intake.whole,
    valve_flow_kg_per_s: intake.valve.v,
    head_m,
    surplus_k,
  }
}

pub fn Arrival.meets_demand(self) -> Bool { is_demand_met(@surplus_k) }

fn is_demand_met(surplus_k: Sloped?) -> Bool {
  if surplus_k is some(surplus) { surplus.v >= 0.0 } else { true }
}

// The part of the demand that its valve's flow doesn't carry. It's worked out from the cooling that
// the surplus is, so that rounding can't make the two disagree.
pub fn Arrival.unmet_heat_kw(self, demand_kw: F64, substation: Substation) -> F64 {
  claim if @has_true_surplus(demand_kw, substation) {
    is_consistent_unmet_heat(result, @temperature_c.v, @valve_flow_kg_per_s, demand_kw, substation)
  }

  if @meets_demand() { return 0.0 }
  cooling_k = @temperature_c.v - substation.return_c
  if cooling_k <= 0.0 { return demand_kw }
  needed_k = demand_kw / (specific_heat_kj_per_kg_k * @valve_flow_kg_per_s)
  demand_kw * (1.0 - cooling_k / needed_k)
}

// What a setting leads to. `lift_kw` is the power that the pump puts into the water.
pub data Outcome { arrivals: List<Arrival>, heat_loss_kw: Sloped, lift_kw: Sloped }

// The demands are in the order of the network's outlets.
pub fn Load.new(network: read Network, take demands_kw: List<F64>) -> Load {
  require demands_kw.size == network.outlets.size

  claim identical(result.network, network) and identical(result.demands_kw, old demands_kw)

  outlets =
    List.filled_by(demands_kw.size, i => WideOpen.new(network.outlets[i].substation, demands_kw[i]))

  Split { conductances, root_heads, .. } = split(network, outlets.map(outlet => outlet.whole))
  Load {
    network,
    demands_kw,
    throttles: network.outlets.any(outlet => outlet.substation.throttles),
    branch_flows: List.filled_by(
      network.branches.size,
      i => conductances[i + 1] * root_heads[i + 1],
    ),
    outlet_flows: List.filled_by(
      outlets.size,
      i => outlets[i].scaled(root_heads[network.outlets[i].node]),
    ),
    outlet_heads: network.outlets.map(outlet => root_heads[outlet.node] * root_heads[outlet.node]),
    plant_flow: conductances[0],
  }
}

// How one meter of pump head is used up. A conductance is a flow over the square root of the head
// that drives it.
type Split {
  conductances: List<F64>,  // At each node, that of everything there and beyond it.
  shares: List<F64>,  // The share of the head's square root that's left at the end of each branch.
  root_heads: List<F64>,  // The square root of the head at each node.
} where conductances.size == root_heads.size == shares.size + 1

// `outlets` has each substation's conductance.
fn split(network: Network, outlets: [F64]) -> Split {
  require outlets.size == network.outlets.size

  claim result.shares.size == network.branches.size

  var conductances = List.filled(network.branches.size + 1, 0.0)
  for i, outlet in network.outlets { conductances[outlet.node] += outlets[i] }

  var shares = List.filled(network.branches.size, 0.0)
  for i, branch in reverse network.branches {
    beyond = conductances[i + 1]
    shares[i] = share_left(branch.pipe, beyond)
    conductances[branch.from_node] += beyond * shares[i]
  }

  var root_heads: List<F64> = [1.0]
  root_heads.reserve(network.branches.size)
  for i, branch in network.branches { root_heads.push(root_heads[branch.from_node] * shares[i]) }

  Split { conductances, shares, root_heads }
}

// An overflow gives NaN, which reaches every total. A share of 0 would pass for a shut pipe.
fn share_left(pipe: Pipe, conductance_beyond: F64) -> F64 {
  head_ratio = 1.0 + resistance(pipe) * conductance_beyond * conductance_beyond
  if head_ratio.is_finite() { 1.0 / head_ratio.sqrt() } else { F64.nan() }
}

// The head that's lost over the square of the flow, by Darcy and Weisbach. It's doubled because the
// pump also has to drive the water back, through a return pipe of the same size.
fn resistance(pipe: Pipe) -> F64 {
  kg_per_m = density_kg_per_m3 * pi * pipe.diameter_m * pipe.diameter_m / 4.0
  velocity_heads = pipe.friction_factor * pipe.length_m / pipe.diameter_m
  2.0 * velocity_heads / (2.0 * gravity_m_per_s2 * kg_per_m * kg_per_m)
}

// Whether each substation is standing: no setting moves its water, because it has no demand and no
// bypass, and neither has any beyond it. The flows can't tell, since a tiny one rounds to zero.
pub fn Load.standing(self) -> List<Bool> {
  claim result.size == @network.outlets.size
  claim every i, stands in result { stands == @is_standing(i) }

  // Whether water is drawn at each node or beyond it.
  var draws = List.filled(@network.branches.size + 1, false)
  for i, outlet in @network.outlets {
    if @demands_kw[i] != 0.0 or outlet.substation.bypass_kg_per_s != 0.0 {
      draws[outlet.node] = true
    }
  }

  for i, branch in reverse @network.branches {
    invariant every node, is_drawn in draws {
      is_drawn
        == (@draws_at(node, @network.outlets.size) or any j in i..@network.branches.size {
          @network.branches[j].from_node == node and @draws_from(j + 1)
        })
    }

    if draws[i + 1] { draws[branch.from_node] = true }
  }

  @network.outlets.map(outlet => not draws[outlet.node])
}

pub fn Load.outcome(self, supply_c: F64, head_m: F64) -> Outcome {
  claim result.arrivals.size == @network.outlets.size

  // A substation only has a surplus if its valve's water can carry its own demand.
  claim every i, arrival in result.arrivals {
    arrival.has_true_surplus(@demands_kw[i], @network.outlets[i].substation)
  }

  claim every i, arrival in result.arrivals {
    arrival.has_no_excess(@demands_kw[i], @network.outlets[i].substation)
  }

  if @throttles { return @throttled_outcome(supply_c, head_m) }

  [supply, head] = Dual.variables([supply_c, head_m])
  root_head = head.sqrt()

  Cooling { temperatures, heat_loss_kw } = cool(@network, supply, i => @branch_flows[i] * root_head)
  arrivals = List.filled_by(@network.outlets.size, i => {
    outlet = @network.outlets[i]
    temperature_c = temperatures[outlet.node]
    across_m = Sloped { v: @outlet_heads[i] * head_m, d: [0.0, @outlet_heads[i]] }
    intake = @outlet_flows[i].intake(root_head)
    surplus_k = intake.surplus_k(outlet.substation, @demands_kw[i], temperature_c)
    Arrival.new(temperature_c, across_m, intake, surplus_k)
  })

  lift_kw = gravity_m_per_s2 / 1000.0 * @plant_flow * root_head * head
  Outcome { arrivals, heat_loss_kw, lift_kw }
}

// The temperature at each node, and what all the pipes lose.
type Cooling { temperatures: List<Sloped>, heat_loss_kw: Sloped }

inline fn cool(network: Network, supply: Sloped, flow_in_branch: fn(Size) -> Sloped) -> Cooling {
  var temperatures: List<Sloped> = [supply], heat_loss_kw: Sloped = 0.0
  temperatures.reserve(network.branches.size)
  for i, branch in network.branches {
    flow = flow_in_branch(i)
    inlet = temperatures[branch.from_node]
    drop = temperature_drop(branch.pipe, inlet, flow)
    temperatures.push(inlet - drop)
    heat_loss_kw += specific_heat_kj_per_kg_k * flow * drop
  }

  Cooling { temperatures, heat_loss_kw }
}

// Flowing water approaches the ground's temperature exponentially, and standing water has reached
// it.
inline fn temperature_drop(pipe: Pipe, inlet_c: Sloped, flow: Sloped) -> Sloped {
  above_ground = inlet_c - pipe.ground_c
  if flow.v == 0.0 { return above_ground }

  -above_ground * (-leak_kw_per_k(pipe) / (specific_heat_kj_per_kg_k * flow)).expm1()
}

fn leak_kw_per_k(pipe: Pipe) -> F64 { pipe.insulation_w_per_m_k * pipe.length_m / 1000.0 }

// The valve's water gives up the demand, at 4.19 kJ for each kg and kelvin, without getting colder
// than the substation can make it.
pub spec fn carries(
  temperature_c: F64,
  valve_flow_kg_per_s: F64,
  demand_kw: F64,
  substation: Substation,
) -> Bool {
  demand_kw == 0.0
    or temperature_c - substation.return_c - demand_kw / (4.19 * valve_flow_kg_per_s) >= 0.0
}

// No heat is unmet if the valve's water carries the demand. Otherwise the figure isn't negative,
// and is all of the demand if the water is no warmer than the return temperature.
pub spec fn is_consistent_unmet_heat(
  unmet_kw: F64,
  temperature_c: F64,
  valve_flow_kg_per_s: F64,
  demand_kw: F64,
  substation: Substation,
) -> Bool {
  if carries(temperature_c, valve_flow_kg_per_s, demand_kw, substation) { return unmet_kw == 0.0 }
  if temperature_c - substation.return_c <= 0.0 { return identical(unmet_kw, demand_kw) }
  not (unmet_kw < 0.0 < demand_kw)
}

// If the substation throttles, this is no more than its bypass's flow plus its needed flow, with a
// part in a trillion to spare. Water that's no warmer than the return temperature has no such flow.
pub spec fn is_no_more_than_needed(
  temperature_c: F64,
  flow_kg_per_s: F64,
  head_m: F64,
  demand_kw: F64,
  substation: Substation,
) -> Bool {
  if not substation.throttles { return true }
  bypass = substation.bypass_kg_per_s * (head_m / substation.rated_head_m).sqrt()
  if demand_kw == 0.0 { return not (flow_kg_per_s > bypass) }
  needed = demand_kw / (4.19 * (temperature_c - substation.return_c))
  not (temperature_c > substation.return_c and flow_kg_per_s > bypass + needed * 1.000000000001)
}

spec fn Arrival.has_true_surplus(self, demand_kw: F64, substation: Substation) -> Bool {
  (if @surplus_k is some(surplus) { surplus.v >= 0.0 } else { true })
    == carries(@temperature_c.v, @valve_flow_kg_per_s, demand_kw, substation)
}

pub spec fn Arrival.has_no_excess(self, demand_kw: F64, substation: Substation) -> Bool {
  is_no_more_than_needed(@temperature_c.v, @flow_kg_per_s, @head_m.v, demand_kw, substation)
}

// No water is drawn at this substation or beyond it.
pub spec fn Load.is_standing(self, i: Int) -> Bool {
  0 <= i < @network.outlets.size and not @draws_from(@network.outlets[i].node)
}

// Water is drawn at this node, or from the end of a branch that leaves it.
spec fn Load.draws_from(self, node: Int) -> Bool {
  decreases @network.branches.size - node

  @draws_at(node, @network.outlets.size) or any j in max(node, 0)..@network.branches.size {
    @network.branches[j].from_node == node and @draws_from(j + 1)
  }
}

// One of the first `count` substations is at this node, and has a demand or a bypass.
spec fn Load.draws_at(self, node: Int, count: Int) -> Bool {
  any i, outlet in @network.outlets {
    i < count
      and outlet.node == node
      and not (@demands_kw[i] == 0.0 and outlet.substation.bypass_kg_per_s == 0.0)
  }
}

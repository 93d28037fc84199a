// What a substation's valve and bypass pass, at a given temperature and head.

part of physics

// A valve passes this much of its needed flow, so that rounding can't leave its demand unmet.
const rounding_allowance = 1.000000000001

// The flows through a substation: its valve's, and the whole with its bypass's. Only the valve's
// carries the demand, so only that needs its slopes.
type Intake { valve: Sloped, whole: F64 }

// A float loses its digits below 2e-308, which could leave a trace of demand unmet. So such a valve
// flow is rounded up, if there's a bypass whose flow leaves room for that in the whole.
inline fn Intake.new(valve: Sloped, bypass: F64, substation: Substation, demand_kw: F64) -> Intake {
  least = min(F64.smallest_normal(), substation.bypass_kg_per_s)
  is_trace = demand_kw != 0.0 and valve.v < least
  Intake {
    valve: if is_trace { Sloped { ..valve, v: least } } else { valve },
    whole: valve.v + bypass,
  }
}

// A substation's conductances with its valve wide open: the valve's, and the whole with its
// bypass's.
type WideOpen { valve: F64, whole: F64 }

// At the rated head, a wide open valve passes what meets the demand with the rated cooling.
inline fn WideOpen.new(substation: Substation, demand_kw: F64) -> WideOpen {
  valve_flow = demand_kw / (specific_heat_kj_per_kg_k * substation.rated_cooling_k)
  rated = Intake.new(
    Sloped { v: valve_flow, d: [0.0, 0.0] },
    substation.bypass_kg_per_s,
    substation,
    demand_kw,
  )
  root_head = substation.rated_head_m.sqrt()
  WideOpen { valve: rated.valve.v / root_head, whole: rated.whole / root_head }
}

// The conductances as seen from the plant, if this share of its head's square root is left.
fn WideOpen.scaled(self, share: F64) -> WideOpen {
  WideOpen { valve: @valve * share, whole: @whole * share }
}

inline fn WideOpen.intake(self, root_head: Sloped) -> Intake {
  Intake { valve: @valve * root_head, whole: @whole * root_head.v }
}

// These are README.md's three rules for a throttling valve.
inline fn throttled_intake(
  substation: Substation,
  demand_kw: F64,
  temperature_c: Sloped,
  head_m: F64,
  wide_open: Intake,
) -> Intake {
  // 1. The valve passes the needed flow. If no flow would do, it's wide open.
  valve = needed_flow(substation, demand_kw, temperature_c) else return wide_open

  // 2. The bypass never throttles.
  bypass = substation.bypass_kg_per_s * (head_m / substation.rated_head_m).sqrt()

  // 3. The valve passes no more than it does wide open.
  Intake.new(valve, bypass, substation, demand_kw).at_most(wide_open)
}

// The flow that carries the demand by cooling to the return temperature. Returns none if there's a
// demand, and the water is no warmer than that.
inline fn needed_flow(substation: Substation, demand_kw: F64, temperature_c: Sloped) -> Sloped? {
  if demand_kw == 0.0 {
    Sloped { v: 0.0, d: [0.0, 0.0] }
  } else if temperature_c.v > substation.return_c {
    cooling_k = temperature_c - substation.return_c
    demand_kw / (specific_heat_kj_per_kg_k * cooling_k) * rounding_allowance
  } else {
    none
  }
}

// Each flow is compared by itself, since a small valve's is lost in a sum with its bypass's.
//
// This isn't `min`. If extreme numbers make either side NaN, the comparison fails and the limit is
// taken, so the substation gets what one that doesn't throttle would.
inline fn Intake.at_most(self, limit: Intake) -> Intake {
  Intake {
    valve: if @valve.v < limit.valve.v { @valve } else { limit.valve },
    whole: if @whole < limit.whole { @whole } else { limit.whole },
  }
}

// How much warmer the water is than the valve's flow needs to carry the demand. Returns none if
// there's no demand.
inline fn Intake.surplus_k(
  self,
  substation: Substation,
  demand_kw: F64,
  temperature_c: Sloped,
) -> Sloped? {
  if demand_kw == 0.0 { return none }
  temperature_c - substation.return_c - demand_kw / (specific_heat_kj_per_kg_k * @valve)
}

// A substation as the search for the network's state sees it. Its wide open conductance is split
// into what never throttles and what can.
type Valve {
  fixed: F64,
  adjustable: F64,
  return_c: F64,
  // The share of its demand that it meets wide open, for each kelvin of cooling at one meter of
  // head.
  capacity: F64,
}

fn Valve.new(substation: Substation, demand_kw: F64) -> Valve {
  adjustable_kw = if substation.throttles { demand_kw } else { 0.0 }
  capacity = 1.0 / (substation.rated_cooling_k * substation.rated_head_m.sqrt())
  Valve {
    fixed: WideOpen.new(substation, demand_kw - adjustable_kw).whole,
    // This is WideOpen's `valve`, but that rounds differently, which would change some plans.
    adjustable: adjustable_kw / specific_heat_kj_per_kg_k * capacity,
    return_c: substation.return_c,
    capacity,
  }
}

// The share of its demand that the valve would meet wide open.
fn Valve.share_met(self, temperature_c: F64, root_head: F64) -> F64 {
  @capacity * root_head * (temperature_c - @return_c)
}

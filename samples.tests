// Random towns, hours and limits, for other tests to plan.
import random
import ./limits { Degrees, Limits }
import ./network { Network, Pipe, Substation }
import ./supply_tuner { Plan, plan }

// An ordinary pipe, named for its ends.
pub fn pipe(from: Str, to: Str, length_m: F64 = 500.0, diameter_m: F64 = 0.08) -> Pipe {
  Pipe {
    name: "{from}-{to}",
    from,
    to,
    length_m,
    diameter_m,
    insulation_w_per_m_k: 0.3,
    ground_c: 8.0,
  }
}

// A network as its caller describes it, with each substation's demand in a typical hour.
pub data Town { pipes: List<Pipe>, substations: List<Substation>, demands_kw: List<F64> }

pub fn Town.network(self) -> Network { Network.new("plant", @pipes, @substations) }

pub fn between(edit rng: random.Rng, low: F64, high: F64) -> F64 {
  low + (high - low) * rng.float()
}

// Any power of ten in the range is as likely as another.
pub fn spread(edit rng: random.Rng, low: F64, high: F64) -> F64 {
  low * (high / low).pow(rng.float())
}

// Makes a tree of a few pipes, which may have dead ends, idle substations and some partway along.
// If it `throttles`, its first valve and most of the others do.
pub fn random_town(edit rng: random.Rng, throttles: Bool = false) -> Town {
  var town = Town { pipes: [], substations: [], demands_kw: [] }, places: List<Text> = ["plant"]
  for i in 0..1 + rng.below(6) {
    name = "s{i}"
    from = places[rng.below(places.size)]
    town.pipes.push(Pipe {
      ..pipe(from, name, between(edit rng, 50.0, 900.0), between(edit rng, 0.05, 0.15)),
      insulation_w_per_m_k: between(edit rng, 0.1, 0.6),
      ground_c: between(edit rng, -2.0, 15.0),
      friction_factor: between(edit rng, 0.015, 0.04),
    })

    places.push(name)
    if i > 0 and rng.below(4) == 0 { continue }
    is_idle = rng.below(8) == 0
    town.demands_kw.push(if is_idle { 0.0 } else { between(edit rng, 20.0, 400.0) })
    town.substations.push(Substation {
      name,
      rated_head_m: between(edit rng, 3.0, 10.0),
      rated_cooling_k: between(edit rng, 20.0, 40.0),
      return_c: between(edit rng, 25.0, 50.0),
      bypass_kg_per_s: if is_idle or rng.below(2) == 0 {
        between(edit rng, 0.05, 0.3)
      } else {
        0.0
      },
      throttles: throttles and (i == 0 or rng.below(4) > 0),
    })
  }

  rng.shuffle(edit town.pipes)
  town
}

// The same town with about a third of its substations needing nothing.
pub fn Town.partly_shut(self, edit rng: random.Rng) -> Town {
  Town { ..self, demands_kw: @demands_kw.map(kw => if rng.below(3) == 0 { 0.0 } else { kw }) }
}

// The water has to arrive at 65 °C.
pub const usual_limits = Limits {
  hygiene_minimum_c: 60,
  margin_k: 5,
  min_supply_c: 65,
  max_supply_c: 110,
  ramp_k_per_hour: 3,
  previous_supply_c: none,
  min_head_m: 2.0,
  max_head_m: 60.0,
}

// The same town in each hour, with other demands. The test runs with and without throttling valves.
pub fn random_hours(edit rng: random.Rng, count: Size) -> List<Town> {
  town = random_town(edit rng, throttles: each(false, true))
  List.filled_by(count, _ => {
    level = [0.0, 0.1, 0.3, 0.5, 1.0, 1.0, 2.0, 6.0][rng.below(8)]
    demands_kw = town.demands_kw.map(kw => kw * level * between(edit rng, 0.8, 1.2))
    busy = Town { ..town, demands_kw }
    if rng.below(3) == 0 { busy.partly_shut(edit rng) } else { busy }
  })
}

// The temperatures are whole degrees.
pub fn random_limits(edit rng: random.Rng) -> Limits {
  Limits {
    ..usual_limits,
    margin_k: Degrees(rng.below(6)),
    min_supply_c: Degrees(60 + rng.below(15)),
    max_supply_c: Degrees(74 + rng.below(30)),
    ramp_k_per_hour: Degrees(rng.below(6)),
    previous_supply_c: if rng.below(2) == 0 { Degrees(55 + rng.below(55)) } else { none },
    min_head_m: F64(rng.below(4)) * 5.0,
    max_head_m: between(edit rng, 15.0, 90.0),
    pump_efficiency: between(edit rng, 0.2, 1.0),
  }
}

const coarse_steps: List<Degrees> = [0.25, 0.3, 0.5, 0.7, 1, 2.5, 5]

// Gives the plant a step. The other temperatures are nudged, so that they often don't fit it, and
// the maximum is raised if need be to leave room for a multiple.
pub fn with_a_step(edit rng: random.Rng, limits: Limits) -> Limits {
  supply_step_k = coarse_steps[rng.below(coarse_steps.size)]
  [lower, higher, faster, warmer] =
    [0; 4].map(_ => Degrees.units(rng.below(2) * rng.below(100))) else panic("there are four")
  Limits {
    ..limits,
    min_supply_c: limits.min_supply_c - lower,
    max_supply_c: max(limits.max_supply_c, limits.min_supply_c + supply_step_k) + higher,
    ramp_k_per_hour: limits.ramp_k_per_hour + faster,
    previous_supply_c: limits.previous_supply_c.map(previous => previous + warmer),
    supply_step_k,
  }
}

pub fn with_and_without_a_step(edit rng: random.Rng, limits: Limits) -> Limits {
  if each(false, true) { with_a_step(edit rng, limits) } else { limits }
}

// Up to 24 hours and their limits, with and without throttling valves and a supply step.
pub fn random_day(seed: u32) -> (List<Town>, Limits) {
  var rng = random.new(seed)
  hours = random_hours(edit rng, 1 + rng.below(24))
  limits = Limits { ..random_limits(edit rng), ramp_k_per_hour: Degrees.units(rng.below(600)) }
  (hours, with_and_without_a_step(edit rng, limits))
}

pub fn plan_of(hours: [Town], limits: Limits) -> Plan {
  plan(hours[0].network(), limits, hours.size, (name, hour) => {
    i = hours[hour].substations.find_where(each => each.name == name) else panic("no such name")
    hours[hour].demands_kw[i]
  })
}

// Plans a day for a city of 5,000 pipes, a month for a village, and an hour for a very deep tree.
// Then it plans the city and the village again, with hours that need a fallback. Last, it plans
// for valves that throttle, for a plant that takes its supply in steps, and with a huge maximum
// head.
import random
import supply_tuner { Degrees, Limits, Network, Pipe, Substation }

const limits = Limits {
  hygiene_minimum_c: 60,
  margin_k: 3,
  min_supply_c: 65,
  max_supply_c: 115,
  ramp_k_per_hour: 2,
  previous_supply_c: 90,
  min_head_m: 5.0,
  max_head_m: 120.0,
}

// Place i is fed from place i / fan_out, by a pipe that's sized for the substations beyond it.
fn tree(
  pipe_count: Int,
  fan_out: Int,
  length_m: F64,
  bypass_kg_per_s: F64 = 0.02,
  throttles: Bool = false,
) -> Network {
  var pipes = List<Pipe>(), substations = List<Substation>(), rng = random.new(1)
  var beyond = List.filled(pipe_count + 1, 1.0)
  for i in reverse 1..=pipe_count {
    feeder = (i - 1) / fan_out
    beyond[feeder] += beyond[i]
    substations.push(Substation { name: "{i}", bypass_kg_per_s, throttles })
    pipes.push(Pipe {
      name: "pipe {i}",
      from: "{feeder}",
      to: "{i}",
      length_m: length_m * (0.5 + rng.float()),
      diameter_m: 0.035 * beyond[i].pow(0.42),
      insulation_w_per_m_k: 0.3,
      ground_c: 6.0,
    })
  }

  Network.new("0", pipes, substations)
}

fn demand_kw(substation: Str, hour: Size) -> F64 {
  season = 1.0 + 0.6 * (F64(hour) / 1394.0).cos()
  season * (50.0 + 30.0 * (F64(hour + substation.size) / 3.82).sin())
}

fn check(title: Str, network: Network, hour_count: Size, should_cool: Bool = true) {
  started = Clock.monotonic()
  made = supply_tuner.plan(network, limits, hour_count, demand_kw)
  Console.print("{title}: {Clock.monotonic() - started}, {made.heat_loss_kwh.to_fixed(0)} kWh lost")

  for at, hour in made.hours {
    :planned(planned) = hour else panic("{title}: an hour was reported")
    if planned.deliveries.any(each => each.temperature_c < 63.0) { panic("{title}: too cold") }
    for each in planned.deliveries {
      heat_kw = each.valve_flow_kg_per_s * 4.19 * (each.temperature_c - 35.0)
      if heat_kw < demand_kw(each.substation, at) { panic("{title}: a valve is short of heat") }
    }
  }

  cooled = made.hours.any(hour => hour is :planned(planned) and planned.supply_c < 90)
  if should_cool and not cooled { panic("{title}: the supply was never lowered") }
  if cooled and not should_cool { panic("{title}: the supply was lowered at a loss") }
}

// The shops, whose names end in 7, shut at night. At 20:00 each day, one place needs far too much.
fn troubled_demand_kw(substation: Str, hour: Size) -> F64 {
  if hour % 24 < 14 and substation.ends_with("7") { return 0.0 }
  if hour % 24 == 20 and substation == "30" { return 5e6 }
  demand_kw(substation, hour)
}

fn check_fallbacks(title: Str, network: Network, hour_count: Size) {
  started = Clock.monotonic()
  made = supply_tuner.plan(network, limits, hour_count, troubled_demand_kw)
  Console.print("{title}, with fallbacks: {Clock.monotonic() - started}")

  for hour, verdict in made.hours {
    if hour % 24 >= 14 and hour % 24 != 20 {
      if verdict is not :planned(_) { panic("{title}: hour {hour} was reported") }
      continue
    }

    :reported(_, some(fallback)) = verdict else panic("{title}: hour {hour} has no fallback")
    if hour % 24 == 20 {
      if fallback.supply_c != 115 or fallback.head_m != 120.0 {
        panic("{title}: not the best effort")
      }

      if not fallback.deliveries.any(each => each.substation == "30" and each.unmet_heat_kw > 4e6) {
        panic("{title}: the unmet heat isn't listed")
      }
    } else {
      if fallback.deliveries.any(
        each => each.margin_k < 0.0 and not each.substation.ends_with("7")
      ) {
        panic("{title}: a fallback is too cold")
      }

      if fallback.supply_c == 115 { panic("{title}: a fallback wasn't tuned") }
    }
  }
}

// No limit is a multiple of this step, and nor is the ramp or the previous supply.
fn check_steps(title: Str, network: Network, hour_count: Size) {
  step: Degrees = 0.7
  started = Clock.monotonic()
  made = supply_tuner.plan(
    network,
    Limits { ..limits, supply_step_k: step },
    hour_count,
    troubled_demand_kw,
  )
  Console.print("{title}, in steps: {Clock.monotonic() - started}")

  var last_c: Degrees = 90
  for hour, verdict in made.hours {
    supply_c = match verdict {
      :planned(planned) => planned.supply_c
      :reported(_, found) => found?.supply_c else panic("{title}: hour {hour} has no fallback")
    }

    if supply_c % step != 0 { panic("{title}: hour {hour} is between two steps") }
    if (supply_c - last_c).abs() > 2 { panic("{title}: hour {hour} breaks the ramp") }
    if hour % 24 == 20 and supply_c != 114.8 { panic("{title}: not the best effort") }
    last_c = supply_c
  }
}

fn check_huge_maximum(title: Str, network: Network, hour_count: Size) {
  started = Clock.monotonic()
  unlimited = Limits { ..limits, min_head_m: 0.0, max_head_m: 1e99 }
  made = supply_tuner.plan(network, unlimited, hour_count, demand_kw)
  Console.print("{title}, with a huge maximum: {Clock.monotonic() - started}")

  if not made.hours.all(hour => hour is :planned(planned) and planned.head_m < limits.max_head_m) {
    panic("{title}: an hour has no plan, or an absurd head")
  }
}

fn main() {
  check("a city's day", tree(5_000, 3, 150.0), 24)
  check("a village's month", tree(30, 2, 150.0), 744)
  check("a chain's hour", tree(100_000, 1, 0.001), 1)
  check_fallbacks("a city's day", tree(5_000, 3, 150.0, bypass_kg_per_s: 0.0), 24)
  check_fallbacks("a village's month", tree(30, 2, 150.0, bypass_kg_per_s: 0.0), 744)

  check("a throttling town's day", tree(2_000, 3, 150.0, throttles: true), 24)
  town = tree(2_000, 3, 150.0, bypass_kg_per_s: 0.0, throttles: true)
  check_fallbacks("a throttling town's day", town, 24)

  // Pumping costs these chains more than heat loss does, and hotter water lets their valves close.
  check("a throttling street's day", tree(2_000, 1, 3.0, throttles: true), 24, should_cool: false)
  check(
    "a throttling chain's hour",
    tree(100_000, 1, 0.001, throttles: true),
    1,
    should_cool: false,
  )

  check_steps("a city's day", tree(5_000, 3, 150.0, bypass_kg_per_s: 0.0), 24)
  check_steps("a village's month", tree(30, 2, 150.0, bypass_kg_per_s: 0.0), 744)
  check_steps("a throttling town's day", town, 24)

  check_huge_maximum("a throttling town's night", tree(2_000, 3, 150.0, throttles: true), 6)
}

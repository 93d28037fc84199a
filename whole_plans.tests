// What random plans say about each hour, judged by the plain model in reference.tests.
import random
import ./readings { Setting, setting_of }
import ./reference {
  Received, best_effort_c, can_ramp_to, grid, is_near, least_cost_kw, most_heat_kw, multiples,
  predict, served, serves, unmet_heat_kw, without_the_standing,
}
import ./samples {
  Town, plan_of, random_day, random_hours, random_limits, random_town, usual_limits,
  with_and_without_a_step,
}
import ./supply_tuner { Delivery, Limits }

fn expect_figures_as_predicted(setting: Setting, town: Town, limits: Limits) {
  expected = predict(town, F64(setting.supply_c), setting.head_m)
  expect is_near(setting.heat_loss_kwh, expected.heat_loss_kw)
  expect is_near(setting.pumping_kwh * limits.pump_efficiency, expected.lift_kw)
  expect setting.deliveries.map(each => each.substation) == town.substations.map(each => each.name)
  for i, listed in setting.deliveries {
    expect_delivery_as_predicted(listed, expected.received[i], town, i, limits)
  }
}

// `i` is the substation's position in the town.
fn expect_delivery_as_predicted(
  listed: Delivery,
  expected: Received,
  town: Town,
  i: Int,
  limits: Limits,
) {
  expect is_near(listed.temperature_c, expected.temperature_c)
  expect is_near(listed.flow_kg_per_s, expected.flow_kg_per_s)
  expect is_near(listed.valve_flow_kg_per_s, expected.valve_flow_kg_per_s)
  expect is_near(listed.head_m, expected.head_m)
  expect is_near(listed.margin_k, listed.temperature_c - 60.0 - F64(limits.margin_k))

  // Unmet heat is a difference, so its error is a share of the demand, however little is left.
  expect (listed.unmet_heat_kw - unmet_heat_kw(town, i, expected)).abs()
    <= 1e-9 * town.demands_kw[i]
}

test "by the plain model, every planned hour keeps every limit and is as described" (seed: u32) {
  expect_planned_hours_as_described(seed)
}

// Friction magnifies what's left unsettled in these towns' heads.
test "a valve that's on the point of opening wide is settled as closely as any other" {
  expect_planned_hours_as_described(each(693, 5927, 59491))
}

fn expect_planned_hours_as_described(seed: u32) {
  (hours, limits) = random_day(seed)
  made = plan_of(hours, limits)
  expect made.hours.size == hours.size

  var last_supply_c = limits.previous_supply_c, last_hour = -1
  for hour, town in hours {
    if made.hours[hour] is not :planned(_) { continue }
    setting = setting_of(made.hours[hour]) else panic("a planned hour has one")
    expect limits.min_supply_c <= setting.supply_c <= limits.max_supply_c
    expect setting.supply_c % limits.supply_step_k == 0
    expect limits.min_head_m <= setting.head_m <= limits.max_head_m
    expect serves(town, limits, F64(setting.supply_c), setting.head_m, tolerance: 1e-9)
    if last_supply_c is some(last) {
      expect (setting.supply_c - last).abs() <= limits.ramp_k_per_hour * (hour - last_hour)
    }

    (last_supply_c, last_hour) = (setting.supply_c, hour)
    expect setting.deliveries.all(each => each.unmet_heat_kw == 0.0)
    expect_figures_as_predicted(setting, town, limits)
  }
}

test "by the plain model, a fallback is the best effort or serves all that it would" (seed: u32) {
  (hours, limits) = random_day(seed)
  for hour, verdict in plan_of(hours, limits).hours {
    if verdict is :planned(_) { continue }
    found = setting_of(verdict)
    expect (found is none) == (best_effort_c(limits, hour) is none)
    (fallback, best_c) = (found else continue, best_effort_c(limits, hour) else continue)
    town = hours[hour]
    supply_c = F64(fallback.supply_c)

    now_served = served(town, limits, supply_c, fallback.head_m, tolerance: 1e-9)
    for i, could_be in served(town, limits, F64(best_c), limits.max_head_m) {
      if could_be { expect now_served[i] }
    }

    rest = without_the_standing(town)
    cost = fallback.heat_loss_kwh + fallback.pumping_kwh
    if not serves(rest, limits, F64(best_c), limits.max_head_m) {
      expect fallback.supply_c == best_c and fallback.head_m == limits.max_head_m
    } else if rest.substations.is_empty() {
      expect fallback.head_m == limits.min_head_m and cost == 0.0
    } else {
      expect least_cost_kw(rest, limits, supply_c) is some(least) and is_near(cost, least, 1e-6)
    }

    expect_figures_as_predicted(fallback, town, limits)
  }
}

test "an operator who does as README.md says never breaks the ramp, or a limit once inside" (
  seed: u32,
) {
  (hours, limits) = random_day(seed)
  ramp_k = limits.ramp_k_per_hour
  var last_c = limits.previous_supply_c
  made = plan_of(hours, limits)
  for verdict in made.hours {
    Setting { supply_c, head_m, .. } = setting_of(verdict) else {
      last = last_c else panic("a plan that can start anywhere has every setting")
      if ramp_k < limits.supply_step_k {
        expect made.hours.all(hour => hour is :reported(_, none))
        return
      }

      next_c = multiples(limits, last - ramp_k, last + ramp_k)
          .min_by(celsius => max(limits.min_supply_c - celsius, celsius - limits.max_supply_c))
        else panic("a ramp of a step or more reaches a multiple")
      expect max(last, next_c) < limits.min_supply_c or min(last, next_c) > limits.max_supply_c
      last_c = next_c
      continue
    }

    expect limits.min_supply_c <= supply_c <= limits.max_supply_c
    expect supply_c % limits.supply_step_k == 0
    expect limits.min_head_m <= head_m <= limits.max_head_m
    if last_c is some(last) { expect (supply_c - last).abs() <= ramp_k }
    last_c = supply_c
  }
}

test "a substation binds just when slightly colder water would fail it" (seed: u32) {
  var rng = random.new(seed)
  town = random_town(edit rng, throttles: each(false, true))
  limits = with_and_without_a_step(edit rng, usual_limits)
  :planned(planned) = plan_of([town], limits).hours[0] else return
  for i, received in predict(town, F64(planned.supply_c), planned.head_m).received {
    substation = town.substations[i]
    colder_c = received.temperature_c - 0.05
    heat_kw = most_heat_kw(town, i, colder_c, received.head_m)
    needs =
      planned.binding.filter(each => each.substation == substation.name).map(each => each.need)
    expect needs.has(:hygiene) == (colder_c < 65.0)
    expect needs.has(:demand) == (heat_kw < town.demands_kw[i])
  }

  // With no ramp or step to hold it up, only a substation can have stopped the descent.
  if limits == usual_limits { expect not planned.binding.is_empty() }
}

test "no setting within reach would serve a reported hour" (seed: u32) {
  var rng = random.new(seed)
  hours = random_hours(edit rng, 4)
  limits = with_and_without_a_step(edit rng, random_limits(edit rng))
  for hour, verdict in plan_of(hours, limits).hours {
    :reported(report, _) = verdict else continue
    var could_serve = false
    for supply_c in grid(limits, limits.min_supply_c, limits.max_supply_c) {
      heads = [limits.min_head_m, (limits.min_head_m + limits.max_head_m) / 2.0, limits.max_head_m]
      if not heads.any(head_m => serves(hours[hour], limits, F64(supply_c), head_m)) { continue }
      could_serve = true
      expect not can_ramp_to(limits, supply_c, hour)
    }

    expect could_serve == (report is :ramp_too_slow)
  }
}

test "a report lists those that the plain model leaves short at the highest setting" (seed: u32) {
  var rng = random.new(seed)
  hours = random_hours(edit rng, 12)
  limits = with_and_without_a_step(edit rng, random_limits(edit rng))
  highest_c = multiples(limits, limits.min_supply_c, limits.max_supply_c).last()
    else panic("the plant has a setting")
  required_c = 60.0 + F64(limits.margin_k)
  for hour, verdict in plan_of(hours, limits).hours {
    :reported(report, _) = verdict else continue
    town = hours[hour]
    received = predict(town, F64(highest_c), limits.max_head_m).received
    everyone = List.filled_by(received.size, i => i)
    cold = everyone.filter(i => received[i].temperature_c < required_c)
    starved = everyone.filter(i => {
      most_heat_kw(town, i, received[i].temperature_c, received[i].head_m) < town.demands_kw[i]
    })

    expect (report is :too_cold(_)) == not cold.is_empty()
    expect (report is :ramp_too_slow) == (cold.is_empty() and starved.is_empty())
    (:too_cold(listed) | :demand_unmet(listed)) = report else continue
    short = if cold.is_empty() { starved } else { cold }
    expect listed.map(each => each.substation) == short.map(i => town.substations[i].name)
    for at, i in short {
      expect_delivery_as_predicted(listed[at], received[i], town, i, limits)
      expect is_near(listed[at].margin_k, received[i].temperature_c - required_c)
    }
  }
}

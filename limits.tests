import ./samples { usual_limits }

test "an impossible limit is named" {
  (field, changed) = each(
    ("hygiene_minimum_c", Limits { ..usual_limits, hygiene_minimum_c: -1 }),
    ("margin_k", Limits { ..usual_limits, margin_k: -0.01 }),
    ("margin_k", Limits { ..usual_limits, margin_k: Degrees.units(Int.max_value()) }),
    ("min_supply_c", Limits { ..usual_limits, min_supply_c: -1 }),
    ("max_supply_c", Limits { ..usual_limits, max_supply_c: 64.99 }),
    ("max_supply_c", Limits { ..usual_limits, max_supply_c: 383.15 }),
    ("ramp_k_per_hour", Limits { ..usual_limits, ramp_k_per_hour: -0.01 }),
    ("previous_supply_c", Limits { ..usual_limits, previous_supply_c: -5 }),
    ("min_head_m", Limits { ..usual_limits, min_head_m: -1.0 }),
    ("min_head_m", Limits { ..usual_limits, min_head_m: 0.0 / 0.0 }),
    ("max_head_m", Limits { ..usual_limits, max_head_m: 1.0 }),
    ("max_head_m", Limits { ..usual_limits, max_head_m: F64.infinity() }),
    ("pump_efficiency", Limits { ..usual_limits, pump_efficiency: 0.0 }),
    ("pump_efficiency", Limits { ..usual_limits, pump_efficiency: 70.0 }),
    ("supply_step_k", Limits { ..usual_limits, supply_step_k: 0 }),
    ("supply_step_k", Limits { ..usual_limits, supply_step_k: -0.01 }),
    ("supply_step_k", Limits { ..usual_limits, supply_step_k: 60 }),
    ("supply_step_k", Limits { ..usual_limits, supply_step_k: Degrees.units(Int.max_value()) }),
  )

  expect changed.bad_field() == field
}

test "a plant may have just one setting, no ramp and no margin" {
  fixed = Limits {
    ..usual_limits,
    max_supply_c: 65,
    max_head_m: 2.0,
    ramp_k_per_hour: 0,
    margin_k: 0,
  }

  expect fixed.bad_field() is none
}

test "a step will do if just one of its multiples is within the plant's limits" {
  limits = Limits { ..usual_limits, supply_step_k: each(Degrees(55), Degrees(65), Degrees(110)) }
  expect limits.bad_field() is none
}

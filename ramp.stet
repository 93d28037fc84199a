// Schedules of supply temperatures, one for each hour, that keep to the ramp.

import ./limits { Degrees, Limits }

// Heads for the plant's maximum as fast as the ramp allows, and stays there. Hotter water never
// serves worse, so this one schedule serves every hour that any schedule could.
pub fn hottest_schedule(limits: Limits, hour_count: Size) -> List<Degrees> {
  ramp = limits.ramp_k_per_hour
  var schedule = List<Degrees>(), supply_c = limits.previous_supply_c else limits.max_supply_c
  for _ in 0..hour_count {
    supply_c += (limits.max_supply_c - supply_c).clamp(-ramp, ramp)
    schedule.push(supply_c)
  }

  schedule
}

// What a plan has to respect.

// A temperature, or a difference of two, in hundredths of a degree Celsius. It's exact so that
// rounding can't take a plan past a limit or a ramp.
pub type Degrees = Decimal(2)

// The least by which two temperatures can differ, and so the smallest step that a plant can have.
pub const finest_step_k: Degrees = 0.01

pub data Limits {
  hygiene_minimum_c: Degrees,
  margin_k: Degrees,  // Every substation gets water at least this far above the hygiene minimum.
  min_supply_c: Degrees,
  max_supply_c: Degrees,
  ramp_k_per_hour: Degrees,
  // The supply temperature in the hour before the plan, which the first hour has to ramp from. With
  // none, the plan can start anywhere.
  previous_supply_c: Degrees?,
  min_head_m: F64,
  max_head_m: F64,
  pump_efficiency: F64 = 0.7,  // The share of the pump's energy that reaches the water.
  // The plant only takes supply temperatures that are whole multiples of this, counted from 0 °C.
  supply_step_k: Degrees = 0.01,
}

// Limits whose temperatures are in range, so that no arithmetic on them can overflow.
pub type BoundedLimits = Limits where it.is_bounded()

internal fn Limits.is_bounded(self) -> Bool {
  0 <= @hygiene_minimum_c <= critical_point_c
    and 0 <= @margin_k <= critical_point_c
    and 0 <= @min_supply_c <= @max_supply_c <= critical_point_c
    and @ramp_k_per_hour >= 0
    and 0 <= (@previous_supply_c else 0) <= critical_point_c
    and @supply_step_k > 0
}

// Returns the name of a field whose value is impossible. A maximum that's below its minimum is,
// and so is a step that has no multiple between them.
internal fn Limits.bad_field(self) -> Text? {
  claim if result is none { @is_bounded() }
  claim (result is none) == @is_possible()

  if not is_liquid(@hygiene_minimum_c) { return "hygiene_minimum_c" }
  if @margin_k < 0 or @margin_k > critical_point_c { return "margin_k" }
  if not is_liquid(@min_supply_c) { return "min_supply_c" }
  if not is_liquid(@max_supply_c) or @max_supply_c < @min_supply_c { return "max_supply_c" }
  if @ramp_k_per_hour < 0 { return "ramp_k_per_hour" }
  if @previous_supply_c is some(previous) and not is_liquid(previous) { return "previous_supply_c" }
  if not (@min_head_m.is_finite() and @min_head_m >= 0.0) { return "min_head_m" }
  if not (@max_head_m.is_finite() and @max_head_m >= @min_head_m) { return "max_head_m" }
  if not (0.0 < @pump_efficiency <= 1.0) { return "pump_efficiency" }
  if @supply_step_k <= 0 or highest_supply_c(self) < @min_supply_c { return "supply_step_k" }
  none
}

// The model is of liquid water, and no pressure keeps it liquid above this.
pub const critical_point_c: Degrees = 374

// A temperature at which water can be liquid.
pub type Liquid = Degrees where 0 <= it <= critical_point_c

// How far one liquid temperature is above another.
pub type Difference = Degrees where -critical_point_c <= it <= critical_point_c

fn is_liquid(celsius: Degrees) -> Bool { 0 <= celsius <= critical_point_c }

// The coldest water that a substation may receive.
pub fn required_c(limits: BoundedLimits) -> F64 { F64(limits.hygiene_minimum_c + limits.margin_k) }

// The plant's maximum, rounded down to its step.
pub fn highest_supply_c(limits: BoundedLimits) -> Liquid {
  claim limits.is_on_step(result) and result <= limits.max_supply_c
  claim every other_c: Degrees {
    if limits.is_on_step(other_c) and other_c <= limits.max_supply_c { other_c <= result }
  }

  limits.max_supply_c - limits.max_supply_c % limits.supply_step_k
}

internal fn Limits.allows_supply(self, supply_c: Degrees) -> Bool {
  require @supply_step_k > 0

  claim result == (@min_supply_c <= supply_c <= @max_supply_c and @is_on_step(supply_c))

  @is_in_supply_range(supply_c) and supply_c % @supply_step_k == 0
}

internal fn Limits.is_in_supply_range(self, supply_c: Degrees) -> Bool {
  @min_supply_c <= supply_c <= @max_supply_c
}

// The temperature is a whole multiple of the plant's step.
internal spec fn Limits.is_on_step(self, celsius: Degrees) -> Bool {
  @supply_step_k > 0 and celsius.units % @supply_step_k.units == 0
}

// Every field is in range, and the plant has a supply temperature that it can run.
internal spec fn Limits.is_possible(self) -> Bool {
  @is_bounded() and @has_possible_pump() and any supply_c: Degrees {
    @min_supply_c <= supply_c <= @max_supply_c and @is_on_step(supply_c)
  }
}

internal spec fn Limits.has_possible_pump(self) -> Bool {
  0.0 <= @min_head_m <= @max_head_m <= F64.max_value() and 0.0 < @pump_efficiency <= 1.0
}

// Ways for other tests to read a plan.
import ./supply_tuner { Degrees, Delivery, Fallback, Hour, Plan, PlannedHour }

// What a planned hour and a fallback both have.
pub data Setting {
  supply_c: Degrees,
  head_m: F64,
  heat_loss_kwh: F64,
  pumping_kwh: F64,
  deliveries: List<Delivery>,
}

// What the plant runs in an hour, whether it's planned or a fallback.
pub fn setting_of(hour: Hour) -> Setting? {
  match hour {
    :planned(PlannedHour { supply_c, head_m, heat_loss_kwh, pumping_kwh, deliveries, .. })
      | :reported(_, some(Fallback {
        supply_c,
        head_m,
        heat_loss_kwh,
        pumping_kwh,
        deliveries,
      })) => Setting { supply_c, head_m, heat_loss_kwh, pumping_kwh, deliveries }
    :reported(_, none) => none
  }
}

pub fn supplies(made: Plan) -> List<Degrees?> { made.hours.map(hour => setting_of(hour)?.supply_c) }

pub fn settings(made: Plan) -> List<Text> {
  made.hours.map(hour => match hour {
    :planned(planned) => "planned at {planned.supply_c} °C, {planned.head_m.to_fixed(1)} m"
    :reported(_, some(found)) => "falls back to {found.supply_c} °C, {found.head_m.to_fixed(1)} m"
    :reported(_, none) => "no fallback"
  })
}

pub fn planned(made: Plan, hour: Int = 0) -> PlannedHour {
  :planned(found) = made.hours[hour] else panic("the hour was reported")
  found
}

pub fn figures(deliveries: [Delivery]) -> Text {
  deliveries
    .map(each => {
      flow = each.flow_kg_per_s.to_fixed(3)
      "{each.substation}: {each.temperature_c.to_fixed(2)} °C, {flow} kg/s, {each.head_m.to_fixed(2)} m"
    })
    .join("; ")
}

pub fn bindings(hour: PlannedHour) -> List<Text> {
  hour.binding.map(each => "{each.substation}: {each.need.name}")
}

pub fn costs(hour: PlannedHour) -> Text {
  "{hour.heat_loss_kwh.to_fixed(2)} + {hour.pumping_kwh.to_fixed(2)} kWh"
}

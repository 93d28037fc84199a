// Plans a winter's day for a small town, and compares the plan with a fixed supply of 95 °C.
import supply_tuner { Fallback, Limits, Network, Pipe, PlannedHour, Substation }

fn pipe(from: Str, to: Str, length_m: F64, diameter_m: F64) -> Pipe {
  Pipe {
    name: "{from} to {to}",
    from,
    to,
    length_m,
    diameter_m,
    insulation_w_per_m_k: 0.3,
    ground_c: 5.0,
  }
}

fn town() -> Network {
  pipes = [
    pipe("plant", "square", 1200.0, 0.15),
    pipe("square", "flats", 400.0, 0.1),
    pipe("square", "school", 700.0, 0.08),
    pipe("school", "cottages", 900.0, 0.05),
  ]

  substations = [
    Substation { name: "flats", return_c: 45.0 },
    Substation { name: "school", bypass_kg_per_s: 0.1 },
    Substation { name: "cottages", bypass_kg_per_s: 0.05 },
  ]

  Network.new("plant", pipes, substations)
}

// A real program would read its forecasts here.
fn demand_kw(substation: Str, hour: Int) -> F64 {
  share_of_peak = match hour {
    6..=8 | 17..=20 => 1.0
    9..=16 | 21 => 0.7
    else => 0.4
  }

  match substation {
    "flats" => 1400.0 * share_of_peak
    "school" => if 7 <= hour <= 16 { 500.0 } else { 0.0 }
    else => 120.0 * share_of_peak
  }
}

fn describe(hour: PlannedHour) -> Text {
  binding = hour.binding.map(each => "{each.substation} ({each.need.name})").join(", ")
  loss = hour.heat_loss_kwh.to_fixed(1)
  "{hour.supply_c} °C, {hour.head_m.to_fixed(1)} m, {loss} kWh lost, bound by: {binding}"
}

fn advice(fallback: Fallback?) -> Text {
  setting =
    fallback else return "move toward the plant's limits, to the furthest step within one ramp"
  "fall back to {setting.supply_c} °C, {setting.head_m.to_fixed(1)} m"
}

fn main() {
  network = town()
  limits = Limits {
    hygiene_minimum_c: 60,
    margin_k: 3,
    min_supply_c: 65,
    max_supply_c: 95,
    ramp_k_per_hour: 2.5,
    previous_supply_c: 80,
    min_head_m: 5.0,
    max_head_m: 60.0,
  }

  tuned = supply_tuner.plan(network, limits, 24, demand_kw)
  for hour, verdict in tuned.hours {
    match verdict {
      :planned(planned) => Console.print("{hour.zero_pad(2)}:00  {describe(planned)}")
      :reported(report, fallback) =>
        Console.print("{hour.zero_pad(2)}:00  not planned: {report}, so {advice(fallback)}")
    }
  }

  fixed_limits = Limits { ..limits, min_supply_c: 95, previous_supply_c: 95 }
  fixed = supply_tuner.plan(network, fixed_limits, 24, demand_kw)
  for (title, day) in [("Tuned", tuned), ("Fixed", fixed)] {
    Console.print(
      "{title}: {day.heat_loss_kwh.to_fixed(0)} kWh lost, {day.pumping_kwh.to_fixed(0)} kWh of pumping"
    )
  }
}

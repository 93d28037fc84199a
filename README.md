# supply_tuner
This package plans a district heating plant's supply temperature and pump head, hour by hour. You give it your pipes, your plant's limits and a forecast of demand. It lowers the pipes' heat loss plus the pumping energy, while every substation still gets its heat, and water above the hygiene minimum. If no setting can do that in some hour, it tells you why, and what to run instead.

## Planning a day
Add the package to your program with `stet add PATH/TO/THIS/FOLDER heat/supply_tuner`. This example plans a day for one school. Read [the warnings](#before-you-run-a-plan) before you use a plan on a real plant.

```stet
import heat/supply_tuner { Limits, Network, Pipe, Substation }

fn forecast_kw(_substation: Str, hour: Int) -> F64 {
  match hour % 24 {
    4..=5 => 880.0
    6..=16 => 400.0
    23 => 0.0
    else => 120.0
  }
}

fn main() {
  street = Pipe {
    name: "Mill Street",
    from: "plant",
    to: "school",
    length_m: 900.0,
    diameter_m: 0.065,
    insulation_w_per_m_k: 0.3,
    ground_c: 6.0,
  }

  network = Network.new("plant", [street], [Substation { name: "school" }])
  limits = Limits {
    hygiene_minimum_c: 60,
    margin_k: 3,
    min_supply_c: 65,
    max_supply_c: 95,
    ramp_k_per_hour: 2.5,
    previous_supply_c: 72,
    min_head_m: 5.0,
    max_head_m: 60.0,
  }

  // Plan 36 hours and run 24, so that tomorrow morning stays in reach.
  plan = supply_tuner.plan(network, limits, 36, forecast_kw)
  for i, hour in plan.hours[..24] {
    match hour {
      :planned(planned) => Console.print("{i}: {planned.supply_c} °C, {planned.head_m.to_fixed(1)} m")
      :reported(report, some(fallback)) => {
        Console.print("{i}: {report}")
        Console.print("  fall back to {fallback.supply_c} °C, {fallback.head_m.to_fixed(1)} m")
        for short in fallback.deliveries.filter(each => each.unmet_heat_kw > 0.0) {
          Console.print("  {short.substation} lacks {short.unmet_heat_kw.to_fixed(1)} kW")
        }
      }
      :reported(report, none) => Console.print("{i}: {report}, so ramp toward the plant's limits")
    }
  }
}
```
```text
0: 74.50 °C, 6.1 m
1: 77.00 °C, 5.5 m
2: 79.50 °C, 5.0 m
3: 82.00 °C, 5.0 m
4: the ramp can't reach a usable supply temperature in time
  fall back to 84.50 °C, 60.0 m
  school lacks 36.4 kW
5: 86.62 °C, 60.0 m
6: 84.12 °C, 16.1 m
7: 81.62 °C, 17.8 m
8: 79.12 °C, 19.8 m
9: 76.62 °C, 22.2 m
10: 74.12 °C, 25.0 m
11: 71.62 °C, 28.5 m
12: 69.12 °C, 32.7 m
13: 66.62 °C, 37.9 m
14: 65.00 °C, 42.1 m
15: 65.00 °C, 42.1 m
16: 65.00 °C, 42.1 m
17: 66.49 °C, 10.4 m
18: 66.49 °C, 10.4 m
19: 66.49 °C, 10.4 m
20: 66.62 °C, 9.7 m
21: 69.12 °C, 8.1 m
22: 71.62 °C, 7.1 m
23: no setting gets hot enough water to school
  fall back to 74.12 °C, 5.0 m
```
demo/main.stet does the same for a small town.

## What to run in each hour
A setting *serves* a substation if it meets its demand, with water that's at least as hot as the hygiene minimum plus your margin. Each hour is one of three kinds.

**A planned hour** serves every substation. Run its `supply_c` and `head_m`. It may be hotter than it needs on its own, to ramp to or from another hour, or to save pumping.

**A reported hour with a fallback** leaves somebody short. Run the fallback, and don't just hold the last setting, since the hours around it ramp to it and from it.
- The *best effort* is the full head, at the hottest supply that the limits and the ramp allow by that hour, counting from `previous_supply_c`.
- A substation is *standing* if neither it nor any beyond it has a demand or a bypass. No setting moves its water, so it goes cold, as in hour 23 above.
- If the best effort serves every substation that isn't standing, the fallback is *tuned*: it serves them too, and its cost is lowered like a planned hour's. Otherwise the fallback is the best effort itself, as in hour 4.

**A reported hour with no fallback** means that the ramp can't yet bring `previous_supply_c` inside the plant's limits. Move the supply toward them by one ramp, or if your plant has a supply step, to the furthest multiple of it within one ramp.

## Before you run a plan
- **Your margin has to cover the water's travel time.** Each hour is modeled as a steady state, and water that's hours on its way can arrive several kelvins colder. The demo's 3 K is too little: its cottages would get about 59 °C in hour 5, where the plan says 63 °C or more.
- **The wrong kind of valve gives a wrong plan.** Set `throttles: true` if a controller closes the valve when it has more water than it needs, as at most real substations. Leave it off only if more head really pushes more water through, as with a valve that's set by hand. Left unmarked, a throttling school that needs 30 kW would get water at 57.7 °C.
- **A demand can be too small to keep its own water hot,** as 10 kW is at a throttling school. More head doesn't help, since the valve just closes further. The hour is reported, and falls back to the full head and the hottest supply. A bypass is the cure.
- **Plan past the hours that you'll run.** A plan ends as cool as its own last hours allow, which can put tomorrow's peak out of reach. Add the hours that the ramp takes to cross the plant's range, counting only whole supply steps: 12 for the school's 30 K. Give the last supply that you ran as the next plan's `previous_supply_c`.
- **Look at a fallback's `unmet_heat_kw`, and not only at the report.** A report gives one reason, and names only those who fall short for it. It may name just an idle shop with cold water, while a school lacks half of its heat.
- **A ramp that's smaller than the supply step holds one supply through the whole plan.** If no multiple of the step is within both the plant's limits and one ramp of `previous_supply_c`, no hour has anything to run until you change the limits.
- **The search can stop in the wrong dip.** Where valves throttle, the cost can dip at more than one supply temperature. The plan still keeps every limit, but the worst case that's been found costs 21% more than it needs to.

## What you pass
**Pipes** run `from` one named place `to` another, in the direction of the supply water, and have to form a tree from the plant. `insulation_w_per_m_k` is the datasheet's loss for each meter and kelvin. `friction_factor` is 0.025 unless you set it.

**Substations** are named for their place, which can be partway along a street.

| Field | Default | Meaning |
|-|-|-|
| `rated_head_m`, `rated_cooling_k` | 5 m, 30 K | Each hour the valve is set so that this head drives enough water to meet the demand by cooling this much. |
| `return_c` | 35 °C | This is the coldest that it can make the water. |
| `bypass_kg_per_s` | 0 | This much goes around the heat exchanger at the rated head. It keeps the pipes hot, but carries none of the demand. |
| `throttles` | `false` | If it's true, the three rules below apply. One network can have both kinds. |

1. A throttling valve passes the *needed flow*, which carries the demand by cooling from the temperature that arrives to `return_c`. It's shut if there's no demand, and otherwise wide open if the water is no warmer than `return_c`.
2. The bypass never throttles. Its flow grows with the square root of the head across it.
3. The valve passes no more than it does *wide open*, which is what one that doesn't throttle would at the same head.

**Limits** have their temperatures as `Degrees`, an exact decimal with two places, from 0 to 374 °C. Convert a measurement with `Degrees.from_float(x, :half_even)`.

| Field | Default | Meaning |
|-|-|-|
| `previous_supply_c` | | The first hour ramps from this. It may be outside the limits, or `none` to start anywhere. |
| `pump_efficiency` | 0.7 | This share of the pump's energy reaches the water. |
| `supply_step_k` | 0.01 | Every supply is a multiple of this *supply step*, counted from 0 °C. Set it if your plant takes larger steps, since a plan that's rounded by hand has the wrong heads. |

The step counts as one of the plant's limits, and the others are never stretched to fit it. With a step of 1, a maximum of 94.5 °C allows 94 °C, and a ramp of 2.5 K allows 2 K between hours.

**The lookup** gives a substation's demand in kW, for an hour that's counted from 0. It's asked once for each. It may read forecasts, but can't change anything, and its failure is passed on to you.

`Network.new` fails with a `NetworkError`, which names the pipe or substation at fault. `plan` fails with a `PlanError` for an impossible limit or demand, ground that's as warm as the water has to be, or numbers that are too extreme to compute with.

## What you get
| Type | What it holds |
|-|-|
| `Plan` | It has `hours`, and the totals `heat_loss_kwh` and `pumping_kwh`, which leave fallbacks out. |
| `PlannedHour`, `Fallback` | Each has `supply_c`, `head_m`, its own loss and pumping, and `deliveries` for every substation. A planned hour's `binding` lists those within 0.05 K of failing on `:hygiene` or `:demand`. |
| `Report` | It's `:too_cold` or `:demand_unmet`, with deliveries for those who fall short at the plant's *highest setting*: its full head and hottest supply, whatever the ramp. If nobody would, it's `:ramp_too_slow`. |
| `Delivery` | It has a substation's `temperature_c`, the `head_m` that friction leaves across it, its whole `flow_kg_per_s` and its `valve_flow_kg_per_s`. `margin_k` is what's to spare beyond the hygiene minimum *plus* your margin. `unmet_heat_kw` is the demand, less what the valve's flow carries by cooling to `return_c`. |

## How it works
Pipes and valves lose head with the square of their flow, and each pipe's friction is doubled for its return pipe. Water cools exponentially toward the ground's temperature. Only the supply pipes' heat loss is counted, and a kWh of pumping counts the same as a kWh of heat.

The search starts from the hottest schedule that the ramp allows, and follows the gradient down in ever smaller moves, with each hour at the least head that serves it. A day for 20,000 pipes takes about five seconds. If valves throttle, a day for 2,000 takes from one to six.

## What's proved
The proofs cover both kinds of valve. **They're about what the model predicts, and not about real water.** They don't promise that you get a plan, since `plan` can refuse numbers as too extreme.
- **Hygiene.** Every hour is planned or reported. A planned hour lists every substation, and none has water colder than the hygiene minimum plus the margin.
- **Limits.** Every setting, planned or fallback, keeps the plant's limits, its step and the ramp. A reported hour has a fallback exactly when the ramp can bring the supply inside the limits by then.
- **Networks.** One is accepted exactly when it's a tree from the plant to every substation, with no repeated name or impossible number. A refusal of its shape names a fault that's really there.
- **Input.** `plan`'s checks pass exactly when the limits and demands are possible and the ground is cold enough. A pipe or substation that they name is really at fault.
- **Calls.** Every call ends, and doesn't panic, unless your lookup hangs or panics, or memory runs out.

The rest is proved if your lookup reads only values that are already in memory. If it reads a port, such as a file, it's only tested.
- **Figures.** Every listed temperature, flow and head is the model's, and a fallback lists every substation.
- **Demand.** In a planned hour, each valve's own flow can carry its demand without being cooled below `return_c`.
- **No more water than needed.** Wherever a throttling substation has a needed flow, it's listed with at most that plus its bypass's, to a part in a trillion.
- **Unmet heat.** It's never negative. It's 0 if the valve's flow carries the demand, and otherwise is all of the demand if the water is no warmer than `return_c`.
- **Reports.** An hour is planned exactly when the best effort serves every substation. A report has the right reason, and lists just those who fall short for it, in order.
- **Fallbacks.** One serves every substation that the best effort would. If the best effort fails one that isn't standing, the fallback is the best effort itself.

## What's only tested
- **The physics** agrees with a calculation by hand and a separately written plain model. It hasn't been compared with a real network.
- **A throttling network's state** is found, and obeys the valves' rules and the pipes' physics to one part in a million. A valve gets all of its needed flow when it can.
- **A hotter supply or more head never fails a substation that was served.** The search rests on this, and so does saying that no setting would serve a reported hour.
- **The plan is cheap,** tuned fallbacks included, compared with every schedule of whole degrees or steps on small random networks. A planned hour or a tuned fallback has the least head that serves, for maximums up to 1e199 m.
- **The other figures** are right: losses, pumping, totals, margins, who binds, and any other amount of unmet heat, even that it's above 0.
- **The advice above** works, on planning ahead and on hours with no fallback.
- **Refusals** come when one of `plan`'s checks fails or numbers are too extreme, and not for ordinary ones. They give the right limit, field or repeated name, and a blamed pipe can be taken out without cutting anything off.
- **The lookup** is asked each thing once, and its failure is passed on.
- **A program that adds the package** is warned of no guard or loop, its release keeps none of the package's guards, and the example prints what it shows.

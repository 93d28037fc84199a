# supply_tuner
Plans a district heating plant's supply temperature and pump head, hour by hour. It lowers pipe heat loss plus pumping energy, while every substation still gets its heat, and water above the hygiene minimum.

Add it to a program with `stet add PATH/TO/THIS/FOLDER heat/supply_tuner`, and then:

```stet
import heat/supply_tuner { Limits, Network, Pipe, Substation }

fn main() {
  street = Pipe {
    name: "Mill Street",
    from: "plant",
    to: "school",
    length_m: 900.0,
    diameter_m: 0.065,
    insulation_w_per_m_k: 0.3,
    ground_c: 6.0,
  }

  network = Network.new("plant", [street], [Substation { name: "school" }])
  limits = Limits {
    hygiene_minimum_c: 60,
    margin_k: 3,
    min_supply_c: 65,
    max_supply_c: 95,
    ramp_k_per_hour: 2.5,
    previous_supply_c: 72,
    min_head_m: 5.0,
    max_head_m: 60.0,
  }

  forecast_kw = [120.0, 400.0, 0.0]
  plan = supply_tuner.plan(network, limits, 3, (_substation, hour) => forecast_kw[hour])
  for hour in plan.hours {
    match hour {
      :planned(planned) => Console.print("{planned.supply_c} °C at {planned.head_m.to_fixed(1)} m")
      :reported(report, _) => Console.print("not planned: {report}")
    }
  }
}
```
```text
69.50 °C at 7.9 m
67.00 °C at 37.1 m
not planned: no setting gets hot enough water to school
```
demo/main.stet plans a whole day for a small town.

## What you pass
- **Pipes** run `from` one named place `to` another, in the direction of the supply water. `insulation_w_per_m_k` is the datasheet's loss for each meter and kelvin. `friction_factor` is 0.025 unless you set it.
- **Substations** are named for their place, which can be partway along a street. Set these to match the real ones:

  | Field | Default | Meaning |
  |-|-|-|
  | `rated_head_m`, `rated_cooling_k` | 5 m, 30 K | Each hour the valve is set so that this head drives enough water to meet the demand by cooling this much. |
  | `return_c` | 35 °C | The coldest that it can make the water, which limits the heat that a flow carries. |
  | `bypass_kg_per_s` | 0 | What else flows at the rated head. Without it, an idle substation's water can stand and go cold, as in the last hour above. |

- **Limits** have their temperatures as `Degrees`, an exact decimal with two places, from 0 to 374 °C. Convert a measurement with `Degrees.from_float(x, :half_even)`. `previous_supply_c` is what the first hour ramps from, and may be `none`.
- **The lookup** gives a substation's demand in kW, for an hour that's counted from 0. It's asked once for each. It may read forecasts, but can't change anything, and its failure is passed on to you.

`Network.new` fails with a `NetworkError`, which names the pipe or substation at fault. `plan` fails with a `PlanError` for an impossible limit or demand, ground that's as warm as the water has to be, or numbers that overflow.

## What you get
A `Plan` has the planned hours' total `heat_loss_kwh` and `pumping_kwh`, and one of these for each hour:
- **`:planned`** has `supply_c`, `head_m` and the hour's loss and pumping. `deliveries` has each substation's temperature, flow and `margin_k`, which is what it has to spare beyond the hygiene minimum *plus* your margin. `binding` has those within 0.05 K of a limit, and whether it's `:hygiene` or `:demand`.
- **`:reported`** has no setting. It's `:too_cold` or `:demand_unmet`, with what the substations that fall short would get at the plant's highest setting, or else `:ramp_too_slow`. The plan counts on the supply ramping through such an hour toward the next planned one, so don't just hold it.

## The model
Each hour is a steady state. Pipes and valves lose head with the square of their flow, and each pipe's friction is doubled for its return pipe. Water cools exponentially toward the ground's temperature. Only the supply pipes' heat loss is counted, and a kWh of pumping counts the same as a kWh of heat. Real water can be several kelvins colder than this predicts, if it's hours on its way or the valves throttle. So before you run a plant on this, read the open questions in NOTES.md.

The search starts from the hottest schedule that the ramp allows. It follows the gradient down in ever smaller steps, to 0.01 K, with each hour at the least head that serves it. It steps back from any move that would break a limit. A day for 20,000 pipes takes about five seconds.

## What's proved
All of this is about the model's predictions. The proofs take the model's flows and temperatures as given.

Of a plan:
- It has an entry for every hour. A planned hour lists every substation, and none is below the hygiene minimum plus the margin.
- A planned hour's supply temperature and head are within the plant's limits.
- Planned hours that are n hours apart differ by at most n ramps, and so does each from `previous_supply_c`.

Of a plan whose lookup depends only on its arguments and the values that it captures. For a lookup that reads a port, such as a file of forecasts, the same code runs, but these are only tested:
- A planned hour's temperatures and flows are the model's, for its setting and that hour's demands.
- Each substation's listed water can carry its demand without being cooled below its `return_c`.
- An hour is planned exactly when the full head serves every substation, at the hottest supply that the limits and the ramp allow by then. That no lower setting could do better is only tested.
- A report has the right reason for the plant's highest setting. It lists just the substations that fall short for that reason, in order, with the model's temperatures and flows.

Of the checks that `plan` makes:
- They pass exactly when the limits are possible, every pipe's ground is colder than the water has to be, and every demand is finite and not negative. The pipe or substation that a refusal names is really at fault.

Of a network:
- One that's accepted is a tree, with exactly one path from the plant to each pipe and substation.
- A refusal of its shape is true. The pipe that's named really leads into the plant, ends where the other one does, is on a loop, or starts where no pipe leads. The substation that's named really has no pipe. So a tree is never refused for its shape.
- One with a repeated name or an impossible number is refused, and no other is refused for those reasons.

Of every call:
- It ends, and doesn't panic, unless your lookup does otherwise or memory runs out. The package has no run-time guards. Nothing is proved about how long a call takes.

## What's only tested
- The physics, against a calculation by hand and a separately written plain model. It hasn't been compared with a real network.
- That a hotter supply or more head never fails a substation that was served. "No setting would do" rests on this, and so does the search.
- That the plan is cheap. On small random networks, no schedule of whole degrees beats it.
- The losses, pumping, margins and binding substations that a plan lists.
- That `plan` fails when one of its checks does, and which limit it names.
- That numbers that overflow are refused, and ordinary ones aren't.
- That the pipe that a refusal blames can be taken out without cutting anything off from the plant.
- Which name and field a refusal gives, for a repeated name or an impossible number.
- That the lookup is asked each thing once, and that its failure is passed on.
- That `stet add` warns of no guard or loop, that a program's release keeps none of the package's guards, and that the example above prints what it shows.

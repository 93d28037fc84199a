# supply_tuner
Plans a district heating plant's supply temperature and pump head, hour by hour. It lowers pipe heat loss plus pumping energy, while every substation still gets its heat, and water above the hygiene minimum.

Add it to a program with `stet add PATH/TO/THIS/FOLDER heat/supply_tuner`, and then:

```stet
import heat/supply_tuner { Limits, Network, Pipe, Substation }

fn main() {
  street = Pipe {
    name: "Mill Street",
    from: "plant",
    to: "school",
    length_m: 900.0,
    diameter_m: 0.065,
    insulation_w_per_m_k: 0.3,
    ground_c: 6.0,
  }

  network = Network.new("plant", [street], [Substation { name: "school" }])
  limits = Limits {
    hygiene_minimum_c: 60,
    margin_k: 3,
    min_supply_c: 65,
    max_supply_c: 95,
    ramp_k_per_hour: 2.5,
    previous_supply_c: 72,
    min_head_m: 5.0,
    max_head_m: 60.0,
  }

  forecast_kw = [120.0, 400.0, 0.0]
  plan = supply_tuner.plan(network, limits, 3, (_substation, hour) => forecast_kw[hour])
  for hour in plan.hours {
    match hour {
      :planned(planned) => Console.print("{planned.supply_c} °C at {planned.head_m.to_fixed(1)} m")
      :reported(report, some(fallback)) => {
        Console.print("not planned: {report}")
        Console.print("  fall back to {fallback.supply_c} °C at {fallback.head_m.to_fixed(1)} m")
      }
      :reported(report, none) => {
        Console.print("not planned: {report}")
        Console.print("  move toward the plant's limits, to the furthest step within one ramp")
      }
    }
  }
}
```
```text
69.50 °C at 7.9 m
67.00 °C at 37.1 m
not planned: no setting gets hot enough water to school
  fall back to 69.50 °C at 5.0 m
```
demo/main.stet plans a whole day for a small town.

## What you pass
- **Pipes** run `from` one named place `to` another, in the direction of the supply water. `insulation_w_per_m_k` is the datasheet's loss for each meter and kelvin. `friction_factor` is 0.025 unless you set it.
- **Substations** are named for their place, which can be partway along a street. Set these to match the real ones:

  | Field | Default | Meaning |
  |-|-|-|
  | `rated_head_m`, `rated_cooling_k` | 5 m, 30 K | Each hour the valve is set so that this head drives enough water to meet the demand by cooling this much. |
  | `return_c` | 35 °C | The coldest that it can make the water, which limits the heat that its valve's flow carries. |
  | `bypass_kg_per_s` | 0 | What else flows at the rated head. It goes around the heat exchanger, so it keeps the pipes hot but carries none of the demand. Without it, an idle substation's water can stand and go cold, as in the last hour above. |
  | `throttles` | `false` | Whether the valve closes until it takes only what the demand needs. See below for which to choose. |

- **Limits** have their temperatures as `Degrees`, an exact decimal with two places, from 0 to 374 °C. Convert a measurement with `Degrees.from_float(x, :half_even)`. `previous_supply_c` is what the first hour ramps from, and may be `none`. `supply_step_k` is 0.01 unless you set it. See below for a plant that takes larger steps.
- **The lookup** gives a substation's demand in kW, for an hour that's counted from 0. It's asked once for each. It may read forecasts, but can't change anything, and its failure is passed on to you.

`Network.new` fails with a `NetworkError`, which names the pipe or substation at fault. `plan` fails with a `PlanError` for an impossible limit or demand, ground that's as warm as the water has to be, or numbers that overflow. Numbers that are too extreme to find a throttling network's state count as an overflow.

### Which kind of substation to choose
**Set `throttles: true` if a controller closes the valve when it has more water than it needs,** as at most real substations. Leave it off only if more head really does push more water through, as with a valve that's set by hand or by the clock. One network can have both kinds. The wrong kind gives a wrong plan: left unmarked, the school below is planned at 69.35 °C and 33.9 m for 30 kW, where its valve would leave it with 57.7 °C.

```stet
import heat/supply_tuner { Limits, Network, Pipe, Substation }

fn main() {
  street = Pipe {
    name: "Mill Street",
    from: "plant",
    to: "school",
    length_m: 900.0,
    diameter_m: 0.065,
    insulation_w_per_m_k: 0.3,
    ground_c: 6.0,
  }

  limits = Limits {
    hygiene_minimum_c: 60,
    margin_k: 3,
    min_supply_c: 65,
    max_supply_c: 95,
    ramp_k_per_hour: 2.5,
    previous_supply_c: none,
    min_head_m: 5.0,
    max_head_m: 60.0,
  }

  for (demand_kw, bypass_kg_per_s) in [(30.0, 0.0), (10.0, 0.0), (10.0, 0.1)] {
    school = Substation { name: "school", throttles: true, bypass_kg_per_s }
    network = Network.new("plant", [street], [school])
    match supply_tuner.plan(network, limits, 1, (_, _) => demand_kw).hours[0] {
      :planned(planned) => {
        Console.print("{planned.supply_c} °C at {planned.head_m.to_fixed(1)} m")
        Console.print("  {planned.deliveries[0].head_m.to_fixed(1)} m is left at the school")
      }
      :reported(report, _) => Console.print("not planned: {report}")
    }
  }
}
```
```text
79.34 °C at 6.0 m
  5.7 m is left at the school
not planned: no setting gets hot enough water to school
72.22 °C at 60.0 m
  59.4 m is left at the school
```
A throttling substation's flow is its valve's plus its bypass's.
- The valve passes the *needed flow*, which carries the demand by cooling from the temperature that arrives down to `return_c`. It's shut when there's no demand.
- It passes no more than it does *wide open*, which is what a valve that doesn't throttle would at the same head. If the water is no warmer than `return_c`, it's wide open.
- The bypass never throttles. Its flow grows with the square root of the head across it.

**A demand can be too small to keep its own water hot,** like the 10 kW above, and more head doesn't help, since the valve just closes further. That hour is reported, and as the substation isn't standing, its fallback is the best effort: the full head and the hottest supply. **A bypass is the cure.**

### A plant that takes its supply in steps
**Set `supply_step_k` if the plant's controller only takes half degrees, whole degrees or some other step.** Don't round the plan by hand, since its heads and figures would then be for another setting.

```stet
import heat/supply_tuner { Degrees, Limits, Network, Pipe, Substation }

fn main() {
  street = Pipe {
    name: "Mill Street",
    from: "plant",
    to: "school",
    length_m: 900.0,
    diameter_m: 0.065,
    insulation_w_per_m_k: 0.3,
    ground_c: 6.0,
  }

  network = Network.new("plant", [street], [Substation { name: "school" }])
  for supply_step_k in [Degrees(0.01), Degrees(0.5), Degrees(1)] {
    limits = Limits {
      hygiene_minimum_c: 60,
      margin_k: 3,
      min_supply_c: 65,
      max_supply_c: 95,
      ramp_k_per_hour: 3,
      previous_supply_c: none,
      min_head_m: 5.0,
      max_head_m: 60.0,
      supply_step_k,
    }

    match supply_tuner.plan(network, limits, 1, (_, _) => 30.0).hours[0] {
      :planned(planned) => {
        Console.print("in steps of {supply_step_k} K: {planned.supply_c} °C at {planned.head_m.to_fixed(1)} m")
      }
      :reported(report, _) => Console.print("not planned: {report}")
    }
  }
}
```
```text
in steps of 0.01 K: 69.35 °C at 33.9 m
in steps of 0.50 K: 69.50 °C at 32.4 m
in steps of 1.00 K: 69.00 °C at 37.8 m
```
Every supply temperature, planned or fallback, is a whole multiple of the step, counted from 0 °C. The search chooses among those, so an hour can end up lower than it would with no step, as well as higher. The head has no step, and is the least that serves at that temperature. All that's listed, and what binds, is for that setting. It works alike for both kinds of substation.
- **The other limits needn't be multiples, and are never stretched.** With a step of 1, a maximum of 94.5 °C allows 94 °C, and a ramp of 2.5 K allows 2 K from one hour to the next. The first hour is within the whole ramp of `previous_supply_c`, which needn't be a multiple either.
- **A ramp that's smaller than the step holds one supply through the whole plan.** If no multiple is within both the plant's limits and one ramp of `previous_supply_c`, every hour is then reported with no fallback.
- A step of zero or less is refused as `:bad_limit("supply_step_k")`. So is one with no multiple from `min_supply_c` to `max_supply_c`.

Below, *the plant's limits* include its step, and its *highest setting* is the full head at the highest multiple within them. The ramp has to get to a temperature by way of a multiple in each hour.

### Planning day after day
**A plan knows nothing of the hours after it, and ends as cool as its own last hours allow.** With a slow ramp, tomorrow's peak can then be out of reach. Give the school a ramp of 1 K, and 120 kW all day except for 750 kW in hours 6 to 9. Planned one day at a time, it's up to 99.5 kW short on every morning after the first.

**So plan far enough past the hours that you'll run for the ramp to cross the plant's range, and start the next plan from the last hour that you ran.** The school's range is 65 to 95 °C, which takes 30 hours. To run 24 hours, plan at least 54, and give hour 23's supply as the next plan's `previous_supply_c`. If the plant has a step, count only the whole steps in a ramp.

## What you get
A `Plan` has the planned hours' total `heat_loss_kwh` and `pumping_kwh`, and one of these for each hour:
- **`:planned`** has `supply_c`, `head_m` and the hour's loss and pumping. `deliveries` has each substation's temperature, `flow_kg_per_s`, `valve_flow_kg_per_s`, `head_m`, `margin_k` and `unmet_heat_kw`. The flow is its valve's plus its bypass's. The head is what's left across it, after the friction of the supply and return pipes. The margin is what it has to spare beyond the hygiene minimum *plus* your margin. The unmet heat is the demand, less what the valve's flow carries by cooling to `return_c`, and is always 0 in a planned hour. `binding` has those within 0.05 K of a limit, and whether it's `:hygiene` or `:demand`. A throttling substation binds on demand only if it would be that close with its valve wide open.
- **`:reported`** has a report and a fallback. The report is `:too_cold` or `:demand_unmet`, with what the substations that fall short would get at the plant's highest setting, or else `:ramp_too_slow`.

### What to run in a reported hour
Run its `Fallback`, and don't just hold the last setting. The hours around it ramp to it and from it, which can make them hotter than they'd need to be on their own. It has `supply_c`, `head_m`, the hour's loss and pumping, and `deliveries` for every substation. It isn't a planned hour: somebody is left short, and the plan's totals leave it out.

A substation is *standing* in an hour if it has no demand and no bypass, and neither has any beyond it, so that no setting moves its water. The *best effort* is the full head, at the hottest supply that the limits and the ramp allow by then, counting from `previous_supply_c`.
- If the best effort serves every substation that isn't standing, the fallback serves them too, and is tuned like a planned hour. If they're all standing, it has the minimum head.
- Otherwise the fallback is the best effort itself. It may leave more substations short than the report names, since the report gives one reason, at the plant's highest setting.
- If the ramp can't yet bring `previous_supply_c` inside the plant's limits, the fallback is `none`. **In such an hour, move the supply toward the limits, to the furthest multiple of the step that's within one ramp.** With no step given, that's a full ramp. If the ramp is smaller than the step, no move gets there, and no hour has a setting until you change the limits.

### Who lacks heat in a fallback
**Look at the fallback's `unmet_heat_kw`, and not only at the report.** It's exactly 0 for a substation whose demand is met. A report gives one reason and names only those who fall short for it, and `margin_k` is only about hygiene. Here a shop that needs nothing gets both hours the same report:

```stet
import heat/supply_tuner { Limits, Network, Pipe, Substation }

fn main() {
  street = Pipe {
    name: "Mill Street",
    from: "plant",
    to: "school",
    length_m: 900.0,
    diameter_m: 0.065,
    insulation_w_per_m_k: 0.3,
    ground_c: 6.0,
  }

  lane = Pipe {
    ..street,
    name: "Shop Lane",
    from: "school",
    to: "shop",
    length_m: 100.0,
    diameter_m: 0.04,
  }

  substations = [Substation { name: "school" }, Substation { name: "shop" }]
  network = Network.new("plant", [street, lane], substations)
  limits = Limits {
    hygiene_minimum_c: 60,
    margin_k: 3,
    min_supply_c: 65,
    max_supply_c: 95,
    ramp_k_per_hour: 2.5,
    previous_supply_c: none,
    min_head_m: 5.0,
    max_head_m: 60.0,
  }

  school_kw = [120.0, 2000.0]
  plan = supply_tuner.plan(network, limits, 2, (substation, hour) => {
    if substation == "school" { school_kw[hour] } else { 0.0 }
  })

  for hour in plan.hours {
    :reported(report, some(fallback)) = hour else continue
    Console.print("not planned: {report}")
    for delivery in fallback.deliveries {
      if delivery.unmet_heat_kw > 0.0 {
        Console.print("  {delivery.substation} lacks {delivery.unmet_heat_kw.to_fixed(1)} kW")
      }
    }
  }
}
```
```text
not planned: no setting gets hot enough water to shop
not planned: no setting gets hot enough water to shop
  school lacks 963.1 kW
```
A report's own deliveries have their unmet heat too, but it's for the plant's highest setting, which the fallback may not be.

## The model
Each hour is a steady state. Pipes and valves lose head with the square of their flow, and each pipe's friction is doubled for its return pipe. Water cools exponentially toward the ground's temperature. Only the supply pipes' heat loss is counted, and a kWh of pumping counts the same as a kWh of heat.

**Only the water that goes through a substation's valve carries its demand,** whether or not it throttles. A bypass's water keeps the pipes hot, loses head and is pumped, but heats nothing.

What a throttling valve takes changes the head and temperature that the others get, so the whole network's state is solved for at each setting. Hotter water lets such valves close, so where pumping costs more than heat loss, the cheapest supply can be a hot one.

Real water can be several kelvins colder than this predicts, if it's hours on its way or a valve throttles that isn't marked to. **Your margin has to cover the travel time.** If the demo's water is followed along its pipes, the cottages get about 59 °C in hour 5, where its plan says 63 °C or more, so its margin of 3 K is too small for that.

The search starts from the hottest schedule that the ramp allows. It follows the gradient down in ever smaller moves, to one supply step, with each hour at the least head that serves it. Tuned fallbacks count in what it lowers. It steps back from any move that would break a limit. Where valves throttle, the cost can dip at more than one supply, and the search may stop in a dip that isn't the lowest. A day for 20,000 pipes takes about five seconds. If valves throttle, a day for 2,000 pipes takes from one to six.

## What's proved
The proofs cover both kinds of substation. Two gaps apply to all of them:
- **They're about what the model predicts, and not about real water.** The model leaves out travel time, and that it works out its flows, heads and temperatures correctly is only tested.
- **They don't promise that you get a plan.** `plan` can refuse numbers as too extreme. That it accepts ordinary ones is only tested.

Of a plan:
- It has an entry for every hour. A planned hour lists every substation, and none has water colder than the hygiene minimum plus the margin.
- A reported hour has a fallback exactly when the ramp can bring the supply inside the plant's limits by then.
- Every setting, planned or fallback, has its supply temperature and head within the plant's limits.
- Every supply temperature, planned or fallback, is a whole multiple of the step. The move that you make in an hour with no fallback isn't part of the plan, and is only tested.
- The supply changes by at most one ramp per hour, between any two settings and from `previous_supply_c`.

The next rules are proved if your lookup reads only values that are already in memory. If it reads a port, such as a file of forecasts, the same code runs, but they're only tested.
- A planned hour's temperatures, flows and heads are the model's, for its setting and that hour's demands.
- In a planned hour, each substation's listed valve flow can carry its demand without being cooled below its `return_c`. Its bypass's water doesn't count.
- No planned hour, fallback or report lists a throttling substation with more than its needed flow plus its bypass's, beyond a part in a trillion. This leaves out one that has a demand and water no warmer than its `return_c`, whose valve is wide open.
- Wherever a substation is listed, its unmet heat is never negative. It's 0 if its listed valve flow carries its demand, and otherwise is all of the demand if its water is no warmer than its `return_c`. In other cases the amount is only tested, and so is that it's above 0.
- An hour is planned exactly when the full head serves every substation, at the hottest supply that the limits and the ramp allow by then. That no lower setting could do better is only tested.
- A report has the right reason for the plant's highest setting. It lists just the substations that fall short for that reason, in order, with the model's temperatures, flows and heads.
- A fallback lists every substation, with the model's temperature, flows and head for its setting and that hour's demands.
- A fallback gives hot enough water and its demand to every substation that the best effort would. If the best effort fails one that isn't standing, the fallback is the best effort itself. That it's tuned otherwise is only tested.

Of the checks on `plan`'s input:
- They pass exactly when the limits are possible, every pipe's ground is colder than the water has to be, and every demand is finite and not negative. Possible limits have a step above zero, with a multiple from the minimum supply to the maximum.
- The pipe or substation that a check names is really at fault.

Of a network:
- One that's accepted is a tree, with exactly one path from the plant to each pipe and substation.
- A tree is never refused for its shape. If a network is refused for its shape, the pipe that's named really leads into the plant, ends where the other one does, is on a loop, or starts where no pipe leads. The substation that's named really has no pipe.
- One with a repeated name or an impossible number is refused, and no other is refused for those reasons.

Of every call:
- It ends, and doesn't panic, unless your lookup hangs or panics, or memory runs out. Nothing is proved about how long a call takes.

## What's only tested
- The physics, against a calculation by hand and a separately written plain model. It hasn't been compared with a real network.
- That a throttling network's state is found, and that its figures obey the valves' rules and the pipes' physics together, to one part in a million. The tests include tiny demands, too little head, long chains and ground that's warmer than the water.
- That a throttling valve gets all of its needed flow when it can, so that rounding doesn't get its hour reported.
- That a hotter supply or more head never fails a substation that was served. "No setting would do" rests on this, and so does the search.
- That the plan is cheap, with its tuned fallbacks counted. The tests compare it with every schedule of whole degrees, or of the step's multiples, on small random networks. Where valves throttle, it isn't always the cheapest, with or without a step. In a longer run, none of 200,000 random plans with such valves cost more than those schedules. But a search for bad cases found one with two substations that costs 21% more (see descent.tests), and with one substation, none that costs 1% more.
- That a planned hour or a tuned fallback has the least head that serves, which is the minimum if every substation is standing. The tests draw maximum heads up to 1e199 m.
- That the moves toward the limits, in the hours with no fallback, can be made in whole steps, and end within one ramp of the first setting.
- That planning ahead as above loses no hour that one long plan would serve.
- That a caller who gives no step gets the answers that the package gave before it had one.
- The losses, pumping and margins that a planned hour or a fallback lists, the binding substations, and that the totals leave fallbacks out.
- That `plan` fails when one of its checks does, and which limit it names.
- That numbers that overflow, or whose state can't be found, are refused, and ordinary ones aren't.
- That the pipe that a refusal blames can be taken out without cutting anything off from the plant.
- Which name and field a refusal gives, for a repeated name or an impossible number.
- That the lookup is asked each thing once, and that its failure is passed on.
- That `stet add` warns of no guard or loop, that a program's release keeps none of the package's guards, and that the examples above print what they show.

# Notes

## Open questions
1. **How does a substation take water?** The spec says that the head drives the flow. So each hour a substation's valve is set in proportion to its demand, beside an optional fixed bypass, and more head pushes more water through both. A valve that throttles to hold its flow gets less water than this when the head is above its rating, and so colder water. If the demo's valves all held their rated flow, its plan would deliver as little as 57 °C where it says 63 °C, and less than the hygiene minimum of 60 °C in four hours. Such a network needs a larger margin, or another model.

## Rules that must always hold
1. In a planned hour, no substation gets water colder than the hygiene minimum plus the margin.
2. Meeting demand is a limit too. In a planned hour, no substation gets less heat than it's expected to need.
3. Every hour is either planned or reported, and it's only reported if no setting that the plant can reach would do. A fallback doesn't make an hour planned, and a caller can't take it for one.
4. Every setting, planned or fallback, has its supply temperature and head within the plant's limits.
5. Every setting's supply temperature is at most one ramp per hour from every earlier setting's, and from `previous_supply_c`. So the ramp runs through a reported hour, by way of its fallback.
6. A reported hour has a fallback, unless the ramp can't yet bring the supply inside the plant's limits.
7. A fallback serves every substation that the best effort would serve in that hour. The *best effort* is the full head, at the hottest supply that the limits and the ramp allow by then, counting from `previous_supply_c`.
8. A network that isn't a tree from the plant to every substation is refused, and the refusal names the pipe at fault.

## Other rules
- Each hour is a steady state. The caller's margin has to cover the water's travel time.
- A substation is *standing* in an hour if it has no demand and no bypass, and neither has any substation beyond it. It still gets its hour reported, and the fallback looks after the others.
- If the best effort serves every substation that isn't standing, the fallback is tuned like a planned hour, and its loss and pumping count in what the search lowers. Otherwise the fallback is the best effort itself.
- If every substation is standing, the fallback has the minimum head, and any supply within the limits and the ramp.
- A plan's totals leave its fallbacks out.
- A pipe that leads to no substation is accepted. It carries no water and loses no heat.
- Of two pipes that end at the same place, both are named. The one that's listed later is blamed, unless it's the water's only way there.
- A substation that no pipe leads to is refused by its own name, since there's no pipe to name. So is one at the plant itself.
- A pipe's length, diameter, insulation and friction factor, and a substation's rated head and cooling, have to be above zero. So a connector needs some length, and no pipe is free of loss.
- The cheapest plan may be hotter than an hour needs on its own, to ramp to or from a peak or a fallback, or because the pumping that it saves is worth more.
- An hour that can be hygienic but can't meet demand is reported, with its own reason. If an hour is both too cold and short of heat at the plant's highest setting, it's reported as too cold.
- A `previous_supply_c` outside the plant's limits is accepted, and hours are reported until the ramp brings the supply inside them.

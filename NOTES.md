# Notes

## Open questions
1. **How does a substation take water?** The spec says that the head drives the flow. So each hour a substation's valve is set in proportion to its demand, beside an optional fixed bypass, and more head pushes more water through both. A valve that throttles to hold its flow gets less water than this when the head is above its rating, and so colder water. If the demo's valves all held their rated flow, its plan would deliver as little as 57 °C where it says 63 °C, and less than the hygiene minimum of 60 °C in four hours. Such a network needs a larger margin, or another model.
2. **Is meeting demand a limit?** The spec only names hygiene. But a plan could then save pumping by starving customers, so demand is a limit too. An hour that can be hygienic but can't meet demand is reported, with its own reason.
3. **Does the ramp run through a reported hour?** It's taken to. Two planned hours that are n hours apart differ by at most n ramps. So a plant that holds its supply through one reported hour may then be asked for two ramps at once. The alternatives are to allow one ramp across the whole gap, or to give a reported hour a supply temperature too.
4. **Does the water's travel time matter?** Each hour is modeled as a steady state. Where water takes hours to reach a substation, a rise has to start earlier than planned, or the margin has to cover it. If the demo's water is followed along its pipes, the cottages get about 59 °C in hours 5 and 6, which is below the hygiene minimum despite a margin of 3 K. The alternative is a model that carries each pipe's water from hour to hour.
5. **Should an idle substation cost the whole hour?** One at the end of a pipe, with no demand and no bypass (the default), has water as cold as the ground. So the hour is reported, and the rest of the network gets no setting either. The alternative is to exempt a substation that draws no water.

## Rules that must always hold
1. In a planned hour, no substation gets water colder than the hygiene minimum plus the margin.
2. In a planned hour, no substation gets less heat than it's expected to need.
3. Every hour is either planned or reported, and it's only reported if no setting that the plant can reach would do.
4. The supply temperature and the head stay within the plant's limits.
5. The supply temperature never changes by more than the ramp from one hour to the next.
6. A network that isn't a tree from the plant to every substation is refused, and the refusal names the pipe at fault.

## Other rules
- A pipe that leads to no substation is accepted. It carries no water and loses no heat.
- Of two pipes that end at the same place, both are named. The one that's listed later is blamed, unless it's the water's only way there.
- A substation that no pipe leads to is refused by its own name, since there's no pipe to name. So is one at the plant itself.
- A pipe's length, diameter, insulation and friction factor, and a substation's rated head and cooling, have to be above zero. So a connector needs some length, and no pipe is free of loss.
- The cheapest plan may be hotter than an hour needs on its own, to warm up for a peak or because the pumping that it saves is worth more.
- If an hour is both too cold and short of heat at the plant's highest setting, it's reported as too cold.
- A `previous_supply_c` outside the plant's limits is accepted, and hours are reported until the ramp brings the supply inside them.

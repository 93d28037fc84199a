# Notes

## Open questions
1. **How does a substation take water?** The spec says that the head drives the flow. So each hour a substation's valve is set in proportion to its demand, beside an optional fixed bypass, and more head pushes more water through both. A valve that throttles to hold its flow gets less water than this when the head is above its rating, and so colder water. Such a network needs a larger margin, or another model.
2. **Is meeting demand a limit?** The spec only names hygiene. But a plan could then save pumping by starving customers, so demand is a limit too. An hour that can be hygienic but can't meet demand is reported, with its own reason.
3. **Does the ramp run through a reported hour?** It's taken to. Two planned hours that are n hours apart differ by at most n ramps.
4. **Does the water's travel time matter?** Each hour is modeled as a steady state. Where water takes hours to reach a substation, a rise has to start earlier than planned, or the margin has to cover it.

## Rules that must always hold
1. In a planned hour, no substation gets water colder than the hygiene minimum plus the margin.
2. In a planned hour, no substation gets less heat than it's expected to need.
3. Every hour is either planned or reported, and it's only reported if no setting that the plant can reach would do.
4. The supply temperature and the head stay within the plant's limits.
5. The supply temperature never changes by more than the ramp from one hour to the next.
6. A network that isn't a tree from the plant to every substation is refused, and the refusal names the pipe at fault.

## Other rules
- A pipe that leads to no substation is accepted. It carries no water and loses no heat.
- Of two pipes that end at the same place, both are named. The one that's listed later is blamed, unless it's the water's only way there.
- A substation that no pipe leads to is refused by its own name, since there's no pipe to name.
- The cheapest plan may be hotter than an hour needs on its own, to warm up for a peak or because the pumping that it saves is worth more.
- If an hour is both too cold and short of heat at the plant's highest setting, it's reported as too cold.
- A `previous_supply_c` outside the plant's limits is accepted, and hours are reported until the ramp brings the supply inside them.

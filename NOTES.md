# Notes

## Rules that must always hold
1. In a planned hour, no substation gets water colder than the hygiene minimum plus the margin.
2. Meeting demand is a limit too. In a planned hour, every substation, of either kind, is listed with a valve flow that carries its demand. A bypass's water carries none of it, wherever the demand is judged. Neither this rule nor the first has any allowance for rounding.
3. Every hour is either planned or reported, and it's only reported if no setting that the plant can reach would do. A fallback doesn't make an hour planned, and a caller can't take it for one.
4. Every setting, planned or fallback, has its supply temperature and head within the plant's limits.
5. Every setting's supply temperature is at most one ramp per hour from every earlier setting's, and from `previous_supply_c`. So the ramp runs through a reported hour, by way of its fallback.
6. A reported hour has a fallback, unless the ramp can't yet bring the supply inside the plant's limits. The supply step is one of those limits, here and in rules 3 and 7.
7. A fallback serves every substation that the best effort would serve in that hour. The *best effort* is the full head, at the hottest supply that the limits and the ramp allow by then, counting from `previous_supply_c`.
8. A network that isn't a tree from the plant to every substation is refused, and the refusal names the pipe at fault.
9. A throttling substation is never listed with more water than its needed flow plus its bypass's, beyond one part in a million. The *needed flow* carries the hour's demand by cooling from the temperature that arrives down to the substation's return temperature.
10. Every temperature, flow, head, loss and pumping figure that's listed for a setting comes from one state of the whole network, in which the valves' rules and the pipes' physics hold together, to one part in a million.
11. Throttling costs a network that has none of it nothing, in its answers or in its speed.
12. Every supply temperature that the plant is told to run is a whole multiple of the supply step, counted from 0 °C. That includes the moves that README.md asks for in hours with no fallback.
13. The supply step costs a caller who gives none nothing, in its answers or in its speed.
14. Every delivery, in a planned hour, a fallback or a report, lists its valve's flow and its *unmet heat*: the demand, less what that flow carries by cooling from the temperature that arrives to the return temperature. Water that's no warmer than the return carries nothing. It's never negative, and is exactly 0 wherever the demand is met.
15. A planned hour or a tuned fallback has the least head that serves, however high the maximum. Numbers that really overflow may be refused.

## Other rules
- A plan takes no account of the hours after its last. It's for the caller to plan past those that it will run, as README.md says.
- Each hour is a steady state. The caller's margin has to cover the water's travel time.
- A substation only throttles if it's marked to. Its valve then passes the lesser of the needed flow and what it passes *wide open*, which is what a valve that doesn't throttle would at the same head. It's shut with no demand, and wide open if the water is no warmer than the return temperature. Its bypass never throttles.
- A valve that passes just its needed flow meets its demand. It binds on demand only if it would have at most 0.05 K to spare wide open, at the temperature and head that it has.
- Every delivery lists the head across its substation: the plant's, less the friction of the supply and return pipes on its way.
- If the numbers are too extreme to find the network's state, planning fails as it does for an overflow. Small demands, too little head and long chains of pipes aren't extreme. A setting that the search only tries, and whose state it can't find, is passed over as if it didn't serve.
- Where the ground is warmer than both the water and a throttling substation's return temperature, a setting can have several states. The figures are of one of them.
- A substation is *standing* in an hour if it has no demand and no bypass, and neither has any substation beyond it. It still gets its hour reported, and the fallback looks after the others.
- If the best effort serves every substation that isn't standing, the fallback is tuned like a planned hour, and its loss and pumping count in what the search lowers. Otherwise the fallback is the best effort itself.
- If every substation is standing, the fallback has the minimum head, and any supply within the limits and the ramp.
- A plan's totals leave its fallbacks out.
- A pipe that leads to no substation is accepted. It carries no water and loses no heat.
- Of two pipes that end at the same place, both are named. The one that's listed later is blamed, unless it's the water's only way there.
- A substation that no pipe leads to is refused by its own name, since there's no pipe to name. So is one at the plant itself.
- A pipe's length, diameter, insulation and friction factor, and a substation's rated head and cooling, have to be above zero. So a connector needs some length, and no pipe is free of loss.
- The cheapest plan may be hotter than an hour needs on its own, to ramp to or from a peak or a fallback, or because the pumping that it saves is worth more.
- An hour that can be hygienic but can't meet demand is reported, with its own reason. If an hour is both too cold and short of heat at the plant's highest setting, it's reported as too cold.
- A `previous_supply_c` outside the plant's limits is accepted, and hours are reported until the ramp brings the supply inside them.
- The supply step is 0.01 K unless it's given, and one of zero or less is refused by its name. So is one with no multiple from `min_supply_c` to `max_supply_c`, since such a plant has no setting at all. The head has no step.
- A plant whose ramp is smaller than its supply step can't take one step every few hours, so its supply is the same in every hour. If no multiple of the step is within one ramp of `previous_supply_c`, every hour is reported with no fallback.
- The supply's minimum, its maximum and the ramp needn't be multiples of the step, and are never stretched to fit it. The plant's *highest setting*, which a report is for, is the full head at the highest multiple within its limits.
- `previous_supply_c` needn't be a multiple of the step either, and isn't rounded. The first hour is at a multiple within one ramp of it. Each later hour moves by the whole steps that fit in one ramp, even if it has no fallback, so what's left of a ramp isn't saved up.
- A substation binds within 0.05 K of a limit at the setting that's given, whatever the step. So an hour that only the step holds up may have none that binds.

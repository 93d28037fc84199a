# Notes

## Rules that must always hold
README.md explains the words in italics.
1. In a planned hour, every substation gets water that's at least as hot as the hygiene minimum plus the margin, and is listed with a valve flow that carries its demand. Neither has any allowance for rounding. A bypass's water carries none of the demand, wherever that's judged.
2. Every hour is either planned or reported, and it's only reported if no setting that the plant can reach would do. A fallback doesn't make an hour planned, and a caller can't take it for one.
3. Every setting, planned or fallback, is within the plant's limits: its supply temperature and head are in their ranges, and the supply is a whole multiple of the supply step, counted from 0 °C. The moves that README.md asks for in hours with no fallback end on such multiples too.
4. Every setting's supply temperature is at most one ramp per hour from every earlier setting's, and from `previous_supply_c`. So the ramp runs through a reported hour, by way of its fallback.
5. A reported hour has a fallback, unless the ramp can't yet bring the supply inside the plant's limits. It serves every substation that the *best effort* would serve in that hour.
6. A network that isn't a tree from the plant to every substation is refused, and the refusal names the pipe at fault.
7. A throttling substation is never listed with more water than its *needed flow* plus its bypass's, beyond one part in a million.
8. Every temperature, flow, head, loss and pumping figure that's listed for a setting comes from one state of the whole network, in which the valves' rules and the pipes' physics hold together, to one part in a million.
9. Every delivery, in a planned hour, a fallback or a report, lists its valve's flow and its *unmet heat*. That's never negative, is exactly 0 wherever the demand is met, and is all of the demand if the water is no warmer than the return temperature.
10. A planned hour or a *tuned* fallback has the least head that serves, however high the maximum. Numbers that really overflow may be refused.

## Other rules
- A pipe that leads to no substation is accepted. It carries no water and loses no heat.
- Of two pipes that end at the same place, both are named. The one that's listed later is blamed, unless it's the water's only way there.
- A substation that no pipe leads to is refused by its own name, since there's no pipe to name. So is one at the plant itself.
- A pipe's length, diameter, insulation and friction factor, and a substation's rated head and cooling, have to be above zero. So a connector needs some length, and no pipe is free of loss.
- An hour that's both too cold and short of heat at the plant's highest setting is reported as too cold.
- If every substation is *standing*, the fallback has the minimum head, and any supply within the limits and the ramp.
- A throttling valve that passes just its needed flow meets its demand. It binds on demand only if it would have at most 0.05 K to spare *wide open*, at the temperature and head that it has.
- Where the ground is warmer than both the water and a throttling substation's return temperature, a setting can have several states. The figures are of one of them.
- Numbers that are too extreme to find the network's state are refused as an overflow. Small demands, too little head and long chains of pipes aren't extreme. A setting that the search only tries, and whose state it can't find, is passed over as if it didn't serve.
- The supply step is refused by its name if it's zero or less, or has no multiple from `min_supply_c` to `max_supply_c`. Nothing else is adjusted to fit it. `previous_supply_c` isn't rounded, and the first hour is at a multiple within one whole ramp of it. Each later hour moves by the whole steps that fit in one ramp, even if it has no fallback, so what's left of a ramp isn't saved up. A substation still binds within 0.05 K, so an hour that only the step holds up may have none that binds.

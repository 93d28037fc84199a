# Reviews

## 2027-01-07, after the supply step
One minor bug, which takes an absurd maximum head. None was found with limits that a real plant has.

*The school* below is the network and limits of README.md's first example, with no previous supply.

### Bug
**With no real limits on the head, a throttling network is planned at an absurd head, with no warning.**
- **Input:** the school with `throttles: true`, one hour of 100 kW, `min_head_m: 0.0` and `max_head_m: 1e99`. A caller might write that for "no limit", since infinity is refused.
- **Right answer:** 67.48 °C at 8.17 m, which is what it plans with a maximum of 60 m or 1e30 m. README.md says that a planned hour has the least head that serves. Refusing the numbers as too extreme would do too.
- **What it did:** it planned the hour at 95.00 °C and 4.2e65 m, with 2.9e63 kWh of pumping.
- Of the powers of ten, 1e34 is the first maximum that goes wrong, and all from 1e50 to 1e199 do. None does with a minimum of 0.1 m or 5 m, or with a valve that doesn't throttle.

### For the owner to decide
These are as README.md or NOTES.md describes, but could hurt a user. The worst is first.
1. **Travel time can take a planned hour below the hygiene minimum itself.** Following the demo's water along its pipes gives the cottages 59.3 °C in hours 5 and 6. The plan lists 63.8 and 75.8 °C, and the minimum is 60 °C. README.md warns of it, but the demo still has that margin, and nothing tells a caller how large a margin would do.
2. **A bypass's water counts as carrying the demand.** Take the school with `throttles: true`, `return_c: 45.0`, a bypass of 0.3 kg/s and 120 kW. It's planned at 65.36 °C and 16.5 m, with 1.59 kg/s. Only 1.21 kg/s of that goes through the valve, which is wide open, and carries 91 kW. If a real bypass goes around the heat exchanger, the school is 24% short in a planned hour. The throttling ticket asked for the whole flow to count.
3. **A trace of demand sends the plant to its highest setting.** Give the school 120 kW all day, and add a shop 100 m beyond it (0.04 m across) that needs 20 kW, with both throttling. If the shop needs 0 kW in hour 12, that hour falls back to 66.71 °C at 9.2 m, and the day costs 440 kWh, fallback included. At 0.001 kW, which could be a forecast's noise, it falls back to 95 °C at 60 m. Twenty other hours are raised to ramp to it and from it, the day costs 512 kWh, and the shop is still too cold.
4. **The wrong dip can cost much more than the 1.4% that README.md gave.** Of about 43,000 random plans, 12 were more than 0.05% dearer than a grid's best, and the worst was 5.6%. All had throttling valves. A search for a bad case found 13%:
   - The school's pipe is 50 m long and 0.088 m across, with 0.14 W/(m·K), and `min_head_m` is 30. It throttles and needs 63 kW, with a rated head of 13 m, a rated cooling of 45 K, a return of 55 °C and a bypass of 0.5 kg/s.
   - It's planned at 85.12 °C, for 1.083 kWh. With a step of 1 it's planned at 67.00 °C, for 0.959 kWh, at the same head.
5. **A ramp that's smaller than the step can leave a whole plan with nothing to run,** and the limits aren't refused. With the school, a step of 1, a ramp of 0.4 and a previous supply of 72.5 °C, no hour has a fallback, though 72.5 °C is between the minimum and the maximum. This is the first open question in NOTES.md.

### What was tried
All of it went through a separate program that imports the package. Apart from the above, nothing was found.
- **The figures:** 70,000 random plans of up to 40 pipes, and 1,200 of up to 1,000, with both kinds of valve. They had thin pipes, tiny demands, hot returns, warm ground, a minimum head of 0 and steps up to 5 K. Each setting's state was rebuilt from its listed flows by a separate model, and agreed to a part in a million. None was refused. Margins and binding were checked in 30,000 of them.
- **The least head:** about 40,000 planned hours and 900 tuned fallbacks were planned again with 0.1% less head, and none was still served.
- **Steps:** 5,000 plans, most with a previous supply, some of those between steps or outside the limits, against every schedule of whole steps. They agreed on which hours are planned, which have a fallback, and the cost.
- **No step:** 5,000 plans gave exactly the answers of the code before the step. On 300 of them, the count of instructions was within 0.01%.
- **Edges:** no pipes, no head, one allowed supply, a huge ramp, demands of -0 and down to 1e-308 kW, odd names, and reversed, looping and cut-off pipes.
- **Size:** a day took 4.8 s for 20,000 pipes, and at most 3.6 s for 2,000 throttling ones. A year for 30 pipes took from 1.5 to 22 s. Chains of 2,000 pipes that were far too thin got their fallbacks, which agreed with the separate model wherever the head was above 1e-290 m.

## 2027-01-07, a second look
No new bug was found. The code hasn't changed since the review above, so its bug is still there. *The school* is as above.

### For the owner to decide
None of these breaks SPEC.md, README.md or NOTES.md, but they could hurt a user. The worst is first.
1. **Planning one day at a time can leave every later morning short of heat.** A plan ends as cool as its own last hours allow, and README.md doesn't warn of that.
   - Give the school a ramp of 1, a previous supply of 85 °C, and 120 kW all day, except for 750 kW in hours 6 to 9. All 24 hours are planned, and the last is at 66.49 °C.
   - Plan the same day again from 66.49 °C. Hours 6 to 9 are reported as `:ramp_too_slow`, and their fallbacks carry 651 to 702 kW. That day ends at 66.49 °C too, so it happens every day after.
   - Planning 48 hours and running the first 24 ends each day at 72.31 °C, and no hour is reported.
2. **A standing substation hides another's lack of heat.** Add a shop that needs nothing, 100 m beyond the school (0.04 m across). With the school at 120 kW, the report is "no setting gets hot enough water to shop", and the school is served. At 2,000 kW the report is the same, but the school's water carries only 1,037 kW. Its delivery has a `margin_k` of +30.65, and no field says that it's short. README.md says that a report may not name everyone, but an operator who sees this one every night would learn to ignore it.
3. **The wrong dip can cost more than the 13% that README.md gives, and raising the maximum supply can cause it.** A search for a bad case found 21%. This rounder one costs 17% more:
   - The school's pipe is 30 m long and 0.05 m across, with 0.08 W/(m·K), and `min_head_m` is 24. It throttles and needs 280 kW, with a rated head of 40 m, a rated cooling of 70 K, a return of 17 °C and a bypass of 0.8 kg/s.
   - With a maximum of 120 °C it's planned at 113.12 °C, for 0.696 kWh. With a maximum of 80 °C it's planned at 66.98 °C, for 0.596 kWh.
4. **A slow ramp makes a long plan slow.** A year for 30 throttling pipes took 20 s with a ramp of 2.5 K, 37 s with 1 K, about a minute with 0.5 K and 218 s with 0.1 K, with up to four plans running at once. A day for those pipes took under 0.1 s at each ramp.

### What was tried
All of it went through separate programs that import the package. Apart from the above, nothing was found.
- **The same network, said another way:** 4,000 random plans were made again with the lists shuffled, a pipe cut in two, a dead end, and an identical twin of the whole network. Those with no previous supply also had their hours reversed. The same hours were planned, at the same cost, or twice it for the twin. An added standing substation didn't change the cost either.
- **One limit loosened:** the same plans, with more head, a hotter maximum, a faster ramp, a lower minimum supply or head, or no margin. None lost a planned hour. Of those with every hour planned, none cost over 0.06% more.
- **A search for bad cases:** about 850,000 one-hour plans of up to six pipes, changed a little at a time toward a failure, including cold starts and ground up to 40 °C. None was refused. Where it looked for them, it found no reported hour that a cooler supply would serve, no head that was 0.1% above the least, and no second dip without a throttling valve.
- **A tight ramp with no step:** 329 plans with no throttling valve, and ramps from 0.01 to 1.27 K, cost exactly what the best schedule of hundredths does.
- **Several faults at once:** 40,000 trees with up to three pipes reversed, moved, added, repeated or removed. Just the sound ones were accepted, and no blamed pipe was the water's only way. A gap, a loop or a ring among 300,000 pipes was refused within half a second.
- **The lookup:** one that reads files, one that calls `plan` itself, and eight tasks that plan one network together all gave the plan that a list in memory does. The failures for a missing file and an unreadable number were passed on.
- **Size and ties:** 160 days for 2,000 pipes with throttling valves, as stars, chains, combs and trees, with summer demands, hot returns and identical houses. None was refused, and the slowest took 5.2 s.

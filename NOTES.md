# Notes

## Rules that must always hold
1. My sample is never put in a load whose temperature, time or atmosphere is outside its limits, or that would keep it in range beyond its maximum if it ran as set, at its rates and within its tolerance. No change of duration leaves it in such a load.
2. My sample is never put in a load with an alloy that's incompatible with it, and no alloy is incompatible with itself.
3. A claim serves the oldest request that the furnace can run, and as many others as fit.
4. My waiting sample shows `can_run` exactly when some furnace in service could take it.
5. A furnace runs one load at a time. A sample is in one load at a time, and is `in_load` exactly while a running load has it.
6. A load keeps the setting, the samples and the rates that it was claimed with, and is judged by those rates.
7. A load that has run for over 10 minutes ends only by its log, or by holding its samples.
8. A log that I send to a load is either judged or refused, and counts once.
9. Only whole minutes logged inside my sample's range count toward its treatment, so a change of duration earns it none. It doesn't advance by itself until it has enough.
10. After a log with a gap, my sample is held unless it has its minutes, and those whole minutes plus every unlogged second of that log are within its maximum. My sample's `unseen_seconds` are such a gap, for it alone.
11. No log advances my sample if its step's minutes and lost minutes are over its maximum.
12. If my sample is overheated, it doesn't advance until I decide, and my decision applies only to the hold that it names.
13. Once my sample is finished, scrapped or withdrawn, it stays so.
14. My sample's alloy, temperatures, atmospheres and number of steps never change, nor does a step that it has passed. Only I change its durations, and its history shows every change.
15. Saving an existing furnace changes only what I sent.

## Other rules

### Choosing a load
- A request keeps its age through all its steps, and when it comes back from a load or a hold. One that a furnace can't run keeps its place for another furnace.
- A sample takes one of a furnace's places, however many springs it has.
- Between loads with equally many samples, the one with the older requests wins.
- If the search for the fullest load gives up, the load is the best one found, and no other waiting sample could be added to it. The search can give up at 62 waiting samples, each of its own alloy, and load 22 where 41 fit. In trials it also gave up on thousands of samples whose limits were chosen to defeat it and, with rates, on some queues of 10,000 samples in 20 alloys.
- A setting's temperature is halfway between the lowest and highest hundredth of a degree that suit the load for its time. In a furnace with no tolerance, that can be right on a sample's limit.
- A step whose `min_minutes` and `max_minutes` are equal asks for an exact time, which leaves no room for a ramp.
- A load's time plus a sample's ramp can be right on its `max_minutes`, so a single extra minute inside its range holds it as `too_long`.
- Rule 1 goes by the minutes that a sample has earned, without its lost minutes. So a top-up that runs as set can still hold it as `unsteady`.
- Metallurgists say which alloys are incompatible, pair by pair. Any other pair may share a load.
- A new incompatibility, or a change to a furnace, applies from the next claim. It doesn't stop a load that's running, whose samples are judged as usual. Only whoever declared the incompatibility is told of that load.

### Ending a load
- Any technician may end any load, and a log isn't compared with the clock.
- The 10 minutes for canceling go by the server's clock, so setting that back lengthens them.
- A reading that's exactly on a limit is inside the range. One reading above it overheats the sample, whenever it comes.
- Minutes inside the range count while the furnace heats and cools too, toward `max_minutes` as well. They add up across loads, but don't carry into the next step.
- A log's only reading is both its first and its last, so it can give `unseen_seconds` at both rates.
- Only a log's judgment shows `lost_minutes`. The sample itself doesn't, nor does the judgment for a lost log.

### Held samples
- A held sample whose step already has all its minutes can't be resumed.
- A decision's refusals come in the order 400, 404, 403, `not_held`, `wrong_hold` and `nothing_to_resume`.
- A manager's own account can't decide about a sample. But they choose each person's first password, and can act as that person until it's changed.
- A manager may hand over any sample of a disabled metallurgist, even a held one, and its new metallurgist then decides. So a manager could disable someone, add an account and decide from it. The history shows the handover.

### Limits
- The limits are 200 furnaces of 200 places, 500 alloys, 10,000 waiting samples, 50 steps of 30 days each, 100,000 readings over 60 days in a log, 1 to 500 bytes in a label and 4,000 in a note. One metallurgist may take the whole queue.
- Names of furnaces and alloys are up to 64 lower-case letters, digits and hyphens. Temperatures are -273.15 to 10,000 degrees Celsius, with at most two decimals.
- A log with a third decimal or too many readings is refused, and never rounded or thinned.
- A list that comes in pages refuses a query parameter that it doesn't take even if its value is empty. Other routes ignore their query.

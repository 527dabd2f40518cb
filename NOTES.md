# Notes

## Rules that must always hold
1. My sample is never put in a load whose temperature, time or atmosphere is outside its limits, and no change of duration leaves it in one.
2. My sample is never put in a load with an alloy that's incompatible with it.
3. Only whole minutes logged inside my sample's range count toward its treatment, and it doesn't advance by itself until it has enough.
4. If my sample is overheated, it doesn't advance until I decide.
5. A claim serves the oldest request that the furnace can run, and as many others as fit.
6. A sample is in one load at a time, a furnace runs one load at a time, and a log counts once.
7. A load keeps its setting, its rates and its samples, and a sample is `in_load` exactly while a running load has it.
8. Once my sample is finished, scrapped or withdrawn, it stays so.
9. After a log with a gap, my sample is held unless it has its minutes, and those whole minutes plus every unlogged second of that log are within its maximum. My sample's `unseen_seconds` are such a gap, for it alone.
10. A load that has run for over 10 minutes ends only by its log, or by holding its samples.
11. My decision applies only to the hold that it names.
12. No alloy is incompatible with itself.
13. My sample is never put in a load that, run as set at its rates and within its tolerance, would keep it in range beyond its maximum, and no change of duration leaves it in one.
14. A load is judged by the rates that it was claimed with.
15. My waiting sample shows `can_run` exactly when some furnace in service could take it.
16. Only I change my sample's durations, and its history shows every change.
17. My sample's alloy, temperatures, atmospheres and number of steps never change, nor does a step that it has passed.
18. A change of duration earns my sample no minutes.
19. No log advances my sample if its step's minutes and lost minutes are over its maximum.
20. A log that I send to a load is either judged or refused.
21. Saving an existing furnace changes only what I sent.

## Other rules
- A duration is a range, `min_minutes` to `max_minutes`. Equal numbers ask for an exact time, which leaves no room for a ramp.
- A load's time plus a sample's ramp can be right on its `max_minutes`, so a single extra minute inside its range holds it as `too_long`.
- A whole minute is 60 seconds of an unbroken stretch of readings that are all inside the range, with no gap. Each stretch is rounded down by itself.
- Rules 1 and 13 go by the minutes that a sample has earned, without its lost minutes. So a top-up that runs as set can still hold it as `unsteady`.
- Only a log's judgment shows `lost_minutes`. The sample itself doesn't, nor does the judgment for a lost log. A canceled load leaves them as they were.
- A request that a furnace can't run keeps its place for another furnace.
- A request keeps its age through all its steps, and when it comes back from a load or a hold.
- Between loads with equally many samples, the one with the older requests wins.
- The search for the fullest load has a budget. If that runs out, the load is the best one found, no other waiting sample could be added to it, and it has `is_fullest: false`. In trials that took hundreds of waiting samples in 40 or more alloys, or thousands of samples whose limits were chosen to defeat it. With rates, some queues of 10,000 samples in 20 alloys did too.
- A setting has the shortest time that suits the whole load. Its temperature is halfway between the lowest and highest hundredth of a degree that suit the load for that time.
- A setting only suits a sample if its minutes plus the sample's ramp are within what's left of `max_minutes`. A ramp never shortens a setting's time.
- A setting stays the furnace's `tolerance_celsius` inside each sample's range. With the default of 0, it can be right on a limit.
- A sample takes one of a furnace's places, however many springs it has.
- A request that no furnace can run is accepted, and waits until one can.
- A reading that's exactly on a limit is inside the range. One reading above it overheats the sample, whenever it comes.
- Minutes inside the range count while the furnace heats and cools too, toward `max_minutes` as well. They add up across loads, but don't carry into the next step.
- A log isn't compared with the clock, and any technician may end any load.
- The 10 minutes for canceling go by the server's clock, so setting that back lengthens them.
- The gaps and `unseen_seconds` of an earlier log aren't counted again once the metallurgist has resumed the step.
- A log's only reading is both its first and its last, so it can give `unseen_seconds` at both rates.
- A lost log counts as overheating, with the cause `log_lost`.
- A held sample whose step already has all its minutes can't be resumed.
- A decision's refusals come in the order 400, 404, 403, `not_held`, `wrong_hold` and `nothing_to_resume`.
- A change of duration never releases a held sample, even one that has the new minimum.
- A change of duration that conflicts with the sample's running load is refused. So a metallurgist can't ask for more time than the load is set to give, unless it's canceled.
- A log is judged by the durations that each sample has when it's returned.
- A change of duration goes by the step's logged minutes. Lost minutes, gaps and `unseen_seconds` don't count toward `already_longer`.
- Metallurgists say which alloys are incompatible, pair by pair. Any other pair may share a load.
- A new incompatibility, or a change to a furnace, applies from the next claim. It doesn't stop a load that's running, whose samples are judged as usual. Only whoever declared the incompatibility is told of that load.
- A manager's own account can't decide about a sample. But they choose each person's first password, and can act as that person until it's changed.
- A manager may hand over any sample of a disabled metallurgist, even a held one, and its new metallurgist then decides. So a manager could disable someone, add an account and decide from it. The history shows the handover.
- When a manager is disabled, the people whom they added or disabled stay as they are.
- Only the lists that come in pages refuse a query parameter that they don't take, even an empty one. Other routes ignore their query.
- A log with a third decimal or over 100,000 readings is refused, and never rounded or thinned.
- A treatment may be below room temperature, and a warm first reading overheats it like any other.
- Records are kept for good, with no quota on them. One metallurgist may take the whole queue.
- Names of furnaces and alloys are up to 64 lower-case letters, digits and hyphens. Temperatures are -273.15 to 10,000 degrees Celsius, with at most two decimals.
- The limits are 200 furnaces of 200 places, 500 alloys, 10,000 waiting samples, 50 steps of 30 days each, 100,000 readings over 60 days in a log, 500 bytes in a label and 4,000 in a note.

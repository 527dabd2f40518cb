# Notes

## Open questions about the spec
- **Is a duration one number or a range?** Taken as a range, `min_minutes` to `max_minutes`, since a load's time has to suit several samples. Equal numbers ask for an exact time.
- **What if a sample is in its range for longer than `max_minutes`?** The spec has three outcomes and doesn't say. It counts as overheated, with the cause `too_long`, so its metallurgist decides.
- **What is a whole minute logged?** Taken as 60 seconds of an unbroken stretch of readings that are all inside the range, with no more than 60 seconds between neighbors. Each stretch is rounded down by itself.
- **Should a gap in a log hold the samples?** Today it only earns no time, and the load shows `unlogged_seconds`. The springs may have been hot during the gap, so making up the time can give them more than was asked for. A logger that reads less often than once a minute earns nothing at all.
- **What if the furnace can't run the oldest request?** It serves the oldest that it can run, and the other keeps its place for another furnace.
- **Who says which alloys are incompatible?** Metallurgists do, pair by pair. Alloys may share a load unless someone has said that they can't.

## Rules that must always hold
1. My sample is never put in a load whose temperature, time or atmosphere is outside its limits.
2. My sample is never put in a load with an alloy that's incompatible with it.
3. Only whole minutes logged inside my sample's range count toward its treatment, and it doesn't advance by itself until it has enough.
4. If my sample is overheated, it doesn't advance until I decide.
5. A claim serves the oldest request that the furnace can run, and as many others as fit.
6. A sample is in one load at a time, a furnace runs one load at a time, and a log counts once.

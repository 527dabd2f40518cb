# Reviews

## 2027-01-08, at 01dddf4

**No bug found.** All of this was tried on the built server:
- 40 random histories of a lab, with restarts, against a separate model that tries every possible load. They had about 5,000 loads and 16,000 requests to change a duration, with rates, temperatures below zero and readings on each limit. Every load, verdict, refusal, `can_run` and history agreed.
- 80 claims with rates, on queues of 60 to 2,000 samples in up to 25 alloys. Each load was as large as an exhaustive search allows.
- Strangers, wrong roles, disabled accounts, repeated keys, and odd numbers, ids, names and labels.
- 400 changes of duration racing a claim, 400 racing a log, and kills during changes. No acknowledged change was lost, and no retry was saved twice.
- The largest sizes: 10,000 samples of 50 steps, 500 alloys, 200 furnaces and 100,000 readings. Claims and logs took under 0.1 s, and 40 claims by 8 callers at once shared no sample.
- Full memory, a second server on the same data, data behind a link, and data files cut short or removed.

### For the owner to decide
Each of these was seen, and could hurt a user. All but the last follow README.md or NOTES.md. Unless it says otherwise, the sample asks for 500–540 degrees for 30–40 minutes, in a furnace with a tolerance of 2 that heats by 10 and cools by 2.

1. **A sample can finish on limits that its metallurgist tried to correct.** In a 30-minute load, a change to 45–55 gets `conflicts_with_load`, and isn't in its history. The log then finishes the sample, and the same change gets `treatment_ended`. Likewise, 20–25 is refused, and the sample advances with 37 minutes. Should such a sample be held when its load ends? This is NOTES.md's second open question.
2. **Rounding each stretch can hide a whole treatment.** A sample of 30–33 minutes is set at 502.5. A 30-minute log, read each second, shows 502 but for one reading of 499.9 each minute. That's 29 minutes in range, and earns 0. The sample gets 30 more and finishes, after 59 minutes and with no hold.
3. **A wrong log can't be taken back.** One 15-minute log, sent for two loads in turn, finished a sample. A log cut off while the furnace was still cold put its sample back in the queue, and the real one, of 700 degrees, got `load_ended`. So did a hot log after a cancellation in the first 10 minutes.
4. **Resuming forgets a gap.** A sample was held after 20 minutes and a gap of nearly 10 hours, with 510 degrees on both sides. After `resume`, 10 more minutes finished it. So did a change to 20–20, with no `already_longer`.
5. **Saving a furnace resets what's left out.** Sending only the required fields, to change its capacity, put it back in service, set its tolerance to 0 and removed its rates. With no rates, a log that begins at second 36,000, already at 510 degrees, advances its sample with no gap.
6. **Alloys that are declared incompatible during their shared load** both advance. Only whoever declared it is told of the load.
7. **A manager can release an overheated sample,** by disabling its metallurgist, adding an account, handing the sample to that, and deciding from it.
8. **A long queue.** One metallurgist's 10,000 samples get everyone else's requests refused. With those in 100 alloys, 3 of 10 claims had `is_fullest: false`.
9. **A data file that's cut short after a crash loses saved work.** After a kill, with `state.1` cut in half, the server started without its samples and load. It only logged that it had removed an incomplete line. After a clean stop, it refused to start on such a file. That's how the store recovers, but README.md doesn't say how to make a safe backup.

README.md also says that any write that repeats an `idempotency-key` gets its first reply. One that was refused runs again: a withdrawal got 409, and then 200 under the same key once its load was canceled. That's reasonable, so it's the sentence that needs correcting.

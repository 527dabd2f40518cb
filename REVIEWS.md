# Reviews

Items 2, 5, 11 and 13, and the filters in item 14, have since been fixed. The owner has settled item 1 as built, and left the other gaps as they are.

## 2027-01-08, at 01dddf4

**No bug found.** All of this was tried on the built server:
- 40 random histories of a lab, with restarts, against a separate model that tries every possible load. They had about 5,000 loads and 16,000 requests to change a duration, with rates, temperatures below zero and readings on each limit. Every load, verdict, refusal, `can_run` and history agreed.
- 80 claims with rates, on queues of 60 to 2,000 samples in up to 25 alloys. Each load was as large as an exhaustive search allows.
- Strangers, wrong roles, disabled accounts, repeated keys, and odd numbers, ids, names and labels.
- 400 changes of duration racing a claim, 400 racing a log, and kills during changes. No acknowledged change was lost, and no retry was saved twice.
- The largest sizes: 10,000 samples of 50 steps, 500 alloys, 200 furnaces and 100,000 readings. Claims and logs took under 0.1 s, and 40 claims by 8 callers at once shared no sample.
- Full memory, a second server on the same data, data behind a link, and data files cut short or removed.

### For the owner to decide
Each of these was seen, and could hurt a user. All but the last follow README.md or NOTES.md. Unless it says otherwise, the sample asks for 500–540 degrees for 30–40 minutes, in a furnace with a tolerance of 2 that heats by 10 and cools by 2.

1. **A sample can finish on limits that its metallurgist tried to correct.** In a 30-minute load, a change to 45–55 gets `conflicts_with_load`, and isn't in its history. The log then finishes the sample, and the same change gets `treatment_ended`. Likewise, 20–25 is refused, and the sample advances with 37 minutes. Should such a sample be held when its load ends? This is NOTES.md's second open question.
2. **Rounding each stretch can hide a whole treatment.** A sample of 30–33 minutes is set at 502.5. A 30-minute log, read each second, shows 502 but for one reading of 499.9 each minute. That's 29 minutes in range, and earns 0. The sample gets 30 more and finishes, after 59 minutes and with no hold.
3. **A wrong log can't be taken back.** One 15-minute log, sent for two loads in turn, finished a sample. A log cut off while the furnace was still cold put its sample back in the queue, and the real one, of 700 degrees, got `load_ended`. So did a hot log after a cancellation in the first 10 minutes.
4. **Resuming forgets a gap.** A sample was held after 20 minutes and a gap of nearly 10 hours, with 510 degrees on both sides. After `resume`, 10 more minutes finished it. So did a change to 20–20, with no `already_longer`.
5. **Saving a furnace resets what's left out.** Sending only the required fields, to change its capacity, put it back in service, set its tolerance to 0 and removed its rates. With no rates, a log that begins at second 36,000, already at 510 degrees, advances its sample with no gap.
6. **Alloys that are declared incompatible during their shared load** both advance. Only whoever declared it is told of the load.
7. **A manager can release an overheated sample,** by disabling its metallurgist, adding an account, handing the sample to that, and deciding from it.
8. **A long queue.** One metallurgist's 10,000 samples get everyone else's requests refused. With those in 100 alloys, 3 of 10 claims had `is_fullest: false`.
9. **A data file that's cut short after a crash loses saved work.** After a kill, with `state.1` cut in half, the server started without its samples and load. It only logged that it had removed an incomplete line. After a clean stop, it refused to start on such a file. That's how the store recovers, but README.md doesn't say how to make a safe backup.

README.md also says that any write that repeats an `idempotency-key` gets its first reply. One that was refused runs again: a withdrawal got 409, and then 200 under the same key once its load was canceled. That's reasonable, so it's the sentence that needs correcting.

## 2027-01-08, at 8a0a3f7

**No bug found.** This looked where the review above didn't. On the built server:
- Upgrading the data of three older builds (f4d044f, 60cd8f7 and d821a9f), directly and in turn, after clean stops and kills, with loads running and samples held. Every record, token and repeated key was kept, and work went on. Each older build refused the newer data, and left it usable.
- Canceling in real time, across a kill: accepted at 9:58, and refused at 10:01.
- 1,878 logs of up to 100,000 readings from 4 callers, through 27 kills and stops, in 256 MB. Each counted once and read back exactly. Five copies of the folder, taken while it was busy, all started and had the logs that were acknowledged before them.
- Paging through samples, loads and histories at four sizes, and across a withdrawal and a restart. Nothing was skipped or repeated.
- Changing passwords, signing out, guessing, a second manager, handovers, keys shared between callers, and logs with repeated fields.
- 200 claims racing a new incompatibility, 100 departures racing a decision and a change of duration, and 40 logins racing a new password.
- 500 alloys with the longest names, nearly all incompatible. It works, though the data came to 2.7 GB, and a start after a kill took 10 s.
- 90 claims on queues of 50 to 100 samples, each of its own alloy, against an exact search. `is_fullest: true` was always right.

In simulation only: a full disk, failing syncs, power cuts, a 30-day run, and moving the clock both ways. Nothing that was acknowledged was lost, and requests kept their order.

### More for the owner to decide
Each of these was seen, and could hurt a user. None breaks a rule as README.md and NOTES.md give it.

10. **A short queue can get a load that's half of what fits.** NOTES.md allows for the search giving up, but says that it took hundreds of samples in trials. It can take 62. Take a furnace of 100 places, and samples with the same step, each of its own alloy, in this order:
    - one that suits all the others;
    - X, and then 20 that are each incompatible with X alone;
    - 10 groups B, C, D and E, where only B–C, B–D and C–E are incompatible.

    The claim has 22 samples, with `is_fullest: false`. With X withdrawn, it has 41. Random queues of 100 alloys, with about 100 incompatible pairs, fell short in 6 of 10 claims, at worst with 49 of 54. Queues in 40 alloys or fewer all had `is_fullest: true`. Will the lab have 60 alloys waiting at once?
11. **A manager who leaves can't be shut out.** Starting with a new `MANAGER_NAME` adds a second manager, but `DELETE /people/:id` on the first gets 403 `outranked`, even from that account itself. Starting with a new `MANAGER_PASSWORD` changes nothing. The first manager could still log in, and disable a technician for good. Only someone who knows that password can change it, and README.md mentions none of this.
12. **A forgotten password costs the account.** No route resets one, and a disabled person's name gets 409 `taken`. They need a new name, and a handover of each sample. Until then nobody can withdraw those samples, and they still go into loads.
13. **A log that's sent to the wrong route is dropped without a word.** `POST /loads/:id/cancel`, with readings of 700 degrees as its body, got 200 within the 10 minutes, and its 500–540 degree sample waited again. `/log-lost` ignores a log too. Should they refuse a body?
14. **Lists ignore what they don't understand.** `GET /samples?from=zzz` starts from the first page, and `GET /loads?status=running` and `GET /samples?metallurgist=x` get 200 with no filter.
15. **Two gaps that NOTES.md and README.md name were confirmed.** After `too_late_to_cancel`, setting the clock back let the same load be canceled. A full disk refuses a cancellation and a login too, so the 10 minutes can run out meanwhile.

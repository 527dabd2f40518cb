# Shared furnace loads

This is an HTTP service for a lab that heat-treats small batches of watch springs, which it calls samples. Metallurgists request a sequence of steps for each sample, and each step has a range of temperatures, a range of minutes and an atmosphere. A technician claims work for a free furnace, and gets a load: a group of samples, with one setting that suits them all. When the technician returns the temperature log, each sample advances, needs more time, or is held as overheated until its metallurgist decides. A manager looks after the accounts and the furnaces.

NOTES.md has the rules that must always hold, the limits on sizes, and the finer rules that this page leaves out.

## Running it

Build the service, and start it:

    stet build
    MANAGER_NAME=boss MANAGER_PASSWORD='a long password' tmp/main

The first start creates the manager's account. The service listens on 127.0.0.1:8080 and keeps its data in the folder `data`, unless you set `HOST`, `PORT` or `DATA`.

Run this in another terminal to take two samples through one load. It needs bash, curl and Python.

```sh
api() { curl -s -X "$2" "127.0.0.1:8080$3" ${1:+-H "Authorization: Bearer $1"} ${4:+--json "$4"}; echo; }
field() { python3 -c "import json, sys; print(json.load(sys.stdin)['$1'])"; }
login() { api "" POST /login '{"name": "'$1'", "password": "a long password"}' | field token; }

boss=$(login boss)
api $boss POST /people '{"name": "mia", "password": "a long password", "role": "metallurgist"}'
api $boss POST /people '{"name": "tom", "password": "a long password", "role": "technician"}'
api $boss PUT /furnaces/tube '{"min_celsius": 100, "max_celsius": 900, "tolerance_celsius": 2,
  "atmospheres": ["argon", "vacuum"], "capacity": 8}'

mia=$(login mia)
api $mia POST /alloys '{"name": "nivaflex", "incompatible_with": []}'
api $mia POST /samples '{"label": "lot 1", "alloy": "nivaflex", "steps": [{"min_celsius": 500,
  "max_celsius": 520, "min_minutes": 2, "max_minutes": 5, "atmosphere": "argon"}]}'
api $mia POST /samples '{"label": "lot 2", "alloy": "nivaflex", "steps": [{"min_celsius": 510,
  "max_celsius": 540, "min_minutes": 3, "max_minutes": 6, "atmosphere": "argon"}]}'

tom=$(login tom)
load=$(api $tom POST /furnaces/tube/claim | field id)
api $tom POST /loads/$load/log '{"readings": [{"second": 0, "celsius": 514.5},
  {"second": 60, "celsius": 515}, {"second": 120, "celsius": 516}]}'
```

The claim puts both samples in at 515 degrees for 3 minutes, but the log only shows 2. That finishes lot 1, while lot 2 goes back to the queue for one more minute. The script prints each person, furnace, alloy and sample that it adds, and last the judged load. That's shown here on several lines, with `…` for its ids and its time:

```json
{"id": "…", "furnace": "tube", "technician": "…", "claimed_at": "…", "status": "judged",
 "setting": {"celsius": 515.00, "minutes": 3, "atmosphere": "argon"},
 "places": [
  {"sample": "…", "label": "lot 1", "alloy": "nivaflex", "step": 1, "ramp_minutes": 0,
   "judgment": {"verdict": "advances", "minutes": 2}},
  {"sample": "…", "label": "lot 2", "alloy": "nivaflex", "step": 1, "ramp_minutes": 0,
   "judgment": {"verdict": "needs_more_time", "minutes": 2}}],
 "is_fullest": true, "log": {"peak_celsius": 516.00, "unlogged_seconds": 0}}
```

## How a load is chosen

A claim starts with the oldest waiting sample that the furnace can run, and adds as many others as fit. They have to share one setting, which is a temperature, a time and an atmosphere, and no two may have incompatible alloys. The setting stays the furnace's `tolerance_celsius` inside each sample's range of temperatures. It's long enough to bring each one's step up to its `min_minutes`, and takes none past its `max_minutes`. Of the settings that would do, the service picks the shortest time, and then the middle temperature.

The search for the fullest load can give up, as it may when dozens of different alloys are waiting. The load then has `is_fullest: false`. It still suits every sample in it, but a larger one might have been possible.

A request that no furnace can run is still accepted, and waits until one can. A waiting sample shows `can_run`, which is true if some furnace in service, busy or not, could run its current step alone. `GET /samples/:id/furnaces` gives the first reason why each one can't: `out_of_service`, `atmosphere`, `temperature` or `ramp`, which is explained under Ramps.

## How a log is judged

A log is a list of readings, each with a `second` and a temperature in `celsius`. The service judges each sample separately, by the range of its current step. Each unbroken stretch of readings in that range earns its whole minutes, and the verdict is one of these:
- `advances`: the step has its `min_minutes`, so the sample goes on to its next step, or finishes.
- `needs_more_time`: the sample keeps its minutes, and waits for another load.
- `overheated`: the sample was harmed, or may have been. It keeps the minutes that it earned, and is held.

An overheated sample has the first of these causes that applies. The last two go by time that earns nothing, which is explained below.
- `too_hot`: a reading is above its range.
- `too_long`: its step has had more than `max_minutes`.
- `log_gap`: the log has a gap or the sample has `unseen_seconds`, and either the step is short of `min_minutes`, or its minutes so far plus this log's `unlogged_seconds` and those `unseen_seconds` come to more than `max_minutes`.
- `unsteady`: its minutes so far or its `min_minutes`, whichever is more, plus its `lost_minutes`, this log's `unlogged_seconds` and its `unseen_seconds` come to more than `max_minutes`.

A held sample shows `held_by`, the id of the load that held it. It stays held until its metallurgist decides to advance it, resume the step, repeat the step or scrap it.

**A wrong or cut-off log can't be taken back,** so check it before you send it. The first log that's accepted ends the load, and another gets 409 `load_ended`. A log from another run can finish a sample that never had its treatment. One that was cut off while the furnace was still cold puts its samples back in the queue, as if they had never been heated. If you don't trust a log, report it lost instead. If a wrong one has already gone in, tell the samples' metallurgists. They can withdraw a sample that's waiting or decide about one that's held, but a finished one stays finished.

### Time that earns nothing

Neighboring readings that are more than 65 seconds apart leave a gap, whatever their temperatures. A gap earns nothing, and all of it counts in the load's `unlogged_seconds`. Time before the first reading or after the last can't be seen, so log the whole run. But a treatment below room temperature needs a log that starts cold, since any reading above its range overheats it.

The seconds that are left over from each stretch's whole minutes are lost. They earn nothing, but add up across a step's loads, and start from 0 on a new step and after any decision. Their total, rounded down to minutes, is the sample's `lost_minutes`. A log's judgment shows that total, this log included, unless it's 0. Settings, `can_run`, cancellations and changes of duration ignore them. Logs that were judged by a version without lost minutes add none.

If the load has rates for heating or cooling (see Ramps), a log that starts late or stops early gives a sample `unseen_seconds`. They're the time to heat from its `min_celsius` to the first reading, and to cool there from the last, added exactly and then rounded up. A reading that isn't above `min_celsius` gives none. They earn nothing, and are a gap for that sample alone. Its judgment shows them unless they're 0, and they aren't in the load's `unlogged_seconds`.

**Rounding can still hide up to 59 seconds** in all, since `lost_minutes` is rounded down. A sample that may have 33 minutes advances after 33:59 in range. A stretch also runs only from its first reading in range to its last, so up to 65 seconds at each end count as neither earned nor lost. A log that's read each minute, with every other reading too cold, shows no time in range at all. So read often where a furnace runs close to a limit.

### Ending a load without a log

If a load was heated but has no log, report that with `/log-lost`, which holds all of its samples as `overheated`, with the cause `log_lost`. If it was never heated, `/cancel` puts them back in the queue. Neither can be taken back.

Canceling a load more than 10 minutes after its `claimed_at` gets 409 `too_late_to_cancel`. Return its log, or report it lost. If it was never heated, a cold log ends it: one reading below its samples' ranges is enough, and its samples wait again with the minutes that they had.

`/cancel` and `/log-lost` take no body, or an empty JSON object. Anything else, such as a log, gets 400, or 413 if it's over 64 KiB, and the load keeps running.

## Routes

Bodies are JSON. Everyone who is signed in may use every GET. A write that repeats an `idempotency-key` header within a day gets its first reply, unless it has a password: a repeat of `POST /people` gets 409 `already_done`, and a login runs again. A write that was refused also runs again. An error is `{"error": code, "message": text}`.

| Route | Who | What it does |
|-|-|-|
| `GET /healthz` | anyone | Answers 200 while the service is up |
| `POST /login` | anyone | `{name, password}` gets a bearer `token` |
| `POST /logout` | anyone signed in | Ends the session of the token that's sent, and no other |
| `POST /password` | anyone signed in | `{old_password, password}` gets a new `token` |
| `POST /people` | manager | Adds `{name, password, role}`, a `metallurgist` or a `technician` |
| `DELETE /people/:id` | manager | Disables an account for good. See Replacing a manager |
| `PUT /furnaces/:name` | manager | Saves `{min_celsius, max_celsius, atmospheres, capacity}`, and any of `tolerance_celsius`, `in_service`, `heating_per_minute` and `cooling_per_minute`. An existing furnace keeps those that are left out, and a new one gets 0, true and no rates. Send a rate as null to remove it |
| `POST /alloys` | metallurgist | Adds `{name, incompatible_with}` |
| `PUT /alloys/:name/incompatible/:other` | metallurgist | Keeps two alloys apart, and lists the `running_loads` that already have both |
| `DELETE /alloys/:name/incompatible/:other` | manager | Lets them share again |
| `POST /samples` | metallurgist | Requests `{label, alloy, steps}` |
| `POST /samples/:id/withdraw` | its metallurgist | Takes a waiting sample out of the queue |
| `POST /samples/:id/decision` | its metallurgist | `{decision, load, note}` for a held sample: `advance`, `resume` the step, `repeat` it from 0 minutes, or `scrap`. `load` has to be the sample's `held_by`, and any other id gets 409 `wrong_hold` |
| `POST /samples/:id/duration` | its metallurgist | Replaces a step's limits with `{step, min_minutes, max_minutes}`. See Changing a duration |
| `POST /samples/:id/handover` | manager | Gives a disabled metallurgist's sample to `{metallurgist}`, an id |
| `POST /furnaces/:name/claim` | technician | Answers 201 with a load, or 204 if the furnace can run nothing that's waiting |
| `POST /loads/:id/log` | technician | Judges each sample by `{readings}`, which should be at most 65 seconds apart |
| `POST /loads/:id/cancel` | technician | Returns the samples of a load that was never heated, up to 10 minutes after its `claimed_at` |
| `POST /loads/:id/log-lost` | technician | Holds the samples of a load that was heated, but has no log |
| `GET /people`, `/furnaces`, `/alloys` | anyone signed in | Lists them all. A busy furnace has its `load` |
| `GET /samples`, `/samples/:id`, `/samples/:id/history` | anyone signed in | Shows samples and their histories, oldest first. The list takes `?status=`: `waiting`, `in_load`, `held`, `finished`, `scrapped` or `withdrawn` |
| `GET /samples/:id/furnaces` | anyone signed in | Lists every furnace as `{name, can_run}`, with a `reason` if it can't. A sample that isn't waiting gets 409 `not_waiting` |
| `GET /loads`, `/loads/:id`, `/loads/:id/log` | anyone signed in | Shows loads, newest first, and their logs |

Samples, histories and loads come in pages: pass `?limit=` (up to 200), and a reply's `next` as `?from=`. A query parameter that one of those lists doesn't take gets 400 `unknown_name`, with its name in `field`. The atmospheres are `air`, `vacuum`, `argon`, `helium`, `nitrogen`, `hydrogen` and `forming_gas`.

## Ramps

Springs are in range while a furnace heats and cools. To plan for that, give the furnace `heating_per_minute` and `cooling_per_minute`, in degrees from 0.01 to 10,000. A rate that it doesn't have takes no time, as in a quench. **Leave both off a furnace for cold treatments,** since ramps assume that a run starts and ends below a sample's range. A load shows the rates that its furnace had at the claim, and is judged by them.

A sample's rise is the setting's temperature, plus the furnace's tolerance, minus its step's `min_celsius`. Its ramp is the rise divided by each rate, added exactly and then rounded up to whole minutes. A setting only suits it if the setting's minutes plus that ramp are within what's left of `max_minutes`. A ramp never shortens a setting's time, so a tight request gets a cooler setting, or fewer companions. Each place shows its `ramp_minutes`.

Say that a furnace strays by 2 degrees, heats by 10 a minute and cools by 2. A sample of 500 to 540 degrees for 30 to 40 minutes has 10 minutes to spare, which allow 502 to 514.66 degrees. So it's set at 508.33 for 30 minutes, with a ramp of 7. With at most 32 minutes, it would suit no setting of that furnace, and the reason would be `ramp`.

## Changing a duration

Until a sample's treatment has ended, its metallurgist may replace `min_minutes` and `max_minutes` on its current step or a later one. Send `POST /samples/:id/duration` both limits and the `step`, counted from 1, as in `{"step": 1, "min_minutes": 30, "max_minutes": 33}`. The reply is 200 with the sample, which keeps its age in the queue and its minutes. The new limits apply at once, and `can_run` follows them.

- A **waiting** sample whose current step already has the new `min_minutes` goes on to its next step with 0 minutes, or finishes with the minutes that it had.
- A **held** sample stays held until its metallurgist decides, whatever its new limits.
- A sample that's **in a load** stays there, and the load's log is judged by the new limits.

Each change adds one `duration_changed` event to the history, even if the step already had those limits. It has the `step`, and `from` and `to`, which are each `{min_minutes, max_minutes}`.

A refusal changes nothing, and is the first of these that applies:

| Reply | Why |
|-|-|
| 400 | A field is missing or unknown, `step` is below 1, or the limits aren't whole minutes from 1 to 43,200 with the minimum at most the maximum |
| 404 | There's no such sample |
| 403 | The caller isn't its metallurgist |
| 409 `treatment_ended` | It's finished, scrapped or withdrawn |
| 409 `no_such_step` | It has fewer steps than that |
| 409 `step_passed` | It's already on a later step |
| 409 `already_longer` | The step has had more than the new `max_minutes` |
| 409 `conflicts_with_load` | The step is in a running load, and already has the new `min_minutes`, or the load's minutes would leave it short of that, or those and its `ramp_minutes` would take it past the new `max_minutes` |

To make a change that conflicts with a load, have a technician cancel the load first, if it hasn't been heated. Otherwise its log is judged by the limits as they stand, and may pass the step.

## Backups

**Take a backup before you upgrade,** since an older version may refuse data that a newer one has saved. Stop the service for it. A copy of a running service's folder can have a file that's cut short, and the service may then start from it without the work that's missing.

1. Stop the service with Ctrl-C or SIGTERM, and wait until it has exited. If it was killed or it crashed, start it and stop it again first.
2. Pack the whole data folder, and compare the copy with it. This prints nothing if they agree.

       (umask 077; tar -czf backup.tar.gz data) && tar -dzf backup.tar.gz

3. Start the service again, and move the backup to another machine. Keep it private, since it has everyone's accounts.

To restore a backup, stop the service, set aside any data that it has, and unpack the backup in its place. `DATA_THERE=1` makes the service refuse to start if it finds no data, where it would otherwise begin an empty lab.

    mv data data.before-restore
    tar -xzf backup.tar.gz && DATA_THERE=1 tmp/main

Everything that was saved after the backup is gone. Old passwords, sessions and disabled accounts come back, and samples that have been heated since may be waiting again. So put those right before anyone claims a load.

The service can't see these backups, so it logs at each start that it knows of none. Set `BACKUP_SENT=none` to stop that.

## A forgotten password

No route resets a password, and `POST /password` needs the old one. So someone who has forgotten theirs needs a new account:

1. A manager adds them under a new name with `POST /people`. The old name gets 409 `taken`, even once it's disabled.
2. The manager finds the old account's id in `GET /people`, and disables it with `DELETE /people/:id`.
3. For a metallurgist, the manager finds the samples in `GET /samples` whose `metallurgist` is the old id, and gives each to the new id with `POST /samples/:id/handover`. Until then those samples still go into loads, and nobody can withdraw them or decide about them.

A manager who has forgotten their own password follows the steps below.

## Replacing a manager

1. Restart the service with a `MANAGER_NAME` that nobody has had, and that person's `MANAGER_PASSWORD`. This adds a manager. A name that's been used before changes nothing, so it neither resets a password nor brings back a disabled account.
2. The new manager logs in, finds the old one's id in `GET /people`, and sends `DELETE /people/:id`. That ends the old manager's sessions, and they can't log in again. It affects nobody else's account.
3. Anyone who still has the password that the old manager chose for them should change it.

A manager can disable any manager who was added before them. Disabling themselves or a later one gets 403 `outranked`. Managers who were added by a version without this rule count as added together, so they can't disable each other, and a new one can disable any of them. In every other way, all managers can do the same.

## Running out of room

Records are kept for good, with no quota, and all but the logs are in memory. The environment variable `STET_MEMORY` sets the limit, which is otherwise the container's or the machine's. With `STET_MEMORY=256M`, about 38,000 ordinary loads fit, which is roughly 150,000 for each GB. Each of those had 8 new samples of one step and a log of 121 readings, and the data folder came to 350 MB. Larger loads take more, and so does each claim that's canceled: 80 to 180 KB for 200 samples.

When memory or the disk is full, writes get 507 and save nothing, and reads go on. If the error is `memory`, restart the service with a higher `STET_MEMORY`, on a larger machine if need be. Otherwise, make room on the disk that has `DATA`, without deleting anything in that folder. Then have people send the refused requests again.

## What's proved, and what isn't

A proof covers every possible input, while a test covers only those that it tries. In short, these things are proved:
- A load's setting suits every sample in it, and no two of its alloys were incompatible when it was claimed.
- A claim serves the oldest request that the furnace can run.
- Only whole minutes that were logged inside a sample's range count, and each log gets the verdicts that this page describes.
- An overheated sample goes no further until its metallurgist decides.
- Each change to a sample adds to its history, which is never rewritten.

It's only tested that a load is the fullest possible, that requests are read and replies are written correctly, that signing in works, and that saved work survives a crash. `stet prove --thorough` checks the proofs, and `stet test --thorough --scripts` runs the tests.

**A sample's minutes are only the whole ones that were logged.** It may really have spent longer in its range, even past its `max_minutes`. Lost minutes can hold it when a log is judged, but settings and changes of duration ignore them, and a decision clears them. Gaps and `unseen_seconds` can hold a sample when their own log is judged, but later loads and changes of duration ignore them.

### In detail

**Proved of every change that a route saves,** including routes that are added later (src/rules/, src/lab/moves.stet and src/harms.stet):
- A new load has only waiting samples, each once, and fits a furnace that's in service. Its setting is one that the furnace can run, and is within the temperature, remaining time and atmosphere of each sample. No two of its alloys are incompatible at that time.
- A new load has its furnace's rates, and each place has its sample's ramp. Run as set, at those rates and at the top of the furnace's tolerance, it keeps no sample in range for more than what's left of its `max_minutes`.
- A new load is led by the oldest waiting request that its furnace could run.
- A load keeps its furnace, setting, rates, samples and ramps. It only changes by ending, once, and is never removed.
- A sample is `in_load` exactly when a running load has it, and no two running loads share a sample or a furnace. This holds of any data that began empty and was only changed by this version. Data from before isn't scanned.
- A load is judged exactly when a log is saved for it. That log counts for exactly its whole minutes inside each sample's range, and never for more time than it shows there. Nothing else adds minutes.
- A log holds a sample exactly when one of the four causes under How a log is judged applies. Otherwise the sample advances one step if it has enough minutes, and waits for more if it doesn't. The load records that verdict and cause, the log's `unlogged_seconds`, the sample's `unseen_seconds` at the rates of the claim, and its `lost_minutes`.
- A log's seconds in range that earn no whole minute are all added to the sample's lost seconds. Only a decision or the end of the step clears those, and each always does.
- A log holds any sample whose minutes and lost minutes come to more than its `max_minutes`.
- A canceled load's samples wait again, and a lost log holds them, on the same step with the same minutes.
- A load's `claimed_at` is the time of its claim. More than 10 minutes later, it only ends by its log or by a lost log.
- A held sample keeps its status, step and minutes until its metallurgist decides. It then advances one step, resumes, repeats or is scrapped, and its history shows that decision.
- A sample advances in only three ways: by a log, by such a decision, or because its metallurgist lowered `min_minutes` while it waited, and it already had that many.
- A new sample has had no treatment. Only its metallurgist withdraws it, and only while it waits. One that's finished, scrapped or withdrawn stays so.
- Each change to a sample adds to its history. Histories and logs are never rewritten.
- A sample's alloy, temperatures, atmospheres and number of steps never change. Nor does a step that it has passed, or any step once its treatment has ended.
- Only its metallurgist changes a sample's durations, and its history then shows who did, the step, and the limits before and after. A change adds no minutes, and doesn't move a sample that's held or in a load.
- A step's new `max_minutes` is never below the minutes that it has. If the step is in a running load, that load's time suits the new limits, allowing for its ramp.
- No alloy is made incompatible with itself.
- Only a manager gives roles, changes a furnace, lifts an incompatibility or hands a sample over.
- A sample is only requested for, or handed to, someone who has the metallurgist's role. Only a technician starts or ends a load.

**Proved of the functions that the routes call,** for a well-formed request from a caller who may use the route (src/alloys.stet, src/loads/, src/samples.stet and src/lab/):
- Every incompatibility that's accepted is saved, whether it comes by itself or in a new alloy's list.
- A claim is refused only if the furnace is unknown, out of service or busy, and gets no load only if the furnace can run nothing that's waiting.
- Of the samples that it's given, the planner leaves out none that could be added to its load, at any setting. The saved load has the planned setting, number of samples and `is_fullest`. That it's the fullest possible load is only tested.
- Waiting samples show `can_run`, and no others do. It's true exactly when some furnace in service has a setting that suits the sample. Each furnace that can't run it gets a `reason`, and no other does.
- Ending a load is refused only if it isn't running, or it's a cancellation after more than 10 minutes. It saves the log that it's given.
- A sample has a `held_by` exactly when it's held, and that's the load of the last judgment in its history. A decision is only carried out if it names that load.
- Its metallurgist's decision is refused only if the sample isn't held, or it names another load, or it would resume a step that has all its minutes.
- A change of duration is refused exactly when a 404, 403 or 409 under Changing a duration applies. Otherwise it saves the limits that it's given. It ends the step exactly when the sample was waiting on that step and already had the new `min_minutes`.

**Where the proofs stop.** They assume that the store works as its authors say. They cover calls that return, so a request could still panic or run into a limit, and then saves nothing. They don't see requests or replies. "Oldest" means the lowest id. What suits a sample is defined by `Setting.suits`, time in range by `seconds_inside`, a whole minute by `whole_minutes`, a gap by `seconds_in_gaps` and the time to heat and cool by `Rates.take_over`, so those five are worth reading.

**Checked before each change is saved:** the limits on the number of furnaces, alloys and waiting samples, which aren't proved. Most of the first list is checked again then, too. Three parts rest on their proofs alone: that the oldest request leads a load, the count of a log's minutes and its lost and unseen seconds, and that new limits suit a step's minutes and its running load.

**Only tested:**
- That no other choice of samples would make a fuller load where `is_fullest` says so, and that older requests win a tie. The plan is compared with trying every possible load, on small queues. On queues of up to 1,000, it has to find a larger batch that's hidden among them.
- That a setting has the shortest time and the middle temperature, and whether a furnace's `reason` is `temperature` or `ramp`.
- That the routes act on what was sent, give the planner the whole queue and show what was saved, and that ids follow the order of requests. The server is compared with a plain model of the lab, as well as with examples.
- What a history says of events other than decisions and changes of duration, and their order. So it's only tested that the last judgment there names the load that held the sample.
- Which requests get 400, which refusal a change of duration gets, and that an accepted one adds exactly one event.
- That each route that writes to a load either judges a log that it's sent or refuses it.
- That saving an existing furnace changes only what was sent.
- Signing in, who may disable whom, that only a metallurgist requests a sample or adds an alloy or an incompatibility, and that only a leaver's sample is handed over.
- What happens with simultaneous requests, crashes and disk faults.
- The largest sizes, in test/run.stet. A claim on a queue of 10,000 took about 0.25 s at worst.

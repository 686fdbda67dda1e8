# Reviews

## 2027-01-08, at 762dce6 (after "Pause a rollout")

**No bug found.** Times below are in seconds.

### Tried, on the built server
- Pausing: every role and a stranger, repeats, a restart, begins that race a pause, a resume that's
  replayed by its idempotency key, and data from the build before pauses with a step open.
- The plan and forecasts against a separate second-by-second model: 1,500 random teams with branches,
  waits, overlapping passes, ties, shifts and paused rollouts. All agreed. Their runs hadn't begun, so
  runs that are cut off or behind were only tried in scenes by hand.
- 120 begins, 60 at a time, for three seats, two admins removing each other, a removed member's token,
  and five kills under 16 operators. No acknowledged step was lost or logged twice.
- A data file that's cut short, emptied, missing or corrupted, and a second server on the same data.
  Each refuses to start. Data behind a link works.
- Readings at their limits, choices that look like numbers or `true`, misspelled and repeated fields,
  odd dates, and paging.
- The largest timetables and procedures, and 5,000 runs. Operators' requests didn't wait for plans.
- Not tried: setting the clock back.

### For the owner to decide
README.md or NOTES.md names each of these, so they aren't bugs, but they could hurt. Worst first.

1. **A pause doesn't stop a patch whose stretch has begun** (NOTES.md, question 1). The steps are
   `check`, `load` and `switch`, with no safe point. Begin `check`, pause, and confirm it: the advice is
   to begin `load`, with no mention of the pause, and begin is accepted. The ticket says to hold and
   refuse. Only `safe_before` on `load` lets a pause stop it.
2. **A pause can leave a spacecraft unsafe while it's in contact** (question 2). The steps are `open`
   and `close`, and the passes 0–3 and 4–600. Begin `open`, pause, and verify it as done at 4: `close`
   gets 409 `paused`, with `safe: false`. Letting it through means resuming every satellite.
3. **A new timetable can undo a report of lost contact.** In a pass 0–600, report contact lost at 0. At
   1, upload the pass as 1.5–600, or from the present on with the station respelled. A stretch is then
   offered, though nobody reported contact regained.
4. **A new timetable can stop a stretch while the link is up.** After `open` is confirmed, upload only
   future passes: `close` holds with `no_contact` until the next one. It also holds if the live pass's
   start is moved to before an earlier report of lost contact.
5. **Canceling drops a required wait.** Confirm `load`, which `switch` must follow by 600, cancel, and
   roll out `switch` alone. It's offered at once.
6. **A run with a step open can't be canceled if its satellite has no more passes,** even with
   `made_safe` (409 `step_open`). It stays unsafe and unfinished, with a null forecast, for good.
7. **The largest plan can take twice README.md's "half a minute",** with no passes overlapping. 1,000
   satellites with 2,000 passes of 600 every 5,700, 500 one-step stretches of 120, and 1,000 touching
   shifts of eight hours took 45 to 57 with one seat, and 20 to 28 with 20. A plan is stopped at 120.

## 2027-01-08, at 1e32aeb (a second look, where the first didn't)

**One bug found,** in forecasts. The advice was right throughout. Times below are in seconds.

### Bug: a run that's cut off in a step can finish before its forecast's `earliest`
- **Input.** The steps are `open` (1), `close` (10) and `report` (2, with `safe_before`). The passes
  are Svalbard 0–12 and Troll 12–18. Begin `open` at 0. At 9, confirm it and begin `close`. At 12,
  verify `close` as done, and then do `report`.
- **What it did.** At 9, `earliest` is null, not exact, which means that the passes run out even at
  best. At 12, before anyone has sent anything more, it's 14 and exact. The run finishes at 14.
  Without `report`, and with Troll 12–600, the forecast is 19 to 29 at 9, and then 12 to 22, exact, at
  12. That run finishes at 12.
- **The right answer.** The two forecasts can't both be true. By NOTES.md's rule 13, an inexact one
  gives true bounds and an exact one the true times, and README.md only lets `earliest` be too soon.
  If a step may be verified as done before its stated time is up, `earliest` at 9 has to be 14 at most
  (12 in the second case). If it always takes its stated time, the exact forecasts at 12 are too soon.
  NOTES.md does say that `earliest` supposes no cut-off, but not that it then stops being a bound.
- **When.** It takes a late stretch, and contact that comes back before the step's time is up, as at a
  handover between stations. It showed in 86 of the random forecasts below.

### Tried
- Runs in progress on the built server, in real time, against a separate model: 256 random teams of
  seven, with late, early and cut-off steps, lost and regained contact, pauses, shifts and 397 kills.
  About 46,000 plans and 37,000 forecasts agreed, but for the bug above. No log lost an entry.
- Setting the clock back by up to 50 minutes, in a simulated server, with a step open, confirmed, lost
  or verified. Reads, plans and actions all went on working.
- Up to eight large plans or twelve large rollouts read at once, while 20 operators polled. None was
  refused, and no operator waited over 0.04.
- Retries by idempotency key, with the largest procedure, rollout and roster, across a restart, and
  with another run's key. Nothing was done twice.
- Odd names and passwords, a password change with two sessions, 240 members, and a restart after
  `ADMIN_NAME`'s member was removed.
- A log of 279 entries by pages, another list's cursor, logged numbers after a restart, a procedure
  posted as it reads back, a leap second, and a procedure that takes 1,000 years.
- Memory that's full: reads, a pause and a report of lost contact still worked, but see 5 below.
- Writes that fail, under a limit on file size. They got 507, a retry worked once it was lifted, and
  after a restart the log had just the entries that were acknowledged.
- Data from the first build (4fd173f), with runs open, cut off, waiting and canceled. Their advice,
  forecast times and logs were the same, and a new timetable, a roster and the plan worked on them.
- Putting back a copy of the stopped server's data, the order of 60 rollouts across restarts, and lists
  of 200 of the largest procedures and timetables.
- Not tried: a disk that's really full, and the toolchain's backup tool.

### For the owner to decide
NOTES.md allows the first four, worst first, and the fifth is the server library's way. So they aren't
bugs, but they could hurt.

1. **A step can be repeated while its first attempt may still be running.** Begin `fire` (30), report
   contact lost and regained at once, and verify it as not done. The run shows `safe: true`, and
   attempt 2 is accepted in the same second. The advice doesn't warn that it's too soon to tell.
2. **Setting the clock back lets a cut-off step skip verifying.** In a pass 0–600, begin `open` at 500.
   At 610 it's `unconfirmed`. Set the clock to 590: confirming is accepted, and `close` is offered.
3. **A late report of lost contact gives up the next station's pass.** The passes are Svalbard 0–3 and
   Troll 3–600. Begin a step, and report Svalbard's loss at 4. The unsafe run holds until null, though
   Troll is up, until someone reports contact regained. A `station` in the report's body is ignored.
4. **Confirming before `contact_ends` can still be too late.** The steps are `open` (1) and `close` (1,
   after a wait of 3), and the passes 0–7 and 900–1500. Confirm `open` at 4.2: the valve stays open
   until 900. The advice to confirm has no `at_risk`, so only the forecast hints at the real deadline.
5. **A full store stops operators short of a safe point.** With `STET_MEMORY=256M`, confirm `open`, and
   then post procedures of 200 KB until they're refused (about 750). The advice is to begin `close`, and
   /healthz says ok, but an operator's begin or confirm gets 507, as does an engineer's cancel. An
   admin's confirm is saved, and a restart freed enough to go on. Procedures, runs and logs can't be
   deleted, and README.md doesn't mention the limit.

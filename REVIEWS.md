# Reviews

## 2027-01-08, at 762dce6 (after "Pause a rollout")

**No bug found.** Times below are in seconds.

### Tried, on the built server
- Pausing: every role and a stranger, repeats, a restart, begins that race a pause, a resume that's
  replayed by its idempotency key, and data from the build before pauses with a step open.
- The plan and forecasts against a separate second-by-second model: 1,500 random teams with branches,
  waits, overlapping passes, ties, shifts and paused rollouts. All agreed. Their runs hadn't begun, so
  runs that are cut off or behind were only tried in scenes by hand.
- 120 begins, 60 at a time, for three seats, two admins removing each other, a removed member's token,
  and five kills under 16 operators. No acknowledged step was lost or logged twice.
- A data file that's cut short, emptied, missing or corrupted, and a second server on the same data.
  Each refuses to start. Data behind a link works.
- Readings at their limits, choices that look like numbers or `true`, misspelled and repeated fields,
  odd dates, and paging.
- The largest timetables and procedures, and 5,000 runs. Operators' requests didn't wait for plans.
- Not tried: setting the clock back.

### For the owner to decide
README.md or NOTES.md names each of these, so they aren't bugs, but they could hurt. Worst first.

1. **A pause doesn't stop a patch whose stretch has begun** (NOTES.md, question 1). The steps are
   `check`, `load` and `switch`, with no safe point. Begin `check`, pause, and confirm it: the advice is
   to begin `load`, with no mention of the pause, and begin is accepted. The ticket says to hold and
   refuse. Only `safe_before` on `load` lets a pause stop it.
2. **A pause can leave a spacecraft unsafe while it's in contact** (question 2). The steps are `open`
   and `close`, and the passes 0–3 and 4–600. Begin `open`, pause, and verify it as done at 4: `close`
   gets 409 `paused`, with `safe: false`. Letting it through means resuming every satellite.
3. **A new timetable can undo a report of lost contact.** In a pass 0–600, report contact lost at 0. At
   1, upload the pass as 1.5–600, or from the present on with the station respelled. A stretch is then
   offered, though nobody reported contact regained.
4. **A new timetable can stop a stretch while the link is up.** After `open` is confirmed, upload only
   future passes: `close` holds with `no_contact` until the next one. It also holds if the live pass's
   start is moved to before an earlier report of lost contact.
5. **Canceling drops a required wait.** Confirm `load`, which `switch` must follow by 600, cancel, and
   roll out `switch` alone. It's offered at once.
6. **A run with a step open can't be canceled if its satellite has no more passes,** even with
   `made_safe` (409 `step_open`). It stays unsafe and unfinished, with a null forecast, for good.
7. **The largest plan can take twice README.md's "half a minute",** with no passes overlapping. 1,000
   satellites with 2,000 passes of 600 every 5,700, 500 one-step stretches of 120, and 1,000 touching
   shifts of eight hours took 45 to 57 with one seat, and 20 to 28 with 20. A plan is stopped at 120.

# Notes

## Rules that must always hold
1. A stretch of steps begins only if its longest branch reaches a safe point before contact ends.
2. A required wait is never cut short, or made longer, whatever passes or restarts come in between.
3. Once a step's contact has ended or been reported lost, the step can't be confirmed, and is verified
   before it's repeated or passed. No new timetable changes that.
4. No step is begun, confirmed or verified while the satellite is out of contact.
5. No step is repeated before its last attempt's stated time is up, in fact, in a forecast or in the plan.
6. Neither the roster nor a pause ever holds up a spacecraft that isn't safe. While its stretch's contact
   lasts, nothing does but a required wait.
7. A new timetable that still shows the pass in progress, usable and over the same station, never
   interrupts a step or a stretch.
8. If a step is confirmed before `confirm_before`, and later steps begin promptly and take their stated
   times, every branch reaches a safe point before `contact_ends`.
9. A reading leads to the step that the engineer named for it.
10. A satellite keeps its place, even through a pause: it runs one procedure at a time, that procedure
    doesn't change under it, and a step that was acknowledged is never lost or counted twice. A run
    that's finished or canceled never starts again.
11. A run's log has an entry for each step that's begun, confirmed or verified, and for a cancel. It
    has no others, and is never rewritten.
12. With a roster, no stretch starts from a safe point unless one shift covers its longest branch and
    has a seat free, even when operators act at once.
13. A pause never lets a safe spacecraft of its rollout start a stretch, and holds no run of another
    rollout. It lasts until an engineer resumes the rollout, even after a restart.
14. A forecast that says it's exact gives the true earliest and latest finish, if each step takes its
    stated time and begins as soon as it may. One that isn't exact gives true bounds.
15. A team that does just what the plan supposes is never refused, and finishes when it says.
16. Only the team sees anything, and only those with the role command a satellite or write procedures.

## Other rules
- One server is one team's, and every member sees everything. Admins may remove each other, but not
  themselves. To change someone's role, remove them and add them again.
- If the machine's clock is set back, a contact that had ended may go on. After a step back of up to a
  minute, actions keep the time of the last change until the clock catches up, so they may be accepted
  while a read says to hold.
- A pass includes its start but not its end. Each satellite's timetable is taken as given, so two
  satellites never compete for a station.
- A stretch has to fit one pass, even if passes overlap, since a handover may fail. Reaching a safe
  point at the very moment that contact ends is too late. There's no other margin, so a step's duration
  has to include the operator's time.
- A stretch that falls behind is still offered while its contact lasts, marked `at_risk`.
- Advice doesn't name the station. Where passes overlap, it goes by the one that lasts longest.
- A step may be confirmed sooner or later than its duration, as long as its contact lasts.
- A first step's wait counts from the start of the rollout.
- A run is canceled short of a safe point only if an engineer states that the spacecraft has been made
  safe in some other way. That's logged, and taken on trust.
- A run can't be canceled while a step is in progress or unconfirmed, even if its satellite will never
  be heard again. The times in its rollout's forecast then stay null.
- A procedure can't loop, so its branches only lead to later steps.
- A procedure is refused if it has a step that can't be reached, or a branch that no reading could
  take. It can't be edited or deleted, so a revision is a new procedure.
- A number has at most six decimal places. One that equals a limit isn't below or above it, and one
  outside `min` to `max` is refused.
- A rollout starts on all of its satellites or on none, even if their timetables have no room for it.
  Its forecast leaves out canceled runs, and is null if all were canceled.
- A forecast takes verifying to need no time.
- If the step that's open won't end before its contact does, the forecast already has the times that it
  will have after the cut-off, though it isn't `exact` until then.
- `earliest` allows for a cut-off only in the step that's open, so in any other stretch that has fallen
  behind it may be after the last pass. There `latest` supposes that what's left is done again, so it
  may be null for a run that's sure to finish. If the stretch's first step is still open, doing it
  again needs a shift.
- A shift includes its start but not its end, as a pass does. Shifts that touch aren't joined, and
  reaching a safe point at the very moment that the shift ends is too late.
- Seats are only counted. They aren't tied to members, so any operator may act for any run.
- A seat that's held counts against whichever shift is on, even if it was taken in an earlier one, or
  before there was a roster.
- A stretch's first step that's verified as not done leaves the run safe, so repeating it needs a
  shift and a seat.
- The plan has no entry for a seat that's already held at `as_of`. A run that can't finish still has
  entries, and takes seats, for the stretches that it can do.
- Confirming or verifying a step that hasn't begun is refused with the reason for any hold.

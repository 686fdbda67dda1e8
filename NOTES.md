# Notes

## Open questions
SPEC.md is silent on these. Each says what the service does until the owner decides.

- **What if a stretch falls behind once it has begun?** Holding would be sure to leave the spacecraft
  unsafe, so its steps are still offered while that contact lasts, marked `at_risk`. If contact ends
  first, the run shows `safe: false`, and what's left has to fit a pass before it resumes.
- **Is reaching a safe point at the very moment that contact ends in time?** No. There's no other
  margin, so a step's duration has to include the operator's time.
- **Are overlapping passes one contact?** No. A handover may fail, so a stretch has to fit one pass.
- **When does a wait start after a step that was verified as done?** At the verification, since nobody
  knows when the step took effect.
- **May a run be given up short of a safe point?** Only by an engineer who states that the spacecraft
  has been made safe in some other way. That's logged, and taken on trust.
- **May a procedure loop?** No. A loop has no longest branch, so branches only lead to later steps.

## Rules that must always hold
1. A stretch of steps begins only if its longest branch reaches a safe point before contact ends.
2. No step is begun, confirmed or verified while the satellite is out of contact.
3. A required wait is never cut short, or made longer, whatever passes or restarts come in between.
4. A step left unconfirmed by lost contact is verified before it's repeated or passed.
5. An operator is never told to stop short of a safe point while the stretch's contact lasts, except
   for a required wait.
6. A satellite keeps its place: it runs one procedure at a time, that procedure doesn't change under
   it, and a step that was acknowledged is never lost or counted twice.
7. Only the team sees anything, and only those with the role command a satellite or write procedures.
8. A reading leads to the step that the engineer named for it.
9. A run that's finished or canceled never starts again.
10. A run's log has an entry for each step that's begun, confirmed or verified, and for a cancel. It
    has no others, and is never rewritten.

## Other rules
- One server is one team's, and every member sees everything. Only admins add members. They may remove
  each other, but not themselves. To change someone's role, remove them and add them again.
- The machine's clock is trusted. If it's set forward or back, waits and passes move with it.
- A pass includes its start but not its end. Each satellite's timetable is taken as given, so two
  satellites never compete for a station or an operator.
- A new timetable replaces the old one whole. If none of its passes covers the time from when the last
  step began until now, that contact counts as lost.
- Reporting lost contact gives up the passes in progress, until it's reported regained. A step that
  had begun still has to be verified, and what's left of its stretch has to fit again.
- If a new timetable comes during a pass that was given up, any pass in it that has already started
  over that station is given up too, unless the station had another that could be used.
- A step may be confirmed sooner or later than its duration, as long as its contact lasts.
- Verifying needs contact. A step that's verified as not done is taken to have had no effect, and its
  wait isn't served again.
- A first step's wait counts from the start of the rollout. No wait carries over to another run.
- A procedure is refused if it has a step that can't be reached, or a branch that no reading could
  take. It can't be edited or deleted, so a revision is a new procedure.
- A number has at most six decimal places. One that equals a limit isn't below or above it, and one
  outside `min` to `max` is refused.
- A rollout starts on all of its satellites or on none, even if their timetables have no room for it.
  Its forecast leaves out canceled runs, and is null if all were canceled.
- A run can't be canceled while a step is in progress or unconfirmed.
- A forecast takes verifying to need no time. For a stretch that has fallen behind it's only a bound:
  `earliest` supposes that it's never cut off, and `latest` that what's left of it is done again.

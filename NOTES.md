# Notes

## Open questions
SPEC.md is silent on these. Each says what the service does until the owner decides.

- **What if a stretch falls behind once it has begun?** Holding would be sure to leave the spacecraft
  unsafe, so its steps are still offered while that contact lasts, marked `at_risk`. If contact ends
  first, the run shows `safe: false`, and what's left has to fit a pass before it resumes.
- **Is reaching a safe point at the very moment that contact ends in time?** No. There's no other
  margin, so a step's duration has to include the operator's time.
- **Are overlapping passes one contact?** No. A handover may fail, so a stretch has to fit one pass.
- **When does a wait start after a step that was verified as done?** At the verification, since nobody
  knows when the step took effect.
- **May a run be given up short of a safe point?** Only by an engineer who states that the spacecraft
  has been made safe in some other way. That's logged, and taken on trust.
- **May a procedure loop?** No. A loop has no longest branch, so branches only lead to later steps.

## Rules that must always hold
1. A stretch of steps begins only if its longest branch reaches a safe point before contact ends.
2. No step is begun, confirmed or verified while the satellite is out of contact.
3. A required wait is never cut short, or made longer, whatever passes or restarts come in between.
4. A step left unconfirmed by lost contact is verified before it's repeated or passed.
5. An operator is never told to stop short of a safe point while the stretch's contact lasts, except
   for a required wait.
6. A satellite keeps its place: it runs one procedure at a time, that procedure doesn't change under
   it, and a step that was acknowledged is never lost or counted twice.
7. Only the team sees anything, and only those with the role command a satellite or write procedures.

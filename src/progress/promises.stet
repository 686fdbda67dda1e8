// Proofs that the advice keeps a spacecraft safe, whatever the readings, the roster or a pause.
part of progress

// Whatever the readings turn out to be, a stretch that's offered at a safe point, or resumed after
// its contact ended, is over before the pass is.
pub proof fn offered_stretch_ends_in_contact(
  progress: Progress,
  situation: Situation,
  path: [Size],
) {
  spec procedure = situation.procedure
  spec now = situation.now

  require progress.is_in(procedure),
    progress.is_safe(procedure) or not progress.is_same_contact(now)
  require procedure.is_branch(path), path[0] == progress.place

  claim if progress.advise(situation) is :begin(_) {
    any pass in situation.timetable.passes {
      pass.start <= now and now + procedure.time_along(path) < pass.end
    }
  }

  no_branch_is_longer(procedure, path)
}

// Short of a safe point, and while the stretch's contact lasts, only a required wait stops a step,
// even in a rollout that's paused.
pub proof fn stretch_is_never_abandoned(progress: Progress, situation: Situation) {
  spec procedure = situation.procedure

  require progress.is_in(procedure), progress.phase is :waiting, not progress.is_safe(procedure)
  require progress.is_same_contact(situation.now), situation.is_in_contact()

  claim progress.advise(situation) is :begin(_) or situation.now < progress.wait_ends(procedure)
}

// Whatever the readings turn out to be, a stretch that's offered at a safe point is over before the
// operators go home, and one of them is free to attend to it.
pub proof fn offered_stretch_is_attended(progress: Progress, situation: Situation, path: [Size]) {
  spec procedure = situation.procedure
  spec staffing = situation.staffing

  require progress.is_in(procedure), progress.is_safe(procedure)
  require procedure.is_branch(path), path[0] == progress.place

  claim if staffing.roster.shifts is some(shifts) and progress.advise(situation) is :begin(_) {
    any shift in shifts {
      shift.start <= situation.now
        and situation.now + procedure.time_along(path) < shift.end
        and staffing.freed_at.size < shift.seats
    }
  }

  no_branch_is_longer(procedure, path)
}

// A spacecraft that isn't safe gets the same advice under any roster or none, whoever has the
// seats.
pub proof fn unsafe_run_ignores_the_roster(
  progress: Progress,
  situation: Situation,
  other: Staffing,
) {
  require progress.is_in(situation.procedure), not progress.is_safe(situation.procedure)
  claim progress.advise(situation) == progress.advise(Situation { ..situation, staffing: other })
}

// A paused rollout takes no spacecraft away from a safe point.
pub proof fn pause_starts_no_new_work(progress: Progress, situation: Situation) {
  require progress.is_in(situation.procedure), situation.is_paused
  require progress.phase is :waiting, progress.is_safe(situation.procedure)
  claim progress.advise(situation) == :hold(Hold { reason: :paused, until: none })
}

// A spacecraft that isn't safe gets the same advice whether or not its rollout is paused. So does
// one whose run is over.
pub proof fn unsafe_run_ignores_a_pause(progress: Progress, situation: Situation) {
  require progress.is_in(situation.procedure)
  require progress.is_over() or not progress.is_safe(situation.procedure)
  claim progress.advise(Situation { ..situation, is_paused: true })
    == progress.advise(Situation { ..situation, is_paused: false })
}

// How a step is begun, confirmed or verified, and a run canceled.
part of progress

// An action that was refused, with what the operator should do in its place.
pub data NotNow { advice: Advice }

pub fn Progress.begin(edit self, situation: Situation) {
  require @is_in(situation.procedure)
  claim succeeds == (old self).may_begin(situation)
  claim if succeeds {
    @phase is :begun
      and @began_at == situation.now
      and @contact_ends == situation.timetable.contact_end(situation.now)
  }

  claim if succeeds {
    every pass: Pass {
      @is_carried_by(pass, situation.timetable, situation.now)
        == situation.timetable.can_use(pass, situation.now)
    }
  }

  claim if fails { self == old self }

  advice = @advise(situation)
  :begin(end) = advice else fail NotNow { advice }
  @phase = :begun
  @began_at = situation.now
  @contact_ends = end
  @carriers = situation.timetable.usable_passes(situation.now)
}

pub fn Progress.confirm(edit self, situation: Situation, reading: Reading?) {
  require @is_in(situation.procedure)
  claim succeeds
    == ((old self).phase is :begun
      and (old self).is_same_contact(situation.now)
      and situation.is_in_contact()
      and situation.procedure.steps[old @place].accepts(reading))

  claim if fails NotNow { (old self).advise(situation) is not :confirm(_) }

  claim if succeeds { @has_passed(old self, situation, reading) } else { self == old self }

  advice = @advise(situation)
  if advice is not :confirm(_) { fail NotNow { advice } }
  self = @moved_to(situation.procedure.place_after(@place, reading), situation)
}

// What an operator found on checking a step that was left unconfirmed.
pub type Finding = done(Reading?) | not_done

// The step may still be running, so nobody can tell yet that it wasn't done.
pub data TooSoon {}

// A step that was done is passed. Nobody knows when it took effect, so the next wait counts from
// now. One that wasn't done goes back to waiting, and is offered again once its stretch fits.
pub fn Progress.verify(edit self, situation: Situation, finding: Finding) {
  require @is_in(situation.procedure)
  claim succeeds
    == ((old self).advise(situation) is :verify(_) and match finding {
      :done(reading) => situation.procedure.steps[old @place].accepts(reading)
      :not_done =>
        situation.now >= @began_at + situation.procedure.steps[old @place].duration_seconds * 1s
    })

  claim if fails NotNow { (old self).advise(situation) is not :verify(_) }

  claim if succeeds and finding is :done(reading) { @has_passed(old self, situation, reading) }
  claim if succeeds and finding is :not_done {
    self == Progress { ..old self, phase: :waiting, repeats: @repeats }
      and @repeats == old @repeats + 1
  }

  // No other method lets a step begin again, so two attempts never run at once.
  claim if succeeds and @place == old @place {
    situation.now >= @began_at + situation.procedure.steps[@place].duration_seconds * 1s
  }

  claim if fails { self == old self }

  advice = @advise(situation)
  if advice is not :verify(_) { fail NotNow { advice } }
  match finding {
    :done(reading) => self = @moved_to(situation.procedure.place_after(@place, reading), situation)
    :not_done => {
      if situation.now < @not_done_from(situation.procedure) { fail TooSoon {} }
      @phase = :waiting
      @repeats += 1
    }
  }
}

pub type CantCancel = is_over | step_is_open | not_safe

// A step that has begun is settled first, or another run could repeat it without verifying it. Away
// from a safe point, an engineer has to say that the spacecraft has been made safe in some other
// way.
pub fn Progress.cancel(edit self, procedure: Procedure, now: Moment, was_made_safe: Bool) {
  claim succeeds == ((old @phase) is :waiting and (was_made_safe or procedure.is_safe(@place)))
  claim if succeeds { @phase == :canceled(now) } else { self == old self }

  // A canceled run never changes, so nobody could clear an alarm that it left.
  claim if succeeds { @is_safe(procedure) }

  if @is_over() { fail CantCancel.is_over }
  if @phase is :begun { fail CantCancel.step_is_open }
  if not was_made_safe and not procedure.is_safe(@place) { fail CantCancel.not_safe }
  @phase = :canceled(now)
}

fn Progress.moved_to(take self, place: Size, situation: Situation) -> Progress {
  phase: Phase = if place == situation.procedure.end() { :finished } else { :waiting }
  Progress { ..self, place, arrived_at: situation.now, phase, repeats: 0 }
}

// Whether this is where the reading leads from the step that `before` was at, with the next wait
// counting from now.
spec fn Progress.has_passed(
  self,
  before: Progress,
  situation: Situation,
  reading: Reading?,
) -> Bool {
  Situation { procedure, now, .. } = situation
  leads_to(procedure.steps, before.place, reading, @place)
    and procedure.exits[before.place].has(@place)
    and @repeats == 0
    and @arrived_at == now
    and @contact_ends == before.contact_ends
    and if @place == procedure.steps.size { @phase is :finished } else { @phase is :waiting }
}

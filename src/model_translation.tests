// Turns the values and moves of the model in model.tests into the code's.
import ./model { Answer, Asks, Model, ModelPass, ModelStep, Move }
import ./names { Name }
import ./progress { Progress }
import ./readings { Choice, Gauge, Limit, Number, Option, Question, Reading, YesNo }
import ./roster { Roster }
import ./samples { at, roster_of }
import ./situation { Situation }
import ./steps { Step }
import ./timetable { Pass, Timetable }

// The steps as an engineer would write them.
pub fn written(steps: [ModelStep]) -> List<Step> {
  steps.map(step => Step {
    ..samples.step("s{step.place}", step.duration),
    wait_before_seconds: step.wait,
    safe_before: step.is_safe,
    reading: question_of(step.asks, steps.size),
    next: name_of(step.next, steps.size),
  })
}

// The passes as an engineer would send them. `stamp` gives each second's moment.
pub fn written_passes(passes: [ModelPass], stamp: fn(Int) -> Moment) -> List<Pass> {
  passes.map(pass => {
    Pass { station: "station {pass.station}", start: stamp(pass.start), end: stamp(pass.end) }
  })
}

pub fn written_roster(model: Model) -> Roster {
  shifts = model.shifts else return Roster.unlimited()
  roster_of(shifts.map(shift => (shift.start, shift.end, shift.seats)))
}

fn name_of(branch: Int?, end: Int) -> Name? {
  place = try branch
  if place == end { "end" } else { "s{place}" }
}

fn whole(n: Int) -> Number { Number.units(n * 1_000_000) }

fn question_of(asks: Asks, end: Int) -> Question? {
  match asks {
    :nothing => none
    :yes_no(if_yes, if_no) =>
      :yes_no(YesNo { if_yes: name_of(if_yes, end), if_no: name_of(if_no, end) })
    :number(gauge) => :number(Gauge {
      min: if gauge.has_bounds { whole(1) } else { none },
      max: if gauge.has_bounds { whole(6) } else { none },
      if_below: name_of(gauge.if_below, end).map(next => Limit { limit: whole(3), next }),
      if_above: name_of(gauge.if_above, end).map(next => Limit { limit: whole(gauge.high), next }),
    })
    :choice(branches) => :choice(Choice {
      options: List.filled_by(branches.size, n => {
        Option { value: "option {n}", next: name_of(branches[n], end) }
      }),
    })
  }
}

pub fn reading_of(answer: Answer) -> Reading? {
  match answer {
    :nothing => none
    :yes_no(is_yes) => :yes_no(is_yes)
    :number(n) => :number(whole(n))
    :choice(n) => :choice("option {n}")
  }
}

// `situation` is the run's before the move. Returns its timetable afterward, or fails if the code
// refuses.
pub fn make_in_code(move: Move, edit progress: Progress, situation: Situation) -> Timetable {
  Situation { procedure, timetable: before, now, .. } = situation
  var timetable: Timetable = before
  match move {
    :begin => progress.begin(situation)
    :confirm(answer) => progress.confirm(situation, reading_of(answer))
    :verify_done(answer) => progress.verify(situation, :done(reading_of(answer)))
    :verify_not_done => progress.verify(situation, :not_done)
    :cancel(was_made_safe) => progress.cancel(procedure, now, was_made_safe)
    :wait_until(_) | :replace_shifts(_) | :pause | :resume => {}
    :lose_contact => timetable.lose_contact(now)
    :lose_station(lost) => {
      timetable.lose_station("station {lost}", now)
      progress.drop_lost_carriers(before, timetable, now)
    }
    :regain_contact => timetable.regain_contact()
    :replace_passes(passes) => timetable.replace_passes(written_passes(passes, at), now)
  }

  if move is :lose_contact | :replace_passes(_) {
    progress.follow_timetable(before, timetable, now)
  }

  timetable
}

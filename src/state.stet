// The stored data, and the rules that it follows. Each change is synced to disk before its response
// is sent. One server is one team's, so all of its members see all of the rows.
import json { Json }
import server/saved_state { Tx }
import server/store
import ./access { Role }
import ./procedure { Procedure }
import ./progress { Progress }
import ./readings { Reading }
import ./roster { Roster }
import ./situation { Situation }
import ./staffing { Staffing }
import ./timetable { Pass, Timetable }

pub data Satellite { timetable: Timetable }

pub data Rollout { procedure: Text, started_at: Moment, paused: Bool = false }
pub data Run { rollout: Text, procedure: Text, satellite: Text, progress: Progress }

pub data RunIndexes {
  rollout: store.Index<Text>,
  busy_satellite: store.Index<Text>,
  contact_ends: store.Index<Moment>,
}

pub RunIndexes is store.Indexes<Text, Run> {
  fn add_keys(edit self, _id: Text, run: Run) {
    @rollout.add(run.rollout)

    // So the store refuses any change that gives a satellite two runs at once.
    if not run.progress.is_over() { @busy_satellite.add_unique(run.satellite) }

    // So that counting seats only reads the runs whose contact lasts.
    if run.progress.contact_ends is some(end) { @contact_ends.add(end) }
  }
}

// One thing that someone did in a run. `by` is their name, so it outlasts their account.
pub data Entry {
  at: Moment,
  by: Text,
  step: Text,
  attempt: Int,
  event: Event,
  reading: Reading? = none,
  reason: Text? = none,
}

pub Entry is Json

pub type Event =
  | begun
  | confirmed
  | verified_done
  | verified_not_done
  | canceled
  | canceled_as_made_safe

pub type State {
  pub satellites: store.Table<Text, Satellite> = store.Table(),  // by name
  pub procedures: store.Table<Text, Procedure> = store.Table(),
  pub rollouts: store.Table<Text, Rollout> = store.Table(),
  pub runs: store.Table<Text, Run, store.InMemory, RunIndexes> = store.Table(),
  pub log: store.Table<(Text, Int), Entry> = store.Table(),  // by run, and then in order
  pub rosters: store.Table<Text, Roster> = store.Table(),    // only the team's
}

pub State is store.Tables

pub const database = saved_state.Database<State>.new()

// Looks up an id from a stored row.
pub fn State.procedure(self, id: Str) -> Procedure {
  @procedures.get(id) else panic("a procedure is never removed")
}

// Looks up a satellite's name from a stored row.
pub fn State.timetable(self, name: Str) -> Timetable {
  (@satellites.get(name) else panic("a satellite is never removed")).timetable
}

// Looks up a rollout's id from a stored row.
pub fn State.is_paused(self, rollout: Str) -> Bool {
  (@rollouts.get(rollout) else panic("a rollout is never removed")).paused
}

// Looks up a procedure and a timetable without copying either.
pub fn State.read_both<R: Owned, E>(
  self,
  procedure_id: Str,
  name: Str,
  f: fn(Procedure, Timetable) -> R fails E,
) -> R {
  @procedures.read(procedure_id, procedure => {
    @satellites.read(name, satellite => f(procedure, satellite.timetable))
      else panic("a satellite is never removed")
  }) else panic("a procedure is never removed")
}

// Calls `f` on a stored run's situation. The caller passes `staffing(now)`, so that it can count
// the seats once for many runs.
pub fn State.read_situation<R: Owned, E>(
  self,
  run: Run,
  staffing: Staffing,
  now: Moment,
  f: fn(Situation) -> R fails E,
) -> R {
  is_paused = @is_paused(run.rollout)
  @read_both(run.procedure, run.satellite, (procedure, timetable) => {
    f(Situation { procedure, timetable, staffing, is_paused, now })
  })
}

// The roster is a table's only row, since every change would copy it if it were a field.
const team = "team"

pub fn State.roster(self) -> Roster { @rosters.get(team) else Roster.unlimited() }

pub fn State.set_roster(edit self, take roster: Roster) { @rosters.put(team, roster) }

// Without a roster, seats make no difference, so they aren't counted.
pub fn State.staffing(self, now: Moment) -> Staffing {
  claim result.roster == @roster()
  claim if result.roster.shifts is not none { result.held() == @held_seats(now).size }

  roster = @roster()
  if roster.shifts is none { return Staffing(roster) }
  Staffing(roster, @held_seats(now).values())
}

spec fn State.holds_seat(self, id: Str, now: Moment) -> Bool {
  @runs.row(id) is some(run)
    and @procedures.row(run.procedure) is some(procedure)
    and run.progress.holds_seat(procedure, now)
}

// When each run that holds a seat is expected to free it.
fn State.held_seats(self, now: Moment) -> Map<Text, Moment> {
  claim every id: Text { result.has(id) == @holds_seat(id, now) }

  var held = Map<Text, Moment>()
  in_contact = @runs.all_by(it => it.contact_ends).after(now).keys()
  for done, id in in_contact {
    invariant every other: Text {
      held.has(other) == (in_contact[..done].has(other) and @holds_seat(other, now))
    }

    if @frees_seat_at(id, now) is some(freed) { held[id] = freed }
  }

  held
}

// This reads the rows in place, since a run or a procedure can be large.
fn State.frees_seat_at(self, id: Str, now: Moment) -> Moment? {
  claim (result is not none) == @holds_seat(id, now)

  @runs.read(id, run => {
    @procedures.read(run.procedure, procedure => run.progress.frees_seat_at(procedure, now))
      else panic("a procedure is never removed")
  }) else panic("an index only has runs that exist")
}

// The satellite's run that isn't over, with its id.
pub fn State.active_run(self, satellite: Str) -> (Text, Run)? {
  @runs.find(it => it.busy_satellite, satellite)
}

pub fn State.active_runs(self) -> Size { @runs.all_by(it => it.busy_satellite).count() }

pub fn State.add_to_log(edit self, run: Str, take entry: Entry) {
  @log.insert((run, @log.count_under(run)), entry)
}

pub type TimetableChange =
  | replace_passes(List<Pass>)
  | lose_contact
  | lose_station(Text)
  | regain_contact

// Changes a satellite's timetable, and with it the contact in which its run's last step began.
pub fn State.change_timetable(edit self, name: Str, change: TimetableChange, now: Moment) {
  before = @timetable(name)
  var timetable = before
  match change {
    // The link may well be up, with its pass listed under new times. So the contact goes on by any
    // pass that stands for one that carried it, and may get longer or shorter.
    :replace_passes(passes) => {
      timetable.replace_passes(passes, now)
      @edit_active_run(name, progress => progress.follow_timetable(before, timetable, now))
    }

    // No usable pass is left in progress, so following the timetable ends the contact.
    :lose_contact => {
      timetable.lose_contact(now)
      @edit_active_run(name, progress => progress.follow_timetable(before, timetable, now))
    }

    // The contact goes on only by its carriers over other stations. Following the timetable would
    // let a pass that never carried it take it over.
    :lose_station(station) => {
      timetable.lose_station(station, now)
      @edit_active_run(name, progress => progress.drop_lost_carriers(before, timetable, now))
    }

    // The contact stays as it is. A step that was cut off still has to be verified, and a pass that
    // was down at any time since the step began can't have carried it.
    :regain_contact => timetable.regain_contact()
  }

  @satellites.put(name, Satellite { timetable })
}

// Edits the progress of the satellite's run that isn't over, if it has one.
fn State.edit_active_run(edit self, satellite: Str, change: fn(edit Progress)) {
  (id, _) = @active_run(satellite) else return
  _ = @runs.update(id, run => change(edit run.progress))
}

// Where a run stands after what this entry says was done, or none if that couldn't have been done.
// This is for the rules alone, so that they don't share a route's mistakes.
fn State.replay(self, run: Run, entry: Entry, staffing: Staffing) -> Progress? {
  procedure = try @procedures.get(run.procedure)
  timetable = (try @satellites.get(run.satellite)).timetable
  is_paused = (try @rollouts.get(run.rollout)).paused
  step = try procedure.steps.get(run.progress.place)
  if entry.step != step.name or entry.attempt != run.progress.attempt() { return none }

  situation = Situation { procedure, timetable, staffing, is_paused, now: entry.at }
  var progress = run.progress
  match entry.event {
    :begun => progress.begin(situation)
    :confirmed => progress.confirm(situation, entry.reading)
    :verified_done => progress.verify(situation, :done(entry.reading))
    :verified_not_done => progress.verify(situation, :not_done)
    :canceled => progress.cancel(procedure, entry.at, was_made_safe: false)
    :canceled_as_made_safe => progress.cancel(procedure, entry.at, was_made_safe: true)
  } catch _ {
    return none
  }

  progress
}

// Whether `progress` is the run's own, with just its contact brought into line with how its
// satellite's timetable has changed since `before`. That's by the rule for a new timetable or, if
// the passes are the same, by the one for a lost station. Like `replay`, this is for the rules
// alone.
fn State.contact_follows_timetable(
  self,
  before: State,
  run: Run,
  progress: Progress,
  now: Moment,
) -> Bool {
  was = before.satellites.get(run.satellite) else return false
  satellite = @satellites.get(run.satellite) else return false
  var followed = run.progress, dropped = run.progress
  followed.follow_timetable(was.timetable, satellite.timetable, now)
  dropped.drop_lost_carriers(was.timetable, satellite.timetable, now)
  progress == followed
    or (progress == dropped and was.timetable.passes == satellite.timetable.passes)
}

// Whether a run that has just begun a step has the shift and the seat that it needs, if any.
fn State.is_staffed(self, run: Run, now: Moment) -> Bool {
  staffing = @staffing(now)
  if staffing.roster.shifts is none { return true }
  (procedure, place) = (@procedure(run.procedure), run.progress.place)
  not procedure.is_safe(place)
    or staffing.roster.admits(now, procedure.longest[place], held: staffing.held() - 1)
}

pub State is saved_state.Stored {
  keeps_members = true

  // This runs after every change, whichever route made it. If a rule is broken, nothing is saved.
  fn rules(before: State, after: State, edit tx: Tx) {
    // A new table won't compile until it's listed here.
    State { satellites, procedures, rollouts, runs, log, rosters: _ } = after

    none_removed = satellites.all_changes(before.satellites, (_, _, row) => row is not none)
    kept_none_removed = tx.keeps_rule("a satellite is never removed", none_removed)
    proved require kept_none_removed

    procedures_fixed = procedures.all_old_rows(before.procedures, _ => false)
    kept_procedures_fixed = tx.keeps_rule("a procedure never changes", procedures_fixed)
    proved require kept_procedures_fixed

    rollouts_fixed = rollouts.all_changes(before.rollouts, (_, old_rollout, new_rollout) => {
      was = old_rollout else return true
      new_rollout is some(rollout) and rollout == Rollout { ..was, paused: rollout.paused }
    })

    kept_rollouts_fixed =
      tx.keeps_rule("a rollout only changes by being paused or resumed", rollouts_fixed)
    proved require kept_rollouts_fixed

    stays_paused = tx.role >= Int(Role.engineer)
      or rollouts.all_old_rows(before.rollouts, rollout => not rollout.paused)
    tx.guard_rule("only an engineer lifts a pause", stays_paused)

    starts_afresh = runs.all_changes(before.runs, (_, old_run, new_run) => {
      (none, some(run)) = (old_run, new_run) else return true
      run.progress == Progress.new(tx.now)
        and satellites.has(run.satellite)
        and procedures.has(run.procedure)
        and rollouts.get(run.rollout)?.procedure == run.procedure
    })

    kept_starts_afresh =
      tx.keeps_rule("a run starts at the first step of its rollout's procedure", starts_afresh)
    proved require kept_starts_afresh

    stays_over = runs.all_old_rows(before.runs, run => not run.progress.is_over())
    kept_stays_over = tx.keeps_rule("a run that's finished or canceled never changes", stays_over)
    proved require kept_stays_over

    keeps_place = runs.all_changes(before.runs, (_, old_run, new_run) => {
      was = old_run else return true
      new_run is some(run)
        and run.rollout == was.rollout
        and run.satellite == was.satellite
        and run.procedure == was.procedure
        and run.progress.place >= was.progress.place
    })

    kept_keeps_place =
      tx.keeps_rule("a run keeps its satellite and its procedure, and never goes back", keeps_place)
    proved require kept_keeps_place

    follows_timetable = satellites.all_changes(before.satellites, (name, old_row, row) => {
      (some(satellite), some((id, run))) = (row, after.active_run(name)) else return true

      // Regaining contact takes no pass away, and leaves the run as it is.
      keeps_every_pass = not satellite.timetable.has_losses()
        and old_row?.timetable.passes == satellite.timetable.passes
      keeps_every_pass
        or (before.runs.get(id) is some(was)
          and after.contact_follows_timetable(before, was, run.progress, tx.now))
    })

    kept_follows_timetable =
      tx.keeps_rule("a run's contact ends when its timetable says", follows_timetable)
    proved require kept_follows_timetable

    log_fixed = log.all_old_rows(before.log, _ => false)
    kept_log_fixed = tx.keeps_rule("the log is never rewritten", log_fixed)
    proved require kept_log_fixed

    // This carries what's proved of `Progress` over to every route, for the run's own procedure
    // and timetable, its rollout's pause, the seats that were held and the real time.
    moves_as_logged = runs.all_changes(before.runs, (id, old_run, new_run) => {
      (some(was), some(run)) = (old_run, new_run) else return true
      logged = before.log.count_under(id)
      if log.count_under(id) == logged {
        return after.contact_follows_timetable(before, was, run.progress, tx.now)
      }

      log.get((id, logged)) is some(entry)
        and entry.at == tx.now
        and after.replay(was, entry, before.staffing(tx.now)) == run.progress
    })

    kept_moves_as_logged =
      tx.keeps_rule("a run only moves as a new entry in its log says", moves_as_logged)
    proved require kept_moves_as_logged

    logs_a_move = log.all_changes(before.log, ((id, position), _, _) => {
      position == before.log.count_under(id)
        and before.runs.get(id) is some(was)
        and runs.get(id) != was
    })

    kept_logs_a_move =
      tx.keeps_rule("a new entry comes next in the log of a run that moved", logs_a_move)
    proved require kept_logs_a_move

    // This counts afterward, so it would also stop one change from giving a seat to two runs.
    has_seat = runs.all_changes(before.runs, (_, old_run, new_run) => {
      (some(was), some(run)) = (old_run, new_run) else return true
      was.progress.phase is :begun
        or run.progress.phase is not :begun
        or after.is_staffed(run, tx.now)
    })

    tx.guard_rule("a stretch starts only in a shift that has a seat for it", has_seat)
  }
}

// The contact in which a run's last step began.
//
// That contact is *carried* by the usable passes that are in progress when the step begins, and
// ends when the last of them does. `begin` records them in `carriers`, and their end in
// `contact_ends`. Until the next step begins, only this file changes either, as
// `State.change_timetable` asks.
part of progress

// Whether the contact in which a step last began still lasts. It doesn't at the moment that it
// ends.
pub fn Progress.is_same_contact(self, now: Moment) -> Bool {
  claim result == (now < (@contact_ends else now))

  @contact_ends is some(end) and now < end
}

// Whether this pass still carries the last step's contact. A run that was saved before `carriers`
// was added has none, and its contact is carried by the timetable's passes from when its step
// began.
pub spec fn Progress.is_carried_by(self, pass: Pass, timetable: Timetable, now: Moment) -> Bool {
  @is_same_contact(now)
    and now < pass.end
    and if @carriers.is_empty() { timetable.can_use(pass, @began_at) } else { @carriers.has(pass) }
}

// `begin` always records a carrier, so a contact that lasts without one was saved before there were
// `carriers`. They're then worked out from the timetable.
fn Progress.carriers_left(self, timetable: Timetable, now: Moment) -> List<Pass> {
  claim every pass: Pass { result.has(pass) == @is_carried_by(pass, timetable, now) }

  if not @is_same_contact(now) { return [] }
  carriers = if @carriers.is_empty() { timetable.usable_passes(@began_at) } else { @carriers }
  carriers.filter(pass => now < pass.end)
}

// Whether this pass of a new timetable carries on the contact that the run had under `before`.
spec fn Progress.is_carried_on_by(
  self,
  pass: Pass,
  before: Timetable,
  timetable: Timetable,
  now: Moment,
) -> Bool {
  if not @is_same_contact(now) or not timetable.can_use(pass, now) { return false }
  pass.has_room(@began_at, 0s) or any carrier: Pass {
    @is_carried_by(carrier, before, now) and carrier.station == pass.station
  }
}

// Call this when `timetable` replaces `before`, or all contact is reported lost. The contact in
// which a step began may get shorter or longer, but once it has ended, nothing brings it back.
pub fn Progress.follow_timetable(edit self, before: Timetable, timetable: Timetable, now: Moment) {
  claim self == Progress { ..old self, contact_ends: @contact_ends, carriers: @carriers }
  claim if not (old self).is_same_contact(now) { @contact_ends is none }
  claim every later: Moment {
    if later >= now and @is_same_contact(later) { timetable.is_in_contact(later) }
  }

  // A contact that hadn't ended lasts just as long as a pass carries it on.
  claim every pass: Pass {
    @carriers.has(pass) == (old self).is_carried_on_by(pass, before, timetable, now)
  }

  claim every later: Moment {
    @is_same_contact(later) == any pass in @carriers { later < pass.end }
  }

  // So nobody has to verify a step, or leave a stretch, while its pass goes on, wherever the new
  // timetable puts the start of that pass.
  claim every carrier: Pass {
    every pass in timetable.usable_passes(now) {
      if (old self).is_carried_by(carrier, before, now) and pass.station == carrier.station {
        @is_same_contact(now)
      }
    }
  }

  @carriers = @carriers_in(before, timetable, now)
  @contact_ends = @carriers.map(pass => pass.end).max()
}

// A pass that's predicted from now on no longer reaches back to when the step began, so it's known
// by its station.
fn Progress.carriers_in(self, before: Timetable, timetable: Timetable, now: Moment) -> List<Pass> {
  claim every pass: Pass {
    result.has(pass) == @is_carried_on_by(pass, before, timetable, now)
  }

  if not @is_same_contact(now) { return [] }
  carriers = @carriers_left(before, now)
  prove every carrier in carriers { @is_carried_by(carrier, before, now) }
  stations = Set.of(carriers.map(pass => pass.station))
  timetable.usable_passes(now).filter(pass => {
    pass.start <= @began_at < pass.end or stations.has(pass.station)
  })
}

// Call this when one station is reported lost. Unlike a new timetable, that lets no other pass take
// the contact over.
pub fn Progress.drop_lost_carriers(
  edit self,
  before: Timetable,
  timetable: Timetable,
  now: Moment,
) {
  claim self == Progress { ..old self, contact_ends: @contact_ends, carriers: @carriers }
  claim every pass: Pass {
    @carriers.has(pass)
      == ((old self).is_carried_by(pass, before, now) and not timetable.gives_up(pass))
  }

  claim every later: Moment {
    @is_same_contact(later) == any pass in @carriers { later < pass.end }
  }

  @carriers = @carriers_left(before, now).filter(pass => not timetable.is_lost(pass))
  @contact_ends = @carriers.map(pass => pass.end).max()
}

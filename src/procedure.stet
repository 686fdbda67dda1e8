// A procedure whose steps join up, and how long each of its stretches can take.
//
// A place is the moment before a step, and is known by that step's position. The end is the place
// after the last step. A stretch is the steps from one safe point to the next.
import server/store
import ./names { Label, Name }
import ./readings { Reading }
import ./steps { are_exits, has_distinct_names, leads_to, Step, Steps }

pub type Procedure {
  pub readonly title: Label,
  pub readonly steps: Steps,
  pub readonly exits: List<List<Size>>,  // for each step, the places that its branches lead to
  pub readonly longest: List<Duration>,  // for each step, its longest branch to a safe point
}
  claim @exits.size == @steps.size and @longest.size == @steps.size
  // allow(slow-guard): a step has at most 50 branches.
  claim every at in 0..@steps.size {
    @exits[at].size >= 1 and every to in @exits[at] { at < to <= @steps.size }
  }
  // allow(slow-guard): the same.
  claim every at in 0..@steps.size { is_longest(@steps, @exits[at], @longest, at) }
  // allow(slow-guard): the same.
  claim every at in 0..@steps.size { are_exits(@steps, at, @exits[at]) }

pub Procedure is store.Row

pub fn Procedure.new(take title: Label, take written: Steps) -> Procedure {
  claim if succeeds { result.steps == written and has_distinct_names(written) }
  claim if succeeds {
    every step in written { step.can_take_each_branch() }
  }

  exits = steps.link(written)
  var longest = List.filled(written.size, 0s)
  for at in reverse 0..written.size {
    invariant every done in at..written.size { is_longest(written, exits[done], longest, done) }

    rest =
      exits[at].map(to => time_left(written, longest, to)).max() else panic("a step has an exit")
    longest[at] = written[at].duration() + rest
  }

  Procedure { title, steps: written, exits, longest }
}

// The most that the stretch still needs from a place, including the wait there.
fn time_left(written: [Step], longest: [Duration], place: Size) -> Duration {
  if place >= written.size or written[place].safe_before { return 0s }
  written[place].wait() + longest[place]
}

// The longest time to a safe point from the step at `at`, if it leads to `to`.
spec fn time_by(written: [Step], longest: [Duration], at: Size, to: Size) -> Duration {
  if at >= written.size { return 0s }
  own = written[at].duration_seconds * 1s
  if to >= written.size or to >= longest.size or written[to].safe_before { return own }
  own + (written[to].wait_before_seconds * 1s + longest[to])
}

spec fn is_longest(written: [Step], exits: [Size], longest: [Duration], at: Size) -> Bool {
  if at >= written.size or longest.size != written.size { return false }
  longest[at] >= written[at].duration_seconds * 1s
    and every to in exits { time_by(written, longest, at, to) <= longest[at] }
    and any to in exits { time_by(written, longest, at, to) == longest[at] }
}

pub fn Procedure.end(self) -> Size { @steps.size }

// The start and the end are always safe.
pub fn Procedure.is_safe(self, place: Size) -> Bool {
  claim result == if 0 < place < @steps.size { @steps[place].safe_before } else { true }

  place == 0 or place >= @end() or @steps[place].safe_before
}

// The required wait at a place. There's none at the end.
pub fn Procedure.wait_at(self, place: Size) -> Duration {
  if place < @end() { @steps[place].wait() } else { 0s }
}

// Where the step at `at` leads with this reading.
pub fn Procedure.place_after(self, at: Size, reading: Reading?) -> Size {
  require at < @end()
  claim succeeds == @steps[at].accepts(reading)
  claim if succeeds { leads_to(@steps, at, reading, result) }
  claim if succeeds { @exits[at].has(result) and at < result <= @end() }

  @exits[at][@steps[at].branch_for(reading)]
}

// A reading that takes the longest branch from the step at `at` to a safe point. A tie goes to the
// earliest place.
pub fn Procedure.slowest_reading(self, at: Size) -> Reading? {
  branch = @exits[at].find_max_by(to => (time_left(@steps, @longest, to), -to))
  @steps[at].reading_for(branch else panic("a step has an exit"))
}

// The exits are just the places to which the written steps could send some reading. So what's
// proved below about branches holds of the procedure that the engineer wrote.
pub proof fn no_reading_leaves_the_exits(
  procedure: Procedure,
  at: Size,
  reading: Reading?,
  to: Size,
) {
  require has_distinct_names(procedure.steps), leads_to(procedure.steps, at, reading, to)
  claim procedure.exits[at].has(to)
}

pub proof fn each_exit_has_a_reading(procedure: Procedure, at: Size, branch: Size) {
  require at < procedure.end(),
    branch < procedure.exits[at].size,
    procedure.steps[at].can_take_each_branch()

  spec reading = procedure.steps[at].reading_for(branch)
  claim leads_to(procedure.steps, at, reading, procedure.exits[at][branch])

  if procedure.steps[at].reading is some(question) {
    readings.each_branch_has_a_reading(question, branch)
  }
}

// Whether readings could lead through these steps in turn, with no safe point between them.
pub spec fn Procedure.is_branch(self, path: [Size]) -> Bool {
  if path.size == 0 or path[0] >= @steps.size { return false }
  path.size == 1
    or (@exits[path[0]].has(path[1]) and @is_branch(path[1..]) and not @steps[path[1]].safe_before)
}

// The time that those steps take, with the waits between them.
pub spec fn Procedure.time_along(self, path: [Size]) -> Duration {
  if not @is_branch(path) { return 0s }
  own = @steps[path[0]].duration_seconds * 1s
  if path.size == 1 { return own }
  own + (@steps[path[1]].wait_before_seconds * 1s + @time_along(path[1..]))
}

// No readings can make a stretch take longer than the time that's allowed for it.
pub proof fn no_branch_is_longer(procedure: Procedure, path: [Size]) {
  require procedure.is_branch(path)
  claim procedure.time_along(path) <= procedure.longest[path[0]]

  if path.size > 1 { no_branch_is_longer(procedure, path[1..]) }
}

// Nor is more time allowed than some branch needs, which would hold a stretch that fits. This finds
// that branch.
pub spec fn longest_branch(procedure: Procedure, at: Size) -> [Size] {
  decreases procedure.steps.size - at
  claim result.size >= 1 and result[0] == at
  claim if at < procedure.steps.size {
    procedure.is_branch(result) and procedure.time_along(result) == procedure.longest[at]
  }

  if at >= procedure.steps.size { return [at] }
  to = procedure.exits[at].first_where(exit => {
    time_by(procedure.steps, procedure.longest, at, exit) == procedure.longest[at]
  }) else return [at]

  if procedure.is_safe(to) { [at] } else { [at] + longest_branch(procedure, to) }
}

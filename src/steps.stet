// Steps as an engineer writes them, and the check that they join up into a procedure.
import json { Json }
import ./names { Name, Prose }
import ./readings { BadReading, Question, Reading }

const year_seconds = 366 * 24 * 3_600

pub type WorkSeconds = Int where 1 <= it <= year_seconds
pub type WaitSeconds = Int where 0 <= it <= year_seconds

// The wait and the safe point both describe the moment before the step, so that each branch of a
// reading can have its own.
pub data Step {
  name: Name,
  instruction: Prose,
  duration_seconds: WorkSeconds,         // the longest that it takes, from begin to confirm
  wait_before_seconds: WaitSeconds = 0,  // counted from when the previous step was confirmed
  safe_before: Bool = false,
  how_to_verify: Prose? = none,
  reading: Question? = none,
  next: Name? = none,  // by default, the following step in the list
}

pub Step is Json

pub type Steps = List<Step> where 1 <= it.size <= 500, "must have 1 to 500 steps"

// A `next` that ends the procedure.
const end_name = "end"

pub fn Step.duration(self) -> Duration { Duration.from_seconds(@duration_seconds) }

pub fn Step.wait(self) -> Duration { Duration.from_seconds(@wait_before_seconds) }

// The step that each branch names. A step that takes no reading has one branch.
pub fn Step.targets(self) -> List<Name?> {
  if @reading is some(question) { question.targets() } else { [none] }
}

pub fn Step.can_take_each_branch(self) -> Bool {
  if @reading is some(question) { question.can_take_each_branch() } else { true }
}

// Whether the step can be passed with this reading, or with none.
pub spec fn Step.accepts(self, reading: Reading?) -> Bool {
  question = @reading else return reading is none
  reading is some(given) and question.accepts(given)
}

// Whether `target` is what the engineer wrote for this reading.
pub spec fn Step.names(self, reading: Reading?, target: Name?) -> Bool {
  question = @reading else return target is none
  reading is some(given) and question.names(given, target)
}

// A reading that takes the branch at this position in `targets()`.
pub fn Step.reading_for(self, branch: Size) -> Reading? {
  if @reading is some(question) { question.reading_for(branch) } else { none }
}

// Which of `targets()` this reading takes.
pub fn Step.branch_for(self, reading: Reading?) -> Size {
  claim succeeds == @accepts(reading)
  claim if succeeds {
    result < @targets().size and @names(reading, @targets()[result])
  }

  match (@reading, reading) {
    (none, none) => 0
    (none, some(_)) => fail BadReading.not_asked_for
    (some(_), none) => fail BadReading.missing
    (some(question), some(given)) =>
      question.targets().find(question.target_for(given)) else panic("every target is listed")
  }
}

// Whether `to` is the position that a branch of the step at `at` means by `target`.
pub spec fn means(steps: [Step], at: Size, target: Name?, to: Size) -> Bool {
  if at >= steps.size { return false }
  written = target else steps[at].next
  name = written else return to == at + 1
  if name == "end" { to == steps.size } else { to < steps.size and steps[to].name == name }
}

// Whether the steps, as they're written, send this reading from the one at `at` to `to`.
pub spec fn leads_to(steps: [Step], at: Size, reading: Reading?, to: Size) -> Bool {
  at < steps.size and steps[at].accepts(reading) and any target: Name? {
    steps[at].names(reading, target) and means(steps, at, target, to)
  }
}

// Whether `exits` has the position that each branch of the step at `at` means.
pub spec fn are_exits(steps: [Step], at: Size, exits: [Size]) -> Bool {
  if at >= steps.size { return false }
  targets = steps[at].targets()
  exits.size == targets.size and every i, to in exits { means(steps, at, targets[i], to) }
}

// Whether a name can only mean one place.
pub spec fn has_distinct_names(steps: [Step]) -> Bool {
  every at, step in steps {
    step.name != "end" and every earlier in 0..at { steps[earlier].name != step.name }
  }
}

pub data BadStep { at: Size, flaw: Flaw }
pub type Flaw = name_taken | unknown_next | goes_back | impossible_branch | unreachable

// For each step, the position that each of its branches leads to. The end is `steps.size`.
pub fn link(steps: [Step]) -> List<List<Size>> {
  claim if succeeds { result.size == steps.size }
  claim if succeeds {
    every at, exits in result {
      exits.size >= 1 and every to in exits { at < to <= steps.size }
    }
  }

  claim if succeeds {
    every at, exits in result { are_exits(steps, at, exits) }
  }

  claim if succeeds { has_distinct_names(steps) }
  claim if succeeds {
    every step in steps { step.can_take_each_branch() }
  }

  positions = positions_by_name(steps)
  var linked = List<List<Size>>(), reached = Set.of([0])
  for at, step in steps {
    if not reached.has(at) { fail BadStep { at, flaw: :unreachable } }
    if not step.can_take_each_branch() { fail BadStep { at, flaw: :impossible_branch } }
    exits = exits_of(steps, at, positions)
    for to in exits { reached.add(to) }
    linked.push(exits)
  }

  linked
}

spec fn are_positions(steps: [Step], positions: Map<Text, Size>) -> Bool {
  every name, to in positions {
    if name == "end" { to == steps.size } else { to < steps.size and steps[to].name == name }
  }
}

fn positions_by_name(steps: [Step]) -> Map<Text, Size> {
  claim if succeeds { are_positions(steps, result) and has_distinct_names(steps) }

  var positions = Map<Text, Size>()
  positions[end_name] = steps.size
  for at, step in steps {
    invariant positions.has("end") and every earlier in 0..at { positions.has(steps[earlier].name) }

    if positions.has(step.name) { fail BadStep { at, flaw: :name_taken } }
    positions[step.name] = at
  }

  positions
}

fn exits_of(steps: [Step], at: Size, positions: Map<Text, Size>) -> List<Size> {
  require at < steps.size
  proved require are_positions(steps, positions)
  claim if succeeds {
    result.size >= 1 and every to in result { at < to <= steps.size }
  }

  claim if succeeds { are_exits(steps, at, result) }

  (step, end) = (steps[at], steps.size)
  usual = if step.next is some(name) { later_position(name, at, positions, end) } else { at + 1 }
  step.targets().map(target => {
    if target is some(name) { later_position(name, at, positions, end) } else { usual }
  })
}

fn later_position(name: Str, at: Size, positions: Map<Text, Size>, end: Size) -> Size {
  claim if succeeds { at < result <= end and positions.get(name) == result }

  to = positions.get(name) else fail BadStep { at, flaw: :unknown_next }
  if not at < to <= end { fail BadStep { at, flaw: :goes_back } }
  to
}

// Steps as an engineer writes them, and the check that they join up into a procedure.
import json { Json }
import ./names { Name, Prose }
import ./readings { BadReading, Question, Reading }

const year_seconds = 366 * 24 * 3_600

pub type WorkSeconds = Int where 1 <= it <= year_seconds
pub type WaitSeconds = Int where 0 <= it <= year_seconds

// The wait and the safe point both describe the moment before the step, so that each branch of a
// reading can have its own.
pub data Step {
  name: Name,
  instruction: Prose,
  duration_seconds: WorkSeconds,         // the longest that it takes, from begin to confirm
  wait_before_seconds: WaitSeconds = 0,  // counted from when the previous step was confirmed
  safe_before: Bool = false,
  how_to_verify: Prose? = none,
  reading: Question? = none,
  next: Name? = none,  // by default, the following step in the list
}

pub Step is Json

pub type Steps = List<Step> where 1 <= it.size <= 500, "must have 1 to 500 steps"

// A `next` that ends the procedure.
const end_name = "end"

pub fn Step.duration(self) -> Duration { Duration.from_seconds(@duration_seconds) }

pub fn Step.wait(self) -> Duration { Duration.from_seconds(@wait_before_seconds) }

// The step that each branch names. A step that takes no reading has one branch.
pub fn Step.targets(self) -> List<Name?> {
  if @reading is some(question) { question.targets() } else { [none] }
}

// Which of `targets()` this reading takes.
pub fn Step.branch_for(self, reading: Reading?) -> Size {
  match (@reading, reading) {
    (none, none) => 0
    (none, some(_)) => fail BadReading.not_asked_for
    (some(_), none) => fail BadReading.missing
    (some(question), some(given)) =>
      question.targets().find(question.target_for(given)) else panic("every target is listed")
  }
}

pub data BadStep { at: Size, flaw: Flaw }
pub type Flaw = name_taken | unknown_next | goes_back | impossible_branch | unreachable

// For each step, the position that each of its branches leads to. The end is `steps.size`.
pub fn link(steps: [Step]) -> List<List<Size>> {
  claim if succeeds { result.size == steps.size }
  claim if succeeds {
    every at, exits in result {
      exits.size >= 1 and every to in exits { at < to <= steps.size }
    }
  }

  positions = positions_by_name(steps)
  var linked = List<List<Size>>(), reached = Set.of([0])
  for at, step in steps {
    if not reached.has(at) { fail BadStep { at, flaw: :unreachable } }
    exits = exits_of(step, at, positions, steps.size)
    for to in exits { reached.add(to) }
    linked.push(exits)
  }

  linked
}

fn positions_by_name(steps: [Step]) -> Map<Text, Size> {
  var positions = Map<Text, Size>()
  positions[end_name] = steps.size
  for at, step in steps {
    if positions.has(step.name) { fail BadStep { at, flaw: :name_taken } }
    positions[step.name] = at
  }

  positions
}

fn exits_of(step: Step, at: Size, positions: Map<Text, Size>, end: Size) -> List<Size> {
  require at < end
  claim if succeeds {
    result.size >= 1 and every to in result { at < to <= end }
  }

  if step.reading is some(question) and not question.can_take_each_branch() {
    fail BadStep { at, flaw: :impossible_branch }
  }

  usual = if step.next is some(name) { later_position(name, at, positions, end) } else { at + 1 }
  step.targets().map(target => {
    if target is some(name) { later_position(name, at, positions, end) } else { usual }
  })
}

fn later_position(name: Str, at: Size, positions: Map<Text, Size>, end: Size) -> Size {
  claim if succeeds { at < result <= end }

  to = positions.get(name) else fail BadStep { at, flaw: :unknown_next }
  if not at < to <= end { fail BadStep { at, flaw: :goes_back } }
  to
}

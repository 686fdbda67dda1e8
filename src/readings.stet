// The typed readings that a step can ask for, and the branch that each one chooses.
import json { Json }
import ./names { Label, Name }

// Exact, so that a reading that's typed as its limit is never rounded past it.
pub type Number = Decimal(6)

const least_number = Number.units(Int.min_value())
const greatest_number = Number.units(Int.max_value())

// What the operator sends: a JSON number, a Bool or a string.
pub type Reading = number(Number) | yes_no(Bool) | choice(Label)
pub Reading is Json { tag = :untagged }

// What a step asks for. Wherever a branch names no step, it goes on to the step's own `next`.
pub type Question = number(Gauge) | yes_no(YesNo) | choice(Choice)
pub Question is Json { tag = :member("type") }

// A reading outside `min` to `max` is refused as a typing slip.
pub data Gauge {
  unit: Label? = none,
  min: Number? = none,
  max: Number? = none,
  if_below: Limit? = none,
  if_above: Limit? = none,
}

pub data Limit { limit: Number, next: Name }
pub data YesNo { if_yes: Name? = none, if_no: Name? = none }
pub data Choice { options: Options }
pub type Options = List<Option> where 1 <= it.size <= 50, "must have 1 to 50 options"
pub data Option { value: Label, next: Name? = none }

// Whether some reading takes each of the branches. One that none could take is a slip, and would
// also be counted as time that the stretch might need.
pub fn Question.can_take_each_branch(self) -> Bool {
  match self {
    :number(gauge) => {
      (low, high) = (gauge.if_below?.limit, gauge.if_above?.limit)
      [gauge.min, low, high, gauge.max].filter_map(bound => bound).is_sorted()
        and low != (gauge.min else least_number)
        and high != (gauge.max else greatest_number)
    }
    :yes_no(_) => true
    :choice(choice) => Set.of(choice.options.map(it => it.value)).size == choice.options.size
  }
}

// The step that each branch names.
pub fn Question.targets(self) -> List<Name?> {
  claim result.size >= 1

  match self {
    :number(gauge) => {
      var targets: List<Name?> = [none]
      if gauge.if_below is some(low) { targets.push(low.next) }
      if gauge.if_above is some(high) { targets.push(high.next) }
      targets
    }
    :yes_no(yes_no) => [yes_no.if_yes, yes_no.if_no]
    :choice(choice) => choice.options.map(option => option.next)
  }
}

pub type BadReading = missing | not_asked_for | wrong_type | out_of_range | unknown_option

// Whether this is an answer to the question. `min` and `max` themselves are allowed.
pub spec fn Question.accepts(self, reading: Reading) -> Bool {
  match (self, reading) {
    (:number(gauge), :number(number)) =>
      (gauge.min else number) <= number <= (gauge.max else number)
    (:yes_no(_), :yes_no(_)) => true
    (:choice(choice), :choice(value)) => any option in choice.options { option.value == value }
    else => false
  }
}

// Whether `target` is what the engineer wrote for this reading.
pub spec fn Question.names(self, reading: Reading, target: Name?) -> Bool {
  match (self, reading) {
    (:number(gauge), :number(number)) => {
      is_below = number < (gauge.if_below?.limit else number)
      is_above = number > (gauge.if_above?.limit else number)
      (is_below and target == gauge.if_below?.next)
        or (is_above and target == gauge.if_above?.next)
        or (not is_below and not is_above and target is none)
    }
    (:yes_no(yes_no), :yes_no(true)) => target == yes_no.if_yes
    (:yes_no(yes_no), :yes_no(false)) => target == yes_no.if_no
    (:choice(choice), :choice(value)) => any option in choice.options {
      option.value == value and option.next == target
    }
    else => false
  }
}

// The step that this reading's branch names.
pub fn Question.target_for(self, reading: Reading) -> Name? {
  claim succeeds == @accepts(reading)
  claim if succeeds { @names(reading, result) and @targets().has(result) }

  match (self, reading) {
    (:number(gauge), :number(number)) => gauge.target_for(number)
    (:yes_no(yes_no), :yes_no(is_yes)) => if is_yes { yes_no.if_yes } else { yes_no.if_no }
    (:choice(choice), :choice(value)) => {
      option =
        choice.options.first_where(it => it.value == value) else fail BadReading.unknown_option
      option.next
    }
    else => fail BadReading.wrong_type
  }
}

fn Gauge.target_for(self, number: Number) -> Name? {
  if @min is some(least) and number < least { fail BadReading.out_of_range }
  if @max is some(most) and number > most { fail BadReading.out_of_range }
  if @if_below is some(low) and number < low.limit { return low.next }
  if @if_above is some(high) and number > high.limit { return high.next }
  none
}

// No reading is left to choose between two branches.
pub proof fn reading_takes_one_branch(question: Question, reading: Reading, a: Name?, b: Name?) {
  require question.can_take_each_branch()
  claim if question.names(reading, a) and question.names(reading, b) { a == b }
}

// A reading that takes the branch at this position in `targets()`.
pub fn Question.reading_for(self, branch: Size) -> Reading {
  match self {
    :number(gauge) => :number(
      if branch == 0 {
        gauge.if_below?.limit else gauge.if_above?.limit else gauge.min else gauge.max else 0
      } else if branch == 1 and gauge.if_below is not none {
        gauge.min else least_number
      } else {
        gauge.max else greatest_number
      }
    )
    :yes_no(_) => :yes_no(branch == 0)
    :choice(choice) => :choice(choice.options[min(branch, choice.options.size - 1)].value)
  }
}

// So no time is allowed for a branch that can't happen.
pub proof fn each_branch_has_a_reading(question: Question, branch: Size) {
  require question.can_take_each_branch(), branch < question.targets().size

  spec reading = question.reading_for(branch)
  claim question.accepts(reading) and question.names(reading, question.targets()[branch])
}

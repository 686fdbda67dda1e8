// The typed readings that a step can ask for, and the branch that each one chooses.
import json { Json }
import ./names { Label, Name }

// Exact, so that a reading that's typed as its limit is never rounded past it.
pub type Number = Decimal(6)

// What the operator sends: a JSON number, a Bool or a string.
pub type Reading = number(Number) | yes_no(Bool) | choice(Label)
pub Reading is Json { tag = :untagged }

// What a step asks for. Wherever a branch names no step, it goes on to the step's own `next`.
pub type Question = number(Gauge) | yes_no(YesNo) | choice(Choice)
pub Question is Json { tag = :member("type") }

// A reading outside `min` to `max` is refused as a typing slip.
pub data Gauge {
  unit: Label? = none,
  min: Number? = none,
  max: Number? = none,
  if_below: Limit? = none,
  if_above: Limit? = none,
}

pub data Limit { limit: Number, next: Name }
pub data YesNo { if_yes: Name? = none, if_no: Name? = none }
pub data Choice { options: Options }
pub type Options = List<Option> where 1 <= it.size <= 50, "must have 1 to 50 options"
pub data Option { value: Label, next: Name? = none }

// Whether some reading takes each of the branches. One that none could take is a slip, and would
// also be counted as time that the stretch might need.
pub fn Question.can_take_each_branch(self) -> Bool {
  match self {
    :number(gauge) => {
      (low, high) = (gauge.if_below?.limit, gauge.if_above?.limit)
      [gauge.min, low, high, gauge.max].filter_map(bound => bound).is_sorted()
        and (low is none or low != gauge.min)
        and (high is none or high != gauge.max)
    }
    :yes_no(_) => true
    :choice(choice) => Set.of(choice.options.map(it => it.value)).size == choice.options.size
  }
}

// The step that each branch names.
pub fn Question.targets(self) -> List<Name?> {
  claim result.size >= 1

  match self {
    :number(gauge) => {
      var targets: List<Name?> = [none]
      if gauge.if_below is some(low) { targets.push(low.next) }
      if gauge.if_above is some(high) { targets.push(high.next) }
      targets
    }
    :yes_no(yes_no) => [yes_no.if_yes, yes_no.if_no]
    :choice(choice) => choice.options.map(option => option.next)
  }
}

pub type BadReading = missing | not_asked_for | wrong_type | out_of_range | unknown_option

// The step that this reading's branch names.
pub fn Question.target_for(self, reading: Reading) -> Name? {
  claim if succeeds { @targets().has(result) }

  match (self, reading) {
    (:number(gauge), :number(number)) => gauge.target_for(number)
    (:yes_no(yes_no), :yes_no(is_yes)) => if is_yes { yes_no.if_yes } else { yes_no.if_no }
    (:choice(choice), :choice(value)) => {
      option =
        choice.options.first_where(it => it.value == value) else fail BadReading.unknown_option
      option.next
    }
    else => fail BadReading.wrong_type
  }
}

fn Gauge.target_for(self, number: Number) -> Name? {
  if @min is some(least) and number < least { fail BadReading.out_of_range }
  if @max is some(most) and number > most { fail BadReading.out_of_range }
  if @if_below is some(low) and number < low.limit { return low.next }
  if @if_above is some(high) and number > high.limit { return high.next }
  none
}

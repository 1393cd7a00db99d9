// A pattern once it's parsed: the steps that a match takes, gathered into parts.
import ./wanted { Wanted }

// What's between $( and $). The whole pattern counts as a part too. A part's id is its index among
// the pattern's parts. Those are in the order that they end, so each comes after the ones inside
// it, and none has to be walked by recursion.
pub data Part {
  steps: List<Step>,
  names: Frozen<List<Text>>,  // Those written inside it at any depth, which its own name isn't.
  repeat: Repeat = :optional,
  separator: Wanted? = none,
}

pub table Repeat | mark: Str {
  optional       | "?"
  any_number     | "*"
  at_least_one   | "+"
}

// If a step has a name, what it passed over is captured.
pub data Step { action: Action, name: Text? = none }
  where name is none or not action.may_be_bracket()

// A step takes one token, or swallows balanced text and stops before any of several, or takes the
// rounds of the part that has this id.
pub type Action = token(Wanted) | hole(List<Wanted>) | rounds(Size)

fn Action.may_be_bracket(self) -> Bool { self is :token(wanted) and wanted.may_be_bracket() }

// The whole pattern starts with a token, and each part holds only earlier ones.
pub spec fn is_pattern(parts: [Part]) -> Bool {
  parts.last() is some(whole)
    and starts_with_token(whole.steps)
    and every part_id, each in parts { holds_only_before(each.steps, part_id) }
}

pub spec fn starts_with_token(steps: [Step]) -> Bool {
  steps.first() is some(first) and first.action is :token(_)
}

pub spec fn holds_only_before(steps: [Step], part_id: Int) -> Bool {
  every step in steps {
    if step.action is :rounds(inner) { inner < part_id }
  }
}

// No hole is last or straight before a hole, and one that's before a token stops just at that.
pub spec fn holes_wait_for_next(parts: [Part]) -> Bool {
  (every each in parts { are_joined(each.steps) })
    and parts.last() is some(whole)
    and whole.steps.last() is some(last)
    and last.action is not :hole(_)
}

pub spec fn are_joined(steps: [Step]) -> Bool {
  every at in 1..steps.size { may_follow(steps[at - 1], steps[at].action) }
}

spec fn may_follow(step: Step, next: Action) -> Bool {
  :hole(stops) = step.action else return true
  match next {
    :token(wanted) => stops == [wanted]
    :hole(_) => false
    :rounds(_) => true
  }
}

// Refuses a named part that could capture unbalanced brackets.
//
// A part is always balanced only if the same brackets are open at each of its steps, however that
// step is reached. So it's enough to walk one round of each part inside it.
import ./pattern { Action, Part, PatternProblem, Wanted, is_pattern }

pub fn check_named_parts(parts: [Part]) fails PatternProblem {
  for each in parts {
    for step in each.steps {
      if step.name is some(name) and step.action is :rounds(inner) and not pairs_up(parts, inner) {
        fail :unbalanced_part(name)
      }
    }
  }
}

// A part that's still to be walked, and the brackets that are open before it, outermost first.
data Visit { level: Size, open: List<Int> }

fn pairs_up(parts: [Part], outermost: Size) -> Bool {
  if rounds_effect(parts[outermost]) is not :keeps { return false }
  var pending: List<Visit> = [Visit { level: outermost, open: [] }]
  while pending.pop() is some(visit) {
    if not walk_round(parts, visit, edit pending) { return false }
  }

  true
}

// Whether one round leaves the same brackets open as any number of rounds has to. The parts inside
// it are taken on trust, and added to `pending`.
fn walk_round(parts: [Part], visit: Visit, edit pending: List<Visit>) -> Bool {
  var open = copy visit.open, expected = copy visit.open
  for step in parts[visit.level].steps {
    if step.action is :rounds(inner) { pending.push(Visit { level: inner, open }) }
    if not step_effect(parts, step.action).apply(edit open) { return false }
  }

  rounds_effect(parts[visit.level]).apply(edit expected) and open == expected
}

// What a step does to the brackets that are open.
type Effect = keeps | opens(Int) | closes(Int) | varies

// Returns false if it could close the wrong bracket, or there's no telling what it leaves open.
fn Effect.apply(self, edit open: List<Int>) -> Bool {
  match self {
    :keeps => {}
    :opens(number) => open.push(number)
    :closes(number) => return open.pop() == number
    :varies => return false
  }

  true
}

fn step_effect(parts: [Part], action: Action) -> Effect {
  match action {
    :token(wanted) => token_effect(wanted)
    :hole(_) => :keeps
    :rounds(inner) => rounds_effect(parts[inner])
  }
}

fn token_effect(wanted: Wanted) -> Effect {
  :one_of(literals) = wanted else return :keeps
  first = literals.first() else return :keeps
  is_one_kind = literals.all(literal => literal.kind == first.kind)
  match first.kind {
    :opener(number) if is_one_kind => :opens(number)
    :closer(number) if is_one_kind => :closes(number)
    else => if wanted.may_be_bracket() { :varies } else { :keeps }
  }
}

// A further round has to undo what its separator did, as in `( $( $x ) $/ ( $)+`. The first has no
// separator, so it may only change what's open if it can't be skipped.
fn rounds_effect(repeated: Part) -> Effect {
  separator = repeated.separator else return :keeps
  match (token_effect(separator), repeated.repeat) {
    (:keeps, _) => :keeps
    (:opens(number), :at_least_one) => :closes(number)
    (:closes(number), :at_least_one) => :opens(number)
    else => :varies
  }
}

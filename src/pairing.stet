// Refuses a named part that could capture unbalanced brackets.
//
// A part is always balanced only if the same brackets are open at each of its steps, however that
// step is reached. So it's enough to walk one round of each part inside it.
import ./balance { leaves_open }
import ./lexer { Token }
import ./problems { PatternProblem }
import ./steps { Action, Part, is_pattern }
import ./wanted { Wanted }

pub fn check_named_parts(parts: [Part]) fails PatternProblem {
  proved require is_pattern(parts)
  claim if succeeds { named_parts_pair_up(parts) }

  for each in parts {
    for step in each.steps {
      if step.name is some(name) and step.action is :rounds(inner) and not pairs_up(parts, inner) {
        fail :unbalanced_part(name)
      }
    }
  }
}

// A part that's still to be walked, and the brackets that are open before it, outermost first.
data Visit { part_id: Size, open: List<Int> }

fn pairs_up(parts: [Part], outermost: Size) -> Bool {
  proved require is_pattern(parts) and outermost < parts.size
  claim if result { is_paired(parts, outermost) }

  if rounds_effect(parts[outermost]) is not :keeps { return false }
  var pending: List<Visit> = [Visit { part_id: outermost, open: [] }]
  while pending.pop() is some(visit) {
    decreases count_visits(parts, pending)
    invariant if are_steady(parts, pending) { is_steady(parts, outermost, []) }

    if not walk_round(parts, visit, edit pending) { return false }
  }

  true
}

// Whether one round leaves the same brackets open as any number of rounds has to. The parts inside
// it are taken on trust, and added to `pending`.
fn walk_round(parts: [Part], visit: Visit, edit pending: List<Visit>) -> Bool {
  proved require is_pattern(parts) and visit.part_id < parts.size
  proved require every each in pending { each.part_id < parts.size }
  claim every each in pending { each.part_id < parts.size }
  claim if result and are_steady(parts, pending) {
    are_steady(parts, old pending) and is_steady(parts, visit.part_id, visit.open)
  }

  claim if result {
    count_visits(parts, pending)
      < count_visits(parts, old pending) + count_parts(parts, visit.part_id)
  }

  var open = copy visit.open, expected = copy visit.open
  for done, step in parts[visit.part_id].steps {
    invariant count_visits(parts, pending)
      == count_visits(parts, old pending) + count_inner(parts, visit.part_id, done)
    invariant if are_steady(parts, pending) {
      are_steady(parts, old pending)
        and open_after_steps(parts, visit.part_id, done, visit.open) is some(left)
        and left == open
    }

    if step.action is :rounds(inner) { pending.push(Visit { part_id: inner, open }) }
    if not step_effect(parts, step.action).apply(edit open) { return false }
  }

  rounds_effect(parts[visit.part_id]).apply(edit expected) and open == expected
}

// What a step does to the brackets that are open.
type Effect = keeps | opens(Int) | closes(Int) | varies

// Returns false if it could close the wrong bracket, or there's no telling what it leaves open.
fn Effect.apply(self, edit open: List<Int>) -> Bool {
  claim if result { @after(old open) is some(left) and left == open }

  match self {
    :keeps => {}
    :opens(number) => open.push(number)
    :closes(number) => return open.pop() == number
    :varies => return false
  }

  true
}

fn step_effect(parts: [Part], action: Action) -> Effect {
  proved require if action is :rounds(inner) { inner < parts.size }

  match action {
    :token(wanted) => token_effect(wanted)
    :hole(_) => :keeps
    :rounds(inner) => rounds_effect(parts[inner])
  }
}

fn token_effect(wanted: Wanted) -> Effect {
  :one_of(literals) = wanted else return :keeps
  first = literals.first() else return :keeps
  is_one_kind = literals.all(literal => literal.kind == first.kind)
  match first.kind {
    :opener(number) if is_one_kind => :opens(number)
    :closer(number) if is_one_kind => :closes(number)
    else => if wanted.may_be_bracket() { :varies } else { :keeps }
  }
}

// A further round has to undo what its separator did, as in `( $( $x ) $/ ( $)+`. The first has no
// separator, so it may only change what's open if it can't be skipped.
fn rounds_effect(repeated: Part) -> Effect {
  separator = repeated.separator else return :keeps
  match (token_effect(separator), repeated.repeat) {
    (:keeps, _) => :keeps
    (:opens(number), :at_least_one) => :closes(number)
    (:closes(number), :at_least_one) => :opens(number)
    else => :varies
  }
}

// The rest of this file says what the check has shown, for the claims to use.
pub spec fn named_parts_pair_up(parts: [Part]) -> Bool {
  every each in parts {
    every step in each.steps {
      if step.name is not none and step.action is :rounds(inner) { is_paired(parts, inner) }
    }
  }
}

spec fn is_paired(parts: [Part], part_id: Int) -> Bool {
  is_steady(parts, part_id, [])
    and open_after_rounds(parts, part_id, []) is some(left)
    and left.is_empty()
}

// Whether one round leaves open what any number of them has to, here and in each part inside.
pub spec fn is_steady(parts: [Part], part_id: Int, open: [Int]) -> Bool {
  decreases (max(part_id, 0), 1, 0)

  each = parts.get(part_id) else return false
  left = open_after_steps(parts, part_id, each.steps.size, open) else return false
  open_after_rounds(parts, part_id, open) == left
}

spec fn are_steady(parts: [Part], visits: [Visit]) -> Bool {
  every visit in visits { is_steady(parts, visit.part_id, visit.open) }
}

pub spec fn open_after_steps(parts: [Part], part_id: Int, count: Int, open: [Int]) -> [Int]? {
  decreases (max(part_id, 0), 0, max(count, 0))

  if count <= 0 { return open }
  before = try open_after_steps(parts, part_id, count - 1, open)
  match (try (try parts.get(part_id)).steps.get(count - 1)).action {
    :token(wanted) => token_effect(wanted).after(before)
    :hole(_) => before
    :rounds(inner) if inner < part_id and is_steady(parts, inner, before) =>
      open_after_rounds(parts, inner, before)
    :rounds(_) => none
  }
}

pub spec fn open_after_rounds(parts: [Part], part_id: Int, open: [Int]) -> [Int]? {
  rounds_effect(try parts.get(part_id)).after(open)
}

spec fn Effect.after(self, open: [Int]) -> [Int]? {
  match self {
    :keeps => open
    :opens(number) => open + [number]
    :closes(number) => if open.last() == number { open[..open.size - 1] } else { none }
    :varies => none
  }
}

pub proof fn token_has_effect(
  wanted: Wanted,
  source: Str,
  tokens: [Token],
  start: Int,
  at: Int,
  open: [Int],
) {
  require 0 <= at < tokens.size, wanted.describes(tokens[at], source)
  require leaves_open(tokens, start, at, open)
  claim if token_effect(wanted).after(open) is some(left) {
    leaves_open(tokens, start, at + 1, left)
  }

  balance.balanced_keeps_open(tokens, start, at, at + 1, open)
}

spec fn count_visits(parts: [Part], visits: [Visit]) -> Int {
  claim result >= 0

  visits.sum(visit => count_parts(parts, visit.part_id))
}

// Counts a part and those inside it.
spec fn count_parts(parts: [Part], part_id: Int) -> Int {
  decreases (max(part_id, 0), 1, 0)
  claim result > 0

  1 + count_inner(parts, part_id, parts.get(part_id)?.steps.size else 0)
}

spec fn count_inner(parts: [Part], part_id: Int, count: Int) -> Int {
  decreases (max(part_id, 0), 0, max(count, 0))
  claim result >= 0

  each = parts.get(part_id) else return 0
  step = each.steps.get(count - 1) else return 0
  count_inner(parts, part_id, count - 1)
    + if step.action is :rounds(inner) and inner < part_id { count_parts(parts, inner) } else { 0 }
}

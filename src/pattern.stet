// Turns a pattern's text into the steps that a match takes.
import ./lexer { Lexer }
import ./notation { Choice, Fragment, TokenStep }
import ./pairing
import ./problems { PatternProblem, as_written }
import ./spacing
import ./steps {
  Part, Repeat, Step, are_joined, holds_only_before, holes_wait_for_next, is_pattern,
  starts_with_token,
}
import ./wanted { Wanted }

// One token, hole or mark of a pattern, before its parts are gathered and its holes have stops.
type Element = hole(Text?) | token(TokenStep) | open(Text?) | close(Repeat, Wanted?)

// A part whose end hasn't been reached: where its $( is, its name, and what came before it.
data OpenPart { at: Size, name: Text?, steps_before: List<Step>, names_before: Size }

// Returns the pattern's parts, of which the last is the whole pattern.
pub fn parse(pattern: Str, lexer: Lexer, choices: [Choice]) -> List<Part> fails PatternProblem {
  claim if succeeds { is_pattern(result) }
  claim if succeeds { holes_wait_for_next(result) }
  claim if succeeds { pairing.named_parts_pair_up(result) }

  fragments = notation.read_fragments(pattern, lexer, choices)
  touching = spacing.find_problem(fragments, lexer)
  elements = elements_of(fragments)
  first = elements.first() else fail :empty
  if first is :hole(_) { fail :starts_with_hole }
  if first is :open(_) { fail :starts_with_part }

  var parts = List<Part>(), open = List<OpenPart>(), steps = List<Step>(), names = List<Text>()
  for at, element in elements {
    invariant every each in open { each.at < at and each.names_before <= names.size }
    invariant if at == 0 {
      open.is_empty() and steps.is_empty()
    } else {
      starts_with_token(
        if open.first() is some(outermost) { outermost.steps_before } else { steps }
      )
    }

    invariant holds_only_before(steps, parts.size)
    invariant every each in open { holds_only_before(each.steps_before, parts.size) }
    invariant every level, each in parts { holds_only_before(each.steps, level) }
    invariant are_joined(steps) and (every each in parts { are_joined(each.steps) })
    invariant every each in open { are_joined(each.steps_before) }
    invariant if steps.last() is some(last) and last.action is :hole(stops) {
      suit_next(stops, elements.get(at), open.is_empty())
    }

    step = match element {
      :token(single) => single
      :hole(name) => {
        stops = stops_after(elements, at, open) else {
          if elements.get(at + 1) is some(:open(_) | :close(_, _)) {
            fail :hole_may_lack_end(as_written(name))
          }

          fail :hole_without_end(as_written(name))
        }

        Step { action: :hole(stops), name }
      }
      :open(name) => {
        steps_before = replace(edit steps, [])
        open.push(OpenPart { at, name, steps_before, names_before: names.size })
        continue
      }
      :close(repeat, separator) => {
        opened = open.pop() else fail :unopened_part
        if steps.is_empty() { fail :empty_part }
        parts.push(Part {
          steps: replace(edit steps, opened.steps_before),
          names: Frozen.of(copy names[opened.names_before..]),
          repeat,
          separator,
        })

        Step { action: :rounds(parts.size - 1), name: opened.name }
      }
    }

    if step.name is some(name) {
      if names.has(name) { fail :repeated_name(name) }
      names.push(name)
    }

    steps.push(step)
  }

  if not open.is_empty() { fail :unclosed_part }
  parts.push(Part { steps, names: Frozen.of(names) })
  pairing.check_named_parts(parts)

  // This comes last, since a space wouldn't mend a pattern that has another problem.
  if touching is some(problem) { fail problem }
  parts
}

fn elements_of(take fragments: List<Fragment>) -> List<Element> {
  var elements = List<Element>()
  for fragment in take fragments {
    match take fragment {
      :spelled(spelling) => for literal in take spelling.literals {
        elements.push(:token(Step { action: :token(:one_of([literal])) }))
      }
      :hole(name) => elements.push(:hole(name))
      :capture(step) => elements.push(:token(step))
      :open(name) => elements.push(:open(name))
      :close(repeat, none) => elements.push(:close(repeat, none))
      :close(repeat, some(separator)) =>
        elements.push(:close(repeat, Wanted.one_of(separator.literals)))
    }
  }

  elements
}

// Returns the tokens that could come next after the hole at `hole`, which is inside the parts that
// are `open`. Returns none if another hole could, or the end of the pattern.
fn stops_after(elements: [Element], hole: Size, open: [OpenPart]) -> List<Wanted>? {
  proved require hole < elements.size and every each in open { each.at < hole }
  claim if result is some(found) { suit_next(found, elements.get(hole + 1), open.is_empty()) }

  var stops = List<Wanted>(), at = hole
  for done, around in reverse open {
    invariant if done == open.size {
      at == hole and stops.is_empty()
    } else {
      elements.get(hole + 1) is some(:open(_) | :close(_, _))
    }

    ahead = look_ahead(elements, at + 1, edit stops)
    :close(close, repeat, separator) = ahead else return if ahead is :token { stops } else { none }
    if separator is some(wanted) {
      stops.push(wanted)
    } else if repeat is not :optional {
      if look_ahead(elements, around.at + 1, edit stops) is :no_token { return none }
    }

    at = close
  }

  // A $) here has no $(, and is refused for that.
  if look_ahead(elements, at + 1, edit stops) is :no_token { none } else { stops }
}

// Whether a hole's stops suit the element straight after it.
spec fn suit_next(stops: [Wanted], next: Element?, is_outside_parts: Bool) -> Bool {
  match next {
    none => not is_outside_parts
    some(:hole(_)) => false
    some(:token(step)) => step.action is :token(wanted) and stops == [wanted]
    else => true
  }
}

// What's reached by skipping every part that can be skipped.
type Ahead = token | no_token | close(Size, Repeat, Wanted?)

// Adds each token that could be the first to be taken, from `start` to the end of its part.
fn look_ahead(elements: [Element], start: Size, edit stops: List<Wanted>) -> Ahead {
  proved require start <= elements.size
  claim if result is :close(at, _, _) { start <= at < elements.size }
  claim match elements.get(start) {
    none | some(:hole(_)) => result is :no_token
    some(:token(step)) =>
      result is :token and step.action is :token(wanted) and stops == old stops + [wanted]
    else => true
  }

  var depth = 0
  var taken_at: Int? = none  // The depth of a round that has to have taken a token by now.
  for at in start..elements.size {
    invariant if at == start {
      depth == 0 and taken_at is none and stops == old stops
    } else {
      elements[start] is :open(_)
    }

    match elements[at] {
      :hole(_) => if taken_at is none { return :no_token }
      :token(step) => if taken_at is none and step.action is :token(wanted) {
        stops.push(wanted)
        taken_at = depth
      }
      :open(_) => depth += 1
      :close(repeat, separator) => {
        if depth == 0 { return :close(at, repeat, separator) }

        // An empty round is dropped, so what follows a + part can't be first, nor can a separator.
        if taken_at is none or taken_at == depth {
          taken_at = if repeat is :at_least_one { depth - 1 } else { none }
        }

        depth -= 1
      }
    }

    if taken_at == 0 { return :token }
  }

  if depth > 0 { :token } else { :no_token }  // An unclosed part is refused for that.
}

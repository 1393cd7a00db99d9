// Turns a pattern's text into the steps that a match takes.
import ./lexer { Lexer }
import ./notation { Choice, Fragment, TokenStep }
import ./pairing
import ./problems { PatternProblem, as_written }
import ./spacing
import ./steps {
  Part, Repeat, Step, are_joined, holds_only_before, holes_wait_for_next, is_pattern,
  starts_with_token,
}
import ./wanted { Wanted }

part stops

// One token, hole or mark of a pattern, before its parts are gathered and its holes have stops.
type Element = hole(Text?) | token(TokenStep) | open(Text?) | close(Repeat, Wanted?)

// A part whose end hasn't been reached: where its $( is, its name, and what came before it.
data OpenPart { at: Size, name: Text?, steps_before: List<Step>, names_before: Size }

// Returns the pattern's parts, of which the last is the whole pattern.
pub fn parse(pattern: Str, lexer: Lexer, choices: [Choice]) -> List<Part> fails PatternProblem {
  claim if succeeds { is_pattern(result) }
  claim if succeeds { holes_wait_for_next(result) }
  claim if succeeds { pairing.named_parts_pair_up(result) }

  fragments = notation.read_fragments(pattern, lexer, choices)
  touching = spacing.find_problem(fragments, lexer)
  elements = elements_of(fragments)
  first = elements.first() else fail :empty
  if first is :hole(_) { fail :starts_with_hole }
  if first is :open(_) { fail :starts_with_part }

  var parts = List<Part>(), open = List<OpenPart>(), steps = List<Step>(), names = List<Text>()
  for at, element in elements {
    invariant every each in open { each.at < at and each.names_before <= names.size }
    invariant if at == 0 {
      open.is_empty() and steps.is_empty()
    } else {
      starts_with_token(
        if open.first() is some(outermost) { outermost.steps_before } else { steps }
      )
    }

    invariant holds_only_before(steps, parts.size)
    invariant every each in open { holds_only_before(each.steps_before, parts.size) }
    invariant every part_id, each in parts { holds_only_before(each.steps, part_id) }
    invariant are_joined(steps) and (every each in parts { are_joined(each.steps) })
    invariant every each in open { are_joined(each.steps_before) }
    invariant if steps.last() is some(last) and last.action is :hole(stops) {
      suit_next(stops, elements.get(at), open.is_empty())
    }

    step = match element {
      :token(single) => single
      :hole(name) => {
        stops = stops_after(elements, at, open) else {
          if elements.get(at + 1) is some(:open(_) | :close(_, _)) {
            fail :hole_may_lack_end(as_written(name))
          }

          fail :hole_without_end(as_written(name))
        }

        Step { action: :hole(stops), name }
      }
      :open(name) => {
        steps_before = replace(edit steps, [])
        open.push(OpenPart { at, name, steps_before, names_before: names.size })
        continue
      }
      :close(repeat, separator) => {
        opened = open.pop() else fail :unopened_part
        if steps.is_empty() { fail :empty_part }
        parts.push(Part {
          steps: replace(edit steps, opened.steps_before),
          names: Frozen.of(copy names[opened.names_before..]),
          repeat,
          separator,
        })

        Step { action: :rounds(parts.size - 1), name: opened.name }
      }
    }

    if step.name is some(name) {
      if names.has(name) { fail :repeated_name(name) }
      names.push(name)
    }

    steps.push(step)
  }

  if not open.is_empty() { fail :unclosed_part }
  parts.push(Part { steps, names: Frozen.of(names) })
  pairing.check_named_parts(parts)

  // This comes last, since a space wouldn't mend a pattern that has another problem.
  if touching is some(problem) { fail problem }
  parts
}

fn elements_of(take fragments: List<Fragment>) -> List<Element> {
  var elements = List<Element>()
  for fragment in take fragments {
    match take fragment {
      :spelled(spelling) => for literal in take spelling.literals {
        elements.push(:token(Step { action: :token(:one_of([literal])) }))
      }
      :hole(name) => elements.push(:hole(name))
      :capture(step) => elements.push(:token(step))
      :open(name) => elements.push(:open(name))
      :close(repeat, none) => elements.push(:close(repeat, none))
      :close(repeat, some(separator)) =>
        elements.push(:close(repeat, Wanted.one_of(separator.literals)))
    }
  }

  elements
}

// Works out a hole's stops, which are the tokens that could come next in its pattern.
part of pattern

// Returns the tokens that could come next after the hole at `hole`, which is inside the parts that
// are `open`. Returns none if another hole could, or the end of the pattern.
fn stops_after(elements: [Element], hole: Size, open: [OpenPart]) -> List<Wanted>? {
  proved require hole < elements.size and every each in open { each.at < hole }
  claim if result is some(found) { suit_next(found, elements.get(hole + 1), open.is_empty()) }

  var stops = List<Wanted>(), at = hole
  for done, around in reverse open {
    invariant if done == open.size {
      at == hole and stops.is_empty()
    } else {
      elements.get(hole + 1) is some(:open(_) | :close(_, _))
    }

    ahead = look_ahead(elements, at + 1, edit stops)
    :close(close, repeat, separator) = ahead else return if ahead is :token { stops } else { none }
    if separator is some(wanted) {
      stops.push(wanted)
    } else if repeat is not :optional {
      if look_ahead(elements, around.at + 1, edit stops) is :no_token { return none }
    }

    at = close
  }

  // A $) here has no $(, and is refused for that.
  if look_ahead(elements, at + 1, edit stops) is :no_token { none } else { stops }
}

// Whether a hole's stops suit the element straight after it.
spec fn suit_next(stops: [Wanted], next: Element?, is_outside_parts: Bool) -> Bool {
  match next {
    none => not is_outside_parts
    some(:hole(_)) => false
    some(:token(step)) => step.action is :token(wanted) and stops == [wanted]
    else => true
  }
}

// What's reached by skipping every part that can be skipped.
type Ahead = token | no_token | close(Size, Repeat, Wanted?)

// Adds each token that could be the first to be taken, from `start` to the end of its part.
fn look_ahead(elements: [Element], start: Size, edit stops: List<Wanted>) -> Ahead {
  proved require start <= elements.size
  claim if result is :close(at, _, _) { start <= at < elements.size }
  claim match elements.get(start) {
    none | some(:hole(_)) => result is :no_token
    some(:token(step)) =>
      result is :token and step.action is :token(wanted) and stops == old stops + [wanted]
    else => true
  }

  var depth = 0
  var taken_at: Int? = none  // The depth of a round that has to have taken a token by now.
  for at in start..elements.size {
    invariant if at == start {
      depth == 0 and taken_at is none and stops == old stops
    } else {
      elements[start] is :open(_)
    }

    match elements[at] {
      :hole(_) => if taken_at is none { return :no_token }
      :token(step) => if taken_at is none and step.action is :token(wanted) {
        stops.push(wanted)
        taken_at = depth
      }
      :open(_) => depth += 1
      :close(repeat, separator) => {
        if depth == 0 { return :close(at, repeat, separator) }

        // An empty round is dropped, so what follows a + part can't be first, nor can a separator.
        if taken_at is none or taken_at == depth {
          taken_at = if repeat is :at_least_one { depth - 1 } else { none }
        }

        depth -= 1
      }
    }

    if taken_at == 0 { return :token }
  }

  if depth > 0 { :token } else { :no_token }  // An unclosed part is refused for that.
}

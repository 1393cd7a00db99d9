// Proves what follows from the definitions in fitting.stet: chiefly that what a pattern captures
// is in order, inside its match and balanced. No claim in islands.stet uses a name from this file.
part of matcher

// Whether the captures are balanced, and lie between two offsets in the order of their steps.
spec fn Pattern.lie_between(
  self,
  captures: [Capture],
  low: Int,
  high: Int,
  source: Str,
  tokens: [Token],
) -> Bool {
  low <= high
    and (every capture in captures {
      capture.span.is_text_of(source)
        and low <= capture.span.start
        and capture.span.end <= high
        and has_balanced_brackets(capture.span, tokens)
    })
    and @only_parts_overlap(captures)
}

// The whole pattern starts at its first token, while a round may start with an empty hole.
spec fn Pattern.lowest(self, tokens: [Token], part_id: Int, start: Int, count: Int) -> Int {
  if part_id == @whole() and count > 0 and tokens.get(start) is some(first) {
    first.span.start
  } else {
    end_before(tokens, start)
  }
}

proof fn Pattern.captures_are_in_order(
  self,
  source: Str,
  tokens: [Token],
  part_id: Int,
  start: Int,
  count: Int,
) {
  require are_tokens_of(tokens, source),
    0 <= part_id < @parts.size,
    0 <= count,
    0 <= start <= tokens.size,
    start > 0 or part_id == @whole()
  decreases (part_id, 0, count)
  claim if @position(source, tokens, part_id, start, count) is some(end) {
    @lie_between(
      @captures(source, tokens, part_id, start, count),
      @lowest(tokens, part_id, start, count),
      end_before(tokens, end),
      source,
      tokens,
    )
  }

  if count == 0 { return }
  after = @position(source, tokens, part_id, start, count) else return
  before = @position(source, tokens, part_id, start, count - 1) else return
  @captures_are_in_order(source, tokens, part_id, start, count - 1)
  step = @parts[part_id].steps[count - 1]
  @named_step_is_balanced(source, tokens, part_id, start, count - 1)
  if step.action is :rounds(inner) {
    @rounds_are_in_order(source, tokens, inner, before)
    inside = @captures_in_rounds(source, tokens, inner, before)

    // A capture that isn't empty starts at a token, so only an empty one can start before its part.
    prove every capture in inside {
      span_between(tokens, before, after).start <= capture.span.start
        or capture.span.start == capture.span.end
    }
  }
}

proof fn Pattern.rounds_are_in_order(self, source: Str, tokens: [Token], part_id: Int, start: Int) {
  require are_tokens_of(tokens, source), 0 <= part_id < @whole(), 0 < start <= tokens.size
  decreases (part_id, 1, tokens.size - start)
  claim @lie_between(
    @captures_in_rounds(source, tokens, part_id, start),
    end_before(tokens, start),
    end_before(tokens, @rounds_end(source, tokens, part_id, start) else start),
    source,
    tokens,
  )

  end = @round_end(source, tokens, part_id, start) else return
  count = @parts[part_id].steps.size
  @captures_are_in_order(source, tokens, part_id, start, count)
  next = after_separator(@parts[part_id], source, tokens, end) else return
  @rounds_are_in_order(source, tokens, part_id, next)
}

proof fn Pattern.all_captures_are_in_order(
  self,
  source: Str,
  tokens: [Token],
  start: Int,
  end: Int,
) {
  require are_tokens_of(tokens, source), 0 <= start, @match_end(source, tokens, start) == end

  spec all = @all_captures(source, tokens, start)
  spec span = span_between(tokens, start, end)
  claim starts_at_token(span, tokens) and is_nonempty_text(span, source)
  claim are_texts_inside(all, span, source) and are_balanced(all, tokens)
  claim are_separate_or_nested(all) and @only_parts_overlap(all)

  count = @parts[@whole()].steps.size
  @captures_are_in_order(source, tokens, @whole(), start, count)
  @sorting_nests(@captures(source, tokens, @whole(), start, count))
}

proof fn Pattern.sorting_nests(self, captures: [Capture]) {
  require @only_parts_overlap(captures)
  require every capture in captures { capture.span.start <= capture.span.end }
  decreases captures.size

  spec sorted = in_source_order(captures)
  claim @only_parts_overlap(sorted)
  claim every j in 0..sorted.size {
    every i in 0..j { sorted[i].span.start <= sorted[j].span.start }
  }

  first = captures.first() else return
  @sorting_nests(captures[1..])
  prove every later in in_source_order(captures[1..]) { @may_precede(first, later) }
}

proof fn Pattern.named_step_is_balanced(
  self,
  source: Str,
  tokens: [Token],
  part_id: Int,
  start: Int,
  index: Int,
) {
  require 0 <= part_id < @parts.size, 0 <= index < @parts[part_id].steps.size
  claim if @parts[part_id].steps[index].name is not none
      and @position(source, tokens, part_id, start, index) is some(before)
      and @position(source, tokens, part_id, start, index + 1) is some(after) {
    is_balanced(tokens, before, after)
  }

  step = @parts[part_id].steps[index]
  at = @position(source, tokens, part_id, start, index) else return
  if step.name is not none and step.action is :rounds(inner) {
    @rounds_leave_open(source, tokens, inner, at, at, [])
  }
}

// The tokens from `origin` on leave open just the brackets that pairing.stet worked out.
proof fn Pattern.steps_leave_open(
  self,
  source: Str,
  tokens: [Token],
  part_id: Int,
  start: Int,
  count: Int,
  origin: Int,
  open: [Int],
) {
  require 0 <= part_id < @parts.size, 0 <= count, leaves_open(tokens, origin, start, open)
  decreases (part_id, 0, count)
  claim if @position(source, tokens, part_id, start, count) is some(end)
      and open_after_steps(@parts, part_id, count, open) is some(left) {
    leaves_open(tokens, origin, end, left)
  }

  if count == 0 { return }
  after = @position(source, tokens, part_id, start, count) else return
  before = @position(source, tokens, part_id, start, count - 1) else return
  earlier = open_after_steps(@parts, part_id, count - 1, open) else return
  @steps_leave_open(source, tokens, part_id, start, count - 1, origin, open)
  match @parts[part_id].steps[count - 1].action {
    :token(wanted) => pairing.token_has_effect(wanted, source, tokens, origin, before, earlier)
    :hole(_) => balance.balanced_keeps_open(tokens, origin, before, after, earlier)
    :rounds(inner) => if is_steady(@parts, inner, earlier) {
      @rounds_leave_open(source, tokens, inner, before, origin, earlier)
    }
  }
}

proof fn Pattern.rounds_leave_open(
  self,
  source: Str,
  tokens: [Token],
  part_id: Int,
  start: Int,
  origin: Int,
  open: [Int],
) {
  require 0 <= part_id < @parts.size, is_steady(@parts, part_id, open)
  require leaves_open(tokens, origin, start, open)
  decreases (part_id, 1, max(tokens.size - start, 0))
  claim if @rounds_end(source, tokens, part_id, start) is some(last) {
    open_after_rounds(@parts, part_id, open) is some(left)
      and leaves_open(tokens, origin, last, left)
  }

  end = @round_end(source, tokens, part_id, start) else return
  @steps_leave_open(source, tokens, part_id, start, @parts[part_id].steps.size, origin, open)
  next = after_separator(@parts[part_id], source, tokens, end) else return
  between = open_after_rounds(@parts, part_id, open) else return
  if @parts[part_id].separator is some(separator) {
    pairing.token_has_effect(separator, source, tokens, origin, end, between)
  }

  @rounds_leave_open(source, tokens, part_id, next, origin, open)
}

proof fn Pattern.failed_step_drops_round(
  self,
  source: Str,
  tokens: [Token],
  part_id: Int,
  start: Int,
  count: Int,
) {
  require 0 <= part_id < @parts.size, 0 <= count <= @parts[part_id].steps.size
  require @position(source, tokens, part_id, start, count) is none
  decreases @parts[part_id].steps.size - count
  claim @round_end(source, tokens, part_id, start) is none

  if count < @parts[part_id].steps.size {
    @failed_step_drops_round(source, tokens, part_id, start, count + 1)
  }
}

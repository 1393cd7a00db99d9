// Defines where a pattern fits and what it captures there, for the claims to use.
part of matcher

// What it means for a pattern to fit. This is where its match from `start` ends, if there is one.
pub spec fn Pattern.match_end(self, source: Str, tokens: [Token], start: Int) -> Int? {
  @round_end(source, tokens, @whole(), start)
}

// Where a round of a part has got to after `count` steps from `start`, or none if one fails.
spec fn Pattern.position(
  self,
  source: Str,
  tokens: [Token],
  part_id: Int,
  start: Int,
  count: Int,
) -> Int? {
  decreases (max(part_id, 0), 0, max(count, 0))
  claim if result is some(at) { start <= at <= max(start, tokens.size) }
  claim if result is some(at) {
    every fewer in 0..count {
      @position(source, tokens, part_id, start, fewer) is some(before) and start <= before <= at
    }
  }

  claim if result is some(at) and count > 0 and part_id == @whole() { start < at }

  if count <= 0 { return start }
  at = try @position(source, tokens, part_id, start, count - 1)
  step = try (try @parts.get(part_id)).steps.get(count - 1)
  match step.action {
    :token(wanted) => if wanted.describes(try tokens.get(at), source) { at + 1 } else { none }
    :hole(stops) => hole_end(tokens, at, stops, source)
    :rounds(inner) => {
      if @rounds_end(source, tokens, inner, at) is some(end) { return end }
      if @parts[inner].repeat is :at_least_one { none } else { at }
    }
  }
}

// A round is taken if all its steps fit, and they take a token.
spec fn Pattern.round_end(self, source: Str, tokens: [Token], part_id: Int, start: Int) -> Int? {
  decreases (max(part_id, 0), 1, 0)
  claim if result is some(end) { start < end <= tokens.size and 0 <= part_id < @parts.size }

  end = try @position(source, tokens, part_id, start, (try @parts.get(part_id)).steps.size)
  if end > start { end } else { none }
}

// Where a part's last round ends, if it takes a first one at `start`. A separator is only taken
// along with the round after it.
spec fn Pattern.rounds_end(self, source: Str, tokens: [Token], part_id: Int, start: Int) -> Int? {
  decreases (max(part_id, 0), 2, max(tokens.size - start, 0))
  claim if result is some(end) { start < end <= tokens.size }

  end = try @round_end(source, tokens, part_id, start)
  next = after_separator(@parts[part_id], source, tokens, end) else return end
  @rounds_end(source, tokens, part_id, next) else end
}

spec fn after_separator(repeated: Part, source: Str, tokens: [Token], end: Int) -> Int? {
  if repeated.repeat is :optional { return none }
  separator = repeated.separator else return end
  if separator.describes(try tokens.get(end), source) { end + 1 } else { none }
}

// What a round's first `count` steps capture, with what's captured in the rounds that they take.
spec fn Pattern.captures(
  self,
  source: Str,
  tokens: [Token],
  part_id: Int,
  start: Int,
  count: Int,
) -> [Capture] {
  decreases (max(part_id, 0), 0, max(count, 0))

  if count <= 0 { return [] }
  before = @position(source, tokens, part_id, start, count - 1) else return []
  after = @position(source, tokens, part_id, start, count) else return []
  step = @parts[part_id].steps[count - 1]
  earlier = @captures(source, tokens, part_id, start, count - 1)
  own = own_capture(step, tokens, before, after)
  :rounds(inner) = step.action else return earlier + own
  earlier + own + @captures_in_rounds(source, tokens, inner, before)
}

spec fn own_capture(step: Step, tokens: [Token], start: Int, end: Int) -> [Capture] {
  name = step.name else return []
  [Capture { name, span: span_between(tokens, start, end) }]
}

spec fn Pattern.captures_in_rounds(
  self,
  source: Str,
  tokens: [Token],
  part_id: Int,
  start: Int,
) -> [Capture] {
  decreases (max(part_id, 0), 1, max(tokens.size - start, 0))

  end = @round_end(source, tokens, part_id, start) else return []
  first = @captures(source, tokens, part_id, start, @parts[part_id].steps.size)
  next = after_separator(@parts[part_id], source, tokens, end) else return first
  first + @captures_in_rounds(source, tokens, part_id, next)
}

spec fn span_between(tokens: [Token], start: Int, end: Int) -> Span {
  claim if 0 <= start <= end and 0 < end <= tokens.size { is_span_of(result, tokens, start, end) }

  last = end_before(tokens, end)
  Span {
    start: if start < end and tokens.get(start) is some(first) { first.span.start } else { last },
    end: last,
  }
}

// Where the token before a position ends.
spec fn end_before(tokens: [Token], at: Int) -> Size { tokens.get(at - 1)?.span.end else 0 }

// Whether one of the patterns fits at `span`, with this island's name and just these captures.
pub spec fn is_fit(
  patterns: [Pattern],
  source: Str,
  tokens: [Token],
  island: Str,
  span: Span,
  captures: [Capture],
  all_captures: [Capture],
) -> Bool {
  any each in patterns {
    each.island == island and each.fits(source, tokens, span, captures, all_captures)
  }
}

spec fn Pattern.fits(
  self,
  source: Str,
  tokens: [Token],
  span: Span,
  captures: [Capture],
  all_captures: [Capture],
) -> Bool {
  any start in 0..tokens.size {
    @fits_from(source, tokens, start, span, captures)
      and all_captures == @all_captures(source, tokens, start)
      and @only_parts_overlap(all_captures)
  }
}

spec fn Pattern.all_captures(self, source: Str, tokens: [Token], start: Int) -> [Capture] {
  in_source_order(@captures(source, tokens, @whole(), start, @parts[@whole()].steps.size))
}

// Each step that has a name and isn't in a part captures what it passed over, in the pattern's
// order.
spec fn Pattern.fits_from(
  self,
  source: Str,
  tokens: [Token],
  start: Int,
  span: Span,
  captures: [Capture],
) -> Bool {
  steps = @parts[@whole()].steps
  named = named_steps(steps, steps.size)
  @passes_over(source, tokens, start, 0, steps.size, span)
    and captures.size == named.size
    and every at, index in named {
      steps[index].name == captures[at].name
        and @passes_over(source, tokens, start, index, index + 1, captures[at].span)
    }
}

// The indexes of the steps that capture, among the first `count`.
spec fn named_steps(steps: [Step], count: Int) -> [Int] {
  require count <= steps.size
  claim every index in result { 0 <= index < count }
  claim every j in 0..result.size {
    every i in 0..j { result[i] < result[j] }
  }

  if count <= 0 { return [] }
  named_steps(steps, count - 1) + if steps[count - 1].name is none { [] } else { [count - 1] }
}

// Whether an attempt from `start` takes the steps `first..end`, and they pass over just `span`.
spec fn Pattern.passes_over(
  self,
  source: Str,
  tokens: [Token],
  start: Int,
  first: Int,
  end: Int,
  span: Span,
) -> Bool {
  before = @position(source, tokens, @whole(), start, first) else return false
  after = @position(source, tokens, @whole(), start, end) else return false
  is_span_of(span, tokens, before, after)
}

// An empty run of tokens lies just after the token before it.
spec fn is_span_of(span: Span, tokens: [Token], start: Int, end: Int) -> Bool {
  covers(span, tokens, start, end)
    or (start == end
      and 0 < end <= tokens.size
      and span.start == span.end == tokens[end - 1].span.end)
}

// Every island that starts in the first `count` tokens is a candidate.
pub spec fn Pattern.are_all_found(
  self,
  source: Str,
  tokens: [Token],
  count: Int,
  candidates: [Match],
) -> Bool {
  every start in 0..count {
    if @match_end(source, tokens, start) is some(end) {
      any found in candidates {
        found.island == @island and covers(found.span, tokens, start, end)
      }
    }
  }
}

pub spec fn Pattern.count_fits(self, source: Str, tokens: [Token], token_count: Int) -> Int {
  range_list(0, token_count).count(start => @match_end(source, tokens, start) is not none)
}

pub spec fn starts_at_token(span: Span, tokens: [Token]) -> Bool {
  any token in tokens { token.span.start == span.start }
}

pub spec fn is_nonempty_text(span: Span, source: Str) -> Bool {
  span.start < span.end and span.is_text_of(source)
}

// Whether each capture is within the span, and splits no character.
pub spec fn are_texts_inside(captures: [Capture], span: Span, source: Str) -> Bool {
  every capture in captures {
    capture.span.is_text_of(source)
      and span.start <= capture.span.start
      and capture.span.end <= span.end
  }
}

// Whether each capture ends before the later ones start.
pub spec fn are_separate(captures: [Capture]) -> Bool {
  every j in 0..captures.size {
    every i in 0..j { captures[i].span.end <= captures[j].span.start }
  }
}

// The same, except that a capture may hold a later one.
pub spec fn are_separate_or_nested(captures: [Capture]) -> Bool {
  every j in 0..captures.size {
    every i in 0..j { captures[i].span.precedes_or_holds(captures[j].span) }
  }
}

spec fn Pattern.only_parts_overlap(self, captures: [Capture]) -> Bool {
  every j in 0..captures.size {
    every i in 0..j { @may_precede(captures[i], captures[j]) }
  }
}

// A capture ends before a later one starts, unless it's a part's. Then it may hold the later one,
// or, until they're sorted, start after one that's empty.
spec fn Pattern.may_precede(self, capture: Capture, later: Capture) -> Bool {
  capture.span.end <= later.span.start
    or (@is_part_name(capture.name)
      and later.span.end <= capture.span.end
      and (capture.span.start <= later.span.start or later.span.start == later.span.end))
}

spec fn Pattern.is_part_name(self, name: Str) -> Bool {
  any each in @parts {
    any step in each.steps { step.action is :rounds(_) and step.name == name }
  }
}

pub spec fn are_balanced(captures: [Capture], tokens: [Token]) -> Bool {
  every capture in captures { has_balanced_brackets(capture.span, tokens) }
}

spec fn has_balanced_brackets(span: Span, tokens: [Token]) -> Bool {
  span.start == span.end or any start in 0..tokens.size {
    any end in 0..=tokens.size {
      covers(span, tokens, start, end) and is_balanced(tokens, start, end)
    }
  }
}

// If a near miss blames a bracket, its obstacle is a bracket of just that sort.
pub spec fn blames_rightly(miss: NearMiss, tokens: [Token]) -> Bool {
  match miss.reason {
    :closing_bracket(_) => any at in 0..tokens.size {
      tokens[at].span == miss.obstacle and closes_pair(tokens, at)
    }
    :unbalanced_bracket(_) => any at in 0..tokens.size {
      tokens[at].span == miss.obstacle and is_lone_bracket(tokens, at)
    }
    else => true
  }
}

pub spec fn covers(span: Span, tokens: [Token], start: Int, end: Int) -> Bool {
  0 <= start < end <= tokens.size
    and span.start == tokens[start].span.start
    and span.end == tokens[end - 1].span.end
}

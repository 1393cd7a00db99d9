// Defines where a pattern fits and what it captures there, for the claims to use.
part of matcher

// What it means for a pattern to fit. This is where its match from `start` ends, if there is one.
pub spec fn Pattern.match_end(self, source: Str, tokens: [Token], start: Int) -> Int? {
  @round_end(source, tokens, @whole(), start)
}

// Where a round of the part numbered `level` has got to after `count` steps from `start`, or none
// if one of them fails.
spec fn Pattern.position(
  self,
  source: Str,
  tokens: [Token],
  level: Int,
  start: Int,
  count: Int,
) -> Int? {
  decreases (max(level, 0), 0, max(count, 0))
  claim if result is some(at) { start <= at <= max(start, tokens.size) }
  claim if result is some(at) {
    every fewer in 0..count {
      @position(source, tokens, level, start, fewer) is some(before) and start <= before <= at
    }
  }

  claim if result is some(at) and count > 0 and level == @whole() { start < at }

  if count <= 0 { return start }
  at = try @position(source, tokens, level, start, count - 1)
  step = try (try @parts.get(level)).steps.get(count - 1)
  match step.action {
    :token(wanted) => if wanted.describes(try tokens.get(at), source) { at + 1 } else { none }
    :hole(stops) => hole_end(tokens, at, stops, source)
    :rounds(inner) => {
      if @rounds_end(source, tokens, inner, at) is some(end) { return end }
      if @parts[inner].repeat is :at_least_one { none } else { at }
    }
  }
}

// A round is taken if all its steps fit, and they take a token.
spec fn Pattern.round_end(self, source: Str, tokens: [Token], level: Int, start: Int) -> Int? {
  decreases (max(level, 0), 1, 0)
  claim if result is some(end) { start < end <= tokens.size and 0 <= level < @parts.size }

  end = try @position(source, tokens, level, start, (try @parts.get(level)).steps.size)
  if end > start { end } else { none }
}

// Where a part's last round ends, if it takes a first one at `start`. A separator is only taken
// along with the round after it.
spec fn Pattern.rounds_end(self, source: Str, tokens: [Token], level: Int, start: Int) -> Int? {
  decreases (max(level, 0), 2, max(tokens.size - start, 0))
  claim if result is some(end) { start < end <= tokens.size }

  end = try @round_end(source, tokens, level, start)
  next = after_separator(@parts[level], source, tokens, end) else return end
  @rounds_end(source, tokens, level, next) else end
}

spec fn after_separator(repeated: Part, source: Str, tokens: [Token], end: Int) -> Int? {
  if repeated.repeat is :optional { return none }
  separator = repeated.separator else return end
  if separator.describes(try tokens.get(end), source) { end + 1 } else { none }
}

// What a round's first `count` steps capture, with what's captured in the rounds that they take.
spec fn Pattern.captures(
  self,
  source: Str,
  tokens: [Token],
  level: Int,
  start: Int,
  count: Int,
) -> [Capture] {
  decreases (max(level, 0), 0, max(count, 0))

  if count <= 0 { return [] }
  before = @position(source, tokens, level, start, count - 1) else return []
  after = @position(source, tokens, level, start, count) else return []
  step = @parts[level].steps[count - 1]
  earlier = @captures(source, tokens, level, start, count - 1)
  own = own_capture(step, tokens, before, after)
  :rounds(inner) = step.action else return earlier + own
  earlier + own + @captures_in_rounds(source, tokens, inner, before)
}

spec fn own_capture(step: Step, tokens: [Token], start: Int, end: Int) -> [Capture] {
  name = step.name else return []
  [Capture { name, span: span_between(tokens, start, end) }]
}

spec fn Pattern.captures_in_rounds(
  self,
  source: Str,
  tokens: [Token],
  level: Int,
  start: Int,
) -> [Capture] {
  decreases (max(level, 0), 1, max(tokens.size - start, 0))

  end = @round_end(source, tokens, level, start) else return []
  first = @captures(source, tokens, level, start, @parts[level].steps.size)
  next = after_separator(@parts[level], source, tokens, end) else return first
  first + @captures_in_rounds(source, tokens, level, next)
}

spec fn span_between(tokens: [Token], start: Int, end: Int) -> Span {
  claim if 0 <= start <= end and 0 < end <= tokens.size { is_span_of(result, tokens, start, end) }

  last = end_before(tokens, end)
  Span {
    start: if start < end and tokens.get(start) is some(first) { first.span.start } else { last },
    end: last,
  }
}

// Where the token before a position ends.
spec fn end_before(tokens: [Token], at: Int) -> Size { tokens.get(at - 1)?.span.end else 0 }

// Whether one of the patterns fits at `span`, with this island's name and just these captures.
pub spec fn is_fit(
  patterns: [Pattern],
  source: Str,
  tokens: [Token],
  island: Str,
  span: Span,
  captures: [Capture],
  all_captures: [Capture],
) -> Bool {
  any each in patterns {
    each.island == island and each.fits(source, tokens, span, captures, all_captures)
  }
}

spec fn Pattern.fits(
  self,
  source: Str,
  tokens: [Token],
  span: Span,
  captures: [Capture],
  all_captures: [Capture],
) -> Bool {
  any start in 0..tokens.size {
    @fits_from(source, tokens, start, span, captures)
      and all_captures == @all_captures(source, tokens, start)
      and @only_parts_overlap(all_captures)
  }
}

spec fn Pattern.all_captures(self, source: Str, tokens: [Token], start: Int) -> [Capture] {
  in_source_order(@captures(source, tokens, @whole(), start, @parts[@whole()].steps.size))
}

// Each step that has a name and isn't in a part captures what it passed over, in the pattern's
// order.
spec fn Pattern.fits_from(
  self,
  source: Str,
  tokens: [Token],
  start: Int,
  span: Span,
  captures: [Capture],
) -> Bool {
  steps = @parts[@whole()].steps
  named = named_steps(steps, steps.size)
  @passes_over(source, tokens, start, 0, steps.size, span)
    and captures.size == named.size
    and every at, index in named {
      steps[index].name == captures[at].name
        and @passes_over(source, tokens, start, index, index + 1, captures[at].span)
    }
}

// The indexes of the steps that capture, among the first `count`.
spec fn named_steps(steps: [Step], count: Int) -> [Int] {
  require count <= steps.size
  claim every index in result { 0 <= index < count }
  claim every j in 0..result.size {
    every i in 0..j { result[i] < result[j] }
  }

  if count <= 0 { return [] }
  named_steps(steps, count - 1) + if steps[count - 1].name is none { [] } else { [count - 1] }
}

// Whether an attempt from `start` takes the steps `first..end`, and they pass over just `span`.
spec fn Pattern.passes_over(
  self,
  source: Str,
  tokens: [Token],
  start: Int,
  first: Int,
  end: Int,
  span: Span,
) -> Bool {
  before = @position(source, tokens, @whole(), start, first) else return false
  after = @position(source, tokens, @whole(), start, end) else return false
  is_span_of(span, tokens, before, after)
}

// An empty run of tokens lies just after the token before it.
spec fn is_span_of(span: Span, tokens: [Token], start: Int, end: Int) -> Bool {
  covers(span, tokens, start, end)
    or (start == end
      and 0 < end <= tokens.size
      and span.start == span.end == tokens[end - 1].span.end)
}

// Every island that starts in the first `count` tokens is a candidate.
pub spec fn Pattern.are_all_found(
  self,
  source: Str,
  tokens: [Token],
  count: Int,
  candidates: [Match],
) -> Bool {
  every start in 0..count {
    if @match_end(source, tokens, start) is some(end) {
      any found in candidates {
        found.island == @island and covers(found.span, tokens, start, end)
      }
    }
  }
}

pub spec fn Pattern.count_fits(self, source: Str, tokens: [Token], token_count: Int) -> Int {
  range_list(0, token_count).count(start => @match_end(source, tokens, start) is not none)
}

// This is for the captures outside parts, which lie one after another.
pub spec fn is_well_formed(span: Span, captures: [Capture], source: Str) -> Bool {
  is_well_nested(span, captures, source) and are_separate(captures)
}

spec fn are_separate(captures: [Capture]) -> Bool {
  every j in 0..captures.size {
    every i in 0..j { captures[i].span.end <= captures[j].span.start }
  }
}

// A match isn't empty, its captures lie inside it, each precedes or holds the later ones, and no
// span splits a character.
pub spec fn is_well_nested(span: Span, captures: [Capture], source: Str) -> Bool {
  span.start < span.end
    and span.is_text_of(source)
    and (every capture in captures {
      capture.span.is_text_of(source)
        and span.start <= capture.span.start
        and capture.span.end <= span.end
    })
    and every j in 0..captures.size {
      every i in 0..j { captures[i].span.precedes_or_holds(captures[j].span) }
    }
}

spec fn Pattern.only_parts_overlap(self, captures: [Capture]) -> Bool {
  every j in 0..captures.size {
    every i in 0..j { @may_precede(captures[i], captures[j]) }
  }
}

// A capture ends before a later one starts, unless it's a part's. Then it may hold the later one,
// or, until they're sorted, start after one that's empty.
spec fn Pattern.may_precede(self, capture: Capture, later: Capture) -> Bool {
  capture.span.end <= later.span.start
    or (@is_part_name(capture.name)
      and later.span.end <= capture.span.end
      and (capture.span.start <= later.span.start or later.span.start == later.span.end))
}

spec fn Pattern.is_part_name(self, name: Str) -> Bool {
  any each in @parts {
    any step in each.steps { step.action is :rounds(_) and step.name == name }
  }
}

// A match starts where a token does, and all that it captures is balanced.
pub spec fn is_sound(span: Span, captures: [Capture], tokens: [Token]) -> Bool {
  (any token in tokens { token.span.start == span.start })
    and every capture in captures { has_balanced_brackets(capture.span, tokens) }
}

spec fn has_balanced_brackets(span: Span, tokens: [Token]) -> Bool {
  span.start == span.end or any start in 0..tokens.size {
    any end in 0..=tokens.size {
      covers(span, tokens, start, end) and is_balanced(tokens, start, end)
    }
  }
}

// If a near miss blames a bracket, its obstacle is a bracket of just that sort.
pub spec fn blames_rightly(miss: NearMiss, tokens: [Token]) -> Bool {
  match miss.reason {
    :closing_bracket(_) => any at in 0..tokens.size {
      tokens[at].span == miss.obstacle and closes_pair(tokens, at)
    }
    :unbalanced_bracket(_) => any at in 0..tokens.size {
      tokens[at].span == miss.obstacle and is_lone_bracket(tokens, at)
    }
    else => true
  }
}

pub spec fn covers(span: Span, tokens: [Token], start: Int, end: Int) -> Bool {
  0 <= start < end <= tokens.size
    and span.start == tokens[start].span.start
    and span.end == tokens[end - 1].span.end
}

// Whether the captures are balanced, and lie between two offsets in the order of their steps.
spec fn Pattern.lie_between(
  self,
  captures: [Capture],
  low: Int,
  high: Int,
  source: Str,
  tokens: [Token],
) -> Bool {
  low <= high
    and (every capture in captures {
      capture.span.is_text_of(source)
        and low <= capture.span.start
        and capture.span.end <= high
        and has_balanced_brackets(capture.span, tokens)
    })
    and @only_parts_overlap(captures)
}

proof fn Pattern.lie_between_joins(
  self,
  front: [Capture],
  back: [Capture],
  low: Int,
  middle: Int,
  next: Int,
  high: Int,
  source: Str,
  tokens: [Token],
) {
  require @lie_between(front, low, middle, source, tokens),
    middle <= next,
    @lie_between(back, next, high, source, tokens)
  claim @lie_between(front + back, low, high, source, tokens)
}

// The whole pattern starts at its first token, while a round may start with an empty hole.
spec fn Pattern.lowest(self, tokens: [Token], level: Int, start: Int, count: Int) -> Int {
  if level == @whole() and count > 0 and tokens.get(start) is some(first) {
    first.span.start
  } else {
    end_before(tokens, start)
  }
}

proof fn Pattern.captures_are_in_order(
  self,
  source: Str,
  tokens: [Token],
  level: Int,
  start: Int,
  count: Int,
) {
  require are_tokens_of(tokens, source),
    0 <= level < @parts.size,
    0 <= count,
    0 <= start <= tokens.size,
    start > 0 or level == @whole()
  decreases (level, 0, count)
  claim if @position(source, tokens, level, start, count) is some(end) {
    @lie_between(
      @captures(source, tokens, level, start, count),
      @lowest(tokens, level, start, count),
      end_before(tokens, end),
      source,
      tokens,
    )
  }

  if count == 0 { return }
  after = @position(source, tokens, level, start, count) else return
  before = @position(source, tokens, level, start, count - 1) else return
  @captures_are_in_order(source, tokens, level, start, count - 1)
  step = @parts[level].steps[count - 1]
  earlier = @captures(source, tokens, level, start, count - 1)
  low = @lowest(tokens, level, start, count - 1)
  middle = end_before(tokens, before)
  high = end_before(tokens, after)
  @named_step_is_balanced(source, tokens, level, start, count - 1)
  own = own_capture(step, tokens, before, after)
  if step.action is :rounds(inner) {
    @rounds_are_in_order(source, tokens, inner, before)
    inside = @captures_in_rounds(source, tokens, inner, before)

    // A capture that isn't empty starts at a token, so only an empty one can start before its part.
    prove every capture in inside {
      span_between(tokens, before, after).start <= capture.span.start
        or capture.span.start == capture.span.end
    }

    @lie_between_joins(earlier, own + inside, low, middle, middle, high, source, tokens)
  }
}

proof fn Pattern.rounds_are_in_order(self, source: Str, tokens: [Token], level: Int, start: Int) {
  require are_tokens_of(tokens, source), 0 <= level < @whole(), 0 < start <= tokens.size
  decreases (level, 1, tokens.size - start)
  claim @lie_between(
    @captures_in_rounds(source, tokens, level, start),
    end_before(tokens, start),
    end_before(tokens, @rounds_end(source, tokens, level, start) else start),
    source,
    tokens,
  )

  end = @round_end(source, tokens, level, start) else return
  count = @parts[level].steps.size
  @captures_are_in_order(source, tokens, level, start, count)
  next = after_separator(@parts[level], source, tokens, end) else return
  @rounds_are_in_order(source, tokens, level, next)
}

proof fn Pattern.all_captures_are_in_order(
  self,
  source: Str,
  tokens: [Token],
  start: Int,
  end: Int,
) {
  require are_tokens_of(tokens, source), 0 <= start, @match_end(source, tokens, start) == end

  spec all = @all_captures(source, tokens, start)
  claim is_well_nested(span_between(tokens, start, end), all, source)
  claim is_sound(span_between(tokens, start, end), all, tokens) and @only_parts_overlap(all)

  count = @parts[@whole()].steps.size
  @captures_are_in_order(source, tokens, @whole(), start, count)
  @sorting_nests(@captures(source, tokens, @whole(), start, count))
}

proof fn Pattern.sorting_nests(self, captures: [Capture]) {
  require @only_parts_overlap(captures)
  require every capture in captures { capture.span.start <= capture.span.end }
  decreases captures.size

  spec sorted = in_source_order(captures)
  claim @only_parts_overlap(sorted)
  claim every j in 0..sorted.size {
    every i in 0..j { sorted[i].span.start <= sorted[j].span.start }
  }

  first = captures.first() else return
  @sorting_nests(captures[1..])
  prove every later in in_source_order(captures[1..]) { @may_precede(first, later) }
}

proof fn Pattern.named_step_is_balanced(
  self,
  source: Str,
  tokens: [Token],
  level: Int,
  start: Int,
  index: Int,
) {
  require 0 <= level < @parts.size, 0 <= index < @parts[level].steps.size
  claim if @parts[level].steps[index].name is not none
      and @position(source, tokens, level, start, index) is some(before)
      and @position(source, tokens, level, start, index + 1) is some(after) {
    is_balanced(tokens, before, after)
  }

  step = @parts[level].steps[index]
  at = @position(source, tokens, level, start, index) else return
  if step.name is not none and step.action is :rounds(inner) {
    @rounds_leave_open(source, tokens, inner, at, at, [])
  }
}

// The tokens from `origin` on leave open just the brackets that pairing.stet worked out.
proof fn Pattern.steps_leave_open(
  self,
  source: Str,
  tokens: [Token],
  level: Int,
  start: Int,
  count: Int,
  origin: Int,
  open: [Int],
) {
  require 0 <= level < @parts.size, 0 <= count, leaves_open(tokens, origin, start, open)
  decreases (level, 0, count)
  claim if @position(source, tokens, level, start, count) is some(end)
      and open_after_steps(@parts, level, count, open) is some(left) {
    leaves_open(tokens, origin, end, left)
  }

  if count == 0 { return }
  after = @position(source, tokens, level, start, count) else return
  before = @position(source, tokens, level, start, count - 1) else return
  earlier = open_after_steps(@parts, level, count - 1, open) else return
  @steps_leave_open(source, tokens, level, start, count - 1, origin, open)
  match @parts[level].steps[count - 1].action {
    :token(wanted) => pairing.token_has_effect(wanted, source, tokens, origin, before, earlier)
    :hole(_) => balance.balanced_keeps_open(tokens, origin, before, after, earlier)
    :rounds(inner) => if is_steady(@parts, inner, earlier) {
      @rounds_leave_open(source, tokens, inner, before, origin, earlier)
    }
  }
}

proof fn Pattern.rounds_leave_open(
  self,
  source: Str,
  tokens: [Token],
  level: Int,
  start: Int,
  origin: Int,
  open: [Int],
) {
  require 0 <= level < @parts.size, is_steady(@parts, level, open)
  require leaves_open(tokens, origin, start, open)
  decreases (level, 1, max(tokens.size - start, 0))
  claim if @rounds_end(source, tokens, level, start) is some(last) {
    open_after_rounds(@parts, level, open) is some(left) and leaves_open(tokens, origin, last, left)
  }

  end = @round_end(source, tokens, level, start) else return
  @steps_leave_open(source, tokens, level, start, @parts[level].steps.size, origin, open)
  next = after_separator(@parts[level], source, tokens, end) else return
  between = open_after_rounds(@parts, level, open) else return
  if @parts[level].separator is some(separator) {
    pairing.token_has_effect(separator, source, tokens, origin, end, between)
  }

  @rounds_leave_open(source, tokens, level, next, origin, open)
}

proof fn Pattern.failed_step_drops_round(
  self,
  source: Str,
  tokens: [Token],
  level: Int,
  start: Int,
  count: Int,
) {
  require 0 <= level < @parts.size, 0 <= count <= @parts[level].steps.size
  require @position(source, tokens, level, start, count) is none
  decreases @parts[level].steps.size - count
  claim @round_end(source, tokens, level, start) is none

  if count < @parts[level].steps.size {
    @failed_step_drops_round(source, tokens, level, start, count + 1)
  }
}

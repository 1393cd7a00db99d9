// Tries each pattern at every token of a source. No attempt affects another, which is why a failed
// one can't hide anything.
import ./balance { Outline, closes_pair, hole_end, is_balanced, is_lone_bracket, leaves_open }
import ./findings { Capture, Match, MissReason, NearMiss }
import ./lexer { Token, are_tokens_of }
import ./pairing { is_steady, named_parts_pair_up, open_after_rounds, open_after_steps }
import ./rounds { Item, Round, RoundLog, in_source_order }
import ./span { Span }
import ./steps { Part, Step, holes_wait_for_next, is_pattern }
import ./wanted { any_accepts }

part fitting, lemmas, tables

pub type Pattern { pub readonly island: Text, pub readonly parts: List<Part> }
  claim is_pattern(@parts)
  claim holes_wait_for_next(@parts)
  claim named_parts_pair_up(@parts)

pub fn Pattern.new(island: Str, take parts: List<Part>) -> Pattern {
  proved require is_pattern(parts) and holes_wait_for_next(parts) and named_parts_pair_up(parts)

  Pattern { island, parts }
}

// The id of the part that's the whole pattern.
fn Pattern.whole(self) -> Size { @parts.size - 1 }

// A candidate is a place where a pattern fits, whether or not it overlaps another.
pub data Attempts { candidates: List<Match> = [], near_misses: List<NearMiss> = [] }

pub fn search_all(
  patterns: [Pattern],
  source: Str,
  outline: Outline,
  edit log: RoundLog,
) -> Attempts {
  spec tokens = outline.tokens

  proved require are_tokens_of(tokens, source)
  claim every found in result.candidates {
    is_fit(
      patterns,
      source,
      tokens,
      found.island,
      found.span,
      found.captures,
      found.all_captures(log),
    )
  }

  claim every found in result.candidates {
    starts_at_token(found.span, tokens) and is_nonempty_text(found.span, source)
  }

  claim every found in result.candidates {
    are_texts_inside(found.captures, found.span, source)
      and are_balanced(found.captures, tokens)
      and are_separate(found.captures)
  }

  claim every found in result.candidates {
    found.is_in(log)
      and are_texts_inside(found.all_captures(log), found.span, source)
      and are_balanced(found.all_captures(log), tokens)
      and are_separate_or_nested(found.all_captures(log))
  }

  claim every miss in result.near_misses {
    miss.is_text_of(source) and miss.reason is not :crosses_match
  }

  claim every miss in result.near_misses { blames_rightly(miss, tokens) }
  claim result.candidates.size == patterns.sum(each => each.count_fits(source, tokens, tokens.size))
  claim every each in patterns {
    each.are_all_found(source, tokens, tokens.size, result.candidates)
  }

  var all = Attempts {}
  for next in patterns {
    attempts = next.search(source, outline, edit log)
    all.candidates.append(attempts.candidates)
    all.near_misses.append(attempts.near_misses)
  }

  all
}

fn Pattern.search(self, source: Str, outline: Outline, edit log: RoundLog) -> Attempts {
  proved require are_tokens_of(outline.tokens, source)
  claim every found in result.candidates { @is_candidate(found, log, source, outline.tokens) }
  claim log.extends(old log)
  claim every miss in result.near_misses {
    miss.is_text_of(source) and miss.reason is not :crosses_match
  }

  claim every miss in result.near_misses { blames_rightly(miss, outline.tokens) }
  claim result.candidates.size == @count_fits(source, outline.tokens, outline.tokens.size)
  claim @are_all_found(source, outline.tokens, outline.tokens.size, result.candidates)

  part_id = @whole()
  :token(first) = @parts[part_id].steps[0].action else never
  var tables = @new_tables(source, outline), attempts = Attempts {}, marks = List<Size>()
  for start in 0..outline.tokens.size {
    // Whatever became of the earlier attempts, each one that fitted has given a candidate.
    invariant @are_all_found(source, outline.tokens, start, attempts.candidates)

    // None has given two.
    invariant attempts.candidates.size == @count_fits(source, outline.tokens, start)

    // The log only grows, so what the earlier candidates captured stays as it was.
    invariant every found in attempts.candidates {
      @is_candidate(found, log, source, outline.tokens)
    }

    // Most attempts fail at once, and this spares them the rest.
    if not first.accepts(outline.tokens[start], source) {
      proof @failed_step_drops_round(source, outline.tokens, part_id, start, 1)
      continue
    }

    @attempt_whole(source, outline.tokens, edit tables, edit log, start, edit marks)
    if marks.size > @parts[part_id].steps.size {
      attempts.candidates.push(@candidate_at(source, outline.tokens, tables, edit log, marks))
    } else {
      failure = @failure(source, outline.tokens, tables, part_id, marks)
      if failure.progress.has_spelled_out {
        attempts.near_misses.push(@near_miss_at(source, outline, start, failure))
      }
    }
  }

  attempts
}

// Leaves in `marks` how far the whole pattern gets from a token that fits its first step.
inline fn Pattern.attempt_whole(
  self,
  source: Str,
  tokens: [Token],
  edit tables: Tables,
  edit log: RoundLog,
  start: Size,
  edit marks: List<Size>,
) {
  proved require are_tokens_of(tokens, source) and @are_tables(tables, source, tokens)
  proved require @are_logged(tables.outcomes, log, source, tokens)
  proved require @position(source, tokens, @whole(), start, 1) is not none
  claim @are_tables(tables, source, tokens) and @are_logged(tables.outcomes, log, source, tokens)
  claim log.extends(old log)
  claim @are_marks(marks, source, tokens, tables, @whole())
    and marks[0] == start
    and marks[marks.size - 1] > start
  claim if marks.size > @parts[@whole()].steps.size {
    @match_end(source, tokens, start) is some(end) and end == marks[marks.size - 1]
  } else {
    @match_end(source, tokens, start) is none
      and @has_failed(marks, source, tokens, tables, @whole())
  }

  marks.clear()
  marks.push(start)
  marks.push(start + 1)
  while @attempt(source, tokens, tables, @whole(), edit marks) is some(missing) {
    decreases count_unsettled(tables.outcomes, tokens)

    @settle(source, tokens, edit tables, edit log, missing)
  }

  prove if marks.size <= @parts[@whole()].steps.size {
    @match_end(source, tokens, start) is none
  } by {
    @failed_step_drops_round(source, tokens, @whole(), start, marks.size)
  }
}

// Takes more of a part's steps until one fails. `marks` holds the start, and then the position
// after each step that's been taken. If it gets to an inner part that hasn't been tried there, it
// stops and returns that place, and can go on once that's settled.
inline fn Pattern.attempt(
  self,
  source: Str,
  tokens: [Token],
  tables: Tables,
  part_id: Size,
  edit marks: List<Size>,
) -> Place? {
  proved require are_tokens_of(tokens, source) and @are_tables(tables, source, tokens)
  proved require @are_marks(marks, source, tokens, tables, part_id)
  claim @are_marks(marks, source, tokens, tables, part_id)
    and marks[0] == (old marks)[0]
    and marks.size >= (old marks).size
  claim if result is some(missing) {
    missing.part_id < part_id
      and missing.start == marks[marks.size - 1]
      and @is_unsettled(missing, tables, tokens)
  }

  claim if result is none and marks.size <= @parts[part_id].steps.size {
    @has_failed(marks, source, tokens, tables, part_id)
  }

  steps = @parts[part_id].steps
  for index in marks.size - 1..steps.size {
    invariant marks.size == index + 1
      and marks[0] == (old marks)[0]
      and @are_marks(marks, source, tokens, tables, part_id)

    at = marks[index]
    match steps[index].action {
      :token(wanted) => {
        if at == tokens.size or not wanted.accepts(tokens[at], source) { return none }
        marks.push(at + 1)
      }
      :hole(_) => marks.push(tables.hole_ends[part_id][index][at])
      :rounds(inner) => {
        outcome = tables.outcomes[inner].get(at) else return Place { part_id: inner, start: at }
        match outcome {
          :taken(progress, _) => marks.push(progress.at)
          :dropped(_) if @parts[inner].repeat is :at_least_one => return none
          :dropped(_) => marks.push(at)
        }
      }
    }
  }

  none
}

// What a near miss needs to know of the steps that were taken up to `at`. They're blocked if the
// last is a hole that didn't find any token that it expected.
data Progress { at: Size, has_spelled_out: Bool = false, is_blocked: Bool = false }

fn Progress.then(self, later: Progress) -> Progress {
  Progress {
    at: later.at,
    has_spelled_out: @has_spelled_out or later.has_spelled_out,
    is_blocked: later.is_blocked or (@is_blocked and later.at == @at),
  }
}

inline fn Pattern.progress(
  self,
  source: Str,
  tokens: [Token],
  tables: Tables,
  part_id: Size,
  marks: [Size],
) -> Progress {
  proved require are_tokens_of(tokens, source) and @are_tables(tables, source, tokens)
  proved require @are_marks(marks, source, tokens, tables, part_id)
  claim result.at == marks[marks.size - 1] and result.at <= tokens.size
  claim result.is_blocked_only_by_bracket(tokens)

  var progress = Progress { at: marks[0] }
  for index in 0..marks.size - 1 {
    invariant progress.at == marks[index] and progress.is_blocked_only_by_bracket(tokens)

    at = marks[index + 1]
    progress = progress.then(match @parts[part_id].steps[index].action {
      :token(wanted) => Progress { at, has_spelled_out: wanted.is_spelled_out() }
      :hole(stops) => {
        // Nothing but a bracket stops a hole short of its tokens.
        proof balance.hole_stops_at_bracket(tokens, marks[index], stops, source)
        is_blocked = at < tokens.size and not any_accepts(stops, tokens[at], source)
        Progress { at, is_blocked }
      }
      :rounds(inner) => match tables.outcome(inner, marks[index]) {
        :taken(rounds, _) => rounds
        :dropped(_) => Progress { at }
      }
    })
  }

  progress
}

// How far a round got, and the token that it then lacked, unless it was just empty.
data Failure { progress: Progress, lacked: StepId? }
data StepId { part_id: Size, index: Size }

// Says why the step after those in `marks` failed.
inline fn Pattern.failure(
  self,
  source: Str,
  tokens: [Token],
  tables: Tables,
  part_id: Size,
  marks: [Size],
) -> Failure {
  proved require are_tokens_of(tokens, source) and @are_tables(tables, source, tokens)
  proved require @are_marks(marks, source, tokens, tables, part_id)
    and @has_failed(marks, source, tokens, tables, part_id)
  claim @is_failure(result, tokens, marks[marks.size - 1])

  progress = @progress(source, tokens, tables, part_id, marks)
  index = marks.size - 1
  :rounds(inner) = @parts[part_id].steps[index].action
    else return Failure { progress, lacked: StepId { part_id, index } }

  :dropped(first_round) = tables.outcome(inner, progress.at) else never
  Failure { ..first_round, progress: progress.then(first_round.progress) }
}

fn Pattern.describe(self, lacked: StepId?) -> Text {
  proved require @is_token_step(lacked)

  step = lacked else return "an item"
  :token(wanted) = @parts[step.part_id].steps[step.index].action else never
  wanted.description()
}

// Adds a round that was taken to the log, and returns its index.
fn Pattern.record(
  self,
  source: Str,
  tokens: [Token],
  tables: Tables,
  edit log: RoundLog,
  part_id: Size,
  marks: [Size],
  next: Size? = none,
) -> Size {
  proved require @are_tables(tables, source, tokens)
    and @are_logged(tables.outcomes, log, source, tokens)
  proved require @are_marks(marks, source, tokens, tables, part_id)
    and marks.size > @parts[part_id].steps.size
  proved require if next is some(index) { index < log.size() }
  claim log.extends(old log) and result < log.size() and log.is_last(result) == (next is none)
  claim log.captures_from(result)
    == @captures(source, tokens, part_id, marks[0], marks.size - 1)
      + if next is some(index) { (old log).captures_from(index) } else { [] }

  var items = List<Item>()
  for index, step in @parts[part_id].steps {
    invariant log.captures_in(items) == @captures(source, tokens, part_id, marks[0], index)

    if step.name is some(name) {
      capture = Capture { name, span: span_of(tokens, marks[index], marks[index + 1]) }
      proof log.push_adds_captures(items, :capture(capture))
      items.push(:capture(capture))
    }

    if step.action is :rounds(inner) and tables.outcome(inner, marks[index]) is :taken(_, first) {
      proof log.push_adds_captures(items, :rounds(first))
      items.push(:rounds(first))
    }
  }

  log.add(Round { names: @parts[part_id].names, items, next })
}

inline fn Pattern.candidate_at(
  self,
  source: Str,
  tokens: [Token],
  tables: Tables,
  edit log: RoundLog,
  marks: [Size],
) -> Match {
  proved require are_tokens_of(tokens, source) and @are_tables(tables, source, tokens)
  proved require @are_logged(tables.outcomes, log, source, tokens)
  proved require @are_marks(marks, source, tokens, tables, @whole())
    and marks.size > @parts[@whole()].steps.size
  claim log.extends(old log) and @is_candidate(result, log, source, tokens)
  claim covers(result.span, tokens, marks[0], marks[marks.size - 1])

  var found = @match_at(source, tokens, marks)

  // With no part but the whole pattern, `captures` has everything, and the log would repeat it.
  if @parts.size > 1 {
    found.log_index = @record(source, tokens, tables, edit log, @whole(), marks)
  }

  found
}

fn Pattern.match_at(self, source: Str, tokens: [Token], marks: [Size]) -> Match {
  proved require are_tokens_of(tokens, source)
  proved require @are_positions(marks, source, tokens, @whole())
    and marks.size > @parts[@whole()].steps.size
  claim result.log_index is none
  claim result.island == @island and covers(result.span, tokens, marks[0], marks[marks.size - 1])
  claim starts_at_token(result.span, tokens) and is_nonempty_text(result.span, source)
  claim are_texts_inside(result.captures, result.span, source)
    and are_balanced(result.captures, tokens)
    and are_separate(result.captures)
  claim @fits_from(source, tokens, marks[0], result.span, result.captures)
  claim if @parts.size == 1 {
    result.captures == @captures(source, tokens, 0, marks[0], marks.size - 1)
  }

  spec all = @all_captures(source, tokens, marks[0])
  claim are_texts_inside(all, result.span, source) and are_balanced(all, tokens)
  claim are_separate_or_nested(all) and @only_parts_overlap(all)

  proof @all_captures_are_in_order(source, tokens, marks[0], marks[marks.size - 1])
  prove every index, step in @parts[@whole()].steps {
    step.name is none or is_balanced(tokens, marks[index], marks[index + 1])
  } by {
    @named_step_is_balanced(source, tokens, @whole(), marks[0], index)
  }

  var captures = List<Capture>()
  steps = @parts[@whole()].steps
  for index, step in steps {
    invariant captures.size == named_steps(steps, index).size
    invariant @lie_between(
      captures,
      @lowest(tokens, @whole(), marks[0], index),
      end_before(tokens, marks[index]),
      source,
      tokens,
    )
    invariant if @parts.size == 1 { captures == @captures(source, tokens, 0, marks[0], index) }

    name = step.name else continue
    captures.push(Capture { name, span: span_of(tokens, marks[index], marks[index + 1]) })
  }

  Match { island: @island, span: span_of(tokens, marks[0], marks[marks.size - 1]), captures }
}

fn Pattern.near_miss_at(
  self,
  source: Str,
  outline: Outline,
  start: Size,
  failure: Failure,
) -> NearMiss {
  spec tokens = outline.tokens

  proved require are_tokens_of(tokens, source)
  proved require @is_failure(failure, tokens, start + 1)
  claim result.is_text_of(source) and result.reason is not :crosses_match
  claim blames_rightly(result, tokens)

  at = failure.progress.at
  expected = @describe(failure.lacked)
  found = outline.tokens.get(at)
  reason: MissReason = if found is none {
    :end_of_source(expected)
  } else if failure.progress.is_blocked {
    if outline.has_opener[at] { :closing_bracket(expected) } else { :unbalanced_bracket(expected) }
  } else {
    :wrong_token(expected)
  }

  obstacle = found?.span else Span { start: source.size, end: source.size }
  NearMiss { island: @island, span: span_of(outline.tokens, start, at), reason, obstacle }
}

// An empty run always has a token before it, since no pattern starts with a hole.
fn span_of(tokens: [Token], start: Size, end: Size) -> Span {
  proved require start <= end and 0 < end <= tokens.size
  claim is_span_of(result, tokens, start, end) and result == span_between(tokens, start, end)

  last = tokens[end - 1].span
  Span { start: if start < end { tokens[start].span.start } else { last.end }, end: last.end }
}

// The marks are a round's start, and then its position after each of its first few steps.
spec fn Pattern.are_positions(
  self,
  marks: [Size],
  source: Str,
  tokens: [Token],
  part_id: Int,
) -> Bool {
  0 <= part_id < @parts.size
    and 1 <= marks.size <= @parts[part_id].steps.size + 1
    and marks[0] <= tokens.size
    and (marks[0] > 0 or part_id == @whole())
    and every count, mark in marks {
      @position(source, tokens, part_id, marks[0], count) is some(at) and at == mark
    }
}

// The marks are right, and each inner part that they've passed has been settled.
spec fn Pattern.are_marks(
  self,
  marks: [Size],
  source: Str,
  tokens: [Token],
  tables: Tables,
  part_id: Int,
) -> Bool {
  @are_positions(marks, source, tokens, part_id) and every index in 0..marks.size - 1 {
    if @parts[part_id].steps[index].action is :rounds(inner) { tables.has(inner, marks[index]) }
  }
}

// The step after the marks doesn't fit, and if it's an inner part, that has been settled.
spec fn Pattern.has_failed(
  self,
  marks: [Size],
  source: Str,
  tokens: [Token],
  tables: Tables,
  part_id: Int,
) -> Bool {
  each = @parts.get(part_id) else return false
  step = each.steps.get(marks.size - 1) else return false
  @position(source, tokens, part_id, marks[0], marks.size) is none
    and if step.action is :rounds(inner) { tables.has(inner, marks[marks.size - 1]) }
}

spec fn Progress.is_blocked_only_by_bracket(self, tokens: [Token]) -> Bool {
  if @is_blocked { closes_pair(tokens, @at) or is_lone_bracket(tokens, @at) }
}

spec fn Pattern.is_failure(self, failure: Failure, tokens: [Token], start: Int) -> Bool {
  start <= failure.progress.at <= tokens.size
    and failure.progress.is_blocked_only_by_bracket(tokens)
    and @is_token_step(failure.lacked)
}

spec fn Pattern.is_token_step(self, lacked: StepId?) -> Bool {
  id = lacked else return true
  @parts.get(id.part_id) is some(each)
    and each.steps.get(id.index) is some(step)
    and step.action is :token(_)
}

// All that `search_all` claims of a candidate, for one pattern.
spec fn Pattern.is_candidate(
  self,
  found: Match,
  log: RoundLog,
  source: Str,
  tokens: [Token],
) -> Bool {
  all = found.all_captures(log)
  found.island == @island
    and @fits(source, tokens, found.span, found.captures, all)
    and starts_at_token(found.span, tokens)
    and is_nonempty_text(found.span, source)
    and are_texts_inside(found.captures, found.span, source)
    and are_balanced(found.captures, tokens)
    and are_separate(found.captures)
    and found.is_in(log)
    and are_texts_inside(all, found.span, source)
    and are_balanced(all, tokens)
    and are_separate_or_nested(all)
}

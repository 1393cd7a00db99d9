// Tries each pattern at every token of a source. No attempt affects another, which is why a failed
// one can't hide anything.
import ./balance { Outline, closes_pair, hole_end, is_balanced, is_lone_bracket }
import ./findings { Capture, Match, MissReason, NearMiss }
import ./lexer { Token, are_tokens_of }
import ./pattern { Part, holes_wait_for_next, is_pattern }
import ./rounds { Item, Round, RoundLog }
import ./span { Span }

part fitting, tables

pub type Pattern { pub readonly island: Text, pub readonly parts: List<Part> }
  claim is_pattern(@parts)
  claim holes_wait_for_next(@parts)

pub fn Pattern.new(island: Str, take parts: List<Part>) -> Pattern {
  proved require is_pattern(parts) and holes_wait_for_next(parts)

  Pattern { island, parts }
}

// The number of the part that's the whole pattern.
fn Pattern.whole(self) -> Size { @parts.size - 1 }

// A candidate is a place where a pattern fits, whether or not it overlaps another.
pub data Attempts { candidates: List<Match> = [], near_misses: List<NearMiss> = [] }

pub fn search_all(
  patterns: [Pattern],
  source: Str,
  outline: Outline,
  edit log: RoundLog,
) -> Attempts {
  spec tokens = outline.tokens

  proved require are_tokens_of(tokens, source)
  claim every found in result.candidates { is_sound(found.span, found.captures, tokens) }
  claim every found in result.candidates {
    is_fit(patterns, source, tokens, found.island, found.span, found.captures)
  }

  claim every found in result.candidates { is_well_formed(found.span, found.captures, source) }
  claim every miss in result.near_misses {
    miss.is_text_of(source) and miss.reason is not :crosses_match
  }

  claim every miss in result.near_misses { blames_rightly(miss, tokens) }
  claim result.candidates.size == patterns.sum(each => each.count_fits(source, tokens, tokens.size))
  claim every each in patterns {
    each.are_all_found(source, tokens, tokens.size, result.candidates)
  }

  var all = Attempts {}
  for next in patterns {
    attempts = next.search(source, outline, edit log)
    all.candidates.append(attempts.candidates)
    all.near_misses.append(attempts.near_misses)
  }

  all
}

fn Pattern.search(self, source: Str, outline: Outline, edit log: RoundLog) -> Attempts {
  proved require are_tokens_of(outline.tokens, source)
  claim every found in result.candidates { is_sound(found.span, found.captures, outline.tokens) }
  claim every found in result.candidates {
    found.island == @island and @fits(source, outline.tokens, found.span, found.captures)
  }

  claim every found in result.candidates { is_well_formed(found.span, found.captures, source) }
  claim every miss in result.near_misses {
    miss.is_text_of(source) and miss.reason is not :crosses_match
  }

  claim every miss in result.near_misses { blames_rightly(miss, outline.tokens) }
  claim result.candidates.size == @count_fits(source, outline.tokens, outline.tokens.size)
  claim @are_all_found(source, outline.tokens, outline.tokens.size, result.candidates)

  level = @whole()
  :token(first) = @parts[level].steps[0].action else never
  var tables = @new_tables(source, outline), attempts = Attempts {}, marks = List<Size>()
  for start in 0..outline.tokens.size {
    // Whatever became of the earlier attempts, each one that fitted has given a candidate.
    invariant @are_all_found(source, outline.tokens, start, attempts.candidates)

    // None has given two.
    invariant attempts.candidates.size == @count_fits(source, outline.tokens, start)

    // Most attempts fail at once, and this spares them the rest.
    if not first.accepts(outline.tokens[start], source) { continue }
    marks.clear()
    marks.push(start)
    marks.push(start + 1)
    while @attempt(source, outline.tokens, tables, level, edit marks) is some(missing) {
      @settle(source, outline.tokens, edit tables, edit log, missing)
    }

    if marks.size > @parts[level].steps.size {
      log_index = if @parts.size > 1 {
        some(log.add(@round_at(outline.tokens, tables, level, marks)))
      } else {
        none
      }

      attempts.candidates.push(Match { ..@match_at(source, outline.tokens, marks), log_index })
    } else {
      failure = @failure(source, outline.tokens, tables, level, marks)
      if failure.progress.has_spelled_out {
        attempts.near_misses.push(@near_miss_at(source, outline, start, failure))
      }
    }
  }

  attempts
}

// Takes more of a part's steps until one fails. `marks` holds the start, and then the position
// after each step that's been taken. If it gets to an inner part that hasn't been tried there, it
// stops and returns that place, and can go on once that's settled.
inline fn Pattern.attempt(
  self,
  source: Str,
  tokens: [Token],
  tables: Tables,
  level: Size,
  edit marks: List<Size>,
) -> Place? {
  proved require are_tokens_of(tokens, source)

  steps = @parts[level].steps
  for index in marks.size - 1..steps.size {
    at = marks[index]
    match steps[index].action {
      :token(wanted) => {
        if at == tokens.size or not wanted.accepts(tokens[at], source) { return none }
        marks.push(at + 1)
      }
      :hole(_) => marks.push(tables.hole_ends[level][index][at])
      :rounds(inner) => {
        outcome = tables.outcomes[inner].get(at) else return Place { level: inner, start: at }
        match outcome {
          :taken(progress, _) => marks.push(progress.at)
          :dropped(_) if @parts[inner].repeat is :at_least_one => return none
          :dropped(_) => marks.push(at)
        }
      }
    }
  }

  none
}

// What a near miss needs to know of the steps that were taken up to `at`. They're blocked if the
// last is a hole that didn't find any token that it expected.
data Progress { at: Size, has_spelled_out: Bool = false, is_blocked: Bool = false }

fn Progress.then(self, later: Progress) -> Progress {
  Progress {
    at: later.at,
    has_spelled_out: @has_spelled_out or later.has_spelled_out,
    is_blocked: later.is_blocked or (@is_blocked and later.at == @at),
  }
}

inline fn Pattern.progress(
  self,
  source: Str,
  tokens: [Token],
  tables: Tables,
  level: Size,
  marks: [Size],
) -> Progress {
  var progress = Progress { at: marks[0] }
  for index in 0..marks.size - 1 {
    at = marks[index + 1]
    progress = progress.then(match @parts[level].steps[index].action {
      :token(wanted) => Progress { at, has_spelled_out: wanted.is_spelled_out() }
      :hole(stops) => {
        is_blocked = at < tokens.size and not pattern.any_accepts(stops, tokens[at], source)
        Progress { at, is_blocked }
      }
      :rounds(inner) => match tables.outcome(inner, marks[index]) {
        :taken(rounds, _) => rounds
        :dropped(_) => Progress { at }
      }
    })
  }

  progress
}

// How far a round got, and the token that it then lacked, unless it was just empty.
data Failure { progress: Progress, lacked: StepId? }
data StepId { level: Size, index: Size }

// Says why the step after those in `marks` failed.
inline fn Pattern.failure(
  self,
  source: Str,
  tokens: [Token],
  tables: Tables,
  level: Size,
  marks: [Size],
) -> Failure {
  progress = @progress(source, tokens, tables, level, marks)
  index = marks.size - 1
  :rounds(inner) = @parts[level].steps[index].action
    else return Failure { progress, lacked: StepId { level, index } }

  :dropped(first_round) = tables.outcome(inner, progress.at) else never
  Failure { ..first_round, progress: progress.then(first_round.progress) }
}

fn Pattern.describe(self, lacked: StepId?) -> Text {
  step = lacked else return "an item"
  :token(wanted) = @parts[step.level].steps[step.index].action else never
  wanted.description()
}

fn Pattern.round_at(self, tokens: [Token], tables: Tables, level: Size, marks: [Size]) -> Round {
  var items = List<Item>()
  for index, step in @parts[level].steps {
    if step.name is some(name) {
      items.push(:capture(Capture { name, span: span_of(tokens, marks[index], marks[index + 1]) }))
    } else if step.action is :rounds(inner)
        and tables.outcome(inner, marks[index]) is :taken(_, first) {
      items.push(:rounds(first))
    }
  }

  Round { names: @parts[level].names, items }
}

fn Pattern.match_at(self, source: Str, tokens: [Token], marks: [Size]) -> Match {
  proved require are_tokens_of(tokens, source)
  claim is_sound(result.span, result.captures, tokens)
  claim result.island == @island and covers(result.span, tokens, marks[0], marks[marks.size - 1])
  claim is_well_formed(result.span, result.captures, source)
  claim @fits_from(source, tokens, marks[0], result.span, result.captures)

  var captures = List<Capture>()
  for index, step in @parts[@whole()].steps {
    name = step.name else continue
    captures.push(Capture { name, span: span_of(tokens, marks[index], marks[index + 1]) })
  }

  Match { island: @island, span: span_of(tokens, marks[0], marks[marks.size - 1]), captures }
}

fn Pattern.near_miss_at(
  self,
  source: Str,
  outline: Outline,
  start: Size,
  failure: Failure,
) -> NearMiss {
  spec tokens = outline.tokens

  proved require are_tokens_of(tokens, source)
  claim result.is_text_of(source) and result.reason is not :crosses_match
  claim blames_rightly(result, tokens)

  at = failure.progress.at
  expected = @describe(failure.lacked)
  found = outline.tokens.get(at)
  reason: MissReason = if found is none {
    :end_of_source(expected)
  } else if failure.progress.is_blocked {
    if outline.has_opener[at] { :closing_bracket(expected) } else { :unbalanced_bracket(expected) }
  } else {
    :wrong_token(expected)
  }

  obstacle = found?.span else Span { start: source.size, end: source.size }
  NearMiss { island: @island, span: span_of(outline.tokens, start, at), reason, obstacle }
}

// An empty run always has a token before it, since no pattern starts with a hole.
fn span_of(tokens: [Token], start: Size, end: Size) -> Span {
  proved require start <= end and 0 < end <= tokens.size
  claim is_span_of(result, tokens, start, end)

  last = tokens[end - 1].span
  Span { start: if start < end { tokens[start].span.start } else { last.end }, end: last.end }
}

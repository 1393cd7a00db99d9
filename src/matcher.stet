// Tries each pattern at every token of a source. No attempt affects another, which is why a failed
// one can't hide anything.
import ./balance { Outline, closes_pair, hole_end, is_balanced, is_lone_bracket }
import ./findings { Capture, Match, MissReason, NearMiss }
import ./lexer { Token, are_tokens_of }
import ./pattern { Step, holes_wait_for_next }
import ./span { Span }

part fitting

pub type Pattern { pub readonly island: Text, pub readonly steps: List<Step> }
  where steps.size > 0 and steps[0].action is :token(_)
  claim holes_wait_for_next(@steps)

pub fn Pattern.new(island: Str, take steps: List<Step>) -> Pattern {
  require steps.size > 0, steps[0].action is :token(_)
  proved require holes_wait_for_next(steps)

  Pattern { island, steps }
}

// A candidate is a place where a pattern fits, whether or not it overlaps another.
pub data Attempts { candidates: List<Match> = [], near_misses: List<NearMiss> = [] }

pub fn search_all(patterns: [Pattern], source: Str, outline: Outline) -> Attempts {
  spec tokens = outline.tokens

  proved require are_tokens_of(tokens, source)
  claim every found in result.candidates { is_sound(found.span, found.captures, tokens) }
  claim every found in result.candidates {
    is_fit(patterns, source, tokens, found.island, found.span, found.captures)
  }

  claim every found in result.candidates { is_well_formed(found.span, found.captures, source) }
  claim every miss in result.near_misses {
    miss.is_text_of(source) and miss.reason is not :crosses_match
  }

  claim every miss in result.near_misses { blames_rightly(miss, tokens) }
  claim result.candidates.size == patterns.sum(each => each.count_fits(source, tokens, tokens.size))
  claim every each in patterns {
    each.are_all_found(source, tokens, tokens.size, result.candidates)
  }

  var all = Attempts {}
  for next in patterns {
    attempts = next.search(source, outline)
    all.candidates.append(attempts.candidates)
    all.near_misses.append(attempts.near_misses)
  }

  all
}

fn Pattern.search(self, source: Str, outline: Outline) -> Attempts {
  proved require are_tokens_of(outline.tokens, source)
  claim every found in result.candidates { is_sound(found.span, found.captures, outline.tokens) }
  claim every found in result.candidates {
    found.island == @island and @fits(source, outline.tokens, found.span, found.captures)
  }

  claim every found in result.candidates { is_well_formed(found.span, found.captures, source) }
  claim every miss in result.near_misses {
    miss.is_text_of(source) and miss.reason is not :crosses_match
  }

  claim every miss in result.near_misses { blames_rightly(miss, outline.tokens) }
  claim result.candidates.size == @count_fits(source, outline.tokens, outline.tokens.size)
  claim @are_all_found(source, outline.tokens, outline.tokens.size, result.candidates)

  hole_ends = @hole_tables(source, outline)
  first_spelled_out =
    @steps.find_where(step => step.action is :token(wanted) and wanted.is_spelled_out())
  var attempts = Attempts {}, marks = List<Size>()
  for start in 0..outline.tokens.size {
    // Whatever became of the earlier attempts, each one that fitted has given a candidate.
    invariant @are_all_found(source, outline.tokens, start, attempts.candidates)

    // None has given two.
    invariant attempts.candidates.size == @count_fits(source, outline.tokens, start)

    @attempt(source, outline.tokens, hole_ends, start, edit marks)
    steps_taken = marks.size - 1
    if steps_taken == @steps.size {
      attempts.candidates.push(@match_at(source, outline.tokens, marks))
    } else if first_spelled_out is some(index) and steps_taken > index {
      attempts.near_misses.push(@near_miss_at(source, outline, marks))
    }
  }

  attempts
}

fn Pattern.hole_tables(self, source: Str, outline: Outline) -> List<List<Size>> {
  proved require are_tokens_of(outline.tokens, source)
  claim are_hole_tables(result, @steps, source, outline.tokens)

  @steps.map(step => if step.action is :hole(stops) {
    outline.hole_ends(stops, source)
  } else {
    []
  })
}

// Takes steps until one fails. Leaves `start` in `marks`, and then the position after each step
// that was taken.
fn Pattern.attempt(
  self,
  source: Str,
  tokens: [Token],
  hole_ends: [List<Size>],
  start: Size,
  edit marks: List<Size>,
) {
  proved require are_tokens_of(tokens, source)
  proved require start < tokens.size and are_hole_tables(hole_ends, @steps, source, tokens)
  claim @are_marks(marks, source, tokens, start)
  claim @position(source, tokens, start, marks.size) is none
  claim (marks.size > @steps.size) == (@position(source, tokens, start, @steps.size) is not none)

  marks.clear()
  marks.push(start)
  for index, step in @steps {
    invariant marks.size == index + 1 and @are_marks(marks, source, tokens, start)

    at = marks[index]
    match step.action {
      :token(wanted) => {
        if at == tokens.size or not wanted.accepts(tokens[at], source) { return }
        marks.push(at + 1)
      }
      :hole(_) => marks.push(hole_ends[index][at])
    }
  }
}

fn Pattern.match_at(self, source: Str, tokens: [Token], marks: [Size]) -> Match {
  proved require are_tokens_of(tokens, source)
  proved require marks.size == @steps.size + 1 and @are_marks(marks, source, tokens, marks[0])
  proved require every index, step in @steps {
    step.name is none or is_balanced(tokens, marks[index], marks[index + 1])
  }

  claim is_sound(result.span, result.captures, tokens)
  claim result.island == @island and covers(result.span, tokens, marks[0], marks[@steps.size])
  claim is_well_formed(result.span, result.captures, source)
  claim @fits_from(source, tokens, marks[0], result.span, result.captures)

  var captures = List<Capture>()
  for index, step in @steps {
    name = step.name else continue
    captures.push(Capture { name, span: span_of(tokens, marks[index], marks[index + 1]) })
  }

  Match { island: @island, span: span_of(tokens, marks[0], marks[@steps.size]), captures }
}

fn Pattern.near_miss_at(self, source: Str, outline: Outline, marks: [Size]) -> NearMiss {
  spec tokens = outline.tokens

  proved require are_tokens_of(tokens, source)
  proved require 1 < marks.size <= @steps.size and @are_marks(marks, source, tokens, marks[0])
  proved require @position(source, tokens, marks[0], marks.size) is none
  claim result.is_text_of(source) and result.reason is not :crosses_match
  claim blames_rightly(result, tokens)

  failed = marks.size - 1
  at = marks[failed]
  :token(wanted) = @steps[failed].action else never
  expected = wanted.description()
  found = outline.tokens.get(at)
  reason: MissReason = if found is none {
    :end_of_source(expected)
  } else if @steps[failed - 1].action is :hole(_) {
    // Nothing but a bracket stops a hole short of its token.
    proof balance.hole_stops_at_bracket(tokens, marks[failed - 1], [wanted], source)
    if outline.has_opener[at] { :closing_bracket(expected) } else { :unbalanced_bracket(expected) }
  } else {
    :wrong_token(expected)
  }

  obstacle = found?.span else Span { start: source.size, end: source.size }
  NearMiss { island: @island, span: span_of(outline.tokens, marks[0], at), reason, obstacle }
}

// An empty run always has a token before it, since no pattern starts with a hole.
fn span_of(tokens: [Token], start: Size, end: Size) -> Span {
  proved require start <= end and 0 < end <= tokens.size
  claim is_span_of(result, tokens, start, end)

  last = tokens[end - 1].span
  Span { start: if start < end { tokens[start].span.start } else { last.end }, end: last.end }
}

spec fn Pattern.are_marks(self, marks: [Size], source: Str, tokens: [Token], start: Int) -> Bool {
  1 <= marks.size <= @steps.size + 1 and every count, mark in marks {
    @position(source, tokens, start, count) is some(at) and at == mark
  }
}

spec fn are_hole_tables(tables: [List<Size>], steps: [Step], source: Str, tokens: [Token]) -> Bool {
  tables.size == steps.size and every index, step in steps {
    if step.action is :hole(stops) {
      tables[index].size == tokens.size + 1
        and every at, end in tables[index] { end == hole_end(tokens, at, stops, source) }
    }
  }
}

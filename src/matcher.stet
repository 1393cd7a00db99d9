// Tries one pattern at every token of a source. No attempt affects another, which is why a failed
// one can't hide anything.
import ./balance { Outline }
import ./findings { Capture, Match, MissReason, NearMiss }
import ./lexer { Token }
import ./pattern { Step }
import ./span { Span }

pub data Pattern { island: Text, steps: List<Step> }

// A candidate is a place where a pattern fits, whether or not it overlaps another.
pub data Attempts { candidates: List<Match> = [], near_misses: List<NearMiss> = [] }

pub fn Pattern.search(self, source: Str, outline: Outline, edit attempts: Attempts) {
  hole_ends = @steps.map(step => hole_ends_for(step, source, outline))
  first_spelled_out = @steps.find_where(step => not step.is_hole and step.wanted.is_spelled_out())
  var marks = List<Size>()
  for start in 0..outline.tokens.size {
    @attempt(source, outline.tokens, hole_ends, start, edit marks)
    steps_taken = marks.size - 1
    if steps_taken == @steps.size {
      attempts.candidates.push(@match_at(outline.tokens, marks))
    } else if first_spelled_out is some(index) and steps_taken > index {
      attempts.near_misses.push(@near_miss_at(source, outline.tokens, marks))
    }
  }
}

fn hole_ends_for(step: Step, source: Str, outline: Outline) -> List<Size> {
  if step.is_hole {
    outline.hole_ends(token => step.wanted.accepts(token, source))
  } else {
    []
  }
}

// Takes steps until one fails. Leaves `start` in `marks`, and then the position after each step
// that was taken.
fn Pattern.attempt(
  self,
  source: Str,
  tokens: [Token],
  hole_ends: [List<Size>],
  start: Size,
  edit marks: List<Size>,
) {
  marks.clear()
  marks.push(start)
  for index, step in @steps {
    at = marks[index]
    if step.is_hole {
      marks.push(hole_ends[index][at])
    } else if at < tokens.size and step.wanted.accepts(tokens[at], source) {
      marks.push(at + 1)
    } else {
      return
    }
  }
}

fn Pattern.match_at(self, tokens: [Token], marks: [Size]) -> Match {
  var captures = List<Capture>()
  for index, step in @steps {
    name = step.name else continue
    captures.push(Capture { name, span: span_of(tokens, marks[index], marks[index + 1]) })
  }

  Match { island: @island, span: span_of(tokens, marks[0], marks[@steps.size]), captures }
}

fn Pattern.near_miss_at(self, source: Str, tokens: [Token], marks: [Size]) -> NearMiss {
  failed = marks.size - 1
  expected = @steps[failed].wanted.description()
  found = tokens.get(marks[failed])
  reason: MissReason = if found is none {
    :end_of_source(expected)
  } else if @steps[failed - 1].is_hole {
    :unbalanced_bracket(expected)  // Nothing else stops a hole short of its token.
  } else {
    :wrong_token(expected)
  }

  obstacle = found?.span else Span { start: source.size, end: source.size }
  NearMiss { island: @island, span: span_of(tokens, marks[0], marks[failed]), reason, obstacle }
}

// An empty run always has a token before it, since no pattern starts with a hole.
fn span_of(tokens: [Token], start: Size, end: Size) -> Span {
  last = tokens[end - 1].span
  Span { start: if start < end { tokens[start].span.start } else { last.end }, end: last.end }
}

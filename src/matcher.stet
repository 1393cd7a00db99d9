// Tries one pattern at every token of a source. No attempt affects another, which is why a failed
// one can't hide anything.
import ./balance { Outline }
import ./findings { Capture, Match }
import ./lexer { Token }
import ./pattern { Step }
import ./span { Span }

pub data Pattern { island: Text, steps: List<Step> }

// Adds a candidate for each place where the pattern fits, whether or not it overlaps another.
pub fn Pattern.search(self, source: Str, outline: Outline, edit candidates: List<Match>) {
  hole_ends = @steps.map(step => hole_ends_for(step, source, outline))
  var marks = List<Size>()
  for start in 0..outline.tokens.size {
    @attempt(source, outline.tokens, hole_ends, start, edit marks)
    if marks.size > @steps.size { candidates.push(@match_at(outline.tokens, marks)) }
  }
}

fn hole_ends_for(step: Step, source: Str, outline: Outline) -> List<Size> {
  if step.is_hole {
    outline.hole_ends(token => step.wanted.accepts(token, source))
  } else {
    []
  }
}

// Takes steps until one fails. Leaves `start` in `marks`, and then the position after each step
// that was taken.
fn Pattern.attempt(
  self,
  source: Str,
  tokens: [Token],
  hole_ends: [List<Size>],
  start: Size,
  edit marks: List<Size>,
) {
  marks.clear()
  marks.push(start)
  for index, step in @steps {
    at = marks[index]
    if step.is_hole {
      marks.push(hole_ends[index][at])
    } else if at < tokens.size and step.wanted.accepts(tokens[at], source) {
      marks.push(at + 1)
    } else {
      return
    }
  }
}

fn Pattern.match_at(self, tokens: [Token], marks: [Size]) -> Match {
  var captures = List<Capture>()
  for index, step in @steps {
    name = step.name else continue
    captures.push(Capture { name, span: span_of(tokens, marks[index], marks[index + 1]) })
  }

  Match { island: @island, span: span_of(tokens, marks[0], marks[@steps.size]), captures }
}

// An empty run always has a token before it, since no pattern starts with a hole.
fn span_of(tokens: [Token], start: Size, end: Size) -> Span {
  last = tokens[end - 1].span
  Span { start: if start < end { tokens[start].span.start } else { last.end }, end: last.end }
}

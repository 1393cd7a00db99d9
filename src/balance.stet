// Works out which brackets enclose balanced text, so that a hole can pass over them in one step.
import ./lexer { Kind, Token }

pub type Outline {
  pub readonly tokens: List<Token>,

  // For each position, where the longest balanced run of tokens that starts there ends.
  run_ends: List<Size>,
}

pub fn Outline.new(take tokens: List<Token>) -> Outline {
  var run_ends = List<Size>.filled(tokens.size + 1, tokens.size)
  for at in reverse 0..tokens.size {
    run_ends[at] = if unit_end(tokens, run_ends, at) is some(next) { run_ends[next] } else { at }
  }

  Outline { tokens, run_ends }
}

// Returns, for each position, where a hole that starts there stops. That's the first token outside
// the hole's own brackets that's expected or can't be balanced, or else the end of the tokens.
// Having them all at once keeps a source full of failed attempts from taking quadratic time.
pub fn Outline.hole_ends(self, is_expected: pure fn(Token) -> Bool) -> List<Size> {
  var ends = List<Size>.filled(@tokens.size + 1, @tokens.size)
  for at in reverse 0..@tokens.size {
    ends[at] = at
    if not is_expected(@tokens[at]) and unit_end(@tokens, @run_ends, at) is some(next) {
      ends[at] = ends[next]
    }
  }

  ends
}

// A unit is a token that isn't a bracket, or a pair of brackets around balanced text. This returns
// the end of the one that starts at `at`, if there is one. It reads `run_ends` only after `at`.
fn unit_end(tokens: [Token], run_ends: [Size], at: Size) -> Size? {
  match tokens[at].kind {
    :word | :symbol | :string | :unclosed_string => at + 1
    :closer(_) => none
    :opener(number) => {
      last = run_ends[at + 1]
      if last < tokens.size and tokens[last].kind == :closer(number) { last + 1 } else { none }
    }
  }
}

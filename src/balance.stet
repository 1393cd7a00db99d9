// Works out which brackets enclose balanced text, so that a hole can pass over them in one step.
import ./lexer { Token, are_tokens_of }
import ./wanted { Wanted, any_accepts, is_among }

pub type Outline {
  pub readonly tokens: List<Token>,

  // For each position, where the longest balanced run of tokens that starts there ends.
  run_ends: List<Size>,

  // For each token, whether it's a closer that has its own opener.
  pub readonly has_opener: List<Bool>,
}
  claim are_run_ends(@run_ends, @tokens, 0)
  claim @has_opener.size == @tokens.size
  claim every at in 0..@tokens.size { @has_opener[at] == closes_pair(@tokens, at) }

pub fn Outline.new(take tokens: List<Token>) -> Outline {
  claim result.tokens == old tokens

  var run_ends = List<Size>.filled(tokens.size + 1, tokens.size)
  var has_opener = List.filled(tokens.size, false)
  for at in reverse 0..tokens.size {
    // Going backward means that every entry this one depends on is already right.
    invariant are_run_ends(run_ends, tokens, at)
    invariant every last in 0..tokens.size {
      has_opener[last] == any first in at..last { are_partners(tokens, first, last) }
    }

    proof partner_ends_run(tokens, at)
    if unit_end(tokens, run_ends, at) is some(next) {
      run_ends[at] = run_ends[next]
      if tokens[at].kind is :opener(_) { has_opener[next - 1] = true }
    } else {
      run_ends[at] = at
    }
  }

  Outline { tokens, run_ends, has_opener }
}

// Returns, for each position, where a hole that starts there stops. That's the first token outside
// the hole's own brackets that's one of `stops` or can't be balanced, or else the end of the
// tokens. Having them all at once keeps a source full of failed attempts from taking quadratic
// time.
pub fn Outline.hole_ends(self, stops: [Wanted], source: Str) -> List<Size> {
  require if @tokens.last() is some(last) { last.span.end <= source.size }
  proved require are_tokens_of(@tokens, source)
  claim result.size == @tokens.size + 1
  claim every at, end in result { end == hole_end(@tokens, at, stops, source) }

  var ends = List<Size>.filled(@tokens.size + 1, @tokens.size)
  for at in reverse 0..@tokens.size {
    ends[at] = at
    is_stop = any_accepts(stops, @tokens[at], source)
    if not is_stop and unit_end(@tokens, @run_ends, at) is some(next) { ends[at] = ends[next] }
  }

  ends
}

// A unit is a token that isn't a bracket, or a pair of brackets around balanced text. This returns
// the end of the one that starts at `at`, if there is one. It reads `run_ends` only after `at`.
fn unit_end(tokens: [Token], run_ends: [Size], at: Size) -> Size? {
  proved require at < tokens.size and run_ends.size == tokens.size + 1

  match tokens[at].kind {
    :word | :symbol | :string | :unclosed_string => at + 1
    :closer(_) => none
    :opener(number) => {
      last = run_ends[at + 1]
      if last < tokens.size and tokens[last].kind == :closer(number) { last + 1 } else { none }
    }
  }
}

// The textbook definition: balanced text is empty, or begins with a token that isn't a bracket or
// with a pair around balanced text, and goes on with balanced text.
pub spec fn is_balanced(tokens: [Token], start: Int, end: Int) -> Bool {
  decreases max(end - start, 0)

  if not (0 <= start < end <= tokens.size) { return start == end }
  match tokens[start].kind {
    :closer(_) => false
    :opener(number) => any last in start + 1..end {
      tokens[last].kind == :closer(number)
        and is_balanced(tokens, start + 1, last)
        and is_balanced(tokens, last + 1, end)
    }
    else => is_balanced(tokens, start + 1, end)
  }
}

// Whether the tokens are balanced but for some openers, whose numbers are `open`, outermost first.
pub spec fn leaves_open(tokens: [Token], start: Int, end: Int, open: [Int]) -> Bool {
  decreases open.size

  innermost = open.last() else return is_balanced(tokens, start, end)
  any at in 0..tokens.size {
    tokens[at].kind is :opener(number)
      and number == innermost
      and leaves_open(tokens, start, at, open[..open.size - 1])
      and is_balanced(tokens, at + 1, end)
  }
}

// Two brackets are partners if they make a pair, with only balanced text between them.
spec fn are_partners(tokens: [Token], first: Int, last: Int) -> Bool {
  0 <= first < last < tokens.size
    and tokens[first].kind is :opener(number)
    and tokens[last].kind == :closer(number)
    and is_balanced(tokens, first + 1, last)
}

pub spec fn closes_pair(tokens: [Token], at: Int) -> Bool {
  any first in 0..at { are_partners(tokens, first, at) }
}

pub spec fn is_lone_bracket(tokens: [Token], at: Int) -> Bool {
  token = tokens.get(at) else return false
  match token.kind {
    :opener(_) => every last in at + 1..tokens.size { not are_partners(tokens, at, last) }
    :closer(_) => not closes_pair(tokens, at)
    else => false
  }
}

// These two say what the tables hold, by walking forward from `at`.
spec fn run_end(tokens: [Token], at: Int) -> Int {
  decreases max(tokens.size - at, 0)
  claim at <= result <= max(at, tokens.size) and is_balanced(tokens, at, result)

  token = tokens.get(at) else return at
  match token.kind {
    :closer(_) => at
    :opener(number) => {
      last = run_end(tokens, at + 1)
      if last < tokens.size and tokens[last].kind == :closer(number) {
        run_end(tokens, last + 1)
      } else {
        at
      }
    }
    else => run_end(tokens, at + 1)
  }
}

pub spec fn hole_end(tokens: [Token], at: Int, stops: [Wanted], source: Str) -> Int {
  decreases max(tokens.size - at, 0)
  claim at <= result <= max(at, tokens.size) and is_balanced(tokens, at, result)

  token = tokens.get(at) else return at
  if is_among(stops, token, source) { return at }
  match token.kind {
    :closer(_) => at
    :opener(number) => {
      last = run_end(tokens, at + 1)
      if last < tokens.size and tokens[last].kind == :closer(number) {
        hole_end(tokens, last + 1, stops, source)
      } else {
        at
      }
    }
    else => hole_end(tokens, at + 1, stops, source)
  }
}

// A hole stops at the first expected token that balanced text leads to. So it neither runs past
// one, nor gives up before one.
pub proof fn hole_stops_at_first(
  tokens: [Token],
  start: Int,
  end: Int,
  stops: [Wanted],
  source: Str,
) {
  require is_balanced(tokens, start, end),
    0 <= end < tokens.size,
    is_among(stops, tokens[end], source)
  decreases max(end - start, 0)

  spec stop = hole_end(tokens, start, stops, source)
  claim 0 <= stop <= end and is_among(stops, tokens[stop], source)

  if start == end { return }
  if tokens[start].kind is :opener(_) {
    prove every last in start + 1..end {
      if is_balanced(tokens, start + 1, last) {
        run_end(tokens, start + 1) == run_end(tokens, last)
      }
    } by {
      run_passes_balanced(tokens, start + 1, last)
    }

    hole_stops_at_first(tokens, run_end(tokens, start + 1) + 1, end, stops, source)
  } else {
    hole_stops_at_first(tokens, start + 1, end, stops, source)
  }
}

// Short of an expected token, only a closer or an opener with no partner stops a hole.
pub proof fn hole_stops_at_bracket(tokens: [Token], start: Int, stops: [Wanted], source: Str) {
  require start >= 0
  decreases max(tokens.size - start, 0)

  spec stop = hole_end(tokens, start, stops, source)
  claim if stop < tokens.size and not is_among(stops, tokens[stop], source) {
    closes_pair(tokens, stop) or is_lone_bracket(tokens, stop)
  }

  if start == stop {
    partner_ends_run(tokens, start)
  } else if tokens[start].kind is :opener(_) {
    hole_stops_at_bracket(tokens, run_end(tokens, start + 1) + 1, stops, source)
  } else {
    hole_stops_at_bracket(tokens, start + 1, stops, source)
  }
}

// In balanced text, every bracket has a partner.
pub proof fn balanced_has_no_lone_bracket(tokens: [Token], start: Int, end: Int) {
  decreases max(end - start, 0)
  claim if is_balanced(tokens, start, end) {
    every at in start..end { not is_lone_bracket(tokens, at) }
  }

  if start >= end or not is_balanced(tokens, start, end) { return }
  if tokens[start].kind is :opener(_) {
    partner_ends_run(tokens, start)
    last = run_end(tokens, start + 1)
    balanced_has_no_lone_bracket(tokens, start + 1, last)
    balanced_has_no_lone_bracket(tokens, last + 1, end)
  } else {
    balanced_has_no_lone_bracket(tokens, start + 1, end)
  }
}

pub proof fn balanced_keeps_open(tokens: [Token], start: Int, middle: Int, end: Int, open: [Int]) {
  claim if leaves_open(tokens, start, middle, open) and is_balanced(tokens, middle, end) {
    leaves_open(tokens, start, end, open)
  }

  if not is_balanced(tokens, middle, end) { return }
  balanced_joins(tokens, start, middle, end)
}

proof fn balanced_joins(tokens: [Token], start: Int, middle: Int, end: Int) {
  require is_balanced(tokens, middle, end)
  decreases max(middle - start, 0)
  claim if is_balanced(tokens, start, middle) { is_balanced(tokens, start, end) }

  if start >= middle or not is_balanced(tokens, start, middle) { return }
  if tokens[start].kind is :opener(_) {
    partner_ends_run(tokens, start)
    balanced_joins(tokens, run_end(tokens, start + 1) + 1, middle, end)
  } else {
    balanced_joins(tokens, start + 1, middle, end)
  }
}

// An opener's partner can only be where the balanced run after it ends.
proof fn partner_ends_run(tokens: [Token], first: Int) {
  claim every last in 0..tokens.size {
    if are_partners(tokens, first, last) { last == run_end(tokens, first + 1) }
  } by {
    run_passes_balanced(tokens, first + 1, last)
  }
}

proof fn run_passes_balanced(tokens: [Token], start: Int, end: Int) {
  decreases max(end - start, 0)
  claim if is_balanced(tokens, start, end) { run_end(tokens, start) == run_end(tokens, end) }

  if start >= end { return }
  run_passes_balanced(tokens, start + 1, end)
  prove every last in start + 1..end {
    if is_balanced(tokens, start + 1, last) and is_balanced(tokens, last + 1, end) {
      run_end(tokens, start + 1) == run_end(tokens, last)
        and run_end(tokens, last + 1) == run_end(tokens, end)
    }
  } by {
    run_passes_balanced(tokens, start + 1, last)
    run_passes_balanced(tokens, last + 1, end)
  }
}

spec fn are_run_ends(ends: [Size], tokens: [Token], first: Int) -> Bool {
  ends.size == tokens.size + 1
    and every at in max(first, 0)..ends.size { ends[at] == run_end(tokens, at) }
}

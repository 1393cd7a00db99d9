// What the tests share for building a grammar and reading its answers.
import islands { Choice, Extraction, Grammar, Island, PatternError, PatternProblem, Quote, Syntax }

pub const c_like = Syntax {
  comments: [:line("//"), :block("/*", "*/")],
  quotes: [Quote { open: `"`, close: `"` }],
  operators: ["=="],
}

pub const call = "$name:word($arguments)"

// Its one island is named "sought".
pub fn grammar_for(pattern: Str, syntax: Syntax = c_like, choices: [Choice] = []) -> Grammar {
  Grammar(syntax, [Island { name: "sought", pattern }], choices)
}

// Each island is named after its own pattern.
pub fn grammar_for_all(
  patterns: [Text],
  syntax: Syntax = c_like,
  choices: [Choice] = [],
) -> Grammar {
  Grammar(syntax, patterns.map(pattern => Island { name: pattern, pattern }), choices)
}

// Says why a pattern is refused, if it is, and expects the error to name its island.
pub fn refusal(pattern: Str, syntax: Syntax = c_like, choices: [Choice] = []) -> PatternProblem? {
  _ = grammar_for(pattern, syntax, choices) catch PatternError(error) {
    expect error.island == "sought"
    expect "{error}" == "the pattern for 'sought' can't be used: {error.problem}"
    return error.problem
  }

  none
}

pub fn extract(
  pattern: Str,
  source: Str,
  syntax: Syntax = c_like,
  choices: [Choice] = [],
) -> Extraction {
  grammar_for(pattern, syntax, choices).extract(source)
}

// Gives where each match starts and ends, and expects no near miss and nothing unclosed.
pub fn matched(
  pattern: Str,
  source: Str,
  syntax: Syntax = c_like,
  choices: [Choice] = [],
) -> List<(Int, Int)> {
  extraction = extract(pattern, source, syntax, choices)
  expect extraction.near_misses.is_empty() and extraction.unclosed.is_empty()
  extraction.matches.map(found => (found.span.start, found.span.end))
}

// Gives each match's text, and expects nothing unclosed. There may be near misses.
pub fn matched_texts(pattern: Str, source: Str, syntax: Syntax = c_like) -> List<Text> {
  extraction = extract(pattern, source, syntax)
  expect extraction.unclosed.is_empty()
  texts_of(extraction.matches, source)
}

pub fn texts_of(matches: [islands.Match], source: Str) -> List<Text> {
  matches.map(found => "{found.span.text_in(source)}")
}

// Shows what the matches captured outside the pattern's parts, each as name=text.
pub fn outer_captures(pattern: Str, source: Str) -> List<Text> {
  captures = extract(pattern, source).matches.flat_map(found => found.captures)
  captures.map(capture => "{capture.name}={capture.span.text_in(source)}")
}

// Patterns with optional and repeated parts.
import islands { Extraction, Grammar, Island, PatternError, PatternProblem, Quote, Syntax }

const syntax = Syntax { comments: [:block("/*", "*/")], quotes: [Quote { open: `"`, close: `"` }] }

fn extract(pattern: Str, source: Str) -> Extraction {
  Grammar(syntax, [Island { name: "sought", pattern }]).extract(source)
}

// Gives the matches' spans, where there's no near miss.
fn matched(pattern: Str, source: Str) -> List<(Int, Int)> {
  extraction = extract(pattern, source)
  expect extraction.near_misses.is_empty()
  extraction.matches.map(found => (Int(found.span.start), Int(found.span.end)))
}

// Shows the span, the obstacle and the reason, where there's one near miss and no match.
fn missed(pattern: Str, source: Str) -> Text {
  extraction = extract(pattern, source)
  expect extraction.matches.is_empty()
  [miss] = extraction.near_misses else panic("one near miss")
  "{miss.span.start}-{miss.span.end} {miss.obstacle.start}-{miss.obstacle.end} {miss.reason}"
}

fn refusal(pattern: Str) -> PatternProblem? {
  _ = extract(pattern, "") catch PatternError(error) {
    expect "{error}".starts_with("the pattern for 'sought' can't be used: ")
    return error.problem
  }

  none
}

test "an optional part is taken whole or dropped, and the match ends with what it took" {
  expect matched("x $( ( $a:word ) $)?", "x (x (y) z)") == [(0, 1), (3, 8)]
  expect matched("a $( b $)?", "a b b") == [(0, 3)]
  expect matched("a $( b $( c d $)? $)? c", "a b c") == [(0, 5)]
}

test "a part never gives a round back" {
  expect missed("a $( b $)? b ;", "a b ;") == "0-3 4-5 expected 'b'"
}

test "a hole stops at whatever could come next" {
  pattern = "let $name $( : $type $)? $( = $value $)? ;"
  for (source, name) in [
    ("let a;", "a"),
    ("let a[:] = b: c;", "a[:]"),
    ("let a b: c = d;", "a b"),
  ] {
    expect matched(pattern, source) == [(0, source.size)]
    expect extract(pattern, source).matches[0].capture("name").text_in(source) == name
  }
}

test "a dropped round took nothing" {
  expect missed("fn $a $( ( $n:word ) $)? ;", "fn x (1 2);") == "0-4 5-6 expected ';'"
  expect missed("let $( = $value ! $)? ;", "let = 1]") == "0-3 4-5 expected ';'"
  expect matched("$w:word $( . $m:word $)? (", "a . ;").is_empty()
}

test "a bracket is blamed if a hole that was taken didn't expect it" {
  expect missed("f( $a $( , $)? )", "f(1]") == "0-3 3-4 expected ')' before an unbalanced bracket"
  expect missed("f $( = $a $)? ;", "(f =)") == "1-4 4-5 expected ';' before the closing bracket"
  expect missed("f( $( $a $)? )", "f(]") == "0-2 2-3 expected ')'"
}

test "a part that's badly written is refused" {
  expect refusal("$( async $)? def") == :starts_with_part
  expect refusal(each("a $( b", "a $( $( b $)?", "a $x $( b")) == :unclosed_part
  expect refusal(each("a b $)?", "$)? a", "a $x $)? ;")) == :unopened_part
  expect refusal(each("a $( b $)", "a $( b $) ?")) == :missing_repeat
  expect refusal(each("a $( $)?", "a $( b $($)? $)?")) == :empty_part
  expect refusal("a $x:word $( , $x:word $)?") == :repeated_name("x")
  expect matched("a $$( b", "a $( b") == [(0, 6)]
}

test "a hole that could come last or before a hole is refused" {
  pattern = each("a $x $( ; $)?", "a $x $( , $)? $y ;", "a $( , $x $)?", "a $x $( $y , $)? ;")
  expect refusal(pattern) == :hole_without_end("x")
}

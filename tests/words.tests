// A word is read whole wherever it is: in a comment, in a string, or as a name in a pattern.
import islands { Choice, Quote, Syntax }
import ./helpers { call, extract, matched_texts, outer_captures }

test "a longer word doesn't close a comment or a string" {
  ruby = Syntax {
    comments: [:block("=begin", "\n=end")],
    quotes: [Quote { open: "<<SQL", close: "\nSQL", reach: :many_lines }],
  }

  expect matched_texts(call, "=begin\n=ending\nold(1)\n=end\nnew(2)", ruby) == ["new(2)"]
  expect matched_texts(call, "<<SQL\nSQL_MODE count(1)\nSQL\nnew(2)", ruby) == ["new(2)"]

  algol = Syntax { comments: [:block("co", "co")] }
  expect matched_texts(call, "co {each("compute", "disco")} old(1) co new(2)", algol) == ["new(2)"]
}

test "a longer word doesn't open a comment inside another" {
  syntax = Syntax { comments: [:nested("comment", "endcomment")] }
  expect matched_texts(call, "comment uncommented endcomment new(2)", syntax) == ["new(2)"]
}

test "a capture's name may have letters beyond ASCII" {
  expect outer_captures("f($größe)", "f(1) f(2 öße)") == ["größe=1", "größe=2 öße"]
  expect outer_captures("def $année:word(", "def f(") == ["année=f"]
}

table Letter | written: Str {
  plain      | "a"
  digit      | "1"
  accent     | "é"
  underscore | "_"
  chosen     | "′"
}

table Gap   | written: Str {
  space     | " "
  newline   | "\n"
  wide      | "\u{a0}"
  dot       | "."
  guillemet | "«"
}

// A delimiter is a word, which may have a symbol on one side.
table Shape    | left: Str | right: Str {
  word         | ""        | ""
  symbol_first | "="       | ""
  symbol_last  | ""        | "="
}

data Lookalike { is_opener: Bool, is_letter_first: Bool, letter: Letter, gap: Gap }

// Returns a delimiter with a letter joined to its word.
fn Lookalike.written(self, shape: Shape) -> Text {
  word = if @is_opener { "begin" } else { "end" }
  is_letter_first = shape is :symbol_last or (shape is :word and @is_letter_first)
  longer = if is_letter_first { "{@letter.written}{word}" } else { "{word}{@letter.written}" }
  "{shape.left}{longer}{shape.right}{@gap.written}"
}

test "a comment or a string ends at the first closer that's not part of a longer word" (
  shape: Shape,
  lookalikes: List<Lookalike>,
  gap: Gap,
) {
  (open, close) = ("{shape.left}begin{shape.right}", "{shape.left}end{shape.right}")
  plain = Syntax { word_chars: "_′" }
  syntax = each(
    Syntax { ..plain, comments: [:block(open, close)] },
    Syntax { ..plain, comments: [:nested(open, close)] },
    Syntax { ..plain, quotes: [Quote { open, close, reach: :many_lines }] },
  )

  // A symbol needs no gap to part it from a word.
  before = if shape is :symbol_first { "" } else { gap.written }
  after = if shape is :symbol_last { "" } else { gap.written }
  text = lookalikes.map(each => each.written(shape)).join("")
  source = "{open}{after}{text}inside{before}{close}{after}outside"

  expect matched_texts("$_:word", source, syntax) == ["outside"]
}

test "any word can name a capture or a choice" (text: Text, gap: Gap) {
  plain = Syntax {}
  is_hole = each(true, false)
  for word in extract("$_:word", text, plain).matches {
    name = "{word.span.text_in(text)}"
    if name is "_" | "word" | "string" { continue }  // These have meanings of their own.

    kind = if is_hole { "" } else { ":{name}" }
    pattern = "<${name}{kind}{gap.written}>"
    source = "<a{gap.written}>"
    extraction = extract(pattern, source, plain, [Choice { name, tokens: ["a"] }])
    captures = extraction.matches.flat_map(found => found.captures)
    expect captures.map(each => (each.name, "{each.span.text_in(source)}")) == [(name, "a")]
  }
}

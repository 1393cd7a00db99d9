// A character that can't be seen acts as the space or symbol that it is, wherever words end.
import islands { Choice, Grammar, Island, Quote, Span, Syntax }
import ./helpers { c_like, extract, grammar_for, matched_texts }
import ./samples { emoji_endings, unseen_spaces }

const translation = "tr($a:string)"

test "a character that can't be seen doesn't hide an island" {
  (source, start, end) = each(
    ("\u{200b}tr(\"a\")", 3, 10),
    ("tr\u{200e}(\u{2066}\"a\")", 0, 13),
    ("\u{26a0}\u{fe0f}tr(\"a\")", 6, 13),
  )

  extraction = extract(translation, source)
  expect extraction.matches.map(found => found.span) == [Span { start, end }]
  expect extraction.matches[0].capture("a") == Span { start: end - 4, end: end - 1 }
  expect extraction.near_misses.is_empty()
}

test "a character that can't be seen doesn't keep a comment open" {
  syntax = Syntax { ..c_like, comments: [:block("comment", "end")] }
  expect matched_texts("f($a)", "comment f(1) \u{200f}end f(2)", syntax) == ["f(2)"]
}

test "a joiner or an accent is part of its word" {
  found = extract(translation, "{each("x\u{200c}", "x\u{200d}", "e\u{301}")}tr(\"a\")")
  expect found.matches.is_empty() and found.near_misses.is_empty()
}

test "a string keeps a space that can't be seen" {
  source = "tr(\"a\u{200b}b\")"
  grammar = grammar_for(translation)
  text = grammar.extract(source).matches[0].capture("a")
  expect text == Span { start: 3, end: 10 }
  expect grammar.unquote(text.text_in(source)) == "a\u{200b}b"
}

// Every delimiter is a word, so each depends on what's beside it.
const wordy = Syntax {
  comments: [:block("co", "oc"), :nested("nest", "tsen")],
  quotes: [Quote { open: "say", close: "yas" }],
  brackets: [("do", "end")],
}

// From here on, ~ stands for the character that's being tried.
table Fragment | written: Str {
  gap          | "~"
  name         | "f~"
  word         | "é~"
  stop         | ";"
  block        | "do~é~end~"
  opener       | "do~"
  closer       | "end~"
  comment      | "co~f~oc~"
  nested       | "nest~nest~tsen~f~tsen~"
  string       | "say~f~yas~"
}

const patterns: List<Text> = [
  "f~$rest~;", "do~$body~end", "$a:word~$b:string", "$a:name~", "f~$(~$item~$/;$)+end",
]

// Describes all that's found. Spans count characters, so that their width doesn't matter.
fn findings(template: Str, char: Str) -> List<Text> {
  source = template.replace("~", char)
  sought = patterns.map(text => Island { name: text, pattern: text.replace("~", char) })
  extraction = Grammar(wordy, sought, [Choice { name: "name", tokens: ["f", "é"] }]).extract(source)
  var lines = extraction.unclosed.map(span => "unclosed {in_chars(span, source)}")
  for found in extraction.matches {
    captures = extraction.captured(found)
      .all()
      .map(capture => (capture.name, in_chars(capture.span, source)))
    lines.push("{found.island} {in_chars(found.span, source)} {captures}")
  }

  for miss in extraction.near_misses {
    obstacle = in_chars(miss.obstacle, source)
    reason = "{miss.reason}".replace("'{char}'", "'~'")
    lines.push("{miss.island} {in_chars(miss.span, source)} {reason} {obstacle}")
  }

  lines
}

fn in_chars(span: Span, source: Str) -> (Int, Int) {
  (source[..span.start].char_count(), source[..span.end].char_count())
}

test "a space that can't be seen gives the same islands as an ordinary one" (
  parts: List<Fragment>,
) {
  template = parts.map(each => each.written).join("")
  expect findings(template, each(unseen_spaces)) == findings(template, " ")
}

test "the end of an emoji gives the same islands as any other symbol" (parts: List<Fragment>) {
  template = parts.map(each => each.written).join("")
  expect findings(template, each(emoji_endings)) == findings(template, "+")
}

// Sources and descriptions that nobody would write on purpose.
import islands { Comment, Escape, Grammar, Island, Quote, Reach, Syntax, SyntaxError }
import ./helpers { grammar_for }

// A small alphabet makes delimiters overlap each other, and turn up in the source.
table Mark  | written: Str {
  letter    | "a"
  accent    | "é"
  guillemet | "«"
  quote     | "'"
  backslash | `\`
  open      | "("
  close     | ")"
  star      | "*"
  space     | " "
  newline   | "\r\n"
  dollar    | "$"
  kind      | ":word"
}

type Delimiter = (Mark, Mark?)

fn spelled(marks: [Mark]) -> Text { marks.map(mark => mark.written).join("") }
fn delimiter(marks: Delimiter) -> Text { "{marks.0.written}{marks.1?.written else ""}" }

fn expect_readable_spans(grammar: Grammar, source: Str) {
  extraction = grammar.extract(source)
  var spans =
    extraction.unclosed + extraction.near_misses.flat_map(miss => [miss.span, miss.obstacle])
  for found in extraction.matches {
    spans.push(found.span)
    for capture in found.captures + extraction.captured(found).all() {
      expect found.span.start <= capture.span.start and capture.span.end <= found.span.end
      spans.push(capture.span)
    }
  }

  for span in spans {
    text = span.text_in(source)  // This panics if the span splits a character.
    if grammar.unquote(text) is some(contents) { expect contents.size <= text.size - 2 }
  }
}

const any_islands: List<Island> = [
  Island { name: "group", pattern: "( $inside )" },
  Island { name: "label", pattern: "$name:word $between $text:string" },
  Island { name: "list", pattern: "( $( $( $item:word $)* $rest ) $/ ) $)+" },
  Island { name: "named", pattern: "( $<all>( $<stars>( * $)* $item:word $)* $rest )" },
]

test "odd delimiters never split a character" (
  opener: Delimiter,
  closer: Delimiter,
  reach: Reach,
  source: List<Mark>,
) {
  (open, close) = (delimiter(opener), delimiter(closer))
  escape: Escape = each(:prefix('\\'), :prefix('«'), :doubled, :raw)
  comment: Comment = each(:line(open), :block(open, close), :nested(open, close))
  for syntax in [
    Syntax { quotes: [Quote { open, close, escape, reach }] },
    Syntax { comments: [comment] },
  ] {
    grammar = Grammar(syntax, any_islands) catch _ { continue }
    expect_readable_spans(grammar, spelled(source))
    expect_readable_spans(grammar, "a {open}{spelled(source)}{close}")
  }
}

test "any quote is either refused for a reason, or can be closed" (
  opener: Delimiter,
  closer: Delimiter,
  reach: Reach,
) {
  (open, close) = (delimiter(opener), delimiter(closer))
  escape: Escape = each(:prefix('\\'), :prefix('«'), :prefix('\''), :doubled, :raw)
  syntax = Syntax { quotes: [Quote { open, close, escape, reach }], brackets: [] }
  if opener.0 is :space | :newline or (escape is :prefix(prefix) and close == "{prefix}") {
    expect Grammar(syntax, []) fails SyntaxError(_)
  } else {
    expect Grammar(syntax, []).unquote("{open}+{close}") == "+"
  }
}

test "any pattern is either refused or usable" (text: List<Mark>, source: List<Mark>) {
  (capture, word) = each(("", ""), ("$_:word $first:word ", "a é "))
  pattern = capture + spelled(text)
  grammar = grammar_for(pattern, Syntax {}) catch _ { return }
  expect_readable_spans(grammar, spelled(source) + word + spelled(text))
}

test "any run of a part's marks is either refused or usable" {
  pieces: List<Text> = ["$(", "$<é>(", "$)?", "$)+", "$/", " é ", "$x", ")"]
  var texts: List<Text> = [""]
  for _ in 0..5 {
    texts = texts.flat_map(text => pieces.map(piece => text + piece))
  }

  for text in texts {
    grammar = grammar_for("({text}", Syntax {}) catch _ { continue }
    expect_readable_spans(grammar, "(é é) (é) é) ((é)) ()) ( é")
  }
}

test "any text is a source" (source: Text) {
  syntax = Syntax { comments: [:block("/*", "*/")], quotes: [Quote { open: `"`, close: `"` }] }
  expect_readable_spans(Grammar(syntax, any_islands), source)
}

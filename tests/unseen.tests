// A character that can't be seen acts as the space or symbol that it is, wherever words end.
import islands { Choice, Grammar, Island, Quote, Span, Syntax }
import ./samples { emoji_endings, unseen_spaces }

// Every delimiter is a word, so each depends on what's beside it.
const wordy = Syntax {
  comments: [:block("co", "oc"), :nested("nest", "tsen")],
  quotes: [Quote { open: "say", close: "yas" }],
  brackets: [("do", "end")],
}

// Throughout, ~ stands for the character that's being tried.
table Fragment | written: Str {
  gap          | "~"
  name         | "f~"
  word         | "é~"
  stop         | ";"
  block        | "do~é~end~"
  opener       | "do~"
  closer       | "end~"
  comment      | "co~f~oc~"
  nested       | "nest~nest~tsen~f~tsen~"
  string       | "say~f~yas~"
}

const patterns: List<Text> = [
  "f~$rest~;", "do~$body~end", "$a:word~$b:string", "$a:name~", "f~$(~$item~$/;$)+end",
]

// Describes all that's found. Spans count characters, so that their width doesn't matter.
fn findings(template: Str, char: Str) -> List<Text> {
  source = template.replace("~", char)
  sought = patterns.map(text => Island { name: text, pattern: text.replace("~", char) })
  extraction = Grammar(wordy, sought, [Choice { name: "name", tokens: ["f", "é"] }]).extract(source)
  var lines = extraction.unclosed.map(span => "unclosed {in_chars(span, source)}")
  for found in extraction.matches {
    captures = extraction.captured(found)
      .all()
      .map(capture => (capture.name, in_chars(capture.span, source)))
    lines.push("{found.island} {in_chars(found.span, source)} {captures}")
  }

  for miss in extraction.near_misses {
    obstacle = in_chars(miss.obstacle, source)
    reason = "{miss.reason}".replace("'{char}'", "'~'")
    lines.push("{miss.island} {in_chars(miss.span, source)} {reason} {obstacle}")
  }

  lines
}

fn in_chars(span: Span, source: Str) -> (Int, Int) {
  (source[..span.start].char_count(), source[..span.end].char_count())
}

test "a space that can't be seen gives the same islands as an ordinary one" (
  parts: List<Fragment>,
) {
  template = parts.map(each => each.written).join("")
  expect findings(template, each(unseen_spaces)) == findings(template, " ")
}

test "the end of an emoji gives the same islands as any other symbol" (parts: List<Fragment>) {
  template = parts.map(each => each.written).join("")
  expect findings(template, each(emoji_endings)) == findings(template, "+")
}

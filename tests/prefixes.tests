// A prefix in a quote's opener belongs to the string, so a pattern can't spell it out.
import islands { Choice, PatternProblem, Quote, Syntax }
import ./helpers { grammar_for, matched, matched_texts, refusal }

const plain = Quote { open: `"`, close: `"` }
const raw = Quote { open: `r"`, close: `"` }

const five_quotes = Syntax {
  quotes: [
    plain,
    raw,
    Quote { open: `@"`, close: `"` },
    Quote { open: `r#"`, close: `"#` },
    Quote { open: `R"(`, close: `)"` },
  ],
}

const choices: List<Choice> = [
  Choice { name: "pre", tokens: ["u", "r"] },
  Choice { name: "sign", tokens: ["@", "("] },
  Choice { name: "other", tokens: ["u", "rb", "#"] },
]

test "a pattern is refused if it spells a prefix just before a string" {
  pattern = each("r$t:string", "_(r$t:string)", "r$($t:string$)+", "$p:pre$t:string")
  expect refusal(pattern, five_quotes, choices) == :prefix_touches_string("r", "t")
  for prefix in ["@", "r#", "R"] {
    expect refusal("{prefix}$t:string", five_quotes) == :prefix_touches_string(prefix, "t")
  }

  expect refusal("r$t:string", Syntax { quotes: [raw] }) == :prefix_touches_string("r", "t")
  expect refusal("r$_:string", five_quotes) == :prefix_touches_string("r", "_")
}

test "the error names the prefix and the capture" {
  (prefix, name) = (each("r", "@", "r#", "R"), each("t", "_"))
  expect "{PatternProblem.prefix_touches_string(prefix, name)}"
    == "the prefix '{prefix}' is part of the string, which ${name}:string alone takes, "
      + "so take the prefix out, or put a space there if two tokens are meant"
}

test "a pattern that has any other problem is refused for that" {
  syntax = Syntax { quotes: [raw] }
  expect refusal("r$t:string $a", syntax) == :hole_without_end("a")
  expect refusal("r$t:string b$a;", syntax) == :touches_word("a")
}

test "a string takes its own prefix, and any other word may touch it" {
  source = `r"a" r "b" u"c" br"d"`
  expect matched("u$t:string", source, five_quotes) == [(11, 15)]
  expect matched("br$t:string", source, five_quotes) == [(16, 21)]
  expect matched("r $t:string", source, five_quotes) == [(5, 10)]
  expect matched("$p:word$t:string", source, five_quotes) == [(5, 10), (11, 15), (16, 21)]
  expect matched("$t:string", source, five_quotes) == [(0, 4), (7, 10), (12, 15), (18, 21)]
  expect matched("r$t:string", source, Syntax { quotes: [plain] }) == [(0, 4), (5, 10)]
}

const more_openers: List<Text> = [`br#"`, `$@"`, `é"`, `"""`]

const many_quotes = Syntax {
  quotes: five_quotes.quotes + more_openers.map(open => Quote { open, close: `"` }),
}

const words: List<Text> = ["r", "b", "R", "é"]
const non_words: List<Text> = ["", "#", "@", "$$", "(", " ", "\u{200b}"]

// Whether a string that's written straight after the text could be read as starting within it.
fn may_join_string(text: Str) -> Bool {
  strings = grammar_for("$_:string", many_quotes)
  many_quotes.quotes.any(quote => {
    extraction = strings.extract("{text}{quote.open}(w){quote.close}")
    spans = extraction.matches.map(found => found.span) + extraction.unclosed
    spans.any(span => span.start < text.size < span.end)
  })
}

// This doesn't say what a prefix is, but goes by how a source is read.
test "a pattern is refused if a string could take the text before it, or else finds its spelling" {
  pieces = words + non_words
  before = ";{each("", `""`)}{each(pieces)}{each(pieces)}{each(pieces)}"
  (pattern, text) = ("{before}$t:string", before.replace("$$", "$"))
  if may_join_string(text) {
    expect refusal(pattern, many_quotes) is some(:prefix_touches_string(_, _))
  } else {
    source = text + `"(w)"`
    expect matched_texts(pattern, source, many_quotes) == [source]
  }
}

test "a part's marks make no difference to whether a prefix touches a string" {
  (first, second) = (each(words + non_words), each(non_words))
  marked = each(
    ";{first}{second}$<n>($($t:string$)?$)+",
    ";{first}$({second}$t:string$)*",
    ";$(;{first}$)?{second}$t:string",
  )

  expect refusal(marked, many_quotes) == refusal(";{first}{second}$t:string", many_quotes)
}

test "a choice is refused before a string just if one of its tokens is" {
  choice = each(choices)
  rest = "{each("", " ", "\u{200b}", ";")}{each("$t:string", "$($t:string$)+")}"
  expect refusal("$_:{choice.name}{rest}", five_quotes, choices)
    == choice.tokens.filter_map(token => refusal("{token}{rest}", five_quotes)).first()
}

test "a separator may be a prefix, and another capture keeps one apart from a string" {
  expect refusal("; $( ; $/ @$)*$t:string", five_quotes) == :prefix_touches_string("@", "t")
  kept_apart = "{each("@", "$_:pre")}{each("$_", "$_:word", "$_:other")}$t:string"
  expect refusal(kept_apart, five_quotes, choices) is none
}

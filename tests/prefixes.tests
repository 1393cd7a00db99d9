// A prefix in a quote's opener belongs to the string, so a pattern can't spell it out.
import islands { Choice, Grammar, Island, PatternError, Quote, Syntax }

const plain = Quote { open: `"`, close: `"` }
const raw = Quote { open: `r"`, close: `"` }

const five_quotes: List<Quote> = [
  plain,
  raw,
  Quote { open: `@"`, close: `"` },
  Quote { open: `r#"`, close: `"#` },
  Quote { open: `R"(`, close: `)"` },
]

const choices: List<Choice> = [
  Choice { name: "pre", tokens: ["u", "r"] },
  Choice { name: "sign", tokens: ["@", "("] },
  Choice { name: "other", tokens: ["u", "rb", "#"] },
]

fn grammar_for(pattern: Str, quotes: [Quote]) -> Grammar {
  Grammar(Syntax { quotes }, [Island { name: "sought", pattern }], choices)
}

fn refusal(pattern: Str, quotes: [Quote] = five_quotes) -> Text? {
  _ = grammar_for(pattern, quotes) catch PatternError(error) { return "{error.problem}" }
  none
}

fn prefix_error(prefix: Str, name: Str = "t") -> Text {
  "the prefix '{prefix}' is part of the string, which ${name}:string alone takes, "
    + "so take the prefix out, or put a space there if two tokens are meant"
}

test "a pattern is refused if it spells a prefix just before a string" {
  expect refusal(each("r$t:string", "_(r$t:string)", "r$($t:string$)+", "$p:pre$t:string"))
    == prefix_error("r")
  for prefix in ["@", "r#", "R"] { expect refusal("{prefix}$t:string") == prefix_error(prefix) }
  expect refusal("r$t:string", [raw]) == prefix_error("r")
  expect refusal("r$_:string") == prefix_error("r", "_")
}

test "a pattern that has any other problem is refused for that" {
  expect grammar_for("r$t:string $a", [raw]) fails PatternError {
    problem: :hole_without_end("a"),
    ..,
  }

  expect grammar_for("r$t:string b$a;", [raw]) fails PatternError {
    problem: :touches_word("a"),
    ..,
  }
}

fn matched(pattern: Str, quotes: [Quote] = five_quotes) -> List<(Int, Int)> {
  extraction = grammar_for(pattern, quotes).extract(`r"a" r "b" u"c" br"d"`)
  expect extraction.near_misses.is_empty() and extraction.unclosed.is_empty()
  extraction.matches.map(found => (found.span.start, found.span.end))
}

test "a string takes its own prefix, and any other word may touch it" {
  expect matched("u$t:string") == [(11, 15)]
  expect matched("br$t:string") == [(16, 21)]
  expect matched("r $t:string") == [(5, 10)]
  expect matched("$p:word$t:string") == [(5, 10), (11, 15), (16, 21)]
  expect matched("$t:string") == [(0, 4), (7, 10), (12, 15), (18, 21)]
  expect matched("r$t:string", [plain]) == [(0, 4), (5, 10)]
}

const many_quotes: List<Quote> =
  five_quotes + [`br#"`, `$@"`, `é"`, `"""`].map(open => Quote { open, close: `"` })

const words: List<Text> = ["r", "b", "R", "é"]
const non_words: List<Text> = ["", "#", "@", "$$", "(", " ", "\u{200b}"]

// Whether a string that's written straight after the text could be read as starting within it.
fn may_join_string(text: Str) -> Bool {
  strings = grammar_for("$_:string", many_quotes)
  many_quotes.any(quote => {
    extraction = strings.extract("{text}{quote.open}(w){quote.close}")
    spans = extraction.matches.map(found => found.span) + extraction.unclosed
    spans.any(span => span.start < text.size < span.end)
  })
}

// This doesn't say what a prefix is, but goes by how a source is read.
test "a pattern is refused if a string could take the text before it, or else finds its spelling" {
  pieces = words + non_words
  before = ";{each("", `""`)}{each(pieces)}{each(pieces)}{each(pieces)}"
  (pattern, text) = ("{before}$t:string", before.replace("$$", "$"))
  if may_join_string(text) {
    expect refusal(pattern, many_quotes) is some(error) and error.starts_with("the prefix")
  } else {
    source = text + `"(w)"`
    matches = grammar_for(pattern, many_quotes).extract(source).matches
    expect matches.map(found => "{found.span.text_in(source)}") == [source]
  }
}

test "a part's marks make no difference to whether a prefix touches a string" {
  (first, second) = (each(words + non_words), each(non_words))
  marked = each(
    ";{first}{second}$<n>($($t:string$)?$)+",
    ";{first}$({second}$t:string$)*",
    ";$(;{first}$)?{second}$t:string",
  )

  expect refusal(marked, many_quotes) == refusal(";{first}{second}$t:string", many_quotes)
}

test "a choice is refused before a string just if one of its tokens is" {
  choice = each(choices)
  rest = "{each("", " ", "\u{200b}", ";")}{each("$t:string", "$($t:string$)+")}"
  expect refusal("$_:{choice.name}{rest}")
    == choice.tokens.filter_map(token => refusal("{token}{rest}")).first()
}

test "a separator may be a prefix, and another capture keeps one apart from a string" {
  expect refusal("; $( ; $/ @$)*$t:string") == prefix_error("@")
  expect refusal("{each("@", "$_:pre")}{each("$_", "$_:word", "$_:other")}$t:string") is none
}

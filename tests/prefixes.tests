// A prefix in a quote's opener belongs to the string, so a pattern can't spell it out.
import islands { Choice, Grammar, Island, PatternError, Quote, Syntax }

const plain = Quote { open: `"`, close: `"` }
const raw = Quote { open: `r"`, close: `"` }

const five_quotes: List<Quote> = [
  plain,
  raw,
  Quote { open: `@"`, close: `"` },
  Quote { open: `r#"`, close: `"#` },
  Quote { open: `R"(`, close: `)"` },
]

fn grammar_for(pattern: Str, quotes: [Quote]) -> Grammar {
  pre = Choice { name: "pre", tokens: ["u", "r"] }
  Grammar(Syntax { quotes }, [Island { name: "sought", pattern }], [pre])
}

fn refusal(pattern: Str, quotes: [Quote] = five_quotes) -> Text? {
  _ = grammar_for(pattern, quotes) catch PatternError(error) { return "{error.problem}" }
  none
}

fn prefix_error(prefix: Str, name: Str = "t") -> Text {
  "the prefix '{prefix}' is part of the string, which ${name}:string alone takes, "
    + "so take the prefix out, or put a space there if two tokens are meant"
}

test "a pattern is refused if it spells a prefix just before a string" {
  expect refusal(each("r$t:string", "_(r$t:string)", "r$($t:string$)+", "$p:pre$t:string"))
    == prefix_error("r")
  for prefix in ["@", "r#", "R"] { expect refusal("{prefix}$t:string") == prefix_error(prefix) }
  expect refusal("r$t:string", [raw]) == prefix_error("r")
  expect refusal("r$_:string") == prefix_error("r", "_")
}

test "a pattern that has any other problem is refused for that" {
  expect grammar_for("r$t:string $a", [raw]) fails PatternError {
    problem: :hole_without_end("a"),
    ..,
  }

  expect grammar_for("r$t:string b$a;", [raw]) fails PatternError {
    problem: :touches_word("a"),
    ..,
  }
}

fn matched(pattern: Str, quotes: [Quote] = five_quotes) -> List<(Int, Int)> {
  extraction = grammar_for(pattern, quotes).extract(`r"a" r "b" u"c" br"d"`)
  expect extraction.near_misses.is_empty() and extraction.unclosed.is_empty()
  extraction.matches.map(found => (found.span.start, found.span.end))
}

test "a string takes its own prefix, and any other word may touch it" {
  expect matched("u$t:string") == [(11, 15)]
  expect matched("br$t:string") == [(16, 21)]
  expect matched("r $t:string") == [(5, 10)]
  expect matched("$p:word$t:string") == [(5, 10), (11, 15), (16, 21)]
  expect matched("$t:string") == [(0, 4), (7, 10), (12, 15), (18, 21)]
  expect matched("r$t:string", [plain]) == [(0, 4), (5, 10)]
}

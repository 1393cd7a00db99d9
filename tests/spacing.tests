// A pattern is written as the source would be, so it has to find a source that's spaced as it is.
import islands { Choice, PatternProblem, Quote, Syntax }
import ./helpers { extract, refusal, texts_of }

test "a pattern is refused if a word touches what could capture one" {
  kind = Choice { name: "kind", tokens: ["Name", "+"] }
  expect refusal(each("def test_$name:word(", "def test_$name(")) == :touches_word("name")
  expect refusal("get$_:word(") == :touches_word("_")
  expect refusal("get$k:kind(", choices: [kind]) == :touches_word("k")
  expect refusal("$name:word-mode", Syntax { word_chars: "_-" }) == :touches_word("name")
  expect refusal("do$body end", Syntax { brackets: [("do", "end")] }) == :touches_word("body")

  name = each("name", "_")
  expect "{PatternProblem.touches_word(name)}"
    == "${name} touches a word, but a capture can't match part of a word, "
      + "so put a space there if two tokens are meant"
}

test "a word may touch a string or a choice of symbols, and a symbol may touch anything" {
  (text, source, capture) = each(
    ("u$text:string", `u"x"`, `"x"`),
    ("x$op:sign 1", "x+1", "+"),
    ("$name:word-mode", "c-mode", "c"),
    ("def test_ $name:word(", "def test_ a(", "a"),
  )

  sign = Choice { name: "sign", tokens: ["+", "-"] }
  [found] = extract(text, source, choices: [sign]).matches else panic("one match")
  expect found.span.text_in(source) == source
  expect found.captures[0].span.text_in(source) == capture
}

const choices: List<Choice> = [
  Choice { name: "mixed", tokens: ["+", "w"] },
  Choice { name: "wordless", tokens: ["+", "[", `"w"`] },
  Choice { name: "block", tokens: ["[", "if"] },
]

// Each kind of capture, and a token that it takes, which is a word if it takes any.
table Slot | kind: Str   | filling: Str | may_be_named: Bool {
  hole     | ""          | "w"          | true
  word     | ":word"     | "w"          | true
  string   | ":string"   | `"w"`        | true
  mixed    | ":mixed"    | "w"          | true
  wordless | ":wordless" | `"w"`        | false
  block    | ":block"    | "if"         | false
}

const gaps: List<Text> = ["", " ", "\u{a0}", "\u{200b}"]

fn matches_all_of(pattern: Str, source: Str, syntax: Syntax) -> Bool {
  texts_of(extract(pattern, source, syntax, choices).matches, source).has(source)
}

// Tries every kind of capture between two texts.
fn expect_found_or_refused(before: Str, after: Str) {
  syntax = Syntax {
    quotes: [Quote { open: `"`, close: `"` }],
    brackets: [("(", ")"), ("[", "]"), ("do", "end"), ("if", "end")],
    word_chars: each("", "_", "_-$′"),
  }

  slot = each(Slot.all)
  name = if slot.may_be_named { each("name", "_") } else { "_" }
  (left, right) = (before.replace("$", "$$"), after.replace("$", "$$"))
  pattern = "{left}${name}{slot.kind}{right}"
  source = "{before}{slot.filling}{after}"

  // With spaces around the capture, the pattern shows whether whole tokens can match the source.
  if matches_all_of("{left} ${name}{slot.kind} {right}", source, syntax) {
    expect matches_all_of(pattern, source, syntax)
  } else {
    expect refusal(pattern, syntax, choices) == :touches_word(name)
  }
}

test "whatever is before a capture, a pattern is refused just if it can't find its own spelling" {
  token = each("a", "1", "é", "a_", "a-", "a′", "$", "do", "end", "+", "(", `"a"`)
  expect_found_or_refused("{each("", "x ", "+")}{token}{each(gaps)}", ";")
}

test "a part's marks make no difference to whether a capture touches a word" {
  syntax = Syntax {
    quotes: [Quote { open: `"`, close: `"` }],
    brackets: [("[", "]"), ("if", "end")],
  }

  capture = "$_{each(Slot.all).kind}"
  before = "{each("a", "é", "end", "+", `"a"`)}{each(gaps)}"
  marked = each("{before}$({capture} ;$)?", "x $({before}$)+$($({capture}$)?;$)*")
  expect refusal(marked, syntax, choices) == refusal("{before}{capture} ;", syntax, choices)
}

// A letter straight after a capture would be part of its name or its kind.
test "whatever is after a capture, a pattern is refused just if it can't find its own spelling" {
  token = each("-a", "′", "$a", "+", ")", `"a"`, " a", " end")
  expect_found_or_refused(";", "{each(gaps)}{token}{each("", " x", "+")}")
}

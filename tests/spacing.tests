// A pattern is written as the source would be, so it has to find a source that's spaced as it is.
import islands { Choice, Quote, Syntax }
import ./helpers { extract, refusal, texts_of }

const choices: List<Choice> = [
  Choice { name: "mixed", tokens: ["+", "w"] },
  Choice { name: "wordless", tokens: ["+", "[", `"w"`] },
  Choice { name: "block", tokens: ["[", "if"] },
]

// Each kind of capture, and a token that it takes, which is a word if it takes any.
table Slot | kind: Str   | filling: Str | may_be_named: Bool {
  hole     | ""          | "w"          | true
  word     | ":word"     | "w"          | true
  string   | ":string"   | `"w"`        | true
  mixed    | ":mixed"    | "w"          | true
  wordless | ":wordless" | `"w"`        | false
  block    | ":block"    | "if"         | false
}

const gaps: List<Text> = ["", " ", "\u{a0}", "\u{200b}"]

fn matches_all_of(pattern: Str, source: Str, syntax: Syntax) -> Bool {
  texts_of(extract(pattern, source, syntax, choices).matches, source).has(source)
}

// Tries every kind of capture between two texts.
fn expect_found_or_refused(before: Str, after: Str) {
  syntax = Syntax {
    quotes: [Quote { open: `"`, close: `"` }],
    brackets: [("(", ")"), ("[", "]"), ("do", "end"), ("if", "end")],
    word_chars: each("", "_", "_-$′"),
  }

  slot = each(Slot.all)
  name = if slot.may_be_named { each("name", "_") } else { "_" }
  (left, right) = (before.replace("$", "$$"), after.replace("$", "$$"))
  pattern = "{left}${name}{slot.kind}{right}"
  source = "{before}{slot.filling}{after}"

  // With spaces around the capture, the pattern shows whether whole tokens can match the source.
  if matches_all_of("{left} ${name}{slot.kind} {right}", source, syntax) {
    expect matches_all_of(pattern, source, syntax)
  } else {
    expect refusal(pattern, syntax, choices) == :touches_word(name)
  }
}

test "whatever is before a capture, a pattern is refused just if it can't find its own spelling" {
  token = each("a", "1", "é", "a_", "a-", "a′", "$", "do", "end", "+", "(", `"a"`)
  expect_found_or_refused("{each("", "x ", "+")}{token}{each(gaps)}", ";")
}

test "a part's marks make no difference to whether a capture touches a word" {
  syntax = Syntax {
    quotes: [Quote { open: `"`, close: `"` }],
    brackets: [("[", "]"), ("if", "end")],
  }

  capture = "$_{each(Slot.all).kind}"
  before = "{each("a", "é", "end", "+", `"a"`)}{each(gaps)}"
  marked = each("{before}$({capture} ;$)?", "x $({before}$)+$($({capture}$)?;$)*")
  expect refusal(marked, syntax, choices) == refusal("{before}{capture} ;", syntax, choices)
}

// A letter straight after a capture would be part of its name or its kind.
test "whatever is after a capture, a pattern is refused just if it can't find its own spelling" {
  token = each("-a", "′", "$a", "+", ")", `"a"`, " a", " end")
  expect_found_or_refused(";", "{each(gaps)}{token}{each("", " x", "+")}")
}

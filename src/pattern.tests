import ./lexer { Kind }
import ./syntax { Quote, Syntax }
import ./wanted { Literal }

const script = Syntax { comments: [:line("#")], quotes: [Quote { open: `"`, close: `"` }] }

fn steps_of(pattern: Str, choices: [Choice] = []) -> List<Step> {
  parts = parse(pattern, Lexer(script), choices)
  copy parts[parts.size - 1].steps
}

fn exactly(kind: Kind, text: Str) -> Wanted { :one_of([Literal { kind, text }]) }

test "a hole waits for the token after it" {
  expect steps_of("def $name:word $rest: $_ $_:string") == [
    Step { action: :token(exactly(:word, "def")) },
    Step { action: :token(:word), name: "name" },
    Step { action: :hole([exactly(:symbol, ":")]), name: "rest" },
    Step { action: :token(exactly(:symbol, ":")) },
    Step { action: :hole([:string]) },
    Step { action: :token(:string) },
  ]
}

test "two dollar signs stand for one, even in a string" {
  expect steps_of(`$$$name:word "$$5"`) == [
    Step { action: :token(exactly(:symbol, "$")) },
    Step { action: :token(:word), name: "name" },
    Step { action: :token(exactly(:string, `"$5"`)) },
  ]
}

test "a pattern that can't mean what it says is refused" {
  expect steps_of(each("", " ")) fails PatternProblem.empty
  expect steps_of("$a;") fails PatternProblem.starts_with_hole
  expect steps_of(each("f $a", "f $a $b;")) fails PatternProblem.hole_without_end("a")
  expect steps_of(each("f $", "f $ a")) fails PatternProblem.missing_name
  expect steps_of("$a:word($a)") fails PatternProblem.repeated_name("a")
  expect steps_of("f $a:wrod") fails PatternProblem.unknown_kind("wrod")
  expect steps_of("#include $a:string") fails PatternProblem.has_comment
  expect steps_of(each(`f("$a")`, `f "`)) fails PatternProblem.unclosed_string
}

test "the first capture that touches a word is named, unless there's another problem" {
  expect steps_of("a $b:word, c$d:word, e$f;") fails PatternProblem.touches_word("d")
  expect steps_of("f$a") fails PatternProblem.hole_without_end("a")
  expect steps_of("f$a, $a;") fails PatternProblem.repeated_name("a")
  expect steps_of("f$a, $b:wrod") fails PatternProblem.unknown_kind("wrod")
}

test "captures may touch each other, an operator, and a bracket that's not a word" {
  lexer = Lexer(Syntax { brackets: [("#if", "#endif")], operators: ["mod"] })
  before = each("$a:word", "f $a", "mod", "#if")
  expect parse("{before}$b:word", lexer, []) == parse("{before} $b:word", lexer, [])
}

test "a choice has its own name, and is made of single tokens" {
  sign = Choice { name: "sign", tokens: ["+", "-"] }
  expect steps_of("$a:sign", [sign, sign]) fails PatternProblem.invalid_choice("sign")
  expect steps_of("$a:word", [Choice { ..sign, name: "word" }]) fails PatternProblem.invalid_choice(
    "word"
  )
  expect steps_of("$a:sign", [Choice { ..sign, tokens: [] }]) fails PatternProblem.invalid_choice(
    "sign"
  )
  expect steps_of("$a:sign", [
    Choice { ..sign, tokens: [each("", "+-")] },
  ]) fails PatternProblem.invalid_choice("sign")
}

test "a choice with a bracket can't be captured" {
  ending = Choice { name: "ending", tokens: [",", ")"] }
  expect steps_of("f($a:ending", [ending]) fails PatternProblem.captures_bracket("a")
}

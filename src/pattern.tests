import ./syntax { Quote, Syntax }

const script = Syntax { comments: [:line("#")], quotes: [Quote { open: `"`, close: `"` }] }

fn steps_of(pattern: Str) -> List<Step> { parse(pattern, Lexer(script)) }
fn exactly(kind: Kind, text: Str) -> Wanted { :literal(Literal { kind, text }) }

test "a hole waits for the token after it" {
  expect steps_of("def $name:word $rest: $_ $_:string") == [
    Step { wanted: exactly(:word, "def") },
    Step { wanted: :word, name: "name" },
    Step { wanted: exactly(:symbol, ":"), is_hole: true, name: "rest" },
    Step { wanted: exactly(:symbol, ":") },
    Step { wanted: :string, is_hole: true },
    Step { wanted: :string },
  ]
}

test "two dollar signs stand for one, even in a string" {
  expect steps_of(`$$$name:word "$$5"`) == [
    Step { wanted: exactly(:symbol, "$") },
    Step { wanted: :word, name: "name" },
    Step { wanted: exactly(:string, `"$5"`) },
  ]
}

test "a pattern that can't mean what it says is refused" {
  expect steps_of(each("", " ")) fails PatternProblem.empty
  expect steps_of("$a;") fails PatternProblem.starts_with_hole
  expect steps_of(each("f $a", "f $a $b;")) fails PatternProblem.hole_without_end("a")
  expect steps_of(each("f $", "f $ a")) fails PatternProblem.missing_name
  expect steps_of("$a:word($a)") fails PatternProblem.repeated_name("a")
  expect steps_of("f $a:wrod") fails PatternProblem.unknown_kind("wrod")
  expect steps_of("#include $a:string") fails PatternProblem.has_comment
  expect steps_of(each(`f("$a")`, `f "`)) fails PatternProblem.unclosed_string
}

import ./lexer { Lexer }
import ./syntax { Syntax }
import ./wanted { Literal }

// Returns what a hole swallows on its way to a semicolon or a comma. Each character has to be a
// token.
fn swallowed(source: Str) -> Str {
  outline = Outline(Lexer(Syntax {}).scan(source).tokens)
  stops: List<Wanted> = [";", ","].map(text => Wanted.one_of([Literal { kind: :symbol, text }]))
  source[..outline.hole_ends(stops, source)[0]]
}

test "a hole stops at the first expected token outside its brackets" {
  expect swallowed("a+b;c;") == "a+b"
  expect swallowed("a(;[;])[];b") == "a(;[;])[]"
  expect swallowed(each(";a", "")) == ""
  expect swallowed("a(;)") == "a(;)"
}

test "a hole stops at whichever expected token comes first" {
  expect swallowed(each("a(,;),b;", "a(,;);b,")) == "a(,;)"
}

test "a hole stops at a bracket that it can't balance" {
  expect swallowed(each("a);", "a(;", "a(];", "a([)];", "a([);", "a(]);")) == "a"
}

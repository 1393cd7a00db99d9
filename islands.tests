import ./tests/helpers {
  c_like, call, extract, grammar_for, grammar_for_all, matched, matched_texts, refusal, texts_of,
}

fn outer_captures(text: Str, source: Str) -> List<Text> {
  captures = extract(text, source).matches.flat_map(found => found.captures)
  captures.map(capture => "{capture.name}={capture.span.text_in(source)}")
}

// Shows each near miss as the text that fitted, the reason and the obstacle.
fn shown_misses(misses: [NearMiss], source: Str) -> List<Text> {
  misses.map(miss => "{miss.span.text_in(source)}|{miss.reason}|{miss.obstacle.text_in(source)}")
}

fn missed_texts(text: Str, source: Str) -> List<Text> {
  shown_misses(extract(text, source).near_misses, source)
}

test "a heading is found among text that no pattern describes" {
  source = `@@ ) fn area(size: (u8, u8)) -> [u8; 2] { ?`
  [heading] = extract(`fn $name:word($parameters) $result {`, source).matches else panic("one")
  expect heading.span == Span { start: 5, end: 41 }
  expect heading.capture("name").text_in(source) == "area"
  expect heading.capture("parameters").text_in(source) == "size: (u8, u8)"
  expect heading.capture("result").text_in(source) == "-> [u8; 2]"
}

test "nothing is found in a comment or a string" {
  expect matched_texts(call, "/* a(1) */ \"b(2)\" c(3) // d(4)") == ["c(3)"]
}

test "a longer word doesn't close a comment or a string" {
  ruby = Syntax {
    comments: [:block("=begin", "\n=end")],
    quotes: [Quote { open: "<<SQL", close: "\nSQL", reach: :many_lines }],
  }

  expect matched_texts(call, "=begin\n=ending\nold(1)\n=end\nnew(2)", ruby) == ["new(2)"]
  expect matched_texts(call, "<<SQL\nSQL_MODE count(1)\nSQL\nnew(2)", ruby) == ["new(2)"]

  algol = Syntax { comments: [:block("co", "co")] }
  expect matched_texts(call, "co {each("compute", "disco")} old(1) co new(2)", algol) == ["new(2)"]
}

test "a longer word doesn't open a comment inside another" {
  syntax = Syntax { comments: [:nested("comment", "endcomment")] }
  expect matched_texts(call, "comment uncommented endcomment new(2)", syntax) == ["new(2)"]
}

test "in a nested comment, the longer of its opener and its closer wins" {
  (opener, closer, source, start) = each(
    ("#+", "#", "#+ #+ x # f(1) # g(2)", 17),
    ("#+", "#+#", "#+ #+ x #+# f(1) #+# g(2)", 21),
    ("%", "%", "% f(1) % g(2)", 9),
    (":::comment", ":::", ":::comment :::comment x ::: f(1) ::: g(2)", 37),
    (":::comment", ":::", ":::comment x :::commentary f(1)", 27),
  )

  syntax = Syntax { comments: [:nested(opener, closer)] }
  expect matched(call, source, syntax) == [(start, start + 4)]
}

test "an opener that begins with its closer needs a closer of its own" {
  found = extract(call, "#+ #+ x # f(1)", Syntax { comments: [:nested("#+", "#")] })
  expect found.matches.is_empty() and found.near_misses.is_empty()
  expect found.unclosed == [Span { start: 0, end: 14 }]
}

test "a string's closer may begin with its escape" {
  latex = Syntax { quotes: [Quote { open: `\(`, close: `\)` }] }
  expect matched_texts(call, `\( a(1) \\) b(2) \) c(3)`, latex) == ["c(3)"]
}

test "a string's closer can't be its escape" {
  sql = Syntax { quotes: [Quote { open: "'", close: "'", escape: :prefix('\'') }] }
  expect Grammar(sql, []) fails SyntaxError.ambiguous_delimiter("'")
}

test "brackets and expected tokens don't count in a comment or a string" {
  expect outer_captures("f($a, $b)", `f(",)" /* ,( */ x, "(")`) == [`a=",)" /* ,( */ x`, `b="("`]
}

test "a capture leaves out the spaces and comments around it" {
  expect outer_captures("f($a)", "f /* 1 */ (\n  x // 2\n)") == ["a=x"]
  expect extract("f($a)", "f( /**/ )").matches[0].capture("a") == Span { start: 2, end: 2 }
}

test "a capture's name may have letters beyond ASCII" {
  expect outer_captures("f($größe)", "f(1) f(2 öße)") == ["größe=1", "größe=2 öße"]
  expect outer_captures("def $année:word(", "def f(") == ["année=f"]
}

test "a pattern matches only whole tokens" {
  expect matched_texts("f($_)", "if(1) fn(2) f(3)") == ["f(3)"]
  expect outer_captures("let $a = $b;", "let x == y = z;") == ["a=x == y", "b=z"]
}

const translation = "tr($a:string)"

test "a character that can't be seen doesn't hide an island" {
  (source, start, end) = each(
    ("\u{200b}tr(\"a\")", 3, 10),
    ("tr\u{200e}(\u{2066}\"a\")", 0, 13),
    ("\u{26a0}\u{fe0f}tr(\"a\")", 6, 13),
  )

  extraction = extract(translation, source)
  expect extraction.matches.map(found => found.span) == [Span { start, end }]
  expect extraction.matches[0].capture("a") == Span { start: end - 4, end: end - 1 }
  expect extraction.near_misses.is_empty()
}

test "a character that can't be seen doesn't keep a comment open" {
  syntax = Syntax { ..c_like, comments: [:block("comment", "end")] }
  expect matched_texts("f($a)", "comment f(1) \u{200f}end f(2)", syntax) == ["f(2)"]
}

test "a joiner or an accent is part of its word" {
  found = extract(translation, "{each("x\u{200c}", "x\u{200d}", "e\u{301}")}tr(\"a\")")
  expect found.matches.is_empty() and found.near_misses.is_empty()
}

test "a string keeps a space that can't be seen" {
  source = "tr(\"a\u{200b}b\")"
  grammar = grammar_for(translation)
  text = grammar.extract(source).matches[0].capture("a")
  expect text == Span { start: 3, end: 10 }
  expect grammar.unquote(text.text_in(source)) == "a\u{200b}b"
}

test "a hole doesn't try a later token when the rest of the pattern fails" {
  expect matched_texts("a $_ , b", "a , c , b").is_empty()
}

test "a hole never holds a bracket without its partner" {
  expect matched_texts("let $a;", each("let (;", "let );", "let (];", "let ([)];")).is_empty()
}

test "a failed attempt doesn't hide an island inside it" {
  expect matched_texts(call, "f(g(1), [h(2))") == ["g(1)", "h(2)"]
  expect matched_texts("a a b", "a a a b") == ["a a b"]
}

test "a string that's never closed isn't captured as one, and is reported" {
  found = extract("say $text:string", "say \"a\nsay \"b\"")
  expect found.matches.map(each => each.span) == [Span { start: 7, end: 14 }]
  expect found.unclosed == [Span { start: 4, end: 6 }]
}

test "a bad pattern's error names its island" {
  error = PatternError { island: "call", problem: :hole_without_end("a") }
  expect Grammar(c_like, [Island { name: "call", pattern: "f($a" }]) fails PatternError {
    island: "call",
    problem: :hole_without_end("a"),
  }

  expect "{error}"
    == "the pattern for 'call' can't be used: the hole $a needs a token after it, to stop at"
}

test "a pattern is refused if a word touches what could capture one" {
  kind = Choice { name: "kind", tokens: ["Name", "+"] }
  expect refusal(each("def test_$name:word(", "def test_$name(")) == :touches_word("name")
  expect refusal("get$_:word(") == :touches_word("_")
  expect refusal("get$k:kind(", choices: [kind]) == :touches_word("k")
  expect refusal("$name:word-mode", Syntax { word_chars: "_-" }) == :touches_word("name")
  expect refusal("do$body end", Syntax { brackets: [("do", "end")] }) == :touches_word("body")

  name = each("name", "_")
  expect "{PatternProblem.touches_word(name)}"
    == "${name} touches a word, but a capture can't match part of a word, "
      + "so put a space there if two tokens are meant"
}

test "a word may touch a string or a choice of symbols, and a symbol may touch anything" {
  (text, source, capture) = each(
    ("u$text:string", `u"x"`, `"x"`),
    ("x$op:sign 1", "x+1", "+"),
    ("$name:word-mode", "c-mode", "c"),
    ("def test_ $name:word(", "def test_ a(", "a"),
  )

  sign = Choice { name: "sign", tokens: ["+", "-"] }
  [found] = extract(text, source, choices: [sign]).matches else panic("one match")
  expect found.span.text_in(source) == source
  expect found.captures[0].span.text_in(source) == capture
}

test "a near miss says how far it got and what stopped it" {
  expect missed_texts("_($text:string)", `_(name) _("a" + b) _("c")`)
    == ["_(|expected a string|name", `_("a"|expected ')'|+`]
  expect missed_texts("let $a;", "let b (];")
    == ["let b|expected ';' before an unbalanced bracket|("]
  expect missed_texts("let $a;", "(let b);") == ["let b|expected ';' before the closing bracket|)"]
  expect missed_texts("let $a;", "let b ") == ["let b|expected ';' before the end of the source|"]
}

test "a missing argument isn't blamed on brackets that balance" {
  found = extract("f($a, $b)", "f(1) f(2]")
  expect found.matches.is_empty()
  [short, broken] = found.near_misses else panic("two near misses")
  expect short.span == Span { start: 0, end: 3 } and short.obstacle == Span { start: 3, end: 4 }
  expect "{short.reason}" == "expected ',' before the closing bracket"
  expect broken.span == Span { start: 5, end: 8 } and broken.obstacle == Span { start: 8, end: 9 }
  expect "{broken.reason}" == "expected ',' before an unbalanced bracket"
}

test "a closer has its own opener only if the text between them is balanced" {
  expect missed_texts("let $a;", "] ([] let b)")
    == ["let b|expected ';' before the closing bracket|)"]
  expect missed_texts("let $a;", each("let b);", "/* ( */ let b)", "(] let b)"))
    == ["let b|expected ';' before an unbalanced bracket|)"]
}

test "an attempt isn't a near miss until a spelled-out token has fitted" {
  grammar = grammar_for_all([call, "$a:word $b:string", "$a:word $b;"])
  expect grammar.extract("just some words").near_misses.is_empty()
  expect missed_texts(call, "just f(") == ["f(|expected ')' before the end of the source|"]
}

test "near misses of different islands are in the source's order" {
  source = "b a."
  misses = grammar_for_all(["a;", "b;"]).extract(source).near_misses
  expect shown_misses(misses, source) == ["b|expected ';'|a", "a|expected ';'|."]
}

test "nested matches form a tree" {
  source = "a(b(c()), d())e()"
  matches = extract(call, source).matches
  expect matched_texts(call, source) == ["a(b(c()), d())", "b(c())", "c()", "d()", "e()"]
  expect matches.map(found => found.parent) == [none, 0, 1, 0, none]
  expect matches.map(found => found.children) == [[1, 3], [2], [], [], []]
}

test "where two islands start together, the longer or else the first listed is outside" {
  matches = grammar_for_all([call, "f($_)", "f($_);"]).extract("f(1);").matches
  expect matches.map(found => found.island) == ["f($_);", call, "f($_)"]
  expect matches.map(found => found.parent) == [none, 0, 1]
}

test "an island that crosses an earlier match is a near miss, and hides nothing" {
  source = "a b c d e f"
  found = grammar_for_all(["b $_ e", "a $_ c", "d $_ f"]).extract(source)
  expect texts_of(found.matches, source) == ["a b c", "d e f"]
  expect shown_misses(found.near_misses, source)
    == ["b c d e|it starts inside a match and ends outside it|a b c"]
}

test "a choice matches any of its tokens, and a hole stops at the first of them" {
  routine = Choice { name: "routine", tokens: ["fn", "proc"] }
  body = Choice { name: "body", tokens: [`{`, ";"] }
  source = `proc a(); fn b() -> [u8; 2] {} fn c()`
  heading = "$keyword:routine $name:word($_) $result $_:body"
  found = extract(heading, source, choices: [routine, body])
  expect found.matches.map(each => each.capture("keyword").text_in(source)) == ["proc", "fn"]
  expect found.matches.map(each => each.capture("result").text_in(source)) == ["", "-> [u8; 2]"]
  expect found.near_misses.map(miss => miss.reason) == [:end_of_source(`'{' or ';'`)]
}

// Gives the reasons for the near misses of a pattern whose choice is m0, m1 and so on.
fn reasons_with_choice(size: Size, text: Str, source: Str) -> List<Text> {
  method = Choice { name: "method", tokens: List.filled_by(size, index => "m{index}") }
  extract(text, source, choices: [method]).near_misses.map(miss => "{miss.reason}")
}

test "a near miss doesn't list all of a long choice" {
  expect reasons_with_choice(300, ".$name:method(", "order.total")
    == ["expected 'm0' or 'm1' or 'm2' or 'm3' or one of 296 others"]
  expect reasons_with_choice(5, ".$name:method(", "order.total")
    == ["expected 'm0' or 'm1' or 'm2' or 'm3' or 'm4'"]
}

type ChoiceSize = Int where 1 <= it <= 2000

test "a near miss's reason is short, however long its choice is" (size: ChoiceSize) {
  text = each(".$_:method", ". $_ $_:method")
  source = each(". x", ". )", "(. )", ".")
  [reason] = reasons_with_choice(size, text, source) else panic("one near miss")
  expect reason.starts_with("expected 'm0'") and reason.size <= 100
}

test "a string's own quotes can be taken off" {
  quotes = [Quote { open: "'", close: "'" }, Quote { open: "'''", close: "'''" }]
  grammar = Grammar(Syntax { quotes }, [])
  expect grammar.unquote(`'a\'b'`) == `a\'b`
  expect grammar.unquote("''") == ""
  expect grammar.unquote("'''a'b'''") == "a'b"
  expect grammar.unquote(each("", "a", "'", `'a\'`, "'a' 'b'")) is none
}

test "what extraction reads as a comment isn't unquoted as a string" {
  quotes = [Quote { open: "'", close: "'", escape: :doubled }]
  grammar = Grammar(Syntax { comments: [:block("'''", "'''")], quotes }, [])
  expect grammar.unquote("'''a'''") is none
  expect grammar.unquote("'a'''") == "a''"
}

test "an offset has a line number, however lines end" {
  numbers = Lines("a\nb\r\nc\rd")
  expect List.filled_by(9, offset => numbers.number_at(offset)) == [1, 1, 2, 2, 2, 3, 3, 4, 4]
}

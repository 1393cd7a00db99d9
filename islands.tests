import ./tests/helpers {
  c_like, call, extract, grammar_for_all, matched_texts, outer_captures, texts_of,
}

// Shows each near miss as the text that fitted, the reason and the obstacle.
fn shown_misses(misses: [NearMiss], source: Str) -> List<Text> {
  misses.map(miss => "{miss.span.text_in(source)}|{miss.reason}|{miss.obstacle.text_in(source)}")
}

fn missed_texts(text: Str, source: Str) -> List<Text> {
  shown_misses(extract(text, source).near_misses, source)
}

test "a heading is found among text that no pattern describes" {
  source = `@@ ) fn area(size: (u8, u8)) -> [u8; 2] { ?`
  [heading] = extract(`fn $name:word($parameters) $result {`, source).matches else panic("one")
  expect heading.span == Span { start: 5, end: 41 }
  expect heading.capture("name").text_in(source) == "area"
  expect heading.capture("parameters").text_in(source) == "size: (u8, u8)"
  expect heading.capture("result").text_in(source) == "-> [u8; 2]"
}

test "a string's closer may begin with its escape" {
  latex = Syntax { quotes: [Quote { open: `\(`, close: `\)` }] }
  expect matched_texts(call, `\( a(1) \\) b(2) \) c(3)`, latex) == ["c(3)"]
}

test "a string's closer can't be its escape" {
  sql = Syntax { quotes: [Quote { open: "'", close: "'", escape: :prefix('\'') }] }
  expect Grammar(sql, []) fails SyntaxError.ambiguous_delimiter("'")
}

test "a pattern matches only whole tokens" {
  expect matched_texts("f($_)", "if(1) fn(2) f(3)") == ["f(3)"]
  expect outer_captures("let $a = $b;", "let x == y = z;") == ["a=x == y", "b=z"]
}

test "a hole doesn't try a later token when the rest of the pattern fails" {
  expect matched_texts("a $_ , b", "a , c , b").is_empty()
}

test "a hole never holds a bracket without its partner" {
  expect matched_texts("let $a;", each("let (;", "let );", "let (];", "let ([)];")).is_empty()
}

test "a failed attempt doesn't hide an island inside it" {
  expect matched_texts(call, "f(g(1), [h(2))") == ["g(1)", "h(2)"]
  expect matched_texts("a a b", "a a a b") == ["a a b"]
}

test "a string that's never closed isn't captured as one, and is reported" {
  found = extract("say $text:string", "say \"a\nsay \"b\"")
  expect found.matches.map(each => each.span) == [Span { start: 7, end: 14 }]
  expect found.unclosed == [Span { start: 4, end: 6 }]
}

test "a bad pattern's error names its island" {
  error = PatternError { island: "call", problem: :hole_without_end("a") }
  expect Grammar(c_like, [Island { name: "call", pattern: "f($a" }]) fails PatternError {
    island: "call",
    problem: :hole_without_end("a"),
  }

  expect "{error}"
    == "the pattern for 'call' can't be used: the hole $a needs a token after it, to stop at"
}

test "a bad pattern's error says what's wrong with it" {
  (text, reason) = each(
    ("$a;", "it starts with a hole, so nothing says where an island begins"),
    ("$a:word($a)", "it captures $a twice"),
    ("f $a:wrod", "no kind of token is called 'wrod'"),
    (
      "colo$(u$)?r",
      "'colo' touches 'u', but a part can't be part of a word, "
        + "so put a space there if two tokens are meant",
    ),
  )

  var message = ""
  _ = Grammar(c_like, [Island { name: "x", pattern: text }]) catch error { message = "{error}" }
  expect message == "the pattern for 'x' can't be used: {reason}"
}

test "islands may share a name" {
  forms = ["def $n:word", "async def $n:word"].map(text => Island { name: "def", pattern: text })
  found = Grammar(c_like, forms).extract("async def f def 1 def ;")
  expect found.matches.map(each => (each.island, each.span.start, each.span.end))
    == [("def", 0, 11), ("def", 6, 11), ("def", 12, 17)]
  expect found.matches.map(each => each.children) == [[1], [], []]
  [miss] = found.near_misses else panic("one near miss")
  expect miss.span == Span { start: 18, end: 21 } and miss.obstacle == Span { start: 22, end: 23 }
  expect "{miss.reason}" == "expected a word" and found.unclosed.is_empty()
}

test "a near miss says how far it got and what stopped it" {
  expect missed_texts("_($text:string)", `_(name) _("a" + b) _("c")`)
    == ["_(|expected a string|name", `_("a"|expected ')'|+`]
  expect missed_texts("let $a;", "let b (];")
    == ["let b|expected ';' before an unbalanced bracket|("]
  expect missed_texts("let $a;", "(let b);") == ["let b|expected ';' before the closing bracket|)"]
  expect missed_texts("let $a;", "let b ") == ["let b|expected ';' before the end of the source|"]
}

test "each of README.md's near misses has its reason" {
  reasons = ["f;", "f(1", "f(1)", "f(1]"].flat_map(
    source => extract("f($a, $b)", source).near_misses.map(miss => "{miss.reason.name}")
  )
  expect reasons == ["wrong_token", "end_of_source", "closing_bracket", "unbalanced_bracket"]
}

test "a missing argument isn't blamed on brackets that balance" {
  found = extract("f($a, $b)", "f(1) f(2]")
  expect found.matches.is_empty()
  [short, broken] = found.near_misses else panic("two near misses")
  expect short.span == Span { start: 0, end: 3 } and short.obstacle == Span { start: 3, end: 4 }
  expect "{short.reason}" == "expected ',' before the closing bracket"
  expect broken.span == Span { start: 5, end: 8 } and broken.obstacle == Span { start: 8, end: 9 }
  expect "{broken.reason}" == "expected ',' before an unbalanced bracket"
}

test "a closer has its own opener only if the text between them is balanced" {
  expect missed_texts("let $a;", "] ([] let b)")
    == ["let b|expected ';' before the closing bracket|)"]
  expect missed_texts("let $a;", each("let b);", "/* ( */ let b)", "(] let b)"))
    == ["let b|expected ';' before an unbalanced bracket|)"]
}

test "an attempt isn't a near miss until a spelled-out token has fitted" {
  grammar = grammar_for_all([call, "$a:word $b:string", "$a:word $b;"])
  expect grammar.extract("just some words").near_misses.is_empty()
  expect missed_texts(call, "just f(") == ["f(|expected ')' before the end of the source|"]
}

test "near misses of different islands are in the source's order" {
  source = "b a."
  misses = grammar_for_all(["a;", "b;"]).extract(source).near_misses
  expect shown_misses(misses, source) == ["b|expected ';'|a", "a|expected ';'|."]
}

test "nested matches form a tree" {
  source = "a(b(c()), d())e()"
  matches = extract(call, source).matches
  expect matched_texts(call, source) == ["a(b(c()), d())", "b(c())", "c()", "d()", "e()"]
  expect matches.map(found => found.parent) == [none, 0, 1, 0, none]
  expect matches.map(found => found.children) == [[1, 3], [2], [], [], []]
}

test "where two islands start together, the longer or else the first listed is outside" {
  matches = grammar_for_all([call, "f($_)", "f($_);"]).extract("f(1);").matches
  expect matches.map(found => found.island) == ["f($_);", call, "f($_)"]
  expect matches.map(found => found.parent) == [none, 0, 1]
}

test "an island that crosses an earlier match is a near miss, and hides nothing" {
  source = "a b c d e f"
  found = grammar_for_all(["b $_ e", "a $_ c", "d $_ f"]).extract(source)
  expect texts_of(found.matches, source) == ["a b c", "d e f"]
  expect shown_misses(found.near_misses, source)
    == ["b c d e|it starts inside a match and ends outside it|a b c"]
}

test "a choice matches any of its tokens, and a hole stops at the first of them" {
  routine = Choice { name: "routine", tokens: ["fn", "proc"] }
  body = Choice { name: "body", tokens: [`{`, ";"] }
  source = `proc a(); fn b() -> [u8; 2] {} fn c()`
  heading = "$keyword:routine $name:word($_) $result $_:body"
  found = extract(heading, source, choices: [routine, body])
  expect found.matches.map(each => each.capture("keyword").text_in(source)) == ["proc", "fn"]
  expect found.matches.map(each => each.capture("result").text_in(source)) == ["", "-> [u8; 2]"]
  expect found.near_misses.map(miss => miss.reason) == [:end_of_source(`'{' or ';'`)]
}

// Gives the reasons for the near misses of a pattern whose choice is m0, m1 and so on.
fn reasons_with_choice(size: Size, text: Str, source: Str) -> List<Text> {
  method = Choice { name: "method", tokens: List.filled_by(size, index => "m{index}") }
  extract(text, source, choices: [method]).near_misses.map(miss => "{miss.reason}")
}

test "a near miss doesn't list all of a long choice" {
  expect reasons_with_choice(300, ".$name:method(", "order.total")
    == ["expected 'm0' or 'm1' or 'm2' or 'm3' or one of 296 others"]
  expect reasons_with_choice(5, ".$name:method(", "order.total")
    == ["expected 'm0' or 'm1' or 'm2' or 'm3' or 'm4'"]
}

type ChoiceSize = Int where 1 <= it <= 2000

test "a near miss's reason is short, however long its choice is" (size: ChoiceSize) {
  text = each(".$_:method", ". $_ $_:method")
  source = each(". x", ". )", "(. )", ".")
  [reason] = reasons_with_choice(size, text, source) else panic("one near miss")
  expect reason.starts_with("expected 'm0'") and reason.size <= 100
}

test "a string's own quotes can be taken off" {
  quotes = [Quote { open: "'", close: "'" }, Quote { open: "'''", close: "'''" }]
  grammar = Grammar(Syntax { quotes }, [])
  expect grammar.unquote(`'a\'b'`) == `a\'b`
  expect grammar.unquote("''") == ""
  expect grammar.unquote("'''a'b'''") == "a'b"
  expect grammar.unquote(each("", "a", "'", `'a\'`, "'a' 'b'")) is none
}

test "what extraction reads as a comment isn't unquoted as a string" {
  quotes = [Quote { open: "'", close: "'", escape: :doubled }]
  grammar = Grammar(Syntax { comments: [:block("'''", "'''")], quotes }, [])
  expect grammar.unquote("'''a'''") is none
  expect grammar.unquote("'a'''") == "a''"
}

test "an offset has a line number, however lines end" {
  numbers = Lines("a\nb\r\nc\rd")
  expect List.filled_by(9, offset => numbers.number_at(offset)) == [1, 1, 2, 2, 2, 3, 3, 4, 4]
}

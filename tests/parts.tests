// Patterns with optional and repeated parts.
import islands { Captured, Choice, Syntax }
import ./helpers { extract, matched, refusal }

const message = "_( $( $( $prefix:word $)? $text:string $)+ $( , $)? )"
const calls: List<Text> = ["f( $( $arg $/ , $)* )", "f($($arg$/,$)*)"]

const heading =
  "def $name:word( $( $param:word $( : $type $)? $( = $default $)? $/ , $)* $( , $)? )"

const imports = "import $( $( $step:word $/ . $)+ $( as $alias:word $)? $/ , $)+"

const choices: List<Choice> = [
  Choice { name: "opener", tokens: ["(", "["] },
  Choice { name: "ending", tokens: [",", ")"] },
  Choice { name: "sign", tokens: ["+", "not"] },
]

// Shows the span, the obstacle and the reason, where there's one near miss and no match.
fn missed(pattern: Str, source: Str) -> Text {
  extraction = extract(pattern, source)
  expect extraction.matches.is_empty()
  [miss] = extraction.near_misses else panic("one near miss")
  "{miss.span.start}-{miss.span.end} {miss.obstacle.start}-{miss.obstacle.end} {miss.reason}"
}

test "an optional part is taken whole or dropped, and the match ends with what it took" {
  expect matched("x $( ( $a:word ) $)?", "x (x (y) z)") == [(0, 1), (3, 8)]
  expect matched("a $( b $)?", "a b b") == [(0, 3)]
  expect matched("a $( b $( c d $)? $)? c", "a b c") == [(0, 5)]
}

test "a repeated part takes as many rounds as fit" {
  expect matched(message, `_("a" /* b */ u"c",)`) == [(0, 20)]
  expect matched(message, `_("a")`) == [(0, 6)]
  expect missed(message, `_("a" x)`) == "0-5 6-7 expected ')'"
  expect matched(each(calls), "f()") == [(0, 3)]
  expect matched(heading, "def f(a, b: M[x, y] = g(1, 2), c=0,)") == [(0, 36)]
  expect matched(imports, "import a.b as c, d\nx = 1") == [(0, 18)]
}

test "a separator goes only between rounds that take a token" {
  expect matched(imports, "import a.*") == [(0, 8)]
  expect missed(each(calls), each("f(1,)", "f(1,,2)")) == "0-3 3-4 expected ')'"
  expect missed(each(calls), "f(,1)") == "0-2 2-3 expected ')'"
}

test "a + part with no round fails as its first round did" {
  expect missed(message, "_()") == "0-2 2-3 expected a string"
  expect missed(message, "_(u)") == "0-3 3-4 expected a string"
  expect missed(imports, "import *") == "0-6 7-8 expected a word"
  expect missed("$w:word $( . $m:word $)+", "a . ;") == "0-3 4-5 expected a word"
  expect missed("f( $( $k : $v $/ , $)+ )", "f(a)")
    == "0-3 3-4 expected ':' before the closing bracket"
}

test "a + part whose first round is empty expected an item" {
  pattern = each(calls).replace("*", "+")
  expect missed(pattern, each("f()", "f(]")) == "0-2 2-3 expected an item"
  expect missed(pattern, "f(") == "0-2 2-2 expected an item before the end of the source"
}

test "an attempt is a near miss if a round that it took has a spelled-out token" {
  expect missed("$w:word $( . $m:word $)* (", "a.b;") == "0-3 3-4 expected '('"
  expect missed("$_:string $( $w:word $/ . $)* (", `"" a.b;`) == "0-6 6-7 expected '('"
  expect matched("$_:string $( $w:word $/ . $)* (", `"" a.;`).is_empty()
}

test "a hole stops at the start of the next round, but at nothing beyond an empty one" {
  expect matched("a $( + - $x $)* ;", "a + - 1 + - 2 ;") == [(0, 15)]
  expect missed("a $( + - $x $)* ;", "a + - 1 + 2 ;") == "0-7 8-9 expected ';'"
  expect matched("a $x $( $( b $)? $)+ ;", "a 1 ; b ;") == [(0, 9)]
  expect matched("a $x $( $( b $)? $/ , $)* ;", "a 1 , 2 ;") == [(0, 9)]
}

test "a part never gives a round back" {
  expect missed("let $( $w:word $)* $last:word ;", "let a b;") == "0-7 7-8 expected a word"
  expect missed("a $( b $)? b ;", "a b ;") == "0-3 4-5 expected 'b'"
}

test "a hole stops at whatever could come next" {
  pattern = "let $name $( : $type $)? $( = $value $)? ;"
  for (source, name) in [
    ("let a;", "a"),
    ("let a[:] = b: c;", "a[:]"),
    ("let a b: c = d;", "a b"),
  ] {
    expect matched(pattern, source) == [(0, source.size)]
    expect extract(pattern, source).matches[0].capture("name").text_in(source) == name
  }
}

test "a dropped round took nothing" {
  expect missed("fn $a $( ( $n:word ) $)? ;", "fn x (1 2);") == "0-4 5-6 expected ';'"
  expect missed("let $( = $value ! $)? ;", "let = 1]") == "0-3 4-5 expected ';'"
  expect matched("$w:word $( . $m:word $){each("?", "*")} (", "a . ;").is_empty()
}

test "a bracket is blamed if a hole that was taken didn't expect it" {
  expect missed(each(calls), "f(1, 2]") == "0-6 6-7 expected ')' before an unbalanced bracket"
  expect missed("f( $a $( , $)? )", "f(1]") == "0-3 3-4 expected ')' before an unbalanced bracket"
  expect missed("f $( = $a $)? ;", "(f =)") == "1-4 4-5 expected ';' before the closing bracket"
  expect missed("f( $( $a $)? )", "f(]") == "0-2 2-3 expected ')'"
}

test "a part that's badly written is refused" {
  expect refusal("$( async $)? def") == :starts_with_part
  expect refusal(each("a $( b", "a $( $( b $)?", "a $x $( b")) == :unclosed_part
  expect refusal(each("a b $)*", "$)? a", "a $x $)? ;")) == :unopened_part
  expect refusal(each("a $( b $)", "a $( b $) ?")) == :missing_repeat
  expect refusal(each("a $( $)*", "a $( $/ , $)*", "a $( b $($)? $)?")) == :empty_part
  expect refusal("a $x:word $( , $x:word $)*") == :repeated_name("x")
  expect matched("a $$( b", "a $( b") == [(0, 6)]
}

test "a separator has to be one spelled-out token at the end of a repeated part" {
  expect refusal(each("a $/ b", "a $( b $/ , $)?", "a $( b $/ , , $)*", "a $( b $/ $s:word $)*"))
    == :invalid_separator
  expect refusal(each("a $( b $/ $)*", "a $( b $/ , $/ ; $)*", "a $( b $/ , $( c $)? $)*"))
    == :invalid_separator
  expect matched("a $( b $/$$$)* $( c $//$)+", "a b$b c/c") == [(0, 9)]
}

test "a hole that could come last or before a hole is refused" {
  pattern = each("a $x $( ; $)?", "a $x $( , $)? $y ;", "a $( , $x $)?", "a $x $( $y , $)? ;")
  expect refusal(pattern) == :hole_may_lack_end("x")
  expect refusal("a $( $x $y , $)* ;") == :hole_without_end("x")
  expect refusal(each("a $( $x $)* ;", "a $( $x $/ , $)+", "a $( $y , $x $)* ;"))
    == :hole_may_lack_end("x")
}

test "a part's marks don't keep a word apart from a word, or from what could capture one" {
  expect refusal("colo$(u$)?r") == :words_touch("colo", "u")
  expect refusal(each("x $(a$)?b", "x $( a$)*$($(b $)+ $)?", "x $( a$/b $)*", "x $( ; $/ a$)+b"))
    == :words_touch("a", "b")
  expect refusal(each("test_$($n:word$)?", "x $( $n:word$)?a", "x $( $n$/and $)* ;", "x $(a$)?$n;"))
    == :touches_word("n")
  expect refusal("colo$(u$)") == :missing_repeat
}

test "elsewhere the marks need no spaces" {
  expect matched(`u$($s:string$/and $)+$(,$)?b`, `u"a"and"b",b`) == [(0, 12)]
  expect matched("a $(b$)*", "a b b") == [(0, 5)]
  expect matched("a$( b $)?$( c$)? d", "a b c d") == [(0, 7)]
  expect matched("=$a:word$($b:word$)?", "=a b") == [(0, 4)]
}

fn texts(captured: Captured, name: Str, source: Str) -> List<Text> {
  captured.named(name).map(span => "{span.text_in(source)}")
}

fn shown(captured: Captured, source: Str) -> Text {
  captured.all().map(capture => "{capture.name}={capture.span.text_in(source)}").join(" ")
}

// Shows all that each match captured.
fn captures(pattern: Str, source: Str) -> List<Text> {
  extraction = extract(pattern, source)
  extraction.matches.map(found => shown(extraction.captured(found), source))
}

// Shows what was captured in each round of the first match's part that has `name`.
fn rounds(pattern: Str, source: Str, name: Str) -> List<Text> {
  extraction = extract(pattern, source)
  extraction.captured(extraction.matches[0]).rounds(name).map(round => shown(round, source))
}

test "a name captures in each round that reaches it" {
  source = `f(g(1, 2), "x,y", f(3))`
  extraction = extract(each(calls), source)
  [outer, inner] = extraction.matches else panic("two matches")
  expect outer.children == [1] and extraction.near_misses.is_empty()
  expect texts(extraction.captured(outer), "arg", source) == ["g(1, 2)", `"x,y"`, "f(3)"]
  expect texts(extraction.captured(inner), "arg", source) == ["3"]
}

test "a name whose part was skipped has no captures" {
  (pattern, source, name) = each((calls[0], "f()", "arg"), (message, `_("a")`, "prefix"))
  extraction = extract(pattern, source)
  expect extraction.captured(extraction.matches[0]).named(name).is_empty()
  expect rounds(calls[0], "f()", "arg").is_empty()
}

test "a dropped round leaves no capture" {
  expect captures("x $( ( $a:word ) $)?", "x (x (y) z)") == ["", "a=y"]
  expect captures("x $( $k:word $( = $v:word ! $)? $/ , $)*", "x a, b = c") == ["k=a k=b"]
}

test "captures stay with their round" {
  expect rounds(message, `_("a" /* b */ u"c",)`, each("prefix", "text"))
    == [`text="a"`, `prefix=u text="c"`]
  expect rounds(heading, "def f(a, b: M[x, y] = g(1, 2), c=0,)", each("param", "type", "default"))
    == ["param=a", "param=b type=M[x, y] default=g(1, 2)", "param=c default=0"]
  expect rounds("a $( $b:word $)* ; $( $c:word $)*", "a 1 ; 2 3", "c") == ["c=2", "c=3"]
}

test "a round has the rounds of the parts inside it" {
  source = "import a.b as c, d\nx = 1"
  expect rounds(imports, source, "step") == ["step=a step=b alias=c", "step=d"]
  extraction = extract(imports, source)
  [first, second] = extraction.captured(extraction.matches[0]).rounds("step") else panic("two")
  expect first.rounds("step").map(round => shown(round, source)) == ["step=a", "step=b"]
  expect first.rounds("alias").size == 1 and second.rounds("alias").is_empty()
}

test "captures outside parts are read as they are without parts" {
  source = "a b c; d"
  extraction = extract("a $x:word $( $y:word $)* ; $z:word", source)
  [found] = extraction.matches else panic("one match")
  expect found.captures.map(capture => capture.name) == ["x", "z"]
  expect found.capture("z").text_in(source) == "d"
  expect shown(extraction.captured(found), source) == "x=b y=c z=d"
  expect captures("a $x:word $y;", source) == ["x=b y=c"]
}

test "an empty hole in a round lies just after the token before it" {
  extraction = extract("a $( $x ; $)*", "a ; ;")
  expect extraction.captured(extraction.matches[0]).named("x").map(span => (span.start, span.end))
    == [(1, 1), (3, 3)]
}

test "extractions can be compared" {
  expect extract(calls[0], "f(1, 22)") == extract(calls[0], "f(1, 22)")
  expect extract(calls[0], "f(1, 22)") != extract(calls[0], "f(11, 2)")
}

// Shows where each capture is, given a pattern that matches all of the source.
fn spans(pattern: Str, source: Str) -> Text {
  expect matched(pattern, source, choices: choices) == [(0, source.size)]
  extraction = extract(pattern, source, choices: choices)
  all = extraction.captured(extraction.matches[0]).all()
  all.map(capture => "{capture.name}={capture.span.start}-{capture.span.end}").join(" ")
}

test "a named part captures from its first token to its last, and is read as outside parts" {
  pattern = "import $<module>( $_:word $/ . $)+"
  (source, end) =
    each(("import os.path", 14), ("import a /* x */ . b /* y */ ;", 20), ("import a.*", 8))

  expect matched(pattern, source) == [(0, end)]
  span = extract(pattern, source).matches[0].capture("module")
  expect span.start == 7 and span.end == end
  expect rounds(pattern, source, "module").is_empty()
  expect missed(pattern, "import ;") == "0-6 7-8 expected a word"
}

test "a named part captures in each round around it, before the names inside it" {
  pattern = "import $( $<module>( $step:word $/ . $)+ $( as $alias:word $)? $/ , $)+"
  source = "import a.b as c, d"
  expect matched(pattern, source) == [(0, source.size)]
  expect captures(pattern, source) == ["module=a.b step=a step=b alias=c module=d step=d"]
  expect rounds(pattern, source, "module")
    == ["module=a.b step=a step=b alias=c", "module=d step=d"]
  expect extract(pattern, source).matches[0].captures.is_empty()
}

test "a named part with no round is empty, just after the token before it" {
  generic = "def $name:word $<generics>( [ $_ ] $)? ("
  expect spans(generic, "def f[T, U](") == "name=4-5 generics=5-11"
  expect spans(generic, "def f (") == "name=4-5 generics=5-5"
  expect spans("a $<n>( b $)*", "a") == "n=1-1"
}

test "a named part has the separators between its rounds, but not one after them" {
  pattern = "f( $<args>( $arg $/ , $)* $( , $)? )"
  expect spans(pattern, "f( 1, g(2, 3), )") == "args=3-13 arg=3-4 arg=6-13"
  expect spans(pattern, "f( )") == "args=2-2"
}

test "an empty named part captures in a round that's taken, but doesn't keep an empty one" {
  pattern = "f( $( $<stars>( * $)* $p:word $/ , $)* )"
  expect spans(pattern, "f(a, **b)") == "stars=2-2 p=2-3 stars=5-7 p=7-8"
  expect rounds(pattern, "f(a, **b)", "stars") == ["stars= p=a", "stars=** p=b"]
  expect spans("a $( $<bs>( b $)* $)* ;", "a ;") == ""
}

test "a part's name is written like any other, in a mark with no spaces" {
  mark = each("$<>(", "$<n> (", "$<n(", "$< n>(", "$<n >(", "$<n:word>(", "$<n>", "$<_>", "$<")
  expect refusal(each("a {mark} b $)*", "a {mark}")) == :invalid_part_name
  expect spans("a $<é_1>(b$)*", "a b b") == "é_1=2-5"
  expect spans("a $<_>( b $)* $<_>( c $)*", "a b c") == ""
  expect spans("a $$<n>( b", "a $<n>( b") == ""
}

test "a part's name is written only once" {
  pattern = each(
    "a $<n>( $n:word $)*",
    "a $n:word $<n>( b $)*",
    "a $<n>( b $)* $n:word",
    "a $<n>( b $)* $<n>( c $)*",
    "a $<n>( $<n>( b $)+ $)?",
  )

  expect refusal(pattern) == :repeated_name("n")
}

test "whatever is refused of a part is refused of a named one" {
  pattern = each(
    "$( a $)+ b",
    "colo$(u$)?r",
    "test_$($x:word$)?",
    "a $( b",
    "a $( b $)",
    "a $( $)*",
    "a $( b $/ , $)?",
    "a $( $x $)* ;",
    "a $x $( ; $)?",
  )

  expect refusal(pattern) is not none
  expect refusal(pattern.replace("$(", "$<n>(")) == refusal(pattern)
}

test "a part that could take unbalanced brackets can't have a name" {
  rest = each(
    "( $)?",
    ") ( $)?",
    "( $x ] $)?",
    "( [ ) ] $)?",
    "b $/ ( $)*",
    "b ) $/ ( $)+",
    "( $( ) $)? $)?",
    "$( ( $)+ ) $)?",
    "$( ( $)? b $( ) $)? $)?",
    "( $( b ) $/ ( $)* $)?",
    "[ $( ) ( $)* ] $)?",
    "$_:opener $x ) $)?",
    "( $x $_:ending $)?",
    "$_:ending $)?",
  )

  named = each("a $<n>( {rest}", "a $( ( $<n>( {rest} ) $)?")
  expect refusal(named, choices: choices) == :unbalanced_part("n")
  expect refusal("a $<_>( {rest}", choices: choices) is none
}

test "a named part's brackets may pair up across the parts inside it" {
  expect spans("a $<n>( [ $_ $( ] [ $_ $)* ] $)?", "a[1][2][3]") == "n=1-10"
  expect spans("a $<n>( ( $( $_ ) $/ ( $)+ $)?", "a(1)(2)") == "n=1-7"
  expect spans("a $<n>( $( ( $_ $/ ) $)+ ) $)?", "a(1)(2)") == "n=1-7"
  expect spans("a $<n>( ( [ $_:sign ] ) $/ , $)+ )", "a([+]),([not]))") == "n=1-14"
  expect refusal("a $<m>( [ $<n>( ] [ $)* ] $)?") == :unbalanced_part("n")
}

test "a named part may have a choice of openers that share a closer" {
  blocks = Syntax { brackets: [("do", "end"), ("if", "end")] }
  start = Choice { name: "start", tokens: ["do", "if"] }
  source = "a do 1 end if 2 end"
  extraction = extract("a $<n>( $_:start $_ end $)+", source, blocks, [start])
  expect extraction.matches[0].capture("n").text_in(source) == "do 1 end if 2 end"
}

test "an empty capture that's before its named part's first token is listed in source order" {
  expect spans("a $<n>( $x ; $)*", "a ; ;") == "x=1-1 n=2-5 x=3-3"
  expect spans("a $<n>( $x ; $)*", "a; ;") == "n=1-4 x=1-1 x=2-2"

  pattern = "f( $<all>( $<one>( $<stars>( * $)* $<marks>( & $)? $p:word $)? $/ , $)* )"
  expect spans(pattern, "f( a)") == "stars=2-2 marks=2-2 all=3-4 one=3-4 p=3-4"
  expect spans(pattern, "f(a)") == "all=2-3 one=2-3 stars=2-2 marks=2-2 p=2-3"
}

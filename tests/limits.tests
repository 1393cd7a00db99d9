// The examples that README.md gives of the package's limits. If one is lifted, change both.
import islands { Choice, Quote, Span, Syntax }
import ./helpers { c_like, call, extract, matched, matched_texts }

const characters = Syntax { quotes: [Quote { open: "'", close: "'", reach: :one_char }] }

test "an opener isn't tied to the start of a line" {
  found = extract(call, "x=begin f(1)", Syntax { comments: [:block("=begin", "\n=end")] })
  expect found.matches.is_empty() and found.unclosed == [Span { start: 1, end: 12 }]
}

test "no comment opens in the middle of a word, but one may open at its front" {
  syntax = Syntax { comments: [:line("--"), :line("__END__")], word_chars: "_-" }
  expect matched_texts(call, "a--b f(1)", syntax) == ["f(1)"]
  expect matched(call, "__END__x f(1)", syntax).is_empty()
}

test "nothing continues a line comment" {
  expect matched_texts(call, "// note \\\nf(1)") == ["f(1)"]
}

test "an operator can take the front of a comment's opener, or of a word" {
  source = "x </* f(1) */ y"
  expect matched("$n:word($a)", source, Syntax { ..c_like, operators: ["</"] }) == [(6, 10)]
  expect matched("$n:word($a)", source).is_empty()

  css = Syntax { operators: ["-"], word_chars: "-" }
  expect matched_texts("$n:word", "-moz-x", css) == ["moz-x"]
}

test "a character's quote can swallow a bracket" {
  expect matched_texts(call, "Put(Character'('a'))", characters) == ["Put(Character'('a')"]
}

test "a soft hyphen and a few other unseen characters are letters" {
  expect matched("f($a)", "{each("\u{ad}", "\u{180e}", "\u{2061}")}f(1)").is_empty()
}

test "a pattern doesn't stop at a line's end" {
  expect matched_texts(call, "a = b\n(c)") == ["b\n(c)"]
}

test "a part's marks can split an operator" {
  syntax = Syntax { ..c_like, operators: ["+="] }
  expect matched("$x:word $( + $)?= $v;", "a += 1; b = 2;", syntax) == [(8, 14)]
}

test "a hole between a character's quotes is accepted, and finds nothing" {
  expect matched("'$c' =>", "'a' =>", characters).is_empty()
  expect matched("$c:string =>", "'a' =>", characters) == [(0, 6)]
}

test "a choice that spells only some of a prefix is accepted" {
  syntax = Syntax { ..c_like, quotes: c_like.quotes + [Quote { open: `r#"`, close: `"#` }] }
  pre = Choice { name: "pre", tokens: ["u", "r"] }
  (pattern, source) = ("$p:pre#$t:string", `r#"x"# u#"y"`)
  expect matched(pattern, source, syntax, [pre]) == [(7, 12)]
  extraction = extract(pattern, source, syntax, [pre])
  expect extraction.matches[0].capture("p") == Span { start: 7, end: 8 }
  expect extraction.matches[0].capture("t") == Span { start: 9, end: 12 }
}

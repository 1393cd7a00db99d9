fn texts(syntax: Syntax, source: Str) -> List<Text> {
  Lexer(syntax).scan(source).map(token => "{token.span.text_in(source)}")
}

fn kinds(syntax: Syntax, source: Str) -> List<Kind> {
  Lexer(syntax).scan(source).map(token => token.kind)
}

test "a source is split into words, brackets and single symbols" {
  expect texts(Syntax {}, " f(a_1)\n\t+= 2") == ["f", "(", "a_1", ")", "+", "=", "2"]
  expect kinds(Syntax {}, "a[+)") == [:word, :opener(1), :symbol, :closer(0)]
  expect texts(Syntax {}, each("", " \r\n")).is_empty()
}

test "the longest delimiter wins" {
  syntax = Syntax { brackets: [("<", ">")], operators: ["->", "<=", "<=>"] }
  expect texts(syntax, "<a->b<=>c<=>>") == ["<", "a", "->", "b", "<=>", "c", "<=>", ">"]
}

test "the caller chooses what else a word may contain" {
  expect texts(Syntax { word_chars: "-?′" }, "is-odd? x′ a_b") == ["is-odd?", "x′", "a", "_", "b"]
}

test "words, spaces and symbols may be in any script" {
  source = "\u{feff}größe\u{a0}変数→«e\u{301}»"
  expect texts(Syntax {}, source) == ["größe", "変数", "→", "«", "e\u{301}", "»"]
}

test "a bracket that's a word isn't found inside a longer one" {
  syntax = Syntax { brackets: [("do", "end"), ("if", "end")] }
  expect kinds(syntax, "do if end") == [:opener(0), :opener(0), :closer(0)]
  expect kinds(syntax, each("done", "undo", "end_", "endé")) == [:word]
}

test "a delimiter that's blank or has two meanings is refused" {
  expect Lexer(Syntax { operators: [each("", " +")] }) fails :blank_delimiter(_)
  expect Lexer(Syntax { brackets: [("|", "|")] }) fails :ambiguous_delimiter("|")
  expect Lexer(Syntax { operators: ["("] }) fails :ambiguous_delimiter("(")
}

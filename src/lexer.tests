import unicode
import ./syntax { Quote }

fn texts(syntax: Syntax, source: Str) -> List<Text> {
  Lexer(syntax).scan(source).tokens.map(token => "{token.span.text_in(source)}")
}

fn kinds(syntax: Syntax, source: Str) -> List<Kind> {
  Lexer(syntax).scan(source).tokens.map(token => token.kind)
}

test "a source is split into words, brackets and single symbols" {
  expect texts(Syntax {}, " f(a_1)\n\t+= 2") == ["f", "(", "a_1", ")", "+", "=", "2"]
  expect kinds(Syntax {}, "a[+)") == [:word, :opener(1), :symbol, :closer(0)]
  expect texts(Syntax {}, each("", " \r\n")).is_empty()
}

test "the longest delimiter wins" {
  syntax = Syntax { brackets: [("<", ">")], operators: ["->", "<=", "<=>"] }
  expect texts(syntax, "<a->b<=>c<=>>") == ["<", "a", "->", "b", "<=>", "c", "<=>", ">"]
}

test "the caller chooses what else a word may contain" {
  expect texts(Syntax { word_chars: "-?′" }, "is-odd? x′ a_b") == ["is-odd?", "x′", "a", "_", "b"]
}

test "words, spaces and symbols may be in any script" {
  source = "\u{feff}größe\u{a0}変数→«e\u{301}»"
  expect texts(Syntax {}, source) == ["größe", "変数", "→", "«", "e\u{301}", "»"]
}

test "a bracket that's a word isn't found inside a longer one" {
  syntax = Syntax { brackets: [("do", "end"), ("if", "end")] }
  expect kinds(syntax, "do if end") == [:opener(0), :opener(0), :closer(0)]
  expect kinds(syntax, each("done", "undo", "end_", "endé")) == [:word]
}

// The claims take the classes of characters from the code, so only tests can check those.
test "each ASCII character is a space, part of a word, or a symbol" {
  char = "{Char(u8(each(0..128)))}"
  in_words = "abcdefghijklmnopqrstuvwxyzABCDEFGHIJKLMNOPQRSTUVWXYZ0123456789_"
  found = texts(Syntax {}, "a{char}b")
  if " \t\n\u{b}\u{c}\r".contains(char) {
    expect found == ["a", "b"]
  } else if in_words.contains(char) {
    expect found == ["a{char}b"]
  } else {
    expect found == ["a", char, "b"]
  }
}

test "only the listed characters are spaces or symbols where Unicode doesn't say so" {
  lexer = Lexer(Syntax {})
  var spaces = List<Int>(), symbols = List<Int>()
  for code in 0x80..=0xffff {
    char = Char.of(u32(code)) else continue
    if char.is_space() or unicode.is_punctuation_or_symbol(char) { continue }
    token_count = lexer.scan("a{char}b").tokens.size
    if token_count == 2 { spaces.push(code) }
    if token_count == 3 { symbols.push(code) }
  }

  expect spaces.map(code => code.hex(4)).join(" ")
    == "061c 200b 200e 200f 202a 202b 202c 202d 202e 2060 2066 2067 2068 2069 feff"
  expect symbols.map(code => code.hex(4)).join(" ") == "20e3 fe0e fe0f"
}

test "only a delimiter that ends in a letter or a digit has to end a word" {
  syntax = Syntax { comments: [:line("%0"), :line("%é"), :line("c«"), :line("%_")] }
  expect texts(syntax, "%01 %éa %0_") == ["%", "01", "%", "éa", "%", "0_"]
  expect texts(syntax, each("%0", "%0+a", "%é a", "c«a", "%_a")).is_empty()
}

test "a delimiter that's blank or has two meanings is refused" {
  expect Lexer(Syntax { operators: [each("", " +")] }) fails :blank_delimiter(_)
  expect Lexer(Syntax { brackets: [("|", "|")] }) fails :ambiguous_delimiter("|")
  expect Lexer(Syntax { operators: ["("] }) fails :ambiguous_delimiter("(")
}

const c_like = Syntax {
  comments: [:line("//"), :block("/*", "*/")],
  quotes: [Quote { open: `"`, close: `"` }, Quote { open: "'", close: "'", reach: :one_char }],
}

fn unclosed(syntax: Syntax, source: Str) -> List<Text> {
  Lexer(syntax).scan(source).unclosed.map(span => "{span.text_in(source)}")
}

test "comments are skipped, whatever they hold" {
  expect texts(c_like, "a // b \" ({each("\n", "\r\n", "\r")}c") == ["a", "c"]
  expect texts(c_like, `a /*/ " /* */ b / c // d`) == ["a", "b", "/", "c"]
}

test "a closer isn't found inside a word" {
  expect unclosed(Syntax { comments: [:block("<", "end")] }, "< bends") == ["< bends"]
  expect unclosed(Syntax { quotes: [Quote { open: "<", close: "end" }] }, "< bends") == ["< bends"]
}

test "a closer's symbols may touch a word, even if words can contain them" {
  expect texts(Syntax { comments: [:block(`{-`, `-}`)], word_chars: "-" }, `{-a-}b`) == ["b"]
}

test "a nested comment counts its openers" {
  syntax = Syntax { comments: [:nested("(*", "*)")] }
  expect texts(syntax, "(a (* b (* c *) d *))") == ["(", "a", ")"]
  expect unclosed(syntax, "a (* b (* c *) d") == ["(* b (* c *) d"]
}

test "a string is one token, whatever it holds" {
  expect texts(c_like, `a "b /* ( \" " "\\" c`) == ["a", `"b /* ( \" "`, `"\\"`, "c"]
  expect kinds(c_like, "\"a\\{each("\n", "\r\n", "é")}b\"") == [:string]
}

test "a closer may be doubled, or have no escape" {
  sql = Syntax { quotes: [Quote { open: "'", close: "'", escape: :doubled }] }
  expect texts(sql, `'it''s' '' '\' a`) == ["'it''s'", "''", `'\'`, "a"]

  raw = Syntax { quotes: [Quote { open: "r«", close: "»", escape: :raw, reach: :many_lines }] }
  expect texts(raw, "r«a\n\\» bar«") == ["r«a\n\\»", "bar", "«"]
}

test "a character's quote may have other uses" {
  expect texts(c_like, "<'a>('b')") == ["<", "'", "a", ">", "(", "'b'", ")"]
  expect kinds(c_like, each(`'"'`, "'('", "'''", "'é'", `'\''`, `'\x41'`)) == [:string]
}

test "what's never closed runs as far as it may, and is reported" {
  source = "a \"b c\nd /* e\nf"
  expect texts(c_like, source) == ["a", `"b c`, "d"]
  expect unclosed(c_like, source) == [`"b c`, "/* e\nf"]
  expect kinds(c_like, each(`"`, `"a\`, `"a\"`)) == [:unclosed_string]
  expect unclosed(c_like, "a // b").is_empty()
}

test "a comment or a quote needs a closer, and an opener of its own" {
  expect Lexer(Syntax { comments: [:block("/*", "")] }) fails :blank_delimiter("")
  expect Lexer(Syntax { quotes: [Quote { open: "'", close: "" }] }) fails :blank_delimiter("")
  expect Lexer(Syntax { ..c_like, comments: [:line("'")] }) fails :ambiguous_delimiter("'")
}

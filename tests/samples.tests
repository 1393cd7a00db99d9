// Builds random sources from pieces, so that a test knows where the tokens, strings and comments
// are without having to lex them.
import islands { Quote, Syntax }
import random

pub const language = Syntax {
  comments: [:line("#"), :block("/*", "*/"), :nested("(*", "*)"), :nested("%+", "%")],
  quotes: [
    Quote { open: `"`, close: `"` },
    Quote { open: "«", close: "»", escape: :doubled, reach: :many_lines },
    Quote { open: `r"`, close: `"`, escape: :raw },
    Quote { open: "[=[", close: "]=]", escape: :raw, reach: :many_lines },
    Quote { open: "'", close: "'", reach: :one_char },
  ],
  brackets: pairs,
  operators,
}

pub const pairs: List<(Text, Text)> = [("(", ")"), ("[", "]"), ("do", "end"), ("if", "end")]
pub const words: List<Text> = ["a", "b", "é", "done"]

// Each begins as a shorter token or a comment does.
const operators: List<Text> = ["==", "===", "(|", "#!"]
const symbols: List<Text> = operators + ["=", `\`, "→"] + emoji_endings

pub const emoji_endings: List<Text> = ["\u{fe0e}", "\u{fe0f}", "\u{20e3}"]

// Some are listed twice so that patterns often fit.
const common_tokens: List<Text> =
  words + ["a", "a", "b", ";", ";", "(", "(", ")", ")", "[", "]", "do", "if", "end"]

const line_breaks: List<Text> = ["\n", "\r\n", "\r"]
const blanks: List<Text> = line_breaks + [" ", " ", "\t", "\u{a0}"] + unseen_spaces

pub const unseen_spaces: List<Text> = ["\u{feff}", "\u{61c}", "\u{200b}", "\u{200e}", "\u{200f}"]
  + ["\u{202a}", "\u{202b}", "\u{202c}", "\u{202d}", "\u{202e}"]
  + ["\u{2060}", "\u{2066}", "\u{2067}", "\u{2068}", "\u{2069}"]

// What would mean something outside a comment or a string.
const decoys: List<Text> = [
  "a",
  "a(b)",
  " ",
  ";",
  "( ",
  "]",
  "é",
  "#",
  "/*",
  "*/",
  "(*",
  "*)",
  `"`,
  "'",
  "«",
  "»",
  `\`,
]

// A kind of comment or string. It may hold its own `extras`, and any decoy that has none of its
// `special` characters.
data Enclosure {
  open: Text,
  close: Text,
  special: Text = "",
  extras: List<Text> = [],
  spans_lines: Bool = false,
}

const line_comment = Enclosure { open: "#", close: "" }

const block_comments: List<Enclosure> = [
  Enclosure { open: "/*", close: "*/", special: "/", extras: [" /* ", "*"], spans_lines: true },
  Enclosure {
    open: "(*",
    close: "*)",
    special: "*",
    extras: ["(* ] *)", "(*(**)a*)"],
    spans_lines: true,
  },
  Enclosure { open: "%+", close: "%", extras: ["%+ ] %", "%+%+%a%"], spans_lines: true },
]

const strings: List<Enclosure> = [
  Enclosure {
    open: `"`,
    close: `"`,
    special: `"\`,
    extras: [`\"`, `\\`, `\é`, "\\\n", "\\\r\n", "\\\ra"],
  },
  Enclosure { open: "«", close: "»", special: "»", extras: ["»»"], spans_lines: true },
  Enclosure { open: `r"`, close: `"`, special: `"` },
  Enclosure { open: "[=[", close: "]=]", extras: ["]= "], spans_lines: true },
]

const characters: List<Text> = ["a", "é", " ", "(", "#", `"`, "'", `\'`, `\\`, `\x41`]

pub type Range = (Int, Int)

// A token. Only a string that's closed has contents.
pub data Piece { text: Text, start: Int, end: Int, contents: Text? }

pub data Sample {
  source: Text = "",
  tokens: List<Piece> = [],
  unclosed: List<Range> = [],

  // Names the kinds of piece that went in, so that a test can tell that it has met them all.
  features: List<Text> = [],

  // Whether anything more would become part of the last comment or string.
  is_finished: Bool = false,
}

fn pick<T: Copy>(edit rng: random.Rng, items: [T]) -> T { items[rng.below(items.size)] }

// Returns a word, a bracket or a symbol.
pub fn random_plain_token(edit rng: random.Rng) -> Text {
  if rng.below(6) == 0 { pick(edit rng, symbols) } else { pick(edit rng, common_tokens) }
}

pub fn random_sample(edit rng: random.Rng) -> Sample {
  var sample = Sample {}
  for _ in 0..rng.below(40) {
    if sample.is_finished { break }
    if rng.below(3) == 0 { sample.source.add(pick(edit rng, blanks)) }
    match rng.below(20) {
      0 => sample.add_line_comment(edit rng)
      1 => sample.add_block_comment(edit rng)
      2 | 3 => sample.add_string(edit rng)
      4 => sample.add_apostrophe(edit rng)
      else => sample.add_token(random_plain_token(edit rng))
    }
  }

  sample
}

// Each text is a plain token, or a string in double quotes.
pub fn sample_of(texts: [Text]) -> Sample {
  var sample = Sample {}
  for text in texts {
    sample.add_token(text, text.strip_prefix(`"`).map(rest => "{rest.trim_suffix(`"`)}"))
  }

  sample
}

fn Enclosure.random_contents(self, edit rng: random.Rng) -> Text {
  var parts = decoys.filter(decoy => not @special.chars.any(char => decoy.contains("{char}")))
  parts += @extras
  if @spans_lines { parts += line_breaks }
  List.filled_by(rng.below(6), _ => pick(edit rng, parts)).join("")
}

fn Sample.add_line_comment(edit self, edit rng: random.Rng) {
  @add_text(line_comment.open + line_comment.random_contents(edit rng))
  @end_line(edit rng, "line comment")
}

fn Sample.add_block_comment(edit self, edit rng: random.Rng) {
  kind = pick(edit rng, block_comments)
  text = kind.open + kind.random_contents(edit rng)
  @add_text(text)
  if rng.below(8) == 0 { return @leave_unclosed(edit rng, text, kind) }
  @source.add(kind.close)
  @features.push("closed {kind.open}")
}

fn Sample.add_string(edit self, edit rng: random.Rng) {
  kind = pick(edit rng, strings)
  contents = kind.random_contents(edit rng)
  text = kind.open + contents
  if rng.below(8) == 0 {
    @add_token(text)
    @leave_unclosed(edit rng, text, kind)
  } else {
    @add_token(text + kind.close, contents)
    @features.push("closed {kind.open}")
  }
}

fn Sample.add_apostrophe(edit self, edit rng: random.Rng) {
  match rng.below(6) {
    0 => {
      @add_token(`'\' a(b)`)
      @leave_unclosed(edit rng, `'\' a(b)`, Enclosure { open: "'", close: "'" })
    }
    1 | 2 => {
      for text in ["'", "a", ";"] { @add_token(text) }
      @features.push("lone '")
    }
    else => {
      character = pick(edit rng, characters)
      @add_token("'{character}'", character)
      @features.push("closed '")
    }
  }
}

// `text` is the comment or string that was just added.
fn Sample.leave_unclosed(edit self, edit rng: random.Rng, text: Str, kind: Enclosure) {
  @unclosed.push((@source.size - text.size, @source.size))
  if not kind.spans_lines { return @end_line(edit rng, "unclosed {kind.open}") }
  @is_finished = true
  @features.push("unclosed {kind.open}")
}

// The last line needs no line break.
fn Sample.end_line(edit self, edit rng: random.Rng, feature: Str) {
  @is_finished = rng.below(8) == 0
  ending = if @is_finished { "" } else { pick(edit rng, line_breaks) }
  @source.add(ending)
  @features.push("{feature} before {ending.percent_encode()}")
}

fn Sample.add_token(edit self, text: Str, take contents: Text? = none) {
  @add_text(text)
  @tokens.push(Piece { text, start: @source.size - text.size, end: @source.size, contents })
  if operators.has(text) { @features.push("operator {text}") }
}

// Adds a space first only if the text would otherwise join the token before it.
fn Sample.add_text(edit self, text: Str) {
  if @tokens.last() is some(last) and last.end == @source.size and would_join(last.text, text) {
    @source.add(" ")
  }

  @source.add(text)
}

fn would_join(token: Str, next: Str) -> Bool {
  (chars, first) = (token.char_list(), next.char_list()[0])
  (is_letter(chars[chars.size - 1]) and is_letter(first))
    or (token is "=" | "==" | "[" and first == '=')
}

fn is_letter(char: Char) -> Bool { char is 'a'..='z' | 'é' }

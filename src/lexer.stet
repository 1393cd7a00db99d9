// Splits a source into tokens, as a Syntax directs.
import unicode
import ./span { Span }
import ./syntax { Syntax, SyntaxError }

// An opener is closed by a closer that has the same number.
pub type Kind = word | symbol | opener(Int) | closer(Int)

pub data Token { kind: Kind, span: Span }

type Delimiter { text: Text, meaning: Kind }

pub type Lexer {
  // For each byte, the delimiters that begin with it, longest first.
  delimiters: List<List<Delimiter>>,
  word_chars: List<Char>,
  ascii_word_chars: AsciiSet,
} where delimiters.size == 256

const ascii_blanks = ascii_set_where(c => c is ' ' | 9..=13)
const byte_order_mark = '\u{feff}'

pub fn Lexer.new(syntax: Syntax) -> Lexer fails SyntaxError {
  var lexer = Lexer {
    delimiters: List.filled_by(256, _ => List<Delimiter>()),
    word_chars: syntax.word_chars.char_list(),
    ascii_word_chars: ascii_set_where(c => is_alphanumeric(Char(c)) or syntax.word_chars.has(c)),
  }

  var closer_numbers = Map<Text, Int>()
  for index, (opener, closer) in syntax.brackets {
    number = closer_numbers.get_or_insert(closer, index)
    lexer.define(opener, :opener(number))
    lexer.define(closer, :closer(number))
  }

  for operator in syntax.operators { lexer.define(operator, :symbol) }
  lexer
}

fn Lexer.define(edit self, text: Str, meaning: Kind) fails SyntaxError {
  check_not_blank(text)
  edit rivals = @delimiters[text[0]]
  if rivals.any(rival => rival.text == text and rival.meaning != meaning) {
    fail :ambiguous_delimiter(text)
  }

  rivals.push(Delimiter { text, meaning })
  rivals.sort_by(rival => -rival.text.size)
}

// White space is skipped before delimiters are looked for, so such a one would never be found.
fn check_not_blank(delimiter: Str) fails SyntaxError {
  if delimiter.is_empty() or is_blank(char_at(delimiter, 0)) { fail :blank_delimiter(delimiter) }
}

pub fn Lexer.scan(self, source: Str) -> List<Token> {
  var tokens = List<Token>(), at = skip_blanks(source, 0)
  while at < source.size {
    (kind, end) = @read_piece(source, at)
    tokens.push(Token { kind, span: Span { start: at, end } })
    at = skip_blanks(source, end)
  }

  tokens
}

// Returns what begins at `start`, and where it ends.
fn Lexer.read_piece(self, source: Str, start: Size) -> (Kind, Size) {
  for delimiter in @delimiters[source[start]] {
    if @is_at(source, start, delimiter.text) {
      return (delimiter.meaning, start + delimiter.text.size)
    }
  }

  end = @word_end(source, start)
  if end > start { (:word, end) } else { (:symbol, start + char_at(source, start).utf8_size()) }
}

// A delimiter such as "end" isn't found at the front of a longer word, such as "ending".
fn Lexer.is_at(self, source: Str, start: Size, delimiter: Str) -> Bool {
  if not source.bytes[start..].starts_with(delimiter) { return false }
  (next, _) = source.bytes.decode_char(start + delimiter.size) else return true
  not (ends_in_alphanumeric(delimiter) and @is_word_char(next))
}

fn Lexer.word_end(self, source: [u8], start: Size) -> Size {
  var at = source.skip(start, @ascii_word_chars)
  while source.decode_char(at) is some((char, size)) and @is_word_char(char) { at += size }
  at
}

fn Lexer.is_word_char(self, char: Char) -> Bool { is_alphanumeric(char) or @word_chars.has(char) }

fn skip_blanks(source: [u8], start: Size) -> Size {
  var at = source.skip(start, ascii_blanks)
  while source.decode_char(at) is some((char, size)) and is_blank(char) { at += size }
  at
}

fn is_blank(char: Char) -> Bool { char.is_space() or char == byte_order_mark }

// Beyond ASCII this takes in accents and joiners too, so that they don't split a word.
fn is_alphanumeric(char: Char) -> Bool {
  if Int(char) < 128 { return char is 'a'..='z' | 'A'..='Z' | '0'..='9' }
  not is_blank(char) and not unicode.is_punctuation_or_symbol(char)
}

fn ends_in_alphanumeric(text: Str) -> Bool {
  var rest = text
  rest.next_back() is some(last) and is_alphanumeric(last)
}

fn char_at(text: [u8], at: Size) -> Char {
  (char, _) = text.decode_char(at) else panic("text is only split between characters")
  char
}

// Splits a source into tokens, as a Syntax directs.
import ./chars { ends_in_alphanumeric, is_alphanumeric, is_blank }
import ./delimiters { Delimiters }
import ./enclosed
import ./span { Span }
import ./syntax { Syntax, SyntaxError }

// An opener is closed by a closer that has the same number.
pub type Kind = word | symbol | string | unclosed_string | opener(Int) | closer(Int)

pub data Token { kind: Kind, span: Span }

pub data Scan {
  tokens: List<Token> = [],
  has_comments: Bool = false,

  // The comments and strings that have no closer.
  unclosed: List<Span> = [],
}

type Piece = token(Kind) | comment | unclosed_comment

pub type Lexer { delimiters: Delimiters, word_chars: List<Char>, ascii_word_chars: AsciiSet }

const ascii_blanks = ascii_set_where(c => c is ' ' | 9..=13)

pub fn Lexer.new(syntax: Syntax) -> Lexer fails SyntaxError {
  Lexer {
    delimiters: Delimiters(syntax),
    word_chars: syntax.word_chars.char_list(),
    ascii_word_chars: ascii_set_where(c => is_alphanumeric(Char(c)) or syntax.word_chars.has(c)),
  }
}

pub fn Lexer.scan(self, source: Str) -> Scan {
  var scan = Scan {}, at = skip_blanks(source, 0)
  while at < source.size {
    (piece, end) = @read_piece(source, at)
    span = Span { start: at, end }
    match piece {
      :token(kind) => scan.tokens.push(Token { kind, span })
      :comment | :unclosed_comment => scan.has_comments = true
    }

    if piece is :token(:unclosed_string) | :unclosed_comment { scan.unclosed.push(span) }
    at = skip_blanks(source, end)
  }

  scan
}

// Returns what begins at `start`, and where it ends.
fn Lexer.read_piece(self, source: Str, start: Size) -> (Piece, Size) {
  for delimiter in @delimiters.by_first_byte[source[start]] {
    if not @is_at(source, start, delimiter.text) { continue }
    after = start + delimiter.text.size
    match delimiter.meaning {
      :token(kind) => return (:token(kind), after)
      :comment(comment) => {
        ending = enclosed.comment_ending(source, after, comment)
        return (if ending.is_closed { :comment } else { :unclosed_comment }, ending.at)
      }
      :quote(quote) => if enclosed.opens_string(source, after, quote) {
        ending = enclosed.string_ending(source, after, quote)
        return (:token(if ending.is_closed { :string } else { :unclosed_string }), ending.at)
      }
    }
  }

  end = @word_end(source, start)
  if end > start { return (:token(:word), end) }
  (:token(:symbol), start + char_at(source, start).utf8_size())
}

// If `text` is exactly one string, returns what's between its quotes.
pub fn Lexer.unquote(self, text: Str) -> Str? {
  from text

  for delimiter in @delimiters.by_first_byte[try text.get(0)] {
    :quote(quote) = delimiter.meaning else continue
    start = quote.open.size
    if @is_at(text, 0, quote.open) and enclosed.opens_string(text, start, quote) {
      ending = enclosed.string_ending(text, start, quote)
      is_whole = ending.is_closed and ending.at == text.size
      return if is_whole { text[start..text.size - quote.close.size] } else { none }
    }
  }

  none
}

// A delimiter such as "end" isn't found at the front of a longer word, such as "ending".
fn Lexer.is_at(self, source: Str, start: Size, delimiter: Str) -> Bool {
  if not source.bytes[start..].starts_with(delimiter) { return false }
  (next, _) = source.bytes.decode_char(start + delimiter.size) else return true
  not (ends_in_alphanumeric(delimiter) and @is_word_char(next))
}

fn Lexer.word_end(self, source: [u8], start: Size) -> Size {
  var at = source.skip(start, @ascii_word_chars)
  while source.decode_char(at) is some((char, size)) and @is_word_char(char) { at += size }
  at
}

fn Lexer.is_word_char(self, char: Char) -> Bool { is_alphanumeric(char) or @word_chars.has(char) }

fn skip_blanks(source: [u8], start: Size) -> Size {
  var at = source.skip(start, ascii_blanks)
  while source.decode_char(at) is some((char, size)) and is_blank(char) { at += size }
  at
}

fn char_at(text: [u8], at: Size) -> Char {
  (char, _) = text.decode_char(at) else panic("text is only split between characters")
  char
}

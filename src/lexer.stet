// Splits a source into tokens, as a Syntax directs.
import unicode
import ./enclosed
import ./span { Span }
import ./syntax { Comment, Quote, Syntax, SyntaxError }

// An opener is closed by a closer that has the same number.
pub type Kind = word | symbol | string | unclosed_string | opener(Int) | closer(Int)

pub data Token { kind: Kind, span: Span }

pub data Scan {
  tokens: List<Token> = [],
  has_comments: Bool = false,

  // The comments and strings that have no closer.
  unclosed: List<Span> = [],
}

type Delimiter { text: Text, meaning: Meaning }
type Meaning = token(Kind) | comment(Comment) | quote(Quote)
type Piece = token(Kind) | comment | unclosed_comment

pub type Lexer {
  // For each byte, the delimiters that begin with it, longest first.
  delimiters: List<List<Delimiter>>,
  word_chars: List<Char>,
  ascii_word_chars: AsciiSet,
} where delimiters.size == 256
  claim every rivals in @delimiters {
    every delimiter in rivals { delimiter.meaning.can_end() }
  }

spec fn Meaning.can_end(self) -> Bool {
  match self {
    :token(_) => true
    :comment(comment) => comment.has_delimiters()
    :quote(quote) => quote.close.size > 0
  }
}

const ascii_blanks = ascii_set_where(c => c is ' ' | 9..=13)
const byte_order_mark = '\u{feff}'

pub fn Lexer.new(syntax: Syntax) -> Lexer fails SyntaxError {
  var lexer = Lexer {
    delimiters: List.filled_by(256, _ => List<Delimiter>()),
    word_chars: syntax.word_chars.char_list(),
    ascii_word_chars: ascii_set_where(c => is_alphanumeric(Char(c)) or syntax.word_chars.has(c)),
  }

  var closer_numbers = Map<Text, Int>()
  for index, (opener, closer) in syntax.brackets {
    number = closer_numbers.get_or_insert(closer, index)
    lexer.define(opener, :token(:opener(number)))
    lexer.define(closer, :token(:closer(number)))
  }

  for operator in syntax.operators { lexer.define(operator, :token(:symbol)) }
  for quote in syntax.quotes {
    check_closer(quote.close)
    lexer.define(quote.open, :quote(quote))
  }

  for comment in syntax.comments {
    match comment {
      :line(opener) => lexer.define(opener, :comment(comment))
      :block(opener, closer) | :nested(opener, closer) => {
        check_closer(closer)
        lexer.define(opener, :comment(comment))
      }
    }
  }

  lexer
}

fn Lexer.define(edit self, text: Str, meaning: Meaning) fails SyntaxError {
  proved require text.is_empty() or meaning.can_end()

  check_not_blank(text)
  edit rivals = @delimiters[text[0]]
  if rivals.any(rival => rival.text == text and rival.meaning != meaning) {
    fail :ambiguous_delimiter(text)
  }

  rivals.push(Delimiter { text, meaning })
  rivals.sort_by(rival => -rival.text.size)
}

// White space is skipped before delimiters are looked for, so such a one would never be found.
fn check_not_blank(delimiter: Str) fails SyntaxError {
  if delimiter.is_empty() or is_blank(char_at(delimiter, 0)) { fail :blank_delimiter(delimiter) }
}

// The closer of a comment or a string may begin with white space, as Ruby's "\n=end" does.
fn check_closer(closer: Str) fails SyntaxError {
  if closer.is_empty() { fail :blank_delimiter(closer) }
}

pub fn Lexer.scan(self, source: Str) -> Scan {
  var scan = Scan {}, at = skip_blanks(source, 0)
  while at < source.size {
    (piece, end) = @read_piece(source, at)
    span = Span { start: at, end }
    match piece {
      :token(kind) => scan.tokens.push(Token { kind, span })
      :comment | :unclosed_comment => scan.has_comments = true
    }

    if piece is :token(:unclosed_string) | :unclosed_comment { scan.unclosed.push(span) }
    at = skip_blanks(source, end)
  }

  scan
}

// Returns what begins at `start`, and where it ends.
fn Lexer.read_piece(self, source: Str, start: Size) -> (Piece, Size) {
  for delimiter in @delimiters[source[start]] {
    if not @is_at(source, start, delimiter.text) { continue }
    after = start + delimiter.text.size
    match delimiter.meaning {
      :token(kind) => return (:token(kind), after)
      :comment(comment) => {
        ending = enclosed.comment_ending(source, after, comment)
        return (if ending.is_closed { :comment } else { :unclosed_comment }, ending.at)
      }
      :quote(quote) => if enclosed.opens_string(source, after, quote) {
        ending = enclosed.string_ending(source, after, quote)
        return (:token(if ending.is_closed { :string } else { :unclosed_string }), ending.at)
      }
    }
  }

  end = @word_end(source, start)
  if end > start { return (:token(:word), end) }
  (:token(:symbol), start + char_at(source, start).utf8_size())
}

// If `text` is exactly one string, returns what's between its quotes.
pub fn Lexer.unquote(self, text: Str) -> Str? {
  from text

  for delimiter in @delimiters[try text.get(0)] {
    :quote(quote) = delimiter.meaning else continue
    start = quote.open.size
    if @is_at(text, 0, quote.open) and enclosed.opens_string(text, start, quote) {
      ending = enclosed.string_ending(text, start, quote)
      is_whole = ending.is_closed and ending.at == text.size
      return if is_whole { text[start..text.size - quote.close.size] } else { none }
    }
  }

  none
}

// A delimiter such as "end" isn't found at the front of a longer word, such as "ending".
fn Lexer.is_at(self, source: Str, start: Size, delimiter: Str) -> Bool {
  if not source.bytes[start..].starts_with(delimiter) { return false }
  (next, _) = source.bytes.decode_char(start + delimiter.size) else return true
  not (ends_in_alphanumeric(delimiter) and @is_word_char(next))
}

fn Lexer.word_end(self, source: [u8], start: Size) -> Size {
  var at = source.skip(start, @ascii_word_chars)
  while source.decode_char(at) is some((char, size)) and @is_word_char(char) { at += size }
  at
}

fn Lexer.is_word_char(self, char: Char) -> Bool { is_alphanumeric(char) or @word_chars.has(char) }

fn skip_blanks(source: [u8], start: Size) -> Size {
  var at = source.skip(start, ascii_blanks)
  while source.decode_char(at) is some((char, size)) and is_blank(char) { at += size }
  at
}

fn is_blank(char: Char) -> Bool { char.is_space() or char == byte_order_mark }

// Beyond ASCII this takes in accents and joiners too, so that they don't split a word.
fn is_alphanumeric(char: Char) -> Bool {
  if Int(char) < 128 { return char is 'a'..='z' | 'A'..='Z' | '0'..='9' }
  not is_blank(char) and not unicode.is_punctuation_or_symbol(char)
}

fn ends_in_alphanumeric(text: Str) -> Bool {
  var rest = text
  rest.next_back() is some(last) and is_alphanumeric(last)
}

fn char_at(text: [u8], at: Size) -> Char {
  (char, _) = text.decode_char(at) else panic("text is only split between characters")
  char
}

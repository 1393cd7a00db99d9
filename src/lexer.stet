// Splits a source into tokens, as a Syntax directs.
import ./chars { ends_in_alphanumeric, has_text_at, is_alphanumeric, is_blank, is_boundary }
import ./delimiters { Delimiter, Delimiters, are_described }
import ./enclosed
import ./span { Span }
import ./syntax { Quote, Syntax, SyntaxError }

part reading

// An opener is closed by a closer that has the same number.
pub type Kind = word | symbol | string | unclosed_string | opener(Int) | closer(Int)

pub data Token { kind: Kind, span: Span }

pub data Scan {
  tokens: List<Token> = [],
  has_comments: Bool = false,

  // The comments and strings that have no closer.
  unclosed: List<Span> = [],
}

// A token or a comment.
pub data Piece { kind: PieceKind, span: Span } where span.start < span.end
pub type PieceKind = token(Kind) | comment | unclosed_comment

pub type Lexer {
  delimiters: Delimiters,
  quotes: List<Quote>,
  word_chars: List<Char>,
  ascii_word_chars: AsciiSet,
}
  claim every byte: u8 { not @ascii_word_chars.has(byte) or @is_word_char(Char(byte)) }

const ascii_blanks = ascii_set_where(c => c is ' ' | 9..=13)

pub fn Lexer.new(syntax: Syntax) -> Lexer fails SyntaxError {
  claim if succeeds { result.follows(syntax) }

  word_chars = syntax.word_chars.char_list()
  ascii_word_chars = ascii_set_where(c => is_alphanumeric(Char(c)) or word_chars.has(Char(c)))
  Lexer { delimiters: Delimiters(syntax), quotes: syntax.quotes, word_chars, ascii_word_chars }
}

pub fn Lexer.scan(self, source: Str) -> Scan {
  claim result.tokens == @tokens(source) and result.unclosed == @unclosed(source)

  var scan = Scan {}, at = skip_blanks(source, 0)
  spec var done: [Piece] = []
  while at < source.size {
    decreases source.size - at
    invariant is_boundary(source, at) and at == blanks_end(source, at)
    invariant done + @pieces(source, at) == @pieces(source, 0)
    invariant scan.tokens == tokens_among(done) and scan.unclosed == unclosed_among(done)

    piece = @read_piece(source, at)
    match piece.kind {
      :token(kind) => scan.tokens.push(Token { kind, span: piece.span })
      :comment | :unclosed_comment => scan.has_comments = true
    }

    if piece.kind is :token(:unclosed_string) | :unclosed_comment { scan.unclosed.push(piece.span) }
    at = skip_blanks(source, piece.span.end)
    spec done = done + [piece]
  }

  scan
}

fn Lexer.read_piece(self, source: Str, start: Size) -> Piece {
  require start < source.size
  proved require is_boundary(source, start)
  claim result.span.start == start
  claim result == @piece_at(source, start)

  if @find_delimiter(source, start) is some(delimiter) {
    return @read_delimited(source, start, delimiter)
  }

  end = @skip_word(source, start)
  if end > start {
    return Piece { kind: :token(:word), span: Span { start, end } }
  }

  // Pieces only ever end between characters, so a whole one starts here.
  proof chars.boundary_starts_char(source, start)
  (_, size) = source.bytes.decode_char(start) else never
  Piece { kind: :token(:symbol), span: Span { start, end: start + size } }
}

fn Lexer.read_delimited(self, source: Str, start: Size, delimiter: Delimiter) -> Piece {
  proved require delimiter.is_usable() and has_text_at(source, start, delimiter.text)
  claim result.span.start == start
  claim result == @piece_begun_by(delimiter, source, start)

  after = start + delimiter.text.size
  match delimiter.meaning {
    :token(kind) => Piece { kind: :token(kind), span: Span { start, end: after } }
    :comment(comment) => {
      ending = enclosed.comment_ending(source, after, comment, @word_chars)
      kind: PieceKind = if ending.is_closed { :comment } else { :unclosed_comment }
      Piece { kind, span: Span { start, end: ending.at } }
    }
    :quote(quote) => {
      ending = enclosed.string_ending(source, after, quote, @word_chars)
      kind: Kind = if ending.is_closed { :string } else { :unclosed_string }
      Piece { kind: :token(kind), span: Span { start, end: ending.at } }
    }
  }
}

fn Lexer.find_delimiter(self, source: Str, start: Size) -> read Delimiter? {
  from self
  require start < source.size
  claim result == @delimiter_at(source, start)

  @delimiters.by_first_byte[source[start]].first_where(each => @is_at(source, start, each))
}

// If `text` is exactly one string, returns what's between its quotes.
pub fn Lexer.unquote(self, text: Str) -> Str? {
  from text
  claim (result is not none) == @is_one_string(text)

  if text.is_empty() { return none }
  delimiter = try @find_delimiter(text, 0)
  :quote(quote) = delimiter.meaning else return none
  start = delimiter.text.size
  ending = enclosed.string_ending(text, start, quote, @word_chars)
  is_whole = ending.is_closed and ending.at == text.size
  if is_whole { text[start..text.size - quote.close.size] } else { none }
}

// Whether a quote's opener starts with `text`, and goes on with some quote's opener or closer.
pub fn Lexer.is_string_prefix(self, text: Str) -> Bool {
  @quotes.any(quote => {
    rest = quote.open.strip_prefix(text) else return false
    @quotes.any(other => rest.starts_with(other.open) or rest.starts_with(other.close))
  })
}

// A delimiter such as "end" isn't found at the front of a longer word, such as "ending".
fn Lexer.is_at(self, source: Str, start: Size, delimiter: Delimiter) -> Bool {
  require start <= source.size
  proved require delimiter.is_usable()
  claim result == @applies(delimiter, source, start)

  if not source.bytes[start..].starts_with(delimiter.text) { return false }
  after = start + delimiter.text.size
  if delimiter.meaning is :quote(quote) and not enclosed.opens_string(source, after, quote) {
    return false
  }

  (next, _) = source.bytes.decode_char(after) else return true
  not (ends_in_alphanumeric(delimiter.text) and @is_word_char(next))
}

fn Lexer.skip_word(self, source: Str, start: Size) -> Size {
  require start <= source.size
  claim result == @word_end(source, start)

  proof word_passes_ascii(self, source, start)
  var at = source.bytes.skip(start, @ascii_word_chars)
  while source.bytes.decode_char(at) is some((char, size)) and @is_word_char(char) { at += size }
  at
}

pub fn Lexer.is_word_char(self, char: Char) -> Bool { chars.is_word_char(char, @word_chars) }

fn skip_blanks(source: Str, start: Size) -> Size {
  require start <= source.size
  claim start <= result <= source.size
  claim result == blanks_end(source, start)

  proof blanks_pass_ascii(source, start)
  var at = source.bytes.skip(start, ascii_blanks)
  while source.bytes.decode_char(at) is some((char, size)) and is_blank(char) { at += size }
  at
}

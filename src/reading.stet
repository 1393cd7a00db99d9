// Defines a source's tokens, comments and strings, which is what the claims mean by those words.
// The lexer is proved to agree with it.
part of lexer

pub spec fn Lexer.follows(self, syntax: Syntax) -> Bool {
  are_described(@delimiters.all, syntax) and @word_chars == syntax.word_chars.char_list()
}

// A string's opening quote isn't inside it, since an island may begin with a whole string.
pub spec fn Lexer.is_in_comment_or_string(self, source: Str, offset: Int) -> Bool {
  any piece in @pieces(source, 0) {
    match piece.kind {
      :comment | :unclosed_comment => piece.span.start <= offset < piece.span.end
      :token(:string | :unclosed_string) => piece.span.start < offset < piece.span.end
      :token(_) => false
    }
  }
}

pub spec fn Lexer.tokens(self, source: Str) -> [Token] {
  opaque

  claim are_tokens_of(result, source)
  claim every token in result { not @is_in_comment_or_string(source, token.span.start) }

  tokens_among(@pieces(source, 0))
}

// Whether the tokens are in order, apart, and each one or more whole characters of the source.
pub spec fn are_tokens_of(tokens: [Token], source: Str) -> Bool {
  (every token in tokens {
    token.span.start < token.span.end and token.span.is_text_of(source)
  })
    and every j in 0..tokens.size {
      every i in 0..j { tokens[i].span.end <= tokens[j].span.start }
    }
}

pub spec fn Lexer.unclosed(self, source: Str) -> [Span] { unclosed_among(@pieces(source, 0)) }

pub spec fn Lexer.is_one_string(self, text: Str) -> Bool {
  if text.is_empty() { return false }
  first = @piece_at(text, 0)
  first.kind is :token(:string) and first.span.end == text.size
}

spec fn are_in_order(pieces: [Piece]) -> Bool {
  every j in 0..pieces.size {
    every i in 0..j { pieces[i].span.end <= pieces[j].span.start }
  }
}

spec fn tokens_among(pieces: [Piece]) -> [Token] {
  claim every token in result {
    any piece in pieces { piece.span == token.span and piece.kind is :token(_) }
  }

  claim if are_in_order(pieces) {
    every j in 0..result.size {
      every i in 0..j { result[i].span.end <= result[j].span.start }
    }
  }

  last = pieces.last() else return []
  earlier = tokens_among(pieces[..pieces.size - 1])
  if last.kind is :token(kind) { earlier + [Token { kind, span: last.span }] } else { earlier }
}

spec fn unclosed_among(pieces: [Piece]) -> [Span] {
  unclosed = pieces.filter(piece => piece.kind is :token(:unclosed_string) | :unclosed_comment)
  unclosed.map(piece => piece.span)
}

// A source is read from left to right, as pieces with nothing but white space between them.
pub spec fn Lexer.pieces(self, source: Str, at: Size) -> [Piece] {
  require is_boundary(source, at)
  decreases source.size - at
  claim every each in result {
    at <= each.span.start < each.span.end and each.span.is_text_of(source)
  }

  claim are_in_order(result)

  start = blanks_end(source, at)
  if start == source.size { return [] }
  piece = @piece_at(source, start)
  [piece] + @pieces(source, piece.span.end)
}

// What doesn't begin with a delimiter is a word, or else a single character.
spec fn Lexer.piece_at(self, source: Str, start: Size) -> Piece {
  opaque

  require start < source.size, is_boundary(source, start)
  claim start == result.span.start < result.span.end and is_boundary(source, result.span.end) by {
    chars.boundary_starts_char(source, start)
  }

  if @delimiter_at(source, start) is some(delimiter) {
    return @piece_begun_by(delimiter, source, start)
  }

  end = @word_end(source, start)
  if end > start {
    return Piece { kind: :token(:word), span: Span { start, end } }
  }

  Piece { kind: :token(:symbol), span: Span { start, end: start + utf8_width(source[start]) } }
}

spec fn Lexer.piece_begun_by(self, delimiter: Delimiter, source: Str, start: Size) -> Piece {
  opaque

  require has_text_at(source, start, delimiter.text)
  claim start == result.span.start < result.span.end and is_boundary(source, result.span.end)

  after = start + delimiter.text.size
  match delimiter.meaning {
    :token(kind) => Piece { kind: :token(kind), span: Span { start, end: after } }
    :comment(comment) => {
      ending = enclosed.comment_end(source, after, comment, @word_chars)
      span = Span { start, end: ending.at }
      Piece { kind: if ending.is_closed { :comment } else { :unclosed_comment }, span }
    }
    :quote(quote) => {
      ending = enclosed.string_end(source, after, after, quote, @word_chars)
      span = Span { start, end: ending.at }
      Piece { kind: :token(if ending.is_closed { :string } else { :unclosed_string }), span }
    }
  }
}

// Of all the delimiters that apply at a place, the longest wins.
spec fn Lexer.delimiter_at(self, source: Str, start: Size) -> Delimiter? {
  opaque

  claim if result is some(found) {
    @delimiters.all.has(found) and @applies(found, source, start)
  }

  claim every each in @delimiters.all {
    if @applies(each, source, start) { result is some(found) and each.text.size <= found.text.size }
  }

  longest(@delimiters.all.filter(each => @applies(each, source, start)))
}

spec fn longest(rivals: [Delimiter]) -> Delimiter? {
  claim if result is some(found) { rivals.has(found) }
  claim every each in rivals { result is some(found) and each.text.size <= found.text.size }

  first = try rivals.first()
  if longest(rivals[1..]) is some(other) and other.text.size > first.text.size {
    other
  } else {
    first
  }
}

spec fn Lexer.applies(self, delimiter: Delimiter, source: Str, start: Size) -> Bool {
  opaque

  claim if result { has_text_at(source, start, delimiter.text) }

  if not has_text_at(source, start, delimiter.text) { return false }
  after = start + delimiter.text.size
  if ends_in_alphanumeric(delimiter.text) and @word_end(source, after) > after { return false }
  if delimiter.meaning is :quote(quote) { enclosed.may_open(source, after, quote) } else { true }
}

spec fn Lexer.word_end(self, source: Str, at: Size) -> Size {
  decreases max(source.size - at, 0)
  claim at <= result
  claim if is_boundary(source, at) { is_boundary(source, result) } by {
    chars.boundary_starts_char(source, at)
  }

  (char, size) = source.bytes.decode_char(at) else return at
  if @is_word_char(char) { @word_end(source, at + size) } else { at }
}

spec fn blanks_end(source: Str, at: Size) -> Size {
  decreases max(source.size - at, 0)
  claim at <= result
  claim if source.bytes.decode_char(result) is some((next, _)) { not is_blank(next) }
  claim if is_boundary(source, at) { is_boundary(source, result) } by {
    chars.boundary_starts_char(source, at)
  }

  (char, size) = source.bytes.decode_char(at) else return at
  if is_blank(char) { blanks_end(source, at + size) } else { at }
}

// These two let the lexer pass over a run of ASCII without decoding it.
proof fn word_passes_ascii(lexer: Lexer, source: Str, at: Size) {
  require at <= source.size
  decreases source.size - at
  claim lexer.word_end(source, at)
    == lexer.word_end(source, source.bytes.skip(at, lexer.ascii_word_chars))

  if at < source.size and lexer.ascii_word_chars.has(source[at]) {
    word_passes_ascii(lexer, source, at + 1)
  }
}

proof fn blanks_pass_ascii(source: Str, at: Size) {
  require at <= source.size
  decreases source.size - at
  claim blanks_end(source, at) == blanks_end(source, source.bytes.skip(at, ascii_blanks))

  if at < source.size and ascii_blanks.has(source[at]) { blanks_pass_ascii(source, at + 1) }
}

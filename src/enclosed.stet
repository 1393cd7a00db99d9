// Finds where a comment or a string ends. Throughout, `start` is the offset just after its opener,
// and `word_chars` is what a word may contain besides letters and digits.
import ./chars { first_char, has_text_at, is_alphanumeric, is_boundary, is_word_char, last_char }
import ./syntax { Comment, Quote }

// `at` is just after the closer. If there's none, it's as far as the comment or string may reach.
pub data Ending { at: Size, is_closed: Bool }

const line_breaks = ascii_set("\r\n")

pub fn comment_ending(source: Str, start: Size, comment: Comment, word_chars: [Char]) -> Ending {
  require start <= source.size
  proved require comment.has_delimiters()
  claim result == comment_end(source, start, comment, word_chars)

  match comment {
    :line(_) => line_ending(source, start)
    :block(_, closer) => block_ending(source, start, closer, word_chars)
    :nested(opener, closer) => nested_ending(source, start, opener, closer, word_chars)
  }
}

fn line_ending(source: Str, start: Size) -> Ending {
  require start <= source.size
  claim result.is_closed and result.at == line_end(source, start)

  Ending { at: start + source.bytes[start..].find_in_or_end(line_breaks), is_closed: true }
}

fn block_ending(source: Str, start: Size, closer: Str, word_chars: [Char]) -> Ending {
  require start <= source.size
  proved require closer.size > 0
  claim result == block_end(source, start, closer, word_chars)

  var at = start
  while find_text(source, at, closer) is some(found) {
    decreases source.size - at

    // Each closer that was passed over was part of a longer word.
    invariant every earlier in start..at { not stands_at(source, earlier, closer, word_chars) }

    if is_at(source, found, closer, word_chars) {
      return Ending { at: found + closer.size, is_closed: true }
    }

    at = found + 1
  }

  Ending { at: source.size, is_closed: false }
}

fn find_text(source: Str, start: Size, text: Str) -> Size? {
  require start <= source.size
  proved require text.size > 0
  claim if result is some(found) { start <= found and has_text_at(source, found, text) }
  claim every at in start..(result else source.size) { not has_text_at(source, at, text) }

  prove every at in start..=source.size {
    has_text_at(source, at, text) == appears_at(source.bytes[start..], text, at - start)
  }

  start + try source.bytes[start..].find_bytes(text)
}

fn nested_ending(source: Str, start: Size, opener: Str, closer: Str, word_chars: [Char]) -> Ending {
  require start <= source.size, opener.size > 0, closer.size > 0
  claim result == nested_end(source, start, opener, closer, word_chars, 1)

  var at = start, depth = 1
  while at < source.size and depth > 0 {
    // Each level takes at least a byte, so the depth can't overflow.
    invariant 0 <= depth <= at + 1 and at <= source.size
    invariant nested_end(source, at, opener, closer, word_chars, depth)
      == nested_end(source, start, opener, closer, word_chars, 1)

    // The closer may be just the front of a longer opener.
    if is_at(source, at, closer, word_chars)
        and not (opener.size > closer.size and is_at(source, at, opener, word_chars)) {
      depth -= 1
      at += closer.size
    } else if is_at(source, at, opener, word_chars) {
      depth += 1
      at += opener.size
    } else {
      at += 1
    }
  }

  Ending { at, is_closed: depth == 0 }
}

pub fn opens_string(source: Str, start: Size, quote: Quote) -> Bool {
  proved require quote.close.size > 0
  claim result == may_open(source, start, quote)

  if quote.reach is not :one_char { return true }
  (first, size) = source.bytes.decode_char(start) else return false
  quote.escape == :prefix(first) or source.bytes[start + size..].starts_with(quote.close)
}

pub fn string_ending(source: Str, start: Size, quote: Quote, word_chars: [Char]) -> Ending {
  require start <= source.size, quote.close.size > 0
  claim result == string_end(source, start, start, quote, word_chars)

  var at = start
  while at < source.size {
    invariant string_end(source, start, at, quote, word_chars)
      == string_end(source, start, start, quote, word_chars)

    if skip_escape(source, at, quote) is some(next) {
      at = next
    } else if is_at(source, at, quote.close, word_chars) {
      if at > start or quote.reach is not :one_char {
        return Ending { at: at + quote.close.size, is_closed: true }
      }

      at += 1  // The character is itself a quote, as in Ada's '''.
    } else if line_breaks.has(source[at]) and quote.reach is not :many_lines {
      break
    } else {
      at += 1
    }
  }

  Ending { at, is_closed: false }
}

// If an escape begins at `at`, returns the offset after what it protects.
fn skip_escape(source: Str, at: Size, quote: Quote) -> Size? {
  require at <= source.size, quote.close.size > 0
  claim if result is some(next) { at < next <= source.size }
  claim result == escape_end(source, at, quote)

  match quote.escape {
    :prefix(prefix) => {
      (first, size) = try source.bytes.decode_char(at)
      if first != prefix or source.bytes[at..].starts_with(quote.close) { return none }
      if source.bytes[at + size..].starts_with("\r\n") { return at + size + 2 }
      (_, protected_size) = try source.bytes.decode_char(at + size)
      at + size + protected_size
    }
    :doubled => {
      after = try source.bytes[at..].strip_prefix(quote.close)
      if after.starts_with(quote.close) { at + 2 * quote.close.size } else { none }
    }
    :raw => none
  }
}

// A delimiter such as "end" isn't found in a longer word, such as "ending" or "bend".
fn is_at(source: Str, at: Size, delimiter: Str, word_chars: [Char]) -> Bool {
  require at <= source.size
  proved require delimiter.size > 0
  claim result == stands_at(source, at, delimiter, word_chars)

  if not source.bytes[at..].starts_with(delimiter) { return false }
  if are_joined(first_char(delimiter), last_char(source[..at]), word_chars) { return false }
  not are_joined(last_char(delimiter), first_char(source[at + delimiter.size..]), word_chars)
}

// Whether the character at a delimiter's edge makes one word with the one beside it.
fn are_joined(edge: Char?, neighbor: Char?, word_chars: [Char]) -> Bool {
  edge is some(inner)
    and is_alphanumeric(inner)
    and neighbor is some(outer)
    and is_word_char(outer, word_chars)
}

// The rest of this file defines where comments and strings end, for the claims to use.
pub spec fn comment_end(source: Str, start: Int, comment: Comment, word_chars: [Char]) -> Ending {
  require 0 <= start <= source.size
  claim start <= result.at and is_boundary(source, result.at)

  // What's closed ends in its closer, and anything else takes the rest of the source.
  claim match comment {
    :line(_) => result.is_closed
    :block(_, closer) | :nested(_, closer) => if result.is_closed {
      result.follows(closer, source, start, word_chars)
    } else {
      result.at == source.size
    }
  }

  match comment {
    :line(_) => Ending { at: line_end(source, start), is_closed: true }
    :block(_, closer) => block_end(source, start, closer, word_chars)
    :nested(opener, closer) => nested_end(source, start, opener, closer, word_chars, 1)
  }
}

spec fn line_end(source: Str, at: Int) -> Size {
  require 0 <= at <= source.size
  decreases source.size - at
  claim at <= result and ends_line(source, result)
  claim every earlier in at..result { not ends_line(source, earlier) }

  if ends_line(source, at) { at } else { line_end(source, at + 1) }
}

spec fn block_end(source: Str, at: Int, closer: Str, word_chars: [Char]) -> Ending {
  require 0 <= at <= source.size
  decreases source.size - at
  claim if result.is_closed {
    result.follows(closer, source, at, word_chars)
  } else {
    result.at == source.size
  }

  claim every other in at..source.size {
    if stands_at(source, other, closer, word_chars) {
      result.is_closed and result.at <= other + closer.size
    }
  }

  if at == source.size { return Ending { at, is_closed: false } }
  if stands_at(source, at, closer, word_chars) {
    return Ending { at: at + closer.size, is_closed: true }
  }

  block_end(source, at + 1, closer, word_chars)
}

// `depth` comments are open at `at`. Where both delimiters stand, the longer wins, and the closer
// wins a tie.
spec fn nested_end(
  source: Str,
  at: Int,
  opener: Str,
  closer: Str,
  word_chars: [Char],
  depth: Int,
) -> Ending {
  require 0 <= at <= source.size
  decreases source.size - at
  claim if depth > 0 {
    if result.is_closed {
      result.follows(closer, source, at, word_chars)
    } else {
      result.at == source.size
    }
  }

  if depth == 0 or at == source.size { return Ending { at, is_closed: depth == 0 } }
  opening = if stands_at(source, at, opener, word_chars) { opener.size } else { 0 }
  closing = if stands_at(source, at, closer, word_chars) { closer.size } else { 0 }
  if opening > closing {
    nested_end(source, at + opening, opener, closer, word_chars, depth + 1)
  } else if closing > 0 {
    nested_end(source, at + closing, opener, closer, word_chars, depth - 1)
  } else {
    nested_end(source, at + 1, opener, closer, word_chars, depth)
  }
}

// A one-character quote opens a string only before an escape, or a character and the closer.
pub spec fn may_open(source: Str, start: Size, quote: Quote) -> Bool {
  quote.reach is not :one_char
    or (source.bytes.decode_char(start) is some((first, size))
      and (quote.escape == :prefix(first) or has_text_at(source, start + size, quote.close)))
}

// The string has been read as far as `at`.
pub spec fn string_end(
  source: Str,
  start: Int,
  at: Int,
  quote: Quote,
  word_chars: [Char],
) -> Ending {
  require 0 <= at <= source.size
  decreases source.size - at
  claim at <= result.at and is_boundary(source, result.at)

  // What's closed ends in its closer, and anything else runs as far as it may.
  claim if result.is_closed {
    result.follows(quote.close, source, at, word_chars)
  } else {
    is_limit(source, result.at, quote)
  }

  if escape_end(source, at, quote) is some(next) {
    return string_end(source, start, next, quote, word_chars)
  }

  if stands_at(source, at, quote.close, word_chars) {
    if at == start and quote.reach is :one_char {
      return string_end(source, start, at + 1, quote, word_chars)
    }

    return Ending { at: at + quote.close.size, is_closed: true }
  }

  if is_limit(source, at, quote) { return Ending { at, is_closed: false } }
  string_end(source, start, at + 1, quote, word_chars)
}

spec fn escape_end(source: Str, at: Size, quote: Quote) -> Size? {
  claim if result is some(next) { at < next <= source.size }

  second = at + quote.close.size
  if quote.escape is :doubled
      and has_text_at(source, at, quote.close)
      and has_text_at(source, second, quote.close) {
    return second + quote.close.size
  }

  (char, size) = try source.bytes.decode_char(at)
  if quote.escape != :prefix(char) or has_text_at(source, at, quote.close) { return none }
  if has_text_at(source, at + size, "\r\n") { return at + size + 2 }
  (_, protected_size) = try source.bytes.decode_char(at + size)
  at + size + protected_size
}

spec fn is_limit(source: Str, at: Int, quote: Quote) -> Bool {
  if quote.reach is :many_lines { at == source.size } else { ends_line(source, at) }
}

spec fn ends_line(source: Str, at: Int) -> Bool {
  at == source.size or (0 <= at < source.size and source[at] is '\r' | '\n')
}

// Whether this is just after a closer that doesn't overlap the opener.
pub spec fn Ending.follows(self, closer: Str, source: Str, start: Int, word_chars: [Char]) -> Bool {
  start <= @at - closer.size and stands_at(source, @at - closer.size, closer, word_chars)
}

// Whether the source has the delimiter at this offset, and not as part of a longer word.
spec fn stands_at(source: Str, at: Int, delimiter: Str, word_chars: [Char]) -> Bool {
  has_text_at(source, at, delimiter)
    and not are_joined(first_char(delimiter), last_char(source[..at]), word_chars)
    and not are_joined(last_char(delimiter), first_char(source[at + delimiter.size..]), word_chars)
}

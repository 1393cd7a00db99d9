// Finds where a comment or a string ends. Throughout, `start` is the offset just after its opener.
import ./syntax { Comment, Quote }

// `at` is just after the closer. If there's none, it's as far as the comment or string may reach.
pub data Ending { at: Size, is_closed: Bool }

const line_breaks = ascii_set("\r\n")

pub fn comment_ending(source: [u8], start: Size, comment: Comment) -> Ending {
  match comment {
    :line(_) => Ending { at: start + source[start..].find_in_or_end(line_breaks), is_closed: true }
    :block(_, closer) => block_ending(source, start, closer)
    :nested(opener, closer) => nested_ending(source, start, opener, closer)
  }
}

fn block_ending(source: [u8], start: Size, closer: [u8]) -> Ending {
  size = source[start..].find_bytes(closer) else return Ending { at: source.size, is_closed: false }
  Ending { at: start + size + closer.size, is_closed: true }
}

fn nested_ending(source: [u8], start: Size, opener: [u8], closer: [u8]) -> Ending {
  var at = start, depth = 1
  while at < source.size and depth > 0 {
    if source[at..].starts_with(closer) {
      depth -= 1
      at += closer.size
    } else if source[at..].starts_with(opener) {
      depth += 1
      at += opener.size
    } else {
      at += 1
    }
  }

  Ending { at, is_closed: depth == 0 }
}

pub fn opens_string(source: [u8], start: Size, quote: Quote) -> Bool {
  if quote.reach is not :one_char { return true }
  (first, size) = source.decode_char(start) else return false
  quote.escape == :prefix(first) or source[start + size..].starts_with(quote.close)
}

pub fn string_ending(source: [u8], start: Size, quote: Quote) -> Ending {
  var at = start
  while at < source.size {
    rest = source[at..]
    if escape_size(rest, quote) is some(size) {
      at += size
    } else if at == start and quote.reach is :one_char and rest.starts_with(quote.close) {
      at += 1  // The character is itself a quote, as in Ada's '''.
    } else if rest.starts_with(quote.close) {
      return Ending { at: at + quote.close.size, is_closed: true }
    } else if line_breaks.has(rest[0]) and quote.reach is not :many_lines {
      break
    } else {
      at += 1
    }
  }

  Ending { at, is_closed: false }
}

// If `rest` begins with an escape, returns its size along with what it protects.
fn escape_size(rest: [u8], quote: Quote) -> Size? {
  match quote.escape {
    :prefix(prefix) => {
      (first, size) = try rest.decode_char(0)
      if first != prefix { return none }
      if rest[size..].starts_with("\r\n") { return size + 2 }
      (_, protected_size) = try rest.decode_char(size)
      size + protected_size
    }
    :doubled => {
      after = try rest.strip_prefix(quote.close)
      if after.starts_with(quote.close) { 2 * quote.close.size } else { none }
    }
    :raw => none
  }
}

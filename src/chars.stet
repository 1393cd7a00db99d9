// Characters, and the offsets that lie between them.
import unicode

pub fn is_blank(char: Char) -> Bool { char.is_space() or is_unseen_space(char) }

// Unicode doesn't count these as spaces, but they're no part of the word beside them.
fn is_unseen_space(char: Char) -> Bool {
  match char {
    '\u{200b}' | '\u{2060}' | '\u{feff}' => true  // Zero-width spaces and the byte order mark
    '\u{61c}' | '\u{200e}' | '\u{200f}' => true  // Direction marks
    '\u{202a}'..='\u{202e}' | '\u{2066}'..='\u{2069}' => true  // Embeddings, overrides and isolates
    else => false
  }
}

// These are the two variation selectors that an emoji may have, and the keycap.
fn ends_emoji(char: Char) -> Bool { char is '\u{fe0e}' | '\u{fe0f}' | '\u{20e3}' }

// Beyond ASCII this takes in accents and joiners too, so that they don't split a word.
pub fn is_alphanumeric(char: Char) -> Bool {
  if Int(char) < 128 { return char is 'a'..='z' | 'A'..='Z' | '0'..='9' }
  not is_blank(char) and not unicode.is_punctuation_or_symbol(char) and not ends_emoji(char)
}

// `word_chars` is what a word may contain besides letters and digits.
pub fn is_word_char(char: Char, word_chars: [Char]) -> Bool {
  is_alphanumeric(char) or word_chars.has(char)
}

pub fn first_char(text: Str) -> Char? { text.bytes.decode_char(0)?.0 }

pub fn last_char(text: Str) -> Char? {
  var rest = text
  rest.next_back()
}

pub fn ends_in_alphanumeric(text: Str) -> Bool {
  last_char(text) is some(last) and is_alphanumeric(last)
}

// Whether the source has `text` at this offset. An empty text is never found.
pub spec fn has_text_at(source: Str, at: Int, text: Str) -> Bool {
  claim if result {
    is_boundary(source, at) and is_boundary(source, at + text.size)
  } by {
    utf8_match(source, text, at)
  }

  text.size > 0 and 0 <= at <= source.size and source.bytes[at..].starts_with(text)
}

// Whether the offset is within the source, or at its end, and doesn't split a character.
pub spec fn is_boundary(source: Str, at: Int) -> Bool { source.bytes.is_boundary(at) }

pub proof fn boundary_starts_char(source: Str, at: Int) {
  claim if is_boundary(source, at) and at < source.size {
    utf8_whole(source, at) and is_boundary(source, at + utf8_width(source[at]))
  }

  if is_boundary(source, at) and at < source.size {
    utf8_part(source, at, source.size)
    utf8_rest(source.bytes[at..])
  }
}

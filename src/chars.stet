// Characters, and the offsets that lie between them.

// Whether the source has `text` at this offset. An empty text is never found.
pub spec fn has_text_at(source: Str, at: Int, text: Str) -> Bool {
  claim if result {
    is_boundary(source, at) and is_boundary(source, at + text.size)
  } by {
    utf8_match(source, text, at)
  }

  text.size > 0 and 0 <= at <= source.size and source.bytes[at..].starts_with(text)
}

// Whether the offset is within the source, or at its end, and doesn't split a character.
pub spec fn is_boundary(source: Str, at: Int) -> Bool { source.bytes.is_boundary(at) }

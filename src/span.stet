// A part of the source, as byte offsets. It includes `start` and stops before `end`.
pub data Span { start: Size, end: Size }

// Returns the span's text, given the source that it was found in.
pub fn Span.text_in(self, source: Str) -> Str {
  from source
  require source.slice(@start, @end) is not none

  source[@start..@end]
}

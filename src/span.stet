import ./chars { is_boundary }

// A part of the source, as byte offsets. It includes `start` and stops before `end`.
pub data Span { start: Size, end: Size }

// Returns the span's text, given the source that it was found in.
pub fn Span.text_in(self, source: Str) -> Str {
  from source
  require source.slice(@start, @end) is not none

  source[@start..@end]
}

// Whether the span is within the source and splits no character, as `text_in` requires.
pub spec fn Span.is_text_of(self, source: Str) -> Bool {
  @start <= @end and is_boundary(source, @start) and is_boundary(source, @end)
}

// Whether `later` starts inside this span and ends outside it.
pub spec fn Span.is_crossed_by(self, later: Span) -> Bool {
  @start < later.start < @end < later.end
}

// Whether `later` is either wholly after this span or wholly inside it.
pub spec fn Span.precedes_or_holds(self, later: Span) -> Bool {
  @start <= later.start and (@end <= later.start or later.end <= @end)
}

// What an extraction returns.
import ./span { Span }

pub data Extraction {
  // These are in order of where they start, with each match before those nested in it.
  matches: List<Match>,

  // The comments and strings that have no closer. Each hid any islands in its span.
  unclosed: List<Span>,
}

pub data Match {
  // The name of the island that was found.
  island: Text,
  span: Span,

  // These are in the pattern's order.
  captures: List<Capture>,
}

// The span runs from the first captured token to the last. If a hole swallowed nothing, its span
// is empty, and lies just after the token before it.
pub data Capture { name: Text, span: Span }

// Returns what $name captured. The island's pattern has to have that name.
pub fn Match.capture(self, name: Str) -> Span {
  found = @captures.first_where(capture => capture.name == name)
  found?.span else panic("the island's pattern has no capture of that name")
}

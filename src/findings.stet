// What an extraction returns.
import ./rounds { Captured, Item, RoundLog, in_source_order }
import ./span { Span }

pub data Extraction {
  // These are in order of where they start, with each match before those nested in it.
  matches: List<Match>,

  // These are in order of where they start.
  near_misses: List<NearMiss>,

  // The comments and strings that have no closer. Each hid any islands in its span.
  unclosed: List<Span>,

  // What was captured in parts, which `captured` reads.
  log: RoundLog = RoundLog.new(),
}

// Gives all that one of these matches captured, inside its pattern's parts as well as outside.
pub fn Extraction.captured(self, found: Match) -> Captured {
  from self
  require if found.log_index is some(index) { index < @log.size() }
  claim if found.is_in(@log) { result.listed() == found.all_captures(@log) }

  if found.log_index is some(index) { return @log.captured_at(index) }
  items = found.captures.map(capture => Item.capture(capture))
  proof @log.captures_are_themselves(items, found.captures)
  @log.captured(items)
}

pub data Match {
  // The name of the island that was found.
  island: Text,
  span: Span,

  // Those outside the pattern's parts, in the pattern's order. A part's own name counts as outside
  // it. `Extraction.captured` has them all.
  captures: List<Capture>,

  // The match directly around this one and those directly inside it, as indexes into `matches`.
  parent: Size? = none,
  children: List<Size> = [],

  // If the pattern has parts, where the extraction's log has this match.
  log_index: Size? = none,
}

pub spec fn Match.is_in(self, log: RoundLog) -> Bool {
  if @log_index is some(index) { index < log.size() and log.is_last(index) }
}

// This is what `Extraction.captured` is proved to list.
pub spec fn Match.all_captures(self, log: RoundLog) -> [Capture] {
  in_source_order(if @log_index is some(index) { log.captures_from(index) } else { @captures })
}

// The span runs from the first captured token to the last. If a hole or a part took nothing, its
// span is empty, and lies just after the token before it.
pub data Capture { name: Text, span: Span }

// Returns what the pattern's $name captured, if that's outside its parts.
pub fn Match.capture(self, name: Str) -> Span {
  require @captures.any(capture => capture.name == name)

  @find_capture(name) else never
}

fn Match.find_capture(self, name: Str) -> Span? {
  claim (result is not none) == @captures.any(capture => capture.name == name)

  @captures.first_where(capture => capture.name == name)?.span
}

// A place where an attempt took a token that its pattern spells out, but that isn't a match. The
// span is what fitted, and the obstacle is what was in the way.
pub data NearMiss { island: Text, span: Span, reason: MissReason, obstacle: Span }

internal spec fn NearMiss.is_text_of(self, source: Str) -> Bool {
  @span.is_text_of(source) and @obstacle.is_text_of(source)
}

// What the obstacle is. Each Text describes the token that was expected. A bracket that stops a
// hole is a `closing_bracket` if it ends a pair around the hole, and otherwise has no partner.
pub type MissReason =
  | wrong_token(Text)
  | closing_bracket(Text)
  | unbalanced_bracket(Text)
  | end_of_source(Text)
  | crosses_match

MissReason is Shown {
  fn text(self) -> Text {
    match self {
      :wrong_token(expected) => "expected {expected}"
      :closing_bracket(expected) => "expected {expected} before the closing bracket"
      :unbalanced_bracket(expected) => "expected {expected} before an unbalanced bracket"
      :end_of_source(expected) => "expected {expected} before the end of the source"
      :crosses_match => "it starts inside a match and ends outside it"
    }
  }
}

// Puts the package's answers in the model's terms, so that the two can be compared.
import islands { Capture, Captured, Match, NearMiss, Span }
import ../samples { Range }
import ./patterns { Node, names_in, written }
import ./slow { Captures, Found, Missed, Reason, Taken }

pub fn as_range(span: Span) -> Range { (span.start, span.end) }

fn as_captures(captures: [Capture]) -> Captures {
  captures.map(capture => (capture.name, as_range(capture.span)))
}

fn as_taken(captured: Captured, nodes: [Node]) -> List<Taken> {
  var taken = List<Taken>()
  for node in nodes {
    if node.element is :group(group) and names_in(group.nodes).last() is some(name) {
      taken.push(:rounds(captured.rounds(name).map(round => as_taken(round, group.nodes))))
    }

    for span in captured.named(node.name) { taken.push(:capture(node.name, as_range(span))) }
  }

  taken
}

pub fn pattern_of(found: Match, patterns: [List<Node>]) -> List<Node> {
  patterns.first_where(each => written(each) == found.island) else panic("no such island")
}

pub fn as_found(found: Match, captured: Captured, patterns: [List<Node>]) -> Found {
  nodes = pattern_of(found, patterns)
  Found {
    island: found.island,
    range: as_range(found.span),
    outside: as_captures(found.captures),
    all: as_captures(captured.all()),
    taken: as_taken(captured, nodes),
  }
}

pub fn as_missed(miss: NearMiss) -> Missed {
  (reason, expected): (Reason, Text) = match miss.reason {
    :wrong_token(expected) => (:wrong_token, expected)
    :closing_bracket(expected) => (:closing_bracket, expected)
    :unbalanced_bracket(expected) => (:unbalanced_bracket, expected)
    :end_of_source(expected) => (:end_of_source, expected)
    :crosses_match => (:crosses_match, "")
  }

  Missed {
    island: miss.island,
    range: as_range(miss.span),
    reason,
    expected,
    obstacle: as_range(miss.obstacle),
  }
}

// Chooses the matches from the candidates, so that any two are separate or nested.
import ./findings { Match, NearMiss }

// Keeps each candidate unless it crosses a match that starts before it, and reports the rest. Of
// two with the same span, the earlier candidate holds the later.
pub fn nest(take candidates: List<Match>, edit near_misses: List<NearMiss>) -> List<Match> {
  candidates.sort_by(candidate => (candidate.span.start, -candidate.span.end))
  var matches = List<Match>()
  var open = List<Size>()  // The matches that haven't ended yet, outermost first.
  for candidate in take candidates {
    span = candidate.span
    while open.last() is some(index) and matches[index].span.end <= span.start { _ = open.pop() }

    parent = open.last()
    if parent is some(index) {
      obstacle = matches[index].span
      if obstacle.end < span.end {
        near_misses.push(NearMiss {
          island: candidate.island,
          span,
          reason: :crosses_match,
          obstacle,
        })

        continue
      }

      matches[index].children.push(matches.size)
    }

    open.push(matches.size)
    matches.push(Match { ..candidate, parent })
  }

  matches
}

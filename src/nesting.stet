// Chooses the matches from the candidates, so that any two are separate or nested.
import ./findings { Match, NearMiss }
import ./span { Span }

// Keeps each candidate unless it crosses a match that starts before it, and reports the rest. Of
// two with the same span, the earlier candidate holds the later.
pub fn nest(take candidates: List<Match>, edit near_misses: List<NearMiss>) -> List<Match> {
  claim is_nested(result)
  claim every found in result { has_same(old candidates, found) }
  claim every candidate in old candidates {
    is_reported(candidate.island, candidate.span, result, near_misses)
  }

  // It only adds near misses, one for each candidate that it leaves out.
  claim result.size + count_crossings(near_misses)
    == old candidates.size + count_crossings(old near_misses)
  claim near_misses[..old near_misses.size] == old near_misses
  claim every index in old near_misses.size..near_misses.size {
    is_crossing(near_misses[index], old candidates)
  }

  candidates.sort_by(candidate => (candidate.span.start, -candidate.span.end))
  spec sorted = candidates
  var matches = List<Match>()
  var open = List<Size>()  // The matches that haven't ended yet, outermost first.
  for done, candidate in take candidates {
    invariant every index in 0..done {
      is_reported(sorted[index].island, sorted[index].span, matches, near_misses)
    }

    invariant if done == 0 {
      matches.is_empty() and open.is_empty()
    } else {
      are_open(open, matches, sorted[done - 1].span)
    }

    span = candidate.span
    close_ended(edit open, matches, span)
    if open.last() is some(index) and matches[index].span.end < span.end {
      obstacle = matches[index].span
      near_misses.push(NearMiss {
        island: candidate.island,
        span,
        reason: :crosses_match,
        obstacle,
      })
    } else {
      keep(edit matches, edit open, candidate)
    }
  }

  matches
}

fn close_ended(edit open: List<Size>, matches: [Match], next: Span) {
  proved require are_open(open, matches, next)
  claim are_open(open, matches, next)
  claim if open.last() is some(index) { next.start < matches[index].span.end }

  while open.last() is some(index) and matches[index].span.end <= next.start { _ = open.pop() }
}

fn keep(edit matches: List<Match>, edit open: List<Size>, take candidate: Match) {
  proved require is_nested(matches) and are_open(open, matches, candidate.span)
  proved require if open.last() is some(index) { candidate.span.end <= matches[index].span.end }
  claim is_nested(matches) and are_open(open, matches, (old candidate).span)
  claim matches.size == old matches.size + 1 and is_same(matches[old matches.size], old candidate)
  claim every index, found in old matches { is_same(matches[index], found) }

  parent = open.last()
  if parent is some(index) { matches[index].children.push(matches.size) }
  open.push(matches.size)
  matches.push(Match { ..candidate, parent })
}

pub spec fn is_nested(matches: [Match]) -> Bool {
  every j in 0..matches.size {
    every i in 0..j { matches[i].span.precedes_or_holds(matches[j].span) }
  }
}

// The island at `span` is a match, or else it's a near miss because it crosses one.
pub spec fn is_reported(
  island: Str,
  span: Span,
  matches: [Match],
  near_misses: [NearMiss],
) -> Bool {
  (any found in matches { found.island == island and found.span == span })
    or any miss in near_misses {
      miss.island == island
        and miss.span == span
        and miss.reason is :crosses_match
        and miss.obstacle.is_crossed_by(span)
        and any found in matches { found.span == miss.obstacle }
    }
}

pub spec fn count_crossings(near_misses: [NearMiss]) -> Int {
  near_misses.count(miss => miss.reason is :crosses_match)
}

spec fn is_crossing(miss: NearMiss, candidates: [Match]) -> Bool {
  miss.reason is :crosses_match
    and (any candidate in candidates { candidate.span == miss.span })
    and any candidate in candidates { candidate.span == miss.obstacle }
}

spec fn has_same(candidates: [Match], found: Match) -> Bool {
  any candidate in candidates { is_same(candidate, found) }
}

// Two matches are the same apart from their places in the tree.
spec fn is_same(a: Match, b: Match) -> Bool {
  a.island == b.island
    and a.span == b.span
    and identical(a.captures, b.captures)
    and a.log_index == b.log_index
}

// Every match sorts before `next`, and those that reach into it are in `open`, one inside another.
spec fn are_open(open: [Size], matches: [Match], next: Span) -> Bool {
  (every index in open { index < matches.size })
    and (every j in 0..open.size {
      every i in 0..j { matches[open[j]].span.end <= matches[open[i]].span.end }
    })
    and every index, found in matches {
      (found.span.start < next.start
          or (found.span.start == next.start and next.end <= found.span.end))
        and (found.span.end <= next.start or open.has(index))
    }
}

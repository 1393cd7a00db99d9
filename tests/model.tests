// Compares the package with a slow model that shares none of its code.
import islands { Choice, Grammar, Island }
import random
import ./samples { Piece, Range, Sample, language, pairs, random_plain_token, random_sample, words }

const stops: List<Text> = [";", "["]

type Element = literal(Text) | word | string | stop | hole
data Found { island: Text, range: Range, captures: List<(Text, Range)> }
data Missed { island: Text, range: Range, reason: Text, obstacle: Range }
data Outcome { found: List<Found> = [], missed: List<Missed> = [] }

fn random_pattern(edit rng: random.Rng) -> List<Element> {
  var elements = List<Element>()
  for count in 0..1 + rng.below(3) {
    if count > 0 and rng.below(3) > 0 { elements.push(:hole) }
    elements.push(match rng.below(8) {
      0 | 1 => :word
      2 => :string
      3 => :stop
      else => :literal(random_plain_token(edit rng))
    })
  }

  elements
}

fn written(elements: [Element]) -> Text {
  var text = ""
  for at, element in elements {
    text.add(match element {
      :literal(token) => "{token} "
      :word => "$c{at}:word "
      :string => "$c{at}:string "
      :stop => "$_:stop "
      :hole => "$c{at} "
    })
  }

  text
}

fn is_balanced(tokens: [Piece]) -> Bool {
  var awaited = List<Text>()
  for token in tokens {
    if pairs.first_where(pair => pair.0 == token.text) is some(opened) {
      awaited.push(opened.1)
    } else if pairs.any(pair => pair.1 == token.text) and awaited.pop() != token.text {
      return false
    }
  }

  awaited.is_empty()
}

fn fits(element: Element, tokens: [Piece], at: Int) -> Bool {
  token = tokens.get(at) else return false
  match element {
    :literal(text) => token.text == text
    :word => words.has(token.text)
    :string => token.contents is not none
    :stop => stops.has(token.text)
    :hole => panic("a hole isn't a token")
  }
}

// The shortest balanced run that `next` follows, or failing that, the longest balanced run.
fn hole_end(tokens: [Piece], start: Int, next: Element) -> Int {
  var longest = start
  for end in start..=tokens.size {
    if not is_balanced(tokens[start..end]) { continue }
    if fits(next, tokens, end) { return end }
    longest = end
  }

  longest
}

// Why the bracket at `at` stopped a hole.
fn bracket_reason(tokens: [Piece], at: Int) -> Str {
  for first in 0..at {
    if pairs.has((tokens[first].text, tokens[at].text)) and is_balanced(tokens[first + 1..at]) {
      return "closing"
    }
  }

  "unbalanced"
}

fn range_of(tokens: [Piece], start: Int, end: Int) -> Range {
  if start == end { return (tokens[start - 1].end, tokens[start - 1].end) }
  (tokens[start].start, tokens[end - 1].end)
}

fn Outcome.attempt(edit self, elements: [Element], sample: Sample, start: Int) {
  tokens = sample.tokens
  island = written(elements)
  var at = start, captures = List<(Text, Range)>()
  for index, element in elements {
    if element is not :hole and not fits(element, tokens, at) {
      if not elements[..index].any(earlier => earlier is :literal(_) | :stop) { return }
      (reason, obstacle) = if at == tokens.size {
        ("end", (sample.source.size, sample.source.size))
      } else {
        (
          if elements[index - 1] is :hole { bracket_reason(tokens, at) } else { "token" },
          range_of(tokens, at, at + 1),
        )
      }

      @missed.push(Missed { island, range: range_of(tokens, start, at), reason, obstacle })
      return
    }

    end = if element is :hole { hole_end(tokens, at, elements[index + 1]) } else { at + 1 }
    if element is :hole | :word | :string { captures.push(("c{index}", range_of(tokens, at, end))) }
    at = end
  }

  range = range_of(tokens, start, at)
  crossed = @found.filter(other => other.range.0 < range.0 < other.range.1 < range.1)
  if crossed.min_by(other => other.range.1 - other.range.0) is some(innermost) {
    @missed.push(Missed { island, range, reason: "crosses", obstacle: innermost.range })
  } else {
    @found.push(Found { island, range, captures })
  }
}

fn modeled(patterns: [List<Element>], sample: Sample) -> Outcome {
  var outcome = Outcome {}
  for start in 0..sample.tokens.size {
    for elements in patterns { outcome.attempt(elements, sample, start) }
  }

  outcome.found.sort_by(found => (found.range.0, -found.range.1))
  outcome
}

fn as_range(span: islands.Span) -> Range { (span.start, span.end) }

fn as_found(found: islands.Match) -> Found {
  captures = found.captures.map(capture => (capture.name, as_range(capture.span)))
  Found { island: found.island, range: as_range(found.span), captures }
}

fn as_missed(miss: islands.NearMiss) -> Missed {
  reason = match miss.reason {
    :wrong_token(_) => "token"
    :closing_bracket(_) => "closing"
    :unbalanced_bracket(_) => "unbalanced"
    :end_of_source(_) => "end"
    :crosses_match => "crosses"
  }

  Missed {
    island: miss.island,
    range: as_range(miss.span),
    reason,
    obstacle: as_range(miss.obstacle),
  }
}

fn compare_with_model(seed: u64) -> (Sample, Outcome) {
  var rng = random.new(seed)
  sample = random_sample(edit rng)
  patterns = List.filled_by(1 + rng.below(3), _ => random_pattern(edit rng))
  described =
    patterns.map(elements => Island { name: written(elements), pattern: written(elements) })
  grammar = Grammar(language, described, [Choice { name: "stop", tokens: stops }])

  actual = grammar.extract(sample.source)
  expected = modeled(patterns, sample)
  expect actual.matches.map(as_found) == expected.found
  expect actual.unclosed.map(as_range) == sample.unclosed
  expect_tree(actual.matches)
  for token in sample.tokens { expect grammar.unquote(token.text) == token.contents }

  missed = actual.near_misses.map(as_missed)
  expect missed.size == expected.missed.size and expected.missed.all(miss => missed.has(miss))
  expect missed.all(miss => expected.missed.has(miss))
  expect missed.map(miss => miss.range.0).is_sorted()
  (sample, expected)
}

fn expect_tree(matches: [islands.Match]) {
  indexes = List.filled_by(matches.size, index => index)
  for index, found in matches {
    earlier = matches[..index]
    expect earlier.all(
      other => other.span.end <= found.span.start or found.span.end <= other.span.end
    )
    expect found.parent == earlier.find_last_where(other => found.span.end <= other.span.end)
    expect found.children.map(child => Int(child))
      == indexes.filter(other => matches[other].parent == index)
  }
}

test "any patterns and source give the model's answer" (seed: u64) { _ = compare_with_model(seed) }

test "a fixed run of samples agrees with the model, and reaches every kind of piece and outcome" {
  var counts = Map<Text, Int>(), features = Map<Text, Int>()
  for seed in 0..15_000 {
    (sample, outcome) = compare_with_model(u64(seed))
    for feature in sample.features { features.increment(feature) }
    for _ in outcome.found { counts.increment("match") }
    for miss in outcome.missed { counts.increment(miss.reason) }
  }

  expect counts.size == 6 and counts.all((_, count) => count >= 100)

  // 7 kinds are closed, 4 run to the end of the source, and 4 stop at each of a line's 4 endings.
  // There are also 4 operators, and the apostrophe that opens nothing.
  expect features.size == 7 + 4 + 4 * 4 + 4 + 1 and features.all((_, count) => count >= 50)
}

// Compares the package with a slow model that shares none of its code. Each source is built from
// pieces, so the model knows where the tokens, strings and comments are without having to lex it.
import islands { Choice, Grammar, Island, Quote, Syntax }
import random

const language = Syntax {
  comments: [:line("#"), :block("/*", "*/"), :nested("(*", "*)")],
  quotes: [
    Quote { open: `"`, close: `"` },
    Quote { open: "«", close: "»", escape: :doubled, reach: :many_lines },
  ],
  brackets: pairs,
}

const pairs: List<(Text, Text)> = [("(", ")"), ("[", "]"), ("do", "end"), ("if", "end")]
const words: List<Text> = ["a", "b", "é"]
const strings: List<Text> = [`"a(b) \" # /*"`, "«a;\n»»[»"]
const comments: List<Text> = ["# a(\"\n", "/* a; « (* */", "(* a (* ] *) a() *)"]
const stops: List<Text> = [";", "["]

// Some are listed twice so that patterns often fit.
const plain_tokens: List<Text> =
  words + ["a", "a", "b", ";", ";", "(", "(", ")", ")", "[", "]", "do", "if", "end"]

type Element = literal(Text) | word | string | stop | hole
type Range = (Int, Int)
data Piece { text: Text, start: Int, end: Int }
data Sample { source: Text = "", tokens: List<Piece> = [] }
data Found { island: Text, range: Range, captures: List<Range> }
data Missed { island: Text, range: Range, reason: Text, obstacle: Range }
data Outcome { found: List<Found> = [], missed: List<Missed> = [] }

fn pick(edit rng: random.Rng, texts: [Text]) -> Text { texts[rng.below(texts.size)] }

fn random_sample(edit rng: random.Rng) -> Sample {
  var sample = Sample {}
  for _ in 0..rng.below(30) {
    text = match rng.below(10) {
      0 => pick(edit rng, comments)
      1 => pick(edit rng, strings)
      else => pick(edit rng, plain_tokens)
    }

    // Only a word needs a space to set it apart.
    if text[0].is_letter() or words.has(text) or rng.below(3) == 0 { sample.source.add(" ") }
    start = sample.source.size
    sample.source.add(text)
    if not comments.has(text) {
      sample.tokens.push(Piece { text, start, end: sample.source.size })
    }
  }

  sample
}

fn random_pattern(edit rng: random.Rng) -> List<Element> {
  var elements = List<Element>()
  for count in 0..1 + rng.below(3) {
    if count > 0 and rng.below(3) > 0 { elements.push(:hole) }
    elements.push(match rng.below(8) {
      0 | 1 => :word
      2 => :string
      3 => :stop
      else => :literal(pick(edit rng, plain_tokens))
    })
  }

  elements
}

fn written(elements: [Element]) -> Text {
  var text = ""
  for at, element in elements {
    text.add(match element {
      :literal(token) => "{token} "
      :word => "$c{at}:word "
      :string => "$c{at}:string "
      :stop => "$_:stop "
      :hole => "$c{at} "
    })
  }

  text
}

fn is_balanced(tokens: [Piece]) -> Bool {
  var awaited = List<Text>()
  for token in tokens {
    if pairs.first_where(pair => pair.0 == token.text) is some(opened) {
      awaited.push(opened.1)
    } else if pairs.any(pair => pair.1 == token.text) and awaited.pop() != token.text {
      return false
    }
  }

  awaited.is_empty()
}

fn fits(element: Element, tokens: [Piece], at: Int) -> Bool {
  token = tokens.get(at) else return false
  match element {
    :literal(text) => token.text == text
    :word => words.has(token.text)
    :string => strings.has(token.text)
    :stop => stops.has(token.text)
    :hole => panic("a hole isn't a token")
  }
}

// The shortest balanced run that `next` follows, or failing that, the longest balanced run.
fn hole_end(tokens: [Piece], start: Int, next: Element) -> Int {
  var longest = start
  for end in start..=tokens.size {
    if not is_balanced(tokens[start..end]) { continue }
    if fits(next, tokens, end) { return end }
    longest = end
  }

  longest
}

fn range_of(tokens: [Piece], start: Int, end: Int) -> Range {
  if start == end { return (tokens[start - 1].end, tokens[start - 1].end) }
  (tokens[start].start, tokens[end - 1].end)
}

fn Outcome.attempt(edit self, elements: [Element], sample: Sample, start: Int) {
  tokens = sample.tokens
  island = written(elements)
  var at = start, captures = List<Range>()
  for index, element in elements {
    if element is not :hole and not fits(element, tokens, at) {
      if not elements[..index].any(earlier => earlier is :literal(_) | :stop) { return }
      (reason, obstacle) = if at == tokens.size {
        ("end", (sample.source.size, sample.source.size))
      } else {
        (
          if elements[index - 1] is :hole { "bracket" } else { "token" },
          range_of(tokens, at, at + 1),
        )
      }

      @missed.push(Missed { island, range: range_of(tokens, start, at), reason, obstacle })
      return
    }

    end = if element is :hole { hole_end(tokens, at, elements[index + 1]) } else { at + 1 }
    if element is :hole | :word | :string { captures.push(range_of(tokens, at, end)) }
    at = end
  }

  range = range_of(tokens, start, at)
  crossed = @found.filter(other => other.range.0 < range.0 < other.range.1 < range.1)
  if crossed.min_by(other => other.range.1 - other.range.0) is some(innermost) {
    @missed.push(Missed { island, range, reason: "crosses", obstacle: innermost.range })
  } else {
    @found.push(Found { island, range, captures })
  }
}

fn modeled(patterns: [List<Element>], sample: Sample) -> Outcome {
  var outcome = Outcome {}
  for start in 0..sample.tokens.size {
    for elements in patterns { outcome.attempt(elements, sample, start) }
  }

  outcome.found.sort_by(found => (found.range.0, -found.range.1))
  outcome
}

fn as_range(span: islands.Span) -> Range { (span.start, span.end) }

fn as_found(found: islands.Match) -> Found {
  captures = found.captures.map(capture => as_range(capture.span))
  Found { island: found.island, range: as_range(found.span), captures }
}

fn as_missed(miss: islands.NearMiss) -> Missed {
  reason = match miss.reason {
    :wrong_token(_) => "token"
    :unbalanced_bracket(_) => "bracket"
    :end_of_source(_) => "end"
    :crosses_match => "crosses"
  }

  Missed {
    island: miss.island,
    range: as_range(miss.span),
    reason,
    obstacle: as_range(miss.obstacle),
  }
}

fn compare_with_model(seed: u64) -> Outcome {
  var rng = random.new(seed)
  sample = random_sample(edit rng)
  patterns = List.filled_by(1 + rng.below(3), _ => random_pattern(edit rng))
  described =
    patterns.map(elements => Island { name: written(elements), pattern: written(elements) })
  grammar = Grammar(language, described, [Choice { name: "stop", tokens: stops }])

  actual = grammar.extract(sample.source)
  expected = modeled(patterns, sample)
  expect actual.matches.map(as_found) == expected.found
  expect actual.unclosed.is_empty()
  expect_tree(actual.matches)

  missed = actual.near_misses.map(as_missed)
  expect missed.size == expected.missed.size and expected.missed.all(miss => missed.has(miss))
  expect missed.map(miss => miss.range.0).is_sorted()
  expected
}

fn expect_tree(matches: [islands.Match]) {
  indexes = List.filled_by(matches.size, index => index)
  for index, found in matches {
    earlier = matches[..index]
    expect earlier.all(
      other => other.span.end <= found.span.start or found.span.end <= other.span.end
    )
    expect found.parent == earlier.find_last_where(other => found.span.end <= other.span.end)
    expect found.children.map(child => Int(child))
      == indexes.filter(other => matches[other].parent == index)
  }
}

test "any patterns and source give the model's answer" (seed: u64) { _ = compare_with_model(seed) }

test "a fixed run of samples agrees with the model, and reaches every kind of outcome" {
  var counts = Map<Text, Int>()
  for seed in 0..15_000 {
    outcome = compare_with_model(u64(seed))
    for _ in outcome.found { counts.increment("match") }
    for miss in outcome.missed { counts.increment(miss.reason) }
  }

  expect counts.size == 5 and counts.all((_, count) => count >= 100)
}

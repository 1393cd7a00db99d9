// Compares the package with a slow model that shares none of its code. The model is in
// model/slow.tests, and is tried on patterns from model/patterns.tests and sources from
// samples.tests. model/answers.tests puts the package's answers in the model's terms.
import islands { Choice, Grammar, PatternError }
import random
import ./helpers { grammar_for_all }
import ./model/answers { as_found, as_missed, as_range, pattern_of }
import ./model/patterns {
  Group, Node, names_in, random_pattern, random_pattern_with_parts, random_spelling, stops,
  without_part_names, written,
}
import ./model/slow {
  Captures, Outcome, Reason, Taken, has_endless_hole, may_capture_lone_bracket, modeled,
}
import ./samples { Sample, language, random_plain_token, random_sample }

fn drawn_grammar(patterns: [List<Node>]) -> Grammar {
  grammar_for_all(patterns.map(nodes => written(nodes)), language, [
    Choice { name: "stop", tokens: stops },
  ])
}

fn compare_with_model(seed: u64) -> (Sample, Outcome) {
  var rng = random.new(seed)
  sample = random_sample(edit rng)
  patterns = List.filled_by(1 + rng.below(3), _ => random_pattern(edit rng))
  (sample, compare(patterns, sample))
}

// Random text would seldom have several rounds, so the source is spelled from the patterns, and
// then damaged.
fn compare_parts_with_model(seed: u64) -> Outcome {
  var rng = random.new(seed), patterns = List<List<Node>>(), texts = List<Text>()
  while patterns.size < 2 {
    nodes = random_pattern_with_parts(edit rng)
    if has_endless_hole(nodes) {
      expect drawn_grammar([nodes]) fails PatternError {
        problem: :hole_without_end(_) | :hole_may_lack_end(_),
        ..,
      }
    } else if may_capture_lone_bracket(nodes) {
      expect drawn_grammar([nodes]) fails PatternError { problem: :unbalanced_part(_), .. }
      patterns.push(without_part_names(nodes))
    } else {
      patterns.push(nodes)
    }
  }

  for _ in 0..3 { texts += random_spelling(edit rng, patterns[rng.below(2)]) }
  for _ in 0..rng.below(3) { texts[rng.below(texts.size)] = random_plain_token(edit rng) }
  sample = samples.sample_of(texts)
  expect_names_change_nothing_else(patterns, sample.source)
  compare(patterns, sample)
}

// This compares the package with itself, so it doesn't rest on the model.
fn expect_names_change_nothing_else(patterns: [List<Node>], source: Str) {
  unnamed_patterns = patterns.map(nodes => without_part_names(nodes))
  named = drawn_grammar(patterns).extract(source)
  unnamed = drawn_grammar(unnamed_patterns).extract(source)
  expect named.near_misses.map(miss => (miss.span, miss.reason, miss.obstacle))
    == unnamed.near_misses.map(miss => (miss.span, miss.reason, miss.obstacle))
  expect named.matches.map(found => found.span) == unnamed.matches.map(found => found.span)
  for index, found in unnamed.matches {
    names = names_in(pattern_of(found, unnamed_patterns))
    expect named.captured(named.matches[index]).all().filter(capture => names.has(capture.name))
      == unnamed.captured(found).all()
  }
}

fn compare(patterns: [List<Node>], sample: Sample) -> Outcome {
  grammar = drawn_grammar(patterns)
  actual = grammar.extract(sample.source)
  expected = modeled(patterns, sample)
  expect actual.matches.map(found => as_found(found, actual.captured(found), patterns))
    == expected.found
  expect actual.unclosed.map(as_range) == sample.unclosed
  expect_tree(actual.matches)
  for token in sample.tokens { expect grammar.unquote(token.text) == token.contents }

  missed = actual.near_misses.map(as_missed)
  expect missed.size == expected.missed.size and expected.missed.all(miss => missed.has(miss))
  expect missed.all(miss => expected.missed.has(miss))
  expect missed.map(miss => miss.range.0).is_sorted()
  expected
}

fn expect_tree(matches: [islands.Match]) {
  indexes = List.filled_by(matches.size, index => index)
  for index, found in matches {
    earlier = matches[..index]
    expect earlier.all(
      other => other.span.end <= found.span.start or found.span.end <= other.span.end
    )
    expect found.parent == earlier.find_last_where(other => found.span.end <= other.span.end)
    expect found.children.map(child => Int(child))
      == indexes.filter(other => matches[other].parent == index)
  }
}

test "any patterns and source give the model's answer" (seed: u64) { _ = compare_with_model(seed) }

test "a fixed run of samples agrees with the model, and reaches every kind of piece and outcome" {
  var counts = Map<Text, Int>(), features = Map<Text, Int>()
  for seed in 0..15_000 {
    (sample, outcome) = compare_with_model(u64(seed))
    for feature in sample.features { features.increment(feature) }
    for _ in outcome.found { counts.increment("match") }
    for miss in outcome.missed { counts.increment(miss.reason.name) }
  }

  expect counts.size == 1 + Reason.all.size and counts.all((_, count) => count >= 100)

  // 8 kinds are closed, 5 run to the end of the source, and 4 stop at each of a line's 4 endings.
  // There are also 4 operators, and the apostrophe that opens nothing.
  expect features.size == 8 + 5 + 4 * 4 + 4 + 1 and features.all((_, count) => count >= 50)
}

test "any patterns with parts give the model's answer, or are refused as it says" (seed: u64) {
  _ = compare_parts_with_model(seed)
}

// What the fixed run has to meet in its matches.
type Shape =
  | skipped_part
  | second_round
  | inner_round_at_end
  | part_before_its_capture
  | part_after_its_capture

fn round_shapes(taken: [Taken]) -> Set<Shape> {
  var shapes = Set<Shape>()
  for each in taken {
    :rounds(rounds) = each else continue
    if rounds.is_empty() { shapes.add(:skipped_part) }
    if rounds.last()?.last() is some(:rounds(inner)) and not inner.is_empty() {
      shapes.add(:inner_round_at_end)
    }

    // This needs a capture on each side of the join, since those could go to the wrong round.
    for at in 1..rounds.size {
      if rounds[at - 1].last() is some(:capture(_, _)) and rounds[at][0] is :capture(_, _) {
        shapes.add(:second_round)
      }
    }

    for round in rounds { shapes.add_all(round_shapes(round)) }
  }

  shapes
}

// A drawn name begins with that of the part that it's in.
fn order_shapes(all: Captures) -> List<Shape> {
  var shapes = List<Shape>()
  for at in 1..all.size {
    (first, second) = (all[at - 1].0, all[at].0)
    if first == second { continue }
    if second.starts_with(first) { shapes.push(:part_before_its_capture) }
    if first.starts_with(second) { shapes.push(:part_after_its_capture) }
  }

  shapes
}

test "a fixed run of patterns with parts agrees with the model, and reaches every outcome" {
  set_time_limit(120s)
  var reasons = Map<Text, Int>(), shapes = Map<Shape, Int>()
  for seed in 0..5_000 {
    outcome = compare_parts_with_model(u64(seed))
    for miss in outcome.missed {
      reasons.increment(if miss.expected == "an item" { "empty round" } else { miss.reason.name })
    }

    for found in outcome.found {
      for shape in round_shapes(found.taken) { shapes.increment(shape) }
      for shape in order_shapes(found.all) { shapes.increment(shape) }
    }
  }

  expect reasons.size == 1 + Reason.all.size and reasons.all((_, count) => count >= 50)
  expect shapes.size == Shape.all.size and shapes.all((_, count) => count >= 50)
}

fn literals(text: Str) -> List<Node> {
  text.char_list().map(char => Node { name: "", element: :literal("{char}") })
}

// Random patterns seldom have brackets that pair up across parts, so this tries all the small ones.
test "a part is refused a name just if it could take unbalanced brackets" {
  runs: List<Text> = ["", "(", ")", "[", "]", "()", ")(", "][", "(;("]
  mark = each("?", "*", "+")
  separator: Text? = if mark == "?" or each(true, false) { none } else { each(";", "(", ")") }
  inner = Group { nodes: literals(each(runs[1..])), mark, separator, is_named: false }
  inside = literals(each(runs)) + [Node { name: "", element: :group(inner) }] + literals(each(runs))
  outer = Group { nodes: inside, mark: "*", separator: none, is_named: true }
  nodes = literals("a") + [Node { name: "n", element: :group(outer) }]
  if may_capture_lone_bracket(nodes) {
    expect drawn_grammar([nodes]) fails PatternError { problem: :unbalanced_part("n"), .. }
  } else {
    _ = drawn_grammar([nodes])
  }
}

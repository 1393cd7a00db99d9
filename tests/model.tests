// Compares the package with a slow model that shares none of its code.
import islands { Captured, Choice, Grammar, Island, PatternError }
import random
import ./helpers { grammar_for_all }
import ./samples { Piece, Range, Sample, language, pairs, random_plain_token, random_sample, words }

const stops: List<Text> = [";", "["]

type Element = literal(Text) | word | string | stop | hole | group(Group)
data Group { nodes: List<Node>, mark: Text, separator: Text?, is_named: Bool }
data Node { name: Text, element: Element }

type Captures = List<(Text, Range)>

// `rounds` shows every capture, with brackets around each part and each of its rounds.
data Found { island: Text, range: Range, outside: Captures, all: Captures, rounds: Text }
data Missed { island: Text, range: Range, reason: Text, expected: Text, obstacle: Range }
data Outcome { found: List<Found> = [], missed: List<Missed> = [] }

fn random_token(edit rng: random.Rng) -> Element {
  match rng.below(8) {
    0 | 1 => :word
    2 => :string
    3 => :stop
    else => :literal(random_plain_token(edit rng))
  }
}

fn random_pattern(edit rng: random.Rng) -> List<Node> {
  var nodes = List<Node>()
  for count in 0..1 + rng.below(3) {
    if count > 0 and rng.below(3) > 0 { nodes.push(Node { name: "h{count}", element: :hole }) }
    nodes.push(Node { name: "c{count}", element: random_token(edit rng) })
  }

  nodes
}

// Its holes may be anywhere but first, so it may be one that has to be refused.
fn random_pattern_with_parts(edit rng: random.Rng) -> List<Node> {
  var parts_left = 3
  var nodes: List<Node> = [Node { name: "first", element: random_token(edit rng) }]
  nodes += random_nodes(edit rng, "c", edit parts_left)
  if rng.below(3) > 0 {
    nodes.push(Node { name: "last", element: random_token(edit rng) })
  }

  nodes
}

fn random_nodes(edit rng: random.Rng, prefix: Str, edit parts_left: Int) -> List<Node> {
  var nodes = List<Node>()
  for index in 0..1 + rng.below(3) {
    name = "{prefix}{index}"
    element: Element = if parts_left > 0 and rng.below(2) == 0 {
      parts_left -= 1
      mark = ["?", "*", "+"][rng.below(3)]
      separator = if mark != "?" and rng.below(2) == 0 {
        some(random_plain_token(edit rng))
      } else {
        none
      }

      inner = random_nodes(edit rng, name, edit parts_left)
      :group(Group { nodes: inner, mark, separator, is_named: rng.below(2) == 0 })
    } else if rng.below(3) == 0 {
      :hole
    } else {
      random_token(edit rng)
    }

    nodes.push(Node { name, element })
  }

  nodes
}

// Returns tokens that are likely to fit.
fn random_spelling(edit rng: random.Rng, nodes: [Node]) -> List<Text> {
  var texts = List<Text>()
  for node in nodes {
    match node.element {
      :literal(text) => texts.push(text)
      :word => texts.push(words[rng.below(words.size)])
      :string => texts.push(`"a"`)
      :stop => texts.push(stops[rng.below(stops.size)])
      :hole => for _ in 0..rng.below(3) { texts.push(random_plain_token(edit rng)) }
      :group(group) => for round in 0..rng.below(if group.mark == "?" { 2 } else { 4 }) {
        if round > 0 and group.separator is some(separator) { texts.push(separator) }
        texts += random_spelling(edit rng, group.nodes)
      }
    }
  }

  texts
}

fn written(nodes: [Node]) -> Text {
  var text = ""
  for node in nodes {
    text.add(match node.element {
      :literal(token) => "{token} "
      :word => "${node.name}:word "
      :string => "${node.name}:string "
      :stop => "$_:stop "
      :hole => "${node.name} "
      :group(group) => {
        separator = group.separator.map(token => "$/ {token} ") else ""
        opening = if group.is_named { "$<{node.name}>(" } else { "$(" }
        "{opening} {written(group.nodes)}{separator}$){group.mark} "
      }
    })
  }

  text
}

fn names_in(nodes: [Node]) -> List<Text> {
  nodes.flat_map(node => match node.element {
    :word | :string | :hole => [node.name]
    :literal(_) | :stop => List<Text>()
    :group(group) if group.is_named => names_in(group.nodes) + [node.name]
    :group(group) => names_in(group.nodes)
  })
}

fn separator_of(group: Group) -> List<Node> {
  text = group.separator else return []
  [Node { name: "", element: :literal(text) }]
}

// Writes the pattern out in every way that gives each part up to two rounds, none of them empty.
fn expansions(nodes: [Node]) -> List<List<Node>> {
  var all: List<List<Node>> = [[]]
  for node in nodes {
    var forms: List<List<Node>> = [[node]]
    if node.element is :group(group) {
      rounds = expansions(group.nodes).filter(round => not round.is_empty())
      forms = copy rounds
      if group.mark != "+" { forms.push([]) }
      if group.mark != "?" {
        forms += rounds.flat_map(a => rounds.map(b => a + separator_of(group) + b))
      }
    }

    all = all.flat_map(before => forms.map(form => before + form))
  }

  all
}

// For each hole's name, what could come next. The end of the pattern is given as a hole.
type Followers = Map<Text, List<Element>>

fn followers_in(nodes: [Node]) -> Followers {
  var followers = Followers()
  for form in expansions(nodes) {
    for at, node in form {
      if node.element is not :hole { continue }
      followers.get_or_insert(node.name, []).push_unique(form.get(at + 1)?.element else :hole)
    }
  }

  followers
}

fn is_balanced(tokens: [Piece]) -> Bool {
  var awaited = List<Text>()
  for token in tokens {
    if pairs.first_where(pair => pair.0 == token.text) is some(opened) {
      awaited.push(opened.1)
    } else if pairs.any(pair => pair.1 == token.text) and awaited.pop() != token.text {
      return false
    }
  }

  awaited.is_empty()
}

// The brackets that could be taken outside holes, with up to two rounds of each part.
fn bracket_runs(nodes: [Node]) -> List<List<Text>> {
  var all: List<List<Text>> = [[]]
  for node in nodes {
    var runs: List<List<Text>> = [[]]
    match node.element {
      :literal(text) => if pairs.any(pair => text == pair.0 or text == pair.1) { runs = [[text]] }
      :stop => runs.push(["["])
      :word | :string | :hole => {}
      :group(group) => {
        runs = bracket_runs(group.nodes)
        if group.mark != "+" { runs.push([]) }
        if group.mark != "?" {
          runs += bracket_runs(group.nodes + separator_of(group) + group.nodes)
        }
      }
    }

    all = Set.of(all.flat_map(before => runs.map(run => before + run))).keys()
  }

  all
}

fn may_capture_lone_bracket(nodes: [Node]) -> Bool {
  nodes.any(node => {
    :group(group) = node.element else return false
    may_capture_lone_bracket(group.nodes)
      or (group.is_named
        and bracket_runs([node]).any(run => not is_balanced(samples.sample_of(run).tokens)))
  })
}

fn without_part_names(nodes: [Node]) -> List<Node> {
  nodes.map(node => {
    :group(group) = node.element else return node
    unnamed = Group { ..group, nodes: without_part_names(group.nodes), is_named: false }
    Node { ..node, element: :group(unnamed) }
  })
}

fn fits(element: Element, tokens: [Piece], at: Int) -> Bool {
  token = tokens.get(at) else return false
  match element {
    :literal(text) => token.text == text
    :word => words.has(token.text)
    :string => token.contents is not none
    :stop => stops.has(token.text)
    :hole | :group(_) => panic("it isn't a token")
  }
}

fn described(element: Element) -> Text {
  match element {
    :literal(text) => "'{text}'"
    :word => "a word"
    :string => "a string"
    :stop => "';' or '['"
    :hole | :group(_) => panic("it isn't a token")
  }
}

// The shortest balanced run that one of `next` follows, or failing that, the longest balanced run.
fn hole_end(tokens: [Piece], start: Int, next: [Element]) -> Int {
  var longest = start
  for end in start..=tokens.size {
    if not is_balanced(tokens[start..end]) { continue }
    if next.any(element => fits(element, tokens, end)) { return end }
    longest = end
  }

  longest
}

// Why the bracket at `at` stopped a hole.
fn bracket_reason(tokens: [Piece], at: Int) -> Str {
  for first in 0..at {
    if pairs.has((tokens[first].text, tokens[at].text)) and is_balanced(tokens[first + 1..at]) {
      return "closing"
    }
  }

  "unbalanced"
}

fn range_of(tokens: [Piece], start: Int, end: Int) -> Range {
  if start == end { return (tokens[start - 1].end, tokens[start - 1].end) }
  (tokens[start].start, tokens[end - 1].end)
}

// An attempt so far. If it has failed, `expected` says what it lacked.
data Walk {
  at: Int,
  all: Captures = [],
  rounds: Text = "",
  took_spelled_out: Bool = false,
  hole_was_stopped: Bool = false,
  expected: Text? = none,
}

fn Walk.take_all(edit self, nodes: [Node], followers: Followers, tokens: [Piece]) {
  for node in nodes {
    (start, earlier) = (@at, @all.size)
    match node.element {
      :group(group) => @take_rounds(group, followers, tokens)
      :hole => {
        next = followers.get(node.name) else panic("every hole has followers")
        @at = hole_end(tokens, start, next)
        @hole_was_stopped = not next.any(element => fits(element, tokens, @at))
      }
      else => if fits(node.element, tokens, start) {
        @at += 1
        @hole_was_stopped = false
        if node.element is :literal(_) | :stop { @took_spelled_out = true }
      } else {
        @expected = described(node.element)
      }
    }

    if @expected is not none { return }
    if node.element is :hole | :word | :string | :group(Group { is_named: true, .. }) {
      @all.insert(earlier, (node.name, range_of(tokens, start, @at)))
      @rounds.add("{node.name}{range_of(tokens, start, @at)}")
    }
  }
}

fn Walk.take_rounds(edit self, group: Group, followers: Followers, tokens: [Piece]) {
  // A caller asks for a part's rounds by a name in it.
  (open, close) = if names_in(group.nodes).is_empty() { ("", "") } else { ("[", "]") }
  @rounds.add(open)
  var count = 0
  while count == 0 or group.mark != "?" {
    var trial = copy self
    if count > 0 { trial.take_all(separator_of(group), followers, tokens) }
    if trial.expected is not none { break }
    start = trial.at
    trial.rounds.add(open)
    trial.take_all(group.nodes, followers, tokens)
    trial.rounds.add(close)
    if trial.expected is not none or trial.at == start {
      if count == 0 and group.mark == "+" {
        if trial.expected is none { @expected = "an item" } else { self = trial }
      }

      break
    }

    self = trial
    count += 1
  }

  @rounds.add(close)
}

fn Outcome.attempt(edit self, nodes: [Node], followers: Followers, sample: Sample, start: Int) {
  tokens = sample.tokens
  var walk = Walk { at: start }
  walk.take_all(nodes, followers, tokens)
  walk.all.sort_by(((_, range)) => range.0)
  Walk { at, all, rounds, .. } = walk
  if walk.expected is some(expected) {
    if not walk.took_spelled_out { return }
    (reason, obstacle) = if at == tokens.size {
      ("end", (sample.source.size, sample.source.size))
    } else {
      (
        if walk.hole_was_stopped { bracket_reason(tokens, at) } else { "token" },
        range_of(tokens, at, at + 1),
      )
    }

    range = range_of(tokens, start, at)
    @missed.push(Missed { island: written(nodes), range, reason, expected, obstacle })
    return
  }

  island = written(nodes)
  range = range_of(tokens, start, at)
  crossed = @found.filter(other => other.range.0 < range.0 < other.range.1 < range.1)
  if crossed.min_by(other => other.range.1 - other.range.0) is some(innermost) {
    @missed.push(Missed {
      island,
      range,
      reason: "crosses",
      expected: "",
      obstacle: innermost.range,
    })
  } else {
    outside = all.filter(capture => nodes.any(node => node.name == capture.0))
    @found.push(Found { island, range, outside, all, rounds })
  }
}

fn modeled(patterns: [List<Node>], sample: Sample) -> Outcome {
  followers = patterns.map(nodes => followers_in(nodes))
  var outcome = Outcome {}
  for start in 0..sample.tokens.size {
    for index, nodes in patterns { outcome.attempt(nodes, followers[index], sample, start) }
  }

  outcome.found.sort_by(found => (found.range.0, -found.range.1))
  outcome
}

fn as_range(span: islands.Span) -> Range { (span.start, span.end) }

fn as_captures(captures: [islands.Capture]) -> Captures {
  captures.map(capture => (capture.name, as_range(capture.span)))
}

fn as_rounds(captured: Captured, nodes: [Node]) -> Text {
  var text = ""
  for node in nodes {
    if node.element is :group(group) and names_in(group.nodes).last() is some(name) {
      text.add(
        "[{captured.rounds(name).map(round => "[{as_rounds(round, group.nodes)}]").join("")}]"
      )
    }

    for span in captured.named(node.name) { text.add("{node.name}{as_range(span)}") }
  }

  text
}

fn pattern_of(found: islands.Match, patterns: [List<Node>]) -> List<Node> {
  patterns.first_where(each => written(each) == found.island) else panic("no such island")
}

fn as_found(found: islands.Match, captured: Captured, patterns: [List<Node>]) -> Found {
  nodes = pattern_of(found, patterns)
  Found {
    island: found.island,
    range: as_range(found.span),
    outside: as_captures(found.captures),
    all: as_captures(captured.all()),
    rounds: as_rounds(captured, nodes),
  }
}

fn as_missed(miss: islands.NearMiss) -> Missed {
  (reason, expected): (Text, Text) = match miss.reason {
    :wrong_token(expected) => ("token", expected)
    :closing_bracket(expected) => ("closing", expected)
    :unbalanced_bracket(expected) => ("unbalanced", expected)
    :end_of_source(expected) => ("end", expected)
    :crosses_match => ("crosses", "")
  }

  Missed {
    island: miss.island,
    range: as_range(miss.span),
    reason,
    expected,
    obstacle: as_range(miss.obstacle),
  }
}

fn drawn_grammar(patterns: [List<Node>]) -> Grammar {
  grammar_for_all(patterns.map(nodes => written(nodes)), language, [
    Choice { name: "stop", tokens: stops },
  ])
}

fn compare_with_model(seed: u64) -> (Sample, Outcome) {
  var rng = random.new(seed)
  sample = random_sample(edit rng)
  patterns = List.filled_by(1 + rng.below(3), _ => random_pattern(edit rng))
  (sample, compare(patterns, sample))
}

// Random text would seldom have several rounds, so the source is spelled from the patterns, and
// then damaged.
fn compare_parts_with_model(seed: u64) -> Outcome {
  var rng = random.new(seed), patterns = List<List<Node>>(), texts = List<Text>()
  while patterns.size < 2 {
    nodes = random_pattern_with_parts(edit rng)
    if followers_in(nodes).any((_, next) => next.has(:hole)) {
      expect drawn_grammar([nodes]) fails PatternError {
        problem: :hole_without_end(_) | :hole_may_lack_end(_),
        ..,
      }
    } else if may_capture_lone_bracket(nodes) {
      expect drawn_grammar([nodes]) fails PatternError { problem: :unbalanced_part(_), .. }
      patterns.push(without_part_names(nodes))
    } else {
      patterns.push(nodes)
    }
  }

  for _ in 0..3 { texts += random_spelling(edit rng, patterns[rng.below(2)]) }
  for _ in 0..rng.below(3) { texts[rng.below(texts.size)] = random_plain_token(edit rng) }
  sample = samples.sample_of(texts)
  expect_names_change_nothing_else(patterns, sample.source)
  compare(patterns, sample)
}

// This compares the package with itself, so it doesn't rest on the model.
fn expect_names_change_nothing_else(patterns: [List<Node>], source: Str) {
  unnamed_patterns = patterns.map(nodes => without_part_names(nodes))
  named = drawn_grammar(patterns).extract(source)
  unnamed = drawn_grammar(unnamed_patterns).extract(source)
  expect named.near_misses.map(miss => (miss.span, miss.reason, miss.obstacle))
    == unnamed.near_misses.map(miss => (miss.span, miss.reason, miss.obstacle))
  expect named.matches.map(found => found.span) == unnamed.matches.map(found => found.span)
  for index, found in unnamed.matches {
    names = names_in(pattern_of(found, unnamed_patterns))
    expect named.captured(named.matches[index]).all().filter(capture => names.has(capture.name))
      == unnamed.captured(found).all()
  }
}

fn compare(patterns: [List<Node>], sample: Sample) -> Outcome {
  grammar = drawn_grammar(patterns)
  actual = grammar.extract(sample.source)
  expected = modeled(patterns, sample)
  expect actual.matches.map(found => as_found(found, actual.captured(found), patterns))
    == expected.found
  expect actual.unclosed.map(as_range) == sample.unclosed
  expect_tree(actual.matches)
  for token in sample.tokens { expect grammar.unquote(token.text) == token.contents }

  missed = actual.near_misses.map(as_missed)
  expect missed.size == expected.missed.size and expected.missed.all(miss => missed.has(miss))
  expect missed.all(miss => expected.missed.has(miss))
  expect missed.map(miss => miss.range.0).is_sorted()
  expected
}

fn expect_tree(matches: [islands.Match]) {
  indexes = List.filled_by(matches.size, index => index)
  for index, found in matches {
    earlier = matches[..index]
    expect earlier.all(
      other => other.span.end <= found.span.start or found.span.end <= other.span.end
    )
    expect found.parent == earlier.find_last_where(other => found.span.end <= other.span.end)
    expect found.children.map(child => Int(child))
      == indexes.filter(other => matches[other].parent == index)
  }
}

test "any patterns and source give the model's answer" (seed: u64) { _ = compare_with_model(seed) }

test "a fixed run of samples agrees with the model, and reaches every kind of piece and outcome" {
  var counts = Map<Text, Int>(), features = Map<Text, Int>()
  for seed in 0..15_000 {
    (sample, outcome) = compare_with_model(u64(seed))
    for feature in sample.features { features.increment(feature) }
    for _ in outcome.found { counts.increment("match") }
    for miss in outcome.missed { counts.increment(miss.reason) }
  }

  expect counts.size == 6 and counts.all((_, count) => count >= 100)

  // 8 kinds are closed, 5 run to the end of the source, and 4 stop at each of a line's 4 endings.
  // There are also 4 operators, and the apostrophe that opens nothing.
  expect features.size == 8 + 5 + 4 * 4 + 4 + 1 and features.all((_, count) => count >= 50)
}

test "any patterns with parts give the model's answer, or are refused as it says" (seed: u64) {
  _ = compare_parts_with_model(seed)
}

test "a fixed run of patterns with parts agrees with the model, and reaches every outcome" {
  set_time_limit(120s)
  var counts = Map<Text, Int>()
  for seed in 0..5_000 {
    outcome = compare_parts_with_model(u64(seed))
    for miss in outcome.missed {
      counts.increment(if miss.expected == "an item" { "item" } else { miss.reason })
    }

    for found in outcome.found {
      // These show a skipped part, a second round, and a round that ends with an inner round.
      for shape in ["[]", ")][c", "]]]]"] {
        if found.rounds.contains(shape) { counts.increment(shape) }
      }

      // A name begins with that of the part that it's in.
      for at in 1..found.all.size {
        (first, second) = (found.all[at - 1].0, found.all[at].0)
        if first == second { continue }
        if second.starts_with(first) { counts.increment("a part before its capture") }
        if first.starts_with(second) { counts.increment("a part after its capture") }
      }
    }
  }

  expect counts.size == 6 + 3 + 2 and counts.all((_, count) => count >= 50)
}

fn literals(text: Str) -> List<Node> {
  text.char_list().map(char => Node { name: "", element: :literal("{char}") })
}

// Random patterns seldom have brackets that pair up across parts, so this tries all the small ones.
test "a part is refused a name just if it could take unbalanced brackets" {
  runs: List<Text> = ["", "(", ")", "[", "]", "()", ")(", "][", "(;("]
  mark = each("?", "*", "+")
  separator: Text? = if mark == "?" or each(true, false) { none } else { each(";", "(", ")") }
  inner = Group { nodes: literals(each(runs[1..])), mark, separator, is_named: false }
  inside = literals(each(runs)) + [Node { name: "", element: :group(inner) }] + literals(each(runs))
  outer = Group { nodes: inside, mark: "*", separator: none, is_named: true }
  nodes = literals("a") + [Node { name: "n", element: :group(outer) }]
  if may_capture_lone_bracket(nodes) {
    expect drawn_grammar([nodes]) fails PatternError { problem: :unbalanced_part("n"), .. }
  } else {
    _ = drawn_grammar([nodes])
  }
}

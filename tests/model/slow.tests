// The slow model: which patterns are refused, and what the others find. It imports nothing from the
// package, and has to stay that way, or one slip could change both. Start reading at `modeled`.
import ../samples { Piece, Range, Sample, pairs, words }
import ./patterns { Element, Group, Node, names_in, stops, written }

pub type Captures = List<(Text, Range)>

// What a match or a round took, in its pattern's order. A named part's capture follows its rounds.
// A caller asks for a part's rounds by a name inside it, so a part with no such name is left out.
pub type Taken = capture(Text, Range) | rounds(List<List<Taken>>)

// `outside` has the captures outside parts, and `all` has every capture in source order.
pub data Found { island: Text, range: Range, outside: Captures, all: Captures, taken: List<Taken> }

pub type Reason = wrong_token | closing_bracket | unbalanced_bracket | end_of_source | crosses_match
pub data Missed { island: Text, range: Range, reason: Reason, expected: Text, obstacle: Range }

pub data Outcome { found: List<Found> = [], missed: List<Missed> = [] }

fn separator_of(group: Group) -> List<Node> {
  text = group.separator else return []
  [Node { name: "", element: :literal(text) }]
}

// Writes the pattern out in every way that gives each part up to two rounds, none of them empty.
fn expansions(nodes: [Node]) -> List<List<Node>> {
  var all: List<List<Node>> = [[]]
  for node in nodes {
    var forms: List<List<Node>> = [[node]]
    if node.element is :group(group) {
      rounds = expansions(group.nodes).filter(round => not round.is_empty())
      forms = copy rounds
      if group.mark != "+" { forms.push([]) }
      if group.mark != "?" {
        forms += rounds.flat_map(a => rounds.map(b => a + separator_of(group) + b))
      }
    }

    all = all.flat_map(before => forms.map(form => before + form))
  }

  all
}

// For each hole's name, what could come next. The end of the pattern is given as a hole.
type Followers = Map<Text, List<Element>>

fn followers_in(nodes: [Node]) -> Followers {
  var followers = Followers()
  for form in expansions(nodes) {
    for at, node in form {
      if node.element is not :hole { continue }
      followers.get_or_insert(node.name, []).push_unique(form.get(at + 1)?.element else :hole)
    }
  }

  followers
}

// Whether a hole could come last or straight before a hole, so that the pattern has to be refused.
pub fn has_endless_hole(nodes: [Node]) -> Bool {
  followers_in(nodes).any((_, next) => next.has(:hole))
}

fn is_balanced(tokens: [Piece]) -> Bool {
  var awaited = List<Text>()
  for token in tokens {
    if pairs.first_where(pair => pair.0 == token.text) is some(opened) {
      awaited.push(opened.1)
    } else if pairs.any(pair => pair.1 == token.text) and awaited.pop() != token.text {
      return false
    }
  }

  awaited.is_empty()
}

// The brackets that could be taken outside holes, with up to two rounds of each part.
fn bracket_runs(nodes: [Node]) -> List<List<Text>> {
  var all: List<List<Text>> = [[]]
  for node in nodes {
    var runs: List<List<Text>> = [[]]
    match node.element {
      :literal(text) => if pairs.any(pair => text == pair.0 or text == pair.1) { runs = [[text]] }
      :stop => runs.push(["["])
      :word | :string | :hole => {}
      :group(group) => {
        runs = bracket_runs(group.nodes)
        if group.mark != "+" { runs.push([]) }
        if group.mark != "?" {
          runs += bracket_runs(group.nodes + separator_of(group) + group.nodes)
        }
      }
    }

    all = Set.of(all.flat_map(before => runs.map(run => before + run))).keys()
  }

  all
}

pub fn may_capture_lone_bracket(nodes: [Node]) -> Bool {
  nodes.any(node => {
    :group(group) = node.element else return false
    may_capture_lone_bracket(group.nodes)
      or (group.is_named
        and bracket_runs([node]).any(run => not is_balanced(samples.sample_of(run).tokens)))
  })
}

fn fits(element: Element, tokens: [Piece], at: Int) -> Bool {
  token = tokens.get(at) else return false
  match element {
    :literal(text) => token.text == text
    :word => words.has(token.text)
    :string => token.contents is not none
    :stop => stops.has(token.text)
    :hole | :group(_) => panic("it isn't a token")
  }
}

fn described(element: Element) -> Text {
  match element {
    :literal(text) => "'{text}'"
    :word => "a word"
    :string => "a string"
    :stop => "';' or '['"
    :hole | :group(_) => panic("it isn't a token")
  }
}

// The shortest balanced run that one of `next` follows, or failing that, the longest balanced run.
fn hole_end(tokens: [Piece], start: Int, next: [Element]) -> Int {
  var longest = start
  for end in start..=tokens.size {
    if not is_balanced(tokens[start..end]) { continue }
    if next.any(element => fits(element, tokens, end)) { return end }
    longest = end
  }

  longest
}

// Why the bracket at `at` stopped a hole.
fn bracket_reason(tokens: [Piece], at: Int) -> Reason {
  for first in 0..at {
    if pairs.has((tokens[first].text, tokens[at].text)) and is_balanced(tokens[first + 1..at]) {
      return :closing_bracket
    }
  }

  :unbalanced_bracket
}

fn range_of(tokens: [Piece], start: Int, end: Int) -> Range {
  if start == end { return (tokens[start - 1].end, tokens[start - 1].end) }
  (tokens[start].start, tokens[end - 1].end)
}

// An attempt so far. If it has failed, `expected` says what it lacked.
data Walk {
  at: Int,
  all: Captures = [],
  taken: List<Taken> = [],
  took_spelled_out: Bool = false,
  hole_was_stopped: Bool = false,
  expected: Text? = none,
}

fn Walk.take_all(edit self, nodes: [Node], followers: Followers, tokens: [Piece]) {
  for node in nodes {
    (start, earlier) = (@at, @all.size)
    match node.element {
      :group(group) => @take_rounds(group, followers, tokens)
      :hole => {
        next = followers.get(node.name) else panic("every hole has followers")
        @at = hole_end(tokens, start, next)
        @hole_was_stopped = not next.any(element => fits(element, tokens, @at))
      }
      else => if fits(node.element, tokens, start) {
        @at += 1
        @hole_was_stopped = false
        if node.element is :literal(_) | :stop { @took_spelled_out = true }
      } else {
        @expected = described(node.element)
      }
    }

    if @expected is not none { return }
    if node.element is :hole | :word | :string | :group(Group { is_named: true, .. }) {
      @all.insert(earlier, (node.name, range_of(tokens, start, @at)))
      @taken.push(:capture(node.name, range_of(tokens, start, @at)))
    }
  }
}

fn Walk.take_rounds(edit self, group: Group, followers: Followers, tokens: [Piece]) {
  var rounds = List<List<Taken>>()
  while rounds.is_empty() or group.mark != "?" {
    var trial = Walk { ..self, taken: [] }
    if not rounds.is_empty() { trial.take_all(separator_of(group), followers, tokens) }
    if trial.expected is not none { break }
    start = trial.at
    trial.take_all(group.nodes, followers, tokens)
    if trial.expected is not none or trial.at == start {
      if rounds.is_empty() and group.mark == "+" {
        if trial.expected is none { @expected = "an item" } else { self = trial }
      }

      break
    }

    rounds.push(trial.taken)
    self = Walk { ..trial, taken: @taken }
  }

  if not names_in(group.nodes).is_empty() { @taken.push(:rounds(rounds)) }
}

fn Outcome.attempt(edit self, nodes: [Node], followers: Followers, sample: Sample, start: Int) {
  tokens = sample.tokens
  var walk = Walk { at: start }
  walk.take_all(nodes, followers, tokens)
  walk.all.sort_by(((_, range)) => range.0)
  Walk { at, all, taken, .. } = walk
  if walk.expected is some(expected) {
    if not walk.took_spelled_out { return }
    (reason, obstacle) = if at == tokens.size {
      (Reason.end_of_source, (sample.source.size, sample.source.size))
    } else {
      (
        if walk.hole_was_stopped { bracket_reason(tokens, at) } else { :wrong_token },
        range_of(tokens, at, at + 1),
      )
    }

    range = range_of(tokens, start, at)
    @missed.push(Missed { island: written(nodes), range, reason, expected, obstacle })
    return
  }

  island = written(nodes)
  range = range_of(tokens, start, at)
  crossed = @found.filter(other => other.range.0 < range.0 < other.range.1 < range.1)
  if crossed.min_by(other => other.range.1 - other.range.0) is some(innermost) {
    @missed.push(Missed {
      island,
      range,
      reason: :crosses_match,
      expected: "",
      obstacle: innermost.range,
    })
  } else {
    outside = all.filter(capture => nodes.any(node => node.name == capture.0))
    @found.push(Found { island, range, outside, all, taken })
  }
}

pub fn modeled(patterns: [List<Node>], sample: Sample) -> Outcome {
  followers = patterns.map(nodes => followers_in(nodes))
  var outcome = Outcome {}
  for start in 0..sample.tokens.size {
    for index, nodes in patterns { outcome.attempt(nodes, followers[index], sample, start) }
  }

  outcome.found.sort_by(found => (found.range.0, -found.range.1))
  outcome
}

// Turns a pattern's text into the steps that a match takes.
import ./chars { is_word_char }
import ./lexer { Lexer }
import ./pairing
import ./problems { PatternProblem, as_written }
import ./steps {
  Part, Repeat, Step, are_joined, holds_only_before, holes_wait_for_next, is_pattern,
  starts_with_token,
}
import ./wanted { Literal, Wanted }

// A kind of token that the caller defines, for a pattern to use as $name:kind. It matches any one
// of its tokens.
pub data Choice { name: Text, tokens: List<Text> }

// A pattern as it's written, before its parts are gathered and each hole is given its stops.
type Element = hole(Text?) | token(TokenStep) | open(Text?) | close(Repeat, Wanted?)
type TokenStep = Step where it.action is :token(_)

// A part whose end hasn't been reached: where its $( is, its name, and what came before it.
data OpenPart { at: Size, name: Text?, steps_before: List<Step>, names_before: Size }

// Returns the pattern's parts, of which the last is the whole pattern.
pub fn parse(pattern: Str, lexer: Lexer, choices: [Choice]) -> List<Part> fails PatternProblem {
  claim if succeeds { is_pattern(result) }
  claim if succeeds { holes_wait_for_next(result) }
  claim if succeeds { pairing.named_parts_pair_up(result) }

  (elements, touching) = read_elements(pattern, lexer, choices)
  first = elements.first() else fail :empty
  if first is :hole(_) { fail :starts_with_hole }
  if first is :open(_) { fail :starts_with_part }

  var parts = List<Part>(), open = List<OpenPart>(), steps = List<Step>(), names = List<Text>()
  for at, element in elements {
    invariant every each in open { each.at < at and each.names_before <= names.size }
    invariant if at == 0 {
      open.is_empty() and steps.is_empty()
    } else {
      starts_with_token(
        if open.first() is some(outermost) { outermost.steps_before } else { steps }
      )
    }

    invariant holds_only_before(steps, parts.size)
    invariant every each in open { holds_only_before(each.steps_before, parts.size) }
    invariant every level, each in parts { holds_only_before(each.steps, level) }
    invariant are_joined(steps) and (every each in parts { are_joined(each.steps) })
    invariant every each in open { are_joined(each.steps_before) }
    invariant if steps.last() is some(last) and last.action is :hole(stops) {
      suit_next(stops, elements.get(at), open.is_empty())
    }

    step = match element {
      :token(single) => single
      :hole(name) => {
        stops = stops_after(elements, at, open) else {
          if elements.get(at + 1) is some(:open(_) | :close(_, _)) {
            fail :hole_may_lack_end(as_written(name))
          }

          fail :hole_without_end(as_written(name))
        }

        Step { action: :hole(stops), name }
      }
      :open(name) => {
        steps_before = replace(edit steps, [])
        open.push(OpenPart { at, name, steps_before, names_before: names.size })
        continue
      }
      :close(repeat, separator) => {
        opened = open.pop() else fail :unopened_part
        if steps.is_empty() { fail :empty_part }
        parts.push(Part {
          steps: replace(edit steps, opened.steps_before),
          names: Frozen.of(copy names[opened.names_before..]),
          repeat,
          separator,
        })

        Step { action: :rounds(parts.size - 1), name: opened.name }
      }
    }

    if step.name is some(name) {
      if names.has(name) { fail :repeated_name(name) }
      names.push(name)
    }

    steps.push(step)
  }

  if not open.is_empty() { fail :unclosed_part }
  parts.push(Part { steps, names: Frozen.of(names) })
  pairing.check_named_parts(parts)

  // This comes last, since a space wouldn't mend a pattern that has another problem.
  if touching is some(problem) { fail problem }
  parts
}

// Returns the tokens that could come next after the hole at `hole`, which is inside the parts that
// are `open`. Returns none if another hole could, or the end of the pattern.
fn stops_after(elements: [Element], hole: Size, open: [OpenPart]) -> List<Wanted>? {
  proved require hole < elements.size and every each in open { each.at < hole }
  claim if result is some(found) { suit_next(found, elements.get(hole + 1), open.is_empty()) }

  var stops = List<Wanted>(), at = hole
  for done, around in reverse open {
    invariant if done == open.size {
      at == hole and stops.is_empty()
    } else {
      elements.get(hole + 1) is some(:open(_) | :close(_, _))
    }

    ahead = look_ahead(elements, at + 1, edit stops)
    :close(close, repeat, separator) = ahead else return if ahead is :token { stops } else { none }
    if separator is some(wanted) {
      stops.push(wanted)
    } else if repeat is not :optional {
      if look_ahead(elements, around.at + 1, edit stops) is :no_token { return none }
    }

    at = close
  }

  // A $) here has no $(, and is refused for that.
  if look_ahead(elements, at + 1, edit stops) is :no_token { none } else { stops }
}

// Whether a hole's stops suit the element straight after it.
spec fn suit_next(stops: [Wanted], next: Element?, is_outside_parts: Bool) -> Bool {
  match next {
    none => not is_outside_parts
    some(:hole(_)) => false
    some(:token(step)) => step.action is :token(wanted) and stops == [wanted]
    else => true
  }
}

// What's reached by skipping every part that can be skipped.
type Ahead = token | no_token | close(Size, Repeat, Wanted?)

// Adds each token that could be the first to be taken, from `start` to the end of its part.
fn look_ahead(elements: [Element], start: Size, edit stops: List<Wanted>) -> Ahead {
  proved require start <= elements.size
  claim if result is :close(at, _, _) { start <= at < elements.size }
  claim match elements.get(start) {
    none | some(:hole(_)) => result is :no_token
    some(:token(step)) =>
      result is :token and step.action is :token(wanted) and stops == old stops + [wanted]
    else => true
  }

  var depth = 0
  var taken_at: Int? = none  // The depth of a round that has to have taken a token by now.
  for at in start..elements.size {
    invariant if at == start {
      depth == 0 and taken_at is none and stops == old stops
    } else {
      elements[start] is :open(_)
    }

    match elements[at] {
      :hole(_) => if taken_at is none { return :no_token }
      :token(step) => if taken_at is none and step.action is :token(wanted) {
        stops.push(wanted)
        taken_at = depth
      }
      :open(_) => depth += 1
      :close(repeat, separator) => {
        if depth == 0 { return :close(at, repeat, separator) }

        // An empty round is dropped, so what follows a + part can't be first, nor can a separator.
        if taken_at is none or taken_at == depth {
          taken_at = if repeat is :at_least_one { depth - 1 } else { none }
        }

        depth -= 1
      }
    }

    if taken_at == 0 { return :token }
  }

  if depth > 0 { :token } else { :no_token }  // An unclosed part is refused for that.
}

// Also returns the problem with the first word that touches what it shouldn't, or else the first
// prefix.
fn read_elements(pattern: Str, lexer: Lexer, choices: [Choice]) -> (List<Element>, PatternProblem?)
    fails PatternProblem {
  var elements = List<Element>(), spacing = Spacing {}, rest = pattern
  while not rest.is_empty() {
    decreases rest.size

    for literal in take_literals(edit rest, lexer, edit spacing) {
      elements.push(:token(Step { action: :token(:one_of([literal])) }))
    }

    if rest.is_empty() { break }
    if take_mark(edit rest, lexer, edit spacing) is some(mark) {
      elements.push(mark)
    } else {
      capture = take_capture(edit rest, lexer, choices)
      spacing.add_capture(capture, lexer)
      elements.push(capture)
    }
  }

  (elements, spacing.word_problem else spacing.prefix_problem)
}

// Watches for words that touch, and for a prefix that touches a string. It isn't told of a part's
// marks, since they keep nothing apart.
data Spacing {
  last: Edge = :other,
  tail: Tail = :spelled([]),
  word_problem: PatternProblem? = none,
  prefix_problem: PatternProblem? = none,
}

// What a piece of a pattern has at one end. A word taker is a capture that could take a word.
type Edge = word(Text) | word_taker(Text) | other

// What the pattern so far ends in: spelled-out tokens with no space among or after them, or a
// choice.
type Tail = spelled(List<Text>) | choice(List<Literal>)

// `literals` are the tokens of `text`.
fn Spacing.add_text(edit self, text: Str, literals: [Literal], lexer: Lexer) {
  var front = Edge.other, back = Edge.other
  if literals.first() is some(first) and first.is_word(lexer) and text.starts_with(first.text) {
    front = :word(first.text)
  }

  if literals.last() is some(last) and last.is_word(lexer) and text.ends_with(last.text) {
    back = :word(last.text)
  }

  @add_edge(front)
  @last = back
  @tail.add_text(text, literals)
}

fn Spacing.add_capture(edit self, capture: Element, lexer: Lexer) {
  @add_edge(capture.edge(lexer))
  before = replace(edit @tail, :spelled([]))
  :token(step) = capture else return
  match step.action {
    :token(:one_of(literals)) => @tail = :choice(literals)
    :token(:string) => if @prefix_problem is none and before.find_prefix(lexer) is some(prefix) {
      @prefix_problem = :prefix_touches_string(prefix, as_written(step.name))
    }
    else => {}
  }
}

fn Spacing.add_edge(edit self, take edge: Edge) {
  @word_problem = @word_problem else match (@last, edge) {
    (:word(first), :word(second)) => PatternProblem.words_touch(first, second)
    (:word(_), :word_taker(name)) | (:word_taker(name), :word(_)) =>
      PatternProblem.touches_word(name)
    else => none
  }

  @last = edge
}

fn Element.edge(self, lexer: Lexer) -> Edge {
  match self {
    :hole(name) => :word_taker(as_written(name))
    :token(step) if step.action is :token(wanted) and wanted.may_be_word(lexer) =>
      :word_taker(as_written(step.name))
    else => :other
  }
}

fn Tail.add_text(edit self, text: Str, literals: [Literal]) {
  var tokens = List<Text>(), before = text
  for literal in reverse literals {
    before = before.strip_suffix(literal.text) else break
    tokens.push(literal.text)
  }

  tokens.reverse()
  if before.is_empty() and edit self is :spelled(earlier) {
    earlier.append(tokens)
  } else {
    self = :spelled(tokens)
  }
}

// Returns the longest prefix that its last tokens spell, or the first that's in its choice.
fn Tail.find_prefix(self, lexer: Lexer) -> Text? {
  match self {
    :choice(literals) => literals.first_where(literal => lexer.is_string_prefix(literal.text))?.text
    :spelled(tokens) => {
      text = tokens.join("")
      var rest = text[..]
      for token in tokens {
        if lexer.is_string_prefix(rest) { return rest }
        rest = rest.trim_prefix(token)
      }

      none
    }
  }
}

// Takes the tokens that are spelled out before the next capture or mark.
fn take_literals(edit rest: Str, lexer: Lexer, edit spacing: Spacing) -> List<Literal>
    fails PatternProblem {
  claim rest.size <= old rest.size

  text = take_plain_text(edit rest)
  if text.is_empty() { return [] }
  literals = read_literals(text, lexer)
  spacing.add_text(text, literals, lexer)
  literals
}

// Takes the text before the next capture or mark, with each $$ as one dollar sign.
fn take_plain_text(edit rest: Str) -> Text {
  claim rest.size <= old rest.size

  var text = ""
  loop {
    (before, _) = rest.cut('$')
    text.add(before)
    rest = rest[before.size..]
    rest = rest.strip_prefix("$$") else return text
    text.add("$")
  }
}

// The source's own lexer splits the text, so the two agree on what a token is.
fn read_literals(text: Str, lexer: Lexer) -> List<Literal> fails PatternProblem {
  scan = lexer.scan(text)
  if scan.has_comments { fail :has_comment }
  if not scan.unclosed.is_empty() { fail :unclosed_string }
  scan.tokens.map(token => Literal { kind: token.kind, text: token.span.text_in(text) })
}

// Takes nothing unless a part starts or ends here.
fn take_mark(edit rest: Str, lexer: Lexer, edit spacing: Spacing) -> Element? fails PatternProblem {
  claim if succeeds {
    rest.size <= old rest.size and (result is none or rest.size < old rest.size)
  }

  if skip("$(", edit rest) { return :open(none) }
  if rest.starts_with("$<") {
    name = take_name_after("$<", edit rest) else fail :invalid_part_name
    if not skip(">(", edit rest) { fail :invalid_part_name }
    return :open(capture_name(name))
  }

  if skip("$)", edit rest) { return :close(take_repeat(edit rest), none) }
  if not skip("$/", edit rest) { return none }
  [separator] = take_literals(edit rest, lexer, edit spacing) else fail :invalid_separator
  if not skip("$)", edit rest) { fail :invalid_separator }
  repeat = take_repeat(edit rest)
  if repeat is :optional { fail :invalid_separator }
  :close(repeat, Wanted.one_of([separator]))
}

fn take_repeat(edit rest: Str) -> Repeat fails PatternProblem {
  claim rest.size <= old rest.size

  for repeat in Repeat.all {
    if skip(repeat.mark, edit rest) { return repeat }
  }

  fail :missing_repeat
}

fn skip(mark: Str, edit rest: Str) -> Bool {
  claim rest.size == old rest.size - if result { mark.size } else { 0 }

  rest = rest.strip_prefix(mark) else return false
  true
}

fn take_capture(edit rest: Str, lexer: Lexer, choices: [Choice]) -> Element fails PatternProblem {
  claim if succeeds { rest.size < old rest.size }

  name = capture_name(take_name_after("$", edit rest) else fail :missing_name)
  kind = take_name_after(":", edit rest) else return :hole(name)
  wanted = find_kind(kind, lexer, choices)
  if name is some(given) and wanted.may_be_bracket() { fail :captures_bracket(given) }
  :token(Step { action: :token(wanted), name })
}

fn find_kind(kind: Str, lexer: Lexer, choices: [Choice]) -> Wanted fails PatternProblem {
  match (kind, choices.filter(choice => choice.name == kind)) {
    ("word", []) => :word
    ("string", []) => :string
    (_, []) => fail :unknown_kind(kind)
    (_, [choice]) if kind is not "word" | "string" => :one_of(choice.literals(lexer))
    else => fail :invalid_choice(kind)
  }
}

fn Choice.literals(self, lexer: Lexer) -> List<Literal> fails PatternProblem {
  if @tokens.is_empty() { fail :invalid_choice(@name) }
  var literals = List<Literal>()
  for text in @tokens {
    [literal] = read_literals(text, lexer) else fail :invalid_choice(@name)
    literals.push(literal)
  }

  literals
}

// Takes nothing unless both the mark and a name are there.
fn take_name_after(mark: Str, edit rest: Str) -> Text? {
  claim if result is none { rest.size == old rest.size } else { rest.size < old rest.size }

  after = try rest.strip_prefix(mark)
  var size = 0
  while after.bytes.decode_char(size) is some((char, width)) and is_word_char(char, ['_']) {
    proof chars.boundary_starts_char(after, size)
    size += width
  }

  if size == 0 { return none }
  rest = after[size..]
  after[..size]
}

// A pattern writes _ for no name.
fn capture_name(name: Str) -> Text? {
  if name == "_" { none } else { name }
}

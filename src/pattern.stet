// Turns a pattern's text into the steps that a match takes.
import ./chars { is_word_char }
import ./lexer { Kind, Lexer, Token }

// If a step has a name, what it passed over is captured.
pub data Step { action: Action, name: Text? = none }
  where name is none or action.is_always_balanced()

// A step takes one token, or swallows balanced text and stops before any of several.
pub type Action = token(Wanted) | hole(List<Wanted>)

pub type Wanted = word | string | one_of(List<Literal>)
pub data Literal { kind: Kind, text: Text }

// A kind of token that the caller defines, for a pattern to use as $name:kind. It matches any one
// of its tokens.
pub data Choice { name: Text, tokens: List<Text> }

pub type PatternProblem =
  | empty
  | starts_with_hole
  | hole_without_end(Text)
  | missing_name
  | repeated_name(Text)
  | unknown_kind(Text)
  | invalid_choice(Text)
  | captures_bracket(Text)
  | touches_word(Text)
  | has_comment
  | unclosed_string

PatternProblem is Shown {
  fn text(self) -> Text {
    match self {
      :empty => "it's empty"
      :starts_with_hole => "it starts with a hole, so nothing says where an island begins"
      :hole_without_end(name) => "the hole ${name} needs a token after it, to stop at"
      :missing_name => "a $ needs a name after it, or write $$ for a dollar sign"
      :repeated_name(name) => "it captures ${name} twice"
      :unknown_kind(kind) => "no kind of token is called '{kind}'"
      :invalid_choice(name) =>
        "the choice '{name}' needs a name of its own and a list of single tokens"
      :captures_bracket(name) => "${name} could capture a lone bracket, so call it $_"
      :touches_word(name) => "${name} touches a word, but a capture can't match part of a word, "
        + "so put a space there if two tokens are meant"
      :has_comment => "part of it is a comment, which can never be matched"
      :unclosed_string => "a string in it isn't closed, or has a $ inside (try $name:string or $$)"
    }
  }
}

// A pattern as it's written, before each hole is joined to the token after it.
type Element = hole(Text) | token(TokenStep)
type TokenStep = Step where it.action is :token(_)

pub fn parse(pattern: Str, lexer: Lexer, choices: [Choice]) -> List<Step> fails PatternProblem {
  claim if succeeds { result.size > 0 and result[0].action is :token(_) }
  claim if succeeds { holes_wait_for_next(result) }

  (elements, touching) = read_elements(pattern, lexer, choices)
  first = elements.first() else fail :empty
  if first is :hole(_) { fail :starts_with_hole }

  var steps = List<Step>()
  for at, element in elements {
    step = match element {
      :token(single) => single
      :hole(name) => {
        some(:token(Step { action: :token(next), .. })) =
          elements.get(at + 1) else fail :hole_without_end(name)
        Step { action: :hole([next]), name: capture_name(name) }
      }
    }

    if step.name is some(name) and steps.any(earlier => earlier.name == name) {
      fail :repeated_name(name)
    }

    steps.push(step)
  }

  // This comes last, since a space wouldn't mend a pattern that has another problem.
  if touching is some(name) { fail :touches_word(name) }
  steps
}

// Whether each hole has a step after it, which wants the token that the hole stops at.
pub spec fn holes_wait_for_next(steps: [Step]) -> Bool {
  every at, step in steps {
    if step.action is :hole(stops) {
      at + 1 < steps.size and steps[at + 1].action is :token(next) and stops == [next]
    }
  }
}

// Also returns the name of the first capture that could take a word, and touches a spelled-out one.
fn read_elements(pattern: Str, lexer: Lexer, choices: [Choice]) -> (List<Element>, Text?)
    fails PatternProblem {
  var elements = List<Element>(), touching: Text? = none, rest = pattern
  var word_taker: Text? = none  // The latest capture's name, if it could take a word.
  while not rest.is_empty() {
    decreases rest.size

    text = take_plain_text(edit rest)
    literals = read_literals(text, lexer)
    for literal in literals {
      elements.push(:token(Step { action: :token(:one_of([literal])) }))
    }

    if literals.first() is some(first) and first.is_word(lexer) and text.starts_with(first.text) {
      touching = touching else word_taker
    }

    if rest.is_empty() { break }
    capture = take_capture(edit rest, lexer, choices)
    word_taker = name_if_takes_word(capture, lexer)
    elements.push(capture)
    if literals.last() is some(last) and last.is_word(lexer) and text.ends_with(last.text) {
      touching = touching else word_taker
    }
  }

  (elements, touching)
}

fn name_if_takes_word(capture: Element, lexer: Lexer) -> Text? {
  match capture {
    :hole(name) => name
    :token(step) if step.action is :token(wanted) and wanted.may_be_word(lexer) =>
      step.name else "_"
    :token(_) => none
  }
}

// Takes the text before the next capture, with each $$ as one dollar sign.
fn take_plain_text(edit rest: Str) -> Text {
  claim rest.size <= old rest.size

  var text = ""
  loop {
    (before, _) = rest.cut('$')
    text.add(before)
    rest = rest[before.size..]
    rest = rest.strip_prefix("$$") else return text
    text.add("$")
  }
}

// The source's own lexer splits the text, so the two agree on what a token is.
fn read_literals(text: Str, lexer: Lexer) -> List<Literal> fails PatternProblem {
  scan = lexer.scan(text)
  if scan.has_comments { fail :has_comment }
  if not scan.unclosed.is_empty() { fail :unclosed_string }
  scan.tokens.map(token => Literal { kind: token.kind, text: token.span.text_in(text) })
}

fn take_capture(edit rest: Str, lexer: Lexer, choices: [Choice]) -> Element fails PatternProblem {
  claim if succeeds { rest.size < old rest.size }

  name = take_name_after("$", edit rest) else fail :missing_name
  kind = take_name_after(":", edit rest) else return :hole(name)
  wanted = find_kind(kind, lexer, choices)
  if name != "_" and wanted.may_be_bracket() { fail :captures_bracket(name) }
  :token(Step { action: :token(wanted), name: capture_name(name) })
}

fn find_kind(kind: Str, lexer: Lexer, choices: [Choice]) -> Wanted fails PatternProblem {
  match (kind, choices.filter(choice => choice.name == kind)) {
    ("word", []) => :word
    ("string", []) => :string
    (_, []) => fail :unknown_kind(kind)
    (_, [choice]) if kind is not "word" | "string" => :one_of(choice.literals(lexer))
    else => fail :invalid_choice(kind)
  }
}

fn Choice.literals(self, lexer: Lexer) -> List<Literal> fails PatternProblem {
  if @tokens.is_empty() { fail :invalid_choice(@name) }
  var literals = List<Literal>()
  for text in @tokens {
    [literal] = read_literals(text, lexer) else fail :invalid_choice(@name)
    literals.push(literal)
  }

  literals
}

// Takes nothing unless both the mark and a name are there.
fn take_name_after(mark: Str, edit rest: Str) -> Text? {
  claim if result is none { rest.size == old rest.size } else { rest.size < old rest.size }

  after = try rest.strip_prefix(mark)
  var size = 0
  while after.bytes.decode_char(size) is some((char, width)) and is_word_char(char, ['_']) {
    proof chars.boundary_starts_char(after, size)
    size += width
  }

  if size == 0 { return none }
  rest = after[size..]
  after[..size]
}

fn capture_name(name: Str) -> Text? {
  if name == "_" { none } else { name }
}

pub fn any_accepts(stops: [Wanted], token: Token, source: Str) -> Bool {
  proved require token.span.is_text_of(source)
  claim result == is_among(stops, token, source)

  stops.any(wanted => wanted.accepts(token, source))
}

pub fn Wanted.accepts(self, token: Token, source: Str) -> Bool {
  proved require token.span.is_text_of(source)
  claim result == @describes(token, source)

  match self {
    :word => token.kind is :word
    :string => token.kind is :string
    :one_of(literals) => literals.any(literal => literal.accepts(token, source))
  }
}

fn Literal.accepts(self, token: Token, source: Str) -> Bool {
  proved require token.span.is_text_of(source)
  claim result == @describes(token, source)

  token.kind == @kind and source.bytes[token.span.start..token.span.end] == @text.bytes
}

pub spec fn is_among(stops: [Wanted], token: Token, source: Str) -> Bool {
  any wanted in stops { wanted.describes(token, source) }
}

pub spec fn Wanted.describes(self, token: Token, source: Str) -> Bool {
  match self {
    :word => token.kind is :word
    :string => token.kind is :string
    :one_of(literals) => any literal in literals { literal.describes(token, source) }
  }
}

spec fn Literal.describes(self, token: Token, source: Str) -> Bool {
  span = token.span
  token.kind == @kind
    and span.end - span.start == @text.size
    and appears_at(source, @text, span.start)
}

fn Action.is_always_balanced(self) -> Bool {
  match self {
    :token(wanted) => not wanted.may_be_bracket()
    :hole(_) => true
  }
}

fn Wanted.may_be_bracket(self) -> Bool {
  self is :one_of(literals) and literals.any(literal => literal.kind is :opener(_) | :closer(_))
}

fn Wanted.may_be_word(self, lexer: Lexer) -> Bool {
  match self {
    :word => true
    :string => false
    :one_of(literals) => literals.any(literal => literal.is_word(lexer))
  }
}

// A bracket such as "do" counts here, though $name:word doesn't match it.
fn Literal.is_word(self, lexer: Lexer) -> Bool {
  @kind is :word | :opener(_) | :closer(_) and @text.chars.all(char => lexer.is_word_char(char))
}

pub fn Wanted.is_spelled_out(self) -> Bool { self is :one_of(_) }

// Every near miss holds a description, so it mustn't grow with the size of a choice.
const max_alternatives = 5

pub fn Wanted.description(self) -> Text {
  match self {
    :word => "a word"
    :string => "a string"
    :one_of(literals) if literals.size <= max_alternatives => listed(literals)
    :one_of(literals) => {
      shown = max_alternatives - 1
      "{listed(literals[..shown])} or one of {literals.size - shown} others"
    }
  }
}

fn listed(literals: [Literal]) -> Text { literals.map(literal => "'{literal.text}'").join(" or ") }

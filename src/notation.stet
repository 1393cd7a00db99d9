// Reads a pattern's text from left to right, as spelled-out tokens, captures and parts' marks.
import ./chars { is_word_char }
import ./lexer { Lexer }
import ./problems { PatternProblem }
import ./steps { Repeat, Step }
import ./wanted { Literal, Wanted }

// A kind of token that the caller defines, for a pattern to use as $name:kind. It matches any one
// of its tokens.
pub data Choice { name: Text, tokens: List<Text> }

pub type Fragment =
  | spelled(Spelling)
  | hole(Text?)
  | capture(TokenStep)
  | open(Text?)
  | close(Repeat, Spelling?)  // The spelling is the part's separator.

// All the text between one capture or mark and the next, with its spaces, and the tokens in it.
pub data Spelling { text: Text, literals: List<Literal> }

pub type TokenStep = Step where it.action is :token(_)

pub fn read_fragments(pattern: Str, lexer: Lexer, choices: [Choice]) -> List<Fragment>
    fails PatternProblem {
  var fragments = List<Fragment>(), rest = pattern
  while not rest.is_empty() {
    decreases rest.size

    if take_spelling(edit rest, lexer) is some(spelling) { fragments.push(:spelled(spelling)) }
    if rest.is_empty() { break }
    fragments.push(take_mark(edit rest, lexer) else take_capture(edit rest, lexer, choices))
  }

  fragments
}

// Returns none if a capture, a mark or the end comes first.
fn take_spelling(edit rest: Str, lexer: Lexer) -> Spelling? fails PatternProblem {
  claim rest.size <= old rest.size

  text = take_plain_text(edit rest)
  if text.is_empty() { return none }
  literals = read_literals(text, lexer)
  Spelling { text, literals }
}

// Takes the text before the next capture or mark, with each $$ as one dollar sign.
fn take_plain_text(edit rest: Str) -> Text {
  claim rest.size <= old rest.size

  var text = ""
  loop {
    (before, _) = rest.cut('$')
    text.add(before)
    rest = rest[before.size..]
    rest = rest.strip_prefix("$$") else return text
    text.add("$")
  }
}

// The source's own lexer splits the text, so the two agree on what a token is.
fn read_literals(text: Str, lexer: Lexer) -> List<Literal> fails PatternProblem {
  scan = lexer.scan(text)
  if scan.has_comments { fail :has_comment }
  if not scan.unclosed.is_empty() { fail :unclosed_string }
  scan.tokens.map(token => Literal { kind: token.kind, text: token.span.text_in(text) })
}

// Takes nothing unless a part starts or ends here.
fn take_mark(edit rest: Str, lexer: Lexer) -> Fragment? fails PatternProblem {
  claim if succeeds {
    rest.size <= old rest.size and (result is none or rest.size < old rest.size)
  }

  if skip("$(", edit rest) { return :open(none) }
  if rest.starts_with("$<") {
    name = take_name_after("$<", edit rest) else fail :invalid_part_name
    if not skip(">(", edit rest) { fail :invalid_part_name }
    return :open(capture_name(name))
  }

  if skip("$)", edit rest) { return :close(take_repeat(edit rest), none) }
  if not skip("$/", edit rest) { return none }
  separator = take_spelling(edit rest, lexer) else fail :invalid_separator
  if separator.literals.size != 1 or not skip("$)", edit rest) { fail :invalid_separator }
  repeat = take_repeat(edit rest)
  if repeat is :optional { fail :invalid_separator }
  :close(repeat, separator)
}

fn take_repeat(edit rest: Str) -> Repeat fails PatternProblem {
  claim rest.size <= old rest.size

  for repeat in Repeat.all {
    if skip(repeat.mark, edit rest) { return repeat }
  }

  fail :missing_repeat
}

fn skip(mark: Str, edit rest: Str) -> Bool {
  claim rest.size == old rest.size - if result { mark.size } else { 0 }

  rest = rest.strip_prefix(mark) else return false
  true
}

fn take_capture(edit rest: Str, lexer: Lexer, choices: [Choice]) -> Fragment fails PatternProblem {
  claim if succeeds { rest.size < old rest.size }

  name = capture_name(take_name_after("$", edit rest) else fail :missing_name)
  kind = take_name_after(":", edit rest) else return :hole(name)
  wanted = find_kind(kind, lexer, choices)
  if name is some(given) and wanted.may_be_bracket() { fail :captures_bracket(given) }
  :capture(Step { action: :token(wanted), name })
}

fn find_kind(kind: Str, lexer: Lexer, choices: [Choice]) -> Wanted fails PatternProblem {
  match (kind, choices.filter(choice => choice.name == kind)) {
    ("word", []) => :word
    ("string", []) => :string
    (_, []) => fail :unknown_kind(kind)
    (_, [choice]) if kind is not "word" | "string" => :one_of(choice.literals(lexer))
    else => fail :invalid_choice(kind)
  }
}

fn Choice.literals(self, lexer: Lexer) -> List<Literal> fails PatternProblem {
  if @tokens.is_empty() { fail :invalid_choice(@name) }
  var literals = List<Literal>()
  for text in @tokens {
    [literal] = read_literals(text, lexer) else fail :invalid_choice(@name)
    literals.push(literal)
  }

  literals
}

// Takes nothing unless both the mark and a name are there.
fn take_name_after(mark: Str, edit rest: Str) -> Text? {
  claim if result is none { rest.size == old rest.size } else { rest.size < old rest.size }

  after = try rest.strip_prefix(mark)
  var size = 0
  while after.bytes.decode_char(size) is some((char, width)) and is_word_char(char, ['_']) {
    proof chars.boundary_starts_char(after, size)
    size += width
  }

  if size == 0 { return none }
  rest = after[size..]
  after[..size]
}

// A pattern writes _ for no name.
fn capture_name(name: Str) -> Text? {
  if name == "_" { none } else { name }
}

// Lists the imports, function headings and translatable strings in the given Python files.
//
// To make a tool of your own, change the Syntax and the patterns, and then how a match is listed.
import io
import islands { Capture, Captured, Choice, Grammar, Island, Lines, Match, Quote, Syntax }

const python = Syntax {
  comments: [:line("#")],
  quotes: [
    Quote { open: `"`, close: `"` },
    Quote { open: "'", close: "'" },
    Quote { open: `"""`, close: `"""`, reach: :many_lines },
    Quote { open: "'''", close: "'''", reach: :many_lines },
  ],
}

// This takes each lambda through its colon, so that no comma or = there ends a type or a default.
const lambdas = "$<lambdas>( lambda $( $_ : $)? $_ $)*"

// A mark is the : before a type or the = before a default. Those two share one part, since each
// hole takes a pass over the whole source, and `listed_parameter` tells them apart.
const parameter = "$parameter $( $mark:mark $expression {lambdas} $)*"
const heading = "def $name:word $_ ( $( {parameter} $/ , $)* $( , $)? ) $_:"

const strings = "$( $( $prefix:word $)? $text:string $)+"
const imported = "$( $word:word $/ . $)+ $( as $_:word $)?"

table Construct | island: Str | article: Str | pattern: Text {
  function      | "function"  | "a"          | heading
  message       | "message"   | "a"          | "$_:translator( {strings} $( , $)? )"
  imports       | "import"    | "an"         | "import $( ( $)? $( {imported} $/ , $)+"
}

fn construct_of(island: Str) -> Construct {
  Construct.all.first_where(each => each.island == island) else panic("each island is a construct")
}

fn python_grammar() -> Grammar {
  sought = Construct.all.map(each => Island { name: each.island, pattern: each.pattern })
  translator = Choice { name: "translator", tokens: ["_", "gettext"] }
  mark = Choice { name: "mark", tokens: [":", "="] }
  Grammar(python, sought, [translator, mark])
}

fn main() -> u8 {
  paths = Env.args()
  if paths.is_empty() {
    Log.line("usage: demo FILE.py...")
    return 2
  }

  grammar = python_grammar()
  var exit_code: u8 = 0
  for path in paths {
    source = io.read_text("{path}") catch error {
      Log.line("error: {error}")
      exit_code = 1
      continue
    }

    for entry in report(grammar, source) { Console.print("{path}:{entry}") }
  }

  exit_code
}

// Lists a source's matches, near misses and unclosed strings, each after its line's number.
fn report(grammar: Grammar, source: Str) -> List<Text> {
  extraction = grammar.extract(without_continuations(source))
  lines = Lines(source)
  var entries = List<Text>()
  for found in extraction.matches {
    line = lines.number_at(found.span.start)
    for entry in listed_match(found, extraction.captured(found), source) {
      entries.push("{line}: {entry}")
    }
  }

  for miss in extraction.near_misses {
    line = lines.number_at(miss.span.start)
    entries.push("{line}: almost {construct_of(miss.island).article} {miss.island}: {miss.reason}")
  }

  for span in extraction.unclosed {
    entries.push("{lines.number_at(span.start)}: a string is never closed")
  }

  entries
}

fn listed_match(found: Match, captured: Captured, source: Str) -> List<Text> {
  match construct_of(found.island) {
    :function => listed_function(found, captured, source)
    :message => ["message {listed(captured.all(), source)}"]
    :imports => ["import {listed_modules(captured, source)}"]
  }
}

fn listed(captures: [Capture], source: Str) -> Text {
  captures.map(capture => "{capture.name}=<{capture.span.text_in(source)}>").join(" ")
}

// Gives an entry for the function's name, and an indented one for each parameter.
fn listed_function(found: Match, captured: Captured, source: Str) -> List<Text> {
  var entries: List<Text> = ["function {listed(found.captures, source)}"]
  for round in captured.rounds("parameter") { entries.push("  {listed_parameter(round, source)}") }
  entries
}

// A parameter's default starts at its first =. Any mark before that is the colon of its type.
fn listed_parameter(round: Captured, source: Str) -> Text {
  captures = round.all()
  equals = captures.find_where(each => each.name == "mark" and each.span.text_in(source) == "=")
    else captures.size

  var text = listed(captures[..1], source)
  if equals > 1 {
    text.add(" type=<{text_after_mark(captures[1..equals], source)}>")
  }

  if equals < captures.size {
    text.add(" default=<{text_after_mark(captures[equals..], source)}>")
  }

  text
}

// Given a mark and the captures that follow it, returns the source from the first token that they
// took to the last.
fn text_after_mark(captures: [Capture], source: Str) -> Str {
  first = captures[1..].first_where(each => each.span.start < each.span.end) else return ""
  source[first.span.start..captures[captures.size - 1].span.end]
}

fn listed_modules(captured: Captured, source: Str) -> Text {
  modules =
    captured.rounds("word").map(round => round.named("word").map(word => word.text_in(source)))
  modules.map(words => "module=<{words.join(".")}>").join(" ")
}

// Puts a space in place of each backslash that continues a line outside comments and strings. No
// offset changes, so a span in the result is also one in the source.
fn without_continuations(source: Str) -> Text {
  // Most files have none, and this saves lexing those twice.
  if not source.contains("\\\n") and not source.contains("\\\r") { return source }

  backslashes = Grammar(python, [Island { name: "backslash", pattern: `\` }])
  var text = ""
  for found in backslashes.extract(source).matches {
    if source.get(found.span.end) is some('\n' | '\r') {
      text.add("{source[text.size..found.span.start]} ")
    }
  }

  text + source[text.size..]
}

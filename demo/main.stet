// Lists the imports, function headings and translatable strings in the given Python files.
import io
import islands { Capture, Captured, Choice, Grammar, Island, Lines, Quote, Span, Syntax }

const python = Syntax {
  comments: [:line("#")],
  quotes: [
    Quote { open: `"`, close: `"` },
    Quote { open: "'", close: "'" },
    Quote { open: `"""`, close: `"""`, reach: :many_lines },
    Quote { open: "'''", close: "'''", reach: :many_lines },
  ],
}

// This takes each lambda through its colon, so that its own commas, = and : end nothing.
const lambdas = "$<lambdas>( lambda $( $_ : $)? $_ $)*"

// A mark is the : before a type or the = before a default. Those two share one part, since each
// hole takes a pass over the whole source, and `listed_parameter` tells them apart.
const parameter = "$parameter $( $mark:mark $expression {lambdas} $)*"

const strings = "$( $( $prefix:word $)? $text:string $)+"
const imported = "$( $word:word $/ . $)+ $( as $_:word $)?"

fn python_grammar() -> Grammar {
  heading = "def $name:word $_ ( $( {parameter} $/ , $)* $( , $)? ) $_:"
  function = Island { name: "function", pattern: heading }
  message = Island { name: "message", pattern: "$_:translator( {strings} $( , $)? )" }
  imports = Island { name: "import", pattern: "import $( ( $)? $( {imported} $/ , $)+" }
  translator = Choice { name: "translator", tokens: ["_", "gettext"] }
  mark = Choice { name: "mark", tokens: [":", "="] }
  Grammar(python, [function, message, imports], [translator, mark])
}

// Puts a space in place of each backslash that continues a line outside comments and strings. No
// offset changes, so a span in the result is also one in the source.
fn without_continuations(source: Str) -> Text {
  // Most files have none, and this saves lexing those twice.
  if not source.contains("\\\n") and not source.contains("\\\r") { return source }

  backslashes = Grammar(python, [Island { name: "backslash", pattern: `\` }])
  var text = ""
  for found in backslashes.extract(source).matches {
    if source.get(found.span.end) is some('\n' | '\r') {
      text.add("{source[text.size..found.span.start]} ")
    }
  }

  text + source[text.size..]
}

fn listed(captures: [Capture], source: Str) -> Text {
  captures.map(capture => "{capture.name}=<{capture.span.text_in(source)}>").join(" ")
}

// A parameter's default starts at its first =. Any mark before that is the colon of its type.
fn listed_parameter(round: Captured, source: Str) -> Text {
  captures = round.all()
  equals = captures.find_where(each => each.name == "mark" and each.span.text_in(source) == "=")
    else captures.size

  var text = listed(captures[..1], source)
  if equals > 1 {
    text.add(" type=<{text_after_mark(captures[1..equals], source)}>")
  }

  if equals < captures.size {
    text.add(" default=<{text_after_mark(captures[equals..], source)}>")
  }

  text
}

// Given a mark and the captures that follow it, returns the source from the first token that they
// took to the last.
fn text_after_mark(captures: [Capture], source: Str) -> Str {
  first = captures[1..].first_where(each => each.span.start < each.span.end) else return ""
  source[first.span.start..captures[captures.size - 1].span.end]
}

fn listed_modules(captured: Captured, source: Str) -> Text {
  modules =
    captured.rounds("word").map(round => round.named("word").map(word => word.text_in(source)))
  modules.map(words => "module=<{words.join(".")}>").join(" ")
}

fn report(grammar: Grammar, source: Str) -> List<Text> {
  extraction = grammar.extract(without_continuations(source))
  lines = Lines(source)
  var entries = List<Text>()
  for found in extraction.matches {
    line = lines.number_at(found.span.start)
    captured = extraction.captured(found)
    summary = match found.island {
      "function" => listed(found.captures, source)
      "import" => listed_modules(captured, source)
      else => listed(captured.all(), source)
    }

    entries.push("{line}: {found.island} {summary}")
    for round in captured.rounds("parameter") {
      entries.push("{line}:   {listed_parameter(round, source)}")
    }
  }

  for miss in extraction.near_misses {
    line = lines.number_at(miss.span.start)
    article = if miss.island == "import" { "an" } else { "a" }
    entries.push("{line}: almost {article} {miss.island}: {miss.reason}")
  }

  for span in extraction.unclosed {
    entries.push("{lines.number_at(span.start)}: a string is never closed")
  }

  entries
}

fn main() -> u8 {
  paths = Env.args()
  if paths.is_empty() {
    Log.line("usage: demo FILE.py...")
    return 2
  }

  grammar = python_grammar()
  var exit_code: u8 = 0
  for path in paths {
    source = io.read_text("{path}") catch error {
      Log.line("error: {error}")
      exit_code = 1
      continue
    }

    for entry in report(grammar, source) { Console.print("{path}:{entry}") }
  }

  exit_code
}

// Lists the imports, function headings and translatable strings in the given Python files.
import io
import islands { Capture, Captured, Choice, Grammar, Island, Lines, Quote, Span, Syntax }

const python = Syntax {
  comments: [:line("#")],
  quotes: [
    Quote { open: `"`, close: `"` },
    Quote { open: "'", close: "'" },
    Quote { open: `"""`, close: `"""`, reach: :many_lines },
    Quote { open: "'''", close: "'''", reach: :many_lines },
  ],
}

// Nothing from a lambda through its colon ends a type or a default. Those two share one part, since
// each hole takes a pass over the whole source.
const lambdas = "$<lambdas>( lambda $( $_ : $)? $_ $)*"
const parameter = "$parameter $( $mark:mark $expression {lambdas} $)*"

const strings = "$( $( $prefix:word $)? $text:string $)+"
const imported = "$( $word:word $/ . $)+ $( as $_:word $)?"

fn python_grammar() -> Grammar {
  heading = "def $name:word $_ ( $( {parameter} $/ , $)* $( , $)? ) $_:"
  function = Island { name: "function", pattern: heading }
  message = Island { name: "message", pattern: "$_:translator( {strings} $( , $)? )" }
  imports = Island { name: "import", pattern: "import $( ( $)? $( {imported} $/ , $)+" }
  translator = Choice { name: "translator", tokens: ["_", "gettext"] }
  mark = Choice { name: "mark", tokens: [":", "="] }
  Grammar(python, [function, message, imports], [translator, mark])
}

// Puts a space in place of each backslash that continues a line outside comments and strings. No
// offset changes, so a span in the result is also one in the source.
fn without_continuations(source: Str) -> Text {
  // Most files have none, and this saves lexing those twice.
  if not source.contains("\\\n") and not source.contains("\\\r") { return source }

  backslashes = Grammar(python, [Island { name: "backslash", pattern: `\` }])
  var text = ""
  for found in backslashes.extract(source).matches {
    if source.get(found.span.end) is some('\n' | '\r') {
      text.add("{source[text.size..found.span.start]} ")
    }
  }

  text + source[text.size..]
}

fn listed(captures: [Capture], source: Str) -> Text {
  captures.map(capture => "{capture.name}=<{capture.span.text_in(source)}>").join(" ")
}

// A type runs from a colon after the name to the first =, and a default from there to the end.
fn listed_parameter(round: Captured, source: Str) -> Text {
  var fields = List<Capture>()
  for capture in round.all() {
    Capture { name, span } = capture
    after = Span { start: span.end, end: span.end }
    match (fields.last()?.name else "", name, span.text_in(source)) {
      (_, "parameter", _) => fields.push(capture)
      ("parameter", "mark", ":") => fields.push(Capture { name: "type", span: after })
      ("parameter" | "type", "mark", "=") => fields.push(Capture { name: "default", span: after })
      else => {
        edit field = fields[fields.size - 1].span
        if field.start == field.end { field.start = span.start }
        field.end = span.end
      }
    }
  }

  listed(fields, source)
}

fn listed_modules(captured: Captured, source: Str) -> Text {
  modules =
    captured.rounds("word").map(round => round.named("word").map(word => word.text_in(source)))
  modules.map(words => "module=<{words.join(".")}>").join(" ")
}

fn report(grammar: Grammar, source: Str) -> List<Text> {
  extraction = grammar.extract(without_continuations(source))
  lines = Lines(source)
  var entries = List<Text>()
  for found in extraction.matches {
    line = lines.number_at(found.span.start)
    captured = extraction.captured(found)
    summary = match found.island {
      "function" => listed(found.captures, source)
      "import" => listed_modules(captured, source)
      else => listed(captured.all(), source)
    }

    entries.push("{line}: {found.island} {summary}")
    for round in captured.rounds("parameter") {
      entries.push("{line}:   {listed_parameter(round, source)}")
    }
  }

  for miss in extraction.near_misses {
    line = lines.number_at(miss.span.start)
    article = if miss.island == "import" { "an" } else { "a" }
    entries.push("{line}: almost {article} {miss.island}: {miss.reason}")
  }

  for span in extraction.unclosed {
    entries.push("{lines.number_at(span.start)}: a string is never closed")
  }

  entries
}

fn main() -> u8 {
  paths = Env.args()
  if paths.is_empty() {
    Log.line("usage: demo FILE.py...")
    return 2
  }

  grammar = python_grammar()
  var exit_code: u8 = 0
  for path in paths {
    source = io.read_text("{path}") catch error {
      Log.line("error: {error}")
      exit_code = 1
      continue
    }

    for entry in report(grammar, source) { Console.print("{path}:{entry}") }
  }

  exit_code
}

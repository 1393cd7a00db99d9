// Lists the imports, function headings and translatable strings in the given Python files.
import io
import islands { Capture, Choice, Grammar, Island, Lines, Quote, Syntax }

const python = Syntax {
  comments: [:line("#")],
  quotes: [
    Quote { open: `"`, close: `"` },
    Quote { open: "'", close: "'" },
    Quote { open: `"""`, close: `"""`, reach: :many_lines },
    Quote { open: "'''", close: "'''", reach: :many_lines },
  ],
}

const parameter = "$parameter $( : $type $)? $( = $default $)?"
const strings = "$( $( $prefix:word $)? $text:string $)+"
const imported = "$<module>( $_:word $/ . $)+ $( as $_:word $)?"

fn python_grammar() -> Grammar {
  heading = "def $name:word $_ ( $( {parameter} $/ , $)* $( , $)? ) $_:"
  function = Island { name: "function", pattern: heading }
  message = Island { name: "message", pattern: "$_:translator( {strings} $( , $)? )" }
  imports = Island { name: "import", pattern: "import $( ( $)? $( {imported} $/ , $)+" }
  translator = Choice { name: "translator", tokens: ["_", "gettext"] }
  Grammar(python, [function, message, imports], [translator])
}

fn listed(captures: [Capture], source: Str) -> Text {
  captures.map(capture => "{capture.name}=<{capture.span.text_in(source)}>").join(" ")
}

fn report(grammar: Grammar, source: Str) -> List<Text> {
  extraction = grammar.extract(source)
  lines = Lines(source)
  var entries = List<Text>()
  for found in extraction.matches {
    line = lines.number_at(found.span.start)
    captured = extraction.captured(found)
    summary = if found.island == "function" { found.captures } else { captured.all() }
    entries.push("{line}: {found.island} {listed(summary, source)}")
    for round in captured.rounds("parameter") {
      entries.push("{line}:   {listed(round.all(), source)}")
    }
  }

  for miss in extraction.near_misses {
    line = lines.number_at(miss.span.start)
    article = if miss.island == "import" { "an" } else { "a" }
    entries.push("{line}: almost {article} {miss.island}: {miss.reason}")
  }

  for span in extraction.unclosed {
    entries.push("{lines.number_at(span.start)}: a string is never closed")
  }

  entries
}

fn main() -> u8 {
  paths = Env.args()
  if paths.is_empty() {
    Log.line("usage: demo FILE.py...")
    return 2
  }

  grammar = python_grammar()
  for path in paths {
    for entry in report(grammar, io.read_text("{path}")) { Console.print("{path}:{entry}") }
  }

  0
}

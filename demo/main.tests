import random
import server/scenarios { CommandResult, run_command, write_file }

const sample: [u8] = embed "sample.py"

test "the sample's islands and near misses are listed" {
  expect report(python_grammar(), try sample.utf8()) == [
    "2: function name=<greet>",
    "2:   parameter=<name>",
    `2:   parameter=<greeting> default=<_("Hello :)")>`,
    `2: message text=<"Hello :)">`,
    "6: import module=<os.path> module=<xml.etree.ElementTree>",
    "8: function name=<warn>",
    "8:   parameter=<count> type=<int> default=<1>",
    "8:   parameter=<*rest>",
    `9: message text=<"Too many "> prefix=<u> text=<"guests">`,
    "12: message text=<'Still found'>",
    "4: almost a message: expected a string",
    "12: almost a function: expected ')' before an unbalanced bracket",
  ]
}

test "what follows the import of a from statement is listed too" {
  source = "from . import a\nfrom b import (\n  c as d,\n  e,\n)\nfrom f import *"
  expect report(python_grammar(), source) == [
    "1: import module=<a>",
    "2: import module=<c> module=<e>",
    "6: almost an import: expected a word",
  ]
}

const line_breaks: List<Text> = ["\n", "\r\n", "\r"]

// Reports on a source in which ⏎ stands for a line break.
fn report_on(source: Str, line_break: Str = "\n") -> List<Text> {
  report(python_grammar(), source.replace("⏎", line_break))
}

test "an import goes on past a line that ends in a backslash" {
  line_break = each(line_breaks)
  expect report_on(`import os, \⏎  sys⏎import os.\⏎  path as p, a . b⏎`, line_break)
    == ["1: import module=<os> module=<sys>", "3: import module=<os.path> module=<a.b>"]
  expect report_on(`from a import \⏎  b`, line_break) == ["1: import module=<b>"]
  expect report_on(`# c \⏎import a`, line_break) == ["2: import module=<a>"]
}

test "a heading and a message go on past a line that ends in a backslash" {
  line_break = each(line_breaks)
  expect report_on(`def f(a, \⏎  b, \⏎): pass`, line_break)
    == ["1: function name=<f>", "1:   parameter=<a>", "1:   parameter=<b>"]
  expect report_on(`_("a" \⏎  "b")`, line_break) == [`1: message text=<"a"> text=<"b">`]
}

// Each ~ is a place between two tokens. A backslash that's written here has to keep its meaning.
const statements: List<(Text, List<Text>)> = [
  ("import~a~.~b~as~c~,~d", ["import module=<a.b> module=<d>"]),
  ("from~a~import~(~b~,~c~)", ["import module=<b> module=<c>"]),
  (
    "def~f~(~a~:~b~=~1~,~)~->~c~:~pass",
    ["function name=<f>", "parameter=<a> type=<b> default=<1>"],
  ),
  (`_~(~"é"~u'b'~,~)`, [`message text=<"é"> prefix=<u> text=<'b'>`]),
  ("_~(~a~)", ["almost a message: expected a string"]),
  (`_~(~"a\⏎import b"~)`, [`message text=<"a\⏎import b">`]),
  (`_~(~'''a\\⏎\⏎'''~)`, [`message text=<'''a\\⏎\⏎'''>`]),
  (`a~=~"b\\`, ["a string is never closed"]),
  (`import~a # , b \`, ["import module=<a>"]),
  (`import~a \ , b;~import~c`, ["import module=<a>", "import module=<c>"]),
  (`import~a \ ⏎, b`, ["import module=<a>"]),
]

test "the same is listed wherever lines are continued, and however they end" (seed: u64) {
  gaps: List<Text> = [" ", `\⏎`, ` \⏎  `, `\⏎\⏎`]
  line_break = each(line_breaks)
  var rng = random.new(seed), source = "", expected = List<Text>()
  for _ in 0..1 + rng.below(8) {
    (statement, entries) = statements[rng.below(statements.size)]
    for char in "{statement}⏎".chars {
      if char == '~' { source += gaps[rng.below(gaps.size)] } else { source.push_char(char) }
    }

    expected += entries.map(entry => entry.replace("⏎", line_break))
  }

  // Matches are listed first, then near misses, and then unclosed strings.
  expected.sort_by(entry => (entry.starts_with("a string"), entry.starts_with("almost")))
  unnumbered = report_on(source, line_break).map(entry => "{entry.cut(':').1?.trim() else ""}")
  expect unnumbered == expected
}

test "a type or a default is printed as it's written, even across lines" {
  expect report_on(`def f(a: b |\⏎ c = 1 + \⏎ 2): pass`)
    == ["1: function name=<f>", "1:   parameter=<a> type=<b |\\\n c> default=<1 + \\\n 2>"]
}

test "a parameter's stars are printed as they're written, and so is a lone / or *" {
  expect report_on("async def f[T](a, /, *, b: T = 1, ** kw) -> T: pass") == [
    "1: function name=<f>",
    "1:   parameter=<a>",
    "1:   parameter=</>",
    "1:   parameter=<*>",
    "1:   parameter=<b> type=<T> default=<1>",
    "1:   parameter=<** kw>",
  ]
}

test "a type or a default may be empty, and only the first = starts a default" {
  expect report_on("def f(a=, b:, c:=1, d=x:y=2): pass") == [
    "1: function name=<f>",
    "1:   parameter=<a> default=<>",
    "1:   parameter=<b> type=<>",
    "1:   parameter=<c> type=<> default=<1>",
    "1:   parameter=<d> default=<x:y=2>",
  ]
}

test "a lambda's parameters aren't the function's" {
  expect report_on("def g(key=lambda a, b: a < b, n=1): pass") == [
    "1: function name=<g>",
    "1:   parameter=<key> default=<lambda a, b: a < b>",
    "1:   parameter=<n> default=<1>",
  ]

  default = "x if y else lambda a, b=2: lambda c, d: c"
  expect report_on("def h(f={default}, t: lambda a, b: a = 1): pass") == [
    "1: function name=<h>",
    "1:   parameter=<f> default=<{default}>",
    "1:   parameter=<t> type=<lambda a, b: a> default=<1>",
  ]
}

test "a lambda with no colon hides no parameter, and a stray bracket in one is blamed" {
  expect report_on("def f(a=lambda, b): pass")
    == ["1: function name=<f>", "1:   parameter=<a> default=<lambda>", "1:   parameter=<b>"]
  expect report_on("def f(a{each("=", ":")}{each("", "lambda ", "lambda b: ")}[): pass")
    == ["1: almost a function: expected ')' before an unbalanced bracket"]
}

test "each lambda reaches just the next colon outside brackets" {
  expect report_on("def f(k=lambda a=(lambda: 1), c=2: a): pass")
    == ["1: function name=<f>", "1:   parameter=<k> default=<lambda a=(lambda: 1), c=2: a>"]
  expect report_on("def f(k=lambda a=lambda: 1, c=2: a): pass") == [
    "1: function name=<f>",
    "1:   parameter=<k> default=<lambda a=lambda: 1>",
    "1:   parameter=<c> default=<2: a>",
  ]
}

// Any run of these may come before an operand.
const lead_ins: List<Text> = [
  "lambda: ",
  "lambda a, b: ",
  "lambda a=1, *b, c=2,: ",
  `lambda a={1: 2}, b=":", c=(lambda d, e: d), f=g[1:]: `,
  "lambda a, # b:\n c: ",
  "lambda a, \\\n b: ",
  "x if y else ",
]

const operands: List<Text> = ["x", "lambdas", `"lambda"`, "f(lambda a, b: a, c=1)", "x[1:2, 3]"]

fn random_expression(edit rng: random.Rng) -> Text {
  before = List.filled_by(rng.below(4), _ => lead_ins[rng.below(lead_ins.size)])
  before.join("") + operands[rng.below(operands.size)]
}

test "a heading's parameters are listed with the types and defaults that it was given" (seed: u64) {
  var rng = random.new(seed), parameters = List<Text>()
  var expected: List<Text> = ["1: function name=<f>"]
  for index in 0..1 + rng.below(4) {
    var written = "p{index}", entry = "1:   parameter=<p{index}>"
    for (mark, name) in [(": ", "type"), ("=", "default")] {
      if rng.below(3) == 0 { continue }
      text = random_expression(edit rng)
      written.add("{mark}{text}")
      entry.add(" {name}=<{text}>")
    }

    parameters.push(written)
    expected.push(entry)
  }

  expect report_on("def f({parameters.join(", ")}{each("", ",")}): pass") == expected
}

test "the demo's other limits are as README.md gives them" {
  expect report_on(`_("a" or "b")`) == [`1: message text=<"a"> prefix=<or> text=<"b">`]
  expect report_on(`f"{_('Hello')}"`).is_empty()
  expect report_on("def cancel{each("·", "＿")}la():") == ["1: function name=<cancel>"]
  expect report_on(`y = _⏎("a")`) == [`1: message text=<"a">`]
  expect report_on("def f(n: n >= 0, m: m == 1):") == [
    "1: function name=<f>",
    "1:   parameter=<n> type=<n >> default=<0>",
    "1:   parameter=<m> type=<m> default=<= 1>",
  ]
}

// Runs commands on a machine that has these files.
fn with_files(scene: fn()) {
  scenarios.run(main, autostart: false, files: [("folder/e.py", "import e")], () => {
    for name in ["a", "d"] { write_file("{name}.py", "import {name}") }
    write_file("latin.py", concat(["import b # ", [u8(0xe9)]]))
    scene()
  })
}

test "no file is a mistake, but an empty one isn't" with scenarios {
  with_files(() => {
    expect run_command("") == CommandResult { exit_code: 2, stderr: "usage: demo FILE.py...\n" }
    write_file("empty.py", "")
    expect run_command("empty.py") == CommandResult {}
  })
}

test "a file that can't be read doesn't end the run" with scenarios {
  with_files(() => {
    stdout = "a.py:1: import module=<a>\nd.py:1: import module=<d>\n"
    expect run_command("a.py d.py") == CommandResult { stdout }

    run = run_command("a.py latin.py missing.py d.py")
    expect run.stdout == stdout and run.exit_code == 1
    expect run.stderr.contains("latin.py") and run.stderr.contains("missing.py")
  })
}

table Given | path: Str    | stdout: Str                   | reason: Str {
  first     | "a.py"       | "a.py:1: import module=<a>\n" | ""
  second    | "d.py"       | "d.py:1: import module=<d>\n" | ""
  not_utf8  | "latin.py"   | ""                            | "it isn't UTF-8 text"
  missing   | "missing.py" | ""                            | "no such file or folder"
  folder    | "folder"     | ""                            | "it's a folder"
}

type Arguments = List<Given> where not it.is_empty()

test "each file is either listed, or named with a reason" (given: Arguments) with scenarios {
  unread = given.filter(file => not file.reason.is_empty())
  with_files(() => {
    expect run_command(given.map(file => file.path).join(" ")) == CommandResult {
      exit_code: if unread.is_empty() { 0 } else { 1 },
      stdout: given.map(file => file.stdout).join(""),
      stderr: unread.map(file => "error: \"{file.path}\": {file.reason}\n").join(""),
    }
  })
}

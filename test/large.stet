// Sources that would take hours if the work were quadratic, or overflow the stack if it recursed.
import islands { Quote, Syntax }
import ./timing { Counts, timed }

const count = 1_000_000

const syntax = Syntax {
  comments: [:nested("/*", "*/"), :block("<!--", "-->"), :block("co", "co"), :line("#")],
  quotes: [
    Quote { open: `"`, close: `"` },
    Quote { open: "«", close: "»", escape: :doubled, reach: :many_lines },
    Quote { open: "'", close: "'", reach: :one_char },
  ],
}

const patterns: List<Text> = ["$name:word($arguments)", "let $rest;", "why $rest?"]

fn run(title: Str, source: Str, expected: Counts) {
  _ = timed(title, patterns, source, expected, syntax)
}

fn main() {
  run("deep calls", "f(".repeat(count) + ")".repeat(count), Counts { matches: count })
  run("unclosed calls", "f(".repeat(count) + ")", Counts { matches: 1, near_misses: count - 1 })
  run("holes with no end", "let ".repeat(count), Counts { near_misses: count })
  run("holes with one end", "let ".repeat(count) + ";", Counts { matches: count })
  run("holes with one closer", "({"let ".repeat(count)})", Counts { near_misses: count })
  run("deep closers", "[let ".repeat(count) + "]".repeat(count), Counts { near_misses: count })
  run("crossings", "let " + "why ".repeat(count) + ";?", Counts { matches: 1, near_misses: count })
  run("deep comments", "/* ".repeat(count) + "f() */ ".repeat(count) + "f()", Counts { matches: 1 })

  for opener in ["/* ", "<!-- ", "«»»", `\"`] {
    run("{opener} with no closer", opener.repeat(count), Counts { unclosed: 1 })
  }

  run("closers inside words", "co " + "coco ".repeat(count) + "co f()", Counts { matches: 1 })
  run("unclosed lines", "f() \"\r".repeat(count), Counts { matches: count, unclosed: count })
  run("line comments", "f() # g()\r".repeat(count), Counts { matches: count })
  run("lone apostrophes", "'f() ".repeat(count), Counts { matches: count })
}

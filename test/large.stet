// Sources that would take hours if the work were quadratic, or overflow the stack if it recursed.
import islands { Grammar, Island, Quote, Syntax }

const count = 1_000_000

const syntax = Syntax {
  comments: [:nested("/*", "*/"), :block("<!--", "-->"), :block("co", "co"), :line("#")],
  quotes: [
    Quote { open: `"`, close: `"` },
    Quote { open: "«", close: "»", escape: :doubled, reach: :many_lines },
    Quote { open: "'", close: "'", reach: :one_char },
  ],
}

data WrongCounts { title: Text, matches: Int, near_misses: Int, unclosed: Int }

fn check(title: Str, source: Str, matches: Int, near_misses: Int, unclosed: Int = 0) {
  grammar = Grammar(syntax, [
    Island { name: "call", pattern: "$name:word($arguments)" },
    Island { name: "binding", pattern: "let $rest;" },
    Island { name: "question", pattern: "why $rest?" },
  ])

  started = Clock.monotonic()
  found = grammar.extract(source)
  Console.print("{title}: {Clock.monotonic() - started}")
  counts = (found.matches.size, found.near_misses.size, found.unclosed.size)
  if counts != (matches, near_misses, unclosed) {
    fail WrongCounts { title, matches: counts.0, near_misses: counts.1, unclosed: counts.2 }
  }
}

fn main() {
  check("deep calls", "f(".repeat(count) + ")".repeat(count), matches: count, near_misses: 0)
  check("unclosed calls", "f(".repeat(count) + ")", matches: 1, near_misses: count - 1)
  check("holes with no end", "let ".repeat(count), matches: 0, near_misses: count)
  check("holes with one end", "let ".repeat(count) + ";", matches: count, near_misses: 0)
  check("holes with one closer", "({"let ".repeat(count)})", matches: 0, near_misses: count)
  check("deep closers", "[let ".repeat(count) + "]".repeat(count), matches: 0, near_misses: count)
  check("crossings", "let " + "why ".repeat(count) + ";?", matches: 1, near_misses: count)
  check(
    "deep comments",
    "/* ".repeat(count) + "f() */ ".repeat(count) + "f()",
    matches: 1,
    near_misses: 0,
  )

  for opener in ["/* ", "<!-- ", "«»»", `\"`] {
    check("{opener} with no closer", opener.repeat(count), matches: 0, near_misses: 0, unclosed: 1)
  }

  check(
    "closers inside words",
    "co " + "coco ".repeat(count) + "co f()",
    matches: 1,
    near_misses: 0,
  )
  check("unclosed lines", "f() \"\r".repeat(count), matches: count, near_misses: 0, unclosed: count)
  check("line comments", "f() # g()\r".repeat(count), matches: count, near_misses: 0)
  check("lone apostrophes", "'f() ".repeat(count), matches: count, near_misses: 0)
}

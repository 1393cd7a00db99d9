// Sources that would take hours if the work were quadratic, or overflow the stack if it recursed.
import islands { Grammar, Island, Syntax }

const count = 1_000_000

data WrongCounts { title: Text, matches: Int, near_misses: Int }

fn check(title: Str, source: Str, matches: Int, near_misses: Int) {
  grammar = Grammar(Syntax { comments: [:nested("/*", "*/")] }, [
    Island { name: "call", pattern: "$name:word($arguments)" },
    Island { name: "binding", pattern: "let $rest;" },
    Island { name: "question", pattern: "why $rest?" },
  ])

  started = Clock.monotonic()
  found = grammar.extract(source)
  Console.print("{title}: {Clock.monotonic() - started}")
  if found.matches.size != matches or found.near_misses.size != near_misses {
    fail WrongCounts { title, matches: found.matches.size, near_misses: found.near_misses.size }
  }
}

fn main() {
  check("deep calls", "f(".repeat(count) + ")".repeat(count), matches: count, near_misses: 0)
  check("unclosed calls", "f(".repeat(count) + ")", matches: 1, near_misses: count - 1)
  check("holes with no end", "let ".repeat(count), matches: 0, near_misses: count)
  check("holes with one end", "let ".repeat(count) + ";", matches: count, near_misses: 0)
  check("crossings", "let " + "why ".repeat(count) + ";?", matches: 1, near_misses: count)
  check(
    "deep comments",
    "/* ".repeat(count) + "f() */ ".repeat(count) + "f()",
    matches: 1,
    near_misses: 0,
  )
}

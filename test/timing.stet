// How the scripts in this folder time an extraction and check it.
import islands { Extraction, Grammar, Island, Syntax }

// How many of each an extraction has.
pub data Counts { matches: Int = 0, near_misses: Int = 0, unclosed: Int = 0 }

pub data WrongAnswer { what: Text }

pub fn check(what: Str, is_right: Bool) {
  if not is_right { fail WrongAnswer { what } }
}

// Prints how long it takes to build a grammar and extract a source. Fails if the counts are wrong.
pub fn timed(
  title: Str,
  patterns: [Text],
  source: Str,
  expected: Counts,
  syntax: Syntax = Syntax {},
) -> Extraction {
  started = Clock.monotonic()
  sought = patterns.map(pattern => Island { name: "sought", pattern })
  found = Grammar(syntax, sought).extract(source)
  Console.print("{title}: {Clock.monotonic() - started}")
  counts = Counts {
    matches: found.matches.size,
    near_misses: found.near_misses.size,
    unclosed: found.unclosed.size,
  }

  check("{title} gave {counts}", counts == expected)
  found
}

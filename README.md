# islands
A Stet package that finds the few constructs you care about, such as function headings or translatable strings, without a grammar for the whole language. You describe the language's comments, quotes and brackets, and write a pattern for each construct, or *island*. The rest is skipped.

Add it to your program with `stet add PATH/TO/THIS/FOLDER local/islands`.

```stet
import local/islands { Grammar, Island, Lines, Quote, Syntax }

fn main() {
  syntax = Syntax {
    comments: [:line("//"), :block("/*", "*/")],
    quotes: [Quote { open: `"`, close: `"` }],
  }

  grammar = Grammar(syntax, [Island { name: "call", pattern: "$name:word($arguments)" }])

  source = "show(tr(\":)\"), 2) // hide(3)\nbroken(4]"
  extraction = grammar.extract(source)
  for found in extraction.matches {
    name = found.capture("name").text_in(source)
    Console.print("{name} takes {found.capture("arguments").text_in(source)}")
  }

  lines = Lines(source)
  for miss in extraction.near_misses {
    Console.print("line {lines.number_at(miss.obstacle.start)}: {miss.reason}")
  }
}
```
```text
show takes tr(":)"), 2
tr takes ":)"
line 2: expected ')' before an unbalanced bracket
```

demo/main.stet is a whole tool to start from. It lists the headings and translatable strings in Python files:

    stet build demo/main.stet -o tmp/demo && tmp/demo demo/sample.py

## Describing a language
| `Syntax` field | What it holds | Default |
|-|-|-|
| `comments` | `:line("#")`, `:block("/*", "*/")` or `:nested("(*", "*)")` | none |
| `quotes` | `Quote { open, close, escape, reach }` | none |
| `brackets` | Pairs, which may be words, such as `("do", "end")` | `()`, `[]` and `{}` |
| `operators` | Symbols to read as one token, so that a pattern's `=` doesn't match half of `==` | none |
| `word_chars` | What a word may contain besides letters and digits | `_` |

A quote's `escape` is `:prefix('\\')` (the default), `:doubled` or `:raw`. Its `reach` is `:one_line` (the default), `:many_lines`, or `:one_char` for a mark that has other uses, as in Rust's `'a'` and `&'a str`.

Delimiters are fixed text, so they can't describe here-documents, regular expression literals, or quotes nested in a string's interpolation. Nor can an opener be tied to the start of a line, so Ruby's `=begin` also opens a comment in `x=begin`. Those can hide an island or give a false one, with no warning.

A delimiter that ends in one of `word_chars` needn't end a word. That suits `--` where words may contain `-`, but a comment that opens with `__END__` also opens at `__END__x`.

## Patterns
A pattern is written as the source would be. It matches whole tokens, in the same case, whatever spaces, line breaks and comments lie between them. Put one that has a `{` in backticks, so that Stet takes it as it is.

| Write | To match |
|-|-|
| `$name` | A *hole*: balanced text, or nothing, up to the first place outside its own brackets where the pattern's next token appears |
| `$name:word` | One word |
| `$name:string` | One string. `grammar.unquote(text)` takes off its quotes, and leaves its escapes |
| `$name:kind` | One of several tokens. Pass `[Choice { name: "kind", tokens: ["_", "gettext"] }]` as `Grammar`'s third argument |
| `$_`, `$_:kind` | The same, without capturing it |
| `$$` | A dollar sign |

A name is made of `_` and letters or digits in any script. A hole needs a token on each side. A pattern's own brackets needn't balance, so a heading can be `fn $name:word($parameters) $result {`. If some headings end in `;`, finish with a choice of `{` and `;`, or `$result` will run on into the next function.

A capture can't match part of a word, so `def test_$name:word(` is refused. A word that a pattern spells out needs a space between it and a hole, a `:word` capture or a choice that has a word, on either side. Here a bracket such as `do` is a word too. A word may touch a `:string` capture, as in `u$text:string`, or a choice with no word in it.

`Grammar` fails with a `SyntaxError` or a `PatternError` that says what to mend. `extract` accepts any text.

## Results
Spans are byte offsets into the source.
- **`matches`** are in order of where they start, outer before inner. Each has its `island`'s name, a `span`, `captures`, and the indexes of its `parent` and `children`.
- **`near_misses`** fitted a pattern at least as far as its first spelled-out token, and then failed. Each has the `span` that fitted, a `reason`, and the `obstacle` that stopped it. If a hole meets a closer that has its own opener, as when `f($a, $b)` is tried on `f(1)`, the reason is `:closing_bracket`. Any other bracket that stops a hole is an `:unbalanced_bracket`. An island that starts inside a match and ends outside it is a near miss too.
- **`unclosed`** has the spans of comments and strings with no closer, which may have hidden islands.

For a given grammar, time and memory grow in step with the source, apart from sorting the results, however broken it is. A choice's tokens are tried one by one, so time grows with their number too. The demo reads 128 MB of Python in 2 to 3 seconds and 1.1 GB.

## What's proved
For every grammar and source, where a comment or a string is what your `Syntax` describes:
- No match starts inside a comment or a string, though one may start with a whole string. `unclosed` has exactly those that have no closer.
- Each match is a place where its island's pattern fits. It has just that pattern's captures, with their names and exact spans, in order and inside the match.
- Every capture has balanced brackets. A hole stops at the first expected token that balanced text leads to.
- Wherever a pattern fits, the island is a match, or else it crosses an earlier match and is reported as a near miss. So a failed attempt hides nothing. Together, there are just as many of those as there are fits.
- Any two matches are either separate or wholly nested.
- A near miss blames an unbalanced bracket only if its obstacle is a bracket that has no partner with balanced text between them. So a source whose brackets all balance never gets that reason. It blames the closing bracket only if its obstacle is a closer that has such a partner.
- Every span in an extraction is within the source and splits no character.
- No call panics or loops forever, unless you ask `capture` for a name that the match doesn't have, or give `text_in` a span that doesn't fit the text. Those two are checked at run time. This doesn't cover running out of memory.

The claims are in islands.stet, apart from where a hole stops, which is in src/balance.stet. They use the definitions of a comment, a string and a token in src/reading.stet and src/enclosed.stet, applied to just the delimiters in your `Syntax`, and the definition of a fit in src/fitting.stet.

## What's only tested
- Which characters are letters, digits and spaces, and so where words end, and whether a closer is part of a longer word. The definitions share that with the code. tests/unseen.tests checks that a zero-width space or a direction mark gives the same islands as an ordinary space.
- That a pattern's text is turned into the right steps. The proofs take those steps as given.
- That `Grammar` accepts a good description, and gives the right error for a bad one.
- Which failed attempts are near misses, with their reasons, obstacles and order, beyond what's said above.
- `parent` and `children`, line numbers, and the text that `unquote` returns.
- That time grows in step with the source. test/large.stet tries a million levels of nesting, a million failed attempts, and a million unclosed comments and strings. Memory was only measured by hand.

A definition could share a mistake with the code, so tests/model.tests compares whole extractions with a slow model that uses neither. Its random sources have every kind of comment, quote and line break, along with operators and unclosed comments and strings. Their delimiters all end in symbols, so tests/words.tests draws those that are words.

# islands
A Stet package that finds the few constructs you care about, such as function headings or translatable strings, without a grammar for the whole language. You describe the language's comments, quotes and brackets, and write a pattern for each construct, or *island*. The rest is skipped.

Add it to your program with `stet add PATH/TO/THIS/FOLDER local/islands`.

```stet
import local/islands { Grammar, Island, Lines, Quote, Syntax }

fn main() {
  syntax = Syntax {
    comments: [:line("//"), :block("/*", "*/")],
    quotes: [Quote { open: `"`, close: `"` }],
  }

  grammar = Grammar(syntax, [Island { name: "call", pattern: "$name:word($arguments)" }])

  source = "show(tr(\":)\"), 2) // hide(3)\nbroken(4]"
  extraction = grammar.extract(source)
  for found in extraction.matches {
    name = found.capture("name").text_in(source)
    Console.print("{name} takes {found.capture("arguments").text_in(source)}")
  }

  lines = Lines(source)
  for miss in extraction.near_misses {
    Console.print("line {lines.number_at(miss.obstacle.start)}: {miss.reason}")
  }
}
```
```text
show takes tr(":)"), 2
tr takes ":)"
line 2: expected ')' before an unbalanced bracket
```

demo/main.stet is a whole tool to start from. It lists the headings and translatable strings in Python files:

    stet build demo/main.stet -o tmp/demo && tmp/demo demo/sample.py

## Describing a language
| `Syntax` field | What it holds | Default |
|-|-|-|
| `comments` | `:line("#")`, `:block("/*", "*/")` or `:nested("(*", "*)")` | none |
| `quotes` | `Quote { open, close, escape, reach }` | none |
| `brackets` | Pairs, which may be words, such as `("do", "end")` | `()`, `[]` and `{}` |
| `operators` | Symbols to read as one token, so that a pattern's `=` doesn't match half of `==` | none |
| `word_chars` | What a word may contain besides letters and digits | `_` |

A quote's `escape` is `:prefix('\\')` (the default), `:doubled` or `:raw`. Its `reach` is `:one_line` (the default), `:many_lines`, or `:one_char` for a mark that has other uses, as in Rust's `'a'` and `&'a str`.

Delimiters are fixed text, so they can't describe here-documents, regular expression literals, or quotes nested in a string's interpolation.

## Patterns
A pattern is written as the source would be. It matches whole tokens, in the same case, whatever spaces, line breaks and comments lie between them. Put one that has a `{` in backticks, so that Stet takes it as it is.

| Write | To match |
|-|-|
| `$name` | A *hole*: balanced text, or nothing, up to the first place outside its own brackets where the pattern's next token appears |
| `$name:word` | One word |
| `$name:string` | One string. `grammar.unquote(text)` takes off its quotes, and leaves its escapes |
| `$name:kind` | One of several tokens. Pass `[Choice { name: "kind", tokens: ["_", "gettext"] }]` as `Grammar`'s third argument |
| `$_`, `$_:kind` | The same, without capturing it |
| `$$` | A dollar sign |

A hole needs a token on each side. A pattern's own brackets needn't balance, so a heading can be `fn $name:word($parameters) $result {`. If some headings end in `;`, finish with a choice of `{` and `;`, or `$result` will run on into the next function.

`Grammar` fails with a `SyntaxError` or a `PatternError` that says what to mend. `extract` accepts any text.

## Results
Spans are byte offsets into the source.
- **`matches`** are in order of where they start, outer before inner. Each has its `island`'s name, a `span`, `captures`, and the indexes of its `parent` and `children`.
- **`near_misses`** fitted a pattern at least as far as its first spelled-out token, and then failed. Each has the `span` that fitted, a `reason`, and the `obstacle` that stopped it. An island that starts inside a match and ends outside it is a near miss too.
- **`unclosed`** has the spans of comments and strings with no closer, which may have hidden islands.

For a given grammar, time and memory grow in step with the source, apart from sorting the results, however broken it is. The demo reads 128 MB of Python in 2 to 3 seconds and 1.1 GB.

## What's proved
For every grammar and source, taking the split into tokens as given:
- Any two matches are either separate or wholly nested.
- Every capture has balanced brackets. For a capture of a single token, this rests on a check that's made as the grammar is built.
- Wherever a pattern fits, the island is a match, or else it crosses an earlier match and is reported as a near miss. So a failed attempt hides nothing.
- Every match starts where a token does.

The rest is only tested: finding the tokens, comments and strings (and so that no match starts inside a comment or a string), reading patterns, telling whether one token is the one that a pattern asks for, that matches and captures are just what their patterns describe, the other near misses, `parent` and `children`, and that nothing crashes or stalls. tests/model.tests compares whole extractions with a slow model on random patterns and sources, and test/large.stet tries a million levels of nesting and a million failed attempts.

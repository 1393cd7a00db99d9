# islands
This Stet package finds the few constructs you care about, such as function headings or translatable strings, without a grammar for the whole language. You describe the language's comments, quotes and brackets, and write a pattern for each construct, or *island*. The rest is skipped.

## Getting started
In your own project, run `stet add PATH/TO/THIS/FOLDER local/islands`. This program lists the calls in a source, and says where one is broken. Save it as src/main.stet, and `stet run src/main.stet` prints the lines below it.

```stet
import local/islands { Grammar, Island, Lines, Quote, Syntax }

fn main() {
  syntax = Syntax {
    comments: [:line("//"), :block("/*", "*/")],
    quotes: [Quote { open: `"`, close: `"` }],
  }

  grammar = Grammar(syntax, [Island { name: "call", pattern: "$name:word($arguments)" }])

  source = "show(tr(\":)\"), 2) // hide(3)\nbroken(4]"
  extraction = grammar.extract(source)
  for found in extraction.matches {
    name = found.capture("name").text_in(source)
    Console.print("{name} takes {found.capture("arguments").text_in(source)}")
  }

  lines = Lines(source)
  for miss in extraction.near_misses {
    Console.print("line {lines.number_at(miss.obstacle.start)}: {miss.reason}")
  }
}
```
```text
show takes tr(":)"), 2
tr takes ":)"
line 2: expected ')' before an unbalanced bracket
```

demo/main.stet is a whole tool to start from. It lists the imported modules, the headings, their parameters and the translatable strings in Python files. Run it from this folder:

```sh
stet build demo/main.stet -o tmp/demo && tmp/demo demo/sample.py
```
```text
demo/sample.py:2: function name=<greet>
demo/sample.py:2:   parameter=<name>
demo/sample.py:2:   parameter=<greeting> default=<_("Hello :)")>
demo/sample.py:2: message text=<"Hello :)">
demo/sample.py:6: import module=<os.path> module=<xml.etree.ElementTree>
demo/sample.py:8: function name=<warn>
demo/sample.py:8:   parameter=<count> type=<int> default=<1>
demo/sample.py:8:   parameter=<*rest>
demo/sample.py:9: message text=<"Too many "> prefix=<u> text=<"guests">
demo/sample.py:12: message text=<'Still found'>
demo/sample.py:4: almost a message: expected a string
demo/sample.py:12: almost a function: expected ')' before an unbalanced bracket
```

If it can't read a file, as when one isn't UTF-8, it names the file and the reason on standard error, goes on to the rest, and then exits with 1.

Before you rely on the package or the demo, read their [limits](#limits).

## Describing a language
| `Syntax` field | What it holds | Default |
|-|-|-|
| `comments` | `:line("#")`, `:block("/*", "*/")` or `:nested("(*", "*)")` | none |
| `quotes` | `Quote { open, close, escape, reach }` | none |
| `brackets` | Pairs, which may be words, such as `("do", "end")` | `()`, `[]` and `{}` |
| `operators` | Symbols to read as one token, so that a pattern's `=` doesn't match half of `==` | none |
| `word_chars` | What a word may contain besides letters and digits | `_` |

A quote's `escape` is `:prefix('\\')` (the default), `:doubled` or `:raw`. Its `reach` is `:one_line` (the default), `:many_lines`, or `:one_char` for a mark that has other uses, as in Rust's `'a'` and `&'a str`.

## Patterns
A pattern is written as the source would be. It matches whole tokens, in the same case, whatever spaces, line breaks and comments lie between them. Put one that has a `{` in backticks, so that Stet takes it as it is.

| Write | To match |
|-|-|
| `$name` | A *hole*: balanced text, or nothing, up to the first place outside its own brackets where a token appears that could come next in the pattern |
| `$name:word` | One word |
| `$name:string` | One string. `grammar.unquote(text)` takes off its quotes, and leaves its escapes |
| `$name:kind` | One of several tokens. Pass `[Choice { name: "kind", tokens: ["_", "gettext"] }]` as `Grammar`'s third argument |
| `$_`, `$_:kind` | The same, without capturing it |
| `$$` | A dollar sign |
| `$( … $)?` | A *part* with at most one *round* of what's inside it |
| `$( … $)*`, `$( … $)+` | A part with any number of rounds, or at least one |
| `$( … $/ , $)*`, `$( … $/ , $)+` | The same, with a *separator* between rounds, which is one spelled-out token |
| `$<name>(` in place of `$(` | The same part, captured as a whole |

A name is made of `_` and letters or digits in any script. A hole needs a token on each side. A pattern's own brackets needn't balance, so a heading can be `fn $name:word($parameters) $result {`. If some headings end in `;`, finish with a choice of `{` and `;`, or `$result` will run on into the next function.

A capture can't match part of a word, so `def test_$name:word(` is refused. A word that a pattern spells out needs a space between it and a hole, a `:word` capture or a choice that has a word, on either side. Here a bracket such as `do` is a word too. A word may touch a `:string` capture, as in `u$text:string`, or a choice with no word in it.

**A prefix in a quote's opener belongs to the string.** If a quote opens with `r"`, then `$text:string` alone takes all of `r"x"`, and `$prefix:word$text:string` doesn't match it. A prefix is any text at an opener's start that's followed there by some quote's opener or closer, such as `r` in `r"`, `@` in `@"` or `r#` in `r#"`. A pattern is refused if the text just before a `:string` capture ends in whole tokens that spell a prefix, as in `r$text:string`, or is a choice with a token that's one. A space keeps them apart, and a part's marks don't.

### Optional and repeated parts
A part holds anything that a pattern can, including parts. A round, with the separator before it, is taken whole or dropped, which ends the part. One that would take no token besides the separator is dropped, so `f( $( $arg $/ , $)* )` matches `f()` with no `arg`, and doesn't match `f(1,)`. To allow that comma, put `$( , $)?` after the list. A match ends with the last token that it took.

**A part never gives a round back.** It takes as many as fit, even if the rest of the pattern then fails. So `let $( $w:word $)* $last:word ;` can never match, since the part takes the last word too. Write `let $( $w:word $)+ ;`, and take the last capture.

A pattern can't start with a part, so write an island for each way that it can start. Whichever parts are skipped or repeated, a hole mustn't come last or straight before a hole, so `$( $x $)*` needs a separator. The marks need no spaces, but they don't keep words apart either, so `colo$(u$)?r` is refused.

A name is written once, and captures in each round that reaches it. `extraction.captured(found)` reads those captures:

```stet
import local/islands { Grammar, Island, Syntax }

fn main() {
  pattern = "def $name:word( $( $param:word $( = $default $)? $/ , $)* )"
  source = "def f(a, b = g(1, 2))"
  extraction = Grammar(Syntax {}, [Island { name: "heading", pattern }]).extract(source)
  for found in extraction.matches {
    for round in extraction.captured(found).rounds("param") {
      default = round.named("default").first()?.text_in(source) else "required"
      Console.print("{round.named("param")[0].text_in(source)}: {default}")
    }
  }
}
```
```text
a: required
b: g(1, 2)
```

| Of a match's `captured`, or of a round | What it returns |
|-|-|
| `named("x")` | The span of each capture of `$x`, in source order. There are none if its part was skipped, or the pattern has no such name |
| `rounds("x")` | The rounds of the outermost part in it that has `$x` written inside. Ask a round again for those of a deeper part |
| `all()` | Every capture, with its name, in source order |

A match's own `captures` and `capture(name)` have only what's outside its parts.

### Naming a part
To capture a whole part, open it with `$<name>(`, with no spaces in that mark. `$<_>(` is just `$(`, and any other `$<` is refused. A name changes no match, near miss or other capture.

```stet
import local/islands { Grammar, Island, Syntax }

fn main() {
  pattern = "import $<module>( $_:word $/ . $)+"
  source = "import os.path"
  extraction = Grammar(Syntax {}, [Island { name: "import", pattern }]).extract(source)
  for found in extraction.matches { Console.print(found.capture("module").text_in(source)) }
}
```
```text
os.path
```

- **It captures one span,** from the first token that its rounds took to the last, with the separators, spaces and comments between. If it takes no round, the span is empty, and lies just after the token before it.
- **The name counts as written just outside its part.** With no other part around it, `capture` reads it. Otherwise it captures once in each round that reaches it, and `rounds("module")` gives the rounds around it, not its own.
- **Names inside it still capture,** and `all()` lists it before the captures that lie inside it. But an empty capture at its very start lies just after the token before it, so if a space or a comment follows that token, the empty one is listed first.
- **Its brackets have to pair up inside it,** whichever parts are skipped or repeated and whichever token a choice takes, since every capture is balanced. So `$<generics>( [ $_ ] $)?` is accepted, and `$<opener>( [ $)?` is refused.

### Errors
`Grammar` fails with a `SyntaxError` or a `PatternError` that says what to mend. `extract` accepts any text.

## Results
`extract` returns three lists. Their spans are byte offsets into the source.
- **`matches`** are in order of where they start, outer before inner. Each has its `island`'s name, a `span`, `captures`, and the indexes of its `parent` and `children`.
- **`near_misses`** are the attempts that took a token that their pattern spells out, and then failed. Each has the `span` that fitted, the `obstacle` that stopped it, and a `reason`, which prints as a message.
- **`unclosed`** has the spans of comments and strings with no closer, which may have hidden islands.

### Why a near miss failed
The examples are for the pattern `f($a, $b)`.

| `reason` | The obstacle | Example |
|-|-|-|
| `:wrong_token` | A token that the pattern didn't expect | `f;` |
| `:end_of_source` | An empty span at the source's end | `f(1` |
| `:closing_bracket` | A closer that has its own opener, and stopped a hole short | `f(1)` |
| `:unbalanced_bracket` | Any other bracket that stopped a hole short | `f(1]` |

An island that starts inside a match and ends outside it is a near miss too. Its reason is `:crosses_match`, and its obstacle is that match.

A dropped round took nothing, so it's never blamed. The reason names the required token that failed after the rounds that were taken. But a `+` part with no round fails as its first round did, or says "expected an item" if that round was just empty.

### Time and memory
For a given grammar, time and memory grow in step with the source, apart from sorting the results, however broken it is, and even where many matches share one long list. Each call of `named` or `all` takes time in step with all that its match or round took. A choice's tokens are tried one by one, so time grows with their number too. The demo reads one 128 MB file of Python in about 5 seconds and 1.9 GB.

## Limits
Each of these can hide an island, or give a wrong one, with no warning.

### In describing a language
- **Delimiters are fixed text.** They can't describe here-documents, regular expression literals, or quotes nested in a string's interpolation.
- **An opener can't be tied to the start of a line.** Ruby's `=begin` also opens a comment in `x=begin`.
- **No comment or string opens in the middle of a word.** If words may contain `-`, then `a--b` has no `--` comment, and a match can start in what you meant as one.
- **A delimiter that ends in one of `word_chars` needn't end a word.** That suits `--` where words may contain `-`, but a comment that opens with `__END__` also opens at `__END__x`.
- **Nothing continues a line comment.** The line after C's `// note \` is read as code.
- **An operator can take the front of a comment's opener, or of a word.** With the operator `</`, `x </* f(1) */ y` has no comment. If `-` is both an operator and one of `word_chars`, the word in `-moz-x` is `moz-x`.
- **A `:one_char` quote can swallow a bracket.** In Ada's `Put(Character'('a'))`, it reads `'('` as a string, so the call ends a bracket early.
- **A soft hyphen and a few other unseen characters are letters,** such as U+180E and U+2061. One that touches a word makes it a different word.

### In patterns
- **A pattern can't stop at a line's end.** A line break is like any other space, so a name that ends one line and a `(` that starts the next look like a call.
- **A part's marks can split an operator.** With the operator `+=`, the pattern `$x:word $( + $)?= $v;` is accepted, but doesn't find `a += 1;`.
- **A hole between `:one_char` quotes is accepted, and finds nothing.** `'$c' =>` doesn't match `'a' =>`, where `'a'` is one token. Write `$c:string =>`.
- **A choice that spells only some of a string's prefix is accepted.** If a quote opens with `r#"` and the choice `pre` has `r`, then `$p:pre#$t:string` doesn't find `r#"x"#`.

### In the demo
- **Any word before a string counts as its prefix,** so `_("a" or "b")` is listed as a message.
- **A message inside an f-string isn't seen,** as in `f"{_('Hello')}"`.
- **A name is cut at `·` or `＿`,** so `def cancel·la():` is listed as `cancel`.
- **A `>=` or `==` in a type starts a default,** so the parameter `n: n >= 0` gets the type `n >` and the default `0`.
- **An island can run across two statements,** so `y = _` with `("a")` on the next line is listed as a message.
- **Each lambda reaches just the next `:`,** so `c` is listed as a parameter of `def f(k=lambda a=lambda: 1, c=2: a):`. With brackets around the inner lambda, it isn't.

## What's proved
These hold for every grammar and source. They start from a pattern that has already been parsed, and parsing is only tested.
- No match starts inside a comment or a string, though one may start with a whole string. `unclosed` has exactly the comments and strings that have no closer.
- Each match is a place where its island's pattern fits.
- Each place where a pattern fits is reported once: as a match, or as a near miss if it crosses an earlier match. So a failed attempt hides nothing.
- Any two matches are either separate or wholly nested.
- A match's `captures` are just those outside its pattern's parts, in order, with their names and exact spans.
- `captured(found).all()` adds the captures of just the rounds that the match took, each once and in source order. `named` picks out one name's.
- Every capture lies inside its match, and has balanced brackets. Two overlap only if the first is a named part that holds the other.
- A hole stops at the first token that it expects outside its own brackets, unless a bracket that it can't pair comes first.
- A near miss blames an unbalanced bracket only if that bracket has no partner with balanced text between them, so never in a source whose brackets all balance. It blames a closing bracket only if that has such a partner.
- Every span in an extraction is within the source and splits no character.
- No call loops forever, and only three mistakes can make one panic: asking `capture` for a name that isn't in the match's `captures`, giving `text_in` a span that doesn't fit the text, and giving `captured` a match from another extraction. That last one may just give the wrong captures. Running out of memory isn't covered.

The proofs use this package's reading of your `Syntax`, which may not be your language's, as the limits above show.

The claims are in islands.stet, apart from where a hole stops, which is in src/balance.stet, and `named`, which is in src/rounds.stet. They use the definitions of a comment, a string and a token in src/reading.stet and src/enclosed.stet, applied to just the delimiters in your `Syntax`. A fit and its rounds are defined in src/fitting.stet, and the tokens that a step takes in src/wanted.stet.

## What's only tested
No proof covers the following, so only tests check them.
- The right characters count as letters, digits and spaces. That decides where words end, and whether a closer is part of a longer word, and the definitions share it with the code. tests/unseen.tests checks that a zero-width space or a direction mark gives the same islands as an ordinary space.
- A pattern's text is turned into the right steps, parts and names, and a hole expects the right tokens where a part starts or ends after it. The proofs take those as given.
- `capture(name)` picks the right one of a match's `captures`, and `text_in` returns a span's text.
- `rounds` returns the right rounds, each with its own captures.
- Naming a part changes no match, near miss or other capture.
- `Grammar` accepts a good description, and gives the right error for a bad one. That includes accepting a named part whose brackets pair up, and refusing a prefix before a string.
- The right attempts are near misses, with the right reasons, obstacles and order, beyond what's proved above.
- `parent` and `children`, line numbers, and the text that `unquote` returns are right.
- The demo does all that's said of it, such as reading a `\` before a line break as a space.
- Time grows in step with the source. test/large.stet tries a million levels of nesting, a million failed attempts, and a million unclosed comments and strings, and test/lists.stet tries 200,000 attempts that share one list. Memory was only measured by hand.

A definition could share a mistake with the code, so tests/model.tests compares whole extractions with a slow model that uses neither. Its random sources have every kind of comment, quote and line break, along with operators and unclosed comments and strings. Their delimiters all end in symbols, so tests/words.tests draws those that are words, and tests/comments.tests draws nested comments whose opener and closer overlap. Patterns with parts are tried on sources that are spelled from them and then damaged.

To check all of this, run `stet prove --thorough` and then `stet test --thorough --scripts`.

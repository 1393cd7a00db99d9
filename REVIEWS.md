# Reviews
Each review describes the code as it was then. These have been fixed since: bugs 1 to 3 of the first, bug 1 of the second, and the demo's stopping at a file that it can't read. The two questions that the first cites from NOTES.md are settled as built.

## 2027-01-08, after named parts
Found three bugs in the demo and one in the library. None is in named parts.

### What was tried
- The package, added to a separate program, on odd marks, names, delimiters and characters, and on the gaps that README.md and NOTES.md name.
- 40,000 random patterns against a new model, with parts up to four deep, tight spacing and damaged sources. All refusals, matches and captures agreed. Near misses weren't compared.
- Five shapes of long, shared or nested named lists, with 100,000 and 400,000 items. None took a second.
- The demo against Python's own parser, on 11,647 files of Python 3.11's library and installed packages. All 176,371 functions had the right name and line. Imports and parameters' names differed only by bugs 1 and 3.

### Bugs, worst first
1. **The demo silently loses imports after a line that ends in `\`.**
   ```python
   import os, \
       sys
   import os.\
       path
   ```
   The ticket has it list the modules after each `import`, so the answer is `os` and `sys`, then `os.path`. It prints just `import module=<os>` for each statement, with no near miss. Over the real files, continued lines lost 2,210 names in 401 files, among them Python's csv.py. There's a near miss only if the `\` comes before the first name. Headings suffer too: a `\` after a comma becomes part of the next parameter's name, or a parameter of its own if `)` follows.

2. **A match starts inside a nested comment whose opener begins with its closer.** Take `comments: [:nested(":::comment", ":::")]`, which `Grammar` accepts, the pattern `$n:word($a)`, and this source:
   ```text
   :::comment
   :::comment
   x
   :::
   f(1)
   :::
   g(2)
   ```
   Only `g(2)` should match. SPEC.md says that no match starts in a comment, a nested comment counts the openers inside it, and NOTES.md says that the longest delimiter at a place wins. It also matches `f(1)`, at 28 to 32, and reports nothing as unclosed. `:nested("#+", "#")` does the same on `#+ #+ x # f(1) # g(2)`.

3. **The demo lists a lambda's parameter as the function's.** `def g(key=lambda a, b: a < b): pass` has one parameter, whose default is the whole lambda. It prints `parameter=<key> default=<lambda a>` and `parameter=<b> type=<a < b>`. One real file, SymPy's codegen/algorithms.py, gets an extra parameter too.

4. **The demo joins an expression's strings into one message.** `_("a" or "b")` isn't one text, so it should be a near miss, as `_(name or "Unknown")` is. It prints `message text=<"a"> prefix=<or> text=<"b">`. Real code would seldom have this.

### For the owner to decide
Each of these loses an island or gives a false one with no warning. The pattern is `$n:word($a)` unless another is given.
- **A part can split an operator.** With the operator `+=`, `$x:word $( + $)?= $v;` is accepted, but finds nothing in `a += 1;`, not even a near miss. Should it be refused, as `colo$(u$)?r` is?
- **No comment opens in the middle of a word.** With `-` in `word_chars` and `:line("--")`, a pair that README.md suggests, `INTEGER-- f(1)` matches `f(1)`.
- **Nothing continues a line comment, and only CR or LF ends one.** So `f(1)` on the line after C's `// c \` is a match, and one after JavaScript's `// c` and U+2028 is lost.
- **Some unseen characters still count as letters.** A soft hyphen, U+180E, U+2061 or the emoji flag of England just before `_("a")` hides it from `_($t:string)`.
- **Regular expressions and interpolation can't be described.** With `/*` comments, `x = /[/*]/; f(1); /* c */ g(2)` loses `f(1)`. The demo doesn't list the message in `f"{_('Hello')}"`.

Both of NOTES.md's open questions show in ordinary patterns:
- `a $<n>( $_:open $_ $_:close $)? ;`, with choices of `(` or `[` and of `)` or `]`, is refused as one that "could capture a lone bracket". So a part that allows either sort of bracket can't be named that way.
- `f( $<params>( $<stars>( * $)* $p:word $/ , $)* )` lists `params` first on `f(a, *b)`, but `stars` first on `f( a, *b)`. So a space in the source changes the order of `all()`.

## 2027-01-08, a second look
Found one more bug in the library and three in the demo. The demo's are in valid but uncommon Python. The code hasn't changed since the review above, so its four bugs are still open.

### What was tried
- 11,774 random grammars, each with its own comments, quotes, brackets and one to four islands, on 94,192 sources, against a new model. Everything agreed: matches, near misses with their reasons and obstacles, crossings, `parent` and `children`, `rounds`, `unclosed`, line numbers and `unquote`. Each grammar was shared through `parallel.map`. The patterns had spaces between all their tokens, and the model lets a nested comment's closer win, as in bug 2 above.
- About 50 grammars by hand, where two rules about delimiters or patterns meet, or README.md names a gap.
- A pattern for calls such as `x.f(a, b)` against Go's own parser, on 7,667 files of Go's source. All 335,985 calls were found, with the exact span of each argument. Its 15 other matches do fit the pattern: 11 are conversions, and 4 run on into the next statement.
- The demo's messages against Python's parser. All 338, in 125 real files, agreed. Also odd file names, a link, a pipe, a missing file and other encodings.
- Growing one thing fourfold in 18 setups, such as the source, the islands, a choice, the operators or a pattern's names. The slowest was 1,000 islands on 800 KB, at 7 seconds.

### Bugs, worst first
1. **A pattern with a string's prefix is accepted, and silently misses the text that it spells.** Take the pattern `r$text:string` and these quotes, the second of which `Quote`'s comment suggests:
   ```stet
   Quote { open: `"`, close: `"` }
   Quote { open: `r"`, close: `"`, escape: :raw }
   ```
   It should match `r"x"` or be refused. README.md says that a pattern is written as the source would be, and gives `u$text:string` as an example. There's no match and no near miss, and it finds only `r "x"`. Without the second quote, it finds both. Likewise `$prefix:word$text:string` finds `b"x"`, but not `r"x"`.

2. **The demo cuts a name short at `·` or `＿`.** Python allows both in names.
   ```python
   import col·lecció, os
   def cancel·la(x): pass
   def 処理＿開始(x): pass
   ```
   It should list both modules, and each name whole. It prints `module=<col>` with no `os`, then `name=<cancel>` and `name=<処理>`, with no near miss.

3. **The demo takes half of a comparison for a default.** In `def f(n: n >= 0, m: m == 1 = 2): pass`, `n` has no default, and `m`'s is `2`. It prints `parameter=<n> type=<n >> default=<0>` and `parameter=<m> type=<m> default=<= 1 = 2>`.

4. **The demo joins two statements into one island.**
   ```python
   y = _
   ("not a message")
   import sys
   .5
   ```
   Nothing is called, and the module is `sys`. It prints `message text=<"not a message">`, and a module made of `sys`, a line break and `.5`. The library is right here, since its patterns ignore line breaks.

### For the owner to decide
- **Should the demo go on after a file that it can't read?** One valid Python file that isn't UTF-8 ends the run, with an error that names it and exit code 1. Given the 462 files at the top of Python 3.11's `test` package, it stops at test_source_encoding.py, and never reads the last 117.
- **Should a pattern be able to stop at a line's end?** That's what bug 4 lacks, and it shows in real Go, where `last = e.Pos` and the next line's `(*p)` are read as a call.

The rest give no warning. The pattern is `$n:word($a)` unless another is given.
- **A hole between `:one_char` quotes isn't refused.** `'$c' =>` finds nothing in `'a' => 1`. With a `:one_line` quote it's refused, with advice to use `$name:string`.
- **A `:one_char` quote can swallow a real bracket.** On Ada's `Put(Character'('a'));` the match ends a bracket early, and `a` is `Character'('a'`.
- **An operator can take the front of a comment's opener, or of a word.** With `/*` comments and the operator `</`, `x </* f(1) */ y` matches `f(1)`. With `-` as both an operator and one of `word_chars`, `$n:word: $v;` on `-moz-x: 1;` captures `moz-x`.
- **The two limits on openers that README.md names do lose islands.** Ruby's `x=begin` hides every call up to the next `=end`, and `:line("__END__")` hides the call in `__END__x f(1)`.

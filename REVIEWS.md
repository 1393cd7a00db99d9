# Reviews

## 2027-01-08, after named parts
Found three bugs in the demo and one in the library. None is in named parts.

### What was tried
- The package, added to a separate program, on odd marks, names, delimiters and characters, and on the gaps that README.md and NOTES.md name.
- 40,000 random patterns against a new model, with parts up to four deep, tight spacing and damaged sources. All refusals, matches and captures agreed. Near misses weren't compared.
- Five shapes of long, shared or nested named lists, with 100,000 and 400,000 items. None took a second.
- The demo against Python's own parser, on 11,647 files of Python 3.11's library and installed packages. All 176,371 functions had the right name and line. Imports and parameters' names differed only by bugs 1 and 3.

### Bugs, worst first
1. **The demo silently loses imports after a line that ends in `\`.**
   ```python
   import os, \
       sys
   import os.\
       path
   ```
   The ticket has it list the modules after each `import`, so the answer is `os` and `sys`, then `os.path`. It prints just `import module=<os>` for each statement, with no near miss. Over the real files, continued lines lost 2,210 names in 401 files, among them Python's csv.py. There's a near miss only if the `\` comes before the first name. Headings suffer too: a `\` after a comma becomes part of the next parameter's name, or a parameter of its own if `)` follows.

2. **A match starts inside a nested comment whose opener begins with its closer.** Take `comments: [:nested(":::comment", ":::")]`, which `Grammar` accepts, the pattern `$n:word($a)`, and this source:
   ```text
   :::comment
   :::comment
   x
   :::
   f(1)
   :::
   g(2)
   ```
   Only `g(2)` should match. SPEC.md says that no match starts in a comment, a nested comment counts the openers inside it, and NOTES.md says that the longest delimiter at a place wins. It also matches `f(1)`, at 28 to 32, and reports nothing as unclosed. `:nested("#+", "#")` does the same on `#+ #+ x # f(1) # g(2)`.

3. **The demo lists a lambda's parameter as the function's.** `def g(key=lambda a, b: a < b): pass` has one parameter, whose default is the whole lambda. It prints `parameter=<key> default=<lambda a>` and `parameter=<b> type=<a < b>`. One real file, SymPy's codegen/algorithms.py, gets an extra parameter too.

4. **The demo joins an expression's strings into one message.** `_("a" or "b")` isn't one text, so it should be a near miss, as `_(name or "Unknown")` is. It prints `message text=<"a"> prefix=<or> text=<"b">`. Real code would seldom have this.

### For the owner to decide
Each of these loses an island or gives a false one with no warning. The pattern is `$n:word($a)` unless another is given.
- **A part can split an operator.** With the operator `+=`, `$x:word $( + $)?= $v;` is accepted, but finds nothing in `a += 1;`, not even a near miss. Should it be refused, as `colo$(u$)?r` is?
- **No comment opens in the middle of a word.** With `-` in `word_chars` and `:line("--")`, a pair that README.md suggests, `INTEGER-- f(1)` matches `f(1)`.
- **Nothing continues a line comment, and only CR or LF ends one.** So `f(1)` on the line after C's `// c \` is a match, and one after JavaScript's `// c` and U+2028 is lost.
- **Some unseen characters still count as letters.** A soft hyphen, U+180E, U+2061 or the emoji flag of England just before `_("a")` hides it from `_($t:string)`.
- **Regular expressions and interpolation can't be described.** With `/*` comments, `x = /[/*]/; f(1); /* c */ g(2)` loses `f(1)`. The demo doesn't list the message in `f"{_('Hello')}"`.

Both of NOTES.md's open questions show in ordinary patterns:
- `a $<n>( $_:open $_ $_:close $)? ;`, with choices of `(` or `[` and of `)` or `]`, is refused as one that "could capture a lone bracket". So a part that allows either sort of bracket can't be named that way.
- `f( $<params>( $<stars>( * $)* $p:word $/ , $)* )` lists `params` first on `f(a, *b)`, but `stars` first on `f( a, *b)`. So a space in the source changes the order of `all()`.

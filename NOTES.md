# Notes

## Rules that must always hold
1. A match never starts inside a comment or a string, even if one of a nested comment's two delimiters begins with the other.
2. Whatever a match captures comes from the steps and rounds that it took: each capture once, in source order, inside the match, and with balanced brackets.
3. No island is lost silently. A failed attempt never hides a valid island that starts within it. An island that gives way to another is reported, and so is a comment or a string that's never closed.
4. Any two matches are either separate or wholly nested.
5. No source, however broken or deeply nested, crashes the extractor or stalls it. For a given grammar, extracting takes time and memory in step with the source, even where many attempts or matches share one long list. Reading one match's captures may take time in step with all that it took.
6. A near miss blames an unbalanced bracket only if that bracket has no partner with balanced text between them. So a source whose brackets all balance never gets that reason.
7. Between two tokens, any of the unseen spaces listed below gives the same islands as an ordinary space does.
8. Continuing a line with `\` between two tokens changes none of the modules, functions, parameters' names or messages that the demo lists.

## Other rules
### Reading a source
- Beyond ASCII, all but spaces, punctuation and symbols count as letters, and so do accents and the joiners U+200C and U+200D. That holds in patterns and beside a closer too.
- These unseen characters are spaces: a byte order mark, U+061C, U+200B, U+200E, U+200F, U+202A to U+202E, U+2060, and U+2066 to U+2069. These, which end an emoji, are symbols: U+FE0E, U+FE0F and U+20E3.
- A line ends at LF, CR LF or a lone CR.
- Where several delimiters start at one place, the longest wins. None starts in the middle of a word, and one that ends in a letter or a digit has to end a word too.
- Inside a comment or a string, a closer or a nested opener doesn't count if a letter or a digit at its edge touches more of a word. So `=ending` doesn't close Ruby's `=begin`.
- Inside a nested comment, where its opener and its closer both count at one place, the longer wins. If they're the same text, it closes.
- A string's closer is never read as an escape, so `\)` can close one whose escape is `\`. A closer that's just the escape is refused, since it's not clear whether `:doubled` or `:raw` was meant.
- Once a `:one_char` quote has opened, it's read as a one-line string. So `'\x41'` is a string, and one whose character is a line break is unclosed.
- A comment or a string with no closer runs to the end of the source, or of the line if it can't span lines. A hole may swallow such a string, but `$name:string` doesn't match it.

### Accepting a pattern
- A separator can't be a choice.
- A choice that has a bracket can't be captured, since that would break rule 2.
- A capture may touch another capture, an operator even if it's made of letters, or a bracket such as `#if` that has more than word characters.
- A pattern is refused for touching a word only if it has no other problem. The error names the first capture or pair of words that does so. What touches goes by the pattern's text, so `a $(b$)*` is accepted, and finds `a b b`.
- A pattern is refused for a string's prefix only if it has no other problem, not even a word that touches. The error names the first such capture. This goes by the pattern's text too, so `r$( x$)?$t:string` is accepted.

### Matching
- Every pattern is tried at every token, so a match may lie anywhere inside another, and not only in its holes. Of two with the same span, the island that's listed first is the parent.
- A word that's a bracket doesn't match `$name:word`. A number does.
- A hole doesn't try a later stop if the rest of the pattern fails.
- A hole stops at what could come next, whichever parts are skipped or repeated. That never lies beyond an empty round, or beyond a `+` part with no round. So in `a $x $( $( b $)? $)+ ;` the hole stops only at `b`.
- A capture runs from its first token to its last. An empty hole's span is just after the token before it.
- Captures that start together are listed in the order that they were reached in.

### Near misses
- The spelled-out token that makes a failed attempt a near miss may be a separator, or one of a choice's. What a `+` part's failed first round took counts, as if the round were written out.
- A hole in an empty round wasn't taken, so it blames no bracket. `f( $( $x $/ , $)+ )` on `f(]` just "expected an item".
- A near miss that expected a choice of more than five tokens names the first four, and counts the rest.

### The demo
- A `\` straight before a line break is a space, outside comments and strings. Any other is a symbol.
- A module is printed as just its words joined by dots, and other captures as they're written.
- A parameter's stars are no part of its name. They're printed as they're written, with any space or continued line after them.
- Nothing from a `lambda` through the next `:` outside brackets ends a default or a type. A `lambda` with no such `:` in its parameter list is an ordinary word.

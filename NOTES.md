# Notes

## Rules that must always hold
1. A match never starts inside a comment or a string, even if one of a nested comment's two delimiters begins with the other.
2. Every captured hole has balanced brackets.
3. A failed attempt never hides a valid island that starts within it.
4. Any two matches are either separate or wholly nested.
5. No island is lost silently: one that gives way to another is reported, and so is a comment or a string that's never closed.
6. No source, however broken or deeply nested, crashes the extractor or stalls it.
7. A near miss blames an unbalanced bracket only if that bracket has no partner with balanced text between them. So a source whose brackets all balance never gets that reason.
8. Between two tokens, any of the unseen spaces listed below gives the same islands as an ordinary space does.
9. Whatever a match captures comes from the rounds that it took: each capture once, in source order, inside the match, and with balanced brackets.
10. For a given grammar, extracting takes time and memory in step with the source, even where many attempts or matches share one long list. Reading one match's captures may take time in step with all that it took.
11. Continuing a line with `\` between two tokens changes none of the modules, functions, parameters' names or messages that the demo lists.

## Other rules
- Of two islands that cross, the one that starts first is the match, and the other is a near miss.
- A part takes as many rounds as fit, and never gives one back. A round, with the separator before it, is taken whole or dropped, and one that would take no token besides the separator is dropped.
- A separator can't be a choice.
- A part that opens with `$<name>(` captures one span, from the first token that its rounds took to the last. With no round, that's an empty span just after the token before it, which takes no token. `$<_>(` is just `$(`, and any other `$<` is refused.
- A part's name counts as written just outside it, and changes no match, near miss or other capture.
- A part can't have a name if some way of skipping or repeating parts, or some token of a choice, would leave its brackets unbalanced.
- Captures are listed by where they start. Those that start together keep the order that they were reached in, with a named part before the names inside it. So an empty capture that lies before a named part's span is listed before it.
- A hole stops at the first token outside its own brackets that could come next, whichever parts are skipped or repeated, and doesn't try again if the rest of the pattern fails.
- What could come next never lies beyond an empty round, or beyond a `+` part with no round. So in `a $x $( $( b $)? $)+ ;` the hole stops only at `b`.
- A failed attempt is a near miss only if it took a spelled-out token, which may be a separator or one of a choice's. A dropped round took nothing, but what a `+` part's failed first round took counts, as if the round were written out.
- A near miss blames a bracket only if a hole that the attempt took stopped there without expecting it. A hole in an empty round wasn't taken, so `f( $( $x $/ , $)+ )` on `f(]` just "expected an item".
- Delimiters are fixed text, and an opener can't be tied to the start of a line.
- Every pattern is tried at every token, so a match may lie anywhere inside another, and not only in its holes. Of two with the same span, the island that's listed first is the parent.
- A capture runs from its first token to its last. An empty hole's span is just after the token before it.
- A near miss that expected a choice of more than five tokens names the first four, and counts the rest.
- A choice that has a bracket can't be captured, since that would break rule 2.
- A capture may touch another capture, an operator even if it's made of letters, or a bracket such as `#if` that has more than word characters.
- A pattern is refused for touching a word only if it has no other problem. The error names the first capture or pair of words that does so. What touches goes by the pattern's text, so `a $(b$)*` is accepted, and finds `a b b`.
- A pattern is refused for a string's prefix only if it has no other problem, not even a word that touches. The error names the first such capture. This goes by the pattern's text too, so `r$( x$)?$t:string` is accepted.
- Where several delimiters start at one place, the longest wins. None starts in the middle of a word, and one that ends in a letter or a digit has to end a word too. One that ends in one of `word_chars` needn't.
- Inside a comment or a string, a closer or a nested opener doesn't count if a letter or a digit at its edge touches more of a word. So `=ending` doesn't close Ruby's `=begin`.
- Inside a nested comment, where its opener and its closer both count at one place, the longer wins. If they're the same text, it closes.
- A word that's a bracket doesn't match `$name:word`. A number does.
- Beyond ASCII, all but spaces, punctuation and symbols count as letters, and so do accents and the joiners U+200C and U+200D. That holds in patterns and beside a closer too.
- These unseen characters are spaces: a byte order mark, U+061C, U+200B, U+200E, U+200F, U+202A to U+202E, U+2060, and U+2066 to U+2069. These, which end an emoji, are symbols: U+FE0E, U+FE0F and U+20E3.
- A line ends at LF, CR LF or a lone CR. Nothing continues a line comment.
- A string's closer is never read as an escape, so `\)` can close one whose escape is `\`. A closer that's just the escape is refused, since it's not clear whether `:doubled` or `:raw` was meant.
- Once a `:one_char` quote has opened, it's read as a one-line string. So `'\x41'` is a string, and one whose character is a line break is unclosed.
- A comment or a string with no closer runs to the end of the source, or of the line if it can't span lines. A hole may swallow such a string, but `$name:string` doesn't match it.
- In the demo, a `\` straight before a line break is a space, outside comments and strings. Any other is a symbol.
- The demo prints a module as just its words joined by dots, and other captures as they're written.
- In the demo, a parameter's stars are no part of its name. They're printed as they're written, with any space or continued line after them.
- In the demo, nothing from a `lambda` through the next `:` outside brackets ends a default or a type. A `lambda` with no such `:` in its parameter list is an ordinary word.

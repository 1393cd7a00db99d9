# Notes

## Open questions
- **Which of two valid islands wins if they overlap and neither holds the other?** They can't both be matches. The one that starts first is kept, and the other is reported as a near miss.
- **Does a hole try again if the rest of the pattern fails?** No. "Up to the next expected token" is read as the first such token outside the hole's own brackets.
- **How much has to fit before a failure "began like an island"?** The pattern up to and including its first spelled-out token. Otherwise `$name:word($arguments)` would report every word.

## Rules that must always hold
1. A match never starts inside a comment or a string.
2. Every captured hole has balanced brackets.
3. A failed attempt never hides a valid island that starts within it.
4. Any two matches are either separate or wholly nested.
5. No island is lost silently: one that gives way to another is reported, and so is a comment or a string that's never closed.
6. No source, however broken or deeply nested, crashes the extractor or stalls it.

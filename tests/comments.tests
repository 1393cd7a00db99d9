// What's in a comment is no part of an island, even where a nested one's delimiters overlap.
import islands { Span, Syntax }
import ./helpers { call, extract, grammar_for, matched, matched_texts, outer_captures, texts_of }

test "nothing is found in a comment or a string" {
  expect matched_texts(call, "/* a(1) */ \"b(2)\" c(3) // d(4)") == ["c(3)"]
}

test "brackets and expected tokens don't count in a comment or a string" {
  expect outer_captures("f($a, $b)", `f(",)" /* ,( */ x, "(")`) == [`a=",)" /* ,( */ x`, `b="("`]
}

test "a capture leaves out the spaces and comments around it" {
  expect outer_captures("f($a)", "f /* 1 */ (\n  x // 2\n)") == ["a=x"]
  expect extract("f($a)", "f( /**/ )").matches[0].capture("a") == Span { start: 2, end: 2 }
}

test "in a nested comment, the longer of its opener and its closer wins" {
  (opener, closer, source, start) = each(
    ("#+", "#", "#+ #+ x # f(1) # g(2)", 17),
    ("#+", "#+#", "#+ #+ x #+# f(1) #+# g(2)", 21),
    ("%", "%", "% f(1) % g(2)", 9),
    (":::comment", ":::", ":::comment :::comment x ::: f(1) ::: g(2)", 37),
    (":::comment", ":::", ":::comment x :::commentary f(1)", 27),
  )

  syntax = Syntax { comments: [:nested(opener, closer)] }
  expect matched(call, source, syntax) == [(start, start + 4)]
}

test "an opener that begins with its closer needs a closer of its own" {
  found = extract(call, "#+ #+ x # f(1)", Syntax { comments: [:nested("#+", "#")] })
  expect found.matches.is_empty() and found.near_misses.is_empty()
  expect found.unclosed == [Span { start: 0, end: 14 }]
}

type Move = open | close | call

// Many of these begin or end with another.
const delimiters: List<Text> = ["#", "##", "#+", "+#", "#+#", "#a", "a", "a#", "ab", "«", "«é"]

// The comment is written a level at a time, so that the test knows where it ends without lexing.
test "nothing is found in a nested comment, however its delimiters overlap" (moves: List<Move>) {
  opener = each(delimiters)
  closer = each(delimiters.filter(other => other != opener))
  grammar = grammar_for("$name:word()", Syntax { comments: [:nested(opener, closer)] })

  var comment = copy opener, depth = 1
  for move in moves {
    match move {
      :open => {
        comment.add(" {opener}")
        depth += 1
      }
      :close => if depth > 1 {
        comment.add(" {closer}")
        depth -= 1
      }
      :call => comment.add(" f()")
    }
  }

  comment.add(" {closer} f()".repeat(depth - 1))
  left_open = grammar.extract(comment)
  expect left_open.matches.is_empty()
  expect left_open.unclosed == [Span { start: 0, end: comment.size }]

  source = "{comment} {closer} g()"
  closed = grammar.extract(source)
  expect texts_of(closed.matches, source) == ["g()"]
  expect closed.unclosed.is_empty()
}

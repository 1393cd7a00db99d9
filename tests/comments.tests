// A nested comment is written a level at a time, so that a test knows where it ends without lexing.
import islands { Span, Syntax }
import ./helpers { grammar_for, texts_of }

type Move = open | close | call

// Many of these begin or end with another.
const delimiters: List<Text> = ["#", "##", "#+", "+#", "#+#", "#a", "a", "a#", "ab", "«", "«é"]

test "nothing is found in a nested comment, however its delimiters overlap" (moves: List<Move>) {
  opener = each(delimiters)
  closer = each(delimiters.filter(other => other != opener))
  grammar = grammar_for("$name:word()", Syntax { comments: [:nested(opener, closer)] })

  var comment = copy opener, depth = 1
  for move in moves {
    match move {
      :open => {
        comment.add(" {opener}")
        depth += 1
      }
      :close => if depth > 1 {
        comment.add(" {closer}")
        depth -= 1
      }
      :call => comment.add(" f()")
    }
  }

  comment.add(" {closer} f()".repeat(depth - 1))
  left_open = grammar.extract(comment)
  expect left_open.matches.is_empty()
  expect left_open.unclosed == [Span { start: 0, end: comment.size }]

  source = "{comment} {closer} g()"
  closed = grammar.extract(source)
  expect texts_of(closed.matches, source) == ["g()"]
  expect closed.unclosed.is_empty()
}

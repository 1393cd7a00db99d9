// Long lists that many attempts share, which would take hours if each went over them again.
import islands { Span }
import ./timing { Counts, check, timed }

const count = 200_000
const binding = "let $( $x $/ , $)+ ;"

fn check_shared_matches() {
  source = "let a,".repeat(count) + "b;"
  found = timed("matches in one list", [binding], source, Counts { matches: count })
  first = found.captured(found.matches[0])
  check("the first's rounds", first.rounds("x").size == count + 1)
  check("the first's captures", first.named("x").size == count + 1)
  last = found.captured(found.matches[count - 1]).rounds("x")
  texts = last.flat_map(round => round.named("x")).map(span => "{span.text_in(source)}")
  check("the last's rounds", last.size == 2 and texts == ["a", "b"])
}

fn check_shared_near_misses() {
  source = "let a,".repeat(count)
  found = timed("near misses in one list", [binding], source, Counts { near_misses: count })
  comma = Span { start: source.size - 1, end: source.size }
  check(
    "the near misses",
    found.near_misses.all(miss => "{miss.reason}" == "expected ';'" and miss.obstacle == comma),
  )
}

// Each round starts with an empty capture, which has to be listed ahead of the parts around it.
fn check_shared_named_part() {
  pattern = "let $<all>( $<one>( $<stars>( * $)* $x $)? $/ , $)+ ;"
  source = "let a, ".repeat(count) + "b;"
  found = timed("named parts in one list", [pattern], source, Counts { matches: count })
  for each in found.matches {
    whole = Span { start: each.span.start + "let ".size, end: source.size - 1 }
    check("a whole list's span", each.capture("all") == whole)
  }

  starts = found.captured(found.matches[0]).all().map(capture => capture.span.start)
  check("the first's captures", starts.size == 1 + 3 * (count + 1) and starts.is_sorted())
}

// Every match takes one short round, after a long one has been tried inside it and dropped.
fn check_dropped_rounds() {
  pattern = "a $( $x:word $( $( $_:word $)* ; $)? $)?"
  found = timed("dropped rounds", [pattern], "a ".repeat(count), Counts {
    matches: count / 2 + 1,
    near_misses: count / 2 - 1,
  })

  check("the short reads", found.matches.all(each => found.captured(each).all().size <= 1))
}

fn check_deep_pattern() {
  depth = 20_000
  pattern = "a {"$( ".repeat(depth)}$x:word {"$)+ ".repeat(depth)}"
  found = timed("deep parts", [pattern], "a b c; a;", Counts { matches: 1, near_misses: 1 })
  check("the deep captures", found.captured(found.matches[0]).named("x").size == 2)

  named = timed("deep named part", ["b $<n>( {pattern} $)?"], "b a c", Counts { matches: 1 })
  check("the deep span", named.matches[0].capture("n") == Span { start: 2, end: 5 })
}

fn check_shared_inner_list() {
  pattern = "$_:word $( $( . $x:word $)+ $/ , $)+ ;"
  _ = timed("one inner list", [pattern], "a.".repeat(count) + "b;", Counts { matches: count })
}

fn check_deep_calls() {
  source = "f(".repeat(count) + ",a)".repeat(count)
  _ = timed("deep calls", ["f( $( $x $/ , $)* $( , a $)? )"], source, Counts { matches: count })
}

fn main() {
  check_shared_matches()
  check_shared_near_misses()
  check_shared_named_part()
  check_dropped_rounds()
  check_deep_pattern()
  check_shared_inner_list()
  check_deep_calls()
}

// Long lists that many attempts share, which would take hours if each went over them again.
import islands { Extraction, Grammar, Island, Span, Syntax }

const count = 200_000
const binding = "let $( $x $/ , $)+ ;"

data WrongAnswer { what: Text }

fn check(what: Str, is_right: Bool) {
  if not is_right { fail WrongAnswer { what } }
}

fn extract(title: Str, pattern: Str, source: Str, matches: Int, near_misses: Int) -> Extraction {
  started = Clock.monotonic()
  found = Grammar(Syntax {}, [Island { name: title, pattern }]).extract(source)
  Console.print("{title}: {Clock.monotonic() - started}")
  check(title, found.matches.size == matches and found.near_misses.size == near_misses)
  found
}

fn check_shared_matches() {
  source = "let a,".repeat(count) + "b;"
  found = extract("matches in one list", binding, source, matches: count, near_misses: 0)
  first = found.captured(found.matches[0])
  check("the first's rounds", first.rounds("x").size == count + 1)
  check("the first's captures", first.named("x").size == count + 1)
  last = found.captured(found.matches[count - 1]).rounds("x")
  texts = last.flat_map(round => round.named("x")).map(span => "{span.text_in(source)}")
  check("the last's rounds", last.size == 2 and texts == ["a", "b"])
}

fn check_shared_near_misses() {
  source = "let a,".repeat(count)
  found = extract("near misses in one list", binding, source, matches: 0, near_misses: count)
  comma = Span { start: source.size - 1, end: source.size }
  check(
    "the near misses",
    found.near_misses.all(miss => "{miss.reason}" == "expected ';'" and miss.obstacle == comma),
  )
}

// Each round starts with an empty capture, which has to be listed ahead of the parts around it.
fn check_shared_named_part() {
  pattern = "let $<all>( $<one>( $<stars>( * $)* $x $)? $/ , $)+ ;"
  source = "let a, ".repeat(count) + "b;"
  found = extract("named parts in one list", pattern, source, matches: count, near_misses: 0)
  for each in found.matches {
    whole = Span { start: each.span.start + "let ".size, end: source.size - 1 }
    check("a whole list's span", each.capture("all") == whole)
  }

  starts = found.captured(found.matches[0]).all().map(capture => capture.span.start)
  check("the first's captures", starts.size == 1 + 3 * (count + 1) and starts.is_sorted())
}

// Every match takes one short round, after a long one has been tried inside it and dropped.
fn check_dropped_rounds() {
  pattern = "a $( $x:word $( $( $_:word $)* ; $)? $)?"
  found = extract(
    "dropped rounds",
    pattern,
    "a ".repeat(count),
    matches: count / 2 + 1,
    near_misses: count / 2 - 1,
  )
  check("the short reads", found.matches.all(each => found.captured(each).all().size <= 1))
}

fn check_deep_pattern() {
  depth = 20_000
  pattern = "a {"$( ".repeat(depth)}$x:word {"$)+ ".repeat(depth)}"
  found = extract("deep parts", pattern, "a b c; a;", matches: 1, near_misses: 1)
  check("the deep captures", found.captured(found.matches[0]).named("x").size == 2)

  named = extract("deep named part", "b $<n>( {pattern} $)?", "b a c", matches: 1, near_misses: 0)
  check("the deep span", named.matches[0].capture("n") == Span { start: 2, end: 5 })
}

fn main() {
  check_shared_matches()
  check_shared_near_misses()
  check_shared_named_part()
  check_dropped_rounds()
  check_deep_pattern()

  path = "a.".repeat(count) + "b;"
  _ = extract(
    "one inner list",
    "$_:word $( $( . $x:word $)+ $/ , $)+ ;",
    path,
    matches: count,
    near_misses: 0,
  )
  calls = "f(".repeat(count) + ",a)".repeat(count)
  _ = extract("deep calls", "f( $( $x $/ , $)* $( , a $)? )", calls, matches: count, near_misses: 0)
}

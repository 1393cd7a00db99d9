// Finds where a pattern lacks a space, so that two of its tokens would be just one in a source.
import ./lexer { Lexer }
import ./notation { Fragment, Spelling }
import ./problems { PatternProblem, as_written }
import ./wanted { Literal, Wanted }

// Returns the problem with the first word that touches what it shouldn't, or else the first prefix.
pub fn find_problem(fragments: [Fragment], lexer: Lexer) -> PatternProblem? {
  find_touching_word(fragments, lexer) else find_touching_prefix(fragments, lexer)
}

// What a fragment has at one end. A word taker is a capture or a hole that could take a word.
type Edge = word(Str) | word_taker(Str?) | other

fn find_touching_word(fragments: [Fragment], lexer: Lexer) -> PatternProblem? {
  var before = Edge.other
  for fragment in fragments {
    (front, back) = edges(fragment, lexer) else continue
    match (before, front) {
      (:word(first), :word(second)) => return :words_touch(first, second)
      (:word(_), :word_taker(name)) | (:word_taker(name), :word(_)) =>
        return :touches_word(as_written(name))
      else => before = back
    }
  }

  none
}

// Returns a fragment's front and back. A part's marks have neither, since they keep nothing apart.
fn edges(fragment: Fragment, lexer: Lexer) -> (Edge, Edge)? {
  match fragment {
    :open(_) | :close(_, none) => none
    :spelled(spelling) | :close(_, some(spelling)) => spelled_edges(spelling, lexer)
    :hole(name) => (Edge.word_taker(name), Edge.word_taker(name))
    :capture(step) if step.action is :token(wanted) and may_be_word(wanted, lexer) =>
      (Edge.word_taker(step.name), Edge.word_taker(step.name))
    :capture(_) => (Edge.other, Edge.other)
  }
}

fn spelled_edges(spelling: Spelling, lexer: Lexer) -> (Edge, Edge) {
  Spelling { text, literals } = spelling
  var front = Edge.other, back = Edge.other
  if literals.first() is some(first) and text.starts_with(first.text) and is_word(first, lexer) {
    front = :word(first.text)
  }

  if literals.last() is some(last) and text.ends_with(last.text) and is_word(last, lexer) {
    back = :word(last.text)
  }

  (front, back)
}

fn may_be_word(wanted: Wanted, lexer: Lexer) -> Bool {
  match wanted {
    :word => true
    :string => false
    :one_of(literals) => literals.any(literal => is_word(literal, lexer))
  }
}

// A bracket such as "do" counts here, though $name:word doesn't match it.
fn is_word(literal: Literal, lexer: Lexer) -> Bool {
  literal.kind is :word | :opener(_) | :closer(_)
    and literal.text.chars.all(char => lexer.is_word_char(char))
}

fn find_touching_prefix(fragments: [Fragment], lexer: Lexer) -> PatternProblem? {
  for at, fragment in fragments {
    if fragment is :capture(step)
        and step.action is :token(:string)
        and prefix_at_end(fragments[..at], lexer) is some(prefix) {
      return :prefix_touches_string(prefix, as_written(step.name))
    }
  }

  none
}

// Returns the longest prefix that the fragments' last tokens spell, with no space among or after
// them. If they end in a choice, it returns the first prefix among the choice's tokens.
fn prefix_at_end(fragments: [Fragment], lexer: Lexer) -> Text? {
  var tokens = List<Str>()  // These are gathered from last to first.
  for fragment in reverse fragments {
    match fragment {
      :open(_) | :close(_, none) => continue
      :spelled(spelling) | :close(_, some(spelling)) => {
        var before = spelling.text[..]
        for literal in reverse spelling.literals {
          before = before.strip_suffix(literal.text) else break
          tokens.push(literal.text)
        }

        if not before.is_empty() { break }
      }
      :capture(step) if tokens.is_empty() and step.action is :token(:one_of(literals)) =>
        return literals.first_where(literal => lexer.is_string_prefix(literal.text))?.text
      :capture(_) | :hole(_) => break
    }
  }

  tokens.reverse()
  longest_prefix_at_end(tokens, lexer)
}

fn longest_prefix_at_end(tokens: [Str], lexer: Lexer) -> Text? {
  text = tokens.join("")
  var rest = text[..]
  for token in tokens {
    if lexer.is_string_prefix(rest) { return rest }
    rest = rest.trim_prefix(token)
  }

  none
}

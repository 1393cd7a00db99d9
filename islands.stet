// Finds the constructs that a caller describes in a source whose language is otherwise unknown.
//
// Make a Grammar from the language's Syntax and a few Islands, and call `extract` on each source.

pub module

must not panic
must terminate

import ./src/balance { Outline, is_balanced }
import ./src/findings
import ./src/lexer { Lexer }
import ./src/lines
import ./src/matcher { Pattern }
import ./src/nesting
import ./src/notation
import ./src/pattern
import ./src/problems
import ./src/rounds
import ./src/span
import ./src/syntax as description

pub type Syntax = description.Syntax
pub type Comment = description.Comment
pub type Quote = description.Quote
pub type Escape = description.Escape
pub type Reach = description.Reach
pub type SyntaxError = description.SyntaxError
pub type Choice = notation.Choice
pub type PatternProblem = problems.PatternProblem

pub type Extraction = findings.Extraction
pub type Match = findings.Match
pub type Capture = findings.Capture
pub type Captured = rounds.Captured
pub type RoundLog = rounds.RoundLog
pub type NearMiss = findings.NearMiss
pub type MissReason = findings.MissReason
pub type Span = span.Span
pub type Lines = lines.Lines

// A construct to look for. The pattern is written as the source would be, except for these:
//
//     $name          a hole, which swallows balanced text up to a token that could come next
//     $name:word     one word
//     $name:string   one string, with its quotes
//     $name:kind     one of the tokens of the Choice that's called kind
//     $$             a dollar sign
//     $( … $)?       a part with at most one round
//     $( … $)*       a part with any number of rounds, or with $)+ at least one
//     $( … $/ , $)*  a repeated part with a separator between its rounds
//     $<name>( … $)* any of those parts, with all that it took captured as one span
//
// A part takes as many rounds as fit, and never gives one back to help the rest of the pattern fit.
// `Extraction.captured` reads what was captured in parts.
//
// Use _ as the name of anything that needn't be captured. Only whole tokens match, so a word needs
// a space between it and a capture that could take one.
pub data Island { name: Text, pattern: Text }

pub data PatternError { island: Text, problem: PatternProblem }

PatternError is Shown {
  fn text(self) -> Text { "the pattern for '{@island}' can't be used: {@problem}" }
}

pub type Grammar { lexer: Lexer, patterns: List<Pattern> }

// Islands may share a name, if one construct has several forms.
pub fn Grammar.new(syntax: Syntax, islands: [Island], choices: [Choice] = []) -> Grammar
    fails SyntaxError | PatternError {
  // These tie what's claimed of `extract` to the caller's own description.
  claim if succeeds { result.lexer.follows(syntax) }
  claim if succeeds {
    result.patterns.size == islands.size and every index, island in islands {
      result.patterns[index].island == island.name
        and result.patterns[index].parts == pattern.parse(island.pattern, result.lexer, choices)
    }
  }

  lexer = Lexer(syntax)
  var patterns = List<Pattern>()
  for island in islands {
    parts = pattern.parse(island.pattern, lexer, choices) catch problem {
      fail PatternError { island: island.name, problem }
    }

    patterns.push(Pattern(island.name, parts))
  }

  Grammar { lexer, patterns }
}

// Finds the islands in a source. It accepts any text, however broken.
pub fn Grammar.extract(self, source: Str) -> Extraction {
  spec tokens = @lexer.tokens(source)

  // No match starts in a comment or a string, and those that aren't closed are reported.
  claim every found in result.matches {
    not @lexer.is_in_comment_or_string(source, found.span.start)
  }

  claim result.unclosed == @lexer.unclosed(source)

  // Any two matches are separate or nested.
  claim nesting.is_nested(result.matches)

  // Wherever a pattern fits, only a match that it crosses can keep it from being a match.
  claim every each in @patterns {
    every start in 0..tokens.size {
      if each.match_end(source, tokens, start) is some(end) {
        nesting.is_reported(
          each.island,
          Span { start: tokens[start].span.start, end: tokens[end - 1].span.end },
          result.matches,
          result.near_misses,
        )
      }
    }
  }

  // Nothing is reported twice.
  claim result.matches.size + nesting.count_crossings(result.near_misses)
    == @patterns.sum(each => each.count_fits(source, tokens, tokens.size))

  // Each match is a place where its island's pattern fits, and has just that pattern's captures:
  // those outside its parts in `captures`, and all of them in what `captured` lists.
  claim every found in result.matches {
    matcher.is_fit(
      @patterns,
      source,
      tokens,
      found.island,
      found.span,
      found.captures,
      found.all_captures(result.log),
    )
  }

  claim every found in result.matches {
    found.is_in(result.log) and result.captured(found).all() == found.all_captures(result.log)
  }

  // The captures outside parts are inside their match, balanced, and one after another.
  claim every found in result.matches {
    matcher.are_texts_inside(found.captures, found.span, source)
      and matcher.are_balanced(found.captures, tokens)
      and matcher.are_separate(found.captures)
  }

  // So are all the captures, except that one may hold those after it. By `is_fit`, only a named
  // part's does.
  claim every found in result.matches {
    matcher.are_texts_inside(found.all_captures(result.log), found.span, source)
      and matcher.are_balanced(found.all_captures(result.log), tokens)
      and matcher.are_separate_or_nested(found.all_captures(result.log))
  }

  // Each match starts at a token and isn't empty. Like a capture's, every other span is one that
  // `text_in` accepts.
  claim every found in result.matches {
    matcher.starts_at_token(found.span, tokens) and matcher.is_nonempty_text(found.span, source)
  }

  claim every each in result.unclosed { each.is_text_of(source) }
  claim every miss in result.near_misses {
    miss.span.is_text_of(source) and miss.obstacle.is_text_of(source)
  }

  // A bracket is called unbalanced only if it has no partner, so never in a source that balances.
  claim every miss in result.near_misses { matcher.blames_rightly(miss, tokens) }
  claim if is_balanced(tokens, 0, tokens.size) {
    every miss in result.near_misses { miss.reason is not :unbalanced_bracket(_) }
  } by {
    balance.balanced_has_no_lone_bracket(tokens, 0, tokens.size)
  }

  scan = @lexer.scan(source)
  outline = Outline(take scan.tokens)
  var log = rounds.RoundLog.new()
  var attempts = matcher.search_all(@patterns, source, outline, edit log)
  matches = nesting.nest(take attempts.candidates, edit attempts.near_misses)
  attempts.near_misses.sort_by(miss => miss.span.start)
  Extraction { matches, near_misses: attempts.near_misses, unclosed: scan.unclosed, log }
}

// Returns what's between a string's quotes, with its escapes as they're written, since only the
// caller knows what those mean. Returns none unless `text` is exactly one string.
pub fn Grammar.unquote(self, text: Str) -> Str? {
  from text
  claim (result is not none) == @lexer.is_one_string(text)

  @lexer.unquote(text)
}

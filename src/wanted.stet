// What a pattern asks of one token, whether a token is that, and how a near miss words it.
import ./lexer { Kind, Token }

// A token that's spelled out is `one_of` a single literal, and a choice is `one_of` all its tokens.
pub type Wanted = word | string | one_of(List<Literal>)
pub data Literal { kind: Kind, text: Text }

pub fn any_accepts(stops: [Wanted], token: Token, source: Str) -> Bool {
  proved require token.span.is_text_of(source)
  claim result == is_among(stops, token, source)

  stops.any(wanted => wanted.accepts(token, source))
}

pub fn Wanted.accepts(self, token: Token, source: Str) -> Bool {
  proved require token.span.is_text_of(source)
  claim result == @describes(token, source)

  match self {
    :word => token.kind is :word
    :string => token.kind is :string
    :one_of(literals) => literals.any(literal => literal.accepts(token, source))
  }
}

fn Literal.accepts(self, token: Token, source: Str) -> Bool {
  proved require token.span.is_text_of(source)
  claim result == @describes(token, source)

  token.kind == @kind and source.bytes[token.span.start..token.span.end] == @text.bytes
}

pub spec fn is_among(stops: [Wanted], token: Token, source: Str) -> Bool {
  any wanted in stops { wanted.describes(token, source) }
}

pub spec fn Wanted.describes(self, token: Token, source: Str) -> Bool {
  match self {
    :word => token.kind is :word
    :string => token.kind is :string
    :one_of(literals) => any literal in literals { literal.describes(token, source) }
  }
}

spec fn Literal.describes(self, token: Token, source: Str) -> Bool {
  span = token.span
  token.kind == @kind
    and span.end - span.start == @text.size
    and appears_at(source, @text, span.start)
}

pub fn Wanted.may_be_bracket(self) -> Bool {
  self is :one_of(literals) and literals.any(literal => literal.kind is :opener(_) | :closer(_))
}

pub fn Wanted.is_spelled_out(self) -> Bool { self is :one_of(_) }

// Every near miss holds a description, so it mustn't grow with the size of a choice.
const max_alternatives = 5

pub fn Wanted.description(self) -> Text {
  match self {
    :word => "a word"
    :string => "a string"
    :one_of(literals) if literals.size <= max_alternatives => listed(literals)
    :one_of(literals) => {
      shown = max_alternatives - 1
      "{listed(literals[..shown])} or one of {literals.size - shown} others"
    }
  }
}

fn listed(literals: [Literal]) -> Text { literals.map(literal => "'{literal.text}'").join(" or ") }

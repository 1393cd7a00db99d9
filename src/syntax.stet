// The little that a caller has to say about a language.

pub data Syntax {
  comments: List<Comment> = [],
  quotes: List<Quote> = [],

  // Each pair is an opener and its closer. They may be words, and pairs may share a closer, as
  // ("do", "end") and ("if", "end") do.
  brackets: List<(Text, Text)> = [("(", ")"), ("[", "]"), (`{`, `}`)],

  // Symbols to read as one token, such as "==" or "->". Any other is a single character.
  operators: List<Text> = [],

  // What a word may contain besides letters and digits.
  word_chars: Text = "_",
}

// A `line` comment has an opener, and the others have a closer too. A `block` ends at the first
// closer, while a `nested` one counts the openers inside it. Part of a longer word is neither.
// Where both count at one place, the longer wins, and if they're the same text, it closes.
pub type Comment = line(Text) | block(Text, Text) | nested(Text, Text)

internal fn Comment.opener(self) -> Text {
  match self {
    :line(opener) | :block(opener, _) | :nested(opener, _) => opener
  }
}

internal spec fn Comment.has_delimiters(self) -> Bool {
  match self {
    :line(opener) => opener.size > 0
    :block(opener, closer) | :nested(opener, closer) => opener.size > 0 and closer.size > 0
  }
}

// One way to write a string. The opener may have a prefix, as r" does, which is part of the string.
pub data Quote { open: Text, close: Text, escape: Escape = :prefix('\\'), reach: Reach = :one_line }

// How a string can hold its own closer: after a character such as a backslash, written twice as
// in SQL, or not at all. A closer may begin with the prefix, as LaTeX's \) does.
pub type Escape = prefix(Char) | doubled | raw

// How far a string may run. A `one_line` string goes past a line break only if that's escaped.
// `one_char` is for a mark with other uses, as in Rust's 'a' and &'a str. It opens a string only
// before an escape, or one character and the closer.
pub type Reach = one_char | one_line | many_lines

// A delimiter is any text that a Syntax gives a meaning to.
pub type SyntaxError = blank_delimiter(Text) | ambiguous_delimiter(Text)

SyntaxError is Shown {
  fn text(self) -> Text {
    match self {
      :blank_delimiter(text) => "the delimiter '{text}' is empty or begins with white space"
      :ambiguous_delimiter(text) => "the delimiter '{text}' has two meanings"
    }
  }
}

// The little that a caller has to say about a language.

pub data Syntax {
  // Each pair is an opener and its closer. They may be words, and pairs may share a closer, as
  // ("do", "end") and ("if", "end") do.
  brackets: List<(Text, Text)> = [("(", ")"), ("[", "]"), (`{`, `}`)],

  // Symbols to read as one token, such as "==" or "->". Any other is a single character.
  operators: List<Text> = [],

  // What a word may contain besides letters and digits.
  word_chars: Text = "_",
}

// A delimiter is any text that a Syntax gives a meaning to.
pub type SyntaxError = blank_delimiter(Text) | ambiguous_delimiter(Text)

SyntaxError is Shown {
  fn text(self) -> Text {
    match self {
      :blank_delimiter(text) => "the delimiter '{text}' is empty or begins with white space"
      :ambiguous_delimiter(text) => "the delimiter '{text}' has two meanings"
    }
  }
}

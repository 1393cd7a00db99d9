// The texts that a Syntax gives a meaning to, arranged so that the lexer can look them up.
import ./chars { is_blank }
import ./lexer { Kind }
import ./syntax { Comment, Quote, Syntax, SyntaxError }

pub data Delimiter { text: Text, meaning: Meaning }
pub type Meaning = token(Kind) | comment(Comment) | quote(Quote)

pub type Delimiters {
  pub readonly all: ProofOnly<List<Delimiter>>,

  // For each byte, the delimiters that begin with it, longest first.
  pub readonly by_first_byte: List<List<Delimiter>>,
} where by_first_byte.size == 256
  claim every each in @all { each.is_usable() and @by_first_byte[each.text[0]].has(each) }
  claim every rivals in @by_first_byte {
    every rival in rivals { @all.has(rival) }
  }
  claim every rivals in @by_first_byte { is_longest_first(rivals) }
  claim every a in @all {
    every b in @all { a.text != b.text or a == b }
  }

pub fn Delimiters.new(syntax: Syntax) -> Delimiters fails SyntaxError {
  claim if succeeds { are_described(result.all, syntax) }

  var delimiters = Delimiters {
    all: proof_only([]),
    by_first_byte: List.filled_by(256, _ => List<Delimiter>()),
  }

  described = list_delimiters(syntax)
  for done, delimiter in described {
    invariant delimiters.all == described[..done]

    delimiters.define(delimiter)
  }

  delimiters
}

fn list_delimiters(syntax: Syntax) -> List<Delimiter> {
  claim are_described(result, syntax)

  list_brackets(syntax.brackets)
    + syntax.operators.map(text => Delimiter { text, meaning: :token(:symbol) })
    + syntax.quotes.map(quote => Delimiter { text: quote.open, meaning: :quote(quote) })
    + syntax.comments.map(each => Delimiter { text: each.opener(), meaning: :comment(each) })
}

fn list_brackets(pairs: [(Text, Text)]) -> List<Delimiter> {
  claim every each: Delimiter {
    result.has(each) == any pair in pairs { each.is_half_of(pair, pairs) }
  }

  var brackets = List<Delimiter>()
  for done, (opener, closer) in pairs {
    number = pairs[..done].find_where(earlier => earlier.1 == closer) else done
    brackets.push(Delimiter { text: opener, meaning: :token(:opener(number)) })
    brackets.push(Delimiter { text: closer, meaning: :token(:closer(number)) })
  }

  brackets
}

fn Delimiters.define(edit self, delimiter: Delimiter) fails SyntaxError {
  proved require if delimiter.meaning is :comment(comment) { delimiter.text == comment.opener() }
  proved require if delimiter.meaning is :token(kind) { kind is :symbol | :opener(_) | :closer(_) }
  claim if succeeds { @all == old @all + [delimiter] }

  match delimiter.meaning {
    :quote(quote) => {
      check_closer(quote.close)
      check_escape(quote)
    }
    :comment(:block(_, closer) | :nested(_, closer)) => check_closer(closer)
    :comment(:line(_)) | :token(_) => {}
  }

  check_not_blank(delimiter.text)
  edit rivals = @by_first_byte[delimiter.text[0]]
  if rivals.any(rival => rival.text == delimiter.text and rival.meaning != delimiter.meaning) {
    fail :ambiguous_delimiter(delimiter.text)
  }

  rivals.push(delimiter)
  rivals.sort_by(rival => -rival.text.size)
  @all = proof_only(@all + [delimiter])
}

// White space is skipped before delimiters are looked for, so such a one would never be found.
fn check_not_blank(delimiter: Str) fails SyntaxError {
  (first, _) = delimiter.bytes.decode_char(0) else fail :blank_delimiter(delimiter)
  if is_blank(first) { fail :blank_delimiter(delimiter) }
}

// The closer of a comment or a string may begin with white space, as Ruby's "\n=end" does.
fn check_closer(closer: Str) fails SyntaxError {
  if closer.is_empty() { fail :blank_delimiter(closer) }
}

// A closer that's also the escape would end a string wherever it was meant to protect something.
fn check_escape(quote: Quote) fails SyntaxError {
  if quote.escape is :prefix(prefix) and quote.close.char_list() == [prefix] {
    fail :ambiguous_delimiter(quote.close)
  }
}

// Whether these are all the delimiters that the caller described, and no others.
pub spec fn are_described(delimiters: [Delimiter], syntax: Syntax) -> Bool {
  every each: Delimiter { delimiters.has(each) == each.is_in(syntax) }
}

spec fn Delimiter.is_in(self, syntax: Syntax) -> Bool {
  match @meaning {
    :comment(comment) => syntax.comments.has(comment) and @text == comment.opener()
    :quote(quote) => syntax.quotes.has(quote) and @text == quote.open
    :token(:symbol) => syntax.operators.has(@text)
    :token(_) => any pair in syntax.brackets { @is_half_of(pair, syntax.brackets) }
  }
}

// A pair's number is the index of the first pair that has its closer.
spec fn Delimiter.is_half_of(self, pair: (Text, Text), pairs: [(Text, Text)]) -> Bool {
  first = pairs.find_where(other => other.1 == pair.1)
  match @meaning {
    :token(:opener(number)) => @text == pair.0 and first == number
    :token(:closer(number)) => @text == pair.1 and first == number
    else => false
  }
}

pub spec fn Delimiter.is_usable(self) -> Bool {
  @text.size > 0 and match @meaning {
    :token(kind) => kind is :symbol | :opener(_) | :closer(_)
    :comment(comment) => comment.has_delimiters()
    :quote(quote) => quote.close.size > 0
  }
}

spec fn is_longest_first(rivals: [Delimiter]) -> Bool {
  every j in 0..rivals.size {
    every i in 0..j { rivals[i].text.size >= rivals[j].text.size }
  }
}

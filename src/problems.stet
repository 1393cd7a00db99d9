// Why a pattern is refused, and how each reason is worded.

pub type PatternProblem =
  | empty
  | starts_with_hole
  | starts_with_part
  | hole_without_end(Text)
  | hole_may_lack_end(Text)
  | empty_part
  | unclosed_part
  | unopened_part
  | missing_repeat
  | invalid_separator
  | invalid_part_name
  | missing_name
  | repeated_name(Text)
  | unknown_kind(Text)
  | invalid_choice(Text)
  | captures_bracket(Text)
  | unbalanced_part(Text)
  | touches_word(Text)
  | words_touch(Text, Text)
  | has_comment
  | unclosed_string
  | prefix_touches_string(Text, Text)

PatternProblem is Shown {
  fn text(self) -> Text {
    match self {
      :empty => "it's empty"
      :starts_with_hole => "it starts with a hole, so nothing says where an island begins"
      :starts_with_part => "it starts with a part, which would find one construct several times, "
        + "so start with a token that's always there, or write an island for each form"
      :hole_without_end(name) => "the hole ${name} needs a token after it, to stop at"
      :hole_may_lack_end(name) => "the hole ${name} could come last or straight before a hole, "
        + "so it needs a token or a separator after it, whichever parts are skipped or repeated"
      :empty_part => "a part is empty, so put something after its $( or take it out"
      :unclosed_part => "a $( needs a $) to close it, or write $$( for a dollar sign and a bracket"
      :unopened_part => "a $) needs a $( before it, or write $$) for a dollar sign and a bracket"
      :missing_repeat => "a $) needs a ?, * or + straight after it"
      :invalid_separator => "a $/ needs just one spelled-out token after it, and then $)* or $)+"
      :invalid_part_name => "a $< needs a name and then >( straight after it, as in $<name>(, "
        + "or write $$< for a dollar sign and a <"
      :missing_name => "a $ needs a name after it, or write $$ for a dollar sign"
      :repeated_name(name) => "it captures ${name} twice"
      :unknown_kind(kind) => "no kind of token is called '{kind}'"
      :invalid_choice(name) =>
        "the choice '{name}' needs a name of its own and a list of single tokens"
      :captures_bracket(name) => "${name} could capture a lone bracket, so call it $_"
      :unbalanced_part(name) => "the part $<{name}> could capture a lone bracket, so pair each "
        + "bracket inside it, whichever parts are skipped or repeated, or take its name off"
      :touches_word(name) => "${name} touches a word, but a capture can't match part of a word, "
        + "so put a space there if two tokens are meant"
      :words_touch(first, second) => "'{first}' touches '{second}', but a part can't be part of a "
        + "word, so put a space there if two tokens are meant"
      :has_comment => "part of it is a comment, which can never be matched"
      :unclosed_string => "a string in it isn't closed, or has a $ inside (try $name:string or $$)"
      :prefix_touches_string(prefix, name) => "the prefix '{prefix}' is part of the string, "
        + "which ${name}:string alone takes, "
        + "so take the prefix out, or put a space there if two tokens are meant"
    }
  }
}

// How a problem names a capture or a hole, which is as the pattern wrote it.
pub fn as_written(name: Str?) -> Text { name else "_" }

// Finds the constructs that a caller describes in a source whose language is otherwise unknown.

pub module

import ./src/span
import ./src/syntax

pub type Span = span.Span
pub type Syntax = syntax.Syntax
pub type SyntaxError = syntax.SyntaxError
pub type Comment = syntax.Comment
pub type Quote = syntax.Quote
pub type Escape = syntax.Escape
pub type Reach = syntax.Reach

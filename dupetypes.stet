// Finds the definitions in a collection of recursive schemas that have the same shape, and merges
// them.

pub module

import scan
import ./src/parser
import ./src/syntax

pub type Definition = syntax.Definition
pub type Type = syntax.Type
pub type Primitive = syntax.Primitive
pub type Field = syntax.Field
pub type Case = syntax.Case

// Reads definitions in the notation that README.md describes. They may refer to types that are
// defined elsewhere.
pub fn parse_definitions(text: Str) -> List<Definition> fails scan.ParseError {
  parser.parse_definitions(text)
}

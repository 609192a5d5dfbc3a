// Finds the definitions in a collection of recursive schemas that have the same shape, and merges
// them.

pub module

import ./src/syntax

pub type Definition = syntax.Definition
pub type Type = syntax.Type
pub type Primitive = syntax.Primitive
pub type Field = syntax.Field
pub type Case = syntax.Case

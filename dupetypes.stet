// Finds the definitions in a collection of recursive schemas that have the same shape, and merges
// them.

pub module

part src/merging, src/proofs/dupetypes

import json
import scan
import ./src/canonical
import ./src/difference
import ./src/document
import ./src/linker
import ./src/meaning
import ./src/merge_check
import ./src/numbering
import ./src/parser
import ./src/refinement
import ./src/renaming
import ./src/sameness
import ./src/shortcuts
import ./src/spelling
import ./src/syntax
import ./src/values

pub type Definition = syntax.Definition
pub type Type = syntax.Type
pub type Primitive = syntax.Primitive
pub type Field = syntax.Field
pub type Case = syntax.Case
pub type Limitable = syntax.Limitable
pub type Limit = syntax.Limit
pub type LimitValue = syntax.LimitValue
pub type ParseError = scan.ParseError
pub type SchemaError = linker.SchemaError
pub type Mention = linker.Mention
pub type Difference = difference.Difference
pub type Step = difference.Step
pub type Imported = document.Imported
pub type Unread = document.Unread
pub type DocumentError = document.DocumentError

// Reads definitions in the notation that README.md describes. They may refer to types that are
// defined elsewhere.
pub fn parse_definitions(text: Str) -> List<Definition> fails ParseError {
  parser.parse_definitions(text)
}

// Reads a JSON Schema or OpenAPI document, in JSON, into a definition for each entry of `$defs`,
// `definitions` and `components.schemas`. If the root is given a name, it's the first entry.
pub fn read_json_schema(text: Str, root_name: Str? = none) -> Imported fails DocumentError {
  document.read_document(text, root_name)
}

// Puts a prefix on the names that these definitions define, so that services which use the same
// names can share a schema. A reference to a type that's defined elsewhere stays as it is.
pub fn with_prefix(prefix: Str, definitions: [Definition]) -> List<Definition> {
  renames = Map<Text, Text>.of(definitions, it => (it.name, "{prefix}{it.name}"))
  definitions.map(definition => renaming.renamed(definition, renames))
}

// Reads a complete schema.
pub fn parse(text: Str) -> Schema fails ParseError | SchemaError {
  Schema.new(parse_definitions(text))
}

// A collection of definitions that refer only to each other.
pub type Schema {
  pub readonly definitions: List<Definition>,
  linked: linker.Linked,
  shapes: refinement.Shapes,
  shortcuts: List<shortcuts.Shortcut>,
}
  claim spelling.spells_all(@linked.graph, @linked.roots, @definitions)
  claim @shapes.are_those_of(@linked.graph) and sameness.has_no_twins(@shapes.graph)
  claim @shapes.graph.has_each_distinct_type_once()
  claim shortcuts.are_those_of(@linked.graph, @shortcuts)

// Returns the definitions in the notation that `parse` reads.
pub Schema is Shown {
  fn text(self) -> Text { syntax.definitions_text(@definitions) }
}

// A call asked about a type that the schema doesn't define.
pub data UnknownType { name: Text }

pub UnknownType is Shown {
  fn text(self) -> Text {
    "the schema has no type named {syntax.type_name_text(@name)}"
  }
}

pub fn Schema.new(take definitions: List<Definition>) -> Schema fails SchemaError {
  claim if succeeds { result.definitions == definitions }

  linked = linker.link(definitions)
  shapes = refinement.find_shapes(linked.graph)
  Schema { definitions, linked, shapes, shortcuts: shortcuts.shortcuts_of(linked.graph) }
}

pub fn Schema.has(self, name: Str) -> Bool {
  claim result == any definition in @definitions { definition.name == name }

  @linked.roots.has(name)
}

// Whether a JSON value is one of a type's values. It ignores limits.
pub fn Schema.accepts(self, name: Str, value: json.Tree) -> Bool fails UnknownType {
  claim succeeds == @has(name)
  claim if succeeds { result == @admits(name, value) }

  // The answer is the one that the README's table gives for the definition, as it was written.
  claim if succeeds {
    every definition in @definitions {
      if definition.name == name { result == meaning.allows(@linked, definition.body, value) }
    }
  }

  prove every definition in @definitions {
    @admits(definition.name, value) == meaning.allows(@linked, definition.body, value)
  } by {
    meaning.definition_admits_its_body(@linked, @definitions, definition, value)
  }

  values.accepts(@linked.graph, @shortcuts, @root(name), value)
}

// Returns each group of two or more names that have one shape, in the order of their definitions.
pub fn Schema.duplicates(self) -> List<List<Text>> {
  claim every one in @definitions {
    every other in @definitions {
      if one.name != other.name {
        @is_like(one.name, self, other.name)
          == any names in result { names.has(one.name) and names.has(other.name) }
      }
    }
  }

  claim every names in result {
    names.size > 1 and every name in names { @has(name) }
  }

  // No name is listed twice, in one group or in two.
  claim every names in result { names.all_distinct(name => name) }
  claim every j in 0..result.size {
    every i in 0..j {
      every name in result[i] { not result[j].has(name) }
    }
  }

  var groups = Map<Size, List<Text>>()
  for done, definition in @definitions {
    invariant every _, names in groups {
      names.all_distinct(name => name) and every name in names {
        any earlier in @definitions[..done] { earlier.name == name }
      }
    }

    invariant every earlier in @definitions[..done] {
      groups.get(@shape_named(earlier.name)) is some(names) and names.has(earlier.name)
    }

    invariant every shape, names in groups {
      every name in names {
        @linked.roots.get(name) is some(root) and @shapes.shape_of[root] == shape
      }
    }

    groups.get_or_insert(@shape_of(definition.name), []).push(definition.name)
  }

  groups.values().filter(names => names.size > 1)
}

// Returns text that two types have in common exactly when they have the same shape, even if they're
// in different schemas. It's a schema itself, whose first definition is the type.
pub fn Schema.canonical_text(self, name: Str) -> Text fails UnknownType {
  claim succeeds == @has(name)

  syntax.definitions_text(@canonical_definitions(name))
}

fn Schema.canonical_definitions(self, name: Str) -> List<Definition> fails UnknownType {
  if not @has(name) { fail UnknownType { name } }
  canonical.canonical_definitions(numbering.numbered_from(@shapes.graph, @shape_of(name)))
}

// Returns a shortest path to where two types differ, or none if they have the same shape.
pub fn Schema.difference(self, left: Str, right: Str) -> Difference? fails UnknownType {
  claim succeeds == (@has(left) and @has(right))
  claim if succeeds { (result is none) == @is_like(left, self, right) }
  claim if succeeds {
    match result {
      some(found) => @differ_at(left, right, found.path)
      none => every path: List<Step> { not @differ_at(left, right, path) }
    }
  }

  // Types that are said not to differ can stand in for each other.
  claim if succeeds and result is none {
    every value: json.Tree { @admits(left, value) == @admits(right, value) }
  }

  difference.between(@linked.graph, @shapes, @root(left), @root(right))
}

pub spec fn Schema.admits(self, name: Str, value: json.Tree) -> Bool {
  @linked.roots.get(name) is some(root) and values.admits(@linked.graph, root, value)
}

// Whether a type has the same shape as one in another schema, or in this one.
pub spec fn Schema.is_like(self, name: Str, other: Schema, other_name: Str) -> Bool {
  sameness.are_alike(@linked, name, other.linked, other_name)
}

pub spec fn Schema.differ_at(self, left: Str, right: Str, path: [Step]) -> Bool {
  @linked.roots.get(left) is some(one)
    and @linked.roots.get(right) is some(other)
    and difference.differ_at(@linked.graph, one, other, path)
}

// The number of a type's shape, for claims. The code has `shape_of`, which is kept apart from this
// so that one slip can't change both.
spec fn Schema.shape_named(self, name: Str) -> Size {
  if @linked.roots.get(name) is some(root) { @shapes.shape_of[root] } else { 0 }
}

// `renames` leads from every old name to its name in the new schema, which may be the same.
pub data Merged { schema: Schema, renames: Map<Text, Text> }

// Keeps one definition of each shape, and points all references at it. Its claims, which hold of
// `merge_preferring` too, are on `merge_with` in src/merging.stet.
pub fn Schema.merge(self) -> Merged { @merge_with([]) }

// Merges the same definitions as `merge`, but of each group keeps the name that comes earliest in
// `preferred`, if any does. A distinct type keeps its name even if an alias of it is preferred.
pub fn Schema.merge_preferring(self, preferred: [Text]) -> Merged fails UnknownType {
  @check_known(preferred)
  @merge_with(preferred)
}

// The schema has to define the name.
fn Schema.shape_of(self, name: Str) -> Size { @shapes.shape_of[@linked.roots[name]] }

fn Schema.root(self, name: Str) -> Size { @linked.roots.get(name) else fail UnknownType { name } }

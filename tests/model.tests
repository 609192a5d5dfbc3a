// Slow, plain versions of the package's rules. They work on definitions as they're written, and
// call none of the package's code.

import dupetypes { Definition, Type }
import json { Tree }

pub fn definition_of(definitions: [Definition], name: Str) -> Definition {
  definitions.first_where(definition => definition.name == name) else panic("{name} is undefined")
}

pub fn accepts(definitions: [Definition], written: Type, value: Tree) -> Bool {
  match written {
    :primitive(:any) => true
    :primitive(:null) => value is :null
    :primitive(:bool) => value is :bool(_)
    :primitive(:int) => value is :number(number) and number.int() is not none
    :primitive(:number) => value is :number(_)
    :primitive(:text) => value is :text(_)
    :named(name) => accepts(definitions, definition_of(definitions, name).body, value)
    :nullable(inner) => value is :null or accepts(definitions, inner, value)
    :enum(choices) => choices.any(choice => value == :text(choice))
    :list(inner) => value is :list(items) and items.all(item => accepts(definitions, inner, item))
    :map(inner) =>
      value is :object(members) and members.values.all(item => accepts(definitions, inner, item))
    :tuple(types) => {
      :list(items) = value else return false
      if items.size != types.size { return false }
      for at, item in items {
        if not accepts(definitions, types[at], item) { return false }
      }

      true
    }
    :record(fields) => value is :object(members)
      and members.names.all(name => fields.any(field => field.name == name))
      and fields.all(field => match value.get(field.name) {
        some(member) => accepts(definitions, field.holds, member)
        none => field.is_optional
      })
    :variant(cases) => value is :object(members) and members.names.size == 1 and cases.any(case => {
      value.get(case.name) is some(member) and accepts(definitions, case.holds, member)
    })
  }
}

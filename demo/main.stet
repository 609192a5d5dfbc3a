// Gathers two services' schemas, and merges what they have in common.
import dupetypes { Schema, parse_definitions, with_prefix }

const billing: Str = embed "billing.types"
const shipping: Str = embed "shipping.types"

fn main() {
  schema = Schema.new(
    with_prefix("billing.", parse_definitions(billing))
      + with_prefix("shipping.", parse_definitions(shipping))
  )

  merged = schema.merge()
  Console.print("Merged:\n{merged.schema}")

  Console.print("Renamed:")
  for old_name, new_name in merged.renames {
    if old_name != new_name { Console.print("{old_name} -> {new_name}") }
  }

  Console.print("\nThe canonical text of shipping.Zone:\n{schema.canonical_text("shipping.Zone")}")

  if schema.difference("billing.Invoice", "shipping.Refund") is some(difference) {
    Console.print("An Invoice differs from a Refund {difference}")
  }
}

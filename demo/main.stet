// Builds a customer view from five services, two of which let it down.

import gather { Answer, Catalog, Gathering, Lookup, Source }

// Stands in for the real calls.
fn ask(lookup: Lookup<Text>) -> Answer<Text> {
  match lookup.source {
    "crm" => :failed("timed out")
    "billing" => :found(Map.of_pairs([("name", "Ada"), ("email", "ada@example.com")]))
    "members" => :found(Map.of_pairs([("member_id", "m7")]))
    "loyalty" => :found(Map.of_pairs([("tier", "gold")]))
    else => :not_found
  }
}

fn main() {
  catalog = Catalog.new([
    Source { name: "crm", needs: ["id"], gives: ["name", "email", "phone"] },
    Source { name: "billing", needs: ["id"], gives: ["name", "email"], cost: 5 },
    Source { name: "members", needs: ["email"], gives: ["member_id"] },
    Source { name: "loyalty", needs: ["member_id"], gives: ["tier"] },
    Source { name: "directory", needs: ["name"], gives: ["phone"], cost: 2 },
  ])

  wanted: List<Text> = ["name", "tier", "phone"]
  var gathering = Gathering<Text>.new(catalog, wanted, Map.of_pairs([("id", "42")]))
  while gathering.next_round() is some(round) {
    Console.print("asking {round.map(lookup => lookup.source).join(" and ")}")
    for lookup in round { gathering.answer(lookup.source, ask(lookup)) }
  }

  outcome = gathering.finish()
  for field, value in outcome.record { Console.print("{field} = {value}") }
  for gap in outcome.unreachable { Console.print("{gap}") }
}

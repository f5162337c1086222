test "sources are found by the fields that they give and need" {
  catalog = Catalog.new([
    Source { name: "crm", needs: ["id"], gives: ["name", "email", "email"] },
    Source { name: "billing", needs: ["id", "region"], gives: ["email"] },
  ])

  expect catalog.givers("email").join(" ") == "crm billing"
  expect catalog.users("id").join(" ") == "crm billing"
  expect catalog.users("region").join(" ") == "billing"
  expect catalog.givers("id").is_empty() and catalog.users("email").is_empty()
}

fn costing(name: Str, cost: Int) -> Source { Source { name, gives: ["x"], cost } }

test "two sources can't share a name" {
  expect Catalog.new([costing("a", 1), costing("b", 1), costing("a", 2)]) fails :repeated_name("a")
}

test "a source may be free, but can't have a negative cost" {
  expect Catalog.new([costing("a", 0)]).sources.size == 1
  expect Catalog.new([costing("a", 5), costing("b", -1)]) fails :negative_cost("b")
}

test "the costs have to add up to an Int" {
  expect Catalog.new([costing("a", Int.max_value() - 1), costing("b", 1)]).sources.size == 2
  expect Catalog.new([costing("a", Int.max_value()), costing("b", 1)]) fails :costs_overflow
}

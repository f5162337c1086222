import ./helpers { names, shown, source }

fn plan_for(sources: [Source], wanted: Str, expected: Str = "id", asked: Str = "") -> Plan {
  catalog = Catalog.new(sources)
  fields = Set.of(names(expected))
  asked_sources = Set.of(names(asked))
  choice = choose(catalog, names(wanted), fields, asked_sources, 1_000_000)
  schedule(catalog, choice, fields, asked_sources)
}

fn rounds_for(sources: [Source], wanted: Str, expected: Str = "id", asked: Str = "") -> Text {
  shown(plan_for(sources, wanted, expected, asked).rounds)
}

test "a plan fetches keys that nobody asked for, and asks each source as early as it can" {
  sources = [
    source("loyalty", "member region", "tier", 4),
    source("members", "email", "member", 2),
    source("geo", "id", "region"),
    source("crm", "id", "email name"),
    source("unrelated", "id", "shoe_size"),
  ]

  expect rounds_for(sources, "tier name") == "geo crm, members, loyalty"
  expect plan_for(sources, "tier name").cost == 8
  expect rounds_for(sources, "tier", expected: "member region") == "loyalty"
}

test "nothing is planned for a field that's known or can't be reached" {
  sources = [source("crm", "id", "email"), source("vault", "email password", "secret")]
  expect rounds_for(sources, "id secret other") == ""
  expect rounds_for(sources, "") == "" and rounds_for([], "email") == ""
}

test "a plan goes around a source that's been asked" {
  sources = [source("crm", "id", "email"), source("billing", "id", "email")]
  expect rounds_for(sources, "email") == "crm"
  expect rounds_for(sources, "email", asked: "crm") == "billing"
}

test "a source is left out if others cover for it, even if it's free" {
  sources = [source("names", "id", "name", 0), source("crm", "id", "name email")]
  expect rounds_for(sources, "name email") == "crm"
}

test "sources that need each other are entered from outside" {
  sources = [source("p", "a", "b", 0), source("q", "b", "a", 0), source("door", "id", "b", 9)]
  expect rounds_for(sources, "a b") == "door, q"
}

test "a field may be listed twice, or be both needed and given" {
  sources = [source("crm", "id id", "email email id"), source("mail", "email email", "email opens")]
  expect rounds_for(sources, "opens opens") == "crm, mail"
}

test "one source that gives two fields beats two that are each cheaper" {
  sources = [
    source("names", "id", "name", 2),
    source("mail", "id", "email", 2),
    source("crm", "id", "name email", 3),
  ]
  expect rounds_for(sources, "name") == "names"
  expect rounds_for(sources, "name email") == "crm"
}

test "a key is paid for once, however many sources use it" {
  sources = [
    source("a_direct", "id", "a", 5),
    source("b_direct", "id", "b", 5),
    source("login", "id", "token", 6),
    source("a_by_token", "token", "a"),
    source("b_by_token", "token", "b"),
  ]

  expect rounds_for(sources, "a") == "a_direct"
  expect plan_for(sources, "a b")
    == Plan { rounds: [["login"], ["a_by_token", "b_by_token"]], cost: 8, is_cheapest: true }
}

fn selection_for(missing: Str, expected: Str, left: Int) -> Selection {
  catalog = Catalog.new([
    source("bureau", "name", "score", 150),
    source("loyalty", "email", "tier"),
    source("crm", "id", "name email", 2),
  ])

  fields = Set.of(names(expected))
  unbudgeted = choose(catalog, names(missing), fields, Set(), 1_000_000)
  select(catalog, names(missing), fields, Set(), unbudgeted, left, 1_000_000)
}

test "a selection takes the fields that fit and those on their way, and relies on no others" {
  selection = selection_for("score fax tier phone", expected: "id phone", left: 10)
  expect selection.taken == Set.of(names("tier phone"))
  expect selection.choice.sources == names("loyalty crm") and selection.choice.is_cheapest
  expect selection.choice.relies_on == Set.of(names("tier phone email id"))
}

test "a selection that takes nothing prices each field that can be reached, with its keys" {
  selection = selection_for("score fax tier", expected: "id", left: 2)
  expect selection.taken.is_empty() and selection.choice.sources.is_empty()
  expect selection.prices.map((_, price) => "{price}")
    == ["score is over budget: it would cost 152 more", "tier is over budget: it would cost 3 more"]
}

test "a price that isn't known to be the lowest says so" {
  expect "{OverBudget { field: "tier", price: 3, is_lowest: false }}"
    == "tier is over budget: it would cost at most 3 more"
}

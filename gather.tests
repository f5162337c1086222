import ./helpers { ask, names, shown, source }

fn customers() -> Catalog {
  Catalog.new([
    source("crm", "id", "name email"),
    source("billing", "id", "email balance", 5),
    source("members", "email", "member"),
    source("loyalty", "member", "tier"),
    source("geo", "id", "region"),
  ])
}

fn start(wanted: Str) -> Gathering<Int> {
  Gathering.new(customers(), names(wanted), Map.of_pairs([("id", 7)]))
}

fn found(take pairs: List<(Text, Int)>) -> Answer<Int> { :found(Map.of_pairs(pairs)) }

test "each round gets its keys from the one before, and the record leaves them out" {
  var gathering = start("tier name")
  expect shown(gathering.plan().rounds) == "crm, members, loyalty"
  expect gathering.next_round() == [Lookup { source: "crm", keys: Map.of_pairs([("id", 7)]) }]
  gathering.answer("crm", found([("name", 1), ("email", 2)]))
  expect gathering.plan() == Plan { rounds: [["members"], ["loyalty"]], cost: 2, is_cheapest: true }
  expect gathering.next_round()
    == [Lookup { source: "members", keys: Map.of_pairs([("email", 2)]) }]
  gathering.answer("members", found([("member", 3)]))
  expect ask(edit gathering) == "loyalty"
  gathering.answer("loyalty", found([("tier", 4)]))
  expect gathering.next_round() is none
  expect gathering.record().into_list() == [("tier", 4), ("name", 1)]
}

test "it plans around a source that fails, finds nothing or leaves out a key" {
  var gathering = start("tier")
  expect ask(edit gathering) == "crm"
  gathering.answer("crm", each(:failed("timeout"), :not_found, found([("name", 1)])))
  expect shown(gathering.plan().rounds) == "billing, members, loyalty"
  expect ask(edit gathering) == "billing"
}

test "a plan is kept when a source leaves out a field that nobody needs" {
  catalog = Catalog.new([
    source("loyalty", "email", "tier name", 3),
    source("members", "member", "name email", 2),
    source("badges", "", "tier", 4),
    source("crm", "", "member name nickname", 5),
  ])

  // A second search that's cut as short as the first would find a dearer way to go on.
  wanted = names("name tier member email")
  known: Map<Text, Int> = Map.of_pairs([("member", 1), ("name", 2)])
  expect Gathering.new(catalog, wanted, known, search_limit: 0).plan().cost == 6

  var gathering = Gathering<Int>.new(catalog, wanted, Map(), search_limit: 0)
  expect shown(gathering.plan().rounds) == "crm, members, loyalty"
  expect ask(edit gathering) == "crm"
  gathering.answer("crm", :found(known))
  expect shown(gathering.plan().rounds) == "members, loyalty" and gathering.plan().cost == 5
}

test "a slow lookup holds up only what depends on it, and isn't duplicated" {
  var gathering = start("region member")
  expect ask(edit gathering) == "crm geo"
  expect ask(edit gathering) == ""
  gathering.answer("geo", :not_found)
  expect ask(edit gathering) == ""
  gathering.answer("crm", found([("email", 2)]))
  expect ask(edit gathering) == "members"
}

test "the plan moves a lookup forward when its keys come before those of the rest of its round" {
  catalog = Catalog.new([
    source("a1", "", "a"),
    source("a2", "a", "aa"),
    source("a3", "aa", "aaa"),
    source("b1", "", "b"),
    source("b2", "b", "bb"),
    source("b3", "bb", "bbb"),
  ])

  var gathering = Gathering<Int>.new(catalog, names("aaa bbb"), Map())
  expect ask(edit gathering) == "a1 b1"
  gathering.answer("a1", found([("a", 1)]))
  expect ask(edit gathering) == "a2"
  gathering.answer("a2", found([("aa", 2)]))
  expect shown(gathering.plan().rounds) == "a3 b2, b3"
  gathering.answer("b1", found([("b", 3)]))
  expect ask(edit gathering) == "a3 b2"
}

test "a wanted field that the caller already has needs no lookup" {
  var gathering = start("id id")
  expect gathering.next_round() is none
  expect gathering.record().into_list() == [("id", 7)]
}

test "an answer can't replace a value, or add a field that its source wasn't declared to give" {
  var gathering = start("name balance email tier id")
  expect ask(edit gathering) == "crm billing"
  gathering.answer("billing", found([("email", 1), ("tier", 2), ("id", 3)]))
  gathering.answer("crm", found([("email", 4)]))
  expect gathering.record().into_list() == [("email", 1), ("id", 7)]
}

test "only a lookup that's out can be answered" {
  var gathering = start("email")
  expect gathering.answer("crm", found([("email", 1)])) fails :not_asked("crm")
  expect gathering.answer("nobody", :not_found) fails :not_asked("nobody")
  expect ask(edit gathering) == "crm"
  gathering.answer("crm", :failed("timeout"))
  expect gathering.answer("crm", found([("email", 1)])) fails :already_answered("crm")
  expect gathering.record().is_empty()
}

fn Gathering.explanations(self) -> Text { @unreachable().map(gap => "{gap}").join("\n") }

test "a field is unreachable only once its last chain is broken, and is traced to the breaks" {
  var gathering = start("name tier")
  expect ask(edit gathering) == "crm"
  gathering.answer("crm", found([("name", 1)]))
  expect ask(edit gathering) == "billing"
  expect gathering.unreachable().is_empty()
  expect gathering.finish() fails Unfinished { fields: ["tier"], waiting_for: [] }

  gathering.answer("billing", :failed("timeout"))
  expect gathering.next_round() is none
  outcome = gathering.finish()
  expect outcome.record.into_list() == [("name", 1)]
  expect outcome.unreachable == [
    Gap {
      field: "tier",
      causes: [
        :lacks_keys("tier", "loyalty", ["member"]),
        :lacks_keys("member", "members", ["email"]),
        :left_out("email", "crm"),
        :failed("email", "billing", "timeout"),
      ],
    },
  ]

  expect gathering.explanations()
    == "tier is unreachable: loyalty needs member to give tier; "
      + "members needs email to give member; crm answered without email; "
      + "billing failed to give email (timeout)"
}

test "a field that no source gives is explained from the start, and doesn't hold up the rest" {
  var gathering = start("shoe_size region")
  expect gathering.explanations() == "shoe_size is unreachable: no source gives shoe_size"
  expect ask(edit gathering) == "geo"
  gathering.answer("geo", :not_found)
  expect "{gathering.finish().unreachable[1]}"
    == "region is unreachable: geo found nothing for region"
}

test "an explanation goes around a cycle once, and blames only the keys that can't be had" {
  catalog =
    Catalog.new([source("p", "a c key", "b"), source("q", "b", "a"), source("r", "", "key")])
  var gathering = Gathering<Int>.new(catalog, names("b"), Map())
  expect gathering.next_round() is none
  expect gathering.explanations()
    == "b is unreachable: p needs a and c to give b; q needs b to give a; no source gives c"
}

test "a lookup's cost is spent when it's handed out, whatever it answers" {
  var gathering = start("email")
  expect gathering.plan().cost == 1 and gathering.spent() == 0
  expect ask(edit gathering) == "crm" and gathering.spent() == 1
  gathering.answer("crm", each(:failed("timeout"), :not_found, found([("name", 1)])))
  expect gathering.spent() == 1
  expect ask(edit gathering) == "billing" and gathering.spent() == 6
  gathering.answer("billing", found([("email", 2)]))
  expect gathering.finish().spent == 6
}

test "a request for nothing is finished at once" {
  expect start("").finish() == Outcome { record: Map(), unreachable: [] }
}

type Value = number(Int) | words(List<Text>)

test "values can be of the caller's own type" {
  var gathering = Gathering<Value>.new(customers(), ["name"], Map.of_pairs([("id", :number(7))]))
  expect gathering.next_round() is some([lookup]) and lookup.keys["id"] == :number(7)
  gathering.answer("crm", :found(Map.of_pairs([("name", :words(["Ada", "Lovelace"]))])))
  expect gathering.finish().record["name"] == :words(["Ada", "Lovelace"])
}

test "each refusal says what was wrong" {
  expect "{CatalogError.repeated_name("crm")}" == "two sources are named crm"
  expect "{CatalogError.negative_cost("crm")}" == "source crm has a negative cost"
  expect "{CatalogError.costs_overflow}" == "the sources' costs add up to more than an Int can hold"
  expect "{AnswerError.not_asked("crm")}" == "no lookup was requested from crm"
  expect "{AnswerError.already_answered("crm")}" == "the lookup from crm has already been answered"
  expect "{Unfinished { fields: ["name", "tier"] }}" == "still gathering name, tier"
}

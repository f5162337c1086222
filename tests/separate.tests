// Examples of plans that have to cost no more than buying each field separately.

import gather { Catalog, Gathering, Source, default_search_limit }
import /helpers { source }

data Market { sources: List<Source> = [], wanted: List<Text> = [] }

// Each field costs 11 directly, or 1 with its group's key.
fn Market.add_group(edit self, size: Size, key_cost: Int) {
  key = "k{@wanted.size}"
  @sources.push(source(key, "id", key, key_cost))
  for _ in 0..size {
    field = "f{@wanted.size}"
    @sources += [source("{field}_direct", "id", field, 11), source("{field}_by_key", key, field, 1)]
    @wanted.push(field)
  }
}

fn Market.start(self, search_limit: Size) -> Gathering<Int> {
  Gathering.new(Catalog.new(@sources), @wanted, Map.of_pairs([("id", 7)]), search_limit)
}

fn Market.run(self, edit gathering: Gathering<Int>) {
  catalog = Catalog.new(@sources)
  while gathering.next_round() is some(round) {
    for lookup in round {
      fields = Map.of(catalog.sources[lookup.source].gives, field => (field, 0))
      gathering.answer(lookup.source, :found(fields))
    }
  }
}

fn groups(count: Size) -> Market {
  var market = Market {}
  for _ in 0..count { market.add_group(10, key_cost: 90) }
  market
}

test "many groups cost no more than their fields do directly, at any search limit" {
  var gathering = groups(50).start(each(0, default_search_limit))
  if each(none, 9000) is some(budget) { gathering.set_budget(budget) }
  expect gathering.plan().cost <= 5500
  groups(50).run(edit gathering)
  outcome = gathering.finish()
  expect outcome.record.size == 500 and outcome.spent <= 5500
}

test "one group gets its cheapest plan, or with no search, one that's no dearer than the direct" {
  plan = groups(1).start(default_search_limit).plan()
  expect plan.cost == 100 and plan.is_cheapest
  expect groups(1).start(0).plan().cost <= 110
}

test "a plan isn't taken up again if a budget has bought just its bargains" {
  var market = Market {}
  market.add_group(30, key_cost: 15)
  market.add_group(10, key_cost: 90)
  var gathering = market.start(0)
  gathering.set_budget(55)
  market.run(edit gathering)
  expect gathering.record().size == 30

  gathering.set_budget(10_000)
  expect gathering.plan().cost <= 110
}

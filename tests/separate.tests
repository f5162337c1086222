// Examples of plans that have to cost no more than buying each field separately.

import gather { Source, default_search_limit }
import /helpers { names, source }
import ./run { Run }

data Market { sources: List<Source> = [], wanted: List<Text> = [] }

// Each field costs 11 directly, or 1 with its group's key.
fn Market.add_group(edit self, size: Size, key_cost: Int, needs: Str = "id") {
  key = "k{@wanted.size}"
  @sources.push(source(key, needs, key, key_cost))
  for _ in 0..size {
    field = "f{@wanted.size}"
    @sources += [
      source("{field}_direct", needs, field, 11),
      source("{field}_by_key", key, field, 1),
    ]
    @wanted.push(field)
  }
}

fn Market.start(self, search_limit: Size, budget: Int? = none) -> Run {
  Run.new(@sources, @wanted.join(" "), budget, search_limit)
}

fn groups(count: Size) -> Market {
  var market = Market {}
  for _ in 0..count { market.add_group(10, key_cost: 90) }
  market
}

test "many groups cost no more than their fields do directly, at any search limit" {
  var run = groups(50).start(each(0, default_search_limit), each(none, 9000))
  expect run.gathering.plan().cost <= 5500
  _ = run.rounds()
  outcome = run.gathering.finish()
  expect outcome.record.size == 500 and outcome.spent <= 5500
  expect outcome.spent == 5000 or not outcome.is_sure
}

test "one group gets its cheapest plan, or with no search, one that's no dearer than the direct" {
  var run = groups(1).start(default_search_limit)
  plan = run.gathering.plan()
  expect plan.cost == 100 and plan.is_cheapest
  _ = run.rounds()
  expect run.gathering.finish().is_sure
  expect groups(1).start(0).gathering.plan().cost <= 110
}

test "a plan isn't taken up again if a budget has bought just its bargains" {
  var market = Market {}
  market.add_group(30, key_cost: 15)
  market.add_group(10, key_cost: 90)
  var run = market.start(0, budget: 55)
  _ = run.rounds()
  expect run.gathering.record().size == 30

  run.gathering.set_budget(10_000)
  expect run.gathering.plan().cost <= 110
}

test "the rest of a plan that's being followed isn't chosen again at a new budget that it fits" {
  var market = Market { sources: [source("login", "id", "session")] }
  market.add_group(30, key_cost: 15)
  market.add_group(10, key_cost: 90, needs: "session")
  var run = market.start(0)
  expect run.gathering.plan().cost == 246
  for name in names(run.ask()) { run.answer(name) }

  // Its fields would cost 139 separately.
  rest = run.gathering.plan()
  expect rest.cost == 219
  run.gathering.set_budget(10_000)
  expect run.gathering.plan() == rest
  _ = run.rounds()
  outcome = run.gathering.finish()
  expect outcome.record.size == 40 and outcome.spent == 246 and not outcome.is_sure
}

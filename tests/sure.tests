// Examples of outcomes whose searches stopped early.

import gather { Source, default_search_limit }
import /bench/workloads { tangle }
import /helpers { source }
import ./run { Run }

fn start_tangle(budget: Int?, search_limit: Size = default_search_limit) -> Run {
  workload = tangle(300)
  Run.new(workload.sources, workload.wanted.join(" "), budget, search_limit)
}

// The first 27 fields can be had for 144.
test "a budget is spent in the order of the request, or else the outcome isn't sure" {
  set_time_limit(120s)
  var run = start_tangle(144)
  was_cheapest = run.gathering.plan().is_cheapest
  _ = run.rounds()
  outcome = run.gathering.finish()
  expect tangle(300).wanted[..27].all(field => outcome.record.has(field)) or not outcome.is_sure

  run.gathering.set_budget(10_000)
  _ = run.rounds()
  expect run.gathering.finish().over_budget.is_empty()
  expect was_cheapest or not run.gathering.finish().is_sure
}

test "a field that fits is bought, or else the outcome isn't sure, even with nothing spent" {
  set_time_limit(120s)
  wanted = "{List.filled_by(1500, at => "f{at}").join(" ")} phone"
  var sources = List<Source>()
  for at in 0..1500 {
    sources += [
      source("f{at}", "a{at} b{at}", "f{at}"),
      source("a{at}", "id", "a{at}", 10),
      source("b{at}", "id", "b{at}", 10),
    ]
  }

  sources += [
    source("direct", "id", "phone", 15),
    source("by_keys", "a b", "phone"),
    source("keys", "id", "a b", 10),
    source("all", "id", wanted, 100),
  ]

  var run = Run.new(sources, wanted, 14)
  _ = run.rounds()
  outcome = run.gathering.finish()
  expect (outcome.record.has("phone") and outcome.spent == 11)
    or (outcome.spent == 0 and not outcome.is_sure)
}

test "a plan that isn't the cheapest leaves no doubt unless a lookup is handed out from it" {
  var run = start_tangle(none, search_limit: 0)
  expect not run.gathering.plan().is_cheapest
  run.gathering.set_budget(0)
  expect run.ask() == "" and run.gathering.finish().is_sure

  run.gathering.set_budget(10_000)
  _ = run.rounds()
  expect not run.gathering.finish().is_sure
}

test "a doubt about the fields that are over budget ends once they've been bought" {
  sources = [source("a", "id", "a", 2), source("b", "id", "b", 2), source("join", "a b", "goal")]
  var run = Run.new(sources, "goal", 4, search_limit: 0)
  expect run.ask() == "" and not run.gathering.plan().is_cheapest
  expect not run.gathering.finish().is_sure

  run.gathering.set_budget(5)
  expect run.rounds() == "a b, join" and run.gathering.finish().is_sure
}

test "an outcome can be sure though a price isn't known to be the lowest" {
  sources = [
    source("a", "id", "a", 2),
    source("b", "id", "b", 2),
    source("bundle", "id", "a b", 3),
    source("join", "a b", "goal"),
  ]

  (search_limit, price) = each((0, "at most 4"), (default_search_limit, "4"))
  var run = Run.new(sources, "goal", 1, search_limit)
  expect run.ask() == "" and run.gathering.finish().is_sure
  expect run.outcome() == " for 0\ngoal is over budget: it would cost {price} more"
}

// Times whole gatherings on catalogs of several shapes and sizes.

import gather { Catalog, Gathering }
import ./answering { answer_rounds, unless_down }
import ./workloads { Workload, chain, tangle, wide }

// One lookup in `failing` fails, or none if that's 0. A budget is a percentage of the plan's cost.
fn measure(workload: Workload, failing: Size, budget_percent: Int? = none) {
  catalog = Catalog.new(workload.sources)
  var gathering = Gathering<Int>.new(catalog, workload.wanted, Map())
  if budget_percent is some(percent) { gathering.set_budget(gathering.plan().cost * percent / 100) }
  plan = gathering.plan()

  started = Clock.monotonic()
  rounds =
    answer_rounds(edit gathering, catalog, (source, number) => unless_down(source, number, failing))
  outcome = gathering.finish()
  took = Clock.monotonic() - started
  lookups = rounds.sum(round => round.size)
  quality = if plan.is_cheapest { "cheapest" } else { "best found" }
  Console.print(
    "{workload.title} of {workload.sources.size}: planned cost {plan.cost} ({quality}), "
      + "{lookups} lookups in {rounds.size} rounds, {outcome.unreachable.size} unreachable, "
      + "{outcome.over_budget.size} over budget "
      + "({outcome.over_budget.count(quote => quote.is_lowest)} at the lowest price), {took}"
  )
}

fn main() {
  for failing in [0, 10] {
    Console.print(if failing == 0 { "No failures" } else { "One lookup in {failing} fails" })
    for size in [30, 100, 300, 1000, 10_000] {
      for workload in [chain(size), wide(size), tangle(size)] { measure(workload, failing) }
    }

    Console.print("The same, with a budget of half of the plan's cost")
    for size in [30, 100, 300, 1000, 10_000] {
      for workload in [wide(size), tangle(size)] { measure(workload, failing, budget_percent: 50) }
    }

    for size in [1000, 10_000] {
      measure(tangle(size).partly_per_match(), failing, budget_percent: 50)
    }
  }
}

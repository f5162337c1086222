// Takes the benchmark's large catalogs through budgets, at the default search limit and at a
// limit of 0.

import gather { Catalog, Gathering, Outcome, default_search_limit }
import /bench/answering { answer_rounds, is_down, sources_of, unless_down }
import /bench/workloads { Workload, broad, ladder, tangle, wide }
import ./checks { ensure }

data Gathered { rounds: List<List<Text>>, outcome: Outcome<Int> }

// One lookup in `failing` fails, or none if that's 0.
fn run(workload: Workload, search_limit: Size, budget: Int?, failing: Size = 0) -> Gathered {
  catalog = Catalog.new(workload.sources)
  var gathering = Gathering<Int>.new(catalog, workload.wanted, Map(), search_limit)
  if budget is some(amount) { gathering.set_budget(amount) }

  rounds = sources_of(answer_rounds(edit gathering, catalog, (source, number) => {
    unless_down(source, number, failing)
  }))

  var paid = 0
  for at, name in rounds.flat_map(round => round) {
    source = catalog.sources[name]
    if not (is_down(at + 1, failing) and source.is_paid_per_match) { paid += source.cost }
  }

  outcome = gathering.finish()
  left = (budget else Int.max_value()) - paid
  ensure(outcome.spent == paid and left >= 0, "no more than the budget is spent")
  ensure(outcome.over_budget.all(quote => quote.price > left), "no price fits what's left")

  placed = outcome.record.keys()
    + outcome.unreachable.map(gap => gap.field)
    + outcome.over_budget.map(quote => quote.field)
  ensure(placed.sorted() == workload.wanted.sorted(), "each field is in just one place")
  Gathered { rounds, outcome }
}

// Returns the time of a gathering with half of the budget that it needs.
fn check(workload: Workload, search_limit: Size) -> Duration {
  catalog = Catalog.new(workload.sources)
  cost = Gathering<Int>.new(catalog, workload.wanted, Map(), search_limit).plan().cost
  free = run(workload, search_limit, none)
  ensure(run(workload, search_limit, cost) == free, "a budget that just fits changes nothing")
  _ = run(workload, search_limit, cost / 2, failing: 10)
  _ = run(workload.partly_per_match(), search_limit, cost / 2, failing: 10)

  started = Clock.monotonic()
  half = run(workload, search_limit, cost / 2).outcome
  took = Clock.monotonic() - started
  ensure(half.record.size >= free.outcome.record.size / 2, "half of the cost buys half the fields")
  ensure(half.over_budget.size > 0, "half of the cost doesn't buy them all")
  took
}

fn main() {
  for search_limit in [0, default_search_limit] {
    ensure(check(tangle(1000), search_limit) < 2s, "1,000 sources take under 2 seconds")
    for workload in [tangle(10_000), wide(10_000), ladder(1000), broad(200, 10_000, 3000)] {
      _ = check(workload, search_limit)
    }
  }
}

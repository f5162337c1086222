// Checks that planning and gathering take about as long however finely costs are written.

import gather { Catalog, Gathering, default_search_limit }
import /bench/answering { answer_rounds, in_full }
import /bench/workloads { Workload, broad, gated, hub, lanes, pairs, tangle, wide }
import ./checks { ensure }
import ./stopwatch { Timing, ensure_quick, time_to_choose, time_to_plan, usual_time_to_search }

// With fine costs, a first plan or choice may take five times as long as it does with coarse ones,
// and a search as long as any other.
fn check_planning(coarse: Workload, usual_search: Duration) {
  fine = coarse.with_fine_costs()
  start = time_to_plan(fine, 0)
  search = time_to_plan(fine, default_search_limit) - start
  choice = time_to_choose(fine, 0)
  choice_search = time_to_choose(fine, default_search_limit) - choice
  ensure_quick(fine, [
    Timing { job: "the first plan", took: start, usual: time_to_plan(coarse, 0), leeway: 5 },
    Timing { job: "the search", took: search, usual: usual_search },
    Timing {
      job: "a first choice",
      took: choice / 2,
      usual: time_to_choose(coarse, 0) / 2,
      leeway: 5,
    },
    Timing { job: "a choice's search", took: choice_search / 4, usual: usual_search },
  ])
}

// Four of the five ways in find nothing. The budget is in tenths of the highest cost.
fn time_to_gather(width: Size, top: Size, budget_tenths: Int?) -> Duration {
  workload = gated(10_000, width, top)
  catalog = Catalog.new(workload.sources)
  var gathering = Gathering<Int>.new(catalog, workload.wanted, Map())
  if budget_tenths is some(tenths) { gathering.set_budget(top * tenths / 10) }

  started = Clock.monotonic()
  _ = answer_rounds(edit gathering, catalog, (source, _) => {
    if ["crm0", "crm1", "crm2", "crm3"].has(source.name) { :not_found } else { in_full(source) }
  })

  outcome = gathering.finish()
  took = Clock.monotonic() - started
  Console.print("{workload.title}: {outcome.record.size} fields for {outcome.spent} took {took}")
  ensure(outcome.record.size + outcome.over_budget.size == 3, "no field is lost")
  took
}

fn check_gathering(width: Size, budget_tenths: Int?) {
  usual = time_to_gather(width, 20, budget_tenths)
  for top in [10_000, 1_000_000] {
    // The second try is for a noisy machine.
    is_quick = time_to_gather(width, top, budget_tenths) <= usual * 3
      or time_to_gather(width, top, budget_tenths) <= usual * 3
    ensure(is_quick, "finer costs take at most three times as long")
  }
}

fn main() {
  usual_search = usual_time_to_search()
  for workload in [
    wide(2000),
    tangle(2000),
    hub(2000),
    broad(200, 1000, 100),
    lanes(9000),
    pairs(10_000),
    gated(10_000, 5, top: 20),
    gated(4000, 200, top: 20),
  ] {
    check_planning(workload, usual_search)
  }

  check_gathering(width: 5, budget_tenths: 66)
  check_gathering(width: 200, budget_tenths: none)
  check_gathering(width: 200, budget_tenths: 27)
}

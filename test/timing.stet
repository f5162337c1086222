// Checks that no shape of catalog takes far longer to plan than the README says.

import gather { Catalog, Gathering, default_search_limit }
import /bench/workloads { Workload, broad, chain, hub, ladder, tangle, wide }
import ./stopwatch {
  Timing, ensure_quick, time_to_choose, time_to_declare, time_to_plan, usual_time_to_search,
}

// The README allows a first plan to read the catalog, and to take as long as a chain of its length.
fn usual_time_to_start(workload: Workload) -> Duration {
  catalog = Catalog.new(workload.sources)
  plan = Gathering<Int>.new(catalog, workload.wanted, Map(), search_limit: 0).plan()
  length = plan.rounds.sum(round => round.size)
  time_to_declare(workload) + time_to_plan(chain(length), 0)
}

fn check_plans(usual_search: Duration) {
  var workloads: List<Workload> = [wide(2000), tangle(2000), hub(2000)]
  for size in [60, 200] {
    for field_count in [100, 1000, 10_000] {
      for key_count in [0, 100, 3000] { workloads.push(broad(size, field_count, key_count)) }
    }
  }

  for workload in workloads {
    start = time_to_plan(workload, 0)
    search = time_to_plan(workload, default_search_limit) - start
    ensure_quick(workload, [
      Timing { job: "the first plan", took: start, usual: usual_time_to_start(workload) },
      Timing { job: "the search", took: search, usual: usual_search },
    ])
  }
}

// However many fields are wanted, they share one limit. Two choices are timed, and each may use the
// limit for the plan with no budget, and again for the fields.
fn check_choices(usual_search: Duration) {
  for workload in [
    wide(2000),
    tangle(2000),
    ladder(1000),
    broad(200, 10_000, 3000),
    broad(60, 1000, 100),
  ] {
    start = time_to_choose(workload, 0)
    search = time_to_choose(workload, default_search_limit) - start
    ensure_quick(workload, [
      Timing { job: "a first choice", took: start / 2, usual: usual_time_to_start(workload) },
      Timing { job: "a choice's search", took: search / 4, usual: usual_search },
    ])
  }
}

fn main() {
  usual_search = usual_time_to_search()
  check_plans(usual_search)
  check_choices(usual_search)
}

// Checks that no shape of catalog takes far longer to plan than the README says. Each time is
// compared with another from the same run, so that the machine's speed doesn't matter.

import gather { Catalog, Gathering, default_search_limit }
import /bench/workloads { Workload, broad, tangle }

// This leaves room for a noisy machine. Work that isn't counted costs a hundred times as much.
const leeway = 15

// The fastest of three tries.
fn time_to_plan(workload: Workload, search_limit: Size) -> Duration {
  catalog = Catalog.new(workload.sources)
  gathering = Gathering<Int>.new(catalog, workload.wanted, Map(), search_limit)
  times = List.filled_by(3, _ => {
    started = Clock.monotonic()
    if gathering.plan().cost == 0 { panic("{workload.title} has nothing to plan") }
    Clock.monotonic() - started
  })

  times.min() else never
}

// The time that the default limit allows, beyond that for the first plan.
fn time_to_search(workload: Workload) -> Duration {
  time_to_plan(workload, default_search_limit) - time_to_plan(workload, 0)
}

fn ensure_near(workload: Workload, took: Duration, usual: Duration) {
  report = "{workload.title} of {workload.sources.size} took {took}, against {usual}"
  if took > usual * leeway { panic("{report}") }
  Console.print(report)
}

fn main() {
  usual = time_to_search(tangle(1000))
  workload = broad(60, 5000)
  ensure_near(workload, time_to_search(workload), usual)
}

// Checks that no shape of catalog takes far longer to plan than the README says. Each time is
// compared with another from the same run, so that the machine's speed doesn't matter.

import gather { Catalog, Gathering, default_search_limit }
import /bench/workloads { Workload, broad, tangle }

// This leaves room for a noisy machine. Work that isn't counted costs a hundred times as much.
const leeway = 15

// The fastest of three tries. The work's result is used, so that it can't be optimized away.
fn time_of<E>(work: fn() -> Int fails E) -> Duration fails E {
  times = List.filled_by(3, _ => {
    started = Clock.monotonic()
    if work() == 0 { panic("there was nothing to time") }
    Clock.monotonic() - started
  })

  times.min() else never
}

fn time_to_declare(workload: Workload) -> Duration {
  time_of(() => Catalog.new(workload.sources).sources.size)
}

fn time_to_plan(workload: Workload, search_limit: Size) -> Duration {
  catalog = Catalog.new(workload.sources)
  gathering = Gathering<Int>.new(catalog, workload.wanted, Map(), search_limit)
  time_of(() => gathering.plan().cost)
}

// The time that the default limit allows, beyond that for the first plan.
fn time_to_search(workload: Workload) -> Duration {
  time_to_plan(workload, default_search_limit) - time_to_plan(workload, 0)
}

fn is_near(workload: Workload, took: Duration, usual: Duration) -> Bool {
  Console.print("{workload.title} of {workload.sources.size} took {took}, against {usual}")
  took <= usual * leeway
}

fn main() {
  var too_slow = 0

  keyed = broad(60, 10_000, 3000)
  if not is_near(keyed, time_to_plan(keyed, 0), time_to_declare(keyed)) { too_slow += 1 }

  // A limit buys about the same time, however many sources, fields and keys there are.
  usual = time_to_search(tangle(1000))
  for size in [60, 200] {
    for field_count in [100, 1000, 10_000] {
      for key_count in [0, 100, 3000] {
        workload = broad(size, field_count, key_count)
        if not is_near(workload, time_to_search(workload), usual) { too_slow += 1 }
      }
    }
  }

  if too_slow > 0 { panic("{too_slow} catalogs took too long") }
}

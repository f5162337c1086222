// Times the planner. Each time is compared with another from the same run, so that the machine's
// speed doesn't matter.

import gather { Catalog, Gathering, default_search_limit }
import /bench/workloads { Workload, tangle }
import ./checks { ensure }

// This leaves room for a noisy machine. Work that isn't counted costs a hundred times as much.
const usual_leeway = 15

// A job's time, which may be up to `leeway` times the usual one.
pub data Timing { job: Text, took: Duration, usual: Duration, leeway: Int = usual_leeway }

// Prints each timing, and stops the script if one is too long.
pub fn ensure_quick(workload: Workload, timings: [Timing]) {
  for Timing { job, took, usual, leeway } in timings {
    title = "{workload.title} of {workload.sources.size}"
    Console.print("{title}: {job} took {took}, against {usual}")
    ensure(took <= usual * leeway, "{job} of {title} takes at most {leeway} times the usual")
  }
}

// The fastest of three tries. The work's result is used, so that it can't be optimized away.
fn time_of<E>(work: fn() -> Int fails E) -> Duration fails E {
  times = List.filled_by(3, _ => {
    started = Clock.monotonic()
    if work() == 0 { panic("there was nothing to time") }
    Clock.monotonic() - started
  })

  times.min() else never
}

pub fn time_to_declare(workload: Workload) -> Duration {
  time_of(() => Catalog.new(workload.sources).sources.size)
}

pub fn time_to_plan(workload: Workload, search_limit: Size) -> Duration {
  catalog = Catalog.new(workload.sources)
  gathering = Gathering<Int>.new(catalog, workload.wanted, Map(), search_limit)
  time_of(() => gathering.plan().cost)
}

// The budget is half of the plan's cost. What's timed is a plan, and the prices with nothing spent.
pub fn time_to_choose(workload: Workload, search_limit: Size) -> Duration {
  catalog = Catalog.new(workload.sources)
  var half = Gathering<Int>.new(catalog, workload.wanted, Map(), search_limit), broke = copy half
  half.set_budget(half.plan().cost / 2)
  broke.set_budget(0)
  time_of(() => half.plan().cost + broke.finish().over_budget.size)
}

// A limit should buy about this much time, however many sources, fields and keys there are.
pub fn usual_time_to_search() -> Duration {
  time_to_plan(tangle(1000), default_search_limit) - time_to_plan(tangle(1000), 0)
}

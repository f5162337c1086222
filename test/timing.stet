// Checks that no shape of catalog takes far longer to plan than the README says, however finely its
// prices are written. Each time is compared with another from the same run, so that the machine's
// speed doesn't matter.

import gather { Catalog, Gathering, default_search_limit }
import /bench/workloads { Workload, broad, chain, gated, hub, ladder, lanes, pairs, tangle, wide }

// This leaves room for a noisy machine. Work that isn't counted costs a hundred times as much.
const leeway = 15

// The fastest of three tries. The work's result is used, so that it can't be optimized away.
fn time_of<E>(work: fn() -> Int fails E) -> Duration fails E {
  times = List.filled_by(3, _ => {
    started = Clock.monotonic()
    if work() == 0 { panic("there was nothing to time") }
    Clock.monotonic() - started
  })

  times.min() else never
}

fn time_to_declare(workload: Workload) -> Duration {
  time_of(() => Catalog.new(workload.sources).sources.size)
}

fn time_to_plan(workload: Workload, search_limit: Size) -> Duration {
  catalog = Catalog.new(workload.sources)
  gathering = Gathering<Int>.new(catalog, workload.wanted, Map(), search_limit)
  time_of(() => gathering.plan().cost)
}

// The budget is half of the plan's cost. What's timed is a plan, and the prices with nothing spent.
fn time_to_choose(workload: Workload, search_limit: Size) -> Duration {
  catalog = Catalog.new(workload.sources)
  var half = Gathering<Int>.new(catalog, workload.wanted, Map(), search_limit), broke = copy half
  half.set_budget(half.plan().cost / 2)
  broke.set_budget(0)
  time_of(() => half.plan().cost + broke.finish().over_budget.size)
}

// The README allows a first plan to read the catalog, and to take as long as a chain of its length.
fn usual_time_to_start(workload: Workload) -> Duration {
  catalog = Catalog.new(workload.sources)
  plan = Gathering<Int>.new(catalog, workload.wanted, Map(), search_limit: 0).plan()
  length = plan.rounds.sum(round => round.size)
  time_to_declare(workload) + time_to_plan(chain(length), 0)
}

fn is_near(
  workload: Workload,
  job: Str,
  took: Duration,
  usual: Duration,
  times: Int = leeway,
) -> Bool {
  Console.print("{workload.title} of {workload.sources.size}: {job} took {took}, against {usual}")
  took <= usual * times
}

// With fine prices, a first plan or choice may take five times as long as it does with coarse ones,
// and a search as long as any other. It returns how many took longer.
fn check_fine_prices(coarse: Workload, usual_search: Duration) -> Int {
  fine = coarse.finely_priced()
  start = time_to_plan(fine, 0)
  search = time_to_plan(fine, default_search_limit) - start
  choice = time_to_choose(fine, 0)
  choice_search = time_to_choose(fine, default_search_limit) - choice
  [
    is_near(fine, "the first plan", start, time_to_plan(coarse, 0), times: 5),
    is_near(fine, "the search", search, usual_search),
    is_near(fine, "a first choice", choice / 2, time_to_choose(coarse, 0) / 2, times: 5),
    is_near(fine, "a choice's search", choice_search / 4, usual_search),
  ].count(is_quick => not is_quick)
}

fn main() {
  var workloads: List<Workload> = [wide(2000), tangle(2000), hub(2000)]
  for size in [60, 200] {
    for field_count in [100, 1000, 10_000] {
      for key_count in [0, 100, 3000] { workloads.push(broad(size, field_count, key_count)) }
    }
  }

  // A limit should buy about the same time, however many sources, fields and keys there are.
  usual_search = time_to_plan(tangle(1000), default_search_limit) - time_to_plan(tangle(1000), 0)
  var too_slow = 0
  for workload in workloads {
    start = time_to_plan(workload, 0)
    search = time_to_plan(workload, default_search_limit) - start
    if not is_near(workload, "the first plan", start, usual_time_to_start(workload)) {
      too_slow += 1
    }

    if not is_near(workload, "the search", search, usual_search) { too_slow += 1 }
  }

  // However many fields are wanted, they share one limit. Two choices are timed, and each may use
  // the limit for the plan with no budget, and again for the fields.
  for workload in [
    wide(2000),
    tangle(2000),
    ladder(1000),
    broad(200, 10_000, 3000),
    broad(60, 1000, 100),
  ] {
    start = time_to_choose(workload, 0)
    search = time_to_choose(workload, default_search_limit) - start
    if not is_near(workload, "a first choice", start / 2, usual_time_to_start(workload)) {
      too_slow += 1
    }

    if not is_near(workload, "a choice's search", search / 4, usual_search) { too_slow += 1 }
  }

  for workload in [
    wide(2000),
    tangle(2000),
    hub(2000),
    broad(200, 1000, 100),
    lanes(9000),
    pairs(10_000),
    gated(10_000, 5, top: 20),
    gated(4000, 200, top: 20),
  ] {
    too_slow += check_fine_prices(workload, usual_search)
  }

  if too_slow > 0 { panic("{too_slow} of those took too long") }
}

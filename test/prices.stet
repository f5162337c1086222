// Checks that a whole gathering takes about as long however finely its prices are written.

import gather { Catalog, Gathering }
import /bench/answering { answer_rounds, in_full }
import /bench/workloads { gated }

// Four of the five ways in find nothing. The budget is in tenths of the highest price.
fn time_to_gather(width: Size, top: Size, budget_tenths: Int?) -> Duration {
  workload = gated(10_000, width, top)
  catalog = Catalog.new(workload.sources)
  var gathering = Gathering<Int>.new(catalog, workload.wanted, Map())
  if budget_tenths is some(tenths) { gathering.set_budget(top * tenths / 10) }

  started = Clock.monotonic()
  _ = answer_rounds(edit gathering, catalog, (source, _) => {
    if ["crm0", "crm1", "crm2", "crm3"].has(source.name) { :not_found } else { in_full(source) }
  })

  outcome = gathering.finish()
  took = Clock.monotonic() - started
  Console.print("{workload.title}: {outcome.record.size} fields for {outcome.spent} took {took}")
  if outcome.record.size + outcome.over_budget.size != 3 { panic("a field was lost") }
  took
}

fn check(width: Size, budget_tenths: Int?) {
  usual = time_to_gather(width, 20, budget_tenths)
  for top in [10_000, 1_000_000] {
    // The second try is for a noisy machine.
    if time_to_gather(width, top, budget_tenths) > usual * 3
        and time_to_gather(width, top, budget_tenths) > usual * 3 {
      panic("finer prices took over three times as long")
    }
  }
}

fn main() {
  check(width: 5, budget_tenths: 66)
  check(width: 200, budget_tenths: none)
  check(width: 200, budget_tenths: 27)
}

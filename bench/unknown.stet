// Times one gathering for a customer that no source knows. Run it under `time -v` for its memory.

import gather { Catalog, Gathering, default_search_limit }
import ./answering { answer_rounds }
import ./drawing { billed }
import ./workloads { tangle }

const usage = "usage: unknown SOURCES none|BUDGET per-lookup|per-match default|SEARCH_LIMIT"

type Usage {}

Usage is Shown {
  fn text(self) -> Text { usage }
}

fn size_from(word: Str) -> Size { Size.of(word.to_int() else fail Usage {}) else fail Usage {} }

fn main() {
  [size, budget, billing, limit] = Env.args().map(arg => "{arg}") else fail Usage {}
  workload = tangle(size_from(size))
  sources = billed(workload.sources, if billing == "per-match" { :per_match } else { :per_lookup })
  catalog = Catalog.new(sources)
  search_limit = if limit == "default" { default_search_limit } else { size_from(limit) }
  var gathering = Gathering<Int>.new(catalog, workload.wanted, Map(), search_limit)
  if budget != "none" { gathering.set_budget(size_from(budget)) }

  started = Clock.monotonic()
  rounds = answer_rounds(edit gathering, catalog, (_, _) => :not_found)
  outcome = gathering.finish()
  lookups = rounds.sum(round => round.size)
  causes = outcome.unreachable.sum(gap => gap.causes.size)
  Console.print("{lookups} lookups, {causes} causes, {Clock.monotonic() - started}")
}

// Times whole gatherings on catalogs of several shapes and sizes.

import gather { Catalog, Gathering, Source }
import random

data Workload { title: Text, sources: List<Source>, wanted: List<Text> }

// Each source needs the field that the one after it gives, so a plan has a round for each.
fn chain(size: Size) -> Workload {
  sources = List.filled_by(size, at => Source {
    name: "s{at}",
    needs: if at == size - 1 { [] } else { ["f{at + 1}"] },
    gives: ["f{at}"],
  })

  Workload { title: "chain", sources, wanted: ["f0"] }
}

// Each field has two sources of its own.
fn wide(size: Size) -> Workload {
  sources =
    List.filled_by(size, at => Source { name: "s{at}", gives: ["f{at / 2}"], cost: 1 + at % 2 })
  Workload { title: "wide", sources, wanted: List.filled_by(size / 2, at => "f{at}") }
}

// Sources overlap at random, which is what makes the cheapest plan hard to find.
fn tangle(size: Size) -> Workload {
  var rng = random.new(1)
  sources = List.filled_by(size, at => Source {
    name: "s{at}",
    needs: List.filled_by(rng.below(3), _ => "f{rng.below(size / 2)}"),
    gives: List.filled_by(1 + rng.below(5), _ => "f{rng.below(size / 2)}"),
    cost: 1 + rng.below(20),
  })

  Workload { title: "tangle", sources, wanted: List.filled_by(size / 5, at => "f{at}") }
}

// One lookup in `failing` fails, or none if that's 0.
fn measure(workload: Workload, failing: Size) {
  catalog = Catalog.new(workload.sources)
  var gathering = Gathering<Int>.new(catalog, workload.wanted, Map()), rounds = 0, lookups = 0
  plan = gathering.plan()

  started = Clock.monotonic()
  while gathering.next_round() is some(round) {
    rounds += 1
    for lookup in round {
      lookups += 1
      gathering.answer(
        lookup.source,
        if failing > 0 and lookups % failing == 0 {
          :failed("down")
        } else {
          :found(Map.of(catalog.sources[lookup.source].gives, field => (field, 0)))
        },
      )
    }
  }

  outcome = gathering.finish()
  took = Clock.monotonic() - started
  quality = if plan.is_cheapest { "cheapest" } else { "best found" }
  Console.print(
    "{workload.title} of {workload.sources.size}: planned cost {plan.cost} ({quality}), "
      + "{lookups} lookups in {rounds} rounds, {outcome.unreachable.size} unreachable, {took}"
  )
}

fn main() {
  for failing in [0, 10] {
    Console.print(if failing == 0 { "No failures" } else { "One lookup in {failing} fails" })
    for size in [30, 100, 300, 1000, 10_000] {
      for workload in [chain(size), wide(size), tangle(size)] { measure(workload, failing) }
    }
  }
}

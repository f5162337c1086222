// Takes the benchmark's largest catalogs through failures, and checks the spec's rules on the way.

import gather { Catalog, Gathering, Source }
import /bench/answering { answer_rounds, is_down, unless_down }
import /bench/workloads { Workload, chain, tangle, wide }
import ./checks { ensure }

// The fields that would be known if all of these sources answered whenever they could be asked.
fn known_after(sources: [Source], take known: Set<Text>) -> Set<Text> {
  loop {
    before = known.size
    for source in sources {
      if source.needs.all(key => known.has(key)) { known.extend(source.gives) }
    }

    if known.size == before { return known }
  }
}

data Counts { lookups: Int, unreachable: Int }

// One lookup in `failing` fails. Each value is the number of the lookup that first gave it.
fn run(workload: Workload, failing: Size) -> Counts {
  catalog = Catalog.new(workload.sources)
  var gathering = Gathering<Int>.new(catalog, workload.wanted, Map())
  rounds =
    answer_rounds(edit gathering, catalog, (source, number) => unless_down(source, number, failing))

  var values = Map<Text, Int>(), asked = Set<Text>()
  for round in rounds {
    for lookup in round {
      needs = catalog.sources[lookup.source].needs
      ensure(needs.all(key => values.has(key)), "a lookup's keys are known")
      ensure(lookup.keys == Map.of(needs, key => (key, values[key])), "a lookup has just its keys")
    }

    for lookup in round {
      ensure(asked.add(lookup.source), "no source is asked twice")
      if is_down(asked.size, failing) { continue }
      for field in catalog.sources[lookup.source].gives {
        _ = values.get_or_insert(field, asked.size)
      }
    }
  }

  outcome = gathering.finish()
  record = workload.wanted.filter(field => values.has(field)).map(field => (field, values[field]))
  ensure(outcome.record.into_list() == record, "the record has just the wanted values")

  lost = workload.wanted.filter(field => not values.has(field))
  ensure(outcome.unreachable.map(gap => gap.field) == lost, "every other field is explained")

  unasked = workload.sources.filter(source => not asked.has(source.name))
  reachable = known_after(unasked, Set.of(values.keys()))
  ensure(not lost.any(field => reachable.has(field)), "no chain could supply a lost field")
  Counts { lookups: asked.size, unreachable: lost.size }
}

fn main() {
  ensure(
    run(chain(10_000), failing: 5000) == Counts { lookups: 5000, unreachable: 1 },
    "a chain is followed as far as its break",
  )

  ensure(
    run(wide(10_000), failing: 10) == Counts { lookups: 5500, unreachable: 50 },
    "a second source is asked only where the first failed",
  )

  ensure(run(tangle(10_000), failing: 10).lookups >= 1000, "the tangle takes many lookups")
}

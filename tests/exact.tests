// Compares plans and prices with a second exact solver, which suits many sources with few fields.

import gather { Catalog, Gathering, Source }
import random
import /bench/drawing { overlapping, some_fields }
import /helpers { without_repeats }

// Fields f0 and up, as the bits of a number.
fn bits_of(fields: [Text]) -> Int {
  without_repeats(fields).sum(field => 1 << (field[1..].to_int() else panic("not a field")))
}

// Works out the lowest cost of coming to know each set of fields, which takes no search however
// many sources there are. A lookup only adds fields, so it leads from a set to a larger number.
fn lowest_cost_by_fields(sources: [Source], wanted: [Text], field_count: Size) -> Int? {
  var costs = List<Int?>.filled(1 << field_count, none)
  costs[0] = 0
  lookups = sources.map(source => (bits_of(source.needs), bits_of(source.gives), source.cost))
  for known in 0..costs.size {
    spent = costs[known] else continue
    for (needs, gives, cost) in lookups {
      if (known & needs) != needs or (known & gives) == gives { continue }
      costs[known | gives] = min(costs[known | gives] else Int.max_value(), spent + cost)
    }
  }

  goals = bits_of(wanted)
  List
    .filled_by(costs.size, known => known)
    .filter_map(known => if (known & goals) == goals { costs[known] } else { none })
    .min()
}

test "a plan that's called the cheapest of up to 100 sources is, whatever the size of the costs" {
  set_time_limit(120s)
  var improved = 0
  for seed in 0..600 {
    var rng = random.new(u64(seed))
    size = 20 + rng.below(81)
    dearest = [2, 20, 10_000, Int.max_value() / size][seed % 4]
    least = if rng.below(2) == 0 { 0 } else { dearest / 2 }
    sources = overlapping(edit rng, size, 10).map(source => {
      Source { ..source, cost: least + rng.below(dearest - least + 1) }
    })

    wanted = some_fields(edit rng, 10, 4, 20)
    lowest = lowest_cost_by_fields(sources, wanted, 10) else continue
    catalog = Catalog.new(sources)
    plan = Gathering<Int>.new(catalog, wanted, Map()).plan()
    expect plan.is_cheapest and plan.cost == lowest

    hurried = Gathering<Int>.new(catalog, wanted, Map(), search_limit: rng.below(1000)).plan()
    expect hurried.cost == lowest or (hurried.cost > lowest and not hurried.is_cheapest)
    if hurried.cost > lowest { improved += 1 }
  }

  // The catalogs have to be hard enough that the search often matters.
  expect improved >= 50
}

test "the fields taken from up to 100 sources, and the prices of the rest, are the exact ones" {
  set_time_limit(120s)
  for seed in 0..60 {
    var rng = random.new(u64(seed))
    sources = overlapping(edit rng, 20 + rng.below(81), 10)
      .map(source => { Source { ..source, cost: 500 + rng.below(1000) } })

    wanted = without_repeats(some_fields(edit rng, 10, 4, 20))
    budget = rng.below(lowest_cost_by_fields(sources, wanted, 10) else continue)
    var taken = List<Text>()
    for field in wanted {
      if lowest_cost_by_fields(sources, taken + [field], 10) is some(cost) and cost <= budget {
        taken.push(field)
      }
    }

    var gathering = Gathering<Int>.new(Catalog.new(sources), wanted, Map())
    gathering.set_budget(budget)
    plan = gathering.plan()
    expect plan.passed_over == wanted.filter(field => not taken.has(field))
    expect plan.is_cheapest and plan.cost == lowest_cost_by_fields(sources, taken, 10)

    gathering.set_budget(0)
    for quote in gathering.finish().over_budget {
      expect quote.is_lowest and quote.price == lowest_cost_by_fields(sources, [quote.field], 10)
    }
  }
}

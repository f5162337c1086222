// Runs random gatherings through the public interface, against the slow model.

import gather { Catalog, Gathering, Source }
import random
import /bench/drawing { Billing, billed, market, overlapping, some_fields }
import ./model { Model, small }

fn run_small_world(seed: u64, search_limit: Size, billing: Billing) {
  var rng = random.new(seed)
  drawn = List.filled_by(rng.below(small + 1), at => Source {
    name: "s{at}",
    needs: some_fields(edit rng, 9, 0, 2),
    gives: some_fields(edit rng, 9, 0, 4),
    cost: rng.below(6),
  })

  sources = billed(drawn, billing)
  wanted = some_fields(edit rng, 9, 1, 6)
  known = Map.of(some_fields(edit rng, 9, 0, 2), field => (field, rng.below(1000)))
  var gathering = Gathering.new(Catalog.new(sources), wanted, known, search_limit)
  expect gathering.plan().is_cheapest or search_limit == 0

  var model = Model.new(sources, wanted, known)
  model.run(edit gathering, edit rng)
}

test "gatherings agree with the model, whatever is answered and in whatever order" {
  set_time_limit(120s)
  billing = each(Billing.per_lookup, Billing.mixed)
  for seed in 0..2000 {
    run_small_world(u64(seed), gather.default_search_limit, billing)
    run_small_world(u64(seed), 0, billing)
  }
}

// Each run is taken to its end three times, with a new budget for each.
fn run_with_budgets(
  seed: u64,
  size: Size,
  field_count: Size,
  most_left: Size,
  search_limit: Size,
  billing: Billing,
) -> Model {
  var rng = random.new(seed)
  sources = billed(overlapping(edit rng, size, field_count), billing)
    .map(source => { Source { ..source, cost: source.cost / 3 } })

  wanted = some_fields(edit rng, field_count, field_count / 3, field_count)
  var gathering = Gathering<Int>.new(Catalog.new(sources), wanted, Map(), search_limit)
  var model = Model.new(sources, wanted, Map())
  model.is_exact = size <= small and search_limit == gather.default_search_limit
  for _ in 0..3 {
    model.change_budget(edit gathering, edit rng, most_left)
    model.run(edit gathering, edit rng, most_left)
  }

  model
}

fn check_changing_budgets(billing: Billing) {
  var unaffordable = 0
  for seed in 0..400 {
    for limit in [0, 1 + seed % 80, gather.default_search_limit] {
      model = run_with_budgets(u64(seed), small, 6 + seed % 6, 7, limit, billing)
      if not model.open_fields().is_empty() { unaffordable += 1 }
    }
  }

  // The budgets have to be tight enough that fields are often left over.
  expect unaffordable >= 200
}

test "gatherings with a changing budget agree with the model, at any search limit" {
  set_time_limit(120s)
  check_changing_budgets(:per_lookup)
}

test "budgets agree with the model when some sources are paid per match" {
  set_time_limit(120s)
  check_changing_budgets(:mixed)
}

test "budgets agree with the model when every source is paid per match" {
  set_time_limit(120s)
  check_changing_budgets(:per_match)
}

test "larger gatherings keep within a changing budget when their searches stop early" {
  set_time_limit(120s)
  billing = each(Billing.per_lookup, Billing.mixed)
  for seed in 0..60 {
    _ = run_with_budgets(u64(seed), 60, 40, 15, [0, 300, 3000][seed % 3], billing)
  }
}

test "no plan that's chosen costs more than its fields do separately, whatever its keys cost" {
  set_time_limit(120s)
  for seed in 0..200 {
    var rng = random.new(u64(seed))
    sources = billed(market(edit rng, 24, 2 + seed % 3), Billing.all[seed % 2])
    wanted = List.filled_by(24, at => "f{at}")
    var gathering = Gathering<Int>.new(Catalog.new(sources), wanted, Map(), [0, 0, 2000][seed % 3])
    var model = Model.new(sources, wanted, Map())
    if seed % 5 == 0 { model.run(edit gathering, edit rng) }
    for most_left in [100, 300] {
      model.change_budget(edit gathering, edit rng, most_left)
      model.run(edit gathering, edit rng, most_left)
    }
  }
}

test "a search that stops at the default limit is followed through failures to the end" {
  set_time_limit(120s)
  var rng = random.new(1)
  sources = overlapping(edit rng, 400, 200)
  wanted = List.filled_by(80, at => "f{at}")
  catalog = Catalog.new(sources)
  var gathering = Gathering<Int>.new(catalog, wanted, Map())

  // The search stopped early, but it had got somewhere.
  plan = gathering.plan()
  expect not plan.is_cheapest
  expect plan.cost < Gathering<Int>.new(catalog, wanted, Map(), search_limit: 0).plan().cost

  var model = Model.new(sources, wanted, Map())
  model.run(edit gathering, edit rng)
  expect model.having(:failed).size >= 5 and model.having(:not_found).size >= 5
}

test "large catalogs with few ways to each field agree with the model as their chains break" {
  set_time_limit(120s)
  var most_causes = 0
  for seed in 0..10 {
    var rng = random.new(u64(seed))
    sources = overlapping(edit rng, 200, 250)
    wanted = some_fields(edit rng, 250, 30, 60)
    var gathering = Gathering<Int>.new(Catalog.new(sources), wanted, Map(), search_limit: 20_000)
    var model = Model.new(sources, wanted, Map())
    model.run(edit gathering, edit rng)
    for gap in gathering.unreachable() { most_causes = max(most_causes, gap.causes.size) }
  }

  // Some explanations have to be long enough for their order to be tested.
  expect most_causes >= 20
}

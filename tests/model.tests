// Runs whole gatherings through the public interface, against a slow model written from the spec.

import gather {
  Answer, BudgetTooLow, Catalog, Cause, Gathering, Lookup, Outcome, OverBudget, Plan, Source,
  Unfinished,
}
import random { Rng }
import tasks
import /bench/drawing { Billing, billed, market, overlapping, some_fields }
import ./run { refusal_of }

type Status = unasked | out | found | not_found | failed

// Only a catalog this small can have every subset of its sources tried.
const small = 9

type Model {
  sources: List<Source>,
  statuses: List<Status>,
  wanted: List<Text>,
  values: Map<Text, Int>,
  // The rest of the plan that's being followed, until an answer lacks a field that has a use.
  following: Set<Text>? = none,
  // The rest of the last plan that a lookup was handed out from, whatever has happened since.
  begun: Set<Text> = Set(),
  // Whether every lookup was handed out from a plan that was called the cheapest.
  was_cheapest: Bool = true,
  budget: Int? = none,
  // The fields that the plan being followed passed over, and whether an answer has lacked any field
  // since the last round.
  left_out: List<Text> = [],
  was_short: Bool = false,
  // Whether the search limit is so high that every plan and price has to be the lowest.
  is_exact: Bool = false,
}

fn Model.at(self, name: Str) -> Int {
  @sources.find_where(source => source.name == name) else panic("no such source")
}

fn Model.having(self, status: Status) -> List<Int> {
  List.filled_by(@sources.size, at => at).filter(at => @statuses[at] == status)
}

// The fields that would be known if these sources, and those that are out, all answered in full.
fn Model.known_after(self, chosen: [Int]) -> Set<Text> {
  var fields = Set.of(@values.keys())
  for at in @having(:out) { fields.extend(@sources[at].gives) }
  loop {
    before = fields.size
    for at in chosen {
      if @sources[at].needs.all(key => fields.has(key)) { fields.extend(@sources[at].gives) }
    }

    if fields.size == before { return fields }
  }
}

fn Model.missing_after(self, chosen: [Int]) -> List<Text> {
  fields = @known_after(chosen)
  @wanted.filter(field => not fields.has(field))
}

fn Model.unreachable(self) -> List<Text> { @missing_after(@having(:unasked)) }

fn Model.spent(self) -> Int {
  var total = 0
  for at, source in @sources {
    status = @statuses[at]
    if status == :found or (status != :unasked and not source.is_paid_per_match) {
      total += source.cost
    }
  }

  total
}

fn Model.holders(self) -> List<Source> {
  @having(:out).map(at => @sources[at]).filter(each => each.is_paid_per_match and each.cost > 0)
}

fn Model.held(self) -> Int { @holders().sum(source => source.cost) }

fn Model.fits(self, cost: Int) -> Bool {
  if @budget is some(budget) { @spent() + @held() + cost <= budget } else { true }
}

// The cost of each set of sources that would supply all of these fields.
fn Model.costs_of(self, fields: [Text]) -> List<Int> {
  unasked = @having(:unasked)
  List.filled_by(1 << unasked.size, bits => bits).filter_map(bits => {
    subset = unasked.filter(at => ((bits >> (unasked.find(at) else 0)) & 1) == 1)
    known = @known_after(subset)
    if fields.all(field => known.has(field)) { subset.sum(at => @sources[at].cost) } else { none }
  })
}

// The separate cost of each field that can be reached. It's lowered until no source can lower it.
fn Model.separate_costs(self) -> Map<Text, Int> {
  var costs = Map.of(@known_after([]).keys(), field => (field, 0))
  loop {
    before = copy costs
    for at in @having(:unasked) {
      Source { needs, gives, cost, .. } = @sources[at]
      if not needs.all(key => costs.has(key)) { continue }
      total = cost + without_repeats(needs).sum(key => costs[key])
      for field in gives { costs[field] = min(costs.get(field) else total, total) }
    }

    if costs == before { return costs }
  }
}

// The wanted fields that are neither known nor unreachable.
fn Model.open_fields(self) -> List<Text> {
  lost = @unreachable()
  @wanted.filter(field => not @values.has(field) and not lost.has(field))
}

// A field is taken if some plan for it and all those already taken fits what's left.
fn Model.passed_over(self) -> List<Text> {
  var taken = List<Text>(), passed_over = List<Text>()
  for field in @open_fields() {
    if @budget is none or @costs_of(taken + [field]).any(cost => @fits(cost)) {
      taken.push(field)
    } else {
      passed_over.push(field)
    }
  }

  passed_over
}

// Each round has all of the planned lookups that could be made by then, in their declared order.
fn Model.check_plan(self, plan: Plan) {
  planned = plan.rounds.flat_map(round => round)
  var chosen = List<Int>()
  for round in plan.rounds {
    fields = @known_after(chosen)
    ready = @having(:unasked).filter(at => {
      planned.has(@sources[at].name)
        and not chosen.has(at)
        and @sources[at].needs.all(key => fields.has(key))
    })

    expect not round.is_empty() and round == ready.map(at => @sources[at].name)
    chosen += ready
  }

  missing = @missing_after(chosen)
  open = @open_fields()
  expect plan.passed_over == open.filter(field => missing.has(field))
  expect plan.passed_over.is_empty() or @budget is not none
  expect chosen.all(spare => @missing_after(chosen.filter(at => at != spare)) != missing)
  expect plan.cost == chosen.sum(at => @sources[at].cost) and @fits(plan.cost)
  if Set.of(planned) != @begun {
    costs = @separate_costs()
    expect plan.cost <= open.filter(field => not missing.has(field)).sum(field => costs[field])
  }

  expect plan.is_cheapest or not @is_exact
  if plan.is_cheapest and @sources.size <= small {
    expect plan.passed_over == @passed_over()
    expect plan.cost == @costs_of(open.filter(field => not missing.has(field))).min()
  }

  if @following is some(rest) and not @may_choose_again(plan) { expect Set.of(planned) == rest }
}

// A plan that passes fields over gives way once its own have all come, or if one for all now fits.
fn Model.may_choose_again(self, plan: Plan) -> Bool {
  @budget is not none
    and not @left_out.is_empty()
    and (@open_fields().all(field => @left_out.has(field))
      or (@was_short and plan.passed_over.is_empty()))
}

fn Model.check_price(self, quote: OverBudget) {
  expect not @fits(quote.price) and (quote.is_lowest or not @is_exact)
  if @sources.size <= small {
    costs = @costs_of([quote.field])
    expect costs.has(quote.price) and (quote.price == costs.min() or not quote.is_lowest)
  }
}

// Why each source of a missing field can't give it, in the order that they were declared.
fn Model.direct_causes(self, field: Str, reachable: Set<Text>) -> List<Cause> {
  var causes = List<Cause>()
  for at, source in @sources {
    if not source.gives.has(field) { continue }
    keys = without_repeats(source.needs).filter(key => not reachable.has(key))
    causes.push(match @statuses[at] {
      :unasked | :out => :lacks_keys(field, source.name, keys)
      :found => :left_out(field, source.name)
      :not_found => :not_found(field, source.name)
      :failed => :failed(field, source.name, "{source.name} is down")
    })
  }

  if causes.is_empty() { [:no_source(field)] } else { causes }
}

// The causes for a field, then those for the keys that its sources lack, and so on.
fn Model.causes(self, field: Str) -> List<Cause> {
  reachable = @known_after(@having(:unasked))
  var causes = List<Cause>(), explained = List<Text>(), nearest: List<Text> = [field]
  while not nearest.is_empty() {
    level = nearest.flat_map(missing => @direct_causes(missing, reachable))
    causes += level
    explained += nearest
    nearest = without_repeats(level.flat_map(lacking_keys)).filter(key => not explained.has(key))
  }

  causes
}

fn lacking_keys(cause: Cause) -> List<Text> {
  if cause is :lacks_keys(_, _, keys) { keys } else { [] }
}

fn without_repeats(names: [Text]) -> List<Text> {
  var kept = List<Text>()
  for name in names { kept.push_unique(name) }
  kept
}

// Records are compared as lists, since `==` ignores the order of a Map.
fn Model.check_state(self, gathering: Gathering<Int>) {
  plan = gathering.plan()
  @check_plan(plan)
  expect gathering.spent() == @spent() and gathering.held() == @held() and @fits(0)
  record = @wanted.filter(field => @values.has(field)).map(field => (field, @values[field]))
  expect gathering.record().into_list() == record

  lost = @unreachable()
  gaps = gathering.unreachable()
  expect gaps.map(gap => gap.field) == lost
  for gap in gaps { expect gap.causes == @causes(gap.field) }

  awaited = @open_fields().filter(field => not plan.passed_over.has(field))
  if not awaited.is_empty() {
    expect gathering.finish() fails Unfinished { fields, .. } and fields == awaited
    expect refusal_of(gathering) == "still gathering {awaited.join(", ")}"
  } else if @held() > 0 {
    names = @holders().map(source => source.name)
    expect refusal_of(gathering) == "still waiting for {names.join(", ")}"
  } else {
    outcome = gathering.finish()
    expect outcome.record.into_list() == record and outcome.unreachable == gaps
    expect outcome.spent == @spent()
    expect outcome.over_budget.map(quote => quote.field) == plan.passed_over
    expect outcome.is_sure == (@was_cheapest and (plan.passed_over.is_empty() or plan.is_cheapest))
    for quote in outcome.over_budget { @check_price(quote) }
  }
}

// The round has to be just the planned lookups whose keys are known, in the plan's order.
fn Model.take_round(edit self, edit gathering: Gathering<Int>) {
  plan = gathering.plan()
  planned = plan.rounds.flat_map(round => round)
  lookups = gathering.next_round() else []
  ready = planned.filter(name => @sources[@at(name)].needs.all(key => @values.has(key)))
  expect lookups.map(lookup => lookup.source) == ready
  for lookup in lookups {
    at = @at(lookup.source)
    expect @statuses[at] == :unasked
    expect lookup.keys == @values.filter((field, _) => @sources[at].needs.has(field))
    @statuses[at] = :out
  }

  @following = Set.of(planned).difference(Set.of(ready))
  if not ready.is_empty() {
    @begun = Set.of(planned).difference(Set.of(ready))
    @was_cheapest = @was_cheapest and plan.is_cheapest
  }

  @left_out = plan.passed_over
  @was_short = false
}

// Sets a budget that leaves up to `most`, or now and then one that's refused.
fn Model.change_budget(edit self, edit gathering: Gathering<Int>, edit rng: Rng, most: Size) {
  budget = @spent() - 1 + rng.below(@held() + most + 2)
  if budget < @spent() + @held() {
    expect gathering.set_budget(budget) fails BudgetTooLow { spent, .. } and spent == @spent()
  } else {
    gathering.set_budget(budget)
    @budget = budget
    @following = none
  }
}

fn Model.answer_one(edit self, edit gathering: Gathering<Int>, edit rng: Rng) {
  at = rng.choice(@having(:out)) else return
  source = @sources[at]
  match rng.below(8) {
    0 => {
      gathering.answer(source.name, :failed("{source.name} is down"))
      @statuses[at] = :failed
    }
    1 => {
      gathering.answer(source.name, :not_found)
      @statuses[at] = :not_found
    }
    else => {
      given = source.gives.filter(_ => rng.below(6) > 0) + some_fields(edit rng, 9, 0, 1)
      fields = Map.of(given, field => (field, rng.below(1000)))
      for field, value in fields {
        if source.gives.has(field) and not @values.has(field) { @values[field] = value }
      }

      gathering.answer(source.name, :found(fields))
      @statuses[at] = :found
    }
  }

  // Money that's freed changes nothing if the plan is known to be the cheapest for every field.
  is_freed = source.is_paid_per_match and source.cost > 0 and @statuses[at] != :found
  if is_freed and @budget is not none and not (@is_exact and @left_out.is_empty()) {
    @following = none
  }

  if source.gives.any(field => not @values.has(field)) { @was_short = true }
  if source.gives.any(field => not @values.has(field) and @has_use_for(field)) { @following = none }
}

// Whether a field is wanted, or is a key of a lookup that's still to be made.
fn Model.has_use_for(self, field: Str) -> Bool {
  @wanted.has(field)
    or (@following is some(rest) and rest.any(name => @sources[@at(name)].needs.has(field)))
}

fn model_of(take sources: List<Source>, wanted: [Text], take known: Map<Text, Int>) -> Model {
  Model {
    statuses: sources.map(_ => Status.unasked),
    sources,
    wanted: without_repeats(wanted),
    values: known,
  }
}

// Some lookups stay out while later rounds are taken. With `most_left`, the budget changes too.
fn Model.run(edit self, edit gathering: Gathering<Int>, edit rng: Rng, most_left: Size? = none) {
  loop {
    @check_state(gathering)
    @take_round(edit gathering)
    if @having(:out).is_empty() { break }
    for _ in 0..rng.below(4) {
      @check_state(gathering)
      @answer_one(edit gathering, edit rng)
      if most_left is some(most) and rng.below(6) == 0 {
        @change_budget(edit gathering, edit rng, most)
      }
    }
  }

  // With nothing left to ask, every wanted field is accounted for.
  outcome = gathering.finish()
  expect outcome.record.size + outcome.unreachable.size + outcome.over_budget.size == @wanted.size
}

fn run_small_world(seed: u64, search_limit: Size, billing: Billing) {
  var rng = random.new(seed)
  drawn = List.filled_by(rng.below(small + 1), at => Source {
    name: "s{at}",
    needs: some_fields(edit rng, 9, 0, 2),
    gives: some_fields(edit rng, 9, 0, 4),
    cost: rng.below(6),
  })

  sources = billed(drawn, billing)
  wanted = some_fields(edit rng, 9, 1, 6)
  known = Map.of(some_fields(edit rng, 9, 0, 2), field => (field, rng.below(1000)))
  var gathering = Gathering.new(Catalog.new(sources), wanted, known, search_limit)
  expect gathering.plan().is_cheapest or search_limit == 0

  var model = model_of(sources, wanted, known)
  model.run(edit gathering, edit rng)
}

test "gatherings agree with the model, whatever is answered and in whatever order" {
  set_time_limit(120s)
  billing = each(Billing.per_lookup, Billing.mixed)
  for seed in 0..2000 {
    run_small_world(u64(seed), gather.default_search_limit, billing)
    run_small_world(u64(seed), 0, billing)
  }
}

// Each run is taken to its end three times, with a new budget for each.
fn run_with_budgets(
  seed: u64,
  size: Size,
  field_count: Size,
  most_left: Size,
  search_limit: Size,
  billing: Billing,
) -> Model {
  var rng = random.new(seed)
  sources = billed(overlapping(edit rng, size, field_count), billing)
    .map(source => { Source { ..source, cost: source.cost / 3 } })

  wanted = some_fields(edit rng, field_count, field_count / 3, field_count)
  var gathering = Gathering<Int>.new(Catalog.new(sources), wanted, Map(), search_limit)
  var model = model_of(sources, wanted, Map())
  model.is_exact = size <= small and search_limit == gather.default_search_limit
  for _ in 0..3 {
    model.change_budget(edit gathering, edit rng, most_left)
    model.run(edit gathering, edit rng, most_left)
  }

  model
}

fn check_changing_budgets(billing: Billing) {
  var unaffordable = 0
  for seed in 0..400 {
    for limit in [0, 1 + seed % 80, gather.default_search_limit] {
      model = run_with_budgets(u64(seed), small, 6 + seed % 6, 7, limit, billing)
      if not model.open_fields().is_empty() { unaffordable += 1 }
    }
  }

  // The budgets have to be tight enough that fields are often left over.
  expect unaffordable >= 200
}

test "gatherings with a changing budget agree with the model, at any search limit" {
  set_time_limit(120s)
  check_changing_budgets(:per_lookup)
}

test "budgets agree with the model when some sources are paid per match" {
  set_time_limit(120s)
  check_changing_budgets(:mixed)
}

test "budgets agree with the model when every source is paid per match" {
  set_time_limit(120s)
  check_changing_budgets(:per_match)
}

test "larger gatherings keep within a changing budget when their searches stop early" {
  set_time_limit(120s)
  billing = each(Billing.per_lookup, Billing.mixed)
  for seed in 0..60 {
    _ = run_with_budgets(u64(seed), 60, 40, 15, [0, 300, 3000][seed % 3], billing)
  }
}

test "no plan that's chosen costs more than its fields do separately, whatever its keys cost" {
  set_time_limit(120s)
  for seed in 0..200 {
    var rng = random.new(u64(seed))
    sources = billed(market(edit rng, 24, 2 + seed % 3), Billing.all[seed % 2])
    wanted = List.filled_by(24, at => "f{at}")
    var gathering = Gathering<Int>.new(Catalog.new(sources), wanted, Map(), [0, 0, 2000][seed % 3])
    var model = model_of(sources, wanted, Map())
    if seed % 5 == 0 { model.run(edit gathering, edit rng) }
    for most_left in [100, 300] {
      model.change_budget(edit gathering, edit rng, most_left)
      model.run(edit gathering, edit rng, most_left)
    }
  }
}

test "a search that stops at the default limit is followed through failures to the end" {
  set_time_limit(120s)
  var rng = random.new(1)
  sources = overlapping(edit rng, 400, 200)
  wanted = List.filled_by(80, at => "f{at}")
  catalog = Catalog.new(sources)
  var gathering = Gathering<Int>.new(catalog, wanted, Map())

  // The search stopped early, but it had got somewhere.
  plan = gathering.plan()
  expect not plan.is_cheapest
  expect plan.cost < Gathering<Int>.new(catalog, wanted, Map(), search_limit: 0).plan().cost

  var model = model_of(sources, wanted, Map())
  model.run(edit gathering, edit rng)
  expect model.having(:failed).size >= 5 and model.having(:not_found).size >= 5
}

// These catalogs have too many subsets to try, but each order takes the search down other branches.
test "a plan that's called the cheapest isn't beaten when the sources are declared in another order" {
  set_time_limit(120s)
  var improved = 0
  for seed in 0..40 {
    var rng = random.new(u64(seed))
    var sources = overlapping(edit rng, 60, 30)
    wanted = List.filled_by(15, at => "f{at}")
    cheapest = Gathering<Int>.new(Catalog.new(sources), wanted, Map()).plan()
    expect cheapest.is_cheapest
    for _ in 0..3 {
      rng.shuffle(edit sources)
      catalog = Catalog.new(sources)
      plan = Gathering<Int>.new(catalog, wanted, Map()).plan()
      expect plan.is_cheapest and plan.cost == cheapest.cost

      hurried = Gathering<Int>.new(catalog, wanted, Map(), search_limit: 0).plan()
      expect hurried.cost >= cheapest.cost
      if hurried.cost > cheapest.cost {
        expect not hurried.is_cheapest
        improved += 1
      }
    }
  }

  // The catalogs have to be hard enough that the first plan is often not the best.
  expect improved >= 20
}

// Fields f0 and up, as the bits of a number.
fn bits_of(fields: [Text]) -> Int {
  without_repeats(fields).sum(field => 1 << (field[1..].to_int() else panic("not a field")))
}

// Works out the lowest cost of coming to know each set of fields, which takes no search however
// many sources there are. A lookup only adds fields, so it leads from a set to a larger number.
fn lowest_cost_by_fields(sources: [Source], wanted: [Text], field_count: Size) -> Int? {
  var costs = List<Int?>.filled(1 << field_count, none)
  costs[0] = 0
  lookups = sources.map(source => (bits_of(source.needs), bits_of(source.gives), source.cost))
  for known in 0..costs.size {
    spent = costs[known] else continue
    for (needs, gives, cost) in lookups {
      if (known & needs) != needs or (known & gives) == gives { continue }
      costs[known | gives] = min(costs[known | gives] else Int.max_value(), spent + cost)
    }
  }

  goals = bits_of(wanted)
  List
    .filled_by(costs.size, known => known)
    .filter_map(known => if (known & goals) == goals { costs[known] } else { none })
    .min()
}

test "a plan that's called the cheapest of up to 100 sources is, whatever the size of the costs" {
  set_time_limit(120s)
  var improved = 0
  for seed in 0..600 {
    var rng = random.new(u64(seed))
    size = 20 + rng.below(81)
    dearest = [2, 20, 10_000, Int.max_value() / size][seed % 4]
    least = if rng.below(2) == 0 { 0 } else { dearest / 2 }
    sources = overlapping(edit rng, size, 10).map(source => {
      Source { ..source, cost: least + rng.below(dearest - least + 1) }
    })

    wanted = some_fields(edit rng, 10, 4, 20)
    lowest = lowest_cost_by_fields(sources, wanted, 10) else continue
    catalog = Catalog.new(sources)
    plan = Gathering<Int>.new(catalog, wanted, Map()).plan()
    expect plan.is_cheapest and plan.cost == lowest

    hurried = Gathering<Int>.new(catalog, wanted, Map(), search_limit: rng.below(1000)).plan()
    expect hurried.cost == lowest or (hurried.cost > lowest and not hurried.is_cheapest)
    if hurried.cost > lowest { improved += 1 }
  }

  // The catalogs have to be hard enough that the search often matters.
  expect improved >= 50
}

test "the fields taken from up to 100 sources, and the prices of the rest, are the exact ones" {
  set_time_limit(120s)
  for seed in 0..60 {
    var rng = random.new(u64(seed))
    sources = overlapping(edit rng, 20 + rng.below(81), 10)
      .map(source => { Source { ..source, cost: 500 + rng.below(1000) } })

    wanted = without_repeats(some_fields(edit rng, 10, 4, 20))
    budget = rng.below(lowest_cost_by_fields(sources, wanted, 10) else continue)
    var taken = List<Text>()
    for field in wanted {
      if lowest_cost_by_fields(sources, taken + [field], 10) is some(cost) and cost <= budget {
        taken.push(field)
      }
    }

    var gathering = Gathering<Int>.new(Catalog.new(sources), wanted, Map())
    gathering.set_budget(budget)
    plan = gathering.plan()
    expect plan.passed_over == wanted.filter(field => not taken.has(field))
    expect plan.is_cheapest and plan.cost == lowest_cost_by_fields(sources, taken, 10)

    gathering.set_budget(0)
    for quote in gathering.finish().over_budget {
      expect quote.is_lowest and quote.price == lowest_cost_by_fields(sources, [quote.field], 10)
    }
  }
}

test "large catalogs with few ways to each field agree with the model as their chains break" {
  set_time_limit(120s)
  var most_causes = 0
  for seed in 0..10 {
    var rng = random.new(u64(seed))
    sources = overlapping(edit rng, 200, 250)
    wanted = some_fields(edit rng, 250, 30, 60)
    var gathering = Gathering<Int>.new(Catalog.new(sources), wanted, Map(), search_limit: 20_000)
    var model = model_of(sources, wanted, Map())
    model.run(edit gathering, edit rng)
    for gap in gathering.unreachable() { most_causes = max(most_causes, gap.causes.size) }
  }

  // Some explanations have to be long enough for their order to be tested.
  expect most_causes >= 20
}

// Returns the rounds that are handed out, when each source gives all of its fields but the note.
fn rounds_asked(sources: [Source], wanted: [Text]) -> List<List<Text>> {
  catalog = Catalog.new(sources)
  var gathering = Gathering<Int>.new(catalog, wanted, Map(), search_limit: 0)
  var rounds = List<List<Text>>()
  while gathering.next_round() is some(round) {
    rounds.push(round.map(lookup => lookup.source))
    for lookup in round {
      given = catalog.sources[lookup.source].gives.filter(field => field != "note")
      gathering.answer(lookup.source, :found(Map.of(given, field => (field, 0))))
    }
  }

  rounds
}

test "a field that nobody wants or needs changes no lookup by being declared and left out" {
  for seed in 0..200 {
    var rng = random.new(u64(seed))
    sources = overlapping(edit rng, 30, 15)
    wanted = some_fields(edit rng, 15, 3, 8)
    with_notes = sources.map(source => Source { ..source, gives: source.gives + ["note"] })
    expect rounds_asked(with_notes, wanted) == rounds_asked(sources, wanted)
  }
}

// Each step gives a twin with a budget just enough for the plan of the one with none. Before that,
// it may be stopped by a budget that leaves nothing.
test "the plan with no budget is followed whenever it fits, however short the search" {
  set_time_limit(120s)
  for seed in 0..300 {
    var rng = random.new(u64(seed))
    catalog = Catalog.new(overlapping(edit rng, 60, 30))
    wanted = some_fields(edit rng, 30, 8, 20)
    var free = Gathering<Int>.new(catalog, wanted, Map(), search_limit: [0, 1000][seed % 2])
    var capped = copy free
    loop {
      if rng.below(2) == 0 {
        capped.set_budget(capped.spent())
        expect capped.next_round() is none
      }

      plan = free.plan()
      capped.set_budget(free.spent() + plan.cost)
      expect capped.plan() == plan
      round = free.next_round()
      expect capped.next_round() == round
      for lookup in round else break {
        given = catalog.sources[lookup.source].gives.filter(_ => rng.below(10) > 0)
        answer: Answer<Int> = :found(Map.of(given, field => (field, 0)))
        free.answer(lookup.source, answer)
        capped.answer(lookup.source, answer)
      }
    }

    expect capped.finish() == free.finish()
  }
}

// The twins differ in how their sources are paid, and in that one has a budget. Each step gives it
// just enough for the other's plan.
test "paying per match changes no plan or lookup, so long as the plan fits" {
  set_time_limit(120s)
  for seed in 0..200 {
    var rng = random.new(u64(seed))
    sources = overlapping(edit rng, 60, 30)
    catalog = Catalog.new(billed(sources, :mixed))
    wanted = some_fields(edit rng, 30, 8, 20)
    limit = [0, 1000][seed % 2]
    var plain = Gathering<Int>.new(Catalog.new(sources), wanted, Map(), limit)
    var matched = Gathering<Int>.new(catalog, wanted, Map(), limit)
    var out = List<Text>(), saved = 0
    loop {
      plan = plain.plan()
      matched.set_budget(plain.spent() - saved + plan.cost)
      expect matched.plan() == plan
      round = plain.next_round()
      expect matched.next_round() == round
      out += (round else []).map(lookup => lookup.source)
      rng.shuffle(edit out)
      source = catalog.sources[out.pop() else break]
      is_match = rng.below(4) > 0
      fields = Map.of(source.gives, field => (field, 0))
      answer: Answer<Int> = if is_match { :found(fields) } else { :not_found }
      plain.answer(source.name, answer)
      matched.answer(source.name, answer)
      if source.is_paid_per_match and not is_match { saved += source.cost }
    }

    expect matched.finish() == Outcome { ..plain.finish(), spent: plain.spent() - saved }
  }
}

// One source, which no budget here can afford, needs a note from the first source that's asked.
fn with_dear_note(take sources: List<Source>, first: Str) -> Catalog {
  for edit source in sources {
    if source.name == first { source.gives.push("note") }
  }

  Catalog.new(sources + [Source { name: "dear", needs: ["note"], gives: ["score"], cost: 9999 }])
}

test "losing the key to a field that's passed over changes the plan only if one for all now fits" {
  set_time_limit(120s)
  var kept = 0, replaced = 0
  for seed in 0..300 {
    var rng = random.new(u64(seed))
    sources = overlapping(edit rng, 100, 50)
    wanted = some_fields(edit rng, 50, 15, 30) + ["score"]
    plain = Gathering<Int>.new(Catalog.new(sources), wanted, Map(), search_limit: 0).plan()
    first = plain.rounds[0][0]
    catalog = with_dear_note(sources, first)
    var gathering = Gathering<Int>.new(catalog, wanted, Map(), search_limit: 0)
    budget = plain.cost - rng.below(20)
    gathering.set_budget(budget)
    round = gathering.next_round() else []
    if not round.any(lookup => lookup.source == first) { continue }

    before = gathering.plan()
    given = catalog.sources[first].gives.filter(field => field != "note")
    gathering.answer(first, :found(Map.of(given, field => (field, 0))))
    var unlimited = copy gathering
    unlimited.set_budget(Int.max_value())
    if gathering.spent() + unlimited.plan().cost <= budget {
      expect gathering.plan() == unlimited.plan()
      if gathering.plan().rounds != before.rounds { replaced += 1 }
      expect gathering.next_round() == unlimited.next_round()
    } else {
      expect gathering.plan().rounds == before.rounds
      kept += 1
    }
  }

  expect kept >= 20 and replaced >= 5
}

test "a field that's hard to price leaves steps for an easy one after it" {
  var rng = random.new(1)
  sources = overlapping(edit rng, 400, 200) + [
    Source { name: "hard", needs: List.filled_by(80, at => "f{at}"), gives: ["score"] },
    Source { name: "a", gives: ["a"], cost: 2 },
    Source { name: "b", gives: ["b"], cost: 2 },
    Source { name: "both", gives: ["a", "b"], cost: 3 },
    Source { name: "easy", needs: ["a", "b"], gives: ["tier"] },
  ]

  known = Map.of(List.filled_by(5, at => "f{at}"), field => (field, 0))
  var gathering = Gathering<Int>.new(Catalog.new(sources), ["score", "tier"], known, 200_000)
  gathering.set_budget(0)
  [score, tier] = gathering.finish().over_budget else panic("both are over budget")
  expect not score.is_lowest and tier == OverBudget { field: "tier", price: 4, is_lowest: true }
}

test "gatherings that share a catalog don't affect each other" {
  catalog = Catalog.new([
    Source { name: "cache", needs: ["id"], gives: ["score"] },
    Source { name: "database", needs: ["id"], gives: ["score"], cost: 9 },
  ])

  scores = tasks.map([1, 2, 3, 4], id => {
    var gathering = Gathering<Int>.new(catalog, ["score"], Map.of_pairs([("id", id)]))
    while gathering.next_round() is some(round) {
      answers = tasks.map(round, lookup => ask_slowly(lookup))
      for at, lookup in round { gathering.answer(lookup.source, answers[at]) }
    }

    gathering.finish().record["score"]
  })

  expect scores == [100, 2, 300, 4]
}

// The cache has only the even ids.
fn ask_slowly(lookup: Lookup<Int>) -> Answer<Int> {
  id = lookup.keys["id"]
  _ = tasks.sleep(10ms * id)
  if lookup.source == "database" { return :found(Map.of_pairs([("score", id * 100)])) }
  if id % 2 == 0 { :found(Map.of_pairs([("score", id)])) } else { :not_found }
}

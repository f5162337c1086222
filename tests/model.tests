// A slow model of a gathering, written from the spec. `Model.run` takes a real gathering through
// random answers, and compares the two after each step. against_model.tests has those runs.

import gather { BudgetTooLow, Cause, Gathering, OverBudget, Plan, Source, Unfinished }
import random { Rng }
import /bench/drawing { some_fields }
import /helpers { without_repeats }
import ./run { refusal_of }

pub type Status = unasked | out | found | not_found | failed

// Only a catalog this small can have every subset of its sources tried.
pub const small = 9

// The plan as the last call of `next_round` left it, which the gathering has to keep to.
data KeptPlan {
  // The sources that are still to be asked.
  rest: Set<Text>,
  passed_over: List<Text>,
  // Whether an answer has lacked any field since then, even one that has no use.
  has_lacked_a_field: Bool = false,
}

pub type Model {
  sources: List<Source>,
  statuses: List<Status>,
  wanted: List<Text>,
  values: Map<Text, Int>,
  // This is none once the gathering is free to choose a plan again.
  kept: KeptPlan? = none,
  // The rest of the last plan that a lookup was handed out from, whatever has happened since. To go
  // on with that isn't to choose a plan, so it may cost more than its fields do separately.
  rest_of_last_plan: Set<Text> = Set(),
  // Whether every lookup was handed out from a plan that was called the cheapest.
  was_cheapest: Bool = true,
  budget: Int? = none,
  // Whether the search limit is so high that every plan and price has to be the lowest.
  pub is_exact: Bool = false,
}

pub fn Model.new(take sources: List<Source>, wanted: [Text], take known: Map<Text, Int>) -> Model {
  Model {
    statuses: sources.map(_ => Status.unasked),
    sources,
    wanted: without_repeats(wanted),
    values: known,
  }
}

fn Model.at(self, name: Str) -> Int {
  @sources.find_where(source => source.name == name) else panic("no such source")
}

pub fn Model.having(self, status: Status) -> List<Int> {
  List.filled_by(@sources.size, at => at).filter(at => @statuses[at] == status)
}

// The fields that would be known if these sources, and those that are out, all answered in full.
fn Model.known_after(self, chosen: [Int]) -> Set<Text> {
  var fields = Set.of(@values.keys())
  for at in @having(:out) { fields.extend(@sources[at].gives) }
  loop {
    before = fields.size
    for at in chosen {
      if @sources[at].needs.all(key => fields.has(key)) { fields.extend(@sources[at].gives) }
    }

    if fields.size == before { return fields }
  }
}

fn Model.missing_after(self, chosen: [Int]) -> List<Text> {
  fields = @known_after(chosen)
  @wanted.filter(field => not fields.has(field))
}

fn Model.unreachable(self) -> List<Text> { @missing_after(@having(:unasked)) }

fn Model.spent(self) -> Int {
  var total = 0
  for at, source in @sources {
    status = @statuses[at]
    if status == :found or (status != :unasked and not source.is_paid_per_match) {
      total += source.cost
    }
  }

  total
}

fn Model.holders(self) -> List<Source> {
  @having(:out).map(at => @sources[at]).filter(each => each.is_paid_per_match and each.cost > 0)
}

fn Model.held(self) -> Int { @holders().sum(source => source.cost) }

fn Model.fits(self, cost: Int) -> Bool {
  if @budget is some(budget) { @spent() + @held() + cost <= budget } else { true }
}

// The cost of each set of sources that would supply all of these fields.
fn Model.costs_of(self, fields: [Text]) -> List<Int> {
  unasked = @having(:unasked)
  List.filled_by(1 << unasked.size, bits => bits).filter_map(bits => {
    subset = unasked.filter(at => ((bits >> (unasked.find(at) else 0)) & 1) == 1)
    known = @known_after(subset)
    if fields.all(field => known.has(field)) { subset.sum(at => @sources[at].cost) } else { none }
  })
}

// The separate cost of each field that can be reached. It's lowered until no source can lower it.
fn Model.separate_costs(self) -> Map<Text, Int> {
  var costs = Map.of(@known_after([]).keys(), field => (field, 0))
  loop {
    before = copy costs
    for at in @having(:unasked) {
      Source { needs, gives, cost, .. } = @sources[at]
      if not needs.all(key => costs.has(key)) { continue }
      total = cost + without_repeats(needs).sum(key => costs[key])
      for field in gives { costs[field] = min(costs.get(field) else total, total) }
    }

    if costs == before { return costs }
  }
}

// The wanted fields that are neither known nor unreachable.
pub fn Model.open_fields(self) -> List<Text> {
  lost = @unreachable()
  @wanted.filter(field => not @values.has(field) and not lost.has(field))
}

// A field is taken if some plan for it and all those already taken fits what's left.
fn Model.passed_over(self) -> List<Text> {
  var taken = List<Text>(), passed_over = List<Text>()
  for field in @open_fields() {
    if @budget is none or @costs_of(taken + [field]).any(cost => @fits(cost)) {
      taken.push(field)
    } else {
      passed_over.push(field)
    }
  }

  passed_over
}

// Each round has all of the planned lookups that could be made by then, in their declared order.
fn Model.check_plan(self, plan: Plan) {
  planned = plan.rounds.flat_map(round => round)
  var chosen = List<Int>()
  for round in plan.rounds {
    fields = @known_after(chosen)
    ready = @having(:unasked).filter(at => {
      planned.has(@sources[at].name)
        and not chosen.has(at)
        and @sources[at].needs.all(key => fields.has(key))
    })

    expect not round.is_empty() and round == ready.map(at => @sources[at].name)
    chosen += ready
  }

  missing = @missing_after(chosen)
  open = @open_fields()
  expect plan.passed_over == open.filter(field => missing.has(field))
  expect plan.passed_over.is_empty() or @budget is not none
  expect chosen.all(spare => @missing_after(chosen.filter(at => at != spare)) != missing)
  expect plan.cost == chosen.sum(at => @sources[at].cost) and @fits(plan.cost)
  if Set.of(planned) != @rest_of_last_plan {
    costs = @separate_costs()
    expect plan.cost <= open.filter(field => not missing.has(field)).sum(field => costs[field])
  }

  expect plan.is_cheapest or not @is_exact
  if plan.is_cheapest and @sources.size <= small {
    expect plan.passed_over == @passed_over()
    expect plan.cost == @costs_of(open.filter(field => not missing.has(field))).min()
  }

  if @kept is some(kept) and not @may_give_way(kept, plan) { expect Set.of(planned) == kept.rest }
}

// A plan that passes fields over gives way once its own have all come, or if one for all now fits.
fn Model.may_give_way(self, kept: KeptPlan, plan: Plan) -> Bool {
  @budget is not none
    and not kept.passed_over.is_empty()
    and (@open_fields().all(field => kept.passed_over.has(field))
      or (kept.has_lacked_a_field and plan.passed_over.is_empty()))
}

fn Model.check_price(self, quote: OverBudget) {
  expect not @fits(quote.price) and (quote.is_lowest or not @is_exact)
  if @sources.size <= small {
    costs = @costs_of([quote.field])
    expect costs.has(quote.price) and (quote.price == costs.min() or not quote.is_lowest)
  }
}

// Why each source of a missing field can't give it, in the order that they were declared.
fn Model.direct_causes(self, field: Str, reachable: Set<Text>) -> List<Cause> {
  var causes = List<Cause>()
  for at, source in @sources {
    if not source.gives.has(field) { continue }
    keys = without_repeats(source.needs).filter(key => not reachable.has(key))
    causes.push(match @statuses[at] {
      :unasked | :out => :lacks_keys(field, source.name, keys)
      :found => :left_out(field, source.name)
      :not_found => :not_found(field, source.name)
      :failed => :failed(field, source.name, "{source.name} is down")
    })
  }

  if causes.is_empty() { [:no_source(field)] } else { causes }
}

// The causes for a field, then those for the keys that its sources lack, and so on.
fn Model.causes(self, field: Str) -> List<Cause> {
  reachable = @known_after(@having(:unasked))
  var causes = List<Cause>(), explained = List<Text>(), nearest: List<Text> = [field]
  while not nearest.is_empty() {
    level = nearest.flat_map(missing => @direct_causes(missing, reachable))
    causes += level
    explained += nearest
    nearest = without_repeats(level.flat_map(lacking_keys)).filter(key => not explained.has(key))
  }

  causes
}

fn lacking_keys(cause: Cause) -> List<Text> {
  if cause is :lacks_keys(_, _, keys) { keys } else { [] }
}

// Records are compared as lists, since `==` ignores the order of a Map.
fn Model.check_state(self, gathering: Gathering<Int>) {
  plan = gathering.plan()
  @check_plan(plan)
  expect gathering.spent() == @spent() and gathering.held() == @held() and @fits(0)
  record = @wanted.filter(field => @values.has(field)).map(field => (field, @values[field]))
  expect gathering.record().into_list() == record

  lost = @unreachable()
  gaps = gathering.unreachable()
  expect gaps.map(gap => gap.field) == lost
  for gap in gaps { expect gap.causes == @causes(gap.field) }

  awaited = @open_fields().filter(field => not plan.passed_over.has(field))
  if not awaited.is_empty() {
    expect gathering.finish() fails Unfinished { fields, .. } and fields == awaited
    expect refusal_of(gathering) == "still gathering {awaited.join(", ")}"
  } else if @held() > 0 {
    names = @holders().map(source => source.name)
    expect refusal_of(gathering) == "still waiting for {names.join(", ")}"
  } else {
    outcome = gathering.finish()
    expect outcome.record.into_list() == record and outcome.unreachable == gaps
    expect outcome.spent == @spent()
    expect outcome.over_budget.map(quote => quote.field) == plan.passed_over
    expect outcome.is_sure == (@was_cheapest and (plan.passed_over.is_empty() or plan.is_cheapest))
    for quote in outcome.over_budget { @check_price(quote) }
  }
}

// The round has to be just the planned lookups whose keys are known, in the plan's order.
fn Model.take_round(edit self, edit gathering: Gathering<Int>) {
  plan = gathering.plan()
  planned = plan.rounds.flat_map(round => round)
  lookups = gathering.next_round() else []
  ready = planned.filter(name => @sources[@at(name)].needs.all(key => @values.has(key)))
  expect lookups.map(lookup => lookup.source) == ready
  for lookup in lookups {
    at = @at(lookup.source)
    expect @statuses[at] == :unasked
    expect lookup.keys == @values.filter((field, _) => @sources[at].needs.has(field))
    @statuses[at] = :out
  }

  rest = Set.of(planned).difference(Set.of(ready))
  @kept = KeptPlan { rest, passed_over: plan.passed_over }
  if not ready.is_empty() {
    @rest_of_last_plan = rest
    @was_cheapest = @was_cheapest and plan.is_cheapest
  }
}

// Sets a budget that leaves up to `most`, or now and then one that's refused.
pub fn Model.change_budget(edit self, edit gathering: Gathering<Int>, edit rng: Rng, most: Size) {
  budget = @spent() - 1 + rng.below(@held() + most + 2)
  if budget < @spent() + @held() {
    expect gathering.set_budget(budget) fails BudgetTooLow { spent, .. } and spent == @spent()
  } else {
    gathering.set_budget(budget)
    @budget = budget
    @kept = none
  }
}

fn Model.answer_one(edit self, edit gathering: Gathering<Int>, edit rng: Rng) {
  at = rng.choice(@having(:out)) else return
  source = @sources[at]
  match rng.below(8) {
    0 => {
      gathering.answer(source.name, :failed("{source.name} is down"))
      @statuses[at] = :failed
    }
    1 => {
      gathering.answer(source.name, :not_found)
      @statuses[at] = :not_found
    }
    else => {
      given = source.gives.filter(_ => rng.below(6) > 0) + some_fields(edit rng, 9, 0, 1)
      fields = Map.of(given, field => (field, rng.below(1000)))
      for field, value in fields {
        if source.gives.has(field) and not @values.has(field) { @values[field] = value }
      }

      gathering.answer(source.name, :found(fields))
      @statuses[at] = :found
    }
  }

  @kept = @kept_after_answer(at)
}

// The plan no longer has to be kept after an answer that lacks a field that's wanted, or a key of a
// lookup that's still to be made, or that frees money.
fn Model.kept_after_answer(self, at: Int) -> KeptPlan? {
  kept = try @kept
  source = @sources[at]
  lacking = source.gives.filter(field => not @values.has(field))
  keys = kept.rest.keys().flat_map(name => @sources[@at(name)].needs)
  if lacking.any(field => @wanted.has(field) or keys.has(field)) { return none }

  // Money that's freed changes nothing if the plan is known to be the cheapest for every field.
  frees_money = source.is_paid_per_match and source.cost > 0 and @statuses[at] != :found
  if frees_money and @budget is not none and not (@is_exact and kept.passed_over.is_empty()) {
    return none
  }

  KeptPlan { ..kept, has_lacked_a_field: kept.has_lacked_a_field or not lacking.is_empty() }
}

// Some lookups stay out while later rounds are taken. With `most_left`, the budget changes too.
pub fn Model.run(
  edit self,
  edit gathering: Gathering<Int>,
  edit rng: Rng,
  most_left: Size? = none,
) {
  loop {
    @check_state(gathering)
    @take_round(edit gathering)
    if @having(:out).is_empty() { break }
    for _ in 0..rng.below(4) {
      @check_state(gathering)
      @answer_one(edit gathering, edit rng)
      if most_left is some(most) and rng.below(6) == 0 {
        @change_budget(edit gathering, edit rng, most)
      }
    }
  }

  // With nothing left to ask, every wanted field is accounted for.
  outcome = gathering.finish()
  expect outcome.record.size + outcome.unreachable.size + outcome.over_budget.size == @wanted.size
}

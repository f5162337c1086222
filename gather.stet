// Plans which sources to ask, and in what order, to fill the fields of a record.
//
// Declare the sources once, in a Catalog, and start a Gathering for each record. The package makes
// no lookups itself: it hands them out in rounds, and the caller brings back the answers.

pub module

// These cover every module of the package. A loop over a growing set of fields counts down from
// the largest size, and its invariants say why the set stops growing. A tighter measure can be
// proved too, but not by the brief search that `stet add` reports to users.
must not panic
must terminate

import ./catalog as catalogs
import ./gaps { Ending }
import ./planning { Choice, Reached, Selection, unpaid }
import ./proofs/lists { has_no_repeats, keys_of_map, keys_of_set }
import ./reach

part proofs/gather

pub type Source = catalogs.Source
pub type Catalog = catalogs.Catalog
pub type CatalogError = catalogs.CatalogError
pub type Plan = planning.Plan
pub type Gap = gaps.Gap
pub type Cause = gaps.Cause
pub type OverBudget = planning.OverBudget

// The steps that one search for the cheapest plan may take before it settles for the best so far.
// Choosing within a budget may take as many again, for all of its fields and prices together.
pub const default_search_limit = 5_000_000

// A request to ask one source. It has a value for each key that the source needs, and no others.
pub data Lookup<V: Owned> { source: Text, keys: Map<Text, V> }

// What came of a lookup. An answer that's found may leave out some of the source's fields.
pub type Answer<V: Owned> = found(Map<Text, V>) | not_found | failed(Text)

pub type AnswerError = not_asked(Text) | already_answered(Text)

pub AnswerError is Shown {
  fn text(self) -> Text {
    match self {
      :not_asked(source) => "no lookup was requested from {source}"
      :already_answered(source) => "the lookup from {source} has already been answered"
    }
  }
}

// A budget can't be below what's already spent, together with what's held.
pub data BudgetTooLow { budget: Int, spent: Int }

pub BudgetTooLow is Shown {
  fn text(self) -> Text {
    if @budget < @spent {
      return "a budget of {@budget} is below the {@spent} already spent"
    }

    "a budget of {@budget} doesn't cover the {@spent} already spent and the lookups that are out"
  }
}

// Each wanted field is in exactly one of the first three, in the order that they were asked for.
pub data Outcome<V: Owned> {
  record: Map<Text, V>,
  unreachable: List<Gap>,
  over_budget: List<OverBudget> = [],
  spent: Int = 0,
  // This is false if a lookup was handed out from a plan that wasn't called the cheapest, or if
  // such a plan passes over the fields that are over budget.
  is_sure: Bool = true,
}

pub data Unfinished {
  // The wanted fields that aren't known yet, and could still be supplied within the budget.
  fields: List<Text>,
  // If there are none, the sources whose lookups hold money, in the order that they were declared.
  waiting_for: List<Text> = [],
}

pub Unfinished is Shown {
  fn text(self) -> Text {
    if @fields.is_empty() { return "still waiting for {@waiting_for.join(", ")}" }
    "still gathering {@fields.join(", ")}"
  }
}

// Whether the plan with no budget is followed in full, or just a selection of the fields is
// gathered, since that plan doesn't fit.
type Course = undecided | in_full | in_part(Selection)

fn Course.is_cheapest(self, whole: Choice) -> Bool {
  if self is :in_part(selection) { selection.choice.is_cheapest } else { whole.is_cheapest }
}

// The work of filling one record, whose values have type V.
pub type Gathering<V: Owned + Copy> {
  catalog: Catalog,
  wanted: List<Text>,
  search_limit: Size,
  values: Map<Text, V>,
  asked: Set<Text> = Set(),
  total_spent: Int = 0,
  // What's spent, and what's held for the lookups that are out and may still match. The rest of the
  // budget is what's left.
  committed: Int = 0,
  budget: Int? = none,
  // How each answered lookup ended. The rest of those asked are still out.
  endings: Map<Text, Ending> = Map(),
  // The sources of the plan with no budget, including those already asked. It's dropped when an
  // answer lacks a field that it relies on. It's kept while it doesn't fit, since a second search
  // might not find it again when the budget is raised.
  choice: Choice? = none,
  course: Course = :undecided,
  // Whether the latest lookups were handed out for just a selection of the fields.
  was_in_part: Bool = false,
  // Whether every lookup was handed out from a plan that was called the cheapest.
  were_cheapest: Bool = true,
}
  // Only a declared source whose keys are known has been asked, and only those have answered.
  claim every name in @asked {
    @catalog.sources.get(name) is some(source) and every key in source.needs { @values.has(key) }
  }
  claim every name, _ in @endings { @asked.has(name) }
  claim @total_spent == @asked.keys().sum(name => charge(@catalog, @endings, name))
  claim @committed == @total_spent + @asked.keys().sum(name => hold(@catalog, @endings, name))
  claim 0 <= @total_spent <= @committed and @can_afford(0)
  // The plan with no budget leads to every wanted field that can still be had, and is followed only
  // if it fits.
  claim if @choice is some(choice) { @is_whole(choice) }
  claim if @course is :in_full and @choice is some(choice) {
    @can_afford(unpaid(@catalog, choice.sources, @asked))
  }
  claim if @course is :in_part(selection) { @can_follow(selection) }
  // A lookup is never forgotten, a value is never replaced, and the request never changes.
  claim every pub method {
    @asked.has_all(old @asked)
      and (every field, value in old @values { identical(@values.get(field), some(value)) })
      and @wanted == old @wanted
      and identical(@catalog, old @catalog)
  }

// Starts on the wanted fields, from the values that the caller already has.
pub fn Gathering.new(
  take catalog: Catalog,
  wanted: [Text],
  take known: Map<Text, V>,
  search_limit: Size = default_search_limit,
) -> Gathering<V> {
  claim every field: Text { result.wanted.has(field) == wanted.has(field) }
  claim identical(result.values, old known) and identical(result.catalog, old catalog)
  claim result.asked.is_empty() and result.endings.is_empty() and result.budget is none
  claim result.were_cheapest

  Gathering { catalog, wanted: Set.of(wanted).into_list(), search_limit, values: known }
}

// Sets the most that the whole gathering may spend, and has the fields chosen again from the first.
pub fn Gathering.set_budget(edit self, budget: Int) fails BudgetTooLow {
  claim succeeds == (budget >= old @committed)
  claim if fails { identical(self, old self) }
  claim if succeeds {
    identical(self, Gathering { ..old self, budget, course: :undecided })
  }

  if budget < @committed { fail BudgetTooLow { budget, spent: @total_spent } }
  @budget = budget
  @course = :undecided
}

// Returns what has been charged so far. A lookup is charged for when it's handed out, or if its
// source is paid per match, when it's answered as found.
pub fn Gathering.spent(self) -> Int {
  claim result == @asked.keys().sum(name => charge(@catalog, @endings, name))

  @total_spent
}

// Returns what the lookups that are out will still be charged if they all match. A budget keeps
// that much back for them.
pub fn Gathering.held(self) -> Int {
  claim result == @asked.keys().sum(name => hold(@catalog, @endings, name))

  left_of(@committed, @total_spent)
}

// Returns the lookups that are still to be requested, if every source from now on answers in full.
pub fn Gathering.plan(self) -> Plan {
  claim if @is_decided() { result.is_cheapest == @keeps_the_cheapest() }

  expected = @expected()
  (choice, course) = @decide(expected)
  :in_part(selection) = course else return planning.schedule(@catalog, choice, expected, @asked)

  reachable = @reachable()
  Plan {
    ..planning.schedule(@catalog, selection.choice, expected, @asked),
    passed_over: @missing()
      .filter(field => reachable.has(field) and not selection.taken.has(field)),
  }
}

fn Gathering.missing(self) -> List<Text> { @wanted.filter(field => not @values.has(field)) }

// Whether the plan and the course that were last decided on still stand.
fn Gathering.is_decided(self) -> Bool {
  @choice is not none and match @course {
    :undecided => false
    :in_full => true
    :in_part(selection) => not @has_used_up(selection)
  }
}

// Once the fields that were taken have all come, another selection has to price the rest.
fn Gathering.has_used_up(self, selection: Selection) -> Bool {
  not selection.taken.is_empty() and selection.taken.all(field => @values.has(field))
}

// Returns the plan with no budget and the course to follow, and searches only for what's out of
// date.
fn Gathering.decide(self, expected: Set<Text>) -> (Choice, Course) {
  proved require @is_expected(expected)
  claim @is_whole(result.0) and match result.1 {
    :undecided => false
    :in_full => @can_afford(unpaid(@catalog, result.0.sources, @asked))
    :in_part(selection) => @can_follow(selection) and not @has_used_up(selection)
  }

  claim if @is_decided() {
    identical(some(result.0), @choice) and identical(result.1, @course)
  }

  if @is_decided() and @choice is some(choice) { return (choice, @course) }

  whole = if @choice is some(kept) and @can_take_up(kept, expected) {
    kept
  } else {
    @choose(expected)
  }

  budget = @budget else return (whole, :in_full)
  left = left_of(budget, @committed)
  if whole.cost_left(@catalog, @asked) <= left { return (whole, :in_full) }
  if @course is :in_part(selection) and not @has_used_up(selection) { return (whole, @course) }
  (whole, :in_part(@select(expected, whole, left)))
}

// A selection may have bought just the bargains of a plan that isn't the cheapest, and left a rest
// that costs more than its fields do separately.
fn Gathering.can_take_up(self, kept: Choice, expected: Set<Text>) -> Bool {
  proved require @catalog.has_each_once(kept.sources)

  if kept.was_departed_from(@asked) { return false }
  if kept.is_cheapest or not @was_in_part { return true }
  kept.cost_left(@catalog, @asked) <= planning.separate_cost(@catalog, @wanted, expected, @asked)
}

// The fields that are known or on their way. A plan counts on the lookups that are out, so that no
// field is paid for twice.
fn Gathering.expected(self) -> Set<Text> {
  claim @is_expected(result)

  proof keys_of_map(@values)
  var expected = Set.of(@values.keys())
  for name in @asked {
    invariant every field, _ in @values { expected.has(field) }
    invariant every each in @asked {
      every field: Text {
        if @is_bringing(each, field) { _rest.has(each) or expected.has(field) }
      }
    }

    invariant every field in expected {
      @values.has(field) or any each in @asked { @is_bringing(each, field) }
    }

    if not @endings.has(name) { expected.extend(@catalog.source(name).gives) }
  }

  expected
}

fn Gathering.choose(self, expected: Set<Text>) -> Choice {
  proved require @is_expected(expected)
  claim @is_whole(result)

  choice = planning.choose(@catalog, @wanted, expected, @asked, @search_limit)
  proof counting_on_is_safe(self, expected, choice.sources)
  choice
}

fn Gathering.select(self, expected: Set<Text>, whole: Choice, left: Int) -> Selection {
  proved require @is_expected(expected) and @budget is some(budget) and left == budget - @committed
  claim @can_follow(result) and not @has_used_up(result)

  selection = planning.select(@catalog, @missing(), expected, @asked, whole, left, @search_limit)
  proof counting_on_is_safe(self, expected, selection.choice.sources)
  selection
}

// Hands out the planned lookups whose keys are known, or returns none if there aren't any. They can
// be made at the same time, and this can be called again before they've all been answered.
pub fn Gathering.next_round(edit self) -> List<Lookup<V>>? {
  // No lookup is requested before its keys are known.
  claim if result is some(round) {
    every lookup in round { has_its_keys(@catalog, @values, lookup) }
  }

  // No source is asked again, in this round or a later one.
  claim if result is some(round) {
    every at, lookup in round {
      not (old @asked).has(lookup.source)
        and @asked.has(lookup.source)
        and every earlier in round[..at] { earlier.source != lookup.source }
    }
  }

  // The rounds go on until the record can be finished: there's none only if it can be now, or an
  // answer is still to come.
  claim if result is none {
    @can_finish() or any source: Text { @is_out(source) }
  }

  claim if result is some(round) {
    round.size > 0 and @asked.size == old @asked.size + round.size
  }

  // Nothing is marked as asked without being handed out.
  claim every source in @asked {
    (old @asked).has(source)
      or (result is some(round) and any lookup in round { lookup.source == source })
  }

  // All that's handed out counts against the budget, and is spent unless it's paid per match.
  claim @committed == old @committed + (result else []).sum(lookup => @catalog.price(lookup.source))
  claim @total_spent
    == old @total_spent + (result else []).sum(lookup => @catalog.price_to_ask(lookup.source))

  claim identical(@values, old @values) and identical(@endings, old @endings)
  claim @budget == old @budget
  claim @is_decided()
  claim @were_cheapest == (old @were_cheapest and (result is none or @keeps_the_cheapest()))

  if not @is_decided() {
    (choice, course) = @decide(@expected())
    @choice = choice
    @course = course
  }

  spec before = self
  var lookups = List<Lookup<V>>()
  planned = if @course is :in_part(selection) {
    selection.choice.sources
  } else {
    @choice?.sources else []
  }

  for at, name in planned {
    invariant every each in planned[..at] {
      @asked.has(each) or any key in @catalog.sources[each].needs { not @values.has(key) }
    }

    invariant @total_spent == @asked.keys().sum(each => charge(@catalog, @endings, each))
    invariant @committed == @total_spent + @asked.keys().sum(each => hold(@catalog, @endings, each))
    invariant @committed == before.committed + lookups.sum(lookup => @catalog.price(lookup.source))
    invariant @total_spent
      == before.total_spent + lookups.sum(lookup => @catalog.price_to_ask(lookup.source))
    invariant 0 <= @total_spent <= @committed and @committed >= before.committed
    invariant @committed + unpaid(@catalog, planned, @asked)
      == before.committed + unpaid(@catalog, planned, before.asked)

    if @asked.has(name) { continue }
    source = @catalog.source(name)
    if not source.needs.all(key => @values.has(key)) { continue }
    spec earlier = @asked
    @asked.add(name)
    proof asking_pays(@catalog, planned, earlier, @asked, name)
    proof totals_fit(@catalog, @endings, @asked.keys())
    add_cost(edit @committed, source.cost)
    if not source.is_paid_per_match { add_cost(edit @total_spent, source.cost) }
    lookups.push(Lookup { source: name, keys: pick(@values, source.needs) })
  }

  proof asking_keeps_coming(before, @asked, planned)
  proof asking_keeps_coming(before, @asked, before.choice?.sources else [])
  proof nothing_more_is_coming(before, planned)
  proof only_lookups_out_hold(@catalog, @endings, @asked)
  prove unpaid(@catalog, planned, @asked) >= 0
  if lookups.is_empty() { return none }
  @was_in_part = @course is :in_part(_)
  if @choice is some(choice) and not @course.is_cheapest(choice) { @were_cheapest = false }
  lookups
}

// Records what came of a lookup. It ignores fields that the source wasn't declared to give, and
// those that already have a value.
pub fn Gathering.answer(edit self, source: Str, take answer: Answer<V>) fails AnswerError {
  claim succeeds == ((old @asked).has(source) and not (old @endings).has(source))
  claim if fails { identical(self, old self) }
  claim if succeeds {
    every name: Text {
      @endings.has(name) == ((old @endings).has(name) or name == source)
    }
  }

  // The lookup is remembered as having ended the way that it did, and no other is touched.
  claim if succeeds {
    @endings.get(source) is some(ending) and is_ending_of(ending, old answer)
  }

  claim every name, ending in old @endings { @endings.get(name) == ending }
  claim identical(@asked, old @asked) and @budget == old @budget
  claim @were_cheapest == old @were_cheapest

  // An answer is charged for only if it's a match, and its source is paid per match.
  claim @total_spent
    == old @total_spent
      + if succeeds and @catalog.pays_per_match(source) and old answer is :found(_) {
        @catalog.price(source)
      } else {
        0
      }

  // The only new values are this answer's, for fields that its source gives.
  claim if succeeds {
    every field: Text {
      if old answer is :found(fields)
          and @catalog.sources[source].gives.has(field)
          and not (old @values).has(field) {
        identical(@values.get(field), fields.get(field))
      } else {
        identical(@values.get(field), (old @values).get(field))
      }
    }
  }

  // A field that's unreachable stays so.
  claim every field: Text { @is_lost(field) or not (old self).is_lost(field) }

  spec before = self
  if not @asked.has(source) { fail :not_asked(source) }
  if @endings.has(source) { fail :already_answered(source) }

  declared = @catalog.source(source)
  proof holds_cover(@catalog, @endings, @asked.keys(), source)
  if declared.is_paid_per_match {
    if answer is :found(_) {
      add_cost(edit @total_spent, declared.cost)
    } else if declared.cost > 0 {
      // What was held is free again, so a field that was passed over may now fit.
      @committed = left_of(@committed, declared.cost)
      if @course is :in_part(_) { @course = :undecided }
    }
  }

  promised = declared.gives
  @endings[source] = match take answer {
    :found(fields) => {
      add_new(edit @values, fields, promised)
      :found
    }
    :not_found => :not_found
    :failed(reason) => :failed(reason)
  }

  lacking = promised.filter(field => not @values.has(field))
  proof answering_settles(@catalog, before.endings, @endings, @asked.keys(), source)
  proof lost_stays_lost(before, source, @values, @endings)
  proof answering_keeps_plans(before, source, @values, @endings, lacking)
  if @choice is some(choice) and choice.relies_on_any(lacking) { @choice = none }
  if @course is :in_part(selection) and selection.relies_on_any(lacking) { @course = :undecided }
}

// Returns the wanted fields that are known so far, in the order that they were asked for.
pub fn Gathering.record(self) -> Map<Text, V> {
  claim is_part_of(result, @values, @wanted)

  pick(@values, @wanted)
}

// Explains each wanted field that no remaining chain of sources could supply. A lookup that's still
// out counts as one that may succeed, so a field that's listed here stays unreachable.
pub fn Gathering.unreachable(self) -> List<Gap> {
  claim every field: Text {
    result.any(gap => gap.field == field) == (@wanted.has(field) and @is_lost(field))
  }

  claim every gap in result { @is_truly_explained(gap) }

  reachable = @reachable()
  lost = @wanted.filter(field => not reachable.has(field))
  lost.map(field => @explain(field, reachable))
}

fn Gathering.reachable(self) -> Set<Text> {
  claim every field: Text { result.has(field) != @is_lost(field) }
  claim every name, source in @catalog.sources.value {
    @endings.has(name) or reach.is_exhausted(source, result.keys())
  }

  proof keys_of_map(@values)
  proof keys_of_map(@endings)
  reach.reachable(@catalog, Set.of(@values.keys()), Set.of(@endings.keys()))
}

fn Gathering.explain(self, field: Str, reachable: Set<Text>) -> Gap {
  proved require every each: Text { reachable.has(each) != @is_lost(each) }
  proved require not reachable.has(field) and every name, source in @catalog.sources.value {
    @endings.has(name) or reach.is_exhausted(source, reachable.keys())
  }

  claim result.field == field and @is_truly_explained(result)

  gaps.explain(@catalog, @endings, reachable, field)
}

// Returns the finished record. It fails while a wanted field isn't known, unreachable or over
// budget, and while any money is held.
pub fn Gathering.finish(self) -> Outcome<V> fails Unfinished {
  // After a setback or a new budget, it may take a new choice to learn that nothing more fits.
  claim if @budget is none or @is_decided() { succeeds == @can_finish() }
  claim succeeds or not @can_finish()
  claim if succeeds { result.spent == @total_spent and @held() == 0 }
  claim if succeeds { is_part_of(result.record, @values, @wanted) }
  claim if succeeds {
    every gap in result.unreachable { not @could_supply(gap.field) and @is_truly_explained(gap) }
  }

  // A wanted field that isn't in the record is unreachable if it's lost, and otherwise over budget.
  claim if succeeds {
    every field: Text {
      result.unreachable.any(gap => gap.field == field) == (@wanted.has(field) and @is_lost(field))
        and result.over_budget.any(quote => quote.field == field) == @is_open(field)
    }
  }

  claim if succeeds {
    every quote in result.over_budget { not @can_afford(quote.price) }
  }

  claim if succeeds and result.is_sure { @were_cheapest }
  claim if succeeds and @is_decided() {
    result.is_sure == (@were_cheapest and (result.over_budget.is_empty() or @keeps_the_cheapest()))
  }

  unreachable = @unreachable()
  lost = Set.of(unreachable.map(gap => gap.field))
  (over_budget, is_exact) = @price_all(@missing().filter(field => not lost.has(field)))
  if @held() > 0 { fail Unfinished { fields: [], waiting_for: @holders() } }
  is_sure = @were_cheapest and is_exact
  Outcome { record: @record(), unreachable, over_budget, spent: @total_spent, is_sure }
}

fn Gathering.holders(self) -> List<Text> {
  @catalog.sources.keys().filter(name => {
    source = @catalog.source(name)
    source.is_paid_per_match and source.cost > 0 and @asked.has(name) and not @endings.has(name)
  })
}

// Prices the missing fields that can be reached, or fails with those of them that are taken. It
// also returns whether it's certain that none would fit.
fn Gathering.price_all(self, fields: [Text]) -> (List<OverBudget>, Bool) fails Unfinished {
  proved require every field: Text { fields.has(field) == @is_open(field) }
  claim if @budget is none or @is_decided() { succeeds == @has_all_taken() }
  claim succeeds or not @has_all_taken()
  claim if succeeds {
    (every field in fields { result.0.any(quote => quote.field == field) })
      and every quote in result.0 { fields.has(quote.field) and not @can_afford(quote.price) }
  }

  claim if succeeds and @is_decided() { result.1 == (result.0.is_empty() or @keeps_the_cheapest()) }

  if fields.is_empty() { return ([], true) }
  if @budget is none { fail Unfinished { fields } }

  (_, course) = @decide(@expected())
  :in_part(selection) = course else fail Unfinished { fields }
  if not selection.taken.is_empty() {
    fail Unfinished { fields: fields.filter(field => selection.taken.has(field)) }
  }

  (fields.filter_map(field => selection.prices.get(field)), selection.choice.is_cheapest)
}

// Generic code has to do its arithmetic by these two, for the reason given at `Catalog.source`.
fn add_cost(edit total: Int, cost: Int) {
  proved require cost >= 0 and total + cost <= Int.max_value()

  total += cost
}

fn left_of(budget: Int, spent: Int) -> Int {
  proved require 0 <= spent <= budget

  budget - spent
}

fn add_new<V: Owned + Copy>(
  edit values: Map<Text, V>,
  take fields: Map<Text, V>,
  promised: [Text],
) {
  claim every field: Text {
    if promised.has(field) and not (old values).has(field) {
      identical(values.get(field), (old fields).get(field))
    } else {
      identical(values.get(field), (old values).get(field))
    }
  }

  for (field, value) in fields.into_list() {
    if promised.has(field) and not values.has(field) { values[field] = value }
  }
}

fn pick<V: Owned + Copy>(values: Map<Text, V>, fields: [Text]) -> Map<Text, V> {
  claim is_part_of(result, values, fields)

  var picked = Map<Text, V>()
  for field in fields {
    if values.get(field) is some(value) { picked[field] = value }
  }

  picked
}

// The claims above are written in these terms.

internal spec fn Gathering.has_asked(self, source: Str) -> Bool { @asked.has(source) }

internal spec fn Gathering.wants(self, field: Str) -> Bool { @wanted.has(field) }

internal spec fn Gathering.is_out(self, source: Str) -> Bool {
  @asked.has(source) and not @endings.has(source)
}

internal spec fn Gathering.unasked_count(self) -> Int {
  claim result >= 0 by {
    pigeonhole(@asked.keys(), name => name, @catalog.sources.keys())
  }

  @catalog.sources.size - @asked.size
}

internal spec fn Gathering.is_under(self, catalog: Catalog, budget: Int?) -> Bool {
  identical(@catalog, catalog) and @budget == budget
}

internal spec fn Gathering.has_followed_only_the_cheapest(self) -> Bool { @were_cheapest }

// Whether the plan that was last decided on is called the cheapest.
spec fn Gathering.keeps_the_cheapest(self) -> Bool {
  @choice is some(whole) and @course.is_cheapest(whole)
}

spec fn Gathering.can_afford(self, cost: Int) -> Bool {
  if @budget is some(budget) { @committed + cost <= budget }
}

// What a source that's been asked has charged so far.
spec fn charge(catalog: Catalog, endings: Map<Text, Ending>, name: Text) -> Int {
  is_due = not catalog.pays_per_match(name) or endings.get(name) is some(:found)
  if is_due { catalog.price(name) } else { 0 }
}

// What it may still charge.
spec fn hold(catalog: Catalog, endings: Map<Text, Ending>, name: Text) -> Int {
  if catalog.pays_per_match(name) and not endings.has(name) { catalog.price(name) } else { 0 }
}

internal spec fn Gathering.can_finish(self) -> Bool {
  @has_all_taken() and @committed == @total_spent
}

// Whether every wanted field is known or unreachable, or else none of the others was taken.
spec fn Gathering.has_all_taken(self) -> Bool {
  (every field in @wanted { not @is_open(field) })
    or (@choice is not none and @course is :in_part(selection) and selection.taken.is_empty())
}

spec fn Gathering.is_open(self, field: Str) -> Bool {
  @wanted.has(field) and not @values.has(field) and @could_supply(field)
}

spec fn Gathering.is_lost(self, field: Str) -> Bool {
  not @values.has(field) and not @could_supply(field)
}

// Whether some chain of sources, none of which has answered yet, leads from the known fields to
// this one.
spec fn Gathering.could_supply(self, field: Str) -> Bool {
  reach.could_supply(@catalog, @values.keys(), @endings.keys(), field)
}

// Whether a gap has a cause, and its causes blame only what happened and fields that are lost.
spec fn Gathering.is_truly_explained(self, gap: Gap) -> Bool {
  gap.causes.size > 0 and every cause in gap.causes {
    cause.is_true(@catalog, @endings) and every field in cause.missing() { @is_lost(field) }
  }
}

spec fn is_ending_of<V: Owned>(ending: Ending, answer: Answer<V>) -> Bool {
  match answer {
    :found(_) => ending is :found
    :not_found => ending is :not_found
    :failed(reason) => ending is :failed(given) and given == reason
  }
}

// Whether a lookup carries the known value of every key that its source needs, and nothing else.
spec fn has_its_keys<V: Owned>(catalog: Catalog, values: Map<Text, V>, lookup: Lookup<V>) -> Bool {
  catalog.sources.get(lookup.source) is some(source)
    and is_part_of(lookup.keys, values, source.needs)
    and every key in source.needs { lookup.keys.has(key) }
}

// Whether `part` has just those entries of `whole` that are for one of these fields.
spec fn is_part_of<V: Owned>(part: Map<Text, V>, whole: Map<Text, V>, fields: [Text]) -> Bool {
  every field: Text {
    if fields.has(field) {
      identical(part.get(field), whole.get(field))
    } else {
      not part.has(field)
    }
  }
}

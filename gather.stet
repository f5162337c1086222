// Plans which sources to ask, and in what order, to fill the fields of a record.
//
// Declare the sources once, in a Catalog, and start a Gathering for each record. The package makes
// no lookups itself: it hands them out in rounds, and the caller brings back the answers.

pub module

// These cover every module of the package. A loop over a growing set of fields counts down from
// the largest size, and its invariants say why the set stops growing. A tighter measure can be
// proved too, but not by the brief search that `stet add` reports to users.
must not panic
must terminate

import ./catalog as catalogs
import ./gaps { Ending }
import ./planning { Choice, Reached, Selection, cost_of_rest }
import ./proofs/lists { has_no_repeats, keys_of_map, keys_of_set }
import ./reach

part course, proofs/gather

pub type Source = catalogs.Source
pub type Catalog = catalogs.Catalog
pub type CatalogError = catalogs.CatalogError
pub type Plan = planning.Plan
pub type Gap = gaps.Gap
pub type Cause = gaps.Cause
pub type OverBudget = planning.OverBudget

// The steps that one search for the cheapest plan may take before it settles for the best so far.
// Choosing within a budget may take as many again, for all of its fields and prices together.
pub const default_search_limit = 5_000_000

// A request to ask one source. It has a value for each key that the source needs, and no others.
pub data Lookup<V: Owned> { source: Text, keys: Map<Text, V> }

// What came of a lookup. An answer that's found may leave out some of the source's fields.
pub type Answer<V: Owned> = found(Map<Text, V>) | not_found | failed(Text)

pub type AnswerError = not_asked(Text) | already_answered(Text)

pub AnswerError is Shown {
  fn text(self) -> Text {
    match self {
      :not_asked(source) => "no lookup was requested from {source}"
      :already_answered(source) => "the lookup from {source} has already been answered"
    }
  }
}

// A budget can't be below what's already spent, together with what's held.
pub data BudgetTooLow { budget: Int, spent: Int }

pub BudgetTooLow is Shown {
  fn text(self) -> Text {
    if @budget < @spent {
      return "a budget of {@budget} is below the {@spent} already spent"
    }

    "a budget of {@budget} doesn't cover the {@spent} already spent and the lookups that are out"
  }
}

// Each wanted field is in exactly one of the first three, in the order that they were asked for.
pub data Outcome<V: Owned> {
  record: Map<Text, V>,
  unreachable: List<Gap>,
  over_budget: List<OverBudget> = [],
  spent: Int = 0,
  // This is false if a lookup was handed out from a plan that wasn't called the cheapest, or if
  // such a plan passes over the fields that are over budget.
  is_sure: Bool = true,
}

pub data Unfinished {
  // The wanted fields that aren't known yet, and could still be supplied within the budget.
  fields: List<Text>,
  // If there are none, the sources whose lookups hold money, in the order that they were declared.
  waiting_for: List<Text> = [],
}

pub Unfinished is Shown {
  fn text(self) -> Text {
    if @fields.is_empty() { return "still waiting for {@waiting_for.join(", ")}" }
    "still gathering {@fields.join(", ")}"
  }
}

// The work of filling one record, whose values have type V.
pub type Gathering<V: Owned + Copy> {
  catalog: Catalog,
  wanted: List<Text>,
  search_limit: Size,
  values: Map<Text, V>,
  asked: Set<Text> = Set(),
  total_spent: Int = 0,
  // What's spent, and what's held for the lookups that are out and may still match. The rest of the
  // budget is what's left.
  committed: Int = 0,
  budget: Int? = none,
  // How each answered lookup ended. The rest of those asked are still out.
  endings: Map<Text, Ending> = Map(),
  plans: Plans = Plans {},
  // Whether every lookup was handed out from a plan that was called the cheapest.
  were_cheapest: Bool = true,
}
  // Only a declared source whose keys are known has been asked, and only those have answered.
  claim every name in @asked {
    @catalog.sources.get(name) is some(source) and every key in source.needs { @values.has(key) }
  }
  claim every name, _ in @endings { @asked.has(name) }
  claim @total_spent == @asked.keys().sum(name => charge(@catalog, @endings, name))
  claim @committed == @total_spent + @asked.keys().sum(name => hold(@catalog, @endings, name))
  claim 0 <= @total_spent <= @committed and @can_afford(0)
  // The plan with no budget leads to every wanted field that can still be had, and is followed only
  // if it fits.
  claim if @plans.unbudgeted is some(unbudgeted) { @leads_to_all(unbudgeted.choice.value) }
  claim if @is_decided() and @plans.selection is none and @plans.unbudgeted is some(unbudgeted) {
    @can_afford(cost_of_rest(@catalog, unbudgeted.choice.sources, @asked))
  }
  claim if @plans.selection is some(selection) { @can_follow(selection.value) }
  // A lookup is never forgotten, a value is never replaced, and the request never changes.
  claim every pub method {
    @asked.has_all(old @asked)
      and (every field, value in old @values { identical(@values.get(field), some(value)) })
      and @wanted == old @wanted
      and identical(@catalog, old @catalog)
  }

// Starts on the wanted fields, from the values that the caller already has.
pub fn Gathering.new(
  take catalog: Catalog,
  wanted: [Text],
  take known: Map<Text, V>,
  search_limit: Size = default_search_limit,
) -> Gathering<V> {
  claim every field: Text { result.wanted.has(field) == wanted.has(field) }
  claim identical(result.values, old known) and identical(result.catalog, old catalog)
  claim result.asked.is_empty() and result.endings.is_empty() and result.budget is none
  claim result.were_cheapest

  Gathering { catalog, wanted: Set.of(wanted).into_list(), search_limit, values: known }
}

// Sets the most that the whole gathering may spend, and has the fields chosen again from the first.
pub fn Gathering.set_budget(edit self, budget: Int) fails BudgetTooLow {
  claim succeeds == (budget >= old @committed)
  claim if fails { identical(self, old self) }
  claim if succeeds {
    identical(self, Gathering {
      ..old self,
      budget,
      plans: Plans { unbudgeted: old @plans.unbudgeted },
    })
  }

  if budget < @committed { fail BudgetTooLow { budget, spent: @total_spent } }
  @budget = budget
  @plans.note_budget()
}

// Returns what has been charged so far. A lookup is charged for when it's handed out, or if its
// source is paid per match, when it's answered as found.
pub fn Gathering.spent(self) -> Int {
  claim result == @asked.keys().sum(name => charge(@catalog, @endings, name))

  @total_spent
}

// Returns what the lookups that are out will still be charged if they all match. A budget keeps
// that much back for them.
pub fn Gathering.held(self) -> Int {
  claim result == @asked.keys().sum(name => hold(@catalog, @endings, name))

  subtract(@committed, @total_spent)
}

// Returns the lookups that are still to be requested, if every source from now on answers in full.
pub fn Gathering.plan(self) -> Plan {
  claim if @is_decided() { result.is_cheapest == @keeps_the_cheapest() }

  expected = @expected()
  course = @course_in_force() else @decide(expected)
  plan = planning.schedule(@catalog, course.followed(), expected, @asked)
  selection = course.selection else return plan

  reachable = @reachable()
  passed_over = @missing().filter(field => reachable.has(field) and not selection.taken.has(field))
  Plan { ..plan, passed_over }
}

fn Gathering.missing(self) -> List<Text> { @wanted.filter(field => not @values.has(field)) }

// The fields that are known or on their way. A plan counts on the lookups that are out, so that no
// field is paid for twice.
fn Gathering.expected(self) -> Set<Text> {
  claim @is_expected(result)

  proof keys_of_map(@values)
  var expected = Set.of(@values.keys())
  for name in @asked {
    invariant every field, _ in @values { expected.has(field) }
    invariant every each in @asked {
      every field: Text {
        if @is_bringing(each, field) { _rest.has(each) or expected.has(field) }
      }
    }

    invariant every field in expected {
      @values.has(field) or any each in @asked { @is_bringing(each, field) }
    }

    if not @endings.has(name) { expected.extend(@catalog.source(name).gives) }
  }

  expected
}

// Hands out the planned lookups whose keys are known, or returns none if there aren't any. They can
// be made at the same time, and this can be called again before they've all been answered.
pub fn Gathering.next_round(edit self) -> List<Lookup<V>>? {
  // No lookup is requested before its keys are known.
  claim if result is some(round) {
    every lookup in round { has_its_keys(@catalog, @values, lookup) }
  }

  // No source is asked again, in this round or a later one.
  claim if result is some(round) {
    every at, lookup in round {
      not (old @asked).has(lookup.source)
        and @asked.has(lookup.source)
        and every earlier in round[..at] { earlier.source != lookup.source }
    }
  }

  // The rounds go on until the record can be finished: there's none only if it can be now, or an
  // answer is still to come.
  claim if result is none {
    @can_finish() or any source: Text { @is_out(source) }
  }

  claim if result is some(round) {
    round.size > 0 and @asked.size == old @asked.size + round.size
  }

  // Nothing is marked as asked without being handed out.
  claim every source in @asked {
    (old @asked).has(source)
      or (result is some(round) and any lookup in round { lookup.source == source })
  }

  // All that's handed out counts against the budget, and is spent unless it's paid per match.
  claim @committed == old @committed + (result else []).sum(lookup => @catalog.cost(lookup.source))
  claim @total_spent
    == old @total_spent + (result else []).sum(lookup => @catalog.cost_to_ask(lookup.source))

  claim identical(@values, old @values) and identical(@endings, old @endings)
  claim @budget == old @budget
  claim @is_decided()
  claim @were_cheapest == (old @were_cheapest and (result is none or @keeps_the_cheapest()))

  course = @course_in_force() else @decide(@expected())
  planned = course.followed().sources
  spec before = self
  var lookups = List<Lookup<V>>()
  for at, name in planned {
    invariant every each in planned[..at] {
      @asked.has(each) or any key in @catalog.sources[each].needs { not @values.has(key) }
    }

    invariant @total_spent == @asked.keys().sum(each => charge(@catalog, @endings, each))
    invariant @committed == @total_spent + @asked.keys().sum(each => hold(@catalog, @endings, each))
    invariant @committed == before.committed + lookups.sum(lookup => @catalog.cost(lookup.source))
    invariant @total_spent
      == before.total_spent + lookups.sum(lookup => @catalog.cost_to_ask(lookup.source))
    invariant 0 <= @total_spent <= @committed and @committed >= before.committed
    invariant @committed + cost_of_rest(@catalog, planned, @asked)
      == before.committed + cost_of_rest(@catalog, planned, before.asked)

    if @asked.has(name) { continue }
    source = @catalog.source(name)
    if not source.needs.all(key => @values.has(key)) { continue }
    spec earlier = @asked
    @asked.add(name)
    proof asking_pays(@catalog, planned, earlier, @asked, name)
    proof totals_fit(@catalog, @endings, @asked.keys())
    add_cost(edit @committed, source.cost)
    if not source.is_paid_per_match { add_cost(edit @total_spent, source.cost) }
    lookups.push(Lookup { source: name, keys: pick(@values, source.needs) })
  }

  proof asking_keeps_coming(before, @asked, planned)
  proof asking_keeps_coming(before, @asked, course.unbudgeted.choice.sources)
  proof nothing_more_is_coming(before, planned)
  proof only_lookups_out_hold(@catalog, @endings, @asked)
  prove cost_of_rest(@catalog, planned, @asked) >= 0
  if not lookups.is_empty() and not course.followed().is_cheapest { @were_cheapest = false }
  @plans = course.after_round(@asked.size)
  if lookups.is_empty() { return none }
  lookups
}

// Records what came of a lookup. It ignores fields that the source wasn't declared to give, and
// those that already have a value.
pub fn Gathering.answer(edit self, source: Str, take answer: Answer<V>) fails AnswerError {
  claim succeeds == ((old @asked).has(source) and not (old @endings).has(source))
  claim if fails { identical(self, old self) }
  claim if succeeds {
    every name: Text {
      @endings.has(name) == ((old @endings).has(name) or name == source)
    }
  }

  // The lookup is remembered as having ended the way that it did, and no other is touched.
  claim if succeeds {
    @endings.get(source) is some(ending) and is_ending_of(ending, old answer)
  }

  claim every name, ending in old @endings { @endings.get(name) == ending }
  claim identical(@asked, old @asked) and @budget == old @budget
  claim @were_cheapest == old @were_cheapest

  // An answer is charged for only if it's a match, and its source is paid per match.
  claim @total_spent
    == old @total_spent
      + if succeeds and @catalog.pays_per_match(source) and old answer is :found(_) {
        @catalog.cost(source)
      } else {
        0
      }

  // The only new values are this answer's, for fields that its source gives.
  claim if succeeds {
    every field: Text {
      if old answer is :found(fields)
          and @catalog.sources[source].gives.has(field)
          and not (old @values).has(field) {
        identical(@values.get(field), fields.get(field))
      } else {
        identical(@values.get(field), (old @values).get(field))
      }
    }
  }

  // A field that's unreachable stays so.
  claim every field: Text { @is_lost(field) or not (old self).is_lost(field) }

  spec before = self
  if not @asked.has(source) { fail :not_asked(source) }
  if @endings.has(source) { fail :already_answered(source) }

  declared = @catalog.source(source)
  proof holds_cover(@catalog, @endings, @asked.keys(), source)
  is_match = answer is :found(_)
  frees_money = declared.is_paid_per_match and not is_match and declared.cost > 0
  if declared.is_paid_per_match and is_match { add_cost(edit @total_spent, declared.cost) }
  if frees_money { @committed = subtract(@committed, declared.cost) }

  promised = declared.gives
  @endings[source] = match take answer {
    :found(fields) => {
      add_new(edit @values, fields, promised)
      :found
    }
    :not_found => :not_found
    :failed(reason) => :failed(reason)
  }

  lacking = promised.filter(field => not @values.has(field))
  proof answering_settles(@catalog, before.endings, @endings, @asked.keys(), source)
  proof lost_stays_lost(before, source, @values, @endings)
  proof answering_keeps_plans(before, source, @values, @endings, lacking)
  @plans.note_answer(lacking, frees_money)
}

// Returns the wanted fields that are known so far, in the order that they were asked for.
pub fn Gathering.record(self) -> Map<Text, V> {
  claim is_part_of(result, @values, @wanted)

  pick(@values, @wanted)
}

// Explains each wanted field that no remaining chain of sources could supply. A lookup that's still
// out counts as one that may succeed, so a field that's listed here stays unreachable.
pub fn Gathering.unreachable(self) -> List<Gap> {
  claim every field: Text {
    result.any(gap => gap.field == field) == (@wanted.has(field) and @is_lost(field))
  }

  claim every gap in result { @is_truly_explained(gap) }

  reachable = @reachable()
  lost = @wanted.filter(field => not reachable.has(field))
  lost.map(field => @explain(field, reachable))
}

fn Gathering.reachable(self) -> Set<Text> {
  claim every field: Text { result.has(field) != @is_lost(field) }
  claim every name, source in @catalog.sources.value {
    @endings.has(name) or reach.is_exhausted(source, result.keys())
  }

  proof keys_of_map(@values)
  proof keys_of_map(@endings)
  reach.reachable(@catalog, Set.of(@values.keys()), Set.of(@endings.keys()))
}

fn Gathering.explain(self, field: Str, reachable: Set<Text>) -> Gap {
  proved require every each: Text { reachable.has(each) != @is_lost(each) }
  proved require not reachable.has(field) and every name, source in @catalog.sources.value {
    @endings.has(name) or reach.is_exhausted(source, reachable.keys())
  }

  claim result.field == field and @is_truly_explained(result)

  gaps.explain(@catalog, @endings, reachable, field)
}

// Returns the finished record. It fails while a wanted field isn't known, unreachable or over
// budget, and while any money is held.
pub fn Gathering.finish(self) -> Outcome<V> fails Unfinished {
  // After a setback or a new budget, it may take a new choice to learn that nothing more fits.
  claim if @budget is none or @is_decided() { succeeds == @can_finish() }
  claim succeeds or not @can_finish()
  claim if succeeds { result.spent == @total_spent and @held() == 0 }
  claim if succeeds { is_part_of(result.record, @values, @wanted) }
  claim if succeeds {
    every gap in result.unreachable { not @could_supply(gap.field) and @is_truly_explained(gap) }
  }

  // A wanted field that isn't in the record is unreachable if it's lost, and otherwise over budget.
  claim if succeeds {
    every field: Text {
      result.unreachable.any(gap => gap.field == field) == (@wanted.has(field) and @is_lost(field))
        and result.over_budget.any(quote => quote.field == field) == @is_open(field)
    }
  }

  claim if succeeds {
    every quote in result.over_budget { not @can_afford(quote.price) }
  }

  claim if succeeds and result.is_sure { @were_cheapest }
  claim if succeeds and @is_decided() {
    result.is_sure == (@were_cheapest and (result.over_budget.is_empty() or @keeps_the_cheapest()))
  }

  unreachable = @unreachable()
  lost = Set.of(unreachable.map(gap => gap.field))
  open = @missing().filter(field => not lost.has(field))

  // These two steps keep the proof that each field is in just one place quick.
  prove every field: Text { open.has(field) == @is_open(field) }
  var over_budget = List<OverBudget>(), is_sure = @were_cheapest
  if not open.is_empty() {
    // Without a selection, every field that can be reached is taken.
    selection = @selection() else fail Unfinished { fields: open }
    if not selection.taken.is_empty() {
      fail Unfinished { fields: open.filter(field => selection.taken.has(field)) }
    }

    over_budget = open.filter_map(field => selection.prices.get(field))
    prove every field: Text {
      over_budget.any(quote => quote.field == field) == open.has(field)
    }

    is_sure = is_sure and selection.choice.is_cheapest
  }

  if @held() > 0 { fail Unfinished { fields: [], waiting_for: @holders() } }
  Outcome { record: @record(), unreachable, over_budget, spent: @total_spent, is_sure }
}

// Returns the selection to follow, if any. With no budget, it takes no search to say there's none.
fn Gathering.selection(self) -> Frozen<Selection>? {
  if @budget is none { return none }
  course = @course_in_force() else @decide(@expected())
  course.selection
}

fn Gathering.holders(self) -> List<Text> {
  @catalog.sources.keys().filter(name => {
    source = @catalog.source(name)
    source.is_paid_per_match and source.cost > 0 and @asked.has(name) and not @endings.has(name)
  })
}

// Generic code has to do its arithmetic by these two, for the reason given at `Catalog.source`.
fn add_cost(edit total: Int, cost: Int) {
  proved require cost >= 0 and total + cost <= Int.max_value()

  total += cost
}

fn subtract(total: Int, part: Int) -> Int {
  proved require 0 <= part <= total

  total - part
}

fn add_new<V: Owned + Copy>(
  edit values: Map<Text, V>,
  take fields: Map<Text, V>,
  promised: [Text],
) {
  claim every field: Text {
    if promised.has(field) and not (old values).has(field) {
      identical(values.get(field), (old fields).get(field))
    } else {
      identical(values.get(field), (old values).get(field))
    }
  }

  for (field, value) in fields.into_list() {
    if promised.has(field) and not values.has(field) { values[field] = value }
  }
}

fn pick<V: Owned + Copy>(values: Map<Text, V>, fields: [Text]) -> Map<Text, V> {
  claim is_part_of(result, values, fields)

  var picked = Map<Text, V>()
  for field in fields {
    if values.get(field) is some(value) { picked[field] = value }
  }

  picked
}

// The claims above are written in these terms.

internal spec fn Gathering.has_asked(self, source: Str) -> Bool { @asked.has(source) }

internal spec fn Gathering.wants(self, field: Str) -> Bool { @wanted.has(field) }

internal spec fn Gathering.is_out(self, source: Str) -> Bool {
  @asked.has(source) and not @endings.has(source)
}

internal spec fn Gathering.unasked_count(self) -> Int {
  claim result >= 0 by {
    pigeonhole(@asked.keys(), name => name, @catalog.sources.keys())
  }

  @catalog.sources.size - @asked.size
}

internal spec fn Gathering.is_under(self, catalog: Catalog, budget: Int?) -> Bool {
  identical(@catalog, catalog) and @budget == budget
}

internal spec fn Gathering.has_followed_only_the_cheapest(self) -> Bool { @were_cheapest }

spec fn Gathering.can_afford(self, cost: Int) -> Bool {
  if @budget is some(budget) { @committed + cost <= budget }
}

// What a source that's been asked has charged so far.
spec fn charge(catalog: Catalog, endings: Map<Text, Ending>, name: Text) -> Int {
  is_due = not catalog.pays_per_match(name) or endings.get(name) is some(:found)
  if is_due { catalog.cost(name) } else { 0 }
}

// What it may still charge.
spec fn hold(catalog: Catalog, endings: Map<Text, Ending>, name: Text) -> Int {
  if catalog.pays_per_match(name) and not endings.has(name) { catalog.cost(name) } else { 0 }
}

internal spec fn Gathering.can_finish(self) -> Bool {
  @has_all_taken() and @committed == @total_spent
}

// Whether every wanted field is known or unreachable, or else none of the others was taken.
spec fn Gathering.has_all_taken(self) -> Bool {
  (every field in @wanted { not @is_open(field) })
    or (@is_decided() and @plans.selection is some(selection) and selection.taken.is_empty())
}

spec fn Gathering.is_open(self, field: Str) -> Bool {
  @wanted.has(field) and not @values.has(field) and @could_supply(field)
}

spec fn Gathering.is_lost(self, field: Str) -> Bool {
  not @values.has(field) and not @could_supply(field)
}

// Whether some chain of sources, none of which has answered yet, leads from the known fields to
// this one.
spec fn Gathering.could_supply(self, field: Str) -> Bool {
  reach.could_supply(@catalog, @values.keys(), @endings.keys(), field)
}

// Whether a gap has a cause, and its causes blame only what happened and fields that are lost.
spec fn Gathering.is_truly_explained(self, gap: Gap) -> Bool {
  gap.causes.size > 0 and every cause in gap.causes {
    cause.is_true(@catalog, @endings) and every field in cause.missing() { @is_lost(field) }
  }
}

spec fn is_ending_of<V: Owned>(ending: Ending, answer: Answer<V>) -> Bool {
  match answer {
    :found(_) => ending is :found
    :not_found => ending is :not_found
    :failed(reason) => ending is :failed(given) and given == reason
  }
}

// Whether a lookup carries the known value of every key that its source needs, and nothing else.
spec fn has_its_keys<V: Owned>(catalog: Catalog, values: Map<Text, V>, lookup: Lookup<V>) -> Bool {
  catalog.sources.get(lookup.source) is some(source)
    and is_part_of(lookup.keys, values, source.needs)
    and every key in source.needs { lookup.keys.has(key) }
}

// Whether `part` has just those entries of `whole` that are for one of these fields.
spec fn is_part_of<V: Owned>(part: Map<Text, V>, whole: Map<Text, V>, fields: [Text]) -> Bool {
  every field: Text {
    if fields.has(field) {
      identical(part.get(field), whole.get(field))
    } else {
      not part.has(field)
    }
  }
}

// Plans which sources to ask, and in what order, to fill the fields of a record.
//
// Declare the sources once, in a Catalog, and start a Gathering for each record. The package makes
// no lookups itself: it hands them out in rounds, and the caller brings back the answers.

pub module

import ./catalog as catalogs
import ./gaps { Ending }
import ./planning
import ./reach

pub type Source = catalogs.Source
pub type Catalog = catalogs.Catalog
pub type CatalogError = catalogs.CatalogError
pub type Plan = planning.Plan
pub type Gap = gaps.Gap
pub type Cause = gaps.Cause

// The steps that one search for the cheapest plan may take before it settles for the best so far.
pub const default_search_limit = 5_000_000

// A request to ask one source. It has a value for each key that the source needs, and no others.
pub data Lookup<V: Owned> { source: Text, keys: Map<Text, V> }

// What came of a lookup. An answer that's found may leave out some of the source's fields.
pub type Answer<V: Owned> = found(Map<Text, V>) | not_found | failed(Text)

pub type AnswerError = not_asked(Text) | already_answered(Text)

pub AnswerError is Shown {
  fn text(self) -> Text {
    match self {
      :not_asked(source) => "no lookup was requested from {source}"
      :already_answered(source) => "the lookup from {source} has already been answered"
    }
  }
}

// Each wanted field is in exactly one of these, in the order that they were asked for.
pub data Outcome<V: Owned> { record: Map<Text, V>, unreachable: List<Gap> }

// These wanted fields aren't known yet, and could still be supplied.
pub data Unfinished { fields: List<Text> }

pub Unfinished is Shown {
  fn text(self) -> Text { "still gathering {@fields.join(", ")}" }
}

// The work of filling one record, whose values have type V.
pub type Gathering<V: Owned + Copy> {
  catalog: Catalog,
  wanted: List<Text>,
  search_limit: Size,
  values: Map<Text, V>,
  asked: Set<Text> = Set(),
  // How each answered lookup ended. The rest of those asked are still out.
  endings: Map<Text, Ending> = Map(),
  // The plan being followed, including the part that's done. It's dropped when an answer falls
  // short.
  current_plan: Plan? = none,
}

// Starts on the wanted fields, from the values that the caller already has.
pub fn Gathering.new(
  take catalog: Catalog,
  wanted: [Text],
  take known: Map<Text, V>,
  search_limit: Size = default_search_limit,
) -> Gathering<V> {
  Gathering { catalog, wanted: Set.of(wanted).into_list(), search_limit, values: known }
}

// Returns the lookups that are still to be requested, if every source from now on answers in full.
pub fn Gathering.plan(self) -> Plan {
  whole = @current_plan else return @make_plan()
  rounds = whole.rounds.map(round => round.filter(name => not @asked.has(name)))
  Plan {
    rounds: rounds.filter(round => not round.is_empty()),
    cost: rounds.sum(round => round.sum(name => @catalog.sources[name].cost)),
    is_cheapest: whole.is_cheapest,
  }
}

// It counts on the lookups that are out, so that no field is paid for while it's on its way.
fn Gathering.make_plan(self) -> Plan {
  var expected = Set.of(@values.keys())
  for name in @asked {
    if not @endings.has(name) { expected.extend(@catalog.sources[name].gives) }
  }

  planning.plan(@catalog, @wanted, expected, @asked, @search_limit)
}

// Hands out the planned lookups whose keys are known, or returns none if there aren't any. They can
// be made at the same time, and this can be called again before they've all been answered.
pub fn Gathering.next_round(edit self) -> List<Lookup<V>>? {
  if @current_plan is none { @current_plan = @make_plan() }

  var lookups = List<Lookup<V>>()
  for round in @current_plan?.rounds else [] {
    for name in round {
      if @asked.has(name) { continue }
      keys = @catalog.sources[name].needs
      if not keys.all(key => @values.has(key)) { continue }
      @asked.add(name)
      lookups.push(Lookup { source: name, keys: pick(@values, keys) })
    }
  }

  if lookups.is_empty() { none } else { lookups }
}

// Records what came of a lookup. It ignores fields that the source wasn't declared to give, and
// those that already have a value.
pub fn Gathering.answer(edit self, source: Str, take answer: Answer<V>) fails AnswerError {
  if not @asked.has(source) { fail :not_asked(source) }
  if @endings.has(source) { fail :already_answered(source) }

  promised = @catalog.sources[source].gives
  @endings[source] = match take answer {
    :found(fields) => {
      for (field, value) in fields.into_list() {
        if promised.has(field) and not @values.has(field) { @values[field] = value }
      }

      :found
    }
    :not_found => :not_found
    :failed(reason) => :failed(reason)
  }

  if not promised.all(field => @values.has(field)) { @current_plan = none }
}

// Returns the wanted fields that are known so far, in the order that they were asked for.
pub fn Gathering.record(self) -> Map<Text, V> { pick(@values, @wanted) }

// Explains each wanted field that no remaining chain of sources could supply. A lookup that's still
// out counts as one that may succeed, so a field that's listed here stays unreachable.
pub fn Gathering.unreachable(self) -> List<Gap> {
  reachable = reach.reachable(@catalog, Set.of(@values.keys()), Set.of(@endings.keys()))
  lost = @wanted.filter(field => not reachable.has(field))
  lost.map(field => gaps.explain(@catalog, @endings, reachable, field))
}

// Returns the finished record. It fails while a wanted field is neither known nor unreachable.
pub fn Gathering.finish(self) -> Outcome<V> fails Unfinished {
  unreachable = @unreachable()
  lost = Set.of(unreachable.map(gap => gap.field))
  fields = @wanted.filter(field => not @values.has(field) and not lost.has(field))
  if not fields.is_empty() { fail Unfinished { fields } }
  Outcome { record: @record(), unreachable }
}

fn pick<V: Owned + Copy>(values: Map<Text, V>, fields: [Text]) -> Map<Text, V> {
  var picked = Map<Text, V>()
  for field in fields {
    if values.get(field) is some(value) { picked[field] = value }
  }

  picked
}

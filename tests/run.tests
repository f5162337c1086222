// Takes a gathering through an example, in which id is known at the start.

import gather { Catalog, Gathering, Source, default_search_limit }
import /bench/answering { answer_rounds, in_full, sources_of }
import /helpers { ask, names, shown }

// A gathering, and the sources that answer it.
pub data Run { catalog: Catalog, gathering: Gathering<Int> }

pub fn Run.new(
  sources: [Source],
  wanted: Str,
  budget: Int?,
  search_limit: Size = default_search_limit,
) -> Run {
  catalog = Catalog.new(sources)
  var gathering =
    Gathering<Int>.new(catalog, names(wanted), Map.of_pairs([("id", 7)]), search_limit)
  if budget is some(amount) { gathering.set_budget(amount) }
  Run { catalog, gathering }
}

pub fn Run.ask(edit self) -> Text { ask(edit @gathering) }

pub fn Run.answer(edit self, source: Str, without: Str = "") {
  @gathering.answer(source, in_full(@catalog.sources[source], without: without))
}

// Answers every round in full, and returns them as in "a b, c".
pub fn Run.rounds(edit self) -> Text {
  shown(sources_of(answer_rounds(edit @gathering, @catalog, (source, _) => in_full(source))))
}

// Writes an outcome as its record, what was spent, and a line for each other field.
pub fn Run.outcome(self) -> Text {
  outcome = @gathering.finish()
  lines = outcome.unreachable.map(gap => "\n{gap}") + outcome.over_budget.map(price => "\n{price}")
  "{outcome.record.keys().join(" ")} for {outcome.spent}{lines.join("")}"
}

pub fn Run.refusal(self) -> Text? { refusal_of(@gathering) }

// Returns the words with which finishing is refused.
pub fn refusal_of(gathering: Gathering<Int>) -> Text? {
  _ = gathering.finish() catch e { return "{e}" }
  none
}

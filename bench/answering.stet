// Stands in for the sources, in the tests and the benchmarks.

import gather { Answer, Catalog, Gathering, Lookup, Source }

// Answers each round until there are no more, and returns them all. `answer` is given the source,
// and the lookup's number, which counts from 1.
pub fn answer_rounds(
  edit gathering: Gathering<Int>,
  catalog: Catalog,
  answer: fn(Source, Int) -> Answer<Int>,
) -> List<List<Lookup<Int>>> {
  var rounds = List<List<Lookup<Int>>>(), number = 0
  while gathering.next_round() is some(round) {
    for lookup in round {
      number += 1
      gathering.answer(lookup.source, answer(catalog.sources[lookup.source], number))
    }

    rounds.push(round)
  }

  rounds
}

pub fn sources_of(rounds: [List<Lookup<Int>>]) -> List<List<Text>> {
  rounds.map(round => round.map(lookup => lookup.source))
}

// An answer that has this value for each of a source's fields, apart from any that it's `without`.
pub fn in_full(source: Source, value: Int = 0, without: Str = "") -> Answer<Int> {
  :found(Map.of(source.gives.filter(field => field != without), field => (field, value)))
}

// One lookup in `failing` fails, or none if that's 0.
pub fn is_down(number: Int, failing: Size) -> Bool { failing > 0 and number % failing == 0 }

// Answers in full, with the lookup's number as each value, unless that lookup is down.
pub fn unless_down(source: Source, number: Int, failing: Size) -> Answer<Int> {
  if is_down(number, failing) { :failed("down") } else { in_full(source, number) }
}

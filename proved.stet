// Laws about a whole gathering. This file is only here for its proofs, and users can't import it.

must not panic

import ./gather { Answer, Catalog, Gathering, Outcome }

pub type Call = next_round | answer(Text, Answer<Text>) | set_budget(Int)

// Whatever a caller does, and whatever the sources answer, no source is asked twice.
pub fn sources_asked(edit gathering: Gathering<Text>, calls: [Call]) -> List<Text> {
  claim every at, source in result { not result[..at].has(source) }
  claim every field: Text { gathering.wants(field) == (old gathering).wants(field) }

  var sources = List<Text>()
  for call in calls {
    invariant every source in sources { gathering.has_asked(source) }

    match call {
      :next_round => if gathering.next_round() is some(round) {
        sources.append(round.map(lookup => lookup.source))
      }
      :answer(source, answer) => gathering.answer(source, answer) catch _ { continue }
      :set_budget(budget) => gathering.set_budget(budget) catch _ { continue }
    }
  }

  sources
}

// Whatever the sources answer, and whatever the search limit, the lookups that are handed out cost
// no more in all than the last budget that was accepted. This returns their sources, and that
// budget.
pub fn paid_with_budget(
  catalog: Catalog,
  wanted: [Text],
  known: Map<Text, Text>,
  search_limit: Size,
  calls: [Call],
) -> (List<Text>, Int?) {
  claim if result.1 is some(budget) { result.0.sum(source => catalog.price(source)) <= budget }

  var gathering = Gathering.new(catalog, wanted, known, search_limit)
  var sources = List<Text>(), accepted: Int? = none
  for call in calls {
    invariant gathering.is_under(catalog, accepted)
    invariant gathering.spent() == sources.sum(source => catalog.price(source))

    match call {
      :next_round => if gathering.next_round() is some(round) {
        sources.append(round.map(lookup => lookup.source))
      }
      :answer(source, answer) => gathering.answer(source, answer) catch _ { continue }
      :set_budget(budget) => {
        gathering.set_budget(budget) catch _ { continue }
        accepted = budget
      }
    }
  }

  (sources, accepted)
}

// The README's loop comes to an end, every answer is accepted, and then the record can be finished.
// That's so whatever the sources answer, and from any point at which no lookup is out.
pub fn run_to_the_end(
  take gathering: Gathering<Text>,
  answers: Map<Text, Answer<Text>>,
) -> Outcome<Text> {
  proved require every source: Text { not gathering.is_out(source) }
  claim succeeds
  claim terminates

  while gathering.next_round() is some(round) {
    invariant every source: Text { not gathering.is_out(source) }
    decreases gathering.unasked_count()

    for at, lookup in round {
      invariant every source: Text {
        gathering.is_out(source) == any each in round[at..] { each.source == source }
      }

      gathering.answer(lookup.source, answers.get(lookup.source) else :not_found)
    }
  }

  gathering.finish()
}

// Whatever happens on the way, a finished record has only fields that were asked for, and every
// other field that was asked for is reported as either unreachable or over budget.
pub fn outcome_after(
  catalog: Catalog,
  wanted: [Text],
  known: Map<Text, Text>,
  calls: [Call],
) -> Outcome<Text> {
  claim if succeeds {
    every field, _ in result.record { wanted.has(field) }
  }

  claim if succeeds {
    every field in wanted {
      Int(result.record.has(field))
          + Int(result.unreachable.any(gap => gap.field == field))
          + Int(result.over_budget.any(quote => quote.field == field))
        == 1
    }
  }

  var gathering = Gathering.new(catalog, wanted, known)
  _ = sources_asked(edit gathering, calls)
  gathering.finish()
}

// Laws about a whole gathering. This file is only here for its proofs, and users can't import it.

must not panic

import ./gather { Answer, Catalog, Gathering, Outcome }

pub type Call = next_round | answer(Text, Answer<Text>)

// Whatever a caller does, and whatever the sources answer, no source is asked twice.
pub fn sources_asked(edit gathering: Gathering<Text>, calls: [Call]) -> List<Text> {
  claim every at, source in result { not result[..at].has(source) }
  claim every field: Text { gathering.wants(field) == (old gathering).wants(field) }

  var sources = List<Text>()
  for call in calls {
    invariant every source in sources { gathering.has_asked(source) }

    match call {
      :next_round => if gathering.next_round() is some(round) {
        sources.append(round.map(lookup => lookup.source))
      }
      :answer(source, answer) => gathering.answer(source, answer) catch _ { continue }
    }
  }

  sources
}

// The README's loop comes to an end, every answer is accepted, and then the record can be finished.
// That's so whatever the sources answer, and from any point at which no lookup is out.
pub fn run_to_the_end(
  take gathering: Gathering<Text>,
  answers: Map<Text, Answer<Text>>,
) -> Outcome<Text> {
  proved require every source: Text { not gathering.is_out(source) }
  claim succeeds
  claim terminates

  while gathering.next_round() is some(round) {
    invariant every source: Text { not gathering.is_out(source) }
    decreases gathering.unasked_count()

    for at, lookup in round {
      invariant every source: Text {
        gathering.is_out(source) == any each in round[at..] { each.source == source }
      }

      gathering.answer(lookup.source, answers.get(lookup.source) else :not_found)
    }
  }

  gathering.finish()
}

// Whatever happens on the way, a finished record has only fields that were asked for, and every
// other field that was asked for is reported as unreachable.
pub fn outcome_after(
  catalog: Catalog,
  wanted: [Text],
  known: Map<Text, Text>,
  calls: [Call],
) -> Outcome<Text> {
  claim if succeeds {
    every field, _ in result.record { wanted.has(field) }
  }

  claim if succeeds {
    every field in wanted {
      result.record.has(field) != result.unreachable.any(gap => gap.field == field)
    }
  }

  var gathering = Gathering.new(catalog, wanted, known)
  _ = sources_asked(edit gathering, calls)
  gathering.finish()
}

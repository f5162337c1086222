// Laws about a whole gathering. This file is only here for its proofs, and users can't import it.

must not panic

import ./gather { Answer, Catalog, Gathering, Outcome }

pub type Call = next_round | answer(Text, Answer<Text>) | set_budget(Int)

// Whatever a caller does, and whatever the sources answer, no source is asked twice.
pub fn sources_asked(edit gathering: Gathering<Text>, calls: [Call]) -> List<Text> {
  claim every at, source in result { not result[..at].has(source) }
  claim every field: Text { gathering.wants(field) == (old gathering).wants(field) }

  var sources = List<Text>()
  for call in calls {
    invariant every source in sources { gathering.has_asked(source) }

    match call {
      :next_round => if gathering.next_round() is some(round) {
        sources.append(round.map(lookup => lookup.source))
      }
      :answer(source, answer) => gathering.answer(source, answer) catch _ { continue }
      :set_budget(budget) => gathering.set_budget(budget) catch _ { continue }
    }
  }

  sources
}

// The sources that have charged, what the gathering says it has spent, and the last budget that it
// accepted.
pub data Account { invoices: List<Text>, spent: Int, budget: Int? }

// Keeps the invoices as the sources would: one for each lookup that's handed out, or if its source
// is paid per match, for each that's answered as found. Whatever the sources answer, and whatever
// the search limit, the total spent is their sum, and is within the budget. That covers lookups
// that are out, since the calls could go on to answer them.
pub fn paid_with_budget(
  catalog: Catalog,
  wanted: [Text],
  known: Map<Text, Text>,
  search_limit: Size,
  calls: [Call],
) -> Account {
  claim result.spent == result.invoices.sum(source => catalog.cost(source))
  claim if result.budget is some(budget) {
    result.invoices.sum(source => catalog.cost(source)) <= budget
  }

  var gathering = Gathering.new(catalog, wanted, known, search_limit)
  var invoices = List<Text>(), accepted: Int? = none
  for call in calls {
    invariant gathering.is_under(catalog, accepted)
    invariant gathering.spent() == invoices.sum(source => catalog.cost(source))

    match call {
      :next_round => if gathering.next_round() is some(round) {
        asked = round.map(lookup => lookup.source)
        proof only_the_rest_charge(catalog, asked)
        due = asked.filter(source => not is_per_match(catalog, source))
        prove asked.sum(source => catalog.cost_to_ask(source))
          == round.sum(lookup => catalog.cost_to_ask(lookup.source))
        prove due.sum(source => catalog.cost(source))
          == asked.sum(source => catalog.cost_to_ask(source))
        prove gathering.spent()
          == invoices.sum(source => catalog.cost(source)) + due.sum(source => catalog.cost(source))
        invoices.append(due)
      }
      :answer(source, answer) => {
        gathering.answer(source, answer) catch _ { continue }
        if answer is :found(_) and is_per_match(catalog, source) { invoices.push(source) }
      }
      :set_budget(budget) => {
        gathering.set_budget(budget) catch _ { continue }
        accepted = budget
      }
    }
  }

  Account { invoices, spent: gathering.spent(), budget: accepted }
}

fn is_per_match(catalog: Catalog, name: Str) -> Bool {
  catalog.sources.get(name) is some(source) and source.is_paid_per_match
}

proof fn only_the_rest_charge(catalog: Catalog, asked: [Text]) {
  claim asked.sum(source => catalog.cost_to_ask(source))
    == asked.filter(source => not is_per_match(catalog, source)).sum(source => catalog.cost(source))

  if asked.size > 0 { only_the_rest_charge(catalog, asked[..asked.size - 1]) }
}

// The README's loop comes to an end, every answer is accepted, and then the record can be finished.
// That's so whatever the sources answer, and from any point at which no lookup is out.
pub fn run_to_the_end(
  take gathering: Gathering<Text>,
  answers: Map<Text, Answer<Text>>,
) -> Outcome<Text> {
  proved require every source: Text { not gathering.is_out(source) }
  claim succeeds
  claim terminates

  while gathering.next_round() is some(round) {
    invariant every source: Text { not gathering.is_out(source) }
    decreases gathering.unasked_count()

    for at, lookup in round {
      invariant every source: Text {
        gathering.is_out(source) == any each in round[at..] { each.source == source }
      }

      gathering.answer(lookup.source, answers.get(lookup.source) else :not_found)
    }
  }

  gathering.finish()
}

// Once there's an outcome, no answer to a lookup that's still out changes its total.
pub fn totals_around(
  take gathering: Gathering<Text>,
  late_answers: [(Text, Answer<Text>)],
) -> (Int, Int) {
  claim if succeeds { result.0 == result.1 }

  total = gathering.finish().spent
  for (source, answer) in late_answers {
    invariant gathering.spent() == total and gathering.held() == 0

    gathering.answer(source, answer) catch _ { continue }
  }

  (total, gathering.spent())
}

// What an outcome says of itself, and what a caller who looks at every plan would say of it.
pub data Sureness { reported: Bool, seen: Bool }

// When the rounds have ended, an outcome is sure exactly when each was from a plan that was called
// the cheapest, and so is the plan that passes over any fields that are over budget.
pub fn sureness_after(
  catalog: Catalog,
  wanted: [Text],
  known: Map<Text, Text>,
  search_limit: Size,
  calls: [Call],
) -> Sureness? {
  claim if succeeds and result is some(sureness) { sureness.reported == sureness.seen }

  var gathering = Gathering.new(catalog, wanted, known, search_limit), were_cheapest = true
  for call in calls {
    invariant gathering.has_followed_only_the_cheapest() == were_cheapest

    match call {
      :next_round => if gathering.next_round() is not none and not gathering.plan().is_cheapest {
        were_cheapest = false
      }
      :answer(source, answer) => gathering.answer(source, answer) catch _ { continue }
      :set_budget(budget) => gathering.set_budget(budget) catch _ { continue }
    }
  }

  if gathering.next_round() is not none { return none }
  outcome = gathering.finish()
  Sureness {
    reported: outcome.is_sure,
    seen: were_cheapest and (outcome.over_budget.is_empty() or gathering.plan().is_cheapest),
  }
}

// Whatever happens on the way, a finished record has only fields that were asked for, and every
// other field that was asked for is reported as either unreachable or over budget.
pub fn outcome_after(
  catalog: Catalog,
  wanted: [Text],
  known: Map<Text, Text>,
  calls: [Call],
) -> Outcome<Text> {
  claim if succeeds {
    every field, _ in result.record { wanted.has(field) }
  }

  claim if succeeds {
    every field in wanted {
      Int(result.record.has(field))
          + Int(result.unreachable.any(gap => gap.field == field))
          + Int(result.over_budget.any(quote => quote.field == field))
        == 1
    }
  }

  var gathering = Gathering.new(catalog, wanted, known)
  _ = sources_asked(edit gathering, calls)
  gathering.finish()
}

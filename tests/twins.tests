// Compares twins, which are gatherings that differ in one way that shouldn't matter.

import gather { Answer, Catalog, Gathering, Outcome, Source }
import random
import /bench/answering { answer_rounds, in_full, sources_of }
import /bench/drawing { billed, overlapping, some_fields }

// These catalogs have too many subsets to try, but each order takes the search down other branches.
test "a plan that's called the cheapest isn't beaten when the sources are declared in another order" {
  set_time_limit(120s)
  var improved = 0
  for seed in 0..40 {
    var rng = random.new(u64(seed))
    var sources = overlapping(edit rng, 60, 30)
    wanted = List.filled_by(15, at => "f{at}")
    cheapest = Gathering<Int>.new(Catalog.new(sources), wanted, Map()).plan()
    expect cheapest.is_cheapest
    for _ in 0..3 {
      rng.shuffle(edit sources)
      catalog = Catalog.new(sources)
      plan = Gathering<Int>.new(catalog, wanted, Map()).plan()
      expect plan.is_cheapest and plan.cost == cheapest.cost

      hurried = Gathering<Int>.new(catalog, wanted, Map(), search_limit: 0).plan()
      expect hurried.cost >= cheapest.cost
      if hurried.cost > cheapest.cost {
        expect not hurried.is_cheapest
        improved += 1
      }
    }
  }

  // The catalogs have to be hard enough that the first plan is often not the best.
  expect improved >= 20
}

// Returns the rounds that are handed out, when each source gives all of its fields but the note.
fn rounds_asked(sources: [Source], wanted: [Text]) -> List<List<Text>> {
  catalog = Catalog.new(sources)
  var gathering = Gathering<Int>.new(catalog, wanted, Map(), search_limit: 0)
  sources_of(
    answer_rounds(edit gathering, catalog, (source, _) => in_full(source, without: "note"))
  )
}

test "a field that nobody wants or needs changes no lookup by being declared and left out" {
  for seed in 0..200 {
    var rng = random.new(u64(seed))
    sources = overlapping(edit rng, 30, 15)
    wanted = some_fields(edit rng, 15, 3, 8)
    with_notes = sources.map(source => Source { ..source, gives: source.gives + ["note"] })
    expect rounds_asked(with_notes, wanted) == rounds_asked(sources, wanted)
  }
}

// Each step gives a twin with a budget just enough for the plan of the one with none. Before that,
// it may be stopped by a budget that leaves nothing.
test "the plan with no budget is followed whenever it fits, however short the search" {
  set_time_limit(120s)
  for seed in 0..300 {
    var rng = random.new(u64(seed))
    catalog = Catalog.new(overlapping(edit rng, 60, 30))
    wanted = some_fields(edit rng, 30, 8, 20)
    var free = Gathering<Int>.new(catalog, wanted, Map(), search_limit: [0, 1000][seed % 2])
    var capped = copy free
    loop {
      if rng.below(2) == 0 {
        capped.set_budget(capped.spent())
        expect capped.next_round() is none
      }

      plan = free.plan()
      capped.set_budget(free.spent() + plan.cost)
      expect capped.plan() == plan
      round = free.next_round()
      expect capped.next_round() == round
      for lookup in round else break {
        given = catalog.sources[lookup.source].gives.filter(_ => rng.below(10) > 0)
        answer: Answer<Int> = :found(Map.of(given, field => (field, 0)))
        free.answer(lookup.source, answer)
        capped.answer(lookup.source, answer)
      }
    }

    expect capped.finish() == free.finish()
  }
}

// The twins differ in how their sources are paid, and in that one has a budget. Each step gives it
// just enough for the other's plan.
test "paying per match changes no plan or lookup, so long as the plan fits" {
  set_time_limit(120s)
  for seed in 0..200 {
    var rng = random.new(u64(seed))
    sources = overlapping(edit rng, 60, 30)
    catalog = Catalog.new(billed(sources, :mixed))
    wanted = some_fields(edit rng, 30, 8, 20)
    limit = [0, 1000][seed % 2]
    var plain = Gathering<Int>.new(Catalog.new(sources), wanted, Map(), limit)
    var matched = Gathering<Int>.new(catalog, wanted, Map(), limit)
    var out = List<Text>(), saved = 0
    loop {
      plan = plain.plan()
      matched.set_budget(plain.spent() - saved + plan.cost)
      expect matched.plan() == plan
      round = plain.next_round()
      expect matched.next_round() == round
      out += (round else []).map(lookup => lookup.source)
      rng.shuffle(edit out)
      source = catalog.sources[out.pop() else break]
      is_match = rng.below(4) > 0
      answer = if is_match { in_full(source) } else { :not_found }
      plain.answer(source.name, answer)
      matched.answer(source.name, answer)
      if source.is_paid_per_match and not is_match { saved += source.cost }
    }

    expect matched.finish() == Outcome { ..plain.finish(), spent: plain.spent() - saved }
  }
}

// One source, which no budget here can afford, needs a note from the first source that's asked.
fn with_dear_note(take sources: List<Source>, first: Str) -> Catalog {
  for edit source in sources {
    if source.name == first { source.gives.push("note") }
  }

  Catalog.new(sources + [Source { name: "dear", needs: ["note"], gives: ["score"], cost: 9999 }])
}

test "losing the key to a field that's passed over changes the plan only if one for all now fits" {
  set_time_limit(120s)
  var kept = 0, replaced = 0
  for seed in 0..300 {
    var rng = random.new(u64(seed))
    sources = overlapping(edit rng, 100, 50)
    wanted = some_fields(edit rng, 50, 15, 30) + ["score"]
    plain = Gathering<Int>.new(Catalog.new(sources), wanted, Map(), search_limit: 0).plan()
    first = plain.rounds[0][0]
    catalog = with_dear_note(sources, first)
    var gathering = Gathering<Int>.new(catalog, wanted, Map(), search_limit: 0)
    budget = plain.cost - rng.below(20)
    gathering.set_budget(budget)
    round = gathering.next_round() else []
    if not round.any(lookup => lookup.source == first) { continue }

    before = gathering.plan()
    gathering.answer(first, in_full(catalog.sources[first], without: "note"))
    var unlimited = copy gathering
    unlimited.set_budget(Int.max_value())
    if gathering.spent() + unlimited.plan().cost <= budget {
      expect gathering.plan() == unlimited.plan()
      if gathering.plan().rounds != before.rounds { replaced += 1 }
      expect gathering.next_round() == unlimited.next_round()
    } else {
      expect gathering.plan().rounds == before.rounds
      kept += 1
    }
  }

  expect kept >= 20 and replaced >= 5
}

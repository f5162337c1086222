// Plans the lookups that would fill some fields, if every source answered in full.

import ./catalog { Catalog, Source }
import ./cheapest
import ./problem { Offer, Problem }
import ./reach

pub data Plan {
  // The names of the sources to ask. Those in one round can be asked at the same time, and each is
  // in the first round in which its keys would be known.
  rounds: List<List<Text>>,
  cost: Int,
  // This is false if the search reached its limit before it could rule out a cheaper plan.
  is_cheapest: Bool,
}

// The sources of a plan, in the order that they were declared. Their rounds aren't kept, since
// those depend on the order in which the answers come.
pub data Choice { sources: List<Text>, is_cheapest: Bool }

// Chooses sources for each wanted field that isn't known and that can be reached without a spent
// source.
pub fn choose(
  catalog: Catalog,
  wanted: [Text],
  known: Set<Text>,
  spent: Set<Text>,
  search_limit: Size,
) -> Choice {
  reachable = reach.reachable(catalog, known, spent)
  goals = wanted.filter(field => reachable.has(field) and not known.has(field))
  useful = find_useful(catalog, goals, known, source => {
    not spent.has(source.name) and source.needs.all(key => reachable.has(key))
  })

  solution = cheapest.solve(problem_of(catalog, useful, goals), search_limit)
  Choice {
    sources: solution.chosen.sorted().map(offer => useful.sources[offer]),
    is_cheapest: solution.is_cheapest,
  }
}

// Splits the chosen sources that aren't spent into rounds, starting from the known fields.
pub fn schedule(catalog: Catalog, choice: Choice, known: Set<Text>, spent: Set<Text>) -> Plan {
  sources = choice.sources.filter(name => not spent.has(name))
  var fields = Set<Text>()
  for name in sources { add_unknown(edit fields, catalog.sources[name].needs, known) }

  problem = problem_of(catalog, Useful { fields, sources }, [])
  offers = List.filled_by(sources.size, offer => offer)
  Plan {
    rounds: problem.rounds(offers).map(round => round.map(offer => sources[offer])),
    cost: problem.cost_of(offers),
    is_cheapest: choice.is_cheapest,
  }
}

// The unknown fields and the sources that could play a part in a plan. The sources are in the order
// that they were declared, which each round of a plan keeps.
data Useful { fields: Set<Text>, sources: List<Text> }

fn find_useful(
  catalog: Catalog,
  goals: [Text],
  known: Set<Text>,
  can_ask: fn(Source) -> Bool,
) -> Useful {
  var fields = Set.of(goals), sources = Set<Text>(), next = 0
  while next < fields.size {
    for name in catalog.givers(copy fields.key_at(next)) {
      source = catalog.sources[name]
      if sources.has(name) or not can_ask(source) { continue }
      sources.add(name)
      add_unknown(edit fields, source.needs, known)
    }

    next += 1
  }

  Useful { fields, sources: sources.into_list().sorted_by(name => catalog.position(name)) }
}

fn add_unknown(edit fields: Set<Text>, keys: [Text], known: Set<Text>) {
  for key in keys {
    if not known.has(key) { fields.add(key) }
  }
}

// Numbers the fields and the sources by their positions.
fn problem_of(catalog: Catalog, useful: Useful, goals: [Text]) -> Problem {
  offers = useful.sources.map(name => offer_of(catalog.sources[name], useful.fields))
  Problem.new(useful.fields.size, offers, numbers_of(goals, useful.fields))
}

fn offer_of(source: Source, fields: Set<Text>) -> Offer {
  Offer {
    needs: numbers_of(source.needs, fields),
    gives: numbers_of(source.gives, fields),
    cost: source.cost,
  }
}

// Returns the position in `fields` of each name that's there, without repeats.
fn numbers_of(names: [Text], fields: Set<Text>) -> List<Int> {
  var numbers = names.filter_map(name => fields.position(name))
  numbers.sort()
  numbers.dedup()
  numbers
}

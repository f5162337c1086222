// Plans the lookups that would fill some fields, if every source answered in full.

import ./catalog { Catalog, Source }
import ./cheapest
import ./problem { Offer, Problem }
import ./reach

pub data Plan {
  // The names of the sources to ask. Those in one round can be asked at the same time.
  rounds: List<List<Text>>,
  cost: Int,
  // This is false if the search reached its limit before it could rule out a cheaper plan.
  is_cheapest: Bool,
}

// Plans for each wanted field that isn't known and that can be reached without a spent source.
pub fn plan(
  catalog: Catalog,
  wanted: [Text],
  known: Set<Text>,
  spent: Set<Text>,
  search_limit: Size,
) -> Plan {
  reachable = reach.reachable(catalog, known, spent)
  goals = wanted.filter(field => reachable.has(field) and not known.has(field))
  useful = find_useful(catalog, goals, known, source => {
    not spent.has(source.name) and source.needs.all(key => reachable.has(key))
  })

  offers = useful.sources.map(name => offer_of(catalog.sources[name], useful.fields))
  problem = Problem.new(useful.fields.size, offers, numbers_of(goals, useful.fields))
  solution = cheapest.solve(problem, search_limit)
  Plan {
    rounds: problem.rounds(solution.chosen).map(round => round.map(offer => useful.sources[offer])),
    cost: problem.cost_of(solution.chosen),
    is_cheapest: solution.is_cheapest,
  }
}

// The unknown fields and the sources that could play a part in a plan. The sources are in the order
// that they were declared, which each round of a plan keeps.
data Useful { fields: Set<Text>, sources: List<Text> }

fn find_useful(
  catalog: Catalog,
  goals: [Text],
  known: Set<Text>,
  can_ask: fn(Source) -> Bool,
) -> Useful {
  var fields = Set.of(goals), sources = Set<Text>(), next = 0
  while next < fields.size {
    for name in catalog.givers(copy fields.key_at(next)) {
      source = catalog.sources[name]
      if sources.has(name) or not can_ask(source) { continue }
      sources.add(name)
      for key in source.needs {
        if not known.has(key) { fields.add(key) }
      }
    }

    next += 1
  }

  Useful { fields, sources: sources.into_list().sorted_by(name => catalog.position(name)) }
}

fn offer_of(source: Source, fields: Set<Text>) -> Offer {
  Offer {
    needs: numbers_of(source.needs, fields),
    gives: numbers_of(source.gives, fields),
    cost: source.cost,
  }
}

// Returns the position in `fields` of each name that's there, without repeats.
fn numbers_of(names: [Text], fields: Set<Text>) -> List<Int> {
  var numbers = names.filter_map(name => fields.position(name))
  numbers.sort()
  numbers.dedup()
  numbers
}

// Why the problem on numbers has a solution, and why any solution leads to the goals by name.

part of planning

// What holds all through the search for useful sources.
spec fn is_growing(
  catalog: Catalog,
  goals: [Text],
  expected: Set<Text>,
  fields: Set<Text>,
  sources: Set<Text>,
) -> Bool {
  (every field in fields {
    not expected.has(field) and (goals.has(field) or catalog.fields().has(field))
  })
    and every name in sources {
      catalog.sources.get(name) is some(source)
        and every key in source.needs { expected.has(key) or fields.has(key) }
    }
}

// Whether each key of a useful source is expected or useful.
spec fn Useful.has_keys(self, catalog: Catalog, expected: [Text]) -> Bool {
  every name in @sources {
    catalog.sources.get(name) is some(source)
      and every key in source.needs { expected.has(key) or @fields.has(key) }
  }
}

spec fn are_numbers_of(names: [Text], fields: [Text], numbers: [Int]) -> Bool {
  are_positions(numbers, fields.size)
    and every number, field in fields { numbers.has(number) == names.has(field) }
}

spec fn is_offer_of(source: Source, fields: [Text], offer: Offer) -> Bool {
  are_numbers_of(source.needs, fields, offer.needs)
    and are_numbers_of(source.gives, fields, offer.gives)
    and offer.cost == source.cost
}

spec fn Useful.is_posed_as(self, catalog: Catalog, goals: [Text], problem: Problem) -> Bool {
  problem.givers.size == @fields.size
    and problem.offers.size == @sources.size
    and are_numbers_of(goals, @fields.keys(), problem.goals)
    and every at, name in @sources {
      catalog.sources.get(name) is some(source)
        and is_offer_of(source, @fields.keys(), problem.offers[at])
    }
}

// If all of the offers got stuck without a goal, then so would all of the catalog's sources, and
// no chain could supply it.
proof fn has_a_solution(
  catalog: Catalog,
  expected: [Text],
  asked: [Text],
  reachable: [Text],
  useful: Useful,
  goals: [Text],
  problem: Problem,
) {
  require useful.is_posed_as(catalog, goals, problem)
  require every goal in goals { could_supply(catalog, expected, asked, goal) }
  require every field in expected { reachable.has(field) and not useful.fields.has(field) }
  require every name, source in catalog.sources.value {
    asked.has(name) or is_exhausted(source, reachable)
  }

  require every name, source in catalog.sources.value {
    if not asked.has(name)
        and (every key in source.needs { reachable.has(key) })
        and any field in source.gives { useful.fields.has(field) } {
      useful.sources.has(name)
    }
  }

  claim problem.is_solution(range_list(0, problem.offers.size))

  keys_of_set(useful.fields)
  spec fields = useful.fields.keys()
  spec all = range_list(0, problem.offers.size)
  prove every at in 0..all.size { all[at] == at and all.has(at) }
  prove every stuck: Fields {
    if problem.is_stuck(all, stuck) {
      every goal in problem.goals { stuck.numbers.has(goal) }
    }
  } by {
    spec had = fields.filter(field => stuck.numbers.has(useful.fields.position(field) else 0))
    spec reached = reachable.filter(field => had.has(field) or not fields.has(field))
    prove are_same_fields(fields, had, stuck)
    prove every at, name in useful.sources {
      is_exhausted(catalog.sources[name], reached) or asked.has(name)
    } by {
      has_all_alike(catalog.sources[name].needs, problem.offers[at].needs, fields, had, stuck)
      has_all_alike(catalog.sources[name].gives, problem.offers[at].gives, fields, had, stuck)
    }

    prove every name, source in catalog.sources.value {
      asked.has(name) or is_exhausted(source, reached)
    }

    prove every goal in goals { reached.has(goal) } by {
      reach.nothing_escapes(catalog, expected, asked, reached, goal)
    }

    has_all_alike(goals, problem.goals, fields, had, stuck)
  }
}

// Wherever the sources get stuck, their offers are stuck on the same fields' numbers.
proof fn leads_to_by_name(
  catalog: Catalog,
  expected: [Text],
  posed: Posed,
  chosen: [Int],
  names: [Text],
  goals: [Int],
) {
  spec useful = posed.useful
  spec problem = posed.problem

  require useful.is_posed_as(catalog, posed.goals, problem), useful.has_keys(catalog, expected)
  require problem.leads_to(chosen, goals), useful.are_names_of(chosen, names)

  claim every number, field in useful.fields.keys() {
    if goals.has(number) { leads_to(catalog, expected, names, field) }
  }

  keys_of_set(useful.fields)
  spec fields = useful.fields.keys()
  spec all = range_list(0, fields.size)
  prove every reached: Reached {
    if is_stuck(catalog, expected, names, reached) {
      every number, field in fields { reached.fields.has(field) or not goals.has(number) }
    }
  } by {
    spec had = reached.fields
    spec stuck = Fields {
      numbers: all.filter(number => fields.get(number) is some(field) and had.has(field)),
    }

    prove are_same_fields(fields, had, stuck)
    prove every at, offer in problem.offers {
      if chosen.has(at) and every key in offer.needs { stuck.numbers.has(key) } {
        every field in offer.gives { stuck.numbers.has(field) }
      }
    } by {
      spec source = catalog.sources[useful.sources[at]]
      has_all_alike(source.needs, offer.needs, fields, had, stuck)
      has_all_alike(source.gives, offer.gives, fields, had, stuck)
      prove is_exhausted(source, had)
    }
  }
}

spec fn Useful.are_names_of(self, offers: [Int], names: [Text]) -> Bool {
  has_no_repeats(names)
    and (every name in names { @sources.has(name) })
    and (every at, name in @sources { names.has(name) == offers.has(at) })
    and is_permutation(names, offers.map(offer => @sources.get(offer) else ""))
}

proof fn costs_by_name(catalog: Catalog, posed: Posed, chosen: [Int], names: [Text]) {
  require posed.useful.is_posed_as(catalog, posed.goals, posed.problem)
  require are_positions(chosen, posed.problem.offers.size), posed.useful.are_names_of(chosen, names)
  claim names.sum(name => catalog.cost(name)) == chosen.sum(offer => posed.problem.cost(offer))

  spec unsorted = chosen.map(offer => posed.useful.sources.get(offer) else "")
  prove unsorted.map(name => catalog.cost(name)) == chosen.map(offer => posed.problem.cost(offer))
}

spec fn are_same_fields(fields: [Text], by_name: [Text], by_number: Fields) -> Bool {
  every number, field in fields { by_number.numbers.has(number) == by_name.has(field) }
}

// It's the same to have all of some fields by name as by number.
proof fn has_all_alike(
  names: [Text],
  numbers: [Int],
  fields: [Text],
  by_name: [Text],
  by_number: Fields,
) {
  require are_numbers_of(names, fields, numbers), are_same_fields(fields, by_name, by_number)
  claim (every number in numbers { by_number.numbers.has(number) })
    == every name in names { by_name.has(name) or not fields.has(name) }
}

// Plans the lookups that would fill some fields, if every source answered in full.
//
// A plan starts from the expected fields, which are those that are known or on their way.

import ./affordable
import ./catalog { Catalog, Source, costs_fit }
import ./cheapest
import ./problem { Fields, Offer, Problem }
import ./proofs/lists { are_positions, has_no_repeats, keys_of_set }
import ./reach { could_supply, is_exhausted }
import ./routes

part proofs/planning

pub data Plan {
  // The names of the sources to ask. Those in one round can be asked at the same time, and each is
  // in the first round in which its keys would be known.
  rounds: List<List<Text>>,
  cost: Int,
  // This is false if the search reached its limit before it could rule out a cheaper plan, or one
  // that fits in a field that's passed over.
  is_cheapest: Bool,
  // The wanted fields that can be reached, but that the budget leaves out.
  passed_over: List<Text> = [],
}

// The sources of a plan, in the order that they were declared. Their rounds aren't kept, since
// those depend on the order in which the answers come.
pub data Choice {
  sources: List<Text>,
  // The wanted fields and these sources' keys. Doing without any other field leaves the choice
  // complete, and opens no cheaper way.
  relies_on: Set<Text>,
  is_cheapest: Bool,
}

pub fn Choice.relies_on_any(self, fields: [Text]) -> Bool {
  fields.any(field => @relies_on.has(field))
}

// The cost of its sources that haven't been asked yet.
pub fn Choice.cost_of_rest(self, catalog: Catalog, asked: Set<Text>) -> Int {
  proved require catalog.has_each_once(@sources)
  claim result == cost_of_rest(catalog, @sources, asked)

  proof costs_fit(catalog, @sources)
  var cost = 0
  for at, name in @sources {
    invariant cost == cost_of_rest(catalog, @sources[..at], asked)
    invariant 0 <= cost and cost + @sources[at..].sum(each => catalog.cost(each)) <= Int.max_value()

    if not asked.has(name) { cost += catalog.source(name).cost }
  }

  cost
}

// A wanted field that could be had, but not for what's left of the budget.
pub data OverBudget {
  field: Text,
  // The further cost of getting this field alone, with its keys.
  price: Int,
  // This is false if the search reached its limit before it could rule out a lower price.
  is_lowest: Bool,
}

pub OverBudget is Shown {
  fn text(self) -> Text {
    "{@field} is over budget: it would cost {if @is_lowest { "" } else { "at most " }}{@price} more"
  }
}

// A choice of sources for just those fields that a budget allows.
pub data Selection {
  choice: Choice,
  // The missing fields that it leads to, including those that are on their way.
  taken: Set<Text>,
  // If nothing is taken, this has each missing field that can be reached.
  prices: Map<Text, OverBudget>,
}

// A price may count on any field that was on its way.
pub fn Selection.relies_on_any(self, fields: [Text]) -> Bool {
  if @taken.is_empty() { not fields.is_empty() } else { @choice.relies_on_any(fields) }
}

// Chooses sources for each wanted field that isn't expected, and that can be reached without asking
// a source again.
pub fn choose(
  catalog: Catalog,
  wanted: [Text],
  expected: Set<Text>,
  asked: Set<Text>,
  search_limit: Size,
) -> Choice {
  claim catalog.has_each_once(result.sources)
    and every name in result.sources { not asked.has(name) }
  claim every field in wanted {
    if could_supply(catalog, expected.keys(), asked.keys(), field) {
      leads_to(catalog, expected.keys(), result.sources, field)
    }
  }

  claim result.lists_what_it_uses(catalog, wanted)

  posed = pose(catalog, wanted, expected, asked)
  finding = cheapest.solve(posed.problem, search_limit)
  chosen = finding.chosen else never
  sources = posed.useful.names_of(chosen)
  proof leads_to_by_name(catalog, expected.keys(), posed, chosen, sources, posed.problem.goals)
  proof keys_of_set(expected)
  prove every goal in posed.goals { leads_to(catalog, expected.keys(), sources, goal) }
  Choice {
    relies_on: fields_used(catalog, wanted, sources),
    sources,
    is_cheapest: finding.is_final,
  }
}

// Adds up the separate costs of the wanted fields that can be reached. A field's separate cost pays
// for all of its own keys, even those that another field needs too.
pub fn separate_cost(
  catalog: Catalog,
  wanted: [Text],
  expected: Set<Text>,
  asked: Set<Text>,
) -> Int {
  routes.separate_cost(pose(catalog, wanted, expected, asked).problem)
}

// Takes each missing field in turn if it fits in what's left, along with those already taken. One
// that's expected is on its way, and costs nothing.
pub fn select(
  catalog: Catalog,
  missing: [Text],
  expected: Set<Text>,
  asked: Set<Text>,
  unbudgeted: Choice,
  left: Int,
  search_limit: Size,
) -> Selection {
  proved require left >= 0
  claim result.is_within(catalog, asked, left)
  claim every field in result.taken {
    missing.has(field) and leads_to(catalog, expected.keys(), result.choice.sources, field)
  }

  claim every name in result.choice.sources { not asked.has(name) }
  claim if result.taken.is_empty() {
    every field in missing {
      not expected.has(field)
        and (result.prices.has(field)
          or not could_supply(catalog, expected.keys(), asked.keys(), field))
    }
  }

  posed = pose(catalog, missing, expected, asked)
  spec as_posed = posed
  fields = posed.useful.fields
  preferred = Set.of(unbudgeted.sources)
  guide = List
    .filled_by(posed.useful.sources.size, offer => offer)
    .filter(offer => preferred.has(posed.useful.sources[offer]))

  goals = posed.goals.filter_map(goal => fields.position(goal))
  picks = affordable.pick(posed.problem, goals, Set.of(guide), left, search_limit)
  sources = posed.useful.names_of(picks.chosen)
  proof keys_of_set(expected)
  proof keys_of_set(fields)
  proof leads_to_by_name(catalog, expected.keys(), as_posed, picks.chosen, sources, picks.taken)
  proof costs_by_name(catalog, as_posed, picks.chosen, sources)
  prove cost_of_rest(catalog, sources, asked) == sources.sum(name => catalog.cost(name))
  taken =
    missing.filter(field => expected.has(field)) + picks.taken.map(goal => copy fields.key_at(goal))

  // A user's release has to prove the claims afresh. These steps keep that well within its limit.
  prove every goal in picks.taken {
    missing.has(fields.key_at(goal))
      and leads_to(catalog, expected.keys(), sources, fields.key_at(goal))
  }

  prove every field in expected { leads_to(catalog, expected.keys(), sources, field) }
  prove every field in taken {
    missing.has(field) and leads_to(catalog, expected.keys(), sources, field)
  }

  prove if taken.is_empty() {
    picks.taken.is_empty() and every field in missing { not expected.has(field) }
  }

  prices = picks.quotes.map(quote => OverBudget {
    field: fields.key_at(quote.goal),
    price: quote.price,
    is_lowest: quote.is_final,
  })

  prove every field in as_posed.goals {
    fields.position(field) is some(goal) and goals.has(goal) and fields.key_at(goal) == field
  }

  prove if picks.taken.is_empty() {
    every field in as_posed.goals { prices.any(quote => quote.field == field) }
  }

  Selection {
    choice: Choice {
      relies_on: fields_used(catalog, taken, sources),
      sources,
      is_cheapest: picks.is_cheapest,
    },
    taken: Set.of(taken),
    prices: Map.of(prices, quote => (quote.field, quote)),
  }
}

// The wanted fields that aren't expected and can be reached, as a problem on numbers.
data Posed { goals: List<Text>, useful: Useful, problem: Problem }

fn pose(catalog: Catalog, wanted: [Text], expected: Set<Text>, asked: Set<Text>) -> Posed {
  claim every field: Text {
    result.goals.has(field)
      == (wanted.has(field)
        and not expected.has(field)
        and could_supply(catalog, expected.keys(), asked.keys(), field))
  }

  claim catalog.has_each_once(result.useful.sources)
    and result.useful.has_keys(catalog, expected.keys())
  claim every name in result.useful.sources { not asked.has(name) }
  claim every goal in result.goals { result.useful.fields.has(goal) }
  claim result.useful.is_posed_as(catalog, result.goals, result.problem)
  claim result.problem.is_solution(range_list(0, result.problem.offers.size))

  reachable = reach.reachable(catalog, expected, asked)
  proof keys_of_set(expected)
  proof keys_of_set(asked)
  proof keys_of_set(reachable)
  goals = wanted.filter(field => reachable.has(field) and not expected.has(field))
  useful = find_useful(catalog, goals, expected, source => {
    not asked.has(source.name) and source.needs.all(key => reachable.has(key))
  })

  problem = problem_of(catalog, useful, goals)
  proof has_a_solution(
    catalog,
    expected.keys(),
    asked.keys(),
    reachable.keys(),
    useful,
    goals,
    problem,
  )
  Posed { goals, useful, problem }
}

// Returns the sources of some offers, in the order that they were declared.
fn Useful.names_of(self, offers: [Int]) -> List<Text> {
  proved require has_no_repeats(@sources) and are_positions(offers, @sources.size)
  claim @are_names_of(offers, result)

  in_order = offers.sorted()
  in_order.map(offer => @sources[offer])
}

fn fields_used(catalog: Catalog, wanted: [Text], sources: [Text]) -> Set<Text> {
  proved require catalog.has_each_once(sources)
  claim every field in wanted { result.has(field) }
  claim every name in sources {
    every key in catalog.sources[name].needs { result.has(key) }
  }

  var fields = Set.of(wanted)
  for name in sources { fields.extend(catalog.sources[name].needs) }
  fields
}

// Splits the chosen sources that haven't been asked into rounds, starting from the expected fields.
pub fn schedule(catalog: Catalog, choice: Choice, expected: Set<Text>, asked: Set<Text>) -> Plan {
  proved require catalog.has_each_once(choice.sources)

  sources = choice.sources.filter(name => not asked.has(name))
  var fields = Set<Text>()
  for name in sources {
    add_unless_expected(edit fields, catalog.sources[name].needs, expected)
  }

  problem = problem_of(catalog, Useful { fields, sources }, [])
  offers = List.filled_by(sources.size, offer => offer)
  Plan {
    rounds: problem.rounds(offers).map(round => round.map(offer => sources[offer])),
    cost: problem.cost_of(offers),
    is_cheapest: choice.is_cheapest,
  }
}

// The fields and the sources that could play a part in a plan, leaving out the expected fields. The
// sources are in the order that they were declared, which each round of a plan keeps.
data Useful { fields: Set<Text>, sources: List<Text> }

fn find_useful(
  catalog: Catalog,
  goals: [Text],
  expected: Set<Text>,
  can_ask: fn(Source) -> Bool,
) -> Useful {
  proved require every goal in goals { not expected.has(goal) }
  claim catalog.has_each_once(result.sources) and result.has_keys(catalog, expected.keys())
  claim every goal in goals { result.fields.has(goal) }
  claim every field in result.fields { not expected.has(field) }
  claim every name in result.sources { can_ask(catalog.sources[name]) }
  claim every name, source in catalog.sources.value {
    if can_ask(source) and any field in source.gives { result.fields.has(field) } {
      result.sources.has(name)
    }
  }

  var fields = Set.of(goals), sources = Set<Text>(), next = 0
  while next < fields.size {
    invariant 0 <= next <= fields.size and every goal in goals { fields.has(goal) }
    invariant is_growing(catalog, goals, expected, fields, sources)
    invariant every name in sources { can_ask(catalog.sources[name]) }
    invariant every field in fields.keys()[..next] {
      every name in catalog.givers(field) {
        sources.has(name) or not can_ask(catalog.sources[name])
      }
    }

    decreases Size.largest() - next

    spec fields_before = fields.keys()
    spec sources_before = sources
    givers = catalog.givers(copy fields.key_at(next))
    for at, name in givers {
      invariant fields_before.is_prefix_of(fields.keys()) and sources.has_all(sources_before)
      invariant is_growing(catalog, goals, expected, fields, sources)
      invariant every each in sources { can_ask(catalog.sources[each]) }
      invariant every each in givers[..at] {
        sources.has(each) or not can_ask(catalog.sources[each])
      }

      source = catalog.sources[name]
      if sources.has(name) or not can_ask(source) { continue }
      sources.add(name)
      add_unless_expected(edit fields, source.needs, expected)
    }

    next += 1
  }

  proof keys_of_set(fields)
  prove every name, source in catalog.sources.value {
    every field in source.gives {
      if fields.has(field) and can_ask(source) {
        catalog.givers(field).has(name) and sources.has(name)
      }
    }
  }

  Useful { fields, sources: sources.into_list().sorted_by(name => catalog.position(name)) }
}

fn add_unless_expected(edit fields: Set<Text>, keys: [Text], expected: Set<Text>) {
  claim (old fields).keys().is_prefix_of(fields.keys())
  claim every field: Text {
    fields.has(field) == ((old fields).has(field) or (keys.has(field) and not expected.has(field)))
  }

  for key in keys {
    if not expected.has(key) { fields.add(key) }
  }
}

// Numbers the fields and the sources by their positions.
fn problem_of(catalog: Catalog, useful: Useful, goals: [Text]) -> Problem {
  proved require catalog.has_each_once(useful.sources)
  claim useful.is_posed_as(catalog, goals, result)

  offers = useful.sources.map(name => offer_of(catalog.sources[name], useful.fields))
  proof costs_fit(catalog, useful.sources)
  prove offers.map(offer => offer.cost) == useful.sources.map(name => catalog.cost(name))
  Problem.new(useful.fields.size, offers, numbers_of(goals, useful.fields))
}

fn offer_of(source: Source, fields: Set<Text>) -> Offer {
  claim is_offer_of(source, fields.keys(), result)

  Offer {
    needs: numbers_of(source.needs, fields),
    gives: numbers_of(source.gives, fields),
    cost: source.cost,
  }
}

// Returns the position in `fields` of each name that's there, without repeats.
fn numbers_of(names: [Text], fields: Set<Text>) -> List<Int> {
  claim are_numbers_of(names, fields.keys(), result)

  var numbers = names.filter_map(name => fields.position(name))
  numbers.sort()
  numbers.dedup()
  numbers
}

// The claims above are written in these terms.

pub spec fn Choice.lists_what_it_uses(self, catalog: Catalog, wanted: [Text]) -> Bool {
  (every field in wanted { @relies_on.has(field) }) and every name in @sources {
    catalog.sources.get(name) is some(source) and every key in source.needs { @relies_on.has(key) }
  }
}

// The cost of those of these sources that haven't been asked.
pub spec fn cost_of_rest(catalog: Catalog, names: [Text], asked: Set<Text>) -> Int {
  names.sum(name => if asked.has(name) { 0 } else { catalog.cost(name) })
}

// Whether its plan fits in what's left, and none of its prices does.
pub spec fn Selection.is_within(self, catalog: Catalog, asked: Set<Text>, left: Int) -> Bool {
  catalog.has_each_once(@choice.sources)
    and @choice.lists_what_it_uses(catalog, @taken.keys())
    and cost_of_rest(catalog, @choice.sources, asked) <= left
    and every field, quote in @prices { quote.field == field and quote.price > left }
}

pub spec data Reached { fields: List<Text> }

// Whether asking these sources, starting from the known fields, can't get stuck without this one.
pub spec fn leads_to(catalog: Catalog, known: [Text], names: [Text], field: Str) -> Bool {
  every reached: Reached {
    if is_stuck(catalog, known, names, reached) { reached.fields.has(field) }
  }
}

// Whether the fields reached include the known ones, and these sources could add nothing to them.
pub spec fn is_stuck(catalog: Catalog, known: [Text], names: [Text], reached: Reached) -> Bool {
  (every field in known { reached.fields.has(field) }) and every name in names {
    if catalog.sources.get(name) is some(source) { is_exhausted(source, reached.fields) }
  }
}

// The sources that a program has declared, checked once and indexed by field.

import ./proofs/lists { has_no_repeats, part_costs_less }

// Something that can be asked for fields, such as one endpoint of a service.
pub data Source {
  name: Text,
  // It can be asked once all of these fields are known.
  needs: List<Text> = [],
  gives: List<Text>,
  // What one lookup costs, in any unit that all of the sources share.
  cost: Int = 1,
  // Whether it charges only for a lookup that's answered as found.
  is_paid_per_match: Bool = false,
}

pub type CatalogError = repeated_name(Text) | negative_cost(Text) | costs_overflow

pub CatalogError is Shown {
  fn text(self) -> Text {
    match self {
      :repeated_name(name) => "two sources are named {name}"
      :negative_cost(name) => "source {name} has a negative cost"
      :costs_overflow => "the sources' costs add up to more than an Int can hold"
    }
  }
}

// The names of some sources for each field, in the order that they were declared.
type Index = Map<Text, List<Text>>

// A catalog never changes, and its copies share their memory, so one can serve many requests.
pub type Catalog {
  pub readonly sources: Frozen<Map<Text, Source>>,
  by_given: Frozen<Index>,
  by_needed: Frozen<Index>,
}
  // Each index lists just the sources that it should.
  claim every field: Text {
    every name: Text {
      listed(@by_given.value, field).has(name)
        == (@sources.get(name) is some(source) and source.gives.has(field))
    }
  }
  claim every field: Text {
    every name: Text {
      listed(@by_needed.value, field).has(name)
        == (@sources.get(name) is some(source) and source.needs.has(field))
    }
  }
  claim every name, source in @sources.value { source.name == name and source.cost >= 0 }
  claim @sources.values().sum(source => source.cost) <= Int.max_value()

pub fn Catalog.new(sources: [Source]) -> Catalog fails CatalogError {
  // A catalog is refused for just these three reasons.
  claim succeeds
    == (sources.all_distinct(source => source.name)
      and (every source in sources { source.cost >= 0 })
      and sources.sum(source => source.cost) <= Int.max_value())

  claim if succeeds {
    (every source in sources { result.sources.get(source.name) == source })
      and every name, source in result.sources.value { source.name == name and sources.has(source) }
  }

  var by_name = Map<Text, Source>(), total_cost = 0
  for at, source in sources {
    invariant total_cost == by_name.values().sum(each => each.cost)
    invariant total_cost == sources[..at].sum(each => each.cost)
    invariant every name, _ in by_name {
      any earlier in 0..at { sources[earlier].name == name }
    }

    if by_name.has(source.name) { fail :repeated_name(source.name) }
    if source.cost < 0 { fail :negative_cost(source.name) }

    // No plan costs more than this total, so the planner's sums can't overflow.
    total_cost = total_cost.checked_add(source.cost) else fail :costs_overflow
    by_name[source.name] = source
  }

  Catalog {
    by_given: Frozen.of(index_by(by_name, source => source.gives)),
    by_needed: Frozen.of(index_by(by_name, source => source.needs)),
    sources: Frozen.of(by_name),
  }
}

// Generic code has to look a source up by this, and not by an index. A guard in generic code is
// proved again for each user's type, without the claims that it needs, and would stop their
// release.
internal fn Catalog.source(self, name: Str) -> read Source {
  proved require @sources.has(name)

  @sources[name]
}

// Where a source stands in the order that they were declared.
internal fn Catalog.position(self, name: Str) -> Int {
  proved require @sources.has(name)

  @sources.position(name) else never
}

// The names of the sources that give a field.
internal fn Catalog.givers(self, field: Str) -> [Text] { listed(@by_given.value, field) }

// The names of the sources that need a field as a key.
internal fn Catalog.users(self, field: Str) -> [Text] { listed(@by_needed.value, field) }

// Every field that a source needs or gives. A set of these can only grow so far.
internal spec fn Catalog.fields(self) -> [Text] {
  claim every _, source in @sources.value {
    (every key in source.needs { result.has(key) })
      and every field in source.gives { result.has(field) }
  }

  @sources.values().flat_map(source => source.needs + source.gives)
}

// Whether each of these is the name of a source, and none is there twice.
internal spec fn Catalog.has_each_once(self, names: [Text]) -> Bool {
  has_no_repeats(names) and every name in names { @sources.has(name) }
}

internal spec fn Catalog.cost(self, name: Text) -> Int { @sources.get(name)?.cost else 0 }

internal spec fn Catalog.pays_per_match(self, name: Text) -> Bool {
  @sources.get(name) is some(source) and source.is_paid_per_match
}

internal spec fn Catalog.cost_to_ask(self, name: Text) -> Int {
  if @pays_per_match(name) { 0 } else { @cost(name) }
}

internal proof fn costs_fit(catalog: Catalog, names: [Text]) {
  require catalog.has_each_once(names)
  claim names.sum(name => catalog.cost(name)) <= Int.max_value()

  prove catalog.sources.keys().map(name => catalog.cost(name))
    == catalog.sources.values().map(source => source.cost)

  part_costs_less(names, catalog.sources.keys(), name => catalog.cost(name))
}

fn listed(index: Index, field: Str) -> [Text] {
  if index.get(field) is some(names) { names } else { [] }
}

fn index_by(sources: Map<Text, Source>, fields_of: fn(Source) -> List<Text>) -> Index {
  claim every field: Text {
    every name: Text {
      listed(result, field).has(name)
        == (sources.get(name) is some(source) and fields_of(source).has(field))
    }
  }

  var index = Index()
  for name, source in sources {
    invariant every field: Text {
      every other: Text {
        if listed(index, field).has(other) {
          sources.get(other) is some(each) and fields_of(each).has(field)
        }
      }
    }

    list_under(edit index, fields_of(source), name)
  }

  index
}

fn list_under(edit index: Index, fields: [Text], name: Str) {
  claim every field: Text {
    every other: Text {
      listed(index, field).has(other)
        == (listed(old index, field).has(other) or (other == name and fields.has(field)))
    }
  }

  for field in fields {
    edit names = index.get_or_insert(field, [])
    if names.last() != name { names.push(name) }  // A source may list a field twice.
  }
}

// Where chains can lead, and how that changes as sources are asked.

part of reach

// Once every source is spent or exhausted, no chain leads outside the fields reached.
pub proof fn nothing_escapes(
  catalog: Catalog,
  known: [Text],
  spent: [Text],
  reached: [Text],
  field: Text,
) {
  require every each in known { reached.has(each) }
  require every name, source in catalog.sources.value {
    spent.has(name) or is_exhausted(source, reached)
  }

  claim if could_supply(catalog, known, spent, field) { reached.has(field) }

  prove every chain: Chain {
    if can_follow(catalog, known, spent, chain.names) and supplies(catalog, chain.names, field) {
      reached.has(field)
    }
  } by {
    no_chain_escapes(catalog, known, spent, reached, chain.names)
  }
}

proof fn no_chain_escapes(
  catalog: Catalog,
  known: [Text],
  spent: [Text],
  reached: [Text],
  names: [Text],
) {
  require every field in known { reached.has(field) }
  require every name, source in catalog.sources.value {
    spent.has(name) or is_exhausted(source, reached)
  }

  claim if can_follow(catalog, known, spent, names) {
    every field: Text {
      if supplies(catalog, names, field) { reached.has(field) }
    }
  }

  if names.size > 0 {
    no_chain_escapes(catalog, known, spent, reached, names[..names.size - 1])
  }
}

// Spending sources loses no field, if all that they give is counted as known.
pub proof fn counting_on_loses_nothing(
  catalog: Catalog,
  known: [Text],
  spent: [Text],
  more_known: [Text],
  more_spent: [Text],
  field: Text,
) {
  require is_counted_on(catalog, known, spent, more_known, more_spent)
  claim if could_supply(catalog, known, spent, field) {
    more_known.has(field) or could_supply(catalog, more_known, more_spent, field)
  }

  prove every chain: Chain {
    if can_follow(catalog, known, spent, chain.names) and supplies(catalog, chain.names, field) {
      more_known.has(field) or could_supply(catalog, more_known, more_spent, field)
    }
  } by {
    rest_can_be_followed(catalog, known, spent, more_known, more_spent, chain.names)
  }
}

pub spec fn is_counted_on(
  catalog: Catalog,
  known: [Text],
  spent: [Text],
  more_known: [Text],
  more_spent: [Text],
) -> Bool {
  (every field in known { more_known.has(field) }) and every name in more_spent {
    spent.has(name)
      or if catalog.sources.get(name) is some(source) {
        every field in source.gives { more_known.has(field) }
      }
  }
}

proof fn rest_can_be_followed(
  catalog: Catalog,
  known: [Text],
  spent: [Text],
  more_known: [Text],
  more_spent: [Text],
  names: [Text],
) {
  require is_counted_on(catalog, known, spent, more_known, more_spent)
  require can_follow(catalog, known, spent, names)

  spec rest = names.filter(name => not more_spent.has(name))
  claim can_follow(catalog, more_known, more_spent, rest)
  claim every field: Text {
    if supplies(catalog, names, field) { more_known.has(field) or supplies(catalog, rest, field) }
  }

  if names.size > 0 {
    rest_can_be_followed(catalog, known, spent, more_known, more_spent, names[..names.size - 1])
  }
}

// A source's answer brings nothing within reach that wasn't, since a chain could begin with it.
pub proof fn answer_opens_nothing(
  catalog: Catalog,
  known: [Text],
  spent: [Text],
  first: Text,
  more_known: [Text],
  more_spent: [Text],
  field: Text,
) {
  require is_after(catalog, known, spent, first, more_known, more_spent)
  claim if more_known.has(field) {
    known.has(field) or could_supply(catalog, known, spent, field)
  }

  claim if could_supply(catalog, more_known, more_spent, field) {
    could_supply(catalog, known, spent, field)
  }

  prove can_follow(catalog, known, spent, Chain { names: [first] }.names)
  prove every chain: Chain {
    if can_follow(catalog, more_known, more_spent, chain.names)
        and supplies(catalog, chain.names, field) {
      could_supply(catalog, known, spent, field)
    }
  } by {
    spec whole = Chain { names: [first] + chain.names }
    whole_can_be_followed(catalog, known, spent, first, more_known, more_spent, chain.names)
    prove can_follow(catalog, known, spent, whole.names) and supplies(catalog, whole.names, field)
  }
}

// Whether `first` could be asked, and gave every field that has become known.
pub spec fn is_after(
  catalog: Catalog,
  known: [Text],
  spent: [Text],
  first: Text,
  more_known: [Text],
  more_spent: [Text],
) -> Bool {
  catalog.sources.get(first) is some(source)
    and not spent.has(first)
    and (every key in source.needs { known.has(key) })
    and (every field in more_known { known.has(field) or source.gives.has(field) })
    and every name in spent { more_spent.has(name) }
}

proof fn whole_can_be_followed(
  catalog: Catalog,
  known: [Text],
  spent: [Text],
  first: Text,
  more_known: [Text],
  more_spent: [Text],
  names: [Text],
) {
  require is_after(catalog, known, spent, first, more_known, more_spent)
  require can_follow(catalog, more_known, more_spent, names)
  claim can_follow(catalog, known, spent, [first] + names)

  if names.size > 0 {
    spec earlier = names[..names.size - 1]
    whole_can_be_followed(catalog, known, spent, first, more_known, more_spent, earlier)
  }
}

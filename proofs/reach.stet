// Where chains can lead, and how that changes as sources are asked.

part of reach

// Once every source is excluded or exhausted, no chain leads outside the fields reached.
pub proof fn nothing_escapes(
  catalog: Catalog,
  known: [Text],
  excluded: [Text],
  reached: [Text],
  field: Text,
) {
  require every each in known { reached.has(each) }
  require every name, source in catalog.sources.value {
    excluded.has(name) or is_exhausted(source, reached)
  }

  claim if could_supply(catalog, known, excluded, field) { reached.has(field) }

  prove every chain: Chain {
    if is_chain(catalog, known, excluded, chain.names) and supplies(catalog, chain.names, field) {
      reached.has(field)
    }
  } by {
    no_chain_escapes(catalog, known, excluded, reached, chain.names)
  }
}

proof fn no_chain_escapes(
  catalog: Catalog,
  known: [Text],
  excluded: [Text],
  reached: [Text],
  names: [Text],
) {
  require every field in known { reached.has(field) }
  require every name, source in catalog.sources.value {
    excluded.has(name) or is_exhausted(source, reached)
  }

  claim if is_chain(catalog, known, excluded, names) {
    every field: Text {
      if supplies(catalog, names, field) { reached.has(field) }
    }
  }

  if names.size > 0 {
    no_chain_escapes(catalog, known, excluded, reached, names[..names.size - 1])
  }
}

// Excluding sources loses no field, if all that they give is counted as known.
pub proof fn counting_on_loses_nothing(
  catalog: Catalog,
  known: [Text],
  excluded: [Text],
  more_known: [Text],
  more_excluded: [Text],
  field: Text,
) {
  require is_counted_on(catalog, known, excluded, more_known, more_excluded)
  claim if could_supply(catalog, known, excluded, field) {
    more_known.has(field) or could_supply(catalog, more_known, more_excluded, field)
  }

  prove every chain: Chain {
    if is_chain(catalog, known, excluded, chain.names) and supplies(catalog, chain.names, field) {
      more_known.has(field) or could_supply(catalog, more_known, more_excluded, field)
    }
  } by {
    rest_is_a_chain(catalog, known, excluded, more_known, more_excluded, chain.names)
  }
}

pub spec fn is_counted_on(
  catalog: Catalog,
  known: [Text],
  excluded: [Text],
  more_known: [Text],
  more_excluded: [Text],
) -> Bool {
  (every field in known { more_known.has(field) }) and every name in more_excluded {
    excluded.has(name)
      or if catalog.sources.get(name) is some(source) {
        every field in source.gives { more_known.has(field) }
      }
  }
}

proof fn rest_is_a_chain(
  catalog: Catalog,
  known: [Text],
  excluded: [Text],
  more_known: [Text],
  more_excluded: [Text],
  names: [Text],
) {
  require is_counted_on(catalog, known, excluded, more_known, more_excluded)
  require is_chain(catalog, known, excluded, names)

  spec rest = names.filter(name => not more_excluded.has(name))
  claim is_chain(catalog, more_known, more_excluded, rest)
  claim every field: Text {
    if supplies(catalog, names, field) { more_known.has(field) or supplies(catalog, rest, field) }
  }

  if names.size > 0 {
    rest_is_a_chain(catalog, known, excluded, more_known, more_excluded, names[..names.size - 1])
  }
}

// A source's answer brings nothing within reach that wasn't, since a chain could begin with it.
pub proof fn answer_opens_nothing(
  catalog: Catalog,
  known: [Text],
  excluded: [Text],
  first: Text,
  more_known: [Text],
  more_excluded: [Text],
  field: Text,
) {
  require is_after(catalog, known, excluded, first, more_known, more_excluded)
  claim if more_known.has(field) {
    known.has(field) or could_supply(catalog, known, excluded, field)
  }

  claim if could_supply(catalog, more_known, more_excluded, field) {
    could_supply(catalog, known, excluded, field)
  }

  prove is_chain(catalog, known, excluded, Chain { names: [first] }.names)
  prove every chain: Chain {
    if is_chain(catalog, more_known, more_excluded, chain.names)
        and supplies(catalog, chain.names, field) {
      could_supply(catalog, known, excluded, field)
    }
  } by {
    spec whole = Chain { names: [first] + chain.names }
    whole_is_a_chain(catalog, known, excluded, first, more_known, more_excluded, chain.names)
    prove is_chain(catalog, known, excluded, whole.names) and supplies(catalog, whole.names, field)
  }
}

// Whether `first` could be asked, and gave every field that has become known.
pub spec fn is_after(
  catalog: Catalog,
  known: [Text],
  excluded: [Text],
  first: Text,
  more_known: [Text],
  more_excluded: [Text],
) -> Bool {
  catalog.sources.get(first) is some(source)
    and not excluded.has(first)
    and (every key in source.needs { known.has(key) })
    and (every field in more_known { known.has(field) or source.gives.has(field) })
    and every name in excluded { more_excluded.has(name) }
}

proof fn whole_is_a_chain(
  catalog: Catalog,
  known: [Text],
  excluded: [Text],
  first: Text,
  more_known: [Text],
  more_excluded: [Text],
  names: [Text],
) {
  require is_after(catalog, known, excluded, first, more_known, more_excluded)
  require is_chain(catalog, more_known, more_excluded, names)
  claim is_chain(catalog, known, excluded, [first] + names)

  if names.size > 0 {
    spec earlier = names[..names.size - 1]
    whole_is_a_chain(catalog, known, excluded, first, more_known, more_excluded, earlier)
  }
}

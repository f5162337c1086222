// Why the plan being followed keeps leading to the wanted fields.

part of gather

// Whether asking those of these sources that haven't answered leads to every wanted field that any
// chain could supply.
spec fn covers(
  catalog: Catalog,
  wanted: [Text],
  known: [Text],
  answered: [Text],
  names: [Text],
) -> Bool {
  every field in wanted {
    if reach.could_supply(catalog, known, answered, field) {
      planning.leads_to(catalog, known, names.filter(name => not answered.has(name)), field)
    }
  }
}

spec fn Gathering.is_covered_by(self, planned: [Text]) -> Bool {
  covers(@catalog, @wanted, @values.keys(), @endings.keys(), @asked.keys() + planned)
}

// Whether these are just the known fields and those that the lookups that are out should give.
spec fn Gathering.is_expected(self, fields: Set<Text>) -> Bool {
  every field: Text {
    fields.has(field) == (@values.has(field) or any name in @asked { @is_bringing(name, field) })
  }
}

spec fn Gathering.is_bringing(self, name: Text, field: Text) -> Bool {
  not @endings.has(name) and @catalog.sources.get(name) is some(source) and source.gives.has(field)
}

// A choice that counts on the lookups that are out covers the wanted fields along with them.
proof fn new_choice_covers<V: Owned + Copy>(
  gathering: Gathering<V>,
  expected: Set<Text>,
  chosen: [Text],
) {
  spec catalog = gathering.catalog
  spec known = gathering.values.keys()
  spec answered = gathering.endings.keys()
  spec asked = gathering.asked.keys()

  require gathering.is_expected(expected), every name in chosen { not gathering.asked.has(name) }
  require every field in gathering.wanted {
    if reach.could_supply(catalog, expected.keys(), asked, field) {
      planning.leads_to(catalog, expected.keys(), chosen, field)
    }
  }

  claim gathering.is_covered_by(chosen)

  keys_of_map(gathering.values)
  keys_of_map(gathering.endings)
  keys_of_set(gathering.asked)
  keys_of_set(expected)
  spec to_answer = (asked + chosen).filter(name => not answered.has(name))
  prove every name in asked { answered.has(name) or to_answer.has(name) }
  prove every name in chosen { to_answer.has(name) }
  prove every reached: Reached {
    if planning.is_stuck(catalog, known, to_answer, reached) {
      planning.is_stuck(catalog, expected.keys(), chosen, reached)
    }
  } by {
    prove every name in gathering.asked {
      answered.has(name) or every field in catalog.sources[name].gives { reached.fields.has(field) }
    }

    prove every field in expected { reached.fields.has(field) }
  }

  prove every field in gathering.wanted {
    if reach.could_supply(catalog, known, answered, field) {
      planning.leads_to(catalog, known, to_answer, field)
    }
  } by {
    reach.counting_on_loses_nothing(catalog, known, answered, expected.keys(), asked, field)
  }
}

proof fn asking_keeps_cover<V: Owned + Copy>(
  before: Gathering<V>,
  asked: Set<Text>,
  planned: [Text],
) {
  spec catalog = before.catalog
  spec known = before.values.keys()
  spec answered = before.endings.keys()

  require before.is_covered_by(planned), asked.has_all(before.asked)

  claim covers(catalog, before.wanted, known, answered, asked.keys() + planned)

  keys_of_set(before.asked)
  keys_of_set(asked)
  spec were_to_answer = (before.asked.keys() + planned).filter(name => not answered.has(name))
  spec to_answer = (asked.keys() + planned).filter(name => not answered.has(name))
  prove every name in were_to_answer { to_answer.has(name) }
  prove every reached: Reached {
    if planning.is_stuck(catalog, known, to_answer, reached) {
      planning.is_stuck(catalog, known, were_to_answer, reached)
    }
  }
}

// With no lookup out and none ready, the plan is stuck on the known fields. So those include all
// that it leads to.
proof fn stuck_is_finished<V: Owned + Copy>(gathering: Gathering<V>, planned: [Text]) {
  spec catalog = gathering.catalog
  spec known = gathering.values.keys()
  spec answered = gathering.endings.keys()
  spec names = gathering.asked.keys() + planned
  spec is_idle = (every name in gathering.asked { gathering.endings.has(name) })
    and every name in planned {
      gathering.asked.has(name)
        or (catalog.sources.get(name) is some(source)
          and any key in source.needs { not gathering.values.has(key) })
    }

  require gathering.is_covered_by(planned)

  claim if is_idle { gathering.can_finish() }

  keys_of_map(gathering.values)
  keys_of_map(gathering.endings)
  prove if is_idle {
    planning.is_stuck(catalog, known, names.filter(name => not answered.has(name)), Reached {
      fields: known,
    })
  }
}

// An answer brings no lost field back, and one that has all that the plan relies on leaves the
// plan as good as it was.
proof fn answering_keeps_cover<V: Owned + Copy>(
  before: Gathering<V>,
  source: Text,
  values: Map<Text, V>,
  endings: Map<Text, Ending>,
) {
  spec catalog = before.catalog
  spec known = before.values.keys()
  spec answered = before.endings.keys()
  spec names = before.asked.keys() + (before.choice?.sources else [])
  spec is_enough = before.choice is some(choice)
    and catalog.sources.get(source) is some(answerer)
    and every field in answerer.gives { values.has(field) or not choice.relies_on.has(field) }

  require before.is_out(source)
  require every name: Text {
    endings.has(name) == (before.endings.has(name) or name == source)
  }

  require every field, _ in before.values { values.has(field) }
  require every field, _ in values {
    before.values.has(field) or before.is_bringing(source, field)
  }

  claim every field: Text {
    if before.is_lost(field) {
      not values.has(field)
        and not reach.could_supply(catalog, values.keys(), endings.keys(), field)
    }
  }

  claim if is_enough {
    covers(catalog, before.wanted, values.keys(), endings.keys(), names)
  }

  keys_of_map(before.values)
  keys_of_map(before.endings)
  keys_of_map(values)
  keys_of_map(endings)
  prove every field: Text {
    (before.could_supply(field)
        or not reach.could_supply(catalog, values.keys(), endings.keys(), field))
      and (before.could_supply(field) or known.has(field) or not values.has(field))
  } by {
    reach.answer_opens_nothing(
      catalog,
      known,
      answered,
      source,
      values.keys(),
      endings.keys(),
      field,
    )
  }

  spec were_to_answer = names.filter(name => not answered.has(name))
  spec to_answer = names.filter(name => not endings.keys().has(name))
  prove every name in were_to_answer { name == source or to_answer.has(name) }
  prove every reached: Reached {
    if is_enough and planning.is_stuck(catalog, values.keys(), to_answer, reached) {
      every field in before.wanted { reached.fields.has(field) or not before.could_supply(field) }
    }
  } by {
    // The fields that were left out would have let no other planned source go ahead.
    spec gives = catalog.sources[source].gives
    spec in_full = Reached { fields: reached.fields + gives }
    prove every name in to_answer {
      catalog.sources.get(name) is some(each)
        and every key in each.needs { reached.fields.has(key) or not gives.has(key) }
    }

    prove every field: Text {
      in_full.fields.has(field) == (reached.fields.has(field) or gives.has(field))
    }

    prove every name in to_answer { reach.is_exhausted(catalog.sources[name], in_full.fields) }
    prove reach.is_exhausted(catalog.sources[source], in_full.fields)
    prove every field in known { in_full.fields.has(field) }
    prove planning.is_stuck(catalog, known, were_to_answer, in_full)
    prove every field in before.wanted {
      in_full.fields.has(field) or not before.could_supply(field)
    }
  }
}

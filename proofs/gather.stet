// Why the plan being followed keeps leading to the wanted fields.

part of gather

// Whether asking those of these sources that haven't answered leads to a field.
spec fn leads_on(
  catalog: Catalog,
  known: [Text],
  answered: [Text],
  names: [Text],
  field: Text,
) -> Bool {
  planning.leads_to(catalog, known, names.filter(name => not answered.has(name)), field)
}

spec fn Gathering.is_coming(self, planned: [Text], field: Text) -> Bool {
  leads_on(@catalog, @values.keys(), @endings.keys(), @asked.keys() + planned, field)
}

// Whether a choice leads to every wanted field that any chain could supply.
spec fn Gathering.leads_to_all(self, choice: Choice) -> Bool {
  @catalog.has_each_once(choice.sources)
    and choice.lists_what_it_uses(@catalog, @wanted)
    and every field in @wanted {
      if @could_supply(field) { @is_coming(choice.sources, field) }
    }
}

// Whether a selection fits the budget and leads to the fields taken, or has priced all the others.
spec fn Gathering.can_follow(self, selection: Selection) -> Bool {
  @budget is some(budget)
    and selection.is_within(@catalog, @asked, budget - @committed)
    and (every field in selection.taken { @is_coming(selection.choice.sources, field) })
    and if selection.taken.is_empty() {
      every field in @wanted { selection.prices.has(field) or not @is_open(field) }
    }
}

// Whether these are just the known fields and those that the lookups that are out should give.
spec fn Gathering.is_expected(self, fields: Set<Text>) -> Bool {
  every field: Text {
    fields.has(field) == (@values.has(field) or any name in @asked { @is_bringing(name, field) })
  }
}

spec fn Gathering.is_bringing(self, name: Text, field: Text) -> Bool {
  not @endings.has(name) and @catalog.sources.get(name) is some(source) and source.gives.has(field)
}

// A choice that counts on the lookups that are out leads to its fields along with them, and no
// field is lost by counting on them.
proof fn counting_on_is_safe<V: Owned + Copy>(
  gathering: Gathering<V>,
  expected: Set<Text>,
  chosen: [Text],
) {
  spec catalog = gathering.catalog
  spec known = gathering.values.keys()
  spec answered = gathering.endings.keys()
  spec asked = gathering.asked.keys()

  require gathering.is_expected(expected), every name in chosen { not gathering.asked.has(name) }

  claim every field: Text {
    if expected.has(field) or planning.leads_to(catalog, expected.keys(), chosen, field) {
      gathering.is_coming(chosen, field)
    }
  }

  claim every field: Text {
    if gathering.could_supply(field) {
      expected.has(field) or reach.could_supply(catalog, expected.keys(), asked, field)
    }
  } by {
    reach.counting_on_loses_nothing(catalog, known, answered, expected.keys(), asked, field)
  }

  keys_of_map(gathering.values)
  keys_of_map(gathering.endings)
  keys_of_set(gathering.asked)
  keys_of_set(expected)
  spec to_answer = (asked + chosen).filter(name => not answered.has(name))
  prove every name in asked { answered.has(name) or to_answer.has(name) }
  prove every name in chosen { to_answer.has(name) }
  prove every reached: Reached {
    if planning.is_stuck(catalog, known, to_answer, reached) {
      planning.is_stuck(catalog, expected.keys(), chosen, reached)
    }
  } by {
    prove every name in gathering.asked {
      answered.has(name) or every field in catalog.sources[name].gives { reached.fields.has(field) }
    }

    prove every field in expected { reached.fields.has(field) }
  }
}

proof fn asking_pays(
  catalog: Catalog,
  planned: [Text],
  before: Set<Text>,
  after: Set<Text>,
  name: Text,
) {
  require catalog.has_each_once(planned), not before.has(name)
  require every each: Text { after.has(each) == (before.has(each) or each == name) }
  claim cost_of_rest(catalog, planned, after)
    == cost_of_rest(catalog, planned, before)
      - if planned.has(name) { catalog.cost(name) } else { 0 }

  if planned.size > 0 {
    asking_pays(catalog, planned[..planned.size - 1], before, after, name)
  }
}

// What's spent and held is no more than the cost of all that's been asked, so it fits in an Int.
proof fn totals_fit(catalog: Catalog, endings: Map<Text, Ending>, asked: [Text]) {
  require catalog.has_each_once(asked)
  claim asked.sum(name => charge(catalog, endings, name))
      + asked.sum(name => hold(catalog, endings, name))
    <= Int.max_value()

  catalogs.costs_fit(catalog, asked)
  prove asked.sum(name => charge(catalog, endings, name))
      + asked.sum(name => hold(catalog, endings, name))
    <= asked.sum(name => catalog.cost(name))
}

// There's enough held to pay for any one match, or to free for a miss.
proof fn holds_cover(catalog: Catalog, endings: Map<Text, Ending>, asked: [Text], source: Text) {
  require asked.has(source)
  claim hold(catalog, endings, source) <= asked.sum(name => hold(catalog, endings, name))
}

proof fn only_lookups_out_hold(catalog: Catalog, endings: Map<Text, Ending>, asked: Set<Text>) {
  claim asked.keys().sum(name => hold(catalog, endings, name)) == 0
    or any name in asked { not endings.has(name) }
}

// An answer changes only what its own source has charged and may still charge.
proof fn answering_settles(
  catalog: Catalog,
  before: Map<Text, Ending>,
  after: Map<Text, Ending>,
  asked: [Text],
  source: Text,
) {
  require has_no_repeats(asked), asked.has(source)
  require every name: Text { name == source or after.get(name) == before.get(name) }
  claim asked.sum(name => charge(catalog, after, name)) - charge(catalog, after, source)
    == asked.sum(name => charge(catalog, before, name)) - charge(catalog, before, source)
  claim asked.sum(name => hold(catalog, after, name)) - hold(catalog, after, source)
    == asked.sum(name => hold(catalog, before, name)) - hold(catalog, before, source)

  if asked.find(source) is some(at) {
    sum_differs_at(
      asked,
      at,
      name => charge(catalog, after, name),
      name => charge(catalog, before, name),
    )
    sum_differs_at(
      asked,
      at,
      name => hold(catalog, after, name),
      name => hold(catalog, before, name),
    )
  }
}

proof fn asking_keeps_coming<V: Owned + Copy>(
  before: Gathering<V>,
  asked: Set<Text>,
  planned: [Text],
) {
  spec catalog = before.catalog
  spec known = before.values.keys()
  spec answered = before.endings.keys()

  require asked.has_all(before.asked)

  claim every field: Text {
    if before.is_coming(planned, field) {
      leads_on(catalog, known, answered, asked.keys() + planned, field)
    }
  }

  keys_of_set(before.asked)
  spec were_to_answer = (before.asked.keys() + planned).filter(name => not answered.has(name))
  spec to_answer = (asked.keys() + planned).filter(name => not answered.has(name))
  prove every name in were_to_answer { to_answer.has(name) }
  prove every reached: Reached {
    if planning.is_stuck(catalog, known, to_answer, reached) {
      planning.is_stuck(catalog, known, were_to_answer, reached)
    }
  }
}

// With no lookup out and none ready, the plan is stuck on the known fields. So those include all
// that it leads to.
proof fn nothing_more_is_coming<V: Owned + Copy>(gathering: Gathering<V>, planned: [Text]) {
  spec catalog = gathering.catalog
  spec known = gathering.values.keys()
  spec answered = gathering.endings.keys()
  spec names = gathering.asked.keys() + planned
  spec is_idle = (every name in gathering.asked { gathering.endings.has(name) })
    and every name in planned {
      gathering.asked.has(name)
        or (catalog.sources.get(name) is some(source)
          and any key in source.needs { not gathering.values.has(key) })
    }

  claim every field: Text {
    if is_idle and gathering.is_coming(planned, field) { gathering.values.has(field) }
  }

  keys_of_map(gathering.values)
  keys_of_map(gathering.endings)
  prove if is_idle {
    planning.is_stuck(catalog, known, names.filter(name => not answered.has(name)), Reached {
      fields: known,
    })
  }
}

// Whether a lookup that was out has been answered, and gave every field that has become known.
spec fn Gathering.is_answered_with(
  self,
  source: Text,
  values: Map<Text, V>,
  endings: Map<Text, Ending>,
) -> Bool {
  @is_out(source)
    and (every name: Text { endings.has(name) == (@endings.has(name) or name == source) })
    and (every field, _ in @values { values.has(field) })
    and every field, _ in values { @values.has(field) or @is_bringing(source, field) }
}

// An answer brings no lost field back.
proof fn lost_stays_lost<V: Owned + Copy>(
  before: Gathering<V>,
  source: Text,
  values: Map<Text, V>,
  endings: Map<Text, Ending>,
) {
  spec catalog = before.catalog
  spec known = before.values.keys()
  spec answered = before.endings.keys()

  require before.is_answered_with(source, values, endings)

  claim every field: Text {
    (before.could_supply(field)
        or not reach.could_supply(catalog, values.keys(), endings.keys(), field))
      and (before.could_supply(field) or before.values.has(field) or not values.has(field))
  } by {
    reach.answer_opens_nothing(
      catalog,
      known,
      answered,
      source,
      values.keys(),
      endings.keys(),
      field,
    )
  }

  keys_of_map(before.values)
  keys_of_map(endings)
}

// A plan that relies on none of the fields that an answer lacks is as good as it was.
proof fn answering_keeps_plans<V: Owned + Copy>(
  before: Gathering<V>,
  source: Text,
  values: Map<Text, V>,
  endings: Map<Text, Ending>,
  lacking: [Text],
) {
  spec catalog = before.catalog
  spec asked = before.asked.keys()

  require before.is_answered_with(source, values, endings)
  require every field: Text {
    lacking.has(field) == (before.is_bringing(source, field) and not values.has(field))
  }

  claim if before.plans.unbudgeted?.choice is some(choice)
      and every field in lacking { not choice.relies_on.has(field) } {
    every field in before.wanted {
      if reach.could_supply(catalog, values.keys(), endings.keys(), field) {
        leads_on(catalog, values.keys(), endings.keys(), asked + choice.sources, field)
      }
    }
  } by {
    lost_stays_lost(before, source, values, endings)
    if before.plans.unbudgeted is some(unbudgeted) {
      answering_keeps_coming(before, source, values, endings, unbudgeted.choice.sources)
    }
  }

  claim if before.plans.selection is some(selection)
      and every field in lacking { not selection.choice.relies_on.has(field) } {
    every field in selection.taken {
      leads_on(catalog, values.keys(), endings.keys(), asked + selection.choice.sources, field)
    }
  } by {
    if before.plans.selection is some(selection) {
      answering_keeps_coming(before, source, values, endings, selection.choice.sources)
      prove every field in selection.taken { not lacking.has(field) }
    }
  }
}

// After an answer that lacks none of a plan's keys, the plan still leads to all that it did, apart
// from the fields that the answer lacks.
proof fn answering_keeps_coming<V: Owned + Copy>(
  before: Gathering<V>,
  source: Text,
  values: Map<Text, V>,
  endings: Map<Text, Ending>,
  planned: [Text],
) {
  spec catalog = before.catalog
  spec known = before.values.keys()
  spec answered = before.endings.keys()
  spec names = before.asked.keys() + planned
  spec is_enough = every name in planned {
    catalog.sources.get(name) is some(each)
      and every key in each.needs { values.has(key) or not before.is_bringing(source, key) }
  }

  require before.is_answered_with(source, values, endings)

  claim every field: Text {
    if is_enough
        and before.is_coming(planned, field)
        and (values.has(field) or not before.is_bringing(source, field)) {
      leads_on(catalog, values.keys(), endings.keys(), names, field)
    }
  }

  keys_of_map(before.endings)
  keys_of_map(values)
  spec gives = catalog.sources[source].gives
  spec were_to_answer = names.filter(name => not answered.has(name))
  spec to_answer = names.filter(name => not endings.keys().has(name))
  prove every name in were_to_answer { name == source or to_answer.has(name) }
  prove every reached: Reached {
    if is_enough and planning.is_stuck(catalog, values.keys(), to_answer, reached) {
      every field: Text {
        if before.is_coming(planned, field) { reached.fields.has(field) or gives.has(field) }
      }
    }
  } by {
    // The fields that were left out would have let no other planned source go ahead.
    spec in_full = Reached { fields: reached.fields + gives }
    prove every field, _ in values { reached.fields.has(field) }
    prove every name in before.asked {
      catalog.sources.get(name) is some(each)
        and every key in each.needs { reached.fields.has(key) }
    }

    prove every name in planned {
      catalog.sources.get(name) is some(each)
        and every key in each.needs { reached.fields.has(key) or not gives.has(key) }
    }

    prove every name in to_answer {
      catalog.sources.get(name) is some(each)
        and every key in each.needs { reached.fields.has(key) or not gives.has(key) }
    }

    prove every field: Text {
      in_full.fields.has(field) == (reached.fields.has(field) or gives.has(field))
    }

    prove every name in to_answer { reach.is_exhausted(catalog.sources[name], in_full.fields) }
    prove reach.is_exhausted(catalog.sources[source], in_full.fields)
    prove every field in known { in_full.fields.has(field) }
    prove planning.is_stuck(catalog, known, were_to_answer, in_full)
  }
}

// Finds the fields that some chain of sources could still supply.
//
// A chain may not use an excluded source. A gathering excludes those that have answered, and a plan
// excludes all that have been asked.

import ./catalog { Catalog, Source }
import ./proofs/lists { keys_of_set }

part proofs/reach

// The names of some sources, in the order that they would be asked.
pub spec data Chain { names: List<Text> }

// Whether these sources could be asked in this order: none of them is excluded, and each one's keys
// are known or are given by an earlier one.
pub spec fn is_chain(catalog: Catalog, known: [Text], excluded: [Text], names: [Text]) -> Bool {
  last = names.last() else return true
  earlier = names[..names.size - 1]
  is_chain(catalog, known, excluded, earlier)
    and not excluded.has(last)
    and catalog.sources.get(last) is some(source)
    and every key in source.needs { known.has(key) or supplies(catalog, earlier, key) }
}

pub spec fn supplies(catalog: Catalog, names: [Text], field: Str) -> Bool {
  any name in names {
    catalog.sources.get(name) is some(source) and source.gives.has(field)
  }
}

pub spec fn could_supply(catalog: Catalog, known: [Text], excluded: [Text], field: Str) -> Bool {
  any chain: Chain {
    is_chain(catalog, known, excluded, chain.names) and supplies(catalog, chain.names, field)
  }
}

// Returns the known fields, and all that could be had from them without asking an excluded source.
pub fn reachable(catalog: Catalog, known: Set<Text>, excluded: Set<Text>) -> Set<Text> {
  claim every field: Text {
    result.has(field)
      == (known.has(field) or could_supply(catalog, known.keys(), excluded.keys(), field))
  }

  claim every name, source in catalog.sources.value {
    excluded.has(name) or is_exhausted(source, result.keys())
  }

  proof keys_of_set(known)
  proof keys_of_set(excluded)

  // `to_check` is a set, so that a source whose keys arrive together is checked once for them all.
  var reached = copy known, to_check = Set.of(catalog.sources.keys())
  spec var chain = Chain { names: [] }
  while pop(edit to_check) is some(name) {
    decreases (Size.largest() - reached.size, to_check.size)
    invariant every other in to_check { catalog.sources.has(other) }
    invariant reached.has_all(known)
    invariant every other, source in catalog.sources.value {
      excluded.has(other) or to_check.has(other) or is_exhausted(source, reached.keys())
    }

    invariant is_chain(catalog, known.keys(), excluded.keys(), chain.names)
    invariant every field in reached { known.has(field) or supplies(catalog, chain.names, field) }

    source = catalog.sources[name]
    if excluded.has(name) or not source.needs.all(key => reached.has(key)) { continue }
    spec before = reached
    proof keys_of_set(reached)
    add_fields(catalog, source.gives, edit reached, edit to_check)
    proof keys_of_set(reached)
    prove every other, each in catalog.sources.value {
      every key in each.needs {
        before.has(key) or not reached.has(key) or to_check.has(other)
      }
    }

    spec chain = Chain { names: chain.names + [name] }
  }

  proof keys_of_set(reached)
  prove every field: Text {
    if could_supply(catalog, known.keys(), excluded.keys(), field) { reached.has(field) }
  } by {
    nothing_escapes(catalog, known.keys(), excluded.keys(), reached.keys(), field)
  }

  reached
}

fn pop(edit names: Set<Text>) -> Text? {
  claim names.size == old names.size - Int(result is not none)

  if names.is_empty() { return none }
  name = copy names.key_at(names.size - 1)
  if not names.swap_remove(name) { never }  // This test lets `stet add` see that the set shrinks.
  name
}

// Adds fields to those reached, and has the sources that need a new one checked again.
fn add_fields(catalog: Catalog, fields: [Text], edit reached: Set<Text>, edit to_check: Set<Text>) {
  claim every field: Text {
    reached.has(field) == ((old reached).has(field) or fields.has(field))
  }

  claim every name in old to_check { to_check.has(name) }
  claim every name in to_check { (old to_check).has(name) or catalog.sources.has(name) }
  claim reached.size >= old reached.size
  claim reached.size > old reached.size or to_check.size == old to_check.size
  claim every field in reached {
    (old reached).has(field) or every name in catalog.users(field) { to_check.has(name) }
  }

  for field in fields {
    if reached.add(field) { to_check.extend(catalog.users(field)) }
  }
}

// Whether a source has nothing to add to the fields reached.
pub spec fn is_exhausted(source: Source, reached: [Text]) -> Bool {
  (any key in source.needs { not reached.has(key) })
    or every field in source.gives { reached.has(field) }
}

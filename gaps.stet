// Explains why a field can't be reached.

import ./catalog { Catalog }
import ./proofs/lists { keys_of_set }
import ./reach { is_exhausted }

// How a lookup ended.
pub type Ending = found | not_found | failed(Text)

// A field that can't be reached. Its causes begin with the field itself, and go on through the keys
// that its sources lack, nearest first.
pub data Gap { field: Text, causes: List<Cause> }

// Why one source can't give a field, or that there's no source for it.
pub type Cause =
  | no_source(field: Text)
  | failed(field: Text, source: Text, reason: Text)
  | not_found(field: Text, source: Text)
  | left_out(field: Text, source: Text)
  | lacks_keys(field: Text, source: Text, keys: List<Text>)

pub Gap is Shown {
  fn text(self) -> Text {
    "{@field} is unreachable: {@causes.map(cause => "{cause}").join("; ")}"
  }
}

pub Cause is Shown {
  fn text(self) -> Text {
    match self {
      :no_source(field) => "no source gives {field}"
      :failed(field, source, reason) => "{source} failed to give {field} ({reason})"
      :not_found(field, source) => "{source} found nothing for {field}"
      :left_out(field, source) => "{source} answered without {field}"
      :lacks_keys(field, source, keys) => "{source} needs {keys.join(" and ")} to give {field}"
    }
  }
}

// Explains a field that isn't among those that are reachable.
pub fn explain(
  catalog: Catalog,
  endings: Map<Text, Ending>,
  reachable: Set<Text>,
  field: Str,
) -> Gap {
  proved require not reachable.has(field)
  proved require every name, source in catalog.sources.value {
    endings.has(name) or is_exhausted(source, reachable.keys())
  }

  claim result.field == field and result.causes.size > 0
  claim every cause in result.causes {
    cause.is_true(catalog, endings) and every each in cause.missing() { not reachable.has(each) }
  }

  proof keys_of_set(reachable)
  var causes = List<Cause>(), missing = Set<Text>(), next = 0
  missing.add(field)
  while next < missing.size {
    // Only the catalog's fields are added.
    invariant every key in missing { key == field or catalog.fields().has(key) }
    invariant every key in missing { not reachable.has(key) }
    invariant missing.size > 0 and (next == 0 or causes.size > 0)
    invariant every cause in causes {
      cause.is_true(catalog, endings) and every each in cause.missing() { not reachable.has(each) }
    }

    decreases Size.largest() - next

    current = copy missing.key_at(next)
    next += 1
    if catalog.givers(current).is_empty() { causes.push(:no_source(current)) }
    for source in catalog.givers(current) {
      causes.push(match endings.get(source) {
        some(:failed(reason)) => :failed(current, source, reason)
        some(:not_found) => :not_found(current, source)
        some(:found) => :left_out(current, source)
        none => {
          keys = Set.of(catalog.sources[source].needs).difference(reachable)
          missing.add_all(keys)
          :lacks_keys(current, source, keys.into_list())
        }
      })
    }
  }

  Gap { field, causes }
}

// The claims above are written in these terms.

// Whether a cause agrees with what was declared and how the lookups ended.
internal spec fn Cause.is_true(self, catalog: Catalog, endings: Map<Text, Ending>) -> Bool {
  match self {
    :no_source(field) => every _, source in catalog.sources.value { not source.gives.has(field) }
    :failed(field, source, reason) => gives(catalog, source, field)
      and endings.get(source) is some(:failed(given))
      and given == reason
    :not_found(field, source) =>
      gives(catalog, source, field) and endings.get(source) is some(:not_found)
    :left_out(field, source) =>
      gives(catalog, source, field) and endings.get(source) is some(:found)
    :lacks_keys(field, source, keys) => gives(catalog, source, field)
      and not endings.has(source)
      and keys.size > 0
      and every key in keys { catalog.sources[source].needs.has(key) }
  }
}

// The fields that a cause says can't be had.
internal spec fn Cause.missing(self) -> [Text] {
  match self {
    :no_source(field) | :failed(field, _, _) | :not_found(field, _) | :left_out(field, _) => [field]
    :lacks_keys(field, _, keys) => [field] + keys
  }
}

spec fn gives(catalog: Catalog, name: Text, field: Text) -> Bool {
  catalog.sources.get(name) is some(source) and source.gives.has(field)
}

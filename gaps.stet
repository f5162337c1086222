// Explains why a field can't be reached.

import ./catalog { Catalog }

// How a lookup ended.
pub type Ending = found | not_found | failed(Text)

// A field that can't be reached. Its causes begin with the field itself, and go on through the keys
// that its sources lack, nearest first.
pub data Gap { field: Text, causes: List<Cause> }

// Why one source can't give a field, or that there's no source for it.
pub type Cause =
  | no_source(field: Text)
  | failed(field: Text, source: Text, reason: Text)
  | not_found(field: Text, source: Text)
  | left_out(field: Text, source: Text)
  | lacks_keys(field: Text, source: Text, keys: List<Text>)

pub Gap is Shown {
  fn text(self) -> Text {
    "{@field} is unreachable: {@causes.map(cause => "{cause}").join("; ")}"
  }
}

pub Cause is Shown {
  fn text(self) -> Text {
    match self {
      :no_source(field) => "no source gives {field}"
      :failed(field, source, reason) => "{source} failed to give {field} ({reason})"
      :not_found(field, source) => "{source} found nothing for {field}"
      :left_out(field, source) => "{source} answered without {field}"
      :lacks_keys(field, source, keys) => "{source} needs {keys.join(" and ")} to give {field}"
    }
  }
}

// Explains a field that isn't among those that are reachable.
pub fn explain(
  catalog: Catalog,
  endings: Map<Text, Ending>,
  reachable: Set<Text>,
  field: Str,
) -> Gap {
  claim result.field == field

  var causes = List<Cause>(), missing = Set<Text>(), next = 0
  missing.add(field)
  while next < missing.size {
    // Only the catalog's fields are added.
    invariant every key in missing { key == field or catalog.fields().has(key) }
    decreases Size.largest() - next

    current = copy missing.key_at(next)
    next += 1
    if catalog.givers(current).is_empty() { causes.push(:no_source(current)) }
    for source in catalog.givers(current) {
      causes.push(match endings.get(source) {
        some(:failed(reason)) => :failed(current, source, reason)
        some(:not_found) => :not_found(current, source)
        some(:found) => :left_out(current, source)
        none => {
          keys = Set.of(catalog.sources[source].needs).difference(reachable)
          missing.add_all(keys)
          :lacks_keys(current, source, keys.into_list())
        }
      })
    }
  }

  Gap { field, causes }
}

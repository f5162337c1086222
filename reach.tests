import ./catalog { Source }

// Returns the reachable fields in alphabetical order. Each name here is one letter.
fn reached(sources: [(Str, Str, Str)], known: Str, excluded: Str = "") -> Text {
  catalog = Catalog.new(sources.map(((name, needs, gives)) => {
    Source { name, needs: letters(needs), gives: letters(gives) }
  }))

  reachable(catalog, Set.of(letters(known)), Set.of(letters(excluded))).keys().sorted().join("")
}

fn letters(text: Str) -> List<Text> { text.char_list().map(letter => "{letter}") }

test "a chain is followed, whatever order it was declared in" {
  expect reached([("P", "a", "b"), ("Q", "b", "c"), ("R", "c", "d")], "a") == "abcd"
  expect reached([("R", "c", "d"), ("Q", "b", "c"), ("P", "a", "b")], "a") == "abcd"
}

test "a source needs all of its keys, and may have none" {
  expect reached([("P", "ab", "c")], "a") == "a"
  expect reached([("P", "ab", "c"), ("Q", "", "b")], "a") == "abc"
}

test "sources that need each other supply nothing until one of their keys is known" {
  cycle = [("P", "a", "b"), ("Q", "b", "a"), ("R", "c", "c")]
  expect reached(cycle, "") == ""
  expect reached(cycle, "b") == "ab"
}

test "an excluded source breaks only the chains that go through it" {
  sources = [("P", "a", "bx"), ("Q", "a", "b"), ("R", "b", "c")]
  expect reached(sources, "a", excluded: "P") == "abc"
  expect reached(sources, "a", excluded: "PQ") == "a"
}

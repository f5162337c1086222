// Catalogs of several shapes, at any size.

import gather { Source }
import random
import ./drawing { billed, overlapping }

pub data Workload { title: Text, sources: List<Source>, wanted: List<Text> }

// The same catalog, with every second source paid per match.
pub fn Workload.partly_per_match(self) -> Workload {
  sources = billed(@sources, :mixed)
  Workload { title: "{@title}, partly paid per match,", sources, wanted: @wanted }
}

// The same catalog, with its costs written in millionths, so that hardly any two are equal.
pub fn Workload.with_fine_costs(self) -> Workload {
  var rng = random.new(2), sources = copy @sources
  for edit source in sources { source.cost = source.cost * 1_000_000 - rng.below(1_000_000) }
  Workload { title: "{@title}, with fine costs,", sources, wanted: @wanted }
}

// Each source needs the field that the one after it gives, so a plan has a round for each.
pub fn chain(size: Size) -> Workload {
  sources = List.filled_by(size, at => Source {
    name: "s{at}",
    needs: if at == size - 1 { [] } else { ["f{at + 1}"] },
    gives: ["f{at}"],
  })

  Workload { title: "chain", sources, wanted: ["f0"] }
}

// A chain whose fields are all wanted, the dearest first.
pub fn ladder(size: Size) -> Workload {
  Workload {
    title: "ladder",
    sources: chain(size).sources,
    wanted: List.filled_by(size, at => "f{at}"),
  }
}

// Each field has two sources of its own.
pub fn wide(size: Size) -> Workload {
  sources =
    List.filled_by(size, at => Source { name: "s{at}", gives: ["f{at / 2}"], cost: 1 + at % 2 })
  Workload { title: "wide", sources, wanted: List.filled_by(size / 2, at => "f{at}") }
}

// The sources overlap at random, and two in five of their fields are wanted.
pub fn tangle(size: Size) -> Workload {
  var rng = random.new(1)
  sources = overlapping(edit rng, size, size / 2)
  Workload { title: "tangle", sources, wanted: List.filled_by(size / 5, at => "f{at}") }
}

// Each source gives two in five of the wanted fields, and needs as many of the keys, which all come
// from one more source.
pub fn broad(size: Size, field_count: Size, key_count: Size) -> Workload {
  var rng = random.new(1)
  wanted = List.filled_by(field_count, at => "f{at}")
  keys = List.filled_by(key_count, at => "k{at}")
  sources = List.filled_by(size, at => Source {
    name: "s{at}",
    needs: keys.filter(_ => rng.below(5) < 2),
    gives: wanted.filter(_ => rng.below(5) < 2),
    cost: 10 + rng.below(10),
  })

  Workload {
    title: "broad ({field_count} fields, {key_count} keys)",
    sources: sources + [Source { name: "login", gives: keys }],
    wanted,
  }
}

// A chain, and one dear source that would give all of its fields for as many keys.
pub fn hub(size: Size) -> Workload {
  Workload { sources, wanted, .. } = chain(size)
  fields = sources.flat_map(source => source.gives)
  keys = List.filled_by(size, at => "k{at}")
  bypass = [
    Source { name: "hub", needs: keys, gives: fields, cost: size },
    Source { name: "login", gives: keys },
  ]

  Workload { title: "hub", sources: sources + bypass, wanted }
}

// Every field comes through one of five dear lookups, and then through sources that each need one
// field and give up to `width`. `top` is their highest cost, and only sets how finely the same
// costs are written.
pub fn gated(size: Size, width: Size, top: Size) -> Workload {
  var rng = random.new(1)
  vendors = List.filled_by(size, at => Source {
    name: "s{at}",
    needs: ["f{rng.below(size / 2)}"],
    gives: List.filled_by(1 + rng.below(width), _ => "f{rng.below(size / 2)}"),
    cost: 1 + rng.below(1_000_000) * top / 1_000_000,
  })

  entries = List.filled_by(5, at => Source {
    name: "crm{at}",
    gives: List.filled_by(5, back => "f{size / 2 - 1 - back}"),
    cost: 2 * top + at,
    is_paid_per_match: true,
  })

  Workload {
    title: "gated (up to {width} fields, costs up to {top})",
    sources: vendors + entries,
    wanted: ["f0", "f1", "f2"],
  }
}

// There are thirty chains to the one wanted field.
pub fn lanes(size: Size) -> Workload {
  sources = List.filled_by(size, at => Source {
    name: "s{at}",
    needs: if at < 30 { [] } else { ["f{at - 30}"] },
    gives: [if at < size - 30 { "f{at}" } else { "goal" }],
  })

  Workload { title: "lanes", sources, wanted: ["goal"] }
}

// Each vendor of the one wanted field needs two keys of its own. One is cheap, and the other comes
// through a dear login.
pub fn pairs(size: Size) -> Workload {
  var rng = random.new(1)
  var sources: List<Source> = [Source { name: "login", gives: ["session"], cost: 100 }]
  for at in 0..size / 3 {
    sources += [
      Source { name: "s{at}", needs: ["a{at}", "b{at}"], gives: ["goal"] },
      Source { name: "a{at}", gives: ["a{at}"], cost: 1 + rng.below(20) },
      Source { name: "b{at}", needs: ["session"], gives: ["b{at}"] },
    ]
  }

  Workload { title: "pairs", sources, wanted: ["goal"] }
}

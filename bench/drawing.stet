// Ways to draw catalogs at random, for the tests and the benchmarks. Fields are named f0 and up.

import gather { Source }
import random { Rng }

// Draws from `least` to `most` fields, which may repeat.
pub fn some_fields(edit rng: Rng, field_count: Size, least: Size, most: Size) -> List<Text> {
  List.filled_by(least + rng.below(most - least + 1), _ => "f{rng.below(field_count)}")
}

// Sources that overlap at random, which makes the cheapest plan hard to find.
pub fn overlapping(edit rng: Rng, size: Size, field_count: Size) -> List<Source> {
  List.filled_by(size, at => Source {
    name: "s{at}",
    needs: some_fields(edit rng, field_count, 0, 2),
    gives: some_fields(edit rng, field_count, 1, 5),
    cost: 1 + rng.below(20),
  })
}

// Each field can be bought directly, or for less with a key that it shares with others. A key may
// or may not be worth its cost, and may need an earlier one.
pub fn market(edit rng: Rng, field_count: Size, key_count: Size) -> List<Source> {
  var sources = List.filled_by(key_count, at => Source {
    name: "k{at}",
    needs: if at > 0 and rng.below(4) == 0 { ["k{rng.below(at)}"] } else { [] },
    gives: ["k{at}"],
    cost: rng.below(80),
  })

  for at in 0..field_count {
    direct = Source { name: "direct{at}", gives: ["f{at}"], cost: 5 + rng.below(10) }
    key = "k{at * key_count / field_count}"
    sources += [direct, Source { ..direct, name: "keyed{at}", needs: [key], cost: rng.below(3) }]
  }

  sources
}

// Which of a catalog's sources are paid per match.
pub type Billing = per_lookup | mixed | per_match

pub fn billed(take sources: List<Source>, billing: Billing) -> List<Source> {
  for at, edit source in sources {
    source.is_paid_per_match = billing == :per_match or (billing == :mixed and at % 2 == 0)
  }

  sources
}

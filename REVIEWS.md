# Reviews

## 2027-01-09, of 4762941 (second look)

**One bug was found,** in how long planning takes. Two named gaps that the review below didn't try are for the owner to decide.

### Bug: fine-grained prices make planning take minutes, and the search limit doesn't hold

**Input.** Every field comes from id through one of five dear lookups. `top` is a vendor's highest price, and only sets how finely the same prices are written: 20 is whole dollars, say, and 10,000 is fifths of a cent.

```stet
fn catalog_of(width: Int, top: Int) -> Catalog {
  var rng = random.new(1)
  vendors = List.filled_by(10_000, at => Source {
    name: "s{at}",
    needs: ["f{rng.below(5000)}"],
    gives: List.filled_by(1 + rng.below(width), _ => "f{rng.below(5000)}"),
    cost: 1 + rng.below(1_000_000) * top / 1_000_000,
  })

  entries = List.filled_by(5, at => Source {
    name: "crm{at}",
    needs: ["id"],
    gives: ["f4999", "f4998", "f4997", "f4996", "f4995"],
    cost: 2 * top + at,
    is_paid_per_match: true,
  })

  Catalog.new(vendors + entries)
}
```

Know id, and want f0, f1 and f2. In the README's loop, crm0 to crm3 find nothing, and every other source answers in full.

**The right answer** comes in about the same time for either `top`, a few seconds at most, since a plan has under ten lookups. The README says that the default limit "allows some tens of milliseconds however wide the sources are", and that a budget's fields and prices share that limit once more. So with a budget, `plan()` should take only that much longer than it does with a limit of 0.

**What it did,** with a `width` of 200:

| | `top` 20 | `top` 10,000 |
|-|-:|-:|
| The loop, with no budget (8 lookups) | 1.4 s | 97 s |
| The loop, with a budget of 2.7 times `top` (10 and 13 lookups) | 3 s | 3.5 min |
| The first `plan()` with that budget, and a search limit of 0 | 0.4 s | 19 s |
| The same, with the default limit | 0.6 s | 38 s |

The last two rows break what the README says, since the limit let the search run for 19 s. The README does say that the first plan's time comes on top, but it names only very long chains as costly, and test/timing.stet allows a short first plan 15 times as long as it takes to declare the catalog, which here comes to about 1.5 s. Narrow sources show it too: with a `width` of 5 and a budget of 6.6 times `top`, the loop takes 1.2 s and 11 s, and at the finer prices the default limit adds 1.1 s to a plan. No outcome was seen to be wrong.

### For the owner to decide, worst first

Both are the README's "a search that stops early may pass over a field that would fit".

1. **A budget can be spent against the order of the request, and the outcome doesn't show it.** In `tangle(300)` from bench/workloads.stet, the first 27 wanted fields can be had for 144. Want all 60 with a budget of 144, and let every source answer. All 144 is spent, and the record has 24 later fields but not f26, the 27th. The outcome says "f26 is over budget: it would cost 14 more", with `is_lowest` true. Only `plan().is_cheapest` warns of it, and the README's loop never calls that. Of 40 such tries at each size, over ten seeds, it happened in none at 150 sources or fewer, 2 at 200, 7 at 300 and 17 at 1,000. Should an outcome say whether the order was surely kept?

2. **A field that fits can be called over budget with nothing spent.** phone costs 15 directly, or 1 with two keys that one lookup gives for 10. Before it, want 1,500 fields that each cost 1 with two keys of their own, at 10 each. One more source gives all 1,501 for 100. With a budget of 14, nothing is bought, and phone "would cost at most 15 more", though 11 would buy it. With 1,000 such fields, it's bought. This needs thousands of sources, and `is_lowest` is false, as promised.

### What else was tried

- A user's release with `must only panic explicitly`, as the README advises, for Text and 20 other types of value. They included optionals, NaN, a recursive variant, a record with a `where`, Frozen and JSON trees. All released, and gave the right keys and record.
- One catalog shared by 200,000 gatherings on several cores, and by 2,000 tasks whose lookups ran at the same time. Every outcome matched that of a plain loop.
- 5,000 random gatherings of 40 calls each, with budgets and no source paid per match, on this version, on the one before paying per match (9e520c7) and as JavaScript. Every plan, lookup, total and message was the same on all three, and the two versions took the same time.
- Budgets built from a known answer, on up to 9,000 sources whose keys come in pairs from one lookup. The fields bought and the totals were right.

## 2027-01-09, of 1e88f31 (paying per match)

**No bug was found.** Five named gaps could hurt a user, and are below for the owner to decide.

### What was tried

- 120,000 random gatherings of up to 26 sources and 10 fields, compared after each of 30 calls with an exact solver written for this review. They had changing budgets, answers out of order, misses, partial answers, undeclared fields, cycles, ties, costs from 0 to 2^58, any share of sources paid per match, and search limits from 0 to the default. Every plan, round, charge, price and list of fields agreed.
- A new program that added the package: the README's two examples, a repeated answer, a copied gathering, an empty catalog, empty and odd names, and a cost and a budget of the largest Int. Sources that the last version saved, as JSON or bytes, still read back.
- Catalogs of up to 10,000 sources in which most lookups miss, answers taken one at a time, and catalogs built from a known cheapest plan. One answer with 100,000 fields takes 10 s, and one with 10,000 takes 0.1 s.

### For the owner to decide, worst first

1. **A record that no source knows takes minutes and gigabytes on a large catalog.** The README says that each setback can start a search, and that each gap has its own causes, but only under "Very long chains". Both also hit its ordinary catalogs, `tangle` in bench/workloads.stet, for which it shows under a second. Paying per match adds to it, since misses no longer use up a budget. These are the README's loop at the default limit, with every answer `:not_found`. Other runs shared the machine.

   | Sources | Budget | Paid per match | Lookups | Time | Memory |
   |-:|-:|-|-:|-:|-:|
   | 1,000 | none | none | 317 | 8 s | 90 MB |
   | 1,000 | 20 | none | 3 | 0.2 s | |
   | 1,000 | 20 | all | 275 | 15 s | |
   | 10,000 | none | none | 3,152 | 3 min | 8.9 GB |
   | 10,000 | 20 | none | 3 | 1 s | |
   | 10,000 | 20 | all | 2,782 | 10.6 min | |

   With a search limit of 0, the last was still going after 4 minutes. Smaller catalogs can use the memory too: in `broad(200, 3000, 1000)`, one miss by `login` takes 11 s and 4.2 GB. Plain lists of vendors are fast: 200 fields with 5 vendors each, all missing, take under a second. Is this acceptable? If so, the README's costs should say it.

2. **An outcome can be wrong about money while a lookup is out** (NOTES.md, second question). Declare crm (id gives name and email, 2), finder (id gives phone, 30, paid per match), dialer (phone and email give carrier, 1) and bureau (name gives score, 35). Want carrier, score, with a budget of 40. crm and finder are handed out, and crm answers without email. `finish` now succeeds, with 2 spent and score over budget at 35. If finder then matches, the invoices come to 32. If it misses, score fits after all. Nothing in the outcome shows that 30 is still held. The README's loop is safe, but a caller who stops as soon as `finish` succeeds isn't. Should `finish` wait, or the outcome say what's held?

3. **A "best found" plan can cost far more than the cheapest.** Take groups of 10 wanted fields. Each field costs 11 directly, or 1 with its group's key, which costs 90. So the cheapest plan costs 100 a group. The default limit gives 2,120 for 20 groups (420 sources), 3,780 for 30 and 8,860 for 50, which is 77% too much. Buying every field directly would cost 5,500. `plan().is_cheapest` is false, as promised, but the README's loop never looks at it, and doesn't say that the difference can be this large.

4. **Spending can't be stopped at what's spent while a lookup is held** (NOTES.md, first question). In the ticket's catalog, with finder out, `set_budget(spent())` is refused. `set_budget(spent() + held())` is the lowest, so if finder misses, its 30 may go to other lookups unless the caller lowers the budget again.

5. **One kind of old program no longer compiles** (NOTES.md, third question), though the ticket says that they work unchanged. `Source { name, needs, gives, cost } = source` compiled before, and is now refused until it ends with `..`.

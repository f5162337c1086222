# Reviews

## 2027-01-09, of 1e88f31 (paying per match)

**No bug was found.** Five named gaps could hurt a user, and are below for the owner to decide.

### What was tried

- 120,000 random gatherings of up to 26 sources and 10 fields, compared after each of 30 calls with an exact solver written for this review. They had changing budgets, answers out of order, misses, partial answers, undeclared fields, cycles, ties, costs from 0 to 2^58, any share of sources paid per match, and search limits from 0 to the default. Every plan, round, charge, price and list of fields agreed.
- A new program that added the package: the README's two examples, a repeated answer, a copied gathering, an empty catalog, empty and odd names, and a cost and a budget of the largest Int. Sources that the last version saved, as JSON or bytes, still read back.
- Catalogs of up to 10,000 sources in which most lookups miss, answers taken one at a time, and catalogs built from a known cheapest plan. One answer with 100,000 fields takes 10 s, and one with 10,000 takes 0.1 s.

### For the owner to decide, worst first

1. **A record that no source knows takes minutes and gigabytes on a large catalog.** The README says that each setback can start a search, and that each gap has its own causes, but only under "Very long chains". Both also hit its ordinary catalogs, `tangle` in bench/workloads.stet, for which it shows under a second. Paying per match adds to it, since misses no longer use up a budget. These are the README's loop at the default limit, with every answer `:not_found`. Other runs shared the machine.

   | Sources | Budget | Paid per match | Lookups | Time | Memory |
   |-:|-:|-|-:|-:|-:|
   | 1,000 | none | none | 317 | 8 s | 90 MB |
   | 1,000 | 20 | none | 3 | 0.2 s | |
   | 1,000 | 20 | all | 275 | 15 s | |
   | 10,000 | none | none | 3,152 | 3 min | 8.9 GB |
   | 10,000 | 20 | none | 3 | 1 s | |
   | 10,000 | 20 | all | 2,782 | 10.6 min | |

   With a search limit of 0, the last was still going after 4 minutes. Smaller catalogs can use the memory too: in `broad(200, 3000, 1000)`, one miss by `login` takes 11 s and 4.2 GB. Plain lists of vendors are fast: 200 fields with 5 vendors each, all missing, take under a second. Is this acceptable? If so, the README's costs should say it.

2. **An outcome can be wrong about money while a lookup is out** (NOTES.md, second question). Declare crm (id gives name and email, 2), finder (id gives phone, 30, paid per match), dialer (phone and email give carrier, 1) and bureau (name gives score, 35). Want carrier, score, with a budget of 40. crm and finder are handed out, and crm answers without email. `finish` now succeeds, with 2 spent and score over budget at 35. If finder then matches, the invoices come to 32. If it misses, score fits after all. Nothing in the outcome shows that 30 is still held. The README's loop is safe, but a caller who stops as soon as `finish` succeeds isn't. Should `finish` wait, or the outcome say what's held?

3. **A "best found" plan can cost far more than the cheapest.** Take groups of 10 wanted fields. Each field costs 11 directly, or 1 with its group's key, which costs 90. So the cheapest plan costs 100 a group. The default limit gives 2,120 for 20 groups (420 sources), 3,780 for 30 and 8,860 for 50, which is 77% too much. Buying every field directly would cost 5,500. `plan().is_cheapest` is false, as promised, but the README's loop never looks at it, and doesn't say that the difference can be this large.

4. **Spending can't be stopped at what's spent while a lookup is held** (NOTES.md, first question). In the ticket's catalog, with finder out, `set_budget(spent())` is refused. `set_budget(spent() + held())` is the lowest, so if finder misses, its 30 may go to other lookups unless the caller lowers the budget again.

5. **One kind of old program no longer compiles** (NOTES.md, third question), though the ticket says that they work unchanged. `Source { name, needs, gives, cost } = source` compiled before, and is now refused until it ends with `..`.

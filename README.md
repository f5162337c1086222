# gather

This package fills in a record, such as a view of one customer, from several services. It's for when each service needs keys that others provide, any of them may let you down, and lookups cost money.

You declare each service as a *source*, with the fields that it needs as keys, the fields that it gives and its cost. Then you say which fields you want. The package works out which sources to ask and in what order, plans around those that fail, keeps within your budget if you set one, and explains any field that's out of reach. It does no input or output itself, so your own code makes the calls.

## Running a gathering

Add the package to your program with `stet add PATH/TO/THIS/FOLDER local/gather`. Declare your sources once, in a `Catalog`, and start a `Gathering` for each record. A gathering hands out *rounds* of lookups whose keys are known. Each lookup is *out* until you answer it. When there are no more rounds, call `finish` for the outcome.

```stet
import local/gather { Answer, Catalog, Gathering, Lookup, Source }

fn services() -> Catalog {
  Catalog.new([
    Source { name: "crm", needs: ["id"], gives: ["email", "phone"] },
    Source { name: "billing", needs: ["id"], gives: ["email"], cost: 5 },
    Source { name: "loyalty", needs: ["email"], gives: ["tier"] },
  ])
}

// Your own code, which calls lookup.source with lookup.keys.
fn ask(lookup: Lookup<Text>) -> Answer<Text> {
  match lookup.source {
    "crm" => :failed("timed out")
    "billing" => :found(Map.of_pairs([("email", "ada@example.com")]))
    "loyalty" => :found(Map.of_pairs([("tier", "gold")]))
    else => :not_found
  }
}

fn main() {
  var gathering = Gathering<Text>.new(services(), ["tier", "phone"], Map.of_pairs([("id", "42")]))
  while gathering.next_round() is some(round) {
    for lookup in round { gathering.answer(lookup.source, ask(lookup)) }
  }

  outcome = gathering.finish()
  for field, value in outcome.record { Console.print("{field} = {value}") }
  for gap in outcome.unreachable { Console.print("{gap}") }
}
```
```text
tier = gold
phone is unreachable: crm failed to give phone (timed out)
```

The CRM was asked first, since it was the cheapest way to both fields. When it failed, the gathering got the email from billing. The email was fetched only as a key, so it isn't in the record. No other source gives a phone number, so the outcome has a *gap* for that field, which says why it's unreachable. demo/main.stet is a longer example.

A *setback* is an answer that leaves the gathering without a field that you want, or that a planned lookup needs as a key. The source may have failed, found nothing or left that field out. After a setback, the gathering makes a new plan for what's still missing. It never asks a source twice, so if you want to retry a call, do so before you answer.

Before you rely on it, there are a few more things to know:

- Values can be of any type that can be copied, in place of Text.
- A gathering is a value, so a copy of one doesn't know what the original has asked since, and will ask it again. Its spending is its own too. Pass yours with `edit`. Stet copies it silently if you pass it with `take` and go on using it.
- With many sources, a plan may not be the cheapest. The next section says how to tell.
- With thousands of sources, [a customer that no source knows](#a-customer-that-no-source-knows) can take minutes and gigabytes.

## How a plan is chosen

A plan's cost is the total of its sources' costs, and counts each once however many fields or keys it gives. The package searches for the plan that costs the least, even if it takes more rounds. That can take far too long when many sources overlap, so a search stops after about `search_limit` steps, and settles for the best plan that it has found. The limit is an optional last argument of `Gathering.new`, and its default allows some tens of milliseconds.

If the search stopped early, `plan().is_cheapest` is false. That often happens from about 150 sources that overlap. Even at a limit of 0 there's a plan, and with no budget it covers every field that can be reached.

Whatever the limit and the budget, a plan that's chosen costs no more than buying each of its fields separately. A field's *separate cost* is 0 if it's known or on its way. Otherwise it's the lowest, over the sources that give it and haven't been asked, of the source's cost plus its keys' separate costs. The rest of a plan that's being followed isn't chosen again at a new budget that it fits, so it may cost more than its remaining fields would separately.

## Budgets

A budget is the most that a whole gathering may spend, and the order of your request is its priority. To try one, put this in place of `main` above:

```stet
fn main() {
  var gathering = Gathering<Text>.new(services(), ["tier", "phone"], Map.of_pairs([("id", "42")]))
  for budget in [4, 7] {
    gathering.set_budget(budget)
    while gathering.next_round() is some(round) {
      for lookup in round { gathering.answer(lookup.source, ask(lookup)) }
    }

    outcome = gathering.finish()
    Console.print("{outcome.spent} of {budget} spent, for {outcome.record.keys()}")
    for quote in outcome.over_budget { Console.print("{quote}") }
  }
}
```
```text
1 of 4 spent, for []
tier is over budget: it would cost 6 more
7 of 7 spent, for ["tier"]
```

The CRM failed, and going around it didn't fit in 4, so the email wasn't bought either. The same gathering went on once the budget was raised.

- If the plan with no budget fits what's left, it's followed.
- If it doesn't, each wanted field in turn is *taken* if some plan for it and those already taken fits what's left, and is otherwise *passed over*. The plan is the cheapest for the fields taken. A search that stops early may pass over a field that would fit, and `is_cheapest` is then false.
- After a setback or a new budget, the fields are chosen again from the first. Nothing is held back for fallbacks.
- A lookup's cost is spent when it's handed out, whatever it answers, unless its source is paid per match.
- A field that's still passed over at the end is *over budget*. Its `price` is the lowest further cost of getting it alone, with its keys, so two fields that share a key cost less than their prices' sum. If the search stopped early, `is_lowest` is false, and the text says "at most".

## Paying per match

If a vendor bills only for lookups that find something, declare its source with `is_paid_per_match: true`.

- Its cost is spent when you answer `:found`, even with none of its fields. `:not_found` and `:failed` cost nothing.
- Plans and prices count it at its full cost, and it gets no preference.
- While its lookup is out, its cost is *held*. It isn't spent, but other lookups can't use it, so a match never breaks the budget. What's left is the budget less `spent()` and `held()`.
- A miss frees that money, and the fields are chosen again from the first.
- `finish` is refused while any money is held, as in "still waiting for finder", so no late answer changes an outcome's total. To give up on a lookup, answer `:failed`.

## When an outcome isn't sure

A search that stops early can change what's bought, so look at the outcome's `is_sure`. It's false if any lookup was handed out from a plan that wasn't called the cheapest, or if there are fields over budget and the plan that passes them over isn't called the cheapest. Only looking at a plan changes nothing. It says nothing about prices, since each has its own `is_lowest`.

An outcome that isn't sure may have got these wrong:

- It may have spent more than it had to.
- A field that's called over budget might have fitted, and its money may have gone to fields that you wanted less.

Its record, its unreachable fields and its total are still right, and it kept within the budget. Here's what you can do:

- Before you spend, look at `plan().is_cheapest`. If it's false, start again with a higher `search_limit`, or with fewer fields or sources. A setback or a new budget can bring a new plan, so look again then.
- If some fields matter most, gather just those first. Then start another gathering for the rest, with that record as known and the money that's left. It won't know what the first one asked, so it may buy a key or try a source again.
- Afterward, you can raise the budget and go on, to get the fields that were passed over. But once a lookup has come from a plan that wasn't called the cheapest, that gathering's outcomes are never sure again.

## Calls

| Call | What it does |
|-|-|
| `Catalog.new(sources)` | Checks the sources. A source needs all of its `needs`, and its `cost` is 1 unless you say otherwise. It fails on a repeated name, a negative cost, or costs whose total overflows an Int. One catalog can serve many gatherings. |
| `Gathering<V>.new(catalog, wanted, known)` | Starts on one record, from the values that you already have. |
| `set_budget(budget)` | Sets or changes the budget, at any time. It fails with `BudgetTooLow`, and changes nothing, if that's below `spent() + held()`. |
| `spent()` | Returns what has been charged so far. |
| `held()` | Returns what the lookups that are out will still be charged if they all match. It's 0 unless a source is paid per match. |
| `plan()` | Shows the `rounds` that are still to come and their `cost`, if every source answers in full, and the fields that are `passed_over`. Each lookup is in the earliest round that it could be made in. |
| `next_round()` | Hands out the lookups that can be made now, or none. You can make them at the same time, and call it again before they've all been answered. |
| `answer(source, answer)` | Takes `:found(fields)`, `:not_found` or `:failed(reason)`. Some fields may be missing, and those that the source wasn't declared to give are ignored. It fails unless that lookup is out. |
| `record()`, `unreachable()` | Return the wanted fields that are known so far, and a `Gap` for each that's lost. A gap's `causes` trace it through the missing keys to the sources at fault. |
| `finish()` | Returns both, with the fields that are `over_budget`, what was `spent` and whether it `is_sure`. It fails with `Unfinished` while a field that's taken is missing, and names those `fields`. Otherwise it fails while money is held, and names the lookups that it's `waiting_for`. With no budget, every field that can be reached is taken. |

A public record may gain a field, with a default, so end a pattern that lists its fields with `..`.

## What's proved

Stet proves these rules for every catalog, request and series of answers:

- A lookup is never requested before its keys are known, and it carries just those keys' values.
- No source is asked twice in one gathering, whatever it answered.
- A source that's paid per match adds its cost to `spent` once if it's answered as found, and never otherwise. Any other adds its cost once, when it's handed out. `held` is the total cost of the lookups that are paid per match and haven't been answered.
- What's spent and held is never more than the budget, whatever the sources answer and whatever the search limit. A new budget is refused exactly when it's below what's spent and held.
- The rounds go on until the record can be finished. `next_round` returns none only if `finish` would succeed or a lookup is still out. So the loop in the first example always ends with an outcome, and none of its answers is refused. That's so with any answers, budget and search limit.
- A wanted field is reported as unreachable exactly when it isn't known and no chain of sources that haven't yet answered could supply it, at any cost. No later answer makes it reachable again.
- A gap has at least one cause, and each is true: it says how a source's lookup really ended, names keys that a source needs and that can't be had, or says that no source gives a field.
- With no budget, `finish` succeeds exactly when every wanted field is known or unreachable, and no money is held.
- With or without a budget, `finish` never succeeds while money is held, and no later answer changes the total that it gave.
- An outcome has each wanted field in just one place. The record has those that are known, and no others. Those that are lost for good are listed as unreachable, and the rest as over budget, each with a price that's more than what's left.
- Once `next_round` has returned none, an outcome is sure exactly when every lookup came from a plan that was called the cheapest, and so is the plan that passes over any fields that are over budget.
- A value comes from you or from a source that was declared to give it, and is never replaced.
- A catalog is refused only for a repeated name, a negative cost, or costs whose total overflows. Otherwise it has just the sources that you declared.
- No call panics or loops forever. No index is out of range, and no sum of costs overflows.

The proofs have these limits:

- The rules about one call are proved for values of type Text and Int. Those about a series of calls are proved just for Text.
- They're about one gathering, and not copies of it.
- They don't cover running out of memory, or say how long a call takes.
- They trust a few parts of Stet's standard library, such as sorting, to work as documented.
- The package still checks some indexes at run time, though those checks are proved never to fail. Stet counts them as possible panics in your own code, so write `must only panic explicitly` there, and not `must not panic`.

## What's only tested

The proofs don't show that your money is well spent. These rules are only tested:

- A plan that's called the cheapest is, and no plan has a lookup to spare.
- No plan that's chosen costs more than its fields do separately.
- Under a budget, fields are taken in your order, and one that's called over budget in a sure outcome really wouldn't fit.
- A price is the cost of a real way to its field, and is the lowest if it says so.
- The plan with no budget is followed whenever it fits, and paying per match changes no plan or lookup while it does.
- A plan is kept until there's a setback, unless the budget calls for a new choice.

The proofs don't cover all that the package tells you, either. These are only tested too:

- `plan()` has the right cost and the earliest round for each lookup, and `next_round` hands out just the planned lookups that are ready, even while others are out.
- A gap has every cause that bears on its field, and no others.
- Rounds, records, gaps, causes and the fields that are passed over or over budget are in the right order.
- A refusal gives the right reason, and names the right fields or lookups. Messages read as they're shown here.
- `is_sure` is right when you finish without asking for another round.

Most of those are checked against a slow model, after each step of thousands of random gatherings. The lowest cost is known exactly only for small catalogs, of up to 10 sources, or up to 100 that share 10 fields. Larger ones, of up to 10,000 sources, get the checks that don't need it.

## Time and memory

These are the times for a whole gathering and its outcome, with sources that overlap at random. They're from bench/main.stet, on one machine, where they vary by about half. The budget is half of the plan's cost:

| Sources | Fields wanted | No budget | A budget | A budget, and one lookup in 10 fails | Called the cheapest |
|-:|-:|-:|-:|-:|-|
| 30 | 6 | 0.05 ms | 0.1 ms | 0.1 ms | yes |
| 100 | 20 | 1.5 ms | 1.5 ms | 1.5 ms | yes |
| 1,000 | 200 | 30 ms | 70 ms | 0.2 s | no |
| 10,000 | 2,000 | 0.15 s | 0.3 s | 0.6 s | no |

They take about as long when every second source is paid per match, and every price in them is the lowest.

- The search limit buys about the same time however many fields the sources have, and however finely their costs are written. The first plan is found whatever the limit, and its time comes on top. That's a few readings of the catalog, or more if the plan is long.
- The limit is for each search. Once `next_round` has started on a plan, only a setback starts another, unless there's a budget. Then so can a new budget, a miss that frees money, or an answer that lacks a key for a field that's passed over.
- If the plan with no budget doesn't fit, all of the fields and prices share the limit once more, however many they are. That choice is made again when the fields that were taken have all come, which is when the rest are priced.
- Only `next_round` keeps a choice, so after a setback or a new budget, call it before you call `plan` or `finish` many times.

### A customer that no source knows

This takes far longer than that table suggests, since each miss may start a search, and each gap has all of its causes. These figures are from bench/unknown.stet, on the same catalogs, when every lookup finds nothing. Each cell has the time at the default search limit, then the time at a limit of 0, and the memory, which is the same at both:

| Sources | No budget | A budget of 20 | A budget of 20, all paid per match |
|-:|-|-|-|
| 100 | 0.6 s, 3 ms, under 15 MB | 5 ms, 1 ms, under 15 MB | 0.2 s, 5 ms, under 15 MB |
| 1,000 | 8 s, 0.4 s, 90 MB | 0.1 s, 10 ms, under 15 MB | 14 s, 0.8 s, under 15 MB |
| 3,000 | 14 s, 5 s, 700 MB | 0.15 s, 40 ms, under 15 MB | 45 s, 12 s, under 15 MB |
| 10,000 | 3.5 min, 3 min, 8.7 GB | under 1 s at either, under 15 MB | 8 min at either, under 15 MB |

- A budget ends it after a few lookups, but only if misses are charged. Those that are paid per match use up none of it, so hundreds or thousands of sources are still asked.
- A lower `search_limit` saves most of the time at 1,000 sources, where a limit of 500,000 takes 1 s with no budget, and 2 s when paying per match. It saves about two thirds at 3,000, and little at 10,000, where the time goes on first plans. It saves no memory, and plans may be dearer and outcomes less often sure.
- The memory is for the gaps' causes, so it's small when most fields end up over budget and not unreachable.

### Very long chains

- A search's time grows with the square of the plan's length, so a single chain of 10,000 sources takes 2 s, whatever the limit. Pricing every field of such a chain takes about half as long again.
- Each setback can start another search. A chain of 1,000 steps that falls back on a second source at every step takes 3 s, and that grows with the cube of its length.
- Each gap has its own copy of its causes. If every field of a broken chain is wanted, 1,000 of them take 90 MB to explain, and 4,000 take 1.5 GB.

## Working on the package

Start with gather.stet, which has the calls, and course.stet, which says which plan is followed and when it's dropped. planning.stet turns a request into a problem on numbers, cheapest.stet searches for its solution, and affordable.stet chooses within a budget. NOTES.md has the rules that a change has to keep. To check one, run `stet prove --thorough` and then `stet test --thorough --scripts`, which also runs the examples above.

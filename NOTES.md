# Notes

## Open questions about the spec
- **Is the rest of a plan that's being followed a plan that's "chosen"?** We say no, even after a new budget that it fits, since rule 10 has it followed just as it would be with no budget. So rule 13 holds of the whole plan, though its rest may cost more than the remaining fields would separately. A plan that's taken up again after a budget has bought only part of it does count as chosen.

## Rules that must always hold
1. I'm never asked to make a lookup before all of its keys are known.
2. I'm never asked to repeat a lookup, whether it failed, found nothing or worked.
3. I'm told that a field is unreachable only when no remaining chain of sources could supply it, and never because I can't afford it.
4. The rounds go on until every field that I asked for is in just one place: the record, unreachable or over budget.
5. The record has only the fields that I asked for, with the values that I or the sources gave.
6. No plan has a lookup that it could do without, so no key is bought just for a field that's passed over. A plan that's called the cheapest is, and passes over no field that would fit.
7. No call panics or hangs, whatever I declare, ask for or answer.
8. The lookups that a gathering hands out never charge me more in all than its budget, whatever the sources answer and whatever the search limit. That's so even if every lookup that's out matches.
9. A price in an outcome is the cost of a real way to get that field, and is more than what's left, which is the budget less what's spent or held. One that's called the lowest is.
10. If the plan that would be followed with no budget fits what's left, it's followed.
11. A source that's paid per match adds its cost to the total once if it matches, and never otherwise. Any other adds its cost once, when it's handed out.
12. No answer to a lookup that's already out changes an outcome's total.
13. No plan that's chosen costs more than buying its fields separately, at any search limit, with or without a budget.
14. An outcome is sure only if every plan that was followed was the cheapest, and passed over no field that would have fitted.

## Other rules
- The same catalog and request, with the same calls of `next_round`, `answer` and `set_budget` in the same order, always give the same lookups. Answering a whole round before asking for the next can be cheaper, since one source may then cover for several. Which of several equally cheap plans is chosen isn't promised, so give a preferred source a lower cost.
- The cheapest plan is the one with the lowest total cost, even if it takes more rounds.
- A service that takes either of two keys is declared as two sources.
- If two sources disagree about a field, the first value is kept, and the caller's own come first. A source that found nothing isn't tried again with another source's version of the same key.
- `plan()` shows each lookup in the earliest round that it could be made in, counting on those that are out. A round, planned or handed out, is in the order that the sources were declared.
- A planned lookup is handed out as soon as its keys are known, even if a later failure may make it useless.
- A lookup that's out is expected to succeed: no backup is asked until it has been answered, and its fields aren't unreachable. To give up on one, answer `:failed`.
- A source gives only what it was declared to, so a field that's unreachable stays so.
- A wanted field that no source gives isn't an error. It's reported as unreachable, unless the caller already has it.
- The record, the gaps and the fields that are passed over or over budget are in the order of the request. A field that's wanted twice counts once, in its first place.
- Names are compared exactly, including their case.
- A wanted field that a lookup is bringing, or that a planned one would give anyway, is always taken.
- A price counts on the lookups that are still out. Each is for its field alone, so two fields that share a key cost less than their prices' sum.
- The plan with no budget is kept through a change of budget, unless a lookup outside it has been handed out, or the budget has bought part of it and left a rest that costs more than its fields do separately. It's then looked for afresh at the next choice.
- An answer that lacks only a key for a field that's passed over leaves the plan as it is, unless it frees money or the plan with no budget now fits. If that field has become unreachable, it's no longer named as passed over.
- A miss that frees money has the fields chosen again from the first, even if the plan no longer needed that lookup.
- A match is charged even if its fields have already come from another source.
- A public record may gain a field, with a default. A program that reads or builds one compiles as before, but a pattern that lists all of the old fields then needs `..`.
- A plan's cost and a price leave out the lookups that are out, including those whose cost is only held.
- Whether an outcome is sure says nothing about its prices. Each has its own `is_lowest`.

# Notes

## Open questions about the spec
- **Does the search for the plan with no budget count toward a choice's limit?** We say no. That plan has to be followed if it fits, so it's looked for with the whole limit, just as it is with no budget. If it doesn't fit, all of the fields and prices share the limit once more. Counting both together would leave a large catalog no steps to choose with.
- **What if a field turns out to fit once the taken ones have all come?** That takes a search that stopped early. Its price wouldn't be more than what's left, so we choose again at that point, and the rounds go on. A field that a plan passed over may then be bought with no setback and no new budget.
- **May `Outcome` and `Plan` gain fields?** We say yes, with defaults, since the outcome has to give what was spent. A program that reads or builds them compiles as before. But a pattern that lists all of the old fields now needs `..`, and `==` on a whole outcome now compares `spent` too.

## Rules that must always hold
1. I'm never asked to make a lookup before all of its keys are known.
2. I'm never asked to repeat a lookup, whether it failed, found nothing or worked.
3. I'm told that a field is unreachable only when no remaining chain of sources could supply it, and never because I can't afford it.
4. The rounds go on until every field that I asked for is in just one place: the record, unreachable or over budget.
5. The record has only the fields that I asked for, with the values that I or the sources gave.
6. No plan has a lookup that it could do without, so no key is bought just for a field that's passed over. A plan that's called the cheapest is, and passes over no field that would fit.
7. No call panics or hangs, whatever I declare, ask for or answer.
8. The lookups that a gathering hands out never cost more in all than its budget, whatever the sources answer and whatever the search limit.
9. A price in an outcome is the cost of a real way to get that field, and is more than what's left. One that's called the lowest is.
10. If the plan that would be followed with no budget fits what's left, it's followed.

## Other rules
- The same catalog and request, with the same calls of `next_round`, `answer` and `set_budget` in the same order, always give the same lookups. Answering a whole round before asking for the next can be cheaper, since one source may then cover for several. Which of several equally cheap plans is chosen isn't promised, so give a preferred source a lower cost.
- The cheapest plan is the one with the lowest total cost, even if it takes more rounds.
- A service that takes either of two keys is declared as two sources.
- If two sources disagree about a field, the first value is kept, and the caller's own come first. A source that found nothing isn't tried again with another source's version of the same key.
- `plan()` shows each lookup in the earliest round that it could be made in, counting on those that are out. A round, planned or handed out, is in the order that the sources were declared.
- A planned lookup is handed out as soon as its keys are known, even if a later failure may make it useless.
- A lookup that's out is expected to succeed: no backup is asked until it has been answered, and its fields aren't unreachable. To give up on one, answer `:failed`.
- A source gives only what it was declared to, so a field that's unreachable stays so.
- A wanted field that no source gives isn't an error. It's reported as unreachable, unless the caller already has it.
- The record, the gaps and the fields that are passed over or over budget are in the order of the request. A field that's wanted twice counts once, in its first place.
- Names are compared exactly, including their case.
- A wanted field that a lookup is bringing, or that a planned one would give anyway, is always taken.
- A price counts on the lookups that are still out. Each is for its field alone, so two fields that share a key cost less than their prices' sum.
- The plan with no budget is kept through a change of budget, unless a lookup outside it has been handed out. It's then looked for afresh at the next choice.
- An answer that lacks only a key for a field that's passed over leaves the plan as it is, unless the plan with no budget now fits. If that field has become unreachable, it's no longer named as passed over.

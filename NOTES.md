# Notes

## Rules that must always hold
1. I'm never asked to make a lookup before all of its keys are known.
2. I'm never asked to repeat a lookup, whether it failed, found nothing or worked.
3. I'm told that a field is unreachable only when no remaining chain of sources could supply it, and never because I can't afford it.
4. The rounds go on until every field that I asked for is in just one place: the record, unreachable or over budget. The record has no other fields, and its values are those that I or the sources gave.
5. I'm charged a source's cost at most once: when its lookup is handed out, or if it's paid per match, when it matches and never otherwise. The charges never come to more than the budget, whatever the sources answer and whatever the search limit, even if every lookup that's out matches. No answer to a lookup that's already out changes an outcome's total.
6. No plan has a lookup that it could do without, so no key is bought just for a field that's passed over. No plan that's chosen costs more than buying its fields separately, at any search limit, with or without a budget.
7. A plan that's called the cheapest is, and passes over no field that would fit. An outcome is sure only if that's so of every plan that was followed.
8. If the plan that would be followed with no budget fits what's left, it's followed.
9. A price in an outcome is the cost of a real way to get that field, and is more than what's left, which is the budget less what's spent or held. One that's called the lowest is.
10. No call panics or hangs, whatever I declare, ask for or answer.

## Other rules
- The same catalog and request, with the same calls of `next_round`, `answer` and `set_budget` in the same order, always give the same lookups. Answering a whole round before asking for the next can be cheaper, since one source may then cover for several.
- Which of several equally cheap plans is chosen isn't promised, so give a preferred source a lower cost.
- A service that takes either of two keys is declared as two sources.
- Names are compared exactly, including their case.
- If two sources disagree about a field, the first value is kept, and the caller's own come first. A source that found nothing isn't tried again with another source's version of the same key.
- A round, planned or handed out, is in the order that the sources were declared. The record, the gaps and the fields that are passed over or over budget are in the order of the request. A field that's wanted twice counts once, in its first place.
- A planned lookup is handed out as soon as its keys are known, even if a later failure may make it useless.
- A lookup that's out is expected to succeed: no backup is asked until it has been answered, and its fields aren't unreachable. To give up on one, answer `:failed`. A plan's rounds, its cost and a price all count on it, and leave out its cost, even if that's only held.
- A wanted field that no source gives isn't an error. It's reported as unreachable, unless the caller already has it.
- A wanted field that a lookup is bringing, or that a planned one would give anyway, is always taken.
- The plan with no budget is kept through a change of budget, unless a lookup outside it has been handed out, or the budget has bought part of it and left a rest that costs more than its fields do separately. It's then looked for afresh at the next choice.
- An answer that lacks only a key for a field that's passed over leaves the plan as it is, unless it frees money or the plan with no budget now fits. If that field has become unreachable, it's no longer named as passed over.
- A match is charged, and a miss that frees money has the fields chosen again, even if the plan no longer needed that lookup because its fields have come from another source.

# Notes

## Open questions about the spec
- **Must a plan be the cheapest?** The spec gives sources costs, and doesn't say what to do with them. We look for the plan with the lowest total cost, even if it takes more rounds. That problem is NP-hard, so the search has a limit that the caller can set, and a plan says whether it's known to be the cheapest.
- **Does a source need all of the keys that it accepts, or any one?** We say all. A service that takes an id or an email is declared as two sources.
- **What if two sources disagree about a field?** We keep the first value, and the caller's own come first. So a source that found nothing isn't tried again with another source's version of the same key.
- **Should a field that a source wasn't declared to give be used?** We drop it without a word, even if it's wanted and would otherwise be unreachable. We could fail the answer, or take the field, though an unreachable field might then come back.
- **May a gathering be copied?** We allow it, so that it can be stored like any value. But each copy hands out the same lookups, including one that has failed in the other. Making it a `unique type` would rule that out, and break callers who keep or fork copies.
- **Must each gap be explained in full by itself?** We say yes, so gaps along one broken chain repeat each other, and their size grows with the square of its length (README.md, Costs). One list of causes that all of the gaps share would avoid that, and would change `Gap`.
- **How long can a chain be?** The spec gives no sizes. We plan afresh after each setback, which takes seconds for a chain of 1,000 steps that has one at every step. Patching the old plan would be faster, but wouldn't give the cheapest.

## Rules that must always hold
1. I'm never asked to make a lookup before all of its keys are known.
2. I'm never asked to repeat a lookup, whether it failed, found nothing or worked.
3. I'm told that a field is unreachable only when no remaining chain of sources could supply it.
4. The rounds go on until every field that I asked for is in the record, or is explained as unreachable.
5. The record has only the fields that I asked for, with the values that I or the sources gave.
6. No plan has a lookup that it could do without, and a plan that's called the cheapest is.
7. No call panics or hangs, whatever I declare, ask for or answer.

## Other rules
- The same catalog and request, with the same calls of `next_round` and `answer` in the same order, always give the same lookups. Answering a whole round before asking for the next can be cheaper, since one source may then cover for several. Which of several equally cheap plans is chosen isn't promised, so give a preferred source a lower cost.
- `plan()` shows each lookup in the earliest round that it could be made in, counting on those that are out. A round, planned or handed out, is in the order that the sources were declared.
- A planned lookup is handed out as soon as its keys are known, even if a later failure may make it useless.
- A lookup that's out is expected to succeed: no backup is asked until it has been answered, and its fields aren't unreachable. To give up on one, answer `:failed`.
- A source gives only what it was declared to, so a field that's unreachable stays so.
- A wanted field that no source gives isn't an error. It's reported as unreachable, unless the caller already has it.
- The record and the gaps are in the order of the request, and a field that's wanted twice counts once.
- Names are compared exactly, including their case.

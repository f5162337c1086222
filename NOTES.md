# Notes

## Open questions about the spec
- **Must a plan be the cheapest?** The spec gives sources costs, and doesn't say what to do with them. We look for the plan with the lowest total cost, even if it takes more rounds. That problem is NP-hard, so the search has a limit that the caller can set, and a plan says whether it's known to be the cheapest.
- **Does a source need all of the keys that it accepts, or any one?** We say all. A service that takes an id or an email is declared as two sources.
- **What if two sources disagree about a field?** We keep the first value, and the caller's own come first. So a source that found nothing isn't tried again with another source's version of the same key.

## Rules that must always hold
1. I'm never asked to make a lookup before all of its keys are known.
2. I'm never asked to repeat a lookup, whether it failed, found nothing or worked.
3. I'm told that a field is unreachable only when no remaining chain of sources could supply it.
4. Every field that I asked for ends up in the record, or is explained as unreachable.
5. The record has only the fields that I asked for, with the values that I or the sources gave.
6. No plan has a lookup that it could do without, and a plan that's called the cheapest is.

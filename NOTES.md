# Notes

## Open questions about the spec
- **When does matching happen?** If every offer were matched on arrival, no interaction would stay enabled, and "longest enabled" would mean nothing. So the engine keeps offering and committing apart. Threads choose: commit after each offer, which is the default, or when a coordinator says so.
- **What is a conflict?** Two interactions conflict if they would use the same party's offer, as a required party or as a listener. So an interaction of higher priority takes a willing listener, even if a lower one requires that party.
- **Who wins if one offer enables two equals at once?** The one that fired less recently, and then the one that was declared first. Going by declaration alone would starve the later one.
- **What does a condition see?** Only the required parties' readings, so a listener can never hold an interaction up.

## Rules that must always hold
1. An interaction happens for all its required parties or for none. A controller that's told that it timed out took part in nothing.
2. Each offer is used at most once, for a step that it named, and never after it was withdrawn or replaced.
3. An interaction fires only if its condition holds of the readings that it exchanges.
4. An interaction never fires while a conflicting one of higher priority is enabled.
5. Equal priorities are settled in favor of the longest enabled.
6. Nobody waits for nothing: a commit leaves no interaction enabled, and leaves out no listener that's offering its step.
7. An offer rechecks only interactions that require its party.

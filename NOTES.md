# Notes

## Open questions about the spec
None.

## Rules that must always hold
1. An interaction happens for all its required parties or for none. A controller that's told that it timed out took part in nothing.
2. Each offer is used at most once, for a step that it named, and never after it was withdrawn or replaced.
3. An interaction fires only if its condition holds of the readings that it exchanges.
4. An interaction never fires while a conflicting one of higher priority is enabled.
5. Equal priorities are settled in favor of the longest enabled.
6. Nobody waits for nothing: a commit leaves no interaction enabled, and leaves out no listener that's offering its step.
7. An offer rechecks only interactions that require its party.
8. Every participant of a commit is given it exactly once, by the `meet` that made the offer or, if that was stopped, by its party's next `meet`.
9. No party is given a commit that it wasn't in.

## Other rules
- Offering and committing are apart, so that an interaction can stay enabled and grow older. A hub commits after each offer, which is the default, or when a coordinator says so.
- Two interactions conflict if they would use the same party's offer, as a required party or as a listener. So an interaction of higher priority takes a willing listener, even if a lower one requires that party.
- Exact ties take turns. If one offer enables two equals at once, the one that fired less recently wins, and then the one that was declared first.
- A condition sees only the required parties' readings, so a listener can never hold an interaction up.
- A panic in a condition ends the process at a hub, even inside `tasks.isolated`.
- An engine needn't recognize another engine's ids. It takes them for its own parties and steps of the same numbers.
- Matching may be slow when tens of thousands of parties share one interaction, or wait for one partner.
- An interaction keeps its age while a party replaces its offer, as long as it stays enabled. A withdrawal or a false condition resets it, and so does a `meet` that times out.
- An offer of no steps is accepted and matches nothing. A step that's repeated in an offer counts once.
- An interaction needs a required party, and can't name a party twice, even as a listener.
- Parties, steps and interactions can be added to an engine at any time, but not once a hub has it. A hub only takes an engine that has no offers, and panics otherwise.
- A party can be in one call of `meet` at a time. A second fails as `party_is_busy`, unless the first one's unit of work was stopped.
- A commit wins over a timeout, a cancel or a close that arrives with it. A task that's already canceled makes no offer.
- An offer that was still unused when its controller stopped is dropped, and leaves nothing to hand over. The others never wait for a restart.
- A party that has waited less than a *nap* may be woken by another party's thread. If that one crashes or is kept busy, the party hears of its commit when the nap is up. That's 10 ms, unless `hub.new` is given another `nap`.
- A timeout runs from when the offer is made, and is never early. Timers go in whole milliseconds. If other tasks hold the thread when the time is up, `meet` takes its offer back as soon as they let go, and until then the offer can still be used.
- A party that has waited 64 times may spin for about 0.1 ms before it sleeps, and goes on doing so only while its answers usually come in that time. Its thread's other tasks run meanwhile.

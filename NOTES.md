# Notes

## Rules that must always hold
1. An interaction happens for all its required parties or for none. A controller that's told that it timed out took part in nothing.
2. Each offer is used at most once, for a step that it named, and never after it was withdrawn or replaced.
3. An interaction fires only if its condition holds of the readings that it exchanges.
4. An interaction never takes an offer that an enabled one would use, if that one has a higher priority, or the same and has been enabled for longer. That goes for a last chance too.
5. A commit leaves out no listener that's offering its step, except as rule 4 makes a last chance do.
6. Every participant of a commit is given it exactly once, by the `meet` that made the offer or, if that was stopped, by its party's next `meet`. No other party is given it.
7. At the patient pace, until its patience runs out, a coordinator commits or a last chance takes it, an interaction never fires before each rival has had its chance, or without a listener that it's waiting for.
8. Nobody waits for nothing. Only the patient pace's holds can leave an interaction enabled once the hub has committed. None is held beyond the patience, and whatever is free to fire does so with no further call.
9. A last chance never comes before the call's timeout.
10. An offer tests only the conditions of interactions that require its party. At the patient pace, its cost doesn't grow with the zones that share no party with it, not even a listener, and waiting keeps no core busy.

## Other rules
These are the ones that neither SPEC.md nor README.md gives.

### The engine
- Two interactions conflict if they would use the same party's offer, as a required party or as a listener. So an interaction of higher priority takes a willing listener, even if a lower one requires that party.
- Exact ties take turns. If one offer enables two equals at once, the one that fired less recently wins, and then the one that was declared first.
- An interaction stays enabled, and so keeps its age, while it's held or a party replaces its offer with another that enables it. A withdrawal or a false condition resets its age, and so does a `meet` that times out.
- A step that's repeated in an offer counts once.
- An interaction needs a required party, and can't name a party twice, even as a listener.
- Parties, steps and interactions can be added to an engine at any time, until a hub has it.

### Calls of `meet`
- A party can be in one call at a time. A second fails as `party_is_busy`, unless the first one's controller was stopped. A closed hub is reported ahead of a busy party, and both ahead of a refusal.
- A commit wins over a timeout, a cancel or a close that arrives with it. A task that's already canceled makes no offer.
- An offer that was still unused when its controller stopped is dropped, and leaves nothing to hand over.
- A timeout runs from when the offer is made. If other tasks hold the thread when the time is up, `meet` takes its offer back as soon as they let go, and until then the offer can still be used.
- Timers go in whole milliseconds, and neither a timeout nor the patience is ever cut short.
- A party that has waited 64 times may spin for about 0.1 ms before it sleeps, and goes on doing so only while its answers usually come in that time. Its thread's other tasks run meanwhile.

### The patient pace
- A rival is *possible* if some of its required parties are away, none of those is late, and the rest are offering their steps in it. A newly enabled interaction is held for it until the first moment when it isn't possible, and never again while that interaction stays enabled. The moment between an offer and what it fires counts.
- An interaction is also held whenever one of its listeners is away and isn't late. But once a listener has had an offer without its step while the interaction is enabled, even one that it made earlier, it isn't waited for again while that stays enabled. It still joins if it's offering its step. One that offered its step and left is still waited for.
- Both holds end for good once the interaction has been enabled for the patience, and the away parties that it was then still held for become late. Interactions that one offer enabled run out of patience together, and do so ahead of a timeout or a last chance that's due at the same time.
- Nobody starts out late, and neither a coordinator's commit nor being stopped makes a party late. A call that's refused, or that catches up, isn't an offer, so its party stays late.
- An interaction that isn't held fires at once, unless a conflicting enabled one goes before it. So does whatever a timeout, a cancel or a last chance frees, but closing the hub fires nothing.
- If several are free at once, the best fires first, and the rest are then looked at again. So one may be held for a listener that has just left in another.
- A stopped controller is away, and the hub notices within a patience and a nap, however the others' calls come and go. It delays the others by at most that much in each wait, apart from the limits in README.md.
- The patience is measured by `Clock.monotonic`. If the thread whose offer enabled an interaction is kept busy, another party that would take part ends the hold, up to a nap and 2 ms late. It doesn't matter when that party came, or whether its own thread was busy earlier. If all their threads are busy, it ends when one lets go.

### A last chance
- An interaction that only has its turn in an exact tie doesn't stand in its way, and nor does a stopped controller's offer.
- It ends no other interaction's hold.
- A timeout below zero gives one at once.
- A cancel, a deadline around the call or closing the hub takes it away even after the timeout, if the call's thread is still busy. So does a deadline that ties with the timeout.

# Notes

## Open questions about the spec
- Is it all right that every user of a hub has to grant it `Clock`, as well as `tasks`? A party whose thread was busy when another enabled an interaction can only know when that was from a clock that they share. So a hold couldn't end on time without one, and it's used. A grant covers all that a program can reach, so the other paces need it too.

## Rules that must always hold
1. An interaction happens for all its required parties or for none. A controller that's told that it timed out took part in nothing.
2. Each offer is used at most once, for a step that it named, and never after it was withdrawn or replaced.
3. An interaction fires only if its condition holds of the readings that it exchanges.
4. An interaction never fires while a conflicting one of higher priority is enabled. A last chance never takes an offer that an enabled one of higher priority, or an older equal, would use.
5. Equal priorities are settled in favor of the longest enabled.
6. Nobody waits for nothing: a commit leaves out no listener that's offering its step, except as a last chance must, and only the patient pace's holds can leave an interaction enabled after one.
7. An offer tests only the conditions of interactions that require its party. At the patient pace, its cost doesn't grow with the zones that share no party with it, not even a listener, and waiting keeps no core busy.
8. Every participant of a commit is given it exactly once, by the `meet` that made the offer or, if that was stopped, by its party's next `meet`.
9. No party is given a commit that it wasn't in.
10. At the patient pace, until its patience runs out, a coordinator commits or a last chance takes it, an interaction never fires before each rival has had its chance, or without a listener that it's waiting for.
11. No interaction is held beyond the patience, and whatever is free to fire does so with no further call.
12. A last chance never comes before the call's timeout. Until then the call is an ordinary one.
13. A hub in which no call asks for a last chance pays nothing for them.

## Other rules
- Offering and committing are apart, so that an interaction can stay enabled and grow older. A hub commits after each offer, which is the default, when a coordinator says so, or at the patient pace.
- Two interactions conflict if they would use the same party's offer, as a required party or as a listener. So an interaction of higher priority takes a willing listener, even if a lower one requires that party.
- Exact ties take turns. If one offer enables two equals at once, the one that fired less recently wins, and then the one that was declared first.
- A condition sees only the required parties' readings, so a listener can never keep an interaction from being enabled.
- A panic in a condition ends the process at a hub, even inside `tasks.isolated`.
- An engine needn't recognize another engine's ids. It takes them for its own parties and steps of the same numbers.
- Matching may be slow when tens of thousands of parties share one interaction, or wait for one partner. At the patient pace, so may thousands that share a listener, or a party that has thousands of rivals.
- An interaction keeps its age while a party replaces its offer, as long as it stays enabled. A withdrawal or a false condition resets it, and so does a `meet` that times out.
- An offer of no steps is accepted and matches nothing. A step that's repeated in an offer counts once.
- An interaction needs a required party, and can't name a party twice, even as a listener.
- Parties, steps and interactions can be added to an engine at any time, but not once a hub has it. A hub only takes an engine that has no offers, and panics otherwise.
- A party can be in one call of `meet` at a time. A second fails as `party_is_busy`, unless the first one's unit of work was stopped.
- A commit wins over a timeout, a cancel or a close that arrives with it. A task that's already canceled makes no offer.
- An offer that was still unused when its controller stopped is dropped, and leaves nothing to hand over. The others never wait for a restart, except as the patient pace waits for any party that's away.
- A party that has waited less than a *nap* may be woken by another party's thread. If that one crashes or is kept busy, the party hears of its commit when the nap is up. That's 10 ms, unless `hub.new` is given another `nap`.
- A timeout runs from when the offer is made, and is never early. Timers go in whole milliseconds. If other tasks hold the thread when the time is up, `meet` takes its offer back as soon as they let go, and until then the offer can still be used.
- A party that has waited 64 times may spin for about 0.1 ms before it sleeps, and goes on doing so only while its answers usually come in that time. Its thread's other tasks run meanwhile.

### The patient pace
A party is *away* while it has no offer.
- An interaction's *rival* has a higher priority, and requires one of its required parties. It's *possible* if some of its required parties are away, none of those is late, and the rest are offering their steps in it.
- Each rival has one chance. A newly enabled interaction is held for it until the first moment when that rival isn't possible, and never again while it stays enabled. The moment between an offer and what it fires counts.
- An interaction is also held whenever one of its listeners is away and isn't late. But once a listener has had an offer without its step while the interaction is enabled, even one that it made earlier, it isn't waited for again while that stays enabled. It still joins if it's offering its step. One that offered its step and left is still waited for.
- Both holds end for good once it has been enabled for the patience, which may be forever. With a patience of zero or less, the hub acts as at the default pace.
- The away parties that it was then still held for become *late*, each until its next offer. A call that's refused, or that catches up, isn't an offer. Nobody starts out late. Interactions that one offer enabled run out of patience together.
- An interaction that isn't held fires at once, unless a conflicting enabled one goes before it. Then it waits, even past its own patience. A held interaction is still enabled, and keeps its age.
- If several are free at once, the best fires first, and the rest are then looked at again. So one may be held for a listener that has just left in another.
- Whatever a timeout or a cancel frees fires at once. Closing the hub fires nothing. If a timeout is as long as the patience, the patience of what that offer enabled runs out first.
- A coordinator's commit fires all that's enabled, held or not, and makes nobody late.
- A stopped controller is away, and the hub notices within a patience and a nap, however the others' calls come and go. It delays the others by at most one patience and a nap in each wait. Being stopped doesn't make it late, so the next interaction may be held for it too.
- Those bounds leave out the time that the hub takes to drop the offers, which can be seconds if tens of thousands were held for one listener. With a patience of forever there's no bound, and a stopped controller's offer can block a listener that's already waiting.
- The patience is measured by `Clock.monotonic` and is never cut short, and its timers go in whole milliseconds. If the thread whose offer enabled an interaction is kept busy, another party that would take part ends the hold, up to a nap and 2 ms late. It doesn't matter when that party came, or whether its own thread was busy earlier. If all their threads are busy, it ends when one lets go.

### A last chance
A call only has one if it asks, and only at the patient pace.
- When its timeout comes, the best enabled interaction that requires its party fires, held or not. If there's none, or the party only listens, it times out.
- An enabled interaction that has a higher priority, or the same and has been enabled for longer, keeps every offer that it would use. If it wants a required party of the caller's interaction, that's passed over. If it wants only listeners, the caller's fires without them, and their offers stay, so the two no longer conflict. One that only has its turn in an exact tie doesn't stand in the way, and nor does a stopped controller's offer.
- It's an ordinary commit, with any other listener that's offering its step, and it makes nobody late. No other hold ends, but whatever the commit frees fires at once. If the timeout is as long as the patience, the patience still runs out first.
- Only the call's own timeout gives one, and it may be zero or less. A cancel, a deadline around the call and closing the hub give none, even if they come after the timeout while the call's thread is still busy. Nor does a timeout that ties with that deadline.

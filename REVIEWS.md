# Reviews

## 2027-01-09, of "Give a call a last chance before it times out" (7d9ff97)
Two bugs, both at the patient pace. Neither loses a commit or breaks priority. Times are in milliseconds unless they say otherwise.

### Bug 1: a listener that offers no steps makes each call pay for every other zone
**Input.** There are N zones at `:patient(1h)`, as tasks on one thread. Each has a trim that requires its fan alone, and a purge at priority 9 that requires its fan and a damper, which never comes. One logger listens to every trim. It has nothing to do, so it waits in `meet` with no steps, as README.md advises. Every fan makes 40 calls, each of both its steps, with `timeout: 50ms, last_chance: true`.

**Right answer.** About 2 s, as when the logger is away. Nobody waits for the logger, it's in no commit, and no two zones conflict. README.md says that "other zones add nothing, held or not", and NOTES.md's rule 7 says much the same. The slow shapes that they allow don't cover this: each fan is named by two interactions, and no last chance has to yield.

**What it did.**

| Zones | The logger is away | The logger offers no steps |
|-|-|-|
| 2,000 | 2.0 s | 2.1 s |
| 5,000 | 2.0 s | 6.6 s |
| 10,000 | 2.1 s | 25 s |
| 20,000 | 2.4 s | 89 s |

So among 20,000, a fan that has to act every 50 ms acts every 2.2 s. One busy zone shows it sooner. With the other zones held and silent, its 20,000 last chances at a timeout of zero took 25 ms alone, 270 ms among 2,000 and 1.8 s among 20,000. With the logger away, they took 25 ms each time.

### Bug 2: a hold outlasts its patience by up to another patience, after a thread was busy
**Input.** Two real threads, at `:patient(100ms)`. One interaction requires the fan and the damper, and a panel listens, which never comes. The fan offers at 0. The damper offers at 50, and another task then keeps its thread busy until 600. Another task keeps the fan's thread busy for the time below. Nobody asks for a last chance.

**Right answer.** The patience runs out at 150. NOTES.md says that if the thread that enabled an interaction is kept busy, "another of its parties ends the hold, up to a nap and 2 ms late. If all their threads are, it ends when one lets go." See also its rule 11.

**What it did,** the same within 1 ms in two runs:

| The fan's thread is busy | The fan should get the commit | It did |
|-|-|-|
| Never | By 162 | At 151 |
| From 90 to 140 | By 162 | At 191 |
| From 40 to 140 | By 162 | At 241 |
| From 90 to 190 | At 190 | At 241 |
| From 90 to 140, and its timeout is 180 | By 162 | Never. It timed out at 181 |

### For the owner to decide
These are as README.md or NOTES.md says, but could hurt a user.
- **Fans that share a panel still time out, though they ask for a last chance.** This is the open question in NOTES.md, and it's not rare. Two fans on real threads each have a trim that's held for a dead damper. One panel listens to both trims, and keeps coming back. With a last chance after 50 for both, each fan timed out in 4 to 7 calls of 40, and in none if the trims had no listener. With 20 for one and 50 for the other, the quicker fan timed out in 24 of 40. The ticket's rule 1 says that it trims. The two want only the same listener, so one choice is to let it trim without the panel.
- **A stopped controller can block a step that doesn't need it.** Party 0's interaction, at priority 1, has parties 1 and 2 as listeners, and party 2 never comes. Party 0 offers at 0, and is stopped at 20. Party 1 has a step of its own alone, and offers at 30. With a patience of 100 and a timeout of 50, it times out. With `forever` and no timeout, it waits until the hub is closed. With a last chance it gets its step.
- **One interaction with very many listeners is quadratic at the patient pace.** If they all offer and wait, one commit takes 0.7 s for 20,000, and 5.5 s for 50,000.

Two limits that the owner has already settled are still there: a panic in a condition ends the process, and an engine takes another engine's ids for its own.

### What was tried, and held
- The patient pace's plain model, widened to 13 parties of 11 steps, 150 interactions and extreme priorities: 14,000 scripts, with last chances and stops.
- Six real threads on 16 random networks, with timeouts of 0 to 2 ms, last chances, cancels and stops, at four patiences. In 50,000 commits, about 1,000 shares were caught up after a stop. Each participant was given each commit once, no offer was used twice, and no call that missed had taken part.
- Controllers stopped by limits on memory and CPU time, with readings of up to 4 MB, slow conditions and a sleeping crowd of 100,000, at each pace and with last chances. No commit was lost or given twice.
- 200,000 last chances in a row with a timeout of zero, and as many with nothing enabled.
- README.md's two programs, and the second with a last chance, from another project by `stet add`.
- Each rule that README.md calls proved, against its claims. None says more than they do.

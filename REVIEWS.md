# Reviews

## 2027-01-09, of "Give a call a last chance before it times out" (7d9ff97)
Two bugs, both at the patient pace. Neither loses a commit or breaks priority. Times are in milliseconds unless they say otherwise.

### Bug 1: a listener that offers no steps makes each call pay for every other zone
**Input.** There are N zones at `:patient(1h)`, as tasks on one thread. Each has a trim that requires its fan alone, and a purge at priority 9 that requires its fan and a damper, which never comes. One logger listens to every trim. It has nothing to do, so it waits in `meet` with no steps, as README.md advises. Every fan makes 40 calls, each of both its steps, with `timeout: 50ms, last_chance: true`.

**Right answer.** About 2 s, as when the logger is away. Nobody waits for the logger, it's in no commit, and no two zones conflict. README.md says that "other zones add nothing, held or not", and NOTES.md's rule 7 says much the same. The slow shapes that they allow don't cover this: each fan is named by two interactions, and no last chance has to yield.

**What it did.**

| Zones | The logger is away | The logger offers no steps |
|-|-|-|
| 2,000 | 2.0 s | 2.1 s |
| 5,000 | 2.0 s | 6.6 s |
| 10,000 | 2.1 s | 25 s |
| 20,000 | 2.4 s | 89 s |

So among 20,000, a fan that has to act every 50 ms acts every 2.2 s. One busy zone shows it sooner. With the other zones held and silent, its 20,000 last chances at a timeout of zero took 25 ms alone, 270 ms among 2,000 and 1.8 s among 20,000. With the logger away, they took 25 ms each time.

### Bug 2: a hold outlasts its patience by up to another patience, after a thread was busy
**Input.** Two real threads, at `:patient(100ms)`. One interaction requires the fan and the damper, and a panel listens, which never comes. The fan offers at 0. The damper offers at 50, and another task then keeps its thread busy until 600. Another task keeps the fan's thread busy for the time below. Nobody asks for a last chance.

**Right answer.** The patience runs out at 150. NOTES.md says that if the thread that enabled an interaction is kept busy, "another of its parties ends the hold, up to a nap and 2 ms late. If all their threads are, it ends when one lets go." See also its rule 11.

**What it did,** the same within 1 ms in two runs:

| The fan's thread is busy | The fan should get the commit | It did |
|-|-|-|
| Never | By 162 | At 151 |
| From 90 to 140 | By 162 | At 191 |
| From 40 to 140 | By 162 | At 241 |
| From 90 to 190 | At 190 | At 241 |
| From 90 to 140, and its timeout is 180 | By 162 | Never. It timed out at 181 |

### For the owner to decide
These are as README.md or NOTES.md says, but could hurt a user.
- **Fans that share a panel still time out, though they ask for a last chance.** This is the open question in NOTES.md, and it's not rare. Two fans on real threads each have a trim that's held for a dead damper. One panel listens to both trims, and keeps coming back. With a last chance after 50 for both, each fan timed out in 4 to 7 calls of 40, and in none if the trims had no listener. With 20 for one and 50 for the other, the quicker fan timed out in 24 of 40. The ticket's rule 1 says that it trims. The two want only the same listener, so one choice is to let it trim without the panel.
- **A stopped controller can block a step that doesn't need it.** Party 0's interaction, at priority 1, has parties 1 and 2 as listeners, and party 2 never comes. Party 0 offers at 0, and is stopped at 20. Party 1 has a step of its own alone, and offers at 30. With a patience of 100 and a timeout of 50, it times out. With `forever` and no timeout, it waits until the hub is closed. With a last chance it gets its step.
- **One interaction with very many listeners is quadratic at the patient pace.** If they all offer and wait, one commit takes 0.7 s for 20,000, and 5.5 s for 50,000.

Two limits that the owner has already settled are still there: a panic in a condition ends the process, and an engine takes another engine's ids for its own.

### What was tried, and held
- The patient pace's plain model, widened to 13 parties of 11 steps, 150 interactions and extreme priorities: 14,000 scripts, with last chances and stops.
- Six real threads on 16 random networks, with timeouts of 0 to 2 ms, last chances, cancels and stops, at four patiences. In 50,000 commits, about 1,000 shares were caught up after a stop. Each participant was given each commit once, no offer was used twice, and no call that missed had taken part.
- Controllers stopped by limits on memory and CPU time, with readings of up to 4 MB, slow conditions and a sleeping crowd of 100,000, at each pace and with last chances. No commit was lost or given twice.
- 200,000 last chances in a row with a timeout of zero, and as many with nothing enabled.
- README.md's two programs, and the second with a last chance, from another project by `stet add`.
- Each rule that README.md calls proved, against its claims. None says more than they do.

## 2027-01-09, a second look at the same code (f391680)
Four more bugs, numbered on from those above, which weren't tried again. None loses a commit or breaks priority. All were seen from another project, by `stet add`. Times are in milliseconds unless they say otherwise.

### Bug 3: a fan waits out the patience, though every controller keeps coming back
**Input.** A fan and two dampers each run on a real thread, and each has a trim that requires it alone. Each damper also has a purge with the fan, at priority 9, if there's smoke. There's none. Each offers both its steps, sleeps 1 ms and comes back, for 5 s. Nobody is ever away for more than 10 ms.

**Right answer.** Thousands of trims for the fan, as with one damper. README.md says of the patience that "nobody waits it out while everyone keeps coming back, so err on the long side", and warns of `forever` only for a controller that never comes back.

**What it did,** in two runs. Each damper made 4,000 steps or so in every row.

| Dampers | Patience | The fan's trims | Its longest wait |
|-|-|-|-|
| 1 | 1 s | 3,971 and 4,596 | 3 |
| 2 | 100 ms | 105 and 195 | 102 |
| 2 | 1 s | 8 and 9 | 1,001 |
| 2 | `forever` | None | Until the hub was closed |

- It shows in simulated time too. The dampers offer every 20, from 5 and from 15, and the fan offers at 0 and then 2 after each trim. With a patience of 1 s, it trims at 1000, 1002, 1004, 1006 and 2008. The trims at 1002 and 1004 don't wait for either purge, though both dampers are healthy.
- It's the same with no purges, if the two dampers listen to the fan's trim and offer only their own. At a patience of 1 s, the fan made 4 trims, against about 2,500 with one listener.

The hub does follow NOTES.md's exact rules here, which came from the patient pace's ticket. So either those rules or README.md's advice has to change, and that's the owner's choice. As it stands, the longer the patience that a user picks on that advice, the longer the fan stalls.

### Bug 4: a stopped controller is never noticed by a listener whose timeout is shorter than the patience
**Input.** At `:patient(100ms)`, party 0's interaction has priority 1, and parties 1 and 2 listen to it. Party 2 never comes. Party 1 also has a step of its own alone, at priority 0 or 1. Party 0 offers at 0, and a panic stops it at 20. From 30, party 1 makes 100 calls in a row, each of both its steps, with a timeout of 50 and no last chance.

**Right answer.** Party 1 gets its own step by about 130, and from then on, so at most two calls time out. NOTES.md says that "a stopped controller is away, and the hub notices within a patience", and its rule 11 that no interaction is held beyond the patience. If party 0 isn't stopped, one call times out.

**What it did.** All 100 timed out, over 5 s, which is 50 patiences. The review above listed the first of these timeouts as within the rules, but they don't end.

### Bug 5: a program can't be released if its condition reads `readings.at(1)`
**Input.** README.md's first program, in a new project, with `readings.at(1) > 30` in place of `readings.at(0) > 30`. So it tests the damper, which is the second of its two required parties. Run `stet release`.

**Right answer.** A release, as with `at(0)`. The position is valid, and the program checks, builds and prints `[35, 36]` twice. Reading one party by its position is what `Readings.at` is for. README.md says only that a user's conditions weren't part of the proofs, and not that they can stop a release.

**What it did.** After 39 s, it printed `release: FAILED: 5 claims aren't proved`, all of them inside the package, in agenda.stet, rendezvous.stet and proofs/rendezvous.stet. `readings.at(0) < readings.at(1)` fails too. A user can get round it with `readings.count() > 1 and readings.at(1) > 30`, but nothing says so.

### Bug 6: a crash of many held controllers locks the whole hub for seconds or minutes
**Input.** At `:patient(1h)`, N fans each have a trim that requires the fan alone, and one logger listens to them all. The fans offer while the logger is away, as tasks of one unit of work, which a panic then stops. The logger then offers its step, with a timeout of 50. 20 ms later, on another thread, a bystander offers a step that requires only itself.

**Right answer.** The logger times out at about 50, and the bystander gets its step almost at once. README.md says that a crash delays the others by a nap, plus about 0.1 µs for each offer that it leaves behind, and perhaps a patience. It cites 200,000 stopped at once. With that many, the logger's call did end by 72 at `:on_commit`, and at the patient pace if the trims required the logger.

**What it did.** Nothing fired for the fans, which is right.

| Fans | The logger timed out after | The bystander waited |
|-|-|-|
| 10,000 | 0.24 s | 0.17 s |
| 20,000 | 1.4 s | 1.3 s |
| 50,000 | 9.2 s | 9.1 s |
| 200,000 | 114 s | 114 s |

A short patience doesn't bound it. The bystander waited 5.6 s among 50,000 at a patience of 1 s, and 101 s among 200,000 at 2 s. README.md does say that a listener is slow to serve thousands of live interactions, but here it serves none.

### What was tried, and held
- Readings that are optional and none, NaN, empty or `unique`. Also texts, lists, maps and a `Frozen`, for 40,000 rounds on four threads, inside `tasks.isolated`. A hub behind a `shared port`.
- `meet` inside `as_cleanup`, `tasks.uncanceled` and `tasks.within`, and in the cleanup of a controller that was stopped. A stopped controller's offer isn't used while its slow cleanup runs.
- Every mix of nine patiences, naps and timeouts, from the most negative Duration to `forever`, in real time. 3,000 calls in a row that time out in one unit of work, at each pace.
- One thread that's kept busy past both the patience and a timeout. Both parties got the commit when it let go.
- Closing the hub on 200,000 waiting controllers, or canceling them, at `:on_commit` and the patient pace: 0.4 s at most.
- An engine of 200,000 parties with 20 steps each, declared in two orders, and one that grows to a million parties between its offers.
- `stet release` of both of README.md's programs, and of the first with F64 or record readings, or with `readings.all`.

The issue said to skip the check of what README.md calls proved.

# rendezvous
A multiway rendezvous engine, for controller threads that must change state together. Each *party* offers the *steps* that it can take, with its current readings. A declared *interaction* fires when all its required steps are on offer and its condition holds. Everyone in it, including any optional listener that was ready, then gets everyone's readings.

Add it with `stet add PATH_TO_THIS_FOLDER local/rendezvous`. To use the hub, also put `may use tasks` below its entry in your package.stet.

## Threads
```stet
import cores
import local/rendezvous { Engine, Readings }
import local/rendezvous/hub

locked port District = hub.Hub<Int>

fn is_hot(readings: Readings<Int>) -> Bool { readings.at(0) > 30 }

fn main() {
  var engine = Engine<Int>.new()
  parties = [engine.add_party(), engine.add_party()]  // A fan and a damper.
  steps = parties.map(party => engine.add_step(party))
  _ = engine.add_interaction(steps, priority: 1, condition: is_hot)

  with District = hub.new(engine) {
    cores.each(2, n => {
      commit = hub.meet(District, parties[n], [steps[n]], 35 + n, timeout: 5s)
      Console.print("thread {n} got {commit.participants.map(each => each.readings)}")
    })
  }
}
```
Both threads print `[35, 36]`. `meet` either returns a commit, whose step the caller is then bound to take, or fails with its offer unused or never made. If you offered several steps, `commit.participant(party)` says which to take.

By default an interaction fires on the offer that enables it, so priority only decides among those that one offer enables. With `hub.new(engine, :on_commit)`, offers gather until some thread calls `District.commit()`. `District.close()` ends every wait. demo/main.stet runs a shopping district that way, with a fan, two dampers, a door and an alarm panel.

One participant wakes the others, and if it crashes they hear of their commit up to 10 ms late. `hub.new(engine, nap: 2ms)` changes that limit.

Conditions run under the hub's lock. Keep them short, and know that a panic in one ends the process.

### Starting again
A panic or a limit can stop a controller after its interaction has fired, but before `meet` returns. The hub keeps that commit for as long as it takes. The party's next `meet`, from any thread, makes no offer and fails at once with `hub.EarlierCommit`, even if the hub is closed or the call is canceled or invalid. It's given once, and the caller is bound to take its step in it, which may not be among those that it meant to offer now. So a controller catches up like this:
```stet
loop {
  commit = hub.meet(District, party, steps, sense()) catch hub.EarlierCommit(earlier) {
    earlier.commit
  }

  share = commit.participant(party) else panic("a commit includes whoever gets it")
  take_step(share.step)
}
```
The hub can't know whether a controller took its step once `meet` has given it the commit, in either way. If it's stopped after that, the commit isn't given again.

## The engine alone
`Engine<T>` needs no threads or permissions, so a simulation can drive it directly.

| Call | What it does |
|-|-|
| `add_party()`, `add_step(party)` | Declare a party, or a step that it can take. |
| `add_interaction(required, listeners, priority, condition)` | Declares a joint step. Only `required` has to be given. A larger priority goes first. |
| `offer(party, steps, readings)` | Offers any one of the steps, in place of the party's earlier offer. |
| `withdraw(party)` | Takes an offer back. |
| `commit_next()` | Fires the enabled interaction of highest priority, and among equals the longest enabled. |
| `commit_all()` | Fires until none is enabled. The commits have no party in common. |
| `is_enabled(interaction)`, `has_offer(party)`, `readings_of(party)` | Look without changing anything. |

Use each id only with the engine that it came from, since another would take it for one of its own. NOTES.md says how conflicts and exact ties are settled.

## Speed
An offer looks only at interactions that require its party. It's quickest if a party's steps are declared in a row, and its interactions close together, as when a district is declared zone by zone. matcher.stet and windows.stet say why.

bench/district.stet runs a district on four cores. Times through a hub vary a lot from run to run, and are mostly spent on its lock and on switching threads. At `:on_commit` a thread of its own commits as often as it can.

| District | Takes |
|-|-|
| 2,000 zones on the engine, for 3,000 ticks (27 million offers) | 1.2 s, in under 4 MB |
| One zone on 5 threads, meeting 100,000 times | 1 s at once, and 2 s on commit |
| Four zones on 17 threads | 1.9 s at once, and 7 s on commit |

These are from bench/main.stet, and include each offer's share of the commits.

| Network | An offer takes |
|-|-|
| Four parties in one interaction | 16 ns |
| The same on four threads, through a hub | 2 µs |
| A ring of 1,000 parties, in guarded interactions of four | 30 to 40 ns |
| That ring with 1,000,000 parties | 200 ns |
| 200,000 parties in random threes | 600 ns, or 800 if every priority is different |
| One party in 1,000,000 pairs, with one partner ready | 35 ns |
| One party in 1,000 pairs, with every partner ready | 7 µs, as its offer enables them all |

Two shapes get slow at tens of thousands of parties. An offer pays for every interaction that it enables, so serving 80,000 ready partners one by one takes 40 s. And a call that completes or breaks up an interaction pays for all its parties, so if each of 80,000 in one interaction withdraws and offers again, that takes 12 s. Replacing an offer, with no withdrawal and no condition, avoids the second.

## What's proved
These hold of the engine after any series of calls, however its interactions are matched. The claims are in rendezvous.stet, and terms.stet defines their words.
- **Declaring.** An interaction has the required steps, listeners, priority and condition that it was given, and no later call changes them.
- **Offering.** A party is offering just the steps and readings of its last offer, until that's used or withdrawn. An offer or a withdrawal leaves other parties alone, and a withdrawal returns the readings.
- **Refusing.** A declaration or an offer is refused only if it's invalid or the ids have run out, and then it changes nothing.
- **Enabled.** `is_enabled` is true just when all the required steps are on offer and the condition was true of their readings. It's never out of date with those readings.
- **All or none.** A commit has every required party with its declared step, and every listener that was offering its step. It has nobody else, and nobody twice.
- **Once.** Each step and each reading in a commit was on offer, and those offers are then gone. Every other offer stays.
- **Conditions.** What `commit_next` fires has a condition that was true of the very readings that its required parties exchange.
- **Priority and age.** `commit_next` fires the enabled interaction of highest priority, and among equals the longest enabled. An interaction keeps its age for as long as it stays enabled, and one that's newly enabled is younger than all that were already. Exact ties go as NOTES.md says.
- **Batches.** `commit_all` lists its commits in that same order, and a listener goes to the first of them that wants it. Whatever was enabled either fires, or loses a required party to one that goes before it.
- **Progress.** `commit_next` returns none only if nothing is enabled. `commit_all` leaves nothing enabled, and its commits have no party in common.
- **Rechecking.** An offer tests conditions, and requeues, only for interactions that require its party.

The proofs stop here:
- They're about calls that return. That the engine doesn't panic or loop forever is only tested, and its indexes and sums are checked at run time.
- A condition is lent every party's readings. `Readings.at` is proved to give it the required party's, and only private fields keep it from the rest.
- They're checked for Int readings, and for the readings and conditions of the demo, the benchmarks and the scripts.

## What's only tested
- That the whole engine agrees with a plain version. tests/model.tests compares them on random networks and on a small district.
- Which refusal a bad call gets and its text, and the helpers `Readings.all`, `Commit.participant` and `has_any_offer`.
- That matching is quick. test/large.stet runs networks of a million parties, in each way of matching.
- All of the hub:
  - Everyone or no one hears of a commit when timeouts race with it, in simulation and on real threads.
  - No wake is lost. test/wakes.stet runs real threads with naps too long to hide one.
  - A timeout comes as soon as its time is up and its thread is free, a spin is short, and `close` ends every wait at once.
  - Controllers that crashed while waiting are left out, and a crash delays the others by at most a nap, plus about 0.1 µs for each offer that it leaves behind. test/crashes.stet stops 200,000 at once.
  - Every participant is given its commit exactly once, even if it's stopped inside `meet`, and nobody else is. test/restarts.stet restarts a controller 1,000 times on real threads, and test/limits.stet stops one by limits on memory and CPU time.

That a hub's engine starts with no offers is checked at run time.

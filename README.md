# rendezvous
This Stet package lets controller threads change state together, or not at all.

Think of an underground shopping district. To purge smoke, a fan has to speed up just as a damper opens, and either step alone would do harm. Each device has its own controller thread, and an alarm panel would like to hear of the purge if it's ready. With this package you declare that joint step once. Each thread then says what it's able to do and what its sensors read, and waits. When everyone who's needed is ready, they all wake with the same answer and with one another's readings.

## Your first program
Make a project, and add this package to it:
```sh
stet new district tool empty
cd district
stet add PATH_TO_THIS_FOLDER local/rendezvous
echo '  may use tasks, Clock' >> package.stet
```
The last line goes below the package's entry, and grants it threads and the clock. Only the patient pace reads the clock, but every hub needs both grants.

In this program a fan and a damper take a step together, provided that the fan reads over 30 degrees. Save it as src/main.stet, and run it with `stet run`.
```stet
import cores
import local/rendezvous { Engine, Readings }
import local/rendezvous/hub

locked port District = hub.Hub<Int>

fn is_hot(readings: Readings<Int>) -> Bool { readings.at(0) > 30 }

fn main() {
  var engine = Engine<Int>.new()
  parties = [engine.add_party(), engine.add_party()]  // A fan and a damper.
  steps = parties.map(party => engine.add_step(party))
  _ = engine.add_interaction(steps, priority: 1, condition: is_hot)

  // allow(slow-guard): a hub checks its engine once
  with District = hub.new(engine) {
    cores.each(2, n => {
      commit = hub.meet(District, parties[n], [steps[n]], 35 + n, timeout: 5s)
      Console.print("thread {n} got {commit.participants.map(each => each.readings)}")
    })
  }
}
```
It prints these lines, in either order:
```text
thread 0 got [35, 36]
thread 1 got [35, 36]
```

`hub.new` goes through the parties once, to check that the engine has no offers yet. The compiler warns of any check that loops, and the `allow` comment tells it that this one is fine.

The program shows the package's main ideas.
- The fan and the damper are *parties*, and each has *steps* that it can take.
- An *interaction* is a joint step. It names the steps that it *requires*, and may have a priority, a condition and optional *listeners*. The condition sees only the required parties' readings.
- A party *offers* to take any one of some steps, and attaches its readings. An interaction is *enabled* when all its required steps are on offer and its condition holds.
- When an interaction *fires*, its required parties and any listeners that were ready all get the same *commit*. If two want the same party, the higher priority goes first, and then the one that has been enabled for longer.
- The *engine* does the matching, and the *hub* lets threads wait for it.

`meet` either returns a commit, whose step the caller is then bound to take, or fails with its offer unused or never made. If you offered several steps, `commit.participant(party)` says which to take. `District.close()` ends every wait.

demo/main.stet is a larger example, with four devices and an alarm panel. To see it, run `stet run demo/main.stet` in this folder.

## Choosing a pace
A hub's *pace* is the second argument of `hub.new`, and says when an enabled interaction fires.

| Pace | An interaction fires | Choose it when |
|-|-|-|
| `:at_once`, the default | On the offer that enables it | Speed matters most, and the order of arrival may decide. Priority only decides among what one offer enables, and a listener has to be there already. |
| `:on_commit` | When some thread calls `District.commit()` | Something already sets the beat, as in a simulation. demo/main.stet runs a shopping district that way. |
| `:patient(100ms)` | Once the parties that could change the outcome have had their chance, or else when this *patience* runs out | Threads run freely, but priorities and listeners have to count. It needs no coordinator. |

At any pace, `District.commit()` fires all that's enabled. A thread that calls it is a *coordinator*.

### The patient pace
A party is *away* while it has no offer. A patient hub *holds* an interaction while one of its listeners is away, or a party of one of its *rivals*. A rival is an interaction of higher priority that requires one of the same parties.

Here a fan could trim its speed alone, but waits to see whether the damper will purge with it, and the purge waits for the panel.
```stet
import cores
import local/rendezvous { Engine, Step }
import local/rendezvous/hub

locked port District = hub.Hub<Int>

fn main() {
  var engine = Engine<Int>.new()
  parties = List.filled_by(3, _ => engine.add_party())  // A fan, a damper and a panel.
  purge_steps = parties.map(party => engine.add_step(party))
  trim_step = engine.add_step(parties[0])
  _ = engine.add_interaction([trim_step])
  purge = engine.add_interaction(purge_steps[..2], listeners: purge_steps[2..], priority: 9)

  // allow(slow-guard): a hub checks its engine once
  with District = hub.new(engine, :patient(1s)) {
    cores.each(3, n => {
      var steps: List<Step> = [purge_steps[n]]
      if n == 0 { steps.push(trim_step) }
      var purges = 0
      for round in 0..1000 {
        if hub.meet(District, parties[n], steps, round).interaction == purge { purges += 1 }
      }

      Console.print("thread {n} was in {purges} purges")
    })
  }
}
```
The purge wins every time, so it prints these lines in some order:
```text
thread 0 was in 1000 purges
thread 1 was in 1000 purges
thread 2 was in 1000 purges
```

Choose a patience that's well above the longest that a healthy controller is away, counting its step and the time that a busy machine may leave it unscheduled. Keep it below the delay that a step can bear. With zero or less, the hub acts as at the default pace.
- Each rival gets one chance, and a listener that comes without its step isn't waited for again, so the controllers needn't all be there at once. Unless your network has one of the two shapes under [Waits at the patient pace](#waits-at-the-patient-pace), err on the long side.
- A party that lets the patience run out is *late*, and isn't waited for again until its next offer. So a dead or idle controller costs one patience, and not one for every step.
- A controller that has nothing to do can offer no steps. That matches nothing, and nobody waits for it.
- Make timeouts longer than the patience, or a party may give up on a step that's only held. A step can wait past its own patience, behind a better one that's held. If a timeout has to be shorter, ask for a last chance.

NOTES.md has the exact rules.

### A last chance
Ask for a last chance if a controller would rather act than time out. This fan has to act within 50 ms, so it trims when the damper hasn't come by then.
```stet
import local/rendezvous { Engine }
import local/rendezvous/hub

locked port District = hub.Hub<Int>

fn main() {
  var engine = Engine<Int>.new()
  fan = engine.add_party()
  steps = [engine.add_step(fan), engine.add_step(fan)]  // To trim, and to purge.
  damper_step = engine.add_step(engine.add_party())
  trim = engine.add_interaction([steps[0]])
  _ = engine.add_interaction([steps[1], damper_step], priority: 9)

  // allow(slow-guard): a hub checks its engine once
  with District = hub.new(engine, :patient(1s)) {
    commit = hub.meet(District, fan, steps, 35, timeout: 50ms, last_chance: true)
    Console.print(if commit.interaction == trim { "the fan trimmed" } else { "the fan purged" })
  }
}
```
```text
the fan trimmed
```
Until its timeout, that call is an ordinary one. Then the best enabled interaction that requires its party fires, without waiting any longer for rivals or listeners. It's an ordinary commit, with the listeners that are there, and it makes nobody late.
- The call still times out if nothing that requires its party is enabled, as when the party only listens.
- An enabled interaction that has a higher priority, or the same and is older, keeps every offer that it would use. If it wants a party that the caller's interaction requires, even as a listener, the caller's is passed over, and the call times out. If it only wants its listeners, the caller's fires without them, and they go on waiting.
- The timeout may be zero. A cancel, a deadline around the call and `close` give no last chance.
- At the other paces, asking changes nothing. A hub in which no call asks pays nothing for last chances.

## Starting again after a crash
A panic or a limit can *stop* a controller inside `meet`. If its offer was still unused, the others go on without it, and don't wait for a restart except as the patient pace waits for any party that's away.

If its interaction had already fired, the hub keeps that commit for as long as it takes. The party's next `meet`, from any thread, makes no offer and fails at once with `hub.EarlierCommit`, even if the hub is closed or the call is canceled or invalid. The commit is given once, and the caller is bound to take its step in it, which may not be among those that it meant to offer now. So a controller should catch up as `take_step` does here.
```stet
import local/rendezvous { Engine, Party, Step }
import local/rendezvous/hub
import tasks

locked port District = hub.Hub<Int>

fn take_step(party: Party, steps: [Step], reading: Int) {
  commit = hub.meet(District, party, steps, reading) catch hub.EarlierCommit(earlier) {
    earlier.commit
  }

  share = commit.participant(party) else panic("a commit includes whoever gets it")
  Console.print("party {Int(party)} takes step {Int(share.step)}, and had read {share.readings}")
}

fn main() {
  var engine = Engine<Int>.new()
  (fan, damper) = (engine.add_party(), engine.add_party())
  steps = [engine.add_step(fan), engine.add_step(damper)]
  _ = engine.add_interaction(steps)

  // allow(slow-guard): a hub checks its engine once
  with District = hub.new(engine) {
    // The damper waits, the fan's offer fires the interaction, and a bug then stops them both.
    _ = tasks.isolated(() => tasks.all(() => take_step(damper, steps[1..], 36), () => {
      while not District.has_offer(damper) and tasks.sleep(1ms) is :woke {}
      _ = hub.meet(District, fan, steps[..1], 35)
      panic("a bug")
    })) catch tasks.StopReport(_) {}

    take_step(damper, steps[1..], 40)
  }
}
```
It logs the panic. The damper's second call is then given the commit that it missed, which has its earlier reading:
```text
party 1 takes step 1, and had read 36
```

## The engine alone
`Engine<T>` needs no threads or grants, so a simulation can drive it directly. An offer fires nothing until you commit, so an interaction can stay enabled and grow older.

| Call | What it does |
|-|-|
| `add_party()`, `add_step(party)` | Declare a party, or a step that it can take. |
| `add_interaction(required, listeners, priority, condition)` | Declares a joint step. Only `required` has to be given. A larger priority goes first. |
| `offer(party, steps, readings)` | Offers any one of the steps, in place of the party's earlier offer. |
| `withdraw(party)` | Takes an offer back. |
| `commit_next()` | Fires the enabled interaction of highest priority, and among equals the longest enabled. |
| `commit_all()` | Fires until none is enabled. The commits have no party in common. |
| `is_enabled(interaction)`, `has_offer(party)`, `readings_of(party)` | Look without changing anything. |

NOTES.md says how conflicts and exact ties are settled.

## Speed
An offer to the engine looks only at interactions that require its party. It's quickest if a party's steps are declared in a row, and its interactions close together, as when a district is declared zone by zone. matcher.stet and windows.stet say why.

bench/district.stet runs a district on four cores. Times through a hub vary a lot from run to run, and are mostly spent on its lock and on switching threads. At `:on_commit` a thread of its own commits as often as it can.

| District | Takes |
|-|-|
| 2,000 zones on the engine, for 3,000 ticks (27 million offers) | 1.2 s, in under 4 MB |
| One zone on 5 threads, meeting 100,000 times | 1 s at once, and 2 s on commit |
| Four zones on 17 threads | 1.9 s at once, and 7 s on commit |

These are from bench/main.stet, and include each offer's share of the commits.

| Network | An offer takes |
|-|-|
| Four parties in one interaction | 16 ns |
| The same on four threads, through a hub | 2 µs |
| A ring of 1,000 parties, in guarded interactions of four | 30 to 40 ns |
| That ring with 1,000,000 parties | 200 ns |
| 200,000 parties in random threes | 600 ns, or 800 if every priority is different |
| One party in 1,000,000 pairs, with one partner ready | 35 ns |
| One party in 1,000 pairs, with every partner ready | 7 µs, as its offer enables them all |

At the patient pace, a meeting of four costs about half as much again as at the default. 100,000 rounds on four threads take 0.8 s, and the four zones above take 5 s. Other zones add nothing, held or not, unless they share a party with this one, even a listener. Those rounds take as long among 2,000 zones whose fans are waiting.

## Limits
The times here are rough, and vary a lot between runs and machines. The runs that are given as 13 s and 4 s have also taken over 25 s and 9 s.

### Using the package
- **A panic in a condition ends the process** at a hub, even inside `tasks.isolated`. Conditions run under the hub's lock, so keep them short too.
- **An id only works with the engine that it came from.** Another engine would take it for its own party or step of the same number.
- **A hub only takes an engine that has no offers,** and panics otherwise.
- **News of a commit can be up to 10 ms late.** One participant wakes the others, and it may crash or be kept busy. That limit is the *nap*, and `hub.new(engine, nap: 2ms)` changes it.
- **The hub can't know whether a controller took its step.** If a controller is stopped after `meet` has given it the commit, in either way, the commit isn't given again.

### Large networks at any pace
- **An offer pays for every interaction that it enables.** So serving 80,000 ready partners one by one takes 40 s.
- **A call that completes or breaks up an interaction pays for all its parties.** So if each of 80,000 in one interaction withdraws and offers again, that takes 12 s. Replacing an offer, with no withdrawal and no condition, avoids that.

### Large networks at the patient pace
Both of those show sooner at this pace, and it has costs of its own.
- **An offer pays for every enabled interaction that names its party.** One listener serves 2,000 held interactions in 0.2 s, and 10,000 in 6 s.
- **An offer pays for rivals.** Each rival of what it enables costs about 50 ns, so a party with thousands is slow. It also pays for all the parties of a rival that's awaited.
- **A last chance pays for every enabled interaction that conflicts with one of its own.** If 10,000 that wait for one partner all have to yield, that takes about 2.5 s.
- **Thousands of zones that share a listener slow each other,** even if it has no steps on offer. Among 10,000, a run of 2 s took 13 s.
- **One commit with 50,000 waiting listeners takes 4 s.** The time grows with the square of their number.
- **A crash of tens of thousands that are held for one listener can stall the hub.** Among 50,000, a bystander waited 6 s. That happens if the listener is already waiting, and something else frees them before it notices the crash.

### Waits at the patient pace
- **Healthy controllers can still wait out the patience,** or with `forever` wait for good, in networks of two shapes.
  - A hold needs two other parties at once, as listeners or for one rival, and they offer their steps but never together. Each leaves before the other comes, because its timeout is short or another step takes it.
  - A listener offers its step each time, but something that goes first always takes it.
- **With a patience of `forever`, a controller that never comes back holds up its partners** until they give up or a coordinator commits.
- **With a patience of `forever`, a stopped controller's offer can block its listeners.** One that's already waiting stays blocked until a party of that interaction calls again, or a coordinator commits. So give listeners a timeout.

## What's proved
These hold of the engine after any series of calls. The hub, which does the waiting and hands out the commits, is only tested. The claims are in rendezvous.stet, and terms.stet defines their words.
- **Declaring.** An interaction has the required steps, listeners, priority and condition that it was given, and no later call changes them.
- **Offering.** A party is offering just the steps and readings of its last offer, until that's used or withdrawn. An offer or a withdrawal leaves other parties alone, and a withdrawal returns the readings.
- **Refusing.** A declaration or an offer is refused only if it's invalid or the ids have run out, and then it changes nothing.
- **Enabled.** `is_enabled` is true just when all the required steps are on offer and the condition was true of their readings. It's never out of date with those readings.
- **All or none.** A commit has every required party with its declared step, and every listener that was offering its step. It has nobody else, and nobody twice.
- **Once.** Each step and each reading in a commit was on offer, and those offers are then gone. Every other offer stays.
- **Conditions.** What `commit_next` fires has a condition that was true of the very readings that its required parties exchange.
- **Priority and age.** `commit_next` fires the enabled interaction of highest priority, and among equals the longest enabled. An interaction keeps its age for as long as it stays enabled, and one that's newly enabled is younger than all that were already. Exact ties go as NOTES.md says.
- **Batches.** `commit_all` lists its commits in that same order, and a listener goes to the first of them that wants it. Whatever was enabled either fires, or loses a required party to one that goes before it.
- **Progress.** `commit_next` returns none only if nothing is enabled. `commit_all` leaves nothing enabled, and its commits have no party in common.
- **Rechecking.** An offer rechecks only the interactions that require its party.

The proofs stop here:
- A patient hub chooses for itself what fires, at a last chance too. So at that pace, *Priority and age* and *Progress* are only tested. That its choice is enabled is checked on every call, and the commit is then proved to keep *All or none*, *Once* and *Conditions* (choosing.stet), except that it leaves out the listeners that the hub names. That the hub names only those that a last chance has to leave out is only tested.
- The proofs are about calls that return. That the engine doesn't panic or loop forever is only tested, and its indexes and sums are checked at run time.
- `Readings.at` is proved to give a condition the required parties' readings. That a condition can't see anyone else's rests on private fields, and not on a proof.
- The proofs cover Int readings, and the readings and conditions of the demo, the benchmarks and the scripts. Your own types and conditions run the same code, and your release proves the claims that it relies on again for them. A condition needn't be proved to return: one that panics or never ends doesn't count as true.

## What's only tested
Tests and scripts check these things, and no proof covers them.
- That the whole engine agrees with a plain version. tests/model.tests compares them on random networks and on a small district.
- Which refusal a bad call gets and its text, and the helpers `Readings.all`, `Commit.participant` and `has_any_offer`.
- That a condition which reads a position past its required parties panics, and is given no reading (test/conditions.stet).
- That the programs above run as shown, with no warning (test/readme.sh), and that a program which uses the package can be released. slow/release.sh releases two forms of the first one.
- That matching is quick. test/large.stet runs networks of a million parties, in each way of matching.
- All of the hub:
  - Everyone or no one hears of a commit when timeouts race with it, in simulation and on real threads.
  - No wake is lost. test/wakes.stet runs real threads with naps too long to hide one.
  - A timeout comes as soon as its time is up and its thread is free, a spin is short, and `close` ends every wait at once.
  - Controllers that were stopped while waiting are left out, and a crash delays the others by at most a nap, plus about 0.1 µs for each offer that it leaves behind. At the patient pace it may add a patience to each wait, or more within the limits above. test/crashes.stet stops 200,000 at once.
  - Every participant is given its commit exactly once, even if it's stopped inside `meet`, and nobody else is. test/restarts.stet restarts a controller 1,000 times on real threads, and test/limits.stet stops one by limits on memory and CPU time.
  - What the patient pace holds, and for how long. tests/patient_model.tests compares it with a plain version, to the millisecond, and checks that controllers which keep coming back don't wait out the patience, as test/rivals.stet does on real threads. test/patient.stet checks on real threads that the purge always wins, that other zones don't slow it, and that waiting uses next to no CPU time. test/busy.stet checks that a busy thread neither shortens a hold nor keeps it from ending, and times that with both threads busy.
  - When a last chance comes, and what it fires. The same plain version covers it, and the races, limits and crashes above are run with last chances too. test/last_chances.stet checks in real time that one is never early.

That a hub's engine starts with no offers is checked at run time.

## Working on the package
A change has to pass `stet prove --thorough`, and then `stet test --thorough --scripts`. Those leave out slow/release.sh, so run that by hand.

| To find | Look in |
|-|-|
| The engine and its claims | rendezvous.stet, with agenda.stet, choosing.stet and terms.stet |
| How it matches and orders interactions | matcher.stet, windows.stet, watches.stet and ready_queue.stet |
| The hub at every pace | hub.stet, with waiting.stet, spinning.stet and stopped.stet |
| What differs between the paces | paces.stet, which leads to coordinator.stet and patience.stet |
| What a patient hub fires | holds.stet, rivals.stet and last_chance.stet |
| Tests in simulated time | The .tests file beside each of those, and tests/ for the plain versions and shared helpers |
| Scripts in real time | test/, with their helpers in test/support/ |

// A limit on memory or CPU time can stop a controller anywhere in `meet`, and not only at a wait.
// Wherever it does, the last commit has to be either returned or kept, and not both.
import rendezvous { Commit, Engine, Party, Step }
import tasks
import ../hub
import ./support/networks { add_parties }
import ./support/rigs { coordinate, wait_for_offer }

locked port Meeting = hub.Hub<Int>

const controller = 0
const witness = 1

// The controller's step is to wake this. A change to a shared value wouldn't do, since that's
// where a unit of work that has passed its limit is stopped.
const stepped = tasks.Notify.new()

fn attend(party: Int, last_chance: Bool = false) -> Frozen<Commit<Int>> {
  timeout = if last_chance { 0s } else { forever }
  hub.meet(Meeting, Party(u32(party)), [Step(u32(party))], 0, timeout, last_chance)
}

// It hoards its commits, so that its memory runs out as one is made.
fn run_until_stopped(limits: tasks.Limits, last_chance: Bool) {
  _ = tasks.isolated(limits: limits, () => {
    var hoard = List<Frozen<Commit<Int>>>()
    hoard.reserve(10_000)
    loop {
      hoard.push(attend(controller, last_chance) catch why {
        if last_chance and why is hub.Missed(:timed_out) and tasks.sleep(0s) is :woke { continue }
        return hoard.size
      })

      stepped.wake_all()

      // It's sometimes the first to offer, and sometimes the last.
      if hoard.size % 4 != 0 { _ = tasks.sleep(0s) }
    }
  }) catch tasks.StopReport(_) {
    return
  }

  panic("the controller should have been stopped")
}

fn has_earlier_commit() -> Bool {
  _ = hub.meet(Meeting, Party(controller), [], 0, 0s) catch why {
    return why is hub.EarlierCommit(_)
  }

  panic("an offer of no steps was used")
}

// Meets the controller until it's canceled, and returns whether the controller then owes a step.
fn is_step_owed() -> Bool {
  loop {
    is_owed = stepped.watch(watch => {
      _ = attend(witness) catch _ { return some(false) }
      _ = watch.wait(forever)
      if watch.was_woken() { none } else { some(true) }
    })

    return is_owed else continue
  }
}

// With `last_chance`, a listener never comes, so that the controller's last chances fire
// everything.
fn stop_once(pace: hub.Pace, last_chance: Bool, limits: tasks.Limits, party_count: Size) {
  var engine = Engine<Int>.new()
  steps = add_parties(edit engine, party_count + Int(last_chance))
  _ = engine.add_interaction(steps[..party_count], steps[party_count..])

  // The naps are long, so that one participant has to wake all the others.
  with Meeting = hub.new(engine, pace, nap: 1m) {
    (is_kept, is_owed, _, _) = tasks.race(
      () => {
        for other in 1..party_count { wait_for_offer(Meeting, other, pause: 0s) }
        run_until_stopped(limits, last_chance)
        has_earlier_commit()
      },
      is_step_owed,
      () => tasks.each_index(party_count - 1, other => {
        if other > 0 {
          _ = attend(other + 1) catch _ { return }
        }

        _ = tasks.sleep(forever)
      }),
      () => coordinate(Meeting, if pace is :on_commit { 0s } else { forever }),
    )

    if is_owed and not is_kept { panic("a commit was lost") }
    if is_kept and not is_owed { panic("a commit was given twice") }
  }
}

fn stop_in_every_way(pace: hub.Pace, last_chance: Bool = false) {
  Console.print("{pace}, memory")
  for size in 0..100 {
    stop_once(pace, last_chance, tasks.Limits { memory: 100_000 + 1000 * size }, 2)
  }

  Console.print("{pace}, CPU time")
  for _ in 0..100 {
    stop_once(pace, last_chance, tasks.Limits { cpu: :total(2ms) }, 2)
  }

  // Waking so many takes far longer than a limit waits for.
  Console.print("{pace}, a crowd")
  for _ in 0..2 {
    stop_once(pace, last_chance, tasks.Limits { cpu: :total(2ms) }, 400_000)
  }
}

fn main() {
  for pace in [hub.Pace.at_once, :on_commit, :patient(1s)] { stop_in_every_way(pace) }
  stop_in_every_way(:patient(1h), last_chance: true)
}

// One panic stops a great many waiting controllers. The hub drops their offers under its lock, so
// a search that began again for each of them would hold everyone else up for minutes.
import rendezvous { Engine, Party, Step }
import tasks
import ../hub

locked port Meeting = hub.Hub<Int>

const crashed_count = 200_000

// It takes some milliseconds, so this leaves room for a busy machine.
const patience = 3s

fn step(number: Int) -> Step { Step(u32(number)) }

// Returns how many took part in the party's commit, or 0 if it had none.
fn attend(party: Int, timeout: Duration) -> Int {
  commit = hub.meet(Meeting, Party(u32(party)), [step(party)], 0, timeout) catch hub.Missed(_) {
    return 0
  }

  commit.participants.size
}

// Every party but the first waits in one unit of work, which is then stopped.
fn crash_the_others() {
  _ = tasks.isolated(
    () => tasks.all(
      () => tasks.each_index(crashed_count, other => { _ = attend(other + 1, forever) }),
      () => {
        for other in 1..=crashed_count {
          while not Meeting.has_offer(Party(u32(other))) and tasks.sleep(1ms) is :woke {}
        }

        panic("a crash on purpose")
      },
    )
  ) catch tasks.StopReport(_) {
    return
  }
}

fn main() {
  var engine = Engine<Int>.new()
  steps = List.filled_by(crashed_count + 1, _ => engine.add_step(engine.add_party()))
  _ = engine.add_interaction(steps[..1], listeners: steps[1..])
  with Meeting = hub.new(engine) {
    crash_the_others()
    start = Clock.monotonic()
    if attend(0, 0s) != 1 { panic("the one party that's left should fire alone") }
    took = Clock.monotonic() - start
    if took > patience { panic("leaving out the listeners that crashed took {took}") }
  }
}

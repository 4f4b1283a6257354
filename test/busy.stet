// Holds that have to end on time, on real threads that other tasks keep busy.
import cores
import rendezvous { Engine, Party }
import tasks
import ../hub
import ./support/networks { add_parties }
import ./support/rigs { wait_for_offer }

locked port Meeting = hub.Hub<Int>

const patience = 100ms

// A nap and 2 ms.
const most_lateness = 12ms

fn keep_busy(from: MonotonicTime, to: MonotonicTime) {
  _ = tasks.sleep(from - Clock.monotonic())
  while Clock.monotonic() < to {}
}

// The fan offers at 0, and its thread is busy for the given span. The damper offers at 50 ms, with
// the time as its reading, and its thread is then busy until 600 ms. Their interaction is held for
// a panel that never comes. Returns whether the fan got the commit in time.
fn is_on_time(from: Duration, to: Duration, timeout: Duration) -> Bool {
  var engine = Engine<Int>.new()
  steps = add_parties(edit engine, 3)
  _ = engine.add_interaction(steps[..2], steps[2..])
  start = Clock.monotonic()
  with Meeting = hub.new(engine, :patient(patience)) {
    cores.each(2, thread => {
      if thread == 1 {
        _ = tasks.sleep(start + 50ms - Clock.monotonic())
        _ = tasks.all(
          () => hub.meet(Meeting, Party(1), steps[1..2], (Clock.monotonic() - start).micros(), 1s),
          () => keep_busy(start, start + 600ms),
        )

        return
      }

      _ = tasks.all(
        () => {
          commit = hub.meet(Meeting, Party(0), steps[..1], 0, timeout)
          took = Clock.monotonic() - start
          due = 1us * commit.participants[1].readings + patience
          Console.print("busy from {from} to {to}: the commit came at {took}")
          if took < due { panic("a hold ended early") }
          if took > max(due, to) + most_lateness { fail hub.Missed.timed_out }
        },
        () => keep_busy(start + from, start + to),
      )
    }) catch hub.Missed.timed_out {
      return false
    }
  }

  true
}

// A busy machine can make any one try late, but never early.
fn check_on_time(from: Duration, to: Duration, timeout: Duration = forever) {
  for _ in 0..10 {
    if is_on_time(from, to, timeout) { return }
  }

  panic("the hold outlasted its patience in every try")
}

// Party 1's offer, whose reading is its time, enables an interaction that's held for a listener.
// Its thread is then kept busy, so party 0 has to end the hold.
fn check_never_early(short_patience: Duration) {
  var engine = Engine<Int>.new()
  steps = add_parties(edit engine, 3)
  _ = engine.add_interaction(steps[..2], steps[2..])
  start = Clock.monotonic()
  with Meeting = hub.new(engine, :patient(short_patience)) {
    cores.each(2, thread => {
      if thread == 0 {
        commit = hub.meet(Meeting, Party(0), steps[..1], 0, 20s)
        enabled_at = start + 1us * commit.participants[1].readings
        if Clock.monotonic() - enabled_at < short_patience { panic("a hold ended early") }
        return
      }

      wait_for_offer(Meeting, 0, pause: 0s)
      _ = tasks.all(
        () => hub.meet(Meeting, Party(1), steps[1..2], (Clock.monotonic() - start).micros()),
        () => while Meeting.has_offer(Party(0)) {
          if not Meeting.has_offer(Party(1)) and tasks.sleep(0s) is not :woke { return }
        },
      )
    })
  }
}

fn main() {
  for (from, to) in [(0ms, 0ms), (90ms, 140ms), (40ms, 140ms)] {
    for timeout in [forever, 180ms] { check_on_time(from, to, timeout) }
  }

  check_on_time(90ms, 190ms)
  for round in 0..50 { check_never_early(1ms + 370us * round) }
}

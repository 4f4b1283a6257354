// Makes calls at a hub in simulated time, one by one or as a script, and says how each one ended.
import rendezvous { Commit, Engine, Party, Refusal, Step }
import sim
import tasks
import ../hub
import ../test/support/networks { ids }
import ../test/support/rigs { crash_during }

pub locked port Meeting = hub.Hub<Int>

// A commit is given as its interaction and its readings.
pub type Ending =
  | got(Int, List<Int>)
  | caught_up(Int, List<Int>)
  | missed(hub.Missed)
  | refused(Refusal)
  | stopped

// The party offers the step that has its own number.
pub fn attend(party: Int, readings: Int, timeout: Duration = forever) -> Ending {
  attend_with(party, ids([party]), readings, timeout)
}

pub fn attend_with(
  party: Int,
  steps: [Step],
  readings: Int,
  timeout: Duration = forever,
  last_chance: Bool = false,
) -> Ending {
  commit = hub.meet(Meeting, Party(u32(party)), steps, readings, timeout, last_chance) catch e {
    return match e {
      hub.EarlierCommit(earlier) =>
        :caught_up(Int(earlier.commit.interaction), exchanged(earlier.commit))
      hub.Missed(why) => :missed(why)
      Refusal(why) => :refused(why)
    }
  }

  :got(Int(commit.interaction), exchanged(commit))
}

pub fn exchanged(commit: Commit<Int>) -> List<Int> {
  commit.participants.map(each => each.readings)
}

pub fn after(delay: Duration, f: fn() -> Ending) -> Ending {
  _ = tasks.sleep(delay)
  f()
}

// Stops `work` by a panic after a delay, as soon as `meanwhile` returns.
pub fn crash_after(delay: Duration, work: concurrent fn(), meanwhile: concurrent fn()) {
  sim.allow_panics(1)
  crash_during(work, until: () => {
    _ = tasks.sleep(delay)
    meanwhile()
  })
}

pub fn crash_while_waiting(party: Int, delay: Duration = 1s) {
  crash_after(delay, () => { _ = attend(party, -1) }, () => {})
}

// Makes a call in a unit of work of its own. If `should_stop` returns first, the call is stopped by
// a panic if it returns true, and is otherwise canceled.
pub fn call_unless(
  call: concurrent fn() -> Ending,
  should_stop: concurrent fn() -> Bool,
) -> Ending {
  tasks.isolated(() => {
    tasks.cancel_when(call, () => if should_stop() { panic("bug") })
  }) catch tasks.StopReport(_) {
    :stopped
  }
}

// A call of `meet` in a script. Its controller may be canceled, or stopped by a panic, while it
// waits. Times are in milliseconds from the start.
pub data Call {
  at: Int,
  party: Int,
  steps: List<Int>,
  reading: Int,
  timeout: Int? = none,
  last_chance: Bool = false,
  deadline_at: Int? = none,  // Of a limit around the call.
  canceled_at: Int? = none,
  stopped_at: Int? = none,
}

pub data Script {
  calls: List<Call>,
  patience: Duration = 100ms,
  commit_at: Int? = none,
  close_at: Int = 1000,
}

pub fn Call.last_chance_after(self, timeout: Int) -> Call {
  Call { ..self, timeout, last_chance: true }
}

// `fired` is what the coordinator was told.
pub data Record { endings: List<(Int, Ending)>, fired: Int? }

fn reach(time: Int?, start: MonotonicTime) -> Bool {
  tasks.sleep(time.map(ms => start + 1ms * ms - Clock.monotonic()) else forever) is :woke
}

fn Call.meet(self) -> Ending {
  timeout = @timeout.map(ms => 1ms * ms) else forever
  limit = @deadline_at.map(ms => 1ms * (ms - @at)) else forever
  tasks.limit_waits(limit, () => attend_with(@party, ids(@steps), @reading, timeout, @last_chance))
}

fn Call.make(self, start: MonotonicTime) -> Ending {
  _ = reach(@at, start)
  call_unless(
    () => @meet(),
    should_stop: () => reach(@stopped_at else @canceled_at, start) and @stopped_at is not none,
  )
}

// The pace is patient, unless another is given.
pub fn Script.play(self, take engine: Engine<Int>, pace: hub.Pace? = none) -> Record {
  sim.set_max_delay(0ms)
  sim.allow_panics(@calls.count(call => call.stopped_at is not none))
  with Meeting = hub.new(engine, pace else :patient(@patience)) {
    start = Clock.monotonic()
    (endings, fired, _) = tasks.all(
      () => tasks.map(@calls, call => {
        ending = call.make(start)
        ((Clock.monotonic() - start).ms(), ending)
      }),
      () => {
        _ = reach(try @commit_at, start)
        some(Meeting.commit())
      },
      () => {
        _ = reach(@close_at, start)
        Meeting.close()
      },
    )

    Record { endings, fired }
  }
}

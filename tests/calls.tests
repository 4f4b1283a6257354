// Plays a script of calls against a patient hub in simulated time, and records how each one ended.
// Times are in milliseconds from the start.
import rendezvous { Engine, Party, Step }
import sim
import tasks
import ../hub

locked port Meeting = hub.Hub<Int>

// A call of `meet`. Its controller may be canceled, or stopped by a panic, while it waits.
pub data Call {
  at: Int,
  party: Int,
  steps: List<Int>,
  reading: Int,
  timeout: Int? = none,
  last_chance: Bool = false,
  deadline_at: Int? = none,  // Of a limit around the call.
  canceled_at: Int? = none,
  stopped_at: Int? = none,
}

// A commit is given as its interaction and its readings.
pub type Ending =
  | got(Int, List<Int>)
  | caught_up(Int, List<Int>)
  | missed(hub.Missed)
  | refused
  | stopped

pub data Script {
  calls: List<Call>,
  patience: Duration = 100ms,
  commit_at: Int? = none,
  close_at: Int = 1000,
}

// `fired` is what the coordinator was told.
pub data Record { endings: List<(Int, Ending)>, fired: Int? }

fn reach(time: Int?, start: MonotonicTime) -> Bool {
  tasks.sleep(time.map(ms => start + 1ms * ms - Clock.monotonic()) else forever) is :woke
}

fn Call.meet(self) -> Ending {
  steps = @steps.map(step => Step(u32(step)))
  timeout = @timeout.map(ms => 1ms * ms) else forever
  limit = @deadline_at.map(ms => 1ms * (ms - @at)) else forever
  commit = tasks.limit_waits(limit, () => {
    hub.meet(Meeting, Party(u32(@party)), steps, @reading, timeout, @last_chance)
  }) catch why {
    return match why {
      hub.EarlierCommit(earlier) => :caught_up(
        Int(earlier.commit.interaction),
        earlier.commit.participants.map(each => each.readings),
      )
      hub.Missed(missed) => :missed(missed)
      else => :refused
    }
  }

  :got(Int(commit.interaction), commit.participants.map(each => each.readings))
}

fn Call.make(self, start: MonotonicTime) -> Ending {
  _ = reach(@at, start)
  tasks.isolated(
    () => tasks.cancel_when(
      () => @meet(),
      () => if reach(@stopped_at else @canceled_at, start) and @stopped_at is not none {
        panic("bug")
      },
    )
  ) catch tasks.StopReport(_) {
    :stopped
  }
}

// The pace is patient, unless another is given.
pub fn Script.play(self, take engine: Engine<Int>, pace: hub.Pace? = none) -> Record {
  sim.set_max_delay(0ms)
  sim.allow_panics(@calls.count(call => call.stopped_at is not none))
  with Meeting = hub.new(engine, pace else :patient(@patience)) {
    start = Clock.monotonic()
    (endings, fired, _) = tasks.all(
      () => tasks.map(@calls, call => {
        ending = call.make(start)
        ((Clock.monotonic() - start).ms(), ending)
      }),
      () => {
        _ = reach(try @commit_at, start)
        some(Meeting.commit())
      },
      () => {
        _ = reach(@close_at, start)
        Meeting.close()
      },
    )

    Record { endings, fired }
  }
}

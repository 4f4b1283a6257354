// Four controllers meet again and again on real threads, while one is stopped and restarted. They
// have to end up having taken the same steps.
import cores
import rendezvous { Engine, Party, Step }
import tasks
import ../hub
import ./support/networks { add_parties }
import ./support/rigs { coordinate_until, crash_during }

locked port Meeting = hub.Hub<Int>
locked port Tally = Counts { count, steps, catch_ups, end, is_over }

const controller_count = 4
const restarts = 1000

type Counts {
  by_party: List<Int> = List.filled(controller_count, 0),
  late: Int = 0,
  has_ended: Bool = false,
}

fn Counts.count(edit self, party: Int, is_late: Bool) {
  @by_party[party] += 1
  @late += Int(is_late)
}

fn Counts.steps(self) -> List<Int> { @by_party }

fn Counts.catch_ups(self) -> Int { @late }

fn Counts.end(edit self) { @has_ended = true }

fn Counts.is_over(self) -> Bool { @has_ended }

// Returns false if the hub was closed.
fn take_step(party: Int) -> Bool {
  _ = hub.meet(Meeting, Party(u32(party)), [Step(u32(party))], 0) catch why {
    match why {
      hub.EarlierCommit(_) => Tally.count(party, is_late: true)
      hub.Missed(:closed) => return false
      else => panic("party {party} was told: {why}")
    }

    return true
  }

  Tally.count(party, is_late: false)
  true
}

// The panic can only come while this thread's other task waits, which is inside `meet`. It
// comes some pauses after a partner has taken a step, so that every life has a commit.
fn run_until_stopped(pauses: Int) {
  before = Tally.steps()[1]
  crash_during(
    () => {
      while take_step(0) {}
    },
    until: () => {
      while Tally.steps()[1] == before and tasks.sleep(0s) is :woke {}
      for _ in 0..pauses { _ = tasks.sleep(0s) }
    },
  )
}

fn run_unlucky_controller() {
  for restart in 0..restarts { run_until_stopped(restart % 4) }
  Tally.end()
  Meeting.close()
  _ = take_step(0)
}

fn run(pace: hub.Pace) {
  var engine = Engine<Int>.new()
  _ = engine.add_interaction(add_parties(edit engine, controller_count))
  with Meeting = hub.new(engine, pace), Tally = Counts {} {
    cores.each(controller_count + Int(pace is :on_commit), party => {
      if party == 0 { return run_unlucky_controller() }
      if party == controller_count { return coordinate_until(Meeting, 0s, () => Tally.is_over()) }
      while take_step(party) {}
    })

    steps = Tally.steps()
    Console.print("{pace}: the controllers took {steps} steps, and {Tally.catch_ups()} were late")
    if steps.any(count => count != steps[0]) { panic("the controllers disagree") }
    if Tally.catch_ups() == 0 { panic("commits and stops didn't race") }
  }
}

fn main() {
  for pace in [hub.Pace.at_once, :on_commit, :patient(1ms)] { run(pace) }
}

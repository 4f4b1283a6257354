// Real threads meet at a hub whose naps are so long that a lost wake can't pass for a busy machine.
// They also meet with no naps and with tiny ones, so that commits race with falling asleep.
import cores
import rendezvous { Engine, Party, Step }
import tasks
import ../hub
import ./support/networks { add_parties }

locked port Meeting = hub.Hub<Int>
locked port Shift = Staff { clock_out, is_over }

type Staff { at_work: Int }

// Returns true for the last party to finish.
fn Staff.clock_out(edit self) -> Bool {
  @at_work -= 1
  @at_work == 0
}

fn Staff.is_over(self) -> Bool { @at_work == 0 }

const rounds = 10_000
const patience = 20s

// Each group has an interaction of its own. The last party is in none, so only `close` wakes it.
fn groups_of(size: Size, group_count: Size) -> Engine<Int> {
  var engine = Engine<Int>.new()
  steps = add_parties(edit engine, size * group_count + 1)
  for group in 0..group_count { _ = engine.add_interaction(steps[group * size..][..size]) }
  engine
}

// Returns the readings that were exchanged, or none if the hub was closed.
fn attend(party: Int, round: Int) -> List<Int>? {
  start = Clock.monotonic()
  commit = some(
    hub.meet(Meeting, Party(u32(party)), [Step(u32(party))], round, patience)
  ) catch hub.Missed.closed {
    none
  }

  if Clock.monotonic() - start >= patience { panic("party {party} wasn't woken in round {round}") }
  (try commit).participants.map(each => each.readings)
}

fn work(party: Int, group_size: Size) {
  for round in 0..rounds {
    if attend(party, round) != List.filled(group_size, round) { panic("round {round} went wrong") }
  }

  _ = Shift.clock_out()
}

fn coordinate() {
  while not Shift.is_over() {
    if Meeting.commit() == 0 and tasks.sleep(0s) is not :woke { return }
  }
}

fn run(pace: hub.Pace, nap: Duration, group_size: Size, group_count: Size) {
  workers = group_size * group_count
  engine = groups_of(group_size, group_count)
  with Meeting = hub.new(engine, pace, nap), Shift = Staff { at_work: workers } {
    cores.each(workers + Int(pace is :on_commit), party => {
      if party == workers { coordinate() } else { work(party, group_size) }
    })

    cores.each(2, thread => {
      if thread == 0 {
        if attend(workers, 0) is not none { panic("the last party is in no interaction") }
      } else {
        while not Meeting.has_offer(Party(u32(workers))) and tasks.sleep(1ms) is :woke {}
        Meeting.close()
      }
    })
  }
}

fn main() {
  for pace in [hub.Pace.at_once, :on_commit, :patient(patience)] {
    for nap in [patience, 20us, 0s] {
      // A pair has the CPUs to spin, and several groups have heralds that wake each other.
      for (group_size, group_count) in [(2, 1), (3, 3)] {
        Console.print("{pace}, naps of {nap}, groups of {group_size}")
        run(pace, nap, group_size, group_count)
      }
    }
  }
}

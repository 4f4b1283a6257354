// Real threads meet at a hub whose naps are so long that a lost wake can't pass for a busy machine.
// They also meet with no naps and with tiny ones, so that commits race with falling asleep.
import cores
import rendezvous { Engine, Party, Step }
import ../hub
import ./support/networks { add_parties }
import ./support/rigs { coordinate_until, wait_for_offer }

locked port Meeting = hub.Hub<Int>
locked port Shift = Staff { clock_out, is_over }

type Staff { at_work: Int }

// Returns true for the last party to finish.
fn Staff.clock_out(edit self) -> Bool {
  @at_work -= 1
  @at_work == 0
}

fn Staff.is_over(self) -> Bool { @at_work == 0 }

const rounds = 10_000

// No wait that ends as it should comes near this, as a timeout, a nap or a patience.
const long_wait = 20s

// Each group has an interaction of its own. The last party is in none, so only `close` wakes it.
fn groups_of(size: Size, group_count: Size) -> Engine<Int> {
  var engine = Engine<Int>.new()
  steps = add_parties(edit engine, size * group_count + 1)
  for group in 0..group_count { _ = engine.add_interaction(steps[group * size..][..size]) }
  engine
}

// Returns the readings that were exchanged, or none if the hub was closed.
fn attend(party: Int, round: Int) -> List<Int>? {
  start = Clock.monotonic()
  commit = some(
    hub.meet(Meeting, Party(u32(party)), [Step(u32(party))], round, long_wait)
  ) catch hub.Missed.closed {
    none
  }

  if Clock.monotonic() - start >= long_wait { panic("party {party} wasn't woken in round {round}") }
  (try commit).participants.map(each => each.readings)
}

fn work(party: Int, group_size: Size) {
  for round in 0..rounds {
    if attend(party, round) != List.filled(group_size, round) { panic("round {round} went wrong") }
  }

  _ = Shift.clock_out()
}

fn run(pace: hub.Pace, nap: Duration, group_size: Size, group_count: Size) {
  workers = group_size * group_count
  engine = groups_of(group_size, group_count)
  with Meeting = hub.new(engine, pace, nap), Shift = Staff { at_work: workers } {
    cores.each(workers + Int(pace is :on_commit), party => {
      if party < workers { return work(party, group_size) }
      coordinate_until(Meeting, 0s, () => Shift.is_over())
    })

    cores.each(2, thread => {
      if thread == 0 {
        if attend(workers, 0) is not none { panic("the last party is in no interaction") }
      } else {
        wait_for_offer(Meeting, workers)
        Meeting.close()
      }
    })
  }
}

fn main() {
  for pace in [hub.Pace.at_once, :on_commit, :patient(long_wait)] {
    for nap in [long_wait, 20us, 0s] {
      // A pair has the CPUs to spin, and several groups have heralds that wake each other.
      for (group_size, group_count) in [(2, 1), (3, 3)] {
        Console.print("{pace}, naps of {nap}, groups of {group_size}")
        run(pace, nap, group_size, group_count)
      }
    }
  }
}

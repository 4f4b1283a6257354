// Real threads race short timeouts against commits, and then compare what each was told.
import cores
import rendezvous { Engine, Party, Step }
import ../hub
import ./support/networks { add_parties }
import ./support/rigs { coordinate_until }

locked port Meeting = hub.Hub<Text>

const thread_count = 6
const rounds = 5000

// Every three neighbors on a ring share an interaction, and the next one listens.
fn ring() -> Engine<Text> {
  var engine = Engine<Text>.new()
  steps = add_parties(edit engine, thread_count)
  for first in 0..thread_count {
    group = [0, 1, 2, 3].map(offset => steps[(first + offset) % thread_count])
    _ = engine.add_interaction(group[..3], group[3..], priority: first % 2)
  }

  engine
}

// An offer's readings are its serial number. They're text, so that heap memory crosses threads.
// Returns the serial numbers that the commit exchanged, or an empty list after a timeout.
fn attend(party: Int, round: Int, last_chance: Bool) -> List<Int> {
  readings = "{party * rounds + round}"
  commit = hub.meet(
    Meeting,
    Party(u32(party)),
    [Step(u32(party))],
    readings,
    20us * (round % 8),
    last_chance,
  ) catch hub.Missed.timed_out {
    return []
  }

  commit.participants.map(each => each.readings.to_int() else panic("the readings were damaged"))
}

locked port Reports = Logs { add, all, are_all_in }

type Logs { by_party: List<List<List<Int>>> = List.filled(thread_count, []) }

fn Logs.add(edit self, party: Int, take log: List<List<Int>>) { @by_party[party] = log }

fn Logs.all(self) -> List<List<Int>> { @by_party.flatten() }

fn Logs.are_all_in(self) -> Bool { @by_party.all(log => not log.is_empty()) }

fn race_at(pace: hub.Pace, last_chance: Bool = false) {
  told = with Meeting = hub.new(ring(), pace), Reports = Logs {} {
    cores.each(thread_count + Int(pace is :on_commit), party => {
      if party == thread_count {
        return coordinate_until(Meeting, 0s, () => Reports.are_all_in())
      }

      Reports.add(party, List.filled_by(rounds, round => attend(party, round, last_chance)))
    })

    Reports.all()
  }

  for serial, group in told {
    if group.is_empty() { continue }
    if group.size < 3 or not group.has(serial) or group.any(other => told[other] != group) {
      panic("offer {serial} was told of {group}, and the others disagree")
    }
  }

  used = told.count(group => not group.is_empty())
  if used == 0 or used == told.size { panic("commits and timeouts didn't race") }
  Console.print("{used} offers were used, and {told.size - used} timed out")
}

fn main() {
  for pace in [hub.Pace.at_once, :on_commit, :patient(1ms)] { race_at(pace) }
  race_at(:patient(1h), last_chance: true)
}

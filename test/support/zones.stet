// A district of identical zones, for the scripts on the patient pace. In each, a purge requires the
// fan, the damper and the door, and the panel listens. The fan can also trim alone.
import rendezvous { Engine, Party, Readings, Step }
import ../../hub

pub locked port Meeting = hub.Hub<Int>

// Each device has a step in its zone's purge, and the fan also has one for its trim.
pub table Device | reading: Int {
  fan            | 1
  damper         | 30
  door           | 3
  panel          | 0
}

fn is_smoky(readings: Readings<Int>) -> Bool { not readings.all(level => level <= 10) }

pub fn district(zones: Size) -> Engine<Int> {
  var engine = Engine<Int>.new()
  for _ in 0..zones {
    parties = Device.all.map(_ => engine.add_party())
    steps = parties.map(party => engine.add_step(party))
    _ = engine.add_interaction(steps[..3], steps[3..], 9, is_smoky)
    _ = engine.add_interaction([engine.add_step(parties[0])])
  }

  engine
}

pub fn Device.party(self, zone: Int) -> Party { Party(u32(4 * zone + Int(self))) }

// Returns the readings that were exchanged.
pub fn Device.attend(self, zone: Int, last_chance_after: Duration? = none) -> List<Int> {
  steps = [5 * zone + Int(self), 5 * zone + 4].map(step => Step(u32(step)))
  own = steps[..if self is :fan { 2 } else { 1 }]
  timeout = last_chance_after else forever
  commit = hub.meet(Meeting, @party(zone), own, @reading, timeout, last_chance_after is not none)
  commit.participants.map(each => each.readings)
}

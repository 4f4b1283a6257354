// Shorthand for examples of the patient pace, and the networks that they share. Times are in
// milliseconds, and the patience is 100 unless it's given.
import rendezvous { Engine, Party, Readings }
import ../test/support/networks { Rule, engine_of, ids }
import ./calls { Call, Ending, Script }

// The parties of `zone`, each with a step of its own number, and the fan's second step.
pub const fan = 0
pub const damper = 1
pub const door = 2
pub const panel = 3
pub const trim_step = 4

// The party offers its one step, and its number as the reading.
pub fn offer(party: Int, at: Int) -> Call { Call { at, party, steps: [party], reading: party } }

pub fn got(at: Int, interaction: Int, readings: List<Int>) -> (Int, Ending) {
  (at, :got(interaction, readings))
}

pub fn timed_out(at: Int) -> (Int, Ending) { (at, :missed(:timed_out)) }

pub const left_waiting: (Int, Ending) = (1000, :missed(:closed))

pub fn play(take engine: Engine<Int>, calls: List<Call>) -> List<(Int, Ending)> {
  Script { calls }.play(engine).endings
}

// Party 0 acts alone, and party 1 listens.
pub fn overheard() -> Engine<Int> { engine_of(2, [Rule { required: [0], listeners: [1] }]) }

// The interactions of `zone`.
pub const purge = 0
pub const trim = 1

pub fn is_smoky(readings: Readings<Int>) -> Bool { readings.at(damper) > 10 }

pub fn zone() -> Engine<Int> {
  var engine = engine_of(4)
  _ = engine.add_interaction(ids([fan, damper, door]), ids([panel]), 9, is_smoky)
  _ = engine.add_interaction([engine.add_step(Party(fan))])
  engine
}

pub fn fan_at(at: Int) -> Call { Call { at, party: fan, steps: [fan, trim_step], reading: 1 } }

pub fn damper_at(at: Int) -> Call { Call { ..offer(damper, at), reading: 30 } }

pub fn door_at(at: Int) -> Call { Call { ..offer(door, at), reading: 3 } }

pub fn panel_at(at: Int) -> Call { Call { ..offer(panel, at), reading: 0 } }

pub fn trimmed(at: Int) -> (Int, Ending) { got(at, trim, [1]) }

// The purge is then held for the panel until 160, and the trim waits behind it.
pub fn three_offers() -> List<Call> { [fan_at(0), damper_at(20), door_at(60)] }

fn has_smoke(readings: Readings<Int>) -> Bool { readings.at(1) > 10 }

// The fan and two dampers each have a trim, and a second step that's 3 further on. With that, each
// damper either has a purge with the fan, or listens to its trim.
pub fn two_dampers(are_listeners: Bool) -> Engine<Int> {
  var engine = engine_of(3)
  joint = [0, 1, 2].map(party => engine.add_step(Party(u32(party))))
  _ = engine.add_interaction(ids([fan]), if are_listeners { joint[1..] } else { [] })
  for party in [1, 2] { _ = engine.add_interaction(ids([party])) }
  if are_listeners { return engine }
  for step in joint[1..] {
    _ = engine.add_interaction([joint[fan], step], [], 9, has_smoke)
  }

  engine
}

pub fn trim_only(party: Int, at: Int) -> Call { Call { ..offer(party, at), reading: party + 1 } }

pub fn both_steps(party: Int, at: Int) -> Call {
  Call { ..trim_only(party, at), steps: [party, party + 3] }
}

pub fn play_patiently(take engine: Engine<Int>, calls: List<Call>) -> List<(Int, Ending)> {
  Script { calls, patience: 1s, close_at: 3000 }.play(engine).endings
}

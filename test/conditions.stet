// Conditions that may panic or never end, as a user's can. The engine's claims are proved for every
// condition that a program stores, so `stet prove` fails here if one relies on their returning.
import rendezvous { Condition, Engine, Readings }
import tasks

fn is_hot_at(readings: Readings<Int>, position: Int) -> Bool { readings.at(position) > 30 }

fn has_even_ratio(readings: Readings<Int>) -> Bool { readings.at(1) / readings.at(0) % 2 == 0 }

fn settles(readings: Readings<Int>) -> Bool {
  var level = readings.at(0)
  while level != 1 {
    level = if level % 2 == 0 { level / 2 } else { 3 * level + 1 }
  }

  true
}

fn is_plausible(readings: Readings<Int>) -> Bool {
  if not readings.all(level => level < 100) { panic("a sensor is broken") }
  true
}

// The first two parties are required, the third listens and the fourth has no part in it. Returns
// whether the interaction fired, or none if its condition panicked.
fn fires(take condition: Condition<Int>, levels: [Int; 4]) -> Bool? {
  tasks.isolated(() => {
    var engine = Engine<Int>.new()
    parties = levels.map(_ => engine.add_party())
    steps = parties.map(party => engine.add_step(party))
    _ = engine.add_interaction(steps[..2], steps[2..3], condition: condition)
    for n in reverse 0..4 { engine.offer(parties[n], [steps[n]], levels[n]) }
    some(engine.commit_next() is not none)
  }) catch tasks.StopReport(_) {
    none
  }
}

fn main() {
  levels = [6, 36, 37, 38]
  by_position = [-1, 0, 1, 2, 3, 4].map(position => fires(is_hot_at(_, position), levels))
  if by_position != [none, false, true, none, none, none] {
    panic("a condition should be given just its required parties' readings")
  }

  risky: List<Condition<Int>> = [has_even_ratio, settles, is_plausible]
  for condition in risky {
    if fires(condition, levels) != true { panic("{condition} returned true, and should count") }
  }

  if fires(has_even_ratio, [0; 4]) is not none { panic("a division by zero went unnoticed") }
  if fires(is_plausible, [100; 4]) is not none { panic("a condition's panic went unnoticed") }
}

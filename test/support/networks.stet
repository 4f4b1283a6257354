// Simple networks for the tests, the scripts and the benchmarks. Each party has one step, which has
// the party's own number.
import rendezvous { Engine, Step }

// An interaction, by the numbers of its parties.
pub data Rule { required: List<Int>, listeners: List<Int> = [], priority: Int = 0 }

pub fn ids(steps: [Int]) -> List<Step> { steps.map(step => Step(u32(step))) }

// Returns the new parties' steps.
pub fn add_parties<T: Owned>(edit engine: Engine<T>, count: Size) -> List<Step> {
  List.filled_by(count, _ => engine.add_step(engine.add_party()))
}

pub fn engine_of(party_count: Size, rules: [Rule] = []) -> Engine<Int> {
  var engine = Engine<Int>.new()
  _ = add_parties(edit engine, party_count)
  for rule in rules {
    _ = engine.add_interaction(ids(rule.required), ids(rule.listeners), rule.priority)
  }

  engine
}

// Each group is an interaction that requires all its parties.
pub fn engine_of_groups(party_count: Size, groups: [List<Int>]) -> Engine<Int> {
  engine_of(party_count, groups.map(group => Rule { required: group }))
}

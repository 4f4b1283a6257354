// Networks of a million parties. Matching that looked at every interaction, or at every party of
// one, on each offer would take hours here.
import rendezvous { Interaction, Party, Step }
import ./support/networks { engine_of }

const party_count = 1_000_000

fn step(number: Int) -> Step { Step(u32(number)) }

// Each party is paired with the one that's `distance` further on, so the pairs are counted: in one
// window for each party if they're near, and in two if they're far apart.
fn run_ring(distance: Size) {
  var engine = engine_of(party_count)
  for party in 0..party_count {
    _ = engine.add_interaction([step(party), step((party + distance) % party_count)])
  }

  // In the second round, each offer is made while a million interactions are enabled.
  for round in 0..2 {
    for party in 0..party_count { engine.offer(Party(u32(party)), [step(party)], round) }
  }

  if engine.commit_all().size != party_count / 2 { panic("everyone should have a partner") }
}

// Nearly all of these interactions are watched.
fn run_star() {
  var engine = engine_of(party_count)
  for other in 1..party_count { _ = engine.add_interaction([step(0), step(other)]) }

  // Party 0 is in every interaction, and meets each of the others in turn.
  for other in 1..party_count {
    for party in [other, 0] { engine.offer(Party(u32(party)), [step(party)], party) }
    fired = engine.commit_all().map(commit => commit.interaction)
    if fired != [Interaction(u32(other - 1))] { panic("party {other} didn't meet party 0") }
  }

  // With everyone on offer, one interaction of them all outranks a million enabled pairs.
  everyone = engine.add_interaction(List.filled_by(party_count, step), priority: 1)
  for party in 0..party_count { engine.offer(Party(u32(party)), [step(party)], party) }
  [commit] = engine.commit_all() else panic("exactly one interaction should fire")
  readings = commit.participants.map(each => each.readings)
  if commit.interaction != everyone or readings != List.filled_by(party_count, party => party) {
    panic("the interaction of everyone didn't exchange everyone's readings")
  }
}

fn main() {
  for distance in [1, 1000] { run_ring(distance) }
  run_star()
}

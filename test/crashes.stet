// One panic stops a great many waiting controllers. The hub drops their offers under its lock, so
// a search that began again for each of them would hold everyone else up for minutes.
import random
import rendezvous { Engine, Party, Step }
import tasks
import ../hub
import ./support/networks { add_parties }
import ./support/rigs { coordinate, crash_during, wait_for_offer }

locked port Meeting = hub.Hub<Int>

const crashed_count = 200_000

// The most that the crash may hold anyone up. It takes some milliseconds, so this leaves room for a
// busy machine.
const longest_delay = 3s

// Returns how many took part in the party's commit.
fn attend(party: Int) -> Int {
  hub.meet(Meeting, Party(u32(party)), [Step(u32(party))], 0).participants.size
}

// Every party but the first waits in one unit of work, which is then stopped.
fn crash_the_others(is_first_awaited: Bool = false) {
  crash_during(
    () => tasks.each_index(crashed_count, other => { _ = attend(other + 1) }),
    until: () => {
      for other in 1..=crashed_count { wait_for_offer(Meeting, other) }
      if is_first_awaited { wait_for_offer(Meeting, 0) }
    },
  )
}

// What the parties that crash are to the one that's left.
type Role = listeners | equal_partners | ranked_partners | one_group | mixed

// Party 0 is in every interaction, and the first is the only one that needs nobody else.
fn declare(role: Role) -> Engine<Int> {
  var engine = Engine<Int>.new(), rng = random.new(1)
  steps = add_parties(edit engine, crashed_count + 1)
  others = steps[1..]
  _ = engine.add_interaction(steps[..1], if role is :listeners | :mixed { others } else { [] }, -1)
  match role {
    :listeners => {}
    :equal_partners => for other in others { _ = engine.add_interaction([steps[0], other]) }
    :ranked_partners => for rank, other in others {
      _ = engine.add_interaction([steps[0], other], priority: rank)
    }
    :one_group => _ = engine.add_interaction(steps)
    :mixed => for group in others.chunks(4) {
      required = 1 + rng.below(group.size)
      _ = engine.add_interaction([steps[0]] + group[..required], group[required..], rng.below(3))
    }
  }

  engine
}

// Party 0's offer enables an interaction with each of the others, and all are held for a listener
// that never comes. The others are then stopped, which nobody notices until its last chance.
fn check_last_chance() {
  var engine = Engine<Int>.new()
  steps = add_parties(edit engine, crashed_count + 2)
  absent = steps[crashed_count + 1..]
  _ = engine.add_interaction(steps[..1], absent, -1)
  for other in steps[1..=crashed_count] { _ = engine.add_interaction([steps[0], other], absent) }
  with Meeting = hub.new(engine, :patient(1h)) {
    (commit, _) = tasks.all(
      () => {
        for other in 1..=crashed_count { wait_for_offer(Meeting, other) }
        start = Clock.monotonic()
        commit = hub.meet(Meeting, Party(0), steps[..1], 0, 2s, last_chance: true)
        if Clock.monotonic() - start > 2s + longest_delay {
          panic("the crash held up a last chance")
        }

        commit
      },
      () => crash_the_others(is_first_awaited: true),
    )

    if commit.participants.size != 1 { panic("a last chance took a party that was stopped") }
  }
}

// Each of the others has a step of its own that's held for party 0, which only offers afterward.
fn check_shared_listener() {
  var engine = Engine<Int>.new()
  steps = add_parties(edit engine, crashed_count + 1)
  for other in steps[1..] { _ = engine.add_interaction([other], steps[..1]) }
  _ = engine.add_interaction(steps[..1], priority: -1)
  with Meeting = hub.new(engine, :patient(1h)) {
    crash_the_others()
    start = Clock.monotonic()
    if attend(0) != 1 { panic("the listener should fire alone") }
    if Clock.monotonic() - start > longest_delay { panic("the crash held up the listener") }
  }
}

fn main() {
  check_last_chance()
  check_shared_listener()
  for role in Role.all {
    for pace in [hub.Pace.at_once, :on_commit, :patient(10ms)] {
      Console.print("{role}, {pace}")
      with Meeting = hub.new(declare(role), pace) {
        crash_the_others()
        start = Clock.monotonic()
        pause = if pace is :patient(_) { forever } else { 1ms }
        met = tasks.cancel_when(() => attend(0), () => coordinate(Meeting, pause))
        if met != 1 { panic("the one party that's left should fire alone") }
        if Clock.monotonic() - start > longest_delay {
          panic("the crash held up the party that's left")
        }
      }
    }
  }
}

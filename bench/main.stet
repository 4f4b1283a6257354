// Times the engine on several shapes of network, and a hub on real threads.
import cores
import random
import rendezvous { Engine, Party, Readings, Step }
import ../hub
import ../test/support/networks { engine_of }

locked port Meeting = hub.Hub<Int>

fn step(number: Int) -> Step { Step(u32(number)) }

fn arrive(edit engine: Engine<Int>, party: Int, readings: Int) {
  engine.offer(Party(u32(party)), [step(party)], readings)
}

// Prints how long each offer took, with its share of the commits. `run` returns how many fired.
fn report<E>(name: Str, offers: Int, run: fn() -> Int fails E) {
  start = Clock.monotonic()
  commits = run()
  nanoseconds = (Clock.monotonic() - start).micros() * 1000 / offers
  Console.print("{name.pad_end(44)}{nanoseconds} ns an offer, {commits.with_commas()} commits")
}

fn is_calm(readings: Readings<Int>) -> Bool { readings.all(level => level < 90) }

// Every four neighbors on a ring share a guarded interaction, and parties offer at random.
fn time_ring(party_count: Size, offers_per_commit: Size) {
  var engine = engine_of(party_count), rng = random.new(1)
  for first in 0..party_count {
    required = [0, 1, 2, 3].map(offset => step((first + offset) % party_count))
    _ = engine.add_interaction(required, [step((first + 4) % party_count)], first % 3, is_calm)
  }

  offers = 10_000_000
  report("ring of {party_count.with_commas()}, commit every {offers_per_commit}", offers, () => {
    var commits = 0
    for _ in 0..offers / offers_per_commit {
      for _ in 0..offers_per_commit { arrive(edit engine, rng.below(party_count), rng.below(100)) }
      while engine.commit_next() is not none { commits += 1 }
    }

    commits
  })
}

// Random threes share a guarded interaction, so nothing is near its neighbors in memory.
fn time_scattered(party_count: Size, priority_count: Size) {
  var engine = engine_of(party_count), rng = random.new(1)
  for number in 0..party_count * 3 / 2 {
    var required = List<Step>()
    while required.size < 3 { required.push_unique(step(rng.below(party_count))) }
    _ = engine.add_interaction(required, [], number % priority_count, is_calm)
  }

  rounds = 15
  name = "{party_count.with_commas()} scattered, {priority_count.with_commas()} priorities"
  report(name, rounds * party_count, () => {
    var commits = 0
    for _ in 0..rounds {
      for _ in 0..party_count { arrive(edit engine, rng.below(party_count), rng.below(100)) }
      commits += engine.commit_all().size
    }

    commits
  })
}

// Party 0 is paired with each of the others, and `waiting` of those are ready whenever it offers.
fn time_star(party_count: Size, waiting: Size, rounds: Size) {
  var engine = engine_of(party_count)
  for other in 1..party_count { _ = engine.add_interaction([step(0), step(other)]) }
  for other in 1..=waiting { arrive(edit engine, other, 0) }
  report("star of {party_count.with_commas()}, {waiting.with_commas()} waiting", 2 * rounds, () => {
    for round in 0..rounds {
      arrive(edit engine, 0, round)
      commit = engine.commit_next() else panic("a partner is waiting")
      arrive(edit engine, Int(commit.participants[1].party), round)
    }

    rounds
  })
}

fn engine_with_barrier(party_count: Size) -> Engine<Int> {
  var engine = engine_of(party_count)
  _ = engine.add_interaction(List.filled_by(party_count, step))
  engine
}

fn time_barrier(party_count: Size, rounds: Size) {
  var engine = engine_with_barrier(party_count)
  report("barrier of {party_count.with_commas()}", party_count * rounds, () => {
    var commits = 0
    for round in 0..rounds {
      for party in 0..party_count { arrive(edit engine, party, round) }
      commits += engine.commit_all().size
    }

    commits
  })
}

fn time_threads(thread_count: Size, rounds: Size) {
  with Meeting = hub.new(engine_with_barrier(thread_count)) {
    report("barrier of {thread_count} threads", thread_count * rounds, () => {
      cores.each(thread_count, party => {
        for round in 0..rounds {
          _ = hub.meet(Meeting, Party(u32(party)), [step(party)], round)
        }
      })

      rounds
    })
  }
}

fn main() {
  time_ring(1000, 1)
  time_ring(1000, 1000)
  time_ring(1_000_000, 1)
  time_ring(1_000_000, 1_000_000)
  time_scattered(200_000, 3)
  time_scattered(200_000, 300_000)
  time_star(1_000_000, 1, 5_000_000)
  time_star(1001, 1000, 20_000)
  time_barrier(4, 2_500_000)
  time_barrier(1_000_000, 10)
  time_threads(4, 50_000)
}

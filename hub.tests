// What a call of `meet` returns, at any pace. Each of the hub's parts has its own tests beside it,
// and they share this file's names.
import cores
import sim
import ./test/support/networks { engine_of, engine_of_groups, ids }
import ./tests/calls { Ending, Meeting, after, attend, attend_with, crash_while_waiting }

const fan = 0
const damper = 1

const paces: List<Pace> = [:at_once, :on_commit, :patient(15ms)]

test "threads that meet all get everyone's readings"
    with Meeting = new(engine_of_groups(3, [[0, 1, 2]])) {
  simulate(only: [], () => {
    endings = cores.map([0, 1, 2], party => attend(party, 10 + party))
    expect endings.all(ending => ending == :got(0, [10, 11, 12]))
  })
}

test "an offer that timed out is gone" with Meeting = new(engine_of_groups(2, [[0, 1]])) {
  expect attend(0, 0, each(0s, 1s)) == :missed(:timed_out)
  expect tasks.limit_waits(1s, () => attend(1, 0)) == :missed(:timed_out)
  expect attend(0, 0, 1s) == :missed(:timed_out)
}

test "an offer with no time to wait lets no other task in"
    with Meeting = new(engine_of_groups(2, [[0, 1]])) {
  expect tasks.map([0, 1], party => attend(party, 0, 0s)).all(each => each == :missed(:timed_out))
}

test "an offer that was canceled is gone" with Meeting = new(engine_of_groups(2, [[0, 1]])) {
  ending = tasks.cancel_when(() => attend(0, 0), () => { _ = tasks.sleep(1s) })
  expect ending == :missed(:canceled) and attend(1, 0, 1s) == :missed(:timed_out)
}

test "a task that's past its deadline makes no offer"
    with Meeting = new(engine_of_groups(1, [[0]])) {
  expect tasks.limit_waits(0s, () => attend(0, 1)) == :missed(:timed_out)
  expect attend(0, 2, 0s) == :got(0, [2])
}

test "a second caller can't disturb a waiting party"
    with Meeting = new(engine_of_groups(2, [[0, 1]])) {
  (first, second, _) = tasks.all(
    () => attend(0, 1),
    () => after(1s, () => attend(0, 2)),
    () => after(2s, () => attend(1, 3)),
  )

  expect first == :got(0, [1, 3]) and second == :missed(:party_is_busy)
  expect attend(2, 0) == :refused(:unknown_party(Party(2)))
}

test "closing ends every wait, but a commit before it stands"
    with Meeting = new(engine_of_groups(3, [[0, 1]]), :on_commit) {
  (_, endings) = tasks.all(
    () => {
      _ = tasks.sleep(1s)
      expect Meeting.commit() == 1
      Meeting.close()
    },
    () => tasks.map([0, 1, 2], party => attend(party, party)),
  )

  expect endings == [:got(0, [0, 1]), :got(0, [0, 1]), :missed(:closed)]
  expect attend(0, 0) == :missed(:closed)
}

test "closing ends a wait at once, however long it has lasted" {
  delay = each(1ms, longest_nap - 1ms, longest_nap + 1ms, 1s)
  with Meeting = new(engine_of_groups(3, [[0, 1, 2]]), each(paces)) {
    sim.set_max_delay(0ms)
    start = Clock.monotonic()
    _ = tasks.all(
      () => {
        _ = tasks.sleep(delay)
        Meeting.close()
      },
      () => tasks.each_index(2, party => {
        expect attend(party, 0) == :missed(:closed) and Clock.monotonic() - start == delay
      }),
    )
  }
}

test "a busy party is reported ahead of a refusal, and a closed hub ahead of both" {
  with Meeting = new(engine_of_groups(2, [[0, 1]]), each(paces)) {
    (ending, _) = tasks.all(
      () => attend(fan, 1),
      () => {
        _ = tasks.sleep(1s)
        expect attend_with(fan, [Step(damper)], 2) == :missed(:party_is_busy)
        expect Meeting.has_offer(Party(fan)) and not Meeting.has_offer(Party(2))
        Meeting.close()
        Meeting.close()
      },
    )

    expect ending == :missed(:closed) and attend(2, 0) == :missed(:closed)
    expect attend_with(fan, [Step(damper)], 0) == :missed(:closed) and Meeting.commit() == 0
  }
}

test "the longest duration that there is works as a timeout, and as a patience" {
  sim.set_max_delay(0ms)
  longest = Duration.from_ms(Int.max_value())
  pace = each(Pace.at_once, Pace.on_commit, Pace.patient(100ms), Pace.patient(longest))
  (met_at, fired) = if pace is :on_commit { (60ms, 1) } else { (50ms, 0) }
  last_chances = [each(false, true), each(false, true)]
  with Meeting = new(engine_of_groups(2, [[0, 1]]), pace) {
    start = Clock.monotonic()
    _ = tasks.all(
      () => tasks.each_index(2, party => {
        ending = after(50ms * party, () => {
          attend_with(party, [Step(u32(party))], party + 1, longest, last_chances[party])
        })

        expect ending == :got(0, [1, 2]) and Clock.monotonic() - start == met_at
      }),
      () => {
        _ = tasks.sleep(60ms)
        expect Meeting.commit() == fired
      },
    )
  }
}

test "a hub only takes an engine that has no offers" {
  var engine = engine_of_groups(3, [[0, 1]])
  number = u32(each(0..3))
  engine.offer(Party(number), List.filled(each(0, 1), Step(number)), 0)
  is_withdrawn = each(false, true)
  if is_withdrawn { _ = engine.withdraw(Party(number)) }

  sim.allow_panics(1)
  is_taken = tasks.isolated(() => not new(engine).is_closed) catch tasks.StopReport(_) { false }
  expect is_taken == is_withdrawn
}

test "each way to miss an interaction says what happened" {
  expect "{Missed.timed_out}" == "no interaction took the offer in time"
  expect "{Missed.canceled}" == "the wait for an interaction was canceled"
  expect "{Missed.closed}" == "the hub is closed"
  expect "{Missed.party_is_busy}" == "the party is already waiting for an interaction"
}

const rounds = 3

// The paces, with a patience that's as short as the timeouts that race with it.
table Racing | pace: Pace {
  at_once    | :at_once
  on_commit  | :on_commit
  patient    | :patient(2ms)
}

test "when timeouts race with commits, all the parties hear of an interaction or none does" (
  timeouts: [u8; 4],
  racing: Racing,
) {
  groups: List<List<Int>> = [[0, 1], [1, 2, 3], [0, 3]]
  with Meeting = new(engine_of_groups(4, groups), racing.pace) {
    simulate(only: [], () => {
      // Every offer's readings are its own serial number. The fifth thread is the coordinator.
      logs = cores.map([0, 1, 2, 3, 4], party => List.filled_by(rounds, round => {
        if party < 4 {
          return attend(party, party * rounds + round, 1ms * (timeouts[party] % 8))
        }

        _ = tasks.sleep(2ms)
        _ = Meeting.commit()
        Ending.missed(:timed_out)
      }))

      endings = logs.flatten()
      for serial, ending in endings {
        if ending is :got(interaction, serials) {
          expect serials.has(serial) and serials.all(other => endings[other] == ending)
          expect serials.map(other => other / rounds) == groups[interaction]
        } else {
          expect ending == :missed(:timed_out)
        }
      }
    })
  }
}

// A party that only posts its offer is like one whose thread is then kept busy.
test "a hold ends neither early nor much late, though the thread that enabled it is kept busy" (
  fan_ms: u8,
  damper_ms: u8,
  is_heard: Bool,
) {
  sim.set_max_delay(0ms)
  patience = each(3ms, 100ms)

  // The fan has an interaction of its own to time too. Parties 2 and 3 never come.
  var engine = engine_of(4)
  joint = if is_heard {
    engine.add_interaction([Step(damper)], [Step(fan), Step(2)], 1)
  } else {
    engine.add_interaction([Step(damper), Step(fan)], [Step(2)], 1)
  }

  _ = engine.add_interaction([Step(fan)], [Step(3)])
  enabled_at = 1ms * fan_ms + min(1ms * damper_ms, patience - 1ms)
  with Meeting = new(engine, :patient(patience)) {
    start = Clock.monotonic()
    (ending, _) = tasks.all(
      () => after(1ms * fan_ms, () => attend(fan, 35)),
      () => {
        _ = tasks.sleep(enabled_at)
        _ = Meeting.post(Party(damper), [Step(damper)], 36)
      },
    )

    expect ending == :got(Int(joint), [36, 35])
    expect patience <= Clock.monotonic() - start - enabled_at <= patience + longest_nap + 1ms
  }
}

test "when last chances race, all the parties hear of an interaction or none does" (
  timeouts: [u8; 4],
) {
  // Everything is held for party 4, which never comes, so only a last chance fires anything.
  var engine = engine_of(5)
  groups: List<List<Int>> = [[0, 1], [1, 2, 3], [0, 3], [2]]
  for group in groups {
    _ = engine.add_interaction(ids(group), [Step(4)], group.size)
  }

  with Meeting = new(engine, :patient(forever)) {
    simulate(only: [], () => {
      start = Clock.monotonic()
      logs = cores.map([0, 1, 2, 3], party => List.filled_by(rounds, round => {
        timeout = 1ms * (timeouts[party] % 8)
        due = Clock.monotonic() - start + timeout
        ending = attend_with(party, [Step(u32(party))], party * rounds + round, timeout, true)
        (ending, due, Clock.monotonic() - start)
      }))

      calls = logs.flatten()
      expect calls.any(call => call.0 is :got(_, _))
      for serial, (ending, _, ended) in calls {
        if ending is :got(interaction, serials) {
          expect serials.has(serial) and serials.all(other => calls[other].0 == ending)
          expect serials.map(other => other / rounds) == groups[interaction]
          expect serials.any(other => calls[other].1 <= ended)
        } else {
          expect ending == :missed(:timed_out)
        }
      }
    })
  }
}

test "a last chance comes when a busy thread lets go, unless its task is past a deadline by then" {
  sim.set_max_delay(0ms)
  var engine = engine_of(2)
  alone = engine.add_interaction([Step(fan)], [Step(1)])
  (deadline, expected) = each((1s, Ending.got(Int(alone), [35])), (60ms, Ending.missed(:timed_out)))
  with Meeting = new(engine, :patient(100ms)) {
    start = Clock.monotonic()
    (ending, _) = tasks.all(
      () => tasks.limit_waits(deadline, () => attend_with(fan, [Step(fan)], 35, 50ms, true)),
      () => {
        _ = tasks.sleep(1ms)
        sim.block_core(69ms)
      },
    )

    expect ending == expected and Clock.monotonic() - start == 70ms
  }
}

test "a last chance reaches few or many at once, and each only once" {
  sim.set_max_delay(0ms)
  count = most_quick_wakes + each(0..4)
  timeout = each(1ms, longest_nap + 1ms)
  everyone = List.filled_by(count, party => party)
  var engine = engine_of(count + 1)
  joint = engine.add_interaction(ids(everyone), ids([count]))
  with Meeting = new(engine, :patient(1s)) {
    for _ in 0..2 {
      start = Clock.monotonic()
      endings = tasks.map(everyone, party => tasks.isolated(() => {
        attend_with(party, [Step(u32(party))], party, if party == 0 { timeout } else { 1h }, true)
      }))

      expect endings.all(ending => ending == :got(Int(joint), everyone))
      expect Clock.monotonic() - start == timeout
    }
  }
}

test "a listener whose calls are shorter than the patience gets past a stopped controller" {
  sim.set_max_delay(0ms)
  panel = 1
  var engine = engine_of(3)
  _ = engine.add_interaction([Step(fan)], [Step(1), Step(2)], 1)
  own_step = engine.add_step(Party(1))
  own = engine.add_interaction([own_step])
  with Meeting = new(engine, :patient(100ms)) {
    crash_while_waiting(fan, 20ms)
    _ = tasks.sleep(10ms)
    endings = List.filled_by(100, _ => attend_with(panel, [Step(1), own_step], 0, 50ms))
    timeouts = endings.count(each => each == :missed(:timed_out))
    expect timeouts <= 2 and endings[timeouts..].all(each => each == :got(Int(own), [0]))
    expect attend(fan, 35, 0s) == :missed(:timed_out)
  }
}

// Keeps the thread busy for a span of time. At `offer_at`, the damper offers as if from another
// thread, which is then kept busy for good.
fn keep_busy_around_offer(from: Duration, to: Duration, offer_at: Duration) {
  var now = 0ms
  for next in [from, to, offer_at].sorted() {
    if from <= now < to {
      sim.block_core(next - now)
    } else if next > now {
      _ = tasks.sleep(next - now)
    }

    now = next
    if now == offer_at and not Meeting.has_offer(Party(damper)) {
      _ = Meeting.post(Party(damper), [Step(damper)], 36) catch why { panic("{why}") }
    }
  }
}

test "a hold ends on time, though the fan's thread was busy and the damper's still is" {
  sim.set_max_delay(0ms)
  (from, to) = each((1ms, 1ms), (90ms, 140ms), (40ms, 140ms), (90ms, 190ms))
  timeout = if to < 180ms { each(forever, 180ms) } else { forever }
  var engine = engine_of(3)
  joint = engine.add_interaction([Step(fan), Step(damper)], [Step(2)])
  with Meeting = new(engine, :patient(100ms)) {
    start = Clock.monotonic()
    (ending, _) =
      tasks.all(() => attend(fan, 35, timeout), () => keep_busy_around_offer(from, to, 50ms))
    expect ending == :got(Int(joint), [35, 36])
    expect max(150ms, to) <= Clock.monotonic() - start <= max(162ms, to)
  }
}

const lateness = longest_nap + 2ms  // The most that NOTES.md allows.

// The damper's step is held for party 2, which never comes. The fan is required, or only listens.
fn held_with_fan(is_heard: Bool) -> Engine<Int> {
  var engine = engine_of(3)
  steps = [Step(damper), Step(fan), Step(2)]
  required = if is_heard { 1 } else { 2 }
  _ = engine.add_interaction(steps[..required], steps[required..])
  engine
}

test "a hold ends neither early nor much late, whenever a waiting party's thread was busy" (
  offer_ms: u8,
  from_ms: u8,
  busy_ms: u8,
  is_heard: Bool,
) {
  sim.set_max_delay(0ms)
  patience = each(3ms, 100ms)
  (offer_at, from) = (1ms + 1ms * offer_ms, 1ms + 1ms * from_ms)
  to = from + 1ms * busy_ms
  due = offer_at + patience
  with Meeting = new(held_with_fan(is_heard), :patient(patience)) {
    start = Clock.monotonic()
    (took, _) = tasks.all(
      () => {
        expect attend(fan, 35) == :got(0, [36, 35])
        Clock.monotonic() - start
      },
      () => keep_busy_around_offer(from, to, offer_at),
    )

    expect due <= took <= if from <= due + lateness < to { to } else { due + lateness }
  }
}

test "a listener ends a hold on time for a busy thread, however it comes and goes" (
  turns: [(u8, u8, Bool); 8],
) {
  sim.set_max_delay(0ms)
  with Meeting = new(held_with_fan(is_heard: true), :patient(100ms)) {
    start = Clock.monotonic()
    _ = Meeting.post(Party(damper), [Step(damper)], 36)
    for (pause, length, has_deadline) in turns {
      _ = tasks.sleep(1ms * (pause % 32))
      latest = max(Clock.monotonic() - start, 100ms + lateness)
      limit = 1ms + 1ms * (length % 64)
      ending =
        tasks.limit_waits(if has_deadline { limit } else { forever }, () => attend(fan, 35, limit))
      expect Clock.monotonic() - start <= latest
      if ending != :missed(:timed_out) {
        expect ending == :got(0, [36, 35]) and Clock.monotonic() - start >= 100ms
        return
      }

      expect Clock.monotonic() - start < latest
    }
  }
}

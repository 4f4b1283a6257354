// When the patience runs out, even if threads are kept busy.
import sim
import ./test/support/networks { Rule, engine_of }
import ./tests/calls { Call, Meeting, Script, after, attend }
import ./tests/examples {
  damper, damper_at, door_at, fan, fan_at, got, left_waiting, offer, overheard, panel_at, play,
  timed_out, trimmed, zone,
}

test "the patience may be none, less, shorter than a nap or forever" {
  (patience, at) = each((0s, 0), (-1s, 0), (1us, 1), (3ms, 3), (forever, 900), (forever * 9, 900))
  script = Script {
    calls: [offer(0, 0), Call { ..offer(1, 900), steps: [], timeout: 0 }],
    patience,
  }

  expect script.play(overheard()).endings[0] == got(at, 0, [0])
}

test "with no patience, the trim fires at once" {
  script = Script { calls: [panel_at(0), fan_at(0), damper_at(20), door_at(40)], patience: 0s }
  expect script.play(zone()).endings == [left_waiting, trimmed(0), left_waiting, left_waiting]
}

test "a timeout as long as the patience lets it run out, and a shorter one makes nobody late" {
  expect play(overheard(), [Call { ..offer(0, 0), timeout: 100 }]) == [got(100, 0, [0])]
  expect play(overheard(), [Call { ..offer(0, 0), timeout: 99 }, offer(0, 110)])
    == [timed_out(99), got(210, 0, [0])]
}

test "what one offer enabled runs out of patience together, whoever's timer comes first" {
  engine = engine_of(4, [
    Rule { required: [0, 1], listeners: [2] },
    Rule { required: [1], listeners: [3] },
  ])

  // Party 0 times only the joint step, but party 3 has to become late too.
  expect play(engine, [offer(0, each(0, 100, 200)), offer(1, 200), offer(1, 310)])
    == [got(300, 0, [0, 1]), got(300, 0, [0, 1]), got(310, 1, [1])]
}

// A party that only posts its offer is like one whose thread is then kept busy.
test "a hold ends neither early nor much late, though the thread that enabled it is kept busy" (
  fan_ms: u8,
  damper_ms: u8,
  is_heard: Bool,
) {
  sim.set_max_delay(0ms)
  patience = each(3ms, 100ms)

  // The fan has an interaction of its own to time too. Parties 2 and 3 never come.
  var engine = engine_of(4)
  joint = if is_heard {
    engine.add_interaction([Step(damper)], [Step(fan), Step(2)], 1)
  } else {
    engine.add_interaction([Step(damper), Step(fan)], [Step(2)], 1)
  }

  _ = engine.add_interaction([Step(fan)], [Step(3)])
  enabled_at = 1ms * fan_ms + min(1ms * damper_ms, patience - 1ms)
  with Meeting = new(engine, :patient(patience)) {
    start = Clock.monotonic()
    (ending, _) = tasks.all(
      () => after(1ms * fan_ms, () => attend(fan, 35)),
      () => {
        _ = tasks.sleep(enabled_at)
        _ = Meeting.post(Party(damper), [Step(damper)], 36)
      },
    )

    expect ending == :got(Int(joint), [36, 35])
    expect patience <= Clock.monotonic() - start - enabled_at <= patience + longest_nap + 1ms
  }
}

// Keeps the thread busy for a span of time. At `offer_at`, the damper offers as if from another
// thread, which is then kept busy for good.
fn keep_busy_around_offer(from: Duration, to: Duration, offer_at: Duration) {
  var now = 0ms
  for next in [from, to, offer_at].sorted() {
    if from <= now < to {
      sim.block_core(next - now)
    } else if next > now {
      _ = tasks.sleep(next - now)
    }

    now = next
    if now == offer_at and not Meeting.has_offer(Party(damper)) {
      _ = Meeting.post(Party(damper), [Step(damper)], 36) catch why { panic("{why}") }
    }
  }
}

test "a hold ends on time, though the fan's thread was busy and the damper's still is" {
  sim.set_max_delay(0ms)
  (from, to) = each((1ms, 1ms), (90ms, 140ms), (40ms, 140ms), (90ms, 190ms))
  timeout = if to < 180ms { each(forever, 180ms) } else { forever }
  var engine = engine_of(3)
  joint = engine.add_interaction([Step(fan), Step(damper)], [Step(2)])
  with Meeting = new(engine, :patient(100ms)) {
    start = Clock.monotonic()
    (ending, _) =
      tasks.all(() => attend(fan, 35, timeout), () => keep_busy_around_offer(from, to, 50ms))
    expect ending == :got(Int(joint), [35, 36])
    expect max(150ms, to) <= Clock.monotonic() - start <= max(162ms, to)
  }
}

const lateness = longest_nap + 2ms  // The most that NOTES.md allows.

// The damper's step is held for party 2, which never comes. The fan is required, or only listens.
fn held_with_fan(is_heard: Bool) -> Engine<Int> {
  var engine = engine_of(3)
  steps = [Step(damper), Step(fan), Step(2)]
  required = if is_heard { 1 } else { 2 }
  _ = engine.add_interaction(steps[..required], steps[required..])
  engine
}

test "a hold ends neither early nor much late, whenever a waiting party's thread was busy" (
  offer_ms: u8,
  from_ms: u8,
  busy_ms: u8,
  is_heard: Bool,
) {
  sim.set_max_delay(0ms)
  patience = each(3ms, 100ms)
  (offer_at, from) = (1ms + 1ms * offer_ms, 1ms + 1ms * from_ms)
  to = from + 1ms * busy_ms
  due = offer_at + patience
  with Meeting = new(held_with_fan(is_heard), :patient(patience)) {
    start = Clock.monotonic()
    (took, _) = tasks.all(
      () => {
        expect attend(fan, 35) == :got(0, [36, 35])
        Clock.monotonic() - start
      },
      () => keep_busy_around_offer(from, to, offer_at),
    )

    expect due <= took <= if from <= due + lateness < to { to } else { due + lateness }
  }
}

test "a listener ends a hold on time for a busy thread, however it comes and goes" (
  turns: [(u8, u8, Bool); 8],
) {
  sim.set_max_delay(0ms)
  with Meeting = new(held_with_fan(is_heard: true), :patient(100ms)) {
    start = Clock.monotonic()
    _ = Meeting.post(Party(damper), [Step(damper)], 36)
    for (pause, length, has_deadline) in turns {
      _ = tasks.sleep(1ms * (pause % 32))
      latest = max(Clock.monotonic() - start, 100ms + lateness)
      limit = 1ms + 1ms * (length % 64)
      ending =
        tasks.limit_waits(if has_deadline { limit } else { forever }, () => attend(fan, 35, limit))
      expect Clock.monotonic() - start <= latest
      if ending != :missed(:timed_out) {
        expect ending == :got(0, [36, 35]) and Clock.monotonic() - start >= 100ms
        return
      }

      expect Clock.monotonic() - start < latest
    }
  }
}

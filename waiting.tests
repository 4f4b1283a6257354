// When a wait ends: timeouts, naps, heralds and spins.
import sim
import ./test/support/networks { engine_of_groups }
import ./test/support/rigs { coordinate }
import ./tests/calls { Ending, Meeting, after, attend, crash_after }

test "a timeout is kept, whether it ends before, with or after a nap"
    with Meeting = new(engine_of_groups(2, [[0, 1]])) {
  sim.set_max_delay(0ms)
  timeout = each(1ms, longest_nap, longest_nap + 1ms, 1s)
  start = Clock.monotonic()
  expect attend(0, 0, timeout) == :missed(:timed_out) and Clock.monotonic() - start == timeout
}

test "a timeout is kept, though another task held the thread for most of it"
    with Meeting = new(engine_of_groups(2, [[0, 1]])) {
  sim.set_max_delay(0ms)
  start = Clock.monotonic()
  _ = tasks.all(
    () => {
      expect attend(0, 0, 1s) == :missed(:timed_out)
      expect Clock.monotonic() - start == 1s
    },
    () => {
      _ = tasks.sleep(1ms)
      expect Meeting.has_offer(Party(0))
      sim.block_core(900ms)
    },
  )
}

// A turn of another task on a waiting party's thread. Its times are in ticks.
data Turn { wakes_party: Bool, busy: u8, rest: u8 }

const tick = 2ms

// Returns the times at which each turn took the thread and gave it back.
fn take_turns(
  turns: [Turn],
  wake: tasks.Notify,
  start: MonotonicTime,
) -> List<(Duration, Duration)> {
  turns.map(turn => {
    from = Clock.monotonic() - start
    if turn.wakes_party { wake.wake_all() }
    sim.block_core(tick * turn.busy)
    _ = tasks.sleep(tick + tick * turn.rest)
    (from, from + tick * turn.busy)
  })
}

test "a meet times out as soon as its time is up and its thread is free" (
  ticks: u8,
  nap_ms: i8?,
  is_spinning: Bool,
  turns: [Turn; 4],
) {
  sim.set_max_delay(0ms)
  timeout = tick * ticks + tick / 2  // So that it never ties with a turn.
  nap = nap_ms.map(ms => 1ms * ms) else forever
  var hub = new(engine_of_groups(2, [[0, 1]]), each(paces), nap)
  wake = hub.mailboxes[0].wake
  while is_spinning and hub.mailboxes[0].budgets[Int(WaitKind.for_parties)].grant(4000) == 0 {}

  with Meeting = take hub {
    start = Clock.monotonic()
    (waited, busy) = tasks.all(
      () => {
        expect attend(0, 0, timeout) == :missed(:timed_out) and not Meeting.has_offer(Party(0))
        Clock.monotonic() - start
      },
      () => {
        _ = tasks.sleep(0s)
        expect Meeting.has_offer(Party(0))
        take_turns(turns, wake, start)
      },
    )

    expect waited == (busy.first_where(((from, to)) => from < timeout < to)?.1 else timeout)
  }
}

test "a stray wake makes a timeout neither early nor late" {
  sim.set_max_delay(0ms)
  timeout = each(5ms, 10ms, 11ms, 1s)
  delay = each(1ms, 4ms, 9ms, 500ms)
  hub = new(engine_of_groups(2, [[0, 1]]))
  wake = hub.mailboxes[0].wake
  with Meeting = take hub {
    start = Clock.monotonic()
    _ = tasks.all(
      () => {
        expect attend(0, 0, timeout) == :missed(:timed_out)
        expect Clock.monotonic() - start == timeout
      },
      () => for _ in 0..3 {
        _ = tasks.sleep(delay)
        wake.wake_all()
      },
    )
  }
}

test "a commit reaches every party at once, however long each has waited" {
  pace = each(paces)
  delays = [each(0ms, 18ms), each(0ms, 18ms), 19ms]
  with Meeting = new(engine_of_groups(3, [[0, 1, 2]]), pace) {
    sim.set_max_delay(0ms)
    start = Clock.monotonic()
    _ = tasks.all(
      () => {
        _ = tasks.sleep(20ms)
        Meeting.commit()
      },
      () => tasks.each_index(3, party => {
        expect after(delays[party], () => attend(party, party)) == :got(0, [0, 1, 2])
        expect Clock.monotonic() - start == if pace is :on_commit { 20ms } else { 19ms }
      }),
    )
  }
}

fn meet_herald_that_crashes() -> Ending {
  (ending, _) = tasks.all(
    () => attend(1, 1),
    () => {
      _ = tasks.sleep(1ms)  // The last to arrive is the herald.
      crash_after(1ms, () => { _ = attend(0, 0) }, () => { expect Meeting.commit() == 1 })
    },
  )

  ending
}

test "a herald that crashes holds the others up for no more than a nap"
    with Meeting = new(engine_of_groups(3, [[0, 1], [2]]), :on_commit) {
  sim.set_max_delay(0ms)
  start = Clock.monotonic()
  ending = meet_herald_that_crashes()
  expect ending == :got(0, [0, 1]) and Clock.monotonic() - start == longest_nap

  // Nobody goes on relying on it.
  _ = tasks.all(
    () => {
      _ = tasks.sleep(1ms)
      Meeting.commit()
    },
    () => attend(2, 2),
  )

  expect Clock.monotonic() - start == longest_nap + 1ms
}

test "a hub's own nap is how long a wake that's lost goes unnoticed" {
  sim.set_max_delay(0ms)
  nap = each(5ms, 20s)
  with Meeting = new(engine_of_groups(2, [[0, 1]]), :on_commit, nap) {
    start = Clock.monotonic()
    expect meet_herald_that_crashes() is :got(_, _) and Clock.monotonic() - start == nap
  }
}

test "a herald that has few or many to wake is given its commit once" {
  count = most_quick_wakes + each(0..4)
  everyone = List.filled_by(count, party => party)
  with Meeting = new(engine_of_groups(count, [everyone]), each(paces)) {
    sim.set_max_delay(0ms)
    for _ in 0..2 {
      start = Clock.monotonic()
      (endings, _) = tasks.all(
        () => tasks.map(everyone, party => tasks.isolated(() => attend(party, party))),
        () => {
          _ = tasks.sleep(1ms)
          Meeting.commit()
        },
      )

      expect endings.all(ending => ending == :got(0, everyone))
      expect Clock.monotonic() - start == 1ms
    }
  }
}

test "parties that meet often enough to spin miss no commit, and still time out" {
  pace = each(paces)
  with Meeting = new(engine_of_groups(3, [[0, 1, 2]]), pace) {
    tasks.cancel_when(
      () => tasks.each_index(3, party => {
        for round in 0..120 {
          expect attend(party, round, 1s) == :got(0, [round, round, round])
        }
      }),
      () => coordinate(Meeting, 1ms),
    )

    expect tasks.map([0, 1], party => attend(party, 0, 1s)).all(each => each == :missed(:timed_out))
    ending = tasks.cancel_when(() => attend(2, 0), () => { _ = tasks.sleep(0s) })
    expect ending == :missed(:canceled) and not Meeting.has_offer(Party(2))
  }
}

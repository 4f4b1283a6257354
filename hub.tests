// What a call of `meet` returns, at any pace. Each of the hub's parts has its own tests beside it,
// and they share this file's names.
import cores
import sim
import ./test/support/networks { engine_of_groups }
import ./tests/calls { Ending, Meeting, after, attend, attend_with }
import ./tests/examples { damper, fan }

const paces: List<Pace> = [:at_once, :on_commit, :patient(15ms)]

test "threads that meet all get everyone's readings"
    with Meeting = new(engine_of_groups(3, [[0, 1, 2]])) {
  simulate(only: [], () => {
    endings = cores.map([0, 1, 2], party => attend(party, 10 + party))
    expect endings.all(ending => ending == :got(0, [10, 11, 12]))
  })
}

test "an offer that timed out is gone" with Meeting = new(engine_of_groups(2, [[0, 1]])) {
  expect attend(0, 0, each(0s, 1s)) == :missed(:timed_out)
  expect tasks.limit_waits(1s, () => attend(1, 0)) == :missed(:timed_out)
  expect attend(0, 0, 1s) == :missed(:timed_out)
}

test "an offer with no time to wait lets no other task in"
    with Meeting = new(engine_of_groups(2, [[0, 1]])) {
  expect tasks.map([0, 1], party => attend(party, 0, 0s)).all(each => each == :missed(:timed_out))
}

test "an offer that was canceled is gone" with Meeting = new(engine_of_groups(2, [[0, 1]])) {
  ending = tasks.cancel_when(() => attend(0, 0), () => { _ = tasks.sleep(1s) })
  expect ending == :missed(:canceled) and attend(1, 0, 1s) == :missed(:timed_out)
}

test "a task that's past its deadline makes no offer"
    with Meeting = new(engine_of_groups(1, [[0]])) {
  expect tasks.limit_waits(0s, () => attend(0, 1)) == :missed(:timed_out)
  expect attend(0, 2, 0s) == :got(0, [2])
}

test "a second caller can't disturb a waiting party"
    with Meeting = new(engine_of_groups(2, [[0, 1]])) {
  (first, second, _) = tasks.all(
    () => attend(0, 1),
    () => after(1s, () => attend(0, 2)),
    () => after(2s, () => attend(1, 3)),
  )

  expect first == :got(0, [1, 3]) and second == :missed(:party_is_busy)
  expect attend(2, 0) == :refused(:unknown_party(Party(2)))
}

test "closing ends every wait, but a commit before it stands"
    with Meeting = new(engine_of_groups(3, [[0, 1]]), :on_commit) {
  (_, endings) = tasks.all(
    () => {
      _ = tasks.sleep(1s)
      expect Meeting.commit() == 1
      Meeting.close()
    },
    () => tasks.map([0, 1, 2], party => attend(party, party)),
  )

  expect endings == [:got(0, [0, 1]), :got(0, [0, 1]), :missed(:closed)]
  expect attend(0, 0) == :missed(:closed)
}

test "closing ends a wait at once, however long it has lasted" {
  delay = each(1ms, longest_nap - 1ms, longest_nap + 1ms, 1s)
  with Meeting = new(engine_of_groups(3, [[0, 1, 2]]), each(paces)) {
    sim.set_max_delay(0ms)
    start = Clock.monotonic()
    _ = tasks.all(
      () => {
        _ = tasks.sleep(delay)
        Meeting.close()
      },
      () => tasks.each_index(2, party => {
        expect attend(party, 0) == :missed(:closed) and Clock.monotonic() - start == delay
      }),
    )
  }
}

test "a busy party is reported ahead of a refusal, and a closed hub ahead of both" {
  with Meeting = new(engine_of_groups(2, [[0, 1]]), each(paces)) {
    (ending, _) = tasks.all(
      () => attend(fan, 1),
      () => {
        _ = tasks.sleep(1s)
        expect attend_with(fan, [Step(damper)], 2) == :missed(:party_is_busy)
        expect Meeting.has_offer(Party(fan)) and not Meeting.has_offer(Party(2))
        Meeting.close()
        Meeting.close()
      },
    )

    expect ending == :missed(:closed) and attend(2, 0) == :missed(:closed)
    expect attend_with(fan, [Step(damper)], 0) == :missed(:closed) and Meeting.commit() == 0
  }
}

test "the longest duration that there is works as a timeout, and as a patience" {
  sim.set_max_delay(0ms)
  longest = Duration.from_ms(Int.max_value())
  pace = each(Pace.at_once, Pace.on_commit, Pace.patient(100ms), Pace.patient(longest))
  (met_at, fired) = if pace is :on_commit { (60ms, 1) } else { (50ms, 0) }
  last_chances = [each(false, true), each(false, true)]
  with Meeting = new(engine_of_groups(2, [[0, 1]]), pace) {
    start = Clock.monotonic()
    _ = tasks.all(
      () => tasks.each_index(2, party => {
        ending = after(50ms * party, () => {
          attend_with(party, [Step(u32(party))], party + 1, longest, last_chances[party])
        })

        expect ending == :got(0, [1, 2]) and Clock.monotonic() - start == met_at
      }),
      () => {
        _ = tasks.sleep(60ms)
        expect Meeting.commit() == fired
      },
    )
  }
}

test "a hub only takes an engine that has no offers" {
  var engine = engine_of_groups(3, [[0, 1]])
  number = u32(each(0..3))
  engine.offer(Party(number), List.filled(each(0, 1), Step(number)), 0)
  is_withdrawn = each(false, true)
  if is_withdrawn { _ = engine.withdraw(Party(number)) }

  sim.allow_panics(1)
  is_taken = tasks.isolated(() => not new(engine).is_closed) catch tasks.StopReport(_) { false }
  expect is_taken == is_withdrawn
}

test "each way to miss an interaction says what happened" {
  expect "{Missed.timed_out}" == "no interaction took the offer in time"
  expect "{Missed.canceled}" == "the wait for an interaction was canceled"
  expect "{Missed.closed}" == "the hub is closed"
  expect "{Missed.party_is_busy}" == "the party is already waiting for an interaction"
}

const rounds = 3

// The paces, with a patience that's as short as the timeouts that race with it.
table Racing | pace: Pace {
  at_once    | :at_once
  on_commit  | :on_commit
  patient    | :patient(2ms)
}

test "when timeouts race with commits, all the parties hear of an interaction or none does" (
  timeouts: [u8; 4],
  racing: Racing,
) {
  groups: List<List<Int>> = [[0, 1], [1, 2, 3], [0, 3]]
  with Meeting = new(engine_of_groups(4, groups), racing.pace) {
    simulate(only: [], () => {
      // Every offer's readings are its own serial number. The fifth thread is the coordinator.
      logs = cores.map([0, 1, 2, 3, 4], party => List.filled_by(rounds, round => {
        if party < 4 {
          return attend(party, party * rounds + round, 1ms * (timeouts[party] % 8))
        }

        _ = tasks.sleep(2ms)
        _ = Meeting.commit()
        Ending.missed(:timed_out)
      }))

      endings = logs.flatten()
      for serial, ending in endings {
        if ending is :got(interaction, serials) {
          expect serials.has(serial) and serials.all(other => endings[other] == ending)
          expect serials.map(other => other / rounds) == groups[interaction]
        } else {
          expect ending == :missed(:timed_out)
        }
      }
    })
  }
}

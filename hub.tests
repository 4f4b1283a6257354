import cores
import sim
import ./test/support/networks { engine_of, engine_of_groups, ids }
import ./test/support/rigs { coordinate }
import ./tests/calls {
  Ending, Meeting, after, attend, attend_with, call_unless, crash_after, crash_while_waiting,
  exchanged,
}

const paces: List<Pace> = [:at_once, :on_commit, :patient(15ms)]

test "threads that meet all get everyone's readings"
    with Meeting = new(engine_of_groups(3, [[0, 1, 2]])) {
  simulate(only: [], () => {
    endings = cores.map([0, 1, 2], party => attend(party, 10 + party))
    expect endings.all(ending => ending == :got(0, [10, 11, 12]))
  })
}

test "an offer that timed out is gone" with Meeting = new(engine_of_groups(2, [[0, 1]])) {
  expect attend(0, 0, each(0s, 1s)) == :missed(:timed_out)
  expect tasks.limit_waits(1s, () => attend(1, 0)) == :missed(:timed_out)
  expect attend(0, 0, 1s) == :missed(:timed_out)
}

test "an offer with no time to wait lets no other task in"
    with Meeting = new(engine_of_groups(2, [[0, 1]])) {
  expect tasks.map([0, 1], party => attend(party, 0, 0s)).all(each => each == :missed(:timed_out))
}

test "an offer that was canceled is gone" with Meeting = new(engine_of_groups(2, [[0, 1]])) {
  ending = tasks.cancel_when(() => attend(0, 0), () => { _ = tasks.sleep(1s) })
  expect ending == :missed(:canceled) and attend(1, 0, 1s) == :missed(:timed_out)
}

test "a task that's past its deadline makes no offer"
    with Meeting = new(engine_of_groups(1, [[0]])) {
  expect tasks.limit_waits(0s, () => attend(0, 1)) == :missed(:timed_out)
  expect attend(0, 2, 0s) == :got(0, [2])
}

test "a second caller can't disturb a waiting party"
    with Meeting = new(engine_of_groups(2, [[0, 1]])) {
  (first, second, _) = tasks.all(
    () => attend(0, 1),
    () => after(1s, () => attend(0, 2)),
    () => after(2s, () => attend(1, 3)),
  )

  expect first == :got(0, [1, 3]) and second == :missed(:party_is_busy)
  expect attend(2, 0) == :refused(:unknown_party(Party(2)))
}

test "closing ends every wait, but a commit before it stands"
    with Meeting = new(engine_of_groups(3, [[0, 1]]), :on_commit) {
  (_, endings) = tasks.all(
    () => {
      _ = tasks.sleep(1s)
      expect Meeting.commit() == 1
      Meeting.close()
    },
    () => tasks.map([0, 1, 2], party => attend(party, party)),
  )

  expect endings == [:got(0, [0, 1]), :got(0, [0, 1]), :missed(:closed)]
  expect attend(0, 0) == :missed(:closed)
}

test "closing ends a wait at once, however long it has lasted" {
  delay = each(1ms, longest_nap - 1ms, longest_nap + 1ms, 1s)
  with Meeting = new(engine_of_groups(3, [[0, 1, 2]]), each(paces)) {
    sim.set_max_delay(0ms)
    start = Clock.monotonic()
    _ = tasks.all(
      () => {
        _ = tasks.sleep(delay)
        Meeting.close()
      },
      () => tasks.each_index(2, party => {
        expect attend(party, 0) == :missed(:closed) and Clock.monotonic() - start == delay
      }),
    )
  }
}

test "a busy party is reported ahead of a refusal, and a closed hub ahead of both" {
  with Meeting = new(engine_of_groups(2, [[0, 1]]), each(paces)) {
    (ending, _) = tasks.all(
      () => attend(fan, 1),
      () => {
        _ = tasks.sleep(1s)
        expect attend_with(fan, [Step(damper)], 2) == :missed(:party_is_busy)
        expect Meeting.has_offer(Party(fan)) and not Meeting.has_offer(Party(2))
        Meeting.close()
        Meeting.close()
      },
    )

    expect ending == :missed(:closed) and attend(2, 0) == :missed(:closed)
    expect attend_with(fan, [Step(damper)], 0) == :missed(:closed) and Meeting.commit() == 0
  }
}

test "the longest duration that there is works as a timeout, and as a patience" {
  sim.set_max_delay(0ms)
  longest = Duration.from_ms(Int.max_value())
  pace = each(Pace.at_once, Pace.on_commit, Pace.patient(100ms), Pace.patient(longest))
  (met_at, fired) = if pace is :on_commit { (60ms, 1) } else { (50ms, 0) }
  last_chances = [each(false, true), each(false, true)]
  with Meeting = new(engine_of_groups(2, [[0, 1]]), pace) {
    start = Clock.monotonic()
    _ = tasks.all(
      () => tasks.each_index(2, party => {
        ending = after(50ms * party, () => {
          attend_with(party, [Step(u32(party))], party + 1, longest, last_chances[party])
        })

        expect ending == :got(0, [1, 2]) and Clock.monotonic() - start == met_at
      }),
      () => {
        _ = tasks.sleep(60ms)
        expect Meeting.commit() == fired
      },
    )
  }
}

test "a hub only takes an engine that has no offers" {
  var engine = engine_of_groups(3, [[0, 1]])
  number = u32(each(0..3))
  engine.offer(Party(number), List.filled(each(0, 1), Step(number)), 0)
  is_withdrawn = each(false, true)
  if is_withdrawn { _ = engine.withdraw(Party(number)) }

  sim.allow_panics(1)
  is_taken = tasks.isolated(() => not new(engine).is_closed) catch tasks.StopReport(_) { false }
  expect is_taken == is_withdrawn
}

test "each way to miss an interaction says what happened" {
  expect "{Missed.timed_out}" == "no interaction took the offer in time"
  expect "{Missed.canceled}" == "the wait for an interaction was canceled"
  expect "{Missed.closed}" == "the hub is closed"
  expect "{Missed.party_is_busy}" == "the party is already waiting for an interaction"
}

test "a coordinator's commit picks the longest enabled"
    with Meeting = new(engine_of_groups(3, [[0, 1], [0, 2]]), :on_commit) {
  (_, hub_party, _, _) = tasks.all(
    () => {
      _ = tasks.sleep(3s)
      expect Meeting.has_offer(Party(1)) and Meeting.commit() == 1
    },
    () => attend(0, 0, 9s),
    () => after(1s, () => attend(2, 2, 9s)),
    () => after(2s, () => attend(1, 1, 9s)),
  )

  expect hub_party == :got(1, [0, 2])
}

const rounds = 3

// The paces, with a patience that's as short as the timeouts that race with it.
table Racing | pace: Pace {
  at_once    | :at_once
  on_commit  | :on_commit
  patient    | :patient(2ms)
}

test "when timeouts race with commits, all the parties hear of an interaction or none does" (
  timeouts: [u8; 4],
  racing: Racing,
) {
  groups: List<List<Int>> = [[0, 1], [1, 2, 3], [0, 3]]
  with Meeting = new(engine_of_groups(4, groups), racing.pace) {
    simulate(only: [], () => {
      // Every offer's readings are its own serial number. The fifth thread is the coordinator.
      logs = cores.map([0, 1, 2, 3, 4], party => List.filled_by(rounds, round => {
        if party < 4 {
          return attend(party, party * rounds + round, 1ms * (timeouts[party] % 8))
        }

        _ = tasks.sleep(2ms)
        _ = Meeting.commit()
        Ending.missed(:timed_out)
      }))

      endings = logs.flatten()
      for serial, ending in endings {
        if ending is :got(interaction, serials) {
          expect serials.has(serial) and serials.all(other => endings[other] == ending)
          expect serials.map(other => other / rounds) == groups[interaction]
        } else {
          expect ending == :missed(:timed_out)
        }
      }
    })
  }
}

test "nobody is matched with a controller that crashed"
    with Meeting = new(engine_of_groups(2, [[0, 1]])) {
  crash_while_waiting(0)
  expect attend(1, 1, 1s) == :missed(:timed_out)
}

test "a controller that crashed can start again" with Meeting = new(engine_of_groups(2, [[0, 1]])) {
  crash_while_waiting(0)
  endings = tasks.map([0, 1], party => after(1s * party, () => attend(party, party, 5s)))
  expect endings.all(ending => ending == :got(0, [0, 1]))
}

test "a listener that crashed is left out" {
  var engine = engine_of(2)
  alone = engine.add_interaction([Step(0)], listeners: [Step(1)])
  with Meeting = new(engine) {
    crash_while_waiting(1)
    expect not Meeting.has_offer(Party(1)) and attend(0, 5) == :got(Int(alone), [5])
  }
}

test "a commit leaves out every controller that crashed, and nobody else" {
  are_tied = each(false, true)
  var engine = engine_of(5)
  for partner in [1, 2] {
    priority = if are_tied { 0 } else { -partner }
    _ = engine.add_interaction([Step(0), Step(u32(partner))], [Step(3), Step(4)], priority)
  }

  _ = engine.add_interaction([Step(0)], [Step(3), Step(4)], -3)
  living = [0, 1, 2, 3, 4].filter(party => party == 0 or each(false, true))
  partner = living.first_where(party => party is 1 | 2) else 3
  expected = living.filter(party => party is not 1 | 2 or party == partner)
  with Meeting = new(engine, each(paces)) {
    for party in 1..5 {
      if not living.has(party) { crash_while_waiting(party) }
    }

    (_, ending, _) = tasks.all(
      () => tasks.map(living[1..], party => attend(party, party, 5s)),
      () => after(1s, () => attend(0, 0, 5s)),
      () => {
        _ = tasks.sleep(2s)
        Meeting.commit()
      },
    )

    expect ending == :got(partner - 1, expected)
  }
}

test "a timeout is kept, whether it ends before, with or after a nap"
    with Meeting = new(engine_of_groups(2, [[0, 1]])) {
  sim.set_max_delay(0ms)
  timeout = each(1ms, longest_nap, longest_nap + 1ms, 1s)
  start = Clock.monotonic()
  expect attend(0, 0, timeout) == :missed(:timed_out) and Clock.monotonic() - start == timeout
}

test "a timeout is kept, though another task held the thread for most of it"
    with Meeting = new(engine_of_groups(2, [[0, 1]])) {
  sim.set_max_delay(0ms)
  start = Clock.monotonic()
  _ = tasks.all(
    () => {
      expect attend(0, 0, 1s) == :missed(:timed_out)
      expect Clock.monotonic() - start == 1s
    },
    () => {
      _ = tasks.sleep(1ms)
      expect Meeting.has_offer(Party(0))
      sim.block_core(900ms)
    },
  )
}

// A turn of another task on a waiting party's thread. Its times are in ticks.
data Turn { wakes_party: Bool, busy: u8, rest: u8 }

const tick = 2ms

// Returns the times at which each turn took the thread and gave it back.
fn take_turns(
  turns: [Turn],
  wake: tasks.Notify,
  start: MonotonicTime,
) -> List<(Duration, Duration)> {
  turns.map(turn => {
    from = Clock.monotonic() - start
    if turn.wakes_party { wake.wake_all() }
    sim.block_core(tick * turn.busy)
    _ = tasks.sleep(tick + tick * turn.rest)
    (from, from + tick * turn.busy)
  })
}

test "a meet times out as soon as its time is up and its thread is free" (
  ticks: u8,
  nap_ms: i8?,
  is_spinning: Bool,
  turns: [Turn; 4],
) {
  sim.set_max_delay(0ms)
  timeout = tick * ticks + tick / 2  // So that it never ties with a turn.
  nap = nap_ms.map(ms => 1ms * ms) else forever
  var hub = new(engine_of_groups(2, [[0, 1]]), each(paces), nap)
  wake = hub.mailboxes[0].wake
  while is_spinning and hub.mailboxes[0].budgets[Int(WaitKind.for_parties)].grant(4000) == 0 {}

  with Meeting = take hub {
    start = Clock.monotonic()
    (waited, busy) = tasks.all(
      () => {
        expect attend(0, 0, timeout) == :missed(:timed_out) and not Meeting.has_offer(Party(0))
        Clock.monotonic() - start
      },
      () => {
        _ = tasks.sleep(0s)
        expect Meeting.has_offer(Party(0))
        take_turns(turns, wake, start)
      },
    )

    expect waited == (busy.first_where(((from, to)) => from < timeout < to)?.1 else timeout)
  }
}

test "a stray wake makes a timeout neither early nor late" {
  sim.set_max_delay(0ms)
  timeout = each(5ms, 10ms, 11ms, 1s)
  delay = each(1ms, 4ms, 9ms, 500ms)
  hub = new(engine_of_groups(2, [[0, 1]]))
  wake = hub.mailboxes[0].wake
  with Meeting = take hub {
    start = Clock.monotonic()
    _ = tasks.all(
      () => {
        expect attend(0, 0, timeout) == :missed(:timed_out)
        expect Clock.monotonic() - start == timeout
      },
      () => for _ in 0..3 {
        _ = tasks.sleep(delay)
        wake.wake_all()
      },
    )
  }
}

test "a commit reaches every party at once, however long each has waited" {
  pace = each(paces)
  delays = [each(0ms, 18ms), each(0ms, 18ms), 19ms]
  with Meeting = new(engine_of_groups(3, [[0, 1, 2]]), pace) {
    sim.set_max_delay(0ms)
    start = Clock.monotonic()
    _ = tasks.all(
      () => {
        _ = tasks.sleep(20ms)
        Meeting.commit()
      },
      () => tasks.each_index(3, party => {
        expect after(delays[party], () => attend(party, party)) == :got(0, [0, 1, 2])
        expect Clock.monotonic() - start == if pace is :on_commit { 20ms } else { 19ms }
      }),
    )
  }
}

test "a coordinator's commits all arrive at once, however long their parties have waited"
    with Meeting = new(engine_of_groups(6, [[0, 1], [2, 3], [4, 5]]), :on_commit) {
  sim.set_max_delay(0ms)
  delays = List.filled_by(6, _ => each(0ms, 19ms))
  for _ in 0..2 {
    start = Clock.monotonic()
    _ = tasks.all(
      () => {
        _ = tasks.sleep(20ms)
        expect Meeting.commit() == 3
      },
      () => tasks.each_index(6, party => {
        expect after(delays[party], () => attend(party, party)) is :got(_, _)
        expect Clock.monotonic() - start == 20ms
      }),
    )
  }
}

fn meet_herald_that_crashes() -> Ending {
  (ending, _) = tasks.all(
    () => attend(1, 1),
    () => {
      _ = tasks.sleep(1ms)  // The last to arrive is the herald.
      crash_after(1ms, () => { _ = attend(0, 0) }, () => { expect Meeting.commit() == 1 })
    },
  )

  ending
}

test "a herald that crashes holds the others up for no more than a nap"
    with Meeting = new(engine_of_groups(3, [[0, 1], [2]]), :on_commit) {
  sim.set_max_delay(0ms)
  start = Clock.monotonic()
  ending = meet_herald_that_crashes()
  expect ending == :got(0, [0, 1]) and Clock.monotonic() - start == longest_nap

  // Nobody goes on relying on it.
  _ = tasks.all(
    () => {
      _ = tasks.sleep(1ms)
      Meeting.commit()
    },
    () => attend(2, 2),
  )

  expect Clock.monotonic() - start == longest_nap + 1ms
}

test "a hub's own nap is how long a wake that's lost goes unnoticed" {
  sim.set_max_delay(0ms)
  nap = each(5ms, 20s)
  with Meeting = new(engine_of_groups(2, [[0, 1]]), :on_commit, nap) {
    start = Clock.monotonic()
    expect meet_herald_that_crashes() is :got(_, _) and Clock.monotonic() - start == nap
  }
}

test "parties that meet often enough to spin miss no commit, and still time out" {
  pace = each(paces)
  with Meeting = new(engine_of_groups(3, [[0, 1, 2]]), pace) {
    tasks.cancel_when(
      () => tasks.each_index(3, party => {
        for round in 0..120 {
          expect attend(party, round, 1s) == :got(0, [round, round, round])
        }
      }),
      () => coordinate(Meeting, 1ms),
    )

    expect tasks.map([0, 1], party => attend(party, 0, 1s)).all(each => each == :missed(:timed_out))
    ending = tasks.cancel_when(() => attend(2, 0), () => { _ = tasks.sleep(0s) })
    expect ending == :missed(:canceled) and not Meeting.has_offer(Party(2))
  }
}

const fan = 0
const damper = 1

fn crash_damper_after_commit() {
  crash_after(
    1s,
    () => { _ = attend(damper, 36) },
    () => { expect attend(fan, 35) == :got(0, [35, 36]) },
  )
}

const missed_commit = Ending.caught_up(0, [35, 36])

test "a controller that starts again is told of the commit that it missed"
    with Meeting = new(engine_of_groups(2, [[0, 1]])) {
  crash_damper_after_commit()
  told = "{meet(Meeting, Party(damper), [Step(damper)], 40, 5s).participants.size} met" catch e {
    "{e}"
  }

  expect told == "the party took part in an interaction before it was stopped"
}

test "a missed commit is given at once and only once, on any thread and however much later"
    with Meeting = new(engine_of_groups(2, [[0, 1]])) {
  sim.set_max_delay(0ms)
  crash_damper_after_commit()
  _ = tasks.sleep(each(0s, 1000h))
  start = Clock.monotonic()
  thread = each(0, 1)
  cores.each(2, n => if n == thread { expect attend(damper, 40, 5s) == missed_commit })
  expect Clock.monotonic() == start and not Meeting.has_offer(Party(damper))

  (first, second) = tasks.all(() => attend(damper, 41), () => after(1s, () => attend(fan, 42)))
  expect first == :got(0, [42, 41]) and second == first
}

test "catching up makes no offer" with Meeting = new(engine_of_groups(2, [[0, 1]])) {
  crash_damper_after_commit()
  endings = tasks.all(() => attend(fan, 50, 1s), () => after(500ms, () => attend(damper, 40, 5s)))
  expect endings == (:missed(:timed_out), missed_commit)
}

test "an offer that was unused when its controller stopped leaves nothing to hand over"
    with Meeting = new(engine_of_groups(2, [[0, 1]])) {
  crash_while_waiting(damper)
  expect attend(fan, 35, 1s) == :missed(:timed_out)
  (first, second) = tasks.all(() => attend(damper, 40), () => after(1s, () => attend(fan, 42)))
  expect first == :got(0, [42, 40]) and second == first
}

test "a missed commit has the step that was offered then, even if everyone in it was stopped" {
  var engine = Engine<Int>.new()
  parties = [engine.add_party(), engine.add_party()]
  open = parties.map(party => engine.add_step(party))
  shut = parties.map(party => engine.add_step(party))
  opening = engine.add_interaction(open)
  _ = engine.add_interaction(shut)
  with Meeting = new(engine, :on_commit) {
    crash_after(
      1s,
      () => tasks.each_index(2, party => { _ = attend_with(party, [open[party]], party + 1) }),
      () => { expect Meeting.commit() == 1 },
    )

    for number, party in parties {
      commit = meet(Meeting, party, [shut[number]], 0, 1s) catch EarlierCommit(earlier) {
        expect earlier.commit.interaction == opening and exchanged(earlier.commit) == [1, 2]
        expect earlier.commit.participant(party)?.step == open[number]
        continue
      }

      panic("{exchanged(commit)} passed for a fresh commit")
    }

    expect Meeting.commit() == 0
  }
}

test "a missed commit outlasts the hub's closing"
    with Meeting = new(engine_of_groups(2, [[0, 1]])) {
  crash_damper_after_commit()
  Meeting.close()
  expect attend(damper, 40) == missed_commit and attend(damper, 40) == :missed(:closed)
}

type Hindrance = canceled | past_deadline | no_time | wrong_step

fn Hindrance.attend(self) -> Ending {
  match self {
    :canceled => once_canceled_if(true, () => attend(damper, 40))
    :past_deadline => tasks.limit_waits(0s, () => attend(damper, 40))
    :no_time => attend_with(damper, [], 40, 0s)
    :wrong_step => attend_with(damper, [Step(fan)], 40)
  }
}

test "a missed commit comes before a cancel, a timeout or a refusal"
    with Meeting = new(engine_of_groups(2, [[0, 1]])) {
  hindrance = each(Hindrance.all)
  crash_damper_after_commit()
  expect hindrance.attend() == missed_commit
  expect hindrance.attend() == match hindrance {
    :canceled => Ending.missed(:canceled)
    :past_deadline | :no_time => :missed(:timed_out)
    :wrong_step => :refused(:step_of_another_party(Step(fan)))
  }
}

test "a listener is given the commit that it missed, and no later one" {
  panel = 1
  var engine = engine_of(2)
  alone = engine.add_interaction([Step(fan)], listeners: [Step(u32(panel))])
  with Meeting = new(engine) {
    crash_after(
      1s,
      () => { _ = attend(panel, 0) },
      () => { expect attend(fan, 5) == :got(Int(alone), [5, 0]) },
    )
    expect attend(fan, 6) == :got(Int(alone), [6])
    expect attend(panel, 0, 1s) == :caught_up(Int(alone), [5, 0])
    expect attend(panel, 0, 1s) == :missed(:timed_out)
  }
}

test "a second caller can't take the commit of a controller that's alive"
    with Meeting = new(engine_of_groups(2, [[0, 1]])) {
  sim.set_max_delay(0ms)
  (first, second) = tasks.all(
    () => attend(damper, 36),
    () => after(1s, () => {
      expect attend(fan, 35) == :got(0, [35, 36])
      expect tasks.limit_waits(0s, () => attend(damper, 40)) == :missed(:timed_out)
      attend(damper, 40)
    }),
  )

  expect first == :got(0, [35, 36]) and second == :missed(:party_is_busy)
}

// Another thread can stop controllers between two of a coordinator's commits, under the one lock.
test "a commit is kept for a controller that's stopped while its old tie is being broken" {
  // Party 3's offer enables a tie, from which the urgent interaction then takes party 1.
  var engine = engine_of_groups(4, [[3, 0], [3, 1], [3, 2]])
  urgent = engine.add_interaction([Step(1)], priority: 1)
  var hub = new(engine, :on_commit)
  for party in 0..4 { _ = hub.post(Party(u32(party)), [Step(u32(party))], party) }
  fired = Frozen.of(hub.commit_next_without_stopped() else panic("it's enabled"))
  if hub.deliver(fired, caller: none) is some(summons) { hub.relay.summon(summons) }

  ended = tasks.isolated(() => tasks.current_unit())
  for party in [0, 1] { hub.mailboxes[party].waiter = ended }
  expect hub.commit() == 1
  with Meeting = take hub {
    expect attend(1, 9, 0s) == :caught_up(Int(urgent), [1])
      and attend(0, 9, 0s) == :missed(:timed_out)
  }
}

fn once_canceled_if(is_canceled: Bool, f: fn() -> Ending) -> Ending {
  if is_canceled {
    tasks.cancel_when(() => after(forever, f), () => {})
  } else {
    f()
  }
}

// A generated call of `meet`, some time after the controller's last, and when a panic stops it if
// it hasn't returned. Times are in milliseconds, and are few, so that stops often fall just after
// commits.
data Attempt { pause: Instant, timeout: Instant, stop: Instant?, manner: Manner, last_chance: Bool }

type Instant = u8 where it < 4
type Manner = ordinary | canceled | invalid

// What each call was told, or none if it was stopped inside `meet`. A panic that comes just after
// `meet` has returned would lose the unit's own result.
shared port Told = Ledger { record, endings }

type Ledger { by_serial: List<Ending?> = List.filled(4 * turns_each, none) }

fn Ledger.record(edit self, serial: Int, take ending: Ending) { @by_serial[serial] = ending }

fn Ledger.endings(self) -> List<Ending?> { @by_serial }

fn Attempt.make(self, party: Int, serial: Int) {
  _ = tasks.sleep(1ms * @pause)
  steps = [Step(u32(if @manner is :invalid { party + 1 } else { party }))]
  _ = call_unless(
    () => once_canceled_if(@manner is :canceled, () => {
      ending = attend_with(party, steps, serial, 1ms * @timeout, @last_chance)
      Told.record(serial, ending)
      ending
    }),
    should_stop: () => tasks.sleep(@stop.map(ms => 1ms * ms) else forever) is :woke,
  )
}

// Each party makes some calls, and then one that nothing stops.
const turns_each = 5

// Every call's readings are its position in `endings`, where each party's calls are in a row.
// Returns how many commits there were.
fn expect_each_commit_given_once(endings: [Ending?]) -> Int {
  var commits = Set<List<Int>>()
  for serial, ending in endings {
    some(:got(interaction, serials) | :caught_up(interaction, serials)) = ending else continue
    given_to = serials.map(offer => {
      if endings[offer] is not none {
        expect endings[offer] == Ending.got(interaction, serials)
        return offer
      }

      // Calls that were stopped before they reached the hub don't count.
      next =
        offer + (endings[offer..].find_where(each => each is not none) else panic("no last call"))
      expect endings[next] == Ending.caught_up(interaction, serials)
      next
    })

    expect given_to.has(serial)
    commits.add(serials)
  }

  commits.size
}

test "however controllers are stopped, each participant is given a commit once, and nobody else is" (
  calls: [[Attempt; turns_each - 1]; 4],
  racing: Racing,
  closes_after: u8,
) {
  sim.set_max_delay(0ms)
  sim.allow_panics(4 * turns_each)
  var engine = engine_of_groups(4, [[0, 1], [0, 2], [1, 2, 3]])
  _ = engine.add_interaction([Step(3)], listeners: [Step(0), Step(1)])
  with Meeting = new(engine, racing.pace), Told = Ledger {} {
    simulate(only: [], () => {
      (fired, _) = tasks.all(
        () => {
          var count = 0
          for turn in 0..4 + closes_after % 32 {
            _ = tasks.sleep(1ms)
            if racing is not :patient or turn % 8 == 7 { count += Meeting.commit() }
          }

          Meeting.close()
          count
        },
        () => tasks.each_index(
          4,
          party => for turn in 0..turns_each {
            last = Attempt {
              pause: 0,
              timeout: 0,
              stop: none,
              manner: :ordinary,
              last_chance: false,
            }

            (calls[party].get(turn) else last).make(party, party * turns_each + turn)
          },
        ),
      )

      given = expect_each_commit_given_once(Told.endings())
      if racing is :on_commit { expect given == fired }
    })
  }
}

test "a herald that has few or many to wake is given its commit once" {
  count = most_quick_wakes + each(0..4)
  everyone = List.filled_by(count, party => party)
  with Meeting = new(engine_of_groups(count, [everyone]), each(paces)) {
    sim.set_max_delay(0ms)
    for _ in 0..2 {
      start = Clock.monotonic()
      (endings, _) = tasks.all(
        () => tasks.map(everyone, party => tasks.isolated(() => attend(party, party))),
        () => {
          _ = tasks.sleep(1ms)
          Meeting.commit()
        },
      )

      expect endings.all(ending => ending == :got(0, everyone))
      expect Clock.monotonic() - start == 1ms
    }
  }
}

// A party that only posts its offer is like one whose thread is then kept busy.
test "a hold ends neither early nor much late, though the thread that enabled it is kept busy" (
  fan_ms: u8,
  damper_ms: u8,
  is_heard: Bool,
) {
  sim.set_max_delay(0ms)
  patience = each(3ms, 100ms)

  // The fan has an interaction of its own to time too. Parties 2 and 3 never come.
  var engine = engine_of(4)
  joint = if is_heard {
    engine.add_interaction([Step(damper)], [Step(fan), Step(2)], 1)
  } else {
    engine.add_interaction([Step(damper), Step(fan)], [Step(2)], 1)
  }

  _ = engine.add_interaction([Step(fan)], [Step(3)])
  enabled_at = 1ms * fan_ms + min(1ms * damper_ms, patience - 1ms)
  with Meeting = new(engine, :patient(patience)) {
    start = Clock.monotonic()
    (ending, _) = tasks.all(
      () => after(1ms * fan_ms, () => attend(fan, 35)),
      () => {
        _ = tasks.sleep(enabled_at)
        _ = Meeting.post(Party(damper), [Step(damper)], 36)
      },
    )

    expect ending == :got(Int(joint), [36, 35])
    expect patience <= Clock.monotonic() - start - enabled_at <= patience + longest_nap + 1ms
  }
}

test "when last chances race, all the parties hear of an interaction or none does" (
  timeouts: [u8; 4],
) {
  // Everything is held for party 4, which never comes, so only a last chance fires anything.
  var engine = engine_of(5)
  groups: List<List<Int>> = [[0, 1], [1, 2, 3], [0, 3], [2]]
  for group in groups {
    _ = engine.add_interaction(ids(group), [Step(4)], group.size)
  }

  with Meeting = new(engine, :patient(forever)) {
    simulate(only: [], () => {
      start = Clock.monotonic()
      logs = cores.map([0, 1, 2, 3], party => List.filled_by(rounds, round => {
        timeout = 1ms * (timeouts[party] % 8)
        due = Clock.monotonic() - start + timeout
        ending = attend_with(party, [Step(u32(party))], party * rounds + round, timeout, true)
        (ending, due, Clock.monotonic() - start)
      }))

      calls = logs.flatten()
      expect calls.any(call => call.0 is :got(_, _))
      for serial, (ending, _, ended) in calls {
        if ending is :got(interaction, serials) {
          expect serials.has(serial) and serials.all(other => calls[other].0 == ending)
          expect serials.map(other => other / rounds) == groups[interaction]
          expect serials.any(other => calls[other].1 <= ended)
        } else {
          expect ending == :missed(:timed_out)
        }
      }
    })
  }
}

test "a last chance comes when a busy thread lets go, unless its task is past a deadline by then" {
  sim.set_max_delay(0ms)
  var engine = engine_of(2)
  alone = engine.add_interaction([Step(fan)], [Step(1)])
  (deadline, expected) = each((1s, Ending.got(Int(alone), [35])), (60ms, Ending.missed(:timed_out)))
  with Meeting = new(engine, :patient(100ms)) {
    start = Clock.monotonic()
    (ending, _) = tasks.all(
      () => tasks.limit_waits(deadline, () => attend_with(fan, [Step(fan)], 35, 50ms, true)),
      () => {
        _ = tasks.sleep(1ms)
        sim.block_core(69ms)
      },
    )

    expect ending == expected and Clock.monotonic() - start == 70ms
  }
}

test "a last chance reaches few or many at once, and each only once" {
  sim.set_max_delay(0ms)
  count = most_quick_wakes + each(0..4)
  timeout = each(1ms, longest_nap + 1ms)
  everyone = List.filled_by(count, party => party)
  var engine = engine_of(count + 1)
  joint = engine.add_interaction(ids(everyone), ids([count]))
  with Meeting = new(engine, :patient(1s)) {
    for _ in 0..2 {
      start = Clock.monotonic()
      endings = tasks.map(everyone, party => tasks.isolated(() => {
        attend_with(party, [Step(u32(party))], party, if party == 0 { timeout } else { 1h }, true)
      }))

      expect endings.all(ending => ending == :got(Int(joint), everyone))
      expect Clock.monotonic() - start == timeout
    }
  }
}

test "a listener whose calls are shorter than the patience gets past a stopped controller" {
  sim.set_max_delay(0ms)
  panel = 1
  var engine = engine_of(3)
  _ = engine.add_interaction([Step(fan)], [Step(1), Step(2)], 1)
  own_step = engine.add_step(Party(1))
  own = engine.add_interaction([own_step])
  with Meeting = new(engine, :patient(100ms)) {
    crash_while_waiting(fan, 20ms)
    _ = tasks.sleep(10ms)
    endings = List.filled_by(100, _ => attend_with(panel, [Step(1), own_step], 0, 50ms))
    timeouts = endings.count(each => each == :missed(:timed_out))
    expect timeouts <= 2 and endings[timeouts..].all(each => each == :got(Int(own), [0]))
    expect attend(fan, 35, 0s) == :missed(:timed_out)
  }
}

// Keeps the thread busy for a span of time. At `offer_at`, the damper offers as if from another
// thread, which is then kept busy for good.
fn keep_busy_around_offer(from: Duration, to: Duration, offer_at: Duration) {
  var now = 0ms
  for next in [from, to, offer_at].sorted() {
    if from <= now < to {
      sim.block_core(next - now)
    } else if next > now {
      _ = tasks.sleep(next - now)
    }

    now = next
    if now == offer_at and not Meeting.has_offer(Party(damper)) {
      _ = Meeting.post(Party(damper), [Step(damper)], 36) catch why { panic("{why}") }
    }
  }
}

test "a hold ends on time, though the fan's thread was busy and the damper's still is" {
  sim.set_max_delay(0ms)
  (from, to) = each((1ms, 1ms), (90ms, 140ms), (40ms, 140ms), (90ms, 190ms))
  timeout = if to < 180ms { each(forever, 180ms) } else { forever }
  var engine = engine_of(3)
  joint = engine.add_interaction([Step(fan), Step(damper)], [Step(2)])
  with Meeting = new(engine, :patient(100ms)) {
    start = Clock.monotonic()
    (ending, _) =
      tasks.all(() => attend(fan, 35, timeout), () => keep_busy_around_offer(from, to, 50ms))
    expect ending == :got(Int(joint), [35, 36])
    expect max(150ms, to) <= Clock.monotonic() - start <= max(162ms, to)
  }
}

const lateness = longest_nap + 2ms  // The most that NOTES.md allows.

// The damper's step is held for party 2, which never comes. The fan is required, or only listens.
fn held_with_fan(is_heard: Bool) -> Engine<Int> {
  var engine = engine_of(3)
  steps = [Step(damper), Step(fan), Step(2)]
  required = if is_heard { 1 } else { 2 }
  _ = engine.add_interaction(steps[..required], steps[required..])
  engine
}

test "a hold ends neither early nor much late, whenever a waiting party's thread was busy" (
  offer_ms: u8,
  from_ms: u8,
  busy_ms: u8,
  is_heard: Bool,
) {
  sim.set_max_delay(0ms)
  patience = each(3ms, 100ms)
  (offer_at, from) = (1ms + 1ms * offer_ms, 1ms + 1ms * from_ms)
  to = from + 1ms * busy_ms
  due = offer_at + patience
  with Meeting = new(held_with_fan(is_heard), :patient(patience)) {
    start = Clock.monotonic()
    (took, _) = tasks.all(
      () => {
        expect attend(fan, 35) == :got(0, [36, 35])
        Clock.monotonic() - start
      },
      () => keep_busy_around_offer(from, to, offer_at),
    )

    expect due <= took <= if from <= due + lateness < to { to } else { due + lateness }
  }
}

test "a listener ends a hold on time for a busy thread, however it comes and goes" (
  turns: [(u8, u8, Bool); 8],
) {
  sim.set_max_delay(0ms)
  with Meeting = new(held_with_fan(is_heard: true), :patient(100ms)) {
    start = Clock.monotonic()
    _ = Meeting.post(Party(damper), [Step(damper)], 36)
    for (pause, length, has_deadline) in turns {
      _ = tasks.sleep(1ms * (pause % 32))
      latest = max(Clock.monotonic() - start, 100ms + lateness)
      limit = 1ms + 1ms * (length % 64)
      ending =
        tasks.limit_waits(if has_deadline { limit } else { forever }, () => attend(fan, 35, limit))
      expect Clock.monotonic() - start <= latest
      if ending != :missed(:timed_out) {
        expect ending == :got(0, [36, 35]) and Clock.monotonic() - start >= 100ms
        return
      }

      expect Clock.monotonic() - start < latest
    }
  }
}

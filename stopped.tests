// Controllers that are stopped inside `meet`: their offers, and the commits that they missed.
import cores
import sim
import ./test/support/networks { Rule, engine_of, engine_of_groups }
import ./tests/calls {
  Call, Ending, Meeting, Script, after, attend, attend_with, call_unless, crash_after,
  crash_while_waiting, exchanged,
}
import ./tests/examples {
  damper, damper_at, door, door_at, fan, fan_at, got, left_waiting, offer, overheard, play,
  three_offers, timed_out, trimmed, zone,
}

test "nobody is matched with a controller that crashed"
    with Meeting = new(engine_of_groups(2, [[0, 1]])) {
  crash_while_waiting(0)
  expect attend(1, 1, 1s) == :missed(:timed_out)
}

test "a controller that crashed can start again" with Meeting = new(engine_of_groups(2, [[0, 1]])) {
  crash_while_waiting(0)
  endings = tasks.map([0, 1], party => after(1s * party, () => attend(party, party, 5s)))
  expect endings.all(ending => ending == :got(0, [0, 1]))
}

test "a listener that crashed is left out" {
  var engine = engine_of(2)
  alone = engine.add_interaction([Step(0)], listeners: [Step(1)])
  with Meeting = new(engine) {
    crash_while_waiting(1)
    expect not Meeting.has_offer(Party(1)) and attend(0, 5) == :got(Int(alone), [5])
  }
}

test "a commit leaves out every controller that crashed, and nobody else" {
  are_tied = each(false, true)
  var engine = engine_of(5)
  for partner in [1, 2] {
    priority = if are_tied { 0 } else { -partner }
    _ = engine.add_interaction([Step(0), Step(u32(partner))], [Step(3), Step(4)], priority)
  }

  _ = engine.add_interaction([Step(0)], [Step(3), Step(4)], -3)
  living = [0, 1, 2, 3, 4].filter(party => party == 0 or each(false, true))
  partner = living.first_where(party => party is 1 | 2) else 3
  expected = living.filter(party => party is not 1 | 2 or party == partner)
  with Meeting = new(engine, each(paces)) {
    for party in 1..5 {
      if not living.has(party) { crash_while_waiting(party) }
    }

    (_, ending, _) = tasks.all(
      () => tasks.map(living[1..], party => attend(party, party, 5s)),
      () => after(1s, () => attend(0, 0, 5s)),
      () => {
        _ = tasks.sleep(2s)
        Meeting.commit()
      },
    )

    expect ending == :got(partner - 1, expected)
  }
}

// These are at the patient pace, where the others have to notice a stop for themselves.
test "a controller that's stopped is left out of the purge, and its next call is an ordinary one" {
  unlucky = each(damper, door)
  var calls = three_offers()
  calls.push(Call { ..calls[unlucky], at: 200, timeout: 5 })
  calls[unlucky].stopped_at = 80
  endings = play(zone(), calls)
  expect endings[fan] == trimmed(100) and endings[unlucky] == (80, Ending.stopped)
  expect endings[damper + door - unlucky] == left_waiting and endings[3] == timed_out(205)
}

test "a listener notices within a patience that the only required party was stopped" {
  engine =
    engine_of(3, [Rule { required: [0], listeners: [1, 2], priority: 1 }, Rule { required: [1] }])

  expect play(engine, [Call { ..offer(0, 0), stopped_at: 20 }, offer(1, 10)])[1] == got(100, 1, [1])
}

test "so does a party that had long been asleep, with nothing enabled" {
  engine = engine_of(4, [
    Rule { required: [0], listeners: [1, 2], priority: 1 },
    Rule { required: [3], listeners: [1] },
  ])

  calls = [offer(1, 0), Call { ..offer(0, 500), stopped_at: 520 }, offer(3, 510)]
  expect play(engine, calls) == [got(600, 1, [3, 1]), (520, :stopped), got(600, 1, [3, 1])]
}

test "with a patience of forever, a listener that's waiting only notices at its next call" {
  engine =
    engine_of(3, [Rule { required: [0], listeners: [1, 2], priority: 1 }, Rule { required: [1] }])

  calls = [
    Call { ..offer(0, 0), stopped_at: 20 },
    Call { ..offer(1, 10), timeout: 500 },
    offer(1, 600),
  ]
  expect Script { calls, patience: forever }.play(engine).endings[1..]
    == [timed_out(510), got(600, 1, [1])]
}

test "with a patience of forever, a coordinator or another listener's call notices a stop" {
  var engine = engine_of(3, [Rule { required: [0], listeners: [1, 2], priority: 1 }])
  _ = engine.add_interaction([engine.add_step(Party(1))])
  calls = [
    Call { ..offer(0, 0), stopped_at: 20 },
    Call { at: 10, party: 1, steps: [1, 3], reading: 0 },
  ]
  record = Script { calls, patience: forever, commit_at: 50 }.play(engine)
  expect record.fired == 1 and record.endings == [(20, :stopped), got(50, 1, [0])]

  logger = Call { ..offer(2, 50), steps: [], timeout: 10 }
  expect Script { calls: calls + [logger], patience: forever }.play(engine).endings
    == [(20, :stopped), got(50, 1, [0]), timed_out(60)]
}

test "a listener whose calls are shorter than the patience gets past a stopped controller" {
  sim.set_max_delay(0ms)
  listener = 1
  var engine = engine_of(3)
  _ = engine.add_interaction([Step(fan)], [Step(1), Step(2)], 1)
  own_step = engine.add_step(Party(1))
  own = engine.add_interaction([own_step])
  with Meeting = new(engine, :patient(100ms)) {
    crash_while_waiting(fan, 20ms)
    _ = tasks.sleep(10ms)
    endings = List.filled_by(100, _ => attend_with(listener, [Step(1), own_step], 0, 50ms))
    timeouts = endings.count(each => each == :missed(:timed_out))
    expect timeouts <= 2 and endings[timeouts..].all(each => each == :got(Int(own), [0]))
    expect attend(fan, 35, 0s) == :missed(:timed_out)
  }
}

test "a stopped controller's offer enables nothing, so the trim is held for it only once" {
  calls = [Call { ..damper_at(0), stopped_at: 5 }, fan_at(10), door_at(100), fan_at(120)]
  expect play(zone(), calls) == [(5, :stopped), trimmed(110), left_waiting, trimmed(120)]
}

test "a controller that starts again frees what its old offer held up, before it offers" {
  var calls = three_offers() + [damper_at(90)]
  calls[damper].stopped_at = 80
  expect play(zone(), calls) == [trimmed(90), (80, :stopped), left_waiting, left_waiting]
}

test "a listener that was stopped is waited for like any that's away, and then is late" {
  calls = [Call { ..offer(1, 0), stopped_at: 5 }, offer(0, 10), offer(0, 120)]
  expect play(overheard(), calls) == [(5, :stopped), got(110, 0, [0]), got(120, 0, [0])]
}

// The rest are about commits that a controller was stopped too soon to fetch.
fn crash_damper_after_commit() {
  crash_after(
    1s,
    () => { _ = attend(damper, 36) },
    () => { expect attend(fan, 35) == :got(0, [35, 36]) },
  )
}

const missed_commit = Ending.caught_up(0, [35, 36])

test "a controller that starts again is told of the commit that it missed"
    with Meeting = new(engine_of_groups(2, [[0, 1]])) {
  crash_damper_after_commit()
  told = "{meet(Meeting, Party(damper), [Step(damper)], 40, 5s).participants.size} met" catch e {
    "{e}"
  }

  expect told == "the party took part in an interaction before it was stopped"
}

test "a missed commit is given at once and only once, on any thread and however much later"
    with Meeting = new(engine_of_groups(2, [[0, 1]])) {
  sim.set_max_delay(0ms)
  crash_damper_after_commit()
  _ = tasks.sleep(each(0s, 1000h))
  start = Clock.monotonic()
  thread = each(0, 1)
  cores.each(2, n => if n == thread { expect attend(damper, 40, 5s) == missed_commit })
  expect Clock.monotonic() == start and not Meeting.has_offer(Party(damper))

  (first, second) = tasks.all(() => attend(damper, 41), () => after(1s, () => attend(fan, 42)))
  expect first == :got(0, [42, 41]) and second == first
}

test "catching up makes no offer" with Meeting = new(engine_of_groups(2, [[0, 1]])) {
  crash_damper_after_commit()
  endings = tasks.all(() => attend(fan, 50, 1s), () => after(500ms, () => attend(damper, 40, 5s)))
  expect endings == (:missed(:timed_out), missed_commit)
}

test "an offer that was unused when its controller stopped leaves nothing to hand over"
    with Meeting = new(engine_of_groups(2, [[0, 1]])) {
  crash_while_waiting(damper)
  expect attend(fan, 35, 1s) == :missed(:timed_out)
  (first, second) = tasks.all(() => attend(damper, 40), () => after(1s, () => attend(fan, 42)))
  expect first == :got(0, [42, 40]) and second == first
}

test "a missed commit has the step that was offered then, even if everyone in it was stopped" {
  var engine = Engine<Int>.new()
  parties = [engine.add_party(), engine.add_party()]
  open = parties.map(party => engine.add_step(party))
  shut = parties.map(party => engine.add_step(party))
  opening = engine.add_interaction(open)
  _ = engine.add_interaction(shut)
  with Meeting = new(engine, :on_commit) {
    crash_after(
      1s,
      () => tasks.each_index(2, party => { _ = attend_with(party, [open[party]], party + 1) }),
      () => { expect Meeting.commit() == 1 },
    )

    for number, party in parties {
      commit = meet(Meeting, party, [shut[number]], 0, 1s) catch EarlierCommit(earlier) {
        expect earlier.commit.interaction == opening and exchanged(earlier.commit) == [1, 2]
        expect earlier.commit.participant(party)?.step == open[number]
        continue
      }

      panic("{exchanged(commit)} passed for a fresh commit")
    }

    expect Meeting.commit() == 0
  }
}

test "a missed commit outlasts the hub's closing"
    with Meeting = new(engine_of_groups(2, [[0, 1]])) {
  crash_damper_after_commit()
  Meeting.close()
  expect attend(damper, 40) == missed_commit and attend(damper, 40) == :missed(:closed)
}

type Hindrance = canceled | past_deadline | no_time | wrong_step

fn Hindrance.attend(self) -> Ending {
  match self {
    :canceled => once_canceled_if(true, () => attend(damper, 40))
    :past_deadline => tasks.limit_waits(0s, () => attend(damper, 40))
    :no_time => attend_with(damper, [], 40, 0s)
    :wrong_step => attend_with(damper, [Step(fan)], 40)
  }
}

test "a missed commit comes before a cancel, a timeout or a refusal"
    with Meeting = new(engine_of_groups(2, [[0, 1]])) {
  hindrance = each(Hindrance.all)
  crash_damper_after_commit()
  expect hindrance.attend() == missed_commit
  expect hindrance.attend() == match hindrance {
    :canceled => Ending.missed(:canceled)
    :past_deadline | :no_time => :missed(:timed_out)
    :wrong_step => :refused(:step_of_another_party(Step(fan)))
  }
}

test "a listener is given the commit that it missed, and no later one" {
  listener = 1
  var engine = engine_of(2)
  alone = engine.add_interaction([Step(fan)], listeners: [Step(u32(listener))])
  with Meeting = new(engine) {
    crash_after(
      1s,
      () => { _ = attend(listener, 0) },
      () => { expect attend(fan, 5) == :got(Int(alone), [5, 0]) },
    )
    expect attend(fan, 6) == :got(Int(alone), [6])
    expect attend(listener, 0, 1s) == :caught_up(Int(alone), [5, 0])
    expect attend(listener, 0, 1s) == :missed(:timed_out)
  }
}

test "a second caller can't take the commit of a controller that's alive"
    with Meeting = new(engine_of_groups(2, [[0, 1]])) {
  sim.set_max_delay(0ms)
  (first, second) = tasks.all(
    () => attend(damper, 36),
    () => after(1s, () => {
      expect attend(fan, 35) == :got(0, [35, 36])
      expect tasks.limit_waits(0s, () => attend(damper, 40)) == :missed(:timed_out)
      attend(damper, 40)
    }),
  )

  expect first == :got(0, [35, 36]) and second == :missed(:party_is_busy)
}

// Another thread can stop controllers between two of a coordinator's commits, under the one lock.
test "a commit is kept for a controller that's stopped while its old tie is being broken" {
  // Party 3's offer enables a tie, from which the urgent interaction then takes party 1.
  var engine = engine_of_groups(4, [[3, 0], [3, 1], [3, 2]])
  urgent = engine.add_interaction([Step(1)], priority: 1)
  var hub = new(engine, :on_commit)
  for party in 0..4 { _ = hub.post(Party(u32(party)), [Step(u32(party))], party) }
  fired = Frozen.of(hub.commit_next_without_stopped() else panic("it's enabled"))
  if hub.deliver(fired, caller: none) is some(summons) { hub.relay.summon(summons) }

  ended = tasks.isolated(() => tasks.current_unit())
  for party in [0, 1] { hub.mailboxes[party].waiter = ended }
  expect hub.commit() == 1
  with Meeting = take hub {
    expect attend(1, 9, 0s) == :caught_up(Int(urgent), [1])
      and attend(0, 9, 0s) == :missed(:timed_out)
  }
}

fn once_canceled_if(is_canceled: Bool, f: fn() -> Ending) -> Ending {
  if is_canceled {
    tasks.cancel_when(() => after(forever, f), () => {})
  } else {
    f()
  }
}

// A generated call of `meet`, some time after the controller's last, and when a panic stops it if
// it hasn't returned. Times are in milliseconds, and are few, so that stops often fall just after
// commits.
data Attempt { pause: Instant, timeout: Instant, stop: Instant?, manner: Manner, last_chance: Bool }

type Instant = u8 where it < 4
type Manner = ordinary | canceled | invalid

// What each call was told, or none if it was stopped inside `meet`. A panic that comes just after
// `meet` has returned would lose the unit's own result.
shared port Told = Ledger { record, endings }

type Ledger { by_serial: List<Ending?> = List.filled(4 * turns_each, none) }

fn Ledger.record(edit self, serial: Int, take ending: Ending) { @by_serial[serial] = ending }

fn Ledger.endings(self) -> List<Ending?> { @by_serial }

fn Attempt.make(self, party: Int, serial: Int) {
  _ = tasks.sleep(1ms * @pause)
  steps = [Step(u32(if @manner is :invalid { party + 1 } else { party }))]
  _ = call_unless(
    () => once_canceled_if(@manner is :canceled, () => {
      ending = attend_with(party, steps, serial, 1ms * @timeout, @last_chance)
      Told.record(serial, ending)
      ending
    }),
    should_stop: () => tasks.sleep(@stop.map(ms => 1ms * ms) else forever) is :woke,
  )
}

// Each party makes some calls, and then one that nothing stops.
const turns_each = 5

// Every call's readings are its position in `endings`, where each party's calls are in a row.
// Returns how many commits there were.
fn expect_each_commit_given_once(endings: [Ending?]) -> Int {
  var commits = Set<List<Int>>()
  for serial, ending in endings {
    some(:got(interaction, serials) | :caught_up(interaction, serials)) = ending else continue
    given_to = serials.map(offer => {
      if endings[offer] is not none {
        expect endings[offer] == Ending.got(interaction, serials)
        return offer
      }

      // Calls that were stopped before they reached the hub don't count.
      next =
        offer + (endings[offer..].find_where(each => each is not none) else panic("no last call"))
      expect endings[next] == Ending.caught_up(interaction, serials)
      next
    })

    expect given_to.has(serial)
    commits.add(serials)
  }

  commits.size
}

test "however controllers are stopped, each participant is given a commit once, and nobody else is" (
  calls: [[Attempt; turns_each - 1]; 4],
  racing: Racing,
  closes_after: u8,
) {
  sim.set_max_delay(0ms)
  sim.allow_panics(4 * turns_each)
  var engine = engine_of_groups(4, [[0, 1], [0, 2], [1, 2, 3]])
  _ = engine.add_interaction([Step(3)], listeners: [Step(0), Step(1)])
  with Meeting = new(engine, racing.pace), Told = Ledger {} {
    simulate(only: [], () => {
      (fired, _) = tasks.all(
        () => {
          var count = 0
          for turn in 0..4 + closes_after % 32 {
            _ = tasks.sleep(1ms)
            if racing is not :patient or turn % 8 == 7 { count += Meeting.commit() }
          }

          Meeting.close()
          count
        },
        () => tasks.each_index(
          4,
          party => for turn in 0..turns_each {
            last = Attempt {
              pause: 0,
              timeout: 0,
              stop: none,
              manner: :ordinary,
              last_chance: false,
            }

            (calls[party].get(turn) else last).make(party, party * turns_each + turn)
          },
        ),
      )

      given = expect_each_commit_given_once(Told.endings())
      if racing is :on_commit { expect given == fired }
    })
  }
}

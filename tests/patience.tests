// Examples of the patient pace. Times are in milliseconds, and the patience is 100 unless it's
// given.
import rendezvous { Engine, Party, Readings, Step }
import ../hub
import ../test/support/networks { Rule, engine_of, ids }
import ./calls { Call, Ending, Script }

// The party offers its one step, and its number as the reading.
fn offer(party: Int, at: Int) -> Call { Call { at, party, steps: [party], reading: party } }

fn got(at: Int, interaction: Int, readings: List<Int>) -> (Int, Ending) {
  (at, :got(interaction, readings))
}

fn timed_out(at: Int) -> (Int, Ending) { (at, :missed(:timed_out)) }

const left_waiting: (Int, Ending) = (1000, :missed(:closed))

fn play(take engine: Engine<Int>, calls: List<Call>) -> List<(Int, Ending)> {
  Script { calls }.play(engine).endings
}

// Party 0 acts alone, and party 1 listens.
fn overheard() -> Engine<Int> { engine_of(2, [Rule { required: [0], listeners: [1] }]) }

test "fans that share a listener take turns with it, and don't hold up a third" {
  heard = [0, 1].map(n => Rule { required: [n], listeners: [3] })
  fans = [(0, 0), (1, 10), (2, 15)].map(((n, at)) => Call { ..offer(n, at), reading: n + 1 })
  panels = [20, 50].map(at => Call { ..offer(3, at), reading: 0 })
  (first, second) = (got(20, 0, [1, 0]), got(50, 1, [2, 0]))
  expect play(engine_of(4, heard + [Rule { required: [2] }]), fans + panels)
    == [first, second, got(15, 2, [3]), first, second]
}

test "a listener that's offering only other steps isn't waited for" {
  expect play(overheard(), [offer(0, 0), Call { ..offer(1, 30), steps: [] }])
    == [got(30, 0, [0]), left_waiting]
}

test "a listener that never came is late until its next offer, which a refused call isn't" {
  refused = Call { ..offer(1, 105), steps: [0] }
  glance = Call { ..offer(1, 120), timeout: 0 }
  expect play(overheard(), [offer(0, 0), refused, offer(0, 110), glance, offer(0, 130)]) == [
    got(100, 0, [0]),
    (105, :refused(:step_of_another_party(Step(0)))),
    got(110, 0, [0]),
    timed_out(120),
    got(230, 0, [0]),
  ]
}

test "the patience may be none, less, shorter than a nap or forever" {
  (patience, at) = each((0s, 0), (-1s, 0), (1us, 1), (3ms, 3), (forever, 900), (forever * 9, 900))
  script = Script {
    calls: [offer(0, 0), Call { ..offer(1, 900), steps: [], timeout: 0 }],
    patience,
  }

  expect script.play(overheard()).endings[0] == got(at, 0, [0])
}

test "a timeout as long as the patience lets it run out, and a shorter one makes nobody late" {
  expect play(overheard(), [Call { ..offer(0, 0), timeout: 100 }]) == [got(100, 0, [0])]
  expect play(overheard(), [Call { ..offer(0, 0), timeout: 99 }, offer(0, 110)])
    == [timed_out(99), got(210, 0, [0])]
}

test "what's blocked waits past its own patience, and a timeout or a cancel frees it at once" {
  // Party 0's own interaction is held for party 2 until 100, and the better one for party 3.
  engine = engine_of(4, [
    Rule { required: [0], listeners: [2] },
    Rule { required: [1], listeners: [0, 3], priority: 1 },
  ])

  better = offer(1, 50)
  expect play(engine, [offer(0, 0), better]) == [got(150, 1, [1, 0]), got(150, 1, [1, 0])]
  expect play(engine, [offer(0, 0), Call { ..better, timeout: 70 }])
    == [got(120, 0, [0]), timed_out(120)]
  expect play(engine, [offer(0, 0), Call { ..better, canceled_at: 120 }])
    == [got(120, 0, [0]), (120, :missed(:canceled))]
}

test "a party that becomes late frees whatever else was held for it" {
  engine = engine_of(3, [0, 1].map(party => Rule { required: [party], listeners: [2] }))
  expect play(engine, [offer(0, 0), offer(1, 60)]) == [got(100, 0, [0]), got(100, 1, [1])]
}

test "a coordinator's commit fires what's held, and makes nobody late" {
  record = Script { calls: [offer(0, 0), offer(0, 150)], commit_at: 80 }.play(overheard())
  expect record.fired == 1 and record.endings == [got(80, 0, [0]), got(250, 0, [0])]
}

const fan = 0
const damper = 1
const door = 2
const panel = 3
const trim_step = 4

const purge = 0
const trim = 1

fn is_smoky(readings: Readings<Int>) -> Bool { readings.at(damper) > 10 }

fn zone() -> Engine<Int> {
  var engine = engine_of(4)
  _ = engine.add_interaction(ids([fan, damper, door]), ids([panel]), 9, is_smoky)
  _ = engine.add_interaction([engine.add_step(Party(fan))])
  engine
}

fn fan_at(at: Int) -> Call { Call { at, party: fan, steps: [fan, trim_step], reading: 1 } }

fn damper_at(at: Int) -> Call { Call { ..offer(damper, at), reading: 30 } }

fn door_at(at: Int) -> Call { Call { ..offer(door, at), reading: 3 } }

fn panel_at(at: Int) -> Call { Call { ..offer(panel, at), reading: 0 } }

fn trimmed(at: Int) -> (Int, Ending) { got(at, trim, [1]) }

test "the trim is held until the purge has had its chance" {
  expect play(zone(), [panel_at(0), fan_at(0), damper_at(20), door_at(40)])
    == List.filled(4, got(40, purge, [1, 30, 3, 0]))
}

test "the trim fires as soon as the purge's condition turns out to be false" {
  expect play(zone(), [panel_at(0), fan_at(0), Call { ..damper_at(20), reading: 5 }, door_at(40)])
    == [left_waiting, trimmed(40), left_waiting, left_waiting]
}

test "the trim fires as soon as the damper offers without its step" {
  expect play(zone(), [panel_at(0), fan_at(0), Call { ..damper_at(20), steps: [] }, door_at(40)])
    == [left_waiting, trimmed(20), left_waiting, left_waiting]
}

test "with no patience, the trim fires at once" {
  script = Script { calls: [panel_at(0), fan_at(0), damper_at(20), door_at(40)], patience: 0s }
  expect script.play(zone()).endings == [left_waiting, trimmed(0), left_waiting, left_waiting]
}

test "a rival isn't waited for while any of its parties is late" {
  glance = Call { ..door_at(140), timeout: 10 }
  expect play(zone(), [fan_at(0), fan_at(110), damper_at(120), fan_at(130), glance, fan_at(160)])
    == [trimmed(100), trimmed(110), left_waiting, trimmed(130), timed_out(150), trimmed(260)]
}

// The purge is then held for the panel until 160, and the trim waits behind it.
fn three_offers() -> List<Call> { [fan_at(0), damper_at(20), door_at(60)] }

test "the trim waits past its own patience while the purge is held for the panel" {
  expect play(zone(), three_offers()) == List.filled(3, got(160, purge, [1, 30, 3]))
  expect play(zone(), three_offers() + [panel_at(130)])
    == List.filled(4, got(130, purge, [1, 30, 3, 0]))
}

test "when the door times out, the trim isn't held for the purge again" {
  var calls = three_offers()
  calls[door].timeout = 20
  expect play(zone(), calls) == [trimmed(80), left_waiting, timed_out(80)]
}

test "when the fan times out, nothing fires" {
  var calls = three_offers()
  calls[fan].timeout = 80
  expect play(zone(), calls) == [timed_out(80), left_waiting, left_waiting]
}

test "closing the hub fires neither the purge nor the trim" {
  expect Script { calls: three_offers(), close_at: 80 }.play(zone()).endings
    == List.filled(3, (80, Ending.missed(:closed)))
}

test "a coordinator's commit fires the purge without the panel" {
  record = Script { calls: three_offers(), commit_at: 80 }.play(zone())
  expect record.fired == 1 and record.endings == List.filled(3, got(80, purge, [1, 30, 3]))
}

fn is_never_true(_readings: Readings<Int>) -> Bool { false }

test "two trims that waited for the same rival both fire, though the first makes it possible again" {
  var engine = engine_of(2, [Rule { required: [0] }, Rule { required: [1] }])
  joint = [0, 1].map(party => engine.add_step(Party(u32(party))))
  _ = engine.add_interaction(joint, priority: 1, condition: is_never_true)
  calls = [0, 1].map(party => Call { ..offer(party, 30 * party), steps: [party, party + 2] })
  expect play(engine, calls) == [got(30, 0, [0]), got(30, 1, [1])]
}

test "the parties of every possible rival become late, and an equal is no rival" {
  rivals = [1, 2].map(other => Rule { required: [0, other], priority: other })
  engine = engine_of(4, [Rule { required: [0] }, Rule { required: [0, 3] }] + rivals)
  expect play(engine, [offer(0, 0), offer(0, 110)]) == [got(100, 0, [0]), got(110, 0, [0])]
}

test "a controller that's stopped is left out of the purge, and its next call is an ordinary one" {
  unlucky = each(damper, door)
  var calls = three_offers()
  calls.push(Call { ..calls[unlucky], at: 200, timeout: 5 })
  calls[unlucky].stopped_at = 80
  endings = play(zone(), calls)
  expect endings[fan] == trimmed(100) and endings[unlucky] == (80, Ending.stopped)
  expect endings[damper + door - unlucky] == left_waiting and endings[3] == timed_out(205)
}

test "a listener notices within a patience that the only required party was stopped" {
  engine =
    engine_of(3, [Rule { required: [0], listeners: [1, 2], priority: 1 }, Rule { required: [1] }])

  expect play(engine, [Call { ..offer(0, 0), stopped_at: 20 }, offer(1, 10)])[1] == got(100, 1, [1])
}

test "so does a party that had long been asleep, with nothing enabled" {
  engine = engine_of(4, [
    Rule { required: [0], listeners: [1, 2], priority: 1 },
    Rule { required: [3], listeners: [1] },
  ])

  calls = [offer(1, 0), Call { ..offer(0, 500), stopped_at: 520 }, offer(3, 510)]
  expect play(engine, calls) == [got(600, 1, [3, 1]), (520, :stopped), got(600, 1, [3, 1])]
}

test "with a patience of forever, a listener that's waiting only notices at its next call" {
  engine =
    engine_of(3, [Rule { required: [0], listeners: [1, 2], priority: 1 }, Rule { required: [1] }])

  calls = [
    Call { ..offer(0, 0), stopped_at: 20 },
    Call { ..offer(1, 10), timeout: 500 },
    offer(1, 600),
  ]
  expect Script { calls, patience: forever }.play(engine).endings[1..]
    == [timed_out(510), got(600, 1, [1])]
}

test "a stopped controller's offer enables nothing, so the trim is held for it only once" {
  calls = [Call { ..damper_at(0), stopped_at: 5 }, fan_at(10), door_at(100), fan_at(120)]
  expect play(zone(), calls) == [(5, :stopped), trimmed(110), left_waiting, trimmed(120)]
}

test "a controller that starts again frees what its old offer held up, before it offers" {
  var calls = three_offers() + [damper_at(90)]
  calls[damper].stopped_at = 80
  expect play(zone(), calls) == [trimmed(90), (80, :stopped), left_waiting, left_waiting]
}

test "a listener that was stopped is waited for like any that's away, and then is late" {
  calls = [Call { ..offer(1, 0), stopped_at: 5 }, offer(0, 10), offer(0, 120)]
  expect play(overheard(), calls) == [(5, :stopped), got(110, 0, [0]), got(120, 0, [0])]
}

test "what one offer enabled runs out of patience together, whoever's timer comes first" {
  engine = engine_of(4, [
    Rule { required: [0, 1], listeners: [2] },
    Rule { required: [1], listeners: [3] },
  ])

  // Party 0 times only the joint step, but party 3 has to become late too.
  expect play(engine, [offer(0, each(0, 100, 200)), offer(1, 200), offer(1, 310)])
    == [got(300, 0, [0, 1]), got(300, 0, [0, 1]), got(310, 1, [1])]
}

test "a listener's other step doesn't conflict with what's held" {
  var engine = engine_of(3, [Rule { required: [0], listeners: [1, 2], priority: 1 }])
  _ = engine.add_interaction([engine.add_step(Party(1))])
  expect play(engine, [offer(0, 0), Call { ..offer(1, 10), steps: [3] }])
    == [got(100, 0, [0]), got(10, 1, [1])]
}

fn Call.last_chance_after(self, timeout: Int) -> Call {
  Call { ..self, timeout, last_chance: true }
}

test "a last chance takes the trim when the timeout comes, and makes nobody late" {
  calls = [0, 60].map(at => fan_at(at).last_chance_after(50)) + [fan_at(120)]
  expect play(zone(), calls) == [trimmed(50), trimmed(110), trimmed(220)]
}

test "only the call that asks has a last chance" {
  calls = [fan_at(0).last_chance_after(50), Call { ..fan_at(60), timeout: 50 }, fan_at(120)]
  expect play(zone(), calls) == [trimmed(50), timed_out(110), trimmed(220)]
}

test "a last chance may come at once, or before, with or after the end of a nap" {
  timeout = each(-1, 0, 1, 9, 10, 11, 99)
  expect play(zone(), [fan_at(0).last_chance_after(timeout), fan_at(120)])
    == [trimmed(max(timeout, 0)), trimmed(220)]
}

test "a patience that's as long as the timeout runs out before the last chance" {
  expect play(zone(), [0, 110].map(at => fan_at(at).last_chance_after(100)))
    == [trimmed(100), trimmed(110)]
}

test "any required party's last chance takes the best interaction, without its listener" {
  (party, timeout) = each((fan, 80), (damper, 60), (door, 20))
  var calls = three_offers()
  calls[party] = calls[party].last_chance_after(timeout)
  expect play(zone(), calls) == List.filled(3, got(80, purge, [1, 30, 3]))
  expect play(zone(), calls + [panel_at(70)]) == List.filled(4, got(70, purge, [1, 30, 3, 0]))
}

test "a last chance may come after the caller's own patience" {
  var calls = three_offers()
  calls[fan] = calls[fan].last_chance_after(130)
  expect play(zone(), calls) == List.filled(3, got(130, purge, [1, 30, 3]))
}

test "a party that has nothing enabled times out, despite its last chance" {
  expect play(zone(), [fan_at(0).last_chance_after(50), damper_at(20).last_chance_after(60)])
    == [trimmed(50), timed_out(80)]
}

test "a last chance takes the listeners that are there, but a listener's own fires nothing" {
  engine = engine_of(5, [Rule { required: [fan], listeners: [panel, 4] }])
  fan_call = Call { ..fan_at(10), steps: [fan] }.last_chance_after(50)
  expect play(engine, [panel_at(0).last_chance_after(200), fan_call])
    == List.filled(2, got(60, 0, [1, 0]))
  expect play(engine, [panel_at(0).last_chance_after(30), fan_call])
    == [timed_out(30), got(60, 0, [1])]
}

test "a last chance ends no hold in another zone" {
  var engine = zone()
  parties = List.filled_by(4, _ => engine.add_party())
  steps = (parties + [parties[fan]]).map(party => engine.add_step(party))
  _ = engine.add_interaction(steps[..panel], [steps[panel]], 9, is_smoky)
  other_trim = Int(engine.add_interaction([steps[trim_step]]))
  other_steps = [fan, trim_step].map(step => Int(steps[step]))
  other_fan = Call { ..fan_at(0), party: Int(parties[fan]), steps: other_steps }
  expect play(engine, [other_fan, fan_at(10).last_chance_after(50)])
    == [got(100, other_trim, [1]), trimmed(60)]
}

test "what a last chance frees fires at once" {
  // Party 1's own interaction waits behind the joint one, which waits behind party 0's own.
  engine = engine_of(3, [
    Rule { required: [0], listeners: [2], priority: 2 },
    Rule { required: [0, 1], priority: 1 },
    Rule { required: [1] },
  ])

  expect play(engine, [offer(0, 0).last_chance_after(50), offer(1, 10)])
    == [got(50, 0, [0]), got(50, 2, [1])]
}

test "a cancel, a deadline around the call and closing the hub give no last chance" {
  call = fan_at(0).last_chance_after(50)
  expect play(zone(), [Call { ..call, canceled_at: 30 }]) == [(30, :missed(:canceled))]
  expect play(zone(), [Call { ..call, deadline_at: 30 }]) == [timed_out(30)]
  expect Script { calls: [call], close_at: 30 }.play(zone()).endings == [(30, :missed(:closed))]
}

test "a deadline around the call only leaves it a last chance if it's after the timeout" {
  call = fan_at(0).last_chance_after(50)
  expect play(zone(), [Call { ..call, deadline_at: 50 }]) == [timed_out(50)]
  expect play(zone(), [Call { ..call, deadline_at: 51 }]) == [trimmed(50)]
}

test "at the other paces, asking for a last chance changes nothing" {
  script = Script { calls: [fan_at(0).last_chance_after(50), damper_at(20).last_chance_after(60)] }
  expect script.play(zone(), hub.Pace.on_commit).endings == [timed_out(50), timed_out(80)]
  expect script.play(zone(), hub.Pace.at_once).endings == [trimmed(0), timed_out(80)]
}

// The first interaction is held for party 3, and conflicts with the second, which requires party 0.
// This is what the first wants of the second.
type Wanted = caller | partner | listener

fn contested(priority: Int, wanted: Wanted) -> Engine<Int> {
  other = Rule { required: [1], listeners: if wanted is :caller { [0, 3] } else { [3] } }
  own = match wanted {
    :caller => Rule { required: [0], listeners: [3] }
    :partner => Rule { required: [0, 1], listeners: [3] }
    :listener => Rule { required: [0], listeners: [1, 3] }
  }

  engine_of(4, [Rule { ..other, priority }, own])
}

test "a last chance yields what a higher priority or an older equal wants" {
  wanted = each(Wanted.all)
  expect play(contested(each(1, 0), wanted), [offer(1, 0), offer(0, 10).last_chance_after(50)])
    == [got(100, 0, [1]), if wanted is :listener { got(60, 1, [0]) } else { timed_out(60) }]
}

test "a last chance doesn't yield to a lower priority, however old" {
  endings = play(contested(-1, each(Wanted.all)), [offer(1, 0), offer(0, 10).last_chance_after(50)])
  expect endings[1] is (60, :got(1, _))
}

test "a last chance doesn't yield to a younger equal, or to one that only has its turn in a tie" {
  endings = play(contested(0, each(Wanted.all)), [offer(0, 0).last_chance_after(50), offer(1, 10)])
  expect endings[0] is (50, :got(1, _))
}

test "if the best has to yield, a last chance doesn't take a worse one" {
  engine = engine_of(3, [
    Rule { required: [1], listeners: [2], priority: 2 },
    Rule { required: [0, 1], priority: 1 },
    Rule { required: [0] },
  ])

  expect play(engine, [offer(1, 0), offer(0, 10).last_chance_after(50)])
    == [got(100, 0, [1]), timed_out(60)]
}

test "a last chance leaves out a controller that was stopped" {
  var calls = three_offers()
  calls[fan] = calls[fan].last_chance_after(80)
  calls[door].stopped_at = 70
  expect play(zone(), calls) == [trimmed(80), left_waiting, (70, :stopped)]
}

test "a last chance doesn't yield to what a stopped controller enabled" {
  engine = engine_of(4, [
    Rule { required: [2], listeners: [each(0, 1), 3], priority: 1 },
    Rule { required: [0, 1], listeners: [3] },
  ])

  calls = [offer(0, 0).last_chance_after(50), offer(1, 0), Call { ..offer(2, 10), stopped_at: 20 }]
  expect play(engine, calls) == [got(50, 1, [0, 1]), got(50, 1, [0, 1]), (20, :stopped)]
}

fn has_smoke(readings: Readings<Int>) -> Bool { readings.at(1) > 10 }

// The fan and two dampers each have a trim, and a second step that's 3 further on. With that, each
// damper either has a purge with the fan, or listens to its trim.
fn two_dampers(are_listeners: Bool) -> Engine<Int> {
  var engine = engine_of(3)
  joint = [0, 1, 2].map(party => engine.add_step(Party(u32(party))))
  _ = engine.add_interaction(ids([fan]), if are_listeners { joint[1..] } else { [] })
  for party in [1, 2] { _ = engine.add_interaction(ids([party])) }
  if are_listeners { return engine }
  for step in joint[1..] {
    _ = engine.add_interaction([joint[fan], step], [], 9, has_smoke)
  }

  engine
}

fn trim_only(party: Int, at: Int) -> Call { Call { ..offer(party, at), reading: party + 1 } }

fn both_steps(party: Int, at: Int) -> Call {
  Call { ..trim_only(party, at), steps: [party, party + 3] }
}

fn play_patiently(take engine: Engine<Int>, calls: List<Call>) -> List<(Int, Ending)> {
  Script { calls, patience: 1s, close_at: 3000 }.play(engine).endings
}

test "a fan trims as soon as each of two healthy dampers has come, though never together" {
  are_listeners = each(false, true)
  trims = List.filled_by(60, round => 15 + 20 * round)
  fans = [both_steps(fan, 0)] + trims[..59].map(at => both_steps(fan, at + 2))
  dampers = trims.flat_map(at => [(1, at - 10), (2, at)].map(((party, time)) => {
    if are_listeners { trim_only(party, time) } else { both_steps(party, time) }
  }))

  endings = play_patiently(two_dampers(are_listeners), fans + dampers)
  expect endings[..60] == trims.map(at => got(at, 0, [1]))
}

test "a purge still wins at its damper's first offer, or at a later one while the trim is held" {
  (party, at) = each((2, 15), (1, 10))
  calls = [both_steps(fan, 0), Call { ..both_steps(party, at), reading: 30 }, both_steps(1, 5)]
  purged = got(at, party + 2, [1, 30])
  expect play_patiently(two_dampers(false), calls) == [purged, purged, got(5, 1, [2])]
}

test "a damper whose purge has had its chance doesn't become late" {
  calls = [both_steps(fan, 0), both_steps(fan, 1010), both_steps(1, 5), both_steps(1, 1020)]
  expect play_patiently(two_dampers(false), calls)
    == [got(1000, 0, [1]), got(1020, 0, [1]), got(5, 1, [2]), got(1020, 1, [2])]
}

test "a listener that's no longer waited for still joins if it's offering its step" {
  listening = Call { ..trim_only(1, 12), steps: [4] }
  calls = [trim_only(fan, 0), listening, trim_only(1, 5), trim_only(1, 10), trim_only(2, 15)]
  expect play_patiently(two_dampers(true), calls)[..2] == List.filled(2, got(15, 0, [1, 2]))
}

test "a listener that offered its step and left is still waited for" {
  glance = Call { ..trim_only(1, 5), steps: [4], timeout: 5 }
  calls = [trim_only(fan, 0), glance, trim_only(2, 15), trim_only(1, 25)]
  expect play_patiently(two_dampers(true), calls)[0] == got(25, 0, [1])
}

test "an offer from before the trim was enabled counts too, however it then ends" {
  (first, second) = each((1, 2), (2, 1))
  idle = Call { ..offer(first, 0), steps: [] }
  gone = each(
    Call { ..idle, timeout: 15 },
    Call { ..idle, canceled_at: 15 },
    Call { ..idle, stopped_at: 15 },
  )
  calls = [both_steps(fan, 10), gone, trim_only(second, 20)]
  expect play_patiently(two_dampers(each(false, true)), calls)[0] == got(20, 0, [1])
}

// README.md warns of this. Each damper's own step goes first, and takes it away again.
test "healthy controllers wait out the patience for two that offer their steps but never together" {
  joint = each(Rule { required: [0], listeners: [1, 2] }, Rule { required: [0, 1, 2], priority: 1 })
  own = [1, 2].map(party => Rule { required: [party], priority: 1 })
  dampers = List.filled_by(12, round => offer(1 + round % 2, 5 + 10 * round))
  engine = engine_of(3, [joint, Rule { required: [0] }] + own)
  expect play(engine, [offer(fan, 0)] + dampers)[0].0 == 100
}

test "they also wait it out for one listener that something better always takes" {
  rules = [Rule { required: [0], listeners: [1] }, Rule { required: [1], priority: 1 }]
  visits = List.filled_by(12, round => offer(1, 5 + 10 * round))
  expect play(engine_of(2, rules), [offer(fan, 0)] + visits)[0] == got(100, 0, [0])
}

// Parties 0 and 1 are fans, whose trims are held for dampers that never come. The panel listens to
// both. Each fan has a second step, 5 further on, for its purge.
fn two_fans(first_priority: Int, also_listening: List<Int> = []) -> Engine<Int> {
  var engine = engine_of(5, [
    Rule { required: [0], listeners: [panel] + also_listening, priority: first_priority },
    Rule { required: [1], listeners: [panel] },
  ])

  for (party, dead) in [(0, 2), (1, 4)] {
    _ = engine.add_interaction([engine.add_step(Party(u32(party))), Step(u32(dead))], priority: 9)
  }

  engine
}

fn hurried_fans() -> List<Call> {
  [(0, 0, 50), (1, 10, 20)].map(((party, at, timeout)) => {
    Call { at, party, steps: [party, party + 5], reading: party + 1 }.last_chance_after(timeout)
  })
}

test "a last chance fires without a listener that a better or older interaction wants" {
  expect play(two_fans(each(0, 1)), [panel_at(0)] + hurried_fans())
    == [got(50, 0, [1, 0]), got(50, 0, [1, 0]), got(30, 1, [2])]
}

test "a last chance is still passed over if that one wants its own party, even to listen" {
  expect play(two_fans(each(0, 1), also_listening: [1]), [panel_at(0)] + hurried_fans())
    == [got(50, 0, [1, 0]), got(50, 0, [1, 0]), timed_out(30)]
}

// Parties 0 and 1 are fans, 2 is a panel and 3 a logger. Party 4 never comes.
test "a last chance takes the listener that only it wants, and leaves the one that's wanted" {
  engine = engine_of(5, [
    Rule { required: [0], listeners: [2, 4] },
    Rule { required: [1], listeners: [2, 4, 3] },
  ])

  calls = [
    Call { ..offer(2, 0), reading: 0 },
    Call { ..offer(3, 0), reading: 9 },
    Call { ..offer(0, 10), reading: 1 },
    Call { ..offer(1, 20), reading: 2 }.last_chance_after(30),
  ]

  (first, second) = (got(110, 0, [1, 0]), got(50, 1, [2, 9]))
  expect play(engine, calls) == [first, second, first, second]
}

// Parties 0 and 1 are fans, 2 is a panel and 3 a logger. The panel's step in the second trim is 4.
test "a listener that offers its step in one of two interactions is only waited for in that one" {
  var engine = engine_of(4, [Rule { required: [0], listeners: [2, 3] }])
  _ = engine.add_interaction(ids([1]), [engine.add_step(Party(2)), Step(3)])
  fans = [(0, 0), (1, 5)].map(((n, at)) => Call { ..offer(n, at), reading: n + 1 })
  glance = Call { ..offer(2, 10), steps: [4], timeout: 10 }
  loggers = [40, 50].map(at => Call { ..offer(3, at), reading: 9 })
  (first, second) = (got(40, 0, [1, 9]), got(105, 1, [2, 9]))
  expect play(engine, fans + [glance] + loggers) == [first, second, timed_out(20), first, second]
}

test "a listener that came without its step is waited for anew when the trim is enabled again" {
  engine = engine_of(3, [Rule { required: [0], listeners: [1, 2] }])
  calls = [
    Call { ..offer(0, 0), reading: 1, timeout: 30 },
    Call { ..offer(1, 10), steps: [], timeout: 5 },
    Call { ..offer(0, 40), reading: 1 },
    Call { ..offer(2, 50), reading: 9 },
  ]

  expect play(engine, calls)
    == [timed_out(30), timed_out(15), got(140, 0, [1, 9]), got(140, 0, [1, 9])]
}

test "with a patience of forever, a coordinator or another listener's call notices a stop" {
  var engine = engine_of(3, [Rule { required: [0], listeners: [1, 2], priority: 1 }])
  _ = engine.add_interaction([engine.add_step(Party(1))])
  calls = [
    Call { ..offer(0, 0), stopped_at: 20 },
    Call { at: 10, party: 1, steps: [1, 3], reading: 0 },
  ]
  record = Script { calls, patience: forever, commit_at: 50 }.play(engine)
  expect record.fired == 1 and record.endings == [(20, :stopped), got(50, 1, [0])]

  logger = Call { ..offer(2, 50), steps: [], timeout: 10 }
  expect Script { calls: calls + [logger], patience: forever }.play(engine).endings
    == [(20, :stopped), got(50, 1, [0]), timed_out(60)]
}

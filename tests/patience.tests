// Examples of the patient pace. Times are in milliseconds, and the patience is 100 unless it's
// given.
import rendezvous { Engine, Party, Readings, Step }
import ./calls { Call, Ending, Script }

data Rule { required: List<Int>, listeners: List<Int> = [], priority: Int = 0 }

// Each party has one step, which has the party's own number.
fn engine_of(party_count: Size, rules: [Rule]) -> Engine<Int> {
  var engine = Engine<Int>.new()
  for _ in 0..party_count { _ = engine.add_step(engine.add_party()) }
  for rule in rules {
    _ = engine.add_interaction(ids(rule.required), ids(rule.listeners), rule.priority)
  }

  engine
}

fn ids(steps: [Int]) -> List<Step> { steps.map(step => Step(u32(step))) }

// The party offers its one step, and its number as the reading.
fn offer(party: Int, at: Int) -> Call { Call { at, party, steps: [party], reading: party } }

fn got(at: Int, interaction: Int, readings: List<Int>) -> (Int, Ending) {
  (at, :got(interaction, readings))
}

fn timed_out(at: Int) -> (Int, Ending) { (at, :missed(:timed_out)) }

const left_waiting: (Int, Ending) = (1000, :missed(:closed))

fn play(take engine: Engine<Int>, calls: List<Call>) -> List<(Int, Ending)> {
  Script { calls }.play(engine).endings
}

// Party 0 acts alone, and party 1 listens.
fn overheard() -> Engine<Int> { engine_of(2, [Rule { required: [0], listeners: [1] }]) }

test "fans that share a listener take turns with it, and don't hold up a third" {
  heard = [0, 1].map(n => Rule { required: [n], listeners: [3] })
  fans = [(0, 0), (1, 10), (2, 15)].map(((n, at)) => Call { ..offer(n, at), reading: n + 1 })
  panels = [20, 50].map(at => Call { ..offer(3, at), reading: 0 })
  (first, second) = (got(20, 0, [1, 0]), got(50, 1, [2, 0]))
  expect play(engine_of(4, heard + [Rule { required: [2] }]), fans + panels)
    == [first, second, got(15, 2, [3]), first, second]
}

test "a listener that's offering only other steps isn't waited for" {
  expect play(overheard(), [offer(0, 0), Call { ..offer(1, 30), steps: [] }])
    == [got(30, 0, [0]), left_waiting]
}

test "a listener that never came is late until its next offer, which a refused call isn't" {
  refused = Call { ..offer(1, 105), steps: [0] }
  glance = Call { ..offer(1, 120), timeout: 0 }
  expect play(overheard(), [offer(0, 0), refused, offer(0, 110), glance, offer(0, 130)])
    == [got(100, 0, [0]), (105, :refused), got(110, 0, [0]), timed_out(120), got(230, 0, [0])]
}

test "the patience may be none, less, shorter than a nap or forever" {
  (patience, at) = each((0s, 0), (-1s, 0), (1us, 1), (3ms, 3), (forever, 900), (forever * 9, 900))
  script = Script {
    calls: [offer(0, 0), Call { ..offer(1, 900), steps: [], timeout: 0 }],
    patience,
  }

  expect script.play(overheard()).endings[0] == got(at, 0, [0])
}

test "a timeout as long as the patience lets it run out, and a shorter one makes nobody late" {
  expect play(overheard(), [Call { ..offer(0, 0), timeout: 100 }]) == [got(100, 0, [0])]
  expect play(overheard(), [Call { ..offer(0, 0), timeout: 99 }, offer(0, 110)])
    == [timed_out(99), got(210, 0, [0])]
}

test "what's blocked waits past its own patience, and a timeout or a cancel frees it at once" {
  // Party 0's own interaction is held for party 2 until 100, and the better one for party 3.
  engine = engine_of(4, [
    Rule { required: [0], listeners: [2] },
    Rule { required: [1], listeners: [0, 3], priority: 1 },
  ])

  better = offer(1, 50)
  expect play(engine, [offer(0, 0), better]) == [got(150, 1, [1, 0]), got(150, 1, [1, 0])]
  expect play(engine, [offer(0, 0), Call { ..better, timeout: 70 }])
    == [got(120, 0, [0]), timed_out(120)]
  expect play(engine, [offer(0, 0), Call { ..better, canceled_at: 120 }])
    == [got(120, 0, [0]), (120, :missed(:canceled))]
}

test "a party that becomes late frees whatever else was held for it" {
  engine = engine_of(3, [0, 1].map(party => Rule { required: [party], listeners: [2] }))
  expect play(engine, [offer(0, 0), offer(1, 60)]) == [got(100, 0, [0]), got(100, 1, [1])]
}

test "a coordinator's commit fires what's held, and makes nobody late" {
  record = Script { calls: [offer(0, 0), offer(0, 150)], commit_at: 80 }.play(overheard())
  expect record.fired == 1 and record.endings == [got(80, 0, [0]), got(250, 0, [0])]
}

const fan = 0
const damper = 1
const door = 2
const panel = 3
const trim_step = 4

const purge = 0
const trim = 1

fn is_smoky(readings: Readings<Int>) -> Bool { readings.at(damper) > 10 }

fn zone() -> Engine<Int> {
  var engine = engine_of(4, [])
  _ = engine.add_interaction(ids([fan, damper, door]), ids([panel]), 9, is_smoky)
  _ = engine.add_interaction([engine.add_step(Party(fan))])
  engine
}

fn fan_at(at: Int) -> Call { Call { at, party: fan, steps: [fan, trim_step], reading: 1 } }

fn damper_at(at: Int) -> Call { Call { ..offer(damper, at), reading: 30 } }

fn door_at(at: Int) -> Call { Call { ..offer(door, at), reading: 3 } }

fn panel_at(at: Int) -> Call { Call { ..offer(panel, at), reading: 0 } }

fn trimmed(at: Int) -> (Int, Ending) { got(at, trim, [1]) }

test "the trim is held until the purge has had its chance" {
  expect play(zone(), [panel_at(0), fan_at(0), damper_at(20), door_at(40)])
    == List.filled(4, got(40, purge, [1, 30, 3, 0]))
}

test "the trim fires as soon as the purge's condition turns out to be false" {
  expect play(zone(), [panel_at(0), fan_at(0), Call { ..damper_at(20), reading: 5 }, door_at(40)])
    == [left_waiting, trimmed(40), left_waiting, left_waiting]
}

test "the trim fires as soon as the damper offers without its step" {
  expect play(zone(), [panel_at(0), fan_at(0), Call { ..damper_at(20), steps: [] }, door_at(40)])
    == [left_waiting, trimmed(20), left_waiting, left_waiting]
}

test "with no patience, the trim fires at once" {
  script = Script { calls: [panel_at(0), fan_at(0), damper_at(20), door_at(40)], patience: 0s }
  expect script.play(zone()).endings == [left_waiting, trimmed(0), left_waiting, left_waiting]
}

test "a rival isn't waited for while any of its parties is late" {
  glance = Call { ..door_at(140), timeout: 10 }
  expect play(zone(), [fan_at(0), fan_at(110), damper_at(120), fan_at(130), glance, fan_at(160)])
    == [trimmed(100), trimmed(110), left_waiting, trimmed(130), timed_out(150), trimmed(260)]
}

// The purge is then held for the panel until 160, and the trim waits behind it.
fn three_offers() -> List<Call> { [fan_at(0), damper_at(20), door_at(60)] }

test "the trim waits past its own patience while the purge is held for the panel" {
  expect play(zone(), three_offers()) == List.filled(3, got(160, purge, [1, 30, 3]))
  expect play(zone(), three_offers() + [panel_at(130)])
    == List.filled(4, got(130, purge, [1, 30, 3, 0]))
}

test "when the door times out, the trim isn't held for the purge again" {
  var calls = three_offers()
  calls[door].timeout = 20
  expect play(zone(), calls) == [trimmed(80), left_waiting, timed_out(80)]
}

test "when the fan times out, nothing fires" {
  var calls = three_offers()
  calls[fan].timeout = 80
  expect play(zone(), calls) == [timed_out(80), left_waiting, left_waiting]
}

test "closing the hub fires neither the purge nor the trim" {
  expect Script { calls: three_offers(), close_at: 80 }.play(zone()).endings
    == List.filled(3, (80, Ending.missed(:closed)))
}

test "a coordinator's commit fires the purge without the panel" {
  record = Script { calls: three_offers(), commit_at: 80 }.play(zone())
  expect record.fired == 1 and record.endings == List.filled(3, got(80, purge, [1, 30, 3]))
}

fn is_never_true(_readings: Readings<Int>) -> Bool { false }

test "two trims that waited for the same rival both fire, though the first makes it possible again" {
  var engine = engine_of(2, [Rule { required: [0] }, Rule { required: [1] }])
  joint = [0, 1].map(party => engine.add_step(Party(u32(party))))
  _ = engine.add_interaction(joint, priority: 1, condition: is_never_true)
  calls = [0, 1].map(party => Call { ..offer(party, 30 * party), steps: [party, party + 2] })
  expect play(engine, calls) == [got(30, 0, [0]), got(30, 1, [1])]
}

test "the parties of every possible rival become late, and an equal is no rival" {
  rivals = [1, 2].map(other => Rule { required: [0, other], priority: other })
  engine = engine_of(4, [Rule { required: [0] }, Rule { required: [0, 3] }] + rivals)
  expect play(engine, [offer(0, 0), offer(0, 110)]) == [got(100, 0, [0]), got(110, 0, [0])]
}

test "a controller that's stopped is left out of the purge, and its next call is an ordinary one" {
  unlucky = each(damper, door)
  var calls = three_offers()
  calls.push(Call { ..calls[unlucky], at: 200, timeout: 5 })
  calls[unlucky].stopped_at = 80
  endings = play(zone(), calls)
  expect endings[fan] == trimmed(100) and endings[unlucky] == (80, Ending.stopped)
  expect endings[damper + door - unlucky] == left_waiting and endings[3] == timed_out(205)
}

test "a listener notices within a patience that the only required party was stopped" {
  engine =
    engine_of(3, [Rule { required: [0], listeners: [1, 2], priority: 1 }, Rule { required: [1] }])

  expect play(engine, [Call { ..offer(0, 0), stopped_at: 20 }, offer(1, 10)])[1] == got(110, 1, [1])
}

test "so does a party that had long been asleep, with nothing enabled" {
  engine = engine_of(4, [
    Rule { required: [0], listeners: [1, 2], priority: 1 },
    Rule { required: [3], listeners: [1] },
  ])

  calls = [offer(1, 0), Call { ..offer(0, 500), stopped_at: 520 }, offer(3, 510)]
  expect play(engine, calls) == [got(600, 1, [3, 1]), (520, :stopped), got(600, 1, [3, 1])]
}

test "a stopped controller's offer enables nothing, so the trim is held for it only once" {
  calls = [Call { ..damper_at(0), stopped_at: 5 }, fan_at(10), door_at(100), fan_at(120)]
  expect play(zone(), calls) == [(5, :stopped), trimmed(110), left_waiting, trimmed(120)]
}

test "a controller that starts again frees what its old offer held up, before it offers" {
  var calls = three_offers() + [damper_at(90)]
  calls[damper].stopped_at = 80
  expect play(zone(), calls) == [trimmed(90), (80, :stopped), left_waiting, left_waiting]
}

test "a listener that was stopped is waited for like any that's away, and then is late" {
  calls = [Call { ..offer(1, 0), stopped_at: 5 }, offer(0, 10), offer(0, 120)]
  expect play(overheard(), calls) == [(5, :stopped), got(110, 0, [0]), got(120, 0, [0])]
}

test "what one offer enabled runs out of patience together, whoever's timer comes first" {
  engine = engine_of(4, [
    Rule { required: [0, 1], listeners: [2] },
    Rule { required: [1], listeners: [3] },
  ])

  // Party 0 times only the joint step, but party 3 has to become late too.
  expect play(engine, [offer(0, each(0, 100, 200)), offer(1, 200), offer(1, 310)])
    == [got(300, 0, [0, 1]), got(300, 0, [0, 1]), got(310, 1, [1])]
}

test "a listener's other step doesn't conflict with what's held" {
  var engine = engine_of(3, [Rule { required: [0], listeners: [1, 2], priority: 1 }])
  _ = engine.add_interaction([engine.add_step(Party(1))])
  expect play(engine, [offer(0, 0), Call { ..offer(1, 10), steps: [3] }])
    == [got(100, 0, [0]), got(10, 1, [1])]
}

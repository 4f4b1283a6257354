// What's held for listeners, what waits behind it, and what ends a hold.
import ./test/support/networks { Rule, engine_of, ids }
import ./tests/calls { Call, Ending, Script }
import ./tests/examples {
  fan, got, left_waiting, offer, overheard, panel_at, play, play_patiently, purge, three_offers,
  timed_out, trim_only, two_dampers, zone,
}

test "fans that share a listener take turns with it, and don't hold up a third" {
  heard = [0, 1].map(n => Rule { required: [n], listeners: [3] })
  fans = [(0, 0), (1, 10), (2, 15)].map(((n, at)) => Call { ..offer(n, at), reading: n + 1 })
  panels = [20, 50].map(at => Call { ..offer(3, at), reading: 0 })
  (first, second) = (got(20, 0, [1, 0]), got(50, 1, [2, 0]))
  expect play(engine_of(4, heard + [Rule { required: [2] }]), fans + panels)
    == [first, second, got(15, 2, [3]), first, second]
}

test "a listener that's offering only other steps isn't waited for" {
  expect play(overheard(), [offer(0, 0), Call { ..offer(1, 30), steps: [] }])
    == [got(30, 0, [0]), left_waiting]
}

test "a listener that never came is late until its next offer, which a refused call isn't" {
  refused = Call { ..offer(1, 105), steps: [0] }
  glance = Call { ..offer(1, 120), timeout: 0 }
  expect play(overheard(), [offer(0, 0), refused, offer(0, 110), glance, offer(0, 130)]) == [
    got(100, 0, [0]),
    (105, :refused(:step_of_another_party(Step(0)))),
    got(110, 0, [0]),
    timed_out(120),
    got(230, 0, [0]),
  ]
}

test "a party that becomes late frees whatever else was held for it" {
  engine = engine_of(3, [0, 1].map(party => Rule { required: [party], listeners: [2] }))
  expect play(engine, [offer(0, 0), offer(1, 60)]) == [got(100, 0, [0]), got(100, 1, [1])]
}

test "a listener that's no longer waited for still joins if it's offering its step" {
  listening = Call { ..trim_only(1, 12), steps: [4] }
  calls = [trim_only(fan, 0), listening, trim_only(1, 5), trim_only(1, 10), trim_only(2, 15)]
  expect play_patiently(two_dampers(true), calls)[..2] == List.filled(2, got(15, 0, [1, 2]))
}

test "a listener that offered its step and left is still waited for" {
  glance = Call { ..trim_only(1, 5), steps: [4], timeout: 5 }
  calls = [trim_only(fan, 0), glance, trim_only(2, 15), trim_only(1, 25)]
  expect play_patiently(two_dampers(true), calls)[0] == got(25, 0, [1])
}

// Parties 0 and 1 are fans, 2 is a panel and 3 a logger. The panel's step in the second trim is 4.
test "a listener that offers its step in one of two interactions is only waited for in that one" {
  var engine = engine_of(4, [Rule { required: [0], listeners: [2, 3] }])
  _ = engine.add_interaction(ids([1]), [engine.add_step(Party(2)), Step(3)])
  fans = [(0, 0), (1, 5)].map(((n, at)) => Call { ..offer(n, at), reading: n + 1 })
  glance = Call { ..offer(2, 10), steps: [4], timeout: 10 }
  loggers = [40, 50].map(at => Call { ..offer(3, at), reading: 9 })
  (first, second) = (got(40, 0, [1, 9]), got(105, 1, [2, 9]))
  expect play(engine, fans + [glance] + loggers) == [first, second, timed_out(20), first, second]
}

test "a listener that came without its step is waited for anew when the trim is enabled again" {
  engine = engine_of(3, [Rule { required: [0], listeners: [1, 2] }])
  calls = [
    Call { ..offer(0, 0), reading: 1, timeout: 30 },
    Call { ..offer(1, 10), steps: [], timeout: 5 },
    Call { ..offer(0, 40), reading: 1 },
    Call { ..offer(2, 50), reading: 9 },
  ]

  expect play(engine, calls)
    == [timed_out(30), timed_out(15), got(140, 0, [1, 9]), got(140, 0, [1, 9])]
}

// README.md warns of this.
test "healthy controllers wait out the patience for one listener that something better always takes" {
  rules = [Rule { required: [0], listeners: [1] }, Rule { required: [1], priority: 1 }]
  visits = List.filled_by(12, round => offer(1, 5 + 10 * round))
  expect play(engine_of(2, rules), [offer(fan, 0)] + visits)[0] == got(100, 0, [0])
}

test "a listener's other step doesn't conflict with what's held" {
  var engine = engine_of(3, [Rule { required: [0], listeners: [1, 2], priority: 1 }])
  _ = engine.add_interaction([engine.add_step(Party(1))])
  expect play(engine, [offer(0, 0), Call { ..offer(1, 10), steps: [3] }])
    == [got(100, 0, [0]), got(10, 1, [1])]
}

test "what's blocked waits past its own patience, and a timeout or a cancel frees it at once" {
  // Party 0's own interaction is held for party 2 until 100, and the better one for party 3.
  engine = engine_of(4, [
    Rule { required: [0], listeners: [2] },
    Rule { required: [1], listeners: [0, 3], priority: 1 },
  ])

  better = offer(1, 50)
  expect play(engine, [offer(0, 0), better]) == [got(150, 1, [1, 0]), got(150, 1, [1, 0])]
  expect play(engine, [offer(0, 0), Call { ..better, timeout: 70 }])
    == [got(120, 0, [0]), timed_out(120)]
  expect play(engine, [offer(0, 0), Call { ..better, canceled_at: 120 }])
    == [got(120, 0, [0]), (120, :missed(:canceled))]
}

test "the trim waits past its own patience while the purge is held for the panel" {
  expect play(zone(), three_offers()) == List.filled(3, got(160, purge, [1, 30, 3]))
  expect play(zone(), three_offers() + [panel_at(130)])
    == List.filled(4, got(130, purge, [1, 30, 3, 0]))
}

test "when the fan times out, nothing fires" {
  var calls = three_offers()
  calls[fan].timeout = 80
  expect play(zone(), calls) == [timed_out(80), left_waiting, left_waiting]
}

test "closing the hub fires neither the purge nor the trim" {
  expect Script { calls: three_offers(), close_at: 80 }.play(zone()).endings
    == List.filled(3, (80, Ending.missed(:closed)))
}

test "a coordinator's commit fires what's held, and makes nobody late" {
  record = Script { calls: [offer(0, 0), offer(0, 150)], commit_at: 80 }.play(overheard())
  expect record.fired == 1 and record.endings == [got(80, 0, [0]), got(250, 0, [0])]
}

test "a coordinator's commit fires the purge without the panel" {
  record = Script { calls: three_offers(), commit_at: 80 }.play(zone())
  expect record.fired == 1 and record.endings == List.filled(3, got(80, purge, [1, 30, 3]))
}

// How long an interaction is held for its rivals, each of which has one chance.
import ./rendezvous { Readings }
import ./test/support/networks { Rule, engine_of }
import ./tests/calls { Call }
import ./tests/examples {
  both_steps, damper_at, door, door_at, fan, fan_at, got, left_waiting, offer, panel_at, play,
  play_patiently, purge, three_offers, timed_out, trim_only, trimmed, two_dampers, zone,
}

test "the trim is held until the purge has had its chance" {
  expect play(zone(), [panel_at(0), fan_at(0), damper_at(20), door_at(40)])
    == List.filled(4, got(40, purge, [1, 30, 3, 0]))
}

test "the trim fires as soon as the purge's condition turns out to be false" {
  expect play(zone(), [panel_at(0), fan_at(0), Call { ..damper_at(20), reading: 5 }, door_at(40)])
    == [left_waiting, trimmed(40), left_waiting, left_waiting]
}

test "the trim fires as soon as the damper offers without its step" {
  expect play(zone(), [panel_at(0), fan_at(0), Call { ..damper_at(20), steps: [] }, door_at(40)])
    == [left_waiting, trimmed(20), left_waiting, left_waiting]
}

test "a rival isn't waited for while any of its parties is late" {
  glance = Call { ..door_at(140), timeout: 10 }
  expect play(zone(), [fan_at(0), fan_at(110), damper_at(120), fan_at(130), glance, fan_at(160)])
    == [trimmed(100), trimmed(110), left_waiting, trimmed(130), timed_out(150), trimmed(260)]
}

test "when the door times out, the trim isn't held for the purge again" {
  var calls = three_offers()
  calls[door].timeout = 20
  expect play(zone(), calls) == [trimmed(80), left_waiting, timed_out(80)]
}

fn is_never_true(_readings: Readings<Int>) -> Bool { false }

test "two trims that waited for the same rival both fire, though the first makes it possible again" {
  var engine = engine_of(2, [Rule { required: [0] }, Rule { required: [1] }])
  joint = [0, 1].map(party => engine.add_step(Party(u32(party))))
  _ = engine.add_interaction(joint, priority: 1, condition: is_never_true)
  calls = [0, 1].map(party => Call { ..offer(party, 30 * party), steps: [party, party + 2] })
  expect play(engine, calls) == [got(30, 0, [0]), got(30, 1, [1])]
}

test "the parties of every possible rival become late, and an equal is no rival" {
  rivals = [1, 2].map(other => Rule { required: [0, other], priority: other })
  engine = engine_of(4, [Rule { required: [0] }, Rule { required: [0, 3] }] + rivals)
  expect play(engine, [offer(0, 0), offer(0, 110)]) == [got(100, 0, [0]), got(110, 0, [0])]
}

test "a fan trims as soon as each of two healthy dampers has come, though never together" {
  are_listeners = each(false, true)
  trims = List.filled_by(60, round => 15 + 20 * round)
  fans = [both_steps(fan, 0)] + trims[..59].map(at => both_steps(fan, at + 2))
  dampers = trims.flat_map(at => [(1, at - 10), (2, at)].map(((party, time)) => {
    if are_listeners { trim_only(party, time) } else { both_steps(party, time) }
  }))

  endings = play_patiently(two_dampers(are_listeners), fans + dampers)
  expect endings[..60] == trims.map(at => got(at, 0, [1]))
}

test "a purge still wins at its damper's first offer, or at a later one while the trim is held" {
  (party, at) = each((2, 15), (1, 10))
  calls = [both_steps(fan, 0), Call { ..both_steps(party, at), reading: 30 }, both_steps(1, 5)]
  purged = got(at, party + 2, [1, 30])
  expect play_patiently(two_dampers(false), calls) == [purged, purged, got(5, 1, [2])]
}

test "a damper whose purge has had its chance doesn't become late" {
  calls = [both_steps(fan, 0), both_steps(fan, 1010), both_steps(1, 5), both_steps(1, 1020)]
  expect play_patiently(two_dampers(false), calls)
    == [got(1000, 0, [1]), got(1020, 0, [1]), got(5, 1, [2]), got(1020, 1, [2])]
}

test "an offer from before the trim was enabled counts too, however it then ends" {
  (first, second) = each((1, 2), (2, 1))
  idle = Call { ..offer(first, 0), steps: [] }
  gone = each(
    Call { ..idle, timeout: 15 },
    Call { ..idle, canceled_at: 15 },
    Call { ..idle, stopped_at: 15 },
  )
  calls = [both_steps(fan, 10), gone, trim_only(second, 20)]
  expect play_patiently(two_dampers(each(false, true)), calls)[0] == got(20, 0, [1])
}

// README.md warns of this. Each damper's own step goes first, and takes it away again.
test "healthy controllers wait out the patience for two that offer their steps but never together" {
  joint = each(Rule { required: [0], listeners: [1, 2] }, Rule { required: [0, 1, 2], priority: 1 })
  own = [1, 2].map(party => Rule { required: [party], priority: 1 })
  dampers = List.filled_by(12, round => offer(1 + round % 2, 5 + 10 * round))
  engine = engine_of(3, [joint, Rule { required: [0] }] + own)
  expect play(engine, [offer(fan, 0)] + dampers)[0].0 == 100
}

// When a last chance comes, what it fires, and what it yields to.
import cores
import sim
import ./test/support/networks { Rule, engine_of, ids }
import ./tests/calls { Call, Ending, Meeting, Script, attend_with }
import ./tests/examples {
  damper, damper_at, door, fan, fan_at, got, is_smoky, left_waiting, offer, panel, panel_at, play,
  purge, three_offers, timed_out, trim_step, trimmed, zone,
}

test "a last chance takes the trim when the timeout comes, and makes nobody late" {
  calls = [0, 60].map(at => fan_at(at).last_chance_after(50)) + [fan_at(120)]
  expect play(zone(), calls) == [trimmed(50), trimmed(110), trimmed(220)]
}

test "only the call that asks has a last chance" {
  calls = [fan_at(0).last_chance_after(50), Call { ..fan_at(60), timeout: 50 }, fan_at(120)]
  expect play(zone(), calls) == [trimmed(50), timed_out(110), trimmed(220)]
}

test "a last chance may come at once, or before, with or after the end of a nap" {
  timeout = each(-1, 0, 1, 9, 10, 11, 99)
  expect play(zone(), [fan_at(0).last_chance_after(timeout), fan_at(120)])
    == [trimmed(max(timeout, 0)), trimmed(220)]
}

test "a patience that's as long as the timeout runs out before the last chance" {
  expect play(zone(), [0, 110].map(at => fan_at(at).last_chance_after(100)))
    == [trimmed(100), trimmed(110)]
}

test "any required party's last chance takes the best interaction, without its listener" {
  (party, timeout) = each((fan, 80), (damper, 60), (door, 20))
  var calls = three_offers()
  calls[party] = calls[party].last_chance_after(timeout)
  expect play(zone(), calls) == List.filled(3, got(80, purge, [1, 30, 3]))
  expect play(zone(), calls + [panel_at(70)]) == List.filled(4, got(70, purge, [1, 30, 3, 0]))
}

test "a last chance may come after the caller's own patience" {
  var calls = three_offers()
  calls[fan] = calls[fan].last_chance_after(130)
  expect play(zone(), calls) == List.filled(3, got(130, purge, [1, 30, 3]))
}

test "a party that has nothing enabled times out, despite its last chance" {
  expect play(zone(), [fan_at(0).last_chance_after(50), damper_at(20).last_chance_after(60)])
    == [trimmed(50), timed_out(80)]
}

test "a last chance takes the listeners that are there, but a listener's own fires nothing" {
  engine = engine_of(5, [Rule { required: [fan], listeners: [panel, 4] }])
  fan_call = Call { ..fan_at(10), steps: [fan] }.last_chance_after(50)
  expect play(engine, [panel_at(0).last_chance_after(200), fan_call])
    == List.filled(2, got(60, 0, [1, 0]))
  expect play(engine, [panel_at(0).last_chance_after(30), fan_call])
    == [timed_out(30), got(60, 0, [1])]
}

test "a last chance ends no hold in another zone" {
  var engine = zone()
  parties = List.filled_by(4, _ => engine.add_party())
  steps = (parties + [parties[fan]]).map(party => engine.add_step(party))
  _ = engine.add_interaction(steps[..panel], [steps[panel]], 9, is_smoky)
  other_trim = Int(engine.add_interaction([steps[trim_step]]))
  other_steps = [fan, trim_step].map(step => Int(steps[step]))
  other_fan = Call { ..fan_at(0), party: Int(parties[fan]), steps: other_steps }
  expect play(engine, [other_fan, fan_at(10).last_chance_after(50)])
    == [got(100, other_trim, [1]), trimmed(60)]
}

test "what a last chance frees fires at once" {
  // Party 1's own interaction waits behind the joint one, which waits behind party 0's own.
  engine = engine_of(3, [
    Rule { required: [0], listeners: [2], priority: 2 },
    Rule { required: [0, 1], priority: 1 },
    Rule { required: [1] },
  ])

  expect play(engine, [offer(0, 0).last_chance_after(50), offer(1, 10)])
    == [got(50, 0, [0]), got(50, 2, [1])]
}

test "a cancel, a deadline around the call and closing the hub give no last chance" {
  call = fan_at(0).last_chance_after(50)
  expect play(zone(), [Call { ..call, canceled_at: 30 }]) == [(30, :missed(:canceled))]
  expect play(zone(), [Call { ..call, deadline_at: 30 }]) == [timed_out(30)]
  expect Script { calls: [call], close_at: 30 }.play(zone()).endings == [(30, :missed(:closed))]
}

test "a deadline around the call only leaves it a last chance if it's after the timeout" {
  call = fan_at(0).last_chance_after(50)
  expect play(zone(), [Call { ..call, deadline_at: 50 }]) == [timed_out(50)]
  expect play(zone(), [Call { ..call, deadline_at: 51 }]) == [trimmed(50)]
}

test "at the other paces, asking for a last chance changes nothing" {
  script = Script { calls: [fan_at(0).last_chance_after(50), damper_at(20).last_chance_after(60)] }
  expect script.play(zone(), Pace.on_commit).endings == [timed_out(50), timed_out(80)]
  expect script.play(zone(), Pace.at_once).endings == [trimmed(0), timed_out(80)]
}

// The first interaction is held for party 3, and conflicts with the second, which requires party 0.
// This is what the first wants of the second.
type Wanted = caller | partner | listener

fn contested(priority: Int, wanted: Wanted) -> Engine<Int> {
  other = Rule { required: [1], listeners: if wanted is :caller { [0, 3] } else { [3] } }
  own = match wanted {
    :caller => Rule { required: [0], listeners: [3] }
    :partner => Rule { required: [0, 1], listeners: [3] }
    :listener => Rule { required: [0], listeners: [1, 3] }
  }

  engine_of(4, [Rule { ..other, priority }, own])
}

test "a last chance yields what a higher priority or an older equal wants" {
  wanted = each(Wanted.all)
  expect play(contested(each(1, 0), wanted), [offer(1, 0), offer(0, 10).last_chance_after(50)])
    == [got(100, 0, [1]), if wanted is :listener { got(60, 1, [0]) } else { timed_out(60) }]
}

test "a last chance doesn't yield to a lower priority, however old" {
  endings = play(contested(-1, each(Wanted.all)), [offer(1, 0), offer(0, 10).last_chance_after(50)])
  expect endings[1] is (60, :got(1, _))
}

test "a last chance doesn't yield to a younger equal, or to one that only has its turn in a tie" {
  endings = play(contested(0, each(Wanted.all)), [offer(0, 0).last_chance_after(50), offer(1, 10)])
  expect endings[0] is (50, :got(1, _))
}

test "if the best has to yield, a last chance doesn't take a worse one" {
  engine = engine_of(3, [
    Rule { required: [1], listeners: [2], priority: 2 },
    Rule { required: [0, 1], priority: 1 },
    Rule { required: [0] },
  ])

  expect play(engine, [offer(1, 0), offer(0, 10).last_chance_after(50)])
    == [got(100, 0, [1]), timed_out(60)]
}

test "a last chance leaves out a controller that was stopped" {
  var calls = three_offers()
  calls[fan] = calls[fan].last_chance_after(80)
  calls[door].stopped_at = 70
  expect play(zone(), calls) == [trimmed(80), left_waiting, (70, :stopped)]
}

test "a last chance doesn't yield to what a stopped controller enabled" {
  engine = engine_of(4, [
    Rule { required: [2], listeners: [each(0, 1), 3], priority: 1 },
    Rule { required: [0, 1], listeners: [3] },
  ])

  calls = [offer(0, 0).last_chance_after(50), offer(1, 0), Call { ..offer(2, 10), stopped_at: 20 }]
  expect play(engine, calls) == [got(50, 1, [0, 1]), got(50, 1, [0, 1]), (20, :stopped)]
}

// Parties 0 and 1 are fans, whose trims are held for dampers that never come. The panel listens to
// both. Each fan has a second step, 5 further on, for its purge.
fn two_fans(first_priority: Int, also_listening: List<Int> = []) -> Engine<Int> {
  var engine = engine_of(5, [
    Rule { required: [0], listeners: [panel] + also_listening, priority: first_priority },
    Rule { required: [1], listeners: [panel] },
  ])

  for (party, dead) in [(0, 2), (1, 4)] {
    _ = engine.add_interaction([engine.add_step(Party(u32(party))), Step(u32(dead))], priority: 9)
  }

  engine
}

fn hurried_fans() -> List<Call> {
  [(0, 0, 50), (1, 10, 20)].map(((party, at, timeout)) => {
    Call { at, party, steps: [party, party + 5], reading: party + 1 }.last_chance_after(timeout)
  })
}

test "a last chance fires without a listener that a better or older interaction wants" {
  expect play(two_fans(each(0, 1)), [panel_at(0)] + hurried_fans())
    == [got(50, 0, [1, 0]), got(50, 0, [1, 0]), got(30, 1, [2])]
}

test "a last chance is still passed over if that one wants its own party, even to listen" {
  expect play(two_fans(each(0, 1), also_listening: [1]), [panel_at(0)] + hurried_fans())
    == [got(50, 0, [1, 0]), got(50, 0, [1, 0]), timed_out(30)]
}

// Parties 0 and 1 are fans, 2 is a panel and 3 a logger. Party 4 never comes.
test "a last chance takes the listener that only it wants, and leaves the one that's wanted" {
  engine = engine_of(5, [
    Rule { required: [0], listeners: [2, 4] },
    Rule { required: [1], listeners: [2, 4, 3] },
  ])

  calls = [
    Call { ..offer(2, 0), reading: 0 },
    Call { ..offer(3, 0), reading: 9 },
    Call { ..offer(0, 10), reading: 1 },
    Call { ..offer(1, 20), reading: 2 }.last_chance_after(30),
  ]

  (first, second) = (got(110, 0, [1, 0]), got(50, 1, [2, 9]))
  expect play(engine, calls) == [first, second, first, second]
}

test "when last chances race, all the parties hear of an interaction or none does" (
  timeouts: [u8; 4],
) {
  // Everything is held for party 4, which never comes, so only a last chance fires anything.
  var engine = engine_of(5)
  groups: List<List<Int>> = [[0, 1], [1, 2, 3], [0, 3], [2]]
  for group in groups {
    _ = engine.add_interaction(ids(group), [Step(4)], group.size)
  }

  with Meeting = new(engine, :patient(forever)) {
    simulate(only: [], () => {
      start = Clock.monotonic()
      logs = cores.map([0, 1, 2, 3], party => List.filled_by(rounds, round => {
        timeout = 1ms * (timeouts[party] % 8)
        due = Clock.monotonic() - start + timeout
        ending = attend_with(party, [Step(u32(party))], party * rounds + round, timeout, true)
        (ending, due, Clock.monotonic() - start)
      }))

      calls = logs.flatten()
      expect calls.any(call => call.0 is :got(_, _))
      for serial, (ending, _, ended) in calls {
        if ending is :got(interaction, serials) {
          expect serials.has(serial) and serials.all(other => calls[other].0 == ending)
          expect serials.map(other => other / rounds) == groups[interaction]
          expect serials.any(other => calls[other].1 <= ended)
        } else {
          expect ending == :missed(:timed_out)
        }
      }
    })
  }
}

test "a last chance comes when a busy thread lets go, unless its task is past a deadline by then" {
  sim.set_max_delay(0ms)
  var engine = engine_of(2)
  alone = engine.add_interaction([Step(fan)], [Step(1)])
  (deadline, expected) = each((1s, Ending.got(Int(alone), [35])), (60ms, Ending.missed(:timed_out)))
  with Meeting = new(engine, :patient(100ms)) {
    start = Clock.monotonic()
    (ending, _) = tasks.all(
      () => tasks.limit_waits(deadline, () => attend_with(fan, [Step(fan)], 35, 50ms, true)),
      () => {
        _ = tasks.sleep(1ms)
        sim.block_core(69ms)
      },
    )

    expect ending == expected and Clock.monotonic() - start == 70ms
  }
}

test "a last chance reaches few or many at once, and each only once" {
  sim.set_max_delay(0ms)
  count = most_quick_wakes + each(0..4)
  timeout = each(1ms, longest_nap + 1ms)
  everyone = List.filled_by(count, party => party)
  var engine = engine_of(count + 1)
  joint = engine.add_interaction(ids(everyone), ids([count]))
  with Meeting = new(engine, :patient(1s)) {
    for _ in 0..2 {
      start = Clock.monotonic()
      endings = tasks.map(everyone, party => tasks.isolated(() => {
        attend_with(party, [Step(u32(party))], party, if party == 0 { timeout } else { 1h }, true)
      }))

      expect endings.all(ending => ending == :got(Int(joint), everyone))
      expect Clock.monotonic() - start == timeout
    }
  }
}

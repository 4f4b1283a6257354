// Healthy controllers on real threads, which mustn't keep one another waiting for nothing.
import cores
import rendezvous { Engine, Party, Readings, Step }
import tasks
import ../hub

locked port Meeting = hub.Hub<Int>

fn has_smoke(readings: Readings<Int>) -> Bool { readings.at(1) > 10 }

// A fan and two dampers each have a trim. Each damper either has a purge with the fan, though
// there's no smoke, or listens to the fan's trim and only offers its own.
fn check_healthy_dampers(are_listeners: Bool) {
  var engine = Engine<Int>.new()
  parties = List.filled_by(3, _ => engine.add_party())
  trims = parties.map(party => engine.add_step(party))
  joint = parties.map(party => engine.add_step(party))
  _ = engine.add_interaction(trims[..1], if are_listeners { joint[1..] } else { [] })
  for damper in [1, 2] {
    _ = engine.add_interaction([trims[damper]])
    if not are_listeners {
      _ = engine.add_interaction([joint[0], joint[damper]], [], 9, has_smoke)
    }
  }

  with Meeting = hub.new(engine, :patient(forever)) {
    tasks.limit_waits(10s, () => cores.each(3, n => {
      steps: List<Step> = if are_listeners { [trims[n]] } else { [trims[n], joint[n]] }
      var count = 0
      while n > 0 or count < 1000 {
        commit = hub.meet(Meeting, parties[n], steps, n + 1) catch hub.Missed(why) {
          if why is :closed { return }
          panic("party {n} made only {count} trims in 10 s")
        }

        if commit.participants.size != 1 { panic("party {n} should have trimmed alone") }
        count += 1
        _ = tasks.sleep(1ms)
      }

      Meeting.close()
    }))
  }
}

// Each fan's trim is held for a damper that never comes, so only its last chance fires it. One
// panel listens to every trim, and comes straight back until they've gone quiet.
fn check_shared_panel(timeouts: [Duration]) {
  var engine = Engine<Int>.new()
  panel = engine.add_party()
  listening = engine.add_step(panel)
  fans = timeouts.map(_ => engine.add_party())
  steps = fans.map(fan => [engine.add_step(fan), engine.add_step(fan)])
  for own in steps {
    _ = engine.add_interaction(own[..1], [listening])
    _ = engine.add_interaction([own[1], engine.add_step(engine.add_party())], priority: 9)
  }

  with Meeting = hub.new(engine, :patient(100ms)) {
    cores.each(fans.size + 1, n => {
      while n == fans.size {
        _ = hub.meet(Meeting, panel, [listening], 0, 1s) catch hub.Missed.timed_out { return }
      }

      for _ in 0..40 {
        _ = hub.meet(Meeting, fans[n], steps[n], n + 1, timeouts[n], last_chance: true) catch why {
          panic("fan {n} missed its last chance: {why}")
        }
      }
    })
  }
}

fn main() {
  for are_listeners in [false, true] { check_healthy_dampers(are_listeners) }
  check_shared_panel([50ms, 20ms])
  check_shared_panel([50ms; 4])
}

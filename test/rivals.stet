// Healthy controllers on real threads. Each rival has one chance, and a listener that came without
// its step isn't waited for again, so they mustn't keep one another waiting.
import cores
import rendezvous { Engine, Readings, Step }
import tasks
import ../hub

locked port Meeting = hub.Hub<Int>

fn has_smoke(readings: Readings<Int>) -> Bool { readings.at(1) > 10 }

// A fan and two dampers each have a trim. Each damper either has a purge with the fan, though
// there's no smoke, or listens to the fan's trim and only offers its own.
fn check_healthy_dampers(are_listeners: Bool) {
  var engine = Engine<Int>.new()
  parties = List.filled_by(3, _ => engine.add_party())
  trims = parties.map(party => engine.add_step(party))
  joint = parties.map(party => engine.add_step(party))
  _ = engine.add_interaction(trims[..1], if are_listeners { joint[1..] } else { [] })
  for damper in [1, 2] {
    _ = engine.add_interaction([trims[damper]])
    if not are_listeners {
      _ = engine.add_interaction([joint[0], joint[damper]], [], 9, has_smoke)
    }
  }

  with Meeting = hub.new(engine, :patient(forever)) {
    tasks.limit_waits(10s, () => cores.each(3, n => {
      steps: List<Step> = if are_listeners { [trims[n]] } else { [trims[n], joint[n]] }
      var count = 0
      while n > 0 or count < 1000 {
        commit = hub.meet(Meeting, parties[n], steps, n + 1) catch hub.Missed(why) {
          if why is :closed { return }
          panic("party {n} made only {count} trims in 10 s")
        }

        if commit.participants.size != 1 { panic("party {n} should have trimmed alone") }
        count += 1
        _ = tasks.sleep(1ms)
      }

      Meeting.close()
    }))
  }
}

fn main() {
  for are_listeners in [false, true] { check_healthy_dampers(are_listeners) }
}

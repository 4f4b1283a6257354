// Last chances on real threads and in real time.
import cores
import rendezvous { Engine }
import tasks
import ../hub
import ./support/zones { Device, Meeting, district }

// Always asks for a last chance, until the fan has made its calls. Returns its count of purges.
fn hurry(device: Device, fan_calls: Int) -> Int {
  var calls = 0, purges = 0
  while device is not :fan or calls < fan_calls {
    calls += 1
    readings = device.attend(0, last_chance_after: 1ms) catch hub.Missed(why) {
      if device is :fan { panic("the fan missed a step: {why}") }
      if why is :closed { return purges }
      if why is not :timed_out { panic("the {device} missed a step: {why}") }
      continue
    }

    if readings == [1, 30, 3] {
      purges += 1
    } else if device is not :fan or readings != [1] {
      panic("the {device} was given {readings}")
    }
  }

  Meeting.close()
  purges
}

locked port Counts = Tally { add, all }

type Tally { purges: List<Int> = [] }

fn Tally.add(edit self, count: Int) { @purges.push(count) }

fn Tally.all(self) -> List<Int> { @purges }

// The panel never comes, so only last chances fire anything.
fn check_last_chances_on_threads() {
  with Meeting = hub.new(district(1), :patient(1h)), Counts = Tally {} {
    cores.each(3, thread => Counts.add(hurry(Device.all[thread], fan_calls: 2000)))
    purges = Counts.all()
    Console.print("with last chances: {purges} purges")
    if purges != List.filled(3, purges[0]) { panic("the three disagree about the purges") }
    if purges[0] == 0 { panic("no last chance took the purge") }
  }
}

// Real timers are rounded, which mustn't make a last chance early, or a deadline pass for a
// timeout.
fn check_last_chance_timing(timeout: Duration) {
  with Meeting = hub.new(district(1), :patient(1h)) {
    start = Clock.monotonic()
    if Device.fan.attend(0, timeout) != [1] { panic("the fan should have trimmed") }
    if Clock.monotonic() - start < timeout { panic("a last chance came early") }
    _ = tasks.limit_waits(
      timeout,
      () => Device.fan.attend(0, timeout + 1us),
    ) catch hub.Missed.timed_out {
      return
    }

    panic("a deadline around the call gave a last chance")
  }
}

// Each fan's trim is held for a damper that never comes, so only its last chance fires it. One
// panel listens to every trim, and comes straight back until they've gone quiet.
fn check_shared_panel(timeouts: [Duration]) {
  var engine = Engine<Int>.new()
  panel = engine.add_party()
  listening = engine.add_step(panel)
  fans = timeouts.map(_ => engine.add_party())
  steps = fans.map(fan => [engine.add_step(fan), engine.add_step(fan)])
  for own in steps {
    _ = engine.add_interaction(own[..1], [listening])
    _ = engine.add_interaction([own[1], engine.add_step(engine.add_party())], priority: 9)
  }

  with Meeting = hub.new(engine, :patient(100ms)) {
    cores.each(fans.size + 1, n => {
      while n == fans.size {
        _ = hub.meet(Meeting, panel, [listening], 0, 1s) catch hub.Missed.timed_out { return }
      }

      for _ in 0..40 {
        _ = hub.meet(Meeting, fans[n], steps[n], n + 1, timeouts[n], last_chance: true) catch why {
          panic("fan {n} missed its last chance: {why}")
        }
      }
    })
  }
}

fn main() {
  check_last_chances_on_threads()
  for round in 0..50 { check_last_chance_timing(370us * round) }
  check_shared_panel([50ms, 20ms])
  check_shared_panel([50ms; 4])
}

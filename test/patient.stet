// The patient pace on real threads and in real time, in a hub of one zone and of thousands.
import cores
import tasks
import ../hub
import ./support/rigs { wait_for_offer }
import ./support/zones { Device, Meeting, district }

const rounds = 100_000
const other_zones = 2000

fn purge(device: Device) {
  for round in 0..rounds {
    if device.attend(0) != [1, 30, 3, 0] { panic("the {device} missed the purge in round {round}") }
  }
}

// Times the rounds of one zone, while the fan of each other zone waits alone.
fn time_among(others: Size, patience: Duration, has_threads: Bool) -> Duration {
  with Meeting = hub.new(district(1 + others), :patient(patience)) {
    (took, _) = tasks.all(
      () => {
        for zone in 1..=others { wait_for_offer(Meeting, Int(Device.fan.party(zone))) }
        start = Clock.monotonic()
        if has_threads {
          cores.each(Device.all.size, thread => purge(Device.all[thread]))
        } else {
          tasks.each_index(Device.all.size, task => purge(Device.all[task]))
        }

        Meeting.close()
        Clock.monotonic() - start
      },
      () => tasks.each_index(others, other => {
        _ = Device.fan.attend(other + 1) catch hub.Missed.closed { return }
        panic("a fan that was waiting got a trim")
      }),
    )

    took
  }
}

// Times on threads vary too much to compare, so this takes the best of five on one thread.
fn check_cost_among_zones() {
  var alone = forever, crowded = forever
  for _ in 0..5 {
    alone = min(alone, time_among(0, 1h, has_threads: false))
    crowded = min(crowded, time_among(other_zones, 1h, has_threads: false))
  }

  Console.print("on one thread: {alone} alone, and {crowded} among {other_zones} zones")
  if crowded > alone * 3 { panic("the other zones slowed the rounds down") }
}

// Dampers wait with nothing enabled, and fans with a trim that's held. A stop fails the script.
fn check_waiting_is_idle(device: Device, patience: Duration) {
  with Meeting = hub.new(district(100), :patient(patience)) {
    tasks.isolated(limits: tasks.Limits { cpu: :total(200ms) }, () => {
      tasks.limit_waits(1s, () => tasks.each_index(100, zone => {
        _ = device.attend(zone) catch hub.Missed.timed_out { return }
        panic("nothing should have fired")
      }))
    })
  }
}

fn main() {
  Console.print("on threads: {time_among(0, 10s, has_threads: true)} alone")
  Console.print("on threads: {time_among(other_zones, 1h, has_threads: true)} among the zones")
  check_cost_among_zones()
  check_waiting_is_idle(:damper, 1us)
  check_waiting_is_idle(:fan, 1h)
  check_waiting_is_idle(:fan, forever)
}

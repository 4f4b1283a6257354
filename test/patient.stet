// The patient pace on real threads and in real time, in a hub of one zone and of thousands.
import cores
import rendezvous { Engine, Party, Readings, Step }
import tasks
import ../hub

locked port Meeting = hub.Hub<Int>

// Each device has a step in its zone's purge, and the fan also has one for its trim.
table Device | reading: Int {
  fan        | 1
  damper     | 30
  door       | 3
  panel      | 0
}

const rounds = 100_000
const other_zones = 2000

fn is_smoky(readings: Readings<Int>) -> Bool { not readings.all(level => level <= 10) }

fn district(zones: Size) -> Engine<Int> {
  var engine = Engine<Int>.new()
  for _ in 0..zones {
    parties = Device.all.map(_ => engine.add_party())
    steps = parties.map(party => engine.add_step(party))
    _ = engine.add_interaction(steps[..3], steps[3..], 9, is_smoky)
    _ = engine.add_interaction([engine.add_step(parties[0])])
  }

  engine
}

fn Device.party(self, zone: Int) -> Party { Party(u32(4 * zone + Int(self))) }

// Returns the readings that were exchanged.
fn Device.attend(self, zone: Int) -> List<Int> {
  steps = [5 * zone + Int(self), 5 * zone + 4].map(step => Step(u32(step)))
  commit = hub.meet(Meeting, @party(zone), steps[..if self is :fan { 2 } else { 1 }], @reading)
  commit.participants.map(each => each.readings)
}

fn Device.purge(self) {
  for round in 0..rounds {
    if @attend(0) != [1, 30, 3, 0] { panic("the {self} missed the purge in round {round}") }
  }
}

// Times the rounds of one zone, while the fan of each other zone waits alone.
fn time_among(others: Size, patience: Duration, has_threads: Bool) -> Duration {
  with Meeting = hub.new(district(1 + others), :patient(patience)) {
    (took, _) = tasks.all(
      () => {
        for zone in 1..=others {
          while not Meeting.has_offer(Device.fan.party(zone)) and tasks.sleep(1ms) is :woke {}
        }

        start = Clock.monotonic()
        if has_threads {
          cores.each(Device.all.size, thread => Device.all[thread].purge())
        } else {
          tasks.each_index(Device.all.size, task => Device.all[task].purge())
        }

        Meeting.close()
        Clock.monotonic() - start
      },
      () => tasks.each_index(others, other => {
        _ = Device.fan.attend(other + 1) catch hub.Missed.closed { return }
        panic("a fan that was waiting got a trim")
      }),
    )

    took
  }
}

// Times on threads vary too much to compare, so this takes the best of five on one thread.
fn check_cost_among_zones() {
  var alone = forever, crowded = forever
  for _ in 0..5 {
    alone = min(alone, time_among(0, 1h, has_threads: false))
    crowded = min(crowded, time_among(other_zones, 1h, has_threads: false))
  }

  Console.print("on one thread: {alone} alone, and {crowded} among {other_zones} zones")
  if crowded > alone * 3 { panic("the other zones slowed the rounds down") }
}

// Dampers wait with nothing enabled, and fans with a trim that's held. A stop fails the script.
fn check_waiting_is_idle(device: Device, patience: Duration) {
  with Meeting = hub.new(district(100), :patient(patience)) {
    tasks.isolated(limits: tasks.Limits { cpu: :total(200ms) }, () => {
      tasks.limit_waits(1s, () => tasks.each_index(100, zone => {
        _ = device.attend(zone) catch hub.Missed.timed_out { return }
        panic("nothing should have fired")
      }))
    })
  }
}

// Party 1's offer, whose reading is its time, enables an interaction that's held for a listener.
// Its thread is then kept busy, so party 0 has to end the hold.
fn check_busy_thread(patience: Duration) {
  var engine = Engine<Int>.new()
  steps = List.filled_by(3, _ => engine.add_step(engine.add_party()))
  _ = engine.add_interaction(steps[..2], steps[2..])
  start = Clock.monotonic()
  with Meeting = hub.new(engine, :patient(patience)) {
    cores.each(2, thread => {
      if thread == 0 {
        commit = hub.meet(Meeting, Party(0), steps[..1], 0, 20s)
        enabled_at = start + 1us * commit.participants[1].readings
        if Clock.monotonic() - enabled_at < patience { panic("a hold ended early") }
        return
      }

      while not Meeting.has_offer(Party(0)) and tasks.sleep(0s) is :woke {}
      _ = tasks.all(
        () => hub.meet(Meeting, Party(1), steps[1..2], (Clock.monotonic() - start).micros()),
        () => while Meeting.has_offer(Party(0)) {
          if not Meeting.has_offer(Party(1)) and tasks.sleep(0s) is not :woke { return }
        },
      )
    })
  }
}

fn main() {
  Console.print("on threads: {time_among(0, 10s, has_threads: true)} alone")
  Console.print("on threads: {time_among(other_zones, 1h, has_threads: true)} among the zones")
  check_cost_among_zones()
  check_waiting_is_idle(:damper, 1us)
  check_waiting_is_idle(:fan, 1h)
  check_waiting_is_idle(:fan, forever)
  for round in 0..50 { check_busy_thread(1ms + 370us * round) }
}

// The patient pace on real threads and in real time, in a hub of one zone and of thousands.
import cores
import rendezvous { Engine, Party, Readings, Step }
import tasks
import ../hub
import ./support/networks { add_parties }
import ./support/rigs { wait_for_offer }

locked port Meeting = hub.Hub<Int>

// Each device has a step in its zone's purge, and the fan also has one for its trim.
table Device | reading: Int {
  fan        | 1
  damper     | 30
  door       | 3
  panel      | 0
}

const rounds = 100_000
const other_zones = 2000

fn is_smoky(readings: Readings<Int>) -> Bool { not readings.all(level => level <= 10) }

fn district(zones: Size) -> Engine<Int> {
  var engine = Engine<Int>.new()
  for _ in 0..zones {
    parties = Device.all.map(_ => engine.add_party())
    steps = parties.map(party => engine.add_step(party))
    _ = engine.add_interaction(steps[..3], steps[3..], 9, is_smoky)
    _ = engine.add_interaction([engine.add_step(parties[0])])
  }

  engine
}

fn Device.party(self, zone: Int) -> Party { Party(u32(4 * zone + Int(self))) }

// Returns the readings that were exchanged.
fn Device.attend(self, zone: Int, last_chance_after: Duration? = none) -> List<Int> {
  steps = [5 * zone + Int(self), 5 * zone + 4].map(step => Step(u32(step)))
  own = steps[..if self is :fan { 2 } else { 1 }]
  timeout = last_chance_after else forever
  commit = hub.meet(Meeting, @party(zone), own, @reading, timeout, last_chance_after is not none)
  commit.participants.map(each => each.readings)
}

fn Device.purge(self) {
  for round in 0..rounds {
    if @attend(0) != [1, 30, 3, 0] { panic("the {self} missed the purge in round {round}") }
  }
}

// Times the rounds of one zone, while the fan of each other zone waits alone.
fn time_among(others: Size, patience: Duration, has_threads: Bool) -> Duration {
  with Meeting = hub.new(district(1 + others), :patient(patience)) {
    (took, _) = tasks.all(
      () => {
        for zone in 1..=others { wait_for_offer(Meeting, Int(Device.fan.party(zone))) }
        start = Clock.monotonic()
        if has_threads {
          cores.each(Device.all.size, thread => Device.all[thread].purge())
        } else {
          tasks.each_index(Device.all.size, task => Device.all[task].purge())
        }

        Meeting.close()
        Clock.monotonic() - start
      },
      () => tasks.each_index(others, other => {
        _ = Device.fan.attend(other + 1) catch hub.Missed.closed { return }
        panic("a fan that was waiting got a trim")
      }),
    )

    took
  }
}

// Times on threads vary too much to compare, so this takes the best of five on one thread.
fn check_cost_among_zones() {
  var alone = forever, crowded = forever
  for _ in 0..5 {
    alone = min(alone, time_among(0, 1h, has_threads: false))
    crowded = min(crowded, time_among(other_zones, 1h, has_threads: false))
  }

  Console.print("on one thread: {alone} alone, and {crowded} among {other_zones} zones")
  if crowded > alone * 3 { panic("the other zones slowed the rounds down") }
}

// Dampers wait with nothing enabled, and fans with a trim that's held. A stop fails the script.
fn check_waiting_is_idle(device: Device, patience: Duration) {
  with Meeting = hub.new(district(100), :patient(patience)) {
    tasks.isolated(limits: tasks.Limits { cpu: :total(200ms) }, () => {
      tasks.limit_waits(1s, () => tasks.each_index(100, zone => {
        _ = device.attend(zone) catch hub.Missed.timed_out { return }
        panic("nothing should have fired")
      }))
    })
  }
}

// Party 1's offer, whose reading is its time, enables an interaction that's held for a listener.
// Its thread is then kept busy, so party 0 has to end the hold.
fn check_busy_thread(patience: Duration) {
  var engine = Engine<Int>.new()
  steps = add_parties(edit engine, 3)
  _ = engine.add_interaction(steps[..2], steps[2..])
  start = Clock.monotonic()
  with Meeting = hub.new(engine, :patient(patience)) {
    cores.each(2, thread => {
      if thread == 0 {
        commit = hub.meet(Meeting, Party(0), steps[..1], 0, 20s)
        enabled_at = start + 1us * commit.participants[1].readings
        if Clock.monotonic() - enabled_at < patience { panic("a hold ended early") }
        return
      }

      wait_for_offer(Meeting, 0, pause: 0s)
      _ = tasks.all(
        () => hub.meet(Meeting, Party(1), steps[1..2], (Clock.monotonic() - start).micros()),
        () => while Meeting.has_offer(Party(0)) {
          if not Meeting.has_offer(Party(1)) and tasks.sleep(0s) is not :woke { return }
        },
      )
    })
  }
}

// Always asks for a last chance, until the fan has made its calls. Returns its count of purges.
fn Device.hurry(self, fan_calls: Int) -> Int {
  var calls = 0, purges = 0
  while self is not :fan or calls < fan_calls {
    calls += 1
    readings = @attend(0, last_chance_after: 1ms) catch hub.Missed(why) {
      if self is :fan { panic("the fan missed a step: {why}") }
      if why is :closed { return purges }
      if why is not :timed_out { panic("the {self} missed a step: {why}") }
      continue
    }

    if readings == [1, 30, 3] {
      purges += 1
    } else if self is not :fan or readings != [1] {
      panic("the {self} was given {readings}")
    }
  }

  Meeting.close()
  purges
}

locked port Counts = Tally { add, all }

type Tally { purges: List<Int> = [] }

fn Tally.add(edit self, count: Int) { @purges.push(count) }

fn Tally.all(self) -> List<Int> { @purges }

// The panel never comes, so only last chances fire anything.
fn check_last_chances_on_threads() {
  with Meeting = hub.new(district(1), :patient(1h)), Counts = Tally {} {
    cores.each(3, thread => Counts.add(Device.all[thread].hurry(fan_calls: 2000)))
    purges = Counts.all()
    Console.print("with last chances: {purges} purges")
    if purges != List.filled(3, purges[0]) { panic("the three disagree about the purges") }
    if purges[0] == 0 { panic("no last chance took the purge") }
  }
}

// Real timers are rounded, which mustn't make a last chance early, or a deadline pass for a
// timeout.
fn check_last_chance_timing(timeout: Duration) {
  with Meeting = hub.new(district(1), :patient(1h)) {
    start = Clock.monotonic()
    if Device.fan.attend(0, timeout) != [1] { panic("the fan should have trimmed") }
    if Clock.monotonic() - start < timeout { panic("a last chance came early") }
    _ = tasks.limit_waits(
      timeout,
      () => Device.fan.attend(0, timeout + 1us),
    ) catch hub.Missed.timed_out {
      return
    }

    panic("a deadline around the call gave a last chance")
  }
}

fn main() {
  Console.print("on threads: {time_among(0, 10s, has_threads: true)} alone")
  Console.print("on threads: {time_among(other_zones, 1h, has_threads: true)} among the zones")
  check_cost_among_zones()
  check_waiting_is_idle(:damper, 1us)
  check_waiting_is_idle(:fan, 1h)
  check_waiting_is_idle(:fan, forever)
  for round in 0..50 { check_busy_thread(1ms + 370us * round) }
  check_last_chances_on_threads()
  for round in 0..50 { check_last_chance_timing(370us * round) }
}

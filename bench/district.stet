// Times a shopping district of many zones: on the engine alone, and on threads through a hub.
// Pass `engine` or `hub` to run just that half. Answers go to standard output and times to standard
// error, so that `stet profile` can compare two builds.
import cores
import random
import rendezvous { Commit, Engine, Party, Readings, Step }
import tasks
import ../hub

data Air { co2_ppm: Int, smoke_percent: Int, celsius: Int }

type Mode = rest | ventilate | purge | joint_purge

const controllers_per_zone = 4  // A fan, two dampers and a door.
const zones_per_panel = 10

// A controller has one step for each mode, in the order of `Mode.all`. A panel has just one.
data Device { party: Party, steps: List<Step> }
data District { engine: Engine<Air>, controllers: List<Device>, panels: List<Device> }

// With `sense`, a zone is stuffy half of the time and smoky 4 times in 100, and two zones are hot 3
// times in 100.
fn is_stuffy(readings: Readings<Air>) -> Bool { not readings.all(air => air.co2_ppm < 1240) }

fn is_smoky(readings: Readings<Air>) -> Bool { not readings.all(air => air.smoke_percent < 99) }

fn is_hot(readings: Readings<Air>) -> Bool { not readings.all(air => air.celsius < 249) }

fn sense(edit rng: random.Rng) -> Air {
  Air { co2_ppm: 400 + rng.below(1000), smoke_percent: rng.below(100), celsius: rng.below(250) }
}

const nothing_sensed = Air { co2_ppm: 0, smoke_percent: 0, celsius: 0 }

// One time in ten, a controller can only rest or ventilate.
fn Device.possible_steps(self, edit rng: random.Rng) -> [Step] {
  @steps[..if rng.below(10) == 0 { 2 } else { 4 }]
}

fn add_device(edit engine: Engine<Air>, step_count: Size) -> Device {
  party = engine.add_party()
  Device { party, steps: List.filled_by(step_count, _ => engine.add_step(party)) }
}

fn steps_into(mode: Mode, controllers: [Device]) -> List<Step> {
  controllers.map(controller => controller.steps[Int(mode)])
}

fn declare(zones: Size) -> District {
  var engine = Engine<Air>.new()
  controllers = List.filled_by(zones * controllers_per_zone, _ => add_device(edit engine, 4))
  panels = List.filled_by(zones.ceil_div(zones_per_panel), _ => add_device(edit engine, 1))
  for zone in 0..zones {
    onward = controllers[zone * controllers_per_zone..]
    own = onward[..controllers_per_zone]
    alarm = panels[zone / zones_per_panel].steps
    _ = engine.add_interaction(steps_into(:rest, own))
    _ = engine.add_interaction(steps_into(:ventilate, own), priority: 1, condition: is_stuffy)
    _ = engine.add_interaction(steps_into(:purge, own), alarm, 2, is_smoky)
    if zone + 1 < zones {
      both = onward[..2 * controllers_per_zone]
      _ = engine.add_interaction(steps_into(:joint_purge, both), alarm, 3, is_hot)
    }
  }

  District { engine, controllers, panels }
}

// Reads all of a commit, into a hash that also depends on the order of the commits.
fn digest(so_far: u64, commit: Commit<Air>) -> u64 {
  var total = Int(commit.interaction)
  for each in commit.participants {
    total += Int(each.party) + Int(each.step)
    total += each.readings.co2_ppm + each.readings.smoke_percent + each.readings.celsius
  }

  so_far *% 1_000_003 +% u64(total)
}

fn simulate_ticks(zones: Size, ticks: Size) {
  District { engine: declared, controllers, panels } = declare(zones)
  var engine = declared, rng = random.new(1), order = List.filled_by(controllers.size, n => n)
  var commits = 0, hash: u64 = 0
  for _ in 0..ticks {
    for panel in panels { engine.offer(panel.party, panel.steps, nothing_sensed) }
    rng.shuffle(edit order)
    for number in order {
      controller = controllers[number]
      engine.offer(controller.party, controller.possible_steps(edit rng), sense(edit rng))
      second_thought = rng.below(100)
      if second_thought < 10 {
        engine.offer(controller.party, controller.possible_steps(edit rng), sense(edit rng))
      } else if second_thought == 10 {
        _ = engine.withdraw(controller.party)
      }
    }

    for commit in engine.commit_all() {
      hash = digest(hash, commit)
      commits += 1
    }
  }

  Console.print("{commits} commits, with the hash {hash.hex(16)}")
}

locked port Meeting = hub.Hub<Air>
locked port Shift = Staff { clock_out, is_over }

type Staff { at_work: Int }

// Returns true for the last controller to finish.
fn Staff.clock_out(edit self) -> Bool {
  @at_work -= 1
  @at_work == 0
}

fn Staff.is_over(self) -> Bool { @at_work == 0 }

fn run_controller(controller: Device, meetings: Size) {
  var rng = random.new(Int(controller.party)), hash: u64 = 0
  for _ in 0..meetings {
    steps = controller.possible_steps(edit rng)
    hash = digest(hash, hub.meet(Meeting, controller.party, steps, sense(edit rng), 1s))
  }

  if hash == 0 { panic("the commits were empty") }
  if Shift.clock_out() { Meeting.close() }
}

fn run_panel(panel: Device) {
  loop {
    _ = hub.meet(Meeting, panel.party, panel.steps, nothing_sensed, 1s) catch why {
      if why is hub.Missed(:timed_out) { continue }
      return
    }
  }
}

// Commits as often as it can.
fn run_coordinator() {
  while not Shift.is_over() {
    if Meeting.commit() == 0 and tasks.sleep(0s) is not :woke { return }
  }
}

fn meet_on_threads(zones: Size, pace: hub.Pace, meetings: Size) {
  District { engine, controllers, panels } = declare(zones)
  devices = controllers.size + panels.size
  with Meeting = hub.new(engine, pace), Shift = Staff { at_work: controllers.size } {
    cores.each(devices + Int(pace is :on_commit), thread => {
      if thread < controllers.size {
        run_controller(controllers[thread], meetings)
      } else if thread < devices {
        run_panel(panels[thread - controllers.size])
      } else {
        run_coordinator()
      }
    })
  }

  Console.print("{controllers.size} controllers met {meetings} times each")
}

fn timed<E>(name: Str, run: fn() fails E) {
  start = Clock.monotonic()
  run()
  Log.line("{name}: {(Clock.monotonic() - start).ms()} ms")
}

fn main() {
  half = Env.args().first() else "both"
  if half != "hub" { timed("engine", () => simulate_ticks(2000, 3000)) }
  if half == "engine" { return }
  for zones in [1, 4] {
    for pace in [hub.Pace.at_once, :on_commit, :patient(10ms)] {
      timed("hub {pace}, zones: {zones}", () => meet_on_threads(zones, pace, 100_000))
    }
  }
}

// An underground shopping district. A fan, two dampers and a door controller each run on their own
// thread, and change mode together once a simulated minute. An alarm panel listens for purges.
import cores
import rendezvous { Engine, Party, Readings, Step }
import tasks
import ../hub

locked port District = hub.Hub<Air>

data Air { co2_ppm: Int, smoke_percent: Int }

type Mode = rest | ventilate | purge
type Device = fan | supply_damper | exhaust_damper | door

const co2_by_minute = [600, 1200, 1300, 1300, 1100, 700]
const smoke_by_minute = [0, 0, 30, 45, 2, 0]
const minutes = co2_by_minute.size

// A controller has one step for each mode, in the order of `Mode.all`.
data Controller { party: Party, steps: List<Step> }
data Plant { engine: Engine<Air>, controllers: List<Controller>, panel: Controller }

fn is_stuffy(readings: Readings<Air>) -> Bool { not readings.all(air => air.co2_ppm <= 1000) }

fn is_smoky(readings: Readings<Air>) -> Bool { not readings.all(air => air.smoke_percent <= 10) }

fn add_controller(edit engine: Engine<Air>, step_count: Size) -> Controller {
  party = engine.add_party()
  Controller { party, steps: List.filled_by(step_count, _ => engine.add_step(party)) }
}

fn steps_into(mode: Mode, controllers: [Controller]) -> List<Step> {
  controllers.map(controller => controller.steps[Int(mode)])
}

fn declare_plant() -> Plant {
  var engine = Engine<Air>.new()
  controllers = Device.all.map(_ => add_controller(edit engine, Mode.all.size))
  panel = add_controller(edit engine, 1)
  _ = engine.add_interaction(steps_into(:rest, controllers))
  _ = engine.add_interaction(steps_into(:ventilate, controllers), priority: 1, condition: is_stuffy)
  _ = engine.add_interaction(steps_into(:purge, controllers), panel.steps, 2, is_smoky)
  Plant { engine, controllers, panel }
}

// Only the exhaust damper's sensor is near the smoke.
fn sense(device: Device, minute: Int) -> Air {
  smoke_percent = if device is :exhaust_damper { smoke_by_minute[minute] } else { 0 }
  Air { co2_ppm: co2_by_minute[minute], smoke_percent }
}

// A purge shuts the fire doors, and at minute 2 someone is standing in the doorway.
fn can_enter(device: Device, mode: Mode, minute: Int) -> Bool {
  not (device is :door and mode is :purge and minute == 2)
}

fn run_controller(device: Device, controller: Controller) {
  for minute in 0..minutes {
    modes = Mode.all.filter(mode => can_enter(device, mode, minute))
    steps = modes.map(mode => controller.steps[Int(mode)])
    commit = hub.meet(District, controller.party, steps, sense(device, minute))
    share = commit.participant(controller.party) else panic("a commit includes whoever gets it")
    mode = modes[steps.find(share.step) else panic("the step was one of those offered")]
    Console.print("minute {minute}: {device} -> {mode}")
  }
}

fn run_panel(panel: Controller) {
  loop {
    nothing_sensed = Air { co2_ppm: 0, smoke_percent: 0 }
    commit = hub.meet(District, panel.party, panel.steps, nothing_sensed) catch hub.Missed.closed {
      return
    }

    exhaust = commit.participants[Int(Device.exhaust_damper)].readings
    Console.print("alarm: purging {exhaust.smoke_percent}% smoke")
  }
}

// A simulated minute ends once everyone is waiting, so that every run takes the same steps.
fn run_clock(parties: [Party]) {
  for _ in 0..minutes {
    while not parties.all(party => District.has_offer(party)) {
      if tasks.sleep(1ms) is not :woke { return }
    }

    _ = District.commit()
  }
}

fn main() {
  Plant { engine, controllers, panel } = declare_plant()
  parties = controllers.map(controller => controller.party) + [panel.party]
  with District = hub.new(engine, :on_commit) {
    cores.each(controllers.size + 2, thread => {
      if thread < controllers.size {
        run_controller(Device.all[thread], controllers[thread])
      } else if thread == controllers.size {
        run_panel(panel)
      } else {
        run_clock(parties)
        District.close()
      }
    })
  }
}

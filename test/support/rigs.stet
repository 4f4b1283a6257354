// What the tests and the scripts do around a hub, besides meeting at it.
import rendezvous { Party }
import tasks
import ../../hub { Hub }

// Commits after each pause, until it's canceled or the work is over.
pub fn coordinate_until<T: Owned>(hub: port Hub<T>, pause: Duration, is_over: fn() -> Bool) {
  while not is_over() and tasks.sleep(pause) is :woke { _ = hub.commit() }
}

pub fn coordinate<T: Owned>(hub: port Hub<T>, pause: Duration) {
  coordinate_until(hub, pause, () => false)
}

pub fn wait_for_offer<T: Owned>(hub: port Hub<T>, party: Int, pause: Duration = 1ms) {
  while not hub.has_offer(Party(u32(party))) and tasks.sleep(pause) is :woke {}
}

// Runs both in one unit of work, which a panic stops as soon as `until` returns. Nothing else runs
// between the two, so `work` can't fetch a commit that `until` ended by making.
pub fn crash_during<E: Copy>(work: concurrent fn() fails E, until: concurrent fn()) {
  _ = tasks.isolated(() => tasks.all(work, () => {
    until()
    panic("a crash on purpose")
  })) catch tasks.StopReport(_) {
    return
  }

  panic("the work should have been stopped")
}

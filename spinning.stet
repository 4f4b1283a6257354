// Decides whether a thread should spin for a wake before it sleeps.
//
// Spinning saves two system calls and a thread switch while the threads that it waits for have CPUs
// of their own, and only holds them up if they don't. A package can't ask which is the case, so
// each party keeps a budget of spins, which its quick answers pay into.

import tasks

// A spin takes about 30 ns. Credit that's 0 or less counts the waits until the next try. It starts
// there, so that a party which seldom meets never spins.
pub type Budget { credit: i32 = -64 }

// An answer that comes while a party spins is worth this many spins.
const reward = 2000

pub fn Budget.new() -> Budget { Budget {} }

// Returns how many spins the next wait may use, which is 0 or `limit`.
pub fn Budget.grant(edit self, limit: u16) -> u16 {
  if @credit > 0 { return limit }
  @credit = if @credit == 0 { 2 * i32(limit) } else { @credit + 1 }
  0
}

// A budget that runs out rests for longer than it could spin, so a try costs under a spin a wait.
// What it can save up lets it ride out a few stalls.
pub fn Budget.settle(edit self, limit: u16, used: u16) {
  if used == 0 { return }
  left = Int(@credit) - used + (if used < limit { reward } else { 0 })
  @credit = i32(if left > 0 { min(left, 8 * Int(limit)) } else { -4 * Int(limit) })
}

// Waits for a wake, after spinning for it up to `spins` times. Also returns how many it used.
pub inline fn wait(wake: tasks.Notify, spins: u16, timeout: Duration) -> (tasks.WaitEnd, u16) {
  if spins == 0 { return (wake.wait(timeout), 0) }
  wake.watch(watch => {
    // A spin lets this thread's other tasks run, and they might take any time over it.
    used = tasks.limit_waits(1ms, () => {
      for spin in 1..spins {
        if tasks.sleep(0s) is not :woke { break }
        if watch.was_woken() { return u16(spin) }
      }

      spins
    })

    (watch.wait(timeout), used)
  })
}

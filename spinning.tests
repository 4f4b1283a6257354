import sim

const limit: u16 = 4000

// Returns how many spins 100,000 waits use, if each one's answer comes after `delay` spins.
fn spins_used(delay: fn(Int) -> u16) -> Int {
  var budget = Budget.new(), total = 0
  for number in 0..100_000 {
    used = min(budget.grant(limit), delay(number))
    budget.settle(limit, used)
    total += used
  }

  total
}

test "a party whose answers are slow wastes less than a spin a wait" {
  expect spins_used(_ => limit) < 100_000
}

test "a party whose answers are quick keeps spinning, through a stall now and then" {
  expect spins_used(number => if number % 100 < 3 { limit } else { 1 }) > 2900 * Int(limit)
}

test "a spin ends with its wake, and one that gets none still waits for it" {
  delay = each(0s, 5ms)
  wake = tasks.Notify.new()
  ((end, used), _) = tasks.all(
    () => wait(wake, 100, 1s),
    () => {
      _ = tasks.sleep(delay)
      wake.wake_all()
    },
  )

  expect end is :woke and (used < 100) == (delay == 0s)
}

test "a spin gives up after 1 ms, though its thread's other tasks make each turn slow" {
  sim.set_max_delay(0ms)
  turn = 1ms
  start = Clock.monotonic()
  _ = tasks.all(
    () => {
      expect wait(tasks.Notify.new(), limit, 100ms) == (:timed_out, limit)

      // It can only hear that its time is up after the other task's next turn.
      expect Clock.monotonic() - start == 1ms + turn + 100ms
    },
    () => for _ in 0..20 {
      sim.block_core(turn)
      _ = tasks.sleep(0s)
    },
  )
}

// Waits for an offer to be used. At every pace, a party naps, then sleeps, and then leaves.

part of hub

// A key to wait on, and how long to spin and nap.
internal type Wait { wake: tasks.Notify, spins: u16, nap: Duration, pace: Pace }

// How long a party may spin depends on what it's waiting for. A busy coordinator commits at once,
// but other parties may have to wait for their threads to be woken.
table WaitKind | spins: u16 {
  for_parties  | 4000
  for_commit   | 300
}

// How a party's nap and sleep ended. Unless it has its commit, it still has to leave.
type Waking<T: Owned> =
  | committed(Frozen<Commit<T>>)
  | answered  // Its offer was used, or the hub was closed.
  | interrupted(Missed)

// Waits at a pace that has no time to keep.
fn wait_plainly<T: Owned>(
  hub: port Hub<T>,
  party: Party,
  wait: Wait,
  timeout: Duration,
) -> Frozen<Commit<T>> fails Missed {
  waking = nap_and_sleep(
    hub,
    party,
    timeout,
    nap: () => wait.take_nap(timeout),
    sleep: end => end is not :canceled
      and wait.wake.wait_until(forever, () => hub.is_answered(party)),
  )

  finish_wait(hub, party, waking)
}

// `sleep` is told how the nap ended, and returns false if it's interrupted before it's answered.
// The spin, the nap and the sleep share one deadline, since any of them may end early or late.
inline fn nap_and_sleep<T: Owned>(
  hub: port Hub<T>,
  party: Party,
  timeout: Duration,
  nap: fn() -> (tasks.WaitEnd, u16),
  sleep: fn(tasks.WaitEnd) -> Bool,
) -> Waking<T> {
  tasks.limit_waits(timeout, () => {
    (end, spun) = nap()
    if hub.end_nap(party, end, spun) is some(answer) {
      return Waking.committed(pass_on(hub, party, answer))
    }

    if sleep(end) { :answered } else { :interrupted(interruption()) }
  })
}

// A commit wins over a timeout, a cancel or a close that arrives with it.
inline fn finish_wait<T: Owned>(
  hub: port Hub<T>,
  party: Party,
  take waking: Waking<T>,
) -> Frozen<Commit<T>> fails Missed {
  why = match take waking {
    :committed(commit) => return commit
    :answered => Missed.closed
    :interrupted(reason) => reason
  }

  pass_on(hub, party, hub.leave(party) else fail why)
}

// Returns how the nap ended, and how many spins it used.
inline fn Wait.take_nap(self, timeout: Duration) -> (tasks.WaitEnd, u16) {
  length = min(timeout, @nap)
  if length > 0s { spinning.wait(@wake, @spins, length) } else { (:timed_out, 0) }
}

fn interruption() -> Missed {
  if tasks.cancel_reason() is none | some(:timed_out) { :timed_out } else { :canceled }
}

// Ends the wait if the offer was used. Otherwise the party will be woken directly from now on.
internal fn Hub.end_nap(edit self, party: Party, end: tasks.WaitEnd, spun: u16) -> Answer<T>?
    uses tasks {
  edit mailbox = @mailboxes[Int(party)]
  mailbox.budgets[Int(mailbox.wait_kind)].settle(mailbox.wait_kind.spins, spun)
  mailbox.sleep = :asleep
  answer = try @fetch(party)
  @relay.note_fetch(end)
  answer
}

internal fn Hub.is_answered(self, party: Party) -> Bool { not @engine.has_offer(party) }

// Ends a wait, in one step under the lock: either the offer was used, or now it never will be.
internal fn Hub.leave(edit self, party: Party) -> Answer<T>? uses tasks {
  @give_up_offer(party)
  @mailboxes[Int(party)].waiter = none
  @fetch(party)
}

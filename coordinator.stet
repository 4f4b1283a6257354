// The pace `on_commit`, at which an offer only waits, and a coordinator's commit fires everything.

part of hub

// A coordinator's commit runs wholly under the lock. So if parties are on their way to fetch its
// earlier answers, it leaves its heralds for the next of them to wake. Too low a count is harmless.
type Relay { parties_coming: Size = 0, heralds_to_wake: List<tasks.Notify> = [] }

// An offer moves the engine's clock just if it leaves an interaction with all its steps on offer.
// Its party is then the last to arrive, and probably only has to wait for the coordinator.
fn Hub.offer_for_coordinator(edit self, party: Party, steps: [Step], take readings: T) -> WaitKind
    fails Refusal {
  before = @engine.now()
  @engine.offer(party, steps, readings)
  is_last_to_arrive = @engine.now() != before
  if is_last_to_arrive { :for_commit } else { :for_parties }
}

fn Hub.commit_for_coordinator(edit self) -> Int {
  var count = 0
  while @commit_next_without_stopped() is some(fired) {
    if @deliver(Frozen.of(fired), caller: none) is some(summons) { @relay.summon(summons) }
    count += 1
  }

  count
}

fn Relay.summon(edit self, summons: Summons) {
  Summons { herald, napping } = summons
  if @parties_coming > 0 { @heralds_to_wake.push(herald) } else { herald.wake_all() }
  @parties_coming += napping
}

// For a party that's fetching its answer, and will wake these once it has left the lock.
inline fn Relay.hand_over(edit self, edit to_wake: List<tasks.Notify>) {
  to_wake.extend(@heralds_to_wake)
  @heralds_to_wake.clear()
}

// For a party that has fetched its answer after a nap. If nobody woke it, then one of those that
// were counted may never come.
fn Relay.note_fetch(edit self, nap_end: tasks.WaitEnd) {
  if @parties_coming == 0 { return }
  @parties_coming = if nap_end is :woke { @parties_coming - 1 } else { 0 }
}

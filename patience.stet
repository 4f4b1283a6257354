// Offers and waits at the patient pace. There's no coordinator, so the parties keep the time.
//
// An interaction is enabled by an offer, and lasts no longer than that offer does. So its patience
// runs out when that party has waited for the patience. That party's thread may be kept busy, so
// the others watch for that time too. They share a clock, since they may hear of the offer late.
//
// A party is *due* at the next such time, and at least once in every patience, to look for stopped
// controllers. A party that has nothing enabled is never due, and sleeps until it has.

part of hub

fn Hub.offer_patiently(edit self, party: Party, steps: [Step], take readings: T, patience: Duration)
    fails Refusal {
  var enabled = @engine.offer_and_list(party, steps, readings)
  @drop_stopped_on_offer(party, edit enabled)
  @note_arrival(party, enabled)
  @fire_what_is_free(caller: party)

  edit own = @holds.parties[Int(party)]
  own.due = none
  if own.stakes.is_empty() or not @engine.has_offer(party) or patience >= forever { return }
  now = Clock.monotonic()
  own.patience_ends = now + patience
  @holds.set_due(party, now + patience)
  for interaction in enabled {
    if @is_enabled(interaction) { @rouse_idle_parties(interaction, now + patience) }
  }

  _ = @keep_time(party, now, patience)
}

// The others are due by then already.
fn Hub.rouse_idle_parties(edit self, interaction: u32, due: MonotonicTime) {
  for party in @engine.parties_where(interaction, each => @holds.parties[Int(each)].due is none) {
    @holds.parties[Int(party)].due = due
    if @mailboxes[Int(party)].sleep is :asleep { @mailboxes[Int(party)].wake.wake_all() }
  }
}

// Waits as `meet` does, and sees to the party's interactions when the patience is up.
fn wait_patiently<T: Owned>(
  hub: port Hub<T>,
  party: Party,
  wait: Wait,
  patience: Duration,
  timeout: Duration,
  last_chance: Bool,
) -> Frozen<Commit<T>> fails Missed {
  timeout_at = Clock.monotonic() + max(timeout, 0s)
  var why = Missed.closed
  early = tasks.limit_waits(timeout, () => {
    (end, spun) = tasks.limit_waits(patience, () => wait.take_nap(timeout))
    if hub.end_nap(party, end, spun) is some(answer) { return some(pass_on(hub, party, answer)) }
    if not wait_on(hub, party, wait.wake, patience) { why = interruption() }
    none
  })

  if early is some(commit) { return commit }

  // A commit wins over a timeout that arrives with it.
  is_own_timeout = why is :timed_out and not tasks.is_canceled()
  if is_own_timeout { _ = hub.keep_time(party, timeout_at, patience) }
  if is_own_timeout and last_chance {
    return pass_on(hub, party, hub.take_last_chance(party) else fail why)
  }

  pass_on(hub, party, hub.leave(party) else fail why)
}

// Goes on after the nap. Returns false if it's interrupted before it's answered.
fn wait_on<T: Owned>(
  hub: port Hub<T>,
  party: Party,
  wake: tasks.Notify,
  patience: Duration,
) -> Bool {
  while not tasks.is_canceled() {
    _ = wake.wait(hub.keep_time(party, Clock.monotonic(), patience) else return true)
  }

  hub.is_answered(party)
}

// Sees to a party's interactions if that was due by `time`. Returns how long it can then sleep, or
// none if it's answered.
internal fn Hub.keep_time(
  edit self,
  party: Party,
  time: MonotonicTime,
  patience: Duration,
) -> Duration? uses tasks {
  if @is_answered(party) { return none }
  if @holds.parties[Int(party)].due is some(due) and due <= time {
    overdue = @drop_stopped_when_due(party, time)
    @lose_patience(overdue)
    @fire_what_is_free(caller: party)
    if @is_answered(party) { return none }
    @holds.set_due(party, time + patience)
  }

  @holds.parties[Int(party)].due.map(due => due - time) else forever
}

// A party is next due when one of its interactions runs out of patience, or else at `latest`.
fn Holds.set_due(edit self, party: Party, latest: MonotonicTime) {
  var due = latest
  for interaction, _ in @parties[Int(party)].stakes {
    offerer = @interactions[interaction].timed_from else continue
    due = min(due, @parties[Int(offerer)].patience_ends)
  }

  @parties[Int(party)].due = if @parties[Int(party)].stakes.is_empty() { none } else { due }
}

// Returns the interactions whose patience is up. Those that one offer enabled go together, even if
// this party is in only some of them.
fn Holds.overdue(self, party: Party, time: MonotonicTime) -> List<u32> {
  var offerers = Set<Party>(), found = List<u32>()
  for interaction, _ in @parties[Int(party)].stakes {
    offerer = @interactions[interaction].timed_from else continue
    if @parties[Int(offerer)].patience_ends > time or not offerers.add(offerer) { continue }
    for each, _ in @parties[Int(offerer)].stakes {
      if @interactions[each].timed_from == offerer { found.push(each) }
    }
  }

  found
}

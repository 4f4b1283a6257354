// Offers, commits and waits at the patient pace. holds.stet decides what fires, and this keeps the
// time, which the parties have to do for themselves.
//
// An interaction is enabled by an offer, and lasts no longer than that offer does. So its patience
// runs out when that party has waited for the patience. That party's thread may be kept busy, so
// the others watch for that time too. They share a clock, since they may hear of the offer late.
//
// A party is *due* at the next such time, and at least once in every patience, to look for stopped
// controllers. A party that has nothing enabled is never due, and sleeps until it has.

part of hub

fn Hub.offer_patiently(edit self, party: Party, steps: [Step], take readings: T, patience: Duration)
    fails Refusal {
  var enabled = @engine.offer_and_list(party, steps, readings)
  @drop_stopped_on_offer(party, edit enabled)
  @note_arrival(party, enabled)
  @fire_what_is_free(caller: party)

  edit own = @holds.parties[Int(party)]
  own.due = none
  if own.stakes.is_empty() or not @engine.has_offer(party) or patience >= forever { return }
  now = Clock.monotonic()
  own.patience_ends = now + patience
  @holds.set_due(party, now + patience)
  for interaction in enabled {
    if @is_enabled(interaction) { @rouse_idle_parties(interaction, now + patience) }
  }

  @keep_time(party, now, patience)  // What it listens to may be overdue already.
}

// Makes those who would take part in a new interaction due when its patience runs out, if they had
// nothing to time, and wakes them so that they don't sleep past that. The rest are due by then
// already.
fn Hub.rouse_idle_parties(edit self, interaction: u32, due: MonotonicTime) {
  for party in @engine.parties_where(interaction, each => @holds.parties[Int(each)].due is none) {
    @holds.parties[Int(party)].due = due
    if @mailboxes[Int(party)].sleep is :asleep { @mailboxes[Int(party)].wake.wake_all() }
  }
}

fn Hub.commit_despite_holds(edit self) -> Int {
  var count = 0
  while @commit_next_without_stopped() is some(fired) {
    @deliver_patiently(Frozen.of(fired), caller: none)
    count += 1
  }

  @fire_what_is_free(caller: none)  // Nothing is, but the next offer shouldn't pay to find out.
  count
}

fn Hub.deliver_patiently(edit self, commit: Frozen<Commit<T>>, caller: Party?) {
  for participant in commit.participants { @note_departure(participant.party) }
  if @deliver(commit, caller) is some(summons) { summons.herald.wake_all() }
}

// Waits as at the other paces, but wakes whenever the party is due.
fn wait_patiently<T: Owned>(
  hub: port Hub<T>,
  party: Party,
  wait: Wait,
  patience: Duration,
  timeout: Duration,
  last_chance: Bool,
) -> Frozen<Commit<T>> fails Missed {
  timeout_at = Clock.monotonic() + max(timeout, 0s)
  waking = nap_and_sleep(
    hub,
    party,
    timeout,
    nap: () => tasks.limit_waits(patience, () => wait.take_nap(timeout)),
    sleep: _ => sleep_keeping_time(hub, party, wait.wake, patience),
  )

  // The call's own deadline is over by now, so a task that's still canceled has another.
  is_own_timeout = waking is :interrupted(:timed_out) and not tasks.is_canceled()
  if is_own_timeout {
    hub.keep_time(party, timeout_at, patience)  // A patience that ends with it runs out first.
    if last_chance {
      return pass_on(hub, party, hub.take_last_chance(party) else fail Missed.timed_out)
    }
  }

  finish_wait(hub, party, waking)
}

// Returns false if it's interrupted before it's answered.
fn sleep_keeping_time<T: Owned>(
  hub: port Hub<T>,
  party: Party,
  wake: tasks.Notify,
  patience: Duration,
) -> Bool {
  while not tasks.is_canceled() {
    _ = wake.wait(hub.prepare_to_sleep(party, Clock.monotonic(), patience) else return true)
  }

  hub.is_answered(party)
}

// Keeps time, and returns how long the party can then sleep, or none if it's answered.
internal fn Hub.prepare_to_sleep(
  edit self,
  party: Party,
  now: MonotonicTime,
  patience: Duration,
) -> Duration? uses tasks {
  @keep_time(party, now, patience)
  if @is_answered(party) { return none }
  @holds.parties[Int(party)].due.map(due => due - now) else forever
}

// Sees to a waiting party's interactions, if it was due by `time`.
internal fn Hub.keep_time(edit self, party: Party, time: MonotonicTime, patience: Duration)
    uses tasks {
  if @is_answered(party) or not @holds.is_due(party, time) { return }
  overdue = @drop_stopped_when_due(party, time)
  @lose_patience(overdue)
  @fire_what_is_free(caller: party)
  if not @is_answered(party) { @holds.set_due(party, time + patience) }
}

fn Holds.is_due(self, party: Party, time: MonotonicTime) -> Bool {
  @parties[Int(party)].due is some(due) and due <= time
}

// A party is next due when one of its interactions runs out of patience, or else at `latest`.
fn Holds.set_due(edit self, party: Party, latest: MonotonicTime) {
  var due = latest
  for interaction, _ in @parties[Int(party)].stakes {
    offerer = @interactions[interaction].timed_from else continue
    due = min(due, @parties[Int(offerer)].patience_ends)
  }

  @parties[Int(party)].due = if @parties[Int(party)].stakes.is_empty() { none } else { due }
}

// Returns the interactions whose patience is up. Those that one offer enabled go together, even if
// this party is in only some of them.
fn Holds.overdue(self, party: Party, time: MonotonicTime) -> List<u32> {
  var offerers = Set<Party>(), found = List<u32>()
  for interaction, _ in @parties[Int(party)].stakes {
    offerer = @interactions[interaction].timed_from else continue
    if @parties[Int(offerer)].patience_ends > time or not offerers.add(offerer) { continue }
    for each, _ in @parties[Int(offerer)].stakes {
      if @interactions[each].timed_from == offerer { found.push(each) }
    }
  }

  found
}

// Offers and waits at the patient pace. There's no coordinator, so the parties keep the time.
//
// An interaction is enabled by an offer, and lasts no longer than that offer does. So its patience
// runs out when that party has waited for the patience. Each party counts the time from its own
// offer by adding up its timers, since a clock would need another grant from every user of a hub.
//
// But that party's thread may be kept busy, so the others time the interaction too, from when they
// hear of it. And any party may be stopped, so each one sees to its enabled interactions when it
// offers, and then at least once in every patience. A party that has none sleeps until one is
// enabled.

part of hub

fn Hub.offer_patiently(edit self, party: Party, steps: [Step], take readings: T, patience: Duration)
    fails Refusal {
  var enabled = @engine.offer_and_list(party, steps, readings)
  @drop_stopped_ahead_of(party)
  @drop_stopped_in(edit enabled)
  @note_arrival(party, enabled)
  for _, edit stake in @holds.parties[Int(party)].stakes { stake.due = patience }
  @fire_what_is_free(caller: party)

  for interaction in enabled {
    if not @is_enabled(interaction) { continue }
    asleep = @engine.parties_where(interaction, other => {
      other != party and @mailboxes[Int(other)].sleep is :asleep
    })

    for other in asleep { @mailboxes[Int(other)].wake.wake_all() }
  }
}

// What a stopped controller left enabled could stand in the way of a party that listens to it.
fn Hub.drop_stopped_ahead_of(edit self, party: Party) {
  var stale = @holds.parties[Int(party)].stakes.keys()
  stale.retain(interaction => {
    required = @holds.interactions[interaction].cast.required
    required.any(seat => @mailboxes[Int(seat.party)].is_abandoned())
  })

  @drop_stopped_in(edit stale)
}

// Keeps only those that are still enabled afterward.
fn Hub.drop_stopped_in(edit self, edit interactions: List<u32>) {
  for interaction in interactions {
    if @is_enabled(interaction) { _ = @drop_stopped(interaction) }
  }

  interactions.retain(interaction => @is_enabled(interaction))
}

// Waits as `meet` does, and sees to the party's interactions when the patience is up.
fn wait_patiently<T: Owned>(
  hub: port Hub<T>,
  party: Party,
  wait: Wait,
  patience: Duration,
  timeout: Duration,
  last_chance: Bool,
) -> Frozen<Commit<T>> fails Missed {
  var why = Missed.closed
  early = tasks.limit_waits(timeout, () => {
    commit = tasks.limit_waits(patience, () => {
      (end, spun) = wait.take_nap(timeout)
      if hub.end_nap(party, end, spun) is some(answer) { return some(pass_on(hub, party, answer)) }
      _ = wait.wake.wait_until(forever, () => hub.take_news(party, patience, patience))
      none
    })

    if commit is none and not wait_on(hub, party, wait.wake, patience) { why = interruption() }
    commit
  })

  if early is some(commit) { return commit }

  // A commit wins over a timeout that arrives with it.
  is_own_timeout = why is :timed_out and not tasks.is_canceled()
  if is_own_timeout and timeout >= patience { _ = hub.keep_time(party, patience, patience) }
  if is_own_timeout and last_chance {
    return pass_on(hub, party, hub.take_last_chance(party) else fail why)
  }

  pass_on(hub, party, hub.leave(party) else fail why)
}

// Goes on after the first patience. Returns false if it's interrupted before it's answered.
fn wait_on<T: Owned>(
  hub: port Hub<T>,
  party: Party,
  wake: tasks.Notify,
  patience: Duration,
) -> Bool {
  var time = patience
  while not tasks.is_canceled() {
    match hub.keep_time(party, time, patience) {
      :answered => return true
      :idle => _ = wake.wait(forever)
      :due_at(due) => {
        is_answered = tasks.limit_waits(due - time, () => {
          wake.wait_until(forever, () => hub.take_news(party, due, patience))
        })

        if is_answered { return true }
        time = due
      }
    }
  }

  hub.is_answered(party)
}

internal type Duty = answered | idle | due_at(Duration)

// Sees to the interactions of a party that has waited for at least `time`, and says when it next
// has to.
internal fn Hub.keep_time(edit self, party: Party, time: Duration, patience: Duration) -> Duty
    uses tasks {
  if @is_answered(party) { return :answered }
  var own = @holds.parties[Int(party)].stakes.keys()
  @drop_stopped_in(edit own)
  var overdue = @holds.overdue(party, time)
  @drop_stopped_in(edit overdue)
  @lose_patience(overdue)
  @fire_what_is_free(caller: none)
  if @is_answered(party) { return :answered }
  if @holds.parties[Int(party)].stakes.is_empty() { return :idle }
  var next = time + patience
  for _, edit stake in @holds.parties[Int(party)].stakes {
    due = if stake.due is some(later) and later > time { later } else { time + patience }
    stake.due = due
    next = min(next, due)
  }

  :due_at(next)
}

// Returns the interactions whose patience is up. Those that one offer enabled go together, even if
// this party is in only some of them.
fn Holds.overdue(self, party: Party, time: Duration) -> List<u32> {
  var offerers = Set<Party>(), found = List<u32>()
  for interaction, stake in @parties[Int(party)].stakes {
    offerer = @interactions[interaction].timed_from else continue
    if not (stake.due is some(due) and due <= time and offerers.add(offerer)) { continue }
    for each, _ in @parties[Int(offerer)].stakes {
      if @interactions[each].timed_from == offerer { found.push(each) }
    }
  }

  found
}

// Starts to time what other parties have enabled, and returns whether this one is answered. The
// caller's deadline is when its count will reach `time`.
internal fn Hub.take_news(edit self, party: Party, time: Duration, patience: Duration) -> Bool
    uses tasks {
  // This is read under the lock, so that it's after those offers. What's left of a deadline may be
  // rounded up to a whole millisecond.
  now = time - tasks.deadline_left() + 1ms
  for _, edit stake in @holds.parties[Int(party)].stakes {
    stake.due = stake.due else (now + patience)
  }

  @is_answered(party)
}

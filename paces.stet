// The only code that asks which pace a hub has. `at_once` is all here, `on_commit` goes on in
// coordinator.stet, and `patient` goes on in patience.stet.

part of hub

fn Pace.in_effect(self) -> Pace {
  if self is :patient(patience) and patience <= 0s { :at_once } else { self }
}

fn Pace.holds_for<T: Owned>(self, engine: Engine<T>) -> Holds {
  if @in_effect() is :patient(_) { Holds.of(engine) } else { Holds {} }
}

// Returns what the party has to wait for, if its offer isn't used straight away.
inline fn Hub.offer_at_pace(edit self, party: Party, steps: [Step], take readings: T) -> WaitKind
    fails Refusal {
  match @pace {
    :at_once => @offer_at_once(party, steps, readings)
    :on_commit => return @offer_for_coordinator(party, steps, readings)
    :patient(patience) => @offer_patiently(party, steps, readings, patience)
  }

  :for_parties
}

// Nothing was enabled before this offer, so its party is in whatever fires.
fn Hub.offer_at_once(edit self, party: Party, steps: [Step], take readings: T) fails Refusal {
  @engine.offer(party, steps, readings)
  while @commit_next_without_stopped() is some(fired) {
    _ = @deliver(Frozen.of(fired), caller: party)
  }
}

inline fn wait_at_pace<T: Owned>(
  hub: port Hub<T>,
  party: Party,
  wait: Wait,
  timeout: Duration,
  last_chance: Bool,
) -> Frozen<Commit<T>> fails Missed {
  match wait.pace {
    :at_once | :on_commit => wait_plainly(hub, party, wait, timeout)
    :patient(patience) => wait_patiently(hub, party, wait, patience, timeout, last_chance)
  }
}

// Returns how many interactions fired.
fn Hub.commit_at_pace(edit self) -> Int {
  match @pace {
    :at_once => 0  // No offer leaves anything enabled.
    :on_commit => @commit_for_coordinator()
    :patient(_) => @commit_despite_holds()
  }
}

// Returns whether the party had an offer. It fires nothing.
fn Hub.withdraw(edit self, party: Party) -> Bool {
  if @engine.withdraw(party) is none { return false }
  if @pace is :patient(_) { @note_departure(party) }
  true
}

// Withdraws the party's offer if it has one, and fires whatever that frees.
fn Hub.give_up_offer(edit self, party: Party) {
  if @withdraw(party) and @pace is :patient(_) { @fire_what_is_free(caller: none) }
}

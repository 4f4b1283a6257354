// Drops the offers of controllers that have been *stopped*.
//
// A panic or a limit can stop a unit of work in the middle of its wait. It then never leaves, and
// nothing tells the hub, which has to look. The offer that it left could do three kinds of harm.
//
// It could be used, though nobody would take its step. So the hub looks at an interaction just
// before it fires, in `commit_next_without_stopped` or `drop_stopped_before_firing`. Outside the
// patient pace that's enough for the others, since whatever is enabled comes up to fire.
//
// At the patient pace it could keep an interaction enabled that's held, and so stand in the way of
// others. Whoever that blocks has a party that would take part in it, so each party looks after its
// own interactions:
// - `drop_stopped_on_offer` covers a party whose calls are too short for it ever to be due.
// - `drop_stopped_when_due` covers one that waits, at least once in every patience unless that's
//   forever.
// - `drop_stopped_for_last_chance` covers one that can't wait until it's due.
//
// And it could keep its own party busy for good. So that party's next call looks, in `catch_up`.
//
// Until the offer is dropped, `Hub.has_offer` ignores it, so the party already counts as away.

part of hub

// Whether the party's controller was stopped inside `meet`. Any commit stays in the mailbox.
fn Mailbox.is_stopped(self) -> Bool { @waiter is some(unit) and unit.has_ended() }

fn Hub.is_stopped(self, party: Party) -> Bool { @mailboxes[Int(party)].is_stopped() }

// Fires the best enabled interaction that has no stopped controller in it.
fn Hub.commit_next_without_stopped(edit self) -> Commit<T>? {
  loop {
    stopped = @engine.contenders_where(party => @mailboxes[Int(party)].is_stopped())
    if stopped.is_empty() { return @engine.commit_next() }
    @withdraw_all(stopped)
  }
}

// Returns whether it dropped any offer, in which case the interaction may no longer be free.
fn Hub.drop_stopped_before_firing(edit self, interaction: u32) -> Bool {
  stopped = @stopped_parties_of(interaction)
  @withdraw_all(stopped)
  not stopped.is_empty()
}

// Looks at the required parties of what the party listens to, and then at everyone in what its
// offer has just enabled. `enabled` is left with those that still are.
fn Hub.drop_stopped_on_offer(edit self, party: Party, edit enabled: List<u32>) {
  var listened_to = @holds.parties[Int(party)].stakes.keys()
  listened_to.retain(interaction => {
    @holds.interactions[interaction].cast.required.any(seat => @is_stopped(seat.party))
  })

  @sweep(listened_to)
  @sweep(enabled)
  enabled.retain(interaction => @is_enabled(interaction))
}

// Looks at the party's own interactions, and then at any that run out of patience with them, so
// that those make nobody late for nothing. Returns the overdue ones that are still enabled.
fn Hub.drop_stopped_when_due(edit self, party: Party, time: MonotonicTime) -> List<u32> {
  @sweep(@holds.parties[Int(party)].stakes.keys())
  var overdue = @holds.overdue(party, time)
  @sweep(overdue)
  overdue.retain(interaction => @is_enabled(interaction))
  overdue
}

// Looks at the interactions that require the party, and at all that might conflict with them.
fn Hub.drop_stopped_for_last_chance(edit self, party: Party) {
  var partners = Set<Party>(), nearby = Set<u32>()
  for interaction in @holds.enabled_requiring(party) {
    partners.extend(@engine.parties_where(interaction, _ => true))
  }

  for partner in partners { nearby.extend(@holds.parties[Int(partner)].stakes.keys()) }
  @sweep(nearby.keys())
}

// Ends the wait of a controller that was stopped, and fails with its commit if the offer was used.
internal fn Hub.catch_up(edit self, party: Party) fails EarlierCommit<T> uses tasks {
  if Int(party) >= @mailboxes.size or not @is_stopped(party) { return }
  @give_up_offer(party)
  edit mailbox = @mailboxes[Int(party)]
  mailbox.waiter = none
  if mailbox.commit.take() is some(commit) { fail EarlierCommit { commit } }
}

// Withdraws the stopped controllers' offers from each of these that's still enabled in its turn.
inline fn Hub.sweep(edit self, interactions: [u32]) {
  for interaction in interactions {
    if @is_enabled(interaction) { @withdraw_all(@stopped_parties_of(interaction)) }
  }
}

inline fn Hub.stopped_parties_of(self, interaction: u32) -> List<Party> {
  @engine.parties_where(interaction, party => @is_stopped(party))
}

// Their mailboxes are left alone, since one may have been stopped just after an earlier commit.
inline fn Hub.withdraw_all(edit self, stopped: [Party]) {
  for party in stopped { _ = @withdraw(party) }
}

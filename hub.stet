// Lets threads or tasks meet at one engine. Each offers its steps and sleeps until it takes part in
// an interaction.
//
//     locked port District = hub.Hub<Reading>     // `shared` is enough for the tasks of one thread
//
//     with District = hub.new(engine) {
//       cores.each(4, n => { commit = hub.meet(District, parties[n], steps[n], reading(n), 1s) … })
//     }
//
// Waking a thread is a system call, and the thread often takes its waker's CPU. If that happened
// under the lock, every other thread would wait too. So one participant of a commit, its *herald*,
// wakes the others once it has left the lock. A herald may crash or be kept busy, so a waiter only
// relies on one during a short *nap*. Then it looks for itself, and asks to be woken directly.
//
// This file is the same at every pace, and paces.stet leads to what differs.

pub module

part coordinator, holds, last_chance, paces, patience, rivals, stopped, waiting

import tasks
import ./ready_queue { Rank }
import ./rendezvous { Cast, Commit, Engine, Interaction, Party, Refusal, Seat, Step }
import ./spinning { Budget }

// When interactions fire.
// - `at_once`: on the offer that enables them. Priority decides among those that one offer enables.
// - `on_commit`: when some thread calls `commit`, as at each tick of a simulation. Priority and age
//   decide among all that were enabled since, and listeners have until then to arrive.
// - `patient`: as soon as the parties that could change the outcome have had their chance, or else
//   once they've been enabled for this long, the *patience*. With none, or less, it's `at_once`.
pub type Pace = at_once | on_commit | patient(Duration)

// Why `meet` returned without an interaction. In each case its offer is gone, and was never used.
// `party_is_busy` means that another call of `meet` for the same party hasn't returned yet.
pub type Missed = timed_out | canceled | closed | party_is_busy

Missed is Shown {
  fn text(self) -> Text {
    match self {
      :timed_out => "no interaction took the offer in time"
      :canceled => "the wait for an interaction was canceled"
      :closed => "the hub is closed"
      :party_is_busy => "the party is already waiting for an interaction"
    }
  }
}

// A commit that used the party's last offer, whose controller was stopped before `meet` returned.
// The others have taken their steps, so whoever gets this is bound to take the party's. That step
// may not be among those that it meant to offer now.
pub data EarlierCommit<T: Owned> { commit: Frozen<Commit<T>> }

EarlierCommit<T: Owned> is Shown {
  fn text(self) -> Text {
    "the party took part in an interaction before it was stopped"
  }
}

pub port type Hub<T: Owned> {
  engine: Engine<T>,
  pace: Pace,
  nap: Duration,
  mailboxes: List<Mailbox<T>>,  // By party.
  holds: Holds,                 // Empty unless the pace is patient.
  relay: Relay = Relay {},      // Idle unless the pace is `on_commit`.
  is_closed: Bool = false,
}

// Each party has its own `wake`, so that a commit wakes only its participants.
type Mailbox<T: Owned> {
  wake: tasks.Notify,
  waiter: tasks.UnitId? = none,  // The unit of work that's inside `meet`.
  sleep: Sleep = :napping,
  commit: Frozen<Commit<T>>? = none,
  is_herald: Bool = false,  // Of that commit.
  wait_kind: WaitKind = :for_parties,
  budgets: [Budget; 2] = [Budget.new(); 2],  // By kind of wait.
}

type Sleep = napping | asleep

// By default, this is the longest that a herald can hold the others up. It's more than a
// scheduler's tick, since a timer that's due before the next one costs more to set.
const longest_nap = 10ms

// The party that fetches an answer has to wake those in `to_wake`.
internal type Answer<T: Owned> { commit: Frozen<Commit<T>>, to_wake: List<tasks.Notify> }

// More wakes than this might outlast a `Grace`. The commit then stays in its mailbox until they've
// been made, which costs one more turn at the lock.
const most_quick_wakes = 32

fn pass_on<T: Owned>(hub: port Hub<T>, party: Party, take answer: Answer<T>) -> Frozen<Commit<T>> {
  for wake in answer.to_wake { wake.wake_all() }
  if answer.to_wake.size > most_quick_wakes { hub.empty_mailbox(party) }
  take answer.commit
}

// A limit could stop a caller after it has fetched its commit and before `meet` returns it. But a
// unit of work that may own a value with a cleanup runs on until it next waits or edits the hub,
// for up to about 1 ms and 32 KB (`stet doc 7.7`). So `meet` builds one. It mustn't hold it to the
// end, since the unit can be stopped as the cleanup runs.
unique type Grace {} cleanup do_nothing()

fn do_nothing() {}

// What an offer led to: an interaction at once, or a wait.
internal type Posted<T: Owned> = committed(Answer<T>) | waiting(Wait)

// Takes over an engine whose parties and interactions have all been declared. It mustn't have any
// offers, since no thread would be waiting to take their steps. `nap` is the longest that a
// participant which crashes or is kept busy can delay the others' news of a commit.
pub fn new<T: Owned>(
  take engine: Engine<T>,
  pace: Pace = :at_once,
  nap: Duration = longest_nap,
) -> Hub<T> uses tasks {
  require not engine.has_any_offer()

  mailboxes = List.filled_by(engine.party_count(), _ => Mailbox<T> { wake: tasks.Notify.new() })
  holds = pace.holds_for(engine)
  Hub { engine, pace: pace.in_effect(), nap, mailboxes, holds }
}

// Offers to take any one of `steps`, and waits until an interaction uses the offer. All of its
// participants get the same commit, and each is then bound to take its step. The timeout runs from
// when the offer is made.
//
// At the patient pace, a call with a `last_chance` would rather act than time out. When its own
// timeout comes, the best enabled interaction that requires its party fires, though it's held.
//
// Giving up and committing exclude each other. So if the interaction fires just as the timeout, a
// cancel or `close` arrives, this still returns the commit. If the caller is stopped before it can,
// the party's next call makes no offer, and fails with an `EarlierCommit` whatever else is wrong.
pub fn meet<T: Owned>(
  hub: port Hub<T>,
  party: Party,
  steps: [Step],
  take readings: T,
  timeout: Duration = forever,
  last_chance: Bool = false,
) -> Frozen<Commit<T>> fails Refusal | Missed | EarlierCommit<T> uses tasks, Clock {
  Grace {}.cancel_cleanup()
  if not tasks.may_wait() {
    hub.catch_up(party)
    fail interruption()
  }

  match hub.post(party, steps, readings) {
    :committed(answer) => pass_on(hub, party, answer)
    :waiting(wait) => wait_at_pace(hub, party, wait, timeout, last_chance)
  }
}

// Fires interactions until none is enabled, wakes their participants, and returns how many fired.
// That includes those that are held.
pub fn Hub.commit(edit self) -> Int uses tasks { @commit_at_pace() }

// Withdraws every offer. The calls of `meet` that are waiting, and all later ones, fail as
// `closed`.
pub fn Hub.close(edit self) uses tasks {
  @is_closed = true
  for party in 0..@mailboxes.size {
    if @withdraw(Party(u32(party))) { @mailboxes[party].wake.wake_all() }
  }
}

// Whether a party is waiting with an offer, which a coordinator may ask before it commits.
pub fn Hub.has_offer(self, party: Party) -> Bool uses tasks {
  @engine.has_offer(party) and not @is_stopped(party)
}

internal fn Hub.post(edit self, party: Party, steps: [Step], take readings: T) -> Posted<T>
    fails Refusal | Missed | EarlierCommit<T> uses tasks, Clock {
  @catch_up(party)
  if @is_closed { fail Missed.closed }
  if @mailboxes.get(Int(party))?.waiter is not none { fail Missed.party_is_busy }

  wait_kind = @offer_at_pace(party, steps, readings)
  if @fetch(party) is some(answer) { return :committed(answer) }
  edit mailbox = @mailboxes[Int(party)]
  mailbox.waiter = tasks.current_unit()
  mailbox.sleep = :napping
  mailbox.wait_kind = wait_kind
  spins = mailbox.budgets[Int(wait_kind)].grant(wait_kind.spins)
  :waiting(Wait { wake: mailbox.wake, spins, nap: @nap, pace: @pace })
}

// Takes a party's commit, if it has one, which ends its wait. A herald's list is made here, so that
// the same thread frees it. Memory that crosses threads piles up in their caches.
fn Hub.fetch(edit self, party: Party) -> Answer<T>? {
  edit mailbox = @mailboxes[Int(party)]
  commit = try mailbox.commit.take()
  mailbox.waiter = none
  var to_wake = List<tasks.Notify>()
  if mailbox.is_herald {
    for participant in commit.participants {
      other = @mailboxes[Int(participant.party)]
      if other.commit is not none and other.sleep is :napping { to_wake.push(other.wake) }
    }
  }

  @relay.hand_over(edit to_wake)
  if to_wake.size > most_quick_wakes {
    @mailboxes[Int(party)].commit = commit
    @mailboxes[Int(party)].waiter = tasks.current_unit()
  }

  Answer { commit, to_wake }
}

// Ends the wait of a party that had many to wake, and already has its answer.
internal fn Hub.empty_mailbox(edit self, party: Party) {
  @mailboxes[Int(party)].commit = none
  @mailboxes[Int(party)].waiter = none
}

// A commit's herald, which has to be woken, and how many participants are napping, with itself.
type Summons { herald: tasks.Notify, napping: Size }

// Wakes the participants that are asleep, and has the herald wake those that are napping. The
// caller is the participant whose own call this is, if there's one. It's awake, so it's the herald.
// Returns none unless the herald is napping.
fn Hub.deliver(edit self, commit: Frozen<Commit<T>>, caller: Party?) -> Summons? {
  herald = caller else @choose_herald(commit)
  var napping: Size = 0
  for participant in commit.participants {
    edit mailbox = @mailboxes[Int(participant.party)]
    mailbox.commit = commit
    mailbox.is_herald = participant.party == herald
    if caller == participant.party { continue }
    if mailbox.sleep is :asleep { mailbox.wake.wake_all() } else { napping += 1 }
  }

  Mailbox { wake, sleep, .. } = @mailboxes[Int(herald)]
  if caller is not none or sleep is :asleep { return none }
  Summons { herald: wake, napping }
}

// The last to arrive is the likeliest to be awake.
fn Hub.choose_herald(self, commit: Commit<T>) -> Party {
  last =
    commit.participants.find_where(each => @mailboxes[Int(each.party)].wait_kind is :for_commit)
  commit.participants[last else 0].party
}

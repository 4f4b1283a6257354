// A multiway rendezvous engine. Parties offer the steps that they can take, and an interaction
// is enabled when all of its required steps are on offer and its condition holds. The engine never
// waits and uses no port.
//
// Matching works like a SAT solver's watched literals. An interaction that lacks a step *watches*
// one step that it lacks, and isn't looked at until that one is offered. One that lacks none is
// *complete*, and is listed with each of its parties, so that it's found when an offer changes.

pub module

import ./ready_queue { ReadyQueue }

// Each kind of id counts up from 0 in the order of declaration, so `Int(id)` can index your own
// tables. Nothing ties an id to one engine, so use it only with the one that it came from.
pub type Party = distinct u32
pub type Step = distinct u32
pub type Interaction = distinct u32

// Why a declaration or an offer was refused. A refused call changes nothing.
pub type Refusal =
  | unknown_party(Party)
  | unknown_step(Step)
  | step_of_another_party(Step)
  | no_required_party
  | party_named_twice(Party)
  | out_of_ids

Refusal is Shown {
  fn text(self) -> Text {
    match self {
      :unknown_party(party) => "party {Int(party)} wasn't declared"
      :unknown_step(step) => "step {Int(step)} wasn't declared"
      :step_of_another_party(step) => "step {Int(step)} belongs to another party"
      :no_required_party => "an interaction needs at least one required party"
      :party_named_twice(party) => "the interaction has two steps of party {Int(party)}"
      :out_of_ids => "the engine has run out of 32-bit ids"
    }
  }
}

// One party's share in a commit: the step that it takes, and the readings that it offered.
pub data Participant<T: Owned> { party: Party, step: Step, readings: T }

// An interaction that fired. Its participants are the required parties and then the listeners that
// joined, each in the order of their declaration for it.
pub data Commit<T: Owned> { interaction: Interaction, participants: List<Participant<T>> }

// Returns none if the party took no part.
pub fn Commit.participant(self, party: Party) -> read Participant<T>? {
  @participants.first_where(participant => participant.party == party)
}

// What a condition sees: the required parties' readings, in the order of their declaration for the
// interaction. It borrows them from the offers, so testing a condition copies nothing.
pub type Readings<T: Owned> { parties: [PartyState<T>], seats: [Seat] }

pub fn Readings.count(self) -> Size { @seats.size }

pub fn Readings.at(self, position: Int) -> read T {
  require 0 <= position < @count()

  @parties[Int(@seats[position].party)].readings else panic("a required party has an offer")
}

pub fn Readings.all(self, holds: fn(T) -> Bool) -> Bool {
  for position in 0..@count() {
    if not holds(@at(position)) { return false }
  }

  true
}

// A named function, or a call of one with `_` for the readings, as in `is_hotter_than(_, 60)`.
pub type Condition<T: Owned> = fn(Readings<T>) -> Bool

// T is the type of the readings that come with an offer.
pub type Engine<T: Owned> {
  parties: List<PartyState<T>> = [],
  steps: List<StepState> = [],
  is_offered: List<Bool> = [],  // By step. It's apart from `steps` because matching scans it.
  interactions: List<InteractionState> = [],
  conditions: List<Condition<T>?> = [],  // By interaction.
  seats: List<Seat> = [],
  ready: ReadyQueue = ReadyQueue.new(),
  clock: Int = 0,  // Ticks at each offer, commit and new interaction.
}

// Three kinds of list are linked through the steps and seats, so that an offer has no lists of its
// own to allocate or to miss in the cache. No step or seat has this number, which ends each list.
const end_of_list: u32 = 0xffff_ffff

type PartyState<T: Owned> {
  readings: T? = none,                // This is none unless the party has an offer.
  first_offered: u32 = end_of_list,   // The steps in that offer.
  first_complete: u32 = end_of_list,  // The party's seats in the interactions that are complete.
}

// A step has watching seats only while it isn't offered.
type StepState { party: Party, next_offered: u32 = end_of_list, first_watcher: u32 = end_of_list }

// An interaction's required seats are `first_seat..end_required`, and its listeners' seats go on to
// `end_seat`. Matching ignores the listeners, which are only looked at when it fires.
type InteractionState { first_seat: u32, end_required: u32, end_seat: u32 }
  where first_seat < end_required <= end_seat

// One party's place in one interaction. While the interaction is complete, each required seat is
// in its party's doubly linked list. Otherwise just one is in a list, among its step's watchers.
type Seat {
  step: Step,
  party: Party,
  interaction: u32,
  next: u32 = end_of_list,
  previous: u32 = end_of_list,
}

pub fn Engine.new() -> Engine<T> { Engine {} }

pub fn Engine.add_party(edit self) -> Party fails Refusal {
  party = u32.of(@parties.size) else fail :out_of_ids
  @parties.push(PartyState {})
  Party(party)
}

// Declares something that a party can do, such as opening a damper.
pub fn Engine.add_step(edit self, party: Party) -> Step fails Refusal {
  if Int(party) >= @parties.size { fail :unknown_party(party) }
  if @steps.size >= end_of_list { fail :out_of_ids }
  step = u32(@steps.size)
  @steps.push(StepState { party })
  @is_offered.push(false)
  Step(step)
}

// Declares steps of different parties that are taken together. A larger priority goes first. An
// interaction may be added at any time, and is matched against the offers that are already there.
//
// A listener joins in if it's offering its step when the interaction fires, and is never waited
// for. The condition is tested only when all the required steps are on offer, and then again each
// time that one of those offers is replaced.
pub fn Engine.add_interaction(
  edit self,
  required: [Step],
  listeners: [Step] = [],
  priority: Int = 0,
  take condition: Condition<T>? = none,
) -> Interaction fails Refusal {
  tested claim if fails { identical(self, old self) }

  if required.is_empty() { fail :no_required_party }
  steps = required + listeners
  @check_parties_differ(steps)
  end_seat = u32.of(@seats.size + steps.size) else fail :out_of_ids

  // Every interaction has a seat, so these fit too.
  interaction = u32(@interactions.size)
  first_seat = u32(@seats.size)
  end_required = u32(first_seat + required.size)
  for step in steps {
    @seats.push(Seat { step, party: @steps[Int(step)].party, interaction })
  }

  @interactions.push(InteractionState { first_seat, end_required, end_seat })
  @conditions.push(condition)
  @ready.grow(priority)
  @clock += 1
  @advance_watch(first_seat)
  Interaction(interaction)
}

fn Engine.check_parties_differ(self, steps: [Step]) fails Refusal {
  var seen = Set<Party>()
  for step in steps {
    party = @party_of(step)
    if not seen.add(party) { fail :party_named_twice(party) }
  }
}

fn Engine.party_of(self, step: Step) -> Party fails Refusal {
  @steps.get(Int(step))?.party else fail :unknown_step(step)
}

// Offers to take any one of `steps`. Nothing fires until a commit.
//
// A party has one offer at a time, so this replaces any that it had. An interaction that's enabled
// both before and after keeps its age, so refreshing readings costs a party nothing.
pub fn Engine.offer(edit self, party: Party, steps: [Step], take readings: T) fails Refusal {
  tested claim if succeeds { @has_offer(party) } else { identical(self, old self) }

  if Int(party) >= @parties.size { fail :unknown_party(party) }
  for step in steps {
    if @party_of(step) != party { fail :step_of_another_party(step) }
  }

  @clock += 1
  @set_offered(party, steps)
  @parties[Int(party)].readings = readings
  @recheck_complete(party)
  for step in steps {
    var seat = replace(edit @steps[Int(step)].first_watcher, end_of_list)
    while seat != end_of_list {
      next = @seats[seat].next
      @advance_watch(seat)
      seat = next
    }
  }
}

// Takes a party's offer back, and returns its readings, or none if it had no offer.
pub fn Engine.withdraw(edit self, party: Party) -> T? {
  tested claim identical(result, (old self).readings_of(party)) and not @has_offer(party)
  tested claim every other: Party {
    other == party or identical(@readings_of(other), (old self).readings_of(other))
  }

  if not @has_offer(party) { return none }
  @set_offered(party, [])
  @recheck_complete(party)
  @parties[Int(party)].readings.take()
}

// Returns the readings in a party's offer, or none if it has no offer.
pub fn Engine.readings_of(self, party: Party) -> read T? {
  try (try @parties.get(Int(party))).readings
}

pub fn Engine.has_offer(self, party: Party) -> Bool { @readings_of(party) is not none }

pub fn Engine.has_any_offer(self) -> Bool { @parties.any(state => state.readings is not none) }

pub fn Engine.party_count(self) -> Size { @parties.size }

// Whether an interaction could fire now, if no rival went first.
pub fn Engine.is_enabled(self, interaction: Interaction) -> Bool {
  Int(interaction) < @interactions.size and @ready.has(u32(interaction))
}

// Fires the enabled interaction of highest priority, or among equals the longest enabled, and uses
// up its participants' offers. Returns none if nothing is enabled.
pub fn Engine.commit_next(edit self) -> Commit<T>? {
  tested claim if result is some(commit) { (old self).is_enabled(commit.interaction) }

  // Every required party takes part, with the step that was declared for it.
  tested claim if result is some(commit) {
    declared = (old @interactions)[Int(commit.interaction)]
    every index in declared.first_seat..declared.end_required {
      commit.participants.get(index - declared.first_seat) is some(each)
        and each.party == (old @seats)[index].party
        and each.step == (old @seats)[index].step
    }
  }

  // A commit exchanges only readings that were on offer, and none of them can be used again.
  tested claim if result is some(commit) {
    every each in commit.participants {
      identical(some(each.readings), (old self).readings_of(each.party))
        and not @has_offer(each.party)
    }
  }

  // No offer is lost: it's either in the commit or still there.
  tested claim every party: Party {
    identical(@readings_of(party), (old self).readings_of(party))
      or (result is some(commit) and commit.participants.any(each => each.party == party))
  }

  interaction = try @ready.first()
  @clock += 1
  @ready.fire(interaction, @clock)
  state = @interactions[interaction]

  var participants = List<Participant<T>>()
  participants.reserve(state.end_required - state.first_seat)
  for index in state.first_seat..state.end_seat {
    invariant every done in state.first_seat..min(index, state.end_required) {
      participants.get(done - state.first_seat) is some(each)
        and each.party == (old @seats)[done].party
        and each.step == (old @seats)[done].step
    }

    invariant every party: Party {
      identical(@readings_of(party), (old self).readings_of(party))
        or (not @has_offer(party) and participants.any(each => each.party == party))
    }

    Seat { party, step, .. } = @seats[index]
    if index >= state.end_required and not @is_offered[Int(step)] { continue }
    readings = @withdraw(party) else panic("a party whose step is offered has an offer")
    participants.push(Participant { party, step, readings })
  }

  Commit { interaction: Interaction(interaction), participants }
}

// Looks among the parties that `commit_next` would take, so that a hub can turn one away first.
internal fn Engine.next_participant_where(edit self, matches: fn(Party) -> Bool) -> Party? {
  interaction = try @ready.first()
  InteractionState { first_seat, end_seat, .. } = @interactions[interaction]
  for seat in @seats[first_seat..end_seat] {
    if @is_offered[Int(seat.step)] and matches(seat.party) { return seat.party }
  }

  none
}

// Fires interactions until none is enabled, and returns them in the order that they fired. They
// have no party in common, so they can all be carried out at once.
pub fn Engine.commit_all(edit self) -> List<Commit<T>> {
  var commits = List<Commit<T>>()
  while @commit_next() is some(commit) { commits.push(commit) }
  commits
}

inline fn Engine.set_offered(edit self, party: Party, steps: [Step]) {
  edit first = @parties[Int(party)].first_offered
  while first != end_of_list {
    @is_offered[first] = false
    first = @steps[first].next_offered
  }

  for step in steps {
    if @is_offered[Int(step)] { continue }  // Linking a repeated step would make a cycle.
    @is_offered[Int(step)] = true
    @steps[Int(step)].next_offered = replace(edit first, u32(step))
  }
}

// Has a seat's interaction watch the next step that it lacks, or makes it complete. The search goes
// round from this seat, so that gathering n parties takes about n steps and not n squared.
fn Engine.advance_watch(edit self, from_seat: u32) {
  interaction = @seats[from_seat].interaction
  InteractionState { first_seat, end_required, .. } = @interactions[interaction]
  lacking = @first_lacking(from_seat, end_required) else @first_lacking(first_seat, from_seat)
  if lacking is some(seat) {
    @watch(seat)
    return
  }

  for seat in first_seat..end_required { @link_complete(u32(seat)) }
  @test_condition(interaction)
}

inline fn Engine.first_lacking(self, start: u32, end: u32) -> u32? {
  for index in start..end {
    if not @is_offered[Int(@seats[index].step)] { return u32(index) }
  }

  none
}

inline fn Engine.watch(edit self, index: u32) {
  edit seat = @seats[index]
  seat.next = replace(edit @steps[Int(seat.step)].first_watcher, index)
}

// Enables or disables a complete interaction.
inline fn Engine.test_condition(edit self, interaction: u32) {
  InteractionState { first_seat, end_required, .. } = @interactions[interaction]
  readings = Readings { parties: @parties, seats: @seats[first_seat..end_required] }
  if @conditions[interaction] is some(condition) and not condition(readings) {
    @ready.remove(interaction)
  } else {
    @ready.add(interaction, @clock)
  }
}

// Brings a party's complete interactions up to date, after its offer has changed or gone.
fn Engine.recheck_complete(edit self, party: Party) {
  var index = @parties[Int(party)].first_complete
  while index != end_of_list {
    // An interaction has one seat for each party, so unlinking its seats leaves `next` in place.
    Seat { step, interaction, next, .. } = @seats[index]
    if @is_offered[Int(step)] {
      @test_condition(interaction)
    } else {
      @ready.remove(interaction)
      InteractionState { first_seat, end_required, .. } = @interactions[interaction]
      for seat in first_seat..end_required { @unlink_complete(u32(seat)) }
      @watch(index)
    }

    index = next
  }
}

inline fn Engine.link_complete(edit self, index: u32) {
  edit seat = @seats[index]
  next = replace(edit @parties[Int(seat.party)].first_complete, index)
  seat.next = next
  seat.previous = end_of_list
  if next != end_of_list { @seats[next].previous = index }
}

inline fn Engine.unlink_complete(edit self, index: u32) {
  Seat { party, next, previous, .. } = @seats[index]
  if next != end_of_list { @seats[next].previous = previous }
  if previous != end_of_list {
    @seats[previous].next = next
  } else {
    @parties[Int(party)].first_complete = next
  }
}

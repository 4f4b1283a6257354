// A multiway rendezvous engine. Parties offer the steps that they can take, and an interaction
// is enabled when all of its required steps are on offer and its condition holds. The engine never
// waits and uses no port.

pub module

import ./ready_queue { ReadyQueue }
import ./watches { Required, Watches }

// Each kind of id counts up from 0 in the order of declaration, so `Int(id)` can index your own
// tables. Nothing ties an id to one engine, so use it only with the one that it came from.
pub type Party = distinct u32
pub type Step = distinct u32
pub type Interaction = distinct u32

// Why a declaration or an offer was refused. A refused call changes nothing.
pub type Refusal =
  | unknown_party(Party)
  | unknown_step(Step)
  | step_of_another_party(Step)
  | no_required_party
  | party_named_twice(Party)
  | out_of_ids

Refusal is Shown {
  fn text(self) -> Text {
    match self {
      :unknown_party(party) => "party {Int(party)} wasn't declared"
      :unknown_step(step) => "step {Int(step)} wasn't declared"
      :step_of_another_party(step) => "step {Int(step)} belongs to another party"
      :no_required_party => "an interaction needs at least one required party"
      :party_named_twice(party) => "the interaction has two steps of party {Int(party)}"
      :out_of_ids => "the engine has run out of 32-bit ids"
    }
  }
}

// One party's share in a commit: the step that it takes, and the readings that it offered.
pub data Participant<T: Owned> { party: Party, step: Step, readings: T }

// An interaction that fired. Its participants are the required parties and then the listeners that
// joined, each in the order of their declaration for it.
pub data Commit<T: Owned> { interaction: Interaction, participants: List<Participant<T>> }

// Returns none if the party took no part.
pub fn Commit.participant(self, party: Party) -> read Participant<T>? {
  @participants.first_where(participant => participant.party == party)
}

// What a condition sees: the required parties' readings, in the order of their declaration for the
// interaction. It borrows them from the offers, so testing a condition copies nothing.
pub type Readings<T: Owned> { by_party: [T?], seats: [Seat] }

pub fn Readings.count(self) -> Size { @seats.size }

pub fn Readings.at(self, position: Int) -> read T {
  require 0 <= position < @count()

  @by_party[Int(@seats[position].party)] else panic("a required party has an offer")
}

pub fn Readings.all(self, holds: fn(T) -> Bool) -> Bool {
  for position in 0..@count() {
    if not holds(@at(position)) { return false }
  }

  true
}

// A named function, or a call of one with `_` for the readings, as in `is_hotter_than(_, 60)`.
pub type Condition<T: Owned> = fn(Readings<T>) -> Bool

// T is the type of the readings that come with an offer.
pub type Engine<T: Owned> {
  readings: List<T?> = [],   // By party. It's none unless the party has an offer.
  owners: List<Party> = [],  // By step.
  interactions: List<InteractionState<T>> = [],
  seats: List<Seat> = [],
  watches: Watches = Watches.new(),
  ready: ReadyQueue = ReadyQueue.new(),
  clock: Int = 0,  // Ticks at each offer, commit and new interaction.
}

// An interaction's required seats are `first_seat..end_required`, and its listeners' seats go on to
// `end_seat`. Matching ignores the listeners, which are only looked at when it fires.
type InteractionState<T: Owned> {
  first_seat: u32,
  end_required: u32,
  end_seat: u32,
  condition: Condition<T>?,
} where first_seat < end_required <= end_seat

// One party's place in one interaction.
type Seat { party: Party, step: Step }

pub fn Engine.new() -> Engine<T> { Engine {} }

pub fn Engine.add_party(edit self) -> Party fails Refusal {
  party = u32.of(@readings.size) else fail :out_of_ids
  @readings.push(none)
  @watches.grow_to(@readings.size, @owners.size)
  Party(party)
}

// Declares something that a party can do, such as opening a damper.
pub fn Engine.add_step(edit self, party: Party) -> Step fails Refusal {
  if Int(party) >= @readings.size { fail :unknown_party(party) }
  if @owners.size >= u32.max_value() { fail :out_of_ids }
  step = u32(@owners.size)
  @owners.push(party)
  @watches.grow_to(@readings.size, @owners.size)
  Step(step)
}

// Declares steps of different parties that are taken together. A larger priority goes first. An
// interaction may be added at any time, and is matched against the offers that are already there.
//
// A listener joins in if it's offering its step when the interaction fires, and is never waited
// for. The condition is tested only when all the required steps are on offer, and then again each
// time that one of those offers is replaced.
pub fn Engine.add_interaction(
  edit self,
  required: [Step],
  listeners: [Step] = [],
  priority: Int = 0,
  take condition: Condition<T>? = none,
) -> Interaction fails Refusal {
  tested claim if fails { identical(self, old self) }

  if required.is_empty() { fail :no_required_party }
  steps = required + listeners
  @check_parties_differ(steps)
  end_seat = u32.of(@seats.size + steps.size) else fail :out_of_ids

  // Every interaction has a seat, so these fit too.
  interaction = u32(@interactions.size)
  first_seat = u32(@seats.size)
  end_required = u32(first_seat + required.size)
  for step in steps { @seats.push(Seat { party: @owners[Int(step)], step }) }
  @interactions.push(InteractionState { first_seat, end_required, end_seat, condition })
  @ready.grow(priority)
  @clock += 1
  watched = @seats[first_seat..end_required].map(seat => Required {
    party: u32(seat.party),
    step: u32(seat.step),
    is_offered: false,
  })

  if @watches.add(interaction, watched) {
    if @interactions[interaction].holds(@seats, @readings) { @ready.add(interaction, @clock) }
  }

  Interaction(interaction)
}

fn Engine.check_parties_differ(self, steps: [Step]) fails Refusal {
  var seen = Set<Party>()
  for step in steps {
    party = @party_of(step)
    if not seen.add(party) { fail :party_named_twice(party) }
  }
}

fn Engine.party_of(self, step: Step) -> Party fails Refusal {
  @owners.get(Int(step)) else fail :unknown_step(step)
}

// Offers to take any one of `steps`. Nothing fires until a commit.
//
// A party has one offer at a time, so this replaces any that it had. An interaction that's enabled
// both before and after keeps its age, so refreshing readings costs a party nothing.
pub fn Engine.offer(edit self, party: Party, steps: [Step], take readings: T) fails Refusal {
  tested claim if succeeds { @has_offer(party) } else { identical(self, old self) }

  if Int(party) >= @readings.size { fail :unknown_party(party) }
  for step in steps {
    if @party_of(step) != party { fail :step_of_another_party(step) }
  }

  @clock += 1
  @readings[Int(party)] = readings
  @update_watches(party, steps)
}

// Takes a party's offer back, and returns its readings, or none if it had no offer.
pub fn Engine.withdraw(edit self, party: Party) -> T? {
  tested claim identical(result, (old self).readings_of(party)) and not @has_offer(party)
  tested claim every other: Party {
    other == party or identical(@readings_of(other), (old self).readings_of(other))
  }

  if not @has_offer(party) { return none }
  @update_watches(party, [])
  @readings[Int(party)].take()
}

// Returns the readings in a party's offer, or none if it has no offer.
pub fn Engine.readings_of(self, party: Party) -> read T? { try try @readings.get(Int(party)) }

pub fn Engine.has_offer(self, party: Party) -> Bool { @readings_of(party) is not none }

pub fn Engine.has_any_offer(self) -> Bool { @readings.any(each => each is not none) }

pub fn Engine.party_count(self) -> Size { @readings.size }

// Whether an interaction could fire now, if no rival went first.
pub fn Engine.is_enabled(self, interaction: Interaction) -> Bool {
  Int(interaction) < @interactions.size and @ready.has(u32(interaction))
}

// Fires the enabled interaction of highest priority, or among equals the longest enabled, and uses
// up its participants' offers. Returns none if nothing is enabled.
pub fn Engine.commit_next(edit self) -> Commit<T>? {
  tested claim if result is some(commit) { (old self).is_enabled(commit.interaction) }

  // Every required party takes part, with the step that was declared for it.
  tested claim if result is some(commit) {
    declared = (old @interactions)[Int(commit.interaction)]
    every index in declared.first_seat..declared.end_required {
      commit.participants.get(index - declared.first_seat) is some(each)
        and each.party == (old @seats)[index].party
        and each.step == (old @seats)[index].step
    }
  }

  // A commit exchanges only readings that were on offer, and none of them can be used again.
  tested claim if result is some(commit) {
    every each in commit.participants {
      identical(some(each.readings), (old self).readings_of(each.party))
        and not @has_offer(each.party)
    }
  }

  // No offer is lost: it's either in the commit or still there.
  tested claim every party: Party {
    identical(@readings_of(party), (old self).readings_of(party))
      or (result is some(commit) and commit.participants.any(each => each.party == party))
  }

  interaction = try @ready.first()
  @clock += 1
  @ready.fire(interaction, @clock)
  InteractionState { first_seat, end_required, end_seat, .. } = @interactions[interaction]

  var participants = List<Participant<T>>()
  participants.reserve(end_required - first_seat)
  for index in first_seat..end_seat {
    invariant every done in first_seat..min(index, end_required) {
      participants.get(done - first_seat) is some(each)
        and each.party == (old @seats)[done].party
        and each.step == (old @seats)[done].step
    }

    invariant every party: Party {
      identical(@readings_of(party), (old self).readings_of(party))
        or (not @has_offer(party) and participants.any(each => each.party == party))
    }

    Seat { party, step } = @seats[index]
    if index >= end_required and not @watches.is_offered(u32(step)) { continue }
    readings = @withdraw(party) else panic("a party whose step is offered has an offer")
    participants.push(Participant { party, step, readings })
  }

  Commit { interaction: Interaction(interaction), participants }
}

// Looks among the parties that `commit_next` would take, so that a hub can turn one away first.
internal fn Engine.next_participant_where(edit self, matches: fn(Party) -> Bool) -> Party? {
  interaction = try @ready.first()
  InteractionState { first_seat, end_seat, .. } = @interactions[interaction]
  for seat in @seats[first_seat..end_seat] {
    if @watches.is_offered(u32(seat.step)) and matches(seat.party) { return seat.party }
  }

  none
}

// Fires interactions until none is enabled, and returns them in the order that they fired. They
// have no party in common, so they can all be carried out at once.
pub fn Engine.commit_all(edit self) -> List<Commit<T>> {
  var commits = List<Commit<T>>()
  while @commit_next() is some(commit) { commits.push(commit) }
  commits
}

fn Engine.update_watches(edit self, party: Party, steps: [Step]) {
  @watches.set_offer(
    u32(party),
    steps,
    step => u32(step),
    (interaction, change) => {
      if change is not :no_longer_complete and @interactions[interaction].holds(@seats, @readings) {
        @ready.add(interaction, @clock)
      } else {
        @ready.remove(interaction)
      }
    },
  )
}

// Tests the condition of an interaction whose required steps are all on offer.
inline fn InteractionState.holds(self, seats: [Seat], by_party: [T?]) -> Bool {
  condition = @condition else return true
  condition(Readings { by_party, seats: seats[@first_seat..@end_required] })
}

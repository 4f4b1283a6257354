// A multiway rendezvous engine. Parties offer the steps that they can take, and an interaction
// is enabled when all of its required steps are on offer and its condition holds. The engine never
// waits and uses no port. terms.stet defines the words in its claims.

pub module

part agenda, choosing, terms, proofs/rendezvous

import ./matcher { Matcher }
import ./ready_queue { Rank, ReadyQueue }
import ./watches { Found }
import ./windows { Complete }

// Each kind of id counts up from 0 in the order of declaration, so `Int(id)` can index your own
// tables. Nothing ties an id to one engine, so use it only with the one that it came from.
pub type Party = distinct u32
pub type Step = distinct u32
pub type Interaction = distinct u32

// Why a declaration or an offer was refused. A refused call changes nothing.
pub type Refusal =
  | unknown_party(Party)
  | unknown_step(Step)
  | step_of_another_party(Step)
  | no_required_party
  | party_named_twice(Party)
  | out_of_ids

Refusal is Shown {
  fn text(self) -> Text {
    match self {
      :unknown_party(party) => "party {Int(party)} wasn't declared"
      :unknown_step(step) => "step {Int(step)} wasn't declared"
      :step_of_another_party(step) => "step {Int(step)} belongs to another party"
      :no_required_party => "an interaction needs at least one required party"
      :party_named_twice(party) => "the interaction has two steps of party {Int(party)}"
      :out_of_ids => "the engine has run out of 32-bit ids"
    }
  }
}

// One party's share in a commit: the step that it takes, and the readings that it offered.
pub data Participant<T: Owned> { party: Party, step: Step, readings: T }

// An interaction that fired. Its participants are the required parties and then the listeners that
// joined, each in the order of their declaration for it.
pub data Commit<T: Owned> { interaction: Interaction, participants: List<Participant<T>> }

// Returns none if the party took no part.
pub fn Commit.participant(self, party: Party) -> read Participant<T>? {
  @participants.first_where(participant => participant.party == party)
}

// What a condition sees: the required parties' readings, in the order of their declaration for the
// interaction. It borrows them from the offers, so testing a condition copies nothing.
pub type Readings<T: Owned> { by_party: [T?], origin: Seat, offsets: [Offset] }

pub fn Readings.count(self) -> Size { @offsets.size }

pub fn Readings.at(self, position: Int) -> read T {
  require 0 <= position < @count()
  claim @has_at(position, result)

  @by_party[Int(@origin.plus(@offsets[position]).party)] else panic("a required party has an offer")
}

pub fn Readings.all(self, holds: fn(T) -> Bool) -> Bool {
  for position in 0..@count() {
    if not holds(@at(position)) { return false }
  }

  true
}

// A named function, or a call of one with `_` for the readings, as in `is_hotter_than(_, 60)`.
pub type Condition<T: Owned> = fn(Readings<T>) -> Bool

// T is the type of the readings that come with an offer.
pub type Engine<T: Owned> {
  readings: List<T?> = [],  // By party. It's none unless the party has an offer.
  interactions: List<InteractionState<T>> = [],
  offsets: List<Offset> = [],
  listeners: List<Seat> = [],
  seat_count: Size = 0,  // In all the interactions.
  matcher: Matcher = Matcher.new(),
  agenda: Agenda<T> = Agenda {},
}
  claim @matcher.is_valid() and @matcher.party_count() == @readings.size
  claim @matcher.required.size == @interactions.size and @agenda.shown.size == @interactions.size
  claim every each: u32 { not @is_declared(each) or @has_seats(each) }
  claim every step: Step {
    if @is_offered(step) {
      @owner_of(step) is some(party) and @readings.get(Int(party)) is some(some(_))
    }
  }
  claim every each: u32 { @is_up_to_date(each) }
  claim every pub method { @keeps_declarations(old self) and @keeps_ages(old self) }
  claim every pub method except [commit_next, commit_all, commit_chosen] { @keeps_turns(old self) }

// Its required seats are `origin` plus each of some offsets. Interactions of the same shape, as in
// zones that are laid out alike, share those, which keeps them in the cache. Matching ignores the
// listeners, which are only looked at when it fires.
type InteractionState<T: Owned> {
  origin: Seat,
  first_offset: u32,
  end_offset: u32,
  first_listener: u32,
  end_listener: u32,
  condition: Condition<T>?,
  listening: ProofOnly<List<Step>>,
} where first_offset < end_offset, first_listener <= end_listener

// One party's place in one interaction.
internal data Seat { party: Party, step: Step }

// The distance between two seats, which wraps around if it's negative.
type Offset { parties: u32, steps: u32 }

fn Seat.plus(self, offset: Offset) -> Seat {
  Seat { party: Party(u32(@party) +% offset.parties), step: Step(u32(@step) +% offset.steps) }
}

fn Seat.minus(self, origin: Seat) -> Offset {
  Offset { parties: u32(@party) -% u32(origin.party), steps: u32(@step) -% u32(origin.step) }
}

pub fn Engine.new() -> Engine<T> {
  claim result.party_count() == 0 and every each: u32 { not result.is_declared(each) }

  Engine {}
}

pub fn Engine.add_party(edit self) -> Party fails Refusal {
  claim @keeps_offers(old self)
  claim if succeeds {
    Int(result) == (old self).party_count() and @party_count() == Int(result) + 1
  } else {
    identical(self, old self)
  }

  claim fails == ((old self).party_count() > u32.max_value())

  party = u32.of(@readings.size) else fail :out_of_ids
  @readings.push(none)
  @matcher.add_party()
  Party(party)
}

// Declares something that a party can do, such as opening a damper.
pub fn Engine.add_step(edit self, party: Party) -> Step fails Refusal {
  claim @keeps_offers(old self)
  claim if succeeds {
    (old self).owner_of(result) is none and @owner_of(result) == party
  } else {
    identical(self, old self)
  }

  claim succeeds == (Int(party) < @party_count() and (old @matcher).step_count() < u32.max_value())

  if Int(party) >= @readings.size { fail :unknown_party(party) }
  if @matcher.step_count() >= u32.max_value() { fail :out_of_ids }
  step = u32(@matcher.step_count())
  @matcher.add_step(party)
  Step(step)
}

// Declares steps of different parties that are taken together. A larger priority goes first. An
// interaction may be added at any time, and is matched against the offers that are already there.
//
// A listener joins in if it's offering its step when the interaction fires. The interaction is
// enabled without it, though a hub at the patient pace may wait for it before firing.
//
// The condition is tested only when all the required steps are on offer, and then again each time
// that one of those offers is replaced.
pub fn Engine.add_interaction(
  edit self,
  required: [Step],
  listeners: [Step] = [],
  priority: Int = 0,
  take condition: Condition<T>? = none,
) -> Interaction fails Refusal {
  claim if fails { identical(self, old self) }
  claim @keeps_offers(old self)
  claim succeeds
    == (not required.is_empty()
      and @matcher.are_of_different_parties(required + listeners)
      and old @seat_count + required.size + listeners.size <= u32.max_value())

  // It adds one interaction, which has what it was given.
  claim if succeeds {
    Int(result) == old @interactions.size
      and @interactions.size == Int(result) + 1
      and @required_of(u32(result)) == required
      and @listeners_of(u32(result)) == listeners
      and @priority_of(u32(result)) == priority
      and identical(@interactions[Int(result)].condition, condition)
  }

  if required.is_empty() { fail :no_required_party }
  seats = @seats_of(required + listeners)
  if seats.size > u32.max_value() - @seat_count { fail :out_of_ids }
  @seat_count += seats.size

  // Every interaction has a seat, so all these numbers fit too.
  interaction = u32(@interactions.size)
  origin = seats[0]
  shape = seats[..required.size].map(seat => seat.minus(origin))
  first_offset = store_shape(edit @offsets, @interactions, shape)
  first_listener = u32(@listeners.size)
  @listeners.extend(seats[required.size..])
  @interactions.push(InteractionState {
    origin,
    first_offset,
    end_offset: u32(first_offset + required.size),
    first_listener,
    end_listener: u32(@listeners.size),
    condition,
    listening: proof_only(listeners),
  })

  @matcher.add_interaction(required)
  @agenda.ready.grow(priority)
  @agenda.clock += 1
  @agenda.shown = proof_only(@agenda.shown + [Snapshot { by_party: @readings }])
  if @matcher.is_complete(interaction) {
    @agenda.requeue(Found { interaction, was_complete: false }, @interactions, @offsets, @readings)
  }

  // The earlier interactions are as they were, and so are still up to date.
  proof {
    conditions_see_the_same(old self, @offsets)
    prove every each: u32 {
      if each < interaction {
        @agenda.keeps(each, old @agenda)
          and identical(@interactions[each], (old @interactions)[each])
          and @has_every_step(each) == (old self).has_every_step(each)
      }
    }
  }

  Interaction(interaction)
}

fn Engine.seats_of(self, steps: [Step]) -> List<Seat> fails Refusal {
  claim succeeds == @matcher.are_of_different_parties(steps)
  claim if succeeds {
    result.size == steps.size and every at, step in steps { @is_seat_for(result[at], step) }
  }

  var seen = Set<Party>(), seats = List<Seat>()
  seats.reserve(steps.size)
  for at, step in steps {
    invariant seats.size == at and every done in 0..at { @is_seat_for(seats[done], steps[done]) }
    invariant @matcher.are_of_different_parties(steps[..at])
    invariant every each: Party {
      seen.has(each) == any seat in seats { seat.party == each }
    }

    party = @party_of(step)
    if not seen.add(party) { fail :party_named_twice(party) }
    seats.push(Seat { party, step })
  }

  seats
}

// Returns where these offsets are, and adds them unless a recent interaction has the same.
fn store_shape<T: Owned>(
  edit offsets: List<Offset>,
  interactions: [InteractionState<T>],
  shape: [Offset],
) -> u32 {
  claim (old offsets).is_prefix_of(offsets) and result + shape.size <= offsets.size
  claim every at, offset in shape { offsets[result + at] == offset }

  for recent in interactions.last_items(8) {
    if offsets[recent.first_offset..].starts_with(shape) { return recent.first_offset }
  }

  offsets.extend(shape)
  u32(offsets.size - shape.size)
}

fn Engine.party_of(self, step: Step) -> Party fails Refusal {
  @matcher.owner_of(step) else fail :unknown_step(step)
}

// Offers to take any one of `steps`. Nothing fires until a commit.
//
// A party has one offer at a time, so this replaces any that it had. An interaction that's enabled
// both before and after keeps its age, so refreshing readings costs a party nothing.
pub fn Engine.offer(edit self, party: Party, steps: [Step], take readings: T) fails Refusal {
  claim @has_answered_offer(party, steps, readings, is_accepted: succeeds, before: old self)

  // It only rechecks interactions that require its party.
  claim before Agenda.requeue(found: found) { (old @matcher).requires(found.interaction, party) }
  claim never uses InteractionState.holds except [Agenda.requeue]

  if Int(party) >= @readings.size { fail :unknown_party(party) }
  complete = @matcher.quick_offer(party, steps) else return @offer_slowly(party, steps, readings)
  @readings[Int(party)] = readings
  proof spares_strangers(old @matcher, @matcher, party, steps)
  prove every each: u32 {
    if @matcher.requires(each, party) and @matcher.offers_all(each) {
      complete.has(Found { interaction: each, was_complete: (old @matcher).offers_all(each) })
    }
  }

  if not complete.is_empty() {
    @agenda.recheck(complete, @interactions, @offsets, @readings)
  }
}

// Makes any offer, where `quick_offer` only takes the usual ones. It has no vector loops. `simd`
// keeps it out of line, so that the rest of `offer` is small enough to be inlined.
simd fn Engine.offer_slowly(edit self, party: Party, steps: [Step], take readings: T)
    fails Refusal {
  proved require Int(party) < @party_count()
  claim @keeps_declarations(old self) and @keeps_ages(old self) and @keeps_turns(old self)
  claim @has_answered_offer(party, steps, readings, is_accepted: succeeds, before: old self)
  claim before Agenda.requeue(found: found) { (old @matcher).requires(found.interaction, party) }

  for step in steps {
    if @party_of(step) != party { fail :step_of_another_party(step) }
  }

  @readings[Int(party)] = readings
  @matcher.set_offer(party, steps)
  proof spares_strangers(old @matcher, @matcher, party, steps)
  prove every each: u32 {
    if @matcher.requires(each, party) and @matcher.offers_all(each) {
      @matcher.found.has(Found { interaction: each, was_complete: (old @matcher).offers_all(each) })
    }
  }

  if @matcher.found.is_empty() { return }
  @agenda.recheck_all(@matcher.found, @interactions, @offsets, @readings)
}

// Takes a party's offer back, and returns its readings, or none if it had no offer.
pub fn Engine.withdraw(edit self, party: Party) -> T? {
  claim identical(result, (old self).readings_of(party)) and not @has_offer(party)
  claim @has_replaced_offer(party, [], old self)

  if not @has_offer(party) { return none }
  @matcher.clear_offer(party)
  @readings[Int(party)].take()
}

// Returns the readings in a party's offer, or none if it has no offer.
pub fn Engine.readings_of(self, party: Party) -> read T? { try try @readings.get(Int(party)) }

pub fn Engine.has_offer(self, party: Party) -> Bool { @readings_of(party) is not none }

pub fn Engine.has_any_offer(self) -> Bool { @readings.any(each => each is not none) }

// An offer changes this if it leaves one of its party's interactions with all its steps on offer.
internal fn Engine.now(self) -> Int { @agenda.clock }

pub fn Engine.party_count(self) -> Size { @readings.size }

// Whether an interaction could fire now, if no other went first.
pub fn Engine.is_enabled(self, interaction: Interaction) -> Bool {
  claim result == @can_fire(u32(interaction))

  Int(interaction) < @interactions.size
    and @matcher.is_complete(u32(interaction))
    and @agenda.ready.has(u32(interaction))
}

// Fires the enabled interaction of highest priority, or among equals the longest enabled, and uses
// up its participants' offers. Returns none if nothing is enabled.
pub fn Engine.commit_next(edit self) -> Commit<T>? {
  claim if result is some(commit) { (old self).is_enabled(commit.interaction) }

  // Something fires if anything can, and nothing that can fire should have gone before it.
  claim every other: u32 {
    if (old self).can_fire(other) {
      result is some(commit) and not (old self).outranks(other, u32(commit.interaction))
    }
  }

  // The harm, in the spec's words: nothing loses its chance to a lower priority or a younger equal.
  claim every loser: u32 {
    if (old self).can_fire(loser) and not @can_fire(loser) {
      result is some(commit)
        and @priority_of(u32(commit.interaction)) >= @priority_of(loser)
        and (@priority_of(u32(commit.interaction)) > @priority_of(loser)
          or (old self).enabled_at(u32(commit.interaction)) <= (old self).enabled_at(loser))
    }
  }

  claim if result is some(commit) {
    @has_taken_turn(u32(commit.interaction), old self)
  } else {
    @keeps_turns(old self)
  }

  claim if result is some(commit) { (old self).allows(commit) }

  // No listener that's offering its step is left out.
  claim if result is some(commit) {
    every step in (old self).listeners_of(u32(commit.interaction)) {
      if (old self).is_offered(step) { commit.participants.any(each => each.step == step) }
    }
  }

  claim if result is some(commit) {
    @has_given_up(commit.participants, old self)
  } else {
    @keeps_offers(old self)
  }

  claim every each: u32 { (old self).can_fire(each) or not @can_fire(each) }

  // A commit exchanges only readings that were on offer, and none of them can be used again.
  claim if result is some(commit) {
    every each in commit.participants {
      identical(some(each.readings), (old self).readings_of(each.party))
        and not @has_offer(each.party)
    }
  }

  // No offer is lost: it's either in the commit or still there.
  claim every party: Party {
    identical(@readings_of(party), (old self).readings_of(party))
      or (result is some(commit) and commit.participants.any(each => each.party == party))
  }

  interaction = try @agenda.ready.first(number => @matcher.is_complete(number))
  @prefetch_behind(interaction)
  @fire(interaction, _ => true)
}

// Commits an enabled interaction, with the listeners that are ready and may join.
inline fn Engine.fire(edit self, interaction: u32, may_join: pure fn(Step) -> Bool) -> Commit<T> {
  proved require @can_fire(interaction)

  spec chosen = self
  participants = @gather(interaction, may_join)
  prove not @is_offered(@required_of(interaction)[0])
  prove chosen.meets_condition(interaction, participants)
  @agenda.clock += 1
  @agenda.ready.fire(interaction, @agenda.clock)
  Commit { interaction: Interaction(interaction), participants }
}

// Uses up the offers of an interaction's required parties, and of the listeners that are ready and
// may join.
inline fn Engine.gather(
  edit self,
  interaction: u32,
  may_join: pure fn(Step) -> Bool,
) -> List<Participant<T>> {
  proved require @has_every_step(interaction)
  claim @has_given_up(result, old self) and (old self).is_cast_of(interaction, result)
  claim every step in @listeners_of(interaction) {
    if (old self).is_offered(step) and may_join(step) { result.any(each => each.step == step) }
  }

  claim every at, each in result { at < @required_of(interaction).size or may_join(each.step) }

  InteractionState { origin, first_offset, end_offset, first_listener, end_listener, .. } =
    @interactions[interaction]

  spec required = @required_of(interaction)
  spec listening = @listeners_of(interaction)
  spec steps = required + listening
  prove @has_seats(interaction)
  var participants = List<Participant<T>>()
  participants.reserve(end_offset - first_offset)
  for index in first_offset..end_offset {
    invariant participants.size == index - first_offset

    // The required parties come first, in the order that they were declared.
    invariant every done, each in participants { each.step == required[done] }
    invariant @has_given_up(participants, old self)

    prove @is_seat_for(origin.plus(@offsets[index]), required[index - first_offset])
    participants.push(@use_offer(origin.plus(@offsets[index])))
  }

  for index in first_listener..end_listener {
    // Listeners only go behind them.
    invariant participants.size >= required.size
      and every done, step in required { participants[done].step == step }

    invariant every each in participants {
      any done in 0..required.size + index - first_listener { steps[done] == each.step }
    }

    invariant every done in 0..index - first_listener {
      if (old self).is_offered(listening[done]) and may_join(listening[done]) {
        participants.any(each => each.step == listening[done])
      }
    }

    invariant @has_given_up(participants, old self)

    seat = @listeners[index]
    prove @is_seat_for(seat, listening[index - first_listener])
    prove seat.step == steps[required.size + index - first_listener]
    prove every each in participants { each.party != seat.party }
    if @matcher.is_offered(seat.step) and may_join(seat.step) {
      participants.push(@use_offer(seat))
    }
  }

  participants
}

// Interactions fire in no order of address, so this fetches those that are further back in the
// line, and then their parties once they're nearer. It takes two of each, since many tickets are
// spent.
inline fn Engine.prefetch_behind(self, interaction: u32) {
  tickets = @agenda.ready.tickets_with(interaction)
  if tickets.size < 12 { return }
  for ticket in tickets[10..12] {
    @interactions.prefetch(ticket.interaction)
    @agenda.ready.prefetch(ticket.interaction)
  }

  for ticket in tickets[4..6] {
    first = Int(@interactions[ticket.interaction].origin.party)
    for party in [first, first + 3] {
      @readings.prefetch(party)
      @matcher.prefetch(party)
    }
  }
}

inline fn Engine.use_offer(edit self, seat: Seat) -> Participant<T> {
  readings = @withdraw(seat.party) else panic("a party whose step is offered has an offer")
  Participant { party: seat.party, step: seat.step, readings }
}

// Looks among the parties that `commit_next` would take, so that a hub can turn some away first.
// If it finds any, it also looks among the interactions that are tied with theirs, so that the tie
// needn't be broken again for each. A party may be listed twice.
internal fn Engine.contenders_where(edit self, matches: fn(Party) -> Bool) -> List<Party> {
  claim @keeps_offers(old self) and @keeps_declarations(old self)
  claim @keeps_ages(old self) and @keeps_turns(old self)

  best = @agenda.ready.first(number => @matcher.is_complete(number)) else return []
  var found = @parties_where(best, matches)
  if found.is_empty() { return found }
  for ticket in @agenda.ready.tickets_tied_with(best) {
    if ticket.interaction != best { found.append(@parties_where(ticket.interaction, matches)) }
  }

  found
}

// Looks among an interaction's required parties, and the listeners that are ready.
internal inline fn Engine.parties_where(
  self,
  interaction: u32,
  matches: fn(Party) -> Bool,
) -> List<Party> {
  state = @interactions[interaction]
  var found = List<Party>()
  for offset in @offsets[state.first_offset..state.end_offset] {
    party = state.origin.plus(offset).party
    if matches(party) { found.push(party) }
  }

  for seat in @listeners[state.first_listener..state.end_listener] {
    if @matcher.is_offered(seat.step) and matches(seat.party) { found.push(seat.party) }
  }

  found
}

// Fires interactions until none is enabled, and returns them in the order that they fired. They
// have no party in common, so they can all be carried out at once.
pub fn Engine.commit_all(edit self) -> List<Commit<T>> {
  claim every each: u32 { not @can_fire(each) }
  claim every commit in result {
    (old self).can_fire(u32(commit.interaction))
      and (old self).is_cast_of(u32(commit.interaction), commit.participants)
  }

  claim @has_given_up(result.flat_map(commit => commit.participants), old self)

  // The best goes first, and no listener that's ready is passed over.
  claim (old self).are_in_order(result) and (old self).have_their_listeners(result)

  // The harm: whatever was enabled has fired, or has lost a party to one that it doesn't outrank.
  claim every loser: u32 {
    if (old self).can_fire(loser) {
      any commit in result { (old self).gives_way(loser, commit) }
    }
  }

  var commits = List<Commit<T>>()
  loop {
    invariant @has_given_up(commits.flat_map(done => done.participants), old self)
    invariant @keeps_declarations(old self) and @matcher.owners == (old @matcher).owners
    invariant (old self).are_in_order(commits) and (old self).have_their_listeners(commits)
    invariant every step: Step {
      if (old self).is_offered(step) and not @is_offered(step) {
        any done in 0..commits.size { (old self).takes_owner_of(commits[done], step) }
      }
    }

    // What's still enabled has the rank that it had, which is behind all that have fired.
    invariant every each: u32 {
      if @can_fire(each) {
        (old self).can_fire(each)
          and @enabled_at(each) == (old self).enabled_at(each)
          and @fired_at(each) == (old self).fired_at(each)
          and every done in commits { not (old self).outranks(each, u32(done.interaction)) }
      } else if (old self).can_fire(each) {
        any done in commits { (old self).gives_way(each, done) }
      }
    }

    commit = @commit_next() else break
    commits.push(commit)
  }

  commits
}

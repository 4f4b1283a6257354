// Finds the interactions that have all their required steps on offer, at a cost that doesn't grow
// with the number of interactions that a party is in.
//
// It works like a SAT solver's watched literals. An interaction that lacks a step *watches* one
// step that it lacks, and isn't looked at until that one is offered. One that lacks none is
// *complete*, and is listed with each of its parties, so that it's found when an offer changes.

import ./rendezvous { Party, Step }

// An interaction that's complete after an offer by one of its parties.
pub data Found { interaction: u32, was_complete: Bool }

pub type Watches {
  parties: List<PartyLinks> = [],
  steps: List<StepLinks> = [],
  is_offered: List<Bool> = [],  // By step. It's apart from `steps` because matching scans it.
  tables: List<Table> = [],
  seats: List<Seat> = [],
}

// Three kinds of list are linked through the steps and seats, so that an offer has no lists of its
// own to allocate or to miss in the cache. No step or seat has this number, which ends each list.
const end_of_list: u32 = 0xffff_ffff

type PartyLinks {
  first_offered: u32 = end_of_list,   // The steps in its offer.
  first_complete: u32 = end_of_list,  // The party's seats in the interactions that are complete.
}

// A step has watching seats only while it isn't offered.
type StepLinks { next_offered: u32 = end_of_list, first_watcher: u32 = end_of_list }

// An interaction's required seats.
type Table { interaction: u32, first_seat: u32, end_seat: u32 }

// One party's place in one interaction. While the interaction is complete, each seat is in its
// party's doubly linked list. Otherwise just one is in a list, among its step's watchers.
type Seat {
  step: u32,
  party: u32,
  table: u32,
  next: u32 = end_of_list,
  previous: u32 = end_of_list,
}

pub data Required { party: Party, step: Step, is_offered: Bool }

pub fn Watches.new() -> Watches { Watches {} }

// Makes room for this many parties and steps. An engine that never needs watches never calls it.
pub fn Watches.grow_to(edit self, party_count: Size, step_count: Size) {
  @parties.grow_to(party_count, PartyLinks {})
  @steps.grow_to(step_count, StepLinks {})
  @is_offered.grow_to(step_count, false)
}

// Returns whether the interaction is complete. From now on, each change to these parties' offers
// has to be passed to `set_offer`.
pub fn Watches.add(edit self, interaction: u32, required: [Required]) -> Bool {
  first_seat = u32(@seats.size)
  for each in required {
    if each.is_offered { @mark_offered(u32(each.party), u32(each.step)) }
    @seats.push(Seat { step: u32(each.step), party: u32(each.party), table: u32(@tables.size) })
  }

  @tables.push(Table { interaction, first_seat, end_seat: u32(@seats.size) })
  @advance_watch(first_seat) is not none
}

pub fn Watches.is_offered(self, step: Step) -> Bool { @is_offered[Int(step)] }

// Replaces a party's offer. Sets `lacking` to 0 or 1 for each interaction that this makes complete
// or incomplete, and adds those of the party's that are now complete to `found`.
pub inline fn Watches.set_offer(
  edit self,
  party: Party,
  steps: [Step],
  edit lacking: [u8],
  edit found: List<Found>,
) {
  @mark_offer(u32(party), steps)
  @recheck_complete(u32(party), edit lacking, edit found)
  for step in steps { @move_watchers(u32(step), edit lacking, edit found) }
}

inline fn Watches.mark_offer(edit self, party: u32, steps: [Step]) {
  while @parties[party].first_offered != end_of_list {
    step = @parties[party].first_offered
    @is_offered[step] = false
    @parties[party].first_offered = @steps[step].next_offered
  }

  for step in steps { @mark_offered(party, u32(step)) }
}

// Has the interactions that watch a step, which is now on offer, look for another.
inline fn Watches.move_watchers(edit self, step: u32, edit lacking: [u8], edit found: List<Found>) {
  while @steps[step].first_watcher != end_of_list {
    seat = @steps[step].first_watcher
    @unwatch(step)
    if @advance_watch(seat) is some(interaction) {
      lacking[interaction] = 0
      found.push(Found { interaction, was_complete: false })
    }
  }
}

inline fn Watches.mark_offered(edit self, party: u32, step: u32) {
  if @is_offered[step] { return }  // Linking a repeated step would make a cycle.
  @is_offered[step] = true
  @steps[step].next_offered = replace(edit @parties[party].first_offered, step)
}

// Has a seat's interaction watch the next step that it lacks, or makes it complete and returns it.
// The search goes round from this seat, so that gathering n parties takes about n steps and not n
// squared.
inline fn Watches.advance_watch(edit self, from_seat: u32) -> u32? {
  Table { interaction, first_seat, end_seat } = @tables[@seats[from_seat].table]
  lacking = @first_lacking(from_seat, end_seat) else @first_lacking(first_seat, from_seat)
  if lacking is some(seat) {
    @watch(seat)
    return none
  }

  for seat in first_seat..end_seat { @link_complete(u32(seat)) }
  interaction
}

inline fn Watches.first_lacking(self, start: u32, end: u32) -> u32? {
  for index in start..end {
    if not @is_offered[@seats[index].step] { return u32(index) }
  }

  none
}

inline fn Watches.watch(edit self, index: u32) {
  edit seat = @seats[index]
  seat.next = replace(edit @steps[seat.step].first_watcher, index)
}

// Takes the first seat off a step's list of watchers.
inline fn Watches.unwatch(edit self, step: u32) {
  @steps[step].first_watcher = @seats[@steps[step].first_watcher].next
}

// Brings a party's complete interactions up to date, after its offer has changed or gone.
inline fn Watches.recheck_complete(
  edit self,
  party: u32,
  edit lacking: [u8],
  edit found: List<Found>,
) {
  var index = @parties[party].first_complete
  while index != end_of_list {
    // An interaction has one seat for each party, so unlinking its seats leaves `next` in place.
    Seat { step, table, next, .. } = @seats[index]
    Table { interaction, first_seat, end_seat } = @tables[table]
    if @is_offered[step] {
      found.push(Found { interaction, was_complete: true })
    } else {
      for seat in first_seat..end_seat { @unlink_complete(u32(seat)) }
      @watch(index)
      lacking[interaction] = 1
    }

    index = next
  }
}

inline fn Watches.link_complete(edit self, index: u32) {
  edit seat = @seats[index]
  next = replace(edit @parties[seat.party].first_complete, index)
  seat.next = next
  seat.previous = end_of_list
  if next != end_of_list { @seats[next].previous = index }
}

inline fn Watches.unlink_complete(edit self, index: u32) {
  Seat { party, next, previous, .. } = @seats[index]
  if next != end_of_list { @seats[next].previous = previous }
  if previous != end_of_list {
    @seats[previous].next = next
  } else {
    @parties[party].first_complete = next
  }
}

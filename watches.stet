// Finds the interactions that have all their required steps on offer, at a cost that doesn't grow
// with the number of interactions that a party is in.
//
// It works like a SAT solver's watched literals. An interaction that lacks a step *watches* one
// step that it lacks, and isn't looked at until that one is offered. One that lacks none is
// *complete*, and is listed with each of its parties, so that it's found when an offer changes.

part proofs/watches

import ./rendezvous { Party, Step }

// An interaction that's complete after an offer by one of its parties.
pub data Found { interaction: u32, was_complete: Bool }

pub type Watches {
  parties: List<PartyLinks> = [],
  steps: List<StepLinks> = [],
  is_offered: List<Bool> = [],  // By step. It's apart from `steps` because matching scans it.
  tables: List<Table> = [],
  seats: List<Seat> = [],
  pub readonly owners: ProofOnly<List<Party>> = proof_only([]),              // By step.
  table_of: ProofOnly<SpecMap<u32, u32>> = proof_only(SpecMap<u32, u32>()),  // By interaction.
  stages: ProofOnly<List<Stage>> = proof_only([]),                           // By table.
}
  claim @has_room()
  claim @links_offers()
  claim @links_first_seats()
  claim @links_next_seats()
  claim @skips_no_seat()
  claim @links_previous_seats()
  claim @has_tables()
  claim @has_seats()

// Three kinds of list are linked through the steps and seats, so that an offer has no lists of its
// own to allocate or to miss in the cache. No step or seat has this number, which ends each list.
const end_of_list: u32 = 0xffff_ffff

type PartyLinks {
  first_offered: u32 = end_of_list,   // The steps in its offer.
  first_complete: u32 = end_of_list,  // The party's seats in the interactions that are complete.
}

// A step has watching seats only while it isn't offered.
type StepLinks {
  next_offered: u32 = end_of_list,
  first_watcher: u32 = end_of_list,
  height: ProofOnly<Height> = proof_only(Height {}),
}

// An interaction's required seats.
type Table { interaction: u32, first_seat: u32, end_seat: u32, steps: ProofOnly<List<Step>> }

// One party's place in one interaction. While the interaction is complete, each seat is in its
// party's doubly linked list. Otherwise just one is in a list, among its step's watchers.
type Seat {
  step: u32,
  party: u32,
  table: u32,
  next: u32 = end_of_list,
  previous: u32 = end_of_list,
  role: ProofOnly<Role> = proof_only(:loose),
  height: ProofOnly<Height> = proof_only(Height {}),
}

pub data Required { party: Party, step: Step, is_offered: Bool }

pub fn Watches.new() -> Watches {
  claim result.is_settled() and result.owners.is_empty()
  claim every interaction: u32 { not result.has(interaction) }

  Watches {}
}

// Makes room for this many parties, and for steps with these owners. An engine that never needs
// watches never calls it.
pub fn Watches.grow_to(edit self, party_count: Size, owners: [Party]) {
  proved require @owners.is_prefix_of(owners) and owners.size <= end_of_list
  proved require every owner in owners { Int(owner) < party_count }
  claim @owners == owners
  claim every step: Step { @offers(step) == (old self).offers(step) }
  claim if (old self).is_settled() { @is_settled() }

  @parties.grow_to(party_count, PartyLinks {})
  @steps.grow_to(owners.size, StepLinks {})
  @is_offered.grow_to(owners.size, false)
  @owners = proof_only(owners)
}

// Returns whether the interaction is complete. From now on, each change to these parties' offers
// has to be passed to `set_offer`.
pub fn Watches.add(edit self, interaction: u32, required: [Required]) -> Bool {
  proved require @is_settled() and @can_seat(interaction, required)

  // What the watches have heard of these steps is right.
  proved require every each in required {
    (each.is_offered or not @offers(each.step)) and every other: u32 {
      if @steps_of(other).has(each.step) { each.is_offered == @offers(each.step) }
    }
  }

  claim @is_settled() and @has_added(interaction, required, old self)
  claim result == @is_complete(interaction)
  claim every step: Step {
    @offers(step)
      == ((old self).offers(step) or any each in required { each.step == step and each.is_offered })
  }

  prove every seat in @seats {
    @steps_of(@tables[seat.table].interaction).has(Step(seat.step))
  }

  for each in required {
    if each.is_offered { @mark_offered(u32(each.party), u32(each.step)) }
  }

  prove @is_settled()
  first_seat = u32(@seats.size)
  @add_table(interaction, required)
  prove every number in 0..@tables.size - 1 { @is_current(number) }
  @advance_watch(first_seat) is not none
}

fn Watches.add_table(edit self, interaction: u32, required: [Required]) {
  proved require @has_roles() and @can_seat(interaction, required)
  claim @has_roles() and @has_added(interaction, required, old self)
  claim @stages == old @stages + [Stage.unseated]
  claim old @seats.size < @seats.size and @seats[old @seats.size].table == old @tables.size
  claim @tables[old @tables.size].interaction == interaction
  claim every index, seat in old @seats { @seats[index] == seat }

  table = u32(@tables.size)
  first_seat = u32(@seats.size)
  for at, each in required {
    invariant @seats.size == first_seat + at
    invariant every index, seat in @seats {
      if index < first_seat {
        seat == (old @seats)[index]
      } else {
        seat.step == u32(required[index - first_seat].step)
          and seat.party == u32(required[index - first_seat].party)
          and seat.table == table
          and seat.role is :loose
      }
    }

    @seats.push(Seat { step: u32(each.step), party: u32(each.party), table })
  }

  prove every at, each in required { @seats[first_seat + at].step == u32(each.step) }
  @tables.push(Table {
    interaction,
    first_seat,
    end_seat: u32(@seats.size),
    steps: proof_only(required.map(each => each.step)),
  })

  @table_of = proof_only(@table_of.with_entry(interaction, table))
  @stages = proof_only(@stages + [Stage.unseated])
}

pub fn Watches.is_offered(self, step: Step) -> Bool { @is_offered[Int(step)] }

// Replaces a party's offer. Sets `lacking` to 0 or 1 for each interaction that this makes complete
// or incomplete, and adds those of the party's that are now complete to `found`.
pub inline fn Watches.set_offer(
  edit self,
  party: Party,
  steps: [Step],
  edit lacking: [u8],
  edit found: List<Found>,
) {
  proved require @is_settled() and @is_shown_in(lacking)
  proved require every step in steps { @owners.get(Int(step)) == party }
  claim @is_settled() and @is_shown_in(lacking) and @spares(lacking, old lacking)
  claim every step: Step {
    @offers(step)
      == if @owners.get(Int(step)) == party { steps.has(step) } else { (old self).offers(step) }
  }

  claim every each: Found {
    found.has(each) == ((old found).has(each) or @is_news(each, party, old self))
  }

  // No other interaction's watch is moved.
  claim every number, stage in @stages {
    @seats_party(number, u32(party)) or stage == (old @stages)[number]
  }

  @mark_offer(u32(party), steps)
  @recheck_complete(u32(party), edit lacking, edit found)
  for at, step in steps {
    invariant @has_roles() and @has_seats_of(old self)
    invariant every number, stage in @stages {
      @is_current(number)
        or (stage is :watching(index)
          and 0 <= index < @seats.size
          and @seats[index].table == number
          and stage == (old @stages)[number]
          and any later in at..steps.size { u32(steps[later]) == @seats[index].step })
    }

    invariant every number, stage in @stages {
      @seats_party(number, u32(party)) or stage == (old @stages)[number]
    }

    invariant every each: Found {
      found.has(each) == ((old found).has(each) or @is_news(each, party, old self))
    }

    @move_watchers(u32(step), edit lacking, edit found)
  }
}

inline fn Watches.mark_offer(edit self, party: u32, steps: [Step]) {
  proved require every step in steps { @owners.get(Int(step)) == Party(party) }
  claim every step, owner in @owners {
    @is_offered[step]
      == if u32(owner) == party { steps.has(Step(u32(step))) } else { (old @is_offered)[step] }
  }

  while @parties[party].first_offered != end_of_list {
    invariant every other, owner in @owners {
      u32(owner) == party or @is_offered[other] == (old @is_offered)[other]
    }

    step = @parties[party].first_offered
    @is_offered[step] = false
    @parties[party].first_offered = @steps[step].next_offered
  }

  for at, step in steps {
    invariant every other, owner in @owners {
      @is_offered[other]
        == if u32(owner) == party {
          steps[..at].has(Step(u32(other)))
        } else {
          (old @is_offered)[other]
        }
    }

    @mark_offered(party, u32(step))
  }
}

// Has the interactions that watch a step, which is now on offer, look for another.
inline fn Watches.move_watchers(edit self, step: u32, edit lacking: [u8], edit found: List<Found>) {
  proved require @has_roles() and @is_shown_in(lacking) and @offers(Step(step))
  claim @has_roles() and @has_seats_of(old self)
  claim @is_shown_in(lacking) and @spares(lacking, old lacking)
  claim every number, stage in @stages {
    stage == (old @stages)[number]
      or ((old self).watches_step(number, step) and @is_current(number))
  }

  claim every each: Found {
    found.has(each)
      == ((old found).has(each)
        or (not each.was_complete
          and @is_complete(each.interaction)
          and not (old self).is_complete(each.interaction)))
  }

  claim every number in 0..@tables.size { not @watches_step(number, step) }

  while @steps[step].first_watcher != end_of_list {
    invariant @has_roles() and @has_seats_of(old self)
    invariant every number, stage in @stages {
      stage == (old @stages)[number]
        or ((old self).watches_step(number, step) and @is_current(number))
    }

    seat = @steps[step].first_watcher
    @unwatch(step)
    @stages = proof_only(@stages.with_item_at(@seats[seat].table, :unseated))
    if @advance_watch(seat) is some(interaction) {
      lacking[interaction] = 0
      found.push(Found { interaction, was_complete: false })
    }
  }
}

inline fn Watches.mark_offered(edit self, party: u32, step: u32) {
  proved require @owners.get(step) == Party(party)
  claim step < @is_offered.size and @is_offered == (old @is_offered).with_item_at(step, true)

  if @is_offered[step] { return }  // Linking a repeated step would make a cycle.
  @is_offered[step] = true
  next = replace(edit @parties[party].first_offered, step)
  @steps[step].next_offered = next
  @steps[step].height = proof_only(above(@steps.get(next)?.height))
}

// Has a seat's interaction watch the next step that it lacks, or makes it complete and returns it.
// The search goes round from this seat, so that gathering n parties takes about n steps and not n
// squared.
inline fn Watches.advance_watch(edit self, from_seat: u32) -> u32? {
  proved require @has_roles()
    and from_seat < @seats.size
    and @stages[@seats[from_seat].table] is :unseated
  claim @has_roles() and @has_seats_of(old self)
  claim every number, stage in @stages {
    if number == (old @seats)[from_seat].table {
      @is_current(number)
        and result == if stage is :complete { some(@tables[number].interaction) } else { none }
    } else {
      stage == (old @stages)[number]
    }
  }

  table = @seats[from_seat].table
  Table { interaction, first_seat, end_seat, .. } = @tables[table]
  lacking = @first_lacking(from_seat, end_seat) else @first_lacking(first_seat, from_seat)
  if lacking is some(seat) {
    @watch(seat)
    @stages = proof_only(@stages.with_item_at(table, :watching(seat)))
    return none
  }

  for seat in first_seat..end_seat {
    invariant @has_moved(first_seat, seat, :complete, old self)

    @link_complete(u32(seat))
  }

  @stages = proof_only(@stages.with_item_at(table, :complete))
  interaction
}

inline fn Watches.first_lacking(self, start: u32, end: u32) -> u32? {
  claim if result is some(index) {
    start <= index < end and index < @seats.size and not @is_offered[@seats[index].step]
  } else {
    every index, seat in @seats { not start <= index < end or @is_offered[seat.step] }
  }

  for index in start..end {
    if not @is_offered[@seats[index].step] { return u32(index) }
  }

  none
}

inline fn Watches.watch(edit self, index: u32) {
  proved require index < @seats.size and @seats[index].role is :loose
  claim @has_moved(index, index + 1, :watching, old self)

  next = replace(edit @steps[@seats[index].step].first_watcher, index)
  @seats[index].next = next
  @seats[index].role = proof_only(:watching)
  @seats[index].height = proof_only(above(@seats.get(next)?.height))
}

// Takes the first seat off a step's list of watchers.
inline fn Watches.unwatch(edit self, step: u32) {
  claim step < @steps.size
  claim @has_moved(
    (old @steps)[step].first_watcher,
    (old @steps)[step].first_watcher + 1,
    :loose,
    old self,
  )

  index = @steps[step].first_watcher
  @steps[step].first_watcher = @seats[index].next
  @seats[index].role = proof_only(:loose)
}

// Brings a party's complete interactions up to date, after its offer has changed or gone.
inline fn Watches.recheck_complete(
  edit self,
  party: u32,
  edit lacking: [u8],
  edit found: List<Found>,
) {
  proved require @has_roles() and @is_shown_in(lacking)
  claim @has_roles() and @has_seats_of(old self)
  claim @is_shown_in(lacking) and @spares(lacking, old lacking)
  claim every number, stage in @stages {
    stage == (old @stages)[number]
      or (@seats_party(number, party) and stage is :watching(_) and @is_current(number))
  }

  claim every seat in @seats {
    if seat.party == party and seat.role is :complete { @is_offered[seat.step] }
  }

  claim every each: Found {
    found.has(each)
      == ((old found).has(each)
        or (each.was_complete
          and @is_complete(each.interaction)
          and @requires(each.interaction, Party(party))))
  }

  var index = @parties[party].first_complete
  while index != end_of_list {
    invariant @has_roles() and @has_seats_of(old self)

    invariant index == end_of_list
      or (index < @seats.size and @seats[index].party == party and @seats[index].role is :complete)
    invariant every seat in @seats {
      if seat.party == party and seat.role is :complete and not @reaches(index, seat) {
        @is_offered[seat.step]
          and found.has(Found { interaction: @tables[seat.table].interaction, was_complete: true })
      }
    }

    invariant every each in old found { found.has(each) }
    invariant every each in found {
      (old found).has(each)
        or (each.was_complete and any seat in @seats {
          seat.party == party
            and seat.role is :complete
            and @is_offered[seat.step]
            and @tables[seat.table].interaction == each.interaction
        })
    }

    // An interaction has one seat for each party, so unlinking its seats leaves `next` in place.
    Seat { step, table, next, .. } = @seats[index]
    interaction = @tables[table].interaction
    if @is_offered[step] {
      found.push(Found { interaction, was_complete: true })
    } else {
      @make_incomplete(index)
      lacking[interaction] = 1
    }

    index = next
  }
}

// Has a complete interaction watch this seat instead.
inline fn Watches.make_incomplete(edit self, index: u32) {
  proved require @has_roles() and index < @seats.size and @seats[index].role is :complete
  claim @has_roles() and @has_seats_of(old self)
  claim @stages == (old @stages).with_item_at((old @seats)[index].table, :watching(index))
  claim every other, seat in old @seats {
    if seat.table != (old @seats)[index].table {
      other < @seats.size
        and @seats[other].role == seat.role
        and @seats[other].height == seat.height
    }
  }

  table = @seats[index].table
  Table { first_seat, end_seat, .. } = @tables[table]
  for seat in first_seat..end_seat {
    invariant @has_moved(first_seat, seat, :loose, old self)

    @unlink_complete(u32(seat))
  }

  @watch(index)
  @stages = proof_only(@stages.with_item_at(table, :watching(index)))
}

inline fn Watches.link_complete(edit self, index: u32) {
  proved require index < @seats.size and @seats[index].role is :loose
  claim @has_moved(index, index + 1, :complete, old self)

  edit seat = @seats[index]
  next = replace(edit @parties[seat.party].first_complete, index)
  seat.next = next
  seat.previous = end_of_list
  if next != end_of_list { @seats[next].previous = index }
  @seats[index].role = proof_only(:complete)
  @seats[index].height = proof_only(above(@seats.get(next)?.height))
}

inline fn Watches.unlink_complete(edit self, index: u32) {
  proved require index < @seats.size and @seats[index].role is :complete
  claim @has_moved(index, index + 1, :loose, old self)

  Seat { party, next, previous, .. } = @seats[index]
  @seats[index].role = proof_only(:loose)
  if next != end_of_list { @seats[next].previous = previous }
  if previous != end_of_list {
    @seats[previous].next = next
  } else {
    @parties[party].first_complete = next
  }
}

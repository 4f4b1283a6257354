// What's always true of the watches, in the words that their claims use.

part of watches

// Each list grows at its front, and each item is given a greater height than those behind it. So a
// list has all its items if it starts at the highest, and each one leads to the next highest.
spec data Height { value: Int = 0 }

spec fn above(next: Height?) -> Height { Height { value: (next?.value else 0) + 1 } }

// The kind of list that a seat is in.
spec type Role = loose | watching | complete

spec fn Watches.has_room(self) -> Bool {
  @steps.size == @owners.size
    and @is_offered.size == @owners.size
    and @steps.size <= end_of_list
    and @seats.size <= end_of_list
    and (every owner in @owners { Int(owner) < @parties.size })
    and every seat in @seats {
      seat.step < @steps.size and seat.party == u32(@owners[seat.step])
    }
}

spec fn Watches.is_in_offer(self, step: Int, party: Int) -> Bool {
  require @has_room()

  0 <= step < @steps.size and @is_offered[step] and Int(@owners[step]) == party
}

// Each party's list has just the steps of its own that are offered.
spec fn Watches.links_offers(self) -> Bool {
  require @has_room()

  (every party, links in @parties {
    links.first_offered == end_of_list or @is_in_offer(links.first_offered, party)
  })
    and every step, links in @steps {
      party = Int(@owners[step])
      first = @parties[party].first_offered
      next = links.next_offered
      if @is_offered[step] {
        first < @steps.size
          and links.height.value <= @steps[first].height.value
          and (next == end_of_list
            or (@is_in_offer(next, party) and @steps[next].height.value < links.height.value))
          and every other, lower in @steps {
            if other != step
                and @is_in_offer(other, party)
                and lower.height.value <= links.height.value {
              next < @steps.size and lower.height.value <= @steps[next].height.value
            }
          }
      }
    }
}

spec fn Seat.shares_list_with(self, other: Seat) -> Bool {
  match @role {
    :loose => false
    :watching => other.role is :watching and other.step == @step
    :complete => other.role is :complete and other.party == @party
  }
}

// Whether the links lead to this seat from the one at `index`.
spec fn Watches.reaches(self, index: Int, seat: Seat) -> Bool {
  0 <= index < @seats.size
    and @seats[index].shares_list_with(seat)
    and seat.height.value <= @seats[index].height.value
}

// Each list of seats starts at its highest.
spec fn Watches.links_first_seats(self) -> Bool {
  require @has_room()

  (every step, links in @steps {
    first = links.first_watcher
    first == end_of_list
      or (first < @seats.size and @seats[first].role is :watching and @seats[first].step == step)
  })
    and (every party, links in @parties {
      first = links.first_complete
      first == end_of_list
        or (first < @seats.size
          and @seats[first].role is :complete
          and @seats[first].party == party)
    })
    and every seat in @seats {
      match seat.role {
        :loose => true
        :watching => @reaches(@steps[seat.step].first_watcher, seat)
        :complete => @reaches(@parties[seat.party].first_complete, seat)
      }
    }
}

spec fn Watches.links_next_seats(self) -> Bool {
  every index, seat in @seats {
    if seat.role is not :loose and seat.next != end_of_list {
      seat.next < @seats.size
        and seat.shares_list_with(@seats[seat.next])
        and @seats[seat.next].height.value < seat.height.value
        and (seat.role is :watching or @seats[seat.next].previous == index)
    }
  }
}

spec fn Watches.skips_no_seat(self) -> Bool {
  every index, seat in @seats {
    every other, lower in @seats {
      if other != index and @reaches(index, lower) { @reaches(seat.next, lower) }
    }
  }
}

spec fn Watches.links_previous_seats(self) -> Bool {
  require @has_room()

  every index, seat in @seats {
    if seat.role is :complete {
      if seat.previous == end_of_list {
        @parties[seat.party].first_complete == index
      } else {
        @reaches(seat.previous, seat) and @seats[seat.previous].next == index
      }
    }
  }
}

// The seats from `start` up to `end` have taken this role, and the rest have kept their places.
spec fn Watches.has_moved(self, start: Int, end: Int, role: Role, before: Watches) -> Bool {
  @seats.size == before.seats.size and every index, seat in @seats {
    earlier = before.seats[index]
    seat.step == earlier.step
      and seat.party == earlier.party
      and seat.table == earlier.table
      and if start <= index < end {
        seat.role == role
      } else {
        seat.role == earlier.role and seat.height == earlier.height
      }
  }
}

// An interaction is `unseated` only while it's between lists.
spec type Stage = unseated | watching(Int) | complete

spec fn Stage.role_of(self, index: Int) -> Role {
  match self {
    :unseated => :loose
    :watching(watched) => if watched == index { :watching } else { :loose }
    :complete => :complete
  }
}

spec fn Watches.has_tables(self) -> Bool {
  @stages.size == @tables.size
    and (every number, table in @tables {
      @table_of.get(table.interaction) is some(found) and found == number
    })
    and every interaction, number in @table_of {
      number < @tables.size and @tables[number].interaction == interaction
    }
}

// A table has one seat for each of its steps, and they're of different parties.
spec fn Watches.has_seats(self) -> Bool {
  (every number, table in @tables {
    table.first_seat < table.end_seat <= @seats.size
      and (every index in table.first_seat..table.end_seat { @seats[index].table == number })
      and every step in table.steps {
        any index in table.first_seat..table.end_seat { @seats[index].step == u32(step) }
      }
  })
    and every index, seat in @seats {
      seat.table < @tables.size
        and @tables[seat.table].first_seat <= index < @tables[seat.table].end_seat
        and @tables[seat.table].steps.has(Step(seat.step))
        and every other, neighbor in @seats {
          other == index or neighbor.table != seat.table or neighbor.party != seat.party
        }
    }
}

spec fn Watches.has_roles(self) -> Bool {
  every index, seat in @seats { seat.role == @stages[seat.table].role_of(index) }
}

spec fn Watches.has_seats_of(self, before: Watches) -> Bool {
  @seats.size == before.seats.size and every index, seat in @seats {
    earlier = before.seats[index]
    seat.step == earlier.step and seat.party == earlier.party and seat.table == earlier.table
  }
}

// Whether a table's stage fits the steps that are on offer.
spec fn Watches.is_current(self, number: Int) -> Bool {
  require 0 <= number < @tables.size

  match @stages[number] {
    :unseated => false
    :watching(index) => 0 <= index < @seats.size
      and @seats[index].table == number
      and not @is_offered[@seats[index].step]
    :complete => every seat in @seats { seat.table != number or @is_offered[seat.step] }
  }
}

spec fn Watches.seats_party(self, number: Int, party: u32) -> Bool {
  any seat in @seats { seat.table == number and seat.party == party }
}

// Between calls, each interaction is in the lists that it should be.
pub spec fn Watches.is_settled(self) -> Bool {
  @has_roles() and every number in 0..@tables.size { @is_current(number) }
}

pub spec fn Watches.has(self, interaction: u32) -> Bool { @table_of.has(interaction) }

pub spec fn Watches.steps_of(self, interaction: u32) -> [Step] {
  if @table_of.get(interaction) is some(number) { @tables[number].steps } else { [] }
}

pub spec fn Watches.offers(self, step: Step) -> Bool {
  Int(step) < @is_offered.size and @is_offered[Int(step)]
}

pub spec fn Watches.is_complete(self, interaction: u32) -> Bool {
  @table_of.get(interaction) is some(number) and @stages[number] is :complete
}

pub spec fn Watches.requires(self, interaction: u32, party: Party) -> Bool {
  @table_of.get(interaction) is some(number) and @seats_party(number, u32(party))
}

// Says what the two functions above mean, in terms of an interaction's steps.
pub proof fn explain(watches: Watches, interaction: u32) {
  require watches.is_settled(), watches.has(interaction)
  claim every step in watches.steps_of(interaction) { Int(step) < watches.owners.size }
  claim watches.is_complete(interaction)
    == every step in watches.steps_of(interaction) { watches.offers(step) }
  claim every party: Party {
    watches.requires(interaction, party)
      == any step in watches.steps_of(interaction) { watches.owners.get(Int(step)) == party }
  }
}

// Each interaction that's watched has 0 if it's complete, and otherwise 1.
pub spec fn Watches.is_shown_in(self, lacking: [u8]) -> Bool {
  every interaction: u32 {
    if @has(interaction) {
      interaction < lacking.size
        and lacking[interaction] == if @is_complete(interaction) { 0 } else { 1 }
    }
  }
}

// The rest have what they had.
pub spec fn Watches.spares(self, lacking: [u8], before: [u8]) -> Bool {
  lacking.size == before.size and every interaction, count in lacking {
    count == before[interaction] or (interaction <= u32.max_value() and @has(u32(interaction)))
  }
}

// Whether an offer by this party should report this.
pub spec fn Watches.is_news(self, found: Found, party: Party, before: Watches) -> Bool {
  @requires(found.interaction, party)
    and @is_complete(found.interaction)
    and found.was_complete == before.is_complete(found.interaction)
}

spec fn Watches.watches_step(self, number: Int, step: u32) -> Bool {
  require 0 <= number < @tables.size

  @stages[number] is :watching(index)
    and 0 <= index < @seats.size
    and @seats[index].table == number
    and @seats[index].step == step
}

pub spec fn Watches.can_seat(self, interaction: u32, required: [Required]) -> Bool {
  not @has(interaction) and not required.is_empty() and every at, each in required {
    @owners.get(Int(each.step)) == each.party
      and every earlier in 0..at { required[earlier].party != each.party }
  }
}

pub spec fn Watches.has_added(
  self,
  interaction: u32,
  required: [Required],
  before: Watches,
) -> Bool {
  @has(interaction)
    and @steps_of(interaction) == required.map(each => each.step)
    and every other: u32 {
      if other != interaction {
        @has(other) == before.has(other)
          and @steps_of(other) == before.steps_of(other)
          and @is_complete(other) == before.is_complete(other)
      }
    }
}

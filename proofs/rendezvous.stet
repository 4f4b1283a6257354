// How the engine's parts fit together.

part of rendezvous

spec fn Engine.is_seat_for(self, seat: Seat, step: Step) -> Bool {
  seat.step == step and @owner_of(step) == seat.party
}

// An interaction's offsets and listeners are the seats of the steps that it was declared with.
spec fn Engine.has_seats(self, interaction: u32) -> Bool {
  require interaction < @interactions.size, interaction < @matcher.required.size

  state = @interactions[interaction]
  required = @matcher.required[interaction]
  state.end_offset == state.first_offset + required.size
    and state.end_offset <= @offsets.size
    and (every at, step in required {
      @is_seat_for(state.origin.plus(@offsets[state.first_offset + at]), step)
    })
    and state.end_listener == state.first_listener + state.listening.size
    and state.end_listener <= @listeners.size
    and (every at, step in state.listening {
      @is_seat_for(@listeners[state.first_listener + at], step)
    })
    and @matcher.are_of_different_parties(required + state.listening)
}

// A complete interaction is queued just if its condition holds of the readings that are on offer.
spec fn Engine.is_up_to_date(self, interaction: u32) -> Bool {
  not @has_every_step(interaction)
    or (@has_shown_readings(interaction)
      and @agenda.ready.has(interaction) == @can_fire(interaction)
      and (@agenda.ready.is_in_line(interaction) or not @agenda.ready.has(interaction)))
}

spec fn has_either(complete: Complete, interaction: u32) -> Bool {
  complete.has(Found { interaction, was_complete: false })
    or complete.has(Found { interaction, was_complete: true })
}

spec fn Agenda.can_requeue(self, found: Found) -> Bool {
  found.interaction < @ready.count()
    and (@ready.is_in_line(found.interaction)
      or not (found.was_complete and @ready.has(found.interaction)))
}

spec fn Agenda.keeps(self, interaction: u32, before: Agenda<T>) -> Bool {
  interaction >= min(@shown.size, before.shown.size)
    or (@ready.keeps_place(interaction, before.ready)
      and identical(@shown[interaction], before.shown[interaction]))
}

spec fn Agenda.has_requeued(
  self,
  found: Found,
  interactions: [InteractionState<T>],
  offsets: [Offset],
  readings: [T?],
  before: Agenda<T>,
) -> Bool {
  number = found.interaction
  if number >= min(@shown.size, before.shown.size) or number >= interactions.size { return false }
  earlier = before.ready.rank(number)
  enabled_at = @ready.rank(number).enabled_at
  identical(@shown[number].by_party, readings)
    and @ready.has(number) == interactions[number].accepts(offsets, readings)
    and @ready.rank(number) == Rank { ..earlier, enabled_at }
    and (not @ready.has(number)
      or (@ready.is_in_line(number)
        and enabled_at
          == if found.was_complete and before.ready.has(number) {
            earlier.enabled_at
          } else {
            @clock
          }))
}

proof fn spares_strangers(before: Matcher, after: Matcher, party: Party, steps: [Step]) {
  require after.owners == before.owners, after.required == before.required
  require after.has_replaced_offer(party, steps, before)
  claim every each: u32 {
    after.requires(each, party) or after.offers_all(each) == before.offers_all(each)
  }
}

// Storing another shape doesn't change what the earlier interactions' conditions see.
proof fn conditions_see_the_same<T: Owned>(before: Engine<T>, offsets: [Offset]) {
  require before.offsets.is_prefix_of(offsets)
  claim every each: u32 {
    if before.is_declared(each) {
      before.interactions[each].accepts(offsets, before.agenda.shown[each].by_party)
        == before.interactions[each].accepts(before.offsets, before.agenda.shown[each].by_party)
    }
  }
}

// Lets a hub choose for itself which of the enabled interactions fires, and when.

part of rendezvous

// The parties of an interaction, each with its step in it.
internal data Cast { required: List<Seat>, listeners: List<Seat> }

internal fn Cast.size(self) -> Int { @required.size + @listeners.size }

internal fn Cast.seat(self, position: Int) -> Seat {
  @required.get(position) else @listeners[position - @required.size]
}

internal fn Engine.casts(self) -> List<Cast> {
  @interactions.map(state => Cast {
    required: @offsets[state.first_offset..state.end_offset].map(each => state.origin.plus(each)),
    listeners: copy @listeners[state.first_listener..state.end_listener],
  })
}

internal fn Engine.has_offer_of(self, step: Step) -> Bool { @matcher.is_offered(step) }

// An interaction's rank stays the same for as long as it's enabled.
internal fn Engine.rank_of(self, interaction: u32) -> Rank {
  require interaction < @interactions.size
  claim result == Rank {
    priority: @priority_of(interaction),
    enabled_at: @enabled_at(interaction),
    fired_at: @fired_at(interaction),
    interaction,
  }

  @agenda.ready.rank_now(interaction)
}

// Makes an offer, and returns the enabled interactions that require its party.
internal fn Engine.offer_and_list(
  edit self,
  party: Party,
  steps: [Step],
  take readings: T,
) -> List<u32> fails Refusal {
  claim @has_answered_offer(party, steps, readings, is_accepted: succeeds, before: old self)
  claim before Agenda.requeue(found: found) { (old @matcher).requires(found.interaction, party) }
  claim never uses InteractionState.holds except [Agenda.requeue]

  if Int(party) >= @readings.size { fail :unknown_party(party) }
  @offer_slowly(party, steps, readings)
  var enabled = @matcher.found.map(each => each.interaction)
  enabled.retain(each => @agenda.ready.has(each))
  enabled
}

// Fires an enabled interaction, whether or not it's the best. The listeners whose steps are
// `left_out` take no part, and keep their offers.
internal fn Engine.commit_chosen(
  edit self,
  interaction: u32,
  left_out: Set<Step> = Set(),
) -> Commit<T> {
  require @is_enabled(Interaction(interaction))
  claim u32(result.interaction) == interaction and (old self).allows(result)
  claim @has_given_up(result.participants, old self)
  claim every step in (old self).listeners_of(interaction) {
    if (old self).is_offered(step) and not left_out.has(step) {
      result.participants.any(each => each.step == step)
    }
  }

  claim every at, each in result.participants {
    at < @required_of(interaction).size or not left_out.has(each.step)
  }

  claim @has_taken_turn(interaction, old self)

  @fire(interaction, step => not left_out.has(step))
}

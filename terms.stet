// The words that the engine's claims are written in. None of this runs.

part of rendezvous

spec fn Engine.owner_of(self, step: Step) -> Party? { @matcher.owners.get(Int(step)) }

spec fn Engine.is_offered(self, step: Step) -> Bool { @matcher.offers(step) }

spec fn Engine.is_declared(self, interaction: u32) -> Bool { interaction < @interactions.size }

spec fn Engine.required_of(self, interaction: u32) -> [Step] {
  if @is_declared(interaction) { @matcher.required[interaction] } else { [] }
}

spec fn Engine.listeners_of(self, interaction: u32) -> [Step] {
  if @is_declared(interaction) { @interactions[interaction].listening } else { [] }
}

spec fn Engine.priority_of(self, interaction: u32) -> Int {
  if @is_declared(interaction) { @agenda.ready.rank(interaction).priority } else { 0 }
}

// What had been declared is still as it was.
spec fn Engine.keeps_declarations(self, before: Engine<T>) -> Bool {
  @readings.size >= before.readings.size
    and before.matcher.owners.is_prefix_of(@matcher.owners)
    and every each: u32 {
      if before.is_declared(each) {
        @is_declared(each)
          and @required_of(each) == before.required_of(each)
          and @listeners_of(each) == before.listeners_of(each)
          and @priority_of(each) == before.priority_of(each)
          and identical(@interactions[each].condition, before.interactions[each].condition)
      }
    }
}

spec fn Engine.keeps_offers(self, before: Engine<T>) -> Bool {
  (every step: Step { @is_offered(step) == before.is_offered(step) })
    and every party: Party { identical(@readings_of(party), before.readings_of(party)) }
}

// The party offers just these steps, and every other party has the steps and readings that it had.
spec fn Engine.has_replaced_offer(self, party: Party, steps: [Step], before: Engine<T>) -> Bool {
  (every step: Step {
    @is_offered(step)
      == if @owner_of(step) == party { steps.has(step) } else { before.is_offered(step) }
  })
    and every other: Party {
      other == party or identical(@readings_of(other), before.readings_of(other))
    }
}

// This is what the spec means by "enabled": every required step is offered, and the condition is
// true of what it was last shown. The engine claims that those are the readings now on offer.
spec fn Engine.can_fire(self, interaction: u32) -> Bool {
  @has_every_step(interaction)
    and @interactions[interaction].accepts(@offsets, @agenda.shown[interaction].by_party)
}

spec fn Engine.has_every_step(self, interaction: u32) -> Bool {
  @is_declared(interaction) and every step in @required_of(interaction) { @is_offered(step) }
}

spec fn InteractionState.accepts(self, offsets: [Offset], by_party: [T?]) -> Bool {
  condition = @condition else return true
  @end_offset <= offsets.size and condition(Readings {
    by_party,
    origin: @origin,
    offsets: offsets[@first_offset..@end_offset],
  })
}

// No required party's readings have changed since the condition was shown them. A condition is
// lent every party's readings, but `Readings` only lets it reach those.
spec fn Engine.has_shown_readings(self, interaction: u32) -> Bool {
  require @is_declared(interaction)

  every step in @required_of(interaction) {
    if @owner_of(step) is some(party) {
      identical(@agenda.shown[interaction].by_party.get(Int(party)), @readings.get(Int(party)))
    }
  }
}

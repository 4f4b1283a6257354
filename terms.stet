// The words that the engine's claims are written in. None of this runs.

part of rendezvous

spec fn Engine.owner_of(self, step: Step) -> Party? { @matcher.owners.get(Int(step)) }

spec fn Engine.is_offered(self, step: Step) -> Bool { @matcher.offers(step) }

spec fn Engine.is_declared(self, interaction: u32) -> Bool { interaction < @interactions.size }

spec fn Engine.required_of(self, interaction: u32) -> [Step] {
  if @is_declared(interaction) { @matcher.required[interaction] } else { [] }
}

spec fn Engine.listeners_of(self, interaction: u32) -> [Step] {
  if @is_declared(interaction) { @interactions[interaction].listening } else { [] }
}

spec fn Engine.priority_of(self, interaction: u32) -> Int {
  if @is_declared(interaction) { @agenda.ready.rank(interaction).priority } else { 0 }
}

// What had been declared is still as it was.
spec fn Engine.keeps_declarations(self, before: Engine<T>) -> Bool {
  @readings.size >= before.readings.size
    and before.matcher.owners.is_prefix_of(@matcher.owners)
    and every each: u32 {
      if before.is_declared(each) {
        @is_declared(each)
          and @required_of(each) == before.required_of(each)
          and @listeners_of(each) == before.listeners_of(each)
          and @priority_of(each) == before.priority_of(each)
          and identical(@interactions[each].condition, before.interactions[each].condition)
      }
    }
}

spec fn Engine.keeps_offers(self, before: Engine<T>) -> Bool {
  (every step: Step { @is_offered(step) == before.is_offered(step) })
    and every party: Party { identical(@readings_of(party), before.readings_of(party)) }
}

// The party offers just these steps, and every other party has the steps and readings that it had.
spec fn Engine.has_replaced_offer(self, party: Party, steps: [Step], before: Engine<T>) -> Bool {
  (every step: Step {
    @is_offered(step)
      == if @owner_of(step) == party { steps.has(step) } else { before.is_offered(step) }
  })
    and every other: Party {
      other == party or identical(@readings_of(other), before.readings_of(other))
    }
}

// What an offer does. It's accepted just if the party and all its steps are right, and then it
// replaces the party's last. One that's refused changes nothing.
spec fn Engine.has_answered_offer(
  self,
  party: Party,
  steps: [Step],
  readings: T,
  is_accepted: Bool,
  before: Engine<T>,
) -> Bool {
  is_valid = Int(party) < @party_count() and every step in steps { @owner_of(step) == party }
  if not is_accepted { return not is_valid and identical(self, before) }
  is_valid
    and identical(@readings_of(party), some(readings))
    and @has_replaced_offer(party, steps, before)
}

// This is what the spec means by "enabled": every required step is offered, and the condition is
// true of what it was last shown. The engine claims that those are the readings now on offer.
spec fn Engine.can_fire(self, interaction: u32) -> Bool {
  @has_every_step(interaction)
    and @interactions[interaction].accepts(@offsets, @agenda.shown[interaction].by_party)
}

spec fn Engine.has_every_step(self, interaction: u32) -> Bool {
  @is_declared(interaction) and every step in @required_of(interaction) { @is_offered(step) }
}

spec fn InteractionState.accepts(self, offsets: [Offset], by_party: [T?]) -> Bool {
  if @condition is none { return true }
  if @end_offset > offsets.size { return false }
  shown = Readings { by_party, origin: @origin, offsets: offsets[@first_offset..@end_offset] }
  is_true_of(@condition, shown)
}

// The condition returns, and returns true. A user's may panic or never end, and a claim that simply
// called it couldn't then be proved.
spec fn is_true_of<T: Owned>(condition: Condition<T>?, readings: Readings<T>) -> Bool {
  if verdict_of(condition, readings) returns verdict { return verdict }
  false
}

// This is the claims' own call of a condition. The engine mustn't use it, or one slip would change
// both. It's an ordinary function because a claim can only ask whether one of those returns. It
// takes an optional so that it can return even in a program that stores no condition.
fn verdict_of<T: Owned>(condition: Condition<T>?, readings: Readings<T>) -> Bool {
  test = condition else return true
  test(readings)
}

// No required party's readings have changed since the condition was shown them. A condition is
// lent every party's readings, but `Readings` only lets it reach those.
spec fn Engine.has_shown_readings(self, interaction: u32) -> Bool {
  require @is_declared(interaction)

  every step in @required_of(interaction) {
    if @owner_of(step) is some(party) {
      identical(@agenda.shown[interaction].by_party.get(Int(party)), @readings.get(Int(party)))
    }
  }
}

// These two are times on the engine's own clock, and only their order means anything.
spec fn Engine.enabled_at(self, interaction: u32) -> Int {
  if @is_declared(interaction) { @agenda.ready.rank(interaction).enabled_at } else { 0 }
}

spec fn Engine.fired_at(self, interaction: u32) -> Int {
  if @is_declared(interaction) { @agenda.ready.rank(interaction).fired_at } else { 0 }
}

// What stays enabled through a call keeps its time. What the call enables shares one time, which is
// later than that of everything that was enabled before. So the earliest is the longest enabled.
spec fn Engine.keeps_ages(self, before: Engine<T>) -> Bool {
  every each: u32 {
    if @can_fire(each) {
      if before.can_fire(each) {
        @enabled_at(each) == before.enabled_at(each)
      } else {
        @enabled_at(each) == @agenda.clock
          and every older: u32 { before.enabled_at(older) < @enabled_at(each) }
      }
    }
  }
}

spec fn Engine.keeps_turns(self, before: Engine<T>) -> Bool {
  every each: u32 { @fired_at(each) == before.fired_at(each) }
}

// The interaction goes behind all the others in the next exact tie, and they keep their turns.
spec fn Engine.has_taken_turn(self, interaction: u32, before: Engine<T>) -> Bool {
  every each: u32 {
    if each == interaction {
      every other: u32 { @fired_at(each) > before.fired_at(other) }
    } else {
      @fired_at(each) == before.fired_at(each)
    }
  }
}

// The spec's two rules, and then the two in NOTES.md for an exact tie.
spec fn Engine.outranks(self, a: u32, b: u32) -> Bool {
  if @priority_of(a) != @priority_of(b) { return @priority_of(a) > @priority_of(b) }
  if @enabled_at(a) != @enabled_at(b) { return @enabled_at(a) < @enabled_at(b) }
  if @fired_at(a) != @fired_at(b) { return @fired_at(a) < @fired_at(b) }
  a < b
}

spec fn Engine.are_in_order(self, commits: [Commit<T>]) -> Bool {
  every later in 0..commits.size {
    every earlier in 0..later {
      not @outranks(u32(commits[later].interaction), u32(commits[earlier].interaction))
    }
  }
}

// A listener that's offering its step is left out only if an earlier commit takes its offer.
spec fn Engine.have_their_listeners(self, commits: [Commit<T>]) -> Bool {
  every at, commit in commits {
    every step in @listeners_of(u32(commit.interaction)) {
      if @is_offered(step) {
        commit.participants.any(each => each.step == step)
          or any earlier in 0..at { @takes_owner_of(commits[earlier], step) }
      }
    }
  }
}

// The commit takes a party that the interaction requires, and has no worse a right to it.
spec fn Engine.gives_way(self, interaction: u32, commit: Commit<T>) -> Bool {
  not @outranks(interaction, u32(commit.interaction))
    and any step in @required_of(interaction) { @takes_owner_of(commit, step) }
}

spec fn Engine.takes_owner_of(self, commit: Commit<T>, step: Step) -> Bool {
  commit.participants.any(each => @owner_of(step) == each.party)
}

// Whether this commit could happen now, if no other went first.
spec fn Engine.allows(self, commit: Commit<T>) -> Bool {
  interaction = u32(commit.interaction)
  @can_fire(interaction)
    and @is_cast_of(interaction, commit.participants)
    and @meets_condition(interaction, commit.participants)
}

// These start with every required step, in order, and any other step is a listener's.
spec fn Engine.is_cast_of(self, interaction: u32, participants: [Participant<T>]) -> Bool {
  required = @required_of(interaction)
  participants.size >= required.size
    and (every at, step in required { participants[at].step == step })
    and every each in participants {
      required.has(each.step) or @listeners_of(interaction).has(each.step)
    }
}

// Any condition is true of some `Readings` that has just the required participants' readings.
spec fn Engine.meets_condition(self, interaction: u32, participants: [Participant<T>]) -> Bool {
  require @is_declared(interaction), participants.size >= @required_of(interaction).size

  state = @interactions[interaction]
  if state.condition is none { return true }
  shown = Readings {
    by_party: @agenda.shown[interaction].by_party,
    origin: state.origin,
    offsets: @offsets[state.first_offset..state.end_offset],
  }

  is_true_of(state.condition, shown)
    and shown.count() == @required_of(interaction).size
    and every at in 0..shown.count() { shown.has_at(at, participants[at].readings) }
}

spec fn Readings.has_at(self, position: Int, readings: T) -> Bool {
  0 <= position < @offsets.size
    and @by_party.get(Int(@origin.plus(@offsets[position]).party)) is some(some(found))
    and identical(found, readings)
}

// These are different parties, each with a step and the readings that it was offering. Their offers
// have gone since `before`, and no others have changed.
spec fn Engine.has_given_up(self, participants: [Participant<T>], before: Engine<T>) -> Bool {
  (every at, each in participants {
    before.owner_of(each.step) == each.party
      and before.is_offered(each.step)
      and identical(some(each.readings), before.readings_of(each.party))
      and not @has_offer(each.party)
      and every earlier in 0..at { participants[earlier].party != each.party }
  })
    and (every party: Party {
      identical(@readings_of(party), before.readings_of(party))
        or participants.any(each => each.party == party)
    })
    and every step: Step {
      @is_offered(step)
        == (before.is_offered(step) and before.owner_of(step) is some(party) and @has_offer(party))
    }
}

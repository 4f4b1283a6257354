// What's always true of a matcher, and why an offer keeps its counts right.

part of matcher

spec fn Matcher.has_steps(self) -> Bool {
  @bits.size == @owners.size
    and @owners.size <= u32.max_value()
    and every owner in @owners { Int(owner) < @parties.size }
}

spec fn Matcher.has_interactions(self) -> Bool {
  @lacking.size == @required.size + window_size
    and @required.size <= Int(u32.max_value()) + 1
    and every steps in @required { @are_of_different_parties(steps) }
}

spec fn Matcher.state_of(self, step: Step) -> PartyState {
  require Int(step) < @owners.size, @has_steps()

  @parties[Int(@owners[Int(step)])]
}

// No two steps of a party share a bit, and the bits that are left aren't in its offer.
spec fn Matcher.has_bits(self) -> Bool {
  require @has_steps()

  (every state in @parties {
    state.step_count <= 8 and is_below(state.offered, state.step_count)
  })
    and every step, bit in @bits {
      bit <= 128
        and is_below(bit, @parties[Int(@owners[step])].step_count)
        and every other, owner in @owners {
          other == step or owner != @owners[step] or not meets(@bits[other], bit)
        }
    }
}

spec fn is_below(bits: u8, count: u8) -> Bool { count >= 8 or (bits >> count) == 0 }

spec fn bit_at(position: Int) -> u8 {
  if 0 <= position < 8 { u8(1 << position) } else { 0 }
}

spec fn Matcher.has_quick_steps(self) -> Bool {
  every party, state in @parties {
    (state.quick_steps == 0 or state.has_one_window_only())
      and is_below(state.quick_steps, state.step_count)
      and every position in 0..8 {
        step = state.first_step + position
        if meets(state.quick_steps, bit_at(position)) {
          @owners.get(step) is some(owner)
            and Int(owner) == party
            and @bits.get(step) == bit_at(position)
        }
      }
  }
}

spec fn Matcher.has_windows(self) -> Bool {
  every party, state in @parties {
    state.windows.is_laid_out_in(@older_windows) and every other, neighbor in @parties {
      other == party or neighbor.windows.is_apart_from(state.windows)
    }
  }
}

spec fn Matcher.has_bit_in_offer(self, step: Step) -> Bool {
  Int(step) < @owners.size and meets(@state_of(step).offered, @bits[Int(step)])
}

spec fn Matcher.lacks(self, steps: [Step]) -> Int {
  steps.count(step => not @has_bit_in_offer(step))
}

spec fn Matcher.counts(self, interaction: u32, step: Step) -> Bool {
  Int(step) < @owners.size
    and @bits[Int(step)] != 0
    and @state_of(step).windows.need(interaction) == @bits[Int(step)]
}

// Each interaction that isn't watched has the right count, and is in just its own parties' windows.
spec fn Matcher.is_counting(self) -> Bool {
  (every count in @lacking { count <= most_counted })
    and (every interaction: u32 {
      if interaction < @required.size and not @watches.has(interaction) {
        @required[interaction].size <= most_counted
          and @lacking[interaction] == @lacks(@required[interaction])
          and every step in @required[interaction] { @counts(interaction, step) }
      }
    })
    and every party, state in @parties {
      every interaction: Int {
        if state.windows.need(interaction) != 0 {
          0 <= interaction < @required.size
            and not @watches.has(u32(interaction))
            and any step in @required[interaction] { Int(@owners[Int(step)]) == party }
        }
      }
    }
}

spec fn Matcher.is_watched(self, step: Step) -> Bool {
  Int(step) < @owners.size and @state_of(step).is_watched
}

// The watches have the other interactions, and know which of their steps are offered.
spec fn Matcher.is_watching(self) -> Bool {
  @watches.is_settled()
    and @watches.is_shown_in(@lacking)
    and @watches.owners.is_prefix_of(@owners)
    and (every step: Step {
      (not @is_watched(step) or Int(step) < @watches.owners.size)
        and (@bits.get(Int(step)) != 0 or @is_watched(step))
        and if @watches.offers(step) { @offers(step) and @is_watched(step) }
    })
    and every interaction: u32 {
      if @watches.has(interaction) {
        interaction < @required.size
          and @watches.steps_of(interaction) == @required[interaction]
          and every step in @required[interaction] {
            @is_watched(step) and @watches.offers(step) == @offers(step)
          }
      }
    }
}

spec fn Matcher.has_room_to_count(self, step: Step, interaction: u32) -> Bool {
  Int(step) < @owners.size
    and @bits[Int(step)] != 0
    and @state_of(step).windows.has_room_for(interaction)
}

spec fn PartyState.differs_only_in(self, interaction: u32, before: PartyState) -> Bool {
  @offered == before.offered and @is_watched == before.is_watched and every other: Int {
    other == interaction or @windows.need(other) == before.windows.need(other)
  }
}

spec fn Matcher.has_only_started_watching(self, before: Matcher) -> Bool {
  @parties.size == before.parties.size
    and (every party, state in @parties {
      earlier = before.parties[party]
      identical(state.windows, earlier.windows)
        and state.offered == earlier.offered
        and (state.is_watched or not earlier.is_watched)
    })
    and (every step: Step { @watches.offers(step) == before.watches.offers(step) })
    and (@watches.is_settled() or not before.watches.is_settled())
}

spec fn Matcher.are_bits_of(self, offered: u8, party: Party, steps: [Step]) -> Bool {
  require Int(party) < @parties.size

  is_below(offered, @parties[Int(party)].step_count) and every step: Step {
    if @owner_of(step) == party and @bits[Int(step)] != 0 {
      meets(offered, @bits[Int(step)]) == steps.has(step)
    }
  }
}

proof fn counts_stay(before: Matcher, after: Matcher) {
  require every step: Step {
    after.has_bit_in_offer(step) == before.has_bit_in_offer(step)
  }

  claim every steps in before.required { after.lacks(steps) == before.lacks(steps) }
}

proof fn nothing_lacking_means_complete(matcher: Matcher, interaction: u32) {
  require matcher.is_counting(), matcher.is_watching(), interaction < matcher.required.size
  claim matcher.is_complete(interaction) == matcher.offers_all(interaction)
  claim if matcher.watches.has(interaction) {
    matcher.watches.is_complete(interaction) == matcher.offers_all(interaction)
      and every party: Party {
        matcher.watches.requires(interaction, party) == matcher.requires(interaction, party)
      }
  }

  if matcher.watches.has(interaction) { watches.explain(matcher.watches, interaction) }
}

// Whether a step's bit would be in an offer, if this party offered these bits.
spec fn Matcher.would_offer(self, step: Step, party: Party, offered: u8) -> Bool {
  if @owner_of(step) == party { meets(offered, @bits[Int(step)]) } else { @has_bit_in_offer(step) }
}

spec fn Matcher.would_lack(self, steps: [Step], party: Party, offered: u8) -> Int {
  steps.count(step => not @would_offer(step, party, offered))
}

// An interaction has at most one step of a party's, so that step alone changes its count.
proof fn one_step_changes(matcher: Matcher, party: Party, offered: u8, interaction: u32) {
  require matcher.is_counting(), Int(party) < matcher.parties.size
  require interaction < matcher.required.size, not matcher.watches.has(interaction)

  spec steps = matcher.required[interaction]
  spec state = matcher.parties[Int(party)]
  claim matcher.would_lack(steps, party, offered) == recounted(
    matcher.lacking[interaction],
    state.windows.need(interaction),
    state.offered,
    offered,
  )
  claim 0 <= matcher.would_lack(steps, party, offered) <= most_counted

  if steps.find_where(step => matcher.owner_of(step) == party) is some(at) {
    count_differs_at(
      steps,
      at,
      step => not matcher.would_offer(step, party, offered),
      step => not matcher.has_bit_in_offer(step),
    )
  } else {
    count_same(
      steps,
      step => not matcher.would_offer(step, party, offered),
      step => not matcher.has_bit_in_offer(step),
    )
  }
}

proof fn counts_will_fit(matcher: Matcher, party: Party, offered: u8) {
  require matcher.is_counting(), Int(party) < matcher.parties.size

  spec state = matcher.parties[Int(party)]
  claim state.windows.can_recount(matcher.lacking, state.offered, offered)
}

// The party's offer has these bits now, and the counted interactions have been recounted.
spec fn Matcher.has_recounted(self, party: Party, offered: u8, before: Matcher) -> Bool {
  require Int(party) < before.parties.size

  state = before.parties[Int(party)]
  @owners == before.owners
    and @bits == before.bits
    and @required == before.required
    and identical(@parties, before.parties.with_item_at(Int(party), PartyState {
      ..state,
      offered,
    }))
    and (every interaction: u32 { @watches.has(interaction) == before.watches.has(interaction) })
    and every interaction, count in @lacking {
      if interaction < @required.size and @watches.has(u32(interaction)) {
        count <= most_counted
      } else {
        count == recounted(
          before.lacking[interaction],
          state.windows.need(interaction),
          state.offered,
          offered,
        )
      }
    }
}

proof fn recount_is_right(before: Matcher, after: Matcher, party: Party, offered: u8) {
  require before.is_counting(),
    Int(party) < before.parties.size,
    after.has_recounted(party, offered, before)
  claim after.is_counting()

  counts_will_fit(before, party, offered)
  prove every step: Step {
    after.has_bit_in_offer(step) == before.would_offer(step, party, offered)
  }

  prove every interaction: u32 {
    if interaction < after.required.size and not after.watches.has(interaction) {
      after.lacking[interaction] == after.lacks(after.required[interaction])
    }
  } by {
    one_step_changes(before, party, offered, interaction)
  }
}

// Between them, the windows and the watches report just what they should.
proof fn reports_are_right(before: Matcher, after: Matcher, party: Party, offered: u8) {
  require before.is_valid(), after.is_valid()
  require Int(party) < before.parties.size, after.has_recounted(party, offered, before)

  spec state = before.parties[Int(party)]
  claim every found: Found {
    after.is_news(found, party, before)
      == (windows.is_news(
        found,
        state.windows.need(found.interaction),
        after.lacking,
        state.offered,
        offered,
      ) or (state.is_watched and after.watches.is_news(found, party, before.watches)))
  } by {
    unfold before.is_valid()
    unfold after.is_valid()
    if found.interaction < before.required.size {
      nothing_lacking_means_complete(before, found.interaction)
      nothing_lacking_means_complete(after, found.interaction)
    }

    cases after.watches.has(found.interaction)
  }
}

// A step that `quick_offer` takes has the bit that its distance from the first says.
proof fn quick_step_has_its_bit(matcher: Matcher, party: Party, step: Step, offset: u32) {
  require Int(party) < matcher.parties.size, offset < 8
  require offset == u32(step) -% matcher.parties[Int(party)].first_step
  require meets(matcher.parties[Int(party)].quick_steps, bit_at(offset))
  claim matcher.owner_of(step) == party
  claim every other: Step {
    if matcher.owner_of(other) == party {
      meets(bit_at(offset), matcher.bits[Int(other)]) == (other == step)
    }
  }

  prove Int(step) == Int(matcher.parties[Int(party)].first_step) + offset
  prove matcher.bits.get(Int(step)) == bit_at(offset)
}

proof fn next_bit_is_new(bit: u8, count: u8) {
  require count < 8, bit == 1 << count
  claim bit == bit_at(count) and 0 < bit <= 128 and is_below(bit, u8(count + 1))
  claim every bits: u8 {
    every position in 0..8 {
      meets(bits | bit, bit_at(position)) == (meets(bits, bit_at(position)) or position == count)
    }
  }

  claim every bits: u8 {
    if is_below(bits, count) {
      not meets(bits, bit) and not meets(bit, bits) and is_below(bits, u8(count + 1))
    }
  }
}

proof fn bits_have_their_parts(bits: u8, allowed: u8, a: u8, b: u8, c: u8, d: u8) {
  require bits == (a | b | c | d), (bits & ~allowed) == 0
  claim every bit: u8 {
    meets(bits, bit) == (meets(a, bit) or meets(b, bit) or meets(c, bit) or meets(d, bit))
  }

  claim a == 0 or meets(allowed, a), b == 0 or meets(allowed, b)
  claim c == 0 or meets(allowed, c), d == 0 or meets(allowed, d)
  claim every count: u8 { is_below(bits, count) or not is_below(allowed, count) }
}

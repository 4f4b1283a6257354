// Keeps track of the steps that are on offer, and of the interactions that are *complete*, which
// means that all their required steps are. It knows nothing of readings, conditions or priorities.
//
// Most interactions are *counted*. Each has a byte that says how many steps it lacks, which
// windows.stet updates. That would be slow for a party in thousands of interactions, so those that
// don't fit in a few windows go to watches.stet.

part proofs/matcher

import ./rendezvous { Party, Step }
import ./watches { Found, Required, Watches }
import ./windows { Complete, Window, Windows, meets, most_counted, recounted, window_size }

pub type Matcher {
  parties: List<PartyState> = [],
  pub readonly owners: List<Party> = [],  // By step.
  bits: List<u8> = [],  // By step. A party's first eight steps have a bit, and the rest have 0.

  // By interaction, and then room for the last one's window. A watched one has 0 or 1.
  lacking: List<u8> = List.filled(window_size, 0),
  older_windows: List<Window> = [],
  watches: Watches = Watches.new(),
  pub readonly found: List<Found> = [],                                 // By the last `set_offer`.
  pub readonly required: ProofOnly<List<List<Step>>> = proof_only([]),  // By interaction.
}
  claim @has_steps()
  claim @has_interactions()
  claim @has_bits()
  claim @has_quick_steps()
  claim @has_windows()

type PartyState {
  windows: Windows = Windows.new(),
  first_step: u32 = 0,
  step_count: u8 = 0,   // Of the steps that have a bit.
  offered: u8 = 0,      // The bits of the steps in its offer.
  quick_steps: u8 = 0,  // The bits of its steps that `quick_offer` can take.
  is_watched: Bool = false,
}

// This is true between calls.
pub spec fn Matcher.is_valid(self) -> Bool {
  opaque

  claim every interaction: u32 {
    if result and interaction < @required.size {
      @is_complete(interaction) == @offers_all(interaction)
    }
  } by {
    nothing_lacking_means_complete(self, interaction)
  }

  @is_counting() and @is_watching()
}

pub spec fn Matcher.party_count(self) -> Int { @parties.size }

pub spec fn Matcher.offers(self, step: Step) -> Bool {
  if @bits.get(Int(step)) == 0 { @watches.offers(step) } else { @has_bit_in_offer(step) }
}

pub spec fn Matcher.offers_all(self, interaction: u32) -> Bool {
  interaction < @required.size and every step in @required[interaction] { @offers(step) }
}

pub spec fn Matcher.requires(self, interaction: u32, party: Party) -> Bool {
  interaction < @required.size
    and any step in @required[interaction] { @owners.get(Int(step)) == party }
}

pub spec fn Matcher.are_of_different_parties(self, steps: [Step]) -> Bool {
  (every step in steps { Int(step) < @owners.size }) and every later in 0..steps.size {
    every earlier in 0..later { @owners[Int(steps[earlier])] != @owners[Int(steps[later])] }
  }
}

// The party offers just these steps, and the others offer what they did.
pub spec fn Matcher.has_replaced_offer(self, party: Party, steps: [Step], before: Matcher) -> Bool {
  every step: Step {
    @offers(step)
      == if @owners.get(Int(step)) == party { steps.has(step) } else { before.offers(step) }
  }
}

// Whether an offer by this party should report this.
pub spec fn Matcher.is_news(self, found: Found, party: Party, before: Matcher) -> Bool {
  @requires(found.interaction, party)
    and @offers_all(found.interaction)
    and found.was_complete == before.offers_all(found.interaction)
}

pub spec fn Matcher.has_offers_of(self, before: Matcher) -> Bool {
  every step: Step { @offers(step) == before.offers(step) }
}

pub fn Matcher.new() -> Matcher {
  claim result.is_valid() and result.party_count() == 0
  claim result.owners.is_empty() and result.required.is_empty()

  Matcher {}
}

pub fn Matcher.step_count(self) -> Size { @owners.size }

pub fn Matcher.owner_of(self, step: Step) -> Party? { @owners.get(Int(step)) }

pub fn Matcher.is_complete(self, interaction: u32) -> Bool { @lacking[interaction] == 0 }

pub fn Matcher.is_offered(self, step: Step) -> Bool {
  claim result == @offers(step)

  bit = @bits[Int(step)]
  if bit == 0 { return @watches.is_offered(step) }
  (@parties[Int(@owners[Int(step)])].offered & bit) != 0
}

pub fn Matcher.prefetch(self, party: Int) { @parties.prefetch(party) }

pub fn Matcher.add_party(edit self) {
  proved require @is_valid()
  claim @is_valid() and @has_offers_of(old self) and @party_count() == (old self).party_count() + 1

  @parties.push(PartyState {})
  proof counts_stay(old self, self)
}

pub fn Matcher.add_step(edit self, party: Party) {
  proved require @is_valid() and @owners.size < u32.max_value() and Int(party) < @party_count()
  claim @is_valid() and @has_offers_of(old self) and @owners == old @owners + [party]

  is_full = @parties[Int(party)].step_count == 8
  @give_bit(party)
  if is_full or @parties[Int(party)].is_watched { @start_watching(party) }
  proof counts_stay(old self, self)
}

// Adds a step, with the party's next bit if there's one left.
fn Matcher.give_bit(edit self, party: Party) {
  proved require @owners.size < u32.max_value() and Int(party) < @party_count()
  claim @owners == old @owners + [party] and (old @bits).is_prefix_of(@bits)
  claim (@bits[old @bits.size] == 0) == ((old @parties)[Int(party)].step_count == 8)
  claim not meets((old @parties)[Int(party)].offered, @bits[old @bits.size])
  claim every each, state in @parties {
    earlier = (old @parties)[each]
    identical(state.windows, earlier.windows)
      and state.offered == earlier.offered
      and state.is_watched == earlier.is_watched
  }

  step = u32(@owners.size)
  @owners.push(party)
  edit state = @parties[Int(party)]
  if state.step_count == 8 { return @bits.push(0) }

  bit = u8(1) << state.step_count
  proof next_bit_is_new(bit, state.step_count)
  prove state.step_count != 0 or state.quick_steps == 0
  if state.step_count == 0 { state.first_step = step }
  if step - state.first_step == state.step_count and state.has_one_window_only() {
    state.quick_steps |= bit
  }

  state.step_count += 1
  @bits.push(bit)
}

fn PartyState.has_one_window_only(self) -> Bool { @windows.has_only_one() and not @is_watched }

pub fn Matcher.add_interaction(edit self, required: [Step]) {
  proved require @is_valid() and @are_of_different_parties(required) and not required.is_empty()
  claim @is_valid() and @has_offers_of(old self) and @required == old @required + [required]

  interaction = u32(@lacking.size - window_size)
  has_room = required.size <= most_counted and windows.has_room_for(required.size, @older_windows)
  if has_room and required.all(step => @can_count(step, interaction)) {
    @add_counted(interaction, required)
  } else {
    @add_watched(interaction, required)
  }
}

fn Matcher.add_counted(edit self, interaction: u32, required: [Step]) {
  proved require @is_valid() and @are_of_different_parties(required) and not required.is_empty()
  proved require interaction == @required.size and required.size <= most_counted
  proved require windows.has_room_for(required.size, @older_windows)
  proved require every step in required { @has_room_to_count(step, interaction) }
  claim @is_valid() and @has_offers_of(old self) and @required == old @required + [required]

  for at, step in required {
    invariant @older_windows.size <= old @older_windows.size + at * windows.most_windows
    invariant every later in at..required.size {
      identical(@state_of(required[later]).windows, (old self).state_of(required[later]).windows)
    }

    invariant every done in 0..at { @counts(interaction, required[done]) }
    invariant every party, state in @parties {
      state.differs_only_in(interaction, (old @parties)[party])
        and (state.windows.need(interaction) == 0
          or any each in required { Int(@owners[Int(each)]) == party })
    }

    @count(step, interaction)
  }

  count = u8(required.count(step => not @is_offered(step)))
  proof count_same(required, step => not @is_offered(step), step => not @has_bit_in_offer(step))
  spec counted = self
  @record(interaction, required, count)
  proof counts_stay(old self, self)
  proof count_same(
    required,
    step => not counted.has_bit_in_offer(step),
    step => not @has_bit_in_offer(step),
  )
  prove @is_counting()
  prove @is_watching()
}

fn Matcher.add_watched(edit self, interaction: u32, required: [Step]) {
  proved require @is_valid() and @are_of_different_parties(required) and not required.is_empty()
  proved require interaction == @required.size
  claim @is_valid() and @has_offers_of(old self) and @required == old @required + [required]

  for at, step in required {
    invariant @is_watching() and @has_only_started_watching(old self)
    invariant every done in 0..at { @is_watched(required[done]) }

    @start_watching(@owners[Int(step)])
  }

  seats = required.map(step => Required {
    party: @owners[Int(step)],
    step,
    is_offered: @is_offered(step),
  })

  prove every at, step in required {
    seats[at].step == step and seats[at].is_offered == @offers(step)
  }

  prove seats.map(each => each.step) == required
  is_complete = @watches.add(interaction, seats)
  prove @has_offers_of(old self)
  prove every step in required { @is_watched(step) and @watches.offers(step) == @offers(step) }
  @record(interaction, required, u8(not is_complete))
  proof counts_stay(old self, self)
  prove @is_counting()
  prove @is_watching()
}

inline fn Matcher.record(edit self, interaction: u32, required: [Step], lacking: u8) {
  proved require interaction == @required.size and @are_of_different_parties(required)

  @lacking.push(0)
  @lacking[interaction] = lacking
  @required = proof_only(@required + [required])
}

fn Matcher.can_count(self, step: Step, interaction: u32) -> Bool {
  claim if result { @has_room_to_count(step, interaction) }

  @bits[Int(step)] != 0
    and @parties[Int(@owners[Int(step)])].windows.can_add(interaction, @older_windows)
}

fn Matcher.count(edit self, step: Step, interaction: u32) {
  proved require @has_room_to_count(step, interaction) and windows.has_room_for(1, @older_windows)
  proved require @state_of(step).windows.need(interaction) == 0
  claim @counts(interaction, step)
    and @older_windows.size <= old @older_windows.size + windows.most_windows
  claim every party, state in @parties {
    state.differs_only_in(interaction, (old @parties)[party])
      and (party == Int(@owners[Int(step)])
        or identical(state.windows, (old @parties)[party].windows))
  }

  edit state = @parties[Int(@owners[Int(step)])]
  state.windows.add(interaction, @bits[Int(step)], edit @older_windows)
  if not state.windows.has_only_one() { state.quick_steps = 0 }
}

// Makes sure that the watches have room for all of a party's steps, and hear of its offers.
fn Matcher.start_watching(edit self, party: Party) {
  proved require @watches.owners.is_prefix_of(@owners)
  claim @has_only_started_watching(old self) and @watches.owners == @owners
  claim Int(party) < @parties.size and @parties[Int(party)].is_watched

  @watches.grow_to(@parties.size, @owners)
  @parties[Int(party)].is_watched = true
  @parties[Int(party)].quick_steps = 0
}

// Does what `set_offer` does, with no loop and no table of steps, for the usual offer: up to four
// steps that were declared in a row, by a party with one window. For any other offer, including one
// of a step that isn't the party's, it changes nothing and returns none.
pub inline fn Matcher.quick_offer(edit self, party: Party, steps: [Step]) -> Complete? {
  proved require @is_valid() and Int(party) < @party_count()
  claim if result is some(complete) {
    @is_valid()
      and @has_replaced_offer(party, steps, old self)
      and (every step in steps { @owner_of(step) == party })
      and every each: Found { complete.has(each) == @is_news(each, party, old self) }
  } else {
    identical(self, old self)
  }

  if not 1 <= steps.size <= 4 { return none }
  PartyState { first_step, quick_steps, .. } = @parties[Int(party)]

  // These four positions cover the list, whatever its size. An earlier step wraps to a large
  // offset.
  a = u32(steps[0]) -% first_step
  b = u32(steps[(steps.size - 1) >> 1]) -% first_step
  c = u32(steps[steps.size >> 1]) -% first_step
  d = u32(steps[steps.size - 1]) -% first_step
  offered = try bits_among(quick_steps, a, b, c, d)
  proof {
    bits_have_their_parts(offered, quick_steps, bit_at(a), bit_at(b), bit_at(c), bit_at(d))
    quick_step_has_its_bit(self, party, steps[0], a)
    quick_step_has_its_bit(self, party, steps[(steps.size - 1) >> 1], b)
    quick_step_has_its_bit(self, party, steps[steps.size >> 1], c)
    quick_step_has_its_bit(self, party, steps[steps.size - 1], d)
  }

  @set_bits_quickly(party, offered)
}

// Returns the bits at these four positions, or none unless they're all allowed.
inline fn bits_among(allowed: u8, a: u32, b: u32, c: u32, d: u32) -> u8? {
  claim if result is some(bits) {
    a < 8
      and b < 8
      and c < 8
      and d < 8
      and bits == (bit_at(a) | bit_at(b) | bit_at(c) | bit_at(d))
      and (bits & ~allowed) == 0
  }

  if (a | b | c | d) >= 8 { return none }
  bits = (1 << (a & 7)) | (1 << (b & 7)) | (1 << (c & 7)) | (1 << (d & 7))
  if (bits & ~Int(allowed)) != 0 { return none }
  u8(bits)
}

inline fn Matcher.set_bits_quickly(edit self, party: Party, offered: u8) -> Complete {
  proved require @is_valid() and Int(party) < @party_count()
  proved require @parties[Int(party)].has_one_window_only()
  proved require is_below(offered, @parties[Int(party)].step_count)
  claim @is_valid() and every each: Found { result.has(each) == @is_news(each, party, old self) }
  claim every step: Step {
    @offers(step)
      == if @owner_of(step) == party {
        meets(offered, @bits[Int(step)])
      } else {
        (old self).offers(step)
      }
  }

  // No count leaves its byte, so one addition can update them all.
  proof counts_will_fit(self, party, offered)
  edit state = @parties[Int(party)]
  complete =
    state.windows.recount_only(edit @lacking, replace(edit state.offered, offered), offered)
  proof recount_is_right(old self, self, party, offered)
  proof reports_are_right(old self, self, party, offered)
  complete
}

// Replaces a party's offer with some of its own steps, and lists the party's complete interactions
// in `found`.
pub inline fn Matcher.set_offer(edit self, party: Party, steps: [Step]) {
  proved require @is_valid() and Int(party) < @party_count()
  proved require every step in steps { @owner_of(step) == party }
  claim @is_valid() and @has_replaced_offer(party, steps, old self)
  claim every each: Found { @found.has(each) == @is_news(each, party, old self) }

  @found.clear()
  offered = @bits_of(party, steps)
  proof counts_will_fit(old self, party, offered)
  before = replace(edit @parties[Int(party)].offered, offered)
  @parties[Int(party)].windows.recount(@older_windows, edit @lacking, before, offered, edit @found)
  if @parties[Int(party)].is_watched {
    @watches.set_offer(party, steps, edit @lacking, edit @found)
  }

  proof recount_is_right(old self, self, party, offered)
  proof reports_are_right(old self, self, party, offered)
}

inline fn Matcher.bits_of(self, party: Party, steps: [Step]) -> u8 {
  proved require Int(party) < @party_count() and every step in steps { @owner_of(step) == party }
  claim @are_bits_of(result, party, steps)

  var offered: u8 = 0
  for at, step in steps {
    invariant @are_bits_of(offered, party, steps[..at])

    prove every bit: u8 {
      meets(offered | @bits[Int(step)], bit)
        == (meets(offered, bit) or meets(@bits[Int(step)], bit))
    }

    offered |= @bits[Int(step)]
  }

  offered
}

pub inline fn Matcher.clear_offer(edit self, party: Party) {
  proved require @is_valid() and Int(party) < @party_count()
  claim @is_valid() and @has_replaced_offer(party, [], old self)

  if @parties[Int(party)].quick_steps == 0 { return @clear_slowly(party) }
  _ = @set_bits_quickly(party, 0)
}

// `simd` only keeps this out of line.
simd fn Matcher.clear_slowly(edit self, party: Party) {
  proved require @is_valid() and Int(party) < @party_count()
  claim @is_valid() and @has_replaced_offer(party, [], old self)

  @set_offer(party, [])
}

// Keeps track of the steps that are on offer, and of the interactions that are *complete*, which
// means that all their required steps are. It knows nothing of readings, conditions or priorities.
//
// Most interactions are *counted*. Each has a byte that says how many steps it lacks, which
// windows.stet updates. That would be slow for a party in thousands of interactions, so those that
// don't fit in a few windows go to watches.stet.

import ./rendezvous { Party, Step }
import ./watches { Found, Required, Watches }
import ./windows { Complete, Window, Windows, most_counted, window_size }

pub type Matcher {
  parties: List<PartyState> = [],
  owners: List<Party> = [],  // By step.
  bits: List<u8> = [],  // By step. A party's first eight steps have a bit, and the rest have 0.

  // By interaction, and then room for the last one's window. A watched one has 0 or 1.
  lacking: List<u8> = List.filled(window_size, 0),
  older_windows: List<Window> = [],
  watches: Watches = Watches.new(),
  pub readonly found: List<Found> = [],  // By the last `set_offer`.
}

type PartyState {
  windows: Windows = Windows.new(),
  first_step: u32 = 0,
  step_count: u8 = 0,   // Of the steps that have a bit.
  offered: u8 = 0,      // The bits of the steps in its offer.
  quick_steps: u8 = 0,  // The bits of its steps that `quick_offer` can take.
  is_watched: Bool = false,
}

pub fn Matcher.new() -> Matcher { Matcher {} }

pub fn Matcher.step_count(self) -> Size { @owners.size }

pub fn Matcher.owner_of(self, step: Step) -> Party? { @owners.get(Int(step)) }

pub fn Matcher.is_complete(self, interaction: u32) -> Bool { @lacking[interaction] == 0 }

pub fn Matcher.is_offered(self, step: Step) -> Bool {
  bit = @bits[Int(step)]
  if bit == 0 { return @watches.is_offered(step) }
  (@parties[Int(@owners[Int(step)])].offered & bit) != 0
}

pub fn Matcher.prefetch(self, party: Int) { @parties.prefetch(party) }

pub fn Matcher.add_party(edit self) { @parties.push(PartyState {}) }

pub fn Matcher.add_step(edit self, party: Party) {
  step = u32(@owners.size)
  @owners.push(party)
  is_full = @parties[Int(party)].step_count == 8
  if is_full or @parties[Int(party)].is_watched { @start_watching(party) }
  if is_full { return @bits.push(0) }

  edit state = @parties[Int(party)]
  bit = u8(1) << state.step_count
  if state.step_count == 0 { state.first_step = step }
  if step - state.first_step == state.step_count and state.has_one_window_only() {
    state.quick_steps |= bit
  }

  state.step_count += 1
  @bits.push(bit)
}

fn PartyState.has_one_window_only(self) -> Bool { @windows.has_only_one() and not @is_watched }

// The steps have to be of different parties.
pub fn Matcher.add_interaction(edit self, required: [Step]) {
  interaction = u32(@lacking.size - window_size)
  @lacking.push(0)
  has_room = required.size <= most_counted and windows.has_room_for(required.size, @older_windows)
  if has_room and required.all(step => @can_count(step, interaction)) {
    for step in required { @count(step, interaction) }
    @lacking[interaction] = u8(required.count(step => not @is_offered(step)))
    return
  }

  seats = required.map(step => Required {
    party: @owners[Int(step)],
    step,
    is_offered: @is_offered(step),
  })

  for seat in seats { @start_watching(seat.party) }
  @lacking[interaction] = u8(not @watches.add(interaction, seats))
}

fn Matcher.can_count(self, step: Step, interaction: u32) -> Bool {
  @bits[Int(step)] != 0
    and @parties[Int(@owners[Int(step)])].windows.can_add(interaction, @older_windows)
}

fn Matcher.count(edit self, step: Step, interaction: u32) {
  edit state = @parties[Int(@owners[Int(step)])]
  state.windows.add(interaction, @bits[Int(step)], edit @older_windows)
  if not state.windows.has_only_one() { state.quick_steps = 0 }
}

// Makes sure that the watches have room for all of a party's steps, and hear of its offers.
fn Matcher.start_watching(edit self, party: Party) {
  @watches.grow_to(@parties.size, @owners)
  @parties[Int(party)].is_watched = true
  @parties[Int(party)].quick_steps = 0
}

// Does what `set_offer` does, with no loop and no table of steps, for the usual offer: up to four
// steps that were declared in a row, by a party with one window. For any other offer, including one
// of a step that isn't the party's, it changes nothing and returns none.
pub inline fn Matcher.quick_offer(edit self, party: Party, steps: [Step]) -> Complete? {
  if not 1 <= steps.size <= 4 { return none }
  edit state = @parties[Int(party)]

  // These four positions cover the list, whatever its size. An earlier step wraps to a large
  // offset.
  a = u32(steps[0]) -% state.first_step
  b = u32(steps[(steps.size - 1) >> 1]) -% state.first_step
  c = u32(steps[steps.size >> 1]) -% state.first_step
  d = u32(steps[steps.size - 1]) -% state.first_step
  if (a | b | c | d) >= 8 { return none }
  offered = (1 << (a & 7)) | (1 << (b & 7)) | (1 << (c & 7)) | (1 << (d & 7))
  if (offered & ~Int(state.quick_steps)) != 0 { return none }
  state.windows.recount_only(edit @lacking, replace(edit state.offered, u8(offered)), u8(offered))
}

// Replaces a party's offer with some of its own steps, and lists the party's complete interactions
// in `found`.
pub inline fn Matcher.set_offer(edit self, party: Party, steps: [Step]) {
  @found.clear()
  var offered: u8 = 0
  for step in steps { offered |= @bits[Int(step)] }
  before = replace(edit @parties[Int(party)].offered, offered)
  @parties[Int(party)].windows.recount(@older_windows, edit @lacking, before, offered, edit @found)
  if @parties[Int(party)].is_watched {
    @watches.set_offer(party, steps, edit @lacking, edit @found)
  }
}

pub inline fn Matcher.clear_offer(edit self, party: Party) {
  edit state = @parties[Int(party)]
  if state.quick_steps == 0 { return @clear_slowly(party) }
  _ = state.windows.recount_only(edit @lacking, replace(edit state.offered, 0), 0)
}

// `simd` only keeps this out of line.
simd fn Matcher.clear_slowly(edit self, party: Party) { @set_offer(party, []) }

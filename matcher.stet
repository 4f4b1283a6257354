// Keeps track of the steps that are on offer, and of the interactions that are *complete*, which
// means that all their required steps are. It knows nothing of readings, conditions or priorities.
//
// Most interactions are *counted*. Each has a byte that says how many steps it lacks, and an offer
// updates eight neighboring bytes, a *window*, with one addition. That would be slow for a party in
// thousands of interactions, so those that don't fit in a few windows go to watches.stet.

import ./rendezvous { Party, Step }
import ./watches { Found, Required, Watches }

pub type Matcher {
  parties: List<PartyState> = [],
  owners: List<Party> = [],  // By step.
  bits: List<u8> = [],  // By step. A party's first eight steps have a bit, and the rest have 0.

  // By interaction, and then room for the last one's window. A watched one has 0 or 1.
  lacking: List<u8> = List.filled(window_size, 0),
  older_windows: List<Window> = [],
  watches: Watches = Watches.new(),
  pub readonly found: List<Found> = [],  // By the last `set_offer`.
}

// An interaction that's past one of these is watched, so they limit nothing that a caller can do.
const window_size = 8
const most_windows = 6
const most_counted = 127  // Required parties. `nonzero_bytes` needs each byte's top bit.

type PartyState {
  window: Window = Window {},  // Its newest. The others are linked from it.
  first_step: u32 = 0,
  step_count: u8 = 0,   // Of the steps that have a bit.
  offered: u8 = 0,      // The bits of the steps in its offer.
  quick_steps: u8 = 0,  // The bits of its steps that `quick_offer` can take.
  is_watched: Bool = false,
}

// The interactions from `start` on. Each byte of `needs` is the bit of the party's step that one of
// them requires, or 0.
type Window { needs: u64 = 0, start: u32 = 0, older: u32 = no_window }

const no_window: u32 = 0xffff_ffff

// The interactions of one window that are complete after an offer. Each has a byte, which is 0
// or 1.
pub type Complete { pub readonly start: u32, now: u64, before: u64 }

pub fn Complete.is_empty(self) -> Bool { @now == 0 }

// Removes and returns the first interaction. There has to be one.
pub inline fn Complete.pop(edit self) -> Found {
  at = @now.trailing_zeros()
  @now &= @now - 1
  Found { interaction: @start + u32(at >> 3), was_complete: ((@before >> at) & 1) != 0 }
}

pub fn Matcher.new() -> Matcher { Matcher {} }

pub fn Matcher.step_count(self) -> Size { @owners.size }

pub fn Matcher.owner_of(self, step: Step) -> Party? { @owners.get(Int(step)) }

pub fn Matcher.is_complete(self, interaction: u32) -> Bool { @lacking[interaction] == 0 }

pub fn Matcher.is_offered(self, step: Step) -> Bool {
  bit = @bits[Int(step)]
  if bit == 0 { return @watches.is_offered(step) }
  (@parties[Int(@owners[Int(step)])].offered & bit) != 0
}

pub fn Matcher.prefetch(self, party: Int) { @parties.prefetch(party) }

pub fn Matcher.add_party(edit self) { @parties.push(PartyState {}) }

pub fn Matcher.add_step(edit self, party: Party) {
  step = u32(@owners.size)
  @owners.push(party)
  is_full = @parties[Int(party)].step_count == 8
  if is_full or @parties[Int(party)].is_watched { @start_watching(party) }
  if is_full { return @bits.push(0) }

  edit state = @parties[Int(party)]
  bit = u8(1) << state.step_count
  if state.step_count == 0 { state.first_step = step }
  if step - state.first_step == state.step_count and state.has_one_window_only() {
    state.quick_steps |= bit
  }

  state.step_count += 1
  @bits.push(bit)
}

fn PartyState.has_one_window_only(self) -> Bool { @window.older == no_window and not @is_watched }

// The steps have to be of different parties.
pub fn Matcher.add_interaction(edit self, required: [Step]) {
  interaction = u32(@lacking.size - window_size)
  @lacking.push(0)
  has_room =
    required.size <= most_counted and @older_windows.size + required.size * most_windows < no_window
  if has_room and required.all(step => @can_count(step, interaction)) {
    for step in required { @count(step, interaction) }
    @lacking[interaction] = u8(required.count(step => not @is_offered(step)))
    return
  }

  seats = required.map(step => Required {
    party: @owners[Int(step)],
    step,
    is_offered: @is_offered(step),
  })

  for seat in seats { @start_watching(seat.party) }
  @lacking[interaction] = u8(not @watches.add(interaction, seats))
}

fn Matcher.can_count(self, step: Step, interaction: u32) -> Bool {
  if @bits[Int(step)] == 0 { return false }
  var window = @parties[Int(@owners[Int(step)])].window
  if interaction - window.start < window_size { return true }
  for _ in 1..most_windows {
    if window.older == no_window { return true }
    window = @older_windows[window.older]
  }

  false
}

fn Matcher.count(edit self, step: Step, interaction: u32) {
  edit state = @parties[Int(@owners[Int(step)])]
  if state.window.needs == 0 {
    state.window.start = interaction
  } else if interaction - state.window.start >= window_size {
    // A party's older windows lie side by side, so that an offer doesn't miss the cache for each.
    var older = Int(state.window.older) + 1
    if state.window.older == no_window {
      older = @older_windows.size
      @older_windows.grow_by(most_windows - 1, Window {})
    }

    @older_windows[older] = state.window
    state.window = Window { start: interaction, older: u32(older) }
    state.quick_steps = 0
  }

  state.window.needs |= u64(@bits[Int(step)]) << (8 * (interaction - state.window.start))
}

// Makes sure that the watches have room for all of a party's steps, and hear of its offers.
fn Matcher.start_watching(edit self, party: Party) {
  @watches.grow_to(@parties.size, @owners.size)
  @parties[Int(party)].is_watched = true
  @parties[Int(party)].quick_steps = 0
}

// Does what `set_offer` does, with no loop and no table of steps, for the usual offer: up to four
// steps that were declared in a row, by a party with one window. For any other offer, including one
// of a step that isn't the party's, it changes nothing and returns none.
pub inline fn Matcher.quick_offer(edit self, party: Party, steps: [Step]) -> Complete? {
  if not 1 <= steps.size <= 4 { return none }
  edit state = @parties[Int(party)]

  // These four positions cover the list, whatever its size. An earlier step wraps to a large
  // offset.
  a = u32(steps[0]) -% state.first_step
  b = u32(steps[(steps.size - 1) >> 1]) -% state.first_step
  c = u32(steps[steps.size >> 1]) -% state.first_step
  d = u32(steps[steps.size - 1]) -% state.first_step
  if (a | b | c | d) >= 8 { return none }
  offered = (1 << (a & 7)) | (1 << (b & 7)) | (1 << (c & 7)) | (1 << (d & 7))
  if (offered & ~Int(state.quick_steps)) != 0 { return none }
  state.window.recount(edit @lacking, replace(edit state.offered, u8(offered)), u8(offered))
}

// Replaces a party's offer with some of its own steps, and lists the party's complete interactions
// in `found`.
pub inline fn Matcher.set_offer(edit self, party: Party, steps: [Step]) {
  @found.clear()
  var offered: u8 = 0
  for step in steps { offered |= @bits[Int(step)] }
  before = replace(edit @parties[Int(party)].offered, offered)
  var window = @parties[Int(party)].window
  loop {
    var complete = window.recount(edit @lacking, before, offered)
    while not complete.is_empty() { @found.push(complete.pop()) }
    if window.older == no_window { break }
    window = @older_windows[window.older]
  }

  if @parties[Int(party)].is_watched {
    @watches.set_offer(party, steps, edit @lacking, edit @found)
  }
}

pub inline fn Matcher.clear_offer(edit self, party: Party) {
  edit state = @parties[Int(party)]
  if state.quick_steps == 0 { return @clear_slowly(party) }
  _ = state.window.recount(edit @lacking, replace(edit state.offered, 0), 0)
}

// `simd` only keeps this out of line.
simd fn Matcher.clear_slowly(edit self, party: Party) { @set_offer(party, []) }

// Updates the window's counts, for a party whose offer goes from one set of bits to another. Each
// count stays between 0 and `most_counted`, so no byte carries into the next.
inline fn Window.recount(self, edit lacking: [u8], before: u8, after: u8) -> Complete {
  had = @met_by(before)
  has = @met_by(after)
  counts = lacking.load_le64(@start) + had - has
  lacking.store_le64(@start, counts)
  Complete { start: @start, now: has & ~nonzero_bytes(counts), before: had }
}

inline fn Window.met_by(self, offered: u8) -> u64 { nonzero_bytes(@needs & (each_byte * offered)) }

const each_byte: u64 = 0x0101_0101_0101_0101

// Turns each byte from 1 to 128 into 1, and leaves each 0.
inline fn nonzero_bytes(bytes: u64) -> u64 { ((bytes + each_byte * 127) >> 7) & each_byte }

// The counted interactions that one party is in. Each has a byte that says how many steps it lacks,
// and an offer updates eight neighboring bytes, a *window*, with one addition.

import ./watches { Found }

// An interaction that's past one of these is watched, so they limit nothing that a caller can do.
pub const window_size = 8
const most_windows = 6
pub const most_counted = 127  // Required parties. `nonzero_bytes` needs each byte's top bit.

// The other windows are linked from the newest, and are in a list that all the parties share.
pub type Windows { pub readonly newest: Window = Window {} }

// The interactions from `start` on. Each byte of `needs` is the bit of the party's step that one of
// them requires, or 0.
pub type Window { needs: u64 = 0, start: u32 = 0, older: u32 = no_window }

const no_window: u32 = 0xffff_ffff

// The interactions of one window that are complete after an offer. Each has a byte, which is 0
// or 1.
pub type Complete { pub readonly start: u32, now: u64, before: u64 }

pub fn Complete.is_empty(self) -> Bool { @now == 0 }

// Removes and returns the first interaction. There has to be one.
pub inline fn Complete.pop(edit self) -> Found {
  at = @now.trailing_zeros()
  @now &= @now - 1
  Found { interaction: @start + u32(at >> 3), was_complete: ((@before >> at) & 1) != 0 }
}

pub fn Windows.new() -> Windows { Windows {} }

pub fn Windows.has_only_one(self) -> Bool { @newest.older == no_window }

// Whether the shared list can take this many more parties' windows.
pub fn has_room_for(party_count: Size, older: [Window]) -> Bool {
  older.size + party_count * most_windows < no_window
}

pub fn Windows.can_add(self, interaction: u32, older: [Window]) -> Bool {
  if interaction - @newest.start < window_size { return true }
  var window = @newest
  for _ in 1..most_windows {
    if window.older == no_window { return true }
    window = older[window.older]
  }

  false
}

// Notes that an interaction, which is later than any so far, needs the step with this bit.
pub fn Windows.add(edit self, interaction: u32, bit: u8, edit older: List<Window>) {
  if @newest.needs == 0 {
    @newest.start = interaction
  } else if interaction - @newest.start >= window_size {
    // A party's older windows lie side by side, so that an offer doesn't miss the cache for each.
    var slot = Int(@newest.older) + 1
    if @has_only_one() {
      slot = older.size
      older.grow_by(most_windows - 1, Window {})
    }

    older[slot] = @newest
    @newest = Window { start: interaction, older: u32(slot) }
  }

  @newest.needs |= u64(bit) << (8 * (interaction - @newest.start))
}

// Recounts every window, and adds the party's complete interactions to `found`.
pub inline fn Windows.recount(
  self,
  older: [Window],
  edit lacking: [u8],
  before: u8,
  after: u8,
  edit found: List<Found>,
) {
  var window = @newest
  loop {
    var complete = window.recount(edit lacking, before, after)
    while not complete.is_empty() { found.push(complete.pop()) }
    if window.older == no_window { break }
    window = older[window.older]
  }
}

// Updates the window's counts, for a party whose offer goes from one set of bits to another. Each
// count stays between 0 and `most_counted`, so no byte carries into the next.
pub inline fn Window.recount(self, edit lacking: [u8], before: u8, after: u8) -> Complete {
  had = @met_by(before)
  has = @met_by(after)
  counts = lacking.load_le64(@start) + had - has
  lacking.store_le64(@start, counts)
  Complete { start: @start, now: has & ~nonzero_bytes(counts), before: had }
}

inline fn Window.met_by(self, offered: u8) -> u64 { nonzero_bytes(@needs & (each_byte * offered)) }

const each_byte: u64 = 0x0101_0101_0101_0101

// Turns each byte from 1 to 128 into 1, and leaves each 0.
inline fn nonzero_bytes(bytes: u64) -> u64 { ((bytes + each_byte * 127) >> 7) & each_byte }

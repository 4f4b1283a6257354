// The counted interactions that one party is in. Each has a byte that says how many steps it lacks,
// and an offer updates eight neighboring bytes, a *window*, with one addition.

part proofs/windows

import ./watches { Found }

// An interaction that's past one of these is watched, so they limit nothing that a caller can do.
pub const window_size = 8
pub const most_windows = 6
pub const most_counted = 127  // Required parties. `nonzero_bytes` needs each byte's top bit.

// The other windows are linked from the newest, and are in a list that all the parties share.
pub type Windows {
  newest: Window = Window {},
  first_slot: ProofOnly<Size> = proof_only(0),
  needs: ProofOnly<SpecMap<Int, u8>> = proof_only(SpecMap<Int, u8>()),  // By interaction.
}
  claim every interaction, need in @needs {
    0 < need <= 128 and 0 <= interaction < @newest.start + window_size
  }
  claim if @newest.older == no_window { @is_covered_by(@newest, 0) } else { @newest.needs != 0 }

// The interactions from `start` on. Each byte of `needs` is the bit of the party's step that one of
// them requires, or 0.
pub type Window { needs: u64 = 0, start: u32 = 0, older: u32 = no_window }

const no_window: u32 = 0xffff_ffff

// The interactions of one window that are complete after an offer. Each has a byte, which is 0
// or 1.
pub type Complete { pub readonly start: u32, now: u64, before: u64 }
  claim (@now & ~each_byte) == 0 and (@before & ~each_byte) == 0

pub fn Complete.is_empty(self) -> Bool {
  claim if result {
    every found: Found { not @has(found) }
  }

  @now == 0
}

// Removes and returns the first interaction. There has to be one.
pub inline fn Complete.pop(edit self) -> Found {
  proved require not @is_empty()
  claim every found: Found { (old self).has(found) == (@has(found) or found == result) }

  at = @now.trailing_zeros()
  proof first_byte_goes(@now, @before, at)
  @now &= @now - 1
  Found { interaction: @start + u32(at >> 3), was_complete: ((@before >> at) & 1) != 0 }
}

inline fn Complete.add_to(self, edit found: List<Found>) {
  claim every each: Found { found.has(each) == ((old found).has(each) or @has(each)) }

  var left = self
  while not left.is_empty() {
    invariant every each: Found {
      (found.has(each) or left.has(each)) == ((old found).has(each) or @has(each))
    }

    found.push(left.pop())
  }
}

pub fn Windows.new() -> Windows {
  claim result.has_only_one() and every interaction: Int { result.need(interaction) == 0 }

  Windows {}
}

pub fn Windows.has_only_one(self) -> Bool { @newest.older == no_window }

// Whether the shared list can take this many more parties' windows.
pub fn has_room_for(party_count: Size, older: [Window]) -> Bool {
  older.size + party_count * most_windows < no_window
}

pub fn Windows.can_add(self, interaction: u32, older: [Window]) -> Bool {
  proved require @is_laid_out_in(older)
  claim if result { @has_room_for(interaction) }

  if interaction - @newest.start < window_size { return true }
  var window = @newest
  for passed in 1..most_windows {
    invariant if @has_only_one() {
      window.older == no_window
    } else {
      @comes_after(window, @newest.older + 1 - passed)
    }

    if window.older == no_window { return true }
    window = older[window.older]
  }

  false
}

// Notes that an interaction, which is later than any so far, needs the step with this bit.
pub fn Windows.add(edit self, interaction: u32, bit: u8, edit older: List<Window>) {
  proved require @is_laid_out_in(older)
    and @has_room_for(interaction)
    and older.size + most_windows < no_window
  proved require @need(interaction) == 0 and 0 < bit <= 128
  claim @is_laid_out_in(older) and older.size <= old older.size + most_windows
  claim every other: Int {
    @need(other) == if other == interaction { bit } else { (old self).need(other) }
  }

  claim every other: Windows {
    if other.is_laid_out_in(old older) and other.is_apart_from(old self) {
      other.is_laid_out_in(older) and other.is_apart_from(self)
    }
  }

  if @newest.needs == 0 {
    @newest.start = interaction
  } else if interaction - @newest.start >= window_size {
    // A party's older windows lie side by side, so that an offer doesn't miss the cache for each.
    var slot = Int(@newest.older) + 1
    if @has_only_one() {
      slot = older.size
      @first_slot = proof_only(older.size)
      older.grow_by(most_windows - 1, Window {})
    }

    older[slot] = @newest
    @newest = Window { start: interaction, older: u32(slot) }
  }

  @newest.needs = with_byte(@newest.needs, interaction - @newest.start, bit)
  @needs = proof_only(@needs.with_entry(interaction, bit))
}

inline fn with_byte(bytes: u64, position: u32, byte: u8) -> u64 {
  proved require position < 8 and byte_of(bytes, position) == 0
  claim every at in 0..8 {
    byte_of(result, at) == if at == position { byte } else { byte_of(bytes, at) }
  }

  claim byte == 0 or result != 0

  bytes | (u64(byte) << (8 * position))
}

// Recounts every window, and adds the party's complete interactions to `found`.
pub inline fn Windows.recount(
  self,
  older: [Window],
  edit lacking: [u8],
  before: u8,
  after: u8,
  edit found: List<Found>,
) {
  proved require @is_laid_out_in(older) and @can_recount(lacking, before, after)
  claim @has_recounted(lacking, old lacking, before, after)
  claim every each: Found {
    found.has(each)
      == ((old found).has(each) or is_news(each, @need(each.interaction), lacking, before, after))
  }

  var window = @newest
  spec var end = Int(@newest.start) + window_size  // The interactions from here on are done.
  loop {
    invariant @links(window, older) and end == window.start + window_size
    invariant window.older == no_window or not @has_only_one()
    invariant every interaction, count in lacking {
      earlier = (old lacking)[interaction]
      if interaction < end {
        count == earlier
      } else {
        count == recounted(earlier, @need(interaction), before, after)
      }
    }

    invariant every each: Found {
      found.has(each)
        == ((old found).has(each)
          or (each.interaction >= end
            and is_news(each, @need(each.interaction), lacking, before, after)))
    }

    window.recount(edit lacking, before, after).add_to(edit found)
    if window.older == no_window { break }
    window = older[window.older]
    spec end = Int(window.start) + window_size
  }
}

// Does the same for a party that has only one window.
pub inline fn Windows.recount_only(self, edit lacking: [u8], before: u8, after: u8) -> Complete {
  proved require @has_only_one() and @can_recount(lacking, before, after)
  claim @has_recounted(lacking, old lacking, before, after)
  claim every each: Found {
    result.has(each) == is_news(each, @need(each.interaction), lacking, before, after)
  }

  @newest.recount(edit lacking, before, after)
}

// Updates the window's counts, for a party whose offer goes from one set of bits to another. Each
// count stays between 0 and `most_counted`, so no byte carries into the next.
inline fn Window.recount(self, edit lacking: [u8], before: u8, after: u8) -> Complete {
  proved require every at in 0..8 { byte_of(@needs, at) <= 128 }
  proved require every interaction, count in lacking {
    count <= most_counted
      and 0 <= recounted(count, @need(interaction), before, after) <= most_counted
  }

  claim every interaction, count in lacking {
    count == recounted((old lacking)[interaction], @need(interaction), before, after)
  }

  claim every each: Found {
    result.has(each) == is_news(each, @need(each.interaction), lacking, before, after)
  }

  had = @met_by(before)
  has = @met_by(after)
  earlier = lacking.load_le64(@start)
  counts = earlier + had - has
  proof loaded_word_has_bytes(lacking, @start)
  proof bytes_do_not_carry(earlier, had, has, counts)
  lacking.store_le64(@start, counts)
  prove every at in 0..8 { lacking[@start + at] == byte_of(counts, at) }
  Complete { start: @start, now: without_bytes(has, nonzero_bytes(counts)), before: had }
}

inline fn Window.met_by(self, offered: u8) -> u64 {
  proved require every at in 0..8 { byte_of(@needs, at) <= 128 }
  claim (result & ~each_byte) == 0
  claim every at in 0..8 {
    byte_of(result, at) == u8(meets(offered, byte_of(@needs, at)))
  }

  nonzero_bytes(@needs & (each_byte * offered))
}

const each_byte: u64 = 0x0101_0101_0101_0101

// Turns each byte from 1 to 128 into 1, and leaves each 0.
inline fn nonzero_bytes(bytes: u64) -> u64 {
  proved require every at in 0..8 { byte_of(bytes, at) <= 128 }
  claim (result & ~each_byte) == 0
  claim every at in 0..8 { byte_of(result, at) == u8(byte_of(bytes, at) != 0) }

  ((bytes + each_byte * 127) >> 7) & each_byte
}

inline fn without_bytes(kept: u64, dropped: u64) -> u64 {
  proved require (kept & ~each_byte) == 0 and (dropped & ~each_byte) == 0
  claim (result & ~each_byte) == 0
  claim every at in 0..8 {
    (byte_of(result, at) != 0) == (byte_of(kept, at) != 0 and byte_of(dropped, at) == 0)
  }

  kept & ~dropped
}

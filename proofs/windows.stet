// What's always true of a party's windows, in the words that their claims use.

part of windows

// The bit of the party's step that an interaction requires, or 0 if it isn't counted here.
pub spec fn Windows.need(self, interaction: Int) -> u8 { @needs.get(interaction) else 0 }

spec fn Window.need(self, interaction: Int) -> u8 {
  if 0 <= interaction - @start < window_size { byte_of(@needs, interaction - @start) } else { 0 }
}

pub spec fn meets(offered: u8, need: u8) -> Bool { (offered & need) != 0 }

// What a count becomes when a party's offer changes.
pub spec fn recounted(count: u8, need: u8, before: u8, after: u8) -> Int {
  Int(count) + Int(meets(before, need)) - Int(meets(after, need))
}

// A window has all that the party needs from `start` to its own end.
spec fn Windows.is_covered_by(self, window: Window, start: Int) -> Bool {
  start <= window.start and every interaction in start..window.start + window_size {
    @need(interaction) == window.need(interaction)
  }
}

// A window goes on from where the one before it ends.
spec fn Windows.links(self, window: Window, older: [Window]) -> Bool {
  if window.older == no_window { return @is_covered_by(window, 0) }
  @first_slot <= window.older <= @newest.older < older.size
    and @is_covered_by(window, older[window.older].start + window_size)
}

// Whether a place in the shared list is set aside for this party.
pub spec fn Windows.owns(self, slot: Int) -> Bool {
  @newest.older != no_window and @first_slot <= slot < @first_slot + most_windows - 1
}

pub spec fn Windows.is_apart_from(self, other: Windows) -> Bool {
  @newest.older == no_window
    or other.newest.older == no_window
    or not (@owns(other.first_slot) or other.owns(@first_slot))
}

pub spec fn Windows.is_laid_out_in(self, older: [Window]) -> Bool {
  if @newest.older == no_window { return true }
  @owns(@newest.older)
    and @first_slot + most_windows - 1 <= min(older.size, Int(no_window))
    and @links(@newest, older)
    and every slot in @first_slot..@newest.older + 1 {
      @links(older[slot], older) and @comes_after(older[slot], slot - 1)
    }
}

// The window before this one is in that slot, unless that's just before the party's first.
spec fn Windows.comes_after(self, window: Window, slot: Int) -> Bool {
  if slot == @first_slot - 1 {
    window.older == no_window
  } else {
    slot >= @first_slot and window.older == slot
  }
}

pub spec fn Windows.has_room_for(self, interaction: u32) -> Bool {
  interaction - @newest.start < window_size
    or @newest.older == no_window
    or @owns(@newest.older + 1)
}

pub spec fn Complete.has(self, found: Found) -> Bool {
  at = Int(found.interaction) - @start
  0 <= at < window_size
    and byte_of(@now, at) != 0
    and found.was_complete == (byte_of(@before, at) != 0)
}

// No count goes below 0 or past `most_counted`.
pub spec fn Windows.can_recount(self, lacking: [u8], before: u8, after: u8) -> Bool {
  every interaction, count in lacking {
    count <= most_counted
      and 0 <= recounted(count, @need(interaction), before, after) <= most_counted
  }
}

pub spec fn Windows.has_recounted(
  self,
  lacking: [u8],
  earlier: [u8],
  before: u8,
  after: u8,
) -> Bool {
  lacking.size == earlier.size and every interaction, count in lacking {
    count == recounted(earlier[interaction], @need(interaction), before, after)
  }
}

// Whether a recount should report this, given what the interaction needs of the party.
pub spec fn is_news(found: Found, need: u8, lacking: [u8], before: u8, after: u8) -> Bool {
  meets(after, need)
    and lacking.get(found.interaction) == 0
    and found.was_complete == meets(before, need)
}

// Adding and subtracting whole words does the same to each byte, if none of them overflows.
proof fn bytes_do_not_carry(counts: u64, had: u64, has: u64, total: u64) {
  require total == counts + had - has, (had & ~each_byte) == 0, (has & ~each_byte) == 0
  require every at in 0..8 {
    byte_of(counts, at) < 128 and byte_of(counts, at) + byte_of(had, at) >= byte_of(has, at)
  }

  claim every at in 0..8 {
    byte_of(total, at) == byte_of(counts, at) + byte_of(had, at) - byte_of(has, at)
  } by bits
}

// The lowest bit of a word of 0s and 1s is all of one byte.
proof fn first_byte_goes(now: u64, before: u64, bit: Int) {
  require now != 0, (now & ~each_byte) == 0, (before & ~each_byte) == 0, bit == now.trailing_zeros()
  claim 0 <= bit < 64
  claim every at in 0..8 {
    (byte_of(now, at) != 0) == (byte_of(now & u64(now - 1), at) != 0 or at == bit >> 3)
  }

  claim every at in 0..8 {
    at != bit >> 3 or (((before >> bit) & 1) != 0) == (byte_of(before, at) != 0)
  }
}

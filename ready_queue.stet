// The enabled interactions, in the order in which they should fire.
//
// It's a binary heap that also knows where each interaction is. Most entries leave because a rival
// took one of their offers, and not from the front, so std's Heap would fill up with dead ones.

// The times are readings of the engine's logical clock.
pub data Entry { priority: Int, enabled_at: Int, fired_at: Int, interaction: u32 }

pub fn Entry.goes_before(self, other: Entry) -> Bool {
  claim if @priority != other.priority { result == (@priority > other.priority) }
  claim if @priority == other.priority and @enabled_at != other.enabled_at {
    result == (@enabled_at < other.enabled_at)
  }

  if @priority != other.priority { return @priority > other.priority }
  if @enabled_at != other.enabled_at { return @enabled_at < other.enabled_at }

  // One offer enabled both. They take turns, so that neither starves.
  if @fired_at != other.fired_at { return @fired_at < other.fired_at }
  @interaction < other.interaction
}

// The order has no cycles and no ties, so there's always exactly one winner.
pub proof fn order_is_total(a: Entry, b: Entry, c: Entry) {
  claim not (a.goes_before(b) and b.goes_before(a))
  claim a == b or a.goes_before(b) or b.goes_before(a)
  claim if a.goes_before(b) and b.goes_before(c) { a.goes_before(c) }
}

// Interactions are numbered below this, so it's never a position in the heap.
const absent: u32 = 0xffff_ffff

pub type ReadyQueue { heap: List<Entry>, positions: List<u32> }

pub fn ReadyQueue.new() -> ReadyQueue { ReadyQueue { heap: [], positions: [] } }

// Makes room for the next interaction's number.
pub fn ReadyQueue.grow(edit self) { @positions.push(absent) }

pub fn ReadyQueue.has(self, interaction: u32) -> Bool { @positions[interaction] != absent }

pub fn ReadyQueue.first(self) -> u32? { @heap.first()?.interaction }

// Does nothing if the interaction is queued already, so that it keeps its age.
pub fn ReadyQueue.add(edit self, entry: Entry) {
  if @has(entry.interaction) { return }
  @heap.push(entry)
  @sift_up(@heap.size - 1, entry)
}

// Does nothing if the interaction isn't queued.
pub fn ReadyQueue.remove(edit self, interaction: u32) {
  hole = @positions[interaction]
  if hole == absent { return }
  @positions[interaction] = absent
  last = @heap.pop() else panic("a queued interaction is in the heap")
  if hole < @heap.size { @sift_up(@sink_hole(hole), last) }
}

// Moves a hole down to a leaf, and returns that leaf. The entry that fills it came from the bottom
// and seldom rises far, so this takes about half the comparisons of sifting that entry down.
fn ReadyQueue.sink_hole(edit self, start: Size) -> Size {
  var hole = start
  while 2 * hole + 1 < @heap.size {
    decreases @heap.size - hole

    var child = 2 * hole + 1
    if child + 1 < @heap.size and @heap[child + 1].goes_before(@heap[child]) { child += 1 }
    @place(hole, @heap[child])
    hole = child
  }

  hole
}

// Puts an entry in a hole, or as far above it as the entry belongs.
fn ReadyQueue.sift_up(edit self, start: Size, entry: Entry) {
  var hole = start
  while hole > 0 {
    decreases hole

    parent = (hole - 1) / 2
    if not entry.goes_before(@heap[parent]) { break }
    @place(hole, @heap[parent])
    hole = parent
  }

  @place(hole, entry)
}

inline fn ReadyQueue.place(edit self, position: Size, entry: Entry) {
  @heap[position] = entry
  @positions[entry.interaction] = u32(position)
}

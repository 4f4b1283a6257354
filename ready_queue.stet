// The enabled interactions, in the order in which they should fire.
//
// Each priority has a line of its own, in order of arrival, so nothing has to be sorted. Most
// interactions leave because a rival took one of their offers, and not from the front. Their
// tickets stay in line, and are skipped when they come up. The queue needn't even be told that one
// has lost an offer, since `first` asks.

// The order, stated plainly. The times are readings of the engine's logical clock.
pub data Rank { priority: Int, enabled_at: Int, fired_at: Int, interaction: u32 }

pub fn Rank.goes_before(self, other: Rank) -> Bool {
  claim if @priority != other.priority { result == (@priority > other.priority) }
  claim if @priority == other.priority and @enabled_at != other.enabled_at {
    result == (@enabled_at < other.enabled_at)
  }

  if @priority != other.priority { return @priority > other.priority }
  if @enabled_at != other.enabled_at { return @enabled_at < other.enabled_at }

  // One offer enabled both. They take turns, so that neither starves.
  if @fired_at != other.fired_at { return @fired_at < other.fired_at }
  @interaction < other.interaction
}

// The order has no cycles and no ties, so there's always exactly one winner.
pub proof fn order_is_total(a: Rank, b: Rank, c: Rank) {
  claim not (a.goes_before(b) and b.goes_before(a))
  claim a == b or a.goes_before(b) or b.goes_before(a)
  claim if a.goes_before(b) and b.goes_before(c) { a.goes_before(c) }
}

pub type ReadyQueue {
  // By interaction. It's apart from `members` because only a tie reads it.
  fired_at: List<Int> = [],
  members: List<Member> = [],  // By interaction.
  lines: List<Line> = [],
  line_by_priority: Map<Int, u32> = Map(),
  open_lines: Heap<OpenLine> = Heap(),  // The lines whose list of tickets isn't empty.
}

// The clock is past this before anything is enabled.
const not_queued = 0

type Member { line: u32, enabled_at: Int = not_queued }

// A ticket is good for as long as its member has the same `enabled_at`.
pub type Ticket { pub readonly interaction: u32, enabled_at: Int } where enabled_at != not_queued

// The tickets before `front` have been served.
type Line { priority: Int, member_count: Size = 0, tickets: List<Ticket> = [], front: Size = 0 }

type OpenLine { priority: Int, line: u32 }

fn is_higher(a: OpenLine, b: OpenLine) -> Bool { a.priority > b.priority }

pub fn ReadyQueue.new() -> ReadyQueue { ReadyQueue {} }

// Makes room for the next interaction's number.
pub fn ReadyQueue.grow(edit self, priority: Int) {
  line = @line_by_priority.get_or_insert(priority, u32(@lines.size))
  if line == @lines.size { @lines.push(Line { priority }) }
  @lines[line].member_count += 1
  @members.push(Member { line })
  @fired_at.push(0)
}

pub fn ReadyQueue.has(self, interaction: u32) -> Bool {
  @members[interaction].enabled_at != not_queued
}

// Puts an interaction at the back of its line, even if it's queued already. `now` is positive,
// never goes back, and has moved on if this interaction was added before.
pub inline fn ReadyQueue.add(edit self, interaction: u32, now: Int) {
  number = @members[interaction].line
  if @lines[number].tickets.is_empty() {
    @open_lines.push(OpenLine { priority: @lines[number].priority, line: number }, is_higher)
  } else if @lines[number].tickets.size > 2 * @lines[number].member_count {
    @sweep(number)
  }

  @members[interaction].enabled_at = now
  @lines[number].tickets.push(Ticket { interaction, enabled_at: now })
}

// Does nothing if the interaction isn't queued.
pub fn ReadyQueue.remove(edit self, interaction: u32) {
  @members[interaction].enabled_at = not_queued
}

// Returns the interaction that should fire next, and leaves it in the queue. One that has failed
// `is_complete` has to be added again or removed before it passes.
pub inline fn ReadyQueue.first(edit self, is_complete: fn(u32) -> Bool) -> u32? {
  while @open_lines.peek()?.line is some(number) {
    edit line = @lines[number]
    while line.front < line.tickets.size {
      ticket = line.tickets[line.front]
      if is_complete(ticket.interaction) and ticket.is_good(@members) {
        is_tied = line.tickets.get(line.front + 1)?.enabled_at == ticket.enabled_at
        return if is_tied {
          line.break_tie(@members, @fired_at, is_complete)
        } else {
          ticket.interaction
        }
      }

      line.front += 1
    }

    line.tickets.clear()
    line.front = 0
    _ = @open_lines.pop(is_higher)
  }

  none
}

// Removes an interaction that's firing, which puts it behind its equals in the next tie.
pub fn ReadyQueue.fire(edit self, interaction: u32, now: Int) {
  @remove(interaction)
  @fired_at[interaction] = now
}

// Returns the tickets that are waiting in an interaction's line, whether or not they're good.
pub fn ReadyQueue.tickets_with(self, interaction: u32) -> [Ticket] {
  line = @lines[@members[interaction].line]
  line.tickets[line.front..]
}

pub fn ReadyQueue.prefetch(self, interaction: Int) { @members.prefetch(interaction) }

fn Ticket.is_good(self, members: [Member]) -> Bool {
  members[@interaction].enabled_at == @enabled_at
}

// Returns the best of the interactions that were enabled together with the one at the front. They
// share the offer that enabled them, so the rest leave when it fires, and a search beats a sort.
fn Line.break_tie(self, members: [Member], fired_at: [Int], is_complete: fn(u32) -> Bool) -> u32 {
  Ticket { interaction: first, enabled_at } = @tickets[@front]
  var best = (fired_at[first], first)
  for ticket in @tickets[@front + 1..] {
    if ticket.enabled_at != enabled_at { break }
    turn = (fired_at[ticket.interaction], ticket.interaction)
    if turn < best and is_complete(ticket.interaction) and ticket.is_good(members) { best = turn }
  }

  best.1
}

// Drops a line's spent tickets, so that offers which are never committed can't fill the memory.
fn ReadyQueue.sweep(edit self, number: u32) {
  edit line = @lines[number]
  line.tickets.retain(ticket => ticket.is_good(@members))
  line.front = 0
}

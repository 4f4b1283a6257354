// The enabled interactions, in the order in which they should fire.
//
// Each priority has a line of its own, in order of arrival, so nothing has to be sorted. Most
// interactions leave because another took one of their offers, and not from the front. Their
// tickets stay in line, and are skipped when they come up. The queue needn't even be told that one
// has lost an offer, since `first` asks.

// The order, stated plainly. The times are readings of the engine's logical clock.
pub data Rank { priority: Int, enabled_at: Int, fired_at: Int, interaction: u32 }

pub fn Rank.goes_before(self, other: Rank) -> Bool {
  claim if @priority != other.priority { result == (@priority > other.priority) }
  claim if @priority == other.priority and @enabled_at != other.enabled_at {
    result == (@enabled_at < other.enabled_at)
  }

  claim if @priority == other.priority and @enabled_at == other.enabled_at {
    result == ((@fired_at, @interaction) < (other.fired_at, other.interaction))
  }

  if @priority != other.priority { return @priority > other.priority }
  if @enabled_at != other.enabled_at { return @enabled_at < other.enabled_at }

  // One offer enabled both. They take turns, so that neither starves.
  if @fired_at != other.fired_at { return @fired_at < other.fired_at }
  @interaction < other.interaction
}

// The order has no cycles and no ties, so there's always exactly one winner.
pub proof fn order_is_total(a: Rank, b: Rank, c: Rank) {
  claim not (a.goes_before(b) and b.goes_before(a))
  claim a == b or a.goes_before(b) or b.goes_before(a)
  claim if a.goes_before(b) and b.goes_before(c) { a.goes_before(c) }
}

pub type ReadyQueue {
  // By interaction. It's apart from `members` because only a tie reads it.
  fired_at: List<Int> = [],
  members: List<Member> = [],  // By interaction.
  lines: List<Line> = [],
  line_by_priority: Map<Int, u32> = Map(),
  open_lines: Heap<OpenLine> = Heap(),  // The lines whose list of tickets isn't empty.
  pub readonly latest: ProofOnly<Int> = proof_only(0),  // When an interaction was last added.
}
  claim @fired_at.size == @members.size
  claim every member in @members { member.line < @lines.size and member.enabled_at <= @latest }
  claim @latest >= not_queued
  // Each priority has one line.
  claim every number, line in @lines {
    @line_by_priority.get(line.priority) is some(found) and found == number
  }
  claim every priority, number in @line_by_priority {
    number < @lines.size and @lines[number].priority == priority
  }
  // A ticket is in its interaction's line.
  claim every number, line in @lines {
    every ticket in line.tickets {
      ticket.interaction < @members.size
        and @members[ticket.interaction].line == number
        and ticket.enabled_at <= @latest
    }
  }
  // The heap has every line that has a ticket.
  claim is_heap(@open_lines.items(), is_higher)
  claim every open in @open_lines.items() {
    open.line < @lines.size and @lines[open.line].priority == open.priority
  }
  claim every number, line in @lines {
    line.tickets.is_empty() or any open in @open_lines.items() { open.line == number }
  }

pub spec fn ReadyQueue.count(self) -> Int { @members.size }

// `enabled_at` is `not_queued` for an interaction that the queue doesn't have.
pub spec fn ReadyQueue.rank(self, interaction: u32) -> Rank {
  require interaction < @count()

  Rank {
    priority: @lines[@members[interaction].line].priority,
    enabled_at: @members[interaction].enabled_at,
    fired_at: @fired_at[interaction],
    interaction,
  }
}

// Whether an interaction has a good ticket that hasn't been skipped.
pub spec fn ReadyQueue.is_in_line(self, interaction: u32) -> Bool {
  interaction < @count()
    and @lines[@members[interaction].line].awaits(interaction, @members[interaction].enabled_at)
}

pub spec fn ReadyQueue.keeps_place(self, interaction: u32, before: ReadyQueue) -> Bool {
  require interaction < @count(), interaction < before.count()

  @rank(interaction) == before.rank(interaction)
    and (@is_in_line(interaction) or not before.is_in_line(interaction))
}

spec fn Line.awaits(self, interaction: u32, enabled_at: Int) -> Bool {
  any at in @front..@tickets.size {
    @tickets[at].interaction == interaction and @tickets[at].enabled_at == enabled_at
  }
}

// The clock is past this before anything is enabled.
pub const not_queued = 0

type Member { line: u32, enabled_at: Int = not_queued }

// A ticket is good for as long as its member has the same `enabled_at`.
pub type Ticket { pub readonly interaction: u32, enabled_at: Int } where enabled_at != not_queued

// The tickets before `front` have been served.
type Line { priority: Int, member_count: Size = 0, tickets: List<Ticket> = [], front: Size = 0 }
  claim @front <= @tickets.size
  claim every later in 0..@tickets.size {
    every earlier in 0..later { @tickets[earlier].enabled_at <= @tickets[later].enabled_at }
  }

type OpenLine { priority: Int, line: u32 }

fn is_higher(a: OpenLine, b: OpenLine) -> Bool { a.priority > b.priority }

pub fn ReadyQueue.new() -> ReadyQueue {
  claim result.count() == 0 and result.latest == 0

  ReadyQueue {}
}

// Makes room for the next interaction's number.
pub fn ReadyQueue.grow(edit self, priority: Int) {
  claim @count() == (old self).count() + 1 and @latest == old @latest
  claim every other: u32 {
    if other < (old self).count() { @keeps_place(other, old self) }
  }

  claim every added: u32 {
    if added == (old self).count() {
      @rank(added) == Rank { priority, enabled_at: not_queued, fired_at: 0, interaction: added }
    }
  }

  line = @line_by_priority.get_or_insert(priority, u32(@lines.size))
  if line == @lines.size { @lines.push(Line { priority }) }
  @lines[line].member_count += 1
  @members.push(Member { line })
  @fired_at.push(0)
}

pub fn ReadyQueue.has(self, interaction: u32) -> Bool {
  require interaction < @members.size
  claim never panics

  @members[interaction].enabled_at != not_queued
}

pub fn ReadyQueue.rank_now(self, interaction: u32) -> Rank {
  claim result == @rank(interaction)

  Member { line, enabled_at } = @members[interaction]
  Rank {
    priority: @lines[line].priority,
    enabled_at,
    fired_at: @fired_at[interaction],
    interaction,
  }
}

// Puts an interaction at the back of its line, even if it's queued already. `now` is positive,
// never goes back, and has moved on if this interaction was added before.
pub inline fn ReadyQueue.add(edit self, interaction: u32, now: Int) {
  proved require now >= @latest
  claim @count() == (old self).count() and @latest == now and @is_in_line(interaction)
  claim @rank(interaction) == Rank { ..(old self).rank(interaction), enabled_at: now }
  claim every other: u32 {
    if other < @count() and other != interaction { @keeps_place(other, old self) }
  }

  number = @members[interaction].line
  if @lines[number].tickets.is_empty() {
    @open_lines.push(OpenLine { priority: @lines[number].priority, line: number }, is_higher)
  } else if @lines[number].tickets.size > 2 * @lines[number].member_count {
    @sweep(number)
  }

  @members[interaction].enabled_at = now
  @latest = proof_only(now)
  @lines[number].tickets.push(Ticket { interaction, enabled_at: now })
}

// Does nothing if the interaction isn't queued.
pub fn ReadyQueue.remove(edit self, interaction: u32) {
  @members[interaction].enabled_at = not_queued
}

// Returns the interaction that should fire next, and leaves it in the queue. One that has failed
// `is_complete` has to be added again or removed before it passes.
pub inline fn ReadyQueue.first(edit self, is_complete: fn(u32) -> Bool) -> u32? {
  proved require every each: u32 {
    if each < @count() and @has(each) and is_complete(each) { @is_in_line(each) }
  }

  claim @count() == (old self).count() and @latest == old @latest
  claim every each: u32 {
    if each < @count() { @rank(each) == (old self).rank(each) }
  }

  claim if result is some(best) { best < @count() and @has(best) and is_complete(best) }
  claim every each: u32 {
    if each < @count() and @has(each) and is_complete(each) {
      @is_in_line(each) and result is some(best) and not @rank(each).goes_before(@rank(best))
    }
  }

  while @open_lines.peek()?.line is some(number) {
    invariant @lines.size == old @lines.size
    invariant every each in 0..@lines.size { @lines[each].priority == (old @lines)[each].priority }
    invariant every each: u32 {
      if each < @count() and @has(each) and is_complete(each) { @is_in_line(each) }
    }

    proof heap_root_is_minimum(@open_lines.items(), is_higher)
    prove every other in @lines {
      other.tickets.is_empty() or other.priority <= @lines[number].priority
    }

    best = @lines[number].first(@members, @fired_at, is_complete)
    if best is not none { return best }
    _ = @open_lines.pop(is_higher)
  }

  none
}

// Removes an interaction that's firing, which puts it behind its equals in the next tie.
pub fn ReadyQueue.fire(edit self, interaction: u32, now: Int) {
  @remove(interaction)
  @fired_at[interaction] = now
}

// Returns the tickets that are waiting in an interaction's line, whether or not they're good.
pub fn ReadyQueue.tickets_with(self, interaction: u32) -> [Ticket] {
  line = @lines[@members[interaction].line]
  line.tickets[line.front..]
}

// Returns those of them that are no younger than this one, which `first` has just returned.
pub fn ReadyQueue.tickets_tied_with(self, best: u32) -> [Ticket] {
  tickets = @tickets_with(best)
  tickets[..tickets.partition_point(ticket => ticket.enabled_at <= @members[best].enabled_at)]
}

pub fn ReadyQueue.prefetch(self, interaction: Int) { @members.prefetch(interaction) }

fn Ticket.is_good(self, members: [Member]) -> Bool {
  members[@interaction].enabled_at == @enabled_at
}

spec fn Ticket.can_fire(self, members: [Member], is_complete: fn(u32) -> Bool) -> Bool {
  @interaction < members.size
    and members[@interaction].enabled_at == @enabled_at
    and is_complete(@interaction)
}

fn Ticket.rank(self, priority: Int, fired_at: [Int]) -> Rank {
  Rank {
    priority,
    enabled_at: @enabled_at,
    fired_at: fired_at[@interaction],
    interaction: @interaction,
  }
}

// One of the waiting tickets that can fire is this interaction's, and none of them goes before it.
spec fn Line.is_led_by(
  self,
  interaction: u32,
  members: [Member],
  fired_at: [Int],
  is_complete: fn(u32) -> Bool,
) -> Bool {
  require fired_at.size == members.size

  interaction < members.size
    and is_complete(interaction)
    and @awaits(interaction, members[interaction].enabled_at)
    and every at in @front..@tickets.size {
      other = @tickets[at]
      if other.can_fire(members, is_complete) {
        (members[interaction].enabled_at, fired_at[interaction], interaction)
          <= (other.enabled_at, fired_at[other.interaction], other.interaction)
      }
    }
}

// Skips the tickets that can't fire, and empties the line if that's all of them.
inline fn Line.first(
  edit self,
  members: [Member],
  fired_at: [Int],
  is_complete: fn(u32) -> Bool,
) -> u32? {
  proved require fired_at.size == members.size
  claim @priority == old @priority
  claim if result is some(best) {
    @tickets == old @tickets and @is_led_by(best, members, fired_at, is_complete)
  } else {
    @tickets.is_empty()
  }

  claim every at in old @front..old @tickets.size {
    if (old @tickets)[at].can_fire(members, is_complete) { result is not none and at >= @front }
  }

  while @front < @tickets.size {
    invariant @front <= @tickets.size
    invariant every at in old @front..@front { not @tickets[at].can_fire(members, is_complete) }

    ticket = @tickets[@front]
    if is_complete(ticket.interaction) and ticket.is_good(members) {
      is_tied = @tickets.get(@front + 1)?.enabled_at == ticket.enabled_at
      return if is_tied { @break_tie(members, fired_at, is_complete) } else { ticket.interaction }
    }

    @front += 1
  }

  @tickets.clear()
  @front = 0
  none
}

// Returns the best of the interactions that were enabled together with the one at the front. They
// share the offer that enabled them, so the rest leave when it fires, and a search beats a sort.
fn Line.break_tie(self, members: [Member], fired_at: [Int], is_complete: fn(u32) -> Bool) -> u32 {
  proved require fired_at.size == members.size
  proved require @front < @tickets.size and @tickets[@front].can_fire(members, is_complete)
  claim @is_led_by(result, members, fired_at, is_complete)

  var best = @tickets[@front].rank(@priority, fired_at)
  for at in @front + 1..@tickets.size {
    invariant best.priority == @priority and best.fired_at == fired_at[best.interaction]

    // The best so far has a good ticket.
    invariant best.enabled_at == members[best.interaction].enabled_at
      and @awaits(best.interaction, best.enabled_at)

    // None of those passed has waited longer for its turn.
    invariant every done in @front..at {
      other = @tickets[done]
      if other.can_fire(members, is_complete) {
        (best.fired_at, best.interaction) <= (fired_at[other.interaction], other.interaction)
      }
    }

    ticket = @tickets[at]
    if ticket.enabled_at != best.enabled_at { break }
    rank = ticket.rank(@priority, fired_at)
    if rank.goes_before(best) and is_complete(ticket.interaction) and ticket.is_good(members) {
      best = rank
    }
  }

  best.interaction
}

// Drops a line's spent tickets, so that offers which are never committed can't fill the memory.
fn ReadyQueue.sweep(edit self, number: u32) {
  claim @lines.size == old @lines.size
  claim every each: u32 {
    if each < @count() { @keeps_place(each, old self) }
  }

  edit line = @lines[number]
  line.tickets.retain(ticket => ticket.is_good(@members))
  line.front = 0
}

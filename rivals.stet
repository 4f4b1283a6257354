// Holds a newly enabled interaction until each of its rivals has had its chance.
//
// The offer that enables it *marks* its possible rivals with the time, unless they're marked
// already. A mark goes as soon as its rival isn't possible, which takes an offer by one of the
// rival's parties, or one of them becoming late. So an interaction is held for just those of its
// rivals whose marks are as old as it is. It *watches* one, and looks for the next when that goes.

part of hub

// Goes through the rivals of several interactions, so that none repeats another's work. They have
// to come from the youngest to the oldest, since a rival that has had its chance against one has
// had it against all before it.
type RivalSearch {
  passed: Map<Party, Size> = Map(),  // How much of each party's `required_by` it has been through.
}

// Where a search stopped for one interaction, so that a later search can go on from there.
type Bookmark { passed: Map<Party, Size> = Map() }

fn RivalSearch.position(self, party: Party) -> Size { @passed.get(party) else 0 }

fn RivalSearch.pass(edit self, party: Party, count: Size) {
  if count > 0 { @passed.get_or_insert(party, 0) += count }
}

fn RivalSearch.skip_to(edit self, bookmark: Bookmark) {
  for party, count in bookmark.passed { @passed[party] = max(@position(party), count) }
}

fn Bookmark.move_to(edit self, search: RivalSearch, required: [Seat]) {
  for seat in required {
    if search.passed.get(seat.party) is some(count) { @passed[seat.party] = count }
  }
}

fn Hub.is_possible(self, rival: u32) -> Bool {
  var lacks_party = false
  for seat in @holds.interactions[rival].cast.required {
    if @is_awaited(seat.party) {
      lacks_party = true
    } else if not (@has_offer(seat.party) and @engine.has_offer_of(seat.step)) {
      return false
    }
  }

  lacks_party
}

fn Holds.is_held_for(self, interaction: u32, rival: u32) -> Bool {
  @interactions[rival].marked_at is some(time)
    and time <= @interactions[interaction].rank.enabled_at
}

fn Holds.priority_of(self, interaction: u32) -> Int { @interactions[interaction].rank.priority }

// Returns the next rival that an interaction is held for, and leaves the search there.
fn Holds.next_rival(self, interaction: u32, edit search: RivalSearch) -> u32? {
  hold = @interactions[interaction]
  for seat in hold.cast.required {
    for other in @parties[Int(seat.party)].required_by[search.position(seat.party)..] {
      if @priority_of(other) <= hold.rank.priority { break }
      if @is_held_for(interaction, other) { return other }
      search.pass(seat.party, 1)
    }
  }

  none
}

fn Holds.youngest_first(self, interactions: [u32]) -> List<u32> {
  interactions.sorted_by(interaction => -@interactions[interaction].rank.enabled_at)
}

// Returns the rivals that match, given each with the youngest of its interactions.
fn Holds.rivals_where(self, interactions: [u32], matches: fn(u32, u32) -> Bool) -> Set<u32> {
  var search = RivalSearch {}, rivals = Set<u32>()
  for interaction in @youngest_first(interactions) {
    hold = @interactions[interaction]
    for seat in hold.cast.required {
      var count: Size = 0
      for other in @parties[Int(seat.party)].required_by[search.position(seat.party)..] {
        if @priority_of(other) <= hold.rank.priority { break }
        if matches(interaction, other) { rivals.add(other) }
        count += 1
      }

      search.pass(seat.party, count)
    }
  }

  rivals
}

fn Hub.mark_rivals(edit self, enabled: [u32]) {
  if enabled.is_empty() { return }  // Most offers enable nothing.
  unmarked = @holds.rivals_where(enabled, (_, each) => @holds.interactions[each].marked_at is none)
  for rival in unmarked {
    if not @is_possible(rival) { continue }
    edit hold = @holds.interactions[rival]
    hold.marked_at = @engine.now()
    for seat in hold.cast.required { @holds.parties[Int(seat.party)].marked.add(rival) }
  }
}

// Has each of these watch the next rival that it's held for, if there's one.
fn Holds.hold_for_rivals(edit self, interactions: [u32]) {
  if interactions.is_empty() { return }
  var search = RivalSearch {}
  for interaction in @youngest_first(interactions) {
    search.skip_to(@interactions[interaction].bookmark)
    rival = @next_rival(interaction, edit search) else {
      @reconsider(interaction)
      continue
    }

    edit hold = @interactions[interaction]
    hold.bookmark.move_to(search, hold.cast.required)
    hold.rival = rival
    @interactions[rival].watchers.add(interaction)
  }
}

// For a party that has come or become late. Lists the interactions that have to look again. It also
// drops the marks that nothing can be held for any more, so that later offers don't pay for them.
fn Hub.rule_out_rivals(edit self, party: Party, edit unsettled: List<u32>) {
  for rival in @holds.parties[Int(party)].marked.keys() {
    required = @holds.interactions[rival].cast.required
    may_hold = required.any(seat => not @holds.parties[Int(seat.party)].stakes.is_empty())
    if not (may_hold and @is_possible(rival)) { @holds.unmark(rival, edit unsettled) }
  }
}

fn Holds.unmark(edit self, rival: u32, edit unsettled: List<u32>) {
  edit hold = @interactions[rival]
  hold.marked_at = none
  for seat in hold.cast.required { @parties[Int(seat.party)].marked.swap_remove(rival) }
  for watcher in hold.watchers.keys() {
    @unwatch(watcher)
    unsettled.push(watcher)
  }
}

fn Holds.unwatch(edit self, interaction: u32) {
  rival = @interactions[interaction].rival.take() else return
  @interactions[rival].watchers.swap_remove(interaction)
}

// Returns the parties that are away from any rival that one of these is still held for.
fn Hub.awaited_for_rivals(self, interactions: [u32]) -> Set<Party> {
  var awaited = Set<Party>()
  for rival in @holds.rivals_where(interactions, (held, each) => @holds.is_held_for(held, each)) {
    for seat in @holds.interactions[rival].cast.required {
      if @is_awaited(seat.party) { awaited.add(seat.party) }
    }
  }

  awaited
}

// Decides what fires at the patient pace, by the rules in NOTES.md.
//
// Each party has a *stake* in every enabled interaction that names it, so a change is followed from
// party to party, and never looks at the rest of the hub. A party's *leader* is the best of those
// that would use its offer. An interaction that isn't held is free once it leads all its parties.

part of hub

type Holds {
  parties: List<PartyHolds> = [],
  interactions: List<Hold> = [],
  touched: List<Party> = [],        // Their leaders may have changed, or have been let go.
  candidates: Heap<Rank> = Heap(),  // The leaders that may be free.
}

type PartyHolds {
  required_by: List<u32> = [],      // The highest priority comes first.
  marked: Set<u32> = Set(),         // Those of them that are marked (rivals.stet).
  stakes: Map<u32, Stake> = Map(),  // By interaction.
  leader: u32? = none,
  is_late: Bool = false,
  is_touched: Bool = false,

  // When what its offer enabled runs out of patience, and when it next has to see to its
  // interactions (patience.stet).
  patience_ends: MonotonicTime = MonotonicTime.distant_future(),
  due: MonotonicTime? = none,
}

// A listener has declined once it has had an offer without its step.
type Stake { step: Step, has_declined: Bool }

type Hold {
  cast: Cast,
  rank: Rank,  // As of when it was last enabled.
  timed_from: Party? = none,  // The party whose offer enabled it, until its patience runs out.
  rival: u32? = none,  // The one that it watches, while it's held for rivals.
  bookmark: Bookmark = Bookmark {},  // Where the search for its next rival begins.
  marked_at: Int? = none,  // By the engine's clock.
  watchers: Set<u32> = Set(),
  is_candidate: Bool = false,
}

fn Holds.of<T: Owned>(engine: Engine<T>) -> Holds {
  var holds = Holds { parties: List.filled(engine.party_count(), PartyHolds {}) }
  for cast in engine.casts() {
    interaction = u32(holds.interactions.size)
    for seat in cast.required { holds.parties[Int(seat.party)].required_by.push(interaction) }
    holds.interactions.push(Hold { cast, rank: engine.rank_of(interaction) })
  }

  for edit party in holds.parties {
    party.required_by.sort_with((a, b) => engine.rank_of(a).priority > engine.rank_of(b).priority)
  }

  holds
}

fn Holds.touch(edit self, party: Party) {
  if not replace(edit @parties[Int(party)].is_touched, true) { @touched.push(party) }
}

// An interaction can't be free unless it leads its first party, so it's enough to look there.
fn Holds.reconsider(edit self, interaction: u32) {
  @touch(@interactions[interaction].cast.required[0].party)
}

// For a party that has come, gone or become late.
fn Holds.reconsider_stakes(edit self, party: Party) {
  for at in 0..@parties[Int(party)].stakes.size {
    @reconsider(@parties[Int(party)].stakes.key_at(at))
  }

  @touch(party)
}

fn Hub.enable(edit self, interaction: u32, by_party: Party) {
  edit hold = @holds.interactions[interaction]
  hold.rank = @engine.rank_of(interaction)
  hold.timed_from = by_party
  hold.bookmark.passed.clear()
  for at in 0..hold.cast.size() {
    Seat { party, step } = @holds.interactions[interaction].cast.seat(at)
    has_declined = not @engine.has_offer_of(step) and @has_offer(party)
    @holds.parties[Int(party)].stakes[interaction] = Stake { step, has_declined }
    @holds.touch(party)
  }
}

fn Holds.disable(edit self, interaction: u32) {
  @unwatch(interaction)
  for at in 0..@interactions[interaction].cast.size() {
    party = @interactions[interaction].cast.seat(at).party
    @parties[Int(party)].stakes.swap_remove(interaction)
    @touch(party)
  }
}

fn Hub.is_enabled(self, interaction: u32) -> Bool { @engine.is_enabled(Interaction(interaction)) }

fn Hub.is_awaited(self, party: Party) -> Bool {
  not @has_offer(party) and not @holds.parties[Int(party)].is_late
}

fn Hub.awaits_listener(self, interaction: u32, party: Party) -> Bool {
  @is_awaited(party) and not @holds.parties[Int(party)].stakes[interaction].has_declined
}

fn Hub.is_held(self, interaction: u32) -> Bool {
  hold = @holds.interactions[interaction]
  hold.rival is not none
    or (hold.timed_from is not none
      and hold.cast.listeners.any(seat => @awaits_listener(interaction, seat.party)))
}

// The party has just made an offer, which enabled these interactions.
fn Hub.note_arrival(edit self, party: Party, enabled: [u32]) {
  // These only record the offer, so their order doesn't matter.
  @holds.parties[Int(party)].is_late = false
  for _, edit stake in @holds.parties[Int(party)].stakes {
    if not @engine.has_offer_of(stake.step) { stake.has_declined = true }
  }

  @holds.reconsider_stakes(party)

  // These have to keep their order. Old marks go first, before new stakes hide which of them hold
  // nothing, and any that's needed again is then made afresh. Marking reads the ranks that `enable`
  // sets, and the marks have to be right before an interaction chooses a rival to watch.
  var unsettled = copy enabled
  @rule_out_rivals(party, edit unsettled)
  for interaction in enabled { @enable(interaction, party) }
  @mark_rivals(enabled)
  @holds.hold_for_rivals(unsettled)
}

// The party's offer has just been used or withdrawn.
fn Hub.note_departure(edit self, party: Party) {
  for interaction in @holds.parties[Int(party)].stakes.keys() {
    if not @is_enabled(interaction) { @holds.disable(interaction) }
  }

  @holds.reconsider_stakes(party)
}

// Ends these interactions' holds for good. Nobody becomes late until all have been looked at, so
// their order doesn't matter.
fn Hub.lose_patience(edit self, interactions: [u32]) {
  var late = @awaited_for_rivals(interactions)
  for interaction in interactions {
    @holds.interactions[interaction].timed_from = none
    for seat in @holds.interactions[interaction].cast.listeners {
      if @awaits_listener(interaction, seat.party) { late.add(seat.party) }
    }

    @holds.unwatch(interaction)
    @holds.reconsider(interaction)
  }

  var unsettled = List<u32>()
  for party in late {
    @holds.parties[Int(party)].is_late = true
    @holds.reconsider_stakes(party)
    @rule_out_rivals(party, edit unsettled)
  }

  @holds.hold_for_rivals(unsettled)
}

// The caller is the party whose offer led to this. It needn't be in what fires.
fn Hub.fire_what_is_free(edit self, caller: Party?) {
  while @next_candidate() is some(interaction) {
    if not @is_free(interaction) or @drop_stopped_before_firing(interaction) { continue }
    commit = Frozen.of(@engine.commit_chosen(interaction))
    is_callers = commit.participants.any(each => caller == each.party)
    @deliver_patiently(commit, if is_callers { caller } else { none })
  }
}

// The best goes first, since it may take a party that another has to wait for.
fn Hub.next_candidate(edit self) -> u32? {
  while @holds.touched.pop() is some(party) {
    leader = @leader_of(party)
    @holds.parties[Int(party)].leader = leader
    @holds.parties[Int(party)].is_touched = false
    edit hold = @holds.interactions[leader else continue]
    if not replace(edit hold.is_candidate, true) {
      @holds.candidates.push(hold.rank, Rank.goes_before)
    }
  }

  interaction = (try @holds.candidates.pop(Rank.goes_before)).interaction
  @holds.interactions[interaction].is_candidate = false
  interaction
}

fn Hub.leader_of(self, party: Party) -> u32? {
  if not @engine.has_offer(party) { return none }
  var best: Rank? = none
  for interaction, stake in @holds.parties[Int(party)].stakes {
    rank = @holds.interactions[interaction].rank
    if best is some(other) and other.goes_before(rank) { continue }
    if @engine.has_offer_of(stake.step) { best = rank }
  }

  best?.interaction
}

fn Hub.is_free(self, interaction: u32) -> Bool {
  cast = @holds.interactions[interaction].cast
  cast.required.all(seat => @holds.parties[Int(seat.party)].leader == interaction)
    and not @is_held(interaction)
    and cast.listeners.all(seat => {
      @holds.parties[Int(seat.party)].leader == interaction or not @engine.has_offer_of(seat.step)
    })
}

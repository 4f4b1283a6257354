// Ends the wait of a call that would rather take a step that's held than time out.

part of hub

// Does what `leave` does, but first fires the best interaction that requires the party. It's one
// step under the lock, so the party never times out of something that it could have taken.
internal fn Hub.take_last_chance(edit self, party: Party) -> Answer<T>? uses tasks {
  @drop_stopped_for_last_chance(party)
  @fire_what_is_free(caller: party)
  if @holds.last_resort(party) is some(interaction) {
    left_out = @holds.listeners_with_better_use(interaction)
    @deliver_patiently(Frozen.of(@engine.commit_chosen(interaction, left_out)), caller: party)
    @fire_what_is_free(caller: none)
  }

  @leave(party)
}

fn Holds.enabled_requiring(self, party: Party) -> List<u32> {
  @parties[Int(party)].stakes.keys().filter(interaction => {
    @interactions[interaction].cast.required.any(seat => seat.party == party)
  })
}

// The leaders have to be up to date, as they are after `fire_what_is_free`.
fn Holds.last_resort(self, party: Party) -> u32? {
  var best: Rank? = none
  for interaction in @enabled_requiring(party) {
    Hold { cast, rank, .. } = @interactions[interaction]
    if best is some(other) and other.goes_before(rank) { continue }
    if not cast.required.any(seat => @has_better_use(seat.party, rank)) { best = rank }
  }

  best?.interaction
}

fn Holds.listeners_with_better_use(self, interaction: u32) -> Set<Step> {
  Hold { cast, rank, .. } = @interactions[interaction]
  Set.of(cast.listeners.filter(seat => @has_better_use(seat.party, rank)).map(seat => seat.step))
}

// Whether priority or age gives a party's offer to another interaction. Those rules hold even for
// a last chance, but the turns in an exact tie don't.
fn Holds.has_better_use(self, party: Party, rank: Rank) -> Bool {
  leader = @parties[Int(party)].leader else return false
  Rank { priority, enabled_at, .. } = @interactions[leader].rank
  if priority == rank.priority { enabled_at < rank.enabled_at } else { priority > rank.priority }
}

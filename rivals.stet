// Holds a newly enabled interaction while it has a possible rival.
//
// It *watches* one such rival, and looks for another only when that one stops being possible. That
// takes an offer by one of the rival's parties, or one of them becoming late. A party that leaves
// can only make a rival possible, which matters to nothing that's already enabled.

part of hub

// For each party, how many of its interactions have been passed over. The searches that follow one
// change share this, so that none repeats another's work.
type Passed = Map<Party, Size>

fn Hub.is_possible(self, rival: u32) -> Bool {
  var lacks_party = false
  for seat in @holds.interactions[rival].cast.required {
    if @is_awaited(seat.party) {
      lacks_party = true
    } else if not (@has_offer(seat.party) and @engine.has_offer_of(seat.step)) {
      return false
    }
  }

  lacks_party
}

// Returns one of an interaction's rivals that matches, and hasn't been passed over.
fn Holds.find_rival(self, interaction: u32, edit passed: Passed, matches: fn(u32) -> Bool) -> u32? {
  hold = @interactions[interaction]
  for seat in hold.cast.required {
    for rival in @parties[Int(seat.party)].required_by[(passed.get(seat.party) else 0)..] {
      if @interactions[rival].rank.priority <= hold.rank.priority { break }
      if matches(rival) { return rival }
      passed.get_or_insert(seat.party, 0) += 1
    }
  }

  none
}

// Holds each of these that has a possible rival. The rest won't be held for rivals again.
fn Hub.hold_for_rivals(edit self, interactions: [u32]) {
  var passed = Passed()
  for interaction in interactions {
    match @holds.find_rival(interaction, edit passed, rival => @is_possible(rival)) {
      some(rival) => @holds.watch(interaction, rival)
      none => @holds.reconsider(interaction)
    }
  }
}

// For a party that has come or become late. Lists the interactions that have to look again.
fn Hub.rule_out_rivals(edit self, party: Party, edit unsettled: List<u32>) {
  for rival in @holds.parties[Int(party)].watched.keys() {
    if @is_possible(rival) { continue }
    for watcher in @holds.interactions[rival].watchers.keys() {
      @holds.unwatch(watcher)
      unsettled.push(watcher)
    }
  }
}

// Returns the parties that are away from any possible rival that still holds one of these.
fn Hub.awaited_for_rivals(self, interactions: [u32]) -> Set<Party> {
  var passed = Passed(), rivals = Set<u32>(), awaited = Set<Party>()
  for interaction in interactions {
    if @holds.interactions[interaction].rival is none { continue }
    _ = @holds.find_rival(interaction, edit passed, rival => {
      rivals.add(rival)
      false
    })
  }

  for rival in rivals {
    if not @is_possible(rival) { continue }
    for seat in @holds.interactions[rival].cast.required {
      if @is_awaited(seat.party) { awaited.add(seat.party) }
    }
  }

  awaited
}

fn Holds.watch(edit self, interaction: u32, rival: u32) {
  @interactions[interaction].rival = rival
  edit hold = @interactions[rival]
  if hold.watchers.is_empty() {
    for seat in hold.cast.required { @parties[Int(seat.party)].watched.add(rival) }
  }

  hold.watchers.add(interaction)
}

fn Holds.unwatch(edit self, interaction: u32) {
  rival = @interactions[interaction].rival.take() else return
  edit hold = @interactions[rival]
  hold.watchers.swap_remove(interaction)
  if hold.watchers.is_empty() {
    for seat in hold.cast.required { @parties[Int(seat.party)].watched.swap_remove(rival) }
  }
}

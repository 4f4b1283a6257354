// Compares the engine with a plain version that's written from the spec's words, and that looks at
// every interaction after every change.
import random
import rendezvous { Commit, Engine, Interaction, Party, Readings, Step }

// Party p has the steps 2p and 2p + 1.
const steps_each = 2

// An interaction's condition is that its required readings add up to at least `threshold`.
data Rule {
  required: List<Int>,
  listeners: List<Int>,
  priority: Int,
  threshold: Int,
  enabled_since: Int? = none,
  last_fired: Int = -1,
}

// Every offer has its own serial number, so that one can be told from another.
data Reading { level: Int, serial: Int }
data Offer { steps: List<Int>, reading: Reading }
data Firing { rule: Int, shares: List<(Int, Int, Reading)> }
data Model { rules: List<Rule> = [], offers: Map<Int, Offer> = Map(), now: Int = 0 }

fn Model.reading_for(self, step: Int) -> Reading? {
  offer = try @offers.get(step / steps_each)
  if offer.steps.has(step) { offer.reading } else { none }
}

fn Model.is_enabled(self, rule: Rule) -> Bool {
  readings = rule.required.filter_map(step => @reading_for(step))
  readings.size == rule.required.size and readings.sum(each => each.level) >= rule.threshold
}

fn Model.recheck_everything(edit self) {
  @now += 1
  for id in 0..@rules.size {
    rule = @rules[id]
    @rules[id].enabled_since = if @is_enabled(rule) { rule.enabled_since else @now } else { none }
  }
}

fn Model.fire(edit self) -> Firing? {
  id = try List
    .filled_by(@rules.size, id => id)
    .filter(id => @rules[id].enabled_since is not none)
    .min_by(
      id => (-@rules[id].priority, @rules[id].enabled_since else 0, @rules[id].last_fired, id)
    )

  steps = @rules[id].required + @rules[id].listeners
  shares = steps.filter_map(step => (step / steps_each, step, try @reading_for(step)))
  for (party, _, _) in shares { _ = @offers.swap_remove(party) }
  @rules[id].last_fired = @now
  @recheck_everything()
  Firing { rule: id, shares }
}

fn firing_of(commit: Commit<Reading>) -> Firing {
  shares = commit.participants.map(each => (Int(each.party), Int(each.step), each.readings))
  Firing { rule: Int(commit.interaction), shares }
}

fn reaches(readings: Readings<Reading>, threshold: Int) -> Bool {
  var total = 0
  for position in 0..readings.count() { total += readings.at(position).level }
  total >= threshold
}

fn random_rule(edit rng: random.Rng, party_count: Size) -> Rule {
  var steps = List.filled_by(party_count, party => party * steps_each + rng.below(steps_each))
  rng.shuffle(edit steps)
  required_count = 1 + rng.below(min(party_count, 4))
  listener_count = rng.below(3)
  Rule {
    required: copy steps[..required_count],
    listeners: copy steps[required_count..].first_items(listener_count),
    priority: rng.below(3) - 1,
    threshold: rng.below(required_count + 2),
  }
}

fn ids(steps: [Int]) -> List<Step> { steps.map(step => Step(u32(step))) }

// The engine and the model, which take each action together.
data Pair { engine: Engine<Reading>, model: Model = Model {}, spent: Set<Int> = Set() }

fn Pair.declare(edit self, rule: Rule) {
  condition = reaches(_, rule.threshold)
  _ = @engine.add_interaction(ids(rule.required), ids(rule.listeners), rule.priority, condition)
  @model.rules.push(rule)
}

fn Pair.offer(edit self, party: Int, offer: Offer) {
  @engine.offer(Party(u32(party)), ids(offer.steps), offer.reading)
  if @model.offers.get(party) is some(replaced) { @spent.add(replaced.reading.serial) }
  @model.offers[party] = offer
}

fn Pair.withdraw(edit self, party: Int) {
  withdrawn = @engine.withdraw(Party(u32(party)))
  expect withdrawn == @model.offers.swap_remove(party)?.reading
  if withdrawn is some(reading) { @spent.add(reading.serial) }
}

fn Pair.expect_commit(edit self, commit: Commit<Reading>) {
  firing = firing_of(commit)

  // These harms are checked without the model's own choice of a winner.
  rule = @model.rules[firing.rule]
  steps = firing.shares.map(share => share.1)
  expect rule.required.all(step => steps.has(step))
  for (_, _, reading) in firing.shares { expect @spent.add(reading.serial) }
  for rival in @model.rules {
    if @model.is_enabled(rival) { expect rival.priority <= rule.priority }
  }

  expect @model.fire() == firing
}

test "the engine agrees with a plain version" (seed: u32) {
  var rng = random.new(seed), pair = Pair { engine: Engine<Reading>.new() }
  party_count = 1 + rng.below(9)
  for _ in 0..party_count {
    party = pair.engine.add_party()
    for _ in 0..steps_each { _ = pair.engine.add_step(party) }
  }

  // Some runs seldom commit, so that many interactions of different ages are enabled together.
  action_range = 12 + rng.below(40)
  for serial in 0..300 {
    party = rng.below(party_count)
    match if serial < 6 { 0 } else { rng.below(action_range) } {
      0 => pair.declare(random_rule(edit rng, party_count))
      1 | 2 => pair.withdraw(party)
      3 | 4 | 5 => if pair.engine.commit_next() is some(commit) {
        pair.expect_commit(commit)
      } else {
        expect pair.model.fire() is none
      }
      6 => {
        for commit in pair.engine.commit_all() { pair.expect_commit(commit) }
        expect pair.model.fire() is none
      }
      else => {
        steps = List.filled_by(rng.below(5), _ => party * steps_each + rng.below(steps_each))
        pair.offer(party, Offer { steps, reading: Reading { level: rng.below(3), serial } })
      }
    }

    pair.model.recheck_everything()
    expect pair.engine.has_offer(Party(u32(party))) == pair.model.offers.has(party)
    for id, rule in pair.model.rules {
      expect pair.engine.is_enabled(Interaction(u32(id))) == (rule.enabled_since is not none)
    }
  }
}

// Compares the engine with a plain version that's written from the spec's words, and that looks at
// every interaction after every change.
import random
import rendezvous { Commit, Engine, Interaction, Party, Readings }
import ../test/support/networks { ids }

// An interaction's condition is that its required readings add up to at least `threshold`.
data Rule {
  required: List<Int>,
  listeners: List<Int>,
  priority: Int,
  threshold: Int,
  enabled_since: Int? = none,
  last_fired: Int = -1,
}

// Every offer has its own serial number, so that one can be told from another.
data Reading { level: Int, serial: Int }
data Offer { steps: List<Int>, reading: Reading }
data Firing { rule: Int, shares: List<(Int, Int, Reading)> }

data Model {
  owners: List<Int> = [],  // Each step's party.
  rules: List<Rule> = [],
  offers: Map<Int, Offer> = Map(),
  now: Int = 0,
}

fn Model.reading_for(self, step: Int) -> Reading? {
  offer = try @offers.get(@owners[step])
  if offer.steps.has(step) { offer.reading } else { none }
}

fn Model.is_enabled(self, rule: Rule) -> Bool {
  readings = rule.required.filter_map(step => @reading_for(step))
  readings.size == rule.required.size and readings.sum(each => each.level) >= rule.threshold
}

fn Model.recheck_everything(edit self) {
  @now += 1
  for id in 0..@rules.size {
    rule = @rules[id]
    @rules[id].enabled_since = if @is_enabled(rule) { rule.enabled_since else @now } else { none }
  }
}

fn Model.fire(edit self) -> Firing? {
  id = try List
    .filled_by(@rules.size, id => id)
    .filter(id => @rules[id].enabled_since is not none)
    .min_by(
      id => (-@rules[id].priority, @rules[id].enabled_since else 0, @rules[id].last_fired, id)
    )

  steps = @rules[id].required + @rules[id].listeners
  shares = steps.filter_map(step => (@owners[step], step, try @reading_for(step)))
  for (party, _, _) in shares { _ = @offers.swap_remove(party) }
  @rules[id].last_fired = @now
  @recheck_everything()
  Firing { rule: id, shares }
}

fn firing_of(commit: Commit<Reading>) -> Firing {
  shares = commit.participants.map(each => (Int(each.party), Int(each.step), each.readings))
  Firing { rule: Int(commit.interaction), shares }
}

fn reaches(readings: Readings<Reading>, threshold: Int) -> Bool {
  var total = 0
  for position in 0..readings.count() { total += readings.at(position).level }
  total >= threshold
}

fn any_of(edit rng: random.Rng, steps: [Int]) -> Int { steps[rng.below(steps.size)] }

fn random_rule(edit rng: random.Rng, steps_by_party: [List<Int>]) -> Rule {
  var steps = steps_by_party.map(own => any_of(edit rng, own))
  rng.shuffle(edit steps)
  required_count = 1 + rng.below(min(steps.size, 4))
  listener_count = rng.below(3)
  Rule {
    required: copy steps[..required_count],
    listeners: copy steps[required_count..].first_items(listener_count),
    priority: rng.below(3) - 1,
    threshold: rng.below(required_count + 2),
  }
}

// The engine and the model, which take each action together.
data Pair {
  engine: Engine<Reading>,
  model: Model = Model {},
  steps_by_party: List<List<Int>> = [],
  spent: Set<Int> = Set(),
}

fn Pair.new(party_count: Size, steps_each: Size) -> Pair {
  var pair = Pair { engine: Engine<Reading>.new() }
  for party in 0..party_count {
    _ = pair.engine.add_party()
    pair.steps_by_party.push([])
    for _ in 0..steps_each { pair.add_step(party) }
  }

  pair
}

fn Pair.add_step(edit self, party: Int) {
  expect Int(@engine.add_step(Party(u32(party)))) == @model.owners.size
  @steps_by_party[party].push(@model.owners.size)
  @model.owners.push(party)
}

fn Pair.declare(edit self, rule: Rule) {
  condition = reaches(_, rule.threshold)
  _ = @engine.add_interaction(ids(rule.required), ids(rule.listeners), rule.priority, condition)
  @model.rules.push(rule)
  @compare()
}

fn Pair.offer(edit self, party: Int, steps: [Int], level: Int) {
  offer = Offer { steps, reading: Reading { level, serial: @model.now } }
  @engine.offer(Party(u32(party)), ids(offer.steps), offer.reading)
  if @model.offers.get(party) is some(replaced) { @spent.add(replaced.reading.serial) }
  @model.offers[party] = offer
  @compare()
}

fn Pair.withdraw(edit self, party: Int) {
  withdrawn = @engine.withdraw(Party(u32(party)))
  expect withdrawn == @model.offers.swap_remove(party)?.reading
  if withdrawn is some(reading) { @spent.add(reading.serial) }
  @compare()
}

fn Pair.expect_commit(edit self, commit: Commit<Reading>) {
  firing = firing_of(commit)

  // These harms are checked without the model's own choice of a winner.
  rule = @model.rules[firing.rule]
  steps = firing.shares.map(share => share.1)
  expect rule.required.all(step => steps.has(step))
  for (_, _, reading) in firing.shares { expect @spent.add(reading.serial) }
  for other in @model.rules {
    if @model.is_enabled(other) { expect other.priority <= rule.priority }
  }

  expect @model.fire() == firing
}

fn Pair.commit_next(edit self) {
  if @engine.commit_next() is some(commit) {
    @expect_commit(commit)
  } else {
    expect @model.fire() is none
  }

  @compare()
}

fn Pair.commit_all(edit self) {
  for commit in @engine.commit_all() { @expect_commit(commit) }
  expect @model.fire() is none
  @compare()
}

fn Pair.compare(edit self) {
  @model.recheck_everything()
  for party in 0..@steps_by_party.size {
    expect @engine.readings_of(Party(u32(party))) == @model.offers.get(party)?.reading
  }

  for id, rule in @model.rules {
    expect @engine.is_enabled(Interaction(u32(id))) == (rule.enabled_since is not none)
  }
}

// Takes 300 random actions. `choose_steps` picks an offer's steps from among its party's.
fn Pair.run(
  edit self,
  edit rng: random.Rng,
  choose_steps: fn(edit random.Rng, [Int]) -> List<Int>,
) {
  // Some runs seldom commit, so that many interactions of different ages are enabled together.
  action_range = 12 + rng.below(40)
  for action in 0..300 {
    party = rng.below(@steps_by_party.size)
    match if action < 6 { 0 } else { rng.below(action_range) } {
      0 => @declare(random_rule(edit rng, @steps_by_party))
      1 | 2 => @withdraw(party)
      3 | 4 | 5 => @commit_next()
      6 => @commit_all()
      else => @offer(party, choose_steps(edit rng, @steps_by_party[party]), rng.below(3))
    }
  }
}

test "the engine agrees with a plain version" (seed: u32) {
  var rng = random.new(seed), pair = Pair.new(1 + rng.below(9), steps_each: 2)
  pair.run(edit rng, (edit dice, own) => List.filled_by(dice.below(5), _ => any_of(edit dice, own)))
}

test "they agree when parties have many steps, declared in any order and at any time" (seed: u32) {
  var rng = random.new(seed), pair = Pair.new(1 + rng.below(6), steps_each: 1 + rng.below(9))
  for _ in 0..2 {
    for _ in 0..rng.below(25) { pair.add_step(rng.below(pair.steps_by_party.size)) }
    pair.run(edit rng, (edit dice, own) => dice.sample(own, own.size - dice.below(own.size) / 2))
  }
}

test "they agree when parties are in too many interactions to count them all" (seed: u32) {
  var rng = random.new(seed), pair = Pair.new(2 + rng.below(12), steps_each: 2)
  for _ in 0..40 + rng.below(40) { pair.declare(random_rule(edit rng, pair.steps_by_party)) }
  pair.run(edit rng, (edit dice, own) => dice.sample(own, 1 + dice.below(2)))
}

// The network and the offers of bench/district.stet, with one panel.
test "they agree on a district" (seed: u32) {
  zones = 5
  panel = 4 * zones
  var rng = random.new(seed), pair = Pair.new(panel + 1, steps_each: 4)
  for zone in 0..zones {
    for mode, threshold in [0, 4, 6, 10] {
      controllers = if mode == 3 { 8 } else { 4 }
      if 4 * zone + controllers > panel { continue }
      required = List.filled_by(controllers, n => 4 * (4 * zone + n) + mode)
      listeners: List<Int> = if mode >= 2 { [4 * panel] } else { [] }
      pair.declare(Rule { required, listeners, priority: mode, threshold })
    }
  }

  var order = List.filled_by(panel + 1, party => party)
  for _ in 0..8 {
    rng.shuffle(edit order)
    for party in order {
      for _ in 0..1 + Int(rng.below(10) == 0) {
        steps = copy pair.steps_by_party[party][..if rng.below(10) == 0 { 2 } else { 4 }]
        pair.offer(party, steps, rng.below(3))
      }

      if rng.below(50) == 0 { pair.withdraw(party) }
    }

    pair.commit_all()
  }
}

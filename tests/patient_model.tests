// Compares a patient hub with a plain version that's written from the rules' words, and that looks
// at every interaction after every change. Times are in milliseconds.
import random
import rendezvous { Engine, Readings }
import sim
import tasks
import ../hub
import ../test/support/networks { add_parties, ids }
import ./calls { Call, Ending, Meeting, Script }

const steps_each = 2

fn owner(step: Int) -> Int { step / steps_each }

// A reading is its call's number times this, plus a level.
const levels = 3

// An interaction's condition is that its required readings' levels add up to at least `threshold`.
data Rule {
  required: List<Int>,
  listeners: List<Int>,
  priority: Int,
  threshold: Int,
  enabled_at: Int? = none,
  fired: Int = 0,                     // How many commits there had been, with its last.
  rivals: List<Int> = [],             // Those that haven't had their chance.
  awaited_listeners: List<Int> = [],  // Those that haven't had an offer without their step.
  is_patient: Bool = false,
}

data Model {
  rules: List<Rule>,
  patience: Int,
  now: Int = 0,
  commits: Int = 0,
  calls: List<Call> = [],
  endings: List<(Int, Ending)> = [],  // By call.
  offers: Map<Int, Int> = Map(),      // Each waiting party's call.
  late: Set<Int> = Set(),
}

fn Model.is_offered(self, step: Int) -> Bool {
  @offers.get(owner(step)) is some(call) and @calls[call].steps.has(step)
}

fn Model.reading(self, step: Int) -> Int { @calls[@offers[owner(step)]].reading }

fn Model.is_enabled(self, rule: Rule) -> Bool {
  rule.required.all(step => @is_offered(step))
    and rule.required.sum(step => @reading(step) % levels) >= rule.threshold
}

fn Model.away(self, steps: [Int]) -> List<Int> {
  steps.map(owner).filter(party => not @offers.has(party))
}

fn Model.ids(self) -> List<Int> { List.filled_by(@rules.size, id => id) }

fn Rule.is_rival_of(self, other: Rule) -> Bool {
  @priority > other.priority and @required.any(step => other.required.map(owner).has(owner(step)))
}

fn Model.is_possible(self, rival: Rule) -> Bool {
  away = @away(rival.required)
  not away.is_empty()
    and not away.any(party => @late.has(party))
    and rival.required.all(step => away.has(owner(step)) or @is_offered(step))
}

// The away parties that an enabled interaction is held for.
fn Model.held_for(self, rule: Rule) -> List<Int> {
  if not rule.is_patient { return [] }
  rule.rivals.flat_map(rival => @away(@rules[rival].required))
    + @away(rule.awaited_listeners).filter(party => not @late.has(party))
}

fn Model.steps_taken(self, rule: Rule) -> List<Int> {
  (rule.required + rule.listeners).filter(step => @is_offered(step))
}

fn Model.recheck_everything(edit self) {
  for id in 0..@rules.size {
    var rule = @rules[id]
    if not @is_enabled(rule) {
      rule.enabled_at = none
    } else if rule.enabled_at is none {
      rule = Rule {
        ..rule,
        enabled_at: @now,
        rivals: @ids().filter(other => @rules[other].is_rival_of(rule)),
        awaited_listeners: rule.listeners,
        is_patient: true,
      }
    }

    rule.rivals.retain(rival => @is_possible(@rules[rival]))
    rule.awaited_listeners.retain(step => not @offers.has(owner(step)) or @is_offered(step))
    @rules[id] = rule
  }
}

// The best comes first.
fn Model.enabled(self) -> List<Int> {
  @ids()
    .filter(id => @rules[id].enabled_at is not none)
    .sorted_by(id => (-@rules[id].priority, @rules[id].enabled_at else 0, @rules[id].fired, id))
}

fn Model.first_free(self) -> Int? {
  var wanted = Set<Int>()
  for id in @enabled() {
    parties = @steps_taken(@rules[id]).map(owner)
    if @held_for(@rules[id]).is_empty() and not parties.any(each => wanted.has(each)) { return id }
    wanted.extend(parties)
  }

  none
}

fn Model.end(edit self, party: Int, ending: Ending) {
  @endings[@offers.swap_remove(party) else panic("it's waiting")] = (@now, ending)
}

fn Model.fire(edit self, id: Int, left_out: [Int] = []) {
  steps = @steps_taken(@rules[id]).filter(step => not left_out.has(step))
  ending = Ending.got(id, steps.map(step => @reading(step)))
  for step in steps { @end(owner(step), ending) }
  @commits += 1
  @rules[id].fired = @commits
  @recheck_everything()
}

fn Model.settle(edit self) {
  @recheck_everything()
  while @first_free() is some(id) { @fire(id) }
}

fn Model.tick(edit self) {
  @now += 1
  due = @enabled().filter(id => @rules[id].enabled_at == @now - @patience)
  if due.is_empty() { return }
  @late.extend(due.flat_map(id => @held_for(@rules[id])))
  for id in due { @rules[id].is_patient = false }
  @settle()
}

fn Model.offer(edit self, party: Int, take steps: List<Int>, level: Int) {
  @offers[party] = @calls.size
  @calls.push(Call { at: @now, party, steps, reading: @calls.size * levels + level })
  @endings.push((0, :stopped))  // Until the call ends.
  @late.swap_remove(party)
  @settle()
}

// The steps whose parties' offers would be used by an enabled interaction that has a higher
// priority, or the same and is older.
fn Model.wanted_by_better(self, rule: Rule, steps: [Int]) -> List<Int> {
  steps.filter(step => @enabled().any(id => {
    other = @rules[id]
    (-other.priority, other.enabled_at else 0) < (-rule.priority, rule.enabled_at else 0)
      and @steps_taken(other).map(owner).has(owner(step))
  }))
}

fn Model.last_resort(self, party: Int) -> Int? {
  @enabled().first_where(id => {
    @rules[id].required.map(owner).has(party)
      and @wanted_by_better(@rules[id], @rules[id].required).is_empty()
  })
}

type Exit = timeout | last_chance | cancel | stop

fn Model.leave(edit self, party: Int, exit: Exit) {
  edit call = @calls[@offers[party]]
  match exit {
    :timeout | :last_chance => call.timeout = @now - call.at
    :cancel => call.canceled_at = @now
    :stop => call.stopped_at = @now
  }

  call.last_chance = exit is :last_chance
  if exit is :last_chance and @last_resort(party) is some(id) {
    @fire(id, left_out: @wanted_by_better(@rules[id], @rules[id].listeners))
  } else {
    @end(party, match exit {
      :timeout | :last_chance => Ending.missed(:timed_out)
      :cancel => :missed(:canceled)
      :stop => :stopped
    })
  }

  @settle()
}

fn random_rule(edit rng: random.Rng, party_count: Size, is_solo: Bool) -> Rule {
  var steps = List.filled_by(party_count, party => party * steps_each + rng.below(steps_each))
  rng.shuffle(edit steps)
  required_count = if is_solo { 1 } else { 1 + rng.below(min(party_count, 3)) }
  Rule {
    required: copy steps[..required_count],
    listeners: copy steps[required_count..].first_items(rng.below(3)),
    priority: rng.below(3),
    threshold: rng.below(required_count + 1),
  }
}

fn reaches(readings: Readings<Int>, threshold: Int) -> Bool {
  var total = 0
  for position in 0..readings.count() { total += readings.at(position) % levels }
  total >= threshold
}

data Trial { engine: Engine<Int>, model: Model, script: Script, fired: Int? }

// Something happens every 4 ms, and the patience always runs out between two of those, so that
// nothing ties. The hub is closed a patience and a nap after the last. If every interaction
// requires one party alone, far more of their conflicts are over listeners.
fn random_trial(seed: u32, exits: [Exit]) -> Trial {
  var rng = random.new(seed), engine = Engine<Int>.new()
  party_count = 2 + rng.below(6)
  are_solo = each(false, true)
  for _ in 0..party_count {
    party = engine.add_party()
    for _ in 0..steps_each { _ = engine.add_step(party) }
  }

  rules = List.filled_by(1 + rng.below(9), _ => random_rule(edit rng, party_count, are_solo))
  for rule in rules {
    condition = reaches(_, rule.threshold)
    _ = engine.add_interaction(ids(rule.required), ids(rule.listeners), rule.priority, condition)
  }

  var model = Model { rules, patience: 1 + 4 * rng.below(12) }, commit_at: Int? = none
  commit_turn = rng.below(120)
  var fired: Int? = none
  for turn in 0..60 {
    for _ in 0..4 { model.tick() }
    party = rng.below(party_count)
    if turn == commit_turn {
      before = model.commits
      while model.enabled().first() is some(id) { model.fire(id) }
      commit_at = model.now
      fired = model.commits - before
    } else if not model.offers.has(party) {
      own = List.filled_by(steps_each, step => party * steps_each + step)
      model.offer(party, own.filter(_ => rng.below(5) > 0), rng.below(levels))
    } else if rng.below(3) == 0 {
      model.leave(party, exits[rng.below(exits.size)])
    }
  }

  for _ in 0..model.patience + 10 { model.tick() }
  for party in model.offers.keys() { model.end(party, :missed(:closed)) }
  patience = 1ms * model.patience
  script = Script { calls: model.calls, patience, commit_at, close_at: model.now }
  Trial { engine, model, script, fired }
}

fn Trial.expect_agreement(self) {
  record = @script.play(@engine)
  for at, ending in record.endings { expect ending == @model.endings[at] }
  expect record.fired == @fired
}

test "a patient hub agrees with a plain version" (seed: u32) {
  random_trial(seed, [:timeout, :cancel]).expect_agreement()
}

test "so does one whose calls ask for last chances" (seed: u32) {
  var trial = random_trial(seed, [:last_chance, :last_chance, :timeout, :cancel])

  // The calls that end in some other way ask too, and end just before their time is up.
  for at, edit call in trial.script.calls {
    if call.timeout is not none { continue }
    call.timeout = trial.model.endings[at].0 - call.at + 1
    call.last_chance = true
  }

  trial.expect_agreement()
}

// The next three tests only read what the callers were told. They look at the offers of the calls
// that match, given when each began and ended.
fn Trial.offers_where(self, endings: [(Int, Ending)], matches: fn(Call, Int) -> Bool) -> Model {
  var model = Model { ..@model, offers: Map() }
  for at, call in @script.calls {
    if matches(call, endings[at].0) { model.offers[call.party] = at }
  }

  model
}

// The greater of two goes first. An interaction has been enabled since the last of its offers.
fn Model.standing(self, rule: Rule) -> (Int, Int) {
  times = rule.required.map(step => @calls[@offers[owner(step)]].at)
  (rule.priority, -(times.max() else panic("it requires a party")))
}

// Another call that began or ended at the very time of a commit may have been on either side of it,
// as when a controller starts again, so doesn't count.
test "no last chance takes an offer from an interaction of higher priority, or an older equal" (
  seed: u32,
) {
  trial = random_trial(seed, [:last_chance, :last_chance, :stop])
  endings = trial.script.play(trial.engine).endings
  for (time, ending) in endings {
    :got(id, readings) = ending else continue
    before =
      trial.offers_where(endings, (call, end) => readings.has(call.reading) or call.at < time < end)
    taken = readings.map(reading => before.calls[reading / levels].party)
    for rule in before.rules {
      if before.is_enabled(rule) and before.standing(rule) > before.standing(before.rules[id]) {
        expect not before.steps_taken(rule).any(step => taken.has(owner(step)))
      }
    }
  }
}

test "no call loses its last chance to interactions that need none of its step's parties" (
  seed: u32,
) {
  trial = random_trial(seed, [:last_chance])
  endings = trial.script.play(trial.engine).endings
  for at, (time, ending) in endings {
    if ending != :missed(:timed_out) { continue }
    before = trial.offers_where(endings, (call, end) => call.at < time <= end)
    enabled = before.rules.filter(rule => before.is_enabled(rule))
    for rule in enabled {
      parties = rule.required.map(owner)
      if not parties.has(before.calls[at].party) { continue }
      expect enabled.count(each => before.steps_taken(each).any(step => parties.has(owner(step))))
        > 1
    }
  }
}

test "only a last chance leaves out a listener that's offering its step" (seed: u32) {
  trial = random_trial(seed, [:last_chance, :timeout, :cancel])
  endings = trial.script.play(trial.engine).endings
  for (time, ending) in endings {
    :got(id, readings) = ending else continue
    left = trial.offers_where(endings, (call, end) => call.at < time < end)
    calls = readings.map(reading => left.calls[reading / levels])
    if calls.any(call => call.last_chance and call.timeout == time - call.at) { continue }
    expect not left.rules[id].listeners.any(step => left.is_offered(step))
  }
}

// A stop is noticed late, so the plain version can't say what fires. These harms don't need it.
test "a stopped controller's offer is never used, and leaves nobody waiting for nothing" (
  seed: u32,
) {
  exits: List<Exit> = each([:timeout, :cancel, :stop], [:last_chance, :stop])
  Trial { engine, model, script, .. } = random_trial(seed, exits)
  var left = Model { ..model, offers: Map() }
  for call, (at, ending) in script.play(engine).endings {
    if ending == :missed(:closed) { left.offers[script.calls[call].party] = call }
    :got(_, readings) = ending else continue
    expect readings.all(reading => (script.calls[reading / levels].stopped_at else at) >= at)
  }

  expect not left.rules.any(rule => left.is_enabled(rule))
}

// Every party has a step that it can take alone, and any others are in pairs. Nobody offers the
// step that it listens with. So no hold needs two other parties to be there at once.
test "controllers that keep coming back don't wait out the patience, however they're staggered" (
  seed: u32,
) {
  sim.set_max_delay(0ms)
  var rng = random.new(seed), engine = Engine<Int>.new()
  parties = List.filled_by(3 + rng.below(5), _ => engine.add_party())
  steps = parties.map(party => engine.add_step(party))
  listening = parties.map(party => engine.add_step(party))
  for own, step in steps {
    others = listening.filter(other => other != listening[own] and rng.below(2) == 0)
    _ = engine.add_interaction([step], others)
    for partner in steps[..own].filter(_ => rng.below(2) == 0) {
      _ = engine.add_interaction([step, partner], [], rng.below(4), reaches(_, rng.below(7)))
    }
  }

  pauses = parties.map(_ => List.filled_by(1 + rng.below(3), _ => 1ms + 1ms * rng.below(20)))
  with Meeting = hub.new(engine, :patient(1s)) {
    tasks.cancel_when(
      () => { _ = tasks.sleep(1s) },
      () => tasks.each_index(parties.size, n => {
        var round = 0
        while tasks.sleep(pauses[n][round % pauses[n].size]) is :woke {
          round += 1
          _ = hub.meet(Meeting, parties[n], [steps[n]], round, 300ms) catch why {
            expect why is hub.Missed.canceled
            return
          }
        }
      }),
    )
  }
}

// The first three parties are stopped by 20, and leave interactions that the next three listen to,
// as does one that never comes. Those three each have a step of their own, and come and go.
test "a stopped controller blocks nobody for over a patience and a nap, however they come and go" (
  seed: u32,
) {
  var rng = random.new(seed), engine = Engine<Int>.new(), calls = List<Call>()
  steps = add_parties(edit engine, 7)
  for party in 0..3 {
    required = [steps[party]] + steps[..party].filter(_ => rng.below(3) == 0)
    listeners = steps[3..6].filter(_ => rng.below(3) > 0) + [steps[6]]
    _ = engine.add_interaction(required, listeners, rng.below(3))
    calls.push(Call { at: party, party, steps: [party], reading: 0, stopped_at: 5 + rng.below(16) })
  }

  for party in 3..6 {
    _ = engine.add_interaction([steps[party]])
    longest = 1 + rng.below(150)
    var at = 3 + rng.below(30)
    while at < 300 {
      end = at + 1 + rng.below(longest)
      call = Call { at, party, steps: [party], reading: 0 }
      calls.push(match rng.below(3) {
        0 => Call { ..call, timeout: end - at - 1 }
        1 => Call { ..call, deadline_at: end }
        else => Call { ..call, canceled_at: end }
      })

      at = end + 1 + rng.below(20)
    }
  }

  noticed_by = 20 + 100 + 10
  for at, (time, ending) in Script { calls, patience: 100ms }.play(engine).endings {
    Call { party, at: began, .. } = calls[at]
    if party < 3 or time < noticed_by { continue }
    expect ending == :got(party, [0]) and time == max(began, noticed_by)
  }
}

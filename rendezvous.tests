import random
import ./test/support/networks { engine_of, ids }

// Each of these parties offers its one step.
fn Engine.arrive<T: Owned + Copy>(edit self, numbers: [Int], readings: T) {
  for number in numbers { @offer(Party(u32(number)), ids([number]), readings) }
}

fn Engine.fired(edit self) -> List<Interaction> { @commit_all().map(commit => commit.interaction) }

test "an interaction waits for its last party, and then exchanges everyone's readings" {
  var engine = engine_of(3)
  all_three = engine.add_interaction(ids([2, 0, 1]))
  engine.arrive([0], 10)
  engine.arrive([1], 11)
  expect engine.commit_next() is none and not engine.is_enabled(all_three)
  expect engine.has_offer(Party(0)) and engine.has_offer(Party(1))

  engine.arrive([2], 12)
  expect engine.is_enabled(all_three)
  commit = engine.commit_next() else panic("it's enabled")
  expect commit.interaction == all_three
  expect commit.participants.map(each => each.readings) == [12, 10, 11]
  expect commit.participant(Party(1))?.step == Step(1) and commit.participant(Party(7)) is none
  expect engine.commit_next() is none and not engine.has_offer(Party(0))
}

test "an offer of several steps is used for only one of them" {
  var engine = engine_of(3)
  other_step = engine.add_step(Party(0))
  first = engine.add_interaction(ids([0, 1]))
  _ = engine.add_interaction([other_step, Step(2)])
  engine.offer(Party(0), [Step(0), other_step, other_step], 0)
  engine.arrive([1, 2], 0)
  expect engine.fired() == [first] and engine.has_offer(Party(2))
}

test "a withdrawn or replaced offer isn't used" {
  var engine = engine_of(2)
  pair = engine.add_interaction(ids([0, 1]))
  engine.arrive([0, 1], 5)
  expect engine.withdraw(Party(0)) == 5 and engine.withdraw(Party(0)) is none
  expect engine.fired() == []
  engine.arrive([0], 6)
  engine.offer(Party(1), [], 7)
  expect engine.fired() == []
  engine.arrive([1], 8)
  expect engine.fired() == [pair]
}

test "higher priority beats age, and what doesn't conflict with the winner still fires" {
  var engine = engine_of(4)
  low = engine.add_interaction(ids([2, 3]), priority: Int.min_value())
  _ = engine.add_interaction(ids([1, 2]))
  high = engine.add_interaction(ids([0, 1]), priority: Int.max_value())
  engine.arrive([3, 2, 1, 0], 0)
  expect engine.fired() == [high, low]
}

test "equal priorities go to the longest enabled, and not to the oldest offer" {
  var engine = engine_of(4)
  _ = engine.add_interaction(ids([0, 1, 2]))
  longest = engine.add_interaction(ids([0, 3]))
  engine.arrive([1, 0, 3, 2], 0)
  expect engine.fired() == [longest]
}

test "fresh readings keep an interaction's age, but a withdrawal loses it" {
  withdraws = each(false, true)
  var engine = engine_of(3)
  older = engine.add_interaction(ids([0, 1]))
  newer = engine.add_interaction(ids([0, 2]))
  engine.arrive([0, 1, 2], 0)
  if withdraws { _ = engine.withdraw(Party(1)) }
  engine.arrive([1], 1)
  expect engine.fired() == [if withdraws { newer } else { older }]
}

test "equals that one offer enables take turns" {
  var engine = engine_of(4)
  equals = [1, 2, 3].map(other => engine.add_interaction(ids([0, other])))
  for round in 0..9 {
    engine.arrive([1, 2, 3, 0], 0)
    expect engine.fired() == [equals[round % 3]]
  }
}

test "an interaction that's declared late is matched against the waiting offers" {
  var engine = engine_of(2)
  engine.arrive([0, 1], 0)
  pair = engine.add_interaction(ids([0, 1]))
  expect engine.fired() == [pair]
}

test "bad declarations and offers are refused, and leave the earlier offer standing" {
  var engine = engine_of(2)
  second_step = engine.add_step(Party(0))
  engine.arrive([0], 4)
  expect engine.add_step(Party(2)) fails :unknown_party(Party(2))
  expect engine.add_interaction([]) fails :no_required_party
  expect engine.add_interaction(ids([0, 3])) fails :unknown_step(Step(3))
  expect engine.add_interaction([Step(0), second_step]) fails :party_named_twice(Party(0))
  expect engine.offer(Party(2), [], 0) fails :unknown_party(Party(2))
  expect engine.offer(Party(0), ids([0, 3]), 0) fails :unknown_step(Step(3))
  expect engine.offer(Party(0), ids([0, 1]), 0) fails :step_of_another_party(Step(1))
  expect engine.withdraw(Party(2)) is none and not engine.is_enabled(Interaction(0))
  expect engine.withdraw(Party(0)) == 4
}

test "each refusal says what was wrong" {
  expect "{Refusal.unknown_party(Party(3))}" == "party 3 wasn't declared"
  expect "{Refusal.unknown_step(Step(4))}" == "step 4 wasn't declared"
  expect "{Refusal.step_of_another_party(Step(5))}" == "step 5 belongs to another party"
  expect "{Refusal.no_required_party}" == "an interaction needs at least one required party"
  expect "{Refusal.party_named_twice(Party(6))}" == "the interaction has two steps of party 6"
  expect "{Refusal.out_of_ids}" == "the engine has run out of 32-bit ids"
}

fn is_rising(readings: Readings<Int>) -> Bool { readings.at(0) < readings.at(1) }

fn are_all_above(readings: Readings<Int>, floor: Int) -> Bool { readings.all(each => each > floor) }

test "a condition sees the readings in declared order, and is tested again on fresh ones" {
  var engine = engine_of(2)
  pair = engine.add_interaction(ids([1, 0]), condition: is_rising)
  engine.arrive([0], 1)
  engine.arrive([1], 2)
  expect not engine.is_enabled(pair)
  engine.arrive([0], 3)
  expect engine.is_enabled(pair)
  engine.arrive([1], 3)
  expect engine.fired() == []
  engine.arrive([1], 2)
  expect engine.fired() == [pair]
}

test "a higher priority whose condition is false holds nothing up" {
  var engine = engine_of(2)
  _ = engine.add_interaction(ids([0, 1]), priority: 9, condition: are_all_above(_, 60))
  low = engine.add_interaction(ids([0]))
  engine.arrive([0], 61)
  engine.arrive([1], 60)
  expect engine.fired() == [low]
}

test "age counts from when the condition last became true" {
  var engine = engine_of(3)
  _ = engine.add_interaction(ids([0, 1]), condition: are_all_above(_, 0))
  steady = engine.add_interaction(ids([0, 2]))
  engine.arrive([0, 1, 2], 1)
  engine.arrive([1], 0)
  engine.arrive([1], 1)
  expect engine.fired() == [steady]
}

fn never_tested(_readings: Readings<Int>) -> Bool { panic("this interaction wasn't touched") }

test "an offer tests no condition of an interaction that it doesn't touch or complete" {
  var engine = engine_of(4)
  untouched = engine.add_interaction(ids([0, 1]), condition: is_rising)
  _ = engine.add_interaction(ids([2, 3]), condition: never_tested)
  pair = engine.add_interaction(ids([2]))
  engine.arrive([0, 1], 0)
  engine.interactions[Int(untouched)].condition = never_tested
  engine.arrive([2], 0)
  expect engine.fired() == [pair]
}

test "an offer tests no stranger's condition, however the interactions are matched" (seed: u32) {
  // Few interactions fit in one window, more need several, and the most have to be watched. So do
  // those with a party's ninth step.
  for (interaction_count, steps_each) in [(8, 1), (30, 2), (90, 1), (20, 10)] {
    var rng = random.new(seed), engine = Engine<Int>.new(), groups = List<List<Int>>()
    steps = List.filled_by(6, _ => {
      party = engine.add_party()
      List.filled_by(steps_each, _ => engine.add_step(party))
    })

    for _ in 0..interaction_count {
      group = rng.sample([0, 1, 2, 3, 4, 5], 2 + rng.below(3))
      chosen = group.map(party => steps[party][rng.below(steps_each)])
      _ = engine.add_interaction(chosen[1..], listeners: chosen[..1])
      groups.push(group[1..])
    }

    for _ in 0..40 {
      party = rng.below(6)
      for number, group in groups {
        engine.interactions[number].condition = never_tested
        if group.has(party) { engine.interactions[number].condition = none }
      }

      was_enabled = List.filled_by(groups.size, at => engine.is_enabled(Interaction(u32(at))))
      engine.offer(Party(u32(party)), steps[party][rng.below(2)..], 0)
      for number, group in groups {
        expect group.has(party)
          or engine.is_enabled(Interaction(u32(number))) == was_enabled[number]
      }

      // Nothing but an offer has a reason to test one.
      for edit interaction in engine.interactions { interaction.condition = never_tested }
      if rng.below(8) == 0 { _ = engine.commit_next() }
      if rng.below(8) == 0 { _ = engine.withdraw(Party(u32(rng.below(6)))) }
    }
  }
}

fn Commit.parties(self) -> List<Int> { @participants.map(each => Int(each.party)) }

fn is_one_reading(readings: Readings<Int>) -> Bool { readings.count() == 1 }

test "listeners join if they're offering their step, and aren't waited for or shown to the condition" {
  var engine = engine_of(4)
  other_step = engine.add_step(Party(2))
  _ = engine.add_interaction(ids([0]), ids([1, 2, 3]), condition: is_one_reading)
  engine.offer(Party(2), [other_step], 0)
  engine.arrive([0, 3], 0)
  expect engine.commit_all().map(commit => commit.parties()) == [[0, 3]]
  expect engine.has_offer(Party(2)) and not engine.has_offer(Party(3))
}

test "a listener that another interaction requires goes to the higher priority" {
  other_priority = each(-1, 1)
  var engine = engine_of(2)
  _ = engine.add_interaction(ids([0]), listeners: ids([1]))
  _ = engine.add_interaction(ids([1]), priority: other_priority)
  engine.arrive([0, 1], 0)
  groups = engine.commit_all().map(commit => commit.parties())
  if other_priority > 0 { expect groups == [[1], [0]] } else { expect groups == [[0, 1]] }
}

test "listeners alone aren't an interaction, and nobody is both required and listening" {
  var engine = engine_of(2)
  expect engine.add_interaction([], ids([0])) fails :no_required_party
  expect engine.add_interaction(ids([0]), ids([0])) fails :party_named_twice(Party(0))
  expect engine.add_interaction(ids([0]), ids([2])) fails :unknown_step(Step(2))
}

test "an interaction needs every one of its parties, however many it has" {
  size = each(126, 127, 128, 129, 256, 300)
  var engine = engine_of(size)
  everyone = List.filled_by(size, number => number)
  before = engine.add_interaction(ids([1, 2]), priority: -1)
  barrier = engine.add_interaction(ids(everyone))
  after = engine.add_interaction(ids([1, 2]), priority: -1)
  for _ in 0..2 {
    for number in everyone {
      expect not engine.is_enabled(barrier)
      expect engine.is_enabled(before) == (number > 2) and engine.is_enabled(after) == (number > 2)
      engine.arrive([number], 0)
    }

    expect engine.fired() == [barrier]
  }
}

test "a large interaction's condition is only tested once all its parties have offered" {
  size = each(126, 127, 128, 129, 130, 131, 200, 255, 256, 257)
  var engine = engine_of(size)
  everyone = List.filled_by(size, number => number)
  barrier = engine.add_interaction(ids(everyone), condition: are_all_above(_, 0))
  engine.arrive(everyone, 0)
  expect engine.fired() == []
  for _ in 0..2 {
    engine.arrive(everyone, 1)
    expect engine.fired() == [barrier]
  }
}

test "a stranger's step is refused wherever it's declared, and wherever it is in an offer" {
  var engine = engine_of(1)
  party = engine.add_party()
  first = engine.add_step(party)
  _ = engine.add_step(Party(0))
  last = engine.add_step(party)
  for _ in 0..70 { _ = engine.add_step(Party(0)) }

  stranger = Step(each(0, 2, 4, 9, 33, 65))
  var steps = List.filled(each(1..7), each(first, last))
  steps[each(0..steps.size)] = stranger
  expect engine.offer(party, steps, 0) fails :step_of_another_party(_)
  expect not engine.has_offer(party)
}

test "interactions of the same shape each take their own parties, even in falling order" {
  var engine = engine_of(9)
  groups: List<List<Int>> = [[2, 0, 1], [5, 3, 4], [8, 6]]
  for group in groups { _ = engine.add_interaction(ids(group)) }
  for number in 0..9 { engine.arrive([number], number) }
  readings = engine.commit_all().map(commit => commit.participants.map(each => each.readings))
  expect readings == groups and engine.offsets.size == 3
}

test "a step that's added to a party with many interactions counts as the earlier ones do" {
  size = each(20, 80)
  var engine = engine_of(size)
  last = size - 1
  pairs = List.filled_by(size - 1, other => engine.add_interaction(ids([last, other])))
  late = engine.add_step(Party(last))
  engine.arrive([0, last - 1], 0)
  for steps in [ids([last]), [late], [Step(last), late], [late]] {
    engine.offer(Party(last), steps, 0)
    for pair in [pairs[0], pairs[size - 2]] {
      expect engine.is_enabled(pair) == steps.has(Step(last))
    }
  }
}

test "an offer can list what it enables, which leaves out a false condition" {
  var engine = engine_of(3)
  alone = engine.add_interaction(ids([0]))
  _ = engine.add_interaction(ids([0, 1]), condition: is_never_true)
  pair = engine.add_interaction(ids([1, 0]))
  _ = engine.add_interaction(ids([0, 2]))
  _ = engine.add_interaction(ids([1]), listeners: ids([0]))
  engine.arrive([1], 0)
  expect engine.offer_and_list(Party(0), ids([0, 0]), 0).sorted() == [u32(alone), u32(pair)]
  expect engine.offer_and_list(Party(2), [], 0) == []
  expect engine.offer_and_list(Party(3), [], 0) fails :unknown_party(Party(3))
}

fn is_never_true(_readings: Readings<Int>) -> Bool { false }

test "a chosen interaction fires ahead of a better one, and goes behind in the next tie" {
  var engine = engine_of(3)
  first = u32(engine.add_interaction(ids([0]), listeners: ids([1])))
  second = u32(engine.add_interaction(ids([0])))
  urgent = engine.add_interaction(ids([2]), priority: 1)
  engine.arrive([0, 1, 2], 5)
  expect engine.rank_of(first).goes_before(engine.rank_of(second))
  expect engine.commit_chosen(first).participants.map(each => Int(each.party)) == [0, 1]
  expect engine.is_enabled(urgent) and not engine.has_offer_of(Step(1))

  engine.arrive([0], 6)
  expect engine.fired() == [urgent, Interaction(second)]
}

test "a cast has an interaction's parties in the order that they were declared" {
  var engine = engine_of(3)
  _ = engine.add_interaction(ids([2, 0]), listeners: ids([1]))
  seats = [0, 1, 2].map(number => Seat { party: Party(u32(number)), step: Step(u32(number)) })
  expect engine.casts() == [Cast { required: [seats[2], seats[0]], listeners: [seats[1]] }]
}

import random

const interaction_count = 40

test "the queue agrees with a list that's searched from end to end" (seed: u32) {
  var rng = random.new(seed), queue = ReadyQueue.new(), plain = List<Rank>(), now = 1

  // Keys come from small ranges and the clock is slow, so that every kind of tie comes up.
  var ranks = List.filled_by(interaction_count, number => Rank {
    priority: rng.below(3) - 1,
    enabled_at: 0,
    fired_at: 0,
    interaction: u32(number),
  })

  var is_complete = List.filled(interaction_count, false)
  for rank in ranks { queue.grow(rank.priority) }
  for _ in 0..900 {
    chosen = u32(rng.below(interaction_count))
    if rng.below(3) > 0 {
      if rng.below(5) == 0 or ranks[chosen].enabled_at == now { now += 1 }
      queue.add(chosen, now)
      is_complete[chosen] = true
      ranks[chosen].enabled_at = now
      plain.retain(other => other.interaction != chosen)
      plain.push(ranks[chosen])
    } else if rng.below(2) == 0 and queue.first(n => is_complete[n]) is some(first) {
      queue.fire(first, now)
      ranks[first].fired_at = now
      plain.retain(other => other.interaction != first)
    } else {
      if rng.below(2) == 0 { queue.remove(chosen) } else { is_complete[chosen] = false }
      plain.retain(other => other.interaction != chosen)
    }

    best = plain.min_by(e => (-e.priority, e.enabled_at, e.fired_at, e.interaction))
    expect queue.first(n => is_complete[n]) == best?.interaction
    if best is some(winner) { expect not plain.any(other => other.goes_before(winner)) }
    expect (queue.has(chosen) and is_complete[chosen]) == plain.any(e => e.interaction == chosen)
  }
}

test "an interaction that comes and goes doesn't fill its line, or cost another its place" {
  var queue = ReadyQueue.new()
  for _ in 0..2 { queue.grow(0) }
  queue.add(1, 1)
  for now in 2..1000 {
    queue.remove(0)
    queue.add(0, now)
  }

  expect queue.lines[0].tickets.size <= 5 and queue.first(_ => true) == 1
}

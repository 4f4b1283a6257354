import random

const interaction_count = 40

test "the queue agrees with a list that's searched from end to end" (seed: u32) {
  var rng = random.new(seed), queue = ReadyQueue.new(), plain = List<Entry>()
  for _ in 0..interaction_count { queue.grow() }
  for _ in 0..300 {
    // Keys come from small ranges, so that every kind of tie comes up.
    entry = Entry {
      priority: rng.below(3) - 1,
      enabled_at: rng.below(3),
      fired_at: rng.below(3),
      interaction: u32(rng.below(interaction_count)),
    }

    if rng.below(3) > 0 {
      queue.add(entry)
      if plain.all(other => other.interaction != entry.interaction) { plain.push(entry) }
    } else {
      removed = if rng.below(2) == 0 and queue.first() is some(first) {
        first
      } else {
        entry.interaction
      }

      queue.remove(removed)
      plain.retain(other => other.interaction != removed)
    }

    best = plain.min_by(e => (-e.priority, e.enabled_at, e.fired_at, e.interaction))
    expect queue.first() == best?.interaction
    expect queue.has(entry.interaction) == plain.any(e => e.interaction == entry.interaction)
  }
}

// Tests the conditions of the interactions that an offer leaves complete, and queues those that are
// enabled. An interaction that has lost a step may stay queued, since the matcher is asked too.

part of rendezvous

type Agenda<T: Owned> {
  ready: ReadyQueue = ReadyQueue.new(),
  clock: Int = 0,  // Ticks at each commit, new interaction and offer that leaves one complete.

  // By interaction: the parties' readings when its condition was last tested.
  shown: ProofOnly<List<Snapshot<T>>> = proof_only([]),
}
  claim @shown.size == @ready.count() and @ready.latest <= @clock
  claim every each: u32 {
    if each < @ready.count() {
      @ready.rank(each).enabled_at <= @clock and @ready.rank(each).fired_at <= @clock
    }
  }

type Snapshot<T: Owned> { by_party: List<T?> }

// This has no vector loops. `simd` keeps it out of line, so that the rest of `Engine.offer` is
// small enough to be inlined.
simd fn Agenda.recheck(
  edit self,
  complete: Complete,
  interactions: List<InteractionState<T>>,
  offsets: List<Offset>,
  readings: List<T?>,
) {
  proved require every each: Found {
    if complete.has(each) { @can_requeue(each) }
  }

  claim @clock == old @clock + 1 and @shown.size == old @shown.size
  claim every each: Found {
    if complete.has(each) {
      @has_requeued(each, interactions, offsets, readings, old self)
    }
  }

  claim every each: u32 { has_either(complete, each) or @keeps(each, old self) }
  claim before Agenda.requeue(found: next) { complete.has(next) }

  var left = complete
  @clock += 1
  @ready.prefetch(left.start + 2)
  interactions.prefetch(left.start + 3)
  while not left.is_empty() {
    invariant @shown.size == old @shown.size
    invariant every each: Found {
      if left.has(each) { complete.has(each) }
    }

    invariant every each: Found {
      if complete.has(each) {
        @has_requeued(each, interactions, offsets, readings, old self)
          or (left.has(each) and @keeps(each.interaction, old self))
      }
    }

    @requeue(left.pop(), interactions, offsets, readings)
  }
}

// Does the same for a list.
inline fn Agenda.recheck_all(
  edit self,
  found: [Found],
  interactions: List<InteractionState<T>>,
  offsets: List<Offset>,
  readings: List<T?>,
) {
  proved require every each in found {
    @can_requeue(each) and not found.has(Found { ..each, was_complete: not each.was_complete })
  }

  claim @clock == old @clock + 1 and @shown.size == old @shown.size
  claim every each in found {
    @has_requeued(each, interactions, offsets, readings, old self)
  }

  claim every each: u32 {
    (any other in found { other.interaction == each }) or @keeps(each, old self)
  }

  claim before Agenda.requeue(found: each) { found.has(each) }

  @clock += 1
  for at, next in found {
    invariant every index, each in found {
      @has_requeued(each, interactions, offsets, readings, old self)
        or (index >= at and @keeps(each.interaction, old self))
    }

    @requeue(next, interactions, offsets, readings)
  }
}

// Enables or disables a complete interaction. One that was enabled already keeps its age.
inline fn Agenda.requeue(
  edit self,
  found: Found,
  interactions: List<InteractionState<T>>,
  offsets: List<Offset>,
  readings: List<T?>,
) {
  proved require @can_requeue(found)
  claim @shown.size == old @shown.size
    and @has_requeued(found, interactions, offsets, readings, old self)
  claim every other: u32 { other == found.interaction or @keeps(other, old self) }

  Found { interaction, was_complete } = found
  @shown = proof_only(@shown.with_item_at(interaction, Snapshot { by_party: readings }))
  if not interactions[interaction].holds(offsets, readings) {
    @ready.remove(interaction)
  } else if not (was_complete and @ready.has(interaction)) {
    @ready.add(interaction, @clock)
  }
}

// Tests the condition of an interaction whose required steps are all on offer.
inline fn InteractionState.holds(self, offsets: [Offset], by_party: [T?]) -> Bool {
  claim result == @accepts(offsets, by_party)

  condition = @condition else return true
  condition(Readings { by_party, origin: @origin, offsets: offsets[@first_offset..@end_offset] })
}

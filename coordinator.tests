// What a coordinator's commit fires, and how its news arrives.
import sim
import ./test/support/networks { engine_of_groups }
import ./tests/calls { Meeting, after, attend }

test "a coordinator's commit picks the longest enabled"
    with Meeting = new(engine_of_groups(3, [[0, 1], [0, 2]]), :on_commit) {
  (_, hub_party, _, _) = tasks.all(
    () => {
      _ = tasks.sleep(3s)
      expect Meeting.has_offer(Party(1)) and Meeting.commit() == 1
    },
    () => attend(0, 0, 9s),
    () => after(1s, () => attend(2, 2, 9s)),
    () => after(2s, () => attend(1, 1, 9s)),
  )

  expect hub_party == :got(1, [0, 2])
}

test "a coordinator's commits all arrive at once, however long their parties have waited"
    with Meeting = new(engine_of_groups(6, [[0, 1], [2, 3], [4, 5]]), :on_commit) {
  sim.set_max_delay(0ms)
  delays = List.filled_by(6, _ => each(0ms, 19ms))
  for _ in 0..2 {
    start = Clock.monotonic()
    _ = tasks.all(
      () => {
        _ = tasks.sleep(20ms)
        expect Meeting.commit() == 3
      },
      () => tasks.each_index(6, party => {
        expect after(delays[party], () => attend(party, party)) is :got(_, _)
        expect Clock.monotonic() - start == 20ms
      }),
    )
  }
}

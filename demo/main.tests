import system { FakeLog, FakeStdout }

test "all four devices go through the same modes, and the purge waits for the doorway to clear" {
  with Console = FakeStdout.new(), Log = FakeLog.new() {
    simulate(only: [], () => { expect main() == 0 })
    lines = Console.out.utf8_lossy().lines().map(line => "{line}")
    var expected: List<Text> = ["alarm: purging 45% smoke"]
    for minute, mode in [Mode.rest, :ventilate, :ventilate, :purge, :ventilate, :rest] {
      for device in Device.all { expected.push("minute {minute}: {device} -> {mode}") }
    }

    expect lines.sorted() == expected.sorted()
  }
}

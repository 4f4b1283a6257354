import system { FakeStdout }

test "a small district gives the commits that the engine gave before it was tuned" {
  with Console = FakeStdout.new() {
    simulate_ticks(zones: 30, ticks: 40)
    expect Console.out.utf8_lossy() == "1142 commits, with the hash 0cd8d9e0bca29bd1\n"
  }
}

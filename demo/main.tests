import system { FakeLog, FakeStdout }

test "the demo's refused and torn amendments leave the statute as it was" {
  var stdout = FakeStdout.new()
  code = with Console = edit stdout, Log = FakeLog.new() { main() }
  expect code == 0

  printed = stdout.out.utf8_lossy()
  (_, rest) = printed.cut_text("As amended:\n")
  (amended, ending) = (try rest).cut_text("Refused: node 8 can't be moved inside itself\n")
  expect amended.contains("Swarms\n      Pursuit of a swarm\n") and not amended.contains("bells")
  expect (try ending).ends_with("After the power cut:\n{amended}")
}

import system { FakeLog, FakeStdout }

test "every client's balance survives the day, the power cut and the night's refusals" {
  var stdout = FakeStdout.new()
  code = with Console = edit stdout, Log = FakeLog.new() { main() }
  output = stdout.out.utf8_lossy()
  expect code == 0
  expect output.contains("one flush served 300 clients")
  expect output.contains("Client 7 gets back its balance of 700 from segments [13].")
  expect output.contains("Client 1 is refused: tenant 1 holds 65529 bytes")
  expect output.contains("Client 4 is refused: the record would take the log past its disk limit.")
  expect output.contains("Client 1 checkpoints, for the reason `quota`.")
  expect output.contains("Client 4 can post again.")
  expect output.ends_with("300 of 300 balances are right.\n")
}

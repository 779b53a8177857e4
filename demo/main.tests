import system { FakeLog, FakeStdout }

test "every client's balance survives the day and the power cut" {
  var stdout = FakeStdout.new()
  code = with Console = edit stdout, Log = FakeLog.new() { main() }
  output = stdout.out.utf8_lossy()
  expect code == 0
  expect output.contains("one flush served 300 clients")
  expect output.contains("Client 7 gets back its balance of 700 from segments [13].")
  expect output.ends_with("300 of 300 balances are right.\n")
}

import system { FakeLog, FakeStdout }

test "the demo merges four types, and finds the one that's only similar" {
  var stdout = FakeStdout.new()
  code = with Console = edit stdout, Log = FakeLog.new() { main() }
  expect code == 0

  printed = stdout.out.utf8_lossy()
  expect printed.count(" -> ") == 4 and printed.contains("shipping.Account -> billing.Customer\n")
  expect printed.contains("\nT0 = \{ name: text, parent: ?T0 }\n")
  expect printed.ends_with(" at $.customer.invoices[].cents: int, against number\n")
}

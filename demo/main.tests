import system { FakeLog, FakeStdout }

test "the demo plans every hour, and beats a fixed supply" {
  var stdout = FakeStdout.new()
  code = with Console = edit stdout, Log = FakeLog.new() { main() }
  printed = stdout.out.utf8_lossy()
  expect code == 0 and printed.count("bound by") == 24
  expect printed.ends_with(
    "Tuned: 1665 kWh lost, 187 kWh of pumping\nFixed: 1973 kWh lost, 92 kWh of pumping\n"
  )
}

import system { FakeLog, FakeStdout }

test "the preferences leave only the break that a full spelling causes" {
  var stdout = FakeStdout.new()
  code = with Console = edit stdout, Log = FakeLog.new() { main() }
  expect code == 0
  expect stdout.out.utf8_lossy().lines().last_items(5) == [
    "The next version breaks:",
    "  d[isplay]|s[how] in[ter]: was show interfaces, now ambiguous (show interfaces, show internals)",
    "  d[isplay]|s[how] ip: was show ipv6, now show ip",
    "With the suggested preferences, it still breaks:",
    "  d[isplay]|s[how] ip: was show ipv6, now show ip",
  ]
}

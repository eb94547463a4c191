import system { FakeLog, FakeStdout }

test "the demo drops a task into a project, and then indents that project" {
  var stdout = FakeStdout.new()
  code = with Console = edit stdout, Log = FakeLog.new() { main() }
  expect code == 0
  printed = stdout.out.utf8_lossy()
  expect printed.lines().filter(line => line.contains(" moved "))
    == ["Buy boots moved from Home[0] to Trip[0].", "Trip moved from the top[1] to Home[1]."]
  expect printed.ends_with("      ▾ Trip\n        · Buy boots\n        · Book train\n    ▸ Work\n")
}

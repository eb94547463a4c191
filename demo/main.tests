import system { FakeLog, FakeStdout }

test "the demo drops a task into a project, indents it, drags a selection and uses a menu" {
  var stdout = FakeStdout.new()
  code = with Console = edit stdout, Log = FakeLog.new() { main() }
  expect code == 0
  printed = stdout.out.utf8_lossy()
  expect printed.lines().filter(line => line.contains(" moved ")) == [
    "Buy boots moved from Home[0] to Trip[0].",
    "Trip moved from the top[1] to Home[1].",
    "Plant beans moved from Garden[0] to Home[0].",
    "Buy boots moved from Trip[0] to Home[1].",
    "Trip moved from Home[3] to Work[1].",
  ]
  expect printed.contains(
    "      ▾ Trip\n        · Buy boots\n        · Book train\n    ▸ Work\n\nSelect two"
  )
  expect printed.contains(
    "    ▾ Home\n      · Plant beans\n      · Buy boots\n      · Garden\n      ▾ Trip\n        · Book train\n    ▸ Work\n\nThe menu offers to move Trip to Garden or Work.\n"
  )
  expect printed.ends_with(
    "      · Garden\n    ▾ Work\n      · Send invoice\n      ▾ Trip\n        · Book train\n"
  )
}

import system { FakeLog, FakeStdout }

test "the demo repairs the open order, and leaves the shipped one alone" {
  var stdout = FakeStdout.new()
  code = with Console = edit stdout, Log = FakeLog.new() { main() }
  expect code == 0
  expect stdout.out.utf8_lossy().lines() == [
    "Stale:",
    `  orders[2].name: "Ann Roe" -> "Ann Lee" (original)`,
    `  lines[tea-2].label: "Ann Roe" -> "Ann Lee" (from orders[2].name)`,
    "Left alone:",
    `  orders[1].name: frozen at "Ann Roe", and would now be "Ann Lee"`,
    "Repaired with 2 writes.",
    "Open order 3:",
    `  orders[3].name: null -> "Ann Lee"`,
    "  orders[3].line_count: null -> 0",
    "  orders[3].cents: null -> 0",
    "Move a line to it:",
    "  orders[2].line_count: 1 -> 0",
    "  orders[3].line_count: 0 -> 1",
    "  orders[2].cents: 450 -> 0",
    "  orders[3].cents: 0 -> 450",
    "A second audit finds 0 stale values.",
  ]
}

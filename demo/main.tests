import system { FakeLog, FakeStdout }

test "the demo shows each kind of finding" {
  var stdout = FakeStdout.new()
  code = with Console = edit stdout, Log = FakeLog.new() { main() }
  expect code == 0
  expect stdout.out.utf8_lossy() == """
    15 calls: 5 internal, 4 permitted, 5 forbidden, 1 unassigned

    Forbidden links
      ui -> data: 3 calls, not declared
        ui.export -> db.query: 3 calls, through util.retry
      orders -> data: 1 call, bypassing an entry point
        orders.place -> db.lock: 1 call
      orders -> data/vault: 1 call, denied by orders -> data/vault
        orders.place -> vault.read: 1 call

    Bypassed entry points
      data (enter by db.query, vault.read): 1 call
        orders.place -> db.lock: 1 call

    Unseen links
      orders -> mail

    Confirmed links
      orders -> data: 2 calls, allowed by orders -> data
      orders -> events: 1 call, allowed by orders -> events
      ui -> orders: 1 call, allowed by ui -> orders

    Unassigned functions
      zip.write

    Suggested moves (each on its own)
      ui.export from ui to orders removes 3 violations
      db.query from data to orders removes 1 violation

    Moving ui.export leaves 2 forbidden calls.

    """
}

test "a report leaves out its empty sections" {
  report = archcheck.check(Design { components: [], rules: [] }, [])
  expect "{report}" == "0 calls: 0 internal, 0 permitted, 0 forbidden, 0 unassigned"
}

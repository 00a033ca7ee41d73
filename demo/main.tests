import system { FakeLog, FakeStdout }

test "the demo shows a winner, an expiry, a conflict, an overridden conflict, a gap and an audit" {
  var stdout = FakeStdout.new()
  code = with Console = edit stdout, Log = FakeLog.new() { main() }
  expect code == 0
  expect stdout.out.utf8_lossy() == """
    8471.30.12, SP to BA, customer type 1, 2026-12-31
      4% by computers-2026
      overrode sp-to-ba (7%)
      overrode leaving-sp (12%)
    8471.30.12, SP to BA, customer type 1, 2027-01-01
      7% by sp-to-ba
      overrode leaving-sp (12%)
    3004.90.99, SP to RJ, customer type 3, 2027-01-08
      CONFLICT: hospitals (0%), medicines (9.5%)
      overrode leaving-sp (12%)
    3004.90.99, SP to EX, customer type 3, 2027-01-08
      0% by exports
      overrode hospitals (0%)
      overrode medicines (9.5%)
      overrode leaving-sp (12%)
    7318.15.00, MG to RS, customer type 1, 2027-01-08
      NO RULE

    Audit of 2027, from SP and MG to BA and abroad
      CONFLICT: hospitals (0%), medicines (9.5%)
        first at 3004.00.00, MG to BA, customer type 3, 2027-01-01
      DEAD: leaving-sp (12%)
        first at 0000.00.00, SP to BA, customer type 0, 2027-01-01
      GAP
        first at 0000.00.00, MG to BA, customer type 0, 2027-01-01

    """
}

import system { FakeLog, FakeStdout }

test "the demo plans around the CRM, and explains the missing phone number" {
  var stdout = FakeStdout.new()
  code = with Console = edit stdout, Log = FakeLog.new() { main() }
  expect code == 0
  expect stdout.out.utf8_lossy() == """
    asking crm
    asking billing
    asking members and directory
    asking loyalty
    name = Ada
    tier = gold
    phone is unreachable: crm failed to give phone (timed out); directory found nothing for phone

    """
}

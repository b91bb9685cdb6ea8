import system { FakeLog, FakeStdout }

test "the ticket's breach is still reported after its clock restarts" {
  var stdout = FakeStdout.new()
  code = with Console = edit stdout, Log = FakeLog.new() { main() }
  expect code == 0
  expect stdout.out.utf8_lossy() == """
    Thu 25 Mar 13:00 to Thu 25 Mar 14:00  counted  standard
    Thu 25 Mar 14:00 to Thu 25 Mar 15:30  paused   standard
    Thu 25 Mar 15:30 to Thu 25 Mar 17:00  counted  standard
    Thu 25 Mar 17:00 to Tue 30 Mar 09:00  closed   standard
    Tue 30 Mar 09:00 to Tue 30 Mar 09:30  counted  standard
    Tue 30 Mar 09:30 to Tue 30 Mar 12:00  counted  outage
    Tue 30 Mar 12:00 to Tue 30 Mar 14:00  counted  repair
    Tue 30 Mar 14:00 to Tue 30 Mar 15:00  counted  repair
    Minutes: 510 counted, 90 paused, 6660 closed
    Breached: Tue 30 Mar 10:30, under outage
    Due: Thu 01 Apr 14:00, with 180 of 1080 minutes used

    """
}

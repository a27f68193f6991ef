import ./track { Track }

fn empty_report(fault: Fault? = none, line_time: Duration = 0s) -> Text {
  job = Job.new([], 1, 10)
  outcome = Outcome { job, track: Track.new(), accounts: Accounts.new(1), fault }
  text(outcome, :unnamed, line_time, 1, winds_back: false)
}

test "each fault is reported with its own reason" {
  (fault, reason) = each(
    (Fault.jammed, "the rollers turn but the wire doesn't move"),
    (Fault.wheel_disagrees, "the wheel moved in a way that the rollers didn't"),
    (Fault.never_settled, "the rollers didn't come to rest"),
  )

  expect empty_report(fault).contains("\nStopped early: {reason}\n")
}

expect empty_report(line_time: 26h + 3m + 4s).ends_with(" in 26:03:04 of line time.\n")

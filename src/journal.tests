import ./readings { Condition }

test "a delay is logged when it begins, and all of its seconds are added up" {
  cold: Delay = :unmet(Condition { subject: "gas", allowed: :at_least(80) })
  var log = Journal(), panel = Panel(1m)
  panel.record("gas", :level(20))
  for delay in [cold, cold, :stale("gas"), cold] {
    log.explain("ignite", delay, panel)
    panel.advance_to(panel.now + tick)
  }

  expect log.take_news().lines() == [
    "00:00:00 ignite: waiting for gas >= 80 (gas is 20)",
    "00:00:02 ignite: waiting for a fresh reading of gas",
    "00:00:03 ignite: waiting for gas >= 80 (gas is 20)",
  ]
  expect log.take_news() == ""
  expect log.summary().lines() == [
    "Where the time went:",
    "  ignite",
    "          3s  waiting for gas >= 80",
    "          1s  waiting for a fresh reading of gas",
  ]
}

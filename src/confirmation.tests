// How a condition is decided from one reading. reports.tests has the readings that orders
// contradict.
import ./readings { Value }
import ./units { moment_at }

fn doubt_about(allowed: Allowed, value: Value, age: Duration = 0s) -> Delay? {
  var panel = Panel(10s)
  panel.record("oil", value)
  panel.advance_to(moment_at(age))
  Switchboard([]).doubt(Condition { subject: "oil", allowed }, panel)
}

test "a range includes both of its ends" {
  expect doubt_about(:between(2, 3), :level(2)) is none
  expect doubt_about(:between(2, 3), :level(3)) is none
  expect doubt_about(:between(2, 3), :level(1.999)) is some(:unmet(_))
  expect doubt_about(:between(2, 3), :level(3.001)) is some(:unmet(_))
  expect doubt_about(:at_least(2), :level(2)) is none
  expect doubt_about(:at_least(2), :level(1)) is some(:unmet(_))
  expect doubt_about(:at_most(2), :level(2)) is none
  expect doubt_about(:at_most(2), :level(3)) is some(:unmet(_))
}

test "equipment that's running down hasn't stopped" {
  expect doubt_about(:motion(:stopped), :motion(:stopping)) is some(:unmet(_))
  expect doubt_about(:motion(:stopped), :motion(:stopped)) is none
}

test "a reading is stale once it's older than the limit" {
  expect doubt_about(:at_least(2), :level(5), age: 10s) is none
  expect doubt_about(:at_least(2), :level(5), age: 11s) == :stale("oil")
}

fn verdict(allowed: Allowed, value: Value, age: Duration = 0s) -> Verdict {
  var panel = Panel(10s)
  panel.record("oil", value)
  panel.advance_to(units.moment_at(age))
  panel.judge(Condition { subject: "oil", allowed })
}

test "a range includes both of its ends" {
  expect verdict(:between(2, 3), :level(2)) == :met
  expect verdict(:between(2, 3), :level(3)) == :met
  expect verdict(:between(2, 3), :level(1.999)) == :unmet
  expect verdict(:between(2, 3), :level(3.001)) == :unmet
  expect verdict(:at_least(2), :level(2)) == :met and verdict(:at_least(2), :level(1)) == :unmet
  expect verdict(:at_most(2), :level(2)) == :met and verdict(:at_most(2), :level(3)) == :unmet
}

test "equipment that's running down hasn't stopped" {
  expect verdict(:motion(:stopped), :motion(:stopping)) == :unmet
  expect verdict(:motion(:stopped), :motion(:stopped)) == :met
}

test "a reading is stale once it's older than the limit" {
  expect verdict(:at_least(2), :level(5), age: 10s) == :met
  expect verdict(:at_least(2), :level(5), age: 11s) == :stale
}

expect Panel(10s).describe("oil") == "the reading of oil is stale"

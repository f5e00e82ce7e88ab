test "a doubt is put down to an order only if a fresh reading meets the condition" {
  running = Condition.of_motion("pump", :running)
  var panel = Panel(10s)
  panel.record("pump", :motion(:running))
  expect panel.describe_doubt(running) == "pump hasn't confirmed its last order"
  expect panel.describe_doubt(Condition.of_motion("pump", :stopped)) == "pump is running"

  panel.advance_to(units.moment_at(11s))
  expect panel.describe_doubt(running) == "the reading of pump is stale"
}

expect Panel(10s).describe("oil") == "the reading of oil is stale"

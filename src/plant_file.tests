fn mistake_in(text: Str) -> Text {
  _ = parse(text) catch mistake { return mistake.message }
  "no mistake"
}

test "supports are recorded" {
  (parsed, _) = parse("""
    equipment oil starts in 1s stops in 1s
    equipment water starts in 1s stops in 1s
    equipment turbine starts in 1s stops in 1s relies on oil and water
    """)
  expect parsed.reliances.map(each => "{each.dependent} {each.support}")
    == ["turbine oil", "turbine water"]
}

test "a plant that can't be simulated is refused" {
  expect mistake_in("sensor a reads 0\nsensor a reads 1") == "'a' is declared twice"
  expect mistake_in("equipment a starts in 1s stops in 1s relies on a")
    == "no equipment named 'a' has been declared"
  expect mistake_in("toward 1 at 1 per minute") == "'toward' has to follow a sensor"
  expect mistake_in("sensor a reads 0\ntoward 1 at 0 per minute") == "a rate has to be above 0"
  expect mistake_in("sensor a reads 0 every 0s").starts_with("expected a length of time")
  expect mistake_in("pump a") == "expected 'equipment', 'sensor' or 'toward', but found 'pump'"
}

fn mistake_in(text: Str) -> Text {
  _ = parse(text) catch mistake { return mistake.message }
  "no mistake"
}

test "supports are recorded" {
  (parsed, _) = parse("""
    equipment oil starts in 1s stops in 1s
    equipment water starts in 1s stops in 1s
    equipment turbine starts in 1s stops in 1s relies on oil and water
    """)
  expect parsed.reliances.map(each => "{each.dependent} {each.support}")
    == ["turbine oil", "turbine water"]
}

test "a plant that can't be simulated is refused" {
  expect mistake_in("sensor a reads 0\nsensor a reads 1") == "'a' is declared twice"
  expect mistake_in("equipment a starts in 1s stops in 1s relies on a")
    == "no equipment named 'a' has been declared"
  expect mistake_in("toward 1 at 1 per minute") == "'toward' has to follow a sensor"
  expect mistake_in("sensor a reads 0\ntoward 1 at 0 per minute") == "a rate has to be above 0"
  expect mistake_in("sensor a reads 0 every 0s").starts_with("expected a length of time")
  expect mistake_in("pump a")
    == "expected 'equipment', 'standby', 'sensor' or 'toward', but found 'pump'"
}

const pumps = """
  equipment water starts in 1s stops in 1s
  equipment pump starts in 2s stops in 3s
  equipment fan starts in 1s stops in 1s
  standby spare_water for water starts in 1s stops in 1s
  standby spare for pump starts in 4s stops in 5s relies on water
  sensor oil reads 0
    toward 4 at 1 per minute while spare and water
  """

test "a standby is a machine with its own place, times and supports" {
  (parsed, _) = parse(pumps)
  expect parsed.machines.keys() == ["water", "pump", "fan", "spare_water", "spare"]
  expect parsed.machines["spare"] == Machine { start_time: 4s, stop_time: 5s }
  expect parsed.reliances == [Reliance { dependent: "spare", support: "water" }]
  expect parsed.standby_for == Map.of_pairs([("spare_water", "water"), ("spare", "pump")])
  expect parsed.sensors["oil"].trends[0].drivers == ["spare", "water"]
}

test "a standby is for a duty, and relies only on duties above that one" {
  times = "starts in 1s stops in 1s"
  not_a_duty = "'spare_water' is a standby, so name its duty instead"
  (statement, message) = each(
    ("standby x for spare_water {times}", not_a_duty),
    ("standby x for pump {times} relies on spare_water", not_a_duty),
    ("equipment x {times} relies on pump and spare_water", not_a_duty),
    ("standby x for oil {times}", "no equipment named 'oil' has been declared"),
    ("standby x for x {times}", "no equipment named 'x' has been declared"),
    ("standby x for pump {times} relies on x", "no equipment named 'x' has been declared"),
    (
      "standby x for pump {times} relies on water and fan",
      "the support 'fan' has to be declared above 'pump'",
    ),
    (
      "standby x for pump {times} relies on pump",
      "the support 'pump' has to be declared above 'pump'",
    ),
    ("standby spare for pump {times}", "'spare' is declared twice"),
    ("standby x {times}", "expected 'for', but found 'starts'"),
  )
  expect mistake_in("{pumps}\n{statement}") == message
}

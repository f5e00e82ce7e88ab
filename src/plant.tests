import ./plant_file

const pump_plant = """
  equipment pump starts in 2s stops in 3s
  sensor oil reads 0
    toward 2.5 at 60 per minute while pump
    toward 0 at 120 per minute
  sensor metal reads 20 every 5s
    toward 0 at 0.001 per minute
  """

// Runs the plant on, and returns what a panel that takes only new readings shows in each second.
fn Plant.watch(edit self, subject: Str, seconds: Int, switched_on: [Text] = []) -> Text {
  var panel = Panel(0s), seen = List<Text>()
  for _ in 0..seconds {
    @advance(Set.of(switched_on))
    @report(edit panel)
    seen.push(panel.describe(subject).words().last() else panic("a description has words"))
  }

  seen.join(" ")
}

test "equipment takes time to start and to stop" {
  var station = plant_file.parse(pump_plant).0
  expect station.watch("pump", 3, ["pump"]) == "starting running running"
  expect station.watch("pump", 4) == "stopping stopping stopped stopped"
}

test "a sensor follows the first trend that applies, and stops at its goal" {
  var station = plant_file.parse(pump_plant).0
  expect station.watch("oil", 5, ["pump"]) == "0 1 2 2.5 2.5"
  expect station.watch("oil", 2) == "0.5 0"
}

test "a slow sensor reports only at its interval, and a slow trend still moves" {
  var station = plant_file.parse(pump_plant).0
  expect station.watch("metal", 120).ends_with("19.999 stale stale stale stale 19.998")
}

test "the widest levels don't overflow" {
  var station = plant_file.parse("""
    sensor wide reads -9000000000000000
      toward 9000000000000000 at 9000000000000000 per minute
    """).0
  expect station.watch("wide", 121).ends_with(" 9000000000000000 9000000000000000")
}

test "a level that's set is held, and then follows its trend again" {
  var station = plant_file.parse(pump_plant).0
  station.inject(:set("oil", 9, 3s))
  expect station.watch("oil", 4) == "9 9 7 5"
}

test "a silenced sensor doesn't report" {
  var station = plant_file.parse(pump_plant).0
  station.inject(:silence("oil", 3s))
  expect station.watch("oil", 3) == "stale stale 0"
}

test "jammed equipment ignores its orders, and tripped equipment runs down" {
  var station = plant_file.parse(pump_plant).0
  station.inject(:jam("pump", 3s))
  expect station.watch("pump", 5, ["pump"]) == "stopped stopped stopped starting running"
  station.inject(:trip("pump"))
  expect station.watch("pump", 4, ["pump"]) == "stopping stopping stopped stopped"
}

type Seconds = Int where 0 <= it <= 8

test "a jam puts a start or a stop back by just its length" (after: Seconds, length: Seconds) {
  var free = plant_file.parse(pump_plant).0
  orders: List<Text> = if each(true, false) { ["pump"] } else { [] }
  if orders.is_empty() { _ = free.watch("pump", 2, ["pump"]) }
  _ = free.watch("pump", after, orders)

  var jammed = copy free
  jammed.inject(:jam("pump", length * 1s))
  _ = jammed.watch("pump", length, orders)
  expect jammed.machines == free.machines
  expect jammed.watch("pump", 4, orders) == free.watch("pump", 4, orders)
}

test "a silence or a held level lasts for just its length" (after: Seconds, length: Seconds) {
  var station = plant_file.parse(pump_plant).0
  _ = station.watch("oil", after)
  lasts = (length + 1) * 1s
  (fault, subject, seen): (Fault, Str, Str) = each(
    (:silence("oil", lasts), "oil", "stale"),
    (:silence("pump", lasts), "pump", "stale"),
    (:set("oil", 9, lasts), "oil", "9"),
  )

  // Watching begins in the second after the fault.
  station.inject(fault)
  expect station.watch(subject, length).words().all(word => word == seen)
  expect station.watch(subject, 1) != seen
}

// Reads a plant file. A name has to be declared before it's used, so nothing can rely on itself.
import ./plant { Machine, Plant, Rate, Sensor, Trend }
import ./switchboard { Reliance }
import ./syntax { Kind, Line, Names }
import ./units { tick }

type Draft { plant: Plant = Plant {}, names: Names = Map(), open_sensor: Text? = none }

// Returns the plant, and the names that the other files may use.
pub fn parse(text: Str) -> (Plant, Names) {
  var draft = Draft {}
  syntax.each_statement(text, line => {
    if line.accept("equipment") { return draft.add_equipment(edit line) }
    if line.accept("standby") { return draft.add_standby(edit line) }
    if line.accept("sensor") { return draft.add_sensor(edit line) }
    if line.accept("toward") { return draft.add_trend(edit line) }
    fail line.expected("'equipment', 'standby', 'sensor' or 'toward'")
  })

  (draft.plant, draft.names)
}

fn Draft.declare(edit self, name: Str, kind: Kind, line: Line) {
  if @names.has(name) { fail line.mistake("'{name}' is declared twice") }
  @names[name] = kind
  @open_sensor = if kind is :sensor { some(copy name) } else { none }
}

fn Draft.add_equipment(edit self, edit line: Line) {
  name = line.name()
  _ = @add_machine(name, :equipment, edit line)
}

fn Draft.add_standby(edit self, edit line: Line) {
  name = line.name()
  line.keyword("for")
  duty = line.duty(@names)
  for support in @add_machine(name, :standby, edit line) {
    if @place_of(support) >= @place_of(duty) {
      fail line.mistake("the support '{support}' has to be declared above '{duty}'")
    }
  }

  @plant.standby_for[name] = duty
}

// Reads a machine's times and supports, and returns the supports.
fn Draft.add_machine(edit self, name: Str, kind: Kind, edit line: Line) -> List<Text> {
  line.keyword("starts in")
  start_time = line.length()
  line.keyword("stops in")
  @plant.machines[name] = Machine { start_time, stop_time: line.length() }
  supports = if line.accept("relies on") { line.list_of(rest => rest.duty(@names)) } else { [] }
  for support in supports { @plant.reliances.push(Reliance { dependent: name, support }) }
  @declare(name, kind, line)
  supports
}

fn Draft.place_of(self, name: Str) -> Int {
  @names.position(name) else panic("a name is checked when it's read")
}

fn Draft.add_sensor(edit self, edit line: Line) {
  name = line.name()
  line.keyword("reads")
  level = line.level()
  interval = if line.accept("every") { line.length() } else { tick }
  @plant.sensors[name] = Sensor { level, interval }
  @declare(name, :sensor, line)
}

fn Draft.add_trend(edit self, edit line: Line) {
  name = @open_sensor else fail line.mistake("'toward' has to follow a sensor")
  goal = line.level()
  line.keyword("at")
  per_minute = Rate.of(line.level()) else fail line.mistake("a rate has to be above 0")
  line.keyword("per minute")
  drivers = if line.accept("while") { line.list_of(rest => rest.machine(@names)) } else { [] }
  edit sensor = @plant.sensors.get(name) else panic("the open sensor has been added")
  sensor.trends.push(Trend { goal, per_minute, drivers })
}

// Reads a plant file. A name has to be declared before it's used, so nothing can rely on itself.
import ./plant { Machine, Plant, Rate, Sensor, Trend }
import ./switchboard { Reliance }
import ./syntax { Kind, Line, Names }
import ./units { tick }

type Draft { plant: Plant = Plant {}, names: Names = Map(), open_sensor: Text? = none }

// Returns the plant, and the names that the other files may use.
pub fn parse(text: Str) -> (Plant, Names) {
  var draft = Draft {}
  syntax.each_statement(text, line => {
    if line.accept("equipment") { return draft.add_equipment(edit line) }
    if line.accept("sensor") { return draft.add_sensor(edit line) }
    if line.accept("toward") { return draft.add_trend(edit line) }
    fail line.expected("'equipment', 'sensor' or 'toward'")
  })

  (draft.plant, draft.names)
}

fn Draft.declare(edit self, name: Str, kind: Kind, line: Line) {
  if @names.has(name) { fail line.mistake("'{name}' is declared twice") }
  @names[name] = kind
  @open_sensor = if kind is :sensor { some(copy name) } else { none }
}

fn Draft.add_equipment(edit self, edit line: Line) {
  name = line.name()
  line.keyword("starts in")
  start_time = line.length()
  line.keyword("stops in")
  @plant.machines[name] = Machine { start_time, stop_time: line.length() }
  for support in @equipment_after("relies on", edit line) {
    @plant.reliances.push(Reliance { dependent: name, support })
  }

  @declare(name, :equipment, line)
}

fn Draft.add_sensor(edit self, edit line: Line) {
  name = line.name()
  line.keyword("reads")
  level = line.level()
  interval = if line.accept("every") { line.length() } else { tick }
  @plant.sensors[name] = Sensor { level, interval }
  @declare(name, :sensor, line)
}

fn Draft.add_trend(edit self, edit line: Line) {
  name = @open_sensor else fail line.mistake("'toward' has to follow a sensor")
  goal = line.level()
  line.keyword("at")
  per_minute = Rate.of(line.level()) else fail line.mistake("a rate has to be above 0")
  line.keyword("per minute")
  drivers = @equipment_after("while", edit line)
  edit sensor = @plant.sensors.get(name) else panic("the open sensor has been added")
  sensor.trends.push(Trend { goal, per_minute, drivers })
}

// Reads an optional clause such as "while pump and fan".
fn Draft.equipment_after(self, phrase: Str, edit line: Line) -> List<Text> {
  if not line.accept(phrase) { return [] }
  var names: List<Text> = [line.name_of(:equipment, @names)]
  while line.accept("and") { names.push(line.name_of(:equipment, @names)) }
  names
}

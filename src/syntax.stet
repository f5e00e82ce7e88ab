// What the plant, procedure and scenario files share: one statement on each line, made of words.
import ./readings { Allowed, Condition, Motion }
import ./units { Level, parse_duration }

// A mistake has no line number if it's about the whole file.
pub data Mistake { line_number: Int?, message: Text }

pub type Kind = sensor | equipment | standby

// The names that a plant declares.
pub type Names = Map<Text, Kind>

// A statement, which is read from left to right.
pub type Line { pub readonly number: Int, words: List<Text>, next: Size = 0 }

// Returns none for a line that's blank, or only a comment.
pub fn Line.of(number: Int, text: Str) -> Line? {
  (statement, _) = text.cut('#')
  line = Line { number, words: statement.words().map(word => copy word) }
  if line.words.any(word => word.chars.any(char => char.is_unsafe_to_print())) {
    fail line.mistake("control characters aren't allowed")
  }

  if line.is_at_end() { none } else { line }
}

// Passes each statement to `read_statement`, which has to use all of its words.
pub fn each_statement(text: Str, read_statement: fn(edit Line) fails Mistake) {
  for index, line_text in text.trim_prefix("\u{feff}").lines() {
    line_number = index + 1
    if line_text.trim_end().has('\r') {
      message = "a carriage return has text after it, but only a line feed ends a line"
      fail Mistake { line_number, message }
    }

    var line = Line.of(line_number, line_text) else continue
    read_statement(edit line)
    line.finish()
  }
}

pub fn Line.mistake(self, message: Str) -> Mistake { Mistake { line_number: @number, message } }

pub fn Line.is_at_end(self) -> Bool { @next >= @words.size }

pub fn Line.finish(self) {
  if not @is_at_end() { fail @expected("the end of the line") }
}

// Says that the next word isn't what it should be.
pub fn Line.expected(self, wanted: Str) -> Mistake {
  found = @words.get(@next) else return @mistake("expected {wanted}, but the line ends")
  @mistake("expected {wanted}, but found '{found}'")
}

// Skips these words if they come next.
pub fn Line.accept(edit self, phrase: Str) -> Bool {
  var at = @next
  for word in phrase.words() {
    if @words.get(at) != word { return false }
    at += 1
  }

  @next = at
  true
}

pub fn Line.keyword(edit self, phrase: Str) {
  if not @accept(phrase) { fail @expected("'{phrase}'") }
}

// Reads one or more items that are joined by "and".
pub fn Line.list_of<T: Owned>(edit self, read_item: fn(edit Line) -> T fails Mistake) -> List<T> {
  var items: List<T> = [read_item(edit self)]
  while @accept("and") { items.push(read_item(edit self)) }
  items
}

fn Line.parsed<T: Owned>(edit self, wanted: Str, parse: fn(Str) -> T?) -> T {
  word = @words.get(@next) else fail @expected(wanted)
  value = parse(word) else fail @expected(wanted)
  @next += 1
  value
}

pub fn Line.name(edit self) -> Text { @parsed("a name", word => some(copy word)) }

pub fn Line.level(edit self) -> Level {
  @parsed("a number with at most 3 decimal places", word => Level.read(word))
}

pub fn Line.time(edit self) -> Duration { @parsed("a time such as 0s or 1h30m", parse_duration) }

pub fn Line.length(edit self) -> Duration {
  @parsed("a length of time such as 90s or 1h30m", word => {
    length = try parse_duration(word)
    if length > 0s { some(length) } else { none }
  })
}

pub fn Line.sensor(edit self, names: Names) -> Text {
  name = @name()
  if names.get(name) != :sensor { fail @undeclared("sensor", name) }
  name
}

// Reads the name of a single machine, which may be a standby.
pub fn Line.machine(edit self, names: Names) -> Text {
  name = @name()
  if names.get(name) is not some(:equipment | :standby) { fail @undeclared("equipment", name) }
  name
}

// Reads the name of a duty, which is that of a machine that isn't a standby.
pub fn Line.duty(edit self, names: Names) -> Text {
  name = @machine(names)
  @refuse_standby(name, names)
  name
}

// Reads the name of a sensor or of a single machine.
pub fn Line.subject(edit self, names: Names) -> Text {
  name = @name()
  if not names.has(name) { fail @undeclared("sensor or equipment", name) }
  name
}

fn Line.undeclared(self, wanted: Str, name: Str) -> Mistake {
  @mistake("no {wanted} named '{name}' has been declared")
}

fn Line.refuse_standby(self, name: Str, names: Names) {
  if names.get(name) == :standby {
    fail @mistake("'{name}' is a standby, so name its duty instead")
  }
}

pub fn Line.condition(edit self, names: Names) -> Condition {
  subject = @subject(names)
  @refuse_standby(subject, names)
  allowed = if names.get(subject) == :sensor { @range() } else { :motion(@settled_motion()) }
  Condition { subject, allowed }
}

fn Line.settled_motion(edit self) -> Motion {
  if @accept("running") { return :running }
  if @accept("stopped") { return :stopped }
  fail @expected("'running' or 'stopped'")
}

fn Line.range(edit self) -> Allowed {
  if @accept(">=") { return :at_least(@level()) }
  if @accept("<=") { return :at_most(@level()) }
  if not @accept("in") { fail @expected("'>=', '<=' or 'in'") }
  @parsed("a rising range such as 2..3.5", parse_range)
}

fn parse_range(word: Str) -> Allowed? {
  if word.contains("...") { return none }  // 0...5 could end at 5 or at .5.
  (first, second) = word.cut_text("..")
  low = try Level.read(first)
  high = try Level.read(try second)
  if low <= high { :between(low, high) } else { none }
}

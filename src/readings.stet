// What the control room knows of the plant: the latest readings, and the conditions on them.
import ./units { Level, level_text }

pub type Motion = stopped | starting | running | stopping

// A sensor reports a level, and a piece of equipment reports its motion.
pub type Value = level(Level) | motion(Motion)

pub data Reading { value: Value, taken_at: Moment }

pub type Allowed = at_least(Level) | at_most(Level) | between(Level, Level) | motion(Motion)

// The subject is the name of a sensor or of a piece of equipment.
pub data Condition { subject: Text, allowed: Allowed }

// A condition of a `hold` or `keep`. It may be in doubt for as long as its grace, with no retreat.
pub data Requirement { condition: Condition, grace: Duration? }

pub type Panel {
  pub readonly max_age: Duration,
  pub readonly now: Moment = Moment.epoch(),
  pub readonly latest: Map<Text, Reading> = Map(),
}
  claim @now >= Moment.epoch()
  claim every _, reading in @latest { reading.taken_at <= @now }

pub fn Panel.new(max_age: Duration) -> Panel { Panel { max_age } }

pub fn Panel.advance_to(edit self, now: Moment) {
  require now >= @now
  claim @now == now and identical(@latest, old @latest)

  @now = now
}

pub fn Panel.record(edit self, subject: Str, value: Value) {
  claim @latest.get(subject) == Reading { value, taken_at: @now }

  @latest[subject] = Reading { value, taken_at: @now }
}

pub spec fn Panel.is_fresh(self, subject: Str) -> Bool {
  @latest.get(subject) is some(reading) and @now - reading.taken_at <= @max_age
}

pub spec fn Panel.shows(self, condition: Condition) -> Bool {
  reading = @latest.get(condition.subject) else return false
  @is_fresh(condition.subject) and match condition.allowed {
    :at_least(low) => reading.value is :level(level) and level >= low
    :at_most(high) => reading.value is :level(level) and level <= high
    :between(low, high) => reading.value is :level(level) and low <= level <= high
    :motion(wanted) => reading.value is :motion(motion) and motion == wanted
  }
}

// Each sensor that the conditions name has reported at or after that moment.
pub spec fn Panel.has_heard_since(self, conditions: [Condition], moment: Moment) -> Bool {
  every condition in conditions {
    condition.allowed is :motion(_)
      or (@latest.get(condition.subject) is some(reading) and reading.taken_at >= moment)
  }
}

// Returns none if the subject's reading is stale, or if it has never reported.
pub fn Panel.fresh(self, subject: Str) -> Reading? {
  claim (result is not none) == @is_fresh(subject)
  claim if result is some(reading) { @latest.get(subject) == reading }

  reading = try @latest.get(subject)
  if @now - reading.taken_at > @max_age { none } else { reading }
}

// Returns a sensor that the conditions name, and that hasn't reported since that moment.
pub fn Panel.unheard_since(self, conditions: [Condition], moment: Moment) -> Text? {
  claim (result is none) == @has_heard_since(conditions, moment)

  for condition in conditions {
    if condition.allowed is :motion(_) { continue }
    reading = @latest.get(condition.subject) else return condition.subject
    if reading.taken_at < moment { return condition.subject }
  }

  none
}

pub fn Allowed.has(self, value: Value) -> Bool {
  match (self, value) {
    (:at_least(low), :level(level)) => low <= level
    (:at_most(high), :level(level)) => level <= high
    (:between(low, high), :level(level)) => low <= level <= high
    (:motion(wanted), :motion(motion)) => motion == wanted
    else => false
  }
}

// Says what is known of the subject, as in "oil_pressure is 1.2".
pub fn Panel.describe(self, subject: Str) -> Text {
  reading = @fresh(subject) else return "the reading of {subject} is stale"
  match reading.value {
    :level(level) => "{subject} is {level_text(level)}"
    :motion(motion) => "{subject} is {motion.name}"
  }
}

// Says what's wrong with a condition that's already known to be in doubt. Its subject is a sensor
// or a single machine.
pub fn Panel.describe_doubt(self, condition: Condition) -> Text {
  if @seems_to_meet(condition) {
    "{condition.subject} hasn't confirmed its last order"
  } else {
    @describe(condition.subject)
  }
}

// This knows nothing of orders, so it's only fit to choose a wording. Conditions are decided in
// confirmation.stet.
fn Panel.seems_to_meet(self, condition: Condition) -> Bool {
  claim result == @shows(condition)

  @fresh(condition.subject) is some(reading) and condition.allowed.has(reading.value)
}

pub fn Condition.text(self) -> Text {
  match @allowed {
    :at_least(low) => "{@subject} >= {level_text(low)}"
    :at_most(high) => "{@subject} <= {level_text(high)}"
    :between(low, high) => "{@subject} in {level_text(low)}..{level_text(high)}"
    :motion(motion) => "{@subject} {motion.name}"
  }
}

pub fn Condition.of_motion(equipment: Str, motion: Motion) -> Condition {
  Condition { subject: equipment, allowed: :motion(motion) }
}

// The orders that the plant follows. Every order goes through the interlocks here, so no procedure
// can take a support away from something that relies on it, however it's written.
import ./delays { Delay }
import ./readings { Allowed, Condition, Motion, Panel, Reading }
import ./roster { Roster }

pub data Reliance { dependent: Text, support: Text }

pub type Switchboard {
  // All that can be switched, in the plant's order.
  pub readonly equipment: Set<Text>,
  pub readonly reliances: List<Reliance>,
  pub readonly roster: Roster,
  pub readonly switched_on: Set<Text> = Set(),
  pub readonly switched_at: Map<Text, Moment> = Map(),
}
  claim every name in @switched_on { @equipment.has(name) }
  // Nothing is ever switched on while one of its supports is switched off.
  claim every reliance in @reliances {
    if @switched_on.has(reliance.dependent) { @switched_on.has(reliance.support) }
  }

pub fn Switchboard.new(
  equipment: [Text],
  reliances: [Reliance] = [],
  standby_for: Map<Text, Text> = Map(),
) -> Switchboard {
  claim result.reliances == reliances and result.switched_on.is_empty()
  claim result.roster.standby_for == standby_for

  Switchboard {
    equipment: Set.of(equipment),
    reliances: copy reliances,
    roster: Roster(equipment, standby_for),
  }
}

// Returns what's switched on, in the plant's order.
pub fn Switchboard.left_on(self) -> List<Text> {
  claim every name: Text { result.has(name) == @switched_on.has(name) }

  @equipment.keys().filter(name => @switched_on.has(name))
}

// Returns what's switched off but may still be moving, in the plant's order.
pub fn Switchboard.not_confirmed_stopped(self, panel: Panel) -> List<Text> {
  // Each piece of equipment is confirmed stopped, or else is on just one of the two lists.
  claim every name in @equipment {
    if @is_confirmed(name, :stopped, panel) {
      not result.has(name) and not @left_on().has(name)
    } else {
      result.has(name) != @left_on().has(name)
    }
  }

  @equipment.keys()
    .filter(name => not @switched_on.has(name) and not @confirms(name, :stopped, panel))
}

// A fresh report shows this motion. It came after the last order, and agrees with that order.
pub spec fn Switchboard.is_confirmed(self, equipment: Str, motion: Motion, panel: Panel) -> Bool {
  reading = panel.latest.get(equipment) else return false
  panel.is_fresh(equipment)
    and reading.value is :motion(reported)
    and reported == motion
    and @switched_on.has(equipment) == (motion is :starting | :running)
    and if @switched_at.get(equipment) is some(ordered_at) {
      ordered_at < reading.taken_at
    } else {
      true
    }
}

// All of the duty's machines are confirmed stopped.
pub spec fn Switchboard.has_stopped(self, duty: Str, panel: Panel) -> Bool {
  @is_confirmed(duty, :stopped, panel)
    and every standby in @roster.standbys_of(duty) { @is_confirmed(standby, :stopped, panel) }
}

// It's safe to act on the condition.
pub spec fn Switchboard.trusts(self, condition: Condition, panel: Panel) -> Bool {
  match condition.allowed {
    :motion(:stopped) => @has_stopped(condition.subject, panel)
    :motion(motion) => @is_confirmed(condition.subject, motion, panel)
    else => panel.shows(condition)
  }
}

pub spec fn Switchboard.trusts_all(self, conditions: [Condition], panel: Panel) -> Bool {
  every condition in conditions { @trusts(condition, panel) }
}

// Returns why it isn't safe to act on the condition.
pub fn Switchboard.doubt(self, condition: Condition, panel: Panel) -> Delay? {
  claim (result is none) == @trusts(condition, panel)

  @doubt_about(@subject_concerned(condition, panel), condition.allowed, panel)
}

// Returns the condition as the log gives it, with the machine concerned in place of a duty.
pub fn Switchboard.as_logged(self, condition: Condition, panel: Panel) -> Condition {
  Condition { subject: @subject_concerned(condition, panel), allowed: condition.allowed }
}

// Returns the one sensor or machine that settles the condition now.
fn Switchboard.subject_concerned(self, condition: Condition, panel: Panel) -> Str {
  standbys = @roster.standbys_of(condition.subject)
  if condition.allowed is :motion(:stopped) and not standbys.is_empty() {
    if not @confirms(condition.subject, :stopped, panel) { return condition.subject }
    for standby in standbys {
      if not @confirms(standby, :stopped, panel) { return standby }
    }
  }

  condition.subject
}

// The subject is a sensor or a single machine. A report from before a machine's last order counts
// as stale, since a parallel branch may have just switched it.
fn Switchboard.doubt_about(self, subject: Str, allowed: Allowed, panel: Panel) -> Delay? {
  claim (result is none) == match allowed {
    :motion(motion) => @is_confirmed(subject, motion, panel)
    else => panel.shows(Condition { subject, allowed })
  }

  reading = panel.fresh(subject) else return :stale(subject)
  if not allowed.has(reading.value) { return :unmet(Condition { subject, allowed }) }
  :motion(motion) = reading.value else return none
  if @predates_order(subject, reading) { return :stale(subject) }
  if @switched_on.has(subject) != (motion is :starting | :running) { return :disobeying(subject) }
  none
}

// Says what's wrong with a logged condition that's in doubt, as in "oil_pressure is 1.2".
pub fn describe_doubt(condition: Condition, panel: Panel) -> Text {
  if panel.judge(condition) is :met {
    "{condition.subject} hasn't confirmed its last order"
  } else {
    panel.describe(condition.subject)
  }
}

pub fn Switchboard.first_doubt(self, conditions: [Condition], panel: Panel) -> Delay? {
  claim (result is none) == @trusts_all(conditions, panel)

  for condition in conditions {
    if @doubt(condition, panel) is some(delay) { return delay }
  }

  none
}

// Every machine is confirmed stopped, except those that the conditions want running.
pub spec fn Switchboard.has_stopped_the_rest(self, conditions: [Condition], panel: Panel) -> Bool {
  every machine in @equipment {
    @is_confirmed(machine, :stopped, panel) or any condition in conditions {
      condition.allowed is :motion(:running) and condition.subject == machine
    }
  }
}

// Returns the first doubt, in the plant's order, that the rest of the machines have stopped.
pub fn Switchboard.doubt_about_the_rest(self, conditions: [Condition], panel: Panel) -> Delay? {
  claim (result is none) == @has_stopped_the_rest(conditions, panel)

  var wanted = Set<Text>()
  for condition in conditions {
    if condition.allowed is :motion(:running) { wanted.add(condition.subject) }
  }

  for machine in @equipment {
    if wanted.has(machine) { continue }
    if @doubt_about(machine, :motion(:stopped), panel) is some(delay) { return delay }
  }

  none
}

fn Switchboard.confirms(self, equipment: Str, motion: Motion, panel: Panel) -> Bool {
  claim result == @is_confirmed(equipment, motion, panel)

  @doubt_about(equipment, :motion(motion), panel) is none
}

// Returns a piece of equipment that has tripped, or failed to start.
pub fn Switchboard.dropped_out(self, panel: Panel) -> Text? {
  for equipment in @switched_on {
    reading = panel.fresh(equipment) else continue
    if reading.value is :motion(:stopping | :stopped) and not @predates_order(equipment, reading) {
      return equipment
    }
  }

  none
}

// Returns none if there's no report, or if it's too old or predates the equipment's last order.
pub fn Switchboard.last_report(self, equipment: Str, panel: Panel) -> Motion? {
  reading = try panel.fresh(equipment)
  :motion(motion) = reading.value else return none
  if @predates_order(equipment, reading) { none } else { motion }
}

fn Switchboard.predates_order(self, equipment: Str, reading: Reading) -> Bool {
  @switched_at.get(equipment) is some(ordered_at) and reading.taken_at <= ordered_at
}

// No other equipment was touched, and if this one was switched, the time was recorded.
spec fn switched_only(
  equipment: Str,
  before: Switchboard,
  after: Switchboard,
  now: Moment,
) -> Bool {
  after.reliances == before.reliances and every name: Text {
    if after.switched_on.has(name) == before.switched_on.has(name) {
      after.switched_at.get(name) == before.switched_at.get(name)
    } else {
      name == equipment and after.switched_at.get(name) == now
    }
  }
}

// Returns why an interlock would refuse to switch the equipment on. What's on needs no order.
pub fn Switchboard.start_refusal(self, equipment: Str, panel: Panel) -> Delay? {
  if @switched_on.has(equipment) { return none }
  missing = try @reliances.first_where(reliance => {
    reliance.dependent == equipment and not @confirms(reliance.support, :running, panel)
  })

  :support_not_running(equipment, missing.support)
}

// Returns why an interlock would refuse to switch the equipment off. What's off needs no order.
pub fn Switchboard.stop_refusal(self, equipment: Str, panel: Panel) -> Delay? {
  if not @switched_on.has(equipment) { return none }
  in_use = try @reliances.first_where(reliance => {
    reliance.support == equipment and not @confirms(reliance.dependent, :stopped, panel)
  })

  :still_relied_on(equipment, in_use.dependent)
}

// Switches the equipment on, or returns why that has to wait.
pub fn Switchboard.start(edit self, equipment: Str, panel: Panel) -> Delay? {
  require @equipment.has(equipment)
  claim (result is none) == @switched_on.has(equipment)
  claim switched_only(equipment, old self, self, panel.now)

  // It goes on just when all of its supports are on, and have reported that they're running.
  claim if not (old @switched_on).has(equipment) {
    (result is none) == every reliance in @reliances {
      if reliance.dependent == equipment {
        (old self).is_confirmed(reliance.support, :running, panel)
      }
    }
  }

  if @switched_on.has(equipment) { return none }
  if @start_refusal(equipment, panel) is some(delay) { return delay }
  @switched_on.add(equipment)
  @switched_at[equipment] = panel.now
  none
}

// Switches the equipment off, or returns why that has to wait.
pub fn Switchboard.stop(edit self, equipment: Str, panel: Panel) -> Delay? {
  claim (result is none) == not @switched_on.has(equipment)
  claim switched_only(equipment, old self, self, panel.now)

  // It goes off just when all that relies on it is off, and has reported that it's at rest.
  claim if (old @switched_on).has(equipment) {
    (result is none) == every reliance in @reliances {
      if reliance.support == equipment {
        not (old @switched_on).has(reliance.dependent)
          and (old self).is_confirmed(reliance.dependent, :stopped, panel)
      }
    }
  }

  if not @switched_on.has(equipment) { return none }
  if @stop_refusal(equipment, panel) is some(delay) { return delay }
  @switched_on.swap_remove(equipment)
  @switched_at[equipment] = panel.now
  none
}

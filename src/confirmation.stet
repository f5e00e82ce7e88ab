// Decides whether a condition is confirmed, from the panel's readings and the last orders.
//
// The `confirms` functions define that for the claims. The `doubt` functions are the code, which
// gives the reason that something isn't confirmed, and each is proved to agree with one of those.
part of switchboard

// A fresh report shows this motion. It came after the last order, and agrees with that order.
pub spec fn Switchboard.confirms_machine(
  self,
  equipment: Str,
  motion: Motion,
  panel: Panel,
) -> Bool {
  reading = panel.latest.get(equipment) else return false
  panel.is_fresh(equipment)
    and reading.value is :motion(reported)
    and reported == motion
    and @switched_on.has(equipment) == (motion is :starting | :running)
    and if @switched_at.get(equipment) is some(ordered_at) {
      ordered_at < reading.taken_at
    } else {
      true
    }
}

// All of the duty's machines are confirmed stopped.
pub spec fn Switchboard.confirms_duty_stopped(self, duty: Str, panel: Panel) -> Bool {
  @confirms_machine(duty, :stopped, panel)
    and every standby in @roster.standbys_of(duty) { @confirms_machine(standby, :stopped, panel) }
}

// The condition is confirmed, so it's safe to act on.
pub spec fn Switchboard.confirms(self, condition: Condition, panel: Panel) -> Bool {
  match condition.allowed {
    :motion(:stopped) => @confirms_duty_stopped(condition.subject, panel)
    :motion(motion) => @confirms_machine(@roster.in_service(condition.subject), motion, panel)
    else => panel.shows(condition)
  }
}

pub spec fn Switchboard.confirms_conditions(self, conditions: [Condition], panel: Panel) -> Bool {
  every condition in conditions { @confirms(condition, panel) }
}

// Each requirement is confirmed now. No grace counts toward that.
pub spec fn Switchboard.confirms_requirements(
  self,
  requirements: [Requirement],
  panel: Panel,
) -> Bool {
  every requirement in requirements { @confirms(requirement.condition, panel) }
}

// Every machine is confirmed stopped, except those that the conditions want running.
pub spec fn Switchboard.confirms_the_rest_stopped(
  self,
  conditions: [Condition],
  panel: Panel,
) -> Bool {
  every machine in @equipment {
    @confirms_machine(machine, :stopped, panel) or @wants_running(conditions, machine)
  }
}

spec fn Switchboard.wants_running(self, conditions: [Condition], machine: Str) -> Bool {
  any condition in conditions {
    condition.allowed is :motion(:running) and @roster.in_service(condition.subject) == machine
  }
}

// Returns why the condition isn't confirmed.
pub fn Switchboard.doubt(self, condition: Condition, panel: Panel) -> Delay? {
  claim (result is none) == @confirms(condition, panel)

  // Each hold and keep comes here in every second, so a plant with no standby skips the search.
  if @roster.standby_for.is_empty() {
    return @doubt_about_subject(condition.subject, condition.allowed, panel)
  }

  @doubt_about_subject(@subject_concerned(condition, panel), condition.allowed, panel)
}

pub fn Switchboard.doubt_about_conditions(self, conditions: [Condition], panel: Panel) -> Delay? {
  claim (result is none) == @confirms_conditions(conditions, panel)

  for condition in conditions {
    if @doubt(condition, panel) is some(delay) { return delay }
  }

  none
}

pub fn Switchboard.doubt_about_requirements(
  self,
  requirements: [Requirement],
  panel: Panel,
) -> Delay? {
  claim (result is none) == @confirms_requirements(requirements, panel)

  for requirement in requirements {
    if @doubt(requirement.condition, panel) is some(delay) { return delay }
  }

  none
}

// Returns the first doubt, in the plant's order, that the rest of the machines have stopped.
pub fn Switchboard.doubt_about_the_rest(self, conditions: [Condition], panel: Panel) -> Delay? {
  claim (result is none) == @confirms_the_rest_stopped(conditions, panel)

  var wanted = Set<Text>()
  for at, condition in conditions {
    invariant every machine: Text {
      wanted.has(machine) == @wants_running(conditions[..at], machine)
    }

    if condition.allowed is :motion(:running) { wanted.add(@roster.in_service(condition.subject)) }
  }

  for machine in @equipment {
    if wanted.has(machine) { continue }
    if @doubt_about_subject(machine, :motion(:stopped), panel) is some(delay) { return delay }
  }

  none
}

pub fn Switchboard.doubts_machine(self, machine: Str, motion: Motion, panel: Panel) -> Bool {
  claim result == not @confirms_machine(machine, motion, panel)

  @doubt_about_subject(machine, :motion(motion), panel) is not none
}

// The subject is a sensor or a single machine. A report from before a machine's last order counts
// as stale, since a parallel branch may have just switched it.
fn Switchboard.doubt_about_subject(self, subject: Str, allowed: Allowed, panel: Panel) -> Delay? {
  claim (result is none) == match allowed {
    :motion(motion) => @confirms_machine(subject, motion, panel)
    else => panel.shows(Condition { subject, allowed })
  }

  // A reading that's too old is always called stale, and a fresh one only if it predates an order.
  claim if result is some(:stale(_)) {
    not panel.is_fresh(subject)
      or (panel.latest.get(subject) is some(latest) and @predates_order(subject, latest))
  } else {
    panel.is_fresh(subject)
  }

  reading = panel.fresh(subject) else return :stale(subject)
  if not allowed.has(reading.value) { return :unmet(Condition { subject, allowed }) }
  :motion(motion) = reading.value else return none
  if @predates_order(subject, reading) { return :stale(subject) }
  if @switched_on.has(subject) != (motion is :starting | :running) { return :disobeying(subject) }
  none
}

// Returns the condition as the log gives it, with the machine concerned in place of a duty.
pub fn Switchboard.as_logged(self, condition: Condition, panel: Panel) -> Condition {
  Condition { subject: @subject_concerned(condition, panel), allowed: condition.allowed }
}

// Returns the one sensor or machine that settles the condition now.
fn Switchboard.subject_concerned(self, condition: Condition, panel: Panel) -> Str {
  :motion(motion) = condition.allowed else return condition.subject
  if motion is :stopped {
    if @doubts_machine(condition.subject, :stopped, panel) { return condition.subject }
    for standby in @roster.standbys_of(condition.subject) {
      if @doubts_machine(standby, :stopped, panel) { return standby }
    }
  }

  @roster.in_service(condition.subject)
}

// Returns none if there's no report, or if it's too old or predates the equipment's last order.
pub fn Switchboard.last_report(self, equipment: Str, panel: Panel) -> Motion? {
  reading = try panel.fresh(equipment)
  :motion(motion) = reading.value else return none
  if @predates_order(equipment, reading) { none } else { motion }
}

pub fn Switchboard.predates_order(self, equipment: Str, reading: Reading) -> Bool {
  @switched_at.get(equipment) is some(ordered_at) and reading.taken_at <= ordered_at
}

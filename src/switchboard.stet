// The orders that the plant follows. Every order goes through the interlocks here, so no procedure
// can take a support away from something that relies on it, however it's written.
part changeovers, confirmation

import ./delays { Delay }
import ./drop_outs { has_dropped_out, shows_drop_out }
import ./readings { Allowed, Condition, Motion, Panel, Reading, Requirement }
import ./roster { Changeover, Roster }

// The dependent is a single machine, and the support is a duty.
pub data Reliance { dependent: Text, support: Text }

pub type Switchboard {
  // All that can be switched, in the plant's order.
  pub readonly equipment: Set<Text>,
  pub readonly reliances: List<Reliance>,
  pub readonly roster: Roster,
  pub readonly switched_on: Set<Text> = Set(),
  pub readonly switched_at: Map<Text, Moment> = Map(),
}
  claim every name in @switched_on { @equipment.has(name) }
  claim every standby, _ in @roster.standby_for { @equipment.has(standby) }
  claim every reliance in @reliances { not @roster.standby_for.has(reliance.support) }
  // Only a machine that's in service is on. So a duty never has two on, and a machine isn't
  // switched on again once a standby has taken over from it.
  claim every machine in @switched_on { @roster.is_in_service(machine) }
  claim every one in @switched_on {
    every other in @switched_on {
      if @roster.duty_of(one) == @roster.duty_of(other) { one == other }
    }
  }
  claim every failed, _ in @roster.changeovers { not @switched_on.has(failed) }
  claim every method {
    every failed, _ in old @roster.changeovers { @roster.changeovers.has(failed) }
  }
  // Nothing is ever switched on while one of its supports is switched off.
  claim every reliance in @reliances {
    if @switched_on.has(reliance.dependent) { @is_on(reliance.support) }
  }

pub fn Switchboard.new(
  equipment: [Text],
  reliances: [Reliance] = [],
  standby_for: Map<Text, Text> = Map(),
) -> Switchboard {
  require reliances.all(reliance => not standby_for.has(reliance.support))
  require Set.of(equipment).has_all(Set.of(standby_for.keys()))
  claim result.reliances == reliances and result.switched_on.is_empty()
  claim result.roster.standby_for == standby_for

  Switchboard {
    equipment: Set.of(equipment),
    reliances: copy reliances,
    roster: Roster(equipment, standby_for),
  }
}

// The duty's machine in service is switched on.
pub fn Switchboard.is_on(self, duty: Str) -> Bool { @switched_on.has(@roster.in_service(duty)) }

// No other equipment was touched, and if this one was switched, the time was recorded.
spec fn switched_only(
  equipment: Str,
  before: Switchboard,
  after: Switchboard,
  now: Moment,
) -> Bool {
  after.reliances == before.reliances
    and identical(after.roster, before.roster)
    and every name: Text {
      if after.switched_on.has(name) == before.switched_on.has(name) {
        after.switched_at.get(name) == before.switched_at.get(name)
      } else {
        name == equipment and after.switched_at.get(name) == now
      }
    }
}

// Returns why an interlock would refuse to switch the duty on. What's on needs no order.
pub fn Switchboard.start_refusal(self, duty: Str, panel: Panel) -> Delay? {
  if @is_on(duty) { return none }
  machine = @roster.in_service(duty)
  :support_not_running(machine, try @missing_support(machine, panel))
}

spec fn Switchboard.is_supported(self, machine: Str, panel: Panel) -> Bool {
  every reliance in @reliances {
    if reliance.dependent == machine {
      @confirms_machine(@roster.in_service(reliance.support), :running, panel)
    }
  }
}

// Returns a machine that has to be running before this one is switched on.
fn Switchboard.missing_support(self, machine: Str, panel: Panel) -> Str? {
  claim (result is none) == @is_supported(machine, panel)

  missing = try @reliances.first_where(reliance => {
    reliance.dependent == machine
      and @doubts_machine(@roster.in_service(reliance.support), :running, panel)
  })

  @roster.in_service(missing.support)
}

// Returns why an interlock would refuse to switch the duty off. What's off needs no order.
pub fn Switchboard.stop_refusal(self, duty: Str, panel: Panel) -> Delay? {
  if not @is_on(duty) { return none }
  in_use = try @reliances.first_where(reliance => {
    reliance.support == duty and @doubts_machine(reliance.dependent, :stopped, panel)
  })

  :still_relied_on(@roster.in_service(duty), in_use.dependent)
}

// Switches the duty's machine in service on, or returns why that has to wait.
pub fn Switchboard.start(edit self, duty: Str, panel: Panel) -> Delay? {
  require @equipment.has(duty) and not @roster.standby_for.has(duty)
  claim (result is none) == @is_on(duty)
  claim switched_only(@roster.in_service(duty), old self, self, panel.now)

  // It goes on just when all of its supports are on, and have reported that they're running.
  claim if not (old self).is_on(duty) {
    (result is none) == (old self).is_supported(@roster.in_service(duty), panel)
  }

  if @is_on(duty) { return none }
  if @start_refusal(duty, panel) is some(delay) { return delay }
  machine = @roster.in_service(duty)
  @switched_on.add(machine)
  @switched_at[machine] = panel.now
  none
}

// Switches the duty's machine in service off, or returns why that has to wait.
pub fn Switchboard.stop(edit self, duty: Str, panel: Panel) -> Delay? {
  require not @roster.standby_for.has(duty)
  claim (result is none) == not @is_on(duty)
  claim switched_only(@roster.in_service(duty), old self, self, panel.now)

  // It goes off just when each machine that relies on the duty, even a failed one, is off and has
  // reported that it's at rest.
  claim if (old self).is_on(duty) {
    (result is none) == every reliance in @reliances {
      if reliance.support == duty {
        not (old @switched_on).has(reliance.dependent)
          and (old self).confirms_machine(reliance.dependent, :stopped, panel)
      }
    }
  }

  if not @is_on(duty) { return none }
  if @stop_refusal(duty, panel) is some(delay) { return delay }
  machine = @roster.in_service(duty)
  @switched_on.swap_remove(machine)
  @switched_at[machine] = panel.now
  none
}

// Switches a standby on in place of a machine that has dropped out.
part of switchboard

// The standby has never been in service, is at rest and has its supports.
spec fn Switchboard.can_take_over(self, standby: Str, panel: Panel) -> Bool {
  not @roster.is_in_service(standby)
    and not @roster.changeovers.has(standby)
    and @confirms_machine(standby, :stopped, panel)
    and @is_supported(standby, panel)
}

// No machine has dropped out that a standby could take over from.
pub spec fn Switchboard.has_changed_over(self, panel: Panel) -> Bool {
  every standby, duty in @roster.standby_for {
    not (shows_drop_out(@roster.in_service(duty), panel, self) and @can_take_over(standby, panel))
  }
}

fn Switchboard.due_changeover(self, panel: Panel) -> Changeover? {
  for duty, standbys in @roster.standbys {
    failed = @roster.in_service(duty)
    if not has_dropped_out(failed, panel, self) { continue }
    standby = standbys.first_where(each => {
      not @roster.changeovers.has(each)
        and not @doubts_machine(each, :stopped, panel)
        and @missing_support(each, panel) is none
    }) else continue

    return Changeover { duty, failed, standby, at: panel.now }
  }

  none
}

// Makes the first changeover that's due, in the plant's order.
pub fn Switchboard.change_over(edit self, panel: Panel) -> Changeover? {
  claim (result is none) == (old self).has_changed_over(panel)
  claim if result is none { identical(self, old self) }

  // The standby is one of the failed machine's duty, and none before it could have taken over.
  claim if result is some(made) {
    shows_drop_out(made.failed, panel, old self)
      and @roster.duty_of(made.failed) == made.duty
      and (old @roster).standbys_of(made.duty)
          .first_where(each => (old self).can_take_over(each, panel))
        == made.standby
  }

  // Just those two are switched, and the failed one is out of service for good.
  claim if result is some(made) {
    @roster.in_service(made.duty) == made.standby
      and @roster.changeovers.get(made.failed) == made
      and every name: Text {
        @switched_on.has(name)
          == (name == made.standby or (name != made.failed and (old @switched_on).has(name)))
      }
  }

  // It takes no duty's power away, and it excuses nothing: the standby has yet to confirm.
  claim every duty: Text {
    if not @roster.standby_for.has(duty) { @is_on(duty) == (old self).is_on(duty) }
  }

  claim if result is some(made) {
    not @confirms(Condition.of_motion(made.duty, :running), panel)
  }

  changeover = try @due_changeover(panel)
  @switched_on.add(changeover.standby)
  @switched_on.swap_remove(changeover.failed)
  @switched_at[changeover.standby] = panel.now
  @switched_at[changeover.failed] = panel.now
  @roster.hand_over(changeover)
  changeover
}

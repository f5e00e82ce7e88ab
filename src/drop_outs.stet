// Reports the machines that drop out in a retreat, where there's no startup left to give up.
import ./journal { Journal }
import ./readings { Panel }
import ./switchboard { Switchboard, describe_drop_out }

pub type DropOuts {
  // The machine whose drop-out caused the retreat.
  pub readonly cause: Text? = none,
  // When each of the others was reported, in the log's order.
  pub readonly reported_at: Map<Text, Moment> = Map(),
}

pub fn DropOuts.new() -> DropOuts { DropOuts {} }

pub fn DropOuts.set_cause(edit self, machine: Str) { @cause = machine }

pub spec fn DropOuts.names(self, machine: Str) -> Bool {
  @cause == machine or @reported_at.has(machine)
}

pub fn DropOuts.report(edit self, panel: Panel, board: Switchboard, edit log: Journal) {
  // A machine is reported just when it has dropped out and hasn't been named yet.
  claim every machine: Text {
    is_news = board.shows_drop_out(machine, panel) and not (old self).names(machine)
    @reported_at.get(machine)
      == if is_news { some(panel.now) } else { (old @reported_at).get(machine) }
  }

  failed = board.dropped_out(panel)
  for at, machine in failed {
    invariant every other: Text {
      is_news = failed[..at].has(other) and not (old self).names(other)
      @reported_at.get(other)
        == if is_news { some(panel.now) } else { (old @reported_at).get(other) }
    }

    if @cause == machine or @reported_at.has(machine) { continue }
    @reported_at[machine] = panel.now
    log.note(panel.now, "DROP-OUT", describe_drop_out(machine, panel))
  }
}

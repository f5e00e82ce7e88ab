// Finds the machines that have dropped out, and reports them in a retreat.
import ./journal { Journal }
import ./readings { Panel }
import ./switchboard { Switchboard }

// It's switched on, but a fresh report from after its last order says stopping or stopped.
pub spec fn shows_drop_out(machine: Str, panel: Panel, board: Switchboard) -> Bool {
  reading = panel.latest.get(machine) else return false
  board.switched_on.has(machine)
    and panel.is_fresh(machine)
    and reading.value is :motion(:stopping | :stopped)
    and if board.switched_at.get(machine) is some(ordered_at) {
      ordered_at < reading.taken_at
    } else {
      true
    }
}

pub fn has_dropped_out(machine: Str, panel: Panel, board: Switchboard) -> Bool {
  claim result == shows_drop_out(machine, panel, board)

  reading = panel.fresh(machine) else return false
  reading.value is :motion(:stopping | :stopped)
    and not board.predates_order(machine, reading)
    and board.switched_on.has(machine)
}

// Returns the machines that have tripped or failed to start, in the plant's order.
pub fn dropped_out(panel: Panel, board: Switchboard) -> List<Text> {
  claim every machine: Text { result.has(machine) == shows_drop_out(machine, panel, board) }

  failed = board.switched_on.filter(machine => has_dropped_out(machine, panel, board)).into_list()
  failed.sorted_by(
    machine => board.equipment.position(machine) else panic("only equipment is switched on")
  )
}

pub fn describe_drop_out(machine: Str, panel: Panel) -> Text {
  "{panel.describe(machine)}, though it's switched on"
}

// The record of those that drop out as a retreat begins or during it, when there's no startup left
// to give up.
pub type DropOuts {
  // The machine whose drop-out caused the retreat.
  pub readonly cause: Text? = none,
  // When each of the others was reported, in the log's order.
  pub readonly reported_at: Map<Text, Moment> = Map(),
}

pub fn DropOuts.new() -> DropOuts { DropOuts {} }

pub fn DropOuts.set_cause(edit self, machine: Str) { @cause = machine }

pub spec fn DropOuts.names(self, machine: Str) -> Bool {
  @cause == machine or @reported_at.has(machine)
}

pub fn DropOuts.report(edit self, panel: Panel, board: Switchboard, edit log: Journal) {
  // A machine is reported just when it has dropped out and hasn't been named yet.
  claim every machine: Text {
    is_news = shows_drop_out(machine, panel, board) and not (old self).names(machine)
    @reported_at.get(machine)
      == if is_news { some(panel.now) } else { (old @reported_at).get(machine) }
  }

  failed = dropped_out(panel, board)
  for at, machine in failed {
    invariant every other: Text {
      is_news = failed[..at].has(other) and not (old self).names(other)
      @reported_at.get(other)
        == if is_news { some(panel.now) } else { (old @reported_at).get(other) }
    }

    if @cause == machine or @reported_at.has(machine) { continue }
    @reported_at[machine] = panel.now
    log.note(panel.now, "DROP-OUT", describe_drop_out(machine, panel))
  }
}

// The ways that a rehearsal can end, what each waits for, and the equipment that it leaves behind.
import ./delays { Delay }
import ./dips { Place }
import ./procedure { Procedure, SafeState }
import ./readings { Condition, Panel }
import ./startup { Startup }
import ./switchboard { Switchboard }

pub type Outcome = at_target | safe(state: Text) | stranded

// All that has to be true for the target to count.
pub spec fn is_at_target(
  climb: Startup,
  plan: Procedure,
  panel: Panel,
  board: Switchboard,
) -> Bool {
  all_are_running = every machine in board.switched_on {
    board.confirms_machine(machine, :running, panel)
  }

  // Every step is done, and the target's sensors have reported since.
  is_up_to_date = every at in 0..plan.steps.size {
    climb.stages.get(at) is some(:done(finished)) and panel.has_heard_since(plan.target, finished)
  }

  // All that the steps keep is confirmed, whatever its grace.
  has_no_dip = every place: Place { place.lack(climb, plan, panel, board) is none }

  board.confirms_conditions(plan.target, panel) and all_are_running and is_up_to_date and has_no_dip
}

// Returns the first thing that the target is waiting for, once every step is done.
pub fn target_doubt(climb: Startup, plan: Procedure, panel: Panel, board: Switchboard) -> Delay? {
  claim if result is none {
    every machine in board.switched_on { board.confirms_machine(machine, :running, panel) }
  }

  board.doubt_about_conditions(plan.target, panel)
    else doubt_about_running(panel, board)
    else old_reading(plan.target, climb.last_done_at(), panel)
    else climb.doubt_about_holds_and_keeps(plan, panel, board)
}

// All that has to be true for the safe state to count, if the retreat's work was done then.
pub spec fn is_in_safe_state(
  state: SafeState,
  done_at: Moment,
  panel: Panel,
  board: Switchboard,
) -> Bool {
  board.confirms_conditions(state.conditions, panel)
    and board.confirms_the_rest_stopped(state.conditions, panel)
    and panel.has_heard_since(state.conditions, done_at)
}

// Returns the first thing that the safe state is waiting for, once the retreat's work is done.
pub fn safe_state_doubt(
  state: SafeState,
  done_at: Moment,
  panel: Panel,
  board: Switchboard,
) -> Delay? {
  board.doubt_about_conditions(state.conditions, panel)
    else board.doubt_about_the_rest(state.conditions, panel)
    else old_reading(state.conditions, done_at, panel)
}

// Returns the first doubt, in the plant's order, that all that's switched on is running.
fn doubt_about_running(panel: Panel, board: Switchboard) -> Delay? {
  running = left_on(board).map(name => Condition.of_motion(name, :running))
  board.doubt_about_conditions(running, panel)
}

// A slow sensor has to report once more after the work is done, or an ending could rest on a
// reading from before the plant was switched.
fn old_reading(conditions: [Condition], done_at: Moment, panel: Panel) -> Delay? {
  :stale(try panel.unheard_since(conditions, done_at))
}

// Returns what's switched on, in the plant's order.
pub fn left_on(board: Switchboard) -> List<Text> {
  claim every name: Text { result.has(name) == board.switched_on.has(name) }

  board.equipment.keys().filter(name => board.switched_on.has(name))
}

// Returns what's switched off but may still be moving, in the plant's order.
pub fn not_confirmed_stopped(panel: Panel, board: Switchboard) -> List<Text> {
  // Each piece of equipment is confirmed stopped, or else is on just one of the two lists.
  claim every name in board.equipment {
    if board.confirms_machine(name, :stopped, panel) {
      not result.has(name) and not left_on(board).has(name)
    } else {
      result.has(name) != left_on(board).has(name)
    }
  }

  board.equipment.keys()
    .filter(name => not board.switched_on.has(name) and board.doubts_machine(name, :stopped, panel))
}

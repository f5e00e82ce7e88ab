// Drives a procedure to its end. It knows the plant only through the panel.
import ./dips { Dips, Place }
import ./drop_outs { DropOuts, shows_drop_out }
import ./endings { Outcome, is_at_target, is_in_safe_state, safe_state_doubt, target_doubt }
import ./procedure { Procedure }
import ./readings { Panel }
import ./retreat { Retreat }
import ./routine { Controls }
import ./startup { Startup }
import ./units { moment_at, tick }
import ./watchdog { Cause }

pub type Phase = starting(Startup, Dips) | retreating(Retreat) | ended(Outcome)

pub spec fn Phase.follows(self, plan: Procedure) -> Bool {
  match self {
    :starting(climb, _) => climb.follows(plan)
    :retreating(descent) => descent.follows(plan)
    :ended(_) => true
  }
}

// Every action that's underway was last looked at then.
pub spec fn Phase.is_current(self, moment: Moment) -> Bool {
  match self {
    :starting(climb, _) => climb.is_current(moment)
    :retreating(descent) => descent.is_current(moment)
    :ended(_) => true
  }
}

spec fn Phase.ever_began(self, at: Int) -> Bool {
  match self {
    :starting(climb, _) => climb.ever_began(at)
    :retreating(descent) => descent.includes(at)
    :ended(_) => false
  }
}

// When a retreat began, if there's one in this second.
spec fn Phase.retreat_since(self, now: Moment) -> Moment {
  if self is :retreating(descent) { descent.since } else { now }
}

// The last second, up to this one, in which a retreat has had something to do.
spec fn Phase.retreat_busy_by(self, now: Moment) -> Moment {
  if self is :retreating(descent) { descent.busy_by(now) } else { now }
}

// Takes one tick's decisions, and returns the phase for the next. Its claims are on a startup, then
// on a retreat, and then on each ending.
pub fn Phase.next(
  take self,
  plan: Procedure,
  panel: Panel,
  is_aborted: Bool,
  edit controls: Controls,
  edit failures: DropOuts,
) -> Phase {
  proved require @follows(plan) and @is_current(panel.now - tick)
  claim result.follows(plan) and result.is_current(panel.now)

  // Nothing is decided while a changeover is due.
  proved require controls.board.has_changed_over(panel)

  // A startup goes no further once a condition is lost, it's aborted or its time is up.
  claim if result is :starting(_, _) | :ended(:at_target)
      and (old self) is :starting(climb, dipping) {
    not is_aborted and panel.now <= moment_at(plan.startup_limit) and every place: Place {
      not dipping.has_lost(place, climb, plan, panel, old controls.board)
    }
  }

  // No dip is missed, forgotten too soon or timed from the wrong second.
  claim if (old self) is :starting(climb, dipping) and result is :starting(_, still_dipping) {
    still_dipping.carries_on(dipping, climb, plan, panel, old controls.board)
  }

  // No step is done in a second that begins without one of its own holds, whatever the grace.
  claim if (old self) is :starting(climb, _) and result is :starting(_, _) | :ended(:at_target) {
    every place: Place {
      if not place.is_keep and place.lack(climb, plan, panel, old controls.board) is not none {
        result is :starting(later, _) and later.stages.get(place.step) is some(:working(_, _))
      }
    }
  }

  // No retreat begins without a cause, and a dip that's within its grace isn't one.
  claim if (old self) is :starting(climb, dipping)
      and result is not :starting(_, _) | :ended(:at_target) {
    is_aborted or watchdog.has_cause(climb, dipping, plan, panel, old controls.board)
  }

  // A drop-out that no standby has covered ends a startup, and its machine is always named.
  claim if (old self) is not :ended(_) {
    every machine: Text {
      if shows_drop_out(machine, panel, old controls.board) {
        result is not :starting(_, _) | :ended(:at_target) and failures.names(machine)
      }
    }
  }

  // A retreat never turns back into a startup, and never outlasts its limit.
  claim if (old self) is :retreating(descent) {
    result is :ended(:stranded)
      or (result is :retreating(_) | :ended(:safe(_))
        and panel.now - descent.since <= plan.retreat_limit)
  }

  // Its limit runs from the second that it began in, and no step has a turn from then on.
  claim if result is :retreating(descent) { descent.since == (old self).retreat_since(panel.now) }

  claim if result is not :starting(_, _) | :ended(:at_target) { Startup.advance never called }

  // A retreat backs out just the steps that ever began.
  claim if result is :retreating(descent) {
    every at in 0..plan.steps.size { descent.includes(at) == (old self).ever_began(at) }
  }

  // It keeps the last second in which it had something to do.
  claim if result is :retreating(descent) {
    descent.busy_at == (old self).retreat_busy_by(panel.now)
  }

  // The target counts only when the plant has reported that it's there.
  claim if (old self) is not :ended(_) and result is :ended(:at_target) {
    last Startup.is_done(climb) returned true and is_at_target(climb, plan, panel, controls.board)
  }

  // A safe state counts only once each step that began has backed out, and the cutoffs are done.
  claim if (old self) is not :ended(_) and result is :ended(:safe(_)) {
    last Retreat.is_done(descent) returned true
      and descent.has_cut_off(plan)
      and every at in 0..plan.steps.size {
        if (old self).ever_began(at) { descent.has_backed_out(at, plan) }
      }
  }

  // It's a declared one, and the plant has reported that it's there since that work was done.
  claim if (old self) is not :ended(_) and result is :ended(:safe(name)) {
    any state in plan.safe_states {
      state.name == name
        and is_in_safe_state(state, (old self).retreat_busy_by(panel.now), panel, controls.board)
    }
  }

  // The plant is called stranded only once a retreat has had all of its time.
  claim if (old self) is not :ended(_) and result is :ended(:stranded) {
    panel.now - (old self).retreat_since(panel.now) > plan.retreat_limit
  }

  match take self {
    :starting(climb, dipping) => {
      trouble: Cause? = if is_aborted {
        :aborted
      } else {
        watchdog.cause_to_retreat(climb, dipping, plan, panel, controls.board)
      }

      cause = trouble else return go_up(climb, dipping, plan, panel, edit controls)
      controls.log.note(panel.now, "RETREAT", cause.text(panel))
      if cause is :dropped_out(machine) { failures.set_cause(machine) }
      failures.report(panel, controls.board, edit controls.log)
      go_down(Retreat(climb, plan, panel.now), plan, panel, edit controls)
    }
    :retreating(descent) => {
      failures.report(panel, controls.board, edit controls.log)
      go_down(descent, plan, panel, edit controls)
    }
    :ended(outcome) => :ended(outcome)
  }
}

fn go_up(
  take climb: Startup,
  dipping: Dips,
  plan: Procedure,
  panel: Panel,
  edit controls: Controls,
) -> Phase {
  proved require climb.follows(plan) and climb.is_current(panel.now - tick)

  still_dipping = dipping.next(climb, plan, panel, controls.board, edit controls.log)
  climb.advance(still_dipping, plan, panel, edit controls)
  if climb.is_done() {
    delay = target_doubt(climb, plan, panel, controls.board) else return :ended(:at_target)
    controls.log.explain("the target", delay, panel)
  }

  :starting(climb, still_dipping)
}

fn go_down(take descent: Retreat, plan: Procedure, panel: Panel, edit controls: Controls) -> Phase {
  proved require descent.follows(plan) and descent.is_current(panel.now - tick)

  if panel.now - descent.since > plan.retreat_limit { return :ended(:stranded) }
  descent.advance(plan, panel, edit controls)
  if not descent.is_done() { return :retreating(descent) }

  reached = plan.safe_states.first_where(
    state => safe_state_doubt(state, descent.busy_at, panel, controls.board) is none
  )
  if reached is some(state) { return :ended(:safe(state.name)) }
  for state in plan.safe_states {
    delay = safe_state_doubt(state, descent.busy_at, panel, controls.board)
      else panic("no safe state was reached")
    controls.log.explain("safe state {state.name}", delay, panel)
  }

  :retreating(descent)
}

// Drives a procedure to its end. It knows the plant only through the panel.
import ./procedure { Procedure, SafeState }
import ./readings { Panel }
import ./retreat { Retreat }
import ./routine { Controls }
import ./startup { Startup }
import ./units { duration_text, moment_at }

pub type Outcome = at_target | safe(state: Text) | stranded

pub type Phase = starting(Startup) | retreating(Retreat) | ended(Outcome)

// Takes one tick's decisions, and returns the phase for the next.
pub fn Phase.next(
  take self,
  plan: Procedure,
  panel: Panel,
  is_aborted: Bool,
  edit controls: Controls,
) -> Phase {
  match take self {
    :starting(climb) => {
      cause = cause_to_retreat(plan, panel, is_aborted)
        else return go_up(climb, plan, panel, edit controls)
      controls.log.note(panel.now, "RETREAT", cause)
      go_down(Retreat(climb, plan, panel.now), plan, panel, edit controls)
    }
    :retreating(descent) => go_down(descent, plan, panel, edit controls)
    :ended(outcome) => :ended(outcome)
  }
}

fn cause_to_retreat(plan: Procedure, panel: Panel, is_aborted: Bool) -> Text? {
  if is_aborted { return "the startup was aborted" }
  if panel.now > moment_at(plan.startup_limit) {
    return "the target wasn't reached within {duration_text(plan.startup_limit)}"
  }

  none
}

fn go_up(take climb: Startup, plan: Procedure, panel: Panel, edit controls: Controls) -> Phase {
  climb.advance(plan, panel, edit controls)
  if climb.is_done() {
    delay = controls.board.first_doubt(plan.target, panel) else return :ended(:at_target)
    controls.log.explain("the target", delay, panel)
  }

  :starting(climb)
}

fn go_down(take descent: Retreat, plan: Procedure, panel: Panel, edit controls: Controls) -> Phase {
  if panel.now - descent.since > plan.retreat_limit { return :ended(:stranded) }
  descent.advance(plan, panel, edit controls)
  if not descent.is_done() { return :retreating(descent) }

  reached = plan.safe_states.first_where(
    state => controls.board.first_doubt(state.conditions, panel) is none
  )
  if reached is some(state) { return :ended(:safe(state.name)) }
  for state in plan.safe_states {
    delay =
      controls.board.first_doubt(state.conditions, panel) else panic("no safe state was reached")
    controls.log.explain("safe state {state.name}", delay, panel)
  }

  :retreating(descent)
}

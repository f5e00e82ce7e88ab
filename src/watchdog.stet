// Decides when a startup has to be given up.
import ./dips { Dips, Place }
import ./drop_outs { describe_drop_out, dropped_out, shows_drop_out }
import ./procedure { Procedure }
import ./readings { Condition, Panel }
import ./startup { Startup }
import ./switchboard { Switchboard }
import ./units { duration_text, moment_at }

pub type Cause =
  | aborted
  | lost(step: Text, Condition)
  | dropped_out(equipment: Text)
  | step_overran(step: Text, limit: Duration)
  | startup_overran(limit: Duration)

// All that may cause a retreat, apart from an abort.
pub spec fn has_cause(
  climb: Startup,
  dipping: Dips,
  plan: Procedure,
  panel: Panel,
  board: Switchboard,
) -> Bool {
  panel.now > moment_at(plan.startup_limit)
    or (any machine in board.switched_on { shows_drop_out(machine, panel, board) })
    or (any at in 0..plan.steps.size { climb.has_overrun(at, plan, panel.now) })
    or any place: Place { dipping.has_lost(place, climb, plan, panel, board) }
}

pub fn cause_to_retreat(
  climb: Startup,
  dipping: Dips,
  plan: Procedure,
  panel: Panel,
  board: Switchboard,
) -> Cause? {
  claim if result is none {
    panel.now <= moment_at(plan.startup_limit)
      and every place: Place { not dipping.has_lost(place, climb, plan, panel, board) }
  }

  claim if result is none {
    every machine: Text { not shows_drop_out(machine, panel, board) }
  }

  claim if result is not none { has_cause(climb, dipping, plan, panel, board) }

  // Only a condition that has no grace, or has outlasted it, is given as lost.
  claim if result is some(:lost(_, _)) {
    any place: Place { dipping.has_lost(place, climb, plan, panel, board) }
  }

  if dropped_out(panel, board).first() is some(equipment) { return :dropped_out(equipment) }
  for at in 0..plan.steps.size {
    if step_trouble(at, climb, dipping, plan, panel, board) is some(cause) { return cause }
  }

  if panel.now > moment_at(plan.startup_limit) {
    :startup_overran(plan.startup_limit)
  } else {
    none
  }
}

fn step_trouble(
  at: Size,
  climb: Startup,
  dipping: Dips,
  plan: Procedure,
  panel: Panel,
  board: Switchboard,
) -> Cause? {
  claim if result is none {
    every place: Place {
      if place.step == at { not dipping.has_lost(place, climb, plan, panel, board) }
    }
  }

  claim if result is some(:lost(_, _)) {
    any place: Place { dipping.has_lost(place, climb, plan, panel, board) }
  }

  claim if result is some(cause) and cause is not :lost(_, _) {
    climb.has_overrun(at, plan, panel.now)
  }

  step = plan.steps[at]
  for position, requirement in climb.requirements(at, plan, panel.now) {
    if board.doubt(requirement.condition, panel) is none { continue }
    if dipping.excuses(Place.of(climb, at, position), requirement, panel.now) { continue }
    return :lost(step.name, board.as_logged(requirement.condition, panel))
  }

  :working(since, _) = climb.stages[at] else return none
  limit = try step.time_limit
  if panel.now - since > limit { :step_overran(step.name, limit) } else { none }
}

pub fn Cause.text(self, panel: Panel) -> Text {
  match self {
    :aborted => "the startup was aborted"
    :lost(step, condition) =>
      "step {step} lost {condition.text()}, as {panel.describe_doubt(condition)}"
    :dropped_out(equipment) => describe_drop_out(equipment, panel)
    :step_overran(step, limit) => "step {step} wasn't done within {duration_text(limit)}"
    :startup_overran(limit) => "the target wasn't reached within {duration_text(limit)}"
  }
}

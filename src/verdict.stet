// The last lines that a rehearsal prints: what failed, what's left on, and how it ended.
import ./drop_outs { DropOuts }
import ./endings { Outcome }
import ./procedure { Procedure }
import ./readings { Panel }
import ./scenario { Cue }
import ./switchboard { Switchboard }
import ./units { clock_text, duration_text }

// The unplayed cues are in the order in which they would have been played.
pub fn text(
  outcome: Outcome,
  failures: DropOuts,
  unplayed: [Cue],
  plan: Procedure,
  panel: Panel,
  board: Switchboard,
) -> Text {
  time = clock_text(panel.now)
  ending = match outcome {
    :at_target => "Reached the target at {time}."
    :safe(state) => "Retreated to the safe state {state} at {time}."
    :stranded => "STRANDED at {time}: the retreat didn't end in a safe state within {duration_text(plan.retreat_limit)}."
  }

  changed_over = board.roster.changeovers
    .map((_, made) => "Changed over: {made.failed} to {made.standby} at {clock_text(made.at)}\n")
    .join("")
  dropped_out = failures.reported_at
    .map((machine, at) => "Dropped out in the retreat: {machine} at {clock_text(at)}\n")
    .join("")
  never_played = unplayed.map(cue => "Never played: {cue.text()}\n").join("")
  "{changed_over}{dropped_out}{never_played}{equipment_lines(board, panel)}{ending}"
}

fn equipment_lines(board: Switchboard, panel: Panel) -> Text {
  left_on = endings.left_on(board)
  var lines = "Left on: {if left_on.is_empty() { "nothing" } else { left_on.join(", ") }}\n"
  in_doubt = endings.not_confirmed_stopped(panel, board).map(name => {
    report = board.last_report(name, panel)?.name else "stale"
    "{name} ({report})"
  })

  if not in_doubt.is_empty() { lines += "Not confirmed stopped: {in_doubt.join(", ")}\n" }
  lines
}

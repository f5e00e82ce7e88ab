// One run of a procedure against the simulated plant.
import ./dips { Dips }
import ./drop_outs { DropOuts }
import ./endings { Outcome }
import ./plant { Plant }
import ./procedure { Procedure }
import ./readings { Panel }
import ./routine { Controls }
import ./scenario { Cue, Instruction }
import ./sequencer { Phase }
import ./startup { Startup }
import ./switchboard { Switchboard }
import ./units { moment_at, tick }
import ./verdict

pub type Rehearsal {
  pub readonly station: Plant,
  pub readonly panel: Panel,
  pub readonly controls: Controls,
  plan: Procedure,
  phase: Phase,
  failures: DropOuts = DropOuts(),
  // The cues that are still to come, with the next one last.
  cues: List<Cue>,
  is_aborted: Bool = false,
}
  claim @phase.follows(@plan)
  // The interlocks and standbys are the plant's, and the age limit is the procedure's.
  claim @controls.board.reliances == @station.reliances and @panel.max_age == @plan.stale_after
  claim @controls.board.roster.standby_for == @station.standby_for
  // The switchboard knows all of the plant's equipment, so an ending leaves none out.
  claim every name, _ in @station.machines { @controls.board.equipment.has(name) }
  // No second of the plant's time goes unwatched.
  claim @phase.is_current(@station.now - tick)

pub fn Rehearsal.new(take station: Plant, take plan: Procedure, cues: [Cue]) -> Rehearsal {
  Rehearsal {
    panel: Panel(plan.stale_after),
    controls: Controls {
      board: Switchboard(station.machines.keys(), station.reliances, station.standby_for),
    },
    phase: :starting(Startup(plan), Dips()),
    cues: cues.sorted_by(cue => cue.at).reversed(),
    station,
    plan,
  }
}

pub fn Rehearsal.outcome(self) -> Outcome? {
  if @phase is :ended(outcome) { outcome } else { none }
}

// This takes effect in the next tick.
pub fn Rehearsal.instruct(edit self, instruction: Instruction) {
  claim @is_aborted == (old @is_aborted or instruction is :abort)

  @controls.log.note(@station.now, "INSTRUCTOR", instruction.text())
  match instruction {
    :fault(fault) => @station.inject(fault)
    :abort => @is_aborted = true
  }
}

// Plays one tick, and returns the text to print for it.
pub fn Rehearsal.play_tick(edit self) -> Text {
  require @outcome() is none
  claim @panel.now == old @station.now and @station.now - @panel.now == tick

  // An abort isn't forgotten, and ends the startup in this tick.
  claim if old @is_aborted { @is_aborted }
  claim if @is_aborted { @phase is not :starting(_, _) | :ended(:at_target) }

  while @cues.last() is some(cue) and moment_at(cue.at) <= @station.now {
    @instruct(cue.instruction)
    _ = @cues.pop()
  }

  @station.report(edit @panel)
  change_over(@panel, edit @controls)
  @phase = @phase.next(@plan, @panel, @is_aborted, edit @controls, edit @failures)
  @station.advance(@controls.board.switched_on)

  news = @controls.log.take_news()
  outcome = @outcome() else return news
  last_lines = verdict.text(outcome, @failures, @cues.reversed(), @plan, @panel, @controls.board)
  "{news}\n{@controls.log.summary()}\n{last_lines}\n"
}

fn change_over(panel: Panel, edit controls: Controls) {
  while controls.board.change_over(panel) is some(made) {
    controls.log.note(
      panel.now,
      "CHANGEOVER",
      "{panel.describe(made.failed)}, so {made.standby} takes over",
    )
  }
}

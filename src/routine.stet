// Carries out a list of actions in order, a tick at a time: a step's work, or its way back out.
import ./delays { Delay }
import ./journal { Journal }
import ./procedure { Action }
import ./readings { Condition, Motion, Panel }
import ./steady { SteadyPeriod }
import ./switchboard { Switchboard, describe_doubt }
import ./warming { Schedule, Warming }

// What the parallel branches share, and can change.
pub data Controls { board: Switchboard, log: Journal = Journal() }

pub type Routine {
  pub readonly who: Text,
  pub readonly actions: List<Action>,
  // It gives no order while any of these is in doubt.
  pub readonly holds: List<Condition>,
  next: Size = 0,
  underway: Underway? = none,
}

// What an action is left waiting for once it has been set going.
type Underway =
  | reaching(Condition)
  | timing(since: Moment, length: Duration)
  | warming(since: Moment, Schedule)
  | steadying(Condition, Duration, SteadyPeriod)

type Launch = underway(Underway) | held(Delay)

pub fn Routine.new(who: Str, actions: [Action], holds: [Condition] = []) -> Routine {
  claim result.actions == actions and result.holds == holds and not result.has_acted()

  Routine { who, actions, holds }
}

// Its first action has been set going, and may have finished.
pub spec fn Routine.has_acted(self) -> Bool { @next > 0 or @underway is not none }

pub spec fn Routine.is_finished(self) -> Bool { @next >= @actions.size }

// Nothing would keep the action from being set going now.
spec fn can_launch(action: Action, panel: Panel, board: Switchboard) -> Bool {
  match action {
    :start(equipment) => board.start_refusal(equipment, panel) is none
    :stop(equipment) => board.stop_refusal(equipment, panel) is none
    :warm(choice) => panel.is_fresh(choice.sensor)
    :wait(_) | :reach(_) | :steady(_, _) => true
  }
}

// Does all that can be done now. Returns what it's waiting for, or none if it has finished.
pub fn Routine.advance(edit self, panel: Panel, edit controls: Controls) -> Delay? {
  claim (result is none) == @is_finished()
  claim identical(@actions, old @actions) and identical(@holds, old @holds)
  claim if not @has_acted() {
    identical(self, old self) and identical(controls, old controls)
  }

  claim if @actions.first() is some(first) and can_launch(first, panel, old controls.board) {
    if (old controls.board).trusts_all(@holds, panel) { @has_acted() }
  }

  claim if not (old controls.board).trusts_all(@holds, panel) {
    identical(controls.board, old controls.board)
  }

  while @actions.get(@next) is some(action) {
    invariant @next > 0 or identical(controls.board, old controls.board)

    var underway = @underway.take() else match @launch(action, panel, edit controls) {
      :underway(launched) => launched
      :held(delay) => return delay
    }

    if @follow(edit underway, panel, edit controls) is some(delay) {
      @underway = underway
      return delay
    }

    @next += 1
  }

  none
}

fn Routine.launch(self, action: Action, panel: Panel, edit controls: Controls) -> Launch {
  match action {
    :start(equipment) => @switch(equipment, true, panel, edit controls)
    :stop(equipment) => @switch(equipment, false, panel, edit controls)
    :wait(length) => :underway(:timing(panel.now, length))
    :reach(condition) => :underway(:reaching(condition))
    :steady(condition, length) => :underway(:steadying(condition, length, SteadyPeriod(panel.now)))
    :warm(choice) => @choose_schedule(choice, panel, edit controls.log)
  }
}

fn Routine.switch(
  self,
  equipment: Str,
  to_on: Bool,
  panel: Panel,
  edit controls: Controls,
) -> Launch {
  // The action counts as taken just when the equipment has its order.
  claim (result is :underway(_)) == (controls.board.switched_on.has(equipment) == to_on)

  if controls.board.switched_on.has(equipment) != to_on {
    // The watchdog looked as the second began, but a step above may have given an order since.
    if controls.board.first_doubt(@holds, panel) is some(delay) { return :held(delay) }
    refusal = if to_on {
      controls.board.start(equipment, panel)
    } else {
      controls.board.stop(equipment, panel)
    }

    if refusal is some(delay) { return :held(delay) }
    controls.log.note(
      panel.now,
      @who,
      if to_on { "starts {equipment}" } else { "stops {equipment}" },
    )
  }

  :underway(:reaching(Condition.of_motion(equipment, if to_on { :running } else { :stopped })))
}

fn Routine.choose_schedule(self, choice: Warming, panel: Panel, edit log: Journal) -> Launch {
  reading = panel.fresh(choice.sensor) else return :held(:stale(choice.sensor))
  :level(temperature) = reading.value else panic("a sensor reports a level")
  schedule = choice.choose(temperature)
  log.note(
    panel.now,
    @who,
    "chooses the {schedule.name} schedule, as {panel.describe(choice.sensor)}",
  )
  :underway(:warming(panel.now, schedule))
}

fn Routine.follow(self, edit underway: Underway, panel: Panel, edit controls: Controls) -> Delay? {
  match edit underway {
    :reaching(condition) => controls.board.doubt(condition, panel)
    :timing(since, length) => if panel.now - since < length { :timer(length) } else { none }
    :warming(since, schedule) => if panel.now - since < schedule.length {
      :warming(schedule)
    } else {
      none
    }
    :steadying(condition, length, period) => {
      steadiness = period.observe(condition, length, panel, controls.board)
      if steadiness is :started_over {
        controls.log.note(
          panel.now,
          @who,
          "the steady period starts over, as {describe_doubt(condition, panel)}",
        )
      }

      match steadiness {
        :complete => none
        :counting => :steadying(condition, length)
        :not_begun | :started_over => controls.board.doubt(condition, panel)
      }
    }
  }
}

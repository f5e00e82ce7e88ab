// Carries out a list of actions in order, a tick at a time: a step's work, or its way back out.
import ./delays { Delay }
import ./evidence { Look, is_carried_out, is_every_second }
import ./journal { Journal }
import ./procedure { Action }
import ./readings { Condition, Panel, Requirement }
import ./steady { SteadyPeriod }
import ./switchboard { Switchboard }
import ./units { tick }
import ./warming { Schedule, Warming }

// What the parallel branches share, and can change.
pub data Controls { board: Switchboard, log: Journal = Journal() }

pub type Routine {
  pub readonly who: Text,
  pub readonly actions: List<Action>,
  // It gives no order while any of these is in doubt, even within its grace.
  pub readonly holds: List<Requirement>,
  next: Size = 0,
  underway: Underway? = none,
  // What was seen during each action that has finished, and during the one that's underway.
  past: ProofOnly<List<List<Look>>> = proof_only([]),
  looks: ProofOnly<List<Look>> = proof_only([]),
}
  // It never gets past an action that hasn't been carried out.
  claim @past.size == @next
  claim every at, looks in @past {
    @actions.get(at) is some(action) and is_carried_out(action, looks)
  }
  // Nor does it stay at one that has, though a steady period may wait for a slow sensor's report.
  claim if @underway is some(underway) {
    @actions.get(@next) is some(action)
      and underway.stands_for(action, @looks)
      and (action is :steady(_, _) or not is_carried_out(action, @looks))
  } else {
    @looks.is_empty()
  }

// What an action is left waiting for once it has been set going.
type Underway =
  | reaching(Condition)
  | timing(since: Moment, length: Duration)
  | warming(since: Moment, Schedule)
  | steadying(Condition, Duration, SteadyPeriod)

spec fn Underway.stands_for(self, action: Action, looks: [Look]) -> Bool {
  first = looks.first() else return false
  latest = looks.last() else return false
  is_every_second(looks) and match self {
    :reaching(condition) => match action {
      :start(duty) => condition.subject == duty and condition.allowed is :motion(:running)
      :stop(duty) => condition.subject == duty and condition.allowed is :motion(:stopped)
      else => action == :reach(condition)
    }
    :timing(since, length) => action == :wait(length) and since == first.panel.now
    :warming(since, schedule) =>
      action is :warm(choice) and first.schedule(choice) == schedule and since == first.panel.now
    :steadying(condition, length, period) => action == :steady(condition, length)
      and (every look in looks { look.panel.now <= latest.panel.now })
      and if period.since is some(start) {
        first.panel.now <= start and every look in looks {
          if start <= look.panel.now { look.board.confirms(condition, look.panel) }
        }
      } else {
        true
      }
  }
}

type Launch = underway(Underway) | held(Delay)

pub fn Routine.new(who: Str, actions: [Action], holds: [Requirement] = []) -> Routine {
  claim result.actions == actions and result.holds == holds and not result.has_acted()

  Routine { who, actions, holds }
}

// Its first action has been set going, and may have finished.
pub spec fn Routine.has_acted(self) -> Bool { @next > 0 or @underway is not none }

pub spec fn Routine.is_finished(self) -> Bool { @next >= @actions.size }

// If an action is underway, it was last looked at then.
pub spec fn Routine.is_current(self, moment: Moment) -> Bool {
  if @looks.last() is some(latest) { latest.panel.now == moment } else { true }
}

// Nothing would keep the action from being set going now.
spec fn can_launch(action: Action, panel: Panel, board: Switchboard) -> Bool {
  match action {
    :start(duty) => board.start_refusal(duty, panel) is none
    :stop(duty) => board.stop_refusal(duty, panel) is none
    :warm(choice) => panel.is_fresh(choice.sensor)
    :wait(_) | :reach(_) | :steady(_, _) => true
  }
}

// Does all that can be done now. Returns what it's waiting for, or none if it has finished.
pub fn Routine.advance(edit self, panel: Panel, edit controls: Controls) -> Delay? {
  // Its callers have to prove that they skip no second.
  proved require @is_current(panel.now - tick)
  claim @is_current(panel.now)

  claim (result is none) == @is_finished()
  claim identical(@actions, old @actions) and identical(@holds, old @holds)
  claim if not @has_acted() {
    identical(self, old self) and identical(controls, old controls)
  }

  claim if @actions.first() is some(first) and can_launch(first, panel, old controls.board) {
    if (old controls.board).confirms_requirements(@holds, panel) { @has_acted() }
  }

  claim if not (old controls.board).confirms_requirements(@holds, panel) {
    identical(controls.board, old controls.board)
  }

  while @next < @actions.size {
    invariant @next > 0 or identical(controls.board, old controls.board)

    if @attempt(panel, edit controls) is some(delay) { return delay }
  }

  none
}

// Works on the next action. Returns what that's waiting for, or none if it has been carried out.
fn Routine.attempt(edit self, panel: Panel, edit controls: Controls) -> Delay? {
  proved require @is_current(panel.now - tick)

  // The looks are a true and full record.
  claim if result is none {
    identical(@past, old @past + [old @looks + [Look { panel, board: controls.board }]])
  } else if @underway is not none {
    identical(@looks, old @looks + [Look { panel, board: controls.board }])
  } else {
    identical(self, old self)
  }

  var underway = @underway.take() else match @launch(@actions[@next], panel, edit controls) {
    :underway(launched) => launched
    :held(delay) => return delay
  }

  @looks = proof_only(@looks + [Look { panel, board: controls.board }])
  if underway.follow(@who, panel, edit controls) is some(delay) {
    @underway = underway
    return delay
  }

  @past = proof_only(@past + [@looks])
  @looks = proof_only([])
  @next += 1
  none
}

fn Routine.launch(self, action: Action, panel: Panel, edit controls: Controls) -> Launch {
  // These two show in the log only as a delay, and the log skips a delay that's the same as the
  // last, so two equal waits in a row would look like one. It can't be done for every action, since
  // one that's held is launched again in each second, and would get a line each time.
  if action is :wait(_) | :steady(_, _) { controls.log.forget_delay(@who) }

  match action {
    :start(duty) => @switch(duty, true, panel, edit controls)
    :stop(duty) => @switch(duty, false, panel, edit controls)
    :wait(length) => :underway(:timing(panel.now, length))
    :reach(condition) => :underway(:reaching(condition))
    :steady(condition, length) => :underway(:steadying(condition, length, SteadyPeriod(panel.now)))
    :warm(choice) => @choose_schedule(choice, panel, edit controls.log)
  }
}

fn Routine.switch(self, duty: Str, to_on: Bool, panel: Panel, edit controls: Controls) -> Launch {
  // The action counts as taken just when the machine in service has its order.
  claim (result is :underway(_)) == (controls.board.is_on(duty) == to_on)

  if controls.board.is_on(duty) != to_on {
    // The watchdog lets a dip pass, and a step above may have given an order since it looked.
    if controls.board.doubt_about_requirements(@holds, panel) is some(delay) { return :held(delay) }
    refusal = if to_on {
      controls.board.start(duty, panel)
    } else {
      controls.board.stop(duty, panel)
    }

    if refusal is some(delay) { return :held(delay) }
    machine = controls.board.roster.in_service(duty)
    controls.log.note(panel.now, @who, if to_on { "starts {machine}" } else { "stops {machine}" })
  }

  :underway(:reaching(Condition.of_motion(duty, if to_on { :running } else { :stopped })))
}

fn Routine.choose_schedule(self, choice: Warming, panel: Panel, edit log: Journal) -> Launch {
  reading = panel.fresh(choice.sensor) else return :held(:stale(choice.sensor))
  :level(temperature) = reading.value else panic("a sensor reports a level")
  schedule = choice.choose(temperature)
  log.note(
    panel.now,
    @who,
    "chooses the {schedule.name} schedule, as {panel.describe(choice.sensor)}",
  )
  :underway(:warming(panel.now, schedule))
}

fn Underway.follow(edit self, who: Str, panel: Panel, edit controls: Controls) -> Delay? {
  match edit self {
    :reaching(condition) => controls.board.doubt(condition, panel)
    :timing(since, length) => if panel.now - since < length { :timer(length) } else { none }
    :warming(since, schedule) => if panel.now - since < schedule.length {
      :warming(schedule)
    } else {
      none
    }
    :steadying(condition, length, period) => {
      steadiness = period.observe(condition, length, panel, controls.board)
      logged = controls.board.as_logged(condition, panel)
      if steadiness is :started_over {
        controls.log.note(
          panel.now,
          who,
          "the steady period starts over, as {panel.describe_doubt(logged)}",
        )
      }

      match steadiness {
        :complete => none
        :counting => :steadying(logged, length)
        :not_begun | :started_over => controls.board.doubt(condition, panel)
      }
    }
  }
}

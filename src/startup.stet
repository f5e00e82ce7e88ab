// The way up. In each tick every step gets a turn, so steps that don't come after one another run
// in parallel, and a rehearsal gives the same log each time.
import ./delays { Delay }
import ./dips { Dips }
import ./journal { Journal }
import ./procedure { Procedure, Step }
import ./readings { Allowed, Panel, Requirement }
import ./roster { Roster }
import ./routine { Controls, Routine }
import ./switchboard { Switchboard }
import ./units { clock_text, tick }

pub type Stage = waiting | working(since: Moment, Routine) | done(at: Moment)

pub type Startup {
  pub readonly stages: List<Stage>,
  followers: List<List<Size>>,
  // The steps that have expired and been sent back to wait.
  repeated: Set<Size> = Set(),
}

pub spec fn Startup.ever_began(self, at: Int) -> Bool {
  @stages.get(at) is some(stage) and (stage is not :waiting or @repeated.has(at))
}

// What's true of a startup between one second and the next.
pub spec fn Startup.follows(self, plan: Procedure) -> Bool {
  began_in_order = every at, step in plan.steps {
    if @ever_began(at) {
      every earlier in step.after { @ever_began(earlier) }
    }
  }

  began_in_order and @stages.size == plan.steps.size and every at, step in plan.steps {
    if @stages[at] is :working(_, work) {
      work.actions == step.actions and work.holds == step.holds
    }
  }
}

spec fn Stage.is_current(self, moment: Moment) -> Bool {
  if self is :working(_, work) { work.is_current(moment) } else { true }
}

pub spec fn Startup.is_current(self, moment: Moment) -> Bool {
  every stage in @stages { stage.is_current(moment) }
}

pub fn Startup.new(plan: Procedure) -> Startup {
  claim result.follows(plan)
  claim every at in 0..plan.steps.size { not result.ever_began(at) }

  Startup { stages: plan.steps.map(_ => Stage.waiting), followers: plan.followers() }
}

// How a step's stage may change in one second. Expiry and time limits are counted from the times
// that the stages carry, so each has to be the second in which the step got there.
spec fn Startup.has_moved_fairly(
  self,
  at: Int,
  before: Startup,
  plan: Procedure,
  now: Moment,
) -> Bool {
  step = plan.steps.get(at) else return false
  from = before.stages.get(at) else return false
  to = @stages.get(at) else return false
  has_just_begun =
    (to is :working(time, _) | :done(time) and time == now) and @is_prepared(step, plan, now)
  match from {
    :waiting => to is :waiting or has_just_begun
    :working(began, _) =>
      (to is :working(since, _) and since == began) or (to is :done(ended) and ended == now)
    :done(finished) => identical(to, from)
      or (not step.is_valid(finished, now) and (to is :waiting or has_just_begun))
  }
}

pub fn Startup.advance(
  edit self,
  dipping: Dips,
  plan: Procedure,
  panel: Panel,
  edit controls: Controls,
) {
  proved require @follows(plan) and @is_current(panel.now - tick)
  claim @follows(plan) and @is_current(panel.now)
  claim every at in 0..plan.steps.size { @has_moved_fairly(at, old self, plan, panel.now) }

  // A step goes on working while its hold is in a dip.
  claim every at, stage in old @stages {
    if stage is :working(_, _) and dipping.has_hold_of(at, plan) { @stages[at] is :working(_, _) }
  }

  // No step misses its turn, so what's claimed of a turn holds in every second.
  claim every at in 0..plan.steps.size { Startup.take_turn(at: at) called }

  // A step that's sent back to wait isn't forgotten, since it will have to back out.
  claim every at, stage in @stages {
    @ever_began(at) == ((old self).ever_began(at) or stage is not :waiting)
  }

  for at, step in plan.steps {
    invariant @follows(plan)
    invariant every other in 0..at { @stages[other].is_current(panel.now) }
    invariant every other, stage in @stages {
      @ever_began(other) == ((old self).ever_began(other) or stage is not :waiting)
    }

    invariant every other in 0..at {
      if (old @stages)[other] is :working(_, _) and dipping.has_hold_of(other, plan) {
        @stages[other] is :working(_, _)
      }
    }

    invariant every other in 0..at { @has_moved_fairly(other, old self, plan, panel.now) }
    invariant every other in at..plan.steps.size { identical(@stages[other], (old @stages)[other]) }

    @repeat_if_needed(at, plan, panel.now, edit controls.log)
    delay = @take_turn(at, dipping, plan, panel, edit controls) else continue
    controls.log.explain(step.name, delay, panel)
  }
}

pub fn Startup.is_done(self) -> Bool { @stages.all(stage => stage is :done(_)) }

// Returns the last second in which a step was done.
pub fn Startup.last_done_at(self) -> Moment {
  claim every stage in @stages {
    if stage is :done(finished) { finished <= result }
  }

  var latest = Moment.epoch()
  for stage in @stages {
    if stage is :done(finished) { latest = max(latest, finished) }
  }

  latest
}

pub fn Startup.has_begun(self, at: Size) -> Bool {
  @stages[at] is not :waiting or @repeated.has(at)
}

spec fn Startup.is_prepared(self, step: Step, plan: Procedure, now: Moment) -> Bool {
  every earlier in step.after {
    @stages.get(earlier) is some(:done(finished))
      and plan.steps.get(earlier) is some(preparation)
      and preparation.is_valid(finished, now)
  }
}

// Each hold and keep that applies is confirmed. One in a dip fails this, though it isn't lost yet.
spec fn Startup.confirms_holds_and_keeps(
  self,
  plan: Procedure,
  panel: Panel,
  board: Switchboard,
) -> Bool {
  every at in 0..plan.steps.size { @confirms_requirements_of(at, plan, panel, board) }
}

spec fn Startup.confirms_requirements_of(
  self,
  at: Int,
  plan: Procedure,
  panel: Panel,
  board: Switchboard,
) -> Bool {
  step = plan.steps.get(at) else return false
  stage = @stages.get(at) else return false
  match stage {
    :waiting => true
    :working(_, _) => board.confirms_requirements(step.holds, panel)
    :done(finished) =>
      not step.is_valid(finished, panel.now) or board.confirms_requirements(step.keeps, panel)
  }
}

// The step has been working for longer than its `within`.
pub spec fn Startup.has_overrun(self, at: Int, plan: Procedure, now: Moment) -> Bool {
  @stages.get(at) is some(:working(since, _))
    and plan.steps.get(at) is some(step)
    and step.time_limit is some(limit)
    and now - since > limit
}

// What the spec asks of a step that's about to begin.
spec fn Startup.is_ready(
  self,
  step: Step,
  plan: Procedure,
  panel: Panel,
  board: Switchboard,
) -> Bool {
  @is_prepared(step, plan, panel.now)
    and board.confirms_conditions(step.begin_when, panel)
    and board.confirms_requirements(step.holds, panel)
    and can_see(step, panel, board.roster)
    and @confirms_holds_and_keeps(plan, panel, board)
}

spec fn can_judge(subject: Str, allowed: Allowed, panel: Panel, duties: Roster) -> Bool {
  every name: Text {
    if duties.goes_by(subject, allowed, name) { panel.is_fresh(name) }
  }
}

spec fn can_see(step: Step, panel: Panel, duties: Roster) -> Bool {
  (every kept in step.keeps {
    can_judge(kept.condition.subject, kept.condition.allowed, panel, duties)
  })
    and every action in step.actions {
      match action {
        :start(duty) => can_judge(duty, :motion(:running), panel, duties)
        :stop(duty) => can_judge(duty, :motion(:stopped), panel, duties)
        :reach(condition) | :steady(condition, _) =>
          can_judge(condition.subject, condition.allowed, panel, duties)
        :warm(choice) => panel.is_fresh(choice.sensor)
        :wait(_) => true
      }
    }
}

// Moves one step on as far as it can go, and returns what it's waiting for.
fn Startup.take_turn(
  edit self,
  at: Size,
  dipping: Dips,
  plan: Procedure,
  panel: Panel,
  edit controls: Controls,
) -> Delay? {
  require at < @stages.size and at < plan.steps.size
  proved require @stages[at].is_current(panel.now - tick)

  // A step never starts on an expired preparation or a stale reading.
  claim if (old @stages)[at] is :waiting
      and not (old self).is_ready(plan.steps[at], plan, panel, old controls.board) {
    identical(self, old self) and identical(controls, old controls)
  }

  claim if @stages[at] is :waiting { identical(controls, old controls) }

  // It takes its first action in the turn that it begins, so nothing can expire in between.
  claim if (old @stages)[at] is :waiting and @stages[at] is :working(_, work) {
    work.has_acted() or plan.steps[at].actions.is_empty()
  }

  // It's done in the first turn in which its actions have finished, what it keeps is true and none
  // of its holds is in a dip.
  claim if (old @stages)[at] is not :done(_) and @stages[at] is :done(finished) {
    finished == panel.now
      and controls.board.confirms_requirements(plan.steps[at].keeps, panel)
      and not dipping.has_hold_of(at, plan)
      and last Routine.advance returned none
  }

  claim if @stages[at] is :working(_, work) and not dipping.has_hold_of(at, plan) {
    not (work.is_finished() and controls.board.confirms_requirements(plan.steps[at].keeps, panel))
  }

  // A step that isn't done always has a reason.
  claim (result is none) == (@stages[at] is :done(_))

  step = plan.steps[at]
  if @stages[at] is :waiting {
    if @obstacle(step, plan, panel, controls.board) is some(delay) { return delay }
    @stages[at] = :working(panel.now, Routine(step.name, step.actions, step.holds))
    controls.log.note(
      panel.now,
      step.name,
      if @repeated.has(at) { "begins again" } else { "begins" },
    )
  }

  if edit @stages[at] is :working(_, work) {
    if work.advance(panel, edit controls) is some(delay) { return delay }
    if controls.board.doubt_about_requirements(step.keeps, panel) is some(delay) { return delay }
    if dipping.wait_for_hold(at, plan, panel, controls.board) is some(delay) { return delay }
    @stages[at] = :done(panel.now)
    validity = if step.valid_for is some(lifetime) {
      ", and valid until {clock_text(panel.now + lifetime)}"
    } else {
      ""
    }

    controls.log.note(panel.now, step.name, "done{validity}")
  }

  none
}

// Returns the first reason that the step can't begin.
fn Startup.obstacle(self, step: Step, plan: Procedure, panel: Panel, board: Switchboard) -> Delay? {
  claim if result is none { @is_ready(step, plan, panel, board) }

  for earlier in step.after {
    name = plan.steps[earlier].name
    if @has_expired(earlier, plan, panel.now) { return :expired(name) }
    if @stages[earlier] is not :done(_) {
      return if @repeated.has(earlier) { :expired(name) } else { :unfinished(name) }
    }
  }

  board.doubt_about_conditions(step.begin_when, panel)
    else board.doubt_about_requirements(step.holds, panel)
    else blind_spot(step, panel, board.roster)
    else interlock(step, panel, board)
    else @doubt_about_holds_and_keeps(plan, panel, board)
}

// The watchdog looked as the second began, but it lets a dip pass, and a step above may have given
// an order since.
pub fn Startup.doubt_about_holds_and_keeps(
  self,
  plan: Procedure,
  panel: Panel,
  board: Switchboard,
) -> Delay? {
  claim (result is none) == @confirms_holds_and_keeps(plan, panel, board)

  for at in 0..plan.steps.size {
    if board.doubt_about_requirements(@requirements(at, plan, panel.now), panel) is some(delay) {
      return delay
    }
  }

  none
}

// Returns what has to stay true for the step at this point.
pub fn Startup.requirements(self, at: Size, plan: Procedure, now: Moment) -> [Requirement] {
  match @stages[at] {
    :waiting => []
    :working(_, _) => plan.steps[at].holds
    :done(_) => if @has_expired(at, plan, now) { [] } else { plan.steps[at].keeps }
  }
}

// A step mustn't open a valve and only then find that it can't see the flame.
fn blind_spot(step: Step, panel: Panel, duties: Roster) -> Delay? {
  claim (result is none) == can_see(step, panel, duties)

  for action in step.actions {
    stale = match action {
      :start(duty) => unseen(duty, :motion(:running), panel, duties)
      :stop(duty) => unseen(duty, :motion(:stopped), panel, duties)
      :reach(condition) | :steady(condition, _) =>
        unseen(condition.subject, condition.allowed, panel, duties)
      :warm(choice) => if panel.fresh(choice.sensor) is none {
        some(choice.sensor[..])
      } else {
        none
      }
      :wait(_) => none
    }

    if stale is some(name) { return :stale(name) }
  }

  for kept in step.keeps {
    if unseen(kept.condition.subject, kept.condition.allowed, panel, duties) is some(name) {
      return :stale(name)
    }
  }

  none
}

// Returns a sensor or machine that a condition goes by, and whose reading is stale.
fn unseen(subject: Str, allowed: Allowed, panel: Panel, duties: Roster) -> Str? {
  claim (result is none) == can_judge(subject, allowed, panel, duties)

  duties.first_at_fault(subject, allowed, name => panel.fresh(name) is none)
}

// A step mustn't begin and then wait to give its first order, while its preparations run out.
fn interlock(step: Step, panel: Panel, board: Switchboard) -> Delay? {
  match try step.actions.first() {
    :start(duty) => board.start_refusal(duty, panel)
    :stop(duty) => board.stop_refusal(duty, panel)
    :wait(_) | :reach(_) | :steady(_, _) | :warm(_) => none
  }
}

pub fn Startup.has_expired(self, at: Size, plan: Procedure, now: Moment) -> Bool {
  @stages[at] is :done(finished)
    and plan.steps[at].valid_for is some(lifetime)
    and now - finished >= lifetime
}

// An expired preparation is repeated only for a step that has yet to begin.
fn Startup.repeat_if_needed(edit self, at: Size, plan: Procedure, now: Moment, edit log: Journal) {
  // A preparation is renewed only by doing it again.
  claim @stages[at] is :waiting or identical(self, old self)

  if not @has_expired(at, plan, now) { return }
  lagging = @followers[at].first_where(follower => @stages[follower] is :waiting) else return
  log.note(now, plan.steps[at].name, "expired before {plan.steps[lagging].name} could begin")
  @stages[at] = :waiting
  @repeated.add(at)
}

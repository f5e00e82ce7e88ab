// The way down. A step that has begun backs out once the steps after it have, and separate branches
// back out in parallel.
import ./procedure { Action, Procedure }
import ./readings { Panel }
import ./routine { Controls, Routine }
import ./startup { Startup }
import ./units { tick }

// A cutoff, or one step's back-out.
type Obligation = not_owed | pending(Routine) | finished(ProofOnly<Routine>)

pub type Retreat {
  pub readonly since: Moment,
  // The last second in which it had something to do, or else the one that it began in.
  pub readonly busy_at: Moment,
  cutoffs: List<Obligation>,
  back_outs: List<Obligation>,
  followers: List<List<Size>>,
}

pub spec fn Retreat.includes(self, at: Int) -> Bool {
  @back_outs.get(at) is some(:pending(_) | :finished(_))
}

// Every action of the step's back-out has been carried out.
pub spec fn Retreat.has_backed_out(self, at: Int, plan: Procedure) -> Bool {
  @back_outs.get(at) is some(obligation)
    and plan.steps.get(at) is some(step)
    and obligation is :finished(_)
    and obligation.is_to_do(step.back_out)
}

pub spec fn Retreat.has_cut_off(self, plan: Procedure) -> Bool {
  every at, equipment in plan.cutoffs {
    @cutoffs.get(at) is some(obligation)
      and obligation is :finished(_)
      and obligation.is_to_do([:stop(equipment)])
  }
}

// What `busy_at` has to be after the retreat's turn in this second.
pub spec fn Retreat.busy_by(self, now: Moment) -> Moment {
  if any obligation in @cutoffs + @back_outs { obligation is :pending(_) } { now } else { @busy_at }
}

spec fn Obligation.is_to_do(self, actions: [Action]) -> Bool {
  match self {
    :not_owed => false
    :pending(work) => work.actions == actions
    :finished(work) => work.actions == actions and work.is_finished()
  }
}

// While a step has yet to back out, those that it comes after haven't started to. They have yet to
// back out too, so the same goes for the steps before them.
spec fn Retreat.is_in_order(self, plan: Procedure) -> Bool {
  every later, step in plan.steps {
    if @back_outs.get(later) is some(:pending(_)) {
      every earlier in step.after {
        @back_outs.get(earlier) is some(:pending(work)) and not work.has_acted()
      }
    }
  }
}

// What's true of a retreat between one second and the next.
pub spec fn Retreat.follows(self, plan: Procedure) -> Bool {
  @back_outs.size == plan.steps.size
    and @cutoffs.size == plan.cutoffs.size
    and plan.has_followers(@followers)
    and @is_in_order(plan)
    and (every at, obligation in @cutoffs { obligation.is_to_do([:stop(plan.cutoffs[at])]) })
    and every at, obligation in @back_outs {
      obligation is :not_owed or obligation.is_to_do(plan.steps[at].back_out)
    }
}

spec fn Obligation.is_current(self, moment: Moment) -> Bool {
  if self is :pending(work) { work.is_current(moment) } else { true }
}

pub spec fn Retreat.is_current(self, moment: Moment) -> Bool {
  (every obligation in @cutoffs { obligation.is_current(moment) })
    and every obligation in @back_outs { obligation.is_current(moment) }
}

pub fn Retreat.new(abandoned: Startup, plan: Procedure, now: Moment) -> Retreat {
  proved require abandoned.follows(plan)
  claim result.follows(plan) and result.since == now and result.busy_at == now
  claim every at in 0..plan.steps.size { result.includes(at) == abandoned.ever_began(at) }

  back_outs = List.filled_by(plan.steps.size, at => {
    step = plan.steps[at]
    if abandoned.has_begun(at) {
      Obligation.pending(Routine("{step.name} back-out", step.back_out))
    } else {
      Obligation.not_owed
    }
  })

  cutoffs = plan.cutoffs.map(name => Obligation.pending(Routine("{name} cutoff", [:stop(name)])))
  Retreat { since: now, busy_at: now, cutoffs, back_outs, followers: plan.followers() }
}

pub fn Retreat.advance(edit self, plan: Procedure, panel: Panel, edit controls: Controls) {
  proved require @follows(plan) and @is_current(panel.now - tick)
  claim @follows(plan) and @is_current(panel.now) and @since == old @since
  claim every at in 0..plan.steps.size { @includes(at) == (old self).includes(at) }
  claim @busy_at == (old self).busy_by(panel.now)

  if not @is_done() { @busy_at = panel.now }
  for edit cutoff in @cutoffs { cutoff.pursue(panel, edit controls) }

  for at in reverse 0..plan.steps.size {
    invariant @follows(plan)
    invariant every other, obligation in @back_outs {
      obligation.is_current(if other < at { panel.now - tick } else { panel.now })
    }

    invariant every other in 0..plan.steps.size { @includes(other) == (old self).includes(other) }

    :pending(work) = @back_outs[at] else continue
    if @followers[at].first_where(follower => @back_outs[follower] is :pending(_)) is some(later) {
      controls.log.explain(work.who, :not_backed_out(plan.steps[later].name), panel)
    } else {
      @back_outs[at].pursue(panel, edit controls)
    }
  }
}

pub fn Retreat.is_done(self) -> Bool {
  @cutoffs.all(obligation => obligation is not :pending(_))
    and @back_outs.all(obligation => obligation is not :pending(_))
}

fn Obligation.pursue(edit self, panel: Panel, edit controls: Controls) {
  proved require @is_current(panel.now - tick)

  if edit self is :pending(work) {
    if work.advance(panel, edit controls) is some(delay) {
      return controls.log.explain(work.who, delay, panel)
    }

    controls.log.note(panel.now, work.who, "done")
    self = :finished(proof_only(work))
  }
}

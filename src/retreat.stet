// The way down. A step that has begun backs out once the steps after it have, and separate branches
// back out in parallel.
import ./procedure { Procedure }
import ./readings { Panel }
import ./routine { Controls, Routine }
import ./startup { Startup }

// A routine is none when it has nothing left to do.
pub type Retreat {
  pub readonly since: Moment,
  cutoffs: List<Routine?>,
  back_outs: List<Routine?>,
  followers: List<List<Size>>,
}

pub fn Retreat.new(abandoned: Startup, plan: Procedure, now: Moment) -> Retreat {
  back_outs = List.filled_by(plan.steps.size, at => {
    step = plan.steps[at]
    if abandoned.has_begun(at) {
      some(Routine("{step.name} back-out", step.back_out))
    } else {
      none
    }
  })

  cutoffs = plan.cutoffs.map(equipment => some(Routine("{equipment} cutoff", [:stop(equipment)])))
  Retreat { since: now, cutoffs, back_outs, followers: plan.followers() }
}

pub fn Retreat.advance(edit self, plan: Procedure, panel: Panel, edit controls: Controls) {
  for edit cutoff in @cutoffs { pursue(edit cutoff, panel, edit controls) }

  for at in reverse 0..plan.steps.size {
    work = @back_outs[at] else continue
    if @followers[at].first_where(follower => @back_outs[follower] is not none) is some(later) {
      controls.log.explain(work.who, :not_backed_out(plan.steps[later].name), panel)
    } else {
      pursue(edit @back_outs[at], panel, edit controls)
    }
  }
}

pub fn Retreat.is_done(self) -> Bool {
  @cutoffs.all(work => work is none) and @back_outs.all(work => work is none)
}

fn pursue(edit pending: Routine?, panel: Panel, edit controls: Controls) {
  edit work = pending else return
  if work.advance(panel, edit controls) is some(delay) {
    controls.log.explain(work.who, delay, panel)
  } else {
    controls.log.note(panel.now, work.who, "done")
    pending = none
  }
}

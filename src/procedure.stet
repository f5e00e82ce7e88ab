// A written startup procedure.
import ./readings { Condition, Requirement }
import ./warming { Warming }

pub type Action =
  | start(duty: Text)
  | stop(duty: Text)
  | wait(Duration)
  | reach(Condition)
  | steady(Condition, Duration)
  | warm(Warming)

pub data Step {
  name: Text,
  // The positions of the steps that have to be done, and unexpired, when this one begins.
  after: List<Size> = [],
  begin_when: List<Condition> = [],
  // These have to be true to begin, and until the step is done.
  holds: List<Requirement> = [],
  // These have to be true once it's done, until it expires or the startup ends.
  keeps: List<Requirement> = [],
  actions: List<Action> = [],
  back_out: List<Action> = [],
  // A step that has this is a preparation.
  valid_for: Duration? = none,
  time_limit: Duration? = none,
}

// Equipment that its conditions don't want running has to be stopped.
pub data SafeState { name: Text, conditions: List<Condition> }

pub data Procedure {
  stale_after: Duration,
  startup_limit: Duration,
  retreat_limit: Duration,
  target: List<Condition>,
  // Equipment to stop as soon as a retreat begins, without waiting for its step's turn.
  cutoffs: List<Text>,
  safe_states: List<SafeState>,
  steps: List<Step>,
}
  where every at, step in steps {
    every earlier in step.after { earlier < at }
  }

// The step, which was done at the given time, hasn't expired.
pub spec fn Step.is_valid(self, finished: Moment, now: Moment) -> Bool {
  if @valid_for is some(lifetime) { now - finished < lifetime } else { true }
}

// Each step is listed under just those that it comes after.
pub spec fn Procedure.has_followers(self, followers: [List<Size>]) -> Bool {
  none_is_missing = every later, step in @steps {
    every earlier in step.after { followers.get(earlier) is some(listed) and listed.has(later) }
  }

  none_is_missing and every earlier, listed in followers {
    every later in listed { @steps.get(later) is some(step) and step.after.has(earlier) }
  }
}

// Returns, for each step, the positions of the steps that come directly after it.
pub fn Procedure.followers(self) -> List<List<Size>> {
  claim @has_followers(result)

  var followers = @steps.map(_ => List<Size>())
  for at, step in @steps {
    for earlier in step.after { followers[earlier].push(at) }
  }

  followers
}

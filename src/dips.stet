// Times the dips: the spells in which a `hold` or `keep` that has a grace is in doubt.
import ./delays { Delay }
import ./journal { Journal }
import ./procedure { Procedure }
import ./readings { Condition, Panel, Requirement }
import ./startup { Startup }
import ./switchboard { Switchboard }
import ./units { duration_text }

// Which `hold` or `keep` condition of which step.
pub data Place { step: Size, is_keep: Bool, position: Size }

// The dips that were going on as the last second began.
pub type Dips { pub readonly began: Map<Place, Moment> = Map() }

pub fn Dips.new() -> Dips { Dips {} }

// The requirement that's in that place, if it applies now and isn't confirmed.
pub spec fn Place.lack(
  self,
  climb: Startup,
  plan: Procedure,
  panel: Panel,
  board: Switchboard,
) -> Requirement? {
  step = try plan.steps.get(@step)
  applies = match try climb.stages.get(@step) {
    :waiting => false
    :working(_, _) => not @is_keep
    :done(finished) => @is_keep and step.is_valid(finished, panel.now)
  }

  requirement = try if @is_keep { step.keeps.get(@position) } else { step.holds.get(@position) }
  if applies and not board.confirms(requirement.condition, panel) {
    some(requirement)
  } else {
    none
  }
}

// The requirement in that place is lacking, and has no grace, or has been lacking for all of it.
pub spec fn Dips.has_lost(
  self,
  place: Place,
  climb: Startup,
  plan: Procedure,
  panel: Panel,
  board: Switchboard,
) -> Bool {
  requirement = place.lack(climb, plan, panel, board) else return false
  grace = requirement.grace else return true
  panel.now - (@began.get(place) else panel.now) >= grace
}

// There's a dip just where a requirement with a grace is lacking. It keeps the time that it had a
// second ago, or else it begins now, so each dip is timed by itself and from its own first second.
pub spec fn Dips.carries_on(
  self,
  before: Dips,
  climb: Startup,
  plan: Procedure,
  panel: Panel,
  board: Switchboard,
) -> Bool {
  every place: Place {
    @began.get(place) == before.start_of(place, climb, plan, panel, board)
  }
}

spec fn Dips.start_of(
  self,
  place: Place,
  climb: Startup,
  plan: Procedure,
  panel: Panel,
  board: Switchboard,
) -> Moment? {
  requirement = try place.lack(climb, plan, panel, board)
  if requirement.grace is none { none } else { some(@began.get(place) else panel.now) }
}

// Returns the place of one of the requirements that the step has at this point.
pub fn Place.of(climb: Startup, step: Size, position: Size) -> Place {
  Place { step, is_keep: climb.stages[step] is :done(_), position }
}

// If the requirement is in doubt now, it causes no retreat yet.
pub fn Dips.excuses(self, place: Place, requirement: Requirement, now: Moment) -> Bool {
  grace = requirement.grace else return false
  since = @began.get(place) else now
  now - since < grace
}

// One of the step's holds is in a dip.
pub spec fn Dips.has_hold_of(self, at: Size, plan: Procedure) -> Bool {
  step = plan.steps.get(at) else return false
  any place, _ in @began {
    place.step == at and not place.is_keep and place.position < step.holds.size
  }
}

// Returns the wait for the first of the step's holds that's in a dip. One that was ordered away in
// this second isn't in one yet.
pub fn Dips.wait_for_hold(
  self,
  at: Size,
  plan: Procedure,
  panel: Panel,
  board: Switchboard,
) -> Delay? {
  claim (result is not none) == @has_hold_of(at, plan)

  for position, hold in plan.steps[at].holds {
    if not @began.has(Place { step: at, is_keep: false, position }) { continue }
    return board.doubt(hold.condition, panel) else panic("no order is confirmed in its own second")
  }

  none
}

// Returns the dips that are going on as this second begins, and logs those that begin or end. One
// whose condition no longer applies is left behind.
pub fn Dips.next(
  self,
  climb: Startup,
  plan: Procedure,
  panel: Panel,
  board: Switchboard,
  edit log: Journal,
) -> Dips {
  claim result.carries_on(self, climb, plan, panel, board)

  var began = Map<Place, Moment>()
  for at, step in plan.steps {
    invariant every place: Place {
      began.get(place)
        == if place.step < at { @start_of(place, climb, plan, panel, board) } else { none }
    }

    for position, requirement in climb.requirements(at, plan, panel.now) {
      invariant every place: Place {
        is_seen = place.step < at or (place.step == at and place.position < position)
        began.get(place) == if is_seen { @start_of(place, climb, plan, panel, board) } else { none }
      }

      if requirement.grace is none { continue }
      place = Place.of(climb, at, position)
      since = @began.get(place)
      is_in_doubt = board.doubt(requirement.condition, panel) is not none
      if is_in_doubt { began[place] = since else panel.now }
      if is_in_doubt != (since is not none) {
        change = change_text(board.as_logged(requirement.condition, panel), since, panel)
        log.note(panel.now, "DIP", "step {step.name} {change}")
      }
    }
  }

  Dips { began }
}

// Says that the dip which began then has ended, or else that one begins.
fn change_text(condition: Condition, since: Moment?, panel: Panel) -> Text {
  if since is some(start) {
    "has {condition.text()} again, after {duration_text(panel.now - start)}"
  } else {
    "lacks {condition.text()}, as {panel.describe_doubt(condition)}"
  }
}

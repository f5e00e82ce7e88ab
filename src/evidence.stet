// What has to have been seen for an action to count as carried out. Only claims use this.
import ./procedure { Action }
import ./readings { Panel }
import ./switchboard { Switchboard }
import ./units { tick }
import ./warming { Schedule, Warming }

// What a routine saw in one second. An action's looks run from the second that it was set going.
pub spec data Look { panel: Panel, board: Switchboard }

pub spec fn is_every_second(looks: [Look]) -> Bool {
  every at in 1..looks.size { looks[at].panel.now - looks[at - 1].panel.now == tick }
}

// The schedule that a fresh reading calls for.
pub spec fn Look.schedule(self, choice: Warming) -> Schedule? {
  reading = try @panel.latest.get(choice.sensor)
  :level(temperature) = reading.value else return none
  if @panel.is_fresh(choice.sensor) { some(choice.choose(temperature)) } else { none }
}

pub spec fn is_carried_out(action: Action, looks: [Look]) -> Bool {
  first = looks.first() else return false
  latest = looks.last() else return false
  elapsed = latest.panel.now - first.panel.now
  is_every_second(looks) and match action {
    :start(duty) =>
      latest.board.confirms_machine(latest.board.roster.in_service(duty), :running, latest.panel)
    :stop(duty) => latest.board.confirms_duty_stopped(duty, latest.panel)
    :reach(condition) => latest.board.confirms(condition, latest.panel)
    :wait(length) => elapsed >= length
    :warm(choice) => first.schedule(choice) is some(schedule) and elapsed >= schedule.length
    :steady(condition, length) => elapsed >= length and every look in looks {
      if latest.panel.now - look.panel.now <= length { look.board.confirms(condition, look.panel) }
    }
  }
}

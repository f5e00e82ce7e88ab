// The reasons that a step can be kept waiting. They hold no live values, so a reason stays equal to
// itself for as long as it lasts.
import ./readings { Condition }
import ./units { duration_text }
import ./warming { Schedule }

pub type Delay =
  | unfinished(step: Text)
  | expired(step: Text)
  | not_backed_out(step: Text)
  | stale(subject: Text)
  | unmet(Condition)
  | disobeying(equipment: Text)
  | support_not_running(equipment: Text, support: Text)
  | still_relied_on(equipment: Text, dependent: Text)
  | timer(Duration)
  | warming(Schedule)
  | steadying(Condition, Duration)

pub fn Delay.text(self) -> Text {
  match self {
    :unfinished(step) => "waiting for step {step}"
    :expired(step) => "waiting for step {step}, which expired, to be repeated"
    :not_backed_out(step) => "waiting for step {step} to back out"
    :stale(subject) => "waiting for a fresh reading of {subject}"
    :unmet(condition) => "waiting for {condition.text()}"
    :disobeying(equipment) => "waiting for {equipment} to follow its last order"
    :support_not_running(equipment, support) => "keeping {equipment} off until {support} is running"
    :still_relied_on(equipment, dependent) => "keeping {equipment} on until {dependent} has stopped"
    :timer(length) => "waiting out {duration_text(length)}"
    :warming(schedule) =>
      "warming for {duration_text(schedule.length)} on the {schedule.name} schedule"
    :steadying(condition, length) =>
      "watching {condition.text()} for a steady {duration_text(length)}"
  }
}

// Which machines share a duty, and which is in service. A duty has the name of its first machine.
import ./readings { Allowed }

pub data Changeover { duty: Text, failed: Text, standby: Text, at: Moment }

pub type Roster {
  // The duty of each machine that's a standby.
  pub readonly standby_for: Map<Text, Text>,
  // The standbys of each duty. Both are in the plant's order.
  pub readonly standbys: Map<Text, List<Text>>,
  // The standby that's in service, for each duty that has changed over.
  pub readonly serving: Map<Text, Text> = Map(),
  // In order, by the machine that failed.
  pub readonly changeovers: Map<Text, Changeover> = Map(),
}
  claim every standby, duty in @standby_for {
    not @standby_for.has(duty) and @standbys_of(duty).has(standby)
  }
  claim every duty, listed in @standbys {
    every standby in listed { @standby_for.get(standby) == duty }
  }
  claim every duty, standby in @serving { @standby_for.get(standby) == duty }
  // A machine is never in service again once a standby has taken over from it.
  claim every failed, _ in @changeovers { not @is_in_service(failed) }

pub fn Roster.new(equipment: [Text], standby_for: Map<Text, Text>) -> Roster {
  require standby_for.all((_, duty) => not standby_for.has(duty))
  claim result.standby_for == standby_for and result.changeovers.is_empty()
  claim every duty: Text { result.in_service(duty) == duty }

  duties = Set.of(standby_for.values())
  var standbys = Map.of(equipment.filter(name => duties.has(name)), duty => (duty, List<Text>()))
  for standby, duty in standby_for {
    invariant every machine, its_duty in standby_for {
      _rest.has(machine) or (standbys.get(its_duty) is some(listed) and listed.has(machine))
    }

    standbys.get_or_insert(duty, []).push(standby)
  }

  Roster { standby_for, standbys }
}

pub fn Roster.standbys_of(self, duty: Str) -> [Text] {
  if @standbys.get(duty) is some(listed) { listed } else { [] }
}

pub fn Roster.in_service(self, duty: Str) -> Str {
  if @serving.get(duty) is some(standby) { standby } else { duty }
}

pub spec fn Roster.duty_of(self, machine: Str) -> Str {
  if @standby_for.get(machine) is some(duty) { duty } else { machine }
}

pub spec fn Roster.is_in_service(self, machine: Str) -> Bool {
  if @standby_for.get(machine) is some(duty) {
    @in_service(duty) == machine
  } else {
    @in_service(machine) == machine
  }
}

pub fn Roster.hand_over(edit self, changeover: Changeover) {
  proved require @standby_for.get(changeover.standby) == changeover.duty
  proved require changeover.failed == @in_service(changeover.duty)
  proved require changeover.standby != changeover.failed
    and not @changeovers.has(changeover.standby)

  @serving[changeover.duty] = changeover.standby
  @changeovers[changeover.failed] = changeover
}

// A condition on the subject depends on the readings of the named sensor or machine.
pub spec fn Roster.goes_by(self, subject: Str, allowed: Allowed, name: Str) -> Bool {
  match allowed {
    :motion(:stopped) => name == subject or @standby_for.get(name) == subject
    :motion(_) => name == @in_service(subject)
    else => name == subject
  }
}

// Of the sensor or the machines that a condition goes by, returns the first in the plant's order
// that's at fault. It's asked for each waiting step in each second, so it builds no list.
pub fn Roster.first_at_fault(
  self,
  subject: Str,
  allowed: Allowed,
  is_at_fault: fn(Str) -> Bool,
) -> Str? {
  if allowed is :motion(:stopped) {
    if is_at_fault(subject) { return subject }
    return try @standbys_of(subject).first_where(standby => is_at_fault(standby))
  }

  only = if allowed is :motion(_) { @in_service(subject) } else { subject }
  if is_at_fault(only) { only } else { none }
}

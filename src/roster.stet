// Which machines share a duty. A duty has the name of its first machine.
import ./readings { Condition }

pub type Roster {
  // The duty of each machine that's a standby.
  pub readonly standby_for: Map<Text, Text>,
  // The standbys of each duty. Both are in the plant's order.
  pub readonly standbys: Map<Text, List<Text>>,
}
  claim every standby, duty in @standby_for {
    not @standby_for.has(duty) and @standbys_of(duty).has(standby)
  }
  claim every duty, listed in @standbys {
    every standby in listed { @standby_for.get(standby) == duty }
  }

pub fn Roster.new(equipment: [Text], standby_for: Map<Text, Text>) -> Roster {
  require standby_for.all((_, duty) => not standby_for.has(duty))
  claim result.standby_for == standby_for

  duties = Set.of(standby_for.values())
  var standbys = Map.of(equipment.filter(name => duties.has(name)), duty => (duty, List<Text>()))
  for standby, duty in standby_for { standbys.get_or_insert(duty, []).push(standby) }
  Roster { standby_for, standbys }
}

pub fn Roster.standbys_of(self, duty: Str) -> [Text] {
  if @standbys.get(duty) is some(listed) { listed } else { [] }
}

// The condition depends on the readings of this sensor or machine.
pub spec fn Roster.goes_by(self, condition: Condition, name: Str) -> Bool {
  match condition.allowed {
    :motion(:stopped) => name == condition.subject or @standby_for.get(name) == condition.subject
    else => name == condition.subject
  }
}

// Returns the sensor or the machines that the condition goes by, in the plant's order.
pub fn Roster.subjects(self, condition: Condition) -> List<Text> {
  claim every name: Text { result.has(name) == @goes_by(condition, name) }

  var subjects: List<Text> = [condition.subject]
  if condition.allowed is :motion(:stopped) { subjects.extend(@standbys_of(condition.subject)) }
  subjects
}

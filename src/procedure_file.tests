import ./syntax { Kind }

const known: Names = Map.of_pairs([
  ("oil", Kind.sensor),
  ("pump", Kind.equipment),
  ("fan", Kind.equipment),
  ("spare", Kind.standby),
])

const sample = """
  readings stale after 5s
  startup limit 1h
  retreat limit 10m
  target oil >= 2
  on retreat stop fan
  safe state oiled when pump running
  step prime
    begin when fan stopped
    hold oil <= 9 and oil >= 0
    start pump
    steady oil in 2..3 for 30s
    keep oil >= 1
    valid for 5m
    within 2m
    back out stop pump
    back out reach oil <= 0
  step soak
    after prime
    warm by oil hot 1m from 3 else cold 9m
    back out nothing
  """

// Returns what's wrong with the sample after one edit.
fn mistake_after(before: Str, replacement: Str) -> Text {
  _ = parse(sample.replace(before, replacement), known) catch mistake { return mistake.message }
  "no mistake"
}

test "each statement goes to its step" {
  [prime, soak] = parse(sample, known).steps else panic("the sample has two steps")
  expect prime.begin_when.size == 1 and prime.holds.size == 2 and prime.keeps.size == 1
  expect prime.valid_for == 5m and prime.time_limit == 2m
  expect prime.actions is [:start("pump"), :steady(_, _)]
  expect prime.back_out is [:stop("pump"), :reach(_)]
  expect soak.after == [0] and soak.back_out.is_empty()
  expect soak.actions is [:warm(choice)]
    and choice.choose(3).length == 1m
    and choice.choose(2).length == 9m
}

test "a safe state has the conditions that are written" {
  state = parse(sample, known).safe_states[0]
  expect state.conditions.map(each => each.text()) == ["pump running"]
}

test "a procedure has to say how it ends" {
  setting = each("readings stale after", "startup limit", "retreat limit", "target", "safe state")
  expect mistake_after(setting, "#") == "the procedure needs a '{setting}' line"
}

test "a step has to have one way to back out" {
  expect mistake_after("back out nothing", "")
    == "step 'soak' needs a way to back out, or 'back out nothing'"
  expect mistake_after("within 2m", "back out nothing").contains("has both")
  expect mistake_after("back out nothing", "back out start fan")
    == "step 'soak' backs out by starting fan, which a retreat stops"
}

test "steps can't form a cycle, share a name or repeat a setting" {
  expect mistake_after("after prime", "after soak") == "a step can't come after itself"
  expect mistake_after("within 2m", "after soak") == "no step above is named 'soak'"
  expect mistake_after("step soak", "step prime") == "there's already a step named 'prime'"
  expect mistake_after("within 2m", "valid for 2m") == "this has already been given"
}

test "safe states can't share a name" {
  expect mistake_after("step prime", "safe state oiled when oil >= 2\nstep prime")
    == "there's already a safe state named 'oiled'"
}

test "no statement can name a standby" {
  statement = each(
    "target spare running",
    "safe state idle when oil >= 1 and spare stopped",
    "on retreat stop spare",
    "begin when spare stopped",
    "hold spare running",
    "keep spare running",
    "start spare",
    "stop spare",
    "reach spare running",
    "steady spare stopped for 1s",
    "back out stop spare",
  )
  expect mistake_after("within 2m", statement) == "'spare' is a standby, so name its duty instead"
  expect mistake_after("by oil", "by spare") == "no sensor named 'spare' has been declared"
}

test "each condition on a line gets its grace, and no other line's does" {
  text = sample
    .replace("oil >= 0", "oil >= 0 grace 1m30s\nhold fan stopped")
    .replace("keep oil >= 1", "keep oil >= 1\nkeep pump running grace 1s")
  prime = parse(text, known).steps[0]
  expect prime.holds.map(each => each.grace) == [some(90s), some(90s), none]
  expect prime.keeps.map(each => each.grace) == [none, some(1s)]
}

test "a grace is a length of time, and ends its line" {
  start = each("hold oil >= 1 grace", "keep oil >= 1 grace")
  wanted = "expected a length of time such as 90s or 1h30m"
  expect mistake_after("within 2m", "{start} 0s") == "{wanted}, but found '0s'"
  expect mistake_after("within 2m", start) == "{wanted}, but the line ends"
  expect mistake_after("within 2m", "{start} 5s and pump running")
    == "expected the end of the line, but found 'and'"
  expect mistake_after("within 2m", "{start} 5s grace 5s")
    == "expected the end of the line, but found 'grace'"
}

test "a grace on any other statement is refused, by its line" {
  for at, line in sample.lines() {
    if line.words().first() is some("hold" | "keep") { continue }
    expect parse(sample.replace(line, "{line} grace 5s"), known) fails Mistake {
      line_number: at + 1,
      message: "expected the end of the line, but found 'grace'",
    }
  }
}

test "a sensor may still be named grace" {
  var names = copy known
  names["grace"] = Kind.sensor
  text = sample.replace("keep oil >= 1", "keep grace >= 1 and grace <= 2 grace 5s")
  expect parse(text, names).steps[0].keeps.map(each => (each.condition.text(), each.grace))
    == [("grace >= 1", some(5s)), ("grace <= 2", some(5s))]
}

test "warming has one schedule for every temperature" {
  expect mistake_after(" else cold 9m", "") == "expected 'else', but the line ends"
  expect mistake_after("else cold", "else mild 2m from 3 else cold")
    == "schedules have to go from the hottest to the coldest"
}

test "a damaged procedure is read or refused, without a panic" (position: u16, byte: u8) {
  var damaged = copy sample.bytes
  damaged[Int(position) % damaged.size] = byte
  _ = parse(damaged.utf8_lossy(), known) catch mistake { expect not mistake.message.is_empty() }
}

import ./syntax { Kind, Mistake }

const known: Names =
  Map.of_pairs([("oil", Kind.sensor), ("pump", Kind.equipment), ("spare", Kind.standby)])

test "an instruction is logged as it's written" {
  text = each(
    "abort",
    "trip pump",
    "set oil 1.5",
    "set oil -1 for 5m",
    "silence oil",
    "silence pump for 2s",
    "jam pump",
    "jam pump for 1h",
    "trip spare",
    "silence spare",
    "jam spare for 3s",
  )
  cues = parse("at 1m30s {text}", known)
  expect cues.size == 1 and cues[0].at == 90s and cues[0].instruction.text() == text
}

test "a fault has to suit what it's done to" {
  text = each("at 1s trip oil", "at 1s jam oil", "at 1s set pump 1", "at 1s silence gas", "abort")
  expect parse(text, known) fails Mistake { line_number: 1, .. }
}

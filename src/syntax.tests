// Reads a condition from each line, and writes them back or says what's wrong.
fn reread(text: Str) -> Text {
  names: Names = Map.of_pairs([("oil", Kind.sensor), ("pump", Kind.equipment)])
  var conditions = List<Text>()
  each_statement(text, line => conditions.push(line.condition(names).text())) catch mistake {
    return "{mistake.line_number else 0}: {mistake.message}"
  }

  conditions.join("\n")
}

test "a condition is written as it's read" {
  text = each("oil >= 1.5", "oil <= -4", "oil in -2.5..3", "pump running", "pump stopped")
  expect reread(text) == text
}

test "a range with a dot too many isn't read as a narrower one" {
  expect reread("oil in 0...5") == "1: expected a rising range such as 2..3.5, but found '0...5'"
}

test "a range means the two numbers that it was written from, or is refused" {
  low = each("-2", "-2.", "-.5", "0", "0.", "0.1")
  high = each(".5", "0.5", "5", "5.", "25.5")
  range = parse_range("{low}..{high}")
  if low.ends_with(".") or high.starts_with(".") {
    expect range is none
  } else {
    expect range is some(:between(from, to)) and Level.read(low) == from and Level.read(high) == to
  }
}

test "comments, blank lines, indents and a byte-order mark are skipped" {
  expect reread("\u{feff}# oil\r\n\r\n\t oil  >= 1 # bar\r\n") == "oil >= 1"
}

table Entry | text: Str {
  statement | "oil >= 1"
  commented | "oil >= 1 # bar"
  comment   | "# oil"
  spaces    | " \t"
  empty     | ""
}

table Break | text: Str {
  lf        | "\n"
  cr_lf     | "\r\n"
  cr        | "\r"
}

test "however lines are broken, each statement is read or the file is refused" (
  entries: List<(Entry, Break)>,
) {
  var text = "", statements = List<Text>(), line_number = 1
  for (entry, ending) in entries {
    is_hidden = text.ends_with("\r") and entry is not :spaces | :empty
    text += "{entry.text}{ending.text}"
    if is_hidden {
      expect reread(text).starts_with("{line_number}: a carriage return")
      return
    }

    if entry is :statement | :commented { statements.push("oil >= 1") }
    if ending is not :cr { line_number += 1 }
    expect reread(text) == statements.join("\n")
  }
}

test "a mistake says where it is, and what was expected" {
  expect reread("\ngas >= 1") == "2: no sensor or equipment named 'gas' has been declared"
  expect reread("oil running") == "1: expected '>=', '<=' or 'in', but found 'running'"
  expect reread("pump") == "1: expected 'running' or 'stopped', but the line ends"
  expect reread("oil in 3..2") == "1: expected a rising range such as 2..3.5, but found '3..2'"
  expect reread("oil >= 1 bar") == "1: expected the end of the line, but found 'bar'"
  expect reread("oil >= 1.0005").contains("at most 3 decimal places")
  expect reread("oil\u{1b}[2J") == "1: control characters aren't allowed"
}

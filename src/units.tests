expect level_text(2.5) == "2.5" and level_text(-300) == "-300" and level_text(0) == "0"
expect clock_text(moment_at(0s)) == "00:00:00"
expect clock_text(moment_at(100h + 2m + 3s)) == "100:02:03"
expect duration_text(1h + 5s) == "1h5s" and duration_text(0s) == "0s"
expect parse_duration("90s") == 90s and parse_duration("1h30m") == 90m

test "a duration reads back as it was written" (seconds: u32) {
  duration = Duration.from_seconds(seconds)
  expect parse_duration(duration_text(duration)) == duration
}

test "what isn't a whole number of seconds is refused" {
  text = each("", "5", "m", "-5s", "1.5s", "5ms", "5s1m", "1m5", "9999999999999999h")
  expect parse_duration(text) is none
}

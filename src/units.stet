// Measured values and simulated time, as the files and the log write them.

// A measured value, in whatever unit its sensor has.
pub type Level = Decimal(3)

// Simulated time moves on by this much at once.
pub const tick = 1s

pub fn level_text(level: Level) -> Text { level.text().without_trailing_zeros() }

// Every rehearsal begins at the epoch.
pub fn moment_at(elapsed: Duration) -> Moment { Moment.epoch() + elapsed }

pub fn clock_text(moment: Moment) -> Text {
  seconds = (moment - Moment.epoch()).seconds()
  "{(seconds / 3600).zero_pad(2)}:{(seconds / 60 % 60).zero_pad(2)}:{(seconds % 60).zero_pad(2)}"
}

table TimeUnit | seconds: Int {
  h            | 3600
  m            | 60
  s            | 1
}

pub fn duration_text(duration: Duration) -> Text {
  var text = "", left = duration.seconds()
  for unit in TimeUnit.all {
    if left >= unit.seconds { text.add("{left / unit.seconds}{unit.name}") }
    left %= unit.seconds
  }

  if text.is_empty() { "0s" } else { text }
}

// Reads a whole number of seconds, written as in 90s or 1h30m.
pub fn parse_duration(text: Str) -> Duration? {
  if text.is_empty() { return none }
  var rest = text, seconds = 0
  for unit in TimeUnit.all {
    (digits, some(after)) = rest.cut_text(unit.name) else continue
    count = try Int.of(try digits.to_u64())
    seconds = try seconds.checked_add(try count.checked_mul(unit.seconds))
    rest = after
  }

  if not rest.is_empty() { return none }
  Duration.checked_from_micros(try seconds.checked_mul(1_000_000))
}

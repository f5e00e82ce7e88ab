// Plays a rehearsal and prints its log: at once, or against the real clock while an instructor
// types faults into it.
import io
import sockets { SignalQueue }
import tasks
import ./endings { Outcome }
import ./rehearsal { Rehearsal }
import ./scenario
import ./syntax { Names }

// Simulated seconds in each real one.
pub type Speed = Int where it >= 1

// The reader is none once standard input has ended.
type Keyboard { reader: io.Reader? }

pub fn play_to_end(edit run: Rehearsal) -> Outcome {
  loop {
    if run.outcome() is some(outcome) { return outcome }
    print_tick(edit run)
  }
}

// Returns when the rehearsal has ended, or when a signal has aborted it. The caller then plays out
// the retreat, where a second signal can still end the program.
pub fn play_live(edit run: Rehearsal, speed: Speed, names: Names) {
  var keyboard = Keyboard { reader: io.stdin() }
  began = Clock.monotonic()
  sockets.receive_signals([:int, :term], signals => {
    loop {
      print_tick(edit run)
      if run.outcome() is not none { return }
      due = began + (run.station.now - Moment.epoch()) / speed
      if attend_until(due, edit run, edit keyboard, signals, names) is :interrupted {
        return run.instruct(:abort)
      }
    }
  })
}

fn print_tick(edit run: Rehearsal) {
  news = run.play_tick()
  if not news.is_empty() { io.write_stdout(news) }
}

type Pause = over | interrupted

// Waits for the clock, the keyboard and signals at once.
fn attend_until(
  due: MonotonicTime,
  edit run: Rehearsal,
  edit keyboard: Keyboard,
  signals: SignalQueue,
  names: Names,
) -> Pause {
  loop {
    (typed, signal, _) = tasks.race(
      () => keyboard.next_line(),
      () => signals.next(),
      () => tasks.sleep(max(due - Clock.monotonic(), 0s)),
    )
    if typed is some(line) { obey(edit run, line, names) }
    if signal is not none { return :interrupted }
    if Clock.monotonic() >= due { return :over }
  }
}

// Returns none if the wait is canceled, or the input ends.
fn Keyboard.next_line(edit self) -> Text? {
  edit reader = @reader else {
    _ = tasks.sleep(forever)
    return none
  }

  line = reader.read_line() catch e {
    if e.reason is :canceled { return none }
    io.print_error("rehearse: no more instructions can be read: {e.unquoted()}")
    none
  }

  if line is none { @reader = none }
  line.map(bytes => bytes.utf8_lossy())
}

// A typing mistake shouldn't cost the instructor the whole rehearsal.
fn obey(edit run: Rehearsal, line: Str, names: Names) {
  typed = scenario.parse_typed(line, names) catch mistake {
    return io.print_error("rehearse: ignored: {mistake.message}")
  }

  if typed is some(instruction) { run.instruct(instruction) }
}

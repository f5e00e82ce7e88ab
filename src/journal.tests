// When a delay is logged, and how its seconds are added up.
import server/scenarios { CommandResult, run_command }
import ./harness { run_main, with_main }
import ./plausible
import ./readings { Condition }
import ./samples { burner, output_settings, startup_file, station_file }
import ./syntax { Mistake }

test "a delay is logged when it begins, and all of its seconds are added up" {
  cold: Delay = :unmet(Condition { subject: "gas", allowed: :at_least(80) })
  var log = Journal(), panel = Panel(1m)
  panel.record("gas", :level(20))
  for delay in [cold, cold, :stale("gas"), cold] {
    log.explain("ignite", delay, panel)
    panel.advance_to(panel.now + tick)
  }

  expect log.take_news().lines() == [
    "00:00:00 ignite: waiting for gas >= 80 (gas is 20)",
    "00:00:02 ignite: waiting for a fresh reading of gas",
    "00:00:03 ignite: waiting for gas >= 80 (gas is 20)",
  ]
  expect log.take_news() == ""
  expect log.summary().lines() == [
    "Where the time went:",
    "  ignite",
    "          3s  waiting for gas >= 80",
    "          1s  waiting for a fresh reading of gas",
  ]
}

test "a second ten-minute wait is logged as it begins" with scenarios {
  waits = "wait 10m\nreach rotor_temp >= 350\nwait 10m"
  steps = startup_file.replace("start steam_turbine", "start steam_turbine\n{waits}")
  with_main(station_file, steps, () => {
    log = run_command("plant procedure").stdout
    expect log.contains("01:42:05 roll_steam: waiting out 10m\n")
    expect log.contains(" 20m  waiting out 10m\n")
  })
}

test "a repeated wait or steady period is logged each time, in a back-out too" with scenarios {
  steps = """
    {output_settings}
    step soak
      wait 3s
      reach flame >= 50
      wait 3s
      steady flame >= 50 for 4s
      steady flame >= 50 for 4s
      wait 1m
      back out wait 2s
      back out wait 2s
    """
  log = """
    00:00:00 soak: begins
    00:00:00 soak: waiting out 3s
    00:00:03 soak: waiting out 3s
    00:00:06 soak: watching flame >= 50 for a steady 4s
    00:00:10 soak: watching flame >= 50 for a steady 4s
    00:00:14 soak: waiting out 1m
    00:00:20 INSTRUCTOR: abort
    00:00:20 RETREAT: the startup was aborted
    00:00:20 soak back-out: waiting out 2s
    00:00:22 soak back-out: waiting out 2s
    00:00:24 soak back-out: done

    Where the time went:
      soak
              6s  waiting out 3s
              8s  watching flame >= 50 for a steady 4s
              6s  waiting out 1m
      soak back-out
              4s  waiting out 2s

    Left on: nothing
    Retreated to the safe state off at 00:00:24.
    """

  expect run_main(burner, steps, "# Give up.\r\nat 20s abort\r\n")
    == CommandResult { exit_code: 1, stdout: "{log}\n" }
}

// Draws a rehearsal, and plays it with each line of its procedure written twice in turn.
fn check_accounts(seed: u64) {
  script = plausible.script(seed)
  lines = script.procedure_text().lines().map(line => "{line}\n")
  for doubled in 0..lines.size {
    text = lines[..doubled + 1].join("") + lines[doubled..].join("")
    var charged = Map<Text, Int>()
    script.play_with(text, (_, _, run) => {
      for who, account in run.controls.log.accounts {
        seconds = account.totals.values().sum(total => total.seconds())
        expect seconds - charged.get_or_insert(who, 0) <= 1
        charged[who] = seconds
      }
    }) catch Mistake(mistake) {
      expect mistake.line_number == doubled + 2 and mistake.message.contains("already")
    }
  }
}

test "no account is charged twice for one second, even if a line is repeated" {
  check_accounts(u64(each(0..100)))
}

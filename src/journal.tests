import ./plausible
import ./readings { Condition }
import ./syntax { Mistake }

test "a delay is logged when it begins, and all of its seconds are added up" {
  cold: Delay = :unmet(Condition { subject: "gas", allowed: :at_least(80) })
  var log = Journal(), panel = Panel(1m)
  panel.record("gas", :level(20))
  for delay in [cold, cold, :stale("gas"), cold] {
    log.explain("ignite", delay, panel)
    panel.advance_to(panel.now + tick)
  }

  expect log.take_news().lines() == [
    "00:00:00 ignite: waiting for gas >= 80 (gas is 20)",
    "00:00:02 ignite: waiting for a fresh reading of gas",
    "00:00:03 ignite: waiting for gas >= 80 (gas is 20)",
  ]
  expect log.take_news() == ""
  expect log.summary().lines() == [
    "Where the time went:",
    "  ignite",
    "          3s  waiting for gas >= 80",
    "          1s  waiting for a fresh reading of gas",
  ]
}

// Draws a rehearsal, and plays it with each line of its procedure written twice in turn.
fn check_accounts(seed: u64) {
  script = plausible.script(seed)
  lines = script.procedure_text().lines().map(line => "{line}\n")
  for doubled in 0..lines.size {
    text = lines[..doubled + 1].join("") + lines[doubled..].join("")
    var charged = Map<Text, Int>()
    script.play_with(text, (_, _, run) => {
      for who, account in run.controls.log.accounts {
        seconds = account.totals.values().sum(total => total.seconds())
        expect seconds - charged.get_or_insert(who, 0) <= 1
        charged[who] = seconds
      }
    }) catch Mistake(mistake) {
      expect mistake.line_number == doubled + 2 and mistake.message.contains("already")
    }
  }
}

test "no account is charged twice for one second, even if a line is repeated" {
  check_accounts(u64(each(0..100)))
}

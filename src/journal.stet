// The log of a rehearsal, and the account of where each step's time went.
import ./delays { Delay }
import ./readings { Panel }
import ./units { clock_text, duration_text, tick }

pub type Journal { unread: Text = "", accounts: Map<Text, Account> = Map() }

type Account { last_logged: Delay? = none, totals: Map<Delay, Duration> = Map() }

pub fn Journal.new() -> Journal { Journal {} }

pub fn Journal.note(edit self, now: Moment, who: Str, what: Str) {
  @unread.add("{clock_text(now)} {who}: {what}\n")
  @forget_delay(who)
}

// Its next delay will be logged, even if that's the same as its last.
pub fn Journal.forget_delay(edit self, who: Str) {
  if edit @accounts.get(who) is some(account) { account.last_logged = none }
}

// Charges the coming tick to the delay, and logs the delay if it's news.
pub fn Journal.explain(edit self, who: Str, delay: Delay, panel: Panel) {
  edit account = @accounts.get_or_insert(who, Account {})
  account.totals.get_or_insert(delay, 0s) += tick
  if account.last_logged == delay { return }

  detail = if delay is :unmet(condition) { " ({panel.describe(condition.subject)})" } else { "" }
  @note(panel.now, who, "{delay.text()}{detail}")
  @accounts.get_or_insert(who, Account {}).last_logged = delay
}

// Returns the lines that were logged since the last call.
pub fn Journal.take_news(edit self) -> Text { replace(edit @unread, "") }

pub fn Journal.summary(self) -> Text {
  var text = "Where the time went:\n"
  for who, account in @accounts {
    text.add("  {who}\n")
    for delay, total in account.totals {
      text.add("  {duration_text(total).pad_start(10)}  {delay.text()}\n")
    }
  }

  text
}

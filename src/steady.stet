// A period for which a reading has to stay in range without a break.
import ./readings { Condition, Panel }
import ./switchboard { Switchboard }

pub type SteadyPeriod {
  // The times at which the reading was seen to be out of range, stale or at odds with an order.
  pub readonly breaks: ProofOnly<List<Moment>> = proof_only([]),
  // When the present unbroken stretch began.
  pub readonly since: Moment? = none,
  pub readonly observed_at: Moment,
}
  claim every moment in @breaks { moment <= @observed_at }
  claim if @since is some(start) {
    every moment in @breaks { moment <= start }
  }

pub type Steadiness = not_begun | counting | started_over | complete

pub fn SteadyPeriod.new(now: Moment) -> SteadyPeriod { SteadyPeriod { observed_at: now } }

pub fn SteadyPeriod.observe(
  edit self,
  condition: Condition,
  length: Duration,
  panel: Panel,
  board: Switchboard,
) -> Steadiness {
  require panel.now >= @observed_at
  claim @breaks
    == if board.confirms(condition, panel) { old @breaks } else { old @breaks + [panel.now] }
  claim @since
    == if board.confirms(condition, panel) { some((old @since) else panel.now) } else { none }

  // No period is accepted with a break inside it.
  claim if result is :complete {
    board.confirms(condition, panel) and every moment in @breaks { panel.now - moment >= length }
  }

  // It's accepted just when an unbroken stretch has readings from its full length on.
  claim (result is :complete)
    == (@since is some(start) and every name: Text {
      if board.roster.goes_by(condition.subject, condition.allowed, name) {
        panel.latest.get(name) is some(reading) and reading.taken_at - start >= length
      }
    })

  @observed_at = panel.now
  if board.doubt(condition, panel) is not none {
    @breaks = proof_only(@breaks + [panel.now])
    return if @since.take() is none { :not_begun } else { :started_over }
  }

  start = @since else panel.now
  @since = start

  // A slow sensor has to report once more at the end, or the last seconds would go unwatched.
  lagging = board.roster.first_at_fault(condition.subject, condition.allowed, name => {
    reading = panel.fresh(name) else panic("a condition is met only by fresh readings")
    reading.taken_at - start < length
  })

  if lagging is none { :complete } else { :counting }
}
